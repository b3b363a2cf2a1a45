// Quotes the generated jobs of sketches.tests, and compares the answers with those of model.tests.

import ./job { Group, Invalid, Job }
import ./model
import ./report
import ./revision
import ./routing { Route }
import ./sketches { Sketch, Small, widened }
import ./sorting { Rework }

test "a consistent job is refused exactly if it would charge for the shop's fault" (
  sketch: Sketch,
) {
  job = sketch.consistent_job()
  for group in job.groups {
    alone = Job { ..job, groups: [group] }
    if model.shop_fault(job, group) is some(mistake) {
      expect revision.quote(alone) fails Invalid { place: "group 1, measured d0", mistake }
    } else {
      _ = revision.quote(alone)
    }
  }
}

// Lists each operation once for each of its runs.
fn route_of(rework: Rework) -> List<Int> {
  rework.extra_runs.flat_map(each => List.filled(each.runs, Int(each.operation)))
}

test "sorting agrees with trying every size and depth of cut" (sketch: Sketch) {
  job = sketch.job()
  quote = revision.quote(job)
  for at, group in job.groups {
    dimensions = model.in_use(job, group)
    outcomes = dimensions.map(each => model.outcome(job, each, group))
    is_usable = outcomes.all(each => each == :fit) and model.passed_additions(job, group).is_empty()
    can_keep = not outcomes.has(:scrap) and model.lost_additions(job, group).is_empty()
    expect quote.groups[at].parts == revision.Tally {
      usable: if is_usable { group.good } else { 0 },
      rework: if can_keep and not is_usable { group.good } else { 0 },
      scrap: group.rejects + if can_keep { 0 } else { group.good },
    }

    if quote.groups[at].verdict is :rework(rework) {
      extra = route_of(rework)
      expect rework.goes_back_for.map(each => Int(each)) == model.passed_additions(job, group)
      expect dimensions.all(each => model.can_finish(job, each, group, extra))
      expect not extra.any(number => model.is_ruled_out(job, group, number))
      expect extra.is_sorted() and Set.of(extra).keys() == rework.operations.map(each => Int(each))
      expect rework.extra_runs.all(each => {
        each.runs == 1 or job.operations[each.operation - 1].kind == :soft
      })
    }
  }
}

test "scrap names each lost dimension, and says when measuring could save a part" (sketch: Sketch) {
  job = sketch.job()
  quote = revision.quote(job)
  for at, group in job.groups {
    :scrap(scrap) = quote.groups[at].verdict else continue
    lost = model.in_use(job, group).filter(each => model.outcome(job, each, group) == :scrap)
    expect scrap.ruled_out.map(each => Int(each.operation)) == model.lost_additions(job, group)
    expect scrap.faults.map(fault => fault.misfit)
      == lost.map(each => model.misfit_of(job, each, group))
    expect scrap.faults.map(fault => fault.reason)
      == lost.map(each => model.reason_for(job, each, group))
    expect scrap.is_worth_measuring
      == (scrap.ruled_out.is_empty() and lost.all(each => model.has_lucky_size(job, each, group)))
  }
}

test "the numbers in a line of the report bear out that too little metal is left" (sketch: Sketch) {
  job = sketch.job()
  for group in job.groups {
    quote = revision.quote(Job { ..job, groups: [Group { ..group, good: 1 }] })
    written = report.text(quote)
    for dimension in job.dimensions {
      line = written.lines().first_where(each => each.starts_with("  {dimension.name} is "))
        else continue
      (_, ending) = line.cut_text(": too little metal is left")
      if ending is none {
        expect not line.contains("clean up")
        continue
      }

      stock = model.stock_ahead(job, dimension, group)
      expect model.spare_stock(job, dimension, group) < stock
      expect ending
        == if stock > 0 { ", as the cuts ahead need {model.whole(stock)} to clean up" } else { "" }
    }
  }
}

test "another blank is needed exactly when the planned cuts can't finish this one" (
  sketch: Sketch,
) {
  job = sketch.job()
  unsuited = job.dimensions.filter(each => {
    each.kind != :position
      and not model.can_machine(
        job,
        model.on_new_route(job, each),
        model.whole(each.blank),
        after: 0,
        extra: [],
      )
  })

  expect revision.quote(job).needs_other_blank == unsuited.map(each => each.name)
}

test "a rework has the cuts and the operations that the model chooses" (sketch: Sketch) {
  job = sketch.job()
  quote = revision.quote(job)
  for at, group in job.groups {
    :rework(rework) = quote.groups[at].verdict else continue
    route = route_of(rework)
    expect model.rework_route(job, group) == route

    misfits = model.in_use(job, group).filter(each => not model.can_finish(job, each, group, []))
    expect rework.recuts.map(recut => recut.misfit)
      == misfits.map(each => model.misfit_of(job, each, group))
    for index, dimension in misfits {
      listed = rework.recuts[index].cuts.map(cut => Int(cut.operation))
      expect model.first_recut(job, dimension, group, route) == listed
    }
  }
}

test "no run that a rework cuts with can be left out" (sketch: Sketch) {
  job = sketch.job()
  quote = revision.quote(job)
  for at, group in job.groups {
    :rework(rework) = quote.groups[at].verdict else continue
    route = route_of(rework)
    for number in rework.operations {
      if job.operations[number - 1].kind == :finish { continue }
      expect not model.can_save(job, group, model.without_one(route, number))
    }
  }
}

test "a group keeps the dropped operations that the model does" (sketch: Sketch) {
  job = sketch.job()
  quote = revision.quote(job)
  for at, group in job.groups {
    expect quote.groups[at].keeps.map(each => Int(each)) == model.kept_by(job, group)
  }
}

test "each line of the price agrees with charging part by part" (sketch: Sketch) {
  job = sketch.job()
  expect revision.quote(job).price == model.price_of(job)
}

test "an unchanged drawing, or a wider tolerance, costs nothing" (sketch: Sketch, wider: Small) {
  quote = revision.quote(widened(Sketch { ..sketch, routes: none }, wider))
  expect quote.groups.all(group => group.verdict is :usable)
  expect quote.price.total == 0 and quote.price.minutes == 0 and quote.needs_other_blank.is_empty()
}

test "dropping operations and widening tolerances never costs anything" (
  sketch: Sketch,
  wider: Small,
  any_routes: [Route; 4],
) {
  var routes = any_routes
  for edit route in routes {
    if route == :added { route = :dropped }
  }

  quote = revision.quote(widened(Sketch { ..sketch, routes }, wider))
  expect quote.groups.all(group => group.verdict is :usable)
  expect quote.price.total <= 0 and quote.price.minutes <= 0
}

test "rejects never change the price" (sketch: Sketch) {
  var job = sketch.job()
  before = revision.quote(job).price
  for edit group in job.groups { group.rejects = 0 }
  expect revision.quote(job).price == before
}
