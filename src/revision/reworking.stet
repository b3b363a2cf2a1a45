// Searches for the fewest extra runs that save all of a group's dimensions.

import ./fit
import ./routing { ExtraRuns, Operation, OperationNumber, runs_at, with_runs }
import ./rules
import ./sizing { SizedDimension }
import ./sorting { Recut, Rework, Verdict }
import ./soundness {
  are_planned, fits_as_planned, has_no_more, is_beyond_saving, is_lost, is_needed, is_sound_verdict,
  mends, mends_each, needs_at_least, repeats_undone_steps, runs_every_cut, runs_nothing_else,
  saves_all,
}
import ./staging { Stage }

// Returns none if the parts are scrap.
internal fn try_to_save(dimensions: [SizedDimension], stage: Stage) -> Verdict? {
  proved require are_planned(dimensions, stage.operations)

  claim if result is some(verdict) {
    verdict is not :scrap(_) and is_sound_verdict(verdict, dimensions, stage)
  } else {
    not rules.ruled_out_additions(stage).is_empty()
      or any dimension in dimensions { is_beyond_saving(dimension, stage) }
  }

  if not sorting.ruled_out(stage).is_empty() { return none }

  preferred = try preferred_runs(dimensions, stage)
  needed = with_fewer_runs(preferred, dimensions, stage)
  recuts = recuts_by(needed, dimensions, stage)
  if recuts.is_empty() and stage.missed.is_empty() { return :usable }

  rework = rework_of(recuts, needed, stage)

  // The parts go back only to after their hardening, so the steps that are undone come after it
  // too.
  prove every number in stage.missed { rules.is_allowed(number, stage) }
  prove every number in rework.operations { rules.is_allowed(number, stage) }
  proof still_mends_each(rework.recuts, dimensions, needed, rework.extra_runs, stage)
  proof still_needed(
    stage.operations.map(each => each.number),
    needed,
    rework.extra_runs,
    dimensions,
    stage,
  )
  :rework(rework)
}

// Gives each operation the runs that its neediest dimension asks for. Returns none if one of the
// dimensions is lost.
fn preferred_runs(dimensions: [SizedDimension], stage: Stage) -> List<ExtraRuns>? {
  proved require are_planned(dimensions, stage.operations)

  claim if result is some(runs) {
    rules.are_allowed(runs, stage) and saves_all(runs, dimensions, stage)
  } else {
    any dimension in dimensions { is_beyond_saving(dimension, stage) }
  }

  var most = List<ExtraRuns>()
  for at, dimension in dimensions {
    invariant saves_all(most, dimensions[..at], stage)

    match fit.need(dimension.in_use, dimension.size, stage) {
      :fits => {}
      :runs(asked) => {
        routing.raise_to(edit most, asked)
        proof still_lost(dimension, most, asked, stage)
      }
      :scrap(_) => return none
    }
  }

  most
}

// A run costs the same however many dimensions it cuts, so one that a dimension prefers is given up
// if the rest of the rework can do its job. Going back is given up last, as in a recut.
fn with_fewer_runs(
  preferred: [ExtraRuns],
  dimensions: [SizedDimension],
  stage: Stage,
) -> List<ExtraRuns> {
  proved require every dimension in dimensions { rules.is_rising(dimension.in_use.cuts) }
  proved require saves_all(preferred, dimensions, stage)

  claim saves_all(result, dimensions, stage)
  claim every number: Int {
    rules.runs_at(result, number) <= rules.runs_at(preferred, number)
  }

  claim every operation in stage.operations {
    is_needed(operation.number, result, dimensions, stage)
  }

  numbers = stage.operations.map(operation => operation.number)
  candidates = numbers.filter(number => not stage.has_had(number)).reversed()
    + numbers.filter(number => stage.has_had(number))

  var kept = copy preferred
  for at, number in candidates {
    // One pass is enough, since giving up later runs can't make an earlier one spare.
    invariant every tried in candidates[..at] { is_needed(tried, kept, dimensions, stage) }

    spec before = kept
    kept = with_fewest_at(number, kept, dimensions, stage)
    proof still_needed(candidates[..at], before, kept, dimensions, stage)
  }

  kept
}

// Lowers one operation's runs as far as they can go. There may be billions, so it halves the gap.
fn with_fewest_at(
  number: OperationNumber,
  enough: [ExtraRuns],
  dimensions: [SizedDimension],
  stage: Stage,
) -> List<ExtraRuns> {
  proved require every dimension in dimensions { rules.is_rising(dimension.in_use.cuts) }
  proved require saves_all(enough, dimensions, stage)

  claim saves_all(result, dimensions, stage) and is_needed(number, result, dimensions, stage)
  claim every each: Int { rules.runs_at(result, each) <= rules.runs_at(enough, each) }

  var kept = copy enough, least = 0
  while least < runs_at(kept, number) {
    invariant needs_at_least(least, number, kept, dimensions, stage)
    decreases runs_at(kept, number) - least

    middle = least + (runs_at(kept, number) - least) / 2
    fewer = with_runs(kept, number, middle)
    if saves_those_cut_at(number, fewer, dimensions, stage) {
      prove every each in dimensions { not is_lost(each, fewer, stage) } by {
        if not each.in_use.cuts.any(cut => cut.operation == number) {
          still_lost(each, fewer, kept, stage)
        }
      }

      kept = fewer
    } else {
      least = middle + 1
      prove every other: List<ExtraRuns> {
        if has_no_more(other, kept, dimensions) and rules.runs_at(other, number) < least {
          not saves_all(other, dimensions, stage)
        }
      } by {
        still_saves_all(other, fewer, dimensions, stage)
      }
    }
  }

  kept
}

// Fewer runs of an operation matter only to the dimensions that it cuts.
fn saves_those_cut_at(
  number: OperationNumber,
  allowed: [ExtraRuns],
  dimensions: [SizedDimension],
  stage: Stage,
) -> Bool {
  proved require every dimension in dimensions { rules.is_rising(dimension.in_use.cuts) }

  claim result == every each in dimensions {
    if each.in_use.cuts.any(cut => cut.operation == number) { not is_lost(each, allowed, stage) }
  }

  dimensions.all(each => {
    not each.in_use.cuts.any(cut => cut.operation == number)
      or fit.judge(each.in_use, each.size, allowed, stage) is not :scrap(_)
  })
}

// The cuts that each dimension takes from runs that are enough for them all.
fn recuts_by(allowed: [ExtraRuns], dimensions: [SizedDimension], stage: Stage) -> List<Recut> {
  proved require every dimension in dimensions { rules.is_rising(dimension.in_use.cuts) }
  proved require saves_all(allowed, dimensions, stage)

  claim mends_each(result, dimensions, allowed, stage)
  claim every recut in result {
    every cut in recut.cuts { rules.runs_at(allowed, cut.operation) > 0 }
  }

  var recuts = List<Recut>()
  for dimension in dimensions {
    if fit.judge(dimension.in_use, dimension.size, allowed, stage) is :recut(cuts) {
      recuts.push(Recut { misfit: sorting.misfit_of(dimension), cuts })
    }
  }

  recuts
}

// A finishing step makes no cut, so it isn't among the `needed` runs, and is repeated once.
fn rework_of(take recuts: List<Recut>, needed: [ExtraRuns], stage: Stage) -> Rework {
  proved require names_operations(recuts, stage.operations)

  claim result.recuts == recuts
  claim runs_every_cut(result.operations, recuts)
  claim repeats_undone_steps(result.operations, recuts, stage)
  claim runs_nothing_else(result.operations, recuts, stage)
  claim result.extra_runs.map(each => each.operation) == result.operations
  claim every each in result.extra_runs { each.runs > 0 }
  claim every number: OperationNumber {
    rules.runs_at(result.extra_runs, number)
      == if result.operations.has(number) { max(rules.runs_at(needed, number), 1) } else { 0 }
  }

  numbers = extra_operations(recuts, stage)
  extra_runs =
    numbers.map(operation => ExtraRuns { operation, runs: max(runs_at(needed, operation), 1) })
  Rework { recuts, operations: numbers, extra_runs, goes_back_for: stage.missed }
}

// The operations that make the recuts, and the completed finishing steps that are undone by those
// or by going back for an added operation.
fn extra_operations(recuts: [Recut], stage: Stage) -> List<OperationNumber> {
  proved require names_operations(recuts, stage.operations)

  claim runs_every_cut(result, recuts)
  claim repeats_undone_steps(result, recuts, stage)
  claim runs_nothing_else(result, recuts, stage)

  cutting = recuts.flat_map(recut => recut.cuts.map(cut => cut.operation))
  undoing = cutting + stage.missed
  repeated = stage.operations.filter(operation => {
    is_undone = operation.kind == :finish
      and operation.route == :both
      and operation.number <= stage.after
      and undoing.any(number => number < operation.number)
    is_undone or cutting.has(operation.number)
  })

  prove every operation in repeated {
    cutting.has(operation.number) or soundness.is_undone_by(recuts, operation, stage)
  }

  repeated.map(operation => operation.number)
}

// The rest of this file is only for the proofs above.

spec fn names_operations(recuts: [Recut], operations: [Operation]) -> Bool {
  every recut in recuts {
    every cut in recut.cuts {
      any operation in operations { operation.number == cut.operation }
    }
  }
}

// A run that many others can't stand in for is still needed among fewer.
proof fn still_needed(
  numbers: [OperationNumber],
  many: [ExtraRuns],
  fewer: [ExtraRuns],
  dimensions: [SizedDimension],
  stage: Stage,
) {
  require has_no_more(fewer, many, dimensions)
  require every number in numbers { is_needed(number, many, dimensions, stage) }

  claim every number in numbers {
    if rules.runs_at(fewer, number) <= rules.runs_at(many, number) {
      is_needed(number, fewer, dimensions, stage)
    }
  }
}

proof fn still_lost(
  dimension: SizedDimension,
  many: [ExtraRuns],
  fewer: [ExtraRuns],
  stage: Stage,
) {
  require rules.has_no_more(fewer, many, dimension.in_use.cuts)

  claim if is_lost(dimension, many, stage) { is_lost(dimension, fewer, stage) }

  fit.still_lost(dimension.in_use, dimension.size, many, fewer, stage)
}

proof fn still_saves_all(
  fewer: [ExtraRuns],
  many: [ExtraRuns],
  dimensions: [SizedDimension],
  stage: Stage,
) {
  require has_no_more(fewer, many, dimensions)

  claim if saves_all(fewer, dimensions, stage) { saves_all(many, dimensions, stage) }

  prove every each in dimensions {
    if is_lost(each, many, stage) { is_lost(each, fewer, stage) }
  } by {
    still_lost(each, many, fewer, stage)
  }
}

// A recut depends only on the runs of its own cuts.
proof fn still_mends_each(
  recuts: [Recut],
  dimensions: [SizedDimension],
  first: [ExtraRuns],
  second: [ExtraRuns],
  stage: Stage,
) {
  require mends_each(recuts, dimensions, first, stage)
  require every recut in recuts {
    every cut in recut.cuts {
      rules.runs_at(first, cut.operation) == rules.runs_at(second, cut.operation)
    }
  }

  claim mends_each(recuts, dimensions, second, stage)

  misfits = dimensions.filter(dimension => not fits_as_planned(dimension, stage))
  prove every at, recut in recuts { mends(recut, misfits[at], second, stage) } by {
    still_mends(recut, misfits[at], first, second, stage)
  }
}

proof fn still_mends(
  recut: Recut,
  dimension: SizedDimension,
  first: [ExtraRuns],
  second: [ExtraRuns],
  stage: Stage,
) {
  require mends(recut, dimension, first, stage)
  require every cut in recut.cuts {
    rules.runs_at(first, cut.operation) == rules.runs_at(second, cut.operation)
  }

  claim mends(recut, dimension, second, stage)

  fit.same_runs_remove_the_same(recut.cuts, first, second)
}
