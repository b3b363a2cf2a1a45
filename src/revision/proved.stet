// Rules that follow from the claims of `quote`. They're here to be proved, and no code calls them.

import ./drawing { Dimension, Mm, Range }
import ./job { Count, Group, Job }
import ./lemmas
import ./pricing { Line }
import ./promises { dimensions_of, size_in, sized_in, stage_of }
import ./revision
import ./routing { Operation }
import ./rules
import ./soundness

// However many rejects a group has, the customer is charged and credited the same.
pub fn rejects_are_free(job: Job, at: Size, rejects: Count) -> Bool {
  require at < job.groups.size

  claim if succeeds { result }

  var other = job
  other.groups[at].rejects = rejects
  first = revision.quote(job)
  second = revision.quote(other)

  // Both prices are of the same good parts. Without these steps, the search is long.
  prove every index in 0..job.groups.size {
    promises.decision_on(first.groups[index]) == promises.decision_on(second.groups[index])
  }

  prove promises.good_parts(job, first) == promises.good_parts(other, second)
  first.price.total == second.price.total
    and first.price.minutes == second.price.minutes
    and first.price.lines.map(billed) == second.price.lines.map(billed)
}

fn billed(line: Line) -> (Int, Int, Int, Int, Int) {
  (line.operation, line.rework_runs, line.replacements, line.planned_runs, line.saved_runs)
}

// Every good or unstarted part is charged exactly one planned run of an added operation.
pub proof fn added_is_charged_once(job: Job, added: Operation) {
  require job.operations.has(added) and added.route == :added

  spec parts = job.unstarted + job.groups.sum(group => group.good)
  claim if revision.quote(job) returns quote and parts > 0 {
    any line in quote.price.lines {
      line.operation == added.number and line.planned_runs == parts and line.replacements == 0
    }
  }

  if revision.quote(job) returns quote {
    lots = promises.good_parts(job, quote)
    pricing.added_is_listed(quote.price.lines, lots, job.unstarted, job.operations, added)
  }
}

// No part is kept that can't get an added operation, and one that has passed it goes back for it.
pub proof fn added_is_run(job: Job, group: Group, at: Size, added: Operation) {
  require at < job.groups.size and identical(job.groups[at], group)
  require job.operations.has(added) and added.route == :added

  spec can_run = not rules.is_ruled_out(added, job.operations, group.after)
  claim if revision.quote(job) returns quote {
    match quote.groups[at].verdict {
      :usable => can_run and added.number > group.after
      :rework(rework) =>
        can_run and rework.goes_back_for.has(added.number) == (added.number <= group.after)
      :scrap(scrap) => can_run or scrap.ruled_out.map(each => each.operation).has(added.number)
    }
  }

  if revision.quote(job) returns quote {
    prove promises.sorts_fairly(job, group, promises.decision_on(quote.groups[at]))
    prove soundness.is_sound_verdict(
      quote.groups[at].verdict,
      dimensions_of(job, group),
      stage_of(job, group),
    )
    ruled_out = rules.ruled_out_additions(stage_of(job, group))
    prove can_run or ruled_out.has(added)
    prove can_run or ruled_out.map(each => each.number).has(added.number)
  }
}

// Whatever a rework sends parts through, again or for the first time, comes after every hardening
// that they've had.
pub proof fn hardened_never_go_back(job: Job, group: Group, at: Size, hardening: Operation) {
  require at < job.groups.size and identical(job.groups[at], group)
  require job.operations.has(hardening) and hardening.kind == :harden
  require hardening.number <= group.after

  claim if revision.quote(job) returns quote and quote.groups[at].verdict is :rework(rework) {
    every operation in job.operations {
      if operation.number <= hardening.number {
        rules.runs_at(rework.extra_runs, operation.number) == 0
          and not rework.operations.has(operation.number)
          and not rework.goes_back_for.has(operation.number)
      }
    }
  }

  if revision.quote(job) returns quote {
    prove soundness.is_sound_verdict(
      quote.groups[at].verdict,
      dimensions_of(job, group),
      stage_of(job, group),
    )
    ruled_out = rules.ruled_out_additions(stage_of(job, group))
    prove every operation in job.operations {
      if operation.number < hardening.number and operation.route == :added {
        ruled_out.has(operation)
      }
    }
  }
}

// An unchanged drawing, or one that only widens tolerances, keeps every good part and costs
// nothing on an unchanged route.
pub proof fn unchanged_is_free(job: Job) {
  require every dimension in job.dimensions { rules.is_no_stricter(dimension) }
  require every operation in job.operations { operation.route == :both }

  claim if revision.quote(job) returns quote {
    (every group in quote.groups { group.verdict is :usable })
      and quote.replacements.charged == 0
      and quote.price.total == 0
      and quote.price.minutes == 0
  }

  dropping_is_free(job)
}

// Dropping operations as well still keeps every good part, and never costs anything.
pub proof fn dropping_is_free(job: Job) {
  require every dimension in job.dimensions { rules.is_no_stricter(dimension) }
  require every operation in job.operations { operation.route != :added }

  claim if revision.quote(job) returns quote {
    (every group in quote.groups { group.verdict is :usable })
      and quote.replacements.charged == 0
      and quote.price.total <= 0
      and quote.price.minutes <= 0
  }

  if revision.quote(job) returns quote {
    prove every at, group in job.groups { quote.groups[at].verdict is :usable } by {
      lemmas.stays_usable(quote.groups[at].verdict, job, group)
    }
  }
}

// Whatever its old size, a part that's kept gets every cut of an added hole's position, and parts
// are scrapped for it only if they can't go back for one.
pub proof fn new_position_is_cut(job: Job, group: Group, at: Size, position: Dimension) {
  require at < job.groups.size and identical(job.groups[at], group) and job.dimensions.has(position)
  require rules.locates_added_hole(position, job.dimensions)

  claim if revision.quote(job) returns quote {
    soundness.makes_every_cut(quote.groups[at].verdict, position, stage_of(job, group))
  }

  if revision.quote(job) returns quote {
    filter_all(position.cuts, cut => not rules.has_route(cut.operation, :dropped, job.operations))
    prove sized_in(job, group, position).in_use == position
    lemmas.uncut_position_is_cut(
      quote.groups[at].verdict,
      sized_in(job, group, position),
      dimensions_of(job, group),
      stage_of(job, group),
    )
  }
}

// A nominal size of 0 is never mistaken for a hole. So one in solid metal that only the new drawing
// gives a size is an added hole, and one that the new drawing gives as 0 is a dropped one.
pub proof fn zero_is_no_hole(job: Job, hole: Dimension) {
  require job.dimensions.has(hole) and hole.kind == :inner

  claim if revision.quote(job) succeeds and hole.before.nominal == 0 and hole.blank == 0 {
    rules.is_added_hole(hole) == (hole.revised.limits().min > 0)
  }

  claim if revision.quote(job) succeeds and hole.revised.nominal == 0 { hole.is_dropped_hole() }
}

// Once any other position is cut, parts are kept only if it's already where the new drawing has it.
pub proof fn cut_position_stays(job: Job, group: Group, at: Size, position: Dimension) {
  require at < job.groups.size and identical(job.groups[at], group) and job.dimensions.has(position)
  require position.kind == :position and not rules.locates_added_hole(position, job.dimensions)
  require any cut in position.cuts {
    cut.operation <= group.after and not rules.has_route(cut.operation, :added, job.operations)
  }

  spec size = group.measured.get(position.name) else position.before.limits()
  claim if revision.quote(job) returns quote {
    quote.groups[at].verdict is :scrap(_) or size.is_within(position.revised.limits())
  }

  if revision.quote(job) returns quote {
    prove size_in(job, group, position) == size
    prove quote.groups[at].verdict is :scrap(_) or rules.needs_no_metal_back(position, size)
  }
}

// Once a hole of the old drawing has been cut, parts are kept only if each position that names it
// is already where the new drawing has it, whichever cuts that position lists.
pub proof fn cut_hole_stays(
  job: Job,
  group: Group,
  at: Size,
  position: Dimension,
  hole: Dimension,
) {
  require at < job.groups.size and identical(job.groups[at], group)
  require job.dimensions.has(position) and job.dimensions.has(hole) and position.hole == hole.name
  require hole.before.limits().max > 0 and any cut in hole.cuts { cut.operation <= group.after }

  spec size = group.measured.get(position.name) else position.before.limits()
  claim if revision.quote(job) returns quote {
    quote.groups[at].verdict is :scrap(_) or size.is_within(position.revised.limits())
  }

  if revision.quote(job) succeeds { cut_position_stays(job, group, at, position) }
}

// A part that's kept can be finished to the new drawing from any size in its measured range, by the
// cuts ahead of it and its rework's extra runs.
pub proof fn measured_can_be_finished(
  job: Job,
  group: Group,
  at: Size,
  dimension: Dimension,
  size: Mm,
) {
  require at < job.groups.size and identical(job.groups[at], group)
  require job.dimensions.has(dimension) and not rules.locates_added_hole(dimension, job.dimensions)
  require group.measured.get(dimension.name) is some(range) and range.min <= size <= range.max

  claim if revision.quote(job) returns quote {
    in_use = sized_in(job, group, dimension).in_use
    soundness.finishes(
      quote.groups[at].verdict,
      in_use,
      Range { min: size, max: size },
      stage_of(job, group),
    )
  }

  if revision.quote(job) returns quote {
    sized = sized_in(job, group, dimension)
    lemmas.each_size_is_finished(
      quote.groups[at].verdict,
      sized,
      Range { min: size, max: size },
      dimensions_of(job, group),
      stage_of(job, group),
    )
  }
}

// Metal that the shop should already have taken off costs the customer nothing. Such a size isn't
// recut, keeps no dropped cut, and is lost only if its leanest part has too little metal.
pub proof fn oversize_is_free(job: Job, group: Group, at: Size, dimension: Dimension, size: Range) {
  require at < job.groups.size and identical(job.groups[at], group)
  require job.dimensions.has(dimension) and group.measured.get(dimension.name) == size
  require rules.has_distinct_numbers(job.operations)  // as in every job that gets a quote

  spec stage = stage_of(job, group)

  require rules.is_too_full(rules.unrevised(dimension, job.operations), size, stage)

  spec on_new_route = rules.without(:dropped, dimension, job.operations)
  claim if revision.quote(job) returns quote {
    if quote.groups[at].verdict is :scrap(scrap) {
      rules.lacks_metal(on_new_route, size, stage)
        or every fault in scrap.faults { fault.misfit.dimension != dimension.name }
    } else {
      sized_in(job, group, dimension).in_use == on_new_route
        and not soundness.has_recut(quote.groups[at].verdict, dimension.name)
    }
  }

  if revision.quote(job) returns quote {
    sized = sized_in(job, group, dimension)
    prove not rules.is_finished(dimension, job.operations, group.after)
    prove sized.size == size
    prove not rules.is_too_full(on_new_route, size, stage)
    if rules.lacks_metal(on_new_route, size, stage) {
      lemmas.fewer_cuts_need_less(dimension.cuts, stage)
      prove rules.lacks_metal(sized.in_use, size, stage)
    } else {
      prove rules.can_be_finished(on_new_route, size, stage, [], [])
      prove rules.are_allowed([], stage)
      prove not rules.is_lost(on_new_route, size, [], stage)
      prove sized.in_use == on_new_route
    }

    lemmas.verdict_follows_the_fit(
      quote.groups[at].verdict,
      sized,
      dimensions_of(job, group),
      stage,
    )
  }
}
