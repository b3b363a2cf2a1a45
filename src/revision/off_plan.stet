// An unfinished size may be measured so far off its plan that even the old drawing would have
// needed rework, or new parts. The change didn't cause that, so the customer mustn't pay for it.

import ./drawing { Dimension, Range }
import ./fit
import ./job { Group, Invalid, Job, Mistake }
import ./routing { Operation, OperationNumber }
import ./rules
import ./sorting { Verdict }
import ./soundness

pub spec fn charges_no_fault(verdict: Verdict, group: Group, job: Job) -> Bool {
  every dimension in job.dimensions {
    if group.measured.get(dimension.name) is some(size) {
      rules.is_finished(dimension, job.operations, group.after)
        or is_fair(verdict, dimension, size, job.operations, group.after)
    }
  }
}

// No size is too full for both drawings. Parts that the old drawing had lost are charged nothing,
// and a size that it couldn't have reached as planned isn't recut.
pub spec fn is_fair(
  verdict: Verdict,
  dimension: Dimension,
  size: Range,
  operations: [Operation],
  after: OperationNumber,
) -> Bool {
  unrevised = rules.unrevised(dimension, operations)
  progress = rules.progress_after(operations, after)
  on_new_route = rules.without(:dropped, dimension, operations)
  if rules.is_too_full(unrevised, size, progress)
      and rules.is_too_full(on_new_route, size, progress) {
    return false
  }

  if rules.is_beyond_saving(unrevised, size, operations, progress) {
    return verdict is :usable and every operation in operations { operation.route != :added }
  }

  rules.can_be_finished(unrevised, size, progress, [], [])
    or not soundness.has_recut(verdict, dimension.name)
}

// Fails if this verdict on the group would charge for the shop's own fault, or if a size is too
// full for both drawings. One that's off its plan is welcome otherwise, since too much stock may be
// just what the new drawing needs.
internal fn check(job: Job, group: Group, verdict: Verdict, place: Str) fails Invalid {
  proved require rules.has_distinct_numbers(job.operations)
  proved require every dimension in job.dimensions { rules.is_planned(dimension, job.operations) }

  claim if succeeds { charges_no_fault(verdict, group, job) }

  if group.measured.is_empty() { return }

  added = routing.numbers_with(:added, job.operations)
  dropped = routing.numbers_with(:dropped, job.operations)
  progress = routing.progress_after(job.operations, group.after)
  once = routing.one_run_each(job.operations, group.after)
  for dimension in job.dimensions {
    size = group.measured.get(dimension.name) else continue
    if dimension.is_finished(group.after, added) { continue }

    unrevised = Dimension { ..dimension.without_cuts_at(added), revised: dimension.before }
    on_new_route = dimension.without_cuts_at(dropped)
    prove unrevised == rules.unrevised(dimension, job.operations)
    prove on_new_route == rules.without(:dropped, dimension, job.operations)
    is_too_full =
      fit.is_too_full(unrevised, size, progress) and fit.is_too_full(on_new_route, size, progress)
    mistake: Mistake = match fit.need(unrevised, size, job.operations, once, progress) {
      :runs(_) if is_recut(dimension, verdict) => :measured_rework
      // Even usable parts are charged for an added operation.
      :scrap(_) if verdict is not :usable or not added.is_empty() => :measured_lost
      _ if is_too_full => :measured_too_full
      else => continue
    }

    fail Invalid { place: "{place}, measured {dimension.name}", mistake }
  }
}

fn is_recut(dimension: Dimension, verdict: Verdict) -> Bool {
  verdict is :rework(rework)
    and rework.recuts.any(recut => recut.misfit.dimension == dimension.name)
}
