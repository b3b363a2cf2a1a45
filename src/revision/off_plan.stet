// An unfinished size may be measured so far off its plan that even the old drawing would have
// needed rework, or new parts. The change didn't cause that, so the customer mustn't pay for it.

import ./drawing { Dimension }
import ./fit
import ./job { Group, Invalid, Job, Mistake }
import ./routing
import ./sorting { Verdict }

// Fails if this verdict on the group would charge for the shop's own fault. Such a size is welcome
// otherwise, since too much stock may be just what the new drawing needs.
internal fn check(job: Job, group: Group, verdict: Verdict, place: Str) fails Invalid {
  if group.measured.is_empty() { return }

  added = routing.numbers_with(:added, job.operations)
  progress = routing.progress_after(job.operations, group.after)
  once = routing.one_run_each(job.operations, group.after)
  for dimension in job.dimensions {
    size = group.measured.get(dimension.name) else continue
    if dimension.is_finished(group.after, added) { continue }

    unrevised = Dimension { ..dimension.without_cuts_at(added), revised: dimension.before }
    mistake: Mistake = match fit.need(unrevised, size, job.operations, once, progress) {
      :runs(_) if is_recut(dimension, verdict) => :measured_rework
      // Even usable parts are charged for an added operation.
      :scrap(_) if verdict is not :usable or not added.is_empty() => :measured_lost
      else => continue
    }

    fail Invalid { place: "{place}, measured {dimension.name}", mistake }
  }
}

fn is_recut(dimension: Dimension, verdict: Verdict) -> Bool {
  verdict is :rework(rework)
    and rework.recuts.any(recut => recut.misfit.dimension == dimension.name)
}
