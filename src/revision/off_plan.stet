// An unfinished size may be measured so far off its plan that even the old drawing would have
// needed rework, or new parts. The change didn't cause that, so the customer mustn't pay for it.

import ./drawing { Dimension, Range }
import ./fit
import ./job { Invalid, Mistake }
import ./routing
import ./rules
import ./sorting { Verdict }
import ./soundness
import ./staging { Stage }

pub spec fn charges_no_fault(
  verdict: Verdict,
  dimensions: [Dimension],
  measured: Map<Text, Range>,
  stage: Stage,
) -> Bool {
  every dimension in dimensions {
    if measured.get(dimension.name) is some(size) {
      rules.is_finished(dimension, stage.operations, stage.after)
        or is_fair(verdict, dimension, size, stage)
    }
  }
}

// No size is too full for both drawings. Parts that the old drawing had lost are charged nothing,
// and a size that it couldn't have reached as planned isn't recut.
pub spec fn is_fair(verdict: Verdict, dimension: Dimension, size: Range, stage: Stage) -> Bool {
  unrevised = rules.unrevised(dimension, stage.operations)
  on_new_route = rules.without(:dropped, dimension, stage.operations)
  if rules.is_too_full(unrevised, size, stage) and rules.is_too_full(on_new_route, size, stage) {
    return false
  }

  if rules.is_beyond_saving(unrevised, size, stage) {
    return verdict is :usable and every operation in stage.operations { operation.route != :added }
  }

  rules.can_be_finished(unrevised, size, stage, [], [])
    or not soundness.has_recut(verdict, dimension.name)
}

// Fails if this verdict on the group would charge for the shop's own fault, or if a size is too
// full for both drawings. One that's off its plan is welcome otherwise, since too much stock may be
// just what the new drawing needs.
internal fn check(
  verdict: Verdict,
  dimensions: [Dimension],
  measured: Map<Text, Range>,
  stage: Stage,
  place: Str,
) fails Invalid {
  proved require every dimension in dimensions { rules.is_planned(dimension, stage.operations) }

  claim if succeeds { charges_no_fault(verdict, dimensions, measured, stage) }

  if measured.is_empty() { return }

  added = routing.numbers_with(:added, stage.operations)
  for dimension in dimensions {
    size = measured.get(dimension.name) else continue
    if dimension.is_finished(stage.after, added) { continue }

    unrevised = Dimension { ..dimension.without_cuts_at(added), revised: dimension.before }
    on_new_route = dimension.without_cuts_at(stage.dropped)
    prove unrevised == rules.unrevised(dimension, stage.operations)
    prove on_new_route == rules.without(:dropped, dimension, stage.operations)
    is_too_full =
      fit.is_too_full(unrevised, size, stage) and fit.is_too_full(on_new_route, size, stage)

    // A size that's too full for both drawings often meets one of the first two arms as well. Those
    // come first because they say more: what the old drawing needed, and what would be charged for.
    // The third catches the rest, where the oversize could cost the customer a credit or new parts.
    mistake: Mistake = match fit.need(unrevised, size, stage) {
      :runs(_) if is_recut(dimension, verdict) => :measured_rework
      // Even usable parts are charged for an added operation.
      :scrap(_) if verdict is not :usable or not added.is_empty() => :measured_lost
      _ if is_too_full => :measured_too_full
      else => continue
    }

    fail Invalid { place: "{place}, measured {dimension.name}", mistake }
  }
}

fn is_recut(dimension: Dimension, verdict: Verdict) -> Bool {
  verdict is :rework(rework)
    and rework.recuts.any(recut => recut.misfit.dimension == dimension.name)
}
