// The lemmas that lead from the claims of `quote` to the rules in proved.stet.

import ./drawing { Cut, Dimension, Range }
import ./job { Group, Job, has_good_sizes, is_consistent }
import ./off_plan
import ./revision { stage_of }
import ./routing { ExtraRuns, Operation, Progress }
import ./rules
import ./sorting { Decision, Verdict }
import ./soundness {
  finishes, fits_as_planned, has_recut, is_sound_decision, is_sound_verdict, makes_every_cut, mends,
}
import ./staging { Stage, State }

// A position with no size fits only while all its cuts are ahead, and its recut lists the rest.
internal proof fn uncut_position_is_cut(
  verdict: Verdict,
  position: State,
  states: [State],
  operations: [Operation],
  progress: Progress,
) {
  require is_sound_verdict(verdict, states, operations, progress)
  require every state in states {
    if state.dimension.name == position.dimension.name { state == position }
  }

  require states.has(position) and position.size is none

  claim makes_every_cut(verdict, position.dimension, operations, progress)

  misfits = states.filter(state => not fits_as_planned(state, progress))
  if verdict is :rework(rework) and not fits_as_planned(position, progress) {
    if misfits.find(position) is some(at) {
      prove mends(rework.recuts[at], position, rework.extra_runs, progress)
    }
  }
}

// What finishes the leanest and the fullest part finishes those between them.
internal proof fn each_size_is_finished(
  verdict: Verdict,
  state: State,
  size: Range,
  states: [State],
  operations: [Operation],
  progress: Progress,
) {
  require is_sound_verdict(verdict, states, operations, progress)
  require states.has(state) and state.size is some(range) and size.is_within(range)

  claim finishes(verdict, state.dimension, size, progress)
}

// With no operation added, parts are usable unless a dimension is lost, or is recut.
internal proof fn some_dimension_is_blamed(
  verdict: Verdict,
  states: [State],
  operations: [Operation],
  progress: Progress,
) {
  require is_sound_verdict(verdict, states, operations, progress) and verdict is not :usable
  require progress.missed.is_empty() and every operation in operations { operation.route != :added }

  claim any state in states {
    rules.is_beyond_saving(state.dimension, state.size, operations, progress)
      or (not fits_as_planned(state, progress) and has_recut(verdict, state.dimension.name))
  }
}

// A dimension that fits is neither recut nor blamed, and one that lacks metal scraps the parts.
internal proof fn follows_the_state(
  verdict: Verdict,
  state: State,
  states: [State],
  operations: [Operation],
  progress: Progress,
) {
  require is_sound_verdict(verdict, states, operations, progress) and states.has(state)
  require every other in states {
    if other.dimension.name == state.dimension.name { other == state }
  }

  claim if rules.lacks_metal(state.dimension, state.size, progress) { verdict is :scrap(_) }
  claim if fits_as_planned(state, progress) { not has_recut(verdict, state.dimension.name) }
  claim if fits_as_planned(state, progress) and verdict is :scrap(scrap) {
    every fault in scrap.faults { fault.misfit.dimension != state.dimension.name }
  }

  prove rules.are_allowed([], operations, progress.after)
  prove if fits_as_planned(state, progress) {
    not rules.is_lost(state.dimension, state.size, [], progress)
  }
}

// The cuts ahead need no more stock without the dropped ones than with them.
internal proof fn fewer_cuts_need_less(cuts: [Cut], operations: [Operation], progress: Progress) {
  spec fewer = cuts.filter(cut => not rules.has_route(cut.operation, :dropped, operations))
  claim fewer
      .filter(cut => not rules.has_had(progress, cut.operation))
      .sum(cut => cut.min_stock).units
    <= cuts
      .filter(cut => not rules.has_had(progress, cut.operation))
      .sum(cut => cut.min_stock).units

  if cuts.size > 0 {
    fewer_cuts_need_less(cuts[..cuts.size - 1], operations, progress)
  }
}

internal proof fn stays_usable(decision: Decision, job: Job, group: Group, added_holes: Set<Text>) {
  require is_consistent(job)
    and has_good_sizes(group, job)
    and every name: Text { not added_holes.has(name) }
  require is_sound_decision(
    decision,
    job.dimensions,
    job.operations,
    stage_of(job, group, added_holes),
  )
  require off_plan.charges_no_fault(decision.verdict, group, job)
  require every dimension in job.dimensions { rules.is_no_stricter(dimension) }
  require every operation in job.operations { operation.route != :added }

  claim decision.verdict is :usable

  stage = stage_of(job, group, added_holes)
  prove stage.progress.missed.is_empty()
  if decision.verdict is not :usable {
    prove every dimension in job.dimensions {
      is_blameless(dimension, decision.verdict, job.operations, stage)
    } by {
      filter_all(dimension.cuts, cut => not rules.has_route(cut.operation, :added, job.operations))
      if group.measured.get(dimension.name) is some(size)
          and not rules.is_finished(dimension, job.operations, group.after) {
        prove rules.unrevised(dimension, job.operations)
          == Dimension { ..dimension, revised: dimension.before }
        prove stage.size_of(dimension) == size
        wider_is_no_harder(dimension, size, stage.progress)
      } else {
        still_fits(dimension, stage)
        prove rules.are_allowed([], job.operations, group.after)
        prove not rules.is_lost(dimension, stage.size_of(dimension), [], stage.progress)
      }
    }

    states = job.dimensions.map(each => staging.state_of(each, job.operations, stage))
    some_dimension_is_blamed(decision.verdict, states, job.operations, stage.progress)
  }
}

// It can be saved, and isn't recut unless it fits without that.
spec fn is_blameless(
  dimension: Dimension,
  verdict: Verdict,
  operations: [Operation],
  stage: Stage,
) -> Bool {
  not rules.is_beyond_saving(dimension, stage.size_of(dimension), operations, stage.progress)
    and (fits_as_listed(dimension, stage) or not has_recut(verdict, dimension.name))
}

// Whatever would have reached the old tolerance reaches one that includes it.
proof fn wider_is_no_harder(dimension: Dimension, size: Range, progress: Progress) {
  require rules.is_no_stricter(dimension)
  require not dimension.cuts.is_empty() and rules.makes_planned_size(dimension)

  spec unrevised = Dimension { ..dimension, revised: dimension.before }
  claim every extra: List<Cut>, allowed: List<ExtraRuns> {
    if rules.can_be_finished(unrevised, size, progress, extra, allowed) {
      rules.can_be_finished(dimension, size, progress, extra, allowed)
    }
  }

  // A hole of size 0 needs no stock, since its blank has none to give.
  if dimension.kind != :position { rest_takes_the_stock(dimension, 0) }
}

spec fn fits_as_listed(dimension: Dimension, stage: Stage) -> Bool {
  fits_as_planned(State { dimension, size: stage.size_of(dimension) }, stage.progress)
}

// At any stage, the cuts ahead still reach a tolerance that includes the old one.
proof fn still_fits(dimension: Dimension, stage: Stage) {
  require rules.is_no_stricter(dimension) and stage.progress.missed.is_empty()
  require if dimension.hole is some(hole) { not stage.added_holes.has(hole) }
  require not dimension.cuts.is_empty()
  require rules.is_rising(dimension.cuts) and rules.makes_planned_size(dimension)
  require if stage.measured.get(dimension.name) is some(size) {
    rules.is_finished(dimension, [], stage.progress.after)
      and rules.is_good_size(size, dimension, [], stage.progress.after)
  }

  claim fits_as_listed(dimension, stage)

  cuts = dimension.cuts
  next = cuts.find_where(cut => not rules.has_had(stage.progress, cut.operation)) else cuts.size
  filter_join(cuts[..next], cuts[next..], cut => not rules.has_had(stage.progress, cut.operation))
  filter_none(cuts[..next], cut => not rules.has_had(stage.progress, cut.operation))
  filter_all(cuts[next..], cut => not rules.has_had(stage.progress, cut.operation))
  prove cuts.filter(cut => not rules.has_had(stage.progress, cut.operation)) == cuts[next..]
  prove cuts.last_where(cut => rules.has_had(stage.progress, cut.operation)) == cuts.get(next - 1)
  if dimension.kind != :position { rest_takes_the_stock(dimension, next) }
}

// The cuts from this index on need no more stock than they're left, and can take off all of it.
proof fn rest_takes_the_stock(dimension: Dimension, next: Int) {
  require rules.makes_planned_size(dimension) and dimension.kind != :position
  require not dimension.cuts.is_empty() and 0 <= next <= dimension.cuts.size
  decreases dimension.cuts.size - next

  spec rest = dimension.cuts[next..]
  claim rest.sum(cut => cut.min_stock).units <= rules.least_stock(dimension, next)
  claim rest.any(cut => cut.max_removal is none)
    or rest.sum(cut => cut.max_removal else 0).units >= rules.most_stock(dimension, next)

  if next < dimension.cuts.size { rest_takes_the_stock(dimension, next + 1) }
}
