// The lemmas that lead from the claims of `quote` to the rules in proved.stet.

import ./drawing { Cut, Dimension, Range }
import ./job { Group, Job, has_good_sizes, is_consistent }
import ./off_plan
import ./promises { dimensions_of, size_in, stage_of }
import ./routing { ExtraRuns }
import ./rules
import ./sizing { SizedDimension }
import ./sorting { Verdict }
import ./soundness {
  finishes, fits_as_planned, has_recut, is_sound_verdict, makes_every_cut, mends,
}
import ./staging { Stage }

// A position with no size fits only while all its cuts are ahead, and its recut lists the rest.
internal proof fn uncut_position_is_cut(
  verdict: Verdict,
  position: SizedDimension,
  dimensions: [SizedDimension],
  stage: Stage,
) {
  require is_sound_verdict(verdict, dimensions, stage)
  require every dimension in dimensions {
    if dimension.in_use.name == position.in_use.name { dimension == position }
  }

  require dimensions.has(position) and position.size is none

  claim makes_every_cut(verdict, position.in_use, stage)

  misfits = dimensions.filter(dimension => not fits_as_planned(dimension, stage))
  if verdict is :rework(rework) and not fits_as_planned(position, stage) {
    if misfits.find(position) is some(at) {
      prove mends(rework.recuts[at], position, rework.extra_runs, stage)
    }
  }
}

// What finishes the leanest and the fullest part finishes those between them.
internal proof fn each_size_is_finished(
  verdict: Verdict,
  dimension: SizedDimension,
  size: Range,
  dimensions: [SizedDimension],
  stage: Stage,
) {
  require is_sound_verdict(verdict, dimensions, stage)
  require dimensions.has(dimension) and dimension.size is some(range) and size.is_within(range)

  claim finishes(verdict, dimension.in_use, size, stage)
}

// With no operation added, parts are usable unless a dimension is lost, or is recut.
internal proof fn some_dimension_is_blamed(
  verdict: Verdict,
  dimensions: [SizedDimension],
  stage: Stage,
) {
  require is_sound_verdict(verdict, dimensions, stage) and verdict is not :usable
  require stage.missed.is_empty()
    and every operation in stage.operations { operation.route != :added }

  claim any dimension in dimensions {
    rules.is_beyond_saving(dimension.in_use, dimension.size, stage)
      or (not fits_as_planned(dimension, stage) and has_recut(verdict, dimension.in_use.name))
  }
}

// A dimension that fits is neither recut nor blamed, and one that lacks metal scraps the parts.
internal proof fn verdict_follows_the_fit(
  verdict: Verdict,
  dimension: SizedDimension,
  dimensions: [SizedDimension],
  stage: Stage,
) {
  require is_sound_verdict(verdict, dimensions, stage) and dimensions.has(dimension)
  require every other in dimensions {
    if other.in_use.name == dimension.in_use.name { other == dimension }
  }

  claim if rules.lacks_metal(dimension.in_use, dimension.size, stage) { verdict is :scrap(_) }
  claim if fits_as_planned(dimension, stage) { not has_recut(verdict, dimension.in_use.name) }
  claim if fits_as_planned(dimension, stage) and verdict is :scrap(scrap) {
    every fault in scrap.faults { fault.misfit.dimension != dimension.in_use.name }
  }

  prove rules.are_allowed([], stage)
  prove if fits_as_planned(dimension, stage) {
    not rules.is_lost(dimension.in_use, dimension.size, [], stage)
  }
}

// The cuts ahead need no more stock without the dropped ones than with them.
internal proof fn fewer_cuts_need_less(cuts: [Cut], stage: Stage) {
  spec fewer = cuts.filter(cut => not rules.has_route(cut.operation, :dropped, stage.operations))
  claim fewer.filter(cut => not rules.has_had(stage, cut.operation)).sum(cut => cut.min_stock).units
    <= cuts.filter(cut => not rules.has_had(stage, cut.operation)).sum(cut => cut.min_stock).units

  if cuts.size > 0 { fewer_cuts_need_less(cuts[..cuts.size - 1], stage) }
}

// A group stays usable if no tolerance is narrowed and no operation is added.
internal proof fn stays_usable(verdict: Verdict, job: Job, group: Group) {
  require is_consistent(job) and has_good_sizes(group, job)
  require is_sound_verdict(verdict, dimensions_of(job, group), stage_of(job, group))
  require off_plan.charges_no_fault(verdict, job.dimensions, group.measured, stage_of(job, group))
  require every dimension in job.dimensions { rules.is_no_stricter(dimension) }
  require every operation in job.operations { operation.route != :added }

  claim verdict is :usable

  stage = stage_of(job, group)
  prove stage.missed.is_empty()
  if verdict is not :usable {
    prove every dimension in job.dimensions {
      is_blameless(dimension, size_in(job, group, dimension), verdict, stage)
    } by {
      filter_all(dimension.cuts, cut => not rules.has_route(cut.operation, :added, job.operations))
      if group.measured.get(dimension.name) is some(size)
          and not rules.is_finished(dimension, job.operations, group.after) {
        prove rules.unrevised(dimension, job.operations)
          == Dimension { ..dimension, revised: dimension.before }
        prove size_in(job, group, dimension) == size
        wider_is_no_harder(dimension, size, stage)
      } else {
        still_fits(dimension, size_in(job, group, dimension), stage)
        prove rules.are_allowed([], stage)
        prove not rules.is_lost(dimension, size_in(job, group, dimension), [], stage)
      }
    }

    some_dimension_is_blamed(verdict, dimensions_of(job, group), stage)
  }
}

// It can be saved, and isn't recut unless it fits without that.
spec fn is_blameless(dimension: Dimension, size: Range?, verdict: Verdict, stage: Stage) -> Bool {
  not rules.is_beyond_saving(dimension, size, stage)
    and (rules.can_be_finished(dimension, size, stage, [], [])
      or not has_recut(verdict, dimension.name))
}

// Whatever would have reached the old tolerance reaches one that includes it.
proof fn wider_is_no_harder(dimension: Dimension, size: Range, stage: Stage) {
  require rules.is_no_stricter(dimension)
  require not dimension.cuts.is_empty() and rules.makes_planned_size(dimension)

  spec unrevised = Dimension { ..dimension, revised: dimension.before }
  claim every extra: List<Cut>, allowed: List<ExtraRuns> {
    if rules.can_be_finished(unrevised, size, stage, extra, allowed) {
      rules.can_be_finished(dimension, size, stage, extra, allowed)
    }
  }

  // A hole of size 0 needs no stock, since its blank has none to give.
  if dimension.kind != :position { rest_takes_the_stock(dimension, 0) }
}

// At any stage, the cuts ahead still reach a tolerance that includes the old one.
proof fn still_fits(dimension: Dimension, size: Range?, stage: Stage) {
  require rules.is_no_stricter(dimension) and stage.missed.is_empty()
  require not dimension.cuts.is_empty()
  require rules.is_rising(dimension.cuts) and rules.makes_planned_size(dimension)
  require rules.is_size_after(size, dimension, stage)
    or (size is some(measured)
      and rules.is_finished(dimension, [], stage.after)
      and rules.is_good_size(measured, dimension, [], stage.after))

  claim rules.can_be_finished(dimension, size, stage, [], [])

  cuts = dimension.cuts
  next = cuts.find_where(cut => not rules.has_had(stage, cut.operation)) else cuts.size
  filter_join(cuts[..next], cuts[next..], cut => not rules.has_had(stage, cut.operation))
  filter_none(cuts[..next], cut => not rules.has_had(stage, cut.operation))
  filter_all(cuts[next..], cut => not rules.has_had(stage, cut.operation))
  prove cuts.filter(cut => not rules.has_had(stage, cut.operation)) == cuts[next..]
  prove cuts.last_where(cut => rules.has_had(stage, cut.operation)) == cuts.get(next - 1)
  if dimension.kind != :position { rest_takes_the_stock(dimension, next) }
}

// The cuts from this index on need no more stock than they're left, and can take off all of it.
proof fn rest_takes_the_stock(dimension: Dimension, next: Int) {
  require rules.makes_planned_size(dimension) and dimension.kind != :position
  require not dimension.cuts.is_empty() and 0 <= next <= dimension.cuts.size
  decreases dimension.cuts.size - next

  spec rest = dimension.cuts[next..]
  claim rest.sum(cut => cut.min_stock).units <= rules.least_stock(dimension, next)
  claim rest.any(cut => cut.max_removal is none)
    or rest.sum(cut => cut.max_removal else 0).units >= rules.most_stock(dimension, next)

  if next < dimension.cuts.size { rest_takes_the_stock(dimension, next + 1) }
}
