// The terms that the claims are stated in. They're written apart from the code that they judge, so
// that one slip can't change both.

import ./drawing { Cut, Dimension, Range, Toleranced }
import ./routing { ExtraRuns, Operation, OperationNumber, Route }
import ./staging { Stage }

// Lengths are counted here in the units of Mm's last place.
spec fn smallest(size: Toleranced) -> Int { size.nominal.units + size.lower.units }
spec fn largest(size: Toleranced) -> Int { size.nominal.units + size.upper.units }

// The new drawing needs a hole where the old one had solid metal.
pub spec fn is_added_hole(dimension: Dimension) -> Bool {
  dimension.kind == :inner
    and dimension.blank == 0
    and largest(dimension.before) == 0
    and smallest(dimension.revised) > 0
}

pub spec fn are_added_holes(names: Set<Text>, dimensions: [Dimension]) -> Bool {
  every name: Text {
    names.has(name) == any hole in dimensions { hole.name == name and is_added_hole(hole) }
  }
}

// An inner size with a nominal of 0 has no tolerance, on either drawing.
pub spec fn has_exact_zeros(dimension: Dimension) -> Bool {
  dimension.kind != :inner or every size in [dimension.before, dimension.revised] {
    size.nominal != 0 or (smallest(size) == 0 and largest(size) == 0)
  }
}

// It's the position of an added hole, so no started part has it, whatever its old size says.
pub spec fn locates_added_hole(dimension: Dimension, dimensions: [Dimension]) -> Bool {
  dimension.hole is some(name)
    and any hole in dimensions { hole.name == name and is_added_hole(hole) }
}

pub spec fn has_route(number: Int, route: Route, operations: [Operation]) -> Bool {
  any operation in operations { operation.number == number and operation.route == route }
}

// The dimension as the old route cuts it, without the added operations, or as the new one does,
// without the dropped ones.
pub spec fn without(route: Route, dimension: Dimension, operations: [Operation]) -> Dimension {
  cuts = dimension.cuts.filter(cut => not has_route(cut.operation, route, operations))
  Dimension { ..dimension, cuts }
}

// The added operations whose place the parts have passed.
pub spec fn missed_additions(operations: [Operation], after: Int) -> [OperationNumber] {
  claim every number: OperationNumber {
    result.has(number) == (number <= after and has_route(number, :added, operations))
  }

  missed = operations.filter(operation => operation.route == :added and operation.number <= after)
  missed.map(operation => operation.number)
}

// An operation that the parts haven't had is ahead of them, wherever its place is.
pub spec fn has_had(stage: Stage, number: OperationNumber) -> Bool {
  number <= stage.after and not stage.missed.has(number)
}

// The parts have had both of these cuts, in this order.
pub spec fn was_followed_by(rougher: Cut, finer: Cut, stage: Stage) -> Bool {
  rougher.operation < finer.operation
    and has_had(stage, rougher.operation)
    and has_had(stage, finer.operation)
}

// Each of its cuts is still ahead, or is run again.
pub spec fn gets_every_cut(dimension: Dimension, stage: Stage, extra: [Cut]) -> Bool {
  every cut in dimension.cuts { not has_had(stage, cut.operation) or extra.has(cut) }
}

// The size that a dimension's cuts were planned for. An added hole's are for the new drawing.
spec fn planned(dimension: Dimension) -> Toleranced {
  if is_added_hole(dimension) { dimension.revised } else { dimension.before }
}

// The route that makes that size.
pub spec fn as_planned(dimension: Dimension, operations: [Operation]) -> Dimension {
  if is_added_hole(dimension) { dimension } else { without(:added, dimension, operations) }
}

// Unmeasured parts are the size that their latest cut left, or else that of the blank.
pub spec fn is_size_after(size: Range?, dimension: Dimension, stage: Stage) -> Bool {
  if is_added_hole(dimension) {
    return size is some(solid) and solid.min == 0 and solid.max == 0
  }

  cut = dimension.cuts.last_where(each => has_had(stage, each.operation)) else {
    if dimension.kind == :position { return size is none }
    return size is some(blank) and blank.min == dimension.blank and blank.max == dimension.blank
  }

  stock = match dimension.kind {
    :outer => cut.leaves.units
    :inner => -cut.leaves.units
    :position => 0
  }

  size is some(range)
    and range.min.units == smallest(dimension.before) + stock
    and range.max.units == largest(dimension.before) + stock
}

// Every part in `sizes` still has all of the metal that the new drawing needs.
pub spec fn needs_no_metal_back(dimension: Dimension, sizes: Range?) -> Bool {
  size = sizes else return true
  is_large_enough = size.min.units >= smallest(dimension.revised)
  is_small_enough = size.max.units <= largest(dimension.revised)
  match dimension.kind {
    :outer => is_large_enough
    :inner => is_small_enough
    :position => is_large_enough and is_small_enough
  }
}

// Every part in `sizes` can be brought within the new tolerance by the cuts ahead, and the
// `allowed` runs of each in `extra`. A position that hasn't been cut has no size.
pub spec fn can_be_finished(
  dimension: Dimension,
  sizes: Range?,
  stage: Stage,
  extra: [Cut],
  allowed: [ExtraRuns],
) -> Bool {
  size = sizes else return gets_every_cut(dimension, stage, extra)
  ahead = dimension.cuts.filter(cut => not has_had(stage, cut.operation))
  least = least_removal(dimension, stage)
  most = ahead.sum(cut => cut.max_removal else 0).units + removal(extra, allowed)
  has_no_limit =
    ahead.any(cut => cut.max_removal is none) or extra.any(cut => cut.max_removal is none)
  low = smallest(dimension.revised)
  high = largest(dimension.revised)

  // No part has had any of an added hole's cuts, and it takes them all.
  if is_added_hole(dimension) {
    return size.max.units + least <= high and gets_every_cut(dimension, stage, extra)
  }

  match dimension.kind {
    :outer => size.min.units - least >= low and (has_no_limit or size.max.units - most <= high)
    :inner => size.max.units + least <= high and (has_no_limit or size.min.units + most >= low)
    :position => low <= size.min.units and size.max.units <= high
  }
}

// What the cuts ahead have to take off to clean up.
pub spec fn least_removal(dimension: Dimension, stage: Stage) -> Int {
  is_dropped_hole = dimension.kind == :inner and largest(dimension.revised) == 0
  ahead = dimension.cuts.filter(cut => not has_had(stage, cut.operation))
  if is_dropped_hole { 0 } else { ahead.sum(cut => cut.min_stock).units }
}

// The leanest part has too little metal for the new drawing, once the cuts ahead have cleaned up.
pub spec fn lacks_metal(dimension: Dimension, sizes: Range?, stage: Stage) -> Bool {
  size = sizes else return false
  match dimension.kind {
    :outer => size.min.units - least_removal(dimension, stage) < smallest(dimension.revised)
    :inner => size.max.units + least_removal(dimension, stage) > largest(dimension.revised)
    :position => false
  }
}

// One run of each cut ahead can't take enough off the fullest part.
pub spec fn is_too_full(dimension: Dimension, size: Range, stage: Stage) -> Bool {
  ahead = dimension.cuts.filter(cut => not has_had(stage, cut.operation))
  most = ahead.sum(cut => cut.max_removal else 0).units
  not ahead.any(cut => cut.max_removal is none) and match dimension.kind {
    :outer => size.max.units - most > largest(dimension.revised)
    :inner => size.min.units + most < smallest(dimension.revised)
    :position => false
  }
}

// The parts are still soft, and a soft cut can take metal off this dimension.
pub spec fn can_be_cut_soft(dimension: Dimension, stage: Stage) -> Bool {
  dimension.kind != :position
    and not is_hard(stage.operations, stage.after)
    and any cut in dimension.cuts {
      cut.max_removal != 0 and is_soft(cut.operation, stage.operations)
    }
}

pub spec fn is_soft(number: Int, operations: [Operation]) -> Bool {
  any operation in operations { operation.number == number and operation.kind == :soft }
}

pub spec fn is_hard(operations: [Operation], after: Int) -> Bool {
  any earlier in operations { earlier.number <= after and earlier.kind == :harden }
}

pub spec fn is_latest_hardening(
  latest: OperationNumber?,
  operations: [Operation],
  after: Int,
) -> Bool {
  number = latest else return not is_hard(operations, after)
  number <= after
    and (any each in operations { each.kind == :harden and each.number == number })
    and not any later in operations { later.kind == :harden and number < later.number <= after }
}

// What these runs of the cuts can take off, leaving out the cuts that have no limit.
pub spec fn removal(cuts: [Cut], allowed: [ExtraRuns]) -> Int {
  cuts.sum(cut => (cut.max_removal else 0).units * runs_at(allowed, cut.operation))
}

pub spec fn runs_at(extra_runs: [ExtraRuns], number: Int) -> Int {
  at = extra_runs.find_where(each => each.operation == number) else return 0
  extra_runs[at].runs
}

// Hardening is never repeated. Parts that have had one get no soft operation, and none that comes
// before it.
pub spec fn is_ruled_out(operation: Operation, operations: [Operation], after: Int) -> Bool {
  operation.kind == :harden
    or (operation.kind == :soft and is_hard(operations, after))
    or any later in operations {
      later.kind == :harden and operation.number < later.number <= after
    }
}

// The added operations that parts can no longer get.
pub spec fn ruled_out_additions(stage: Stage) -> [Operation] {
  stage.operations.filter(
    each => each.route == :added and is_ruled_out(each, stage.operations, stage.after)
  )
}

// The parts have passed one of its cuts, and can't go back for it.
pub spec fn has_missed_a_cut(dimension: Dimension, stage: Stage) -> Bool {
  any cut in dimension.cuts {
    cut.operation <= stage.after and not is_allowed(cut.operation, stage)
  }
}

pub spec fn is_allowed(number: Int, stage: Stage) -> Bool {
  every operation in stage.operations {
    if operation.number == number { not is_ruled_out(operation, stage.operations, stage.after) }
  }
}

// An operation that's ruled out gets no extra run, and only a soft one gets a second.
pub spec fn are_allowed(extra_runs: [ExtraRuns], stage: Stage) -> Bool {
  every operation in stage.operations {
    runs = runs_at(extra_runs, operation.number)
    if is_ruled_out(operation, stage.operations, stage.after) {
      runs == 0
    } else {
      runs <= 1 or operation.kind == :soft
    }
  }
}

pub spec fn has_one_run_each(extra_runs: [ExtraRuns], operations: [Operation], after: Int) -> Bool {
  every operation in operations {
    runs_at(extra_runs, operation.number)
      == if is_ruled_out(operation, operations, after) { 0 } else { 1 }
  }
}

// None of these cuts gets more runs from `fewer` than from `many`.
pub spec fn has_no_more(fewer: [ExtraRuns], many: [ExtraRuns], cuts: [Cut]) -> Bool {
  every cut in cuts {
    runs_at(fewer, cut.operation) <= runs_at(many, cut.operation)
  }
}

pub spec fn has_distinct_numbers(operations: [Operation]) -> Bool {
  every i in 0..operations.size {
    every j in 0..i { operations[j].number != operations[i].number }
  }
}

// No soft operation follows hardening, so one that's still ahead of soft parts finds them soft.
pub spec fn cuts_soft_first(operations: [Operation]) -> Bool {
  every soft in operations {
    every hardening in operations {
      if soft.kind == :soft and hardening.kind == :harden { soft.number < hardening.number }
    }
  }
}

// A dimension's cuts are in order, and each is made by one of the operations that can cut.
pub spec fn is_planned(dimension: Dimension, operations: [Operation]) -> Bool {
  is_rising(dimension.cuts) and every cut in dimension.cuts {
    any operation in operations {
      operation.number == cut.operation and operation.kind is :soft | :hard
    }
  }
}

pub spec fn is_rising(cuts: [Cut]) -> Bool {
  every i in 0..cuts.size {
    every j in 0..i { cuts[j].operation < cuts[i].operation }
  }
}

pub spec fn has_each_once(cuts: [Cut]) -> Bool {
  every i in 0..cuts.size {
    every j in 0..i { cuts[j].operation != cuts[i].operation }
  }
}

// The shop may run these cuts again: they're the dimension's own, each is listed once,
// their operations are allowed, and each is followed by the finer cuts that had been made after it.
pub spec fn is_permitted(
  extra: [Cut],
  dimension: Dimension,
  allowed: [ExtraRuns],
  stage: Stage,
) -> Bool {
  (every cut in extra {
    dimension.cuts.has(cut) and runs_at(allowed, cut.operation) > 0
  })
    and has_each_once(extra)
    and repeats_finer_cuts(extra, dimension.cuts, stage)
}

pub spec fn repeats_finer_cuts(extra: [Cut], cuts: [Cut], stage: Stage) -> Bool {
  every rougher in extra {
    every finer in cuts {
      if was_followed_by(rougher, finer, stage) { extra.has(finer) }
    }
  }
}

// No list of extra cuts that the shop may run would finish every part in `size`.
pub spec fn is_lost(
  dimension: Dimension,
  size: Range?,
  allowed: [ExtraRuns],
  stage: Stage,
) -> Bool {
  every extra: List<Cut> {
    if is_permitted(extra, dimension, allowed, stage) {
      not can_be_finished(dimension, size, stage, extra, allowed)
    }
  }
}

// No extra runs that the shop may make would save it, however many the soft ones are.
pub spec fn is_beyond_saving(dimension: Dimension, size: Range?, stage: Stage) -> Bool {
  every allowed: List<ExtraRuns> {
    if are_allowed(allowed, stage) { is_lost(dimension, size, allowed, stage) }
  }
}

// Its dropped cuts turn scrap into a recut or a fit, or a recut into a fit.
pub spec fn gains_by_dropped_cuts(dimension: Dimension, size: Range?, stage: Stage) -> Bool {
  skipping = without(:dropped, dimension, stage.operations)
  (is_beyond_saving(skipping, size, stage) and not is_beyond_saving(dimension, size, stage))
    or (can_be_finished(dimension, size, stage, [], [])
      and not can_be_finished(skipping, size, stage, [], []))
}

// Leaving out any one of these cuts would skip a finer cut, or leave too much metal.
pub spec fn needs_every_cut(
  dimension: Dimension,
  size: Range?,
  stage: Stage,
  extra: [Cut],
  allowed: [ExtraRuns],
) -> Bool {
  every at in 0..extra.size {
    not repeats_finer_cuts(extra.without(at), dimension.cuts, stage)
      or not can_be_finished(dimension, size, stage, extra.without(at), allowed)
  }
}

// Each cut can make its planned size from what it's given, and the last leaves no stock.
pub spec fn makes_planned_size(dimension: Dimension) -> Bool {
  (dimension.cuts.last()?.leaves else 0) == 0
    and (dimension.kind == :position
      or every at in 0..dimension.cuts.size { can_cut(dimension, at) })
}

pub spec fn can_cut(dimension: Dimension, at: Int) -> Bool {
  cut = dimension.cuts.get(at) else return false
  least = least_stock(dimension, at) - cut.leaves.units
  most = most_stock(dimension, at) - cut.leaves.units
  least >= cut.min_stock.units
    and if cut.max_removal is some(limit) {
      most <= limit.units and cut.min_stock <= limit
    } else {
      true
    }
}

// What can come off the leanest part before the cut at this index, as planned.
pub spec fn least_stock(dimension: Dimension, at: Int) -> Int {
  if dimension.cuts.get(at - 1) is some(previous) { return previous.leaves.units }
  if dimension.kind == :outer {
    dimension.blank.units - smallest(planned(dimension))
  } else {
    largest(planned(dimension)) - dimension.blank.units
  }
}

// What has to come off the fullest part before the cut at this index, as planned.
pub spec fn most_stock(dimension: Dimension, at: Int) -> Int {
  if dimension.cuts.get(at - 1) is some(previous) { return previous.leaves.units }
  if dimension.kind == :outer {
    dimension.blank.units - largest(planned(dimension))
  } else {
    smallest(planned(dimension)) - dimension.blank.units
  }
}

// It has had all of the old route's cuts.
pub spec fn is_finished(dimension: Dimension, operations: [Operation], after: Int) -> Bool {
  every cut in dimension.cuts {
    cut.operation <= after or has_route(cut.operation, :added, operations)
  }
}

// Good parts' finished sizes are within the old tolerance. Any other can only be measured once it
// has had a cut, which an added hole hasn't.
pub spec fn is_good_size(
  size: Range,
  dimension: Dimension,
  operations: [Operation],
  after: Int,
) -> Bool {
  if is_finished(dimension, operations, after) {
    return smallest(dimension.before) <= size.min.units
      and size.max.units <= largest(dimension.before)
  }

  not is_added_hole(dimension) and any cut in dimension.cuts {
    cut.operation <= after and not has_route(cut.operation, :added, operations)
  }
}

// The dimension as it would have been made if neither the drawing nor the route had changed.
pub spec fn unrevised(dimension: Dimension, operations: [Operation]) -> Dimension {
  Dimension { ..without(:added, dimension, operations), revised: dimension.before }
}

pub spec fn has_distinct_names(dimensions: [Dimension]) -> Bool {
  every i in 0..dimensions.size {
    every j in 0..i { dimensions[j].name != dimensions[i].name }
  }
}

// Only a position names a hole, and what it names is an inner dimension.
pub spec fn locates_only_holes(dimensions: [Dimension]) -> Bool {
  every dimension in dimensions {
    if dimension.hole is some(name) {
      dimension.kind == :position
        and any hole in dimensions { hole.name == name and hole.kind == :inner }
    }
  }
}

pub spec fn first_cut(dimension: Dimension) -> Int { dimension.cuts.first()?.operation else 0 }

// A position's first cut is no later than that of the hole that it names, unless that's added.
pub spec fn places_holes_in_time(dimensions: [Dimension]) -> Bool {
  every position in dimensions {
    every hole in dimensions {
      if position.hole == hole.name and not is_added_hole(hole) {
        first_cut(position) <= first_cut(hole)
      }
    }
  }
}

// The position of a hole that's on the old drawing has its first cut on the old route.
pub spec fn places_old_holes(dimensions: [Dimension], operations: [Operation]) -> Bool {
  every position in dimensions {
    every hole in dimensions {
      if position.hole == hole.name and largest(hole.before) > 0 {
        not has_route(first_cut(position), :added, operations)
      }
    }
  }
}

// No dropped operation cuts an added hole or its position.
pub spec fn drops_no_new_cut(dimensions: [Dimension], operations: [Operation]) -> Bool {
  every dimension in dimensions {
    if is_added_hole(dimension) or locates_added_hole(dimension, dimensions) {
      every cut in dimension.cuts { not has_route(cut.operation, :dropped, operations) }
    }
  }
}

// The new drawing accepts every size that the old one did.
pub spec fn is_no_stricter(dimension: Dimension) -> Bool {
  smallest(dimension.revised) <= smallest(dimension.before)
    and largest(dimension.before) <= largest(dimension.revised)
}
