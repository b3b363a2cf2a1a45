// Works out where each dimension stands for one group of parts: how large the old route has left
// it, and whether it keeps its dropped cuts.

pub module

import ./drawing { Dimension, Range }
import ./fit
import ./routing { ExtraRuns, Operation, OperationNumber, Progress }
import ./rules

// Where a group is, and what's known about its sizes. It has no counts, as they mustn't affect
// the verdict.
pub data Stage {
  progress: Progress,
  measured: read Map<Text, Range>,
  added_holes: read Set<Text>,  // the names of the holes that no started part has
}

// A dimension with just the cuts that a group uses, and the sizes that its good parts may have.
pub data State { dimension: Dimension, size: Range? }

// A dimension uses its dropped cuts exactly if it gains by them. But one that's lost for too much
// metal without them, though a soft cut could take some off, is judged with them, and so never
// blamed for that.
pub spec fn state_of(dimension: Dimension, operations: [Operation], stage: Stage) -> State {
  claim if rules.is_planned(dimension, operations) {
    rules.is_planned(result.dimension, operations)
  }

  claim is_no_worse(result, dimension, operations, stage.progress)
  claim is_no_worse(
    result,
    rules.without(:dropped, dimension, operations),
    operations,
    stage.progress,
  )

  size = stage.size_of(dimension)
  skipping = rules.without(:dropped, dimension, operations)
  keeps = rules.gains_by_dropped_cuts(dimension, size, operations, stage.progress)
    or (rules.is_beyond_saving(skipping, size, operations, stage.progress)
      and not rules.lacks_metal(skipping, size, stage.progress)
      and rules.can_be_cut_soft(dimension, operations, stage.progress.after))
  State { dimension: if keeps { dimension } else { skipping }, size }
}

// It fits if `other` would, and is lost only if that would be too.
spec fn is_no_worse(
  state: State,
  other: Dimension,
  operations: [Operation],
  progress: Progress,
) -> Bool {
  State { dimension, size } = state
  (rules.can_be_finished(dimension, size, progress, [], [])
      or not rules.can_be_finished(other, size, progress, [], []))
    and (rules.is_beyond_saving(other, size, operations, progress)
      or not rules.is_beyond_saving(dimension, size, operations, progress))
}

// `once` has one run of each operation that the parts can go through again.
internal fn Stage.states_of(
  self,
  dimensions: [Dimension],
  operations: [Operation],
  once: [ExtraRuns],
) -> List<State> {
  proved require rules.has_distinct_numbers(operations)
  proved require every dimension in dimensions { rules.is_planned(dimension, operations) }
  proved require rules.has_one_run_each(once, operations, @progress.after)

  claim result == dimensions.map(dimension => state_of(dimension, operations, self))

  dropped = routing.numbers_with(:dropped, operations)
  dimensions.map(dimension => @choose_cuts(dimension, operations, dropped, once))
}

fn Stage.choose_cuts(
  self,
  dimension: Dimension,
  operations: [Operation],
  dropped: [OperationNumber],
  once: [ExtraRuns],
) -> State {
  proved require rules.has_distinct_numbers(operations) and rules.is_planned(dimension, operations)
  proved require rules.has_one_run_each(once, operations, @progress.after)
  proved require every number: OperationNumber {
    dropped.has(number) == rules.has_route(number, :dropped, operations)
  }

  claim result == state_of(dimension, operations, self)

  size = @size_of(dimension)
  skipping = dimension.without_cuts_at(dropped)
  if skipping.cuts == dimension.cuts { return State { dimension: skipping, size } }

  kept = fit.need(dimension, size, operations, once, @progress)
  keeps = match fit.need(skipping, size, operations, once, @progress) {
    :fits => false
    :runs(_) => kept is :fits
    // Soft parts are never scrapped for too much metal. If a dropped soft cut can't save them, it's
    // because they lack stock, so that has to be the reason that's given.
    :scrap(reason) => kept is not :scrap(_)
      or (reason != :too_little_metal and can_cut_soft(dimension, operations, @progress))
  }

  State { dimension: if keeps { dimension } else { skipping }, size }
}

fn can_cut_soft(dimension: Dimension, operations: [Operation], progress: Progress) -> Bool {
  claim result == rules.can_be_cut_soft(dimension, operations, progress.after)

  dimension.kind != :position and dimension.cuts.any(cut => {
    cut.max_removal != 0 and routing.cuts_soft(operations, cut.operation, progress.after)
  })
}

// A position that hasn't been cut has no size, and can still go anywhere. Nor has an added hole's,
// whichever operations the parts have passed.
internal fn Stage.size_of(self, dimension: Dimension) -> Range? {
  claim if dimension.hole is some(hole) and @added_holes.has(hole) {
    result is none
  } else if @measured.has(dimension.name) {
    result == @measured.get(dimension.name)
  } else {
    rules.is_size_after(result, dimension, @progress)
  }

  if dimension.hole is some(hole) and @added_holes.has(hole) { return none }
  if @measured.get(dimension.name) is some(size) { size } else { dimension.size_after(@progress) }
}
