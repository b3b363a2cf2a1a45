// Works out where each dimension stands for one group of parts: how large the old route has left
// it, and whether it keeps its dropped cuts.

pub module

import ./drawing { Dimension, Range }
import ./fit
import ./routing { ExtraRuns, Operation, Progress }
import ./rules

// Where a group is, and what's known about its sizes. It has no counts, as they mustn't affect
// the verdict.
pub data Stage {
  progress: Progress,
  measured: read Map<Text, Range>,
  added_holes: read Set<Text>,  // the names of the holes that no started part has
}

// A dimension with just the cuts that a group uses, and the sizes that its good parts may have.
pub data State { dimension: Dimension, size: Range? }

// A dimension uses its dropped cuts exactly if it gains by them. But one that's lost either way,
// though a soft cut could take metal off, is judged with them, and so never blamed for too much.
pub spec fn state_of(dimension: Dimension, operations: [Operation], stage: Stage) -> State {
  size = stage.size_of(dimension)
  skipping = rules.without(:dropped, dimension, operations)
  keeps = rules.gains_by_dropped_cuts(dimension, size, operations, stage.progress)
    or (rules.is_beyond_saving(skipping, size, operations, stage.progress)
      and rules.can_be_cut_soft(dimension, operations, stage.progress.after))
  State { dimension: if keeps { dimension } else { skipping }, size }
}

// `once` has one run of each operation that the parts can go through again.
internal fn Stage.states_of(
  self,
  dimensions: [Dimension],
  operations: [Operation],
  once: [ExtraRuns],
) -> List<State> {
  proved require rules.has_distinct_numbers(operations)
  proved require every dimension in dimensions { rules.is_planned(dimension, operations) }
  proved require rules.has_one_run_each(once, operations, @progress.after)

  claim result == dimensions.map(dimension => state_of(dimension, operations, self))

  dropped = routing.numbers_with(:dropped, operations)
  dimensions.map(dimension => {
    size = @size_of(dimension)
    skipping = dimension.without_cuts_at(dropped)
    keeps = skipping.cuts.size < dimension.cuts.size
      and is_better(dimension, skipping, size, operations, once, @progress)
    State { dimension: if keeps { dimension } else { skipping }, size }
  })
}

fn is_better(
  keeping: Dimension,
  skipping: Dimension,
  size: Range?,
  operations: [Operation],
  once: [ExtraRuns],
  progress: Progress,
) -> Bool {
  proved require rules.has_distinct_numbers(operations)
  proved require rules.is_planned(keeping, operations) and rules.is_planned(skipping, operations)
  proved require rules.has_one_run_each(once, operations, progress.after)

  kept = fit.need(keeping, size, operations, once, progress)
  match fit.need(skipping, size, operations, once, progress) {
    :fits => false
    :runs(_) => kept is :fits
    // Soft parts are never scrapped for too much metal. If a dropped soft cut can't save them, it's
    // because they lack stock, so that has to be the reason that's given.
    :scrap(_) => kept is not :scrap(_) or can_cut_soft(keeping, operations, progress)
  }
}

fn can_cut_soft(dimension: Dimension, operations: [Operation], progress: Progress) -> Bool {
  dimension.kind != :position and dimension.cuts.any(cut => {
    cut.max_removal != 0 and routing.cuts_soft(operations, cut.operation, progress.after)
  })
}

// A position that hasn't been cut has no size, and can still go anywhere. Nor has an added hole's,
// whichever operations the parts have passed.
internal fn Stage.size_of(self, dimension: Dimension) -> Range? {
  claim if dimension.hole is some(hole) and @added_holes.has(hole) {
    result is none
  } else if @measured.has(dimension.name) {
    result == @measured.get(dimension.name)
  } else {
    rules.is_size_after(result, dimension, @progress)
  }

  if dimension.hole is some(hole) and @added_holes.has(hole) { return none }
  if @measured.get(dimension.name) is some(size) { size } else { dimension.size_after(@progress) }
}
