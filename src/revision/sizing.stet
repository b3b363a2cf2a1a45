// Works out each dimension for one group of parts: how large the old route has left it, and whether
// it keeps its dropped cuts.

import ./drawing { Dimension, Range }
import ./fit
import ./routing { ExtraRuns, Operation, OperationNumber, Progress }
import ./rules

// One of the job's dimensions, as a group's good parts have it.
pub data SizedDimension {
  listed: read Dimension,  // with all of its cuts
  in_use: Dimension,       // with just the cuts that the group uses
  size: Range?,            // the sizes that the parts may have
}

// A position that hasn't been cut has no size, and can still go anywhere. Nor has an added hole's,
// whichever operations the parts have passed.
pub spec fn size_of(
  dimension: Dimension,
  dimensions: [Dimension],
  measured: Map<Text, Range>,
  progress: Progress,
) -> Range? {
  if rules.locates_added_hole(dimension, dimensions) { return none }
  if measured.get(dimension.name) is some(size) { size } else { dimension.size_after(progress) }
}

// A dimension uses its dropped cuts exactly if it gains by them. But one that's lost for too much
// metal without them, though a soft cut could take some off, is judged with them, and so never
// blamed for that.
pub spec fn sized(
  dimension: Dimension,
  size: Range?,
  operations: [Operation],
  progress: Progress,
) -> SizedDimension {
  claim if rules.is_planned(dimension, operations) { rules.is_planned(result.in_use, operations) }

  claim is_no_worse(result, dimension, operations, progress)
  claim is_no_worse(result, rules.without(:dropped, dimension, operations), operations, progress)

  skipping = rules.without(:dropped, dimension, operations)
  keeps = rules.gains_by_dropped_cuts(dimension, size, operations, progress)
    or (rules.is_beyond_saving(skipping, size, operations, progress)
      and not rules.lacks_metal(skipping, size, progress)
      and rules.can_be_cut_soft(dimension, operations, progress.after))
  SizedDimension { listed: dimension, in_use: if keeps { dimension } else { skipping }, size }
}

// It fits if `other` would, and is lost only if that would be too.
spec fn is_no_worse(
  dimension: SizedDimension,
  other: Dimension,
  operations: [Operation],
  progress: Progress,
) -> Bool {
  SizedDimension { in_use, size, .. } = dimension
  (rules.can_be_finished(in_use, size, progress, [], [])
      or not rules.can_be_finished(other, size, progress, [], []))
    and (rules.is_beyond_saving(other, size, operations, progress)
      or not rules.is_beyond_saving(in_use, size, operations, progress))
}

// The names of the added holes are passed in, since they're the same for every group.
internal fn size_each(
  dimensions: [Dimension],
  added_holes: Set<Text>,
  measured: Map<Text, Range>,
  operations: [Operation],
  once: [ExtraRuns],
  progress: Progress,
) -> List<SizedDimension> {
  proved require rules.has_distinct_numbers(operations)
  proved require every dimension in dimensions { rules.is_planned(dimension, operations) }
  proved require rules.has_one_run_each(once, operations, progress.after)
  proved require rules.are_added_holes(added_holes, dimensions)

  claim result == dimensions.map(each => {
    sized(each, size_of(each, dimensions, measured, progress), operations, progress)
  })

  dropped = routing.numbers_with(:dropped, operations)
  dimensions.map(each => {
    choose_cuts(
      each,
      current_size(each, added_holes, measured, progress),
      dropped,
      operations,
      once,
      progress,
    )
  })
}

fn current_size(
  dimension: Dimension,
  added_holes: Set<Text>,
  measured: Map<Text, Range>,
  progress: Progress,
) -> Range? {
  if dimension.hole is some(hole) and added_holes.has(hole) { return none }
  if measured.get(dimension.name) is some(size) { size } else { dimension.size_after(progress) }
}

fn choose_cuts(
  listed: Dimension,
  size: Range?,
  dropped: [OperationNumber],
  operations: [Operation],
  once: [ExtraRuns],
  progress: Progress,
) -> SizedDimension {
  proved require rules.has_distinct_numbers(operations) and rules.is_planned(listed, operations)
  proved require rules.has_one_run_each(once, operations, progress.after)
  proved require every number: OperationNumber {
    dropped.has(number) == rules.has_route(number, :dropped, operations)
  }

  claim result == sized(listed, size, operations, progress)

  skipping = listed.without_cuts_at(dropped)
  if skipping.cuts == listed.cuts { return SizedDimension { listed, in_use: skipping, size } }

  kept = fit.need(listed, size, operations, once, progress)
  keeps = match fit.need(skipping, size, operations, once, progress) {
    :fits => false
    :runs(_) => kept is :fits
    // Soft parts are never scrapped for too much metal. If a dropped soft cut can't save them, it's
    // because they lack stock, so that has to be the reason that's given.
    :scrap(reason) => kept is not :scrap(_)
      or (reason != :too_little_metal and can_cut_soft(listed, operations, progress))
  }

  SizedDimension { listed, in_use: if keeps { listed } else { skipping }, size }
}

fn can_cut_soft(dimension: Dimension, operations: [Operation], progress: Progress) -> Bool {
  claim result == rules.can_be_cut_soft(dimension, operations, progress.after)

  dimension.kind != :position
    and dimension.cuts.any(
      cut => cut.max_removal != 0 and routing.cuts_soft(operations, cut.operation, progress.after)
    )
}
