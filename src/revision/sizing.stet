// Works out each dimension for one group of parts: how large the old route has left it, and whether
// it keeps its dropped cuts.

import ./drawing { Dimension, Range }
import ./fit
import ./rules
import ./staging { Stage }

// One of the job's dimensions, as a group's good parts have it.
pub data SizedDimension {
  listed: read Dimension,  // with all of its cuts
  in_use: Dimension,       // with just the cuts that the group uses
  size: Range?,            // the sizes that the parts may have
}

// A position that hasn't been cut has no size, and can still go anywhere. Nor has an added hole's,
// whichever operations the parts have passed.
pub spec fn size_of(
  dimension: Dimension,
  dimensions: [Dimension],
  measured: Map<Text, Range>,
  stage: Stage,
) -> Range? {
  if rules.locates_added_hole(dimension, dimensions) { return none }
  if measured.get(dimension.name) is some(size) { size } else { dimension.size_after(stage) }
}

// A dimension uses its dropped cuts exactly if it gains by them. But one that's lost for too much
// metal without them, though a soft cut could take some off, is judged with them, and so never
// blamed for that.
pub spec fn sized(dimension: Dimension, size: Range?, stage: Stage) -> SizedDimension {
  claim if rules.is_planned(dimension, stage.operations) {
    rules.is_planned(result.in_use, stage.operations)
  }

  claim is_no_worse(result, dimension, stage)
  claim is_no_worse(result, rules.without(:dropped, dimension, stage.operations), stage)

  skipping = rules.without(:dropped, dimension, stage.operations)
  keeps = rules.gains_by_dropped_cuts(dimension, size, stage)
    or (rules.is_beyond_saving(skipping, size, stage)
      and not rules.lacks_metal(skipping, size, stage)
      and rules.can_be_cut_soft(dimension, stage))
  SizedDimension { listed: dimension, in_use: if keeps { dimension } else { skipping }, size }
}

// It fits if `other` would, and is lost only if that would be too.
spec fn is_no_worse(dimension: SizedDimension, other: Dimension, stage: Stage) -> Bool {
  SizedDimension { in_use, size, .. } = dimension
  (rules.can_be_finished(in_use, size, stage, [], [])
      or not rules.can_be_finished(other, size, stage, [], []))
    and (rules.is_beyond_saving(other, size, stage)
      or not rules.is_beyond_saving(in_use, size, stage))
}

// The names of the added holes are passed in, since they're the same for every group.
internal fn size_each(
  dimensions: [Dimension],
  added_holes: Set<Text>,
  measured: Map<Text, Range>,
  stage: Stage,
) -> List<SizedDimension> {
  proved require every dimension in dimensions { rules.is_planned(dimension, stage.operations) }
  proved require rules.are_added_holes(added_holes, dimensions)

  claim result == dimensions.map(each => {
    sized(each, size_of(each, dimensions, measured, stage), stage)
  })

  dimensions.map(each => {
    choose_cuts(each, current_size(each, added_holes, measured, stage), stage)
  })
}

fn current_size(
  dimension: Dimension,
  added_holes: Set<Text>,
  measured: Map<Text, Range>,
  stage: Stage,
) -> Range? {
  if dimension.hole is some(hole) and added_holes.has(hole) { return none }
  if measured.get(dimension.name) is some(size) { size } else { dimension.size_after(stage) }
}

fn choose_cuts(listed: Dimension, size: Range?, stage: Stage) -> SizedDimension {
  proved require rules.is_planned(listed, stage.operations)

  claim result == sized(listed, size, stage)

  skipping = listed.without_cuts_at(stage.dropped)
  if skipping.cuts == listed.cuts { return SizedDimension { listed, in_use: skipping, size } }

  kept = fit.need(listed, size, stage)
  keeps = match fit.need(skipping, size, stage) {
    :fits => false
    :runs(_) => kept is :fits
    // Soft parts are never scrapped for too much metal. If a dropped soft cut can't save them, it's
    // because they lack stock, so that has to be the reason that's given.
    :scrap(reason) =>
      kept is not :scrap(_) or (reason != :too_little_metal and can_cut_soft(listed, stage))
  }

  SizedDimension { listed, in_use: if keeps { listed } else { skipping }, size }
}

fn can_cut_soft(dimension: Dimension, stage: Stage) -> Bool {
  claim result == rules.can_be_cut_soft(dimension, stage)

  dimension.kind != :position
    and dimension.cuts.any(cut => cut.max_removal != 0 and stage.cuts_soft(cut.operation))
}
