// The dimensions of a part, on the old drawing and the new one, and how they're cut.

pub module

import json { Json }
import ./routing { OperationNumber }
import ./rules
import ./staging { Stage }

// Four places, since ISO 286 has tolerances such as js6 that end in half a micrometre.
pub type Mm = Decimal(4)

// The bound of a kilometre only keeps sums of lengths from overflowing.
pub type Length = Mm where 0 <= it <= 1_000_000
pub type Deviation = Mm where -1_000_000 <= it <= 1_000_000

// The sizes from min to max, including both.
pub data Range { min: Mm, max: Mm } where min <= max, "min is above max"

pub fn Range.is_within(self, other: Range) -> Bool { other.min <= @min and @max <= other.max }

// A size as a drawing gives it. 40 h6 is a nominal 40, with deviations of 0 and -0.016.
pub data Toleranced { nominal: Length, upper: Deviation, lower: Deviation }
  where lower <= upper, "the lower deviation is above the upper one"

pub fn Toleranced.limits(self) -> Range { Range { min: @nominal + @lower, max: @nominal + @upper } }

pub type Feature =
  | outer     // Cutting makes it smaller, as with a shaft's diameter.
  | inner     // Cutting makes it larger, as with a bore or a slot.
  | position  // Cutting fixes it for good, as with the distance between two holes.

// What one operation does to one dimension. Its lengths are changes in the dimension itself, so on
// a diameter they count both sides.
pub data Cut {
  operation: OperationNumber,
  leaves: Length = 0,           // the stock that it leaves for later cuts
  min_stock: Length = 0,        // the stock that it needs to clean up the surface before it
  max_removal: Length? = none,  // the most that one run can take off, if there's a limit
}

pub data Dimension {
  name: Text,
  kind: Feature,
  before: Toleranced,   // on the old drawing
  revised: Toleranced,  // on the new drawing
  blank: Length = 0,    // its size before the first cut, which is 0 for a hole in solid metal
  cuts: List<Cut>,      // in the order of their operations
  hole: Text? = none,   // for a position, the name of the inner dimension that it locates
}

pub Dimension is Json {
  before as "old"
  revised as "new"
}

// Whether it's a hole that the old drawing lacks.
internal fn Dimension.was_solid(self) -> Bool {
  @kind == :inner and @blank == 0 and @before.limits().max == 0
}

// Whether the new drawing needs a hole where the old one had solid metal.
pub fn Dimension.is_added_hole(self) -> Bool { @was_solid() and @revised.limits().min > 0 }

// Whether it's a hole that the new drawing lacks.
internal fn Dimension.is_dropped_hole(self) -> Bool {
  @kind == :inner and @revised.limits().max == 0
}

internal fn Dimension.without_cuts_at(self, numbers: [OperationNumber]) -> Dimension {
  Dimension { ..self, cuts: @cuts.filter(cut => not numbers.has(cut.operation)) }
}

internal fn added_holes(dimensions: [Dimension]) -> Set<Text> {
  claim rules.are_added_holes(result, dimensions)

  Set.of(dimensions.filter(each => each.is_added_hole()).map(each => each.name))
}

// The sizes that a cut leaves when it works to the old drawing, or to the new one for an added
// hole.
pub fn Dimension.size_left_by(self, cut: Cut) -> Range {
  limits = if @is_added_hole() { @revised.limits() } else { @before.limits() }
  match @kind {
    :outer => Range { min: limits.min + cut.leaves, max: limits.max + cut.leaves }
    :inner => Range { min: limits.min - cut.leaves, max: limits.max - cut.leaves }
    :position => limits
  }
}

// The sizes that good parts may have at this stage. A position has none until it's cut.
internal fn Dimension.size_after(self, stage: Stage) -> Range? {
  claim rules.is_size_after(result, self, stage)

  if @is_added_hole() { return Range { min: 0, max: 0 } }
  if @cuts.last_where(cut => stage.has_had(cut.operation)) is some(cut) {
    return @size_left_by(cut)
  }

  if @kind == :position { none } else { Range { min: @blank, max: @blank } }
}

// Whether it has had any of the old route's cuts once it's been through operation `after`.
internal fn Dimension.is_begun(self, after: OperationNumber, added: [OperationNumber]) -> Bool {
  @cuts.any(cut => cut.operation <= after and not added.has(cut.operation))
}

// Whether it has had all of the old route's cuts once it's been through operation `after`.
pub fn Dimension.is_finished(self, after: OperationNumber, added: [OperationNumber]) -> Bool {
  @cuts.all(cut => cut.operation <= after or added.has(cut.operation))
}
