// Works out where each dimension stands for one group of parts.

pub module

import ./drawing { Dimension, Range }
import ./routing { Progress }
import ./rules

// Where a group is, and what's known about its sizes. It has no counts, as they mustn't affect
// the verdict.
pub data Stage {
  progress: Progress,
  measured: read Map<Text, Range>,
  added_holes: read Set<Text>,  // the names of the holes that no started part has
}

// One dimension, with the sizes that a group's good parts may have.
pub data State { dimension: Dimension, size: Range? }

internal fn Stage.states_of(self, dimensions: [Dimension]) -> List<State> {
  dimensions.map(dimension => State { dimension, size: @size_of(dimension) })
}

// A position that hasn't been cut has no size, and can still go anywhere. Nor has an added hole's,
// whichever operations the parts have passed.
internal fn Stage.size_of(self, dimension: Dimension) -> Range? {
  claim if dimension.hole is some(hole) and @added_holes.has(hole) {
    result is none
  } else if @measured.has(dimension.name) {
    result == @measured.get(dimension.name)
  } else {
    rules.is_size_after(result, dimension, @progress)
  }

  if dimension.hole is some(hole) and @added_holes.has(hole) { return none }
  if @measured.get(dimension.name) is some(size) { size } else { dimension.size_after(@progress) }
}
