// Decides what becomes of a group of good parts, from all of its dimensions.

pub module

import json { Json }
import ./drawing { Cut, Dimension, Range }
import ./fit { Fit, Reason }
import ./routing { ExtraRuns, Operation, OperationNumber }
import ./rules

// Where a group is, and what's known about its sizes. It has no counts, as they mustn't affect
// the verdict.
pub data Stage {
  after: OperationNumber,
  measured: read Map<Text, Range>,
  added_holes: read Set<Text>,  // the names of the holes that no started part has
}

// A dimension that doesn't fit as it is. An added hole and its position have a size of 0.
pub data Misfit { dimension: Text, size: Range, wanted: Range }
pub data Recut { misfit: Misfit, cuts: List<Cut> }
pub data Fault { misfit: Misfit, reason: Reason }

pub data Rework {
  recuts: List<Recut>,
  operations: List<OperationNumber>,  // in order, for all of the recuts
  extra_runs: List<ExtraRuns>,        // of each of those operations
}

pub data Scrap {
  faults: List<Fault>,
  is_worth_measuring: Bool,  // Each fault is in only part of the range that the parts may have.
}

pub type Verdict = usable | rework(Rework) | scrap(Scrap)

pub Verdict is Json { tag = :member("is") }

// What every verdict promises about the good parts at this stage.
pub spec fn is_sound(
  verdict: Verdict,
  dimensions: [Dimension],
  operations: [Operation],
  stage: Stage,
) -> Bool {
  has_the_metal = every dimension in dimensions { has_its_metal(dimension, stage) }

  fits = every dimension in dimensions { fits_as_planned(dimension, stage) }
  allowed = rules.allowed_numbers(operations, stage.after)
  match verdict {
    :usable => has_the_metal and fits
    :scrap(scrap) => not fits
      and not scrap.faults.is_empty()
      and are_real(scrap.faults, dimensions, allowed, stage)
    :rework(rework) => has_the_metal
      and not fits
      and (every number in rework.operations { rules.is_allowed(number, operations, stage.after) })
      and mends_each(rework.recuts, dimensions, allowed, stage)
      and needs_every_operation(rework.recuts, dimensions, stage)
      and runs_every_cut(rework.operations, rework.recuts)
      and repeats_undone_steps(rework.operations, rework.recuts, operations, stage.after)
      and runs_nothing_else(rework.operations, rework.recuts, operations, stage.after)
  }
}

spec fn has_its_metal(dimension: Dimension, stage: Stage) -> Bool {
  rules.needs_no_metal_back(dimension, stage.size_of(dimension))
}

pub spec fn fits_as_planned(dimension: Dimension, stage: Stage) -> Bool {
  rules.can_be_finished(dimension, stage.size_of(dimension), stage.after, [])
}

// Each fault names a dimension that no rework could save.
spec fn are_real(
  faults: [Fault],
  dimensions: [Dimension],
  allowed: [OperationNumber],
  stage: Stage,
) -> Bool {
  every fault in faults {
    any dimension in dimensions {
      fault.misfit.dimension == dimension.name and is_lost(dimension, allowed, stage)
    }
  }
}

spec fn is_lost(dimension: Dimension, allowed: [OperationNumber], stage: Stage) -> Bool {
  opaque

  rules.is_lost(dimension, stage.size_of(dimension), allowed, stage.after)
}

// There's one recut for each dimension that doesn't fit, and no other.
spec fn mends_each(
  recuts: [Recut],
  dimensions: [Dimension],
  allowed: [OperationNumber],
  stage: Stage,
) -> Bool {
  misfits = dimensions.filter(dimension => not fits_as_planned(dimension, stage))
  recuts.size == misfits.size
    and every at, recut in recuts { mends(recut, misfits[at], allowed, stage) }
}

spec fn mends(
  recut: Recut,
  dimension: Dimension,
  allowed: [OperationNumber],
  stage: Stage,
) -> Bool {
  opaque

  size = stage.size_of(dimension)
  recut.misfit.dimension == dimension.name
    and rules.can_be_finished(dimension, size, stage.after, recut.cuts)
    and rules.is_permitted(recut.cuts, dimension, allowed, stage.after)
    and rules.needs_every_cut(dimension, size, stage.after, recut.cuts)
}

spec fn needs_every_operation(recuts: [Recut], dimensions: [Dimension], stage: Stage) -> Bool {
  used = operations_of(recuts)
  every number in used { is_needed(number, used, dimensions, stage) }
}

spec fn operations_of(recuts: [Recut]) -> [OperationNumber] {
  recuts.flat_map(recut => recut.cuts.map(cut => cut.operation))
}

// Without this operation, the rest of those that are used couldn't save some dimension.
spec fn is_needed(
  number: OperationNumber,
  used: [OperationNumber],
  dimensions: [Dimension],
  stage: Stage,
) -> Bool {
  any dimension in dimensions {
    is_lost(dimension, used.filter(each => each != number), stage)
  }
}

spec fn runs_every_cut(numbers: [OperationNumber], recuts: [Recut]) -> Bool {
  every recut in recuts {
    every cut in recut.cuts { numbers.has(cut.operation) }
  }
}

spec fn repeats_undone_steps(
  numbers: [OperationNumber],
  recuts: [Recut],
  operations: [Operation],
  after: Int,
) -> Bool {
  every operation in operations {
    if is_undone_by(recuts, operation, after) { numbers.has(operation.number) }
  }
}

spec fn runs_nothing_else(
  numbers: [OperationNumber],
  recuts: [Recut],
  operations: [Operation],
  after: Int,
) -> Bool {
  every number in numbers {
    (any recut in recuts {
      any cut in recut.cuts { cut.operation == number }
    })
      or any operation in operations {
        operation.number == number and is_undone_by(recuts, operation, after)
      }
  }
}

// A finishing step that the parts have had is undone by a cut that comes before it.
spec fn is_undone_by(recuts: [Recut], operation: Operation, after: Int) -> Bool {
  operation.kind == :finish and any recut in recuts {
    any cut in recut.cuts { cut.operation < operation.number <= after }
  }
}

spec fn names_operations(recuts: [Recut], operations: [Operation]) -> Bool {
  every recut in recuts {
    every cut in recut.cuts {
      any operation in operations { operation.number == cut.operation }
    }
  }
}

internal fn decide(dimensions: [Dimension], operations: [Operation], stage: Stage) -> Verdict {
  proved require rules.has_distinct_numbers(operations)
  proved require every dimension in dimensions { rules.is_planned(dimension, operations) }

  claim is_sound(result, dimensions, operations, stage)

  allowed = routing.repeatable(operations, stage.after)
  preferred =
    recuts_by(allowed, dimensions, stage) else return :scrap(scrap_of(dimensions, allowed, stage))
  if preferred.is_empty() { return :usable }

  recuts = with_fewer_operations(preferred, dimensions, allowed, stage)
  numbers = extra_operations(recuts, operations, stage.after)
  extra_runs = numbers.map(operation => ExtraRuns { operation, runs: 1 })
  :rework(Rework { recuts, operations: numbers, extra_runs })
}

// The recut that each dimension prefers, or none if these operations can't save one of them.
fn recuts_by(allowed: [OperationNumber], dimensions: [Dimension], stage: Stage) -> List<Recut>? {
  proved require every dimension in dimensions { rules.is_rising(dimension.cuts) }

  claim if result is some(recuts) {
    mends_each(recuts, dimensions, allowed, stage)
      and runs_every_cut(allowed, recuts)
      and every dimension in dimensions { has_its_metal(dimension, stage) }
  } else {
    any dimension in dimensions { is_lost(dimension, allowed, stage) }
  }

  var recuts = List<Recut>()
  for at, dimension in dimensions {
    invariant mends_each(recuts, dimensions[..at], allowed, stage)
      and runs_every_cut(allowed, recuts)
    invariant every judged in dimensions[..at] { has_its_metal(judged, stage) }

    size = stage.size_of(dimension)
    match fit.judge(dimension, size, allowed, stage.after) {
      :fits => {}
      :recut(cuts) => recuts.push(Recut { misfit: misfit_of(dimension, size), cuts })
      :scrap(_) => return none
    }
  }

  recuts
}

// An operation costs the same however many dimensions it cuts, so one that a dimension prefers is
// given up if the rest of the rework can do its job. Going back is given up last, as in a recut.
fn with_fewer_operations(
  preferred: [Recut],
  dimensions: [Dimension],
  allowed: [OperationNumber],
  stage: Stage,
) -> List<Recut> {
  proved require every dimension in dimensions { rules.is_rising(dimension.cuts) }
  proved require mends_each(preferred, dimensions, allowed, stage)
    and runs_every_cut(allowed, preferred)

  claim mends_each(result, dimensions, allowed, stage) and runs_every_cut(allowed, result)
  claim needs_every_operation(result, dimensions, stage)

  used = allowed.filter(number => {
    preferred.any(recut => recut.cuts.any(cut => cut.operation == number))
  })

  candidates = used.filter(number => number > stage.after).reversed()
    + used.filter(number => number <= stage.after)

  var recuts = copy preferred, kept = used
  for at, number in candidates {
    invariant mends_each(recuts, dimensions, allowed, stage) and runs_every_cut(kept, recuts)
    invariant every each in kept { allowed.has(each) and candidates.has(each) }
    invariant every tried in candidates[..at] {
      if kept.has(tried) { is_needed(tried, kept, dimensions, stage) }
    }

    others = kept.filter(each => each != number)
    recuts = recuts_by(others, dimensions, stage) else continue
    proof still_needed(kept, others, dimensions, stage)
    kept = others
  }

  proof still_needed(kept, operations_of(recuts), dimensions, stage)
  recuts
}

// Says why parts that no rework can save are scrap.
fn scrap_of(dimensions: [Dimension], allowed: [OperationNumber], stage: Stage) -> Scrap {
  proved require every dimension in dimensions { rules.is_rising(dimension.cuts) }

  claim are_real(result.faults, dimensions, allowed, stage)
  claim every dimension in dimensions {
    if is_lost(dimension, allowed, stage) {
      not result.faults.is_empty() and not fits_as_planned(dimension, stage)
    }
  }

  var faults = List<Fault>(), is_worth_measuring = true
  for dimension in dimensions {
    size = stage.size_of(dimension)
    :scrap(reason) = fit.judge(dimension, size, allowed, stage.after) else continue
    faults.push(Fault { misfit: misfit_of(dimension, size), reason })
    if not can_save_some(dimension, size, allowed, stage.after) { is_worth_measuring = false }
  }

  Scrap { faults, is_worth_measuring }
}

fn misfit_of(dimension: Dimension, size: Range?) -> Misfit {
  Misfit {
    dimension: dimension.name,
    size: size else Range { min: 0, max: 0 },
    wanted: dimension.revised.limits(),
  }
}

// A position that hasn't been cut has no size, and can still go anywhere. Nor has an added hole's,
// whichever operations the parts have passed.
internal fn Stage.size_of(self, dimension: Dimension) -> Range? {
  claim if dimension.hole is some(hole) and @added_holes.has(hole) {
    result is none
  } else if @measured.has(dimension.name) {
    result == @measured.get(dimension.name)
  } else {
    rules.is_size_after(result, dimension, @after)
  }

  if dimension.hole is some(hole) and @added_holes.has(hole) { return none }
  if @measured.get(dimension.name) is some(size) { size } else { dimension.size_after(@after) }
}

// Whether the luckiest part in this range would escape, so that measuring could pick it out.
fn can_save_some(
  dimension: Dimension,
  sizes: Range?,
  allowed: [OperationNumber],
  after: OperationNumber,
) -> Bool {
  proved require rules.is_rising(dimension.cuts)

  size = sizes else return false
  nearest = dimension.revised.limits().min.clamp(size.min, size.max)
  dimension.is_finished(after)
    and fit.judge(dimension, Range { min: nearest, max: nearest }, allowed, after) is not :scrap(_)
}

// The operations that make the recuts, and the completed finishing steps that those undo.
fn extra_operations(
  recuts: [Recut],
  operations: [Operation],
  after: OperationNumber,
) -> List<OperationNumber> {
  proved require names_operations(recuts, operations)

  claim runs_every_cut(result, recuts)
  claim repeats_undone_steps(result, recuts, operations, after)
  claim runs_nothing_else(result, recuts, operations, after)

  cutting = recuts.flat_map(recut => recut.cuts.map(cut => cut.operation))
  operations
    .filter(operation => {
      is_undone = operation.kind == :finish
        and operation.number <= after
        and cutting.any(number => number < operation.number)
      is_undone or cutting.has(operation.number)
    })
    .map(operation => operation.number)
}

// An operation that many others can't stand in for is still needed among fewer.
proof fn still_needed(
  many: [OperationNumber],
  fewer: [OperationNumber],
  dimensions: [Dimension],
  stage: Stage,
) {
  require every number in fewer { many.has(number) }

  claim every number in fewer {
    if is_needed(number, many, dimensions, stage) { is_needed(number, fewer, dimensions, stage) }
  }

  prove every number in fewer {
    every dimension in dimensions {
      if is_lost(dimension, many.filter(each => each != number), stage) {
        is_lost(dimension, fewer.filter(each => each != number), stage)
      }
    }
  } by {
    still_lost(
      dimension,
      many.filter(each => each != number),
      fewer.filter(each => each != number),
      stage,
    )
  }
}

proof fn still_lost(
  dimension: Dimension,
  many: [OperationNumber],
  fewer: [OperationNumber],
  stage: Stage,
) {
  require every number in fewer { many.has(number) }

  claim if is_lost(dimension, many, stage) { is_lost(dimension, fewer, stage) }
}
