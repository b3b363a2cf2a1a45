// Decides what becomes of a group of good parts, from all of its dimensions.

pub module

import json { Json }
import ./drawing { Cut, Dimension, Range }
import ./fit { Fit, Reason }
import ./routing { ExtraRuns, Operation, OperationNumber, Progress, runs_at, with_runs }
import ./rules

// Where a group is, and what's known about its sizes. It has no counts, as they mustn't affect
// the verdict.
pub data Stage {
  progress: Progress,
  measured: read Map<Text, Range>,
  added_holes: read Set<Text>,  // the names of the holes that no started part has
}

// A dimension that doesn't fit as it is. An added hole and its position have a size of 0.
pub data Misfit { dimension: Text, size: Range, wanted: Range }
pub data Recut { misfit: Misfit, cuts: List<Cut> }
pub data Fault { misfit: Misfit, reason: Reason }

pub data Rework {
  recuts: List<Recut>,
  operations: List<OperationNumber>,          // those that get extra runs, in order
  extra_runs: List<ExtraRuns>,                // of each of those operations
  goes_back_for: List<OperationNumber> = [],  // added operations, for their planned runs
}

// An added operation that the parts can't go back for, since they've been hardened.
pub data RuledOut { operation: OperationNumber, name: Text }

pub data Scrap {
  faults: List<Fault>,
  is_worth_measuring: Bool,  // Each fault is in only part of the range that the parts may have.
  ruled_out: List<RuledOut> = [],
}

pub type Verdict = usable | rework(Rework) | scrap(Scrap)

pub Verdict is Json { tag = :member("is") }

// What every verdict promises about the good parts at this stage.
pub spec fn is_sound(
  verdict: Verdict,
  dimensions: [Dimension],
  operations: [Operation],
  stage: Stage,
) -> Bool {
  has_the_metal = every dimension in dimensions { has_its_metal(dimension, stage) }

  fits = every dimension in dimensions { fits_as_planned(dimension, stage) }
  match verdict {
    :usable => has_the_metal and fits and stage.progress.missed.is_empty()
    :scrap(scrap) => (if scrap.faults.is_empty() {
      not scrap.ruled_out.is_empty()
    } else {
      not fits
    })
      and are_real(scrap.faults, dimensions, operations, stage)
      and scrap.ruled_out.map(each => each.operation)
        == rules.ruled_out_additions(operations, stage.progress.after).map(each => each.number)
    :rework(rework) => has_the_metal
      and not (fits and stage.progress.missed.is_empty())
      and rework.goes_back_for == stage.progress.missed
      and rules.ruled_out_additions(operations, stage.progress.after).is_empty()
      and (every number in rework.operations {
        rules.is_allowed(number, operations, stage.progress.after)
      })
      and rework.extra_runs.map(each => each.operation) == rework.operations
      and (every each in rework.extra_runs { each.runs > 0 })
      and rules.are_allowed(rework.extra_runs, operations, stage.progress.after)
      and mends_each(rework.recuts, dimensions, rework.extra_runs, stage)
      and needs_every_run(rework, dimensions, stage)
      and runs_every_cut(rework.operations, rework.recuts)
      and repeats_undone_steps(rework.operations, rework.recuts, operations, stage.progress)
      and runs_nothing_else(rework.operations, rework.recuts, operations, stage.progress)
  }
}

// A part that's kept gets every cut of this dimension, which is blamed only if one is ruled out.
pub spec fn makes_every_cut(
  verdict: Verdict,
  dimension: Dimension,
  operations: [Operation],
  progress: Progress,
) -> Bool {
  match verdict {
    :usable => rules.gets_every_cut(dimension, progress, [])
    :rework(rework) => every cut in dimension.cuts {
      not rules.has_had(progress, cut.operation) or rework.operations.has(cut.operation)
    }
    :scrap(scrap) => if scrap.faults.any(fault => fault.misfit.dimension == dimension.name) {
      rules.has_missed_a_cut(dimension, operations, progress.after)
    } else {
      true
    }
  }
}

spec fn has_its_metal(dimension: Dimension, stage: Stage) -> Bool {
  rules.needs_no_metal_back(dimension, stage.size_of(dimension))
}

pub spec fn fits_as_planned(dimension: Dimension, stage: Stage) -> Bool {
  rules.can_be_finished(dimension, stage.size_of(dimension), stage.progress, [], [])
}

// Each fault names a dimension that no rework could save.
spec fn are_real(
  faults: [Fault],
  dimensions: [Dimension],
  operations: [Operation],
  stage: Stage,
) -> Bool {
  every fault in faults {
    any dimension in dimensions {
      fault.misfit.dimension == dimension.name
        and is_real(fault.reason, dimension, operations, stage)
    }
  }
}

// No rework could save the dimension. One that can still be cut soft is lost only for too little
// metal, and never for too much. A position with no size is lost only to hardening.
spec fn is_real(
  reason: Reason,
  dimension: Dimension,
  operations: [Operation],
  stage: Stage,
) -> Bool {
  opaque

  size = stage.size_of(dimension)
  is_beyond_saving(dimension, operations, stage)
    and (size is not none or rules.has_missed_a_cut(dimension, operations, stage.progress.after))
    and if rules.can_be_cut_soft(dimension, operations, stage.progress.after) {
      reason == :too_little_metal and rules.lacks_metal(dimension, size, stage.progress)
    } else {
      true
    }
}

spec fn is_beyond_saving(dimension: Dimension, operations: [Operation], stage: Stage) -> Bool {
  opaque

  rules.is_beyond_saving(dimension, stage.size_of(dimension), operations, stage.progress)
}

spec fn is_lost(dimension: Dimension, allowed: [ExtraRuns], stage: Stage) -> Bool {
  opaque

  rules.is_lost(dimension, stage.size_of(dimension), allowed, stage.progress)
}

// There's one recut for each dimension that doesn't fit, and no other.
spec fn mends_each(
  recuts: [Recut],
  dimensions: [Dimension],
  allowed: [ExtraRuns],
  stage: Stage,
) -> Bool {
  misfits = dimensions.filter(dimension => not fits_as_planned(dimension, stage))
  recuts.size == misfits.size
    and every at, recut in recuts { mends(recut, misfits[at], allowed, stage) }
}

spec fn mends(recut: Recut, dimension: Dimension, allowed: [ExtraRuns], stage: Stage) -> Bool {
  opaque

  size = stage.size_of(dimension)
  recut.misfit.dimension == dimension.name
    and rules.can_be_finished(dimension, size, stage.progress, recut.cuts, allowed)
    and rules.is_permitted(recut.cuts, dimension, allowed, stage.progress)
    and rules.needs_every_cut(dimension, size, stage.progress, recut.cuts, allowed)
}

spec fn needs_every_run(rework: Rework, dimensions: [Dimension], stage: Stage) -> Bool {
  every recut in rework.recuts {
    every cut in recut.cuts {
      is_needed(cut.operation, rework.extra_runs, dimensions, stage)
    }
  }
}

spec fn is_needed(
  number: OperationNumber,
  used: [ExtraRuns],
  dimensions: [Dimension],
  stage: Stage,
) -> Bool {
  needs_at_least(rules.runs_at(used, number), number, used, dimensions, stage)
}

// With fewer runs of this operation, and no more of any other, some dimension couldn't be saved.
spec fn needs_at_least(
  least: Int,
  number: OperationNumber,
  used: [ExtraRuns],
  dimensions: [Dimension],
  stage: Stage,
) -> Bool {
  every fewer: List<ExtraRuns> {
    if has_no_more(fewer, used, dimensions) and rules.runs_at(fewer, number) < least {
      not saves_all(fewer, dimensions, stage)
    }
  }
}

spec fn has_no_more(fewer: [ExtraRuns], many: [ExtraRuns], dimensions: [Dimension]) -> Bool {
  every dimension in dimensions { rules.has_no_more(fewer, many, dimension.cuts) }
}

spec fn saves_all(allowed: [ExtraRuns], dimensions: [Dimension], stage: Stage) -> Bool {
  every dimension in dimensions { not is_lost(dimension, allowed, stage) }
}

spec fn runs_every_cut(numbers: [OperationNumber], recuts: [Recut]) -> Bool {
  every recut in recuts {
    every cut in recut.cuts { numbers.has(cut.operation) }
  }
}

spec fn repeats_undone_steps(
  numbers: [OperationNumber],
  recuts: [Recut],
  operations: [Operation],
  progress: Progress,
) -> Bool {
  every operation in operations {
    if is_undone_by(recuts, operation, progress) { numbers.has(operation.number) }
  }
}

spec fn runs_nothing_else(
  numbers: [OperationNumber],
  recuts: [Recut],
  operations: [Operation],
  progress: Progress,
) -> Bool {
  every number in numbers {
    (any recut in recuts {
      any cut in recut.cuts { cut.operation == number }
    })
      or any operation in operations {
        operation.number == number and is_undone_by(recuts, operation, progress)
      }
  }
}

// A finishing step that the parts have had is undone by a cut, or an added operation, that comes
// before it. That doesn't matter if the step is dropped.
spec fn is_undone_by(recuts: [Recut], operation: Operation, progress: Progress) -> Bool {
  follows_a_cut = any recut in recuts {
    any cut in recut.cuts { cut.operation < operation.number }
  }

  operation.kind == :finish
    and operation.route == :both
    and operation.number <= progress.after
    and (follows_a_cut or any added in progress.missed { added < operation.number })
}

spec fn names_operations(recuts: [Recut], operations: [Operation]) -> Bool {
  every recut in recuts {
    every cut in recut.cuts {
      any operation in operations { operation.number == cut.operation }
    }
  }
}

internal fn decide(dimensions: [Dimension], operations: [Operation], stage: Stage) -> Verdict {
  proved require rules.has_distinct_numbers(operations)
  proved require every dimension in dimensions { rules.is_planned(dimension, operations) }

  claim is_sound(result, dimensions, operations, stage)

  once = routing.one_run_each(operations, stage.progress.after)
  if not ruled_out(operations, stage.progress.after).is_empty() {
    return :scrap(scrap_of(dimensions, operations, once, stage))
  }

  preferred = preferred_runs(dimensions, operations, once, stage)
    else return :scrap(scrap_of(dimensions, operations, once, stage))
  needed = with_fewer_runs(preferred, dimensions, operations, stage)
  recuts = recuts_by(needed, dimensions, stage)
  if recuts.is_empty() and stage.progress.missed.is_empty() { return :usable }

  rework = rework_of(recuts, needed, operations, stage.progress)
  proof still_mends_each(rework.recuts, dimensions, needed, rework.extra_runs, stage)
  proof still_needed(
    operations.map(each => each.number),
    needed,
    rework.extra_runs,
    dimensions,
    stage,
  )
  :rework(rework)
}

fn ruled_out(operations: [Operation], after: OperationNumber) -> List<RuledOut> {
  claim result.map(each => each.operation)
    == rules.ruled_out_additions(operations, after).map(each => each.number)

  is_hard = routing.is_hardened(operations, after)
  operations
    .filter(each => each.route == :added and not routing.can_repeat(each.kind, is_hard))
    .map(each => RuledOut { operation: each.number, name: each.name })
}

// Gives each operation the runs that its neediest dimension asks for. Returns none if one of the
// dimensions is lost.
fn preferred_runs(
  dimensions: [Dimension],
  operations: [Operation],
  once: [ExtraRuns],
  stage: Stage,
) -> List<ExtraRuns>? {
  proved require rules.has_distinct_numbers(operations)
  proved require every dimension in dimensions { rules.is_planned(dimension, operations) }
  proved require rules.has_one_run_each(once, operations, stage.progress.after)

  claim if result is some(runs) {
    rules.are_allowed(runs, operations, stage.progress.after) and saves_all(runs, dimensions, stage)
  } else {
    any dimension in dimensions { is_beyond_saving(dimension, operations, stage) }
  }

  var most = List<ExtraRuns>()
  for at, dimension in dimensions {
    invariant saves_all(most, dimensions[..at], stage)

    :runs(asked) = fit.need(dimension, stage.size_of(dimension), operations, once, stage.progress)
      else return none
    routing.raise_to(edit most, asked)
    proof still_lost(dimension, most, asked, stage)
  }

  most
}

// A run costs the same however many dimensions it cuts, so one that a dimension prefers is given up
// if the rest of the rework can do its job. Going back is given up last, as in a recut.
fn with_fewer_runs(
  preferred: [ExtraRuns],
  dimensions: [Dimension],
  operations: [Operation],
  stage: Stage,
) -> List<ExtraRuns> {
  proved require every dimension in dimensions { rules.is_rising(dimension.cuts) }
  proved require saves_all(preferred, dimensions, stage)

  claim saves_all(result, dimensions, stage)
  claim every number: Int {
    rules.runs_at(result, number) <= rules.runs_at(preferred, number)
  }

  claim every operation in operations { is_needed(operation.number, result, dimensions, stage) }

  numbers = operations.map(operation => operation.number)
  candidates = numbers.filter(number => not stage.progress.has_had(number)).reversed()
    + numbers.filter(number => stage.progress.has_had(number))

  var kept = copy preferred
  for at, number in candidates {
    // One pass is enough, since giving up later runs can't make an earlier one spare.
    invariant every tried in candidates[..at] { is_needed(tried, kept, dimensions, stage) }

    spec before = kept
    kept = with_fewest_at(number, kept, dimensions, stage)
    proof still_needed(candidates[..at], before, kept, dimensions, stage)
  }

  kept
}

// Lowers one operation's runs as far as they can go. There may be billions, so it halves the gap.
fn with_fewest_at(
  number: OperationNumber,
  enough: [ExtraRuns],
  dimensions: [Dimension],
  stage: Stage,
) -> List<ExtraRuns> {
  proved require every dimension in dimensions { rules.is_rising(dimension.cuts) }
  proved require saves_all(enough, dimensions, stage)

  claim saves_all(result, dimensions, stage) and is_needed(number, result, dimensions, stage)
  claim every each: Int { rules.runs_at(result, each) <= rules.runs_at(enough, each) }

  var kept = copy enough, least = 0
  while least < runs_at(kept, number) {
    invariant saves_all(kept, dimensions, stage)
    invariant needs_at_least(least, number, kept, dimensions, stage)
    decreases runs_at(kept, number) - least

    middle = least + (runs_at(kept, number) - least) / 2
    fewer = with_runs(kept, number, middle)
    if saves_those_cut_at(number, fewer, dimensions, stage) {
      prove every each in dimensions { not is_lost(each, fewer, stage) } by {
        if not each.cuts.any(cut => cut.operation == number) {
          still_lost(each, fewer, kept, stage)
        }
      }

      kept = fewer
    } else {
      least = middle + 1
      prove every other: List<ExtraRuns> {
        if has_no_more(other, kept, dimensions) and rules.runs_at(other, number) < least {
          not saves_all(other, dimensions, stage)
        }
      } by {
        still_saves_all(other, fewer, dimensions, stage)
      }
    }
  }

  kept
}

// Fewer runs of an operation matter only to the dimensions that it cuts.
fn saves_those_cut_at(
  number: OperationNumber,
  allowed: [ExtraRuns],
  dimensions: [Dimension],
  stage: Stage,
) -> Bool {
  proved require every dimension in dimensions { rules.is_rising(dimension.cuts) }

  claim result == every each in dimensions {
    if each.cuts.any(cut => cut.operation == number) { not is_lost(each, allowed, stage) }
  }

  dimensions.all(each => {
    not each.cuts.any(cut => cut.operation == number)
      or fit.judge(each, stage.size_of(each), allowed, stage.progress) is not :scrap(_)
  })
}

// The cuts that each dimension takes from runs that are enough for them all.
fn recuts_by(allowed: [ExtraRuns], dimensions: [Dimension], stage: Stage) -> List<Recut> {
  proved require every dimension in dimensions { rules.is_rising(dimension.cuts) }
  proved require saves_all(allowed, dimensions, stage)

  claim mends_each(result, dimensions, allowed, stage)
  claim every recut in result {
    every cut in recut.cuts { rules.runs_at(allowed, cut.operation) > 0 }
  }

  var recuts = List<Recut>()
  for dimension in dimensions {
    size = stage.size_of(dimension)
    if fit.judge(dimension, size, allowed, stage.progress) is :recut(cuts) {
      recuts.push(Recut { misfit: misfit_of(dimension, size), cuts })
    }
  }

  recuts
}

// Says why parts that no rework can save are scrap.
fn scrap_of(
  dimensions: [Dimension],
  operations: [Operation],
  once: [ExtraRuns],
  stage: Stage,
) -> Scrap {
  proved require rules.has_distinct_numbers(operations)
  proved require every dimension in dimensions { rules.is_planned(dimension, operations) }
  proved require rules.has_one_run_each(once, operations, stage.progress.after)

  claim are_real(result.faults, dimensions, operations, stage)
  claim every dimension in dimensions {
    if is_beyond_saving(dimension, operations, stage) {
      not result.faults.is_empty() and not fits_as_planned(dimension, stage)
    }
  }

  added = routing.numbers_with(:added, operations)
  too_late = ruled_out(operations, stage.progress.after)
  var faults = List<Fault>(), is_worth_measuring = too_late.is_empty()
  for dimension in dimensions {
    size = stage.size_of(dimension)
    :scrap(reason) = fit.need(dimension, size, operations, once, stage.progress) else continue
    faults.push(Fault { misfit: misfit_of(dimension, size), reason })
    is_worth_measuring = is_worth_measuring
      and dimension.is_finished(stage.progress.after, added)
      and fit.can_save_some(dimension, size, once, stage.progress)
  }

  Scrap { faults, is_worth_measuring, ruled_out: too_late }
}

fn misfit_of(dimension: Dimension, size: Range?) -> Misfit {
  Misfit {
    dimension: dimension.name,
    size: size else Range { min: 0, max: 0 },
    wanted: dimension.revised.limits(),
  }
}

// A position that hasn't been cut has no size, and can still go anywhere. Nor has an added hole's,
// whichever operations the parts have passed.
internal fn Stage.size_of(self, dimension: Dimension) -> Range? {
  claim if dimension.hole is some(hole) and @added_holes.has(hole) {
    result is none
  } else if @measured.has(dimension.name) {
    result == @measured.get(dimension.name)
  } else {
    rules.is_size_after(result, dimension, @progress)
  }

  if dimension.hole is some(hole) and @added_holes.has(hole) { return none }
  if @measured.get(dimension.name) is some(size) { size } else { dimension.size_after(@progress) }
}

// A finishing step makes no cut, so it isn't among the `needed` runs, and is repeated once.
fn rework_of(
  take recuts: List<Recut>,
  needed: [ExtraRuns],
  operations: [Operation],
  progress: Progress,
) -> Rework {
  proved require names_operations(recuts, operations)

  claim result.recuts == recuts
  claim runs_every_cut(result.operations, recuts)
  claim repeats_undone_steps(result.operations, recuts, operations, progress)
  claim runs_nothing_else(result.operations, recuts, operations, progress)
  claim result.extra_runs.map(each => each.operation) == result.operations
  claim every each in result.extra_runs { each.runs > 0 }
  claim every number: OperationNumber {
    rules.runs_at(result.extra_runs, number)
      == if result.operations.has(number) { max(rules.runs_at(needed, number), 1) } else { 0 }
  }

  numbers = extra_operations(recuts, operations, progress)
  extra_runs =
    numbers.map(operation => ExtraRuns { operation, runs: max(runs_at(needed, operation), 1) })
  Rework { recuts, operations: numbers, extra_runs, goes_back_for: progress.missed }
}

// The operations that make the recuts, and the completed finishing steps that are undone by those
// or by going back for an added operation.
fn extra_operations(
  recuts: [Recut],
  operations: [Operation],
  progress: Progress,
) -> List<OperationNumber> {
  proved require names_operations(recuts, operations)

  claim runs_every_cut(result, recuts)
  claim repeats_undone_steps(result, recuts, operations, progress)
  claim runs_nothing_else(result, recuts, operations, progress)

  cutting = recuts.flat_map(recut => recut.cuts.map(cut => cut.operation))
  undoing = cutting + progress.missed
  operations
    .filter(operation => {
      is_undone = operation.kind == :finish
        and operation.route == :both
        and operation.number <= progress.after
        and undoing.any(number => number < operation.number)
      is_undone or cutting.has(operation.number)
    })
    .map(operation => operation.number)
}

// A run that many others can't stand in for is still needed among fewer.
proof fn still_needed(
  numbers: [OperationNumber],
  many: [ExtraRuns],
  fewer: [ExtraRuns],
  dimensions: [Dimension],
  stage: Stage,
) {
  require has_no_more(fewer, many, dimensions)
  require every number in numbers { is_needed(number, many, dimensions, stage) }

  claim every number in numbers {
    if rules.runs_at(fewer, number) <= rules.runs_at(many, number) {
      is_needed(number, fewer, dimensions, stage)
    }
  }
}

proof fn still_lost(dimension: Dimension, many: [ExtraRuns], fewer: [ExtraRuns], stage: Stage) {
  require rules.has_no_more(fewer, many, dimension.cuts)

  claim if is_lost(dimension, many, stage) { is_lost(dimension, fewer, stage) }

  fit.still_lost(dimension, stage.size_of(dimension), many, fewer, stage.progress)
}

proof fn still_saves_all(
  fewer: [ExtraRuns],
  many: [ExtraRuns],
  dimensions: [Dimension],
  stage: Stage,
) {
  require has_no_more(fewer, many, dimensions)

  claim if saves_all(fewer, dimensions, stage) { saves_all(many, dimensions, stage) }

  prove every each in dimensions {
    if is_lost(each, many, stage) { is_lost(each, fewer, stage) }
  } by {
    still_lost(each, many, fewer, stage)
  }
}

// A recut depends only on the runs of its own cuts.
proof fn still_mends_each(
  recuts: [Recut],
  dimensions: [Dimension],
  first: [ExtraRuns],
  second: [ExtraRuns],
  stage: Stage,
) {
  require mends_each(recuts, dimensions, first, stage)
  require every recut in recuts {
    every cut in recut.cuts {
      rules.runs_at(first, cut.operation) == rules.runs_at(second, cut.operation)
    }
  }

  claim mends_each(recuts, dimensions, second, stage)

  misfits = dimensions.filter(dimension => not fits_as_planned(dimension, stage))
  prove every at, recut in recuts { mends(recut, misfits[at], second, stage) } by {
    still_mends(recut, misfits[at], first, second, stage)
  }
}

proof fn still_mends(
  recut: Recut,
  dimension: Dimension,
  first: [ExtraRuns],
  second: [ExtraRuns],
  stage: Stage,
) {
  require mends(recut, dimension, first, stage)
  require every cut in recut.cuts {
    rules.runs_at(first, cut.operation) == rules.runs_at(second, cut.operation)
  }

  claim mends(recut, dimension, second, stage)

  fit.same_runs_remove_the_same(recut.cuts, first, second)
}

// A position with no size fits only while all its cuts are ahead, and its recut lists the rest.
internal proof fn uncut_position_is_cut(
  verdict: Verdict,
  position: Dimension,
  dimensions: [Dimension],
  operations: [Operation],
  stage: Stage,
) {
  require is_sound(verdict, dimensions, operations, stage) and rules.has_distinct_names(dimensions)
  require dimensions.has(position) and stage.size_of(position) is none

  claim makes_every_cut(verdict, position, operations, stage.progress)

  misfits = dimensions.filter(dimension => not fits_as_planned(dimension, stage))
  if verdict is :rework(rework) and not fits_as_planned(position, stage) {
    if misfits.find(position) is some(at) {
      prove mends(rework.recuts[at], position, rework.extra_runs, stage)
    }
  }
}
