// Decides what becomes of a group of good parts, from all of its dimensions.

pub module

import json { Json }
import ./drawing { Cut, Dimension, Mm, Range }
import ./fit { Reason }
import ./routing { ExtraRuns, Operation, OperationNumber, Progress, runs_at, with_runs }
import ./rules
import ./staging { Stage, State }

// A dimension that doesn't fit as it is. An added hole and its position have a size of 0.
pub data Misfit { dimension: Text, size: Range, wanted: Range }
pub data Recut { misfit: Misfit, cuts: List<Cut> }

pub data Fault {
  misfit: Misfit,
  reason: Reason,
  stock_needed: Mm = 0,  // what the cuts ahead need to clean up, if there's too little metal
}

pub data Rework {
  recuts: List<Recut>,
  operations: List<OperationNumber>,          // those that get extra runs, in order
  extra_runs: List<ExtraRuns>,                // of each of those operations
  goes_back_for: List<OperationNumber> = [],  // added operations, for their planned runs
}

// An added operation that the parts can't go back for, as they've been hardened since.
pub data RuledOut { operation: OperationNumber, name: Text }

pub data Scrap {
  faults: List<Fault>,
  is_worth_measuring: Bool,  // Each fault is in only part of the range that the parts may have.
  ruled_out: List<RuledOut> = [],
}

pub type Verdict = usable | rework(Rework) | scrap(Scrap)

pub Verdict is Json { tag = :member("is") }

// A verdict, and the dropped operations that the parts go through all the same.
pub data Decision { verdict: Verdict, keeps: List<OperationNumber> }

// The verdict is sound for the cuts that each dimension uses, and a dropped operation is kept
// exactly if the parts will go through one of those there.
pub spec fn is_right(
  decision: Decision,
  dimensions: [Dimension],
  operations: [Operation],
  stage: Stage,
) -> Bool {
  states = dimensions.map(dimension => staging.state_of(dimension, operations, stage))
  is_sound(decision.verdict, states, operations, stage.progress) and every number: OperationNumber {
    decision.keeps.has(number)
      == (rules.has_route(number, :dropped, operations)
        and goes_through(decision.verdict, number, stage.progress.after)
        and any state in states { state.dimension.cuts.any(cut => cut.operation == number) })
  }
}

// The operation comes later on the route, or gets an extra run.
spec fn goes_through(verdict: Verdict, number: OperationNumber, after: Int) -> Bool {
  match verdict {
    :usable => number > after
    :rework(rework) => number > after or rework.operations.has(number)
    :scrap(_) => false
  }
}

// What every verdict promises about the good parts at this stage.
pub spec fn is_sound(
  verdict: Verdict,
  states: [State],
  operations: [Operation],
  progress: Progress,
) -> Bool {
  has_the_metal = every state in states { rules.needs_no_metal_back(state.dimension, state.size) }

  fits = every state in states { fits_as_planned(state, progress) }
  can_get_additions = rules.ruled_out_additions(operations, progress.after).is_empty()
  match verdict {
    :usable => has_the_metal and fits and can_get_additions and progress.missed.is_empty()
    :scrap(scrap) => (if scrap.faults.is_empty() {
      not scrap.ruled_out.is_empty()
    } else {
      not fits
    })
      and are_real(scrap.faults, states, operations, progress)
      and scrap.ruled_out.map(each => each.operation)
        == rules.ruled_out_additions(operations, progress.after).map(each => each.number)
    :rework(rework) => has_the_metal
      and not (fits and progress.missed.is_empty())
      and rework.goes_back_for == progress.missed
      and can_get_additions
      and (every number in rework.operations {
        rules.is_allowed(number, operations, progress.after)
      })
      and rework.extra_runs.map(each => each.operation) == rework.operations
      and (every each in rework.extra_runs { each.runs > 0 })
      and rules.are_allowed(rework.extra_runs, operations, progress.after)
      and mends_each(rework.recuts, states, rework.extra_runs, progress)
      and needs_every_run(rework, states, progress)
      and runs_every_cut(rework.operations, rework.recuts)
      and repeats_undone_steps(rework.operations, rework.recuts, operations, progress)
      and runs_nothing_else(rework.operations, rework.recuts, operations, progress)
  }
}

// A part that's kept gets every cut of this dimension, which is blamed only if one is ruled out.
pub spec fn makes_every_cut(
  verdict: Verdict,
  dimension: Dimension,
  operations: [Operation],
  progress: Progress,
) -> Bool {
  match verdict {
    :usable => rules.gets_every_cut(dimension, progress, [])
    :rework(rework) => every cut in dimension.cuts {
      not rules.has_had(progress, cut.operation) or rework.operations.has(cut.operation)
    }
    :scrap(scrap) => if scrap.faults.any(fault => fault.misfit.dimension == dimension.name) {
      rules.has_missed_a_cut(dimension, operations, progress.after)
    } else {
      true
    }
  }
}

// Parts of this size reach the new drawing by the verdict's own cuts and runs, unless they're
// scrap.
pub spec fn finishes(
  verdict: Verdict,
  dimension: Dimension,
  size: Range,
  progress: Progress,
) -> Bool {
  match verdict {
    :usable => rules.can_be_finished(dimension, size, progress, [], [])
    :rework(rework) => rules.can_be_finished(dimension, size, progress, [], [])
      or any recut in rework.recuts {
        recut.misfit.dimension == dimension.name
          and rules.can_be_finished(dimension, size, progress, recut.cuts, rework.extra_runs)
      }
    :scrap(_) => true
  }
}

pub spec fn has_recut(verdict: Verdict, name: Str) -> Bool {
  verdict is :rework(rework) and any recut in rework.recuts { recut.misfit.dimension == name }
}

pub spec fn fits_as_planned(state: State, progress: Progress) -> Bool {
  rules.can_be_finished(state.dimension, state.size, progress, [], [])
}

// Each fault names a dimension that no rework could save.
spec fn are_real(
  faults: [Fault],
  states: [State],
  operations: [Operation],
  progress: Progress,
) -> Bool {
  every fault in faults {
    any state in states {
      fault.misfit.dimension == state.dimension.name and is_real(fault, state, operations, progress)
    }
  }
}

// No rework could save the dimension. One that can still be cut soft is lost only for too little
// metal, and never for too much. A position with no size is lost only to hardening. Too little
// metal is the reason exactly if it's true, and comes with the stock that it was judged by.
spec fn is_real(fault: Fault, state: State, operations: [Operation], progress: Progress) -> Bool {
  opaque

  lacks_metal = rules.lacks_metal(state.dimension, state.size, progress)
  is_beyond_saving(state, operations, progress)
    and (state.size is not none
      or rules.has_missed_a_cut(state.dimension, operations, progress.after))
    and (lacks_metal or not rules.can_be_cut_soft(state.dimension, operations, progress.after))
    and (fault.reason == :too_little_metal) == lacks_metal
    and fault.stock_needed.units
      == if lacks_metal { rules.least_removal(state.dimension, progress) } else { 0 }
}

spec fn is_beyond_saving(state: State, operations: [Operation], progress: Progress) -> Bool {
  opaque

  rules.is_beyond_saving(state.dimension, state.size, operations, progress)
}

spec fn is_lost(state: State, allowed: [ExtraRuns], progress: Progress) -> Bool {
  opaque

  rules.is_lost(state.dimension, state.size, allowed, progress)
}

// There's one recut for each dimension that doesn't fit, and no other.
spec fn mends_each(
  recuts: [Recut],
  states: [State],
  allowed: [ExtraRuns],
  progress: Progress,
) -> Bool {
  misfits = states.filter(state => not fits_as_planned(state, progress))
  recuts.size == misfits.size
    and every at, recut in recuts { mends(recut, misfits[at], allowed, progress) }
}

spec fn mends(recut: Recut, state: State, allowed: [ExtraRuns], progress: Progress) -> Bool {
  opaque

  recut.misfit.dimension == state.dimension.name
    and rules.can_be_finished(state.dimension, state.size, progress, recut.cuts, allowed)
    and rules.is_permitted(recut.cuts, state.dimension, allowed, progress)
    and rules.needs_every_cut(state.dimension, state.size, progress, recut.cuts, allowed)
}

spec fn needs_every_run(rework: Rework, states: [State], progress: Progress) -> Bool {
  every recut in rework.recuts {
    every cut in recut.cuts {
      is_needed(cut.operation, rework.extra_runs, states, progress)
    }
  }
}

spec fn is_needed(
  number: OperationNumber,
  used: [ExtraRuns],
  states: [State],
  progress: Progress,
) -> Bool {
  needs_at_least(rules.runs_at(used, number), number, used, states, progress)
}

// With fewer runs of this operation, and no more of any other, some dimension couldn't be saved.
spec fn needs_at_least(
  least: Int,
  number: OperationNumber,
  used: [ExtraRuns],
  states: [State],
  progress: Progress,
) -> Bool {
  every fewer: List<ExtraRuns> {
    if has_no_more(fewer, used, states) and rules.runs_at(fewer, number) < least {
      not saves_all(fewer, states, progress)
    }
  }
}

spec fn has_no_more(fewer: [ExtraRuns], many: [ExtraRuns], states: [State]) -> Bool {
  every state in states { rules.has_no_more(fewer, many, state.dimension.cuts) }
}

spec fn saves_all(allowed: [ExtraRuns], states: [State], progress: Progress) -> Bool {
  every state in states { not is_lost(state, allowed, progress) }
}

spec fn runs_every_cut(numbers: [OperationNumber], recuts: [Recut]) -> Bool {
  every recut in recuts {
    every cut in recut.cuts { numbers.has(cut.operation) }
  }
}

spec fn repeats_undone_steps(
  numbers: [OperationNumber],
  recuts: [Recut],
  operations: [Operation],
  progress: Progress,
) -> Bool {
  every operation in operations {
    if is_undone_by(recuts, operation, progress) { numbers.has(operation.number) }
  }
}

spec fn runs_nothing_else(
  numbers: [OperationNumber],
  recuts: [Recut],
  operations: [Operation],
  progress: Progress,
) -> Bool {
  every number in numbers {
    (any recut in recuts {
      any cut in recut.cuts { cut.operation == number }
    })
      or any operation in operations {
        operation.number == number and is_undone_by(recuts, operation, progress)
      }
  }
}

// A finishing step that the parts have had is undone by a cut, or an added operation, that comes
// before it. That doesn't matter if the step is dropped.
spec fn is_undone_by(recuts: [Recut], operation: Operation, progress: Progress) -> Bool {
  follows_a_cut = any recut in recuts {
    any cut in recut.cuts { cut.operation < operation.number }
  }

  operation.kind == :finish
    and operation.route == :both
    and operation.number <= progress.after
    and (follows_a_cut or any added in progress.missed { added < operation.number })
}

spec fn names_operations(recuts: [Recut], operations: [Operation]) -> Bool {
  every recut in recuts {
    every cut in recut.cuts {
      any operation in operations { operation.number == cut.operation }
    }
  }
}

internal fn decide(dimensions: [Dimension], operations: [Operation], stage: Stage) -> Decision {
  proved require rules.has_distinct_numbers(operations)
  proved require every dimension in dimensions { rules.is_planned(dimension, operations) }
  proved require rules.misses_only_additions(stage.progress, operations)

  claim is_right(result, dimensions, operations, stage)

  once = routing.one_run_each(operations, stage.progress.after)
  states = stage.states_of(dimensions, operations, once)
  if try_to_save(states, operations, once, stage.progress) is some(verdict) {
    Decision { verdict, keeps: kept_operations(verdict, states, operations, stage.progress) }
  } else {
    scrap = scrap_of(dimensions, states, operations, once, stage.progress)
    Decision { verdict: :scrap(scrap), keeps: [] }
  }
}

// Returns none if the parts are scrap.
fn try_to_save(
  states: [State],
  operations: [Operation],
  once: [ExtraRuns],
  progress: Progress,
) -> Verdict? {
  proved require rules.has_distinct_numbers(operations)
  proved require every state in states { rules.is_planned(state.dimension, operations) }
  proved require rules.has_one_run_each(once, operations, progress.after)
  proved require rules.misses_only_additions(progress, operations)

  claim if result is some(verdict) {
    verdict is not :scrap(_) and is_sound(verdict, states, operations, progress)
  } else {
    not rules.ruled_out_additions(operations, progress.after).is_empty()
      or any state in states { is_beyond_saving(state, operations, progress) }
  }

  if not ruled_out(operations, progress.after).is_empty() { return none }

  preferred = try preferred_runs(states, operations, once, progress)
  needed = with_fewer_runs(preferred, states, operations, progress)
  recuts = recuts_by(needed, states, progress)
  if recuts.is_empty() and progress.missed.is_empty() { return :usable }

  rework = rework_of(recuts, needed, operations, progress)

  // The parts go back only to after their hardening, so the steps that are undone come after it
  // too.
  prove every number in progress.missed { rules.is_allowed(number, operations, progress.after) }
  prove every number in rework.operations { rules.is_allowed(number, operations, progress.after) }
  proof still_mends_each(rework.recuts, states, needed, rework.extra_runs, progress)
  proof still_needed(
    operations.map(each => each.number),
    needed,
    rework.extra_runs,
    states,
    progress,
  )
  :rework(rework)
}

// A kept cut that's behind the parts matters only if it gets an extra run.
fn kept_operations(
  verdict: Verdict,
  states: [State],
  operations: [Operation],
  progress: Progress,
) -> List<OperationNumber> {
  routing.numbers_with(:dropped, operations).filter(number => {
    is_run =
      number > progress.after or (verdict is :rework(rework) and rework.operations.has(number))
    is_run and states.any(state => state.dimension.cuts.any(cut => cut.operation == number))
  })
}

fn ruled_out(operations: [Operation], after: OperationNumber) -> List<RuledOut> {
  claim result.map(each => each.operation)
    == rules.ruled_out_additions(operations, after).map(each => each.number)

  hardening = routing.latest_hardening(operations, after)
  operations
    .filter(each => each.route == :added and each.is_ruled_out(hardening))
    .map(each => RuledOut { operation: each.number, name: each.name })
}

// Gives each operation the runs that its neediest dimension asks for. Returns none if one of the
// dimensions is lost.
fn preferred_runs(
  states: [State],
  operations: [Operation],
  once: [ExtraRuns],
  progress: Progress,
) -> List<ExtraRuns>? {
  proved require rules.has_distinct_numbers(operations)
  proved require every state in states { rules.is_planned(state.dimension, operations) }
  proved require rules.has_one_run_each(once, operations, progress.after)

  claim if result is some(runs) {
    rules.are_allowed(runs, operations, progress.after) and saves_all(runs, states, progress)
  } else {
    any state in states { is_beyond_saving(state, operations, progress) }
  }

  var most = List<ExtraRuns>()
  for at, state in states {
    invariant saves_all(most, states[..at], progress)

    match fit.need(state.dimension, state.size, operations, once, progress) {
      :fits => {}
      :runs(asked) => {
        routing.raise_to(edit most, asked)
        proof still_lost(state, most, asked, progress)
      }
      :scrap(_) => return none
    }
  }

  most
}

// A run costs the same however many dimensions it cuts, so one that a dimension prefers is given up
// if the rest of the rework can do its job. Going back is given up last, as in a recut.
fn with_fewer_runs(
  preferred: [ExtraRuns],
  states: [State],
  operations: [Operation],
  progress: Progress,
) -> List<ExtraRuns> {
  proved require every state in states { rules.is_rising(state.dimension.cuts) }
  proved require saves_all(preferred, states, progress)

  claim saves_all(result, states, progress)
  claim every number: Int {
    rules.runs_at(result, number) <= rules.runs_at(preferred, number)
  }

  claim every operation in operations { is_needed(operation.number, result, states, progress) }

  numbers = operations.map(operation => operation.number)
  candidates = numbers.filter(number => not progress.has_had(number)).reversed()
    + numbers.filter(number => progress.has_had(number))

  var kept = copy preferred
  for at, number in candidates {
    // One pass is enough, since giving up later runs can't make an earlier one spare.
    invariant every tried in candidates[..at] { is_needed(tried, kept, states, progress) }

    spec before = kept
    kept = with_fewest_at(number, kept, states, progress)
    proof still_needed(candidates[..at], before, kept, states, progress)
  }

  kept
}

// Lowers one operation's runs as far as they can go. There may be billions, so it halves the gap.
fn with_fewest_at(
  number: OperationNumber,
  enough: [ExtraRuns],
  states: [State],
  progress: Progress,
) -> List<ExtraRuns> {
  proved require every state in states { rules.is_rising(state.dimension.cuts) }
  proved require saves_all(enough, states, progress)

  claim saves_all(result, states, progress) and is_needed(number, result, states, progress)
  claim every each: Int { rules.runs_at(result, each) <= rules.runs_at(enough, each) }

  var kept = copy enough, least = 0
  while least < runs_at(kept, number) {
    invariant needs_at_least(least, number, kept, states, progress)
    decreases runs_at(kept, number) - least

    middle = least + (runs_at(kept, number) - least) / 2
    fewer = with_runs(kept, number, middle)
    if saves_those_cut_at(number, fewer, states, progress) {
      prove every each in states { not is_lost(each, fewer, progress) } by {
        if not each.dimension.cuts.any(cut => cut.operation == number) {
          still_lost(each, fewer, kept, progress)
        }
      }

      kept = fewer
    } else {
      least = middle + 1
      prove every other: List<ExtraRuns> {
        if has_no_more(other, kept, states) and rules.runs_at(other, number) < least {
          not saves_all(other, states, progress)
        }
      } by {
        still_saves_all(other, fewer, states, progress)
      }
    }
  }

  kept
}

// Fewer runs of an operation matter only to the dimensions that it cuts.
fn saves_those_cut_at(
  number: OperationNumber,
  allowed: [ExtraRuns],
  states: [State],
  progress: Progress,
) -> Bool {
  proved require every state in states { rules.is_rising(state.dimension.cuts) }

  claim result == every each in states {
    if each.dimension.cuts.any(cut => cut.operation == number) {
      not is_lost(each, allowed, progress)
    }
  }

  states.all(each => {
    not each.dimension.cuts.any(cut => cut.operation == number)
      or fit.judge(each.dimension, each.size, allowed, progress) is not :scrap(_)
  })
}

// The cuts that each dimension takes from runs that are enough for them all.
fn recuts_by(allowed: [ExtraRuns], states: [State], progress: Progress) -> List<Recut> {
  proved require every state in states { rules.is_rising(state.dimension.cuts) }
  proved require saves_all(allowed, states, progress)

  claim mends_each(result, states, allowed, progress)
  claim every recut in result {
    every cut in recut.cuts { rules.runs_at(allowed, cut.operation) > 0 }
  }

  var recuts = List<Recut>()
  for state in states {
    if fit.judge(state.dimension, state.size, allowed, progress) is :recut(cuts) {
      recuts.push(Recut { misfit: misfit_of(state), cuts })
    }
  }

  recuts
}

// Says why parts that no rework can save are scrap.
fn scrap_of(
  dimensions: [Dimension],
  states: [State],
  operations: [Operation],
  once: [ExtraRuns],
  progress: Progress,
) -> Scrap {
  proved require dimensions.size == states.size
  proved require every dimension in dimensions { rules.is_rising(dimension.cuts) }
  proved require rules.has_distinct_numbers(operations)
  proved require every state in states { rules.is_planned(state.dimension, operations) }
  proved require rules.has_one_run_each(once, operations, progress.after)

  claim result.ruled_out.map(each => each.operation)
    == rules.ruled_out_additions(operations, progress.after).map(each => each.number)
  claim are_real(result.faults, states, operations, progress)
  claim every state in states {
    if is_beyond_saving(state, operations, progress) {
      not result.faults.is_empty() and not fits_as_planned(state, progress)
    }
  }

  dropped = routing.numbers_with(:dropped, operations)
  too_late = ruled_out(operations, progress.after)
  var faults = List<Fault>(), is_worth_measuring = too_late.is_empty()
  for at, state in states {
    :scrap(reason) = fit.need(state.dimension, state.size, operations, once, progress) else continue
    var fault = Fault { misfit: misfit_of(state), reason }
    if reason == :too_little_metal {
      fault.stock_needed = fit.stock_needed_ahead(state.dimension, progress)
    }

    faults.push(fault)

    // Parts that are measured become a group of their own, which may keep the dropped cuts or skip
    // them. What can't be measured yet has one size or none, and so has no luckier part.
    listed = dimensions[at]
    is_worth_measuring = is_worth_measuring
      and (fit.can_save_some(listed, state.size, once, progress)
        or fit.can_save_some(listed.without_cuts_at(dropped), state.size, once, progress))
  }

  Scrap { faults, is_worth_measuring, ruled_out: too_late }
}

fn misfit_of(state: State) -> Misfit {
  Misfit {
    dimension: state.dimension.name,
    size: state.size else Range { min: 0, max: 0 },
    wanted: state.dimension.revised.limits(),
  }
}

// A finishing step makes no cut, so it isn't among the `needed` runs, and is repeated once.
fn rework_of(
  take recuts: List<Recut>,
  needed: [ExtraRuns],
  operations: [Operation],
  progress: Progress,
) -> Rework {
  proved require names_operations(recuts, operations)

  claim result.recuts == recuts
  claim runs_every_cut(result.operations, recuts)
  claim repeats_undone_steps(result.operations, recuts, operations, progress)
  claim runs_nothing_else(result.operations, recuts, operations, progress)
  claim result.extra_runs.map(each => each.operation) == result.operations
  claim every each in result.extra_runs { each.runs > 0 }
  claim every number: OperationNumber {
    rules.runs_at(result.extra_runs, number)
      == if result.operations.has(number) { max(rules.runs_at(needed, number), 1) } else { 0 }
  }

  numbers = extra_operations(recuts, operations, progress)
  extra_runs =
    numbers.map(operation => ExtraRuns { operation, runs: max(runs_at(needed, operation), 1) })
  Rework { recuts, operations: numbers, extra_runs, goes_back_for: progress.missed }
}

// The operations that make the recuts, and the completed finishing steps that are undone by those
// or by going back for an added operation.
fn extra_operations(
  recuts: [Recut],
  operations: [Operation],
  progress: Progress,
) -> List<OperationNumber> {
  proved require names_operations(recuts, operations)

  claim runs_every_cut(result, recuts)
  claim repeats_undone_steps(result, recuts, operations, progress)
  claim runs_nothing_else(result, recuts, operations, progress)

  cutting = recuts.flat_map(recut => recut.cuts.map(cut => cut.operation))
  undoing = cutting + progress.missed
  operations
    .filter(operation => {
      is_undone = operation.kind == :finish
        and operation.route == :both
        and operation.number <= progress.after
        and undoing.any(number => number < operation.number)
      is_undone or cutting.has(operation.number)
    })
    .map(operation => operation.number)
}

// A run that many others can't stand in for is still needed among fewer.
proof fn still_needed(
  numbers: [OperationNumber],
  many: [ExtraRuns],
  fewer: [ExtraRuns],
  states: [State],
  progress: Progress,
) {
  require has_no_more(fewer, many, states)
  require every number in numbers { is_needed(number, many, states, progress) }

  claim every number in numbers {
    if rules.runs_at(fewer, number) <= rules.runs_at(many, number) {
      is_needed(number, fewer, states, progress)
    }
  }
}

proof fn still_lost(state: State, many: [ExtraRuns], fewer: [ExtraRuns], progress: Progress) {
  require rules.has_no_more(fewer, many, state.dimension.cuts)

  claim if is_lost(state, many, progress) { is_lost(state, fewer, progress) }

  fit.still_lost(state.dimension, state.size, many, fewer, progress)
}

proof fn still_saves_all(
  fewer: [ExtraRuns],
  many: [ExtraRuns],
  states: [State],
  progress: Progress,
) {
  require has_no_more(fewer, many, states)

  claim if saves_all(fewer, states, progress) { saves_all(many, states, progress) }

  prove every each in states {
    if is_lost(each, many, progress) { is_lost(each, fewer, progress) }
  } by {
    still_lost(each, many, fewer, progress)
  }
}

// A recut depends only on the runs of its own cuts.
proof fn still_mends_each(
  recuts: [Recut],
  states: [State],
  first: [ExtraRuns],
  second: [ExtraRuns],
  progress: Progress,
) {
  require mends_each(recuts, states, first, progress)
  require every recut in recuts {
    every cut in recut.cuts {
      rules.runs_at(first, cut.operation) == rules.runs_at(second, cut.operation)
    }
  }

  claim mends_each(recuts, states, second, progress)

  misfits = states.filter(state => not fits_as_planned(state, progress))
  prove every at, recut in recuts { mends(recut, misfits[at], second, progress) } by {
    still_mends(recut, misfits[at], first, second, progress)
  }
}

proof fn still_mends(
  recut: Recut,
  state: State,
  first: [ExtraRuns],
  second: [ExtraRuns],
  progress: Progress,
) {
  require mends(recut, state, first, progress)
  require every cut in recut.cuts {
    rules.runs_at(first, cut.operation) == rules.runs_at(second, cut.operation)
  }

  claim mends(recut, state, second, progress)

  fit.same_runs_remove_the_same(recut.cuts, first, second)
}

// A position with no size fits only while all its cuts are ahead, and its recut lists the rest.
internal proof fn uncut_position_is_cut(
  verdict: Verdict,
  position: State,
  states: [State],
  operations: [Operation],
  progress: Progress,
) {
  require is_sound(verdict, states, operations, progress)
  require every state in states {
    if state.dimension.name == position.dimension.name { state == position }
  }

  require states.has(position) and position.size is none

  claim makes_every_cut(verdict, position.dimension, operations, progress)

  misfits = states.filter(state => not fits_as_planned(state, progress))
  if verdict is :rework(rework) and not fits_as_planned(position, progress) {
    if misfits.find(position) is some(at) {
      prove mends(rework.recuts[at], position, rework.extra_runs, progress)
    }
  }
}

// What finishes the leanest and the fullest part finishes those between them.
internal proof fn each_size_is_finished(
  verdict: Verdict,
  state: State,
  size: Range,
  states: [State],
  operations: [Operation],
  progress: Progress,
) {
  require is_sound(verdict, states, operations, progress)
  require states.has(state) and state.size is some(range) and size.is_within(range)

  claim finishes(verdict, state.dimension, size, progress)
}

// With no operation added, parts are usable unless a dimension is lost, or is recut.
internal proof fn some_dimension_is_blamed(
  verdict: Verdict,
  states: [State],
  operations: [Operation],
  progress: Progress,
) {
  require is_sound(verdict, states, operations, progress) and verdict is not :usable
  require progress.missed.is_empty() and every operation in operations { operation.route != :added }

  claim any state in states {
    rules.is_beyond_saving(state.dimension, state.size, operations, progress)
      or (not fits_as_planned(state, progress) and has_recut(verdict, state.dimension.name))
  }
}

// A dimension that fits is neither recut nor blamed, and one that lacks metal scraps the parts.
internal proof fn follows_the_state(
  verdict: Verdict,
  state: State,
  states: [State],
  operations: [Operation],
  progress: Progress,
) {
  require is_sound(verdict, states, operations, progress) and states.has(state)
  require every other in states {
    if other.dimension.name == state.dimension.name { other == state }
  }

  claim if rules.lacks_metal(state.dimension, state.size, progress) { verdict is :scrap(_) }
  claim if fits_as_planned(state, progress) { not has_recut(verdict, state.dimension.name) }
  claim if fits_as_planned(state, progress) and verdict is :scrap(scrap) {
    every fault in scrap.faults { fault.misfit.dimension != state.dimension.name }
  }

  prove rules.are_allowed([], operations, progress.after)
  prove if fits_as_planned(state, progress) {
    not rules.is_lost(state.dimension, state.size, [], progress)
  }
}
