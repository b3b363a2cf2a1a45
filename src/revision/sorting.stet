// Decides what becomes of a group of good parts, from all of its dimensions.

pub module

import json { Json }
import ./drawing { Cut, Dimension, Mm, Range }
import ./fit { Reason }
import ./routing { ExtraRuns, Operation, OperationNumber, Progress, runs_at, with_runs }
import ./rules
import ./soundness {
  are_real, fits_as_planned, has_no_more, is_beyond_saving, is_lost, is_needed, is_sound_decision,
  is_sound_verdict, mends, mends_each, needs_at_least, repeats_undone_steps, runs_every_cut,
  runs_nothing_else, saves_all,
}
import ./staging { Stage, State }

// A dimension that doesn't fit as it is. An added hole and its position have a size of 0.
pub data Misfit { dimension: Text, size: Range, wanted: Range }
pub data Recut { misfit: Misfit, cuts: List<Cut> }

pub data Fault {
  misfit: Misfit,
  reason: Reason,
  stock_needed: Mm = 0,  // what the cuts ahead need to clean up, if there's too little metal
}

pub data Rework {
  recuts: List<Recut>,
  operations: List<OperationNumber>,          // those that get extra runs, in order
  extra_runs: List<ExtraRuns>,                // of each of those operations
  goes_back_for: List<OperationNumber> = [],  // added operations, for their planned runs
}

// An added operation that the parts can't go back for, as they've been hardened since.
pub data RuledOut { operation: OperationNumber, name: Text }

pub data Scrap {
  faults: List<Fault>,
  is_worth_measuring: Bool,  // Each fault is in only part of the range that the parts may have.
  ruled_out: List<RuledOut> = [],
}

pub type Verdict = usable | rework(Rework) | scrap(Scrap)

pub Verdict is Json { tag = :member("is") }

// A verdict, and the dropped operations that the parts go through all the same.
pub data Decision { verdict: Verdict, keeps: List<OperationNumber> }

internal fn decide(dimensions: [Dimension], operations: [Operation], stage: Stage) -> Decision {
  proved require rules.has_distinct_numbers(operations)
  proved require every dimension in dimensions { rules.is_planned(dimension, operations) }
  proved require rules.misses_only_additions(stage.progress, operations)

  claim is_sound_decision(result, dimensions, operations, stage)

  once = routing.one_run_each(operations, stage.progress.after)
  states = stage.states_of(dimensions, operations, once)
  if try_to_save(states, operations, once, stage.progress) is some(verdict) {
    Decision { verdict, keeps: kept_operations(verdict, states, operations, stage.progress) }
  } else {
    scrap = scrap_of(dimensions, states, operations, once, stage.progress)
    Decision { verdict: :scrap(scrap), keeps: [] }
  }
}

// Returns none if the parts are scrap.
fn try_to_save(
  states: [State],
  operations: [Operation],
  once: [ExtraRuns],
  progress: Progress,
) -> Verdict? {
  proved require rules.has_distinct_numbers(operations)
  proved require every state in states { rules.is_planned(state.dimension, operations) }
  proved require rules.has_one_run_each(once, operations, progress.after)
  proved require rules.misses_only_additions(progress, operations)

  claim if result is some(verdict) {
    verdict is not :scrap(_) and is_sound_verdict(verdict, states, operations, progress)
  } else {
    not rules.ruled_out_additions(operations, progress.after).is_empty()
      or any state in states { is_beyond_saving(state, operations, progress) }
  }

  if not ruled_out(operations, progress.after).is_empty() { return none }

  preferred = try preferred_runs(states, operations, once, progress)
  needed = with_fewer_runs(preferred, states, operations, progress)
  recuts = recuts_by(needed, states, progress)
  if recuts.is_empty() and progress.missed.is_empty() { return :usable }

  rework = rework_of(recuts, needed, operations, progress)

  // The parts go back only to after their hardening, so the steps that are undone come after it
  // too.
  prove every number in progress.missed { rules.is_allowed(number, operations, progress.after) }
  prove every number in rework.operations { rules.is_allowed(number, operations, progress.after) }
  proof still_mends_each(rework.recuts, states, needed, rework.extra_runs, progress)
  proof still_needed(
    operations.map(each => each.number),
    needed,
    rework.extra_runs,
    states,
    progress,
  )
  :rework(rework)
}

// A kept cut that's behind the parts matters only if it gets an extra run.
fn kept_operations(
  verdict: Verdict,
  states: [State],
  operations: [Operation],
  progress: Progress,
) -> List<OperationNumber> {
  routing.numbers_with(:dropped, operations).filter(number => {
    is_run =
      number > progress.after or (verdict is :rework(rework) and rework.operations.has(number))
    is_run and states.any(state => state.dimension.cuts.any(cut => cut.operation == number))
  })
}

fn ruled_out(operations: [Operation], after: OperationNumber) -> List<RuledOut> {
  claim result.map(each => each.operation)
    == rules.ruled_out_additions(operations, after).map(each => each.number)

  hardening = routing.latest_hardening(operations, after)
  operations
    .filter(each => each.route == :added and each.is_ruled_out(hardening))
    .map(each => RuledOut { operation: each.number, name: each.name })
}

// Gives each operation the runs that its neediest dimension asks for. Returns none if one of the
// dimensions is lost.
fn preferred_runs(
  states: [State],
  operations: [Operation],
  once: [ExtraRuns],
  progress: Progress,
) -> List<ExtraRuns>? {
  proved require rules.has_distinct_numbers(operations)
  proved require every state in states { rules.is_planned(state.dimension, operations) }
  proved require rules.has_one_run_each(once, operations, progress.after)

  claim if result is some(runs) {
    rules.are_allowed(runs, operations, progress.after) and saves_all(runs, states, progress)
  } else {
    any state in states { is_beyond_saving(state, operations, progress) }
  }

  var most = List<ExtraRuns>()
  for at, state in states {
    invariant saves_all(most, states[..at], progress)

    match fit.need(state.dimension, state.size, operations, once, progress) {
      :fits => {}
      :runs(asked) => {
        routing.raise_to(edit most, asked)
        proof still_lost(state, most, asked, progress)
      }
      :scrap(_) => return none
    }
  }

  most
}

// A run costs the same however many dimensions it cuts, so one that a dimension prefers is given up
// if the rest of the rework can do its job. Going back is given up last, as in a recut.
fn with_fewer_runs(
  preferred: [ExtraRuns],
  states: [State],
  operations: [Operation],
  progress: Progress,
) -> List<ExtraRuns> {
  proved require every state in states { rules.is_rising(state.dimension.cuts) }
  proved require saves_all(preferred, states, progress)

  claim saves_all(result, states, progress)
  claim every number: Int {
    rules.runs_at(result, number) <= rules.runs_at(preferred, number)
  }

  claim every operation in operations { is_needed(operation.number, result, states, progress) }

  numbers = operations.map(operation => operation.number)
  candidates = numbers.filter(number => not progress.has_had(number)).reversed()
    + numbers.filter(number => progress.has_had(number))

  var kept = copy preferred
  for at, number in candidates {
    // One pass is enough, since giving up later runs can't make an earlier one spare.
    invariant every tried in candidates[..at] { is_needed(tried, kept, states, progress) }

    spec before = kept
    kept = with_fewest_at(number, kept, states, progress)
    proof still_needed(candidates[..at], before, kept, states, progress)
  }

  kept
}

// Lowers one operation's runs as far as they can go. There may be billions, so it halves the gap.
fn with_fewest_at(
  number: OperationNumber,
  enough: [ExtraRuns],
  states: [State],
  progress: Progress,
) -> List<ExtraRuns> {
  proved require every state in states { rules.is_rising(state.dimension.cuts) }
  proved require saves_all(enough, states, progress)

  claim saves_all(result, states, progress) and is_needed(number, result, states, progress)
  claim every each: Int { rules.runs_at(result, each) <= rules.runs_at(enough, each) }

  var kept = copy enough, least = 0
  while least < runs_at(kept, number) {
    invariant needs_at_least(least, number, kept, states, progress)
    decreases runs_at(kept, number) - least

    middle = least + (runs_at(kept, number) - least) / 2
    fewer = with_runs(kept, number, middle)
    if saves_those_cut_at(number, fewer, states, progress) {
      prove every each in states { not is_lost(each, fewer, progress) } by {
        if not each.dimension.cuts.any(cut => cut.operation == number) {
          still_lost(each, fewer, kept, progress)
        }
      }

      kept = fewer
    } else {
      least = middle + 1
      prove every other: List<ExtraRuns> {
        if has_no_more(other, kept, states) and rules.runs_at(other, number) < least {
          not saves_all(other, states, progress)
        }
      } by {
        still_saves_all(other, fewer, states, progress)
      }
    }
  }

  kept
}

// Fewer runs of an operation matter only to the dimensions that it cuts.
fn saves_those_cut_at(
  number: OperationNumber,
  allowed: [ExtraRuns],
  states: [State],
  progress: Progress,
) -> Bool {
  proved require every state in states { rules.is_rising(state.dimension.cuts) }

  claim result == every each in states {
    if each.dimension.cuts.any(cut => cut.operation == number) {
      not is_lost(each, allowed, progress)
    }
  }

  states.all(each => {
    not each.dimension.cuts.any(cut => cut.operation == number)
      or fit.judge(each.dimension, each.size, allowed, progress) is not :scrap(_)
  })
}

// The cuts that each dimension takes from runs that are enough for them all.
fn recuts_by(allowed: [ExtraRuns], states: [State], progress: Progress) -> List<Recut> {
  proved require every state in states { rules.is_rising(state.dimension.cuts) }
  proved require saves_all(allowed, states, progress)

  claim mends_each(result, states, allowed, progress)
  claim every recut in result {
    every cut in recut.cuts { rules.runs_at(allowed, cut.operation) > 0 }
  }

  var recuts = List<Recut>()
  for state in states {
    if fit.judge(state.dimension, state.size, allowed, progress) is :recut(cuts) {
      recuts.push(Recut { misfit: misfit_of(state), cuts })
    }
  }

  recuts
}

// Says why parts that no rework can save are scrap.
fn scrap_of(
  dimensions: [Dimension],
  states: [State],
  operations: [Operation],
  once: [ExtraRuns],
  progress: Progress,
) -> Scrap {
  proved require dimensions.size == states.size
  proved require every dimension in dimensions { rules.is_rising(dimension.cuts) }
  proved require rules.has_distinct_numbers(operations)
  proved require every state in states { rules.is_planned(state.dimension, operations) }
  proved require rules.has_one_run_each(once, operations, progress.after)

  claim result.ruled_out.map(each => each.operation)
    == rules.ruled_out_additions(operations, progress.after).map(each => each.number)
  claim are_real(result.faults, states, operations, progress)
  claim every state in states {
    if is_beyond_saving(state, operations, progress) {
      not result.faults.is_empty() and not fits_as_planned(state, progress)
    }
  }

  dropped = routing.numbers_with(:dropped, operations)
  too_late = ruled_out(operations, progress.after)
  var faults = List<Fault>(), is_worth_measuring = too_late.is_empty()
  for at, state in states {
    :scrap(reason) = fit.need(state.dimension, state.size, operations, once, progress) else continue
    var fault = Fault { misfit: misfit_of(state), reason }
    if reason == :too_little_metal {
      fault.stock_needed = fit.stock_needed_ahead(state.dimension, progress)
    }

    faults.push(fault)

    // Parts that are measured become a group of their own, which may keep the dropped cuts or skip
    // them. What can't be measured yet has one size or none, and so has no luckier part.
    listed = dimensions[at]
    is_worth_measuring = is_worth_measuring
      and (fit.can_save_some(listed, state.size, once, progress)
        or fit.can_save_some(listed.without_cuts_at(dropped), state.size, once, progress))
  }

  Scrap { faults, is_worth_measuring, ruled_out: too_late }
}

fn misfit_of(state: State) -> Misfit {
  Misfit {
    dimension: state.dimension.name,
    size: state.size else Range { min: 0, max: 0 },
    wanted: state.dimension.revised.limits(),
  }
}

// A finishing step makes no cut, so it isn't among the `needed` runs, and is repeated once.
fn rework_of(
  take recuts: List<Recut>,
  needed: [ExtraRuns],
  operations: [Operation],
  progress: Progress,
) -> Rework {
  proved require names_operations(recuts, operations)

  claim result.recuts == recuts
  claim runs_every_cut(result.operations, recuts)
  claim repeats_undone_steps(result.operations, recuts, operations, progress)
  claim runs_nothing_else(result.operations, recuts, operations, progress)
  claim result.extra_runs.map(each => each.operation) == result.operations
  claim every each in result.extra_runs { each.runs > 0 }
  claim every number: OperationNumber {
    rules.runs_at(result.extra_runs, number)
      == if result.operations.has(number) { max(rules.runs_at(needed, number), 1) } else { 0 }
  }

  numbers = extra_operations(recuts, operations, progress)
  extra_runs =
    numbers.map(operation => ExtraRuns { operation, runs: max(runs_at(needed, operation), 1) })
  Rework { recuts, operations: numbers, extra_runs, goes_back_for: progress.missed }
}

// The operations that make the recuts, and the completed finishing steps that are undone by those
// or by going back for an added operation.
fn extra_operations(
  recuts: [Recut],
  operations: [Operation],
  progress: Progress,
) -> List<OperationNumber> {
  proved require names_operations(recuts, operations)

  claim runs_every_cut(result, recuts)
  claim repeats_undone_steps(result, recuts, operations, progress)
  claim runs_nothing_else(result, recuts, operations, progress)

  cutting = recuts.flat_map(recut => recut.cuts.map(cut => cut.operation))
  undoing = cutting + progress.missed
  operations
    .filter(operation => {
      is_undone = operation.kind == :finish
        and operation.route == :both
        and operation.number <= progress.after
        and undoing.any(number => number < operation.number)
      is_undone or cutting.has(operation.number)
    })
    .map(operation => operation.number)
}

spec fn names_operations(recuts: [Recut], operations: [Operation]) -> Bool {
  every recut in recuts {
    every cut in recut.cuts {
      any operation in operations { operation.number == cut.operation }
    }
  }
}

// A run that many others can't stand in for is still needed among fewer.
proof fn still_needed(
  numbers: [OperationNumber],
  many: [ExtraRuns],
  fewer: [ExtraRuns],
  states: [State],
  progress: Progress,
) {
  require has_no_more(fewer, many, states)
  require every number in numbers { is_needed(number, many, states, progress) }

  claim every number in numbers {
    if rules.runs_at(fewer, number) <= rules.runs_at(many, number) {
      is_needed(number, fewer, states, progress)
    }
  }
}

proof fn still_lost(state: State, many: [ExtraRuns], fewer: [ExtraRuns], progress: Progress) {
  require rules.has_no_more(fewer, many, state.dimension.cuts)

  claim if is_lost(state, many, progress) { is_lost(state, fewer, progress) }

  fit.still_lost(state.dimension, state.size, many, fewer, progress)
}

proof fn still_saves_all(
  fewer: [ExtraRuns],
  many: [ExtraRuns],
  states: [State],
  progress: Progress,
) {
  require has_no_more(fewer, many, states)

  claim if saves_all(fewer, states, progress) { saves_all(many, states, progress) }

  prove every each in states {
    if is_lost(each, many, progress) { is_lost(each, fewer, progress) }
  } by {
    still_lost(each, many, fewer, progress)
  }
}

// A recut depends only on the runs of its own cuts.
proof fn still_mends_each(
  recuts: [Recut],
  states: [State],
  first: [ExtraRuns],
  second: [ExtraRuns],
  progress: Progress,
) {
  require mends_each(recuts, states, first, progress)
  require every recut in recuts {
    every cut in recut.cuts {
      rules.runs_at(first, cut.operation) == rules.runs_at(second, cut.operation)
    }
  }

  claim mends_each(recuts, states, second, progress)

  misfits = states.filter(state => not fits_as_planned(state, progress))
  prove every at, recut in recuts { mends(recut, misfits[at], second, progress) } by {
    still_mends(recut, misfits[at], first, second, progress)
  }
}

proof fn still_mends(
  recut: Recut,
  state: State,
  first: [ExtraRuns],
  second: [ExtraRuns],
  progress: Progress,
) {
  require mends(recut, state, first, progress)
  require every cut in recut.cuts {
    rules.runs_at(first, cut.operation) == rules.runs_at(second, cut.operation)
  }

  claim mends(recut, state, second, progress)

  fit.same_runs_remove_the_same(recut.cuts, first, second)
}
