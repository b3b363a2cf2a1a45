// Decides what becomes of a group of good parts, from all of its dimensions.

pub module

import json { Json }
import ./drawing { Cut, Dimension, Mm, Range }
import ./fit { Reason }
import ./reworking
import ./routing { ExtraRuns, Operation, OperationNumber, Progress }
import ./rules
import ./soundness { are_real, fits_as_planned, is_beyond_saving, is_sound_decision }
import ./staging { Stage, State }

// A dimension that doesn't fit as it is. An added hole and its position have a size of 0.
pub data Misfit { dimension: Text, size: Range, wanted: Range }
pub data Recut { misfit: Misfit, cuts: List<Cut> }

pub data Fault {
  misfit: Misfit,
  reason: Reason,
  stock_needed: Mm = 0,  // what the cuts ahead need to clean up, if there's too little metal
}

pub data Rework {
  recuts: List<Recut>,
  operations: List<OperationNumber>,          // those that get extra runs, in order
  extra_runs: List<ExtraRuns>,                // of each of those operations
  goes_back_for: List<OperationNumber> = [],  // added operations, for their planned runs
}

// An added operation that the parts can't go back for, as they've been hardened since.
pub data RuledOut { operation: OperationNumber, name: Text }

pub data Scrap {
  faults: List<Fault>,
  is_worth_measuring: Bool,  // Each fault is in only part of the range that the parts may have.
  ruled_out: List<RuledOut> = [],
}

pub type Verdict = usable | rework(Rework) | scrap(Scrap)

pub Verdict is Json { tag = :member("is") }

// A verdict, and the dropped operations that the parts go through all the same.
pub data Decision { verdict: Verdict, keeps: List<OperationNumber> }

internal fn decide(dimensions: [Dimension], operations: [Operation], stage: Stage) -> Decision {
  proved require rules.has_distinct_numbers(operations)
  proved require every dimension in dimensions { rules.is_planned(dimension, operations) }
  proved require rules.misses_only_additions(stage.progress, operations)

  claim is_sound_decision(result, dimensions, operations, stage)

  once = routing.one_run_each(operations, stage.progress.after)
  states = stage.states_of(dimensions, operations, once)
  if reworking.try_to_save(states, operations, once, stage.progress) is some(verdict) {
    Decision { verdict, keeps: kept_operations(verdict, states, operations, stage.progress) }
  } else {
    scrap = scrap_of(dimensions, states, operations, once, stage.progress)
    Decision { verdict: :scrap(scrap), keeps: [] }
  }
}

// A kept cut that's behind the parts matters only if it gets an extra run.
fn kept_operations(
  verdict: Verdict,
  states: [State],
  operations: [Operation],
  progress: Progress,
) -> List<OperationNumber> {
  routing.numbers_with(:dropped, operations).filter(number => {
    is_run =
      number > progress.after or (verdict is :rework(rework) and rework.operations.has(number))
    is_run and states.any(state => state.dimension.cuts.any(cut => cut.operation == number))
  })
}

internal fn ruled_out(operations: [Operation], after: OperationNumber) -> List<RuledOut> {
  claim result.map(each => each.operation)
    == rules.ruled_out_additions(operations, after).map(each => each.number)

  hardening = routing.latest_hardening(operations, after)
  operations
    .filter(each => each.route == :added and each.is_ruled_out(hardening))
    .map(each => RuledOut { operation: each.number, name: each.name })
}

// Says why parts that no rework can save are scrap.
fn scrap_of(
  dimensions: [Dimension],
  states: [State],
  operations: [Operation],
  once: [ExtraRuns],
  progress: Progress,
) -> Scrap {
  proved require dimensions.size == states.size
  proved require every dimension in dimensions { rules.is_rising(dimension.cuts) }
  proved require rules.has_distinct_numbers(operations)
  proved require every state in states { rules.is_planned(state.dimension, operations) }
  proved require rules.has_one_run_each(once, operations, progress.after)

  claim result.ruled_out.map(each => each.operation)
    == rules.ruled_out_additions(operations, progress.after).map(each => each.number)
  claim are_real(result.faults, states, operations, progress)
  claim every state in states {
    if is_beyond_saving(state, operations, progress) {
      not result.faults.is_empty() and not fits_as_planned(state, progress)
    }
  }

  dropped = routing.numbers_with(:dropped, operations)
  too_late = ruled_out(operations, progress.after)
  var faults = List<Fault>(), is_worth_measuring = too_late.is_empty()
  for at, state in states {
    :scrap(reason) = fit.need(state.dimension, state.size, operations, once, progress) else continue
    var fault = Fault { misfit: misfit_of(state), reason }
    if reason == :too_little_metal {
      fault.stock_needed = fit.stock_needed_ahead(state.dimension, progress)
    }

    faults.push(fault)

    // Parts that are measured become a group of their own, which may keep the dropped cuts or skip
    // them. What can't be measured yet has one size or none, and so has no luckier part.
    listed = dimensions[at]
    is_worth_measuring = is_worth_measuring
      and (fit.can_save_some(listed, state.size, once, progress)
        or fit.can_save_some(listed.without_cuts_at(dropped), state.size, once, progress))
  }

  Scrap { faults, is_worth_measuring, ruled_out: too_late }
}

internal fn misfit_of(state: State) -> Misfit {
  Misfit {
    dimension: state.dimension.name,
    size: state.size else Range { min: 0, max: 0 },
    wanted: state.dimension.revised.limits(),
  }
}
