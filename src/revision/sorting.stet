// Decides what becomes of a group of good parts, from all of its dimensions.

pub module

import json { Json }
import ./drawing { Cut, Dimension, Mm, Range }
import ./fit { Reason }
import ./reworking
import ./routing { ExtraRuns, Operation, OperationNumber, Progress }
import ./rules
import ./sizing { SizedDimension }
import ./soundness { are_planned, are_real, fits_as_planned, is_beyond_saving, is_sound_decision }

// A dimension that doesn't fit as it is. An added hole and its position have a size of 0.
pub data Misfit { dimension: Text, size: Range, wanted: Range }
pub data Recut { misfit: Misfit, cuts: List<Cut> }

pub data Fault {
  misfit: Misfit,
  reason: Reason,
  stock_needed: Mm = 0,  // what the cuts ahead need to clean up, if there's too little metal
}

pub data Rework {
  recuts: List<Recut>,
  operations: List<OperationNumber>,          // those that get extra runs, in order
  extra_runs: List<ExtraRuns>,                // of each of those operations
  goes_back_for: List<OperationNumber> = [],  // added operations, for their planned runs
}

// An added operation that the parts can't go back for, as they've been hardened since.
pub data RuledOut { operation: OperationNumber, name: Text }

pub data Scrap {
  faults: List<Fault>,
  is_worth_measuring: Bool,  // Each fault is in only part of the range that the parts may have.
  ruled_out: List<RuledOut> = [],
}

pub type Verdict = usable | rework(Rework) | scrap(Scrap)

pub Verdict is Json { tag = :member("is") }

// A verdict, and the dropped operations that the parts go through all the same.
pub data Decision { verdict: Verdict, keeps: List<OperationNumber> }

internal fn decide(
  dimensions: [SizedDimension],
  operations: [Operation],
  once: [ExtraRuns],
  progress: Progress,
) -> Decision {
  proved require rules.has_distinct_numbers(operations)
  proved require are_planned(dimensions, operations)
  proved require rules.has_one_run_each(once, operations, progress.after)
  proved require rules.misses_only_additions(progress, operations)

  claim is_sound_decision(result, dimensions, operations, progress)

  if reworking.try_to_save(dimensions, operations, once, progress) is some(verdict) {
    Decision { verdict, keeps: kept_operations(verdict, dimensions, operations, progress) }
  } else {
    Decision { verdict: :scrap(scrap_of(dimensions, operations, once, progress)), keeps: [] }
  }
}

// A kept cut that's behind the parts matters only if it gets an extra run.
fn kept_operations(
  verdict: Verdict,
  dimensions: [SizedDimension],
  operations: [Operation],
  progress: Progress,
) -> List<OperationNumber> {
  routing.numbers_with(:dropped, operations).filter(number => {
    is_run =
      number > progress.after or (verdict is :rework(rework) and rework.operations.has(number))
    is_run
      and dimensions.any(dimension => dimension.in_use.cuts.any(cut => cut.operation == number))
  })
}

internal fn ruled_out(operations: [Operation], after: OperationNumber) -> List<RuledOut> {
  claim result.map(each => each.operation)
    == rules.ruled_out_additions(operations, after).map(each => each.number)

  hardening = routing.latest_hardening(operations, after)
  operations
    .filter(each => each.route == :added and each.is_ruled_out(hardening))
    .map(each => RuledOut { operation: each.number, name: each.name })
}

// Says why parts that no rework can save are scrap.
fn scrap_of(
  dimensions: [SizedDimension],
  operations: [Operation],
  once: [ExtraRuns],
  progress: Progress,
) -> Scrap {
  proved require rules.has_distinct_numbers(operations)
  proved require are_planned(dimensions, operations)
  proved require rules.has_one_run_each(once, operations, progress.after)

  claim result.ruled_out.map(each => each.operation)
    == rules.ruled_out_additions(operations, progress.after).map(each => each.number)
  claim are_real(result.faults, dimensions, operations, progress)
  claim every dimension in dimensions {
    if is_beyond_saving(dimension, operations, progress) {
      not result.faults.is_empty() and not fits_as_planned(dimension, progress)
    }
  }

  dropped = routing.numbers_with(:dropped, operations)
  too_late = ruled_out(operations, progress.after)
  var faults = List<Fault>(), is_worth_measuring = too_late.is_empty()
  for dimension in dimensions {
    :scrap(reason) =
      fit.need(dimension.in_use, dimension.size, operations, once, progress) else continue
    var fault = Fault { misfit: misfit_of(dimension), reason }
    if reason == :too_little_metal {
      fault.stock_needed = fit.stock_needed_ahead(dimension.in_use, progress)
    }

    faults.push(fault)

    // Parts that are measured become a group of their own, which may keep the dropped cuts or skip
    // them. What can't be measured yet has one size or none, and so has no luckier part.
    SizedDimension { listed, size, .. } = dimension
    is_worth_measuring = is_worth_measuring
      and (fit.can_save_some(listed, size, once, progress)
        or fit.can_save_some(listed.without_cuts_at(dropped), size, once, progress))
  }

  Scrap { faults, is_worth_measuring, ruled_out: too_late }
}

internal fn misfit_of(dimension: SizedDimension) -> Misfit {
  Misfit {
    dimension: dimension.in_use.name,
    size: dimension.size else Range { min: 0, max: 0 },
    wanted: dimension.in_use.revised.limits(),
  }
}
