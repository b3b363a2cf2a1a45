// Decides what becomes of a group of good parts, from all of its dimensions.

pub module

import json { Json }
import ./drawing { Cut, Dimension, Mm, Range }
import ./fit { Reason }
import ./reworking
import ./routing { ExtraRuns, OperationNumber }
import ./rules
import ./sizing { SizedDimension }
import ./soundness { are_planned, are_real, fits_as_planned, is_beyond_saving, is_sound_decision }
import ./staging { Stage }

// A dimension that doesn't fit as it is. An added hole and its position have a size of 0.
pub data Misfit { dimension: Text, size: Range, wanted: Range }
pub data Recut { misfit: Misfit, cuts: List<Cut> }

pub data Fault {
  misfit: Misfit,
  reason: Reason,
  stock_needed: Mm = 0,  // what the cuts ahead need to clean up, if there's too little metal
}

pub data Rework {
  recuts: List<Recut>,
  operations: List<OperationNumber>,          // those that get extra runs, in order
  extra_runs: List<ExtraRuns>,                // of each of those operations
  goes_back_for: List<OperationNumber> = [],  // added operations, for their planned runs
}

// An added operation that the parts can't go back for, as they've been hardened since.
pub data RuledOut { operation: OperationNumber, name: Text }

pub data Scrap {
  faults: List<Fault>,
  is_worth_measuring: Bool,  // Each fault is in only part of the range that the parts may have.
  ruled_out: List<RuledOut> = [],
}

pub type Verdict = usable | rework(Rework) | scrap(Scrap)

pub Verdict is Json { tag = :member("is") }

// A verdict, and the dropped operations that the parts go through all the same.
pub data Decision { verdict: Verdict, keeps: List<OperationNumber> }

internal fn decide(dimensions: [SizedDimension], stage: Stage) -> Decision {
  proved require are_planned(dimensions, stage.operations)

  claim is_sound_decision(result, dimensions, stage)

  if reworking.try_to_save(dimensions, stage) is some(verdict) {
    Decision { verdict, keeps: kept_operations(verdict, dimensions, stage) }
  } else {
    Decision { verdict: :scrap(scrap_of(dimensions, stage)), keeps: [] }
  }
}

// A kept cut that's behind the parts matters only if it gets an extra run.
fn kept_operations(
  verdict: Verdict,
  dimensions: [SizedDimension],
  stage: Stage,
) -> List<OperationNumber> {
  stage.dropped.filter(number => {
    is_run = number > stage.after or (verdict is :rework(rework) and rework.operations.has(number))
    is_run
      and dimensions.any(dimension => dimension.in_use.cuts.any(cut => cut.operation == number))
  })
}

internal fn ruled_out(stage: Stage) -> List<RuledOut> {
  claim result.map(each => each.operation)
    == rules.ruled_out_additions(stage).map(each => each.number)

  stage.operations
    .filter(each => each.route == :added and each.is_ruled_out(stage.hardening))
    .map(each => RuledOut { operation: each.number, name: each.name })
}

// Says why parts that no rework can save are scrap.
fn scrap_of(dimensions: [SizedDimension], stage: Stage) -> Scrap {
  proved require are_planned(dimensions, stage.operations)

  claim result.ruled_out.map(each => each.operation)
    == rules.ruled_out_additions(stage).map(each => each.number)
  claim are_real(result.faults, dimensions, stage)
  claim every dimension in dimensions {
    if is_beyond_saving(dimension, stage) {
      not result.faults.is_empty() and not fits_as_planned(dimension, stage)
    }
  }

  too_late = ruled_out(stage)
  var faults = List<Fault>(), is_worth_measuring = too_late.is_empty()
  for dimension in dimensions {
    :scrap(reason) = fit.need(dimension.in_use, dimension.size, stage) else continue
    var fault = Fault { misfit: misfit_of(dimension), reason }
    if reason == :too_little_metal {
      fault.stock_needed = fit.stock_needed_ahead(dimension.in_use, stage)
    }

    faults.push(fault)

    // Parts that are measured become a group of their own, which may keep the dropped cuts or skip
    // them. What can't be measured yet has one size or none, and so has no luckier part.
    SizedDimension { listed, size, .. } = dimension
    is_worth_measuring = is_worth_measuring
      and (fit.can_save_some(listed, size, stage)
        or fit.can_save_some(listed.without_cuts_at(stage.dropped), size, stage))
  }

  Scrap { faults, is_worth_measuring, ruled_out: too_late }
}

internal fn misfit_of(dimension: SizedDimension) -> Misfit {
  Misfit {
    dimension: dimension.in_use.name,
    size: dimension.size else Range { min: 0, max: 0 },
    wanted: dimension.in_use.revised.limits(),
  }
}
