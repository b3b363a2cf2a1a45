// What a decision on a group has to promise, in the terms of rules.stet. Like those, it's written
// apart from the code that it judges, so that one slip can't change both.

import ./drawing { Dimension, Range }
import ./routing { ExtraRuns, Operation, OperationNumber }
import ./rules
import ./sizing { SizedDimension }
import ./sorting { Decision, Fault, Recut, Rework, Verdict }
import ./staging { Stage }

// What the decision relies on in a job that has passed its check.
pub spec fn are_planned(dimensions: [SizedDimension], operations: [Operation]) -> Bool {
  every dimension in dimensions {
    rules.is_planned(dimension.in_use, operations) and rules.is_rising(dimension.listed.cuts)
  }
}

// The verdict is sound, and a dropped operation is kept exactly if the parts will go through it for
// a cut that they use.
pub spec fn is_sound_decision(
  decision: Decision,
  dimensions: [SizedDimension],
  stage: Stage,
) -> Bool {
  is_sound_verdict(decision.verdict, dimensions, stage) and every number: OperationNumber {
    decision.keeps.has(number)
      == (rules.has_route(number, :dropped, stage.operations)
        and goes_through(decision.verdict, number, stage.after)
        and any dimension in dimensions {
          dimension.in_use.cuts.any(cut => cut.operation == number)
        })
  }
}

// The operation comes later on the route, or gets an extra run.
spec fn goes_through(verdict: Verdict, number: OperationNumber, after: Int) -> Bool {
  match verdict {
    :usable => number > after
    :rework(rework) => number > after or rework.operations.has(number)
    :scrap(_) => false
  }
}

// What every verdict promises about the good parts at this stage.
pub spec fn is_sound_verdict(verdict: Verdict, dimensions: [SizedDimension], stage: Stage) -> Bool {
  has_the_metal = every dimension in dimensions {
    rules.needs_no_metal_back(dimension.in_use, dimension.size)
  }

  fits = every dimension in dimensions { fits_as_planned(dimension, stage) }
  can_get_additions = rules.ruled_out_additions(stage).is_empty()
  match verdict {
    :usable => has_the_metal and fits and can_get_additions and stage.missed.is_empty()
    :scrap(scrap) => (if scrap.faults.is_empty() {
      not scrap.ruled_out.is_empty()
    } else {
      not fits
    })
      and are_real(scrap.faults, dimensions, stage)
      and scrap.ruled_out.map(each => each.operation)
        == rules.ruled_out_additions(stage).map(each => each.number)
    :rework(rework) => has_the_metal
      and not (fits and stage.missed.is_empty())
      and rework.goes_back_for == stage.missed
      and can_get_additions
      and (every number in rework.operations { rules.is_allowed(number, stage) })
      and rework.extra_runs.map(each => each.operation) == rework.operations
      and (every each in rework.extra_runs { each.runs > 0 })
      and rules.are_allowed(rework.extra_runs, stage)
      and mends_each(rework.recuts, dimensions, rework.extra_runs, stage)
      and needs_every_run(rework, dimensions, stage)
      and runs_every_cut(rework.operations, rework.recuts)
      and repeats_undone_steps(rework.operations, rework.recuts, stage)
      and runs_nothing_else(rework.operations, rework.recuts, stage)
  }
}

// A part that's kept gets every cut of this dimension, which is blamed only if one is ruled out.
pub spec fn makes_every_cut(verdict: Verdict, dimension: Dimension, stage: Stage) -> Bool {
  match verdict {
    :usable => rules.gets_every_cut(dimension, stage, [])
    :rework(rework) => every cut in dimension.cuts {
      not rules.has_had(stage, cut.operation) or rework.operations.has(cut.operation)
    }
    :scrap(scrap) => if scrap.faults.any(fault => fault.misfit.dimension == dimension.name) {
      rules.has_missed_a_cut(dimension, stage)
    } else {
      true
    }
  }
}

// Parts of this size reach the new drawing by the verdict's own cuts and runs, unless they're
// scrap.
pub spec fn finishes(verdict: Verdict, dimension: Dimension, size: Range, stage: Stage) -> Bool {
  match verdict {
    :usable => rules.can_be_finished(dimension, size, stage, [], [])
    :rework(rework) => rules.can_be_finished(dimension, size, stage, [], [])
      or any recut in rework.recuts {
        recut.misfit.dimension == dimension.name
          and rules.can_be_finished(dimension, size, stage, recut.cuts, rework.extra_runs)
      }
    :scrap(_) => true
  }
}

pub spec fn has_recut(verdict: Verdict, name: Str) -> Bool {
  verdict is :rework(rework) and any recut in rework.recuts { recut.misfit.dimension == name }
}

pub spec fn fits_as_planned(dimension: SizedDimension, stage: Stage) -> Bool {
  rules.can_be_finished(dimension.in_use, dimension.size, stage, [], [])
}

// Each fault names a dimension that no rework could save.
pub spec fn are_real(faults: [Fault], dimensions: [SizedDimension], stage: Stage) -> Bool {
  every fault in faults {
    any dimension in dimensions {
      fault.misfit.dimension == dimension.in_use.name and is_real(fault, dimension, stage)
    }
  }
}

// No rework could save the dimension. One that can still be cut soft is lost only for too little
// metal, and never for too much. A position with no size is lost only to hardening. Too little
// metal is the reason exactly if it's true, and comes with the stock that it was judged by.
spec fn is_real(fault: Fault, dimension: SizedDimension, stage: Stage) -> Bool {
  opaque

  lacks_metal = rules.lacks_metal(dimension.in_use, dimension.size, stage)
  is_beyond_saving(dimension, stage)
    and (dimension.size is not none or rules.has_missed_a_cut(dimension.in_use, stage))
    and (lacks_metal or not rules.can_be_cut_soft(dimension.in_use, stage))
    and (fault.reason == :too_little_metal) == lacks_metal
    and fault.stock_needed.units
      == if lacks_metal { rules.least_removal(dimension.in_use, stage) } else { 0 }
}

pub spec fn is_beyond_saving(dimension: SizedDimension, stage: Stage) -> Bool {
  opaque

  rules.is_beyond_saving(dimension.in_use, dimension.size, stage)
}

pub spec fn is_lost(dimension: SizedDimension, allowed: [ExtraRuns], stage: Stage) -> Bool {
  opaque

  rules.is_lost(dimension.in_use, dimension.size, allowed, stage)
}

// There's one recut for each dimension that doesn't fit, and no other.
pub spec fn mends_each(
  recuts: [Recut],
  dimensions: [SizedDimension],
  allowed: [ExtraRuns],
  stage: Stage,
) -> Bool {
  misfits = dimensions.filter(dimension => not fits_as_planned(dimension, stage))
  recuts.size == misfits.size
    and every at, recut in recuts { mends(recut, misfits[at], allowed, stage) }
}

pub spec fn mends(
  recut: Recut,
  dimension: SizedDimension,
  allowed: [ExtraRuns],
  stage: Stage,
) -> Bool {
  opaque

  recut.misfit.dimension == dimension.in_use.name
    and rules.can_be_finished(dimension.in_use, dimension.size, stage, recut.cuts, allowed)
    and rules.is_permitted(recut.cuts, dimension.in_use, allowed, stage)
    and rules.needs_every_cut(dimension.in_use, dimension.size, stage, recut.cuts, allowed)
}

spec fn needs_every_run(rework: Rework, dimensions: [SizedDimension], stage: Stage) -> Bool {
  every recut in rework.recuts {
    every cut in recut.cuts {
      is_needed(cut.operation, rework.extra_runs, dimensions, stage)
    }
  }
}

pub spec fn is_needed(
  number: OperationNumber,
  used: [ExtraRuns],
  dimensions: [SizedDimension],
  stage: Stage,
) -> Bool {
  needs_at_least(rules.runs_at(used, number), number, used, dimensions, stage)
}

// With fewer runs of this operation, and no more of any other, some dimension couldn't be saved.
pub spec fn needs_at_least(
  least: Int,
  number: OperationNumber,
  used: [ExtraRuns],
  dimensions: [SizedDimension],
  stage: Stage,
) -> Bool {
  every fewer: List<ExtraRuns> {
    if has_no_more(fewer, used, dimensions) and rules.runs_at(fewer, number) < least {
      not saves_all(fewer, dimensions, stage)
    }
  }
}

pub spec fn has_no_more(
  fewer: [ExtraRuns],
  many: [ExtraRuns],
  dimensions: [SizedDimension],
) -> Bool {
  every dimension in dimensions { rules.has_no_more(fewer, many, dimension.in_use.cuts) }
}

pub spec fn saves_all(allowed: [ExtraRuns], dimensions: [SizedDimension], stage: Stage) -> Bool {
  every dimension in dimensions { not is_lost(dimension, allowed, stage) }
}

pub spec fn runs_every_cut(numbers: [OperationNumber], recuts: [Recut]) -> Bool {
  every recut in recuts {
    every cut in recut.cuts { numbers.has(cut.operation) }
  }
}

pub spec fn repeats_undone_steps(
  numbers: [OperationNumber],
  recuts: [Recut],
  stage: Stage,
) -> Bool {
  every operation in stage.operations {
    if is_undone_by(recuts, operation, stage) { numbers.has(operation.number) }
  }
}

pub spec fn runs_nothing_else(numbers: [OperationNumber], recuts: [Recut], stage: Stage) -> Bool {
  every number in numbers {
    (any recut in recuts {
      any cut in recut.cuts { cut.operation == number }
    })
      or any operation in stage.operations {
        operation.number == number and is_undone_by(recuts, operation, stage)
      }
  }
}

// A finishing step that the parts have had is undone by a cut, or an added operation, that comes
// before it. That doesn't matter if the step is dropped.
pub spec fn is_undone_by(recuts: [Recut], operation: Operation, stage: Stage) -> Bool {
  follows_a_cut = any recut in recuts {
    any cut in recut.cuts { cut.operation < operation.number }
  }

  operation.kind == :finish
    and operation.route == :both
    and operation.number <= stage.after
    and (follows_a_cut or any added in stage.missed { added < operation.number })
}
