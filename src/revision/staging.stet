// Where a group of parts stands on the route, and which operations are still open to it.

import ./routing { ExtraRuns, Operation, OperationNumber }
import ./rules

// All of it follows from the first two fields. It has no counts of parts, as they mustn't affect a
// verdict.
pub type Stage {
  pub readonly operations: [Operation],
  pub readonly after: OperationNumber,          // the last operation that the parts have had
  pub readonly missed: List<OperationNumber>,   // the added ones whose place they've passed
  pub readonly dropped: List<OperationNumber>,  // the dropped ones, behind them or ahead
  pub readonly hardening: OperationNumber?,     // the latest that they've had
  pub readonly one_run_each: List<ExtraRuns>,   // of the operations that aren't ruled out
}
  claim rules.has_distinct_numbers(@operations)
  claim @missed == rules.missed_additions(@operations, @after)
  claim every number: OperationNumber {
    @dropped.has(number) == rules.has_route(number, :dropped, @operations)
  }

  claim rules.is_latest_hardening(@hardening, @operations, @after)
  claim rules.has_one_run_each(@one_run_each, @operations, @after)

pub fn Stage.new(operations: [Operation], after: OperationNumber) -> Stage {
  proved require rules.has_distinct_numbers(operations)

  claim result.operations == operations and result.after == after

  hardening = routing.latest_hardening(operations, after)
  Stage {
    operations,
    after,
    missed: operations
      .filter(each => each.route == :added and each.number <= after)
      .map(each => each.number),
    dropped: routing.numbers_with(:dropped, operations),
    hardening,
    one_run_each: operations
      .filter(each => not each.is_ruled_out(hardening))
      .map(each => ExtraRuns { operation: each.number, runs: 1 }),
  }
}

// Any other operation counts as ahead of the parts, even if they have to go back for it.
pub fn Stage.has_had(self, number: OperationNumber) -> Bool {
  claim result == rules.has_had(self, number)

  number <= @after and not @missed.has(number)
}

// Whether this is a soft operation and the parts are still soft, so that it can run any number of
// times.
pub fn Stage.cuts_soft(self, number: OperationNumber) -> Bool {
  @hardening is none and @operations.any(each => each.number == number and each.kind == :soft)
}
