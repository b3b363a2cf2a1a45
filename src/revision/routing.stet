// The sequence of operations that makes a part, and what hardening does to it.

pub module

import ./rules

pub type Euros = Decimal(2)
pub type Minutes = Decimal(2)
pub type Cost = Euros where it >= 0
pub type Time = Minutes where it >= 0

// Operations are numbered in the order that they run, as on a route card: 10, 20, 30.
pub type OperationNumber = Int where it >= 1

pub type Process =
  | soft  // It cuts only unhardened metal, as sawing, turning and drilling do.
  | hard  // It cuts hardened metal too, as grinding and spark erosion do.
  | harden
  | finish  // It cuts nothing, and has to follow any cut again, as coating and inspection do.

// Which drawings an operation is for.
pub type Route =
  | both
  | added    // only the new one
  | dropped  // only the old one

pub data Operation {
  number: OperationNumber,
  name: Text,
  kind: Process,
  part_cost: Cost,
  part_minutes: Time,
  setup_cost: Cost = 0,
  setup_minutes: Time = 0,
  route: Route = :both,
}

internal fn numbers_with(route: Route, operations: [Operation]) -> List<OperationNumber> {
  claim every number: OperationNumber {
    result.has(number) == rules.has_route(number, route, operations)
  }

  operations.filter(operation => operation.route == route).map(operation => operation.number)
}

pub type RunCount = Int where it >= 0

// How many extra runs of an operation each part gets.
pub data ExtraRuns { operation: OperationNumber, runs: RunCount }

// An operation that isn't listed gets none.
pub fn runs_at(extra_runs: [ExtraRuns], operation: OperationNumber) -> RunCount {
  claim result == rules.runs_at(extra_runs, operation)

  extra_runs.first_where(each => each.operation == operation)?.runs else 0
}

internal fn with_runs(
  take extra_runs: List<ExtraRuns>,
  operation: OperationNumber,
  runs: RunCount,
) -> List<ExtraRuns> {
  claim every number: Int {
    rules.runs_at(result, number)
      == if number == operation { runs } else { rules.runs_at(extra_runs, number) }
  }

  var changed = extra_runs
  if changed.find_where(each => each.operation == operation) is some(at) {
    changed[at].runs = runs
  } else {
    changed.push(ExtraRuns { operation, runs })
  }

  changed
}

// Gives each operation at least the runs that are asked for.
internal fn raise_to(edit most: List<ExtraRuns>, asked: [ExtraRuns]) {
  claim every number: Int {
    rules.runs_at(most, number)
      == max(rules.runs_at(old most, number), rules.runs_at(asked, number))
  }

  for each in asked {
    runs = runs_at(asked, each.operation)
    if runs > runs_at(most, each.operation) { most = with_runs(most, each.operation, runs) }
  }
}

// The latest hardening that parts have had once they've been through operation `after`. It's none
// while they're soft.
internal fn latest_hardening(operations: [Operation], after: OperationNumber) -> OperationNumber? {
  claim rules.is_latest_hardening(result, operations, after)

  hardenings = operations.filter(each => each.kind == :harden and each.number <= after)
  hardenings.map(each => each.number).max()
}

// Whether parts whose latest hardening is this one can't get an extra run of the operation, or go
// back for it.
internal fn Operation.is_ruled_out(self, hardening: OperationNumber?) -> Bool {
  match @kind {
    :soft => hardening is not none
    :harden => true
    :hard | :finish => hardening is some(number) and @number < number
  }
}
