// Prices the work that a revision adds. Rejects never reach this module.

pub module

import ./job { Count }
import ./routing { Cost, Euros, Minutes, Operation, OperationNumber, RunCount }
import ./rules
import ./sorting { Verdict }

// Parts that were good by the old drawing, and what's to become of them.
pub data Lot { after: OperationNumber, good: Count, verdict: Verdict }

// The added work at one operation. It's set up once, and then run for each of `rework_runs` and
// `replacements`.
pub data Line {
  operation: OperationNumber,
  name: Text,
  reworked: Int,
  rework_runs: Int,  // the extra runs of all those parts together
  replacements: Int,
  minutes: Minutes,
  cost: Euros,
}

pub data Price {
  blanks: Int,
  blanks_cost: Euros,
  lines: List<Line>,  // only for the operations that have added work
  minutes: Minutes,   // the added machine time, with setups
  total: Euros,
}

// A count, a cost or a time came to more than 64 bits hold.
pub data TooLarge {}

pub TooLarge is Shown {
  fn text(self) -> Text { "the quantities, costs or times are too large to add up" }
}

// The blanks, the total and the time are exactly what these lots need.
pub spec fn is_price_of(
  price: Price,
  lots: [Lot],
  operations: [Operation],
  blank_cost: Cost,
) -> Bool {
  price.blanks == lots.sum(lot => if lot.verdict is :scrap(_) { lot.good } else { 0 })
    and price.total.units
      == blank_cost.units * price.blanks + operations.sum(each => cents_at(each, lots))
    and price.minutes.units == operations.sum(each => time_at(each, lots))
}

spec fn cents_at(operation: Operation, lots: [Lot]) -> Int {
  with_setup(
    operation.setup_cost.units,
    operation.part_cost.units,
    added_runs(operation.number, lots),
  )
}

spec fn time_at(operation: Operation, lots: [Lot]) -> Int {
  with_setup(
    operation.setup_minutes.units,
    operation.part_minutes.units,
    added_runs(operation.number, lots),
  )
}

spec fn with_setup(setup: Int, each: Int, runs: Int) -> Int {
  if runs == 0 { 0 } else { setup + each * runs }
}

spec fn added_runs(number: OperationNumber, lots: [Lot]) -> Int {
  lots.sum(lot => match lot.verdict {
    :usable => 0
    :rework(rework) => lot.good * rules.runs_at(rework.extra_runs, number)
    :scrap(_) => if number <= lot.after { lot.good } else { 0 }
  })
}

// Usable parts cost nothing, not even a setup.
internal proof fn usable_is_free(
  price: Price,
  lots: [Lot],
  operations: [Operation],
  blank_cost: Cost,
) {
  require is_price_of(price, lots, operations, blank_cost)
  require every lot in lots { lot.verdict is :usable }

  claim price.blanks == 0 and price.total == 0 and price.minutes == 0

  prove every operation in operations { added_runs(operation.number, lots) == 0 }
}

// The lots' parts have to add up to no more than an Int holds.
internal fn price(lots: [Lot], operations: [Operation], blank_cost: Cost) -> Price fails TooLarge {
  claim if succeeds { is_price_of(result, lots, operations, blank_cost) }
  claim if succeeds {
    result.total.units == result.blanks_cost.units + result.lines.sum(line => line.cost.units)
      and result.minutes.units == result.lines.sum(line => line.minutes.units)
  }

  blanks = lots.sum(lot => if lot.verdict is :scrap(_) { lot.good } else { 0 })
  blanks_cost = times<Euros>(blank_cost, blanks)

  var lines = List<Line>(), minutes: Minutes = 0, total = blanks_cost
  for operation in operations {
    line = line_for(operation, lots) else continue
    minutes = plus(minutes, line.minutes)
    total = plus(total, line.cost)
    lines.push(line)
  }

  Price { blanks, blanks_cost, lines, minutes, total }
}

// Returns none if no part needs the operation, so that there's no setup to pay for.
fn line_for(operation: Operation, lots: [Lot]) -> Line? {
  claim if succeeds {
    if result is some(line) {
      line.cost.units == cents_at(operation, lots)
        and line.minutes.units == time_at(operation, lots)
    } else {
      added_runs(operation.number, lots) == 0
    }
  }

  rework_runs = lots.sum(lot => i128(lot.good) * lot.extra_runs_at(operation.number))
  replacements = lots.sum(lot => if lot.is_remade_at(operation.number) { lot.good } else { 0 })
  runs = Int.of(rework_runs + replacements) else fail TooLarge {}
  if runs == 0 { return none }

  Line {
    operation: operation.number,
    name: operation.name,
    reworked: lots.sum(lot => if lot.extra_runs_at(operation.number) > 0 { lot.good } else { 0 }),
    rework_runs: Int(rework_runs),
    replacements,
    minutes: plus<Minutes>(operation.setup_minutes, times<Minutes>(operation.part_minutes, runs)),
    cost: plus<Euros>(operation.setup_cost, times<Euros>(operation.part_cost, runs)),
  }
}

fn Lot.extra_runs_at(self, operation: OperationNumber) -> RunCount {
  if @verdict is :rework(rework) { routing.runs_at(rework.extra_runs, operation) } else { 0 }
}

// A replacement is charged only as far as the scrapped part had got. The order pays for the rest.
fn Lot.is_remade_at(self, operation: OperationNumber) -> Bool {
  @verdict is :scrap(_) and operation <= @after
}

fn plus<D: Decimal>(a: D, b: D) -> D { a.checked_add(b) else fail TooLarge {} }

fn times<D: Decimal>(amount: D, count: Int) -> D {
  D.units(amount.units.checked_mul(count) else fail TooLarge {})
}
