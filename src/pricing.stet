// Prices the work that a revision adds. Rejects never reach this module.

import ./job { Count }
import ./routing { Cost, Euros, Minutes, Operation, OperationNumber }
import ./sorting { Verdict }

// Parts that were good by the old drawing, and what's to become of them.
pub data Lot { after: OperationNumber, good: Count, verdict: Verdict }

// The added work at one operation, which is set up once for all of it.
pub data Line {
  operation: OperationNumber,
  name: Text,
  reworked: Int,
  replacements: Int,
  minutes: Minutes,
  cost: Euros,
}

pub data Price {
  blanks: Int,
  blanks_cost: Euros,
  lines: List<Line>,  // only for the operations that have added work
  minutes: Minutes,   // the added machine time, with setups
  total: Euros,
}

// A count, a cost or a time came to more than 64 bits hold.
pub data TooLarge {}

pub TooLarge is Shown {
  fn text(self) -> Text { "the quantities, costs or times are too large to add up" }
}

// The lots' parts have to add up to no more than an Int holds.
pub fn price(lots: [Lot], operations: [Operation], blank_cost: Cost) -> Price {
  blanks = lots.sum(lot => if lot.verdict is :scrap(_) { lot.good } else { 0 })
  blanks_cost = times<Euros>(blank_cost, blanks)

  var lines = List<Line>(), minutes: Minutes = 0, total = blanks_cost
  for operation in operations {
    line = line_for(operation, lots) else continue
    minutes = plus(minutes, line.minutes)
    total = plus(total, line.cost)
    lines.push(line)
  }

  Price { blanks, blanks_cost, lines, minutes, total }
}

// Returns none if no part needs the operation, so that there's no setup to pay for.
fn line_for(operation: Operation, lots: [Lot]) -> Line? {
  reworked = lots.sum(lot => if lot.is_reworked_at(operation.number) { lot.good } else { 0 })
  replacements = lots.sum(lot => if lot.is_remade_at(operation.number) { lot.good } else { 0 })
  parts = reworked + replacements
  if parts == 0 { return none }

  Line {
    operation: operation.number,
    name: operation.name,
    reworked,
    replacements,
    minutes: plus<Minutes>(operation.setup_minutes, times<Minutes>(operation.part_minutes, parts)),
    cost: plus<Euros>(operation.setup_cost, times<Euros>(operation.part_cost, parts)),
  }
}

fn Lot.is_reworked_at(self, operation: OperationNumber) -> Bool {
  @verdict is :rework(rework) and rework.operations.has(operation)
}

// A replacement is charged only as far as the scrapped part had got. The order pays for the rest.
fn Lot.is_remade_at(self, operation: OperationNumber) -> Bool {
  @verdict is :scrap(_) and operation <= @after
}

fn plus<D: Decimal>(a: D, b: D) -> D { a.checked_add(b) else fail TooLarge {} }

fn times<D: Decimal>(amount: D, count: Int) -> D {
  D.units(amount.units.checked_mul(count) else fail TooLarge {})
}
