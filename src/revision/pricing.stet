// Prices the work that a revision adds or saves. Rejects never reach this module.

pub module

import ./job { Count }
import ./routing { Cost, Euros, Minutes, Operation, OperationNumber, RunCount }
import ./rules
import ./sorting { Verdict }

// Parts that were good by the old drawing, and what's to become of them.
pub data Lot {
  after: OperationNumber,
  good: Count,
  verdict: Verdict,
  keeps: List<OperationNumber> = [],  // dropped operations
}

// The change in work at one operation. It's set up once if any run is charged, and the saved runs
// are taken off, so its minutes and cost may be negative.
pub data Line {
  operation: OperationNumber,
  name: Text,
  reworked: Int,
  rework_runs: Int,  // the extra runs of all those parts together
  replacements: Int,
  planned_runs: Int = 0,  // of an added operation
  saved_runs: Int = 0,    // of a dropped one
  minutes: Minutes,
  cost: Euros,
}

pub data Price {
  blanks: Int,
  blanks_cost: Euros,
  lines: List<Line>,  // only for the operations that have a charged or saved run
  minutes: Minutes,   // the added machine time, with setups
  total: Euros,
}

// A count, a cost or a time came to more than 64 bits hold.
pub data TooLarge {}

pub TooLarge is Shown {
  fn text(self) -> Text { "the quantities, costs or times are too large to add up" }
}

// The blanks, the total and the time are exactly what these parts need.
pub spec fn is_price_of(
  price: Price,
  lots: [Lot],
  unstarted: Count,
  operations: [Operation],
  blank_cost: Cost,
) -> Bool {
  price.blanks == lots.sum(lot => if lot.verdict is :scrap(_) { lot.good } else { 0 })
    and price.total.units
      == blank_cost.units * price.blanks + operations.sum(each => cents_at(each, lots, unstarted))
    and price.minutes.units == operations.sum(each => time_at(each, lots, unstarted))
}

// There's one line for each operation with a charged or a saved run, in order.
pub spec fn are_lines_of(
  lines: [Line],
  lots: [Lot],
  unstarted: Count,
  operations: [Operation],
) -> Bool {
  listed = operations.filter(each => is_listed(each, lots, unstarted))
  lines.size == listed.size
    and every at, line in lines { is_line_of(line, listed[at], lots, unstarted) }
}

spec fn is_listed(operation: Operation, lots: [Lot], unstarted: Count) -> Bool {
  charged_at(operation, lots, unstarted) != 0 or saved_at(operation, lots, unstarted) != 0
}

spec fn is_line_of(line: Line, operation: Operation, lots: [Lot], unstarted: Count) -> Bool {
  line.operation == operation.number
    and line.rework_runs == rework_at(operation, lots)
    and line.replacements == remade_at(operation, lots)
    and line.planned_runs == planned_at(operation, lots, unstarted)
    and line.saved_runs == saved_at(operation, lots, unstarted)
    and line.cost.units == cents_at(operation, lots, unstarted)
    and line.minutes.units == time_at(operation, lots, unstarted)
}

spec fn cents_at(operation: Operation, lots: [Lot], unstarted: Count) -> Int {
  with_setup(
    operation.setup_cost.units,
    operation.part_cost.units,
    charged_at(operation, lots, unstarted),
    saved_at(operation, lots, unstarted),
  )
}

spec fn time_at(operation: Operation, lots: [Lot], unstarted: Count) -> Int {
  with_setup(
    operation.setup_minutes.units,
    operation.part_minutes.units,
    charged_at(operation, lots, unstarted),
    saved_at(operation, lots, unstarted),
  )
}

spec fn with_setup(setup: Int, each: Int, charged: Int, saved: Int) -> Int {
  (if charged == 0 { 0 } else { setup }) + each * (charged - saved)
}

spec fn charged_at(operation: Operation, lots: [Lot], unstarted: Count) -> Int {
  rework_at(operation, lots) + remade_at(operation, lots) + planned_at(operation, lots, unstarted)
}

spec fn rework_at(operation: Operation, lots: [Lot]) -> Int {
  lots.sum(lot => match lot.verdict {
    :rework(rework) => lot.good * rules.runs_at(rework.extra_runs, operation.number)
    :usable | :scrap(_) => 0
  })
}

spec fn remade_at(operation: Operation, lots: [Lot]) -> Int {
  if operation.route != :both { return 0 }
  lots.sum(lot => if lot.verdict is :scrap(_) and operation.number <= lot.after {
    lot.good
  } else {
    0
  })
}

spec fn planned_at(operation: Operation, lots: [Lot], unstarted: Count) -> Int {
  if operation.route == :added { unstarted + lots.sum(lot => lot.good) } else { 0 }
}

spec fn saved_at(operation: Operation, lots: [Lot], unstarted: Count) -> Int {
  if operation.route != :dropped { return 0 }
  unstarted + lots.sum(lot => {
    if lot.after >= operation.number or lot.keeps.has(operation.number) { 0 } else { lot.good }
  })
}

// With no added operation, usable parts cost nothing, not even a setup.
internal proof fn usable_is_free(
  price: Price,
  lots: [Lot],
  unstarted: Count,
  operations: [Operation],
  blank_cost: Cost,
) {
  require is_price_of(price, lots, unstarted, operations, blank_cost)
  require every lot in lots { lot.verdict is :usable }
  require every operation in operations { operation.route != :added }

  claim price.blanks == 0 and price.total <= 0 and price.minutes <= 0
  claim if every operation in operations { operation.route == :both } {
    price.total == 0 and price.minutes == 0
  }

  prove every operation in operations { charged_at(operation, lots, unstarted) == 0 }
}

internal proof fn added_is_listed(
  lines: [Line],
  lots: [Lot],
  unstarted: Count,
  operations: [Operation],
  added: Operation,
) {
  require are_lines_of(lines, lots, unstarted, operations)
  require operations.has(added) and added.route == :added

  spec parts = unstarted + lots.sum(lot => lot.good)
  claim parts == 0 or any line in lines {
    line.operation == added.number and line.planned_runs == parts and line.replacements == 0
  }

  if operations.filter(each => is_listed(each, lots, unstarted)).find(added) is some(at) {
    prove is_line_of(lines[at], added, lots, unstarted)
  }
}

// The lots' parts and the unstarted ones have to add up to no more than an Int holds.
internal fn price(lots: [Lot], unstarted: Count, operations: [Operation], blank_cost: Cost) -> Price
    fails TooLarge {
  claim if succeeds { is_price_of(result, lots, unstarted, operations, blank_cost) }
  claim if succeeds { are_lines_of(result.lines, lots, unstarted, operations) }
  claim if succeeds {
    result.total.units == result.blanks_cost.units + result.lines.sum(line => line.cost.units)
      and result.minutes.units == result.lines.sum(line => line.minutes.units)
  }

  blanks = lots.sum(lot => if lot.verdict is :scrap(_) { lot.good } else { 0 })
  blanks_cost = times<Euros>(blank_cost, blanks)

  var lines = List<Line>(), minutes: Minutes = 0, total = blanks_cost
  for operation in operations {
    line = line_for(operation, lots, unstarted) else continue
    minutes = plus(minutes, line.minutes)
    total = plus(total, line.cost)
    lines.push(line)
  }

  Price { blanks, blanks_cost, lines, minutes, total }
}

// Returns none if no run of the operation is charged or saved.
fn line_for(operation: Operation, lots: [Lot], unstarted: Count) -> Line? {
  claim if succeeds {
    if result is some(line) {
      is_listed(operation, lots, unstarted) and is_line_of(line, operation, lots, unstarted)
    } else {
      not is_listed(operation, lots, unstarted)
    }
  }

  rework_runs = lots.sum(lot => i128(lot.good) * lot.extra_runs_at(operation.number))
  var replacements = 0, planned_runs = 0, saved_runs = 0
  match operation.route {
    :both => replacements = parts_in(lots, lot => lot.is_remade_at(operation.number))
    :added => planned_runs = unstarted + lots.sum(lot => lot.good)
    :dropped => saved_runs = unstarted + parts_in(lots, lot => lot.skips(operation.number))
  }

  charged = Int.of(rework_runs + replacements + planned_runs) else fail TooLarge {}
  if charged == 0 and saved_runs == 0 { return none }

  var minutes = times<Minutes>(operation.part_minutes, charged - saved_runs)
  var cost = times<Euros>(operation.part_cost, charged - saved_runs)
  if charged > 0 {
    minutes = plus<Minutes>(minutes, operation.setup_minutes)
    cost = plus<Euros>(cost, operation.setup_cost)
  }

  Line {
    operation: operation.number,
    name: operation.name,
    reworked: parts_in(lots, lot => lot.extra_runs_at(operation.number) > 0),
    rework_runs: Int(rework_runs),
    replacements,
    planned_runs,
    saved_runs,
    minutes,
    cost,
  }
}

fn parts_in(lots: [Lot], is_counted: fn(Lot) -> Bool) -> Int {
  lots.sum(lot => if is_counted(lot) { lot.good } else { 0 })
}

fn Lot.extra_runs_at(self, operation: OperationNumber) -> RunCount {
  if @verdict is :rework(rework) { routing.runs_at(rework.extra_runs, operation) } else { 0 }
}

// A replacement is charged only as far as the scrapped part had got. The order pays for the rest.
fn Lot.is_remade_at(self, operation: OperationNumber) -> Bool {
  @verdict is :scrap(_) and operation <= @after
}

// A scrapped part's replacement skips a dropped operation in its place.
fn Lot.skips(self, dropped: OperationNumber) -> Bool {
  @after < dropped and not @keeps.has(dropped)
}

fn plus<D: Decimal>(a: D, b: D) -> D { a.checked_add(b) else fail TooLarge {} }

fn times<D: Decimal>(amount: D, count: Int) -> D {
  D.units(amount.units.checked_mul(count) else fail TooLarge {})
}
