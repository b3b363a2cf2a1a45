import ./samples { drill, grind, inspect, saw, turn }

fn scrapped(after: OperationNumber, good: Count) -> Lot {
  Lot { after, good, verdict: :scrap(sorting.Scrap { faults: [], is_worth_measuring: false }) }
}

fn reworked(
  after: OperationNumber,
  good: Count,
  operation: OperationNumber,
  runs: RunCount = 1,
) -> Lot {
  extra_runs: List<routing.ExtraRuns> = [routing.ExtraRuns { operation, runs }]
  Lot {
    after,
    good,
    verdict: :rework(sorting.Rework { recuts: [], operations: [operation], extra_runs }),
  }
}

fn price_of(lots: [Lot]) -> Price { price(lots, samples.operations(), 7) }

test "usable parts and empty lots cost nothing, not even a setup" {
  lots = [
    Lot { after: grind, good: 9, verdict: :usable },
    scrapped(inspect, 0),
    reworked(grind, 0, grind),
  ]
  expect price_of(lots) == Price { blanks: 0, blanks_cost: 0, lines: [], minutes: 0, total: 0 }
}

test "a replacement costs a blank, and the operations that the scrapped part had been through" {
  priced = price_of([scrapped(turn, 10)])
  expect priced.lines.map(line => (line.operation, line.cost)) == [(saw, 25), (turn, 180)]
  expect priced.total == 70 + 25 + 180
  expect priced.minutes == 30 + 125
}

test "rework and replacements share one setup" {
  priced = price_of([reworked(turn, 3, turn), reworked(drill, 4, turn), scrapped(turn, 1)])
  expect priced.lines[1] == Line {
    operation: turn,
    name: "Turn",
    reworked: 7,
    rework_runs: 7,
    replacements: 1,
    minutes: 109,
    cost: 156,
  }
}

test "every run is charged for every part, and the setup once" {
  priced = price_of([reworked(turn, 3, turn, runs: 4), reworked(drill, 4, turn), scrapped(turn, 1)])
  line = priced.lines[1]
  expect (line.reworked, line.rework_runs, line.replacements) == (7, 16, 1)
  expect line.cost == 60 + 17 * 12 and line.minutes == 45 + 17 * 8
}

test "a total that can't be held is refused" {
  expect price_of([scrapped(saw, Int.max_value())]) fails TooLarge {}
  expect price_of([scrapped(saw, Int.max_value() / 700)]) fails TooLarge {}
  expect price_of([reworked(turn, 1 << 62, turn, runs: 4)]) fails TooLarge {}
}
