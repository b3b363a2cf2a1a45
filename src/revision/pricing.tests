import ./samples { drill, grind, inspect, saw, turn }

fn scrapped(after: OperationNumber, good: Count) -> Lot {
  Lot { after, good, verdict: :scrap(sorting.Scrap { faults: [], is_worth_measuring: false }) }
}

fn reworked(
  after: OperationNumber,
  good: Count,
  operation: OperationNumber,
  runs: RunCount = 1,
) -> Lot {
  extra_runs: List<routing.ExtraRuns> = [routing.ExtraRuns { operation, runs }]
  Lot {
    after,
    good,
    verdict: :rework(sorting.Rework { recuts: [], operations: [operation], extra_runs }),
  }
}

fn price_of(lots: [Lot]) -> Price { price(lots, 0, samples.operations, 7) }

test "usable parts and empty lots cost nothing, not even a setup" {
  lots = [
    Lot { after: grind, good: 9, verdict: :usable },
    scrapped(inspect, 0),
    reworked(grind, 0, grind),
  ]
  expect price_of(lots) == Price { blanks: 0, blanks_cost: 0, lines: [], minutes: 0, total: 0 }
}

test "a replacement costs a blank, and the operations that the scrapped part had been through" {
  priced = price_of([scrapped(turn, 10)])
  expect priced.lines.map(line => (line.operation, line.cost)) == [(saw, 25), (turn, 180)]
  expect priced.total == 70 + 25 + 180
  expect priced.minutes == 30 + 125
}

test "rework and replacements share one setup" {
  priced = price_of([reworked(turn, 3, turn), reworked(drill, 4, turn), scrapped(turn, 1)])
  expect priced.lines[1] == Line {
    operation: turn,
    name: "Turn",
    reworked: 7,
    rework_runs: 7,
    replacements: 1,
    minutes: 109,
    cost: 156,
  }
}

test "every run is charged for every part, and the setup once" {
  priced = price_of([reworked(turn, 3, turn, runs: 4), reworked(drill, 4, turn), scrapped(turn, 1)])
  line = priced.lines[1]
  expect (line.reworked, line.rework_runs, line.replacements) == (7, 16, 1)
  expect line.cost == 60 + 17 * 12 and line.minutes == 45 + 17 * 8
}

test "a total that can't be held is refused" {
  expect price_of([scrapped(saw, Int.max_value())]) fails TooLarge {}
  expect price_of([scrapped(saw, Int.max_value() / 700)]) fails TooLarge {}
  expect price_of([reworked(turn, 1 << 62, turn, runs: 4)]) fails TooLarge {}
}

fn usable(after: OperationNumber, good: Count) -> Lot { Lot { after, good, verdict: :usable } }

test "every part gets one planned run of an added operation, and no replacement a second" {
  lots = [usable(turn, 1), reworked(drill, 2, samples.mill, runs: 3), scrapped(inspect, 4)]
  line = price(lots, 8, samples.with_keyway().operations, 7).lines[2]
  expect (line.rework_runs, line.replacements, line.planned_runs, line.saved_runs) == (6, 0, 15, 0)
  expect line.cost == 40 + 21 * 6 and line.minutes == 25 + 21 * 5
}

test "parts that haven't reached a dropped operation save a run, but not its setup" {
  lots = [usable(turn, 1), scrapped(drill, 2), usable(grind, 4), scrapped(inspect, 8)]
  line = price(lots, 16, samples.dropping(grind).operations, 7).lines[4]
  expect (line.rework_runs, line.replacements, line.planned_runs, line.saved_runs) == (0, 0, 0, 19)
  expect line.cost == -19 * 9 and line.minutes == -19 * 6
}

test "a charged run needs its setup, even if as many runs are saved" {
  priced = price([reworked(inspect, 5, grind)], 5, samples.dropping(grind).operations, 7)
  expect priced.total == 50 and priced.minutes == 30
}

test "planned or saved runs that cost too much to add up are refused" {
  job = each(samples.with_keyway(), samples.dropping(grind))
  expect price([], Int.max_value(), job.operations, 7) fails TooLarge {}
}
