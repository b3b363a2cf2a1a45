import ./samples { bore, drill, grind, harden, inspect, journal, pitch, range, size, turn }
import ./summaries { decided, free, summary }

test "the worst dimension decides" {
  dimensions = [journal(size(39.6, 0, -0.016)), bore(size(12, 0.1, 0))]
  expect decided(dimensions, samples.saw) == "usable"
  expect decided(dimensions, turn) == "rework, 1 of 20"
  expect decided(dimensions, drill) == "rework, 1 of 20, 1 of 30"
  expect decided(dimensions, harden) == "scrap, bore hardened"
}

test "a position can move until it's cut" {
  expect decided([pitch(size(30, 0.1, -0.1))], turn) == "usable"
  expect decided([pitch(size(30, 0.1, -0.1))], drill) == "scrap, pitch misplaced"
}

test "a position below zero is given by its deviations" {
  var job = samples.batch(turn)
  job.dimensions[2].revised = size(0, -24.9, -25.1)
  expect summary(job) == free
}

test "two dimensions share one run of an operation" {
  first = journal(size(39, 0, -0.016))
  expect decided([first, Dimension { ..first, name: "neck" }], turn) == "rework, 1 of 20"
}

test "a finishing step is repeated only if it was done, and comes after the recut" {
  dimensions = [journal(size(39.9, 0, -0.016))]
  expect decided(dimensions, grind) == "rework, 1 of 50"
  expect decided(dimensions, inspect) == "rework, 1 of 50, 1 of 60"

  var operations = samples.operations
  operations[2].kind = :finish
  expect decided(dimensions, grind, [], operations) == "rework, 1 of 50"
}

test "measuring can save parts when the tolerances overlap" {
  tighter = journal(size(40, -0.004, -0.011))
  expect decided([tighter], grind) == "measure, journal too_little_metal"
  expect decided([tighter], grind, [("journal", range(39.989, 39.996))]) == "usable"
  expect decided([tighter], grind, [("journal", range(39.989, 40))]) == "rework, 1 of 50"
  expect decided([tighter], grind, [("journal", range(39.984, 39.9889))])
    == "scrap, journal too_little_metal"
  expect decided([bore(size(10, 0.05, 0))], inspect) == "measure, bore too_little_metal"
  expect decided([bore(size(10, 0.2, 0.1))], inspect) == "measure, bore hardened"
  expect decided([pitch(size(25, 0.05, -0.05))], inspect) == "measure, pitch misplaced"
}

test "measuring is no use if another dimension scraps every part" {
  dimensions = [journal(size(40, 0, -0.011)), pitch(size(30, 0.1, -0.1))]
  expect decided(dimensions, grind) == "scrap, journal too_little_metal, pitch misplaced"
}
