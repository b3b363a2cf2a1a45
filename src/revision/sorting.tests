import ./samples { bore, drill, grind, harden, inspect, journal, past, pitch, range, size, turn }

// Says what becomes of a group, as in "rework [20, 30]".
fn outcome(dimensions: [Dimension], after: OperationNumber, sizes: [(Text, Range)] = []) -> Text {
  measured = Map.of_pairs(sizes)
  added_holes = drawing.added_holes(dimensions)
  stage = Stage { progress: past(after), measured, added_holes }
  match decide(dimensions, samples.operations(), stage).verdict {
    :usable => "usable"
    :rework(rework) => "rework {rework.operations}"
    :scrap(scrap) => {
      names = scrap.faults.map(fault => fault.misfit.dimension).join(", ")
      if scrap.is_worth_measuring { "measure {names}" } else { "scrap {names}" }
    }
  }
}

test "the worst dimension decides" {
  dimensions = [journal(size(39.6, 0, -0.016)), bore(size(12, 0.1, 0))]
  expect outcome(dimensions, samples.saw) == "usable"
  expect outcome(dimensions, turn) == "rework [20]"
  expect outcome(dimensions, drill) == "rework [20, 30]"
  expect outcome(dimensions, harden) == "scrap bore"
}

test "a position can move until it's cut" {
  expect outcome([pitch(size(30, 0.1, -0.1))], turn) == "usable"
  expect outcome([pitch(size(30, 0.1, -0.1))], drill) == "scrap pitch"
}

test "two dimensions share one run of an operation" {
  first = journal(size(39, 0, -0.016))
  expect outcome([first, Dimension { ..first, name: "neck" }], turn) == "rework [20]"
}

test "a finishing step is repeated only if it was done, and comes after the recut" {
  dimensions = [journal(size(39.9, 0, -0.016))]
  expect outcome(dimensions, grind) == "rework [50]"
  expect outcome(dimensions, inspect) == "rework [50, 60]"

  var operations = samples.operations()
  operations[2].kind = :finish
  stage = Stage { progress: past(grind), measured: Map(), added_holes: Set() }
  expect decide(dimensions, operations, stage).verdict is :rework(Rework { operations: [50], .. })
}

test "measuring can save parts when the tolerances overlap" {
  tighter = journal(size(40, -0.004, -0.011))
  expect outcome([tighter], grind) == "measure journal"
  expect outcome([tighter], grind, [("journal", range(39.989, 39.996))]) == "usable"
  expect outcome([tighter], grind, [("journal", range(39.989, 40))]) == "rework [50]"
  expect outcome([tighter], grind, [("journal", range(39.984, 39.9889))]) == "scrap journal"
  expect outcome([bore(size(10, 0.05, 0))], inspect) == "measure bore"
  expect outcome([bore(size(10, 0.2, 0.1))], inspect) == "measure bore"
  expect outcome([pitch(size(25, 0.05, -0.05))], inspect) == "measure pitch"
}

test "measuring is no use if another dimension scraps every part" {
  dimensions = [journal(size(40, 0, -0.011)), pitch(size(30, 0.1, -0.1))]
  expect outcome(dimensions, grind) == "scrap journal, pitch"
}

test "a hole that's added or dropped has a size of 0 on the other drawing" {
  added = Dimension { ..bore(size(6, 0.1, 0)), before: size(0, 0, 0) }
  dropped = bore(size(0, 0, 0))
  expect outcome([added, Dimension { ..dropped, name: "vent" }], turn) == "usable"
  expect outcome([added], drill) == "rework [30]"
  expect outcome([each(added, dropped)], harden) == "scrap bore"
  expect outcome([dropped], drill) == "scrap bore"
}

test "an added hole's position takes all of its own cuts, whatever its old size" {
  var offset = samples.oil_offset()
  offset.before = each(size(0, 0, 0), size(7, 0.1, 0), offset.revised)
  offset.cuts = [Cut { operation: turn }, Cut { operation: grind }]
  dimensions = [offset, Dimension { ..samples.oil_hole(), cuts: [Cut { operation: grind }] }]
  expect outcome(dimensions, samples.saw) == "usable"
  expect outcome(dimensions, drill) == "rework [20]"
  expect outcome(dimensions, harden) == "scrap oil offset"

  offset.cuts = [Cut { operation: grind }]
  expect outcome([offset, dimensions[1]], inspect) == "rework [50, 60]"
}

test "a position that doesn't name its added hole is taken to have been cut" {
  unnamed = Dimension { ..samples.oil_offset(), hole: none }
  expect outcome([samples.oil_hole(), unnamed], drill) == "scrap oil offset"
}
