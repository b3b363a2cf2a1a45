import ./samples { bore, drill, grind, harden, journal, past, pitch, range, saw, size, turn }

expect size(40, 0.0065, -0.0065).limits() == range(39.9935, 40.0065)

test "a shaft goes from its blank, through its grinding stock, to the old drawing" {
  dimension = journal(size(39, 0, -0.016))
  expect dimension.size_after(past(saw)) == range(45, 45)
  expect dimension.size_after(past(each(turn, drill, harden))) == range(40.284, 40.3)
  expect dimension.size_after(past(grind)) == range(39.984, 40)
}

test "stock makes a bore smaller" {
  var dimension = bore(size(12, 0.1, 0))
  dimension.cuts = [Cut { operation: drill, leaves: 0.2 }, Cut { operation: grind }]
  expect dimension.size_after(past(turn)) == range(0, 0)
  expect dimension.size_after(past(drill)) == range(9.8, 9.9)
  expect dimension.size_after(past(grind)) == range(10, 10.1)
}

test "a position has no size until it's cut" {
  dimension = pitch(size(26, 0.1, -0.1))
  expect dimension.size_after(past(turn)) is none
  expect dimension.size_after(past(drill)) == range(24.9, 25.1)
}

test "no part has the size that an added cut leaves" {
  job = samples.with_keyway()
  flat = Dimension { ..journal(size(39, 0, 0)), cuts: [Cut { operation: samples.mill }] }
  expect flat.size_after(Stage(job.operations, drill)) == range(45, 45)
}
