import ./samples { bore, drill, grind, harden, inspect, journal, past, pitch, saw, size, turn }

// Says how one dimension fits after an operation. A recut lists its cuts, as in "recut [20]".
fn fit_after(dimension: Dimension, after: routing.OperationNumber) -> Text {
  stage = past(after)
  current = dimension.size_after(stage) else panic("the tests only judge what has a size")
  match judge(dimension, current, stage.one_run_each, stage) {
    :fits => "fits"
    :recut(cuts) => "recut {cuts.map(cut => cut.operation)}"
    :scrap(reason) => "{reason.name}"
  }
}

fn h6(nominal: drawing.Length) -> Dimension { journal(size(nominal, 0, -0.016)) }

test "the same tolerance or a wider one fits at every stage" {
  after = each(saw, turn, drill, harden, grind, inspect)
  expect fit_after(h6(40), after) == "fits"
  expect fit_after(journal(size(40, 0.1, -0.1)), after) == "fits"
}

test "grinding that's still ahead absorbs a small change, up to its limits" {
  expect fit_after(h6(each(39.8, 40.2)), each(turn, harden)) == "fits"
  expect fit_after(h6(40.2001), turn) == "too_little_metal"
  expect fit_after(h6(39.7999), turn) == "recut [20]"
}

test "a ground shaft can shrink, but can't grow" {
  expect fit_after(h6(each(39.9999, 39.5)), grind) == "recut [50]"
  expect fit_after(h6(40.0001), grind) == "too_little_metal"
}

test "a tighter tolerance is judged by the worst part" {
  expect fit_after(journal(size(40, -0.005, -0.016)), grind) == "recut [50]"
  expect fit_after(journal(size(40, 0, -0.011)), grind) == "too_little_metal"
}

test "hardening rules out turning, and leaves what one more grinding can take" {
  expect fit_after(h6(30), drill) == "recut [20]"
  expect fit_after(h6(39.3), harden) == "recut [50]"
  expect fit_after(h6(39.2999), harden) == "hardened"
  expect fit_after(h6(39.4999), grind) == "hardened"
}

test "a drilled bore can grow until it's hardened, and can never shrink" {
  expect fit_after(bore(size(12, 0.1, 0)), drill) == "recut [30]"
  expect fit_after(bore(size(12, 0.1, 0)), each(harden, inspect)) == "hardened"
  expect fit_after(bore(size(8, 0.1, 0)), turn) == "fits"
  expect fit_after(bore(size(8, 0.1, 0)), drill) == "too_little_metal"
}

test "a position that's been cut either fits or is scrap" {
  expect fit_after(pitch(size(25.1, 0.2, -0.2)), drill) == "fits"
  expect fit_after(pitch(size(each(24.9, 25.1), 0.1, -0.1)), drill) == "misplaced"
}

test "a blank that's too small is scrap before it's cut" {
  expect fit_after(h6(44.9), saw) == "fits"
  expect fit_after(h6(45), saw) == "too_little_metal"
}

test "a soft part goes back as far as it has to, and through every finer cut" {
  var dimension = h6(39)
  dimension.cuts[0].max_removal = 5
  unhardened = samples.operations.filter(operation => operation.kind != :harden)
  soft = Stage(unhardened, grind)
  ground = samples.range(39.984, 40)
  expect judge(dimension, ground, soft.one_run_each, soft) == :recut(dimension.cuts.reversed())

  dimension.revised = size(34.4, 0, -0.016)
  expect judge(dimension, ground, soft.one_run_each, soft) == :scrap(:too_much_metal)
}

test "going back is left out when it isn't enough, and a cut that's ahead can do it all" {
  var dimension = h6(39.4)
  dimension.blank = 40.5
  dimension.cuts[0].max_removal = 0.2
  expect fit_after(dimension, turn) == "recut [50]"

  dimension.revised = size(39.6, 0, -0.016)
  expect fit_after(dimension, turn) == "recut [20]"

  dimension.revised = size(39.2999, 0, -0.016)
  expect fit_after(dimension, turn) == "recut [20, 50]"
}

test "a cut takes off its limit in each of the runs that it's allowed" {
  var dimension = h6(29.8)
  dimension.cuts[0].max_removal = 5
  turned = dimension.size_after(past(turn))
  expect judge(
    dimension,
    turned,
    [ExtraRuns { operation: turn, runs: each(2, Int.max_value()) }],
    past(turn),
  ) == :recut([dimension.cuts[0]])

  dimension.revised.nominal = 29.7999
  expect judge(dimension, turned, [ExtraRuns { operation: turn, runs: 2 }], past(turn)) is :scrap(_)
}
