import ./drawing { Cut, Dimension, Length }
import ./samples { forging, size, with_oil_hole }
import ./summaries { free, outcome, outcomes, summary }

// The bore opens from 10 to 12 mm, which is too late for the hardened parts.
fn wider_bore() -> Job {
  var job = samples.shaft()
  job.dimensions[1].revised = size(12, 0.1, 0)
  job
}

test "a wider bore, worked out by hand" {
  quoted = quote(wider_bore())
  expect quoted.groups.map(group => group.parts) == [
    Tally { usable: 30, rework: 0, scrap: 0 },
    Tally { usable: 0, rework: 20, scrap: 1 },
    Tally { usable: 0, rework: 0, scrap: 10 },
    Tally { usable: 0, rework: 0, scrap: 7 },
  ]
  expect quoted.parts == Tally { usable: 30, rework: 20, scrap: 18 }
  expect quoted.replacements == Replacements { charged: 15, free: 3 }
  expect quoted.price.lines.map(line => line.cost) == [32.5, 240, 170, 125, 95, 10]
  expect quoted.price.total == 777.50  // with 15 blanks at 7.00
  expect quoted.price.lines.map(line => line.minutes) == [40, 165, 125, 0, 60, 7.5]
  expect quoted.price.minutes == 397.5
  expect quoted.needs_other_blank.is_empty()
}

test "an unchanged drawing costs nothing, though the rejects are still replaced" {
  quoted = quote(samples.shaft())
  expect quoted.parts == Tally { usable: 65, rework: 0, scrap: 3 }
  expect quoted.replacements == Replacements { charged: 0, free: 3 }
  expect quoted.price.total == 0 and quoted.price.minutes == 0
}

test "a group of nothing but rejects doesn't even cost a setup" {
  var job = wider_bore()
  job.groups = [Group { after: each(samples.drill, samples.inspect), good: 0, rejects: 4 }]
  expect quote(job).price.total == 0
  expect quote(job).parts == Tally { usable: 0, rework: 0, scrap: 4 }
}

test "the quote says when the bar is too thin for the new drawing" {
  var job = samples.shaft()
  job.dimensions[0].revised = size(45, 0, -0.016)
  expect quote(job).needs_other_blank == ["journal"]
  expect quote(job).replacements.charged == 65

  job.dimensions[0].revised = size(44.916, 0, -0.016)
  expect quote(job).needs_other_blank.is_empty()
}

test "a job with a mistake, or too many parts to count, gets no quote" {
  var job = samples.shaft()
  job.groups[0].rejects = Int.max_value()
  expect quote(job) fails TooLarge {}

  job.groups[0].after = 15
  expect quote(job) fails Invalid { mistake: :unknown_operation, .. }
}

test "unstarted parts aren't sorted, and cost nothing on an unchanged route" {
  quoted = quote(Job { ..wider_bore(), unstarted: 10 })
  expect quoted == Quote { ..quote(wider_bore()), unstarted: 10 }
  expect quote(Job { ..samples.with_keyway(), unstarted: Int.max_value() }) fails TooLarge {}
}

test "dropping a ground bore costs nothing for parts that haven't been drilled" {
  var job = samples.shaft()
  job.dimensions[1].revised = size(0, 0, 0)
  job.dimensions[1].cuts = samples.drilled_and_ground
  expect quote(job).parts == Tally { usable: 30, rework: 0, scrap: 38 }
  expect quote(job).needs_other_blank.is_empty()

  // The smallest hole still has to be cut.
  job.dimensions[1].revised = size(0.0001, 0, -0.0001)
  expect quote(job).parts.usable == 0 and quote(job).needs_other_blank == ["bore"]
}

// The old drawing had no bore, and the new one has a 6 H7.
fn added_bore(cuts: [Cut]) -> Job {
  var job = samples.shaft()
  job.dimensions[1].before = size(0, 0, 0)
  job.dimensions[1].revised = size(6, 0.012, 0)
  job.dimensions[1].cuts = cuts
  job
}

test "an added hole can be drilled and then ground" {
  quoted = quote(added_bore(samples.drilled_and_ground))
  expect quoted.parts == Tally { usable: 30, rework: 20, scrap: 18 }
  expect outcome(quoted.groups[1].verdict) == "rework, 1 of 30"
  expect quoted.price.total == 777.50 and quoted.needs_other_blank.is_empty()
}

test "an added hole's last cut doesn't stand in for its first, even with no limit" {
  var job = added_bore([Cut { operation: samples.turn }, Cut { operation: samples.drill }])
  job.groups[0].after = samples.turn
  quoted = quote(job)
  expect outcome(quoted.groups[0].verdict) == "rework, 1 of 20"
  expect outcome(quoted.groups[1].verdict) == "rework, 1 of 20, 1 of 30"
}

test "the customer isn't charged for an added hole that its own cuts can't make" {
  job = added_bore([Cut { operation: samples.drill, max_removal: 2 }])
  expect quote(job) fails Invalid { mistake: :too_much_stock, .. }
}

test "turning isn't charged when another dimension's second grinding does its work too" {
  var job = samples.shaft()
  job.groups = [Group { after: samples.turn, good: 30 }]
  job.dimensions[0].revised = size(39.7, 0, -0.016)
  expect outcomes(job) == "rework, 1 of 20"

  job.dimensions.push(Dimension {
    name: "length",
    kind: :outer,
    before: size(100, 0, -0.02),
    revised: size(99.6, 0, -0.02),
    blank: 100.3,
    cuts: [Cut { operation: samples.grind, max_removal: 0.5 }],
  })

  expect outcomes(job) == "rework, 1 of 50"
  expect quote(job).price.total == 50 + 30 * 9
}

test "an added hole's position is cut with the hole" {
  expect summary(with_oil_hole(forging(after: samples.drill)))
    == "rework, 1 of 30: EUR 110.00, 80.00 minutes"
  expect summary(with_oil_hole(forging(after: samples.turn))) == free
  expect summary(with_oil_hole(forging(after: samples.harden)))
    == "scrap, oil hole hardened, oil offset hardened: EUR 1790.00, 335.00 minutes"
}

test "the position of a hole that's really there can't be moved" {
  var job = forging()
  job.dimensions[2].hole = "bore"
  job.dimensions[2].revised = size(26, 0.1, -0.1)
  expect summary(job) == "scrap, pitch misplaced: EUR 1650.00, 335.00 minutes"

  // An old position of 0 is then on the centre line.
  job.dimensions[2].before = size(0, 0, 0)
  expect summary(job) == "scrap, pitch misplaced: EUR 1650.00, 335.00 minutes"
}

// A diameter that was 42, and is finished by its cuts with no stock for grinding.
fn collar(nominal: Length, cuts: [Cut], blank: Length = 45) -> Dimension {
  before = size(42, 0, -0.1)
  Dimension { name: "collar", kind: :outer, before, revised: size(nominal, 0, -0.1), blank, cuts }
}

test "soft parts are turned as often as it takes, and hardened ones are scrap" {
  expect summary(forging(34)) == "rework, 2 of 20: EUR 540.00, 365.00 minutes"
  expect summary(forging(34, samples.harden))
    == "scrap, journal hardened: EUR 1790.00, 335.00 minutes"
}

test "there's a second extra run only where one of each cut isn't enough" {
  expect summary(forging(34.3)) == "rework, 1 of 20, 1 of 50: EUR 530.00, 355.00 minutes"
  expect summary(forging(each(34.2999, 29.8))) == "rework, 2 of 20: EUR 540.00, 365.00 minutes"
  expect summary(forging(29.7999)) == "rework, 3 of 20: EUR 780.00, 525.00 minutes"
}

test "an operation runs as often as its neediest dimension requires" {
  var job = forging(34)
  job.dimensions.push(collar(30, [Cut { operation: samples.turn, max_removal: 5 }]))
  job.groups[0].rejects = 3
  expect summary(job) == "rework, 3 of 20: EUR 780.00, 525.00 minutes"
  expect quote(job).parts == Tally { usable: 0, rework: 20, scrap: 3 }
  expect quote(job).replacements == Replacements { charged: 0, free: 3 }
}

fn with_fine_turn(nominal: Length) -> Job {
  var job = forging(nominal)
  job.operations.insert(2, routing.Operation {
    number: 25,
    name: "Fine turn",
    kind: :soft,
    part_cost: 5,
    part_minutes: 4,
  })

  job.dimensions[0].cuts[0].leaves = 0.8
  job.dimensions[0].cuts.insert(1, Cut { operation: 25, leaves: 0.3, max_removal: 0.5 })
  job
}

test "a finer cut that the parts have had follows the extra runs once" {
  expect summary(with_fine_turn(30)) == "rework, 2 of 20, 1 of 25: EUR 640.00, 445.00 minutes"
}

test "the largest soft cut is repeated, the earliest on a tie, whether it's behind or ahead" {
  var job = with_fine_turn(24)
  job.dimensions[0].cuts[1].max_removal = 5
  expect summary(job).starts_with("rework, 3 of 20, 1 of 25:")

  job.dimensions[0].cuts[1].max_removal = 5.5
  expect summary(job).starts_with("rework, 3 of 25:")

  job.groups[0].after = samples.turn
  expect summary(job).starts_with("rework, 1 of 20, 1 of 25, 1 of 50:")

  job.dimensions[0].revised.nominal = 23.7999
  expect summary(job).starts_with("rework, 3 of 25:")
  expect summary(forging(24.5, samples.saw)).starts_with("rework, 3 of 20:")
}

test "a hard cut never gets a second extra run, even on soft parts" {
  var job = forging()
  job.dimensions.push(collar(36, [Cut { operation: samples.grind, max_removal: 3 }], blank: 42))
  expect summary(job).starts_with("rework, 1 of 50:")

  // A soft cut that can remove nothing is no help.
  job.dimensions[3].revised.nominal = 35.9999
  expect summary(job).starts_with("scrap, collar too_much_metal:")
  job.dimensions[3].cuts.insert(0, Cut { operation: samples.turn, max_removal: 0 })
  expect summary(job).starts_with("measure, collar too_much_metal:")
}

test "a run isn't charged when another dimension's runs do its work" {
  // The journal alone would take three runs of turning.
  var job = forging(29.7999)
  job.dimensions.push(collar(41.4, [Cut { operation: samples.grind, max_removal: 0.5 }], blank: 42))
  expect summary(job) == "rework, 2 of 20, 1 of 50: EUR 770.00, 515.00 minutes"

  // Here it would be ground twice.
  job = forging(34.3)
  job.dimensions.push(collar(32, [Cut { operation: samples.turn, max_removal: 5 }]))
  expect summary(job) == "rework, 2 of 20: EUR 540.00, 365.00 minutes"

  // Here it would take two runs of turning, and one of fine turning.
  job = with_fine_turn(33.8)
  job.dimensions.push(collar(33, [Cut { operation: 25, max_removal: 5 }]))
  expect summary(job).starts_with("rework, 1 of 20, 2 of 25:")
}

test "a finishing step is repeated once, and only if the runs undo it" {
  var job = forging(29.7999)
  job.operations[2].kind = :finish
  job.dimensions.truncate(1)
  expect summary(job) == "rework, 3 of 20, 1 of 30: EUR 890.00, 605.00 minutes"

  job.groups[0].after = samples.turn
  expect summary(job).starts_with("rework, 3 of 20:")
}

test "soft parts that another dimension scraps aren't said to have too much metal" {
  var job = forging(34)
  job.dimensions[2].revised.nominal = 26
  expect summary(job) == "scrap, pitch misplaced: EUR 1650.00, 335.00 minutes"
}

test "billions of runs are counted exactly, or refused if they cost too much to add up" {
  var job = forging()
  var long = collar(1, [Cut { operation: samples.turn, max_removal: 0.0001 }], blank: 1_000_000)
  long.before.nominal = 1_000_000
  job.dimensions[0] = Dimension {
    ..collar(41, [Cut { operation: samples.turn, max_removal: 1_000_000 }]),
    name: "journal",
  }

  job.dimensions.push(long)
  expect summary(job).starts_with("rework, 9999990000 of 20: EUR 2399997600060.00,")

  job.groups[0].good = 1_000_000_000
  expect quote(job) fails TooLarge {}
}
