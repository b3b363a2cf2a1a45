// Which extra runs a rework gets. Unless a test says otherwise, there's one group of 20 good parts.

import ./drawing { Cut, Dimension, Length }
import ./job { Group, Job }
import ./pricing { TooLarge }
import ./revision { Replacements, Tally, quote }
import ./samples { forging, size }
import ./summaries { outcomes, summary }

test "turning isn't charged when another dimension's second grinding does its work too" {
  var job = samples.shaft()
  job.groups = [Group { after: samples.turn, good: 30 }]
  job.dimensions[0].revised = size(39.7, 0, -0.016)
  expect outcomes(job) == "rework, 1 of 20"

  job.dimensions.push(Dimension {
    name: "length",
    kind: :outer,
    before: size(100, 0, -0.02),
    revised: size(99.6, 0, -0.02),
    blank: 100.3,
    cuts: [Cut { operation: samples.grind, max_removal: 0.5 }],
  })

  expect outcomes(job) == "rework, 1 of 50"
  expect quote(job).price.total == 50 + 30 * 9
}

// A diameter that was 42, and is finished by its cuts with no stock for grinding.
fn collar(nominal: Length, cuts: [Cut], blank: Length = 45) -> Dimension {
  before = size(42, 0, -0.1)
  Dimension { name: "collar", kind: :outer, before, revised: size(nominal, 0, -0.1), blank, cuts }
}

test "soft parts are turned as often as it takes, and hardened ones are scrap" {
  expect summary(forging(34)) == "rework, 2 of 20: EUR 540.00, 365.00 minutes"
  expect summary(forging(34, samples.harden))
    == "scrap, journal hardened: EUR 1790.00, 335.00 minutes"
}

test "parts that can be reworked are, even where new ones would be cheaper" {
  var job = samples.with_journal(20, samples.turn)
  job.dimensions[0].cuts[0].max_removal = 4.7
  expect summary(job) == "rework, 5 of 20: EUR 1260.00, 845.00 minutes"

  job.dimensions[0].revised.nominal = 41
  expect summary(job) == "scrap, journal too_little_metal: EUR 480.00, 255.00 minutes"
}

test "a soft cut with no limit is trusted to take off any amount" {
  var job = samples.including(35, "Ream", :soft, samples.batch(35))
  job.dimensions[1].cuts = [Cut { operation: samples.drill, leaves: 0.2 }, Cut { operation: 35 }]
  job.dimensions[1].revised.nominal = 20
  expect summary(job) == "rework, 1 of 35: EUR 160.00, 125.00 minutes"

  job.dimensions[1].cuts[1].max_removal = 0.3
  expect summary(job) == "rework, 1 of 30, 1 of 35: EUR 270.00, 205.00 minutes"
}

test "there's a second extra run only where one of each cut isn't enough" {
  expect summary(forging(34.3)) == "rework, 1 of 20, 1 of 50: EUR 530.00, 355.00 minutes"
  expect summary(forging(each(34.2999, 29.8))) == "rework, 2 of 20: EUR 540.00, 365.00 minutes"
  expect summary(forging(29.7999)) == "rework, 3 of 20: EUR 780.00, 525.00 minutes"
}

test "an operation runs as often as its neediest dimension requires" {
  var job = forging(34)
  job.dimensions.push(collar(30, [Cut { operation: samples.turn, max_removal: 5 }]))
  job.groups[0].rejects = 3
  expect summary(job) == "rework, 3 of 20: EUR 780.00, 525.00 minutes"
  expect quote(job).parts == Tally { usable: 0, rework: 20, scrap: 3 }
  expect quote(job).replacements == Replacements { charged: 0, free: 3 }
}

fn with_fine_turn(nominal: Length) -> Job {
  var job = forging(nominal)
  job.operations.insert(2, routing.Operation {
    number: 25,
    name: "Fine turn",
    kind: :soft,
    part_cost: 5,
    part_minutes: 4,
  })

  job.dimensions[0].cuts[0].leaves = 0.8
  job.dimensions[0].cuts.insert(1, Cut { operation: 25, leaves: 0.3, max_removal: 0.5 })
  job
}

test "a finer cut that the parts have had follows the extra runs once" {
  expect summary(with_fine_turn(30)) == "rework, 2 of 20, 1 of 25: EUR 640.00, 445.00 minutes"
}

test "the largest soft cut is repeated, the earliest on a tie, whether it's behind or ahead" {
  var job = with_fine_turn(24)
  job.dimensions[0].cuts[1].max_removal = 5
  expect summary(job).starts_with("rework, 3 of 20, 1 of 25:")

  job.dimensions[0].cuts[1].max_removal = 5.5
  expect summary(job).starts_with("rework, 3 of 25:")

  job.groups[0].after = samples.turn
  expect summary(job).starts_with("rework, 1 of 20, 1 of 25, 1 of 50:")

  job.dimensions[0].revised.nominal = 23.7999
  expect summary(job).starts_with("rework, 3 of 25:")
  expect summary(forging(24.5, samples.saw)).starts_with("rework, 3 of 20:")
}

test "a hard cut never gets a second extra run, even on soft parts" {
  var job = forging()
  job.dimensions.push(collar(36, [Cut { operation: samples.grind, max_removal: 3 }], blank: 42))
  expect summary(job).starts_with("rework, 1 of 50:")

  // A soft cut that can remove nothing is no help.
  job.dimensions[3].revised.nominal = 35.9999
  expect summary(job).starts_with("scrap, collar too_much_metal:")
  job.dimensions[3].cuts.insert(0, Cut { operation: samples.turn, max_removal: 0 })
  expect summary(job).starts_with("measure, collar too_much_metal:")
}

test "a run isn't charged when another dimension's runs do its work" {
  // The journal alone would take three runs of turning.
  var job = forging(29.7999)
  job.dimensions.push(collar(41.4, [Cut { operation: samples.grind, max_removal: 0.5 }], blank: 42))
  expect summary(job) == "rework, 2 of 20, 1 of 50: EUR 770.00, 515.00 minutes"

  // Here it would be ground twice.
  job = forging(34.3)
  job.dimensions.push(collar(32, [Cut { operation: samples.turn, max_removal: 5 }]))
  expect summary(job) == "rework, 2 of 20: EUR 540.00, 365.00 minutes"

  // Here it would take two runs of turning, and one of fine turning.
  job = with_fine_turn(33.8)
  job.dimensions.push(collar(33, [Cut { operation: 25, max_removal: 5 }]))
  expect summary(job).starts_with("rework, 1 of 20, 2 of 25:")
}

test "a finishing step is repeated once, and only if the runs undo it" {
  var job = forging(29.7999)
  job.operations[2].kind = :finish
  job.dimensions.truncate(1)
  expect summary(job) == "rework, 3 of 20, 1 of 30: EUR 890.00, 605.00 minutes"

  job.groups[0].after = samples.turn
  expect summary(job).starts_with("rework, 3 of 20:")
}

test "soft parts that another dimension scraps aren't said to have too much metal" {
  var job = forging(34)
  job.dimensions[2].revised.nominal = 26
  expect summary(job) == "scrap, pitch misplaced: EUR 1650.00, 335.00 minutes"
}

test "billions of runs are counted exactly, or refused if they cost too much to add up" {
  var job = forging()
  var long = collar(1, [Cut { operation: samples.turn, max_removal: 0.0001 }], blank: 1_000_000)
  long.before.nominal = 1_000_000
  job.dimensions[0] = Dimension {
    ..collar(41, [Cut { operation: samples.turn, max_removal: 1_000_000 }]),
    name: "journal",
  }

  job.dimensions.push(long)
  expect summary(job).starts_with("rework, 9999990000 of 20: EUR 2399997600060.00,")

  job.groups[0].good = 1_000_000_000
  expect quote(job) fails TooLarge {}
}
