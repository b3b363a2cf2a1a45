// Sizes that are measured while they still have a cut ahead. Unless a test says otherwise, there's
// one group of 20 good parts.

import ./drawing { Cut, Length }
import ./job { Group, Job }
import ./report
import ./revision { quote }
import ./samples { batch, drill, grind, harden, measuring, range, size, turn, with_journal }
import ./summaries { free, summary }

test "turned parts are saved if they're measured to have their grinding stock" {
  job = with_journal(40.21, turn)
  hinted = "measure, journal too_little_metal: EUR 480.00, 255.00 minutes"
  expect summary(job) == hinted
  expect summary(measuring(job, "journal", 40.294, 40.3)) == free
  expect summary(measuring(job, "journal", 40.2939, 40.3)) == hinted
  expect report.text(quote(measuring(job, "journal", 40.2939, 40.3)))
    .contains("journal is 40.2939 to 40.3")
}

test "a measured size is for its own group alone" {
  var job = with_journal(40.21, turn)
  job.groups = [
    Group { after: turn, good: 12, measured: Map.of_pairs([("journal", range(40.294, 40.3))]) },
    Group { after: turn, good: 8, measured: Map.of_pairs([("journal", range(40.284, 40.2939))]) },
  ]
  expect summary(job) == "usable; scrap, journal too_little_metal: EUR 234.00, 135.00 minutes"
  expect quote(job).parts == revision.Tally { usable: 12, rework: 0, scrap: 8 }
}

test "more stock than planned can save parts" {
  job = with_journal(40.25, harden)
  expect summary(job) == "scrap, journal too_little_metal: EUR 730.00, 335.00 minutes"
  expect summary(measuring(job, "journal", 40.35, 40.4)) == free
}

test "less stock than planned can scrap parts" {
  job = with_journal(40.05, drill)
  expect summary(job) == free
  expect summary(measuring(job, "journal", 40.12, 40.13))
    == "scrap, journal too_little_metal: EUR 590.00, 335.00 minutes"
}

test "extra runs go by the fullest part that was measured" {
  job = with_journal(39.9, harden)
  expect summary(measuring(job, "journal", 40.35, 40.4)) == free
  expect summary(measuring(job, "journal", 40.35, 40.4001))
    == "rework, 1 of 50: EUR 230.00, 150.00 minutes"
}

// Grinding is dropped, and the parts have been hardened.
fn unground(nominal: Length) -> Job {
  var job = samples.dropping(grind, with_journal(nominal, harden))
  job.dimensions[0].revised = size(nominal, 0.05, -0.05)
  job
}

test "parts that are measured within the new drawing skip a dropped cut" {
  var job = unground(40.2)
  expect summary(job) == "usable, keep 50: EUR 0.00, 0.00 minutes"

  job = measuring(job, "journal", 40.2, 40.25)
  expect summary(job) == "usable: EUR -180.00, -120.00 minutes"
  expect quote(job).price.lines.map(line => line.saved_runs) == [20]
}

// The pitch is drilled and then ground, and the new drawing halves its tolerance.
fn with_ground_pitch() -> Job {
  var job = batch(drill)
  job.dimensions[2].cuts.push(Cut { operation: grind })
  job.dimensions[2].revised = size(25, 0.05, -0.05)
  job
}

test "a position can be measured between its cuts, even below zero" {
  var job = with_ground_pitch()
  expect summary(job) == "measure, pitch misplaced: EUR 590.00, 335.00 minutes"
  expect summary(measuring(job, "pitch", 24.96, 25.05)) == free

  job.dimensions[2].before.nominal = 0
  job.dimensions[2].revised.nominal = 0
  expect summary(measuring(job, "pitch", -0.04, 0.05)) == free
}

// The bore is drilled to between 9.8 and 9.9, and then ground.
fn with_ground_bore(nominal: Length) -> Job {
  var job = batch(drill)
  job.dimensions[1].revised.nominal = nominal
  job.dimensions[1].cuts = samples.drilled_and_ground
  job
}

test "a bore can be measured with its stock still in it" {
  job = with_ground_bore(9.8)
  expect summary(job).starts_with("measure, bore too_little_metal:")
  expect summary(measuring(job, "bore", 9.7, 9.8)) == free
  expect summary(measuring(job, "bore", 9.8001, 9.85))
    == "scrap, bore too_little_metal: EUR 590.00, 335.00 minutes"
  expect summary(measuring(with_ground_bore(10.1), "bore", 9.7999, 9.9))
    == "rework, 1 of 30: EUR 110.00, 80.00 minutes"
}

test "measuring is worth it if the luckiest part could skip a dropped cut that's ahead" {
  var job = samples.dropping(grind, with_journal(40.316, each(turn, harden)))
  expect summary(job).starts_with("measure, journal too_little_metal:")
  expect summary(measuring(job, "journal", 40.3, 40.3)).starts_with("usable:")

  job.dimensions[0].revised.nominal = 40.3161
  expect summary(job).starts_with("scrap, journal too_little_metal:")
}

test "measuring is worth it if the leanest hardened part could be ground to size" {
  expect summary(with_journal(39.284, harden)).starts_with("measure, journal hardened:")
  expect summary(with_journal(39.2839, harden)).starts_with("scrap, journal hardened:")
}

test "there's no hint about a size that can't be measured yet" {
  expect summary(with_journal(44.9161, samples.saw)).starts_with("scrap, journal too_little_metal:")
}

const lost_journal = "group 1, measured journal: measured_lost"
const full_journal = "group 1, measured journal: measured_rework"

test "an unchanged drawing is free up to the limits of the cuts ahead, and refused beyond them" {
  job = batch(each(turn, harden))
  expect summary(measuring(job, "journal", 40.084, 40.5)) == free
  expect summary(measuring(job, "journal", 40.0839, 40.3)) == lost_journal
  expect summary(measuring(job, "journal", 40.3, 40.5001)) == full_journal

  expect summary(measuring(with_ground_bore(10), "bore", 9.7, 10)) == free
  expect summary(measuring(with_ground_bore(10), "bore", 9.7, 10.0001)).ends_with("measured_lost")
  expect summary(measuring(with_ground_bore(10), "bore", 9.6999, 10)).ends_with("measured_rework")
}

test "parts that the old drawing had lost aren't charged for as scrap or rework" {
  expect summary(measuring(with_journal(each(40.21, 39), turn), "journal", 40.05, 40.06))
    == lost_journal
  expect summary(measuring(with_journal(39.9, harden), "journal", 40.3, 41.0001)) == lost_journal
  expect summary(measuring(with_ground_pitch(), "pitch", 25, 25.1001))
    == "group 1, measured pitch: measured_lost"

  // It makes no difference that another dimension is to blame.
  var job = with_journal(39.9, drill)
  job.dimensions[each(1, 2)].revised.nominal += 1
  expect summary(measuring(job, "journal", 40.05, 40.06)) == lost_journal
}

test "parts that the old drawing had lost can be used if nothing is charged for them" {
  job = measuring(with_journal(39.9, turn), "journal", 40.05, 40.06)
  expect summary(job) == free
  expect summary(samples.adding(samples.coat, "Coat", :finish, job)) == lost_journal

  var unground = samples.dropping(grind, job)
  unground.dimensions[0].revised = size(40, 0.1, -0.1)
  expect summary(unground) == "usable: EUR -180.00, -120.00 minutes"
}

test "a size that was too full for the old drawing is refused if it would be recut" {
  expect summary(measuring(with_journal(39, drill), "journal", 40.55, 40.6)) == full_journal
  expect summary(measuring(with_journal(40.7, drill), "journal", 40.55, 40.6))
    == "scrap, journal too_little_metal: EUR 590.00, 335.00 minutes"

  var job = measuring(with_journal(40.25, drill), "journal", 40.55, 40.6)
  expect summary(job) == free
  job.dimensions[1].revised.nominal = 12
  expect summary(job) == "rework, 1 of 30: EUR 110.00, 80.00 minutes"
}

const too_full = "group 1, measured journal: measured_too_full"

test "a size that's too full for both drawings isn't charged for as scrap" {
  expect summary(measuring(with_journal(39.9, harden), "journal", 40.6, 40.95)) == too_full

  job = with_journal(39.5, harden)
  expect summary(measuring(job, "journal", 40.5, 40.5))
    == "rework, 1 of 50: EUR 230.00, 150.00 minutes"
  expect summary(measuring(job, "journal", 40.5001, 40.5001)) == too_full
}

test "a size that's too full for both drawings is refused even with no good parts" {
  var job = with_journal(39.9, harden)
  job.groups = [Group { after: harden, good: 0, rejects: 20 }]
  expect summary(measuring(job, "journal", 40.6, 40.95)) == too_full
  expect summary(job) == free
  expect quote(job).replacements == revision.Replacements { charged: 0, free: 20 }
}

test "a size that's too full for the old drawing alone is quoted" {
  job = with_journal(40.1, harden)
  expect summary(measuring(job, "journal", 40.6, 40.6)) == free
  expect summary(measuring(job, "journal", 40.6, 40.6001)) == full_journal
  expect summary(measuring(with_journal(41, harden), "journal", 40.6, 40.6))
    == "scrap, journal too_little_metal: EUR 730.00, 335.00 minutes"
}

test "a size that's too full for both drawings doesn't cost the customer a credit" {
  expect summary(measuring(unground(40.3), "journal", 40.6, 40.7)) == too_full
  expect summary(measuring(unground(40.3), "journal", 40.4, 40.5))
    == "usable, keep 50: EUR 0.00, 0.00 minutes"
  expect summary(measuring(unground(40.65), "journal", 40.6, 40.7))
    == "usable: EUR -180.00, -120.00 minutes"

  // No rework could have brought these to the old drawing.
  expect summary(measuring(unground(40.6), "journal", 41.05, 41.1)) == too_full
}

test "a bore that's too full for both drawings is refused, whatever scraps the group" {
  var job = with_ground_bore(10)
  job.dimensions[2].revised.nominal = 26
  expect summary(measuring(job, "bore", 9.6999, 9.9)) == "group 1, measured bore: measured_too_full"
  expect summary(measuring(job, "bore", 9.7, 9.9)).starts_with("scrap, pitch misplaced:")
}

test "an added cut counts toward the new drawing, and not the old one" {
  var job = samples.with_honed_journal(batch(harden), min_stock: 0, max_removal: 0.1)
  job.dimensions[2].revised.nominal = 26
  expect summary(measuring(job, "journal", 40.6, 40.6)).starts_with("scrap, pitch misplaced:")
  expect summary(measuring(job, "journal", 40.6, 40.6001)) == too_full

  job.dimensions[0].revised.nominal = 39.9
  expect summary(measuring(job, "journal", 40.5, 40.5001)) == too_full
}

test "the old drawing is judged by the old route" {
  job = samples.with_honed_journal(batch(harden), min_stock: 0.1, max_removal: 0.1)
  expect summary(measuring(job, "journal", 40.084, 40.1))
    .starts_with("scrap, journal too_little_metal:")
}
