// What a hardening rules out for the parts that have had it. There's one group of 20 good parts.

import ./drawing { Cut, Length }
import ./job { Job }
import ./routing { OperationNumber }
import ./samples { adding, batch, grind, harden, including, inspect, only_after, with_journal }
import ./summaries { outcomes, summary }

const rough_grind = 35
const nitride = 55

fn rough_ground(nominal: Length, after: OperationNumber) -> Job {
  var job = including(rough_grind, "Rough grind", :hard, with_journal(nominal, after))
  job.dimensions[0].cuts[0].leaves = 2
  job.dimensions[0].cuts.insert(1, Cut { operation: rough_grind, leaves: 0.3, max_removal: 2 })
  job
}

test "a hard cut that comes before hardening is repeated only on soft parts" {
  expect summary(rough_ground(37.5, inspect))
    == "scrap, journal hardened: EUR 1160.00, 640.00 minutes"
  expect summary(rough_ground(39.5, inspect))
    == "rework, 1 of 50, 1 of 60: EUR 270.00, 180.00 minutes"
  expect summary(rough_ground(38, rough_grind)) == "rework, 1 of 35: EUR 160.00, 125.00 minutes"
}

fn nitrided(after: OperationNumber) -> Job {
  including(nitride, "Nitride", :harden, with_journal(39.5, after))
}

test "a second hardening rules out the grinding before it, once the parts have had it" {
  expect summary(nitrided(nitride)) == "scrap, journal hardened: EUR 1120.00, 610.00 minutes"
  expect summary(nitrided(inspect)) == "scrap, journal hardened: EUR 1160.00, 640.00 minutes"
  expect summary(nitrided(grind)) == "rework, 1 of 50: EUR 230.00, 150.00 minutes"
}

test "hardened parts can get an added finishing step only if it's numbered after the hardening" {
  job = batch(harden)
  expect summary(adding(35, "Mask", :finish, job))
    == "scrap, no 35 Mask: EUR 890.00, 460.00 minutes"
  expect summary(adding(45, "Mask", :finish, job)) == "usable: EUR 160.00, 125.00 minutes"
}

// The bore is honed from 10 to 10.4, which takes two runs.
fn honed_at(number: OperationNumber, after: OperationNumber) -> Job {
  var job = only_after(after, adding(number, "Hone", :hard))
  job.dimensions[1].cuts.push(Cut { operation: number, max_removal: 0.2 })
  job.dimensions[1].revised.nominal = 10.4
  job
}

test "hardened parts go back for a hard operation only if its place is after hardening" {
  expect outcomes(honed_at(35, harden)) == "scrap, no 35 Hone, bore hardened"

  var job = honed_at(45, grind)
  expect outcomes(job) == "rework, back for 45, 1 of 45"

  job.dimensions[1].revised.nominal = 10.4001
  expect outcomes(job) == "measure, bore hardened"
}
