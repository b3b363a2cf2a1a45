// Holes and the positions that name them. There's one group of 20 good parts.

import ./drawing { Cut, Length }
import ./job { Invalid, Job }
import ./routing { OperationNumber }
import ./samples { batch, drill, grind, size, turn, with_oil_hole }
import ./summaries { free, summary }

// The pitch names the bore, and is cut by these operations.
fn with_pitch(nominal: Length, numbers: [OperationNumber], after: OperationNumber) -> Job {
  var job = batch(after)
  job.dimensions[2].hole = "bore"
  job.dimensions[2].revised.nominal = nominal
  job.dimensions[2].cuts = numbers.map(operation => Cut { operation })
  job
}

const late_pitch = "dimension pitch, operation 50: position_too_late"

test "a position can't be first cut after the hole that it names" {
  expect summary(with_pitch(each(35, 25), [grind], each(drill, turn))) == late_pitch
}

test "a position that's first cut with its hole, or before it, can move until then" {
  expect summary(with_pitch(35, [drill, grind], drill))
    == "scrap, pitch misplaced: EUR 590.00, 335.00 minutes"
  expect summary(with_pitch(35, [drill, grind], turn)) == free
  expect summary(with_pitch(35, [turn], turn))
    == "scrap, pitch misplaced: EUR 480.00, 255.00 minutes"
}

test "a hole's first cut counts even if it's dropped, or the hole is" {
  var job = samples.dropping(drill, with_pitch(35, [grind], drill))
  job.dimensions[1].cuts.push(Cut { operation: grind, max_removal: 0.5 })
  job.dimensions[1].revised = each(size(10, 0.1, 0), size(0, 0, 0))
  expect summary(job) == late_pitch
}

test "a late position can't be refused if it names no hole" {
  var job = with_pitch(35, [grind], drill)
  job.dimensions[2].hole = none
  expect summary(job) == free
}

test "an added hole's position may be cut later than the hole" {
  var job = with_oil_hole(batch(drill))
  job.dimensions[4].cuts[0].operation = each(drill, grind)
  expect summary(job) == "rework, 1 of 30: EUR 110.00, 80.00 minutes"
}

test "an inner size of 0 can't have a tolerance, on either drawing" {
  vague = size(0, 0.1, each(0, 0.1))
  var job = with_oil_hole(batch(drill))
  job.dimensions[3].before = vague
  expect summary(job) == "dimension oil hole: toleranced_zero"

  job = batch(drill)
  job.dimensions[1].revised = vague
  expect summary(job) == "dimension bore: toleranced_zero"
}

test "an inner size of 0 can't have a negative deviation either" {
  var job = with_oil_hole(batch(drill))
  job.dimensions[3].before = size(0, each(0, 0.1), -0.1)
  expect summary(job) == "dimension oil hole: negative_size"
}

test "a position of 0 may have a tolerance" {
  var job = with_oil_hole(batch(drill))
  job.dimensions[4].before = size(0, 0.1, -0.1)
  job.dimensions[4].revised.nominal = 0
  expect summary(job) == "rework, 1 of 30: EUR 110.00, 80.00 minutes"
}
