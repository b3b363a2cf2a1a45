// Holes and the positions that name them.

import ./drawing { Cut, Dimension, Length, Toleranced }
import ./job { Invalid, Job }
import ./revision { Tally, quote }
import ./routing { OperationNumber }
import ./samples {
  batch, bore, drill, forging, grind, harden, inspect, mill, only_after, range, saw, size, turn,
  with_keyway, with_oil_hole,
}
import ./summaries { decided, free, line_at, mistake_of, outcome, outcomes, summary, total }

// Positions that name a hole of the old drawing.

// The dimension at this index names a hole.
fn naming(at: Size, hole: Str) -> Job {
  var job = samples.shaft()
  job.dimensions[at].hole = hole
  job
}

test "only a position has a hole, which is an inner dimension" {
  expect mistake_of(naming(2, "neck")) == "dimension pitch, hole neck: unknown_dimension"
  expect mistake_of(naming(2, "journal")) == "dimension pitch, hole journal: not_a_hole"
  expect mistake_of(naming(2, "pitch")) == "dimension pitch, hole pitch: not_a_hole"
  expect mistake_of(naming(0, "bore")) == "dimension journal, hole bore: not_a_position"
  expect mistake_of(naming(1, "bore")) == "dimension bore, hole bore: not_a_position"
}

test "several positions may name one hole, before or after it" {
  var job = samples.shaft()
  job.dimensions[2].hole = "bore"
  job.dimensions.insert(0, Dimension { ..job.dimensions[2], name: "height" })
  job.check()
}

test "the position of a hole that's really there can't be moved" {
  var job = forging()
  job.dimensions[2].hole = "bore"
  job.dimensions[2].revised = size(26, 0.1, -0.1)
  expect summary(job) == "scrap, pitch misplaced: EUR 1650.00, 335.00 minutes"

  // An old position of 0 is then on the centre line.
  job.dimensions[2].before = size(0, 0, 0)
  expect summary(job) == "scrap, pitch misplaced: EUR 1650.00, 335.00 minutes"
}

// The pitch names the bore, and is cut by these operations.
fn with_pitch(nominal: Length, numbers: [OperationNumber], after: OperationNumber) -> Job {
  var job = batch(after)
  job.dimensions[2].hole = "bore"
  job.dimensions[2].revised.nominal = nominal
  job.dimensions[2].cuts = numbers.map(operation => Cut { operation })
  job
}

const late_pitch = "dimension pitch, operation 50: position_too_late"

test "a position can't be first cut after the hole that it names" {
  expect summary(with_pitch(each(35, 25), [grind], each(drill, turn))) == late_pitch
}

test "a position that's first cut with its hole, or before it, can move until then" {
  expect summary(with_pitch(35, [drill, grind], drill))
    == "scrap, pitch misplaced: EUR 590.00, 335.00 minutes"
  expect summary(with_pitch(35, [drill, grind], turn)) == free
  expect summary(with_pitch(35, [turn], turn))
    == "scrap, pitch misplaced: EUR 480.00, 255.00 minutes"
}

test "a hole's first cut counts even if it's dropped, or the hole is" {
  var job = samples.dropping(drill, with_pitch(35, [grind], drill))
  job.dimensions[1].cuts.push(Cut { operation: grind, max_removal: 0.5 })
  job.dimensions[1].revised = each(size(10, 0.1, 0), size(0, 0, 0))
  expect summary(job) == late_pitch
}

test "a late position can't be refused if it names no hole" {
  var job = with_pitch(35, [grind], drill)
  job.dimensions[2].hole = none
  expect summary(job) == free
}

// Holes that the revision adds.

// The old drawing had no bore, and the new one has a 6 H7 unless another size is given.
fn added_bore(cuts: [Cut], revised: Toleranced = size(6, 0.012, 0)) -> Job {
  var job = samples.shaft()
  job.dimensions[1].before = size(0, 0, 0)
  job.dimensions[1].revised = revised
  job.dimensions[1].cuts = cuts
  job
}

test "an added hole can be drilled and then ground" {
  quoted = quote(added_bore(samples.drilled_and_ground))
  expect quoted.parts == Tally { usable: 30, rework: 20, scrap: 18 }
  expect outcome(quoted.groups[1].verdict) == "rework, 1 of 30"
  expect quoted.price.total == 777.50 and quoted.needs_other_blank.is_empty()
}

test "an added hole's last cut doesn't stand in for its first, even with no limit" {
  var job = added_bore([Cut { operation: turn }, Cut { operation: drill }])
  job.groups[0].after = turn
  quoted = quote(job)
  expect outcome(quoted.groups[0].verdict) == "rework, 1 of 20"
  expect outcome(quoted.groups[1].verdict) == "rework, 1 of 20, 1 of 30"
}

// What's wrong with these cuts for an added bore of 10 +0.1.
fn mistake_in_added(cuts: [Cut]) -> Text { mistake_of(added_bore(cuts, size(10, 0.1, 0))) }

test "an added hole's cuts have to be able to make the new drawing" {
  grinding = Cut { operation: 50, min_stock: 0.1, max_removal: 0.3 }
  expect mistake_in_added([Cut { operation: 30, leaves: each(0.1, 0.3) }, grinding]) == "none"
  expect mistake_in_added([Cut { operation: 30 }, grinding])
    == "dimension bore, operation 50: too_little_stock"
  expect mistake_in_added([Cut { operation: 30, leaves: 0.3001 }, grinding])
    == "dimension bore, operation 50: too_much_stock"
  expect mistake_in_added([Cut { operation: 30, max_removal: 10 }]) == "none"
  expect mistake_in_added([Cut { operation: 30, max_removal: 9.9999 }])
    == "dimension bore, operation 30: too_much_stock"
}

test "the customer isn't charged for an added hole that its own cuts can't make" {
  job = added_bore([Cut { operation: drill, max_removal: 2 }])
  expect quote(job) fails Invalid { mistake: :too_much_stock, .. }
}

test "an added hole's position is cut with the hole" {
  expect summary(with_oil_hole(forging(after: drill)))
    == "rework, 1 of 30: EUR 110.00, 80.00 minutes"
  expect summary(with_oil_hole(forging(after: turn))) == free
  expect summary(with_oil_hole(forging(after: harden)))
    == "scrap, oil hole hardened, oil offset hardened: EUR 1790.00, 335.00 minutes"
}

test "an added hole's position takes all of its own cuts, whatever its old size" {
  var offset = samples.oil_offset()
  offset.before = each(size(0, 0, 0), size(7, 0.1, 0), offset.revised)
  offset.cuts = [Cut { operation: turn }, Cut { operation: grind }]
  dimensions = [offset, Dimension { ..samples.oil_hole(), cuts: [Cut { operation: grind }] }]
  expect decided(dimensions, saw) == "usable"
  expect decided(dimensions, drill) == "rework, 1 of 20"
  expect decided(dimensions, harden) == "scrap, oil offset hardened"

  offset.cuts = [Cut { operation: grind }]
  expect decided([offset, dimensions[1]], inspect) == "rework, 1 of 50, 1 of 60"
}

test "a position that doesn't name its added hole is taken to have been cut" {
  unnamed = Dimension { ..samples.oil_offset(), hole: none }
  expect decided([samples.oil_hole(), unnamed], drill) == "scrap, oil offset misplaced"
}

test "an added hole and its position can't be measured between their cuts" {
  var job = samples.shaft()
  job.dimensions += [samples.oil_hole(), samples.oil_offset()]
  at = each(3, 4)
  job.dimensions[at].cuts.insert(0, Cut { operation: saw })
  job.groups[0].measured[job.dimensions[at].name] = range(0, 0)
  expect mistake_of(job) == "group 1, measured {job.dimensions[at].name}: measured_early"
}

test "an added hole's position is measured against its old size, and then ignored" {
  job = with_oil_hole(batch(drill))
  expect summary(samples.measuring(job, "oil offset", 0, 0))
    == "rework, 1 of 30: EUR 110.00, 80.00 minutes"
  expect summary(samples.measuring(job, "oil offset", 12, 12))
    == "group 1, measured oil offset: measured_reject"
}

test "an added hole's position may be cut later than the hole" {
  var job = with_oil_hole(batch(drill))
  job.dimensions[4].cuts[0].operation = each(drill, grind)
  expect summary(job) == "rework, 1 of 30: EUR 110.00, 80.00 minutes"
}

// A size of 0, on the drawing that lacks a hole.

test "a hole that's added or dropped has a size of 0 on the other drawing" {
  added = Dimension { ..bore(size(6, 0.1, 0)), before: size(0, 0, 0) }
  dropped = bore(size(0, 0, 0))
  expect decided([added, Dimension { ..dropped, name: "vent" }], turn) == "usable"
  expect decided([added], drill) == "rework, 1 of 30"
  expect decided([added], harden) == "scrap, bore hardened"
  expect decided([dropped], each(drill, harden)) == "scrap, bore too_little_metal"
}

test "dropping a ground bore costs nothing for parts that haven't been drilled" {
  var job = samples.shaft()
  job.dimensions[1].revised = size(0, 0, 0)
  job.dimensions[1].cuts = samples.drilled_and_ground
  expect quote(job).parts == Tally { usable: 30, rework: 0, scrap: 38 }
  expect quote(job).needs_other_blank.is_empty()

  // The smallest hole still has to be cut.
  job.dimensions[1].revised = size(0.0001, 0, -0.0001)
  expect quote(job).parts.usable == 0 and quote(job).needs_other_blank == ["bore"]
}

test "an inner size of 0 can't have a tolerance, on either drawing" {
  vague = size(0, 0.1, each(0, 0.1))
  var job = with_oil_hole(batch(drill))
  job.dimensions[3].before = vague
  expect summary(job) == "dimension oil hole: toleranced_zero"

  job = batch(drill)
  job.dimensions[1].revised = vague
  expect summary(job) == "dimension bore: toleranced_zero"
}

test "an inner size of 0 can't have a negative deviation either" {
  var job = with_oil_hole(batch(drill))
  job.dimensions[3].before = size(0, each(0, 0.1), -0.1)
  expect summary(job) == "dimension oil hole: negative_size"
}

test "a hole whose old limits only reach down to 0 is already there" {
  var job = with_oil_hole(batch(drill))
  job.dimensions[3].before = size(0.1, 0, -0.1)
  expect summary(job) == "scrap, oil offset misplaced: EUR 590.00, 335.00 minutes"
}

test "a position of 0 may have a tolerance" {
  var job = with_oil_hole(batch(drill))
  job.dimensions[4].before = size(0, 0.1, -0.1)
  job.dimensions[4].revised.nominal = 0
  expect summary(job) == "rework, 1 of 30: EUR 110.00, 80.00 minutes"
}

// Holes on a changed route.

test "a hole that a drawing lacks needs no cut there, and nor does a position that names it" {
  var job = samples.without_bore()
  expect mistake_of(job) == "none"
  job.dimensions[2].hole = none
  expect mistake_of(job) == "dimension pitch: no_new_cut"

  job = samples.with_keyway()
  job.dimensions[3].revised = each(size(8, 0.1, 0), size(0.1, 0, -0.1))
  job.dimensions[2].cuts = [Cut { operation: mill }]
  expect mistake_of(job) == "dimension pitch: no_old_cut"
  job.dimensions[2].hole = "keyway"
  expect mistake_of(job) == "none"
}

test "a dropped operation can't cut an added hole or its position" {
  var job = samples.dropping(grind, samples.with_keyway())
  job.dimensions[3].cuts.push(Cut { operation: grind, max_removal: 0.5 })
  expect mistake_of(job) == "dimension keyway, operation 50: cuts_added_hole"

  job.dimensions[2].hole = "keyway"
  job.dimensions[2].cuts.push(Cut { operation: grind })
  expect mistake_of(job) == "dimension pitch, operation 50: cuts_added_hole"
}

test "an added operation can't cut a dropped hole or its position" {
  var job = samples.adding(35, "Ream", :soft, samples.without_bore())
  at = each(1, 2)
  job.dimensions[at].cuts.push(Cut { operation: 35 })
  expect mistake_of(job) == "dimension {job.dimensions[at].name}, operation 35: cuts_dropped_hole"
}

test "added cuts come last, except on an added hole or its position" {
  var job = samples.with_keyway()
  job.operations[5].route = each(:both, :dropped)
  job.dimensions[3].cuts.push(Cut { operation: drill })
  job.dimensions[2].cuts.insert(0, Cut { operation: mill })
  expect mistake_of(job) == "dimension pitch, operation 25: added_too_early"

  job.dimensions[2].hole = "keyway"
  expect mistake_of(job) == "none"

  job.dimensions[0].cuts.insert(1, Cut { operation: mill, leaves: 0.3 })
  expect mistake_of(job) == "dimension journal, operation 25: added_too_early"
}

test "an added hole's other cuts are extra runs, before or after its added one" {
  var job = only_after(drill, with_keyway())
  job.dimensions[3].cuts = [20, 25, 30].map(operation => Cut { operation })
  expect outcomes(job) == "rework, back for 25, 1 of 20, 1 of 30"
}

test "replacements aren't charged for a dropped hole's drilling" {
  job = samples.without_bore()
  drilled = "scrap, bore too_little_metal"
  expect outcomes(job) == "usable; {drilled}; {drilled}; {drilled}"
  expect line_at(drill, job) == "0 + 0 + 0 - 30: -120.00"
  expect total(job) == "EUR 1650.00, 745.00 minutes"
  expect quote(job).needs_other_blank.is_empty()
}
