// Revisions that add or drop operations. Unless a test says otherwise, there are 10 unstarted
// parts, and groups of 20 after turning, drilling, hardening and inspection.

import ./drawing { Cut, Dimension }
import ./job { Group, Job }
import ./revision { quote }
import ./samples {
  adding, dropping, only_after, range, size, with_honed_bore, with_keyway, without_grinding,
}
import ./summaries { line_at, outcomes, total }

// The bore is honed as far as this, in a group that has passed the honing's place.
fn honed_late(nominal: drawing.Length) -> Job {
  only_after(samples.inspect, with_honed_bore(nominal))
}

test "an added cut needs its stock, even on parts that have passed its place" {
  job = with_honed_bore(10.0999)
  lean = "measure, bore too_little_metal"
  expect outcomes(job) == "usable; {lean}; {lean}; {lean}"
  expect total(job) == "EUR 2620.00, 1510.00 minutes"
}

test "an added cut gets extra runs as any cut that's ahead does" {
  expect outcomes(with_honed_bore(10.2001))
    == "usable; rework, 1 of 30; rework, 1 of 55; rework, back for 55, 1 of 55, 1 of 60"
  expect total(with_honed_bore(10.2001)) == "EUR 970.00, 785.00 minutes"
  expect quote(honed_late(10.4)).parts.rework == 20
  expect quote(honed_late(10.4001)).parts.scrap == 20
}

test "sizes can be measured before an added cut, which is worth it if some part could be honed" {
  expect outcomes(honed_late(10)) == "measure, bore too_little_metal"
  expect outcomes(honed_late(9.9999)) == "scrap, bore too_little_metal"
  expect outcomes(honed_late(10.5)) == "measure, bore hardened"
  expect outcomes(honed_late(10.5001)) == "scrap, bore hardened"

  var job = only_after(samples.drill, with_honed_bore(10.0999))
  job.groups[0].measured["bore"] = range(10, 10.0999)
  expect outcomes(job) == "usable"
}

test "soft parts go back for an added soft operation, and hardened ones are scrap" {
  var job = each(with_keyway(), adding(samples.mill, "Mill", :soft))
  rejects = each(0, 3)
  for edit group in job.groups { group.rejects = rejects }
  expect outcomes(job) == "usable; rework, back for 25; scrap, no 25 Mill; scrap, no 25 Mill"
  expect line_at(samples.mill, job) == "0 + 0 + 90 - 0: 580.00"
  expect total(job) == "EUR 2130.00, 1250.00 minutes"
}

test "going back repeats the finishing steps that came after" {
  job = each(adding(samples.coat, "Coat", :finish), with_honed_bore(10.1), with_honed_bore(10.2))
  expect outcomes(job) == "usable; usable; usable; rework, back for 55, 1 of 60"
  expect total(job) == "EUR 620.00, 505.00 minutes"
}

test "an added operation is charged for unstarted parts, and not at all for no parts" {
  job = Job { ..adding(samples.coat, "Coat", :finish), groups: [] }
  expect total(job) == "EUR 100.00, 75.00 minutes"

  empty = Job { ..job, unstarted: 0 }
  expect total(empty) == "EUR 0.00, 0.00 minutes" and quote(empty).price.lines.is_empty()
}

test "an added finishing step that follows a recut gets only its planned run" {
  var job = only_after(samples.inspect, adding(57, "Coat", :finish, with_honed_bore(10.1)))
  job.dimensions[0].revised.nominal = 39.9
  expect outcomes(job) == "rework, back for 55, back for 57, 1 of 50, 1 of 60"
}

test "measuring can't save parts that have missed an added soft operation" {
  var job = only_after(samples.harden, with_keyway())
  job.dimensions[1].revised.nominal = 10.05
  expect outcomes(job) == "scrap, no 25 Mill, bore hardened"
}

test "a dropped cut is kept where it turns scrap or a recut into a fit" {
  var job = without_grinding(size(40, 0.1, -0.1))
  expect outcomes(job) == "usable, keep 50; usable, keep 50; usable, keep 50; usable"
  expect line_at(samples.grind, job) == "0 + 0 + 0 - 10: -90.00"
  expect total(job) == "EUR -90.00, -60.00 minutes"

  job.groups = [Group { after: samples.saw, good: 20, rejects: 3 }]
  expect outcomes(job) == "usable"
  expect line_at(samples.grind, job) == "0 + 0 + 0 - 30: -270.00"
  expect total(job) == "EUR -270.00, -180.00 minutes"
}

test "a dropped cut that's behind is kept where it turns scrap into a recut" {
  job = without_grinding(size(39.8, 0.1, -0.1))
  expect outcomes(job)
    == "usable, keep 50; usable, keep 50; usable, keep 50; rework, 1 of 50, 1 of 60, keep 50"
  expect line_at(samples.grind, job) == "20 + 0 + 0 - 10: 140.00"
  expect total(job) == "EUR 180.00, 120.00 minutes"
}

test "a dropped finishing step is never repeated" {
  var job = dropping(samples.inspect)
  job.dimensions[0].revised = size(40, -0.009, -0.025)
  expect outcomes(job) == "usable; usable; usable; rework, 1 of 50"
  expect line_at(samples.inspect, job) == "0 + 0 + 0 - 70: -140.00"
  expect total(job) == "EUR 90.00, 45.00 minutes"

  coated = adding(samples.coat, "Coat", :finish, dropping(samples.inspect))
  expect outcomes(coated) == "usable; usable; usable; rework, back for 55"
}

test "a dropped cut isn't kept where the dimension needs a recut either way" {
  job = without_grinding(size(39.5, 0.1, -0.1))
  expect outcomes(job).starts_with("rework, 1 of 20; rework, 1 of 20; rework, 1 of 50, keep 50;")
  expect line_at(samples.grind, job) == "40 + 0 + 0 - 50: -40.00"
}

test "a scrapped group keeps nothing, so its parts are credited" {
  var job = only_after(samples.harden, without_grinding(size(40, 0.1, -0.1)))
  job.dimensions[2].revised.nominal = 26
  expect outcomes(job) == "scrap, pitch misplaced"
  expect line_at(samples.grind, job) == "0 + 0 + 0 - 30: -270.00"
}

test "one dimension keeps a dropped cut while another, with no stock for it, skips it" {
  var job = only_after(samples.harden, without_grinding(size(40, 0.1, -0.1)))
  job.dimensions.push(Dimension { ..samples.journal(size(40.3, 0, -0.02)), name: "neck" })
  expect outcomes(job) == "usable, keep 50"
}

test "a dimension keeps all of its dropped cuts, and the quote lists those that will run" {
  uncut = dropping(samples.turn, dropping(samples.grind))
  job = samples.with_honed_journal(uncut, min_stock: 0, max_removal: 0.1)
  expect outcomes(only_after(samples.saw, job)) == "usable, keep 20, keep 50"
  expect outcomes(only_after(samples.harden, job)) == "usable, keep 50"
}

test "measuring is worth it if a dropped cut could save the luckiest part" {
  expect outcomes(only_after(samples.grind, without_grinding(size(39.484, 0, -0.1))))
    == "measure, journal hardened"
  expect outcomes(only_after(samples.grind, without_grinding(size(39.4839, 0, -0.1))))
    == "scrap, journal hardened"
}

test "a size with a dropped cut ahead can be measured" {
  var job = only_after(samples.harden, without_grinding(size(40.3, 0, -0.01)))
  expect outcomes(job) == "measure, journal too_little_metal"

  job.groups[0].measured["journal"] = range(40.3, 40.3)
  expect outcomes(job) == "usable"
}

test "the blank has to suit the new route" {
  expect quote(dropping(samples.turn)).needs_other_blank == ["journal"]
  expect quote(without_grinding(size(45, 0, -0.016))).needs_other_blank.is_empty()

  job = samples.with_honed_journal(samples.order(), min_stock: 5, max_removal: 5)
  expect quote(job).needs_other_blank == ["journal"]
}

test "soft parts that lack the stock for a dropped soft cut aren't said to have too much metal" {
  var job = only_after(samples.saw, dropping(samples.turn))
  job.dimensions[0].cuts[0].min_stock = 3
  job.dimensions[0].revised.nominal = 43
  expect outcomes(job) == "scrap, journal too_little_metal"
}

test "a position that a dropped operation has cut can't be moved by an added one" {
  var job = adding(35, "Bore", :soft, dropping(samples.drill))
  for at in 1..=2 { job.dimensions[at].cuts.push(Cut { operation: 35 }) }
  job.dimensions[2].revised.nominal = 26
  expect outcomes(job).starts_with("usable; scrap, pitch misplaced;")
}
