// Revisions that add or drop operations. Unless a test says otherwise, there are 10 unstarted
// parts, and groups of 20 after turning, drilling, hardening and inspection.

import ./drawing { Cut, Dimension }
import ./job { Group, Job }
import ./revision { SortedGroup, quote }
import ./samples { adding, dropping, range, size, with_honing, with_keyway }
import ./routing

// Says what becomes of each group, as in "usable; rework, 1 of 30".
fn outcomes(job: Job) -> Text { quote(job).groups.map(outcome).join("; ") }

fn outcome(group: SortedGroup) -> Text {
  var words = List<Text>()
  match group.verdict {
    :usable => words.push("usable")
    :rework(rework) => {
      words.push("rework")
      words += rework.goes_back_for.map(number => "back for {number}")
      words += rework.extra_runs.map(each => "{each.runs} of {each.operation}")
    }
    :scrap(scrap) => {
      words.push(if scrap.is_worth_measuring { "measure" } else { "scrap" })
      words += scrap.ruled_out.map(each => "no {each.operation} {each.name}")
      words += scrap.faults.map(fault => "{fault.reason}")
    }
  }

  words.join(", ")
}

fn total(job: Job) -> Text {
  price = quote(job).price
  "EUR {price.total}, {price.minutes} minutes"
}

// A line's rework runs, replacements, planned runs and saved runs, and then its cost.
fn line_at(number: routing.OperationNumber, job: Job) -> Text {
  price = quote(job).price
  line = price.lines.first_where(each => each.operation == number) else return "none"
  "{line.rework_runs} + {line.replacements} + {line.planned_runs} - {line.saved_runs}: {line.cost}"
}

fn only_after(after: routing.OperationNumber, job: Job) -> Job {
  Job { ..job, groups: [Group { after, good: 20 }] }
}

// The bore is honed as far as this, in a group that has passed the honing's place.
fn honed_late(nominal: drawing.Length) -> Job { only_after(samples.inspect, with_honing(nominal)) }

test "an added cut needs its stock, even on parts that have passed its place" {
  job = with_honing(10.0999)
  lean = "measure, too_little_metal"
  expect outcomes(job) == "usable; {lean}; {lean}; {lean}"
  expect total(job) == "EUR 2620.00, 1510.00 minutes"
}

test "an added cut gets extra runs as any cut that's ahead does" {
  expect outcomes(with_honing(10.2001))
    == "usable; rework, 1 of 30; rework, 1 of 55; rework, back for 55, 1 of 55, 1 of 60"
  expect total(with_honing(10.2001)) == "EUR 970.00, 785.00 minutes"
  expect quote(honed_late(10.4)).parts.rework == 20
  expect quote(honed_late(10.4001)).parts.scrap == 20
}

test "sizes can be measured before an added cut, which is worth it if some part could be honed" {
  expect outcomes(honed_late(10)) == "measure, too_little_metal"
  expect outcomes(honed_late(9.9999)) == "scrap, too_little_metal"
  expect outcomes(honed_late(10.5)) == "measure, hardened"
  expect outcomes(honed_late(10.5001)) == "scrap, hardened"

  var job = only_after(samples.drill, with_honing(10.0999))
  job.groups[0].measured["bore"] = range(10, 10.0999)
  expect outcomes(job) == "usable"
}

test "soft parts go back for an added soft operation, and hardened ones are scrap" {
  var job = each(with_keyway(), adding(samples.mill, "Mill", :soft))
  rejects = each(0, 3)
  for edit group in job.groups { group.rejects = rejects }
  expect outcomes(job) == "usable; rework, back for 25; scrap, no 25 Mill; scrap, no 25 Mill"
  expect line_at(samples.mill, job) == "0 + 0 + 90 - 0: 580.00"
  expect total(job) == "EUR 2130.00, 1250.00 minutes"
}

test "going back repeats the finishing steps that came after" {
  job = each(adding(samples.coat, "Coat", :finish), with_honing(10.1), with_honing(10.2))
  expect outcomes(job) == "usable; usable; usable; rework, back for 55, 1 of 60"
  expect total(job) == "EUR 620.00, 505.00 minutes"
}

test "an added operation is charged for unstarted parts, and not at all for no parts" {
  job = Job { ..adding(samples.coat, "Coat", :finish), groups: [] }
  expect total(job) == "EUR 100.00, 75.00 minutes"

  empty = Job { ..job, unstarted: 0 }
  expect total(empty) == "EUR 0.00, 0.00 minutes" and quote(empty).price.lines.is_empty()
}

test "an added finishing step that follows a recut gets only its planned run" {
  var job = only_after(samples.inspect, adding(57, "Coat", :finish, with_honing(10.1)))
  job.dimensions[0].revised.nominal = 39.9
  expect outcomes(job) == "rework, back for 55, back for 57, 1 of 50, 1 of 60"
}

test "an added hole's other cuts are extra runs, before or after its added one" {
  var job = only_after(samples.drill, with_keyway())
  job.dimensions[3].cuts = [20, 25, 30].map(operation => Cut { operation })
  expect outcomes(job) == "rework, back for 25, 1 of 20, 1 of 30"
}

test "hardened parts go back for a hard operation whose place is before hardening" {
  var job = only_after(samples.harden, adding(35, "Hone", :hard))
  job.dimensions[1].cuts.push(Cut { operation: 35, max_removal: 0.2 })
  job.dimensions[1].revised.nominal = 10.4
  expect outcomes(job) == "rework, back for 35, 1 of 35"

  job.dimensions[1].revised.nominal = 10.4001
  expect outcomes(job) == "measure, hardened"
}

test "measuring can't save parts that have missed an added soft operation" {
  var job = only_after(samples.harden, with_keyway())
  job.dimensions[1].revised.nominal = 10.05
  expect outcomes(job) == "scrap, no 25 Mill, hardened"
}
