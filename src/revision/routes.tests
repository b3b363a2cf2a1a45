// Revisions that add or drop operations. Unless a test says otherwise, there are 10 unstarted
// parts, and groups of 20 after turning, drilling, hardening and inspection.

import ./drawing { Cut, Dimension }
import ./job { Group, Job }
import ./revision { SortedGroup, quote }
import ./samples { adding, dropping, range, size, with_honing, with_keyway }
import ./routing

// Says what becomes of each group, as in "usable; rework, 1 of 30".
fn outcomes(job: Job) -> Text { quote(job).groups.map(outcome).join("; ") }

fn outcome(group: SortedGroup) -> Text {
  var words = List<Text>()
  match group.verdict {
    :usable => words.push("usable")
    :rework(rework) => {
      words.push("rework")
      words += rework.extra_runs.map(each => "{each.runs} of {each.operation}")
    }
    :scrap(scrap) => {
      words.push(if scrap.is_worth_measuring { "measure" } else { "scrap" })
      words += scrap.faults.map(fault => "{fault.reason}")
    }
  }

  words.join(", ")
}

fn total(job: Job) -> Text {
  price = quote(job).price
  "EUR {price.total}, {price.minutes} minutes"
}

fn only_after(after: routing.OperationNumber, job: Job) -> Job {
  Job { ..job, groups: [Group { after, good: 20 }] }
}

// The bore is honed as far as this, in a group that has passed the honing's place.
fn honed_late(nominal: drawing.Length) -> Job { only_after(samples.inspect, with_honing(nominal)) }

test "an added cut needs its stock, even on parts that have passed its place" {
  job = with_honing(10.0999)
  lean = "measure, too_little_metal"
  expect outcomes(job) == "usable; {lean}; {lean}; {lean}"
  expect total(job) == "EUR 2620.00, 1510.00 minutes"
}

test "an added cut gets extra runs as any cut that's ahead does" {
  expect total(with_honing(10.2001)) == "EUR 970.00, 785.00 minutes"
  expect quote(honed_late(10.4)).parts.rework == 20
  expect quote(honed_late(10.4001)).parts.scrap == 20
}

test "sizes can be measured before an added cut, which is worth it if some part could be honed" {
  expect outcomes(honed_late(10)) == "measure, too_little_metal"
  expect outcomes(honed_late(9.9999)) == "scrap, too_little_metal"
  expect outcomes(honed_late(10.5)) == "measure, hardened"
  expect outcomes(honed_late(10.5001)) == "scrap, hardened"

  var job = only_after(samples.drill, with_honing(10.0999))
  job.groups[0].measured["bore"] = range(10, 10.0999)
  expect outcomes(job) == "usable"
}
