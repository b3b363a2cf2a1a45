// Puts the library's answers into a few words, so that all of the tests spell them the same way.

import ./drawing { Dimension, Range }
import ./job { Invalid, Job }
import ./revision { SortedGroup, quote }
import ./routing { OperationNumber }
import ./samples
import ./sizing
import ./sorting { Verdict }
import ./staging { Stage }

// As in "usable", "rework, back for 25, 2 of 30" or "scrap, no 25 Mill, bore hardened". Scrap is
// spelled "measure" if it comes with the hint that measuring may save some.
pub fn outcome(verdict: Verdict) -> Text {
  var words = List<Text>()
  match verdict {
    :usable => words.push("usable")
    :rework(rework) => {
      words.push("rework")
      words += rework.goes_back_for.map(number => "back for {number}")
      words += rework.extra_runs.map(each => "{each.runs} of {each.operation}")
    }
    :scrap(scrap) => {
      words.push(if scrap.is_worth_measuring { "measure" } else { "scrap" })
      words += scrap.ruled_out.map(each => "no {each.operation} {each.name}")
      words += scrap.faults.map(fault => "{fault.misfit.dimension} {fault.reason}")
    }
  }

  words.join(", ")
}

// The outcome for a group with just these dimensions, and these measured sizes.
pub fn decided(
  dimensions: [Dimension],
  after: OperationNumber,
  sizes: [(Text, Range)] = [],
  operations: List<routing.Operation> = samples.operations,
) -> Text {
  measured = Map.of_pairs(sizes)
  added_holes = drawing.added_holes(dimensions)
  stage = Stage(operations, after)
  sized = sizing.size_each(dimensions, added_holes, measured, stage)
  outcome(sorting.decide(sized, stage).verdict)
}

// What becomes of each group, as in "usable, keep 50; rework, 1 of 30".
pub fn outcomes(job: Job) -> Text { quote(job).groups.map(outcome_and_keeps).join("; ") }

fn outcome_and_keeps(group: SortedGroup) -> Text {
  outcome(group.verdict) + group.keeps.map(number => ", keep {number}").join("")
}

pub fn total(job: Job) -> Text {
  price = quote(job).price
  "EUR {price.total}, {price.minutes} minutes"
}

// The outcomes and the total, or else why the job is refused.
pub fn summary(job: Job) -> Text {
  groups = outcomes(job) catch Invalid(e) { return refusal(e) }
  "{groups}: {total(job)}"
}

// The summary of one group that the revision leaves alone.
pub const free = "usable: EUR 0.00, 0.00 minutes"

// A line's rework runs, replacements, planned runs and saved runs, and then its cost.
pub fn line_at(number: OperationNumber, job: Job) -> Text {
  price = quote(job).price
  line = price.lines.first_where(each => each.operation == number) else return "none"
  "{line.rework_runs} + {line.replacements} + {line.planned_runs} - {line.saved_runs}: {line.cost}"
}

// What the job's own check finds, before any group is sorted.
pub fn mistake_of(job: Job) -> Text {
  job.check() catch e { return refusal(e) }
  "none"
}

fn refusal(invalid: Invalid) -> Text { "{invalid.place}: {invalid.mistake.name}" }
