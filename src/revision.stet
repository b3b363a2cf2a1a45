// The library's entry point. `quote` sorts a job's started parts by the revised drawing, and prices
// the change.

import json { Json }
import ./fit
import ./job { Count, Group, Job }
import ./pricing { Lot, Price, TooLarge }
import ./routing { OperationNumber }
import ./sorting { Stage, Verdict }

// Scrap includes the parts that were already rejects.
pub data Tally { usable: Int, rework: Int, scrap: Int }

pub data SortedGroup {
  after: OperationNumber,
  parts: Tally,
  rejects: Count,
  verdict: Verdict,  // on the good parts
}

// One new part has to be started for each scrapped one.
pub data Replacements {
  charged: Int,  // for parts that the revision scraps
  free: Int,     // for parts that were already rejects
}

pub data Quote {
  groups: List<SortedGroup>,  // in the job's order
  parts: Tally,
  replacements: Replacements,
  price: Price,
  needs_other_blank: List<Text>,  // the dimensions that can't be made from the planned blank
}

pub Quote is Json

// Fails with a job.Invalid or a pricing.TooLarge.
pub fn quote(job: Job) -> Quote {
  job.check()

  // Every count below is a part of this one.
  started = job.groups.sum(group => i128(group.good) + i128(group.rejects))
  if started > Int.max_value() { fail TooLarge {} }

  lots = job.groups.map(group => good_lot(job, group))
  price = pricing.price(lots, job.operations, job.blank_cost)
  groups = List.filled_by(lots.size, at => with_rejects(lots[at], job.groups[at].rejects))
  Quote {
    parts: Tally {
      usable: groups.sum(group => group.parts.usable),
      rework: groups.sum(group => group.parts.rework),
      scrap: groups.sum(group => group.parts.scrap),
    },
    groups,
    replacements: Replacements {
      charged: price.blanks,
      free: job.groups.sum(group => group.rejects),
    },
    price,
    needs_other_blank: job.dimensions
      .filter(each => not fit.blank_suits(each))
      .map(each => each.name),
  }
}

fn good_lot(job: Job, group: Group) -> Lot {
  stage = Stage { after: group.after, measured: group.measured }
  verdict = sorting.decide(job.dimensions, job.operations, stage)
  Lot { after: group.after, good: group.good, verdict }
}

fn with_rejects(lot: Lot, rejects: Count) -> SortedGroup {
  parts = match lot.verdict {
    :usable => Tally { usable: lot.good, rework: 0, scrap: rejects }
    :rework(_) => Tally { usable: 0, rework: lot.good, scrap: rejects }
    :scrap(_) => Tally { usable: 0, rework: 0, scrap: lot.good + rejects }
  }

  SortedGroup { after: lot.after, parts, rejects, verdict: lot.verdict }
}
