// The library's entry point. `quote` sorts a job's started parts by the revised drawing, and prices
// the change.

pub module

import json { Json }
import ./drawing
import ./fit
import ./job { Count, Group, Invalid, Job, is_consistent }
import ./off_plan
import ./pricing { Lot, Price, TooLarge }
import ./promises { dimensions_of, is_decided_alone, sorts_fairly }
import ./routing { OperationNumber }
import ./rules
import ./sizing
import ./sorting { Decision, Verdict, decide }
import ./staging { Stage }

// Scrap includes the parts that were already rejects.
pub data Tally { usable: Int, rework: Int, scrap: Int }

pub data SortedGroup {
  after: OperationNumber,
  parts: Tally,
  rejects: Count,
  verdict: Verdict,                   // on the good parts
  keeps: List<OperationNumber> = [],  // the dropped operations that they still go through
}

// One new part has to be started for each scrapped one.
pub data Replacements {
  charged: Int,  // for parts that the revision scraps
  free: Int,     // for parts that were already rejects
}

pub data Quote {
  groups: List<SortedGroup>,  // in the job's order
  parts: Tally,
  unstarted: Count = 0,  // They aren't among `parts`.
  replacements: Replacements,
  price: Price,
  needs_other_blank: List<Text>,  // the dimensions that can't be made from the planned blank
}

pub Quote is Json

// A job that contradicts itself gets no quote. The other claims are spelled out in promises.stet.
pub fn quote(job: Job) -> Quote fails Invalid | TooLarge {
  claim if succeeds { is_consistent(job) }
  claim if succeeds { promises.counts_every_part(job, result) }
  claim if succeeds { promises.prices_good_parts(job, result) }
  claim if succeeds { promises.keeps_usable_free(job, result) }
  claim if succeeds { promises.replaces_all_scrap(job, result) }
  claim if succeeds {
    every at, group in job.groups {
      decision = promises.decision_on(result.groups[at])
      sorts_fairly(job, group, decision) and is_decided_alone(job, group, decision)
    }
  }

  job.check()

  // Every count of parts below is at most this one.
  started = job.groups.sum(group => i128(group.good) + i128(group.rejects))
  if started + job.unstarted > Int.max_value() { fail TooLarge {} }

  lots = good_lots(job)
  price = pricing.price(lots, job.unstarted, job.operations, job.blank_cost)
  groups = List.filled_by(lots.size, at => with_rejects(lots[at], job.groups[at].rejects))
  proof if lots.all(lot => lot.verdict is :usable)
      and job.operations.all(each => each.route != :added) {
    pricing.usable_is_free(price, lots, job.unstarted, job.operations, job.blank_cost)
  }

  proof scrap_adds_up(job.groups, lots, groups)
  dropped = routing.numbers_with(:dropped, job.operations)
  Quote {
    parts: Tally {
      usable: groups.sum(group => group.parts.usable),
      rework: groups.sum(group => group.parts.rework),
      scrap: groups.sum(group => group.parts.scrap),
    },
    groups,
    unstarted: job.unstarted,
    replacements: Replacements {
      charged: price.blanks,
      free: job.groups.sum(group => group.rejects),
    },
    price,
    needs_other_blank: job.dimensions
      .filter(each => not fit.blank_suits(each.without_cuts_at(dropped)))
      .map(each => each.name),
  }
}

// Decides what becomes of each group's good parts. Fails if that would charge for the shop's fault.
fn good_lots(job: Job) -> List<Lot> {
  proved require rules.has_distinct_numbers(job.operations)
  proved require every dimension in job.dimensions { rules.is_planned(dimension, job.operations) }

  claim if succeeds {
    result.size == job.groups.size
      and every at, lot in result { is_lot_of(job, job.groups[at], lot) }
  }

  added_holes = drawing.added_holes(job.dimensions)
  var lots = List<Lot>()
  for at, group in job.groups {
    invariant lots.size == at and every done, lot in lots { is_lot_of(job, job.groups[done], lot) }

    stage = Stage(job.operations, group.after)
    dimensions = sizing.size_each(job.dimensions, added_holes, group.measured, stage)
    prove dimensions == dimensions_of(job, group)
    Decision { verdict, keeps } = decide(dimensions, stage)
    off_plan.check(verdict, job.dimensions, group.measured, stage, "group {at + 1}")
    lots.push(Lot { after: group.after, good: group.good, verdict, keeps })
  }

  lots
}

fn with_rejects(lot: Lot, rejects: Count) -> SortedGroup {
  parts = match lot.verdict {
    :usable => Tally { usable: lot.good, rework: 0, scrap: rejects }
    :rework(_) => Tally { usable: 0, rework: lot.good, scrap: rejects }
    :scrap(_) => Tally { usable: 0, rework: 0, scrap: lot.good + rejects }
  }

  SortedGroup { after: lot.after, parts, rejects, verdict: lot.verdict, keeps: lot.keeps }
}

spec fn is_lot_of(job: Job, group: Group, lot: Lot) -> Bool {
  require rules.has_distinct_numbers(job.operations)

  decision = Decision { verdict: lot.verdict, keeps: lot.keeps }
  lot.after == group.after
    and lot.good == group.good
    and sorts_fairly(job, group, decision)
    and is_decided_alone(job, group, decision)
}

proof fn scrap_adds_up(groups: [Group], lots: [Lot], sorted: [SortedGroup]) {
  require groups.size == lots.size and sorted.size == lots.size
  require every at, lot in lots {
    sorted[at].parts.scrap
      == groups[at].rejects + (if lot.verdict is :scrap(_) { lot.good } else { 0 })
  }

  claim sorted.sum(group => group.parts.scrap)
    == groups.sum(group => group.rejects)
      + lots.sum(lot => if lot.verdict is :scrap(_) { lot.good } else { 0 })

  if lots.size > 0 {
    last = lots.size - 1
    scrap_adds_up(groups[..last], lots[..last], sorted[..last])
  }
}
