// The library's entry point. `quote` sorts a job's started parts by the revised drawing, and prices
// the change.

pub module

import json { Json }
import ./drawing
import ./fit
import ./job { Count, Group, Invalid, Job, is_consistent }
import ./off_plan
import ./pricing { Lot, Price, TooLarge }
import ./promises { decision_on, dimensions_of, sorts_fairly, stage_of }
import ./routing { OperationNumber }
import ./rules
import ./sizing
import ./sorting { Decision, Verdict, decide }
import ./soundness
import ./staging { Stage }

// Scrap includes the parts that were already rejects.
pub data Tally { usable: Int, rework: Int, scrap: Int }

pub data SortedGroup {
  after: OperationNumber,
  parts: Tally,
  rejects: Count,
  verdict: Verdict,                   // on the good parts
  keeps: List<OperationNumber> = [],  // the dropped operations that they still go through
}

// One new part has to be started for each scrapped one.
pub data Replacements {
  charged: Int,  // for parts that the revision scraps
  free: Int,     // for parts that were already rejects
}

pub data Quote {
  groups: List<SortedGroup>,  // in the job's order
  parts: Tally,
  unstarted: Count = 0,  // They aren't among `parts`.
  replacements: Replacements,
  price: Price,
  needs_other_blank: List<Text>,  // the dimensions that can't be made from the planned blank
}

pub Quote is Json

// A job that contradicts itself gets no quote. The other claims are spelled out in promises.stet.
pub fn quote(job: Job) -> Quote fails Invalid | TooLarge {
  claim if succeeds { is_consistent(job) }
  claim if succeeds { promises.counts_every_part(job, result) }
  claim if succeeds { promises.prices_good_parts(job, result) }
  claim if succeeds { promises.keeps_usable_free(job, result) }
  claim if succeeds { promises.replaces_all_scrap(job, result) }
  claim if succeeds {
    every at, group in job.groups { sorts_fairly(job, group, decision_on(result.groups[at])) }
  }

  // A group's counts, and the other groups, have no say in its verdict.
  claim if succeeds {
    every at, group in job.groups {
      decision_on(result.groups[at]) == decide(dimensions_of(job, group), stage_of(job, group))
    }
  }

  job.check()

  // Every count of parts below is at most this one.
  started = job.groups.sum(group => i128(group.good) + i128(group.rejects))
  if started + job.unstarted > Int.max_value() { fail TooLarge {} }

  added_holes = drawing.added_holes(job.dimensions)
  lots = List.filled_by(job.groups.size, at => {
    good_lot(job, job.groups[at], added_holes, "group {at + 1}")
  })

  price = pricing.price(lots, job.unstarted, job.operations, job.blank_cost)
  groups = List.filled_by(lots.size, at => with_rejects(lots[at], job.groups[at].rejects))
  proof if lots.all(lot => lot.verdict is :usable)
      and job.operations.all(each => each.route != :added) {
    pricing.usable_is_free(price, lots, job.unstarted, job.operations, job.blank_cost)
  }

  proof scrap_adds_up(job.groups, lots, groups)
  dropped = routing.numbers_with(:dropped, job.operations)
  Quote {
    parts: Tally {
      usable: groups.sum(group => group.parts.usable),
      rework: groups.sum(group => group.parts.rework),
      scrap: groups.sum(group => group.parts.scrap),
    },
    groups,
    unstarted: job.unstarted,
    replacements: Replacements {
      charged: price.blanks,
      free: job.groups.sum(group => group.rejects),
    },
    price,
    needs_other_blank: job.dimensions
      .filter(each => not fit.blank_suits(each.without_cuts_at(dropped)))
      .map(each => each.name),
  }
}

// Decides what becomes of a group's good parts. Fails if that would charge for the shop's fault.
fn good_lot(job: Job, group: Group, added_holes: Set<Text>, place: Str) -> Lot {
  proved require rules.has_distinct_numbers(job.operations)
  proved require every dimension in job.dimensions { rules.is_planned(dimension, job.operations) }
  proved require rules.are_added_holes(added_holes, job.dimensions)

  claim if succeeds { result.after == group.after and result.good == group.good }
  claim if succeeds {
    decision = Decision { verdict: result.verdict, keeps: result.keeps }
    sorts_fairly(job, group, decision)
      and decision == decide(dimensions_of(job, group), stage_of(job, group))
  }

  stage = Stage(job.operations, group.after)
  dimensions = sizing.size_each(job.dimensions, added_holes, group.measured, stage)
  Decision { verdict, keeps } = decide(dimensions, stage)
  off_plan.check(verdict, job.dimensions, group.measured, stage, place)
  Lot { after: group.after, good: group.good, verdict, keeps }
}

fn with_rejects(lot: Lot, rejects: Count) -> SortedGroup {
  parts = match lot.verdict {
    :usable => Tally { usable: lot.good, rework: 0, scrap: rejects }
    :rework(_) => Tally { usable: 0, rework: lot.good, scrap: rejects }
    :scrap(_) => Tally { usable: 0, rework: 0, scrap: lot.good + rejects }
  }

  SortedGroup { after: lot.after, parts, rejects, verdict: lot.verdict, keeps: lot.keeps }
}

proof fn scrap_adds_up(groups: [Group], lots: [Lot], sorted: [SortedGroup]) {
  require groups.size == lots.size and sorted.size == lots.size
  require every at, lot in lots {
    sorted[at].parts.scrap
      == groups[at].rejects + (if lot.verdict is :scrap(_) { lot.good } else { 0 })
  }

  claim sorted.sum(group => group.parts.scrap)
    == groups.sum(group => group.rejects)
      + lots.sum(lot => if lot.verdict is :scrap(_) { lot.good } else { 0 })

  if lots.size > 0 {
    last = lots.size - 1
    scrap_adds_up(groups[..last], lots[..last], sorted[..last])
  }
}
