// The library's entry point. `quote` sorts a job's started parts by the revised drawing, and prices
// the change.

pub module

import json { Json }
import ./drawing { Dimension, Range }
import ./fit
import ./job { Count, Group, Invalid, Job, is_consistent }
import ./off_plan
import ./pricing { Lot, Price, TooLarge }
import ./routing { OperationNumber }
import ./rules
import ./sizing { SizedDimension }
import ./sorting { Decision, Verdict }
import ./soundness
import ./staging { Stage }

// Scrap includes the parts that were already rejects.
pub data Tally { usable: Int, rework: Int, scrap: Int }

pub data SortedGroup {
  after: OperationNumber,
  parts: Tally,
  rejects: Count,
  verdict: Verdict,                   // on the good parts
  keeps: List<OperationNumber> = [],  // the dropped operations that they still go through
}

// One new part has to be started for each scrapped one.
pub data Replacements {
  charged: Int,  // for parts that the revision scraps
  free: Int,     // for parts that were already rejects
}

pub data Quote {
  groups: List<SortedGroup>,  // in the job's order
  parts: Tally,
  unstarted: Count = 0,  // They aren't among `parts`.
  replacements: Replacements,
  price: Price,
  needs_other_blank: List<Text>,  // the dimensions that can't be made from the planned blank
}

pub Quote is Json

pub fn quote(job: Job) -> Quote fails Invalid | TooLarge {
  // A job that contradicts itself gets no quote.
  claim if succeeds { is_consistent(job) }

  // Every started part is counted once, in its own group and in the totals.
  claim if succeeds {
    result.groups.size == job.groups.size
      and every at, group in job.groups { is_counted_once(group, result.groups[at]) }
  }

  claim if succeeds {
    result.parts.usable == result.groups.sum(group => group.parts.usable)
      and result.parts.rework == result.groups.sum(group => group.parts.rework)
      and result.parts.scrap == result.groups.sum(group => group.parts.scrap)
  }

  claim if succeeds {
    result.parts.usable + result.parts.rework + result.parts.scrap
      == job.groups.sum(group => group.good + group.rejects)
  }

  claim if succeeds { result.unstarted == job.unstarted }

  // No part is kept that would need metal put back, or a step that hardening rules out, and no
  // group is scrapped that rework could save.
  claim if succeeds {
    every at, group in job.groups {
      soundness.is_sound_decision(
        decision_on(result.groups[at]),
        dimensions_of(job, group),
        stage_of(job, group),
      )
    }
  }

  // The customer doesn't pay for a measured size that was already wrong for the old drawing.
  claim if succeeds {
    every at, group in job.groups {
      off_plan.charges_no_fault(
        result.groups[at].verdict,
        job.dimensions,
        group.measured,
        stage_of(job, group),
      )
    }
  }

  // A group's counts, and the other groups, have no say in its verdict.
  claim if succeeds {
    every at, group in job.groups {
      decision_on(result.groups[at])
        == sorting.decide(dimensions_of(job, group), stage_of(job, group))
    }
  }

  // The price is that of the good parts alone.
  claim if succeeds {
    pricing.is_price_of(
      result.price,
      good_parts(job, result),
      job.unstarted,
      job.operations,
      job.blank_cost,
    )
  }

  claim if succeeds {
    pricing.are_lines_of(result.price.lines, good_parts(job, result), job.unstarted, job.operations)
  }

  claim if succeeds and every group in result.groups { group.verdict is :usable } {
    if every operation in job.operations { operation.route == :both } {
      result.price.total == 0 and result.price.minutes == 0
    } else if every operation in job.operations { operation.route != :added } {
      result.price.total <= 0 and result.price.minutes <= 0
    }
  }

  claim if succeeds {
    result.replacements.charged == result.price.blanks
      and result.replacements.free == job.groups.sum(group => group.rejects)
      and result.replacements.charged + result.replacements.free == result.parts.scrap
  }

  job.check()

  // Every count of parts below is at most this one.
  started = job.groups.sum(group => i128(group.good) + i128(group.rejects))
  if started + job.unstarted > Int.max_value() { fail TooLarge {} }

  added_holes = drawing.added_holes(job.dimensions)
  lots = List.filled_by(job.groups.size, at => good_lot(job, at, added_holes))
  price = pricing.price(lots, job.unstarted, job.operations, job.blank_cost)
  groups = List.filled_by(lots.size, at => with_rejects(lots[at], job.groups[at].rejects))
  proof if lots.all(lot => lot.verdict is :usable)
      and job.operations.all(each => each.route != :added) {
    pricing.usable_is_free(price, lots, job.unstarted, job.operations, job.blank_cost)
  }

  proof scrap_adds_up(job.groups, lots, groups)
  dropped = routing.numbers_with(:dropped, job.operations)
  Quote {
    parts: Tally {
      usable: groups.sum(group => group.parts.usable),
      rework: groups.sum(group => group.parts.rework),
      scrap: groups.sum(group => group.parts.scrap),
    },
    groups,
    unstarted: job.unstarted,
    replacements: Replacements {
      charged: price.blanks,
      free: job.groups.sum(group => group.rejects),
    },
    price,
    needs_other_blank: job.dimensions
      .filter(each => not fit.blank_suits(each.without_cuts_at(dropped)))
      .map(each => each.name),
  }
}

// Decides what becomes of the good parts of the group at this index.
fn good_lot(job: Job, at: Size, added_holes: Set<Text>) -> Lot {
  proved require at < job.groups.size and rules.has_distinct_numbers(job.operations)
  proved require every dimension in job.dimensions { rules.is_planned(dimension, job.operations) }
  proved require rules.are_added_holes(added_holes, job.dimensions)

  group = job.groups[at]
  stage = Stage(job.operations, group.after)
  dimensions = sizing.size_each(job.dimensions, added_holes, group.measured, stage)
  Decision { verdict, keeps } = sorting.decide(dimensions, stage)
  off_plan.check(verdict, job.dimensions, group.measured, stage, "group {at + 1}")
  Lot { after: group.after, good: group.good, verdict, keeps }
}

fn with_rejects(lot: Lot, rejects: Count) -> SortedGroup {
  parts = match lot.verdict {
    :usable => Tally { usable: lot.good, rework: 0, scrap: rejects }
    :rework(_) => Tally { usable: 0, rework: lot.good, scrap: rejects }
    :scrap(_) => Tally { usable: 0, rework: 0, scrap: lot.good + rejects }
  }

  SortedGroup { after: lot.after, parts, rejects, verdict: lot.verdict, keeps: lot.keeps }
}

spec fn is_counted_once(group: Group, sorted: SortedGroup) -> Bool {
  sorted.after == group.after
    and sorted.rejects == group.rejects
    and sorted.parts.usable == (if sorted.verdict is :usable { group.good } else { 0 })
    and sorted.parts.rework == (if sorted.verdict is :rework(_) { group.good } else { 0 })
    and sorted.parts.scrap
      == group.rejects + (if sorted.verdict is :scrap(_) { group.good } else { 0 })
}

internal spec fn decision_on(group: SortedGroup) -> Decision {
  Decision { verdict: group.verdict, keeps: group.keeps }
}

internal spec fn stage_of(job: Job, group: Group) -> Stage {
  require rules.has_distinct_numbers(job.operations)

  Stage(job.operations, group.after)
}

internal spec fn size_in(job: Job, group: Group, dimension: Dimension) -> Range? {
  require rules.has_distinct_numbers(job.operations)

  sizing.size_of(dimension, job.dimensions, group.measured, stage_of(job, group))
}

internal spec fn sized_in(job: Job, group: Group, dimension: Dimension) -> SizedDimension {
  require rules.has_distinct_numbers(job.operations)

  sizing.sized(dimension, size_in(job, group, dimension), stage_of(job, group))
}

internal spec fn dimensions_of(job: Job, group: Group) -> [SizedDimension] {
  require rules.has_distinct_numbers(job.operations)

  job.dimensions.map(dimension => sized_in(job, group, dimension))
}

internal spec fn good_parts(job: Job, quote: Quote) -> [Lot] {
  range_list(0, min(job.groups.size, quote.groups.size)).map(at => {
    Lot {
      after: job.groups[at].after,
      good: job.groups[at].good,
      verdict: quote.groups[at].verdict,
      keeps: quote.groups[at].keeps,
    }
  })
}

proof fn scrap_adds_up(groups: [Group], lots: [Lot], sorted: [SortedGroup]) {
  require groups.size == lots.size and sorted.size == lots.size
  require every at, lot in lots {
    sorted[at].parts.scrap
      == groups[at].rejects + (if lot.verdict is :scrap(_) { lot.good } else { 0 })
  }

  claim sorted.sum(group => group.parts.scrap)
    == groups.sum(group => group.rejects)
      + lots.sum(lot => if lot.verdict is :scrap(_) { lot.good } else { 0 })

  if lots.size > 0 {
    last = lots.size - 1
    scrap_adds_up(groups[..last], lots[..last], sorted[..last])
  }
}
