// What `quote` promises, in the terms of rules.stet and soundness.stet.

import ./drawing { Dimension, Range }
import ./job { Group, Job }
import ./off_plan
import ./pricing { Lot }
import ./revision { Quote, SortedGroup }
import ./rules
import ./sizing { SizedDimension }
import ./sorting { Decision }
import ./soundness
import ./staging { Stage }

// Every started part is counted once, in its own group and in the totals.
pub spec fn counts_every_part(job: Job, quote: Quote) -> Bool {
  Quote { groups, parts, .. } = quote
  groups.size == job.groups.size
    and (every at, group in job.groups { is_counted_once(group, groups[at]) })
    and parts.usable == groups.sum(group => group.parts.usable)
    and parts.rework == groups.sum(group => group.parts.rework)
    and parts.scrap == groups.sum(group => group.parts.scrap)
    and parts.usable + parts.rework + parts.scrap
      == job.groups.sum(group => group.good + group.rejects)
    and quote.unstarted == job.unstarted
}

spec fn is_counted_once(group: Group, sorted: SortedGroup) -> Bool {
  sorted.after == group.after
    and sorted.rejects == group.rejects
    and sorted.parts.usable == (if sorted.verdict is :usable { group.good } else { 0 })
    and sorted.parts.rework == (if sorted.verdict is :rework(_) { group.good } else { 0 })
    and sorted.parts.scrap
      == group.rejects + (if sorted.verdict is :scrap(_) { group.good } else { 0 })
}

// No part is kept that would need metal put back, or a step that hardening rules out, and no group
// is scrapped that rework could save. Nor does the customer pay for a measured size that was
// already wrong for the old drawing.
pub spec fn sorts_fairly(job: Job, group: Group, decision: Decision) -> Bool {
  opaque

  require rules.has_distinct_numbers(job.operations)

  stage = stage_of(job, group)
  soundness.is_sound_decision(decision, dimensions_of(job, group), stage)
    and off_plan.charges_no_fault(decision.verdict, job.dimensions, group.measured, stage)
}

// A group's counts, and the other groups, have no say in its verdict.
pub spec fn is_decided_alone(job: Job, group: Group, decision: Decision) -> Bool {
  opaque

  require rules.has_distinct_numbers(job.operations)

  dimensions = dimensions_of(job, group)
  soundness.are_planned(dimensions, job.operations)
    and decision == sorting.decide(dimensions, stage_of(job, group))
}

// The price and its lines are those of the good parts alone.
pub spec fn prices_good_parts(job: Job, quote: Quote) -> Bool {
  lots = good_parts(job, quote)
  pricing.is_price_of(quote.price, lots, job.unstarted, job.operations, job.blank_cost)
    and pricing.are_lines_of(quote.price.lines, lots, job.unstarted, job.operations)
}

// If all of the parts are usable, only an added operation costs anything, and only a dropped one
// saves anything.
pub spec fn keeps_usable_free(job: Job, quote: Quote) -> Bool {
  if any group in quote.groups { group.verdict is not :usable } { return true }
  if any operation in job.operations { operation.route == :added } { return true }

  if every operation in job.operations { operation.route == :both } {
    quote.price.total == 0 and quote.price.minutes == 0
  } else {
    quote.price.total <= 0 and quote.price.minutes <= 0
  }
}

// Each scrapped part has one replacement, which is free if the part was already a reject.
pub spec fn replaces_all_scrap(job: Job, quote: Quote) -> Bool {
  quote.replacements.charged == quote.price.blanks
    and quote.replacements.free == job.groups.sum(group => group.rejects)
    and quote.replacements.charged + quote.replacements.free == quote.parts.scrap
}

pub spec fn stage_of(job: Job, group: Group) -> Stage {
  require rules.has_distinct_numbers(job.operations)

  Stage(job.operations, group.after)
}

pub spec fn size_in(job: Job, group: Group, dimension: Dimension) -> Range? {
  require rules.has_distinct_numbers(job.operations)

  sizing.size_of(dimension, job.dimensions, group.measured, stage_of(job, group))
}

pub spec fn sized_in(job: Job, group: Group, dimension: Dimension) -> SizedDimension {
  require rules.has_distinct_numbers(job.operations)

  sizing.sized(dimension, size_in(job, group, dimension), stage_of(job, group))
}

pub spec fn dimensions_of(job: Job, group: Group) -> [SizedDimension] {
  require rules.has_distinct_numbers(job.operations)

  job.dimensions.map(dimension => sized_in(job, group, dimension))
}

pub spec fn decision_on(group: SortedGroup) -> Decision {
  Decision { verdict: group.verdict, keeps: group.keeps }
}

pub spec fn good_parts(job: Job, quote: Quote) -> [Lot] {
  range_list(0, min(job.groups.size, quote.groups.size)).map(at => {
    Lot {
      after: job.groups[at].after,
      good: job.groups[at].good,
      verdict: quote.groups[at].verdict,
      keeps: quote.groups[at].keeps,
    }
  })
}
