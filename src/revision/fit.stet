// Decides whether one dimension of a started part can still be made to the new drawing.

pub module

import ./drawing { Cut, Dimension, Mm, Range }
import ./routing { ExtraRuns, runs_at, with_runs }
import ./rules
import ./staging { Stage }

pub table Reason   | text: Str {
  too_little_metal | "too little metal is left"
  misplaced        | "a position can't be moved"
  hardened         | "it can't be cut that far after hardening"
  too_much_metal   | "the operations can't remove that much"
}

pub type Fit =
  | fits              // The operations that are still ahead, if any, will bring it to size.
  | recut(List<Cut>)  // It will fit if each of these cuts gets its extra runs.
  | scrap(Reason)

// What a dimension asks of a rework, before the group's other dimensions have a say.
internal type Need = fits | runs(List<ExtraRuns>) | scrap(Reason)

// Tries one extra run of each cut that isn't ruled out, and then more runs of a soft one.
internal fn need(dimension: Dimension, size: Range?, stage: Stage) -> Need {
  proved require rules.is_planned(dimension, stage.operations)

  claim if result is :runs(runs) { rules.are_allowed(runs, stage) }
  claim if result is :runs(runs) { not rules.is_lost(dimension, size, runs, stage) }
  claim (result is :fits) == rules.can_be_finished(dimension, size, stage, [], [])
  claim (result is :scrap(_)) == rules.is_beyond_saving(dimension, size, stage)
  claim if result is :scrap(reason) {
    (reason == :too_little_metal) == rules.lacks_metal(dimension, size, stage)
  }

  claim if result is :scrap(reason) and rules.can_be_cut_soft(dimension, stage) {
    reason == :too_little_metal and rules.lacks_metal(dimension, size, stage)
  }

  claim if result is :scrap(_) and size is none { rules.has_missed_a_cut(dimension, stage) }

  match judge(dimension, size, stage.one_run_each, stage) {
    :fits => :fits
    :recut(cuts) => {
      runs = one_run_of(cuts)
      proof same_runs_remove_the_same(cuts, stage.one_run_each, runs)
      :runs(runs)
    }
    :scrap(reason) => {
      if reason == :too_much_metal and bulk_runs(dimension, size, stage) is some(runs) {
        return :runs(runs)
      }

      proof more_runs_are_no_help(dimension, size, stage)
      :scrap(reason)
    }
  }
}

// Runs the largest soft cut as often as it takes, and then each finer cut that's been made once.
// Returns none if no soft cut can remove metal.
fn bulk_runs(dimension: Dimension, size: Range?, stage: Stage) -> List<ExtraRuns>? {
  proved require rules.is_planned(dimension, stage.operations)
  proved require is_only_too_full(dimension, size, stage)

  claim (result is not none) == rules.can_be_cut_soft(dimension, stage)
  claim if result is some(runs) { rules.are_allowed(runs, stage) }
  claim if result is some(runs) { not rules.is_lost(dimension, size, runs, stage) }

  stock = try stock_between(dimension.kind, try size, dimension.revised.limits())
  soft = dimension.cuts.filter(cut => stage.cuts_soft(cut.operation))
  largest = try soft.max_by(cut => cut.max_removal else 0)
  most = try largest.max_removal
  if most == 0 { return none }

  ahead = cuts_ahead(dimension, stage)
  finer = dimension.cuts.filter(cut => was_followed_by(largest, cut, stage))
  left = stock.excess - removable(ahead) - removable(finer)
  runs = with_runs(one_run_of(finer), largest.operation, left.units.ceil_div(most.units))

  prove rules.is_rising(finer)
  proof once_each_removes(finer, runs)
  spec extra = if left > 0 { [largest] + finer } else { finer }
  prove rules.is_permitted(extra, dimension, runs, stage)
  prove rules.removal(extra, runs) >= left.units + removable(finer).units
  prove rules.can_be_finished(dimension, size, stage, extra, runs)
  runs
}

fn one_run_of(cuts: [Cut]) -> List<ExtraRuns> {
  claim every number: Int {
    rules.runs_at(result, number) == if cuts.any(cut => cut.operation == number) { 1 } else { 0 }
  }

  cuts.map(cut => ExtraRuns { operation: cut.operation, runs: 1 })
}

// The parts may be anywhere in `size`, so the answer holds for the worst of them. It's none for a
// position that hasn't been cut. Each operation can have only its `allowed` extra runs.
internal fn judge(dimension: Dimension, size: Range?, allowed: [ExtraRuns], stage: Stage) -> Fit {
  proved require rules.is_rising(dimension.cuts)

  claim if result is not :scrap(_) { rules.needs_no_metal_back(dimension, size) }
  claim if result is :scrap(_) { rules.is_lost(dimension, size, allowed, stage) }
  claim (result is :fits) == rules.can_be_finished(dimension, size, stage, [], [])
  claim if result is :recut(cuts) { rules.can_be_finished(dimension, size, stage, cuts, allowed) }

  claim if result is :recut(cuts) { rules.is_permitted(cuts, dimension, allowed, stage) }
  claim if result is :recut(cuts) { rules.needs_every_cut(dimension, size, stage, cuts, allowed) }

  claim if rules.lacks_metal(dimension, size, stage) { result is :scrap(:too_little_metal) }
  claim if result is :scrap(reason) {
    match reason {
      :too_little_metal => rules.lacks_metal(dimension, size, stage)
      :misplaced => dimension.kind == :position and size is not none
      :hardened => any cut in dimension.cuts {
        cut.operation <= stage.after and rules.runs_at(allowed, cut.operation) == 0
      }
      :too_much_metal => is_only_too_full(dimension, size, stage)
    }
  }

  current = size else return make_up_cuts(dimension.cuts, allowed, stage)
  wanted = dimension.revised.limits()
  stock = stock_between(dimension.kind, current, wanted)
    else return if current.is_within(wanted) { :fits } else { :scrap(:misplaced) }

  ahead = cuts_ahead(dimension, stage)
  if stock.spare < stock_needed(dimension, ahead) { return :scrap(:too_little_metal) }
  if dimension.is_added_hole() { return make_up_cuts(dimension.cuts, allowed, stage) }
  if can_remove(ahead, stock.excess) { return :fits }

  options = recut_options(dimension.cuts, allowed, stage)
  left = stock.excess - removable(ahead)
  proof reach_decides(options, allowed, left)
  if options.sum(cut => reach(cut, allowed, left)) >= left {
    extra = needed_cuts(options, allowed, stage, left).reversed()
    proof reach_decides(extra, allowed, left)
    prove rules.repeats_finer_cuts(extra, options, stage)
    prove rules.is_permitted(extra, dimension, allowed, stage)
    prove every at in 0..extra.size {
      not rules.repeats_finer_cuts(extra.without(at), dimension.cuts, stage)
        or not removes(extra.without(at), allowed, left)
    } by {
      leaving_out_fails(extra, at, dimension.cuts, allowed, stage, left)
    }

    return :recut(extra)
  }

  // A permitted rework uses only some of the options, so it can't remove more than they all do.
  prove every extra: List<Cut> {
    if rules.is_permitted(extra, dimension, allowed, stage) { not removes(extra, allowed, left) }
  } by {
    fewer_remove_less(extra, options, allowed)
  }

  is_blocked =
    dimension.cuts.any(cut => cut.operation <= stage.after and not is_allowed(cut, allowed))
  :scrap(if is_blocked { :hardened } else { :too_much_metal })
}

// An added hole, or its position, takes all of its cuts, so the parts get an extra run of each
// operation that they've already had.
fn make_up_cuts(cuts: [Cut], allowed: [ExtraRuns], stage: Stage) -> Fit {
  proved require rules.is_rising(cuts)

  claim if result is :recut(extra) {
    every at in 0..extra.size {
      rules.has_had(stage, extra[at].operation)
        and cuts.has(extra[at])
        and not extra.without(at).has(extra[at])
    }
  }

  missed = cuts.filter(cut => stage.has_had(cut.operation))
  if missed.is_empty() { return :fits }
  if missed.all(cut => is_allowed(cut, allowed)) {
    :recut(missed.reversed())
  } else {
    :scrap(:hardened)
  }
}

// The cuts that can be run an extra time, in the order that a recut gives them up. Going back is
// given up last, since it spares a slow finishing operation from taking off the bulk.
fn recut_options(cuts: [Cut], allowed: [ExtraRuns], stage: Stage) -> List<Cut> {
  proved require rules.is_rising(cuts)

  claim every cut in result { cuts.has(cut) and rules.runs_at(allowed, cut.operation) > 0 }
  claim rules.has_each_once(result) and has_rougher_first(result, stage)
  claim rules.repeats_finer_cuts(result, cuts, stage)
  claim every cut in cuts {
    if is_repeatable(cut, cuts, allowed, stage) { result.has(cut) }
  }

  // A roughing cut is no use unless the finer cuts after it can be repeated too.
  done = cuts.filter(cut => stage.has_had(cut.operation))
  ruled_out = done.find_last_where(cut => not is_allowed(cut, allowed))
  repeatable = if ruled_out is some(at) { done[at + 1..] } else { done[..] }
  twice = cuts.filter(cut => not stage.has_had(cut.operation) and is_allowed(cut, allowed))

  prove rules.is_rising(done)
  twice.reversed() + repeatable
}

fn cuts_ahead(dimension: Dimension, stage: Stage) -> List<Cut> {
  claim result == dimension.cuts.filter(cut => not rules.has_had(stage, cut.operation))

  dimension.cuts.filter(cut => not stage.has_had(cut.operation))
}

fn was_followed_by(rougher: Cut, finer: Cut, stage: Stage) -> Bool {
  claim result == rules.was_followed_by(rougher, finer, stage)

  rougher.operation < finer.operation
    and stage.has_had(rougher.operation)
    and stage.has_had(finer.operation)
}

fn is_allowed(cut: Cut, allowed: [ExtraRuns]) -> Bool { runs_at(allowed, cut.operation) > 0 }

// Leaves out each of the options, in turn, that isn't needed to take off `amount`.
fn needed_cuts(options: [Cut], allowed: [ExtraRuns], stage: Stage, amount: Mm) -> List<Cut> {
  proved require amount > 0 and reach_of(options, allowed, amount) >= amount.units
  proved require rules.has_each_once(options) and has_rougher_first(options, stage)

  claim reach_of(result, allowed, amount) >= amount.units
  claim every cut in result { options.has(cut) }
  claim rules.has_each_once(result) and rules.repeats_finer_cuts(result, options, stage)
  claim are_needed(result, allowed, stage, amount, reach_of(result, allowed, amount) - amount.units)

  var kept = List<Cut>(), surplus = options.sum(cut => reach(cut, allowed, amount)) - amount
  for at, cut in options {
    invariant surplus >= 0
      and reach_of(kept, allowed, amount) + reach_of(options[at..], allowed, amount)
        == amount.units + surplus.units
    invariant every each in kept { options[..at].has(each) }
    invariant are_needed(kept, allowed, stage, amount, surplus.units)

    follows_rougher = kept.any(rougher => was_followed_by(rougher, cut, stage))
    if follows_rougher or reach(cut, allowed, amount) > surplus {
      kept.push(cut)
    } else {
      surplus -= reach(cut, allowed, amount)
    }
  }

  kept
}

// What a cut's extra runs can do toward taking off `amount`.
fn reach(cut: Cut, allowed: [ExtraRuns], amount: Mm) -> Mm {
  most = cut.max_removal else return amount
  total = i128(most.units) * runs_at(allowed, cut.operation)
  if total < amount.units { Mm.units(Int(total)) } else { amount }
}

// Whether the luckiest part in this range would escape, so that measuring could pick it out. That's
// the one nearest to having just the metal that the cuts ahead need.
internal fn can_save_some(dimension: Dimension, sizes: Range?, stage: Stage) -> Bool {
  proved require rules.is_rising(dimension.cuts)

  size = sizes else return false
  wanted = dimension.revised.limits()
  stock = stock_needed_ahead(dimension, stage)
  ideal = if dimension.kind == :inner { wanted.max - stock } else { wanted.min + stock }
  nearest = ideal.clamp(size.min, size.max)
  judge(dimension, Range { min: nearest, max: nearest }, stage.one_run_each, stage) is not :scrap(_)
}

// Whether the planned blank and cuts can make the new drawing, as they have to for a replacement.
internal fn blank_suits(dimension: Dimension) -> Bool {
  blank = Range { min: dimension.blank, max: dimension.blank }
  stock = stock_between(dimension.kind, blank, dimension.revised.limits()) else return true
  stock.spare >= stock_needed(dimension, dimension.cuts)
    and can_remove(dimension.cuts, stock.excess)
}

// Whether one run of each cut ahead leaves too much metal on the fullest part.
internal fn is_too_full(dimension: Dimension, size: Range, stage: Stage) -> Bool {
  claim result == rules.is_too_full(dimension, size, stage)

  stock = stock_between(dimension.kind, size, dimension.revised.limits()) else return false
  not can_remove(cuts_ahead(dimension, stage), stock.excess)
}

internal fn stock_needed_ahead(dimension: Dimension, stage: Stage) -> Mm {
  claim result.units == rules.least_removal(dimension, stage)

  stock_needed(dimension, cuts_ahead(dimension, stage))
}

// The stock that these cuts need to clean up. A hole that's been dropped is no longer cut.
fn stock_needed(dimension: Dimension, cuts: [Cut]) -> Mm {
  if dimension.is_dropped_hole() { 0 } else { cuts.sum(cut => cut.min_stock) }
}

// The metal between some parts and the sizes that are wanted. Either amount may be negative.
pub data Stock {
  spare: Mm,   // the most that can come off the leanest part
  excess: Mm,  // the least that has to come off the fullest part
}

// Returns none for a position, which removing metal doesn't change.
internal fn stock_between(kind: drawing.Feature, size: Range, wanted: Range) -> Stock? {
  match kind {
    :outer => Stock { spare: size.min - wanted.min, excess: size.max - wanted.max }
    :inner => Stock { spare: wanted.max - size.max, excess: wanted.min - size.min }
    :position => none
  }
}

// Whether one run of each of these cuts is enough to take off `amount`.
fn can_remove(cuts: [Cut], amount: Mm) -> Bool {
  cuts.any(cut => cut.max_removal is none) or removable(cuts) >= amount
}

// What one run of each can take off, leaving out the cuts that have no limit.
fn removable(cuts: [Cut]) -> Mm { cuts.sum(cut => cut.max_removal else 0) }

// The rest of this file is only for the proofs above.

spec fn removes(cuts: [Cut], allowed: [ExtraRuns], amount: Mm) -> Bool {
  cuts.any(cut => cut.max_removal is none) or rules.removal(cuts, allowed) >= amount.units
}

// The parts have all the metal that they need, and only the cuts' limits are in the way.
spec fn is_only_too_full(dimension: Dimension, size: Range?, stage: Stage) -> Bool {
  size is not none
    and dimension.kind != :position
    and not rules.is_added_hole(dimension)
    and not rules.lacks_metal(dimension, size, stage)
    and every cut in dimension.cuts { cut.max_removal is not none }
}

spec fn is_repeatable(cut: Cut, cuts: [Cut], allowed: [ExtraRuns], stage: Stage) -> Bool {
  rules.runs_at(allowed, cut.operation) > 0 and every finer in cuts {
    if rules.was_followed_by(cut, finer, stage) { rules.runs_at(allowed, finer.operation) > 0 }
  }
}

spec fn has_rougher_first(cuts: [Cut], stage: Stage) -> Bool {
  every i in 0..cuts.size {
    every j in 0..i { not rules.was_followed_by(cuts[i], cuts[j], stage) }
  }
}

spec fn reach_of(cuts: [Cut], allowed: [ExtraRuns], amount: Mm) -> Int {
  cuts.sum(cut => reach(cut, allowed, amount)).units
}

// Each cut follows a rougher one, or does more than the surplus could make up for.
spec fn are_needed(
  cuts: [Cut],
  allowed: [ExtraRuns],
  stage: Stage,
  amount: Mm,
  surplus: Int,
) -> Bool {
  every cut in cuts {
    reach(cut, allowed, amount).units > surplus
      or any rougher in cuts { rules.was_followed_by(rougher, cut, stage) }
  }
}

// Counting a cut that could do it all as just the whole amount gives the same answer.
proof fn reach_decides(cuts: [Cut], allowed: [ExtraRuns], amount: Mm) {
  require amount > 0

  claim removes(cuts, allowed, amount) == (reach_of(cuts, allowed, amount) >= amount.units)
}

// Some of a list's cuts, each taken once, have limits that add up to no more than the list's.
proof fn fewer_remove_less(fewer: [Cut], cuts: [Cut], allowed: [ExtraRuns]) {
  require rules.has_each_once(fewer) and every cut in fewer { cuts.has(cut) }
  decreases fewer.size

  claim rules.removal(fewer, allowed) <= rules.removal(cuts, allowed)

  if fewer.last() is some(last) and cuts.find(last) is some(at) {
    fewer_remove_less(fewer[..fewer.size - 1], cuts.without(at), allowed)
  }
}

// Without a cut that's needed, a finer cut is skipped or too little comes off.
proof fn leaving_out_fails(
  extra: [Cut],
  at: Int,
  cuts: [Cut],
  allowed: [ExtraRuns],
  stage: Stage,
  amount: Mm,
) {
  require amount > 0 and 0 <= at < extra.size and cuts.has(extra[at]) and rules.has_each_once(extra)
  require are_needed(extra, allowed, stage, amount, reach_of(extra, allowed, amount) - amount.units)

  claim not rules.repeats_finer_cuts(extra.without(at), cuts, stage)
    or not removes(extra.without(at), allowed, amount)

  reach_decides(extra.without(at), allowed, amount)
}

proof fn once_each_removes(cuts: [Cut], runs: [ExtraRuns]) {
  require every cut in cuts { rules.runs_at(runs, cut.operation) == 1 }

  claim rules.removal(cuts, runs) == cuts.sum(cut => cut.max_removal else 0).units
}

internal proof fn same_runs_remove_the_same(cuts: [Cut], first: [ExtraRuns], second: [ExtraRuns]) {
  require every cut in cuts {
    rules.runs_at(first, cut.operation) == rules.runs_at(second, cut.operation)
  }

  claim rules.removal(cuts, first) == rules.removal(cuts, second)
}

// What many runs can't save, fewer can't either. Nor can more runs of a cut that removes nothing.
internal proof fn still_lost(
  dimension: Dimension,
  size: Range?,
  many: [ExtraRuns],
  fewer: [ExtraRuns],
  stage: Stage,
) {
  require every cut in dimension.cuts {
    rules.runs_at(fewer, cut.operation) <= rules.runs_at(many, cut.operation)
      or (rules.runs_at(many, cut.operation) > 0
        and (cut.max_removal == 0 or dimension.kind == :position))
  }

  claim if rules.is_lost(dimension, size, many, stage) {
    rules.is_lost(dimension, size, fewer, stage)
  }
}

// Second runs are no help where metal is lacking, or no soft cut can take any off.
proof fn more_runs_are_no_help(dimension: Dimension, size: Range?, stage: Stage) {
  require rules.is_planned(dimension, stage.operations)
  require rules.is_lost(dimension, size, stage.one_run_each, stage)
  require rules.lacks_metal(dimension, size, stage) or not rules.can_be_cut_soft(dimension, stage)

  claim rules.is_beyond_saving(dimension, size, stage)

  if not rules.lacks_metal(dimension, size, stage) {
    prove every allowed: List<ExtraRuns> {
      if rules.are_allowed(allowed, stage) { rules.is_lost(dimension, size, allowed, stage) }
    } by {
      still_lost(dimension, size, stage.one_run_each, allowed, stage)
    }
  }
}
