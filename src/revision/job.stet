// What the estimator supplies, and the checks that it's consistent.

pub module

import json { Json }
import ./drawing { Cut, Dimension, Length, Range, Toleranced }
import ./fit
import ./routing { Cost, Operation, OperationNumber }
import ./rules

pub type Count = Int where it >= 0

// Parts that are at the same stage. Those that haven't been started aren't in any group.
pub data Group {
  after: OperationNumber,              // the last operation that they've been through
  good: Count,                         // how many were good by the old drawing
  rejects: Count = 0,                  // how many more were already rejects
  measured: Map<Text, Range> = Map(),  // the good parts' sizes now, by the dimension's name
}

pub data Job {
  blank_cost: Cost,  // the material for one replacement
  operations: List<Operation>,
  dimensions: List<Dimension>,
  groups: List<Group>,
  unstarted: Count = 0,  // the parts that haven't been begun
}

pub Job is Json

// Why a job is refused. `measured_early` is only for an added hole or its position.
pub table Mistake      | text: Str {
  out_of_order         | "operation numbers have to rise"
  soft_after_hardening | "a soft operation can't follow hardening"
  repeated_name        | "another dimension has that name"
  negative_size        | "a size can't be below zero"
  toleranced_zero      | "an inner size of 0 means that there's no hole, so its deviations have to be 0"
  no_cuts              | "no operation cuts it"
  unfinished           | "its last cut leaves stock"
  unknown_operation    | "no operation has that number"
  not_a_cut            | "only a soft or a hard operation can cut"
  stock_on_position    | "a position has no blank, leaves, min_stock or max_removal"
  no_max_removal       | "a hard operation's cut needs a max_removal"
  limits_reversed      | "min_stock is above max_removal"
  too_little_stock     | "as planned, the blank or the cut before leaves too little stock"
  too_much_stock       | "as planned, the blank or the cut before leaves more than max_removal"
  unknown_dimension    | "no dimension has that name"
  not_a_position       | "only a position can have a hole"
  not_a_hole           | "a position's hole has to be an inner dimension"
  position_too_late    | "a position's first cut can't come after the first cut of its hole"
  measured_uncut       | "its first cut is still ahead, so it can't be measured yet"
  measured_too_long    | "a length can't be over a kilometre"
  measured_early       | "it has a cut ahead of it, and only finished sizes can be given"
  measured_reject      | "parts outside the old tolerance are rejects, and can't be counted as good"
  measured_lost        | "parts that can't be finished to the old drawing are rejects, and can't be charged for"
  measured_rework      | "even the old drawing would need an extra run, which can't be charged for"
  measured_too_full    | "the cuts ahead can't take enough off for either drawing, and the shop's oversize can't be charged for"
  hardening_changed    | "hardening can't be added or dropped"
  after_added          | "no started part has been through an added operation"
  no_old_cut           | "no operation on the old drawing's route cuts it"
  no_new_cut           | "no operation on the new drawing's route cuts it"
  cuts_added_hole      | "a dropped operation can't cut an added hole or its position"
  cuts_dropped_hole    | "an added operation can't cut a dropped hole or its position"
  added_too_early      | "an added cut can't come before one that isn't added"
}

// A job that contradicts itself, so that any quote for it would be a guess.
pub data Invalid { place: Text, mistake: Mistake }

pub Invalid is Shown {
  fn text(self) -> Text { "{@place}: {@mistake.text}" }
}

// What the quote's claims rely on in a job that has passed its check.
pub spec fn is_consistent(job: Job) -> Bool {
  rules.has_distinct_numbers(job.operations)
    and rules.cuts_soft_first(job.operations)
    and rules.has_distinct_names(job.dimensions)
    and rules.locates_only_holes(job.dimensions)
    and (every dimension in job.dimensions { can_be_made(dimension, job.operations) })
    and rules.drops_no_new_cut(job.dimensions, job.operations)
    and rules.places_old_holes(job.dimensions, job.operations)
    and rules.places_holes_in_time(job.dimensions)
    and every group in job.groups { has_good_sizes(group, job) }
}

spec fn can_be_made(dimension: Dimension, operations: [Operation]) -> Bool {
  rules.is_planned(dimension, operations)
    and not dimension.cuts.is_empty()
    and rules.has_exact_zeros(dimension)
    and rules.makes_planned_size(rules.as_planned(dimension, operations))
}

pub spec fn has_good_sizes(group: Group, job: Job) -> Bool {
  every dimension in job.dimensions {
    if group.measured.get(dimension.name) is some(size) {
      rules.is_good_size(size, dimension, job.operations, group.after)
    }
  }
}

// A job's dimensions, by their names.
type ByName = Map<Str, read Dimension>

spec fn is_index_of(by_name: ByName, dimensions: [Dimension]) -> Bool {
  (every dimension in dimensions { by_name.get(dimension.name) == dimension })
    and every name, dimension in by_name { dimension.name == name and dimensions.has(dimension) }
}

// Fails with the first mistake that it finds.
pub fn Job.check(self) fails Invalid {
  claim if succeeds { is_consistent(self) }

  check_operations(@operations)

  var by_name = ByName()
  for dimension in @dimensions {
    place = "dimension {dimension.name}"
    if by_name.has(dimension.name) { fail Invalid { place, mistake: :repeated_name } }
    by_name[dimension.name] = dimension
    check_dimension(dimension, @operations, place)
  }

  check_holes(@dimensions, by_name)
  check_routes(@dimensions, by_name, @operations)
  check_first_cuts(@dimensions, by_name)
  for at, group in @groups { @check_group(group, by_name, "group {at + 1}") }
}

fn check_operations(operations: [Operation]) {
  claim if succeeds {
    rules.has_distinct_numbers(operations) and rules.cuts_soft_first(operations)
  }

  for at, operation in operations {
    place = "operation {operation.number}"
    if at > 0 and operation.number <= operations[at - 1].number {
      fail Invalid { place, mistake: :out_of_order }
    }

    if operation.kind == :soft
        and routing.latest_hardening(operations, operation.number) is not none {
      fail Invalid { place, mistake: :soft_after_hardening }
    }

    if operation.kind == :harden and operation.route != :both {
      fail Invalid { place, mistake: :hardening_changed }
    }
  }
}

fn check_dimension(dimension: Dimension, operations: [Operation], place: Str) {
  claim if succeeds { can_be_made(dimension, operations) }

  // Its stock was planned for the old route, unless it's an added hole, which has no old plan.
  unplanned: List<OperationNumber> = if dimension.is_added_hole() {
    []
  } else {
    routing.numbers_with(:added, operations)
  }

  mistake = ending_mistake(dimension.cuts, unplanned) else size_mistake(dimension)
  if mistake is some(found) { fail Invalid { place, mistake: found } }

  check_cuts(dimension, unplanned, operations, place)
}

// The last cut finishes the new drawing, and the last planned one finished the old, so neither can
// leave stock.
fn ending_mistake(cuts: [Cut], unplanned: [OperationNumber]) -> Mistake? {
  last = cuts.last() else return :no_cuts
  last_planned = cuts.last_where(cut => not unplanned.has(cut.operation)) else last
  if last.leaves != 0 or last_planned.leaves != 0 { :unfinished } else { none }
}

fn size_mistake(dimension: Dimension) -> Mistake? {
  if dimension.kind == :position {
    return if dimension.blank != 0 { :stock_on_position } else { none }
  }

  sizes = [dimension.before, dimension.revised]
  if sizes.any(size => size.limits().min < 0) { return :negative_size }
  if dimension.kind == :inner and sizes.any(is_toleranced_zero) { :toleranced_zero } else { none }
}

fn is_toleranced_zero(size: Toleranced) -> Bool {
  size.nominal == 0 and (size.upper != 0 or size.lower != 0)
}

// Every cut has to be in order and make sense by itself. The planned ones also have to make their
// sizes without the others. A mistake in that plan is reported first, so any other is held back.
fn check_cuts(
  dimension: Dimension,
  unplanned: [OperationNumber],
  operations: [Operation],
  place: Str,
) {
  claim if succeeds { rules.is_planned(dimension, operations) }
  claim if succeeds {
    can_make_each_cut(planned_part(dimension, dimension.cuts, unplanned))
  }

  var previous: Cut? = none, previous_planned: Cut? = none, held_back: Invalid? = none
  for at, cut in dimension.cuts {
    spec so_far = planned_part(dimension, dimension.cuts[..at], unplanned)

    invariant previous_planned == so_far.cuts.last() and can_make_each_cut(so_far)

    own_mistake = cut_mistake(dimension, cut, operations)
    if not unplanned.has(cut.operation) {
      mistake = order_mistake(previous_planned, cut)
        else own_mistake
        else stock_mistake(dimension, previous_planned, cut)
      if mistake is some(found) { fail invalid_cut(place, cut, found) }
      previous_planned = cut
    }

    if held_back is none and (order_mistake(previous, cut) else own_mistake) is some(found) {
      held_back = invalid_cut(place, cut, found)
    }

    previous = cut
  }

  if held_back is some(invalid) { fail invalid }
}

spec fn planned_part(dimension: Dimension, cuts: [Cut], unplanned: [OperationNumber]) -> Dimension {
  Dimension { ..dimension, cuts: cuts.filter(cut => not unplanned.has(cut.operation)) }
}

spec fn can_make_each_cut(dimension: Dimension) -> Bool {
  dimension.kind == :position or every at in 0..dimension.cuts.size { rules.can_cut(dimension, at) }
}

fn invalid_cut(place: Str, cut: Cut, mistake: Mistake) -> Invalid {
  Invalid { place: "{place}, operation {cut.operation}", mistake }
}

fn order_mistake(previous: Cut?, cut: Cut) -> Mistake? {
  if cut.operation <= (try previous).operation { :out_of_order } else { none }
}

fn cut_mistake(dimension: Dimension, cut: Cut, operations: [Operation]) -> Mistake? {
  operation =
    operations.first_where(each => each.number == cut.operation) else return :unknown_operation
  if operation.kind is :harden | :finish { return :not_a_cut }
  if dimension.kind == :position {
    return if cut == Cut { operation: cut.operation } { none } else { :stock_on_position }
  }

  // With no limit, a hard cut would be trusted to grind through the hard skin.
  most = cut.max_removal else return if operation.kind == :hard { :no_max_removal } else { none }
  if cut.min_stock > most { :limits_reversed } else { none }
}

// A cut has to be able to make its planned size from the size that it's given. Otherwise, the
// customer would be charged for a fault in the shop's own plan.
fn stock_mistake(dimension: Dimension, previous: Cut?, cut: Cut) -> Mistake? {
  blank = Range { min: dimension.blank, max: dimension.blank }
  size = if previous is some(earlier) { dimension.size_left_by(earlier) } else { blank }
  stock = try fit.stock_between(dimension.kind, size, dimension.size_left_by(cut))
  if cut.max_removal is some(most) and stock.excess > most { return :too_much_stock }
  if stock.spare < cut.min_stock { :too_little_stock } else { none }
}

// Returns none if it names no hole, or one that the job lacks.
fn hole_of(position: Dimension, by_name: ByName) -> read Dimension? {
  by_name.get(try position.hole)
}

fn check_holes(dimensions: [Dimension], by_name: ByName) {
  proved require is_index_of(by_name, dimensions)

  claim if succeeds { rules.locates_only_holes(dimensions) }

  for dimension in dimensions {
    name = dimension.hole else continue
    place = "dimension {dimension.name}, hole {name}"
    if dimension.kind != :position { fail Invalid { place, mistake: :not_a_position } }

    hole = hole_of(dimension, by_name) else fail Invalid { place, mistake: :unknown_dimension }
    if hole.kind != :inner { fail Invalid { place, mistake: :not_a_hole } }
  }
}

fn check_routes(dimensions: [Dimension], by_name: ByName, operations: [Operation]) {
  proved require is_index_of(by_name, dimensions) and rules.locates_only_holes(dimensions)
  proved require every dimension in dimensions { rules.is_rising(dimension.cuts) }

  claim if succeeds { rules.drops_no_new_cut(dimensions, operations) }
  claim if succeeds { rules.places_old_holes(dimensions, operations) }

  added = routing.numbers_with(:added, operations)
  dropped = routing.numbers_with(:dropped, operations)
  for dimension in dimensions {
    if dimension.cuts.any(cut => added.has(cut.operation) or dropped.has(cut.operation)) {
      check_route(dimension, hole_of(dimension, by_name) else dimension, added, dropped)
    }
  }
}

// A dimension is on the drawings that its feature is on.
fn check_route(
  dimension: Dimension,
  feature: Dimension,
  added: [OperationNumber],
  dropped: [OperationNumber],
) {
  proved require rules.is_rising(dimension.cuts)

  claim if succeeds and rules.is_added_hole(feature) {
    every cut in dimension.cuts { not dropped.has(cut.operation) }
  }

  claim if succeeds and feature.before.limits().max > 0 and dimension.cuts.first() is some(first) {
    not added.has(first.operation)
  }

  place = "dimension {dimension.name}"
  if feature.is_added_hole() {
    cut = dimension.cuts.first_where(each => dropped.has(each.operation)) else return
    fail invalid_cut(place, cut, :cuts_added_hole)
  }

  old_cuts = dimension.cuts.filter(cut => not added.has(cut.operation))
  if dimension.cuts.first_where(cut => added.has(cut.operation)) is some(first) {
    if feature.is_dropped_hole() { fail invalid_cut(place, first, :cuts_dropped_hole) }
    if old_cuts.any(cut => cut.operation > first.operation) {
      fail invalid_cut(place, first, :added_too_early)
    }
  }

  if old_cuts.is_empty() and not feature.was_solid() {
    fail Invalid { place, mistake: :no_old_cut }
  }

  if dimension.cuts.all(cut => dropped.has(cut.operation)) and not feature.is_dropped_hole() {
    fail Invalid { place, mistake: :no_new_cut }
  }
}

// Cutting a hole fixes where it is. A position that listed only later cuts would still seem free to
// move. No started part has an added hole, so its position may be cut at any time.
fn check_first_cuts(dimensions: [Dimension], by_name: ByName) {
  proved require is_index_of(by_name, dimensions)
  proved require every dimension in dimensions { not dimension.cuts.is_empty() }

  claim if succeeds { rules.places_holes_in_time(dimensions) }

  for position in dimensions {
    hole = hole_of(position, by_name) else continue
    if position.cuts[0].operation > hole.cuts[0].operation and not hole.is_added_hole() {
      fail invalid_cut("dimension {position.name}", position.cuts[0], :position_too_late)
    }
  }
}

fn Job.check_group(self, group: Group, by_name: ByName, place: Str) {
  proved require is_index_of(by_name, @dimensions) and rules.locates_only_holes(@dimensions)

  claim if succeeds { has_good_sizes(group, self) }

  last = @operations.first_where(operation => operation.number == group.after)
    else fail Invalid { place, mistake: :unknown_operation }
  if last.route == :added { fail Invalid { place, mistake: :after_added } }

  added = routing.numbers_with(:added, @operations)
  for name, size in group.measured {
    mistake = @measurement_mistake(name, size, group.after, added, by_name) else continue
    fail Invalid { place: "{place}, measured {name}", mistake }
  }
}

fn Job.measurement_mistake(
  self,
  name: Str,
  size: Range,
  after: OperationNumber,
  added: [OperationNumber],
  by_name: ByName,
) -> Mistake? {
  proved require is_index_of(by_name, @dimensions) and rules.locates_only_holes(@dimensions)
  proved require every number: OperationNumber {
    added.has(number) == rules.has_route(number, :added, @operations)
  }

  claim if result is none {
    every each in @dimensions {
      if each.name == name { rules.is_good_size(size, each, @operations, after) }
    }
  }

  dimension = by_name.get(name) else return :unknown_dimension
  if dimension.is_finished(after, added) {
    return if size.is_within(dimension.before.limits()) { none } else { :measured_reject }
  }

  // Despite its words, this mistake is only for an added hole or its position, which no started
  // part has. Any other size can be measured between its cuts.
  feature = hole_of(dimension, by_name) else dimension
  if feature.is_added_hole() { return :measured_early }

  if not dimension.is_begun(after, added) { return :measured_uncut }
  if dimension.kind == :position { return none }
  if size.min < 0 { return :negative_size }
  if Length.of(size.max) is none { :measured_too_long } else { none }
}
