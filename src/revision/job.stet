// What the estimator supplies, and the checks that it's consistent.

pub module

import json { Json }
import ./drawing { Cut, Dimension, Range }
import ./fit
import ./routing { Cost, Operation, OperationNumber }
import ./rules

pub type Count = Int where it >= 0

// Parts that are at the same stage. Those that haven't been started aren't in any group.
pub data Group {
  after: OperationNumber,              // the last operation that they've been through
  good: Count,                         // how many were good by the old drawing
  rejects: Count = 0,                  // how many more were already rejects
  measured: Map<Text, Range> = Map(),  // the good parts' real sizes, by the dimension's name
}

pub data Job {
  blank_cost: Cost,  // the material for one replacement
  operations: List<Operation>,
  dimensions: List<Dimension>,
  groups: List<Group>,
}

pub Job is Json

pub table Mistake      | text: Str {
  out_of_order         | "operation numbers have to rise"
  soft_after_hardening | "a soft operation can't follow hardening"
  repeated_name        | "another dimension has that name"
  negative_size        | "a size can't be below zero"
  no_cuts              | "no operation cuts it"
  unfinished           | "its last cut leaves stock"
  unknown_operation    | "no operation has that number"
  not_a_cut            | "only a soft or a hard operation can cut"
  stock_on_position    | "a position has no blank, leaves, min_stock or max_removal"
  no_max_removal       | "a hard operation's cut needs a max_removal"
  limits_reversed      | "min_stock is above max_removal"
  too_little_stock     | "as planned, the blank or the cut before leaves too little stock"
  too_much_stock       | "as planned, the blank or the cut before leaves more than max_removal"
  unknown_dimension    | "no dimension has that name"
  not_a_position       | "only a position can have a hole"
  not_a_hole           | "a position's hole has to be an inner dimension"
  measured_early       | "it has a cut ahead of it, and only finished sizes can be given"
  measured_reject      | "parts outside the old tolerance are rejects, and can't be counted as good"
}

// A job that contradicts itself, so that any quote for it would be a guess.
pub data Invalid { place: Text, mistake: Mistake }

pub Invalid is Shown {
  fn text(self) -> Text { "{@place}: {@mistake.text}" }
}

// What the quote's claims rely on in a job that has passed its check.
pub spec fn is_consistent(job: Job) -> Bool {
  rules.has_distinct_numbers(job.operations)
    and rules.cuts_soft_first(job.operations)
    and rules.has_distinct_names(job.dimensions)
    and rules.locates_only_holes(job.dimensions)
    and (every dimension in job.dimensions {
      rules.is_planned(dimension, job.operations) and rules.makes_planned_size(dimension)
    })
    and every group in job.groups { has_good_sizes(group, job.dimensions) }
}

spec fn has_good_sizes(group: Group, dimensions: [Dimension]) -> Bool {
  every dimension in dimensions {
    if group.measured.get(dimension.name) is some(size) {
      rules.is_good_size(size, dimension, group.after)
    }
  }
}

// Fails with the first mistake that it finds.
pub fn Job.check(self) fails Invalid {
  claim if succeeds { is_consistent(self) }

  check_operations(@operations)

  var names = Set<Text>()
  for dimension in @dimensions {
    place = "dimension {dimension.name}"
    if names.has(dimension.name) { fail Invalid { place, mistake: :repeated_name } }
    names.add(dimension.name)
    check_dimension(dimension, @operations, place)
  }

  check_holes(@dimensions)
  for at, group in @groups { @check_group(group, "group {at + 1}") }
}

fn check_operations(operations: [Operation]) {
  claim if succeeds {
    rules.has_distinct_numbers(operations) and rules.cuts_soft_first(operations)
  }

  for at, operation in operations {
    place = "operation {operation.number}"
    if at > 0 and operation.number <= operations[at - 1].number {
      fail Invalid { place, mistake: :out_of_order }
    }

    if operation.kind == :soft and routing.is_hardened(operations, operation.number) {
      fail Invalid { place, mistake: :soft_after_hardening }
    }
  }
}

fn check_dimension(dimension: Dimension, operations: [Operation], place: Str) {
  claim if succeeds { rules.is_planned(dimension, operations) }
  claim if succeeds { rules.makes_planned_size(dimension) }

  last = dimension.cuts.last() else fail Invalid { place, mistake: :no_cuts }
  if last.leaves != 0 { fail Invalid { place, mistake: :unfinished } }
  if dimension.kind == :position {
    if dimension.blank != 0 { fail Invalid { place, mistake: :stock_on_position } }
  } else if dimension.before.limits().min < 0 or dimension.revised.limits().min < 0 {
    fail Invalid { place, mistake: :negative_size }
  }

  var previous = 0, size = Range { min: dimension.blank, max: dimension.blank }
  for at, cut in dimension.cuts {
    invariant size
      == if at == 0 {
        Range { min: dimension.blank, max: dimension.blank }
      } else {
        dimension.size_left_by(dimension.cuts[at - 1])
      }

    mistake = if cut.operation <= previous {
      :out_of_order
    } else {
      cut_mistake(dimension, cut, size, operations)
    }

    if mistake is some(found) {
      fail Invalid { place: "{place}, operation {cut.operation}", mistake: found }
    }

    previous = cut.operation
    size = dimension.size_left_by(cut)
  }
}

// A cut has to be able to make its planned size from the size that it's given. Otherwise, the
// customer would be charged for a fault in the shop's own plan.
fn cut_mistake(dimension: Dimension, cut: Cut, size: Range, operations: [Operation]) -> Mistake? {
  operation =
    operations.first_where(each => each.number == cut.operation) else return :unknown_operation
  if operation.kind is :harden | :finish { return :not_a_cut }

  stock = fit.stock_between(dimension.kind, size, dimension.size_left_by(cut)) else {
    return if cut == Cut { operation: cut.operation } { none } else { :stock_on_position }
  }

  if cut.max_removal is some(most) {
    if cut.min_stock > most { return :limits_reversed }
    if stock.excess > most { return :too_much_stock }
  } else if operation.kind == :hard {
    return :no_max_removal  // With no limit, it would be trusted to grind through the hard skin.
  }

  if stock.spare < cut.min_stock { :too_little_stock } else { none }
}

fn check_holes(dimensions: [Dimension]) {
  claim if succeeds { rules.locates_only_holes(dimensions) }

  inner = Set.of(dimensions.filter(each => each.kind == :inner).map(each => each.name))
  for dimension in dimensions {
    hole = dimension.hole else continue
    place = "dimension {dimension.name}, hole {hole}"
    if dimension.kind != :position { fail Invalid { place, mistake: :not_a_position } }
    if inner.has(hole) { continue }

    is_known = dimensions.any(each => each.name == hole)
    fail Invalid { place, mistake: if is_known { :not_a_hole } else { :unknown_dimension } }
  }
}

fn Job.check_group(self, group: Group, place: Str) {
  proved require rules.has_distinct_names(@dimensions)

  claim if succeeds { has_good_sizes(group, @dimensions) }

  if not @operations.any(operation => operation.number == group.after) {
    fail Invalid { place, mistake: :unknown_operation }
  }

  for name, size in group.measured {
    mistake = @measurement_mistake(name, size, group.after) else continue
    fail Invalid { place: "{place}, measured {name}", mistake }
  }
}

fn Job.measurement_mistake(self, name: Str, size: Range, after: OperationNumber) -> Mistake? {
  dimension = @dimensions.first_where(each => each.name == name) else return :unknown_dimension
  if not dimension.is_finished(after) { return :measured_early }
  if size.is_within(dimension.before.limits()) { none } else { :measured_reject }
}
