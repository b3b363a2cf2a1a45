// A slow model of the library, which follows parts through the shop one size at a time. It must
// call none of the library's logic. It takes the jobs of sketches.tests, and generated.tests
// compares its answers with their quotes.

import ./drawing { Cut, Dimension, Mm, Range, Toleranced }
import ./fit { Reason }
import ./job { Group, Job, Mistake }
import ./pricing { Line, Price }
import ./routing { Euros, Minutes, Route }
import ./sorting { Misfit }

pub fn smallest(size: Toleranced) -> Mm { size.nominal + size.lower }
pub fn largest(size: Toleranced) -> Mm { size.nominal + size.upper }

pub fn is_hole(size: Toleranced) -> Bool { largest(size) > 0 }

// Whether the new drawing needs a hole where the old one had solid metal.
pub fn is_added(dimension: Dimension) -> Bool {
  not is_hole(dimension.before) and smallest(dimension.revised) > 0
}

fn locates_added(job: Job, dimension: Dimension) -> Bool {
  job.dimensions.any(hole => dimension.hole == hole.name and is_added(hole))
}

pub fn whole(length: Mm) -> Int { length.to_int(:down) }

fn route_at(job: Job, number: Int) -> Route { job.operations[number - 1].route }

fn has_had(job: Job, after: Int, number: Int) -> Bool {
  number <= after and route_at(job, number) != :added
}

// The added operations whose place the group has passed.
pub fn passed_additions(job: Job, group: Group) -> List<Int> {
  job.operations[..group.after].filter(each => each.route == :added).map(each => Int(each.number))
}

fn as_listed(job: Job, dimension: Dimension) -> Dimension {
  job.dimensions.first_where(each => each.name == dimension.name) else panic("it's the job's")
}

fn old_cuts(job: Job, dimension: Dimension) -> List<Cut> {
  as_listed(job, dimension).cuts.filter(cut => route_at(job, cut.operation) != :added)
}

pub fn on_new_route(job: Job, dimension: Dimension) -> Dimension {
  cuts = dimension.cuts.filter(cut => route_at(job, cut.operation) != :dropped)
  Dimension { ..dimension, cuts }
}

pub fn is_finished(job: Job, dimension: Dimension, group: Group) -> Bool {
  old_cuts(job, dimension).all(cut => cut.operation <= group.after)
}

pub fn can_measure(job: Job, dimension: Dimension, group: Group) -> Bool {
  if is_finished(job, dimension, group) { return true }

  not is_added(dimension)
    and not locates_added(job, dimension)
    and old_cuts(job, dimension)[0].operation <= group.after
}

// Every size that a good part of this group may have, whichever cuts the group goes on to use.
pub fn sizes(job: Job, dimension: Dimension, group: Group) -> List<Int> {
  var low = whole(dimension.blank), high = low
  for cut in old_cuts(job, dimension) {
    if cut.operation > group.after or is_added(dimension) { break }
    offset = if dimension.kind == :inner { -whole(cut.leaves) } else { whole(cut.leaves) }
    low = whole(smallest(dimension.before)) + offset
    high = whole(largest(dimension.before)) + offset
  }

  if group.measured.get(dimension.name) is some(range) {
    low = whole(range.min)
    high = whole(range.max)
  }

  List.filled_by(high - low + 1, at => low + at)
}

// Whether some choice of depths takes a part of this size to the new drawing. A cut that's ahead
// has to clean up, and an extra one may take nothing. An added hole can't miss any of its cuts, and
// a dropped one gets none. An operation is in `extra` once for each of its runs.
pub fn can_machine(job: Job, dimension: Dimension, size: Int, after: Int, extra: [Int]) -> Bool {
  if not is_hole(dimension.revised) { return size == 0 }

  var removed = Set.of([0])
  for cut in dimension.cuts {
    is_missed = has_had(job, after, cut.operation) and not extra.has(cut.operation)
    if is_added(dimension) and is_missed { return false }

    most = whole(cut.max_removal else 40)
    if not has_had(job, after, cut.operation) {
      removed = deepened(removed, whole(cut.min_stock), most)
    }

    runs = extra.count(number => number == cut.operation)
    if runs > 0 { removed = deepened(removed, 0, runs * most) }
  }

  removed.any(depth => {
    finished = Mm(match dimension.kind {
      :outer => size - depth
      :inner => size + depth
      :position => size
    })

    smallest(dimension.revised) <= finished <= largest(dimension.revised)
  })
}

fn deepened(removed: Set<Int>, least: Int, most: Int) -> Set<Int> {
  var deeper = Set<Int>()
  for depth in removed {
    for total in depth + least..=min(depth + most, 40) { deeper.add(total) }
  }

  deeper
}

pub fn can_finish(job: Job, dimension: Dimension, group: Group, extra: [Int]) -> Bool {
  if locates_added(job, dimension) {
    return dimension.cuts.all(
      cut => not has_had(job, group.after, cut.operation) or extra.has(cut.operation)
    )
  }

  if dimension.kind == :position and old_cuts(job, dimension)[0].operation > group.after {
    return true
  }

  sizes(job, dimension, group).all(size => can_machine(job, dimension, size, group.after, extra))
}

pub fn is_ruled_out(job: Job, group: Group, number: Int) -> Bool {
  latest = job.operations[..group.after].last_where(operation => operation.kind == :harden)
  job.operations[number - 1].kind == :harden or number < (latest?.number else 0)
}

fn is_soft(job: Job, cut: Cut) -> Bool { job.operations[cut.operation - 1].kind == :soft }

// The cuts that can be run again, along with every finer cut after them. A soft one gets more runs
// than any sketch can use.
fn repeatable(job: Job, dimension: Dimension, group: Group) -> List<Int> {
  var numbers = List<Int>()
  for cut in dimension.cuts {
    if is_ruled_out(job, group, cut.operation) {
      if has_had(job, group.after, cut.operation) { numbers.clear() }
    } else {
      numbers.grow_by(if is_soft(job, cut) { 40 } else { 1 }, cut.operation)
    }
  }

  numbers
}

pub type Outcome = scrap | recut | fit

pub fn outcome(job: Job, dimension: Dimension, group: Group) -> Outcome {
  if can_finish(job, dimension, group, []) { return :fit }
  if can_finish(job, dimension, group, repeatable(job, dimension, group)) { :recut } else { :scrap }
}

// Each dimension, with its dropped cuts only if they give this group a better outcome.
pub fn in_use(job: Job, group: Group) -> List<Dimension> {
  job.dimensions.map(keeping => {
    skipping = on_new_route(job, keeping)
    is_better =
      skipping != keeping and Int(outcome(job, keeping, group)) > Int(outcome(job, skipping, group))
    if is_better { keeping } else { skipping }
  })
}

pub fn lost_additions(job: Job, group: Group) -> List<Int> {
  passed_additions(job, group).filter(number => is_ruled_out(job, group, number))
}

// Whether some part is still short of the tolerance after the deepest run of each cut ahead.
fn is_too_full(job: Job, dimension: Dimension, group: Group) -> Bool {
  ahead = dimension.cuts.filter(cut => not has_had(job, group.after, cut.operation))
  depth = ahead.sum(cut => whole(cut.max_removal else 200))
  sizes(job, dimension, group).any(size => match dimension.kind {
    :outer => Mm(size - depth) > largest(dimension.revised)
    :inner => Mm(size + depth) < smallest(dimension.revised)
    :position => false
  })
}

// Says if the customer would pay for what the first dimension needed even on the old drawing.
pub fn shop_fault(job: Job, group: Group) -> Mistake? {
  first = job.dimensions[0]
  if group.measured.is_empty() or is_finished(job, first, group) { return none }

  unrevised = Dimension { ..first, revised: first.before, cuts: old_cuts(job, first) }
  on_old_drawing = outcome(job, unrevised, group)
  if on_old_drawing == :fit { return none }

  outcomes = in_use(job, group).map(each => outcome(job, each, group))
  if on_old_drawing == :scrap {
    is_free =
      outcomes.all(each => each == :fit) and job.operations.all(each => each.route != :added)
    if not is_free { return :measured_lost }
  }

  is_kept = not outcomes.has(:scrap) and lost_additions(job, group).is_empty()
  if is_kept and outcomes[0] == :recut { return :measured_rework }

  drawings = [unrevised, on_new_route(job, first)]
  if drawings.all(each => is_too_full(job, each, group)) { :measured_too_full } else { none }
}

// Whether measuring this dimension could pick out a part that can be kept.
pub fn has_lucky_size(job: Job, dimension: Dimension, group: Group) -> Bool {
  listed = as_listed(job, dimension)
  can_measure(job, listed, group)
    and not locates_added(job, dimension)
    and [listed, on_new_route(job, listed)].any(each => {
      extra = repeatable(job, each, group)
      sizes(job, each, group).any(size => can_machine(job, each, size, group.after, extra))
    })
}

// Why a dimension is lost. It has the metal if a cut with no limit would finish it.
pub fn reason_for(job: Job, dimension: Dimension, group: Group) -> Reason {
  if dimension.kind == :position and not locates_added(job, dimension) { return :misplaced }

  // Soft parts never have too much metal for a soft cut, even one that's dropped.
  can_cut_soft = as_listed(job, dimension).cuts.any(cut => {
    is_soft(job, cut) and cut.max_removal != 0 and not is_ruled_out(job, group, cut.operation)
  })

  var unlimited = if can_cut_soft { as_listed(job, dimension) } else { dimension }
  for edit cut in unlimited.cuts { cut.max_removal = none }
  numbers = dimension.cuts.map(cut => Int(cut.operation))
  if not can_finish(job, unlimited, group, numbers) { return :too_little_metal }
  if numbers.any(number => is_ruled_out(job, group, number)) { :hardened } else { :too_much_metal }
}

pub fn misfit_of(job: Job, dimension: Dimension, group: Group) -> Misfit {
  possible: List<Int> = if locates_added(job, dimension) {
    [0]
  } else {
    sizes(job, dimension, group)
  }

  Misfit {
    dimension: dimension.name,
    size: Range { min: Mm(possible[0]), max: Mm(possible[possible.size - 1]) },
    wanted: Range { min: smallest(dimension.revised), max: largest(dimension.revised) },
  }
}

// The most that can come off the leanest part.
pub fn spare_stock(job: Job, dimension: Dimension, group: Group) -> Mm {
  Misfit { size, wanted, .. } = misfit_of(job, dimension, group)
  if dimension.kind == :inner { wanted.max - size.max } else { size.min - wanted.min }
}

// What the cuts ahead need. The dropped ones count only if there's enough for the others.
pub fn stock_ahead(job: Job, dimension: Dimension, group: Group) -> Mm {
  if not is_hole(dimension.revised) { return 0 }

  ahead = dimension.cuts.filter(cut => not has_had(job, group.after, cut.operation))
  others = ahead.filter(cut => route_at(job, cut.operation) != :dropped).sum(cut => cut.min_stock)
  if spare_stock(job, dimension, group) < others { others } else { ahead.sum(cut => cut.min_stock) }
}

// Whether these cuts may be run again, with no finer cut that's been made skipped after them.
fn is_permitted(job: Job, dimension: Dimension, group: Group, extra: [Int]) -> Bool {
  skipped = dimension.cuts.filter(
    cut => has_had(job, group.after, cut.operation) and not extra.has(cut.operation)
  )
  extra.all(number => {
    not is_ruled_out(job, group, number) and skipped.all(cut => cut.operation < number)
  })
}

fn by_preference(job: Job, numbers: [Int], group: Group) -> List<Int> {
  numbers.filter(number => has_had(job, group.after, number)).reversed()
    + numbers.filter(number => not has_had(job, group.after, number))
}

// Every set of these operations. Counting in binary reaches a set before any larger one that
// includes it, and lists all that use only the preferred operations before it takes up the next.
fn choices(job: Job, numbers: [Int], group: Group) -> List<List<Int>> {
  preferred = by_preference(job, numbers, group)
  List.filled_by(1 << preferred.size, choice => {
    var chosen = List<Int>()
    for bit, number in preferred {
      if ((choice >> bit) & 1) == 1 { chosen.push(number) }
    }

    chosen
  })
}

// Tries every set of the cuts that these operations make, each with all the runs that it's offered.
pub fn first_recut(job: Job, dimension: Dimension, group: Group, offered: [Int]) -> List<Int>? {
  numbers = dimension.cuts.map(cut => Int(cut.operation)).filter(number => offered.has(number))
  choices(job, numbers, group).first_where(chosen => {
    is_permitted(job, dimension, group, chosen)
      and can_finish(job, dimension, group, offered.filter(number => chosen.has(number)))
  })
}

// The runs that a dimension would get by itself: one each of some cuts, or else more and more of
// its largest soft cut.
fn own_runs(job: Job, dimension: Dimension, group: Group) -> List<Int>? {
  numbers = job.operations.map(operation => Int(operation.number))
  if first_recut(job, dimension, group, numbers) is some(once) { return once }

  soft = dimension.cuts.filter(cut => is_soft(job, cut))
  largest = try soft.first_where(cut => {
    soft.all(other => (other.max_removal else 40) <= (cut.max_removal else 40))
  })

  var extra = dimension.cuts
    .map(cut => Int(cut.operation))
    .filter(number => largest.operation < number and has_had(job, group.after, number))
  for _ in 0..40 {
    extra.push(largest.operation)
    if is_permitted(job, dimension, group, extra) and can_finish(job, dimension, group, extra) {
      return extra
    }
  }

  none
}

pub fn can_save(job: Job, group: Group, offered: [Int]) -> Bool {
  in_use(job, group).all(each => first_recut(job, each, group, offered) is not none)
}

pub fn without_one(runs: [Int], number: Int) -> List<Int> {
  var fewer = copy runs
  if fewer.find(number) is some(at) { _ = fewer.remove(at) }
  fewer
}

// The extra runs that a group's good parts go through, or none if they're scrap.
pub fn rework_route(job: Job, group: Group) -> List<Int>? {
  if not lost_additions(job, group).is_empty() { return none }

  // It starts with all of the runs that its neediest dimension has at each operation.
  var cutting = List<Int>()
  for dimension in in_use(job, group) {
    var more = try own_runs(job, dimension, group)
    for number in cutting { more = without_one(more, number) }
    cutting += more
  }

  for number in by_preference(job, cutting.sorted(), group).reversed() {
    fewer = without_one(cutting, number)
    if can_save(job, group, fewer) { cutting = fewer }
  }

  var route = List<Int>()
  for operation in job.operations {
    went_back = passed_additions(job, group).any(number => number < operation.number)
    is_undone = operation.kind == :finish
      and has_had(job, group.after, operation.number)
      and (route.size > 0 or went_back)
    if is_undone and operation.route != :dropped { route.push(operation.number) }
    route += cutting.filter(number => number == operation.number)
  }

  route
}

// The dropped operations that a group's parts go through, as planned or again.
pub fn kept_by(job: Job, group: Group) -> List<Int> {
  extra = rework_route(job, group) else return []
  numbers = in_use(job, group).flat_map(each => each.cuts.map(cut => Int(cut.operation)))
  Set.of(numbers.sorted()).keys().filter(number => {
    route_at(job, number) == :dropped and (number > group.after or extra.has(number))
  })
}

fn is_set_up(line: Line) -> Bool { line.reworked + line.replacements + line.planned_runs > 0 }

// These are the prices that sketches.tests gives each operation.
fn charge_run(edit line: Line) {
  number = line.operation
  line.cost += Euros.units(101 * number + if is_set_up(line) { 0 } else { 5003 * number })
  line.minutes += Minutes.units(7 * number + if is_set_up(line) { 0 } else { 311 * number })
}

// Takes one part, or its replacement, along the new route.
fn reroute(edit lines: List<Line>, job: Job, after: Int, kept: [Int]) {
  for edit line in lines {
    route = route_at(job, line.operation)
    if route == :added {
      charge_run(edit line)
      line.planned_runs += 1
    } else if route == :dropped and line.operation > after and not kept.has(line.operation) {
      line.cost -= Euros.units(101 * line.operation)
      line.minutes -= Minutes.units(7 * line.operation)
      line.saved_runs += 1
    }
  }
}

// Charges part by part, and run by run.
pub fn price_of(job: Job) -> Price {
  var blanks = 0
  var lines = List.filled_by(5, at => {
    Line {
      operation: at + 1,
      name: "step",
      reworked: 0,
      rework_runs: 0,
      replacements: 0,
      minutes: 0,
      cost: 0,
    }
  })

  for _ in 0..job.unstarted { reroute(edit lines, job, after: 0, kept: []) }
  for group in job.groups {
    kept = kept_by(job, group)
    rework = rework_route(job, group)
    remade = job.operations[..group.after].filter(each => each.route == :both)
    route = rework else remade.map(each => Int(each.number))
    for _ in 0..group.good {
      reroute(edit lines, job, group.after, kept)
      if rework is none { blanks += 1 }
      for step, number in route {
        edit line = lines[number - 1]
        charge_run(edit line)
        if rework is none { line.replacements += 1 } else { line.rework_runs += 1 }
        if rework is not none and not route[..step].has(number) { line.reworked += 1 }
      }
    }
  }

  blanks_cost = Euros.units(13 * blanks)
  Price {
    blanks,
    blanks_cost,
    lines: lines.filter(line => is_set_up(line) or line.saved_runs > 0),
    minutes: lines.sum(line => line.minutes),
    total: blanks_cost + lines.sum(line => line.cost),
  }
}
