// Compares whole quotes with a model that follows parts through the shop, one size at a time. It
// calls none of the library's logic, and works in small whole numbers so that limits often meet.

import ./drawing { Cut, Dimension, Feature, Mm, Range, Toleranced }
import ./fit { Reason }
import ./job { Group, Invalid, Job, Mistake }
import ./pricing { Line, Price }
import ./report
import ./revision
import ./routing { Cost, Euros, Minutes, Operation, Process, Route, Time }
import ./sorting { Misfit, Rework }

type Small = Int where 0 <= it <= 3
type Shift = Int where -9 <= it <= 3
type Drift = Int where -4 <= it <= 4

// What one of the five operations does to a dimension.
data CutSketch { is_used: Bool, takes: Small, slack_below: Small, slack_above: Small? }

// Which drawings have an inner dimension. One that's added or dropped is a hole in solid metal.
type Presence = on_both | added | dropped

data DimensionSketch {
  kind: Feature,
  presence: Presence,
  names_hole: Bool,  // whether a position names an inner dimension, if there is one
  cuts: [CutSketch; 5],
  old_width: Small,
  new_width: Small,
  shift: Shift,  // how much more metal the new drawing has
}

type Stage = Int where 1 <= it <= 5

data GroupSketch {
  after: Stage,
  good: Small,
  rejects: Small,
  measured_from: Small,
  measured_width: Small?,
  drift: Drift,  // how far an unfinished size is from its plan, if it's measured
}

data Sketch {
  kinds: [Process; 4],  // of the operations after the first, which is always soft
  dimensions: [DimensionSketch; 3],
  groups: [GroupSketch; 4],
  is_deep: Bool,        // Few jobs would share second runs by chance, so these are made to.
  routes: [Route; 4]?,  // of the operations after the first, if the route changes
  unstarted: Small,
}

// Builds a job that always gets a quote.
fn Sketch.job(self) -> Job { without_shop_faults(@consistent_job()) }

// Builds a job that's always consistent, though the shop may have strayed too far from its plan.
fn Sketch.consistent_job(self) -> Job {
  var operations = List<Operation>(), is_hard = false
  for number in 1..=5 {
    var kind = if number == 1 { Process.soft } else { @kinds[number - 2] }
    if kind == :soft and is_hard { kind = :hard }
    if kind == :harden { is_hard = true }
    operations.push(Operation {
      number,
      name: "step",
      kind,
      part_cost: Cost.units(101 * number),
      part_minutes: Time.units(7 * number),
      setup_cost: Cost.units(5003 * number),
      setup_minutes: Time.units(311 * number),
      route: if number > 1 and kind != :harden and @routes is some(routes) {
        routes[number - 2]
      } else {
        :both
      },
    })
  }

  sketches = @dimensions.map(each => if @is_deep { each.deep() } else { each })
  var dimensions = List.filled_by(3, at => {
    presence = if sketches[at].kind == :inner { sketches[at].presence } else { :on_both }
    DimensionSketch { ..sketches[at], presence }.dimension("d{at}", operations)
  })

  holes = dimensions.filter(each => each.kind == :inner)
  for at, sketch in sketches {
    if sketch.kind == :position and sketch.names_hole and not holes.is_empty() {
      hole = holes[at % holes.size]
      var position = DimensionSketch { ..sketch, presence: presence_of(hole) }

      // It has to be cut by the time that its hole is, unless that's added.
      first = hole.cuts[0].operation
      if not is_added(hole) and position.dimension("", operations).cuts[0].operation > first {
        position.cuts[first - 1].is_used = true
      }

      dimensions[at] = Dimension { ..position.dimension("d{at}", operations), hole: hole.name }
    }
  }

  old_route = operations.filter(each => each.route != :added).map(each => each.number)
  var job = Job { blank_cost: 0.13, operations, dimensions, groups: [], unstarted: @unstarted }
  for sketch in @groups {
    after = old_route.last_where(number => number <= sketch.after) else panic("1 isn't added")
    var group = Group { after, good: sketch.good, rejects: sketch.rejects }
    first = dimensions[0]
    if sketch.measured_width is some(width) and can_measure(job, first, group) {
      group.measured["d0"] = if is_finished(job, first, group) {
        low = min(smallest(first.before) + Mm(sketch.measured_from), largest(first.before))
        Range { min: low, max: min(low + Mm(width), largest(first.before)) }
      } else {
        low = max(sizes(job, first, group)[0] + sketch.drift, 0)
        Range { min: Mm(low), max: Mm(low + width) }
      }
    }

    job.groups.push(group)
  }

  job
}

// The new drawing takes off metal, and every cut has a limit.
fn DimensionSketch.deep(self) -> DimensionSketch {
  var deep = DimensionSketch { ..self, presence: :on_both, shift: min(-@shift.abs(), -3) }
  if @kind == :position { deep.kind = :outer }
  for edit cut in deep.cuts { cut.slack_above = cut.slack_above else 1 }
  deep
}

fn DimensionSketch.dimension(self, name: Str, operations: [Operation]) -> Dimension {
  var cuts = List<Cut>(), stock = 0
  var needs_old_cut = @presence != :added, needs_new_cut = @presence != :dropped
  for at, operation in reverse operations {
    sketch = @cuts[at]
    is_last_chance = at == 0 and (needs_old_cut or needs_new_cut)
    if operation.kind is :harden | :finish or not (sketch.is_used or is_last_chance) { continue }

    may_cut = match operation.route {
      :both => true
      :added => @presence == :added or (@presence == :on_both and needs_old_cut)
      :dropped => @presence != :added
    }

    if not may_cut { continue }
    if operation.route != :added { needs_old_cut = false }
    if operation.route != :dropped { needs_new_cut = false }

    var cut = Cut { operation: operation.number }
    if @kind != :position {
      // A hole has to have some size for an added operation to cut it.
      takes =
        max(sketch.takes, if operation.route == :added and @presence == :added { 1 } else { 0 })
      cut.leaves = Mm(stock)
      cut.min_stock = Mm(max(takes - sketch.slack_below, 0))
      if operation.kind == :hard or sketch.slack_above is not none {
        cut.max_removal = Mm(takes + (sketch.slack_above else 0))
      }

      if operation.route != :added or @presence == :added { stock += takes }
    }

    cuts.insert(0, cut)
  }

  (blank, nominal) = match @kind {
    :outer => (100 + stock, 100 + @shift)
    :inner => (100 - stock, 100 - @shift)
    :position => (0, 100 + @shift / 3)
  }

  var dimension = Dimension {
    name,
    kind: @kind,
    before: Toleranced { nominal: 100, upper: Mm(@old_width), lower: 0 },
    revised: Toleranced { nominal: Mm(nominal), upper: Mm(@new_width), lower: 0 },
    blank: Mm(blank),
    cuts,
  }

  if @kind == :inner and @presence != :on_both {
    solid = Toleranced { nominal: 0, upper: 0, lower: 0 }
    hole = between(Mm(stock), Mm(stock + @new_width))
    dimension.blank = 0
    dimension.before = if @presence == :added { solid } else { hole }
    dimension.revised = if @presence == :added { hole } else { solid }
  }

  dimension
}

// The nominal size is the upper limit, so that it's 0 only where there's no hole.
fn between(low: Mm, high: Mm) -> Toleranced {
  Toleranced { nominal: high, upper: 0, lower: low - high }
}

fn smallest(size: Toleranced) -> Mm { size.nominal + size.lower }
fn largest(size: Toleranced) -> Mm { size.nominal + size.upper }

fn is_hole(size: Toleranced) -> Bool { largest(size) > 0 }

// Whether the new drawing needs a hole where the old one had solid metal.
fn is_added(dimension: Dimension) -> Bool {
  not is_hole(dimension.before) and smallest(dimension.revised) > 0
}

fn presence_of(hole: Dimension) -> Presence {
  if is_added(hole) { :added } else if is_hole(hole.revised) { :on_both } else { :dropped }
}

fn locates_added(job: Job, dimension: Dimension) -> Bool {
  job.dimensions.any(hole => dimension.hole == hole.name and is_added(hole))
}

fn whole(length: Mm) -> Int { length.to_int(:down) }

fn route_at(job: Job, number: Int) -> Route { job.operations[number - 1].route }

fn has_had(job: Job, after: Int, number: Int) -> Bool {
  number <= after and route_at(job, number) != :added
}

// The added operations whose place the group has passed.
fn passed_additions(job: Job, group: Group) -> List<Int> {
  job.operations[..group.after].filter(each => each.route == :added).map(each => Int(each.number))
}

fn as_listed(job: Job, dimension: Dimension) -> Dimension {
  job.dimensions.first_where(each => each.name == dimension.name) else panic("it's the job's")
}

fn old_cuts(job: Job, dimension: Dimension) -> List<Cut> {
  as_listed(job, dimension).cuts.filter(cut => route_at(job, cut.operation) != :added)
}

fn on_new_route(job: Job, dimension: Dimension) -> Dimension {
  cuts = dimension.cuts.filter(cut => route_at(job, cut.operation) != :dropped)
  Dimension { ..dimension, cuts }
}

fn is_finished(job: Job, dimension: Dimension, group: Group) -> Bool {
  old_cuts(job, dimension).all(cut => cut.operation <= group.after)
}

fn can_measure(job: Job, dimension: Dimension, group: Group) -> Bool {
  if is_finished(job, dimension, group) { return true }

  not is_added(dimension)
    and not locates_added(job, dimension)
    and old_cuts(job, dimension)[0].operation <= group.after
}

// Every size that a good part of this group may have, whichever cuts the group goes on to use.
fn sizes(job: Job, dimension: Dimension, group: Group) -> List<Int> {
  var low = whole(dimension.blank), high = low
  for cut in old_cuts(job, dimension) {
    if cut.operation > group.after or is_added(dimension) { break }
    offset = if dimension.kind == :inner { -whole(cut.leaves) } else { whole(cut.leaves) }
    low = whole(smallest(dimension.before)) + offset
    high = whole(largest(dimension.before)) + offset
  }

  if group.measured.get(dimension.name) is some(range) {
    low = whole(range.min)
    high = whole(range.max)
  }

  List.filled_by(high - low + 1, at => low + at)
}

// Whether some choice of depths takes a part of this size to the new drawing. A cut that's ahead
// has to clean up, and an extra one may take nothing. An added hole can't miss any of its cuts, and
// a dropped one gets none. An operation is in `extra` once for each of its runs.
fn can_machine(job: Job, dimension: Dimension, size: Int, after: Int, extra: [Int]) -> Bool {
  if not is_hole(dimension.revised) { return size == 0 }

  var removed = Set.of([0])
  for cut in dimension.cuts {
    is_missed = has_had(job, after, cut.operation) and not extra.has(cut.operation)
    if is_added(dimension) and is_missed { return false }

    most = whole(cut.max_removal else 40)
    if not has_had(job, after, cut.operation) {
      removed = deepened(removed, whole(cut.min_stock), most)
    }

    runs = extra.count(number => number == cut.operation)
    if runs > 0 { removed = deepened(removed, 0, runs * most) }
  }

  removed.any(depth => {
    finished = Mm(match dimension.kind {
      :outer => size - depth
      :inner => size + depth
      :position => size
    })

    smallest(dimension.revised) <= finished <= largest(dimension.revised)
  })
}

fn deepened(removed: Set<Int>, least: Int, most: Int) -> Set<Int> {
  var deeper = Set<Int>()
  for depth in removed {
    for total in depth + least..=min(depth + most, 40) { deeper.add(total) }
  }

  deeper
}

fn can_finish(job: Job, dimension: Dimension, group: Group, extra: [Int]) -> Bool {
  if locates_added(job, dimension) {
    return dimension.cuts.all(
      cut => not has_had(job, group.after, cut.operation) or extra.has(cut.operation)
    )
  }

  if dimension.kind == :position and old_cuts(job, dimension)[0].operation > group.after {
    return true
  }

  sizes(job, dimension, group).all(size => can_machine(job, dimension, size, group.after, extra))
}

fn is_ruled_out(job: Job, group: Group, number: Int) -> Bool {
  latest = job.operations[..group.after].last_where(operation => operation.kind == :harden)
  job.operations[number - 1].kind == :harden or number < (latest?.number else 0)
}

fn is_soft(job: Job, cut: Cut) -> Bool { job.operations[cut.operation - 1].kind == :soft }

// The cuts that can be run again, along with every finer cut after them. A soft one gets more runs
// than any sketch can use.
fn repeatable(job: Job, dimension: Dimension, group: Group) -> List<Int> {
  var numbers = List<Int>()
  for cut in dimension.cuts {
    if is_ruled_out(job, group, cut.operation) {
      if has_had(job, group.after, cut.operation) { numbers.clear() }
    } else {
      numbers.grow_by(if is_soft(job, cut) { 40 } else { 1 }, cut.operation)
    }
  }

  numbers
}

type Outcome = scrap | recut | fit

fn outcome(job: Job, dimension: Dimension, group: Group) -> Outcome {
  if can_finish(job, dimension, group, []) { return :fit }
  if can_finish(job, dimension, group, repeatable(job, dimension, group)) { :recut } else { :scrap }
}

// Each dimension, with its dropped cuts only if they give this group a better outcome.
fn in_use(job: Job, group: Group) -> List<Dimension> {
  job.dimensions.map(keeping => {
    skipping = on_new_route(job, keeping)
    is_better =
      skipping != keeping and Int(outcome(job, keeping, group)) > Int(outcome(job, skipping, group))
    if is_better { keeping } else { skipping }
  })
}

fn lost_additions(job: Job, group: Group) -> List<Int> {
  passed_additions(job, group).filter(number => is_ruled_out(job, group, number))
}

// Whether some part is still short of the tolerance after the deepest run of each cut ahead.
fn is_too_full(job: Job, dimension: Dimension, group: Group) -> Bool {
  ahead = dimension.cuts.filter(cut => not has_had(job, group.after, cut.operation))
  depth = ahead.sum(cut => whole(cut.max_removal else 200))
  sizes(job, dimension, group).any(size => match dimension.kind {
    :outer => Mm(size - depth) > largest(dimension.revised)
    :inner => Mm(size + depth) < smallest(dimension.revised)
    :position => false
  })
}

// Says if the customer would pay for what the first dimension needed even on the old drawing.
fn shop_fault(job: Job, group: Group) -> Mistake? {
  first = job.dimensions[0]
  if group.measured.is_empty() or is_finished(job, first, group) { return none }

  unrevised = Dimension { ..first, revised: first.before, cuts: old_cuts(job, first) }
  on_old_drawing = outcome(job, unrevised, group)
  if on_old_drawing == :fit { return none }

  outcomes = in_use(job, group).map(each => outcome(job, each, group))
  if on_old_drawing == :scrap {
    is_free =
      outcomes.all(each => each == :fit) and job.operations.all(each => each.route != :added)
    if not is_free { return :measured_lost }
  }

  is_kept = not outcomes.has(:scrap) and lost_additions(job, group).is_empty()
  if is_kept and outcomes[0] == :recut { return :measured_rework }

  drawings = [unrevised, on_new_route(job, first)]
  if drawings.all(each => is_too_full(job, each, group)) { :measured_too_full } else { none }
}

fn without_shop_faults(job: Job) -> Job {
  groups = job.groups.map(group => {
    if shop_fault(job, group) is none { group } else { Group { ..group, measured: Map() } }
  })

  Job { ..job, groups }
}

test "a consistent job is refused exactly if it would charge for the shop's fault" (
  sketch: Sketch,
) {
  job = sketch.consistent_job()
  for group in job.groups {
    alone = Job { ..job, groups: [group] }
    if shop_fault(job, group) is some(mistake) {
      expect revision.quote(alone) fails Invalid { place: "group 1, measured d0", mistake }
    } else {
      _ = revision.quote(alone)
    }
  }
}

// Lists each operation once for each of its runs.
fn route_of(rework: Rework) -> List<Int> {
  rework.extra_runs.flat_map(each => List.filled(each.runs, Int(each.operation)))
}

test "sorting agrees with trying every size and depth of cut" (sketch: Sketch) {
  job = sketch.job()
  quote = revision.quote(job)
  for at, group in job.groups {
    dimensions = in_use(job, group)
    outcomes = dimensions.map(each => outcome(job, each, group))
    is_usable = outcomes.all(each => each == :fit) and passed_additions(job, group).is_empty()
    can_keep = not outcomes.has(:scrap) and lost_additions(job, group).is_empty()
    expect quote.groups[at].parts == revision.Tally {
      usable: if is_usable { group.good } else { 0 },
      rework: if can_keep and not is_usable { group.good } else { 0 },
      scrap: group.rejects + if can_keep { 0 } else { group.good },
    }

    if quote.groups[at].verdict is :rework(rework) {
      extra = route_of(rework)
      expect rework.goes_back_for.map(each => Int(each)) == passed_additions(job, group)
      expect dimensions.all(each => can_finish(job, each, group, extra))
      expect not extra.any(number => is_ruled_out(job, group, number))
      expect extra.is_sorted() and Set.of(extra).keys() == rework.operations.map(each => Int(each))
      expect rework.extra_runs.all(each => {
        each.runs == 1 or job.operations[each.operation - 1].kind == :soft
      })
    }
  }
}

// Whether measuring this dimension could pick out a part that can be kept.
fn has_lucky_size(job: Job, dimension: Dimension, group: Group) -> Bool {
  listed = as_listed(job, dimension)
  can_measure(job, listed, group)
    and not locates_added(job, dimension)
    and [listed, on_new_route(job, listed)].any(each => {
      extra = repeatable(job, each, group)
      sizes(job, each, group).any(size => can_machine(job, each, size, group.after, extra))
    })
}

// Why a dimension is lost. It has the metal if a cut with no limit would finish it.
fn reason_for(job: Job, dimension: Dimension, group: Group) -> Reason {
  if dimension.kind == :position and not locates_added(job, dimension) { return :misplaced }

  // Soft parts never have too much metal for a soft cut, even one that's dropped.
  can_cut_soft = as_listed(job, dimension).cuts.any(cut => {
    is_soft(job, cut) and cut.max_removal != 0 and not is_ruled_out(job, group, cut.operation)
  })

  var unlimited = if can_cut_soft { as_listed(job, dimension) } else { dimension }
  for edit cut in unlimited.cuts { cut.max_removal = none }
  numbers = dimension.cuts.map(cut => Int(cut.operation))
  if not can_finish(job, unlimited, group, numbers) { return :too_little_metal }
  if numbers.any(number => is_ruled_out(job, group, number)) { :hardened } else { :too_much_metal }
}

fn misfit_of(job: Job, dimension: Dimension, group: Group) -> Misfit {
  possible: List<Int> = if locates_added(job, dimension) {
    [0]
  } else {
    sizes(job, dimension, group)
  }

  Misfit {
    dimension: dimension.name,
    size: Range { min: Mm(possible[0]), max: Mm(possible[possible.size - 1]) },
    wanted: Range { min: smallest(dimension.revised), max: largest(dimension.revised) },
  }
}

test "scrap names each lost dimension, and says when measuring could save a part" (sketch: Sketch) {
  job = sketch.job()
  quote = revision.quote(job)
  for at, group in job.groups {
    :scrap(scrap) = quote.groups[at].verdict else continue
    lost = in_use(job, group).filter(each => outcome(job, each, group) == :scrap)
    expect scrap.ruled_out.map(each => Int(each.operation)) == lost_additions(job, group)
    expect scrap.faults.map(fault => fault.misfit) == lost.map(each => misfit_of(job, each, group))
    expect scrap.faults.map(fault => fault.reason) == lost.map(each => reason_for(job, each, group))
    expect scrap.is_worth_measuring
      == (scrap.ruled_out.is_empty() and lost.all(each => has_lucky_size(job, each, group)))
  }
}

// The most that can come off the leanest part.
fn spare_stock(job: Job, dimension: Dimension, group: Group) -> Mm {
  Misfit { size, wanted, .. } = misfit_of(job, dimension, group)
  if dimension.kind == :inner { wanted.max - size.max } else { size.min - wanted.min }
}

// What the cuts ahead need. The dropped ones count only if there's enough for the others.
fn stock_ahead(job: Job, dimension: Dimension, group: Group) -> Mm {
  if not is_hole(dimension.revised) { return 0 }

  ahead = dimension.cuts.filter(cut => not has_had(job, group.after, cut.operation))
  others = ahead.filter(cut => route_at(job, cut.operation) != :dropped).sum(cut => cut.min_stock)
  if spare_stock(job, dimension, group) < others { others } else { ahead.sum(cut => cut.min_stock) }
}

test "the numbers in a line of the report bear out that too little metal is left" (sketch: Sketch) {
  job = sketch.job()
  for group in job.groups {
    quote = revision.quote(Job { ..job, groups: [Group { ..group, good: 1 }] })
    written = report.text(quote)
    for dimension in job.dimensions {
      line = written.lines().first_where(each => each.starts_with("  {dimension.name} is "))
        else continue
      (_, ending) = line.cut_text(": too little metal is left")
      if ending is none {
        expect not line.contains("clean up")
        continue
      }

      stock = stock_ahead(job, dimension, group)
      expect spare_stock(job, dimension, group) < stock
      expect ending
        == if stock > 0 { ", as the cuts ahead need {whole(stock)} to clean up" } else { "" }
    }
  }
}

test "another blank is needed exactly when the planned cuts can't finish this one" (
  sketch: Sketch,
) {
  job = sketch.job()
  unsuited = job.dimensions.filter(each => {
    each.kind != :position
      and not can_machine(job, on_new_route(job, each), whole(each.blank), after: 0, extra: [])
  })

  expect revision.quote(job).needs_other_blank == unsuited.map(each => each.name)
}

// Whether these cuts may be run again, with no finer cut that's been made skipped after them.
fn is_permitted(job: Job, dimension: Dimension, group: Group, extra: [Int]) -> Bool {
  skipped = dimension.cuts.filter(
    cut => has_had(job, group.after, cut.operation) and not extra.has(cut.operation)
  )
  extra.all(number => {
    not is_ruled_out(job, group, number) and skipped.all(cut => cut.operation < number)
  })
}

fn by_preference(job: Job, numbers: [Int], group: Group) -> List<Int> {
  numbers.filter(number => has_had(job, group.after, number)).reversed()
    + numbers.filter(number => not has_had(job, group.after, number))
}

// Every set of these operations. Counting in binary reaches a set before any larger one that
// includes it, and lists all that use only the preferred operations before it takes up the next.
fn choices(job: Job, numbers: [Int], group: Group) -> List<List<Int>> {
  preferred = by_preference(job, numbers, group)
  List.filled_by(1 << preferred.size, choice => {
    var chosen = List<Int>()
    for bit, number in preferred {
      if ((choice >> bit) & 1) == 1 { chosen.push(number) }
    }

    chosen
  })
}

// Tries every set of the cuts that these operations make, each with all the runs that it's offered.
fn first_recut(job: Job, dimension: Dimension, group: Group, offered: [Int]) -> List<Int>? {
  numbers = dimension.cuts.map(cut => Int(cut.operation)).filter(number => offered.has(number))
  choices(job, numbers, group).first_where(chosen => {
    is_permitted(job, dimension, group, chosen)
      and can_finish(job, dimension, group, offered.filter(number => chosen.has(number)))
  })
}

// The runs that a dimension would get by itself: one each of some cuts, or else more and more of
// its largest soft cut.
fn own_runs(job: Job, dimension: Dimension, group: Group) -> List<Int>? {
  numbers = job.operations.map(operation => Int(operation.number))
  if first_recut(job, dimension, group, numbers) is some(once) { return once }

  soft = dimension.cuts.filter(cut => is_soft(job, cut))
  largest = try soft.first_where(cut => {
    soft.all(other => (other.max_removal else 40) <= (cut.max_removal else 40))
  })

  var extra = dimension.cuts
    .map(cut => Int(cut.operation))
    .filter(number => largest.operation < number and has_had(job, group.after, number))
  for _ in 0..40 {
    extra.push(largest.operation)
    if is_permitted(job, dimension, group, extra) and can_finish(job, dimension, group, extra) {
      return extra
    }
  }

  none
}

fn can_save(job: Job, group: Group, offered: [Int]) -> Bool {
  in_use(job, group).all(each => first_recut(job, each, group, offered) is not none)
}

fn without_one(runs: [Int], number: Int) -> List<Int> {
  var fewer = copy runs
  if fewer.find(number) is some(at) { _ = fewer.remove(at) }
  fewer
}

// The extra runs that a group's good parts go through, or none if they're scrap.
fn rework_route(job: Job, group: Group) -> List<Int>? {
  if not lost_additions(job, group).is_empty() { return none }

  // It starts with all of the runs that its neediest dimension has at each operation.
  var cutting = List<Int>()
  for dimension in in_use(job, group) {
    var more = try own_runs(job, dimension, group)
    for number in cutting { more = without_one(more, number) }
    cutting += more
  }

  for number in by_preference(job, cutting.sorted(), group).reversed() {
    fewer = without_one(cutting, number)
    if can_save(job, group, fewer) { cutting = fewer }
  }

  var route = List<Int>()
  for operation in job.operations {
    went_back = passed_additions(job, group).any(number => number < operation.number)
    is_undone = operation.kind == :finish
      and has_had(job, group.after, operation.number)
      and (route.size > 0 or went_back)
    if is_undone and operation.route != :dropped { route.push(operation.number) }
    route += cutting.filter(number => number == operation.number)
  }

  route
}

test "a rework has the cuts and the operations that the model chooses" (sketch: Sketch) {
  job = sketch.job()
  quote = revision.quote(job)
  for at, group in job.groups {
    :rework(rework) = quote.groups[at].verdict else continue
    route = route_of(rework)
    expect rework_route(job, group) == route

    misfits = in_use(job, group).filter(each => not can_finish(job, each, group, []))
    expect rework.recuts.map(recut => recut.misfit)
      == misfits.map(each => misfit_of(job, each, group))
    for index, dimension in misfits {
      listed = rework.recuts[index].cuts.map(cut => Int(cut.operation))
      expect first_recut(job, dimension, group, route) == listed
    }
  }
}

test "no run that a rework cuts with can be left out" (sketch: Sketch) {
  job = sketch.job()
  quote = revision.quote(job)
  for at, group in job.groups {
    :rework(rework) = quote.groups[at].verdict else continue
    route = route_of(rework)
    for number in rework.operations {
      if job.operations[number - 1].kind == :finish { continue }
      expect not can_save(job, group, without_one(route, number))
    }
  }
}

// The dropped operations that a group's parts go through, as planned or again.
fn kept_by(job: Job, group: Group) -> List<Int> {
  extra = rework_route(job, group) else return []
  numbers = in_use(job, group).flat_map(each => each.cuts.map(cut => Int(cut.operation)))
  Set.of(numbers.sorted()).keys().filter(number => {
    route_at(job, number) == :dropped and (number > group.after or extra.has(number))
  })
}

test "a group keeps the dropped operations that the model does" (sketch: Sketch) {
  job = sketch.job()
  quote = revision.quote(job)
  for at, group in job.groups {
    expect quote.groups[at].keeps.map(each => Int(each)) == kept_by(job, group)
  }
}

fn is_set_up(line: Line) -> Bool { line.reworked + line.replacements + line.planned_runs > 0 }

fn charge_run(edit line: Line) {
  number = line.operation
  line.cost += Euros.units(101 * number + if is_set_up(line) { 0 } else { 5003 * number })
  line.minutes += Minutes.units(7 * number + if is_set_up(line) { 0 } else { 311 * number })
}

// Takes one part, or its replacement, along the new route.
fn reroute(edit lines: List<Line>, job: Job, after: Int, kept: [Int]) {
  for edit line in lines {
    route = route_at(job, line.operation)
    if route == :added {
      charge_run(edit line)
      line.planned_runs += 1
    } else if route == :dropped and line.operation > after and not kept.has(line.operation) {
      line.cost -= Euros.units(101 * line.operation)
      line.minutes -= Minutes.units(7 * line.operation)
      line.saved_runs += 1
    }
  }
}

test "each line of the price agrees with charging part by part" (sketch: Sketch) {
  job = sketch.job()
  var blanks = 0
  var lines = List.filled_by(5, at => {
    Line {
      operation: at + 1,
      name: "step",
      reworked: 0,
      rework_runs: 0,
      replacements: 0,
      minutes: 0,
      cost: 0,
    }
  })

  for _ in 0..job.unstarted { reroute(edit lines, job, after: 0, kept: []) }
  for group in job.groups {
    kept = kept_by(job, group)
    rework = rework_route(job, group)
    remade = job.operations[..group.after].filter(each => each.route == :both)
    route = rework else remade.map(each => Int(each.number))
    for _ in 0..group.good {
      reroute(edit lines, job, group.after, kept)
      if rework is none { blanks += 1 }
      for step, number in route {
        edit line = lines[number - 1]
        charge_run(edit line)
        if rework is none { line.replacements += 1 } else { line.rework_runs += 1 }
        if rework is not none and not route[..step].has(number) { line.reworked += 1 }
      }
    }
  }

  blanks_cost = Euros.units(13 * blanks)
  expect revision.quote(job).price == Price {
    blanks,
    blanks_cost,
    lines: lines.filter(line => is_set_up(line) or line.saved_runs > 0),
    minutes: lines.sum(line => line.minutes),
    total: blanks_cost + lines.sum(line => line.cost),
  }
}

fn widened(sketch: Sketch, wider: Small) -> Job {
  // A hole has to be on the old drawing to stay unchanged.
  var unrevised = sketch
  for edit dimension in unrevised.dimensions {
    if dimension.presence == :added { dimension.presence = :dropped }

    // It then stays on the new drawing, so it and its position need a cut that isn't dropped.
    may_lack_one = dimension.presence == :dropped or dimension.kind == :position
    if may_lack_one and sketch.routes is not none { dimension.cuts[0].is_used = true }
  }

  var job = unrevised.consistent_job()
  for edit dimension in job.dimensions {
    low = max(smallest(dimension.before) - Mm(wider), 0)
    dimension.revised = between(low, largest(dimension.before) + Mm(wider))
  }

  without_shop_faults(job)
}

test "an unchanged drawing, or a wider tolerance, costs nothing" (sketch: Sketch, wider: Small) {
  quote = revision.quote(widened(Sketch { ..sketch, routes: none }, wider))
  expect quote.groups.all(group => group.verdict is :usable)
  expect quote.price.total == 0 and quote.price.minutes == 0 and quote.needs_other_blank.is_empty()
}

test "dropping operations and widening tolerances never costs anything" (
  sketch: Sketch,
  wider: Small,
  any_routes: [Route; 4],
) {
  var routes = any_routes
  for edit route in routes {
    if route == :added { route = :dropped }
  }

  quote = revision.quote(widened(Sketch { ..sketch, routes }, wider))
  expect quote.groups.all(group => group.verdict is :usable)
  expect quote.price.total <= 0 and quote.price.minutes <= 0
}

test "rejects never change the price" (sketch: Sketch) {
  var job = sketch.job()
  before = revision.quote(job).price
  for edit group in job.groups { group.rejects = 0 }
  expect revision.quote(job).price == before
}
