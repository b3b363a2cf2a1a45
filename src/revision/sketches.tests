// Turns generated values into consistent jobs. Their operations are numbered from 1 to 5, and their
// lengths are small whole numbers, so that limits often meet.

import ./drawing { Cut, Dimension, Feature, Mm, Range, Toleranced }
import ./job { Group, Job }
import ./model { largest, smallest }
import ./routing { Cost, Operation, Process, Route, Time }

pub type Small = Int where 0 <= it <= 3
type Shift = Int where -9 <= it <= 3
type Drift = Int where -4 <= it <= 4

// What one of the five operations does to a dimension.
data CutSketch { is_used: Bool, takes: Small, slack_below: Small, slack_above: Small? }

// Which drawings have an inner dimension. One that's added or dropped is a hole in solid metal.
type Presence = on_both | added | dropped

data DimensionSketch {
  kind: Feature,
  presence: Presence,
  names_hole: Bool,  // whether a position names an inner dimension, if there is one
  cuts: [CutSketch; 5],
  old_width: Small,
  new_width: Small,
  shift: Shift,  // how much more metal the new drawing has
}

type Step = Int where 1 <= it <= 5

data GroupSketch {
  after: Step,
  good: Small,
  rejects: Small,
  measured_from: Small,
  measured_width: Small?,
  drift: Drift,  // how far an unfinished size is from its plan, if it's measured
}

pub data Sketch {
  kinds: [Process; 4],  // of the operations after the first, which is always soft
  dimensions: [DimensionSketch; 3],
  groups: [GroupSketch; 4],
  is_deep: Bool,        // Few jobs would share second runs by chance, so these are made to.
  routes: [Route; 4]?,  // of the operations after the first, if the route changes
  unstarted: Small,
}

// Builds a job that always gets a quote.
pub fn Sketch.job(self) -> Job { without_shop_faults(@consistent_job()) }

// Builds a job that's always consistent, though the shop may have strayed too far from its plan.
pub fn Sketch.consistent_job(self) -> Job {
  var operations = List<Operation>(), is_hard = false
  for number in 1..=5 {
    var kind = if number == 1 { Process.soft } else { @kinds[number - 2] }
    if kind == :soft and is_hard { kind = :hard }
    if kind == :harden { is_hard = true }
    operations.push(Operation {
      number,
      name: "step",
      kind,
      part_cost: Cost.units(101 * number),
      part_minutes: Time.units(7 * number),
      setup_cost: Cost.units(5003 * number),
      setup_minutes: Time.units(311 * number),
      route: if number > 1 and kind != :harden and @routes is some(routes) {
        routes[number - 2]
      } else {
        :both
      },
    })
  }

  sketches = @dimensions.map(each => if @is_deep { each.deep() } else { each })
  var dimensions = List.filled_by(3, at => {
    presence = if sketches[at].kind == :inner { sketches[at].presence } else { :on_both }
    DimensionSketch { ..sketches[at], presence }.dimension("d{at}", operations)
  })

  holes = dimensions.filter(each => each.kind == :inner)
  for at, sketch in sketches {
    if sketch.kind == :position and sketch.names_hole and not holes.is_empty() {
      hole = holes[at % holes.size]
      var position = DimensionSketch { ..sketch, presence: presence_of(hole) }

      // It has to be cut by the time that its hole is, unless that's added.
      first = hole.cuts[0].operation
      if not model.is_added(hole) and position.dimension("", operations).cuts[0].operation > first {
        position.cuts[first - 1].is_used = true
      }

      dimensions[at] = Dimension { ..position.dimension("d{at}", operations), hole: hole.name }
    }
  }

  old_route = operations.filter(each => each.route != :added).map(each => each.number)
  var job = Job { blank_cost: 0.13, operations, dimensions, groups: [], unstarted: @unstarted }
  for sketch in @groups {
    after = old_route.last_where(number => number <= sketch.after) else panic("1 isn't added")
    var group = Group { after, good: sketch.good, rejects: sketch.rejects }
    first = dimensions[0]
    if sketch.measured_width is some(width) and model.can_measure(job, first, group) {
      group.measured["d0"] = if model.is_finished(job, first, group) {
        low = min(smallest(first.before) + Mm(sketch.measured_from), largest(first.before))
        Range { min: low, max: min(low + Mm(width), largest(first.before)) }
      } else {
        low = max(model.sizes(job, first, group)[0] + sketch.drift, 0)
        Range { min: Mm(low), max: Mm(low + width) }
      }
    }

    job.groups.push(group)
  }

  job
}

// The new drawing takes off metal, and every cut has a limit.
fn DimensionSketch.deep(self) -> DimensionSketch {
  var deep = DimensionSketch { ..self, presence: :on_both, shift: min(-@shift.abs(), -3) }
  if @kind == :position { deep.kind = :outer }
  for edit cut in deep.cuts { cut.slack_above = cut.slack_above else 1 }
  deep
}

fn DimensionSketch.dimension(self, name: Str, operations: [Operation]) -> Dimension {
  var cuts = List<Cut>(), stock = 0
  var needs_old_cut = @presence != :added, needs_new_cut = @presence != :dropped
  for at, operation in reverse operations {
    sketch = @cuts[at]
    is_last_chance = at == 0 and (needs_old_cut or needs_new_cut)
    if operation.kind is :harden | :finish or not (sketch.is_used or is_last_chance) { continue }

    may_cut = match operation.route {
      :both => true
      :added => @presence == :added or (@presence == :on_both and needs_old_cut)
      :dropped => @presence != :added
    }

    if not may_cut { continue }
    if operation.route != :added { needs_old_cut = false }
    if operation.route != :dropped { needs_new_cut = false }

    var cut = Cut { operation: operation.number }
    if @kind != :position {
      // A hole has to have some size for an added operation to cut it.
      takes =
        max(sketch.takes, if operation.route == :added and @presence == :added { 1 } else { 0 })
      cut.leaves = Mm(stock)
      cut.min_stock = Mm(max(takes - sketch.slack_below, 0))
      if operation.kind == :hard or sketch.slack_above is not none {
        cut.max_removal = Mm(takes + (sketch.slack_above else 0))
      }

      if operation.route != :added or @presence == :added { stock += takes }
    }

    cuts.insert(0, cut)
  }

  (blank, nominal) = match @kind {
    :outer => (100 + stock, 100 + @shift)
    :inner => (100 - stock, 100 - @shift)
    :position => (0, 100 + @shift / 3)
  }

  var dimension = Dimension {
    name,
    kind: @kind,
    before: Toleranced { nominal: 100, upper: Mm(@old_width), lower: 0 },
    revised: Toleranced { nominal: Mm(nominal), upper: Mm(@new_width), lower: 0 },
    blank: Mm(blank),
    cuts,
  }

  if @kind == :inner and @presence != :on_both {
    solid = Toleranced { nominal: 0, upper: 0, lower: 0 }
    hole = between(Mm(stock), Mm(stock + @new_width))
    dimension.blank = 0
    dimension.before = if @presence == :added { solid } else { hole }
    dimension.revised = if @presence == :added { hole } else { solid }
  }

  dimension
}

// The nominal size is the upper limit, so that it's 0 only where there's no hole.
fn between(low: Mm, high: Mm) -> Toleranced {
  Toleranced { nominal: high, upper: 0, lower: low - high }
}

fn presence_of(hole: Dimension) -> Presence {
  if model.is_added(hole) {
    :added
  } else if model.is_hole(hole.revised) {
    :on_both
  } else {
    :dropped
  }
}

fn without_shop_faults(job: Job) -> Job {
  groups = job.groups.map(group => {
    if model.shop_fault(job, group) is none { group } else { Group { ..group, measured: Map() } }
  })

  Job { ..job, groups }
}

// The job with a new drawing that only widens the old tolerances, by this much at each end.
pub fn widened(sketch: Sketch, wider: Small) -> Job {
  // A hole has to be on the old drawing to stay unchanged.
  var unrevised = sketch
  for edit dimension in unrevised.dimensions {
    if dimension.presence == :added { dimension.presence = :dropped }

    // It then stays on the new drawing, so it and its position need a cut that isn't dropped.
    may_lack_one = dimension.presence == :dropped or dimension.kind == :position
    if may_lack_one and sketch.routes is not none { dimension.cuts[0].is_used = true }
  }

  var job = unrevised.consistent_job()
  for edit dimension in job.dimensions {
    low = max(smallest(dimension.before) - Mm(wider), 0)
    dimension.revised = between(low, largest(dimension.before) + Mm(wider))
  }

  without_shop_faults(job)
}
