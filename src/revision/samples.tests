// A hardened shaft, for the tests to revise.

import ./drawing { Cut, Deviation, Dimension, Length, Mm, Range, Toleranced }
import ./job { Group, Job }
import ./routing { Cost, Operation, OperationNumber, Process, Route, Time }
import ./staging { Stage }

pub const saw = 10
pub const turn = 20
pub const drill = 30
pub const harden = 40
pub const grind = 50
pub const inspect = 60

pub const operations: List<Operation> = [
  operation(saw, "Saw", :soft, 1.50, 2, 10, 10),
  operation(turn, "Turn", :soft, 12, 8, 60, 45),
  operation(drill, "Drill", :soft, 4, 3, 30, 20),
  operation(harden, "Harden", :harden, 3, 0, 80, 0),
  operation(grind, "Grind", :hard, 9, 6, 50, 30),
  operation(inspect, "Inspect", :finish, 2, 1.5, 0, 0),
]

fn operation(
  number: OperationNumber,
  name: Str,
  kind: Process,
  part_cost: Cost,
  part_minutes: Time,
  setup_cost: Cost,
  setup_minutes: Time,
) -> Operation {
  Operation { number, name, kind, part_cost, part_minutes, setup_cost, setup_minutes }
}

pub fn past(after: OperationNumber) -> Stage { Stage(operations, after) }

pub fn size(nominal: Length, upper: Deviation, lower: Deviation) -> Toleranced {
  Toleranced { nominal, upper, lower }
}

pub fn range(min: Mm, max: Mm) -> Range { Range { min, max } }

// It was 40 h6, turned from 45 mm bar and ground after hardening.
pub fn journal(revised: Toleranced) -> Dimension {
  Dimension {
    name: "journal",
    kind: :outer,
    before: size(40, 0, -0.016),
    revised,
    blank: 45,
    cuts: [
      Cut { operation: turn, leaves: 0.3 },
      Cut { operation: grind, min_stock: 0.1, max_removal: 0.5 },
    ],
  }
}

// It was 10 +0.1, drilled from solid and never cut again.
pub fn bore(revised: Toleranced) -> Dimension {
  before = size(10, 0.1, 0)
  Dimension { name: "bore", kind: :inner, before, revised, cuts: [Cut { operation: drill }] }
}

// It was 25 ±0.1.
pub fn pitch(revised: Toleranced) -> Dimension {
  before = size(25, 0.1, -0.1)
  Dimension { name: "pitch", kind: :position, before, revised, cuts: [Cut { operation: drill }] }
}

// The shaft with nothing revised yet, and a different number of parts at each stage.
pub fn shaft() -> Job {
  Job {
    blank_cost: 7,
    operations,
    dimensions: [journal(size(40, 0, -0.016)), bore(size(10, 0.1, 0)), pitch(size(25, 0.1, -0.1))],
    groups: [
      Group { after: saw, good: 30 },
      Group { after: drill, good: 20, rejects: 1 },
      Group { after: harden, good: 10 },
      Group { after: inspect, good: 5, rejects: 2 },
    ],
  }
}

// The shaft with 20 good parts at one stage.
pub fn batch(after: OperationNumber) -> Job { only_after(after, shaft()) }

pub fn only_after(after: OperationNumber, job: Job) -> Job {
  Job { ..job, groups: [Group { after, good: 20 }] }
}

// A batch with another nominal size for its journal.
pub fn with_journal(nominal: Length, after: OperationNumber) -> Job {
  var job = batch(after)
  job.dimensions[0].revised.nominal = nominal
  job
}

// The same, made from a forging. Its blank costs EUR 60, and a run of turning takes at most 5 mm.
pub fn forging(nominal: Length = 40, after: OperationNumber = drill) -> Job {
  var job = Job { ..with_journal(nominal, after), blank_cost: 60 }
  job.dimensions[0].cuts[0].max_removal = 5
  job
}

// Gives the first group a measured size.
pub fn measuring(job: Job, name: Str, min: Mm, max: Mm) -> Job {
  var measured = job
  measured.groups[0].measured[name] = range(min, max)
  measured
}

// A bore's cuts. These drill the old one to between 9.8 and 9.9, and then grind it.
pub const drilled_and_ground: List<Cut> = [
  Cut { operation: drill, leaves: 0.2 },
  Cut { operation: grind, min_stock: 0.1, max_removal: 0.3 },
]

// A hole that the revision adds.
pub fn oil_hole() -> Dimension {
  Dimension { ..bore(size(4, 0.1, 0)), name: "oil hole", before: size(0, 0, 0) }
}

pub fn oil_offset() -> Dimension {
  revised = size(12, 0.1, -0.1)
  Dimension { ..pitch(revised), name: "oil offset", before: size(0, 0, 0), hole: "oil hole" }
}

// The oil hole is the fourth dimension, and its offset the fifth.
pub fn with_oil_hole(job: Job) -> Job {
  Job { ..job, dimensions: job.dimensions + [oil_hole(), oil_offset()] }
}

pub const mill = 25
pub const hone = 55
pub const coat = 55

// The shaft with 10 unstarted parts, and 20 good ones at each of four stages.
pub fn order() -> Job {
  groups = [turn, drill, harden, inspect].map(after => Group { after, good: 20 })
  Job { ..shaft(), groups, unstarted: 10 }
}

pub fn including(
  number: OperationNumber,
  name: Str,
  kind: Process,
  take job: Job,
  route: Route = :both,
) -> Job {
  further = Operation { ..operation(number, name, kind, 6, 5, 40, 25), route }
  Job { ..job, operations: (job.operations + [further]).sorted_by(each => each.number) }
}

pub fn adding(number: OperationNumber, name: Str, kind: Process, take job: Job = order()) -> Job {
  including(number, name, kind, job, route: :added)
}

pub fn dropping(number: OperationNumber, take job: Job = order()) -> Job {
  var changed = job
  for edit each in changed.operations {
    if each.number == number { each.route = :dropped }
  }

  changed
}

// An added operation mills an added hole, which is the fourth dimension.
pub fn with_keyway() -> Job {
  var job = adding(mill, "Mill", :soft)
  cuts: List<Cut> = [Cut { operation: mill }]
  job.dimensions.push(Dimension { ..oil_hole(), name: "keyway", revised: size(8, 0.1, 0), cuts })
  job
}

// An added operation hones the bore.
pub fn with_honed_bore(nominal: Length) -> Job {
  var job = adding(hone, "Hone", :hard)
  job.dimensions[1].revised = size(nominal, 0.02, 0)
  job.dimensions[1].cuts.push(Cut { operation: hone, min_stock: 0.02, max_removal: 0.2 })
  job
}

// An added operation hones the journal.
pub fn with_honed_journal(job: Job, min_stock: Length, max_removal: Length) -> Job {
  var honed = adding(hone, "Hone", :hard, job)
  honed.dimensions[0].cuts.push(Cut { operation: hone, min_stock, max_removal })
  honed
}

pub fn without_grinding(journal_size: Toleranced) -> Job {
  var job = dropping(grind)
  job.dimensions[0].revised = journal_size
  job
}

// The bore is dropped, along with its pitch and its drilling.
pub fn without_bore() -> Job {
  var job = dropping(drill)
  job.dimensions[1].revised = size(0, 0, 0)
  job.dimensions[2].hole = "bore"
  job
}
