// Rules that follow from the claims of `quote`. They're here to be proved, and no code calls them.

import ./drawing { Dimension }
import ./job { Count, Group, Job, is_consistent }
import ./revision
import ./rules
import ./sorting
import ./staging { Stage, State }

// However many rejects a group has, the customer pays the same.
pub fn rejects_are_free(job: Job, at: Size, rejects: Count) -> Bool {
  require at < job.groups.size

  claim if succeeds { result }

  var other = job
  other.groups[at].rejects = rejects
  first = revision.quote(job)
  second = revision.quote(other)

  // Both prices are of the same good parts. Without these steps, the search is long.
  prove every index in 0..job.groups.size {
    first.groups[index].verdict == second.groups[index].verdict
  }

  prove revision.good_parts(job, first) == revision.good_parts(other, second)
  first.price.total == second.price.total and first.price.minutes == second.price.minutes
}

// An unchanged drawing, or one that only widens tolerances, keeps every good part and costs
// nothing.
pub proof fn unchanged_is_free(job: Job) {
  require every dimension in job.dimensions { rules.is_no_stricter(dimension) }
  require every operation in job.operations { operation.route == :both }

  claim if revision.quote(job) returns quote {
    (every group in quote.groups { group.verdict is :usable })
      and quote.replacements.charged == 0
      and quote.price.total == 0
      and quote.price.minutes == 0
  }

  if is_consistent(job) and drawing.added_holes(job.dimensions) returns added_holes {
    prove every group in job.groups {
      every dimension in job.dimensions {
        fits_as_planned(dimension, Stage {
          progress: rules.progress_after(job.operations, group.after),
          measured: group.measured,
          added_holes,
        })
      }
    } by {
      still_fits(dimension, Stage {
        progress: rules.progress_after(job.operations, group.after),
        measured: group.measured,
        added_holes,
      })
    }
  }
}

// Whatever its old size, a part that's kept gets every cut of an added hole's position, and parts
// are scrapped for it only if they can't go back for one.
pub proof fn new_position_is_cut(job: Job, group: Group, at: Size, position: Dimension) {
  require at < job.groups.size and identical(job.groups[at], group) and job.dimensions.has(position)
  require rules.locates_added_hole(position, job.dimensions)

  claim if revision.quote(job) returns quote {
    sorting.makes_every_cut(
      quote.groups[at].verdict,
      position,
      job.operations,
      rules.progress_after(job.operations, group.after),
    )
  }

  if revision.quote(job) returns quote and drawing.added_holes(job.dimensions) returns added_holes {
    stage = Stage {
      progress: rules.progress_after(job.operations, group.after),
      measured: group.measured,
      added_holes,
    }

    sorting.uncut_position_is_cut(
      quote.groups[at].verdict,
      State { dimension: position, size: stage.size_of(position) },
      job.dimensions.map(each => staging.state_of(each, job.operations, stage)),
      job.operations,
      stage.progress,
    )
  }
}

// Once any other position is cut, parts are kept only if it's already where the new drawing has it.
pub proof fn cut_position_stays(job: Job, group: Group, at: Size, position: Dimension) {
  require at < job.groups.size and identical(job.groups[at], group) and job.dimensions.has(position)
  require position.kind == :position and not rules.locates_added_hole(position, job.dimensions)
  require any cut in position.cuts {
    cut.operation <= group.after and not rules.has_route(cut.operation, :added, job.operations)
  }

  spec size = group.measured.get(position.name) else position.before.limits()
  claim if revision.quote(job) returns quote {
    quote.groups[at].verdict is :scrap(_) or size.is_within(position.revised.limits())
  }

  if revision.quote(job) returns quote and drawing.added_holes(job.dimensions) returns added_holes {
    stage = Stage {
      progress: rules.progress_after(job.operations, group.after),
      measured: group.measured,
      added_holes,
    }

    prove stage.size_of(position) == size
    prove quote.groups[at].verdict is :scrap(_) or rules.needs_no_metal_back(position, size)
  }
}

spec fn fits_as_planned(dimension: Dimension, stage: Stage) -> Bool {
  sorting.fits_as_planned(State { dimension, size: stage.size_of(dimension) }, stage.progress)
}

// At any stage, the cuts ahead still reach a tolerance that includes the old one.
proof fn still_fits(dimension: Dimension, stage: Stage) {
  require rules.is_no_stricter(dimension) and stage.progress.missed.is_empty()
  require if dimension.hole is some(hole) { not stage.added_holes.has(hole) }
  require rules.is_rising(dimension.cuts) and rules.makes_planned_size(dimension)
  require if stage.measured.get(dimension.name) is some(size) {
    rules.is_good_size(size, dimension, [], stage.progress.after)
  }

  claim fits_as_planned(dimension, stage)

  cuts = dimension.cuts
  next = cuts.find_where(cut => cut.operation > stage.progress.after) else cuts.size
  filter_join(cuts[..next], cuts[next..], cut => cut.operation > stage.progress.after)
  filter_none(cuts[..next], cut => cut.operation > stage.progress.after)
  filter_all(cuts[next..], cut => cut.operation > stage.progress.after)
  prove cuts.filter(cut => cut.operation > stage.progress.after) == cuts[next..]
  prove cuts.last_where(cut => cut.operation <= stage.progress.after) == cuts.get(next - 1)
  if dimension.kind != :position { rest_takes_the_stock(dimension, next) }
}

// The cuts from this index on need no more stock than they're left, and can take off all of it.
proof fn rest_takes_the_stock(dimension: Dimension, next: Int) {
  require rules.makes_planned_size(dimension) and dimension.kind != :position
  require 0 <= next <= dimension.cuts.size
  decreases dimension.cuts.size - next

  spec rest = dimension.cuts[next..]
  claim rest.sum(cut => cut.min_stock).units <= rules.least_stock(dimension, next)
  claim rest.any(cut => cut.max_removal is none)
    or rest.sum(cut => cut.max_removal else 0).units >= rules.most_stock(dimension, next)

  if next < dimension.cuts.size { rest_takes_the_stock(dimension, next + 1) }
}
