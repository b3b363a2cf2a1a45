import ./samples { size }

// The bore opens from 10 to 12 mm, which is too late for the hardened parts.
fn wider_bore() -> Job {
  var job = samples.shaft()
  job.dimensions[1].revised = size(12, 0.1, 0)
  job
}

test "a wider bore, worked out by hand" {
  quoted = quote(wider_bore())
  expect quoted.groups.map(group => group.parts) == [
    Tally { usable: 30, rework: 0, scrap: 0 },
    Tally { usable: 0, rework: 20, scrap: 1 },
    Tally { usable: 0, rework: 0, scrap: 10 },
    Tally { usable: 0, rework: 0, scrap: 7 },
  ]
  expect quoted.parts == Tally { usable: 30, rework: 20, scrap: 18 }
  expect quoted.replacements == Replacements { charged: 15, free: 3 }
  expect quoted.price.lines.map(line => line.cost) == [32.5, 240, 170, 125, 95, 10]
  expect quoted.price.total == 777.50  // with 15 blanks at 7.00
  expect quoted.price.lines.map(line => line.minutes) == [40, 165, 125, 0, 60, 7.5]
  expect quoted.price.minutes == 397.5
  expect quoted.needs_other_blank.is_empty()
}

test "an unchanged drawing costs nothing, though the rejects are still replaced" {
  quoted = quote(samples.shaft())
  expect quoted.parts == Tally { usable: 65, rework: 0, scrap: 3 }
  expect quoted.replacements == Replacements { charged: 0, free: 3 }
  expect quoted.price.total == 0 and quoted.price.minutes == 0
}

test "a group of nothing but rejects doesn't even cost a setup" {
  var job = wider_bore()
  job.groups = [Group { after: each(samples.drill, samples.inspect), good: 0, rejects: 4 }]
  expect quote(job).price.total == 0
  expect quote(job).parts == Tally { usable: 0, rework: 0, scrap: 4 }
}

test "the quote says when the bar is too thin for the new drawing" {
  var job = samples.shaft()
  job.dimensions[0].revised = size(45, 0, -0.016)
  expect quote(job).needs_other_blank == ["journal"]
  expect quote(job).replacements.charged == 65

  job.dimensions[0].revised = size(44.916, 0, -0.016)
  expect quote(job).needs_other_blank.is_empty()
}

test "a job with a mistake, or too many parts to count, gets no quote" {
  var job = samples.shaft()
  job.groups[0].rejects = Int.max_value()
  expect quote(job) fails TooLarge {}

  job.groups[0].after = 15
  expect quote(job) fails Invalid { mistake: :unknown_operation, .. }
}

test "unstarted parts aren't sorted, and cost nothing on an unchanged route" {
  quoted = quote(Job { ..wider_bore(), unstarted: 10 })
  expect quoted == Quote { ..quote(wider_bore()), unstarted: 10 }
  expect quote(Job { ..samples.with_keyway(), unstarted: Int.max_value() }) fails TooLarge {}
}
