import ./samples { size }

test "with nothing to charge for, there's only the tally and the summary" {
  var job = samples.shaft()
  job.dimensions[1].revised = size(12, 0.1, 0)
  job.groups[1].good = 0
  job.groups[2].good = 0
  job.groups[3].good = 0
  expect text(revision.quote(job)) == """
    After  Usable  Rework  Scrap  Of which rejects
    10         30       0      0                 0
    30          0       0      1                 1
    40          0       0      0                 0
    60          0       0      2                 2
    Total      30       0      3                 3

    Replacements: 0 charged, and 3 free for earlier rejects
    Added machine time: 0.00 minutes
    Change quote: EUR 0.00

    """
}

test "an unsuitable blank is pointed out, and a name can't forge a line" {
  var job = samples.shaft()
  job.dimensions[0].name = "a\nb"
  job.dimensions[0].revised = size(50, 0, 0)
  written = text(revision.quote(job))
  expect written.contains("Scrap 30 after 10:\n  a\u{fffd}b is 45 and must be 50: too little metal")
  expect written.contains("The planned blank doesn't suit the new a\u{fffd}b.")
}

test "second extra runs are counted for the group, and in the price" {
  expect runs_text([ExtraRuns { operation: 20, runs: 2 }, ExtraRuns { operation: 25, runs: 1 }])
    == "2 extra runs of 20, 1 extra run of 25"

  var price = revision.quote(samples.shaft()).price
  price.lines.push(pricing.Line {
    operation: 20,
    name: "Turn",
    reworked: 20,
    rework_runs: 40,
    replacements: 0,
    minutes: 365,
    cost: 540,
  })

  expect price_table(price) == """
    Added work  Reworked  Rework runs  Replacements  Minutes     EUR
    20 Turn           20           40             0   365.00  540.00

    """
}
