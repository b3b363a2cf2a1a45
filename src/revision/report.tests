import ./samples { size }

test "with nothing to charge for, there's only the tally and the summary" {
  var job = samples.shaft()
  job.dimensions[1].revised = size(12, 0.1, 0)
  job.groups[1].good = 0
  job.groups[2].good = 0
  job.groups[3].good = 0
  expect text(revision.quote(job)) == """
    After  Usable  Rework  Scrap  Of which rejects
    10         30       0      0                 0
    30          0       0      1                 1
    40          0       0      0                 0
    60          0       0      2                 2
    Total      30       0      3                 3

    Replacements: 0 charged, and 3 free for earlier rejects
    Added machine time: 0.00 minutes
    Change quote: EUR 0.00

    """
}

test "an unsuitable blank is pointed out, and a name can't forge a line" {
  var job = samples.shaft()
  job.dimensions[0].name = "a\nb"
  job.dimensions[0].revised = size(50, 0, 0)
  written = text(revision.quote(job))
  expect written.contains("Scrap 30 after 10:\n  a\u{fffd}b is 45 and must be 50: too little metal")
  expect written.contains("The planned blank doesn't suit the new a\u{fffd}b.")
}
