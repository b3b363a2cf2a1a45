import ./drawing
import ./job { Group, Job }
import ./samples { size }

test "with nothing to charge for, there's only the tally and the summary" {
  var job = samples.shaft()
  job.dimensions[1].revised = size(12, 0.1, 0)
  job.groups[1].good = 0
  job.groups[2].good = 0
  job.groups[3].good = 0
  expect text(revision.quote(job)) == """
    After  Usable  Rework  Scrap  Of which rejects
    10         30       0      0                 0
    30          0       0      1                 1
    40          0       0      0                 0
    60          0       0      2                 2
    Total      30       0      3                 3

    Replacements: 0 charged, and 3 free for earlier rejects
    Added machine time: 0.00 minutes
    Change quote: EUR 0.00

    """
}

test "an unsuitable blank is pointed out, and a name can't forge a line" {
  var job = samples.shaft()
  job.dimensions[0].name = "a\nb"
  job.dimensions[0].revised = size(50, 0, 0)
  written = text(revision.quote(job))
  expect written.contains("Scrap 30 after 10:\n  a\u{fffd}b is 45 and must be 50: too little metal")
  expect written.contains("The planned blank doesn't suit the new a\u{fffd}b.")
}

test "second extra runs are counted for the group, and in the price" {
  expect runs_text([ExtraRuns { operation: 20, runs: 2 }, ExtraRuns { operation: 25, runs: 1 }])
    == "2 extra runs of 20, 1 extra run of 25"

  var price = revision.quote(samples.shaft()).price
  price.lines.push(pricing.Line {
    operation: 20,
    name: "Turn",
    reworked: 20,
    rework_runs: 40,
    replacements: 0,
    minutes: 365,
    cost: 540,
  })

  expect price_table(price) == """
    Added work  Reworked  Rework runs  Replacements  Minutes     EUR
    20 Turn           20           40             0   365.00  540.00

    """
}

test "a report with second runs has all that its price is worked out from" {
  var job = samples.forging(34)
  job.groups.push(Group { after: samples.saw, good: 5 })
  job.groups.push(Group { after: samples.harden, good: 1 })
  expect text(revision.quote(job)) == """
    After  Usable  Rework  Scrap  Of which rejects
    30          0      20      0                 0
    10          0       5      0                 0
    40          0       0      1                 0
    Total       0      25      1                 0

    Rework 20 after 30, with 2 extra runs of 20:
      journal is 40.284 to 40.3 and must be 33.984 to 34: recut at 20
    Rework 5 after 10, with an extra run of 20, 50:
      journal is 45 and must be 33.984 to 34: recut at 20, 50
    Scrap 1 after 40:
      journal is 40.284 to 40.3 and must be 33.984 to 34: it can't be cut that far after hardening

    Added work  Reworked  Rework runs  Replacements  Minutes     EUR
    Blanks                                        1            60.00
    10 Saw             0            0             1    12.00   11.50
    20 Turn           25           45             1   413.00  612.00
    30 Drill           0            0             1    23.00   34.00
    40 Harden          0            0             1     0.00   83.00
    50 Grind           5            5             0    60.00   95.00

    Replacements: 1 charged, and 0 free for earlier rejects
    Added machine time: 508.00 minutes
    Change quote: EUR 895.50
    The planned blank doesn't suit the new journal. Check that blank_cost is for one that does.

    """
}

fn explanations(job: Job) -> Text { revision.quote(job).groups.map(explanation).join("") }

test "a group's explanation names the added operations that it goes back for, or can't" {
  expect explanations(samples.with_keyway()) == """
    Rework 20 after 30, going back for 25.
    Scrap 20 after 40:
      25 Mill is added, and can't be run after hardening
    Scrap 20 after 60:
      25 Mill is added, and can't be run after hardening

    """
  expect explanations(samples.with_honed_bore(10.1))
    == "Rework 20 after 60, going back for 55, with an extra run of 60.\n"
  expect explanations(samples.adding(25, "a\nb", :soft)).contains("25 a\u{fffd}b is added")
}

test "a report on a dropped operation says who keeps it, and what's saved" {
  expect text(revision.quote(samples.without_grinding(size(40, 0.1, -0.1)))) == """
    After  Usable  Rework  Scrap  Of which rejects
    20         20       0      0                 0
    30         20       0      0                 0
    40         20       0      0                 0
    60         20       0      0                 0
    Total      80       0      0                 0

    Use 20 after 20, keeping 50.
    Use 20 after 30, keeping 50.
    Use 20 after 40, keeping 50.

    Added work  Reworked  Replacements  Saved runs  Minutes     EUR
    50 Grind           0             0          10   -60.00  -90.00

    Unstarted parts: 10
    Replacements: 0 charged, and 0 free for earlier rejects
    Added machine time: -60.00 minutes
    Change quote: EUR -90.00

    """
  expect explanations(samples.without_grinding(size(39.8, 0.1, -0.1)))
    .contains("Rework 20 after 60, keeping 50, with an extra run of 50, 60:\n")
}

test "planned runs have their own column" {
  job = Job { ..samples.with_keyway(), groups: [] }
  expect price_table(revision.quote(job).price) == """
    Added work  Reworked  Replacements  Planned runs  Minutes     EUR
    25 Mill            0             0            10    75.00  100.00

    """
}

test "unstarted parts don't change the report on an unchanged route" {
  var job = samples.shaft()
  job.dimensions[1].revised = size(12, 0.1, 0)
  expect text(revision.quote(Job { ..job, unstarted: 10 })) == text(revision.quote(job))
}

test "blanks are listed even if no operation is charged" {
  job = samples.dropping(samples.saw, samples.forging(50, samples.saw))
  expect price_table(revision.quote(job).price) == """
    Added work  Reworked  Replacements  Minutes      EUR
    Blanks                          20           1200.00

    """
}

fn honed(nominal: drawing.Length, after: OperationNumber) -> Job {
  job = samples.with_journal(nominal, after)
  samples.with_honed_journal(job, min_stock: 0.15, max_removal: 0.5)
}

test "too little metal is explained by the stock that the cuts ahead need" {
  job = honed(40, samples.inspect)
  expect revision.quote(job).price.total == 1160
  expect explanations(job) == """
    Scrap 20 after 60:
      journal is 39.984 to 40 and must be 39.984 to 40: too little metal is left, as the cuts ahead need 0.15 to clean up

    """

  expect revision.quote(honed(40.1, samples.harden)).price.total == 890
  expect explanations(honed(40.1, samples.harden))
    .contains(": too little metal is left, as the cuts ahead need 0.25 to clean up\n")
  expect explanations(samples.with_journal(40.21, samples.turn))
    .contains(": too little metal is left, as the cuts ahead need 0.1 to clean up\n")
}

test "no stock is mentioned where the cuts ahead need none, or it isn't the reason" {
  expect explanations(samples.with_journal(40.21, samples.inspect))
    .contains(": too little metal is left\n")
  expect explanations(samples.with_journal(38, samples.harden))
    .contains(": it can't be cut that far after hardening\n")

  // A dropped hole is no longer cut.
  var job = samples.batch(samples.drill)
  job.dimensions[1].revised = size(0, 0, 0)
  job.dimensions[1].cuts = samples.drilled_and_ground
  expect explanations(job).contains(": too little metal is left\n")
}

test "a dropped cut's stock is mentioned only if the parts couldn't do without that cut" {
  unground = samples.with_journal(40.4, each(samples.turn, samples.harden))
  expect explanations(samples.dropping(samples.grind, unground))
    .contains(": too little metal is left\n")

  // Grinding alone can't take 2 mm off the bar, and turning would take too much.
  var job = samples.dropping(samples.turn, samples.with_journal(43, samples.saw))
  job.dimensions[0].cuts[0].min_stock = 3
  expect explanations(job).contains(", as the cuts ahead need 3.1 to clean up\n")

  job.dimensions[0].revised.nominal = 45
  expect explanations(job).contains(", as the cuts ahead need 0.1 to clean up\n")
}
