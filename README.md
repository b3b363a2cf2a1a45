# Drawing changed mid-batch

Halfway through an order, a customer sends the machine shop a revised drawing. This library tells
the estimator what that change costs. It works out which of the started parts are still usable,
which can be reworked and which are scrap. Then it returns the change quote, the number of
replacements and the added machine time. A small command drives it.

## An example

[examples/shaft.json](examples/shaft.json) is a *job*: the operations, the old and new drawings, and
the parts that have been started. This shaft is sawn (operation 10), turned (20), drilled (30),
hardened (40), ground (50) and inspected (60). The customer has changed three dimensions:

| Dimension | How it's made | Old drawing, in mm | New drawing, in mm | The change |
|-|-|-|-|-|
| journal | turned, then ground | 39.984 to 40 | 39.975 to 39.991 | It's a little thinner. |
| bore | drilled | 10 to 10.1 | 10.05 to 10.15 | It's a little wider. |
| pitch | drilled | 24.9 to 25.1 | 24.8 to 25.2 | Its tolerance is looser. |

The 68 started parts are in four groups. A *group* is some parts that have got equally far, and it's
known by the last operation that they've been through. To get the quote, run this in the project's
folder:

    stet build
    tmp/main examples/shaft.json

It prints:

    After  Usable  Rework  Scrap  Of which rejects
    20         30       0      0                 0
    30          0      20      1                 1
    40          0       0     10                 0
    60          0       5      2                 2
    Total      30      25     13                 3

    Rework 20 after 30, with an extra run of 30:
      bore is 10 to 10.1 and must be 10.05 to 10.15: recut at 30
    Scrap 10 after 40:
      bore is 10 to 10.1 and must be 10.05 to 10.15: it can't be cut that far after hardening
      Measuring these parts may save some.
    Rework 5 after 60, with an extra run of 50, 60:
      journal is 39.984 to 40 and must be 39.975 to 39.991: recut at 50

    Added work  Reworked  Replacements  Minutes     EUR
    Blanks                          10            70.00
    10 Saw             0            10    30.00   25.00
    20 Turn            0            10   125.00  180.00
    30 Drill          20            10   110.00  150.00
    40 Harden          0            10     0.00  110.00
    50 Grind           5             0    60.00   95.00
    60 Inspect         5             0     7.50   10.00

    Replacements: 10 charged, and 3 free for earlier rejects
    Added machine time: 332.50 minutes
    Change quote: EUR 640.00

The looser pitch harms no part, so the journal and the bore decide each group.

- **The 30 parts after turning are usable.** They have yet to be drilled and ground, and those
  operations can simply work to the new drawing.
- **The 20 good parts after drilling are rework.** Their bores may be as small as 10, but the metal
  is still soft, so they're drilled again.
- **The 10 parts after hardening are scrap.** Their bores may be too small as well, and hardened
  parts can't be drilled. A group is judged by its worst possible part. Some of these bores may
  already be 10.05 or more, so the quote suggests measuring them.
- **The 5 good parts after inspection are rework.** The job says that their bores were measured at
  10.06 to 10.09, which fits. Their journals may be too thick, so they're ground and inspected
  again.

The customer pays for the extra runs, and for bringing 10 new blanks as far as the scrapped parts
had got. Three more parts were already rejects. They stay scrap whatever the new drawing says, and
the shop replaces them at its own cost.

## Running the command

The command reads the job from the file that you name, or else from standard input. With `--json`,
it prints the quote as JSON:

    tmp/main --json < examples/shaft.json

It refuses a job that contradicts itself, says where the first mistake is, and exits with 1. It
exits with 2 for a wrong option or a file that can't be read, and with 3 if the quote couldn't be
written in full.

## Writing a job

Start from [examples/shaft.json](examples/shaft.json). Lengths are in millimetres with up to four
places, costs in euros and times in minutes, both with up to two.

**`blank_cost`** is the material for one replacement.

**`operations`** are in order. Each has a rising `number`, a `name`, a `part_cost` and
`part_minutes`, an optional `setup_cost` and `setup_minutes`, and a `kind`:

| Kind | For example | Can it be run again? |
|-|-|-|
| `soft` | sawing, turning, drilling | as often as it takes |
| `hard` | grinding, spark erosion | once |
| `harden` | | no |
| `finish` | coating, inspection | once, and it has to be if an operation before it is |

Once parts have had a hardening, every operation numbered below it is ruled out for them, whatever
its kind. They get no extra run of it, and can't go back for it if it's added. So **a step that
hardened parts can get has to be numbered after the hardening,** which a `soft` one can't be. A
hardening that's still ahead rules out nothing.

**`dimensions`** each have a `name`, and an `old` and a `new` size, given as `nominal`, `upper` and
`lower`. **A nominal size can't be negative, even for a position.** Give a position of -25 ± 0.1 as
a `nominal` of 0, with an `upper` of -24.9 and a `lower` of -25.1.

- `kind` is `outer` if cutting makes it smaller, `inner` if cutting makes it larger, or `position`
  if it can't be moved once it's cut.
- `blank` is its size before the first cut. Leave it out for a position, or a hole in solid metal.
- `cuts` name the `operation`s that cut it. A cut may say how much stock it `leaves`, the
  `min_stock` that it needs to clean up, and the `max_removal` of one run. A `hard` cut needs that
  limit, and a position has none of the three. On a diameter, they count both sides. A cut with no
  `max_removal` is trusted to take off any amount, so give one for a reamer or the like.

**`groups`** are the started parts. Each gives the last operation that it's been through as
`after`, how many parts were `good` by the old drawing, and how many more were `rejects`. Good parts
are taken to lie anywhere in the old tolerance, plus the stock that their last cut `leaves`, unless
`measured` gives their sizes. See [Measured sizes](#measured-sizes).

**`unstarted`** counts the parts that haven't been begun, and is 0 if it's left out. They're neither
usable, rework nor scrap.

## How the price is worked out

For each good part that's scrapped, the customer pays for a new blank and the operations that the
part had been through, unless the revision drops them. There's no margin, VAT or credit for scrap
metal. **Parts that can be reworked are, even if new ones would be cheaper.**

In the JSON, a rework lists its `operations`, and `extra_runs` gives the `runs` that each part gets
at each of them. Its recuts say which cuts each dimension uses. A line of the price counts the
`reworked` parts, and `rework_runs` is all of their runs together. So the line costs

    part_cost × (rework_runs + replacements + planned_runs − saved_runs)

plus one `setup_cost` if any run is charged, and its minutes are worked out in the same way. The
report shows the extra runs' counts only where there's a second one, as in `Rework 20 after 30, with
2 extra runs of 20`, and its price then has a column for `Rework runs`.

## Measured sizes

A group's `measured` gives the `min` and `max` that a dimension has now, by its name. That takes the
place of the planned range for this group alone, and the quote shows it as the size. If measuring
finds that parts differ, list them as several groups.

- A finished size has to be within the old tolerance.
- An outer size, inner size or position that has had a cut on the old route, and has more ahead, is
  given with its stock still on. It may lie outside the planned range.
- A size is refused if its first cut on the old route is still ahead. So is an added hole or its
  position, while it has any cut ahead that isn't added.

In [this job](examples/measured.json), the journal grows to 40.21, so turned parts need 40.294 to be
ground. The plan only promises 40.284, which would scrap them all. But measuring saves this group:

    {"after": 20, "good": 12, "measured": {"journal": {"min": 40.294, "max": 40.3}}}

`tmp/main examples/measured.json` prints [examples/measured.txt](examples/measured.txt). Those 12
are usable, 8 more were measured too lean, and 5 have yet to be measured:

    Scrap 8 after 20:
      journal is 40.284 to 40.2939 and must be 40.194 to 40.21: too little metal is left, as the cuts ahead need 0.1 to clean up
    Scrap 5 after 30:
      journal is 40.284 to 40.3 and must be 40.194 to 40.21: too little metal is left, as the cuts ahead need 0.1 to clean up
      Measuring these parts may save some.

Where too little metal is left, the line gives the total `min_stock` of the cuts ahead, if they need
any. That's the fault's `stock_needed` in the JSON and the library, which is 0 for any other reason.

The hint, `is_worth_measuring` in the JSON and the library, means that each lost dimension has a
size in its planned or measured range that could be kept.

**The customer doesn't pay for the shop's own fault.** A job that would charge for it is refused,
and a quote never lists the shop's own runs.

- A size is *too full* for a drawing if one run of each cut ahead, on that drawing's route, can't
  take enough off its fullest part to reach tolerance. Dropped cuts don't count for the new drawing,
  nor added ones for the old. If an outer or inner size is too full for both drawings, the job is
  refused, whatever the group's verdict would be. Make the shop's own run first and measure again,
  or leave that measurement out.
- If no rework could have brought a size to the *old* drawing, as with a journal turned to 40.05,
  the parts were already lost. They're accepted only if they're usable, and no operation is added.
  Otherwise list them as `rejects`.

## A changed route

A revision may change the *route*, which is the sequence of operations. An operation's `route` is
`both` unless it says `added` (new drawing only) or `dropped` (old drawing only). To see one, run:

    tmp/main examples/rerouted.json

In [that job](examples/rerouted.json), milling is added for a keyway, and grinding is dropped. It
prints [examples/rerouted.txt](examples/rerouted.txt), which comes to EUR 735.00 and says:

    Use 30 after 20, keeping 50.
    Rework 20 after 30, keeping 50, going back for 25.
    Scrap 10 after 40:
      25 Mill is added, and can't be run after hardening

**An added operation** is one that no started part has had, so its cuts count as still ahead. Each
good or unstarted part is charged one of the line's `planned_runs`, and a scrapped part's goes to
its replacement. Parts past its place are rework, which lists it in `goes_back_for`, and they repeat
the finishing steps that they've had since. If they've had a hardening since, they're scrap, which
names it in `ruled_out`.

**A dropped operation** is skipped. But a group's dimension keeps its dropped cuts, ahead or behind,
where that turns scrap into a recut or a fit, or a recut into a fit. The group's `keeps` lists the
ones that it will run. Each good or unstarted part that hasn't reached the operation is credited one
of the line's `saved_runs`, unless its group keeps a cut there. A scrapped group keeps none, and a
setup is never credited. Lines and totals may be negative.

A dropped finishing step is never repeated, and parts that have had it are judged by their
dimensions alone. **Stripping a dropped coating isn't priced.**

A line's `replacements` is 0 at an added or dropped operation. Started parts' sizes, `leaves`,
`measured` and the check that the cuts could make the old drawing go by the old route. The warning
about the blank goes by the new one.

A job is refused if:

- hardening is added or dropped;
- a group is `after` an added operation;
- a dimension has no cut on one drawing's route, unless it's a hole that this drawing lacks, or a
  position that names such a hole;
- a dropped operation cuts an added hole or its position, or an added one cuts a dropped hole or its
  position;
- an added cut comes before one of that dimension's cuts that isn't added, except on an added hole
  or its position;
- `unstarted` is negative, or `route` is another word.

## Holes and their positions

A hole that's added or dropped has a size of 0 on the drawing that lacks it. **That 0 can't have a
tolerance:** a job is refused if an inner size on either drawing has a `nominal` of 0 and a
deviation that isn't 0. An added hole's `cuts` are those that make it on a new part, and a started
part has to get all of them.

A position may have `hole`, the name of the `inner` dimension that it locates. If that's an added
hole, the position's old size doesn't count, and it takes all of its cuts as the hole does. With any
other `hole`, or none, it's taken to have been cut to the old drawing, even at 0. So a position can
scrap parts if it belongs to an added hole and doesn't say so, or if the new drawing drops its hole.

A job is refused if a position's first cut comes after the first cut of the hole that it names,
unless that's an added hole. **This can't be checked for a position with no `hole`,** which is taken
to be free to move until its own first cut.

## Using the library

Add it to your project with `stet add THIS_FOLDER/src/revision shop/revision`. Build a `Job` as a
record, or read one from JSON:

```stet
import io
import json
import shop/revision
import shop/revision/job { Job }

fn main() {
  quote = revision.quote(json.decode_strict<Job>(io.read_stdin()))
  Console.print("{quote.parts.scrap} scrap, EUR {quote.price.total}")
}
```

`quote` fails with `job.Invalid`, which says where the job contradicts itself, or with
`pricing.TooLarge`. `report.text(quote)` writes the command's report. In Stet, a dimension's `old`
and `new` are called `before` and `revised`.

## What's proved

These rules hold for every job that gets a quote. A dimension's cuts include its dropped ones only
if it keeps them.

**Sorting**

- Every started part is counted once, as usable, rework or scrap, and the totals add up. Each
  scrapped part has one replacement.
- Good parts are usable exactly when the cuts ahead of them can reach the new drawing, and they
  haven't passed an added operation.
- Good parts are scrapped only for an added operation that hardening rules out, or a dimension that
  no rework could save for the whole group, with all of its dropped cuts or with none. The quote
  names at least one such cause, and no false one.
- A lost dimension is said to have too little metal exactly when it has, and its `stock_needed` is
  then what the cuts ahead that it's judged with need. Which dropped cuts those include is in
  [NOTES.md](NOTES.md).
- An inner size with a nominal of 0 is never taken for a hole. That's checked on every call, by
  refusing a job that gives it a tolerance.
- Unhardened parts are never scrapped for too much metal where a soft cut can take metal off.
- In a group that's kept, a dimension keeps its dropped cuts exactly when that saves it from scrap
  or spares it a recut. A scrapped group keeps none.

**A part that's kept**

- It still has all the metal that the new drawing needs.
- It can be finished to the new drawing from every size in its measured range, by the cuts ahead and
  its rework's runs. A size that's given for an added hole's position is ignored.
- It can get every added operation, and goes back for just those that it has passed.
- It gets every cut of an added hole, and of a position that names that hole. Such a position scraps
  parts only if hardening rules out a cut that they've passed.
- Any other position that has been cut is already within the new drawing. So is one that names a
  hole of the old drawing, once that hole has been cut. A job whose cuts would let it move is
  refused, which is checked on every call.

**Rework**

- It never repeats hardening, and never sends hardened parts to a soft operation, or to any that
  comes before a hardening that they've had. Only a soft operation gets more than one extra run.
- It recuts just the dimensions that don't fit, each by its own cuts, and takes off enough. A cut
  that's repeated is followed by every finer cut that had been made.
- It has no cut, and no extra run of a cutting operation, that the rest could do without.
- Its only other extra runs repeat the completed finishing steps that follow a recut or an added
  operation, unless they're dropped.

**The price**

- Each line, the total and the machine time are exactly those of the good parts' rework and
  replacements and the planned runs, less the saved runs. An operation with a charged run has one
  setup.
- Every good or unstarted part is charged exactly one planned run of each added operation.
- The number of rejects changes nothing that's charged or credited.
- A revision that only drops operations and widens tolerances leaves every good part usable, and
  never adds cost or time. If it drops none, both are 0. A measured size that would break this rule
  gets the job refused.
- The customer never pays, or loses a credit, for metal that the shop should already have taken off.
  A measured size that's too full for the old drawing isn't recut, keeps no dropped cut, and is lost
  only if its leanest part has too little metal. Nor are parts charged for that were measured beyond
  saving for the old drawing. Both are checked on every call, by refusing the job.

The proofs trust the job's stock and removal limits, and that unmeasured parts are as planned. They
assume that every operation can hold the new tolerance, and that an extra run needs no `min_stock`.
All of a group's parts get the same cuts, so splitting a scrapped group may save some, or even all.
A rework may not be the cheapest one.

The proofs stop at the `Quote` that the library returns. Its claims are spelled out in
[promises.stet](src/revision/promises.stet), and the rules that follow from them are in
[proved.stet](src/revision/proved.stet). Both use the terms of
[soundness.stet](src/revision/soundness.stet) and [rules.stet](src/revision/rules.stet).
`stet prove --thorough` checks the proofs, and `stet test --thorough --scripts` runs the tests.

## What's only tested

Generated jobs, some with added and dropped operations, holes and their positions, and measured
sizes, are compared with a model that tries every size, depth of cut and set of extra cuts, and
counts runs one by one. It checks the sorting and the price again, and these rules as well:

- A consistent job does get a quote, unless it would charge for the shop's own fault, or has a size
  that's too full for both drawings.
- When several sets of cuts and operations would do, a rework has the preferred one, in the right
  order. It repeats the right soft cut, and doesn't where one run of each cut is enough.
- Scrap lists every lost dimension with the right reason, and the quote shows the right sizes.
- The hints about measuring and blanks are given exactly where they apply.
- Each line has the right name, and the right count of reworked parts.

Examples test why a job is refused, reading and writing JSON, the report and the exit codes. The
proofs don't ask for a finer cut to be repeated after an added one. A job that would need that is
refused, which is only tested.

The library checks on every call that its totals fit in 64 bits, and refuses the job if they don't.
