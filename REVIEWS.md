# Reviews

## 2027-01-07, at 2861f5d

Each input is examples/shaft.json with every new size the same as the old one, and one group of 20
good parts, unless it says otherwise.

### Bug: the customer pays for scrap when the shop left too much stock

The new journal is 39.9 (0, -0.016), and the group is

    {"after": 40, "good": 20, "measured": {"journal": {"min": 40.6, "max": 40.95}}}

**The right answer** by README.md is a refusal: "If the cuts ahead couldn't have brought a measured
size to the *old* drawing, the job is refused where it would charge for that." NOTES.md says so too.
Grinding takes off 0.5, so none of these could have reached the old 40, and that excess stock is all
that separates them from parts that cost nothing.

**The program** exits with 0, scraps all 20 and charges EUR 730.00 and 335.00 minutes, with no word
of the shop's fault. So the smaller fault can't be charged for, and the larger one is:

| Measured | Answer |
|-|-|
| nothing (40.284 to 40.3 as planned) | usable, EUR 0.00 |
| 40.6 to 40.9 | refused: "even the old drawing would need an extra run, which can't be charged for" |
| 40.6 to 40.9001, and up to 41 | scrap, EUR 730.00 |
| 40.6 to 41.0001 | refused: they "are rejects, and can't be charged for" |

That quote also says "Measuring these parts may save some", but no measurement in the range gets a
quote that keeps a part. Split into 19 at 40.6 to 40.9 and one at 40.95, the job is refused.

The owner could rule that this charge is fair, since a second grinding would have saved the parts
for the old drawing. Then README.md and NOTES.md promise too much, and the hint still leads nowhere.

### For the owner to decide

These follow README.md or NOTES.md, but could hurt a user. The first four belong with the open
question in NOTES.md.

1. **One size off its plan refuses a whole job that the ticket would quote.** With a new journal of
   39, a group after 20 is turned again for EUR 300.00, unmeasured or at 40.3 to 40.5. At 40.3 to
   40.51 it's refused, though the run and the price would be the same.
2. **Usable parts have to be called rejects.** With a new journal of 39.9, a group after 20 at 40.05
   is usable. Add an unrelated finishing step as 70, and the job is refused.
3. **Listing them as rejects isn't enough.** A group after 20 with 0 good and 20 rejects is still
   refused while it gives the journal as 40.05, though nothing would be charged.
4. **The shop's fault can cost the customer a credit.** With 50 dropped and a new journal of 40.3
   ± 0.05, a group after 40 earns EUR -180.00. At 40.6 to 40.7 it keeps 50, and earns nothing.
5. **A run is credited that the parts can't do without.** With 50 dropped, a `max_removal` of 4.7
   for turning, a group after 20 and 100 unstarted parts, the quote is EUR -900.00, though those 100
   need grinding or another blank. The only warning is to check `blank_cost`.
6. **A position scraps parts for a hole that they don't have.** Cut the bore at 50 alone and drop it
   from the new drawing, with a new pitch of 0 that names it. A group after 40 is scrap for the
   pitch: EUR 730.00. And if an added bore's pitch (old size 0) leaves out `hole`, a group after 30
   is scrap for EUR 590.00, where naming it gives rework for EUR 110.00.
7. **A group is scrapped though each of its parts could be kept.** In the ticket's case 6, 40.16 to
   40.25 is usable without grinding, and 40.25 to 40.3 with it. As one group, they're scrap for
   EUR 550.00, with the hint.
8. **Rework isn't compared with new parts.** With a new journal of 20 and that limit of 4.7, a group
   after 20 is turned five more times for EUR 1260.00. Scrapping it would be priced at EUR 480.00.
9. **Some work isn't priced, and the quote doesn't say so.** A reamer with no `max_removal` opens
   the bore from 10 to 20 in one run. A hole added at 30 is free on parts after 20. Parts that have
   had a dropped coating are usable for EUR 0.00.

### Tried, with nothing else found

- The ticket's eight cases, the three examples, and both sides of the limits on a measured size.
- 30,000 random jobs with changed routes and measured sizes, but no added or dropped holes, against
  a separate model. It agreed on which are refused, and on the verdicts, hints, totals and minutes
  of the 20,769 that are quoted. Each kept size could be finished by the runs in its quote.
- The build from before this ticket quotes 13,344 of those jobs. Its JSON differs only in the hint.
- JSON that's empty, cut short, doubled, deeply nested, in Latin-1 or begun with a byte order mark;
  repeated and misspelled fields; too many places, exponents and huge counts; control characters in
  names; the program's own output as input; a folder as input; and a full disk.
- The large jobs in test/large.py, which take under six seconds together.

The library was tried through the command alone.

## 2027-01-07, second review, at 3b68312

**No new bug.** The code hasn't changed, and the bug above still gives EUR 730.00. Inputs start from
the same shaft and group of 20. A new operation costs EUR 6 a part, with a setup of EUR 40.

### For the owner to decide

These follow README.md or NOTES.md, or aren't covered there, and could hurt a user.

1. **Swapping one operation for another scraps finished parts that meet the drawing.** Drop 30, and
   add a soft 35 that cuts the same bore and pitch. A group after 60 is scrap, since it can't get
   35: EUR 1050.00. Or drop 50, and add a hard 55 with the same limits on the journal. That's
   EUR 930.00, and "journal is 39.984 to 40 and must be 39.984 to 40: too little metal is left".
2. **A drilled hole can move by 10 mm for nothing.** Give the pitch `"hole": "bore"`, a cut at 50
   alone and a new nominal of 35. A group after 30 is usable for EUR 0.00, with no warning, though
   its bore is already drilled. With the pitch's cut at 30 listed too, it's scrap for EUR 590.00.
3. **Hardening rules out only soft cuts and itself.** Each of these is rework, with no warning:
   - With a rough grinding at 35 (`hard`, from 2 of stock to 0.3, `max_removal` 2) and a new journal
     of 37.5, a group after 60 is ground by 2.5 for EUR 430.00. That uses the limit for soft metal
     on hardened parts, and could go through their hard skin.
   - With nitriding at 55 (`harden`) and a new journal of 39.5, a group after 60 has 0.5 ground off
     its nitrided surface for EUR 270.00.
   - A group after 40 goes back for an added `finish` step 35, such as masking for the hardening
     that it has already had: EUR 160.00.
4. **A rework or a tolerance may be beyond the machine.** With a new journal of 40 (-0.01, -0.016),
   a group after 60 is reground for EUR 270.00, though no part has more than 0.016 to spare, and
   grinding needs 0.1 to clean up. A bore tightened to 10 (+0.001, 0) is drilled at no extra cost on
   a group after 20.
5. **Unstarted parts aren't charged for extra runs.** With a new journal of 30 and a `max_removal`
   of 5 for turning, 120 parts after 10 cost EUR 2940.00. If 100 of them haven't been sawn yet, it's
   EUR 540.00, though they need the same turning. Both quotes only say to check `blank_cost`, which
   is in neither price.
6. **An added hole is missed if its old size of 0 has a tolerance.** Add a hole of 4 (+0.1, 0), and
   a position of 12 that names it, both cut at 30, but give the old hole as 0 (+0.1, 0). A group
   after 30 is scrap because "a position can't be moved": EUR 590.00, where drilling would do.
7. **Two refusals are awkward.** A position can't have a negative nominal, such as -25, which
   README.md doesn't say. And a measurement that's reversed or has too many places is refused at
   `groups[0].measured.*`, without the dimension's name.

### Tried, with nothing found

- 20,000 random jobs that each add or drop a hole, with up to two positions for each hole, changed
  routes, hard cuts and finishing steps before hardening, and a second hardening. All were quoted,
  and a separate model agreed on the verdicts and lost dimensions. Given the quote's extra runs, it
  agreed on the totals and minutes too. There were 875 usable, 4,285 rework and 14,840 scrap.
- For those jobs, the build from before the ticket differs at most in the hint, and the report's
  total is the JSON's. Shuffling the dimensions, splitting the group and changing its rejects leave
  the price as it is.
- The hint, followed up on 10,016 of the scrapped groups by measuring their lost dimensions at each
  whole millimetre of the planned range. Parts were saved in just the 723 that had the hint.
- The library from another project: README.md's `stet add` and sample, jobs built as records, both
  kinds of failure, quotes written to JSON and read back, and `stet prove deps`.
- A dimension measured twice in one group, also by an escaped name; decimal commas, `1.000` as a
  count, numbers in quotes and nulls; the largest and smallest measurements that fit in 64 bits;
  names that are empty, wide, or hold a direction mark; and a job with no dimensions.
- Input through a link and a slow pipe, a closed standard input, and odd arguments.
- 100,000 measured groups, and 10,000 added holes with 20,000 positions: under a second each.
