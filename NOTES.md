# Notes

## Open questions

None.

## Rules that must always hold

1. Every started part is counted once, as usable, rework or scrap.
2. Rework never assumes that removed metal can be put back.
3. Rework never repeats a step that hardening has ruled out, and hardened parts never go back to a
   step that comes before their hardening.
4. The customer isn't charged for parts that were already rejects.
5. A part that we keep can really be finished to the new drawing, from every size in its measured
   range.
6. The customer pays only for work that the change adds, so an unchanged drawing and route cost
   nothing.
7. A position that has really been cut is never moved. Nor does a position ever move a hole that it
   names, once that hole has been cut.
8. Unhardened parts are never scrapped for too much metal on a dimension that a soft cut can remove
   metal from.
9. No extra run is charged that the group could be saved without, by the cuts that it uses.
10. Every good or unstarted part is charged exactly one planned run of each added operation, and no
    part is kept that can't get it.
11. Rejects change neither what's charged nor what's credited.
12. A revision that only drops operations and widens tolerances leaves every good part usable, and
    never costs the customer anything.
13. The customer never pays, or loses a credit, for metal that the shop should already have taken
    off.

## Other rules

- A size that's exactly on a limit is within tolerance.
- A group is judged by its worst possible part, even where the old and new tolerances overlap. The
  quote says when measuring might save some.
- The hint about measuring looks only within the group's planned or measured range, for finished and
  unfinished sizes alike. It tries each lost dimension with its dropped cuts and without them.
- An unfinished size that's measured isn't compared with the blank. It can't be below zero or over a
  kilometre, unless it's a position.
- Parts that were measured beyond saving for the old drawing count as good if the job is accepted,
  and their saved runs are credited.
- A size that's too full for both drawings is refused even in a group with no good parts.
- A position that's been cut can't be moved by a second cut that's still ahead.
- The first cuts of a position and its hole are the first that each lists, on either route. A
  position that's cut too late is refused even if the new drawing drops its hole.
- A part that can be reworked is, even if a new one would be cheaper.
- A reject stays scrap whatever the new drawing says, and the shop replaces it at its own cost.
- An operation on both routes costs the same on each, so an added hole that only such operations cut
  is free on parts that haven't reached them.
- Each dimension decides for itself whether to keep its dropped cuts, and keeps all of them or none.
  So one that needs a recut either way doesn't use an operation that its group keeps for another.
- A group is said to keep a dropped operation only if its parts will run it, as planned or as an
  extra run.
- A dimension that's lost with its dropped cuts and without them is given its reason without them,
  and the stock that the other cuts ahead need. But if that reason would be too much metal, and a
  soft one could still take some off, it's judged with them. It's then lost for too little metal, as
  rule 8 asks, and their stock counts too.
- Parts that have been hardened since they missed an added operation are scrap for that operation. A
  dimension is blamed as well only if it would be lost even with that planned run. Measuring can't
  save them.
- The report shows planned runs, or saved runs, only if a line has some, and the unstarted parts
  only along with either.
- Each extra run costs the operation's full price for every good part of the group, however many
  dimensions it recuts. A finishing step that's undone is repeated once.
- Rework goes back through the completed cuts, latest first, as far as it has to. If that isn't
  enough, or hardening blocks it, cuts that are still ahead are run twice, earliest first. Any cut
  that the others can then do without is left out.
- If one extra run of each allowed cut isn't enough for a dimension, and the parts aren't hardened,
  its soft cut with the largest `max_removal` (the earliest on a tie) is run as often as it takes,
  whether it's behind the parts or ahead. Each finer cut that they've had follows once. A hard cut
  never gets a second extra run.
- An operation runs as often as its neediest dimension asks, and every run serves all of the
  dimensions that use a cut there. Then each run that the rest of the rework can do without is left
  out: first at the operations ahead, latest first, and then at those behind, earliest first. So one
  dimension's extra grinding, or its extra fine turning, can spare another a run of turning.
- A rework is chosen by that order and not by cost, so another may be cheaper, such as grinding
  twice in place of turning again.
- Only a hard cut needs a `max_removal`. A reamer with none is trusted to open a 10 mm bore to 20 mm
  by itself, and the drilling isn't quoted.
- An extra run doesn't need `min_stock`, and each operation is trusted to hold the new tolerance.
- An added hole takes all of its cuts. Parts go back for each one that they've passed, and are scrap
  if hardening rules one out. That's an extra run unless the operation is added. The same goes for a
  position that names it as its `hole`.
- The quote shows an added hole, and its position, with a size of 0. Neither can be measured while
  it has a cut ahead that isn't added. A measured size for such a position is checked like any
  finished one, and then ignored.
- An old inner size of 0.1 (0 and -0.1) is accepted, and is a hole that's already there. Only an
  upper limit of 0 means that a drawing has no hole.
- A hole that the new drawing drops needs no `min_stock`, so it doesn't scrap parts that are still
  solid there.
- An operation's setup is charged once if any run of it is charged, even if the rest of the batch
  has yet to go through it, or more runs are saved than charged.
- Machine time is the setups and runs of all added work, including hardening and finishing, less the
  saved runs. The shop's own time for replacing rejects isn't in it.
- Each scrapped part is replaced, since the job doesn't say how many were ordered. The customer pays
  for a new blank, and the operations that the scrapped part had been through, apart from dropped
  ones. There's no margin, VAT or credit for scrap metal.
- If the planned blank can't make the new drawing, the quote says so, and still uses `blank_cost`.
  Replacements are priced with one run of each operation even then. Blanks for parts that haven't
  been started aren't priced.
- A job is refused if its cuts couldn't have made the old drawing (the new one, for an added hole),
  if a soft operation follows hardening, or if a finished size of good parts was measured outside
  the old tolerance.
- An added cut's `leaves` counts only on an added hole. Even so, a dimension's last cut can't leave
  stock, and nor can its last on the old route.
- A length is at most a kilometre, so that sums can't overflow.
