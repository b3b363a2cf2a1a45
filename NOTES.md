# Notes

## Rules that must always hold

1. Every started part is counted once, as usable, rework or scrap.
2. A part that we keep can really be finished to the new drawing, from every size in its measured
   range. Rework never assumes that removed metal can be put back.
3. Rework never repeats a step that hardening has ruled out, and hardened parts never go back to a
   step that comes before their hardening.
4. A position that has really been cut is never moved. Nor does a position ever move a hole that it
   names, once that hole has been cut.
5. Unhardened parts are never scrapped for too much metal on a dimension that a soft cut can remove
   metal from.
6. Parts that were already rejects change neither what the customer is charged nor what's credited.
7. The customer pays only for work that the change adds. So a revision that changes nothing, or only
   drops operations and widens tolerances, leaves every good part usable and never costs anything.
8. No extra run is charged that the group could be saved without, by the cuts that it uses.
9. Every good or unstarted part is charged exactly one planned run of each added operation, and no
   part is kept that can't get it.
10. The customer never pays, or loses a credit, for metal that the shop should already have taken
    off.

## Other rules

### What a job may say

- A length is at most a kilometre, so that sums can't overflow.
- A job is refused if its cuts couldn't have made the old drawing, or the new one for an added hole.
- An added cut's `leaves` counts only on an added hole. Even so, a dimension's last cut can't leave
  stock, and nor can its last on the old route.

### Sizes and measuring

- A size that's exactly on a limit is within tolerance.
- An unfinished size that's measured isn't compared with the blank. It can't be below zero or over a
  kilometre, unless it's a position.
- Parts that were measured beyond saving for the old drawing count as good if the job is accepted,
  and their saved runs are credited.
- A size that's too full for both drawings is refused even in a group with no good parts.
- The hint about measuring tries each lost dimension with its dropped cuts and without them.

### Holes and positions

- A position that's been cut can't be moved by a second cut that's still ahead.
- The first cuts of a position and its hole are the first that each lists, on either route. A
  position that's cut too late is refused even if the new drawing drops its hole.
- The quote shows an added hole, and its position, with a size of 0. A measured size for such a
  position is checked like any finished one before it's ignored.
- An old inner size of 0.1 (0 and -0.1) is a hole that's already there. Only an upper limit of 0
  means that a drawing has no hole.
- A hole that the new drawing drops needs no `min_stock`, so it doesn't scrap parts that are still
  solid there.

### Choosing a rework

- Rework goes back through the completed cuts, latest first, as far as it has to. If that isn't
  enough, or hardening blocks it, cuts that are still ahead are run twice, earliest first. Any cut
  that the others can then do without is left out. Cost has no say in this order.
- If one extra run of each allowed cut isn't enough for a dimension, and the parts aren't hardened,
  its soft cut with the largest `max_removal` (the earliest on a tie) is run as often as it takes,
  whether it's behind the parts or ahead. Each finer cut that they've had follows once.
- An operation runs as often as its neediest dimension asks, and every run serves all of the
  dimensions that use a cut there. Then each run that the rest of the rework can do without is left
  out: first at the operations ahead, latest first, and then at those behind, earliest first. So one
  dimension's extra grinding, or its extra fine turning, can spare another a run of turning.

### A changed route

- Each dimension decides for itself whether to keep its dropped cuts, and keeps all of them or none.
  So one that needs a recut either way doesn't use an operation that its group keeps for another.
- A dimension that's lost with its dropped cuts and without them is given its reason without them,
  and the stock that the other cuts ahead need. But if that reason would be too much metal, and a
  soft one could still take some off, it's judged with them. It's then lost for too little metal, as
  rule 5 asks, and their stock counts too.
- Where parts are scrap for an added operation that hardening rules out, a dimension is blamed as
  well only if it would be lost even with that planned run. Measuring can't save them.
- The report shows planned runs, or saved runs, only if a line has some, and the unstarted parts
  only along with either.

### The price

- Each extra run costs the operation's full price for every good part of the group, however many
  dimensions it recuts.
- An operation on both routes costs the same on each. So where it cuts an added hole or its
  position, that's free on parts that haven't reached it, and an extra run on those that have.
- A charged run needs its setup even if the rest of the batch has yet to go through the operation,
  or more runs are saved than charged.
- Machine time includes hardening and finishing, but not the shop's own time for replacing rejects.
- If the planned blank can't make the new drawing, the quote says so, and still uses `blank_cost`.
  Replacements are priced with one run of each operation even then. Blanks for parts that haven't
  been started aren't priced.
