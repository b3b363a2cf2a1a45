# Notes

## Open questions

- **What if the old and new tolerances only overlap?** Nobody knows where in the old tolerance a
  part lies, so a group is judged by its worst possible part. The quote says when measuring might
  save some, and measured sizes can be given.
- **What does the customer pay for a scrapped part?** A new blank, and the operations that the
  scrapped part had been through. The rest were in the order's price already. There's no margin,
  VAT or credit for scrap metal.
- **Should a part be scrapped when rework is dearer than a new one?** The spec sorts by what can be
  done, so it stays rework.
- **Should a rework be the cheapest possible?** Its operations are chosen by the order below and
  not by cost. None of them can be left out, but another set may be cheaper, such as grinding twice
  in place of turning again.
- **Can a reject be saved by the new drawing?** We aren't told what's wrong with it, so it stays
  scrap, and the shop replaces it at its own cost.
- **Can a revision change the operations or their costs?** The spec gives one sequence, so both
  drawings use it.

## Rules that must always hold

1. Every started part is counted once, as usable, rework or scrap.
2. Rework never assumes that removed metal can be put back.
3. Rework never repeats a step that hardening has ruled out.
4. The customer isn't charged for parts that were already rejects.
5. A part that we keep can really be finished to the new drawing.
6. The customer pays only for work that the change adds, so an unchanged drawing costs nothing.

## Other rules

- A size that's exactly on a limit is within tolerance.
- Rework runs an operation at most one extra time, and pays its full cost for every good part of
  the group, however many dimensions it recuts.
- Rework goes back through the completed cuts, latest first, as far as it has to. If that isn't
  enough, or hardening blocks it, cuts that are still ahead are run twice, earliest first. Any cut
  that the others can then do without is left out. So is an operation whose dimensions can all be
  recut by the rework's other operations.
- A part is scrap if one extra run of each allowed cut can't remove enough.
- An extra run doesn't need `min_stock`, and each operation is trusted to hold the new tolerance.
- An added hole takes all of its cuts. Parts go back for each one that they've passed, and are scrap
  if hardening rules one out.
- A hole that the new drawing drops needs no `min_stock`, so it doesn't scrap parts that are still
  solid there.
- An operation's setup is charged once if any rework or charged replacement needs it, even if the
  rest of the batch has yet to go through it.
- Machine time is the setups and runs of all added work, including hardening and finishing. The
  shop's own time for replacing rejects isn't in it.
- Each scrapped part is replaced, since the job doesn't say how many were ordered.
- If the planned blank can't make the new drawing, the quote says so, and still uses `blank_cost`.
  Blanks for parts that haven't been started aren't priced.
- A job is refused if its cuts couldn't have made the old drawing (the new one, for an added hole),
  if a soft operation follows hardening, or if good parts were measured outside the old tolerance.
- A length is at most a kilometre, so that sums can't overflow.
