# Notes

## Open questions

- **What if the old and new tolerances only overlap?** Nobody knows where in the old tolerance a
  part lies, so a group is judged by its worst possible part. The quote says when measuring might
  save some, and measured sizes can be given.
- **What does the customer pay for a scrapped part?** A new blank, and the operations that the
  scrapped part had been through. The rest were in the order's price already. There's no margin,
  VAT or credit for scrap metal.
- **Should a part be scrapped when rework is dearer than a new one?** The spec sorts by what can be
  done, so it stays rework.
- **Can a reject be saved by the new drawing?** We aren't told what's wrong with it, so it stays
  scrap, and the shop replaces it at its own cost.
- **Can a revision change the operations or their costs?** The spec gives one sequence, so both
  drawings use it.

## Rules that must always hold

1. Every started part is counted once, as usable, rework or scrap.
2. Rework never assumes that removed metal can be put back.
3. Rework never repeats a step that hardening has ruled out.
4. The customer isn't charged for parts that were already rejects.
5. A part that we keep can really be finished to the new drawing.
6. The customer pays only for work that the change adds, so an unchanged drawing costs nothing.
