# Notes

## Open questions about the spec
- **What if a new cooling table would make a promise late?** Then "the full cycle" and "nobody's
  pickup is late" can't both hold. The table is refused, and the refusal names the load, so that the
  manager can withdraw pieces and send it again. Until then the old table is in force.
- **Does a load start by the clock, or when someone shuts the door?** By the clock. There's no way
  to report a late start or a breakdown, so the promises assume that the studio follows the board.
- **Can a piece be withdrawn once its load has started?** No, not even by the manager, since it's in
  a hot kiln.

## Rules that must always hold
1. My piece is ready by the time that I was promised, whatever anyone books in my load or an earlier
   one, even at the same moment. My promise never changes.
2. My piece gets all the cooling that it needs: a load runs the full cycle of its thickest piece.
3. An annealer runs one load at a time, and a load that has started never changes.
4. Nobody but me or the manager can withdraw my piece.
5. A load never holds more than fits in its annealer, and I'm not turned away from one that can take
   my piece.
6. Only the manager sets up annealers, schedules loads, supplies the table and hands out tokens.
7. A booking that I was told about is never lost.
