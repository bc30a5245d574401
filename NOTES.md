# Notes

## Open questions about the spec
- **What if a new cooling table would make a promise late?** Then "the full cycle" and "nobody's
  pickup is late" can't both hold. The table is refused, and the refusal names the load, so that the
  manager can withdraw pieces and send it again. Until then the old table is in force, for new
  bookings too. The alternative is to take the table, and let those promises be late.
- **Does a load start by the clock, or when someone shuts the door?** By the clock. There's no way
  to report a late start or a breakdown, so the promises assume that the studio follows the board.
- **Can a piece be withdrawn once its load has started?** No, not even by the manager, since it's in
  a hot kiln.
- **Has a load started, if the clock passed its start and was then set back?** The clock may have
  been wrong either time, so it counts as waiting, within the limits under "Other rules". If the
  kiln is hot, a member can then book into it, or withdraw its thickest piece, after which the
  board calls it done too soon. The alternative is to make a start final, but then a clock that
  jumped ahead once would shut every load that it passed.
- **Should such a load be held back, if it missed a slower table or a smaller capacity?** It isn't,
  and nobody is warned, so unless the manager steps in it runs too short or holds too much. The
  alternative is to mark it on the board, or to keep it from starting, which could break promises.
- **May one member take all of a load?** Yes, there's no quota. 200 pieces of 1 cm² shut everyone
  else out, until the manager withdraws them one by one.

## Rules that must always hold
1. My piece is ready by the time that I was promised, whatever anyone books in my load or an earlier
   one, even at the same moment. My promise never changes.
2. My piece gets all the cooling that it needs: a load runs the full cycle of its thickest piece.
3. An annealer runs one load at a time, and a load that has started never changes.
4. Nobody but me or the manager can withdraw my piece.
5. A load never holds more than fits in its annealer, and I'm not turned away from one that can take
   my piece.
6. Only the manager sets up annealers, schedules loads, supplies the table and hands out tokens.
7. A booking that I was told about is never lost.
8. No other member learns that a piece is mine, or what its label is.

## Other rules
- Thickness is in whole millimeters, so round up. One between two rows takes the thicker row, and
  one past the last row is refused, as is every piece until there's a table.
- A table's rows must get thicker, and their hours can't go down. A new table must cover every piece
  that's waiting.
- A cycle's hours are all the time that a load occupies its annealer, so the table should include
  loading and unloading.
- A load that ends exactly at a promised time keeps that promise.
- An annealer runs its loads in the order of their planned starts, and no two may have the same one.
- An empty load takes no time, and lapses when its turn comes.
- A withdrawal or a quicker table brings later loads forward, but never before their planned starts.
  Promises stay as they were.
- A load can't be moved. The manager withdraws its pieces, cancels it and schedules another. Nobody
  is notified.
- A change of slack applies to later bookings. Capacity can't change while the annealer has a load
  waiting, and an annealer can't be removed.
- A member whose token is revoked keeps their pieces and promises, until the manager withdraws them.
- A manager's pieces belong to their name in `MANAGER_TOKENS`.
- Loads that are done are kept for good, and their pieces stay in `GET /pieces`.
- Time is the machine's clock. If that's set back past a load's start, the load counts as waiting
  again. If it missed a change of capacity meanwhile, it takes no more pieces.
- If such a load missed a slower table, it keeps its old cycle until the manager sends the table
  again. Until then a booking gets 409 if the load would still run too short, and so does a
  withdrawal that would cut its cycle to less than the other pieces need. Those others can be
  withdrawn, so the manager can always empty it.
- A request's body may be 64 KiB, which holds a table of 1,000 rows unless it's deeply indented.
- The limits are 100 annealers, 500 loads that aren't done, 200 pieces in a load, starts up to 3,650
  days ahead, 1,000 mm, 10,000 hours of cooling, 720 hours of slack, 1,000,000 cm², and 100 bytes in
  a name or a label.
