# Notes

## Open questions about the spec
- **Should a new hold be able to end before an earlier lift?** Lift a hold at 18:00, set the clock
  back to 10:00, and hold the annealer until 13:00. Its loads may then start at 13:00, since a new
  hold replaces all that went before. No ticket has asked for anything else.

## Rules that must always hold
1. My promise never changes. Only the manager's report of a delay can make my piece late, or make it
   later once it's late, even when people act at the same moment.
2. My piece gets all the cooling that it needs: a load runs at least the full cycle of its thickest
   piece, whatever is reported, corrected or moved.
3. An annealer runs one load at a time, and no change starts a load during a hold or in the past. A
   load that has started with pieces never changes, except that the manager can report when it ends.
4. Nobody but me or the manager can withdraw or move my piece, and it never leaves a started load.
5. A load never holds more than fits in its annealer, and I'm not turned away from one that can take
   my piece.
6. Only the manager sets up annealers, schedules loads, supplies the table, reports delays, lifts
   holds and hands out tokens.
7. A booking, a report, a lift or a move that was acknowledged is never lost. A moved piece is always
   in exactly one load.
8. No other member learns that a piece is mine, or what its label is, even if it's moved.
9. Lifting a hold never changes my promise, and never makes my piece ready later.
10. A load runs no longer than its cycle, unless the manager reports an overrun. It starts no later
    than its planned start, its hold and the load before it require.
11. The manager can report that glass is still cooling until other glass has started in that
    annealer, and no two loads with pieces ever overlap.
12. A piece that stays late in its load is on exactly one page of the late list, whatever else
    changes between pages.

## Other rules
- Thickness is in whole millimeters, so round up. One between two rows takes the thicker row, and
  one past the last row is refused, as is every piece until there's a table.
- A table's rows must get thicker, and their hours can't go down. A new table must cover every piece
  that's waiting. One that harms a promise is refused, and the old one stays in force.
- A cycle's hours are all the time that a load occupies its annealer, so the table should include
  loading and unloading.
- A load that ends exactly at a promised time keeps that promise.
- A booking, a table or a move harms a promise if a piece would be ready after both its promise and
  its present ready time. Lateness never stops a withdrawal.
- Loads start by the clock, subject to holds. Members have no quota.
- A report replaces the last one for its annealer or load. A hold can be lifted, but an overrun can
  only be corrected.
- A hold keeps empty loads waiting too.
- An empty load that has lapsed can't overrun. An overrun of a load before it removes it for good,
  so a request that names it is then answered as for an unknown load.
- A report's or a move's 400 comes before its 404 and its 409s, and a move's comes before its 403.
- A moved piece gets the hours of the table in force, and comes last in its new load.
- A piece that's moved, or becomes late, between two pages of `GET /late-pieces` may be on both or
  on neither.
- An annealer runs its loads in the order of their planned starts, and no two may have the same one.
- An empty load takes no time, and lapses when its turn comes.
- A withdrawal, a move, a quicker table or an earlier report brings later loads forward, but never
  before their planned starts. Promises stay as they were.
- A load can't be moved. The manager schedules another, moves or withdraws its pieces and cancels
  it. Nobody is notified, of that or of a delay.
- A change of slack applies to later bookings. Capacity can't change while the annealer has a load
  waiting, and an annealer can't be removed.
- A member whose token is revoked keeps their pieces and promises, until the manager withdraws them.
- A manager's pieces belong to their name in `MANAGER_TOKENS`, which is their `owner_name` too.
- Loads that are done are kept for good, and their pieces stay in `GET /pieces`.
- Time is the machine's clock. If that's set back past a load's start, the load counts as waiting
  again. If it missed a change of capacity meanwhile, it takes no more pieces.
- After a step back of up to a minute, such a load may be shown as `waiting` and yet refuse changes
  with 409 `already_started`. That lasts until the clock reaches its start again, so a minute at
  most. A larger step does the same only while the clock is within a minute before the last change
  that was saved.
- If such a load missed a slower table, it keeps its old cycle until the manager sends the table
  again. Until then a booking gets 409 if the load would still run too short, and so does a
  withdrawal that would cut its cycle to less than the other pieces need. Those others can be
  withdrawn, so the manager can always empty it.
- If such a load missed a hold, it keeps its start until the manager sends the hold again, or
  reports an overrun ahead of it. Until then, scheduling a load ahead of it gets 409. If it had
  overrun, it ends no sooner than was reported, unless it's empty.
- A lifted hold stays lifted if the clock is set back. The loads that it held still start no sooner
  than the moment of the lift, until the manager holds the annealer again.
- A request's body may be 64 KiB, which holds a table of 1,000 rows unless it's deeply indented.
- The limits are 100 annealers, 500 loads that aren't done, 200 pieces in a load, starts up to 3,650
  days ahead, 1,000 mm, 10,000 hours of cooling, 720 hours of slack, 1,000,000 cm², and 100 bytes in
  a name or a label. An overrun may bring a load back to a board that already has 500.
