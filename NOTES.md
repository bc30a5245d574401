# Notes

## Rules that must always hold
1. My promise never changes. Only the manager's report of a delay can make my piece late, or make it
   later once it's late, even when people act at the same moment. Lifting a hold never makes my
   piece ready later.
2. My piece gets all the cooling that it needs. A load runs the full cycle of its thickest piece,
   whatever is reported, corrected or moved, and runs longer only if the manager reports an overrun.
3. An annealer runs one load at a time. No change starts a load during a hold or in the past, and a
   load starts no later than its planned start, its hold and the load before it require.
4. A load that has started with pieces never changes, except that the manager can report when it
   ends. They can do that until other glass has started in that annealer.
5. Nobody but me or the manager can withdraw or move my piece.
6. A load never holds more than fits in its annealer, and I'm not turned away from one that can take
   my piece.
7. Only the manager sets up annealers, schedules loads, supplies the table, reports delays, lifts
   holds and hands out tokens.
8. A booking, a report, a lift or a move that was acknowledged is never lost. A moved piece is always
   in exactly one load.
9. No other member learns that a piece is mine, or what its label is, even if it's moved.
10. A piece that stays late in its load is on exactly one page of the late list, whatever else
    changes between pages. One that's moved, or becomes late, between two pages may be on both or
    on neither.

## Other rules
- Thickness is in whole millimeters, so round up. One between two rows takes the thicker row, and
  one past the last row is refused, as is every piece until there's a table.
- A table's rows must get thicker, and their hours can't go down. A new table must cover every piece
  that's waiting. Its hours are all the time that a load occupies its annealer, so they should
  include loading and unloading.
- An annealer runs its loads in the order of their planned starts, and no two may have the same one.
  A load can't be rescheduled. The manager schedules another, and empties and cancels the first.
- An empty load takes no time, and lapses when its turn comes, though a hold keeps it waiting too.
  Once it has lapsed, it can't overrun. An overrun of a load before it removes it for good, so a
  request that names it is then answered as for an unknown load.
- A withdrawal, a move, a quicker table or an earlier report brings later loads forward.
- A report replaces the last one for its annealer or load. A new hold replaces all that went before,
  even a lift.
- A moved piece gets the hours of the table in force, and comes last in its new load.
- A report's or a move's 400 comes before its 404 and its 409s, and a move's comes before its 403.
- A change of slack applies to later bookings. Capacity can't change while the annealer has a load
  waiting, and an annealer can't be removed.
- Members have no quota, and nobody is notified of a delay, a move or a withdrawal.
- A member whose token is revoked keeps their pieces and promises, until the manager withdraws them.
- A manager's pieces belong to their name in `MANAGER_TOKENS`, which is their `owner_name` too.
- Loads that are done are kept for good, and their pieces stay in `GET /pieces`.
- A load that's waiting again, because the clock was set back, keeps what it had when it started. So
  it starts no sooner than the moment at which its hold was lifted, and unless it's empty, it ends no
  sooner than its overrun. If it missed a change of capacity, it takes no more pieces. If it missed
  a slower table, a booking gets 409 if the load would still run too short, and so does a withdrawal
  that would cut its cycle to less than the other pieces need. Those others can be withdrawn, so the
  manager can always empty it. If it missed a hold, scheduling a load ahead of it gets 409 until the
  hold is sent again, or an overrun ahead of it gives it that hold.
- A request's body may be 64 KiB, which holds a table of 1,000 rows unless it's deeply indented.
- The limits are 100 annealers, 500 loads that aren't done, 200 pieces in a load, starts up to 3,650
  days ahead, 1,000 mm, 10,000 hours of cooling, 720 hours of slack, 1,000,000 cm², and 100 bytes in
  a name or a label. An overrun may bring a load back to a board that already has 500.
