# Reviews

## 2027-01-06, at 791d44b
No request lost a piece, broke a promise, showed another member's piece or caused a panic. Two
answers go against NOTES.md. Both are minor, and need the clock to be set back.

The cases below each begin at 06:00 in the studio of src/sample.tests. The table gives 4 hours up to
6 mm. In annealer K, load A is planned for 08:00 with Ann's vase (promised for 18:00), and load B
for 12:00 with Bo's bowl.

### What was tried
On the built server:
- About 9,800 generated bookings, withdrawals, moves, tables, holds, lifts and changes to the
  schedule, with restarts. The refusals, the board and the lists agreed with a separate model.
- 18,000 writes from 12 callers at once, with four `kill -9`s and retries under the same keys. Each
  member ended with just the pieces and promises that they'd been told of.
- Odd times, numbers, labels, ids and cursors; strangers, a revoked token and reused keys.
- 100,000 pieces with 200 owners. A hold, a lift or a table took up to 0.4 s, the whole late list
  1.4 s, and a restart 4 s.
- A data file cut in half. After a clean stop, the server refuses it. After a kill, the store takes
  it for an unfinished write, logs that, and starts with the half that's left.

The cases that move the clock ran as scenes, on the simulated one.

### Bugs, worst first
1. **Just after a small step back of the clock, a load is shown as waiting but refuses pieces.**
   - Input: at 08:00:10, Bo books a piece into B. The clock is set back 40 seconds. He books one
     into A.
   - Right answer: 201. NOTES.md says that a load "counts as waiting again" if the clock is set back
     past its start, and `GET /loads` does show A as `waiting`.
   - The program: 409 `already_started`.
2. **An overrun can bring a load forward to before its hold was lifted.**
   - Input: at 09:00, hold K until 20:00. Lift it at 18:00, so that B starts then. Set the clock
     back to 10:00, and report that A overruns until 13:00.
   - Right answer: B starts at 18:00. NOTES.md says that the loads "still start no sooner than the
     moment of the lift, until the manager holds the annealer again and lifts that".
   - The program: B starts at 13:00. No promise is harmed.

### For the owner to decide
README.md or NOTES.md allows each of these. Each was tried, and could hurt a member.
1. **Should a lift start an overdue load for good?** Hold K until 15:00, lift it by mistake at
   10:00, and hold it again at once. A has started, and not even the manager can withdraw the vase.
   From 14:00 Ann sees it as `done`, though K is still held and may never have been loaded.
2. **Should an empty load stop the report of an overrun?** Bo withdraws his bowl. At 12:05, the
   manager reports that A runs until 14:00, and gets 409 `too_late`, since the empty B has lapsed.
   B can't be canceled either. Ann sees her vase as `done` while it's still cooling.
3. **Should a slower table win over promises?** A table that gives 6 mm 11 hours gets 409 for the
   vase's promise. New 6 mm pieces then still get 4 hours, even in another annealer, though the
   manager has found that too short.
4. **Should a start be final, or a reopened load be flagged?** At 09:00, send a table that gives
   6 mm 8 hours, and hold K until 20:00. Set the clock back to 07:00. A is waiting again, for 08:00
   to 12:00, with no warning, and the vase can be withdrawn from what may be a hot kiln. A load that
   missed a smaller capacity likewise still shows its old free shelf.
5. **Should members have a quota?** One member's 200 pieces of 1 cm² shut everyone else out of a
   load that has 800 cm² free.

### What's called proved
With these three slips planted together in a copy, `stet prove` still passed. The tests weren't run
on them. README.md now names each gap.
- A move is judged by the loads' times after the piece has left, so a harmless one can be refused.
- The check on overlaps refuses loads that merely touch, which would stop a withdrawal. README.md
  had it as proved that only the check on cycles can.
- A load is shown as `done` an hour before it ends.

README.md's list of just when an overrun is refused also left out a time that has passed, or is over
3,650 days ahead. Both get 400.
