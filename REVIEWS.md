# Reviews

## 2027-01-06, at 791d44b
No request lost a piece, broke a promise, showed another member's piece or caused a panic. Two
answers go against NOTES.md. Both are minor, and need the clock to be set back.

The cases below each begin at 06:00 in the studio of src/sample.tests. The table gives 4 hours up to
6 mm. In annealer K, load A is planned for 08:00 with Ann's vase (promised for 18:00), and load B
for 12:00 with Bo's bowl.

### What was tried
On the built server:
- About 9,800 generated bookings, withdrawals, moves, tables, holds, lifts and changes to the
  schedule, with restarts. The refusals, the board and the lists agreed with a separate model.
- 18,000 writes from 12 callers at once, with four `kill -9`s and retries under the same keys. Each
  member ended with just the pieces and promises that they'd been told of.
- Odd times, numbers, labels, ids and cursors; strangers, a revoked token and reused keys.
- 100,000 pieces with 200 owners. A hold, a lift or a table took up to 0.4 s, the whole late list
  1.4 s, and a restart 4 s.
- A data file cut in half. After a clean stop, the server refuses it. After a kill, the store takes
  it for an unfinished write, logs that, and starts with the half that's left.

The cases that move the clock ran as scenes, on the simulated one.

### Bugs, worst first
1. **Just after a small step back of the clock, a load is shown as waiting but refuses pieces.**
   - Input: at 08:00:10, Bo books a piece into B. The clock is set back 40 seconds. He books one
     into A.
   - Right answer: 201. NOTES.md says that a load "counts as waiting again" if the clock is set back
     past its start, and `GET /loads` does show A as `waiting`.
   - The program: 409 `already_started`.
2. **An overrun can bring a load forward to before its hold was lifted.**
   - Input: at 09:00, hold K until 20:00. Lift it at 18:00, so that B starts then. Set the clock
     back to 10:00, and report that A overruns until 13:00.
   - Right answer: B starts at 18:00. NOTES.md says that the loads "still start no sooner than the
     moment of the lift, until the manager holds the annealer again and lifts that".
   - The program: B starts at 13:00. No promise is harmed.

### For the owner to decide
README.md or NOTES.md allows each of these. Each was tried, and could hurt a member.
1. **Should a lift start an overdue load for good?** Hold K until 15:00, lift it by mistake at
   10:00, and hold it again at once. A has started, and not even the manager can withdraw the vase.
   From 14:00 Ann sees it as `done`, though K is still held and may never have been loaded.
2. **Should an empty load stop the report of an overrun?** Bo withdraws his bowl. At 12:05, the
   manager reports that A runs until 14:00, and gets 409 `too_late`, since the empty B has lapsed.
   B can't be canceled either. Ann sees her vase as `done` while it's still cooling.
3. **Should a slower table win over promises?** A table that gives 6 mm 11 hours gets 409 for the
   vase's promise. New 6 mm pieces then still get 4 hours, even in another annealer, though the
   manager has found that too short.
4. **Should a start be final, or a reopened load be flagged?** At 09:00, send a table that gives
   6 mm 8 hours, and hold K until 20:00. Set the clock back to 07:00. A is waiting again, for 08:00
   to 12:00, with no warning, and the vase can be withdrawn from what may be a hot kiln. A load that
   missed a smaller capacity likewise still shows its old free shelf.
5. **Should members have a quota?** One member's 200 pieces of 1 cm² shut everyone else out of a
   load that has 800 cm² free.

### What's called proved
With these three slips planted together in a copy, `stet prove` still passed. The tests weren't run
on them. README.md now names each gap.
- A move is judged by the loads' times after the piece has left, so a harmless one can be refused.
- The check on overlaps refuses loads that merely touch, which would stop a withdrawal. README.md
  had it as proved that only the check on cycles can.
- A load is shown as `done` an hour before it ends.

README.md's list of just when an overrun is refused also left out a time that has passed, or is over
3,650 days ahead. Both get 400.

## 2027-01-07, at 14296ec
This one looked where the last didn't. It found one minor bug, in paging the late list. No request
lost a piece, broke a promise, showed another member's piece or caused a panic. The code hasn't
changed since the last review, so its two bugs and five questions are still open.

### What was tried
On the built server:
- 195,000 writes from 8 members and 2 managers at once, while loads were starting, lapsing and
  coming off holds by the real clock. No loads overlapped, and none changed its pieces once it had
  started. After a kill, each member had just the pieces and promises that they'd been told of.
- Data from three earlier builds (8397b29, 8de8e9f and 8df1716), after a stop and after a kill.
  Pieces, promises, tokens and retry keys all carried over. Going back kept everything, or was
  refused.
- A second server on the same data, also through a link, and data that was removed or replaced
  while in use. Then 60 flipped bits, and each file missing in turn. The server never started with
  wrong data. It does go on taking bookings if its files are overwritten in place, and then
  refuses to start.
- A file that can't grow, and a memory limit of 64 MB. Every acknowledged booking was kept.
- Two managers with one retry key, a member named `manager`, a retry under a new token, another
  member's cursor, other methods and spellings of the manager's routes, and repeated or extra fields.
- A minute of one member moving a queue of 100,000 pieces back and forth. Another's booking took
  up to 0.7 s, and memory stayed near 250 MB. With 80,000 old loads, an overrun took 0.1 s.

On the simulated clock: five years of weekly loads, a retry after 23 hours and a kill, and an
overrun that's reported and corrected around a hold and its lift.

### Bugs
1. **The late list leaves out late pieces if the manager rescues others between its pages.** It's
   minor, since it needs over 50 late loads, and a fresh reading of the list is right.
   - Input: the table gives 6 mm 4 hours. In K, with 6 hours of slack, schedule 52 loads 4 hours
     apart from 00:00 on 1 May 2030, and book a 6 mm piece into each. Schedule a load in J for that
     same 00:00. Hold K until 00:00 on 2 May. `GET /late-pieces` gives 50 pieces and a `next`. Move
     the first three to J's load, and then ask for `?from=` that `next`.
   - Right answer: the pieces in loads 51 and 52. They were late throughout, and are still 6 hours
     late. README.md says that `next` gives "the rest", with no exception. Nobody is notified of a
     delay, so this list is how the manager learns whom to tell.
   - The program: 200 `{"pieces":[]}`, so neither piece is on any page. Shortening the hold by 8
     hours between the pages, in place of the moves, loses the one in load 51.

### For the owner to decide
README.md or NOTES.md allows each of these, and each was tried. The first two begin in the studio
that the last review describes.
1. **Should a slower table warn about loads that are cooling?** At 09:00, send a table that gives
   6 mm 8 hours. It gets a plain 200, and A keeps its 4 hours. From 12:00 Ann sees her vase as
   `done`, with half the cooling that the table now asks for. The manager has to think of reporting
   an overrun.
2. **Should a mistaken overrun be undoable?** At 23:00, report by mistake that B, which ended at
   16:00, overruns. A correction to 16:00 gets 400, since only a time ahead is taken. So Bo's bowl,
   promised for 22:00, is shown as `late` for good, though it was ready 6 hours early.
3. **Should renaming an annealer reset its slack?** Set `slack_hours` to 48, and then send
   `PUT /annealers/:id` with just a new name and the same capacity. The slack goes back to 6, so
   later promises leave less room for thicker pieces.
4. **Should `/healthz` fail when nothing can be saved?** With the data folder removed or replaced,
   every booking got 503, and with a file that couldn't grow, 507. `/healthz` still gave 200, so a
   monitor wouldn't notice that members can't book.
