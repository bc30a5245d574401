# Shared Annealer Load Board

An HTTP service where a glass studio's members book pieces into shared annealers, without making
anyone else's promised pickup late.

- A **load** starts at its planned time, or when its annealer's hold or the load before it ends if
  that's later. It runs the cycle of its thickest piece, and can be changed until it starts.
- A **promise** is the end of the load as it stands at the booking, plus the annealer's
  `slack_hours` (6 unless the manager says otherwise). That slack is what lets a thicker piece join.
- **Capacity** is shelf area, in square centimeters.
- The manager **reports** a delay as a hold on an annealer, or an overrun of a load that has started.
  A load can overrun until a later one in its annealer starts with pieces in it.
- The manager can **lift** a hold. Its loads move back, and one that's overdue starts at once.
- A piece is **late** if its load ends after its promise, which only a report can cause. A booking, a
  table or a move is refused if it **harms** a promise: if a piece would be ready after both its
  promise and its present ready time.

## Running it

    stet build
    export MANAGER_TOKEN=$(openssl rand -hex 24)
    MANAGER_TOKENS=manager:$MANAGER_TOKEN tmp/main &

`MANAGER_TOKENS` is a list of `name:token` pairs, separated by commas. The server listens on `HOST`
(127.0.0.1) and `PORT` (8080), and keeps its data in the folder `DATA` (data).

The manager sets up the studio, and Ann books a vase:

    call() { curl -s "127.0.0.1:8080$2" -H "Authorization: Bearer $1" "${@:3}"; }
    field() { python3 -c "import json, sys; print(json.load(sys.stdin)['$1'])"; }

    call $MANAGER_TOKEN /cooling-table -X PUT \
      --json '{"rows": [{"up_to_mm": 6, "hours": 4}, {"up_to_mm": 25, "hours": 16}]}'
    KILN=$(call $MANAGER_TOKEN /annealers --json '{"name": "Big Blue", "capacity_cm2": 5000}' | field id)
    LOAD=$(call $MANAGER_TOKEN /loads \
      --json '{"annealer": "'$KILN'", "planned_start": "2030-05-01T18:00:00Z"}' | field id)
    ANN=$(call $MANAGER_TOKEN /members --json '{"name": "Ann"}' | field token)

    call $ANN /loads/$LOAD/pieces --json '{"label": "vase", "thickness_mm": 5, "area_cm2": 200}'

The vase is promised for 04:00. A thick paperweight would keep the load going until 10:00, so it's
refused with 409, and the reply says which promise is in the way, though not whose:

    call $ANN /loads/$LOAD/pieces --json '{"label": "paperweight", "thickness_mm": 25, "area_cm2": 50}'

```json
{
  "error": "breaks_promise",
  "message": "A pickup that's promised for 2030-05-02T04:00:00.000Z wouldn't be ready until 2030-05-02T10:00:00.000Z.",
  "load": "…",
  "promised_pickup": "2030-05-02T04:00:00.000Z",
  "would_be_ready": "2030-05-02T10:00:00.000Z"
}
```

## Routes

| Route | Who | What it does |
|-|-|-|
| `GET /loads` | members | The board: each load that isn't done, with its times, free shelf and `late_count` |
| `POST /loads/:id/pieces` | members | Books `{label, thickness_mm, area_cm2}`, and gives its `promised_pickup` |
| `DELETE /loads/:id/pieces/:piece` | its owner | Withdraws a piece |
| `POST /loads/:id/pieces/:piece/move` | its owner | Moves a piece to the waiting `{load}`, with its promise |
| `GET /pieces` | members | Your own pieces, latest load first, and whether each is `late` |
| `GET /loads/:id/pieces` | members | Your pieces in a load. The manager sees them all |
| `GET /annealers`, `GET /cooling-table` | members | The studio's setup, with each annealer's `held_until` |
| `POST /annealers`, `PUT /annealers/:id` | manager | Adds or edits `{name, capacity_cm2, slack_hours}`. An edit without `slack_hours` keeps the slack |
| `PUT /cooling-table` | manager | Replaces the table, for waiting loads too |
| `POST /loads` | manager | Schedules `{annealer, planned_start}` |
| `DELETE /loads/:id` | manager | Cancels an empty load |
| `PUT /annealers/:id/hold` | manager | No waiting load there starts before `{until}` |
| `DELETE /annealers/:id/hold` | manager | Lifts the hold, if one lies ahead, and gives the annealer |
| `PUT /loads/:id/overrun` | manager | This started load ends at `{until}`, even if it was called done |
| `GET /late-pieces` | manager | The late pieces that aren't done, with `owner_name` |
| `POST /members`, `GET /members` | manager | Adds `{name}` and shows their token once, or lists members |
| `POST /members/:id/token`, `DELETE /members/:id/token` | manager | Replaces or revokes a token |
| `GET /healthz` | anyone | Says whether the server is ready |

The manager can also do all that a member or an owner can. If a list has a `next`, pass it as
`?from=` for the rest. Late loads fill the pages of `GET /late-pieces` by planned start, earliest
first, 50 to a page. Within a page, pieces come soonest ready first.

Send an `Idempotency-Key` header to make a write safe to retry for a day. A token is never sent
twice, so a retry of a write that made one gets 409 `already_done`. Replace that token to get
another.

An error is `{error, message}`, and the board's own 409s are `breaks_promise`, `no_room`,
`too_thick`, `already_started`, `not_empty`, `time_taken`, `has_loads` and `too_many`, and for an
overrun `not_started`, `too_late` and `too_short`. One with the code `conflict` is for a load that
missed a new table, capacity or hold before the clock was set back.

## Limits

- A load that's overdue when its hold is lifted starts at the lift, for good, if its annealer is
  free. It takes no more changes, and lapses if it's empty. After a mistaken lift, the manager
  reports an overrun. A manager who needs time to load it can shorten the hold instead.
- A slower table doesn't touch a load that's cooling. If the manager lengthens its cycle, they
  report an overrun.
- An overrun can be corrected only to a time that's still ahead.
- `/healthz` doesn't say whether a change can be saved.

## What's proved, and what isn't

**Proved of every load** (src/load.stet):
- It runs for the hours of the piece that needs longest, or until its overrun if that's later, and
  no longer.
- It starts as soon as its planned time, its hold and the time given for its annealer to be free
  have all come.
- Its pieces fit the capacity that it was scheduled with.

**Proved of the saved data, for every route,** including any that's added later (`State.rules` in
src/state.stet, and src/invariants.stet):
- A piece stays in its load, with its owner, label, size and promise, unless the change withdraws
  that very piece, or moves it with all of those to another load. So nothing else can lose one.
- A member adds, moves and withdraws only their own pieces, and only the manager changes the setup,
  reports a delay or lifts a hold.
- No change but a report gives a load an overrun, or changes one.
- No change but a report makes a piece late, or makes a late one later.
- A change that lifts a hold makes no piece ready later, even within its promise.
- A load keeps its hold, or the moment at which that was lifted, and starts no sooner. Only a lift
  can change that, or a change that gives the load its annealer's present hold.
- An annealer's loads never overlap.

**Proved for every route, as long as the machine's clock isn't set back:**
- Each load starts at its planned time, or as its hold is lifted or ends, or as an earlier load
  ends.
- No change starts a load in the past. One that has started doesn't change, except that a report can
  change its end, or remove it if it's empty.
- Each piece in a waiting load has the hours that the table in force gives it, and the load has its
  annealer's capacity and hold. Once that hold is lifted, the load no longer waits for it.

If the clock is set back past a load's start, that load counts as waiting again, so its pieces and
its cycle can be changed even if the kiln is hot. If it missed a new table, capacity or hold
meanwhile, it keeps the old one, and the board gives no warning. A booking, a move or a withdrawal
there may get 409 `conflict`. So after setting the clock back, send the table and any hold again,
and check the loads that had started.

After a step back of up to a minute, a load may be shown as `waiting` and yet refuse a booking or
another change with 409 `already_started`. That lasts until the clock reaches its start again, so a
minute at most. The reason is that while the clock is within a minute before the last change that
was saved, new changes go by that change's time. A larger step has this effect only while it leaves
the clock in that minute.

**Proved of a booking, a withdrawal and a new table** (src/queue.stet, src/schedule.stet,
src/cooling.stet). A **queue** is a waiting load and all the later ones in its annealer.
- A piece is saved with the owner, label and size that it was booked with.
- It gets the table's hours for its thickness, and a thicker one never gets fewer. It's promised the
  end of its load plus its annealer's slack.
- A queue takes a piece that the table covers and that has room, if its loads could run in the same
  order with no promise harmed.
- A queue takes a new table that covers its pieces, on the same terms.
- No promise stops a piece's owner or the manager from withdrawing it from a waiting load.
- A `breaks_promise` refusal is about a load in the queue that really would harm one. It has the
  earliest promise in that load, and the time at which the load would have ended.

**Proved of a report and a move** (src/holds.stet, src/overruns.stet, src/moves.stet):
- A report changes no piece. A hold is saved with the time that it was given, and an overrun ends its
  load at that time.
- An overrun until a time in the next 3,650 days is refused just when the load is waiting or empty,
  the time is too short for its cycle, or a later load has started with pieces in it.
- An overrun removes the empty loads that lapsed behind its load, and no others.
- A moved piece leaves its old load and joins the new one, and no other load gains or loses a piece.

A move is also taken if the table covers the piece, there's room and no promise would be harmed.
That's proved of the queue that receives it, given the ready times to judge by. That it's given
those from before the move is only tested.

**Proved of a lift** (src/holds.stet): it takes the hold off the annealer, and ends it at that
moment for the waiting loads. It changes no piece or promise, no started load and no other annealer.
If no hold lies ahead, it changes nothing.

**Proved about privacy** (src/privacy.stet): a load's entry on the board is the same whatever its
pieces' ids, owners and labels are. A booking's `breaks_promise` refusal doesn't depend on them
either. This covers the functions that make the entry and the refusal, and not the routes around
them.

**What the proofs leave out:**
- Where they say that a request is taken, they cover the scheduling alone. It must also pass its
  route's checks, such as the limit of 200 pieces in a load, and the checks on every write (below).
  That a good request gets through all of those is only tested.
- They don't cover who the caller is, how a request is read, or what its reply says. That includes
  whether a piece is shown as `cooling`, `done` or `late`.
- They hold from a new studio onward. Nothing checks data that's already on the disk against them.
- They take the store's word for its tables and indexes.
- They don't rule out a panic, which fails its request and saves nothing.

**Checked on every write,** which is undone if it fails:
- No piece is lost or changed, and the caller is allowed to make the change.
- Only a report sets an overrun or harms a promise, and a lift delays nothing.
- No load forgets its hold or its lift.
- No loads overlap. A started load changes only by an overrun, and goes only if it's empty, in a
  report.
- A load gets its thickest piece's cycle, and fits its annealer. In a load that missed a table or a
  capacity, this only stops a change from making it worse.
- A new piece doesn't take the id of another in its load that has a different promise. This one
  isn't proved.

**Only tested:**
- Sign-in, the replies, the late list and counts, and that a member's lists have only their pieces.
- That a piece which stays late in its load is on exactly one page of the late list.
- That a valid load can be scheduled or canceled, and that a table is taken if every annealer's
  queue takes it.
- Which refusal a report or a move gets, and the load and times in a move's refusal.
- A clock that's set back, and requests at the same moment.
- That a booking, report, lift or move is safe to retry, and survives a crash, a power loss or a
  full disk.

src/privacy.tests runs the server twice, with a piece's owner or label changed, and compares what
another member gets from every route, after a move too. The server is also compared with a plain
model of the spec on generated actions, and slow/largest.stet runs it with 100,000 pieces booked.
