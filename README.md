# Shared Annealer Load Board

The members of a glass studio share annealers, the kilns that cool finished work slowly so that it
won't crack. This HTTP service lets a member book a piece into one of the loads that the manager has
scheduled, and promises them a pickup time. A load runs for as long as its thickest piece needs, so
the service refuses a piece that would make anyone else's promised pickup late.

## Running it

Run these in bash, from the project's folder. They build the server, start it with a new token for
the manager, and wait until it's ready.

    stet build
    export MANAGER_TOKEN=$(openssl rand -hex 24)
    MANAGER_TOKENS=manager:$MANAGER_TOKEN tmp/main &
    curl -s --retry 10 --retry-connrefused 127.0.0.1:8080/healthz

`MANAGER_TOKENS` is a list of `name:token` pairs, separated by commas. The server listens on `HOST`
(127.0.0.1) and `PORT` (8080), and keeps its data in the folder `DATA` (data).

The manager supplies a cooling table, adds an annealer, schedules a load for 18:00 and gives Ann a
token. Then Ann books a vase:

    call() { curl -s "127.0.0.1:8080$2" -H "Authorization: Bearer $1" "${@:3}"; }
    field() { python3 -c "import json, sys; print(json.load(sys.stdin)['$1'])"; }

    call $MANAGER_TOKEN /cooling-table -X PUT \
      --json '{"rows": [{"up_to_mm": 6, "hours": 4}, {"up_to_mm": 25, "hours": 16}]}'
    KILN=$(call $MANAGER_TOKEN /annealers --json '{"name": "Big Blue", "capacity_cm2": 5000}' | field id)
    LOAD=$(call $MANAGER_TOKEN /loads \
      --json '{"annealer": "'$KILN'", "planned_start": "2030-05-01T18:00:00Z"}' | field id)
    ANN=$(call $MANAGER_TOKEN /members --json '{"name": "Ann"}' | field token)

    call $ANN /loads/$LOAD/pieces --json '{"label": "vase", "thickness_mm": 5, "area_cm2": 200}'

The vase needs 4 hours, and its promise has 6 more to spare, so its `promised_pickup` is 04:00. A
thick paperweight would keep the load going until 10:00, so it's refused with 409. The reply says
which promise is in the way, though not whose:

    call $ANN /loads/$LOAD/pieces --json '{"label": "paperweight", "thickness_mm": 25, "area_cm2": 50}'

```json
{
  "error": "breaks_promise",
  "message": "A pickup that's promised for 2030-05-02T04:00:00.000Z wouldn't be ready until 2030-05-02T10:00:00.000Z.",
  "load": "…",
  "promised_pickup": "2030-05-02T04:00:00.000Z",
  "would_be_ready": "2030-05-02T10:00:00.000Z"
}
```

Stop the server with `kill $!`.

## How the board works

An annealer runs one load at a time, and its capacity is shelf area, in square centimeters. A load
starts by the machine's clock at its planned time, unless it has to wait for a hold or for the load
before it. Until then it's waiting, and members can book, withdraw and move pieces.

A piece is promised for the end of its load, as that stands at the booking, plus the annealer's
`slack_hours`, which is 6 unless the manager says otherwise. That slack is what lets a thicker piece
join later.

When something goes wrong, the manager reports a delay. A hold keeps an annealer's waiting loads
from starting before a given time, and an overrun gives a new end to a load that has started. The
manager can also lift a hold, which brings its loads forward again.

A piece is late if its load ends after its promise, and only a report can cause that. A booking, a
move or a new table is refused if it would harm a promise, which means that a piece would be ready
after both its promise and its present ready time. No promise ever stops a withdrawal.

## Routes

| Route | Who | What it does |
|-|-|-|
| `GET /loads` | members | The board: each load that isn't done, with its times, free shelf and `late_count` |
| `POST /loads/:id/pieces` | members | Books `{label, thickness_mm, area_cm2}`, and gives its `promised_pickup` |
| `DELETE /loads/:id/pieces/:piece` | its owner | Withdraws a piece |
| `POST /loads/:id/pieces/:piece/move` | its owner | Moves a piece to the waiting `{load}`, with its promise |
| `GET /pieces` | members | Your own pieces, latest load first, and whether each is `late` |
| `GET /loads/:id/pieces` | members | Your pieces in a load. The manager sees them all |
| `GET /annealers`, `GET /cooling-table` | members | The studio's setup, with each annealer's `held_until` |
| `POST /annealers`, `PUT /annealers/:id` | manager | Adds or edits `{name, capacity_cm2, slack_hours}`. An edit without `slack_hours` keeps the slack |
| `PUT /cooling-table` | manager | Replaces the table, for waiting loads too |
| `POST /loads` | manager | Schedules `{annealer, planned_start}` |
| `DELETE /loads/:id` | manager | Cancels an empty load |
| `PUT /annealers/:id/hold` | manager | No waiting load there starts before `{until}` |
| `DELETE /annealers/:id/hold` | manager | Lifts the hold, if one lies ahead, and gives the annealer |
| `PUT /loads/:id/overrun` | manager | This started load ends at `{until}`, even if it was called done |
| `GET /late-pieces` | manager | The late pieces that aren't done, with `owner_name` |
| `POST /members`, `GET /members` | manager | Adds `{name}` and shows their token once, or lists members |
| `POST /members/:id/token`, `DELETE /members/:id/token` | manager | Replaces or revokes a token |
| `GET /healthz` | anyone | Says whether the server is ready |

The manager can also do all that a member or an owner can. If a list has a `next`, pass it as
`?from=` for the rest. Late loads fill the pages of `GET /late-pieces` by planned start, earliest
first, 50 to a page. Within a page, pieces come soonest ready first.

Send an `Idempotency-Key` header to make a write safe to retry for a day. A token is never sent
twice, so a retry of a write that made one gets 409 `already_done`. Replace that token to get
another.

An error is `{error, message}`, and the board's own 409s are `breaks_promise`, `no_room`,
`too_thick`, `already_started`, `not_empty`, `time_taken`, `has_loads` and `too_many`, and for an
overrun `not_started`, `too_late` and `too_short`. One with the code `conflict` is for a load that
missed a new table, capacity or hold before the clock was set back.

## Limits

- A load that's overdue when its hold is lifted starts at the lift, for good, if its annealer is
  free. It takes no more changes, and lapses if it's empty. After a mistaken lift, the manager
  reports an overrun. A manager who needs time to load it can shorten the hold instead.
- A slower table doesn't touch a load that's cooling. If the manager lengthens its cycle, they
  report an overrun.
- An overrun can be corrected only to a time that's still ahead.
- `/healthz` doesn't say whether a change can be saved.

## If the clock is set back

After you set the machine's clock back, send the cooling table and any hold again, and check the
loads that had started.

If the clock goes back past a load's start, that load counts as waiting again, so its pieces and its
cycle can be changed even if the kiln is hot. If it missed a new table, capacity or hold meanwhile,
it keeps the old one, and the board gives no warning. A booking, a move or a withdrawal there may
get 409 `conflict`.

While the clock is within a minute before the last change that was saved, new changes go by that
change's time. So a load may be shown as `waiting` and yet refuse a change with 409
`already_started`. That lasts until the clock reaches its start again, which is a minute at most.

## What's proved, and what's only tested

`stet prove` checks the proofs, and `stet test --scripts` runs the tests. This is a summary, and
`stet prove --list-claims` lists every claim.

These are proved of the saved data, for every route, including any that's added later:
- A piece keeps its owner, label, size and promise. It stays in its load unless that very piece is
  withdrawn, or is moved to another.
- A member adds, moves and withdraws only their own pieces. Only the manager changes the setup,
  reports a delay or lifts a hold.
- Only a report makes a piece late, or makes a late one later. A lift makes no piece ready later.
- An annealer's loads never overlap. None starts before its planned time, or during the hold that it
  was given.
- A load runs for the hours of the piece that needs longest, or until its overrun if that's later.
  Its pieces fit the capacity that it was scheduled with.

These are proved too, as long as the clock isn't set back:
- A waiting load goes by the table in force, and has its annealer's capacity and hold.
- A load waits no longer than it must, and no change starts one in the past. Once it has started, a
  report can change its end, or remove it if it's empty, and nothing else can change it.

These are proved of the functions that do the work, and not of the routes around them:
- A booking is promised the end of its load plus the slack. It's taken if the table covers it,
  there's room, and the loads could run in the same order with no promise harmed. If a promise is in
  the way, the refusal names one that really would be harmed.
- No promise stops a withdrawal or an overrun.
- A load's entry on the board, and a booking's `breaks_promise` refusal, don't depend on whose the
  other pieces are, or on their labels.

The proofs hold from a new studio onward, and don't check data that's already on the disk. They take
the store's word for its tables and indexes. They don't rule out a panic, which fails its request
and saves nothing. The server also checks each write against the rules in src/state.stet, and undoes
one that breaks any.

These are only tested:
- Signing in, reading a request and writing its reply, such as whether a piece is shown as `done` or
  `late`, and that no route shows a member someone else's piece.
- That a good request gets past its route's limits and the checks on every write, that a harmless
  move or table is taken, and which refusal a report or a move gets.
- The late list and its pages.
- What's refused after the clock is set back, and requests that arrive at the same moment.
- That a booking, a report, a lift or a move is safe to retry, and survives a crash, a power loss or
  a full disk.

The tests also compare the server with a plain model of the spec, on generated actions.
slow/largest.stet, which you run by hand, tries it with 100,000 pieces booked.
