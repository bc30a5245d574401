# Shared Annealer Load Board

An HTTP service where a glass studio's members book pieces into shared annealers, without making
anyone else's promised pickup late.

- A **load** starts at its planned time, or when the load before it in the annealer ends if that's
  later. It runs the cycle of its thickest piece, and can be changed until it starts.
- A **promise** is the end of the load as it stands at the booking, plus the annealer's
  `slack_hours` (6 unless the manager says otherwise). That slack is what lets a thicker piece join.
- **Capacity** is shelf area, in square centimeters.

## Running it

    stet build
    export MANAGER_TOKEN=$(openssl rand -hex 24)
    MANAGER_TOKENS=manager:$MANAGER_TOKEN tmp/main &

`MANAGER_TOKENS` is a list of `name:token` pairs, separated by commas. The server listens on `HOST`
(127.0.0.1) and `PORT` (8080), and keeps its data in the folder `DATA` (data).

The manager sets up the studio, and Ann books a vase:

    call() { curl -s "127.0.0.1:8080$2" -H "Authorization: Bearer $1" "${@:3}"; }
    field() { python3 -c "import json, sys; print(json.load(sys.stdin)['$1'])"; }

    call $MANAGER_TOKEN /cooling-table -X PUT \
      --json '{"rows": [{"up_to_mm": 6, "hours": 4}, {"up_to_mm": 25, "hours": 16}]}'
    KILN=$(call $MANAGER_TOKEN /annealers --json '{"name": "Big Blue", "capacity_cm2": 5000}' | field id)
    LOAD=$(call $MANAGER_TOKEN /loads \
      --json '{"annealer": "'$KILN'", "planned_start": "2030-05-01T18:00:00Z"}' | field id)
    ANN=$(call $MANAGER_TOKEN /members --json '{"name": "Ann"}' | field token)

    call $ANN /loads/$LOAD/pieces --json '{"label": "vase", "thickness_mm": 5, "area_cm2": 200}'

The vase is promised for 04:00. A thick paperweight would keep the load going until 10:00, so it's
refused with 409, and the reply says which promise is in the way, though not whose:

    call $ANN /loads/$LOAD/pieces --json '{"label": "paperweight", "thickness_mm": 25, "area_cm2": 50}'

```json
{
  "error": "breaks_promise",
  "message": "A pickup that's promised for 2030-05-02T04:00:00.000Z wouldn't be ready until 2030-05-02T10:00:00.000Z.",
  "load": "…",
  "promised_pickup": "2030-05-02T04:00:00.000Z",
  "would_be_ready": "2030-05-02T10:00:00.000Z"
}
```

## Routes

| Route | Who | What it does |
|-|-|-|
| `GET /loads` | members | The board: each load that isn't done, with its times and free shelf |
| `POST /loads/:id/pieces` | members | Books `{label, thickness_mm, area_cm2}`, and gives its `promised_pickup` |
| `DELETE /loads/:id/pieces/:piece` | its owner | Withdraws a piece |
| `GET /pieces` | members | Your own pieces, latest load first |
| `GET /loads/:id/pieces` | members | Your pieces in a load. The manager sees them all |
| `GET /annealers`, `GET /cooling-table` | members | The studio's setup |
| `POST /annealers`, `PUT /annealers/:id` | manager | Adds or replaces `{name, capacity_cm2, slack_hours}` |
| `PUT /cooling-table` | manager | Replaces the table, for waiting loads too |
| `POST /loads` | manager | Schedules `{annealer, planned_start}` |
| `DELETE /loads/:id` | manager | Cancels an empty load |
| `POST /members`, `GET /members` | manager | Adds `{name}` and shows their token once, or lists members |
| `POST /members/:id/token`, `DELETE /members/:id/token` | manager | Replaces or revokes a token |
| `GET /healthz` | anyone | Says whether the server is ready |

The manager can also do all that a member or an owner can. If a list has a `next`, pass it as
`?from=` for the rest. Send an `Idempotency-Key` header to make a write safe to retry. An error is
`{error, message}`, and the board's own 409s are `breaks_promise`, `no_room`, `too_thick`,
`already_started`, `not_empty`, `time_taken`, `has_loads` and `too_many`.

## What's proved, and what isn't

**Proved of every load** (src/load.stet): it ends by the promise of each piece in it, it runs for
the hours of the piece that needs longest, it doesn't start before its planned time, and its pieces
fit the capacity that it was scheduled with.

**Proved of each change to an annealer's queue of loads** (src/queue.stet, src/cooling.stet):
- After a booking, a withdrawal or a new table, the loads run one after another, and no other piece
  is lost or has its promise changed.
- A piece gets the table's hours for its thickness, and a thicker one never gets fewer.
- A piece that's on the table and has room is taken if any timing of those loads, in the same order,
  would keep the promises. The limit of 200 pieces comes before that.
- Only a piece's owner or the manager can withdraw it, and no promise ever stops them.

Reading that queue from the store, saving it, and knowing who the caller is aren't proved.

**Checked on every write,** which is undone if it fails (`State.rules` in src/state.stet): an
annealer's loads don't overlap, a load that has started doesn't change, each load has the table's
cycle for its thickest piece, a promise doesn't change, a member touches only their own pieces, and
only the manager changes the setup.

**Only tested:** sign-in, who sees what, the replies, bookings at the same moment, and that a
booking survives a crash, a power loss or a full disk. The server is also compared with a plain
model of the spec on generated actions, and slow/largest.stet runs it with 100,000 pieces booked.
