// What a caller is told when a load can't take a piece, or a change would make a pickup late.
import error
import json { Json }
import server/http
import ./load { Late }
import ./queue { NoRoom, TooThick }
import ./state { State }

// Runs a booking or a move, and returns its reply, or else says why the load can't take the piece.
pub fn unless_turned_away(
  edit state: State,
  add_piece: fn(edit State) -> http.Response fails Late | NoRoom | TooThick | error.Error,
) -> http.Response {
  add_piece(edit state) catch e {
    match e {
      Late(late) => breaks_promise(state, late)
      NoRoom(room) =>
        fail error.conflict("the load has {room.free_cm2} cm2 of shelf left", code: "no_room")
      TooThick(_) =>
        fail error.conflict("the cooling table doesn't cover that thickness", code: "too_thick")
      error.Error(refusal) => fail refusal
    }
  }
}

// It says which promise is in the way, but not whose it is.
data BrokenPromise is Json {
  error: Text = "breaks_promise",
  message: Text,
  load: Text,
  promised_pickup: Moment,
  would_be_ready: Moment,
}

pub fn breaks_promise(state: State, late: Late) -> http.Response {
  http.json(409, json.encode(explain(state, late)))
}

fn explain(state: State, late: Late) -> BrokenPromise {
  claim (result.promised_pickup, result.would_be_ready) == (late.promised, late.ready)
  claim state.loads.row(result.load) is some(named)
    and (named.batch.annealer, named.batch.planned) == (late.annealer, late.planned)

  (load, _) = state.loads.find(it => it.place, (late.annealer, late.planned))
    else panic("the late load came from the store")
  message = "A pickup that's promised for {late.promised} wouldn't be ready until {late.ready}."
  BrokenPromise { message, load, promised_pickup: late.promised, would_be_ready: late.ready }
}
