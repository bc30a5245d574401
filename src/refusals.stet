// What a caller is told when a change would make someone's pickup late.
import json { Json }
import server/http
import ./load { Late }
import ./state { State }

// It says which promise is in the way, but not whose it is.
data BrokenPromise is Json {
  error: Text = "breaks_promise",
  message: Text,
  load: Text,
  promised_pickup: Moment,
  would_be_ready: Moment,
}

pub fn breaks_promise(state: State, late: Late) -> http.Response {
  http.json(409, json.encode(explain(state, late)))
}

fn explain(state: State, late: Late) -> BrokenPromise {
  claim (result.promised_pickup, result.would_be_ready) == (late.promised, late.ready)
  claim state.loads.row(result.load) is some(named)
    and (named.batch.annealer, named.batch.planned) == (late.annealer, late.planned)

  (load, _) = state.loads.find(it => it.place, (late.annealer, late.planned))
    else panic("the late load came from the store")
  message = "A pickup that's promised for {late.promised} wouldn't be ready until {late.ready}."
  BrokenPromise { message, load, promised_pickup: late.promised, would_be_ready: late.ready }
}
