// The routes by which the manager reports delays, and lifts holds.
import error
import json { Json }
import server/http { Request, Response }
import server/verbs { Verbs }
import ./access { Manager }
import ./annealers
import ./board
import ./state { database }

pub fn add_routes(edit router: http.Router<Text>) {
  router.write("PUT /annealers/:id/hold", hold)
  router.write("DELETE /annealers/:id/hold", lift_hold)
  router.write("PUT /loads/:id/overrun", overrun)
}

// `until` is checked inside the change, so that a retry gets the first reply even once it has
// passed.
data Report is Json { until: Moment }

fn hold(manager: Manager, request: Request, id: Str, report: Report) -> Response {
  database.write(request, manager, (state, tx) => {
    board.check_upcoming("until", report.until, tx.now)
    _ = error.found(state.annealers.get(id))
    http.json_of(200, annealers.view(id, state.hold(id, report.until, tx.now), tx.now))
  })
}

fn lift_hold(manager: Manager, request: Request, id: Str) -> Response {
  database.write(request, manager, (state, tx) => {
    _ = error.found(state.annealers.get(id))
    http.json_of(200, annealers.view(id, state.lift_hold(id, tx.now), tx.now))
  })
}

fn overrun(manager: Manager, request: Request, id: Str, report: Report) -> Response {
  database.write(request, manager, (state, tx) => {
    board.check_upcoming("until", report.until, tx.now)
    if not state.loads.has(id) { fail error.not_found() }
    load = state.overrun(id, report.until, tx.now) catch e {
      match e {
        :not_started => fail error.conflict("the load hasn't started", code: "not_started")
        :too_late =>
          fail error.conflict("the annealer has moved on from this load", code: "too_late")
        :too_short => fail error.conflict("the load needs its full cycle", code: "too_short")
      }
    }

    http.json_of(200, board.view(id, load, tx.now))
  })
}
