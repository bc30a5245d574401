// The routes by which the manager holds an annealer, and lifts the hold.
import error
import server/http { Request, Response }
import server/verbs { Verbs }
import ./access { Manager }
import ./annealers
import ./state { database }
import ./upcoming { Report }

pub fn add_routes(edit router: http.Router<Text>) {
  router.write("PUT /annealers/:id/hold", hold)
  router.write("DELETE /annealers/:id/hold", lift_hold)
}

fn hold(manager: Manager, request: Request, id: Str, report: Report) -> Response {
  database.write(request, manager, (state, tx) => {
    upcoming.check("until", report.until, tx.now)
    _ = error.found(state.annealers.get(id))
    http.json_of(200, annealers.view(id, state.hold(id, report.until, tx.now), tx.now))
  })
}

fn lift_hold(manager: Manager, request: Request, id: Str) -> Response {
  database.write(request, manager, (state, tx) => {
    _ = error.found(state.annealers.get(id))
    http.json_of(200, annealers.view(id, state.lift_hold(id, tx.now), tx.now))
  })
}
