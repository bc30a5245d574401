// The routes by which the manager reports delays.
import error
import json { Json }
import server/http { Request, Response }
import server/verbs { Verbs }
import ./access { Manager }
import ./annealers
import ./board
import ./state { database }

pub fn add_routes(edit router: http.Router<Text>) { router.write("PUT /annealers/:id/hold", hold) }

// `until` is checked inside the change, so that a retry gets the first reply even once it has
// passed.
data Report is Json { until: Moment }

fn hold(manager: Manager, request: Request, id: Str, report: Report) -> Response {
  database.write(request, manager, (state, tx) => {
    board.check_upcoming("until", report.until, tx.now)
    _ = error.found(state.annealers.get(id))
    http.json_of(200, annealers.view(id, state.hold(id, report.until, tx.now), tx.now))
  })
}
