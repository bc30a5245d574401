// The route by which the manager reports that a load is running over.
import error
import server/http { Request, Response }
import server/verbs { Verbs }
import ./access { Manager }
import ./board
import ./state { database }
import ./upcoming { Report }

pub fn add_routes(edit router: http.Router<Text>) {
  router.write("PUT /loads/:id/overrun", overrun)
}

fn overrun(manager: Manager, request: Request, id: Str, report: Report) -> Response {
  database.write(request, manager, (state, tx) => {
    upcoming.check("until", report.until, tx.now)
    if not state.loads.has(id) { fail error.not_found() }
    load = state.overrun(id, report.until, tx.now) catch e {
      match e {
        :not_started => fail error.conflict("the load hasn't started", code: "not_started")
        :too_late =>
          fail error.conflict("the annealer has moved on from this load", code: "too_late")
        :too_short => fail error.conflict("the load needs its full cycle", code: "too_short")
      }
    }

    http.json_of(200, board.view(id, load, tx.now))
  })
}
