// The routes for the cooling table.
import error
import json { Json }
import server/http { Request, Response, SignedIn }
import server/verbs { Verbs }
import ./access { Manager }
import ./cooling { CoolingTable, Row }
import ./load { Late }
import ./queue { TooThick }
import ./refusals
import ./state { database }

pub fn add_routes(edit router: http.Router<Text>) {
  router.read("GET /cooling-table", show)
  router.write("PUT /cooling-table", supply)
}

data Rows is Json { rows: List<Row> }

fn show(_: SignedIn<Text>) -> Rows { Rows { rows: database.state().cooling.rows } }

fn supply(manager: Manager, request: Request, sent: Rows) -> Response {
  error.check(not sent.rows.is_empty(), "the table needs at least one row")
  cooling = CoolingTable.of(sent.rows)
    else fail error.bad_request("each row must be thicker than the last, and take at least as long")

  database.write(request, manager, (state, tx) => {
    state.apply_table(cooling, tx.now) catch e {
      match e {
        Late(late) => return refusals.breaks_promise(state, late)
        TooThick(_) =>
          fail error.conflict("the table doesn't cover a piece that's booked", code: "too_thick")
      }
    }

    http.json_of(200, sent)
  })
}
