// The routes by which the manager schedules loads and everyone reads the board.
import error
import json { Json }
import server/http { Created, Reply, Request, Response, SignedIn }
import server/verbs { Verbs }
import ./access { Manager }
import ./load { Load, Status }
import ./state { database }
import ./upcoming

pub fn add_routes(edit router: http.Router<Text>) {
  router.read("GET /loads", list)
  router.write("POST /loads", create)
  router.write("DELETE /loads/:id", cancel)
}

pub data LoadView is Json {
  id: Text,
  annealer: Text,
  status: Status,
  planned_start: Moment,
  starts: Moment,
  ends: Moment,
  cycle_hours: Int,
  piece_count: Int,
  late_count: Int,
  free_cm2: Int,
}

pub fn view(id: Str, load: Load, now: Moment) -> LoadView {
  LoadView {
    id,
    annealer: load.batch.annealer,
    status: load.status(now),
    planned_start: load.batch.planned,
    starts: load.starts,
    ends: load.ends,
    cycle_hours: load.batch.hours(),
    piece_count: load.batch.pieces.size,
    late_count: load.late_count(),
    free_cm2: load.batch.free_cm2(),
  }
}

data LoadList is Json { loads: List<LoadView> }

fn list(_: SignedIn<Text>, request: Request) -> LoadList {
  now = Clock.now()
  database.read(request, state => {
    var loads = List<LoadView>()
    for row in state.loads.all_by(it => it.ends).after(now) {
      loads.push(view(row.key(), row.value(), now))
    }

    loads.sort_by(load => (load.starts, load.planned_start))
    LoadList { loads }
  })
}

data NewLoad is Json { annealer: Text, planned_start: Moment }

fn create(manager: Manager, request: Request, new: NewLoad) -> Response {
  database.write(request, manager, (state, tx) => {
    _ = error.check_field("annealer", state.annealers.get(new.annealer), "isn't known")
    upcoming.check("planned_start", new.planned_start, tx.now)

    id = tx.new_id()
    load = state.add_load(id, new.annealer, new.planned_start, tx.now)
    Created(view(id, load, tx.now)).respond()
  })
}

// Only an empty load can be canceled, so this drops no promise and retimes no other load.
fn cancel(manager: Manager, request: Request, id: Str) -> Response {
  database.write(request, manager, (state, tx) => {
    if not state.waiting_load(id, tx.now).batch.pieces.is_empty() {
      fail error.conflict("withdraw the load's pieces first", code: "not_empty")
    }

    state.loads.remove(id)
    http.empty(204)
  })
}
