// The routes for the studio's annealers.
import error
import json { Json }
import server/http { Created, Reply, Request, Response, SignedIn }
import server/verbs { Verbs }
import ./access { Manager }
import ./load { Area, Name }
import ./state { Annealer, SlackHours, database }

pub fn add_routes(edit router: http.Router<Text>) {
  router.read("GET /annealers", list)
  router.write("POST /annealers", create)
  router.write("PUT /annealers/:id", correct)
}

const max_annealers = 100

data AnnealerView is Json { id: Text, name: Text, capacity_cm2: Int, slack_hours: Int }
data AnnealerList is Json { annealers: List<AnnealerView> }

fn view(id: Str, annealer: Annealer) -> AnnealerView {
  Annealer { name, capacity_cm2, slack_hours } = annealer
  AnnealerView { id, name, capacity_cm2, slack_hours }
}

fn list(_: SignedIn<Text>, request: Request) -> AnnealerList {
  database.read(request, state => {
    AnnealerList { annealers: state.annealers.all().to_list().map(((id, row)) => view(id, row)) }
  })
}

data NewAnnealer is Json { name: Name, capacity_cm2: Area, slack_hours: SlackHours = 6 }

fn NewAnnealer.row(self) -> Annealer {
  Annealer { name: @name, capacity_cm2: @capacity_cm2, slack_hours: @slack_hours }
}

fn create(manager: Manager, request: Request, new: NewAnnealer) -> Response {
  database.write(request, manager, (state, tx) => {
    if state.annealers.size() >= max_annealers {
      fail error.conflict("a studio has at most {max_annealers} annealers", code: "too_many")
    }

    id = tx.new_id()
    state.annealers.insert(id, new.row())
    Created(view(id, new.row())).respond()
  })
}

// A load keeps the capacity that it was scheduled with, so that can't change while one is waiting.
fn correct(manager: Manager, request: Request, id: Str, new: NewAnnealer) -> Response {
  database.write(request, manager, (state, tx) => {
    is_resized = error.found(state.annealers.get(id)).capacity_cm2 != new.capacity_cm2
    if is_resized and state.next_load(id, tx.now) is not none {
      fail error.conflict("the capacity can't change while loads are waiting", code: "has_loads")
    }

    state.annealers.put(id, new.row())
    http.json_of(200, view(id, new.row()))
  })
}
