// The routes for the studio's annealers.
import error
import json { Json }
import server/http { Created, Reply, Request, Response, SignedIn }
import server/verbs { Verbs }
import ./access { Manager }
import ./load { Area, Name }
import ./state { Annealer, SlackHours, database }

pub fn add_routes(edit router: http.Router<Text>) {
  router.read("GET /annealers", list)
  router.write("POST /annealers", create)
}

const max_annealers = 100

data AnnealerView is Json { id: Text, name: Text, capacity_cm2: Int, slack_hours: Int }
data AnnealerList is Json { annealers: List<AnnealerView> }

fn view(id: Str, annealer: Annealer) -> AnnealerView {
  Annealer { name, capacity_cm2, slack_hours } = annealer
  AnnealerView { id, name, capacity_cm2, slack_hours }
}

fn list(_: SignedIn<Text>, request: Request) -> AnnealerList {
  database.read(request, state => {
    AnnealerList { annealers: state.annealers.all().to_list().map(((id, row)) => view(id, row)) }
  })
}

data NewAnnealer is Json { name: Name, capacity_cm2: Area, slack_hours: SlackHours = 6 }

fn create(manager: Manager, request: Request, new: NewAnnealer) -> Response {
  database.write(request, manager, (state, tx) => {
    if state.annealers.size() >= max_annealers {
      fail error.conflict("a studio has at most {max_annealers} annealers", code: "too_many")
    }

    id = tx.new_id()
    NewAnnealer { name, capacity_cm2, slack_hours } = new
    annealer = Annealer { name, capacity_cm2, slack_hours }
    state.annealers.insert(id, annealer)
    Created(view(id, annealer)).respond()
  })
}
