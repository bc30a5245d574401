// The routes for the studio's annealers.
import error
import json { Json }
import server/http { Created, Reply, Request, Response, SignedIn }
import server/verbs { Verbs }
import ./access { Manager }
import ./load { Area, Name }
import ./state { Annealer, SlackHours, database }

pub fn add_routes(edit router: http.Router<Text>) {
  router.read("GET /annealers", list)
  router.write("POST /annealers", create)
  router.write("PUT /annealers/:id", correct)
}

const max_annealers = 100
const default_slack_hours = 6

pub data AnnealerView {
  id: Text,
  name: Text,
  capacity_cm2: Int,
  slack_hours: Int,
  held_until: Moment?,
}

pub AnnealerView is Json { writes_null = true }
data AnnealerList is Json { annealers: List<AnnealerView> }

pub fn view(id: Str, annealer: Annealer, now: Moment) -> AnnealerView {
  Annealer { name, capacity_cm2, slack_hours, held_until } = annealer
  AnnealerView {
    id,
    name,
    capacity_cm2,
    slack_hours,
    held_until: if annealer.is_held(now) { held_until } else { none },
  }
}

fn list(_: SignedIn<Text>, request: Request) -> AnnealerList {
  now = Clock.now()
  database.read(request, state => {
    AnnealerList {
      annealers: state.annealers.all().to_list().map(((id, row)) => view(id, row, now)),
    }
  })
}

data NewAnnealer { name: Name, capacity_cm2: Area, slack_hours: SlackHours? }
NewAnnealer is Json { null_is_none = false }

fn create(manager: Manager, request: Request, new: NewAnnealer) -> Response {
  database.write(request, manager, (state, tx) => {
    if state.annealers.size() >= max_annealers {
      fail error.conflict("a studio has at most {max_annealers} annealers", code: "too_many")
    }

    NewAnnealer { name, capacity_cm2, slack_hours } = new
    annealer = Annealer { name, capacity_cm2, slack_hours: slack_hours else default_slack_hours }
    id = tx.new_id()
    state.annealers.insert(id, annealer)
    Created(view(id, annealer, tx.now)).respond()
  })
}

// A load keeps the capacity that it was scheduled with, so that can't change while one is waiting.
fn correct(manager: Manager, request: Request, id: Str, new: NewAnnealer) -> Response {
  database.write(request, manager, (state, tx) => {
    was = error.found(state.annealers.get(id))
    is_resized = was.capacity_cm2 != new.capacity_cm2
    if is_resized and state.next_load(id, tx.now) is not none {
      fail error.conflict("the capacity can't change while loads are waiting", code: "has_loads")
    }

    NewAnnealer { name, capacity_cm2, slack_hours } = new
    annealer = Annealer { ..was, name, capacity_cm2, slack_hours: slack_hours else was.slack_hours }
    state.annealers.put(id, annealer)
    http.json_of(200, view(id, annealer, tx.now))
  })
}
