import server/scenarios { anonymous, kill, start }
import ./sample { with_sample }
import ./studio {
  add_annealer, add_load, add_piece, at, edit_annealer, hold, manager, with_server, with_table,
}

with scenarios

test "an annealer has six hours of slack unless the manager says otherwise, and survives a crash" {
  with_server(() => {
    added = manager().post("/annealers", `{"name":"Big Blue","capacity_cm2":5000}`)
    expect added.status() == 201 and added.int_at("slack_hours") == 6

    kill()
    start([])
    expect manager().get("/annealers").json_at("annealers.0") == added.body
  })
}

test "a stranger, an annealer with no shelf and a 101st annealer are refused" {
  with_server(() => {
    expect anonymous().get("/annealers").status() == 401
    expect manager().post("/annealers", `{"name":"Big Blue","capacity_cm2":0}`).status() == 400
    for _ in 0..100 { _ = add_annealer() }
    expect manager().post("/annealers", `{"name":"a","capacity_cm2":1}`).text_at("error")
      == "too_many"
  })
}

test "new slack applies to later bookings, and leaves earlier promises alone" {
  with_table(() => {
    kiln = add_annealer()
    load = add_load(kiln, 10)
    expect add_piece(manager(), load, 6).status() == 201
    expect edit_annealer(kiln, "Blue", 1_000, slack_hours: 1).text_at("name") == "Blue"
    expect add_piece(manager(), load, 6).text_at("promised_pickup") == "{at(15)}"
    expect manager().get("/pieces").text_at("pieces.0.promised_pickup") == "{at(20)}"
  })
}

test "an annealer has at most 720 hours of slack" {
  with_sample(it => {
    expect edit_annealer(it.k, "K", 1_000, slack_hours: 720).status() == 200
    expect edit_annealer(it.k, "K", 1_000, slack_hours: 721).status() == 400
  })
}

test "renaming an annealer keeps its slack" {
  with_sample(it => {
    expect edit_annealer(it.k, "K", 1_000, slack_hours: 48).status() == 200
    renamed = edit_annealer(it.k, "Kay", 1_000)
    expect renamed.status() == 200 and renamed.int_at("slack_hours") == 48
    expect add_piece(it.bo, it.a, 6).text_at("promised_pickup") == "{at(60)}"

    tight = edit_annealer(it.k, "Kay", 1_000, slack_hours: 0)
    expect tight.int_at("slack_hours") == 0
    with_null = `{"name":"Kay","capacity_cm2":1000,"slack_hours":null}`
    expect manager().put("/annealers/{it.k}", with_null).status() == 400
    expect manager().post("/annealers", with_null).status() == 400
  })
}

type Edit = name(Name) | capacity_cm2(Area) | slack_hours(SlackHours)
type Edits = List<Edit> where it.size <= 4

// It compares every field that's shown, so it covers any that's added later.
test "an edit changes what it sends, and nothing else" (slack_hours: SlackHours, edits: Edits) {
  with_server(() => {
    kiln = add_annealer(slack_hours)
    var expected = json.decode<AnnealerView>(hold(kiln, 10).body)
    for wanted in edits {
      match wanted {
        :name(name) => expected.name = name
        :capacity_cm2(area) => expected.capacity_cm2 = area
        :slack_hours(hours) => expected.slack_hours = hours
      }

      sent_slack: Int? = if wanted is :slack_hours(hours) { hours } else { none }
      edited = edit_annealer(kiln, expected.name, expected.capacity_cm2, sent_slack)
      expect edited.body == json.encode(expected)
      expect manager().get("/annealers").json_at("annealers.0") == json.encode(expected)
    }
  })
}

test "an annealer's capacity can change only while none of its loads is waiting" {
  with_server(() => {
    (busy, idle) = (add_annealer(), add_annealer())
    _ = add_load(busy, 10)
    expect edit_annealer(busy, "Blue", 500).text_at("error") == "has_loads"
    expect edit_annealer("nowhere", "Blue", 500).status() == 404
    expect edit_annealer(idle, "Blue", 500).status() == 200
    expect studio.schedule(idle, 10).int_at("free_cm2") == 500
  })
}
