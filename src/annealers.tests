import server/scenarios { anonymous, kill, start }
import ./studio { add_annealer, manager, with_server }

with scenarios

test "an annealer has six hours of slack unless the manager says otherwise, and survives a crash" {
  with_server(() => {
    added = manager().post("/annealers", `{"name":"Big Blue","capacity_cm2":5000}`)
    expect added.status() == 201 and added.int_at("slack_hours") == 6

    kill()
    start([])
    expect manager().get("/annealers").json_at("annealers.0") == added.body
  })
}

test "a stranger, an annealer with no shelf and a 101st annealer are refused" {
  with_server(() => {
    expect anonymous().get("/annealers").status() == 401
    expect manager().post("/annealers", `{"name":"Big Blue","capacity_cm2":0}`).status() == 400
    for _ in 0..100 { _ = add_annealer() }
    expect manager().post("/annealers", `{"name":"a","capacity_cm2":1}`).text_at("error")
      == "too_many"
  })
}
