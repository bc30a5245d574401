import server/scenarios { kill, start }
import ./studio { add_member, manager, supply_table, with_server }

with scenarios

test "members read the table that the manager supplied, even after a crash" {
  with_server(() => {
    ann = add_member("ann")
    expect ann.get("/cooling-table").body == `{"rows":[]}`
    expect supply_table([(6, 4)]).status() == 200

    kill()
    start([])
    expect ann.get("/cooling-table").body == `{"rows":[{"up_to_mm":6,"hours":4}]}`
    expect ann.put("/cooling-table", `{"rows":[{"up_to_mm":6,"hours":1}]}`).status() == 403
  })
}

test "a table that's empty, out of order or quicker for thicker glass is refused" {
  with_server(() => {
    expect supply_table([]).status() == 400
    expect supply_table([(12, 8), (6, 4)]).status() == 400
    expect supply_table([(6, 8), (12, 4)]).status() == 400
    expect supply_table([(6, 0)]).status() == 400
    expect manager().get("/cooling-table").int_at("rows.size") == 0
  })
}
