import server/scenarios { kill, move_clock, start }
import ./studio {
  add_annealer, add_load, add_member, add_piece, at, manager, supply_table, with_server, with_table,
}

with scenarios

test "members read the table that the manager supplied, even after a crash" {
  with_server(() => {
    ann = add_member("ann")
    expect ann.get("/cooling-table").body == `{"rows":[]}`
    expect supply_table([(6, 4)]).status() == 200

    kill()
    start([])
    expect ann.get("/cooling-table").body == `{"rows":[{"up_to_mm":6,"hours":4}]}`
    expect ann.put("/cooling-table", `{"rows":[{"up_to_mm":6,"hours":1}]}`).status() == 403
  })
}

test "a table that's empty, out of order or quicker for thicker glass is refused" {
  with_server(() => {
    expect supply_table([]).status() == 400
    expect supply_table([(12, 8), (6, 4)]).status() == 400
    expect supply_table([(6, 8), (12, 4)]).status() == 400
    expect supply_table([(6, 0)]).status() == 400
    expect manager().get("/cooling-table").int_at("rows.size") == 0
  })
}

test "a new table changes the loads that are waiting, and not one that has started" {
  with_table(() => {
    kiln = add_annealer()
    for hour in [10, 11, 12] {
      expect add_piece(manager(), add_load(kiln, hour), 6).status() == 201
    }

    move_clock(11h)
    expect supply_table([(6, 7)]).status() == 200

    board = manager().get("/loads")
    for i, end in [14, 21, 28] { expect board.text_at("loads.{i}.ends") == "{at(end)}" }
  })
}

test "a table that would break a promise or leave out a booked piece changes nothing" {
  with_table(() => {
    roomy = add_load(add_annealer(slack_hours: 50), 10)
    tight = add_load(add_annealer(slack_hours: 0), 10)
    for load in [roomy, tight] { expect add_piece(manager(), load, 12).status() == 201 }
    (board, rows) = (manager().get("/loads").body, manager().get("/cooling-table").body)

    slower = supply_table([(12, 9)])
    expect slower.text_at("error") == "breaks_promise" and slower.text_at("load") == tight
    expect slower.text_at("promised_pickup") == "{at(18)}"
    expect slower.text_at("would_be_ready") == "{at(19)}"
    expect supply_table([(11, 1)]).text_at("error") == "too_thick"
    expect manager().get("/loads").body == board and manager().get("/cooling-table").body == rows
  })
}

test "a load may take longer under a new table if the one before it is quicker" {
  with_table(() => {
    kiln = add_annealer(slack_hours: 0)
    expect add_piece(manager(), add_load(kiln, 10), 50).status() == 201
    expect add_piece(manager(), add_load(kiln, 11), 6).text_at("promised_pickup") == "{at(54)}"
    expect supply_table([(6, 14), (50, 30)]).status() == 200
    expect manager().get("/loads").text_at("loads.1.ends") == "{at(54)}"
  })
}
