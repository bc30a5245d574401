import server/scenarios { move_clock }
import ./studio {
  add_annealer, add_load, add_member, add_piece, at, manager, schedule, with_server, with_table,
}

with scenarios

test "the board lists every annealer's loads in the order that they start" {
  with_server(() => {
    (blue, red) = (add_annealer(), add_annealer())
    ids = [add_load(blue, 30), add_load(red, 20), add_load(blue, 10)]
    board = add_member("ann").get("/loads")
    for i in 0..3 { expect board.text_at("loads.{i}.id") == ids[2 - i] }
    expect board.text_at("loads.0.starts") == "{at(10)}"
    expect board.text_at("loads.0.status") == "waiting"
    expect board.int_at("loads.0.free_cm2") == 1_000
  })
}

test "a load that's held up shows its annealer, its planned start and its real one" {
  with_table(() => {
    kiln = add_annealer()
    expect add_piece(manager(), add_load(kiln, 10), 12).status() == 201
    held_up = schedule(kiln, 11)
    expect held_up.text_at("annealer") == kiln
    expect held_up.text_at("planned_start") == "{at(11)}"
      and held_up.text_at("starts") == "{at(18)}"
    expect manager().get("/loads").json_at("loads.1") == held_up.body
  })
}

test "a load needs a real annealer, and a time of its own in the next ten years" {
  with_server(() => {
    (blue, red) = (add_annealer(), add_annealer())
    expect schedule("nowhere", 10).status() == 400
    expect schedule(blue, -1).status() == 400
    expect schedule(blue, 3_651 * 24).status() == 400
    expect schedule(blue, 10).status() == 201
    expect schedule(blue, 10).text_at("error") == "time_taken"
    expect schedule(red, 10).status() == 201
  })
}

test "the manager can cancel a load until it starts" {
  with_server(() => {
    kiln = add_annealer()
    (first, second) = (add_load(kiln, 10), add_load(kiln, 20))
    expect add_member("ann").delete("/loads/{second}").status() == 403
    expect manager().delete("/loads/{second}").status() == 204
    expect manager().delete("/loads/{second}").status() == 404

    move_clock(11h)
    expect manager().delete("/loads/{first}").text_at("error") == "already_started"
    expect manager().get("/loads").int_at("loads.size") == 0
  })
}

test "the board holds 500 loads, and one that's over makes room" {
  with_server(() => {
    kiln = add_annealer()
    for hour in 1..=500 { _ = add_load(kiln, hour) }
    expect schedule(kiln, 501).text_at("error") == "too_many"
    move_clock(1h)
    expect schedule(kiln, 501).status() == 201
  })
}

test "the board shows a load's totals, and not whose pieces are in it" {
  with_table(() => {
    vase = add_piece(add_member("ann"), add_load(add_annealer(), 10), 6)
    board = add_member("bo").get("/loads")
    expect board.int_at("loads.0.piece_count") == 1 and board.int_at("loads.0.free_cm2") == 900
    for field in ["id", "owner", "label"] { expect not board.contains(vase.text_at(field)) }
  })
}
