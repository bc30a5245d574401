// Scenes in which the manager reports that a load is running over.
import server/scenarios { kill, move_clock, start }
import ./replies { expect_run, shown }
import ./sample { with_sample }
import ./studio {
  add_load, add_piece, at, edit_annealer, hold, manager, move_piece, overrun, path_of, send_overrun,
  supply_table,
}

with scenarios

test "an overrun delays the loads behind, and a correction puts them back" {
  with_sample(it => {
    move_clock(3h)
    before = manager().get("/loads").body
    expect overrun(it.b, 19).text_at("error") == "not_started"
    expect send_overrun(manager(), it.a, at(12) - 1m).text_at("error") == "too_short"

    reported = overrun(it.a, 19)
    expect reported.status() == 200 and reported.text_at("status") == "cooling"
    expect reported.int_at("cycle_hours") == 4 and reported.int_at("late_count") == 1
    kill()
    start([])
    expect_run(it.a, 8, 19)
    expect_run(it.b, 19, 23)
    expect shown(it.b)?.late_count == 1

    expect overrun(it.a, 12).status() == 200
    expect manager().get("/loads").body == before
  })
}

test "an overrun needs the manager, a load and a time in the next ten years" {
  with_sample(it => {
    move_clock(3h)
    for hour in [9, 10 + 3_650 * 24] { expect overrun(it.a, hour).status() == 400 }
    expect send_overrun(it.ann, it.a, at(15)).status() == 403
    expect overrun("nowhere", 15).status() == 404
  })
}

test "a time in the past gets 400, even for a load that's unknown or waiting" {
  with_sample(it => {
    for load in ["nowhere", it.a[..]] { expect overrun(load, 5).status() == 400 }
  })
}

test "a load that was called done can overrun, unless a later one has started with pieces" {
  with_sample(it => {
    move_clock(390m)
    expect overrun(it.a, 14).text_at("error") == "too_late"
    move_clock(270m)
    expect shown(it.b) is none
    expect overrun(it.a, 23).text_at("error") == "too_late"

    expect overrun(it.b, 23).status() == 200
    expect shown(it.b)?.status == "cooling"
    mine = it.bo.get("/pieces")
    expect mine.text_at("pieces.0.status") == "cooling" and mine.json_at("pieces.0.late") == "true"
    expect mine.text_at("pieces.0.expected_ready") == "{at(23)}"
  })
}

test "an empty load that lapsed doesn't stop an overrun, and stays off the board" {
  with_sample(it => {
    expect it.bo.delete(path_of(it.bowl)).status() == 204
    d = add_load(it.k, 13)
    expect add_piece(it.bo, d, 6).text_at("promised_pickup") == "{at(23)}"
    move_clock(6h + 5m)
    expect overrun(it.a, 14).status() == 200
    for _ in 0..2 {
      mine = it.ann.get("/pieces")
      expect mine.text_at("pieces.0.status") == "cooling"
      expect mine.text_at("pieces.0.expected_ready") == "{at(14)}"
      expect_run(d, 14, 18)
      expect shown(it.b) is none and add_piece(it.bo, it.b, 6).status() == 404
      kill()
      start([])
    }

    expect send_overrun(manager(), it.a, at(12) + 30m).status() == 200
    expect_run(d, 13, 17)
    expect shown(it.b) is none
  })
}

test "a lapsed load is known until an overrun removes it, and then it's unknown" {
  with_sample(it => {
    expect it.bo.delete(path_of(it.bowl)).status() == 204
    cup = add_piece(it.bo, it.c, 6)
    move_clock(6h + 5m)
    expect manager().get("/loads/{it.b}/pieces").status() == 200
    for refused in [manager().delete("/loads/{it.b}"), move_piece(it.bo, path_of(cup), it.b)] {
      expect refused.status() == 409 and refused.text_at("error") == "already_started"
    }

    expect overrun(it.a, 14).status() == 200
    expect manager().get("/loads/{it.b}/pieces").status() == 404
    expect manager().delete("/loads/{it.b}").status() == 404
    expect overrun(it.b, 15).status() == 404
    expect move_piece(it.bo, path_of(cup), it.b).status() == 400
  })
}

test "glass that has started stops an overrun, even behind an empty load" {
  with_sample(it => {
    expect it.bo.delete(path_of(it.bowl)).status() == 204
    d = add_load(it.k, 13)
    expect add_piece(it.bo, d, 6).status() == 201
    move_clock(7h + 5m)
    expect overrun(it.a, 14).text_at("error") == "too_late"
    expect_run(d, 13, 17)
  })
}

test "a load that lapsed can't overrun, but the one before it can" {
  with_sample(it => {
    expect it.bo.delete(path_of(it.bowl)).status() == 204
    (e, f) = (add_load(it.k, 13), add_load(it.k, 16))
    move_clock(7h + 30m)
    for load in [it.b, e] { expect overrun(load, 17).text_at("error") == "too_late" }

    expect overrun(it.a, 17).status() == 200
    expect manager().get("/loads").int_at("loads.size") == 2
    expect_run(it.a, 8, 17)
    expect_run(f, 17, 17)
    expect shown(it.a)?.status == "cooling" and shown(f)?.status == "waiting"
  })
}

test "a load waits for both a hold and an overrun, whichever is corrected" {
  with_sample(it => {
    move_clock(3h)
    expect hold(it.k, 15).status() == 200 and overrun(it.a, 19).status() == 200
    expect hold(it.k, 14).status() == 200
    expect_run(it.b, 19, 23)
    expect overrun(it.a, 13).status() == 200
    expect_run(it.b, 14, 18)
  })
}

test "neither a full board nor a new table or capacity refuses an overrun" {
  with_sample(it => {
    move_clock(11h)
    expect supply_table([(3, 40)]).status() == 200
    expect edit_annealer(it.k, "Kay", 1).status() == 200
    for hour in 100..600 { _ = add_load(it.j, hour) }
    expect overrun(it.b, 23).int_at("cycle_hours") == 4
    expect overrun(it.b, 18).status() == 200
    expect manager().get("/loads").int_at("loads.size") == 501
  })
}
