import tasks
import server/scenarios { kill, move_clock, start }
import ./sample { expect_broken, expect_run, shown, with_sample }
import ./studio { add_piece, at, manager, path_of, schedule, supply_table, until }

with scenarios

test "a hold delays the waiting loads, outlasts an edit and a crash, and can be brought forward" {
  with_sample(it => {
    held = studio.hold(it.k, 15)
    expect held.status() == 200 and held.text_at("held_until") == "{at(15)}"
    for _ in 0..2 {
      expect_run(it.a, 15, 19)
      expect_run(it.b, 19, 23)
      expect_run(it.c, 13, 13)
      expect shown(it.a, "late_count") == "1" and shown(it.b, "late_count") == "1"
      expect it.ann.get("/pieces").json_at("pieces.0.late") == "true"

      renamed = manager().put("/annealers/{it.k}", `{"name":"Kay","capacity_cm2":1000}`)
      expect renamed.text_at("held_until") == "{at(15)}"
      kill()
      start([])
    }

    expect studio.hold(it.k, 14).status() == 200
    expect_run(it.a, 14, 18)
    expect_run(it.b, 18, 22)
    expect shown(it.a, "late_count") == "0" and shown(it.b, "late_count") == "0"
    expect studio.hold(it.k, 7).status() == 200
    expect_run(it.a, 8, 12)
  })
}

test "a hold needs the manager, an annealer and a time in the next ten years" {
  with_sample(it => {
    for hour in [5, 6, 7 + 3_650 * 24] { expect studio.hold(it.k, hour).status() == 400 }
    expect it.ann.put("/annealers/{it.k}/hold", until(15)).status() == 403
    expect studio.hold("nowhere", 15).status() == 404
    expect it.ann.get("/annealers").json_at("annealers.0.held_until") == "null"
    expect studio.hold(it.k, 6 + 3_650 * 24).status() == 200
  })
}

test "a hold leaves a started load alone, and isn't shown once it's over" {
  with_sample(it => {
    move_clock(3h)
    expect studio.hold(it.k, 15).status() == 200
    expect_run(it.a, 8, 12)
    expect_run(it.b, 15, 19)
    expect studio.hold(it.k, 10).status() == 200
    expect_run(it.b, 12, 16)

    expect it.ann.get("/annealers").text_at("annealers.0.held_until") == "{at(10)}"
    move_clock(1h)
    expect it.ann.get("/annealers").json_at("annealers.0.held_until") == "null"
  })
}

test "while pieces are late, a booking or a table is refused only if it makes one later" {
  with_sample(it => {
    expect studio.hold(it.k, 15).status() == 200
    move_clock(3h)
    expect shown(it.a, "status") == "waiting"
    cup = add_piece(it.bo, it.a, 6)
    expect cup.status() == 201 and cup.text_at("promised_pickup") == "{at(25)}"
    expect cup.json_at("late") == "false"
    expect_broken(add_piece(it.bo, it.a, 12), it.a, 18, 23)
    expect_broken(supply_table([(6, 5), (12, 8)]), it.a, 18, 20)

    expect supply_table([(6, 3), (12, 8)]).status() == 200
    expect_run(it.a, 15, 18)
    expect_run(it.b, 18, 21)
    expect shown(it.a, "late_count") == "0" and shown(it.b, "late_count") == "0"
  })
}

test "a new load waits for the hold, and time that a withdrawal wins back can't be taken again" {
  with_sample(it => {
    expect studio.hold(it.k, 15).status() == 200
    d = schedule(it.k, 7)
    expect d.status() == 201 and d.text_at("starts") == "{at(15)}"
    expect_broken(add_piece(it.bo, d.text_at("id"), 6), it.a, 18, 23)
    expect it.ann.delete(path_of(it.vase)).status() == 204
    expect_run(it.b, 15, 19)
    expect_broken(add_piece(it.ann, it.a, 6), it.b, 22, 23)
  })
}

test "a booking that races with a hold comes first, or else makes nobody later" {
  with_sample(it => {
    (booked, held) = simulate(
      only: [],
      () => tasks.all(
        () => add_piece(it.bo, it.a, 12).status(),
        () => studio.hold(it.k, 15).status(),
      ),
    )

    expect held == 200 and booked is 201 | 409
    expect_run(it.a, 15, if booked == 201 { 23 } else { 19 })
  })
}

test "after the clock is set back, a load that missed a hold takes it when it's sent again" {
  with_sample(it => {
    move_clock(3h)
    expect studio.hold(it.k, 15).status() == 200
    move_clock(-3h)
    expect schedule(it.k, 7).text_at("error") == "conflict"
    expect add_piece(it.bo, it.a, 6).status() == 201
    expect_run(it.a, 8, 12)
    expect_run(it.b, 15, 19)

    expect studio.hold(it.k, 15).status() == 200
    expect_run(it.a, 15, 19)
    expect schedule(it.k, 7).status() == 201
  })
}
