import tasks
import server/scenarios { kill, move_clock, start }
import ./replies { expect_broken, expect_run, shown }
import ./sample { with_sample }
import ./studio {
  add_piece, at, edit_annealer, manager, path_of, schedule, send_hold, send_overrun, supply_table,
}

with scenarios

test "a hold delays the waiting loads, outlasts an edit and a crash, and can be brought forward" {
  with_sample(it => {
    held = studio.hold(it.k, 15)
    expect held.status() == 200 and held.text_at("held_until") == "{at(15)}"
    for _ in 0..2 {
      expect_run(it.a, 15, 19)
      expect_run(it.b, 19, 23)
      expect_run(it.c, 13, 13)
      expect shown(it.a)?.late_count == 1 and shown(it.b)?.late_count == 1
      expect it.ann.get("/pieces").json_at("pieces.0.late") == "true"

      late = manager().get("/late-pieces")
      expect late.int_at("pieces.size") == 2
      for i, (name, piece) in [("Ann", it.vase), ("Bo", it.bowl)] {
        expect late.text_at("pieces.{i}.owner_name") == name
        expect late.json_at("pieces.{i}.late") == "true"
        for field in ["id", "load", "owner", "promised_pickup"] {
          expect late.text_at("pieces.{i}.{field}") == piece.text_at(field)
        }
      }

      renamed = edit_annealer(it.k, "Kay", 1_000)
      expect renamed.text_at("held_until") == "{at(15)}"
      kill()
      start([])
    }

    expect studio.hold(it.k, 14).status() == 200
    expect_run(it.a, 14, 18)
    expect_run(it.b, 18, 22)
    expect shown(it.a)?.late_count == 0 and shown(it.b)?.late_count == 0
    expect manager().get("/late-pieces").body == `{"pieces":[]}`
    expect studio.hold(it.k, 7).status() == 200
    expect_run(it.a, 8, 12)
  })
}

test "a hold needs the manager, an annealer and a time in the next ten years" {
  with_sample(it => {
    for hour in [5, 6, 7 + 3_650 * 24] { expect studio.hold(it.k, hour).status() == 400 }
    expect send_hold(it.ann, it.k, at(15)).status() == 403
    expect studio.hold("nowhere", 15).status() == 404
    expect it.ann.get("/annealers").json_at("annealers.0.held_until") == "null"
    expect studio.hold(it.k, 6 + 3_650 * 24).status() == 200
  })
}

test "a hold leaves a started load alone, and isn't shown once it's over" {
  with_sample(it => {
    move_clock(3h)
    expect studio.hold(it.k, 15).status() == 200
    expect_run(it.a, 8, 12)
    expect_run(it.b, 15, 19)
    expect studio.hold(it.k, 10).status() == 200
    expect_run(it.b, 12, 16)

    expect it.ann.get("/annealers").text_at("annealers.0.held_until") == "{at(10)}"
    move_clock(1h)
    expect it.ann.get("/annealers").json_at("annealers.0.held_until") == "null"
  })
}

test "while pieces are late, a booking or a table is refused only if it makes one later" {
  with_sample(it => {
    expect studio.hold(it.k, 15).status() == 200
    move_clock(3h)
    expect shown(it.a)?.status == "waiting"
    cup = add_piece(it.bo, it.a, 6)
    expect cup.status() == 201 and cup.text_at("promised_pickup") == "{at(25)}"
    expect cup.json_at("late") == "false"
    expect_broken(add_piece(it.bo, it.a, 12), it.a, 18, 23)
    expect_broken(supply_table([(6, 5), (12, 8)]), it.a, 18, 20)

    expect supply_table([(6, 3), (12, 8)]).status() == 200
    expect_run(it.a, 15, 18)
    expect_run(it.b, 18, 21)
    expect shown(it.a)?.late_count == 0 and shown(it.b)?.late_count == 0
  })
}

test "a new load waits for the hold, and time that a withdrawal wins back can't be taken again" {
  with_sample(it => {
    expect studio.hold(it.k, 15).status() == 200
    d = schedule(it.k, 7)
    expect d.status() == 201 and d.text_at("starts") == "{at(15)}"
    expect_broken(add_piece(it.bo, d.text_at("id"), 6), it.a, 18, 23)
    expect it.ann.delete(path_of(it.vase)).status() == 204
    expect_run(it.b, 15, 19)
    expect_broken(add_piece(it.ann, it.a, 6), it.b, 22, 23)
  })
}

test "a booking that races with a hold comes first, or else makes nobody later" {
  with_sample(it => {
    (booked, held) = simulate(
      only: [],
      () => tasks.all(
        () => add_piece(it.bo, it.a, 12).status(),
        () => studio.hold(it.k, 15).status(),
      ),
    )

    expect held == 200 and booked is 201 | 409
    expect_run(it.a, 15, if booked == 201 { 23 } else { 19 })
  })
}

test "an overrun delays the loads behind, and a correction puts them back" {
  with_sample(it => {
    move_clock(3h)
    before = manager().get("/loads").body
    expect studio.overrun(it.b, 19).text_at("error") == "not_started"
    expect send_overrun(manager(), it.a, at(12) - 1m).text_at("error") == "too_short"

    reported = studio.overrun(it.a, 19)
    expect reported.status() == 200 and reported.text_at("status") == "cooling"
    expect reported.int_at("cycle_hours") == 4 and reported.int_at("late_count") == 1
    kill()
    start([])
    expect_run(it.a, 8, 19)
    expect_run(it.b, 19, 23)
    expect shown(it.b)?.late_count == 1

    expect studio.overrun(it.a, 12).status() == 200
    expect manager().get("/loads").body == before
  })
}

test "an overrun needs the manager, a load and a time in the next ten years" {
  with_sample(it => {
    move_clock(3h)
    for hour in [9, 10 + 3_650 * 24] { expect studio.overrun(it.a, hour).status() == 400 }
    expect send_overrun(it.ann, it.a, at(15)).status() == 403
    expect studio.overrun("nowhere", 15).status() == 404
  })
}

test "a load that was called done can overrun, unless a later one has started" {
  with_sample(it => {
    move_clock(390m)
    expect studio.overrun(it.a, 14).text_at("error") == "too_late"
    move_clock(270m)
    expect shown(it.b) is none
    expect studio.overrun(it.a, 23).text_at("error") == "too_late"

    expect studio.overrun(it.b, 23).status() == 200
    expect shown(it.b)?.status == "cooling"
    mine = it.bo.get("/pieces")
    expect mine.text_at("pieces.0.status") == "cooling" and mine.json_at("pieces.0.late") == "true"
    expect mine.text_at("pieces.0.expected_ready") == "{at(23)}"
  })
}

test "an empty load that lapsed doesn't stop an overrun, and stays off the board" {
  with_sample(it => {
    expect it.bo.delete(path_of(it.bowl)).status() == 204
    d = studio.add_load(it.k, 13)
    expect add_piece(it.bo, d, 6).text_at("promised_pickup") == "{at(23)}"
    move_clock(6h + 5m)
    expect studio.overrun(it.a, 14).status() == 200
    for _ in 0..2 {
      mine = it.ann.get("/pieces")
      expect mine.text_at("pieces.0.status") == "cooling"
      expect mine.text_at("pieces.0.expected_ready") == "{at(14)}"
      expect_run(d, 14, 18)
      expect shown(it.b) is none and add_piece(it.bo, it.b, 6).status() == 404
      kill()
      start([])
    }

    expect send_overrun(manager(), it.a, at(12) + 30m).status() == 200
    expect_run(d, 13, 17)
    expect shown(it.b) is none
  })
}

test "glass that has started stops an overrun, even behind an empty load" {
  with_sample(it => {
    expect it.bo.delete(path_of(it.bowl)).status() == 204
    d = studio.add_load(it.k, 13)
    expect add_piece(it.bo, d, 6).status() == 201
    move_clock(7h + 5m)
    expect studio.overrun(it.a, 14).text_at("error") == "too_late"
    expect_run(d, 13, 17)
  })
}

test "a load that lapsed can't overrun, but the one before it can" {
  with_sample(it => {
    expect it.bo.delete(path_of(it.bowl)).status() == 204
    (e, f) = (studio.add_load(it.k, 13), studio.add_load(it.k, 16))
    move_clock(7h + 30m)
    for load in [it.b, e] {
      expect studio.overrun(load, 17).text_at("error") == "too_late"
    }

    expect studio.overrun(it.a, 17).status() == 200
    expect manager().get("/loads").int_at("loads.size") == 2
    expect_run(it.a, 8, 17)
    expect_run(f, 17, 17)
    expect shown(it.a)?.status == "cooling" and shown(f)?.status == "waiting"
  })
}

test "a load waits for both a hold and an overrun, whichever is corrected" {
  with_sample(it => {
    move_clock(3h)
    expect studio.hold(it.k, 15).status() == 200 and studio.overrun(it.a, 19).status() == 200
    expect studio.hold(it.k, 14).status() == 200
    expect_run(it.b, 19, 23)
    expect studio.overrun(it.a, 13).status() == 200
    expect_run(it.b, 14, 18)
  })
}

test "neither a full board nor a new table or capacity refuses an overrun" {
  with_sample(it => {
    move_clock(11h)
    expect supply_table([(3, 40)]).status() == 200
    expect edit_annealer(it.k, "Kay", 1).status() == 200
    for hour in 100..600 { _ = studio.add_load(it.j, hour) }
    expect studio.overrun(it.b, 23).int_at("cycle_hours") == 4
    expect studio.overrun(it.b, 18).status() == 200
    expect manager().get("/loads").int_at("loads.size") == 501
  })
}

test "the late list is the manager's, goes by ready time, and leaves out what's in time or done" {
  with_sample(it => {
    expect it.ann.get("/late-pieces").status() == 403
    expect add_piece(manager(), it.c, 6).status() == 201
    expect studio.hold(it.k, 18).status() == 200 and studio.hold(it.j, 20).status() == 200
    expect add_piece(it.bo, it.a, 6).status() == 201
    late = manager().get("/late-pieces")
    expect late.int_at("pieces.size") == 3
    for i, name in ["Ann", "manager", "Bo"] { expect late.text_at("pieces.{i}.owner_name") == name }

    move_clock(16h)
    rest = manager().get("/late-pieces")
    expect rest.int_at("pieces.size") == 2 and rest.text_at("pieces.0.status") == "cooling"
  })
}

test "the late list comes in pages, even among loads that end together" {
  with_sample(it => {
    for _ in 0..51 {
      kiln = studio.add_annealer()
      load = studio.add_load(kiln, 10)
      for member in [it.ann, it.bo] { expect add_piece(member, load, 6).status() == 201 }
      expect studio.hold(kiln, 50).status() == 200
    }

    first = manager().get("/late-pieces")
    move_clock(1h)
    last = manager().get("/late-pieces?from={first.text_at("next")}")
    expect first.int_at("pieces.size") == 100 and last.int_at("pieces.size") == 2
    expect not first.contains(last.text_at("pieces.0.load")) and not last.contains(`"next"`)
  })
}
