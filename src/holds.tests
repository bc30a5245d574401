// Scenes in which the manager holds an annealer, and then scenes in which they lift the hold.
import tasks
import server/scenarios { kill, move_clock, power_loss, start }
import ./replies { expect_broken, expect_lifted, expect_run, lift_and_time, shown }
import ./sample { with_sample }
import ./studio {
  add_piece, at, edit_annealer, hold, lift_hold, manager, overrun, path_of, schedule, send_hold,
  send_lift, supply_table, with_key,
}

with scenarios

test "a hold delays the waiting loads, outlasts an edit and a crash, and can be brought forward" {
  with_sample(it => {
    held = hold(it.k, 15)
    expect held.status() == 200 and held.text_at("held_until") == "{at(15)}"
    for _ in 0..2 {
      expect_run(it.a, 15, 19)
      expect_run(it.b, 19, 23)
      expect_run(it.c, 13, 13)
      expect shown(it.a)?.late_count == 1 and shown(it.b)?.late_count == 1
      expect it.ann.get("/pieces").json_at("pieces.0.late") == "true"

      late = manager().get("/late-pieces")
      expect late.int_at("pieces.size") == 2
      for i, (name, piece) in [("Ann", it.vase), ("Bo", it.bowl)] {
        expect late.text_at("pieces.{i}.owner_name") == name
        expect late.json_at("pieces.{i}.late") == "true"
        for field in ["id", "load", "owner", "promised_pickup"] {
          expect late.text_at("pieces.{i}.{field}") == piece.text_at(field)
        }
      }

      renamed = edit_annealer(it.k, "Kay", 1_000)
      expect renamed.text_at("held_until") == "{at(15)}"
      kill()
      start([])
    }

    expect hold(it.k, 14).status() == 200
    expect_run(it.a, 14, 18)
    expect_run(it.b, 18, 22)
    expect shown(it.a)?.late_count == 0 and shown(it.b)?.late_count == 0
    expect manager().get("/late-pieces").body == `{"pieces":[]}`
    expect hold(it.k, 7).status() == 200
    expect_run(it.a, 8, 12)
  })
}

test "a hold needs the manager, an annealer and a time in the next ten years" {
  with_sample(it => {
    for hour in [5, 6, 7 + 3_650 * 24] { expect hold(it.k, hour).status() == 400 }
    expect send_hold(it.ann, it.k, at(15)).status() == 403
    expect hold("nowhere", 15).status() == 404 and hold("nowhere", 5).status() == 400
    expect it.ann.get("/annealers").json_at("annealers.0.held_until") == "null"
    expect hold(it.k, 6 + 3_650 * 24).status() == 200
  })
}

test "a hold leaves a started load alone, and isn't shown once it's over" {
  with_sample(it => {
    move_clock(3h)
    expect hold(it.k, 15).status() == 200
    expect_run(it.a, 8, 12)
    expect_run(it.b, 15, 19)
    expect hold(it.k, 10).status() == 200
    expect_run(it.b, 12, 16)

    expect it.ann.get("/annealers").text_at("annealers.0.held_until") == "{at(10)}"
    move_clock(1h)
    expect it.ann.get("/annealers").json_at("annealers.0.held_until") == "null"
  })
}

test "while pieces are late, a booking or a table is refused only if it makes one later" {
  with_sample(it => {
    expect hold(it.k, 15).status() == 200
    move_clock(3h)
    expect shown(it.a)?.status == "waiting"
    cup = add_piece(it.bo, it.a, 6)
    expect cup.status() == 201 and cup.text_at("promised_pickup") == "{at(25)}"
    expect cup.json_at("late") == "false"
    expect_broken(add_piece(it.bo, it.a, 12), it.a, 18, 23)
    expect_broken(supply_table([(6, 5), (12, 8)]), it.a, 18, 20)

    expect supply_table([(6, 3), (12, 8)]).status() == 200
    expect_run(it.a, 15, 18)
    expect_run(it.b, 18, 21)
    expect shown(it.a)?.late_count == 0 and shown(it.b)?.late_count == 0
  })
}

test "a new load waits for the hold, and time that a withdrawal wins back can't be taken again" {
  with_sample(it => {
    expect hold(it.k, 15).status() == 200
    d = schedule(it.k, 7)
    expect d.status() == 201 and d.text_at("starts") == "{at(15)}"
    expect_broken(add_piece(it.bo, d.text_at("id"), 6), it.a, 18, 23)
    expect it.ann.delete(path_of(it.vase)).status() == 204
    expect_run(it.b, 15, 19)
    expect_broken(add_piece(it.ann, it.a, 6), it.b, 22, 23)
  })
}

test "a booking that races with a hold comes first, or else makes nobody later" {
  with_sample(it => {
    (booked, held) = simulate(
      only: [],
      () => tasks.all(() => add_piece(it.bo, it.a, 12).status(), () => hold(it.k, 15).status()),
    )

    expect held == 200 and booked is 201 | 409
    expect_run(it.a, 15, if booked == 201 { 23 } else { 19 })
  })
}

fn count_late() -> Int { manager().get("/late-pieces").int_at("pieces.size") }

test "a lift puts the loads back, and outlasts a crash" {
  with_sample(it => {
    expect hold(it.k, 15).status() == 200 and count_late() == 2
    expect_lifted(it.k)
    for _ in 0..2 {
      expect_run(it.a, 8, 12)
      expect_run(it.b, 12, 16)
      expect shown(it.a)?.late_count == 0 and shown(it.b)?.late_count == 0
      expect count_late() == 0 and it.ann.get("/pieces").contains(it.vase.body)
      kill()
      start([])
    }

    expect schedule(it.k, 7).text_at("starts") == "{at(7)}"
  })
}

test "a lift needs the manager and an annealer, and leaves other annealers held" {
  with_sample(it => {
    other = hold(it.j, 20)
    expect hold(it.k, 15).status() == 200 and other.text_at("held_until") == "{at(20)}"
    expect send_lift(it.ann, it.k).status() == 403
    expect_run(it.a, 15, 19)
    expect lift_hold("nowhere").status() == 404

    expect_lifted(it.k)
    expect it.ann.get("/annealers").contains(other.body)
    expect_run(it.c, 20, 20)
  })
}

test "a lift changes nothing if there was no hold, or it's over" {
  with_sample(it => {
    if each(false, true) {
      expect hold(it.k, 9).status() == 200
      move_clock(4h)
    }

    before = manager().get("/loads").body
    expect_lifted(it.k)
    expect manager().get("/loads").body == before
  })
}

test "a promise that was made during a hold stays after the lift" {
  with_sample(it => {
    expect hold(it.k, 15).status() == 200
    expect add_piece(it.bo, it.a, 6).text_at("promised_pickup") == "{at(25)}"
    expect_lifted(it.k)

    cup = it.bo.get("/loads/{it.a}/pieces")
    expect cup.text_at("pieces.0.expected_ready") == "{at(12)}"
    expect cup.text_at("pieces.0.promised_pickup") == "{at(25)}"
    expect add_piece(it.bo, it.a, 6).text_at("promised_pickup") == "{at(18)}"
  })
}

test "a lift leaves a started load and its overrun alone" {
  with_sample(it => {
    move_clock(3h)
    expect overrun(it.a, 13).status() == 200 and hold(it.k, 20).status() == 200
    expect count_late() == 1
    expect_lifted(it.k)
    expect_run(it.a, 8, 13)
    expect_run(it.b, 13, 17)
    expect shown(it.a)?.status == "cooling" and count_late() == 0
  })
}

test "a retried lift leaves a newer hold in place, even if the first had nothing to lift" {
  with_sample(it => {
    if each(true, false) { expect hold(it.k, 15).status() == 200 }
    retrier = with_key(manager(), "lift")
    first = send_lift(retrier, it.k)
    held = hold(it.k, 14)
    retry = send_lift(retrier, it.k)
    expect first.status() == 200 and retry.status() == 200 and retry.body == first.body
    expect held.text_at("held_until") == "{at(14)}" and it.ann.get("/annealers").contains(held.body)
    expect_run(it.a, 14, 18)
  })
}

test "a load whose planned start has passed starts at the lift, and gets its whole cycle" {
  with_sample(it => {
    expect hold(it.k, 15).status() == 200 and hold(it.j, 15).status() == 200
    move_clock(8h)
    lifted = lift_and_time(it.k)
    expect_lifted(it.j)
    expect shown(it.a)?.starts == lifted and shown(it.a)?.ends == lifted + 4h
    expect shown(it.b)?.starts == lifted + 4h and shown(it.b)?.ends == lifted + 8h
    expect shown(it.a)?.status == "cooling" and shown(it.c) is none
    expect it.ann.delete(path_of(it.vase)).text_at("error") == "already_started"
  })
}

test "a booking that races with a lift is refused before it, or promised by the times after it" {
  with_sample(it => {
    expect hold(it.k, 15).status() == 200
    (booked, lifted) =
      simulate(only: [], () => tasks.all(() => add_piece(it.bo, it.a, 12), () => lift_hold(it.k)))

    expect lifted.status() == 200 and count_late() == 0
    if booked.status() == 201 {
      expect booked.text_at("promised_pickup") == "{at(22)}"
      expect_run(it.b, 16, 20)
    } else {
      expect_broken(booked, it.a, 18, 23)
      expect_run(it.b, 12, 16)
    }
  })
}

test "whatever fails, a lift is saved whole or not at all, and is kept if it was acknowledged" {
  with_sample(it => {
    held = hold(it.k, 15)
    retrier = with_key(manager(), "lift")
    reply = simulate(() => send_lift(retrier, it.k))
    power_loss()
    start([])
    if it.ann.get("/annealers").contains(held.body) {
      expect reply.end is not :status(200)
      expect_run(it.a, 15, 19)
      expect_run(it.b, 19, 23)
      expect send_lift(retrier, it.k).status() == 200
    }

    expect_run(it.a, 8, 12)
    expect_run(it.b, 12, 16)
  })
}
