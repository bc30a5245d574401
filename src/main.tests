// Tests that cover the whole server: failures, access and generated requests. The last two find
// new routes by themselves.
import tasks
import server/access_test { Customer }
import server/request_search
import server/scenarios { Reply, anonymous, move_clock, power_loss, start }
import ./replies { expect_run }
import ./sample { Sample, with_sample }
import ./studio {
  add_annealer, add_load, add_member, add_piece, at, enroll, holder_of, manager, move_piece,
  path_of, send_hold, send_overrun, supply_usual_table, with_key, with_table,
}

with scenarios

test "the health check needs no token" {
  with_sample(_ => { expect anonymous().get("/healthz").status() == 200 })
}

test "whatever fails, a booking that was acknowledged is kept, and a retry doesn't book it twice" {
  with_table(() => {
    (ann, kiln) = (add_member("ann"), add_annealer(slack_hours: 12))
    loads = [add_load(kiln, 10), add_load(kiln, 11), add_load(kiln, 12)]
    replies =
      simulate(() => tasks.map_index(2, i => { add_piece(with_key(ann, loads[i]), loads[i], 6) }))

    saved = ann.get("/pieces")
    for reply in replies {
      if reply.end is :status(201) { expect saved.contains(reply.text_at("id")) }
    }

    for load in loads[..2] {
      expect add_piece(with_key(ann, load), load, 6).status() == 201
    }

    power_loss()
    start([])
    expect ann.get("/pieces").int_at("pieces.size") == 2
    expect ann.get("/loads").text_at("loads.2.starts") == "{at(18)}"
  })
}

test "whatever fails, reports and moves are kept, and a moved piece is in exactly one load" {
  with_sample(it => {
    move_clock(3h)
    _ = simulate(() => tasks.map_index(3, i => report_or_move(it, i)))
    expect it.bo.get("/pieces").int_at("pieces.size") == 1

    replies = List.filled_by(3, i => report_or_move(it, i))
    expect replies.all(reply => reply.status() == 200)
    power_loss()
    start([])
    expect_run(it.a, 8, 19)
    expect_run(it.b, 20, 20)
    expect_run(it.c, 13, 17)

    // A retry gets the first reply, even once it would be refused.
    move_clock(12h)
    for i, reply in replies { expect report_or_move(it, i).body == reply.body }
  })
}

fn report_or_move(scene: Sample, number: Int) -> Reply {
  client = with_key(manager(), "request-{number}")
  match number {
    0 => send_hold(client, scene.k, at(20))
    1 => send_overrun(client, scene.a, at(19))
    else => move_piece(client, path_of(scene.bowl), scene.c)
  }
}

// The annealers and their loads belong to the whole studio, and not to a member.
fn with_loads(scene: fn()) {
  with_table(() => {
    kiln = add_annealer()
    for hour in [100, 102, 104] { _ = add_load(kiln, hour) }

    // This one has started, so it can overrun.
    expect add_piece(manager(), add_load(kiln, 1), 6).status() == 201
    move_clock(2h)
    scene()
  })
}

fn set_up_customer(name: Str) -> Customer {
  supply_usual_table()  // The other customer's generated requests may have replaced it.
  issued = enroll(name)
  member = holder_of(name, issued)

  // The piece is tiny, since the other customer's generated requests may have used the shelf.
  board = member.get("/loads")
  piece = add_piece(member, board.text_at("loads.2.id"), 6, area_cm2: 1)
  expect move_piece(member, path_of(piece), board.text_at("loads.1.id")).status() == 200
  expect studio.overrun(board.text_at("loads.0.id"), 50).status() == 200
  revoke = manager().new_request("DELETE", "/members/{issued.text_at("id")}/token", "")
  Customer {
    people: [member],
    staff: [manager()],
    staff_only: [
      "/members/*",
      "GET /late-pieces",
      "POST PUT DELETE /annealers/*",
      "PUT /cooling-table",
      "POST /loads",
      "DELETE /loads/:id",
      "PUT /loads/:id/overrun",
    ],
    leavers: [(member, revoke)],
  }
}

test "no route shows or changes another member's piece, or lets a member act as the manager" {
  set_time_limit(5m)

  // The board adds up everyone's pieces. privacy.tests checks that it gives none of them away.
  access_test.run(with_loads, set_up_customer, [:shared_reply("GET /loads")])
}

test "no sequence of requests breaks a rule" (seed: request_search.Seed) {
  request_search.run(with_loads, seed, set_up_customer)
}
