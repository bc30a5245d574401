// The studio in which the scenes about delays and moves begin, at hour 6. In annealer K, load A is
// planned for 8 with Ann's vase, promised for 18, and B for 12 with Bo's bowl, promised for 22. In
// J, load C is planned for 13, and is empty.
import time
import server/scenarios { Reply, TestClient, checkpoint, move_clock }
import ./studio {
  add_annealer, add_load, add_member, add_piece, at, manager, supply_table, with_server,
}

pub data Sample {
  k: Text,
  j: Text,
  a: Text,
  b: Text,
  c: Text,
  ann: TestClient,
  bo: TestClient,
  vase: Reply,
  bowl: Reply,
}

pub fn with_sample(scene: fn(Sample)) {
  with_server(() => {
    move_clock(6h)
    expect supply_table([(6, 4), (12, 8)]).status() == 200
    (k, j, ann, bo) = (add_annealer(), add_annealer(), add_member("Ann"), add_member("Bo"))
    (a, b, c) = (add_load(k, 8), add_load(k, 12), add_load(j, 13))
    (vase, bowl) = (add_piece(ann, a, 6), add_piece(bo, b, 6))
    scene(Sample { k, j, a, b, c, ann, bo, vase, bowl })
  })
}

// Returns a field of the load's entry on the board, or none if it's off the board.
pub fn shown(load: Str, field: Str) -> Text? {
  board = manager().get("/loads")
  for i in 0..board.int_at("loads.size") {
    if board.text_at("loads.{i}.id") == load { return board.text_at("loads.{i}.{field}") }
  }

  none
}

pub fn expect_run(load: Str, starts: Int, ends: Int) {
  expect shown(load, "starts") == "{at(starts)}" and shown(load, "ends") == "{at(ends)}"
}

pub fn expect_broken(reply: Reply, load: Str, promised: Int, ready: Int) {
  expect_broken_at(reply, load, at(promised), at(ready))
}

pub fn expect_broken_at(reply: Reply, load: Str, promised: Moment, ready: Moment) {
  expect reply.status() == 409 and reply.text_at("error") == "breaks_promise"
  expect reply.text_at("load") == load
  expect reply.text_at("promised_pickup") == "{promised}"
  expect reply.text_at("would_be_ready") == "{ready}"
}

// Lifts the hold, and returns a moment between the request and its reply. If one of the annealer's
// loads started in that time, it's that start.
pub fn lift_and_time(annealer: Str) -> Moment {
  sent = Moment.from_ms(checkpoint().at)
  reply = studio.lift_hold(annealer)
  answered = Moment.from_ms(checkpoint().at)
  expect reply.status() == 200 and reply.json_at("held_until") == "null"

  board = manager().get("/loads")
  for i in 0..board.int_at("loads.size") {
    starts = time.parse(board.text_at("loads.{i}.starts")) else panic("a start is a time")
    if board.text_at("loads.{i}.annealer") == annealer and sent <= starts <= answered {
      return starts
    }
  }

  sent
}
