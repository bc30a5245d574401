// Scenes in which a piece is moved to another load.
import tasks
import server/scenarios { move_clock }
import ./replies { expect_broken, expect_run }
import ./sample { with_sample }
import ./studio { add_piece, at, hold, manager, move_piece, overrun, path_of }

with scenarios

test "its owner can move a late piece to another annealer, and not back" {
  with_sample(it => {
    expect hold(it.k, 15).status() == 200
    expect move_piece(it.bo, path_of(it.vase), it.c).status() == 403
    moved = move_piece(it.ann, path_of(it.vase), it.c)
    expect moved.status() == 200 and moved.text_at("load") == it.c
    for field in ["id", "owner", "label", "thickness_mm", "area_cm2", "promised_pickup"] {
      expect moved.json_at(field) == it.vase.json_at(field)
    }

    expect moved.text_at("expected_ready") == "{at(17)}" and moved.json_at("late") == "false"
    expect_run(it.b, 15, 19)
    expect manager().get("/late-pieces").int_at("pieces.size") == 0

    expect_broken(move_piece(it.ann, path_of(moved), it.a), it.a, 18, 19)
    expect it.ann.get("/pieces").body == `{"pieces":[` + moved.body + "]}"
  })
}

test "leaving and arriving are judged as one change, in either direction" {
  with_sample(it => {
    expect hold(it.k, 15).status() == 200
    moved = move_piece(manager(), path_of(it.vase), it.b)
    expect moved.text_at("owner") == it.vase.text_at("owner") and moved.json_at("late") == "true"
    expect_run(it.b, 15, 19)
    expect it.bo.get("/pieces").json_at("pieces.0.late") == "false"

    expect_broken(move_piece(it.ann, path_of(moved), it.a), it.b, 22, 23)
    expect_broken(move_piece(it.bo, path_of(it.bowl), it.a), it.b, 18, 23)
  })
}

test "a move may use the time that it frees, though a load behind stays late" {
  with_sample(it => {
    last = studio.add_load(it.k, 16)
    expect add_piece(it.bo, last, 6).status() == 201 and hold(it.k, 30).status() == 200
    expect move_piece(it.bo, path_of(it.bowl), studio.add_load(it.k, each(9, 13))).status() == 200
    expect_run(last, 38, 42)
  })
}

test "a refused move names the earliest promise that it harms, and none that it doesn't" {
  with_sample(it => {
    expect add_piece(it.bo, it.c, 6).text_at("promised_pickup") == "{at(23)}"
    thick = add_piece(it.ann, it.a, 12)
    expect thick.text_at("promised_pickup") == "{at(22)}" and hold(it.j, 20).status() == 200
    expect_broken(move_piece(it.ann, path_of(thick), it.c), it.c, 22, 28)
    expect hold(it.k, 40).status() == 200
    expect_broken(move_piece(it.ann, path_of(thick), it.c), it.c, 23, 28)

    cup = add_piece(it.bo, it.c, 6)
    expect_broken(move_piece(it.bo, path_of(cup), it.a), it.a, 30, 48)
  })
}

test "a move needs a piece, and two different loads that are waiting" {
  with_sample(it => {
    for to in ["nowhere", it.a[..]] {
      expect move_piece(it.ann, path_of(it.vase), to).status() == 400
    }

    for from in ["nowhere", it.b[..]] {
      expect move_piece(it.ann, "/loads/{from}/pieces/{it.vase.text_at("id")}", it.c).status()
        == 404
    }

    move_clock(3h)
    expect overrun(it.a, 19).status() == 200
    expect move_piece(it.ann, path_of(it.vase), it.c).text_at("error") == "already_started"
    expect move_piece(it.bo, path_of(it.bowl), it.a).text_at("error") == "already_started"
    expect move_piece(it.ann, path_of(it.bowl), it.a).status() == 403
  })
}

test "a move to an unknown load, or to its own, gets 400 even if the piece is someone else's" {
  with_sample(it => {
    for to in ["nowhere", it.a[..]] {
      expect move_piece(it.bo, path_of(it.vase), to).status() == 400
    }
  })
}

test "a moved piece comes last in its new load, and keeps its promise" {
  with_sample(it => {
    expect move_piece(it.ann, path_of(it.vase), it.b).status() == 200
    listed = manager().get("/loads/{it.b}/pieces")
    expect listed.int_at("pieces.size") == 2
    for i, piece in [it.bowl, it.vase] {
      expect listed.text_at("pieces.{i}.id") == piece.text_at("id")
      expect listed.text_at("pieces.{i}.expected_ready") == "{at(16)}"
    }

    expect listed.text_at("pieces.1.promised_pickup") == "{at(18)}"
  })
}

test "a piece can't move to a load that has 200" {
  with_sample(it => {
    for _ in 0..200 {
      expect add_piece(it.bo, it.c, 6, area_cm2: 1).status() == 201
    }

    expect move_piece(it.ann, path_of(it.vase), it.c).text_at("error") == "too_many"
  })
}

test "of two moves at once to the last of the shelf, one is refused and its piece stays put" {
  with_sample(it => {
    expect add_piece(manager(), it.c, 6, area_cm2: 900).status() == 201
    (members, pieces) = ([it.ann, it.bo], [it.vase, it.bowl])
    replies = simulate(only: [], () => tasks.map_index(2, i => {
      move_piece(members[i], path_of(pieces[i]), it.c)
    }))

    expect replies.map(reply => reply.status()).sorted() == [200, 409]
    loser = Int(replies[0].status() == 200)
    expect replies[loser].text_at("error") == "no_room"
    expect members[loser].get("/pieces").body == `{"pieces":[` + pieces[loser].body + "]}"
  })
}
