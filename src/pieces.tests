import tasks
import server/scenarios { move_clock }
import ./sample { with_sample }
import ./studio {
  add_annealer, add_labeled, add_load, add_member, add_piece, at, manager, path_of, with_server,
  with_table,
}

with scenarios

test "a member is promised the end of the load plus the annealer's slack" {
  with_table(() => {
    load = add_load(add_annealer(slack_hours: 3), 10)
    vase = add_piece(add_member("ann"), load, 7)
    expect vase.status() == 201
    expect vase.text_at("expected_ready") == "{at(18)}"
    expect vase.text_at("promised_pickup") == "{at(21)}"
    expect manager().get("/loads").int_at("loads.0.cycle_hours") == 8
    expect manager().delete("/loads/{load}").text_at("error") == "not_empty"
  })
}

test "a piece is shown as it was booked" {
  with_table(() => {
    (issued, load) = (studio.enroll("ann"), add_load(add_annealer(), 10))
    vase = add_piece(studio.holder_of("ann", issued), load, 7, area_cm2: 250)
    expect vase.text_at("owner") == issued.text_at("id") and vase.text_at("label") == "ann's vase"
    expect vase.int_at("thickness_mm") == 7 and vase.int_at("area_cm2") == 250
    expect manager().get("/loads/{load}/pieces").json_at("pieces.0") == vase.body
  })
}

test "a refusal names the promise in a later load, and changes nothing" {
  with_table(() => {
    (ann, bo, kiln) = (add_member("ann"), add_member("bo"), add_annealer())
    (first, second) = (add_load(kiln, 10), add_load(kiln, 14))
    vase = add_piece(ann, second, 6)
    before = bo.get("/loads").body

    refused = add_piece(bo, first, 25)
    expect refused.status() == 409 and refused.text_at("error") == "breaks_promise"
    expect refused.text_at("load") == second
    expect refused.text_at("promised_pickup") == "{at(24)}"
    expect refused.text_at("would_be_ready") == "{at(30)}"
    expect refused.text_at("message")
      == "A pickup that's promised for {at(24)} wouldn't be ready until {at(30)}."
    expect not refused.contains(vase.text_at("owner"))
    expect bo.get("/loads").body == before

    // A shorter delay fits in Ann's slack, and another annealer doesn't affect her at all.
    expect add_piece(bo, first, 12).status() == 201
    expect add_piece(bo, add_load(add_annealer(), 10), 50).status() == 201
    expect bo.get("/loads").text_at("loads.2.starts") == "{at(18)}"
  })
}

test "a load that was held up takes pieces until it really starts" {
  with_table(() => {
    (ann, kiln) = (add_member("ann"), add_annealer())
    first = add_load(kiln, 10)
    expect add_piece(ann, first, 25).status() == 201
    second = add_load(kiln, 12)

    move_clock(13h)
    expect add_piece(ann, first, 6).text_at("error") == "already_started"
    expect add_piece(ann, second, 6).text_at("expected_ready") == "{at(30)}"
    move_clock(13h)
    expect add_piece(ann, second, 6).text_at("error") == "already_started"
  })
}

test "a piece needs a load, a row of the table and room" {
  with_table(() => {
    (ann, load) = (add_member("ann"), add_load(add_annealer(), 10))
    expect add_piece(ann, "nowhere", 6).status() == 404
    expect add_piece(ann, load, 0).status() == 400
    expect add_piece(ann, load, 51).text_at("error") == "too_thick"
    expect add_piece(ann, load, 6, area_cm2: 1_001).text_at("error") == "no_room"
    for _ in 0..200 { expect add_piece(ann, load, 6, area_cm2: 1).status() == 201 }
    expect add_piece(ann, load, 6, area_cm2: 1).text_at("error") == "too_many"
  })
}

test "a label has 1 to 100 bytes" {
  with_sample(it => {
    longest = "é".repeat(50)
    expect add_labeled(it.ann, it.c, longest).status() == 201
    expect add_labeled(it.ann, it.c, longest + "a").status() == 400
    expect add_labeled(it.ann, it.c, "").status() == 400
  })
}

test "nothing can be booked before there's a table" {
  with_server(() => {
    expect add_piece(manager(), add_load(add_annealer(), 10), 1).text_at("error") == "too_thick"
  })
}

test "of two additions at once that each fit in a promise's slack, but not together, one is refused" {
  with_table(() => {
    (members, kiln) = ([add_member("ann"), add_member("bo")], add_annealer())
    loads = [add_load(kiln, 10), add_load(kiln, 11), add_load(kiln, 12)]
    expect add_piece(manager(), loads[2], 6).text_at("promised_pickup") == "{at(22)}"

    replies = simulate(only: [], () => tasks.map_index(2, i => {
      add_piece(members[i], loads[i], [12, 6][i])
    }))

    expect replies.map(reply => reply.status()).sorted() == [201, 409]
    expect replies.any(reply => reply.contains("breaks_promise"))
  })
}

test "of several members who want the last of the shelf at once, one gets it" {
  with_table(() => {
    members = ["ann", "bo", "cy"].map(name => add_member(name))
    load = add_load(add_annealer(), 10)
    statuses = simulate(only: [], () => tasks.map_index(3, i => {
      add_piece(members[i], load, 6, area_cm2: 600).status()
    }))

    expect statuses.sorted() == [201, 409, 409]
  })
}

test "a booking that races with its load's cancellation is kept, or else is refused" {
  with_table(() => {
    (ann, load) = (add_member("ann"), add_load(add_annealer(), 10))
    statuses = simulate(
      only: [],
      () => tasks.all(
        () => add_piece(ann, load, 6).status(),
        () => manager().delete("/loads/{load}").status(),
      ),
    )

    expect statuses is (201, 409) | (404, 204)
    expect ann.get("/pieces").int_at("pieces.size") == Int(statuses.0 == 201)
  })
}

test "a booking that races with a slower table gets its hours, or else stops it" {
  with_table(() => {
    (ann, load) = (add_member("ann"), add_load(add_annealer(), 10))
    (vase, supplied) = simulate(
      only: [],
      () => tasks.all(() => add_piece(ann, load, 6), () => studio.supply_table([(6, 20)]).status()),
    )

    hours = if supplied == 200 { 20 } else { 4 }
    expect supplied is 200 | 409 and vase.text_at("promised_pickup") == "{at(10 + hours + 6)}"
    expect ann.get("/loads").int_at("loads.0.cycle_hours") == hours
  })
}

test "only its owner or the manager can withdraw a piece" {
  with_table(() => {
    (ann, bo, load) = (add_member("ann"), add_member("bo"), add_load(add_annealer(), 10))
    expect add_piece(bo, load, 6).status() == 201
    path = path_of(add_piece(ann, load, 12))
    expect bo.delete(path).status() == 403
    expect add_member("manager").delete(path).status() == 403  // The name gives no role.

    allowed = [ann, manager()][each(0, 1)]
    expect allowed.delete(path).status() == 204
    expect allowed.delete(path).status() == 404
    expect bo.get("/loads").int_at("loads.0.piece_count") == 1
    expect bo.get("/loads").int_at("loads.0.cycle_hours") == 4
  })
}

test "a withdrawn piece's promise no longer stands in anyone's way" {
  with_table(() => {
    (ann, bo, load) = (add_member("ann"), add_member("bo"), add_load(add_annealer(), 10))
    thin = add_piece(ann, load, 6)
    expect add_piece(bo, load, 50).status() == 409
    expect ann.delete(path_of(thin)).status() == 204
    expect add_piece(bo, load, 50).status() == 201
  })
}

test "a piece can't be taken out of a load that has started" {
  with_table(() => {
    vase = add_piece(add_member("ann"), add_load(add_annealer(), 10), 6)
    move_clock(11h)
    expect manager().delete(path_of(vase)).text_at("error") == "already_started"
  })
}

test "a member sees only their own pieces, and the manager sees a whole load" {
  with_table(() => {
    (ann, bo, load) = (add_member("ann"), add_member("bo"), add_load(add_annealer(), 10))
    vase = add_piece(ann, load, 12)
    expect add_piece(bo, load, 6).status() == 201
    for path in ["/pieces", "/loads/{load}/pieces"] {
      expect ann.get(path).body == `{"pieces":[` + vase.body + "]}"
    }

    expect manager().get("/loads/{load}/pieces").int_at("pieces.size") == 2
    expect manager().get("/pieces").int_at("pieces.size") == 0
  })
}

test "a member can follow a piece until it's done, and its promise stays as it was" {
  with_table(() => {
    (ann, load) = (add_member("ann"), add_load(add_annealer(), 10))
    expect add_piece(ann, load, 6).text_at("expected_ready") == "{at(14)}"
    expect add_piece(add_member("bo"), load, 12).status() == 201
    for status in ["waiting", "cooling", "done"] {
      mine = ann.get("/pieces")
      expect mine.text_at("pieces.0.status") == status
      expect mine.text_at("pieces.0.expected_ready") == "{at(18)}"
      expect mine.text_at("pieces.0.promised_pickup") == "{at(20)}"
      move_clock(11h)
    }
  })
}

test "a member's pieces come in pages, latest first" {
  with_table(() => {
    (ann, kiln) = (add_member("ann"), add_annealer())
    loads = List.filled_by(51, day => add_load(kiln, 24 * (day + 1)))
    for load in loads + [loads[50]] { expect add_piece(ann, load, 6).status() == 201 }

    first = ann.get("/pieces")
    expect first.int_at("pieces.size") == 51 and first.text_at("pieces.0.load") == loads[50]
    last = ann.get("/pieces?from={first.text_at("next")}")
    expect last.int_at("pieces.size") == 1 and last.text_at("pieces.0.load") == loads[0]
    expect not last.contains(`"next"`)
  })
}
