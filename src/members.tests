import tasks
import server/scenarios { as_user, count_writes_containing }
import ./replies { expect_broken }
import ./sample { with_sample }
import ./studio {
  add_annealer, add_load, add_member, add_piece, at, enroll, hold, holder_of, manager, with_key,
  with_server, with_table,
}

with scenarios

test "a member's token signs them in, without the manager's role" {
  with_server(() => {
    ann = add_member("ann")
    expect ann.get("/annealers").status() == 200
    expect ann.post("/annealers", `{"name":"Mine","capacity_cm2":1}`).status() == 403
    expect ann.post("/members", `{"name":"bo"}`).status() == 403

    guesser = as_user("eve").with_header("authorization", "Bearer [REDACTED]")
    expect guesser.get("/annealers").status() == 401
  })
}

test "a token is never written to the disk" {
  with_server(() => {
    issued = enroll("Ann Glassblower")
    expect count_writes_containing("Ann Glassblower") > 0
    expect count_writes_containing(issued.text_at("token")) == 0
  })
}

test "a token stops working when it's replaced or revoked" {
  with_server(() => {
    first = enroll("ann")
    path = "/members/{first.text_at("id")}/token"
    second = manager().post(path, "")
    expect holder_of("ann", first).get("/annealers").status() == 401
    expect holder_of("ann", second).get("/annealers").status() == 200

    expect manager().delete(path).status() == 204
    expect holder_of("ann", second).get("/annealers").status() == 401
    expect manager().get("/members").json_at("members.0.has_token") == "false"
    expect manager().delete("/members/nobody/token").status() == 404
  })
}

test "a member whose token is revoked keeps their piece and its promise" {
  with_sample(it => {
    path = "/members/{it.vase.text_at("owner")}/token"
    expect manager().delete(path).status() == 204 and hold(it.k, 15).status() == 200
    expect it.ann.get("/pieces").status() == 401
    late = manager().get("/late-pieces")
    expect late.text_at("pieces.0.id") == it.vase.text_at("id")
    expect late.text_at("pieces.0.owner_name") == "Ann"
    expect_broken(add_piece(it.bo, it.a, 12), it.a, 18, 23)

    mine = holder_of("Ann", manager().post(path, "")).get("/pieces")
    expect mine.text_at("pieces.0.id") == it.vase.text_at("id")
    expect mine.text_at("pieces.0.promised_pickup") == "{at(18)}"
    expect mine.text_at("pieces.0.expected_ready") == "{at(19)}"
  })
}

test "a retry adds no second member, and doesn't show the token again" {
  with_sample(_ => {
    retrier = with_key(manager(), "cy")
    first = retrier.post("/members", `{"name":"Cy"}`)
    retry = retrier.post("/members", `{"name":"Cy"}`)
    expect first.status() == 201
    expect retry.status() == 409 and retry.text_at("error") == "already_done"
    expect not retry.contains(first.text_at("token")) and not retry.body.contains(`"token"`)
    expect manager().get("/members").int_at("members.size") == 3
    expect holder_of("Cy", first).get("/loads").status() == 200
  })
}

test "members come in pages of 200" {
  with_sample(_ => {
    for i in 0..199 { expect enroll("member {i}").status() == 201 }
    first = manager().get("/members")
    last = manager().get("/members?from={first.text_at("next")}")
    expect first.int_at("members.size") == 200 and last.int_at("members.size") == 1
    expect not first.contains(last.text_at("members.0.id")) and not last.contains(`"next"`)
  })
}

test "a booking that races with its token's revocation is saved before it, or not at all" {
  with_table(() => {
    (issued, load) = (enroll("ann"), add_load(add_annealer(), 10))
    (count_once_revoked, status) = simulate(
      only: [],
      () => tasks.all(
        () => {
          expect manager().delete("/members/{issued.text_at("id")}/token").status() == 204
          manager().get("/loads").int_at("loads.0.piece_count")
        },
        () => add_piece(holder_of("ann", issued), load, 6).status(),
      ),
    )

    expect status == if count_once_revoked == 1 { 201 } else { 401 }
  })
}
