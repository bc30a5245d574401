import tasks
import server/scenarios { as_user, count_writes_containing }
import ./studio {
  add_annealer, add_load, add_member, add_piece, enroll, holder_of, manager, with_server,
  with_table,
}

with scenarios

test "a member's token signs them in, without the manager's role" {
  with_server(() => {
    ann = add_member("ann")
    expect ann.get("/annealers").status() == 200
    expect ann.post("/annealers", `{"name":"Mine","capacity_cm2":1}`).status() == 403
    expect ann.post("/members", `{"name":"bo"}`).status() == 403

    guesser = as_user("eve").with_header("authorization", "Bearer [REDACTED]")
    expect guesser.get("/annealers").status() == 401
  })
}

test "a token is never written to the disk" {
  with_server(() => {
    issued = enroll("Ann Glassblower")
    expect count_writes_containing("Ann Glassblower") > 0
    expect count_writes_containing(issued.text_at("token")) == 0
  })
}

test "a token stops working when it's replaced or revoked" {
  with_server(() => {
    first = enroll("ann")
    path = "/members/{first.text_at("id")}/token"
    second = manager().post(path, "")
    expect holder_of("ann", first).get("/annealers").status() == 401
    expect holder_of("ann", second).get("/annealers").status() == 200

    expect manager().delete(path).status() == 204
    expect holder_of("ann", second).get("/annealers").status() == 401
    expect manager().get("/members").json_at("members.0.has_token") == "false"
    expect manager().delete("/members/nobody/token").status() == 404
  })
}

test "a booking that races with its token's revocation is saved before it, or not at all" {
  with_table(() => {
    (issued, load) = (enroll("ann"), add_load(add_annealer(), 10))
    (count_once_revoked, status) = simulate(
      only: [],
      () => tasks.all(
        () => {
          expect manager().delete("/members/{issued.text_at("id")}/token").status() == 204
          manager().get("/loads").int_at("loads.0.piece_count")
        },
        () => add_piece(holder_of("ann", issued), load, 6).status(),
      ),
    )

    expect status == if count_once_revoked == 1 { 201 } else { 401 }
  })
}
