// Each test plays a scene twice, with only a secret changed, and compares all that Bo is sent: the
// scene's replies, and then those of every route.
import server/scenarios { Reply, TestClient, anonymous }
import server/two_worlds
import ./studio {
  add_annealer, add_labeled, add_load, add_member, add_piece, at, manager, move_piece, path_of,
  send_overrun, with_table,
}

with scenarios

// Bo runs into the piece's promise from both loads, and into every other refusal that it can cause.
fn probe(bo: TestClient, loads: [Text], hidden: Reply) {
  for load in loads {
    expect add_piece(bo, load, 50).text_at("error") == "breaks_promise"
  }

  expect add_piece(bo, loads[1], 6, area_cm2: 901).text_at("error") == "no_room"
  expect bo.delete(path_of(hidden)).status() == 403
  expect move_piece(bo, path_of(hidden), loads[0]).status() == 403
  expect send_overrun(bo, loads[1], at(99)).status() == 403
  expect add_piece(bo, loads[1], 6).status() == 201
}

test "no reply tells a member whose piece is in a load, or what its label is" {
  set_time_limit(5m)
  is_owner_secret = each(true, false)
  two_worlds.run(with_table, worlds => {
    (ann, bo, cy, kiln) = (add_member("ann"), add_member("bo"), add_member("cy"), add_annealer())
    loads = [add_load(kiln, 10), add_load(kiln, 14)]
    hidden = worlds.secretly_either(
      owner: manager(),
      outsiders: [bo, anonymous()],
      () => add_labeled(ann, loads[1], "vase"),
      () => if is_owner_secret {
        add_labeled(cy, loads[1], "vase")
      } else {
        add_labeled(ann, loads[1], "a goblet for Bo")
      },
    )

    probe(bo, loads, hidden)
  })
}

test "no reply tells a member whose late piece was moved" {
  set_time_limit(5m)
  two_worlds.run(with_table, worlds => {
    (ann, bo, cy, kiln) = (add_member("ann"), add_member("bo"), add_member("cy"), add_annealer())
    loads = [add_load(kiln, 10), add_load(kiln, 14)]
    hidden = worlds.secretly_either(
      owner: manager(),
      outsiders: [bo, anonymous()],
      () => add_labeled(ann, loads[0], "vase"),
      () => add_labeled(cy, loads[0], "vase"),
    )

    expect studio.hold(kiln, 30).status() == 200
    moved = move_piece(manager(), path_of(hidden), loads[1])
    thick = add_piece(bo, add_load(add_annealer(), 99), 50)
    expect move_piece(bo, path_of(thick), loads[1]).text_at("error") == "breaks_promise"
    probe(bo, loads, moved)
  })
}
