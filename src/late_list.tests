// Scenes in which the board changes between the pages of the late list.
import server/scenarios { Reply }
import ./sample { with_sample }
import ./studio { add_annealer, add_load, add_piece, at, hold, manager, move_piece, path_of }

with scenarios

fn ids_in(page: Reply) -> List<Text> {
  List.filled_by(page.int_at("pieces.size"), i => page.text_at("pieces.{i}.id"))
}

fn ids_of(pieces: [Reply]) -> List<Text> { pieces.map(piece => piece.text_at("id")) }

test "the next page has the rest, after a rescue or a shorter or longer hold" {
  with_sample(it => {
    kiln = add_annealer()
    pieces = List.filled_by(52, i => add_piece(it.ann, add_load(kiln, 24 + 4 * i), 6))
    expect hold(kiln, 48).status() == 200
    first = manager().get("/late-pieces")
    expect ids_in(first) == ids_of(pieces[..50])

    if each(none, some(40), some(56)) is some(hour) {
      expect hold(kiln, hour).status() == 200
    } else {
      for piece in pieces[..3] {
        expect move_piece(manager(), path_of(piece), it.c).status() == 200
      }
    }

    last = manager().get("/late-pieces?from={first.text_at("next")}")
    expect ids_in(last) == ids_of(pieces[50..]) and not last.contains(`"next"`)
  })
}

test "a page goes by ready time, whatever the planned starts" {
  with_sample(it => {
    cup = add_piece(manager(), it.c, 6)
    expect cup.text_at("promised_pickup") == "{at(23)}"
    expect hold(it.k, 18).status() == 200 and hold(it.j, 20).status() == 200

    late = manager().get("/late-pieces")
    expect ids_in(late) == ids_of([it.vase, cup, it.bowl]) and not late.contains(`"next"`)
    for i, hour in [22, 24, 26] {
      expect late.text_at("pieces.{i}.expected_ready") == "{at(hour)}"
    }
  })
}
