// Scenes in which the manager reads the late list, and the board may change between its pages.
import json { Json }
import server/scenarios { Reply, kill, move_clock, start }
import ./sample { with_sample }
import ./studio {
  add_annealer, add_load, add_piece, at, hold, lift_hold, manager, move_piece, overrun, path_of,
  supply_table, with_table,
}

with scenarios

fn ids_in(page: Reply) -> List<Text> {
  List.filled_by(page.int_at("pieces.size"), i => page.text_at("pieces.{i}.id"))
}

fn ids_of(pieces: [Reply]) -> List<Text> { pieces.map(piece => piece.text_at("id")) }

test "the late list is the manager's, goes by ready time, and leaves out what's in time or done" {
  with_sample(it => {
    expect it.ann.get("/late-pieces").status() == 403
    cup = add_piece(manager(), it.c, 6)
    expect cup.status() == 201 and cup.text_at("promised_pickup") == "{at(23)}"
    expect hold(it.k, 18).status() == 200 and hold(it.j, 20).status() == 200
    expect add_piece(it.bo, it.a, 6).status() == 201

    // The cup's load was planned last, and is ready second.
    late = manager().get("/late-pieces")
    expect ids_in(late) == ids_of([it.vase, cup, it.bowl]) and not late.contains(`"next"`)
    for i, (name, hour) in [("Ann", 22), ("manager", 24), ("Bo", 26)] {
      expect late.text_at("pieces.{i}.owner_name") == name
      expect late.text_at("pieces.{i}.expected_ready") == "{at(hour)}"
    }

    move_clock(16h)
    rest = manager().get("/late-pieces")
    expect rest.int_at("pieces.size") == 2 and rest.text_at("pieces.0.status") == "cooling"
  })
}

test "the late list comes in pages, even among loads that end together" {
  with_sample(it => {
    for _ in 0..51 {
      kiln = add_annealer()
      load = add_load(kiln, 10)
      for member in [it.ann, it.bo] { expect add_piece(member, load, 6).status() == 201 }
      expect hold(kiln, 50).status() == 200
    }

    first = manager().get("/late-pieces")
    move_clock(1h)
    last = manager().get("/late-pieces?from={first.text_at("next")}")
    expect first.int_at("pieces.size") == 100 and last.int_at("pieces.size") == 2
    expect not first.contains(last.text_at("pieces.0.load")) and not last.contains(`"next"`)
  })
}

test "the next page has the rest, after a rescue or a shorter or longer hold" {
  with_sample(it => {
    kiln = add_annealer()
    pieces = List.filled_by(52, i => add_piece(it.ann, add_load(kiln, 24 + 4 * i), 6))
    expect hold(kiln, 48).status() == 200
    first = manager().get("/late-pieces")
    expect ids_in(first) == ids_of(pieces[..50])
    expect manager().get("/late-pieces?from=nonsense").body == first.body

    if each(none, some(40), some(56)) is some(hour) {
      expect hold(kiln, hour).status() == 200
    } else {
      for piece in pieces[..3] {
        expect move_piece(manager(), path_of(piece), it.c).status() == 200
      }
    }

    for _ in 0..2 {
      last = manager().get("/late-pieces?from={first.text_at("next")}")
      expect ids_in(last) == ids_of(pieces[50..]) and not last.contains(`"next"`)
      kill()
      start([])
    }
  })
}

data Listed is Json { id: Text, load: Text, status: Text, expected_ready: Moment, late: Bool }
data Page is Json { pieces: List<Listed>, next: Text? }

fn read_page(list: Str, from: Str) -> Page {
  json.decode<Page>(manager().get("/{list}?from={from}").body)
}

// Returns each piece that's late and unfinished, with its load. They're all the manager's.
fn late_now() -> Set<(Text, Text)> {
  var late = Set<(Text, Text)>(), from = ""
  loop {
    page = read_page("pieces", from)
    for piece in page.pieces {
      if piece.late and piece.status != "done" { late.add((piece.id, piece.load)) }
    }

    from = page.next else return late
  }
}

const load_count = 56

type Place = Int where 0 <= it < load_count
type Hours = Int where 1 <= it <= 60

type Change =
  | hold(Place, until: Hours)
  | lift(Place)
  | overrun(Place, until: Hours)
  | move(Place, to: Place)
  | clear(Place)
  | supply(Hours)
  | pass(Hours)

type Changes = List<Change> where it.size <= 5

// The loads take turns between the annealers. A change that's refused is as good as any other.
fn make(change: Change, kilns: [Text], pieces: [Reply]) {
  match change {
    :hold(place, until) => _ = hold(kilns[place % 2], until)
    :lift(place) => _ = lift_hold(kilns[place % 2])
    :overrun(place, until) => _ = overrun(pieces[place].text_at("load"), until)
    :move(place, to) =>
      _ = move_piece(manager(), path_of(pieces[place]), pieces[to].text_at("load"))
    :clear(place) => {
      _ = manager().delete(path_of(pieces[place]))
      _ = manager().delete("/loads/{pieces[place].text_at("load")}")
    }
    :supply(hours) => _ = supply_table([(6, hours)])
    :pass(hours) => move_clock(hours * 1h)
  }
}

test "a piece that stays late in its load is on exactly one page, whatever else changes" (
  is_staggered: Bool,
  changes: Changes,
) {
  set_time_limit(5m)
  with_table(() => {
    // Unless they're staggered, the first page ends between two loads with the same planned start.
    kilns = [add_annealer(slack_hours: 0), add_annealer(slack_hours: 0)]
    pieces = List.filled_by(load_count, i => {
      planned = 1 + 4 * (i / 2) + if is_staggered { i % 2 } else { 4 * (i % 2) }
      add_piece(manager(), add_load(kilns[i % 2], planned), 6)
    })

    expect hold(kilns[0], 30).status() == 200 and hold(kilns[1], 15).status() == 200
    var stayed = late_now()
    first = read_page("late-pieces", "")
    for change in changes {
      make(change, kilns, pieces)
      stayed = stayed.intersection(late_now())
    }

    last = read_page("late-pieces", first.next else panic("over 50 loads are late"))
    expect first.pieces.size == 50 and last.next is none
    for page in [first, last] { expect page.pieces.map(it => it.expected_ready).is_sorted() }
    listed = (first.pieces + last.pieces).map(piece => (piece.id, piece.load))
    for piece in stayed { expect listed.count(it => it == piece) == 1 }
  })
}
