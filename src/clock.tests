// Three loads miss a generated table, because the clock passed their starts and was then set back.
// The proofs of the rule on cycles leave that out, so this says what's refused and what isn't.
import server/scenarios { move_clock }
import ./studio { add_annealer, add_load, add_piece, manager, path_of, supply_table, with_server }

with scenarios

type Pick = Int where 0 <= it <= 11
type Thickness = Int where 1 <= it <= 3
type Hours = Int where 1 <= it <= 12

// A table gives a piece of n millimeters table[n - 1] hours.
type Needs = List<Hours> where 1 <= it.size <= 3
const first_table: List<Hours> = [2, 4, 9]

type Action = add(load: Pick, Thickness) | withdraw(load: Pick, piece: Pick)
type Actions = List<Action> where it.size <= 12

// `hours` is what the piece was given when it was booked.
data Glass { path: Text, mm: Int, hours: Int }
data Firing { id: Text, pieces: List<Glass> = [] }

fn cycle_of(pieces: [Glass]) -> Int { pieces.map(it => it.hours).max() else 0 }

fn are_cooled(pieces: [Glass], needs: [Hours]) -> Bool {
  pieces.all(it => needs.get(it.mm - 1) is some(hours) and hours <= cycle_of(pieces))
}

// A piece is taken unless the load would then run too short for something in it.
fn Firing.add(edit self, mm: Int, needs: [Hours]) {
  reply = add_piece(manager(), @id, mm, area_cm2: 1)
  if mm > needs.size {
    expect reply.text_at("error") == "too_thick"
  } else if are_cooled(@pieces + [Glass { path: "", mm, hours: needs[mm - 1] }], needs) {
    @pieces.push(Glass { path: path_of(reply), mm, hours: needs[mm - 1] })
  } else {
    expect reply.text_at("error") == "conflict"
  }
}

// A piece may go unless that takes away cooling which another one needs.
fn Firing.withdraw(edit self, index: Int, needs: [Hours]) {
  path = @pieces[index].path
  rest = @pieces.filter(it => it.path != path)
  reply = manager().delete(path)
  if cycle_of(rest) == cycle_of(@pieces) or are_cooled(rest, needs) {
    expect reply.status() == 204
    @pieces = rest
  } else {
    expect reply.text_at("error") == "conflict"
  }
}

fn supply(needs: [Hours]) {
  expect supply_table(List.filled_by(needs.size, i => (i + 1, Int(needs[i])))).status() == 200
}

test "a load that missed a table is refused only what would harm a piece, and can be emptied" (
  missed: Needs,
  actions: Actions,
) {
  set_time_limit(5m)
  with_server(() => {
    // With this much slack, no promise is ever in the way.
    kiln = add_annealer(slack_hours: 720)
    var firings = [10, 11, 12].map(hour => Firing { id: add_load(kiln, hour) })
    supply(first_table)
    for i, thicknesses in [[1, 3], [2, 2], [1, 2]] {
      for mm in thicknesses { firings[i].add(mm, first_table) }
    }

    needs = missed.sorted()
    move_clock(100h)
    supply(needs)
    move_clock(-100h)

    for action in actions {
      match action {
        :add(load, mm) => firings[load % 3].add(mm, needs)
        :withdraw(load, piece) => if not firings[load % 3].pieces.is_empty() {
          firings[load % 3].withdraw(piece % firings[load % 3].pieces.size, needs)
        }
      }

      board = manager().get("/loads")
      for i, firing in firings {
        expect board.int_at("loads.{i}.cycle_hours") == cycle_of(firing.pieces)
      }
    }

    // There's always a way out, even past the later loads that missed the table too.
    for firing in firings {
      for piece in firing.pieces.sorted_by(it => it.hours) {
        expect manager().delete(piece.path).status() == 204
      }
    }
  })
}
