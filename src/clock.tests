// Scenes in which the clock is set back, so that a load which had started is waiting again. The
// proofs that assume a steady clock leave these out.
import server/scenarios { move_clock }
import ./replies { expect_lifted, expect_run, lift_and_time, shown }
import ./sample { with_sample }
import ./studio {
  add_annealer, add_load, add_member, add_piece, at, edit_annealer, hold, manager, move_piece,
  overrun, path_of, schedule, supply_table, with_server, with_table,
}

with scenarios

test "a waiting load refuses a piece only while the clock is within a minute before the last write" {
  (idle, step, is_refused) = each(
    (0s, 40s, true),
    (0s, 59s, true),
    (0s, 61s, false),
    (5m, 5m + 40s, true),
    (5m, 5m + 61s, false),
  )
  with_sample(it => {
    move_clock(2h + 10s)
    expect add_piece(it.bo, it.b, 6).status() == 201
    move_clock(idle)
    move_clock(-step)
    expect shown(it.a)?.status == "waiting"
    booked = add_piece(it.bo, it.a, 6)
    expect if is_refused {
      booked.text_at("error") == "already_started"
    } else {
      booked.status() == 201
    }

    move_clock(-1h)
    expect add_piece(it.bo, it.a, 6).status() == 201
  })
}

test "a load can't be filled to an old capacity after the clock is set back" {
  with_table(() => {
    kiln = add_annealer()
    load = add_load(kiln, 10)
    vase = add_piece(manager(), load, 6)
    move_clock(11h)
    expect edit_annealer(kiln, "Blue", 500).status() == 200

    move_clock(-2h)
    expect add_piece(manager(), load, 6, area_cm2: 900).status() == 409
    expect manager().delete(path_of(vase)).status() == 204
  })
}

test "after the clock is set back, a load that missed a slower table is refused until it's sent again" {
  with_table(() => {
    load = add_load(add_annealer(), 10)
    expect add_piece(manager(), load, 12).status() == 201
    move_clock(11h)
    expect supply_table([(6, 4), (12, 9)]).status() == 200

    move_clock(-2h)
    refused = add_piece(manager(), load, 6)
    expect refused.status() == 409 and refused.text_at("error") == "conflict"
    expect supply_table([(6, 4), (12, 9)]).status() == 200
    expect add_piece(manager(), load, 6).text_at("expected_ready") == "{at(19)}"
  })
}

test "after the clock is set back, the manager can clear a load that can't take the table it missed" {
  with_table(() => {
    (ann, load) = (add_member("ann"), add_load(add_annealer(), 10))
    vases = [add_piece(ann, load, 12), add_piece(ann, load, 12)]
    move_clock(11h)
    expect supply_table([(6, 4), (12, 20)]).status() == 200

    move_clock(-2h)
    expect supply_table([(6, 4), (12, 20)]).text_at("error") == "breaks_promise"
    for vase in vases { expect manager().delete(path_of(vase)).status() == 204 }

    expect add_piece(ann, load, 12).text_at("expected_ready") == "{at(30)}"
  })
}

test "a piece that leaves a load which missed a table gets the new hours, and cuts nobody's" {
  with_sample(it => {
    thick = add_piece(it.ann, it.a, 12)
    move_clock(3h)
    expect supply_table([(6, 5)]).status() == 200
    move_clock(-3h)
    expect move_piece(it.ann, path_of(thick), it.c).text_at("error") == "conflict"
    expect move_piece(it.ann, path_of(it.vase), it.c).status() == 200
    expect shown(it.c)?.cycle_hours == 5
    expect move_piece(it.ann, path_of(thick), it.c).text_at("error") == "too_thick"
  })
}

test "after the clock is set back, a load that missed a hold takes it when it's sent again" {
  with_sample(it => {
    move_clock(3h)
    expect hold(it.k, 15).status() == 200
    move_clock(-3h)
    expect schedule(it.k, 7).text_at("error") == "conflict"
    expect add_piece(it.bo, it.a, 6).status() == 201
    expect_run(it.a, 8, 12)
    expect_run(it.b, 15, 19)

    expect hold(it.k, 15).status() == 200
    expect_run(it.a, 15, 19)
    expect schedule(it.k, 7).status() == 201
  })
}

test "after the clock is set back, an overrun starts no load during a hold that it missed" {
  with_sample(it => {
    move_clock(7h)
    expect hold(it.k, 20).status() == 200
    move_clock(-3h)
    expect_run(it.b, 12, 16)
    expect overrun(it.a, 13).status() == 200
    expect_run(it.b, 20, 24)
  })
}

test "after the clock is set back, a load keeps its overrun unless it's emptied" {
  with_sample(it => {
    move_clock(3h)
    expect overrun(it.a, 19).status() == 200
    move_clock(-3h)
    cup = add_piece(it.ann, it.a, 12)
    expect cup.text_at("promised_pickup") == "{at(25)}"
    expect supply_table([(6, 4), (12, 8)]).status() == 200
    expect_run(it.a, 8, 19)

    for piece in [it.vase, cup] { expect it.ann.delete(path_of(piece)).status() == 204 }
    expect_run(it.b, 12, 16)
  })
}

test "a lifted hold doesn't come back when the clock is set back" {
  with_sample(it => {
    before = manager().get("/annealers").body
    expect hold(it.k, 15).status() == 200
    move_clock(4h)
    lifted = lift_and_time(it.k)
    move_clock(-4h)
    expect manager().get("/annealers").body == before
    expect schedule(it.k, 7).text_at("starts") == "{at(7)}"
    expect shown(it.a)?.starts == lifted

    expect hold(it.k, 15).status() == 200
    expect_lifted(it.k)
    expect_run(it.a, 8, 12)
  })
}

test "an overrun doesn't bring a load forward to before its hold was lifted" {
  with_sample(it => {
    move_clock(3h)
    expect hold(it.k, 20).status() == 200
    move_clock(9h)
    lifted = lift_and_time(it.k)
    move_clock(-8h)
    expect overrun(it.a, 13).status() == 200
    expect shown(it.b)?.starts == lifted and shown(it.b)?.status == "waiting"

    expect overrun(it.a, 19).status() == 200
    expect_run(it.b, 19, 23)
    expect overrun(it.a, 13).status() == 200 and shown(it.b)?.starts == lifted
  })
}

test "a new hold replaces all that went before, even a lift" {
  with_sample(it => {
    move_clock(3h)
    expect hold(it.k, 20).status() == 200
    move_clock(9h)
    lifted = lift_and_time(it.k)
    expect shown(it.b)?.status == "cooling"
    move_clock(-8h)
    expect shown(it.b)?.starts == lifted and shown(it.b)?.status == "waiting"

    expect hold(it.k, 13).status() == 200
    expect_run(it.b, 13, 17)
    expect_run(it.a, 8, 12)
  })
}

// In the rest of this file, three loads miss a generated table, and a model says what's then
// refused and what isn't. It calls none of the server's code.

type Pick = Int where 0 <= it <= 11
type Thickness = Int where 1 <= it <= 3
type Hours = Int where 1 <= it <= 12

// A table gives a piece of n millimeters table[n - 1] hours.
type Needs = List<Hours> where 1 <= it.size <= 3
const first_table: List<Hours> = [2, 4, 9]

type Action = add(load: Pick, Thickness) | withdraw(load: Pick, piece: Pick)
type Actions = List<Action> where it.size <= 12

// `hours` is what the piece was given when it was booked.
data Glass { path: Text, mm: Int, hours: Int }
data Firing { id: Text, pieces: List<Glass> = [] }

fn cycle_of(pieces: [Glass]) -> Int { pieces.map(it => it.hours).max() else 0 }

fn are_cooled(pieces: [Glass], needs: [Hours]) -> Bool {
  pieces.all(it => needs.get(it.mm - 1) is some(hours) and hours <= cycle_of(pieces))
}

// A piece is taken unless the load would then run too short for something in it.
fn Firing.add(edit self, mm: Int, needs: [Hours]) {
  reply = add_piece(manager(), @id, mm, area_cm2: 1)
  if mm > needs.size {
    expect reply.text_at("error") == "too_thick"
  } else if are_cooled(@pieces + [Glass { path: "", mm, hours: needs[mm - 1] }], needs) {
    @pieces.push(Glass { path: path_of(reply), mm, hours: needs[mm - 1] })
  } else {
    expect reply.text_at("error") == "conflict"
  }
}

// A piece may go unless that takes away cooling which another one needs.
fn Firing.withdraw(edit self, index: Int, needs: [Hours]) {
  path = @pieces[index].path
  rest = @pieces.filter(it => it.path != path)
  reply = manager().delete(path)
  if cycle_of(rest) == cycle_of(@pieces) or are_cooled(rest, needs) {
    expect reply.status() == 204
    @pieces = rest
  } else {
    expect reply.text_at("error") == "conflict"
  }
}

fn supply(needs: [Hours]) {
  expect supply_table(List.filled_by(needs.size, i => (i + 1, Int(needs[i])))).status() == 200
}

test "a load that missed a table is refused only what would harm a piece, and can be emptied" (
  missed: Needs,
  actions: Actions,
) {
  set_time_limit(5m)
  with_server(() => {
    // With this much slack, no promise is ever in the way.
    kiln = add_annealer(slack_hours: 720)
    var firings = [10, 11, 12].map(hour => Firing { id: add_load(kiln, hour) })
    supply(first_table)
    for i, thicknesses in [[1, 3], [2, 2], [1, 2]] {
      for mm in thicknesses { firings[i].add(mm, first_table) }
    }

    needs = missed.sorted()
    move_clock(100h)
    supply(needs)
    move_clock(-100h)

    for action in actions {
      match action {
        :add(load, mm) => firings[load % 3].add(mm, needs)
        :withdraw(load, piece) => if not firings[load % 3].pieces.is_empty() {
          firings[load % 3].withdraw(piece % firings[load % 3].pieces.size, needs)
        }
      }

      board = manager().get("/loads")
      for i, firing in firings {
        expect board.int_at("loads.{i}.cycle_hours") == cycle_of(firing.pieces)
      }
    }

    // There's always a way out, even past the later loads that missed the table too.
    for firing in firings {
      for piece in firing.pieces.sorted_by(it => it.hours) {
        expect manager().delete(piece.path).status() == 204
      }
    }
  })
}
