// Runs generated actions on the server and on a plain model of the spec, and compares the two after
// each one. The model calls none of the server's code. It counts in whole hours, keeps no times,
// and replays an annealer's whole history to find out when a load runs.
import server/scenarios { Reply, TestClient, kill, move_clock, start }
import ./studio {
  add_annealer, add_member, add_piece, at, manager, path_of, schedule, supply_table, with_server,
}

with scenarios

const slack_hours = 3
const shelf_cm2 = 1_000

// Table t gives a piece of n millimeters tables[t][n - 1] hours.
const tables: List<List<Int>> = [[2, 4, 9], [1, 6, 7], [3, 3], [2, 5, 12]]

type Who = ann | bo | boss
type Pick = Int where 0 <= it <= 11
type Thickness = Int where 1 <= it <= 3
type Hundreds = Int where 1 <= it <= 5

type Action =
  | plan(kiln: Pick, hours_ahead: Pick)
  | cancel(load: Pick)
  | add(Who, load: Pick, Thickness, Hundreds)
  | withdraw(Who, load: Pick, piece: Pick)
  | supply(Pick)
  | pass(hours: Pick)
  | crash

type Actions = List<Action> where it.size <= 24

data Glass { path: Text, owner: Who, mm: Int, cm2: Int, promised: Int }
data Firing { id: Text, kiln: Int, planned: Int, needs: List<Int>, pieces: List<Glass> = [] }

// `firings` is sorted by planned start.
data Model { now: Int = 0, needs: List<Int>, firings: List<Firing> = [] }

fn Model.times(self, index: Int) -> (Int, Int) {
  var starts = 0, ends = 0
  for firing in @firings[..index + 1] {
    if firing.kiln != @firings[index].kiln { continue }
    starts = max(firing.planned, ends)
    ends = starts
      + if firing.pieces.map(it => it.mm).max() is some(mm) { firing.needs[mm - 1] } else { 0 }
  }

  (starts, ends)
}

fn Model.has_started(self, index: Int) -> Bool { @times(index).0 <= @now }

// Returns the error that a change which led here should get.
fn Model.fault(self) -> Str? {
  if @firings.any(it => it.pieces.any(piece => piece.mm > it.needs.size)) { return "too_thick" }
  if @firings.any(it => it.pieces.sum(piece => piece.cm2) > shelf_cm2) { return "no_room" }
  for i, firing in @firings {
    if firing.pieces.any(piece => piece.promised < @times(i).1) { return "breaks_promise" }
  }

  none
}

// Returns whether the request was meant to succeed.
fn answered(reply: Reply, error: Str?) -> Bool {
  if error is some(code) {
    expect reply.text_at("error") == code
  } else {
    expect reply.status() < 300
  }

  error is none
}

data Studio { kilns: List<Text>, people: List<TestClient> }

fn Model.plan(edit self, studio: Studio, kiln: Int, planned: Int) {
  reply = schedule(studio.kilns[kiln], planned)
  is_taken = @firings.any(it => it.kiln == kiln and it.planned == planned)
  if answered(reply, if is_taken { "time_taken" } else { none }) {
    @firings.push(Firing { id: reply.text_at("id"), kiln, planned, needs: @needs })
    @firings.sort_by(it => it.planned)
  }
}

fn Model.cancel(edit self, index: Int) {
  reply = manager().delete("/loads/{@firings[index].id}")
  if @has_started(index) {
    _ = answered(reply, "already_started")
  } else if answered(reply, if @firings[index].pieces.is_empty() { none } else { "not_empty" }) {
    _ = @firings.remove(index)
  }
}

fn Model.add(edit self, studio: Studio, owner: Who, index: Int, mm: Int, cm2: Int) {
  reply = add_piece(studio.people[Int(owner)], @firings[index].id, mm, cm2)
  if @has_started(index) {
    _ = answered(reply, "already_started")
    return
  }

  var tried = copy self
  tried.firings[index].pieces.push(Glass { path: "", owner, mm, cm2, promised: Int.max_value() })
  if answered(reply, tried.fault()) {
    promised = tried.times(index).1 + slack_hours
    expect reply.text_at("promised_pickup") == "{at(promised)}"
    @firings[index].pieces.push(Glass { path: path_of(reply), owner, mm, cm2, promised })
  }
}

fn Model.withdraw(edit self, studio: Studio, who: Who, index: Int, pick: Int) {
  pieces = @firings[index].pieces
  if pieces.is_empty() { return }
  piece = pieces[pick % pieces.size]
  reply = studio.people[Int(who)].delete(piece.path)
  if @has_started(index) {
    _ = answered(reply, "already_started")
  } else if answered(reply, if who == :boss or who == piece.owner { none } else { "forbidden" }) {
    @firings[index].pieces.retain(it => it.path != piece.path)
  }
}

fn Model.supply(edit self, needs: [Int]) {
  reply = supply_table(List.filled_by(needs.size, i => (i + 1, needs[i])))
  var tried = Model { ..self, needs }
  for i in 0..@firings.size {
    if not @has_started(i) { tried.firings[i].needs = needs }
  }

  // A table can have two faults, and which of them is reported isn't specified.
  expect reply.status() == if tried.fault() is none { 200 } else { 409 }
  if tried.fault() is none { self = tried }
}

fn Model.act(edit self, studio: Studio, action: Action) {
  count = @firings.size
  match action {
    :plan(kiln, ahead) => @plan(studio, Int(kiln == 1), @now + 1 + ahead)
    :cancel(load) => if count > 0 { @cancel(load % count) }
    :add(who, load, mm, hundreds) => if count > 0 {
      @add(studio, who, load % count, mm, hundreds * 100)
    }
    :withdraw(who, load, piece) => if count > 0 { @withdraw(studio, who, load % count, piece) }
    :supply(table_number) => @supply(tables[table_number % tables.size])
    :pass(hours) => {
      move_clock(hours * 1h)
      @now += hours
    }
    :crash => {
      kill()
      start([])
    }
  }
}

fn Model.compare(self) {
  expect @fault() is none
  board = manager().get("/loads")
  var unfinished = 0
  for i, firing in @firings {
    (starts, ends) = @times(i)
    if ends <= @now { continue }
    unfinished += 1
    row = List
        .filled_by(board.int_at("loads.size"), n => "loads.{n}")
        .first_where(it => board.text_at("{it}.id") == firing.id)
      else panic("a load is missing")
    expect board.text_at("{row}.starts") == "{at(starts)}"
    expect board.text_at("{row}.ends") == "{at(ends)}"
    expect board.int_at("{row}.piece_count") == firing.pieces.size
    expect board.int_at("{row}.free_cm2") == shelf_cm2 - firing.pieces.sum(piece => piece.cm2)
  }

  expect board.int_at("loads.size") == unfinished
}

test "the server agrees with a plain model" (actions: Actions) {
  set_time_limit(5m)
  with_server(() => {
    studio = Studio {
      kilns: [add_annealer(slack_hours), add_annealer(slack_hours)],
      people: [add_member("ann"), add_member("bo"), manager()],
    }

    // Start with a crowded annealer, so that a few actions can reach a promise.
    var model = Model { needs: [] }
    model.supply(tables[0])
    for planned in [4, 6, 7, 12] { model.plan(studio, 0, planned) }
    for index in [1, 3] { model.add(studio, :ann, index, 2, 400) }

    for action in actions {
      model.act(studio, action)
      model.compare()
    }
  })
}
