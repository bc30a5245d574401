// Runs generated actions on the server and on a plain model of the spec, and compares the two after
// each one. The model calls none of the server's code. It keeps no loads' times, and
// replays an annealer's whole history to find out when a load runs.
import server/scenarios { Reply, TestClient, kill, move_clock, start }
import ./replies { expect_broken_at, lift_and_time, read_board }
import ./studio {
  add_annealer, add_member, add_piece, at, hold, manager, move_piece, overrun, schedule,
  supply_table, with_server,
}

with scenarios

const slack_hours = 3
const shelf_cm2 = 1_000

// Table t gives a piece of n millimeters tables[t][n - 1] hours.
const tables: List<List<Int>> = [[2, 4, 9], [1, 6, 7], [3, 3], [2, 5, 12]]

type Who = ann | bo | boss
type Pick = Int where 0 <= it <= 11
type Thickness = Int where 1 <= it <= 3
type Hundreds = Int where 1 <= it <= 5

type Action =
  | plan(kiln: Pick, hours_ahead: Pick)
  | cancel(load: Pick)
  | add(Who, load: Pick, Thickness, Hundreds)
  | withdraw(Who, load: Pick, piece: Pick)
  | move(Who, load: Pick, piece: Pick, to: Pick)
  | hold(kiln: Pick, hours_ahead: Pick)
  | lift(kiln: Pick)
  | overrun(load: Pick, hours_ahead: Pick)
  | supply(Pick)
  | pass(hours: Pick)
  | crash

type Actions = List<Action> where it.size <= 24

data Glass { id: Text, owner: Who, mm: Int, cm2: Int, promised: Moment }

data Firing {
  id: Text,
  kiln: Int,
  planned: Int,
  needs: List<Int>,
  held: Moment,
  overrun: Int? = none,
  pieces: List<Glass> = [],
}

// `firings` is sorted by planned start.
data Model { now: Int = 0, needs: List<Int>, holds: List<Moment>, firings: List<Firing> = [] }

fn Model.times(self, index: Int) -> (Moment, Moment) {
  var starts = at(0), ends = at(0)
  for firing in @firings[..index + 1] {
    if firing.kiln != @firings[index].kiln { continue }
    starts = max(max(at(firing.planned), firing.held), ends)
    ends = starts
      + if firing.pieces.map(it => it.mm).max() is some(mm) {
        firing.needs[mm - 1] * 1h
      } else {
        0h
      }

    if firing.overrun is some(until) { ends = at(until) }
  }

  (starts, ends)
}

// Requests take a few milliseconds each, so the clock is a little past hour `now`, and so is any
// time that follows from a lift.
fn Model.has_passed(self, time: Moment) -> Bool { time < at(@now + 1) }

fn Model.has_started(self, index: Int) -> Bool { @has_passed(@times(index).0) }

fn Model.ready(self, piece: Glass) -> Moment? {
  @times(try @firings.find_where(firing => firing.pieces.has(piece))).1
}

// Returns the first load with a piece that's ready after both its promise and its time `before`,
// and the earliest such promise in it.
fn Model.harm(self, before: Model) -> (Int, Moment)? {
  for i, firing in @firings {
    harmed = firing.pieces.filter(it => max(it.promised, before.ready(it) else at(0)) < @times(i).1)
    if harmed.map(it => it.promised).min() is some(promised) { return (i, promised) }
  }

  none
}

// Returns the error that a change which led here should get.
fn Model.fault(self, before: Model) -> Str? {
  if @firings.any(it => it.pieces.any(piece => piece.mm > it.needs.size)) { return "too_thick" }
  if @firings.any(it => it.pieces.sum(piece => piece.cm2) > shelf_cm2) { return "no_room" }
  if @harm(before) is none { none } else { "breaks_promise" }
}

// Returns whether the request was meant to succeed.
fn answered(reply: Reply, error: Str?) -> Bool {
  if error is some(code) {
    expect reply.text_at("error") == code
  } else {
    expect reply.status() < 300
  }

  error is none
}

// Like `answered`, for a booking or a move that would lead to `tried`.
fn Model.allows(self, tried: Model, reply: Reply) -> Bool {
  if tried.fault(self) == "breaks_promise" and tried.harm(self) is some((index, promised)) {
    expect_broken_at(reply, @firings[index].id, promised, tried.times(index).1)
  }

  answered(reply, tried.fault(self))
}

data Studio { kilns: List<Text>, people: List<TestClient> }

fn Model.plan(edit self, studio: Studio, kiln: Int, planned: Int) {
  reply = schedule(studio.kilns[kiln], planned)
  is_taken = @firings.any(it => it.kiln == kiln and it.planned == planned)
  if answered(reply, if is_taken { "time_taken" } else { none }) {
    @firings.push(Firing {
      id: reply.text_at("id"),
      kiln,
      planned,
      needs: @needs,
      held: @holds[kiln],
    })

    @firings.sort_by(it => it.planned)
  }
}

fn Model.cancel(edit self, index: Int) {
  reply = manager().delete("/loads/{@firings[index].id}")
  if @has_started(index) {
    _ = answered(reply, "already_started")
  } else if answered(reply, if @firings[index].pieces.is_empty() { none } else { "not_empty" }) {
    _ = @firings.remove(index)
  }
}

fn Model.add(edit self, studio: Studio, owner: Who, index: Int, mm: Int, cm2: Int) {
  reply = add_piece(studio.people[Int(owner)], @firings[index].id, mm, cm2)
  if @has_started(index) {
    _ = answered(reply, "already_started")
    return
  }

  var tried = copy self
  tried.firings[index].pieces.push(Glass { id: "", owner, mm, cm2, promised: at(1_000_000) })
  if @allows(tried, reply) {
    promised = tried.times(index).1 + slack_hours * 1h
    expect reply.text_at("promised_pickup") == "{promised}"
    @firings[index].pieces.push(Glass { id: reply.text_at("id"), owner, mm, cm2, promised })
  }
}

fn Model.withdraw(edit self, studio: Studio, who: Who, index: Int, pick: Int) {
  pieces = @firings[index].pieces
  if pieces.is_empty() { return }
  piece = pieces[pick % pieces.size]
  reply = studio.people[Int(who)].delete("/loads/{@firings[index].id}/pieces/{piece.id}")
  if @has_started(index) {
    _ = answered(reply, "already_started")
  } else if answered(reply, if who == :boss or who == piece.owner { none } else { "forbidden" }) {
    @firings[index].pieces.retain(it => it != piece)
  }
}

fn Model.move(edit self, studio: Studio, who: Who, index: Int, pick: Int, to: Int) {
  pieces = @firings[index].pieces
  if pieces.is_empty() { return }
  piece = pieces[pick % pieces.size]
  path = "/loads/{@firings[index].id}/pieces/{piece.id}"
  reply = move_piece(studio.people[Int(who)], path, @firings[to].id)

  var tried = copy self
  tried.firings[index].pieces.retain(it => it != piece)
  tried.firings[to].pieces.push(piece)
  if to == index {
    expect reply.status() == 400
  } else if @has_started(index) {
    _ = answered(reply, "already_started")
  } else if who != :boss and who != piece.owner {
    _ = answered(reply, "forbidden")
  } else if @has_started(to) {
    _ = answered(reply, "already_started")
  } else if @allows(tried, reply) {
    expect reply.text_at("promised_pickup") == "{piece.promised}"
    self = tried
  }
}

fn Model.hold(edit self, studio: Studio, kiln: Int, until: Int) {
  expect hold(studio.kilns[kiln], until).status() == 200
  @keep_waiting(kiln, at(until))
}

// The loads that were waiting are free to go, from now on.
fn Model.lift(edit self, studio: Studio, kiln: Int) {
  lifted = lift_and_time(studio.kilns[kiln])
  before = copy self
  if not @has_passed(@holds[kiln]) { @keep_waiting(kiln, lifted) }
  expect every i in 0..@firings.size { @times(i).1 <= before.times(i).1 }
}

fn Model.keep_waiting(edit self, kiln: Int, until: Moment) {
  before = copy self
  @holds[kiln] = until
  for i, firing in before.firings {
    if firing.kiln == kiln and not before.has_started(i) { @firings[i].held = until }
  }
}

fn Model.overrun(edit self, index: Int, until: Int) {
  firing = @firings[index]
  cycle = firing.pieces.map(it => firing.needs[it.mm - 1]).max() else 0
  var passed = List<Firing>()
  for i in index + 1..@firings.size {
    if @firings[i].kiln == firing.kiln and @has_started(i) { passed.push(@firings[i]) }
  }

  error: Str? = if not @has_started(index) {
    "not_started"
  } else if cycle == 0 or passed.any(it => not it.pieces.is_empty()) {
    "too_late"
  } else if at(until) < @times(index).0 + cycle * 1h {
    "too_short"
  } else {
    none
  }

  if answered(overrun(firing.id, until), error) {
    @firings[index].overrun = until

    // The empty ones that lapsed stay off the board, and take no pieces.
    @firings.retain(it => not passed.has(it))
    for lapsed in passed { expect add_piece(manager(), lapsed.id, 1).status() == 404 }
  }
}

fn Model.supply(edit self, needs: [Int]) {
  reply = supply_table(List.filled_by(needs.size, i => (i + 1, needs[i])))
  var tried = Model { ..self, needs }
  for i in 0..@firings.size {
    if not @has_started(i) { tried.firings[i].needs = needs }
  }

  // A table can have two faults, and which of them is reported isn't specified.
  expect reply.status() == if tried.fault(self) is none { 200 } else { 409 }
  if tried.fault(self) is none { self = tried }
}

fn Model.act(edit self, studio: Studio, action: Action) {
  count = @firings.size
  match action {
    :plan(kiln, ahead) => @plan(studio, Int(kiln == 1), @now + 1 + ahead)
    :cancel(load) => if count > 0 { @cancel(load % count) }
    :add(who, load, mm, hundreds) => if count > 0 {
      @add(studio, who, load % count, mm, hundreds * 100)
    }
    :withdraw(who, load, piece) => if count > 0 { @withdraw(studio, who, load % count, piece) }
    :move(who, load, piece, to) => if count > 0 {
      @move(studio, who, load % count, piece, to % count)
    }
    :hold(kiln, ahead) => @hold(studio, Int(kiln == 1), @now + 1 + 2 * ahead)
    :lift(kiln) => @lift(studio, Int(kiln == 1))
    :overrun(load, ahead) => if count > 0 { @overrun(load % count, @now + 1 + ahead) }
    :supply(table_number) => @supply(tables[table_number % tables.size])
    :pass(hours) => {
      move_clock(hours * 1h)
      @now += hours
    }
    :crash => {
      kill()
      start([])
    }
  }
}

fn Model.compare(self) {
  expect @fault(self) is none
  board = read_board()
  var unfinished = 0, late = List<Text>()
  for i, firing in @firings {
    (starts, ends) = @times(i)
    if @has_passed(ends) { continue }
    unfinished += 1
    entry = board.entry(firing.id) else panic("a load is missing")
    expect entry.starts == starts and entry.ends == ends
    expect entry.piece_count == firing.pieces.size
    expect entry.free_cm2 == shelf_cm2 - firing.pieces.sum(piece => piece.cm2)
    late_here = firing.pieces.filter(piece => piece.promised < ends).map(piece => piece.id)
    expect entry.late_count == late_here.size
    late += late_here
  }

  listed = manager().get("/late-pieces")
  ids = List.filled_by(listed.int_at("pieces.size"), n => listed.text_at("pieces.{n}.id"))
  expect ids.sorted() == late.sorted()
  expect board.loads.size == unfinished
}

test "the server agrees with a plain model" (is_delayed: Bool, actions: Actions) {
  set_time_limit(5m)
  with_server(() => {
    studio = Studio {
      kilns: [add_annealer(slack_hours), add_annealer(slack_hours)],
      people: [add_member("ann"), add_member("bo"), manager()],
    }

    // Start with a crowded annealer, so that a few actions can reach a promise.
    var model = Model { needs: [], holds: [at(0), at(0)] }
    model.supply(tables[0])
    for planned in [4, 6, 7, 12] { model.plan(studio, 0, planned) }
    for index in [1, 3] { model.add(studio, :ann, index, 2, 400) }
    if is_delayed { model.hold(studio, 0, 12) }

    for action in actions {
      model.act(studio, action)
      model.compare()
    }
  })
}

type Thin = Int where 1 <= it <= 2
type Lineup = List<Thin?> where it.size <= 4
type Reports = List<(Pick, Pick)> where 1 <= it.size <= 4

// The actions above seldom let a load lapse behind one that can overrun, so this sets that up.
test "glass can be reported as cooling until other glass starts" (
  behind: Lineup,
  reports: Reports,
) {
  set_time_limit(5m)
  with_server(() => {
    studio = Studio { kilns: [add_annealer(slack_hours)], people: [add_member("ann")] }
    var model = Model { needs: [], holds: [at(0)] }
    model.supply(tables[0])
    for index, thickness in [some(Thin(1))] + behind {
      model.plan(studio, 0, 1 + 3 * index)
      if thickness is some(mm) { model.add(studio, :ann, index, mm, 100) }
    }

    for (hours, ahead) in reports {
      model.act(studio, :pass(hours))
      for index in reverse 0..model.firings.size {
        model.overrun(index, model.now + 1 + ahead)
        model.compare()
      }
    }
  })
}
