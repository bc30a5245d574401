// These tests break each rule in `State.rules` on purpose. The routes never do, so nothing else
// would notice if a rule were weakened or removed.
import ./cooling { Hours, Row }
import ./glass { batch, hour, piece }

// Returns the name or message of the rule that refuses this edit, or none if it's allowed.
fn broken_rule(before: State, user: Str, make_edit: fn(edit State)) -> Text? {
  role = if user == "manager" { manager_role } else { member_role }
  var after = copy before, tx = saved_state.fake_tx(user, Moment.epoch(), role)
  make_edit(edit after)
  saved_state.run_rules(before, after, edit tx)
  tx.broken_rule.map(broken => "{broken.text()}")
}

const kiln = Annealer { name: "Big Blue", capacity_cm2: 1_000, slack_hours: 6 }

// Returns a table in which any thickness takes that long.
fn taking(hours: Hours) -> CoolingTable {
  CoolingTable.of([Row { up_to_mm: 1_000, hours }]) else panic("one row is in order")
}

test "only the manager sets up the studio" {
  rule = "only the manager sets up the studio"
  expect broken_rule(State {}, "manager", state => state.annealers.put("a", kiln)) is none
  expect broken_rule(State {}, "ann", state => state.annealers.put("a", kiln)) == rule

  member = Member { name: "Bo", token_hash: "00" }
  expect broken_rule(State {}, "ann", state => state.members.put("bo", member)) == rule
  expect broken_rule(State {}, "ann", state => { state.cooling = taking(4) }) == rule
}

fn load_at(planned: Int, pieces: [Piece]) -> Load { Load(batch(planned, pieces), hour(-99)) }

// Ann has a piece in load "a", which runs for four hours from `planned`.
fn with_load(planned: Int) -> State {
  var state = State { cooling: taking(4) }
  state.annealers.put("kiln", kiln)
  state.loads.put("a", load_at(planned, [piece("vase", 4, 99)]))
  state
}

test "only the manager schedules, reschedules or cancels a load" {
  rule = "only the manager sets up the studio"
  later = load_at(11, [piece("vase", 4, 99)])
  expect broken_rule(with_load(10), "ann", state => state.loads.put("b", load_at(20, []))) == rule
  expect broken_rule(with_load(10), "ann", state => state.loads.put("a", later)) == rule
  expect broken_rule(with_load(10), "ann", state => state.loads.remove("a")) == rule
}

fn remove_with_vase(edit state: State) {
  state.last_withdrawn = "vase"
  state.loads.remove("a")
}

const stays_started = "a started load can only overrun, or be removed if it's empty"

test "a load that has started can't be added or removed" {
  expect broken_rule(with_load(1), "manager", remove_with_vase) is none
  expect broken_rule(with_load(0), "manager", remove_with_vase) == stays_started
  expect broken_rule(State {}, "manager", state => state.loads.put("a", load_at(0, [])))
    == stays_started
}

test "only a report removes a load that has started, and only if it's empty" {
  (is_empty, reports, is_allowed) = each((true, 1, true), (true, 0, false), (false, 1, false))
  var before = with_load(0)
  if is_empty { before.loads.put("a", load_at(0, [])) }
  broken = broken_rule(before, "manager", state => {
    remove_with_vase(edit state)
    state.reports = reports
  })

  expect if is_allowed { broken is none } else { broken == stays_started }
}

test "an annealer runs one load at a time" {
  rule = "an annealer runs one load at a time"
  bowl = Piece { ..piece("bowl", 4, 99), owner: "manager" }
  planned = each(6, 7, 13, 14)
  broken =
    broken_rule(with_load(10), "manager", state => state.loads.put("b", load_at(planned, [bowl])))
  expect if planned is 7 | 13 { broken == rule } else { broken is none }
}

// Returns the rule that stops this user from replacing the pieces in Ann's load.
fn refill(user: Str, pieces: [Piece], withdrawn: Text? = none) -> Text? {
  broken_rule(with_load(10), user, state => {
    state.loads.put("a", load_at(10, pieces))
    state.last_withdrawn = withdrawn
  })
}

test "a promise never changes" {
  expect refill(each("ann", "manager"), [piece("vase", 4, each(98, 100))])
    == "a promise never changes"
}

test "a member adds and withdraws only their own pieces" {
  rule = "a member adds and withdraws only their own pieces"
  both = [piece("vase", 4, 99), piece("bowl", 4, 99)]
  expect refill("ann", both) is none and refill("bo", both) == rule
  expect refill(each("ann", "manager"), [], "vase") is none and refill("bo", [], "vase") == rule
}

test "a load gets the cycle that its thickest piece needs" {
  rule = "{missed_table}"
  expect refill("ann", [piece("vase", 3, 99)]) == rule
  expect broken_rule(with_load(10), "manager", state => { state.cooling = taking(5) }) == rule
  expect broken_rule(with_load(-1), "manager", state => { state.cooling = taking(5) }) is none
}

test "a load that missed a table may lose a piece, but can't gain one or run shorter" {
  (vase, bowl, cup) = (piece("vase", 4, 99), piece("bowl", 3, 99), piece("cup", 3, 99))
  var behind = State { ..with_load(10), cooling: taking(5) }
  behind.loads.put("a", load_at(10, [vase, bowl]))

  (pieces, withdrawn, is_allowed) = each(
    ([vase][..], "bowl", true),
    ([bowl][..], "vase", false),
    ([vase, bowl, cup][..], "", false),
  )
  broken = broken_rule(behind, "ann", state => {
    state.loads.put("a", load_at(10, pieces))
    state.last_withdrawn = withdrawn
  })

  expect if is_allowed { broken is none } else { broken == "{missed_table}" }
}

test "a load is filled to its annealer's capacity" {
  (annealer, capacity_cm2) = each(("kiln", 999), ("kiln", 1_001), ("nowhere", 1_000))
  other = Load(load.Batch(annealer, capacity_cm2, hour(10)), hour(0))
  for id in ["a", "b"] {
    var state = with_load(20)
    state.loads.put("a", load_at(20, []))
    expect broken_rule(state, "manager", it => it.loads.put(id, other)) == "{missed_resize}"
  }
}

test "a capacity doesn't change under a waiting load" {
  rule = "a capacity doesn't change under a waiting load"
  resized = Annealer { ..kiln, capacity_cm2: each(999, 1_001) }
  expect broken_rule(with_load(1), "manager", it => it.annealers.put("kiln", resized)) == rule
  expect broken_rule(with_load(1), "manager", it => it.annealers.remove("kiln")) == rule
  expect broken_rule(with_load(0), "manager", it => it.annealers.put("kiln", resized)) is none
  expect broken_rule(with_load(1), "manager", it => it.annealers.put("other", resized)) is none
}

const stays_booked = "a piece stays as it was booked until it's withdrawn"

test "not even its owner or the manager can drop a piece without withdrawing it" {
  (user, withdrawn) = (each("ann", "manager"), each(none, some("bowl")))
  expect refill(user, [], withdrawn) == stays_booked
  expect refill(user, [piece("bowl", 4, 99)], withdrawn) == stays_booked
  expect broken_rule(with_load(10), "manager", state => state.loads.remove("a")) == stays_booked
}

test "a withdrawal takes no other piece with it" {
  var both = with_load(10)
  both.loads.put("a", load_at(10, [piece("vase", 4, 99), piece("bowl", 4, 99)]))
  expect broken_rule(both, "manager", remove_with_vase) == stays_booked
}

test "only a booked piece's hours can change" {
  vase = piece("vase", 4, 99)
  expect refill("manager", [Piece { ..vase, hours: 5 }]) is none
  for changed in [
    Piece { ..vase, owner: "bo" },
    Piece { ..vase, label: "bowl" },
    Piece { ..vase, thickness_mm: 3 },
    Piece { ..vase, area_cm2: 99 },
  ] {
    expect refill("manager", [changed], each(none, some("vase"))) == stays_booked
  }
}

const no_later = "only a report makes a piece late, or later"

test "only a report makes a piece late, or later" {
  (promised, hours, is_allowed) = each((15, 5, true), (15, 6, false), (9, 4, true), (9, 5, false))
  var before = with_load(10)
  vase = piece("vase", 4, promised)
  before.loads.put("a", load_at(10, [vase]))
  bowl = piece("bowl", hours, 99)
  broken = broken_rule(before, "manager", state => state.loads.put("a", load_at(10, [vase, bowl])))
  expect if is_allowed { broken is none } else { broken == no_later }
}

test "a new piece is never late" {
  expect refill("ann", [piece("vase", 4, 99), piece("bowl", 4, 13)]) == no_later
}

test "only the manager reports a delay, which may make a piece late" {
  rule = "only the manager sets up the studio"
  (user, expected) = each(("manager", none), ("ann", some(rule)))
  expect broken_rule(with_load(10), user, state => { _ = state.hold("kiln", hour(200), hour(0)) })
    == expected

  var before = with_load(10)
  before.annealers.put("kiln", Annealer { ..kiln, held_until: hour(11) })
  held = Load(batch(10, [piece("vase", 4, 99)]).with_not_before(hour(11)), hour(0))
  expect broken_rule(before, user, state => state.loads.put("a", held)) == expected
}

test "only a report changes a started load, and then only its end, to a time ahead" {
  (vase, bowl) = (piece("vase", 4, 99), piece("bowl", 4, 99))
  (changed, reports, is_allowed) = each(
    (Load(batch(-9, [vase]).with_overrun(hour(1)), hour(-9)), 1, true),
    (Load(batch(-9, [vase]).with_overrun(hour(1)), hour(-9)), 0, false),
    (Load(batch(-9, [vase]).with_overrun(hour(0)), hour(-9)), 1, false),
    (Load(batch(-9, [vase]).with_overrun(hour(9)), hour(1)), 1, false),
    (Load(batch(-9, [vase, bowl]).with_overrun(hour(1)), hour(-9)), 1, false),
  )
  broken = broken_rule(with_load(-9), "manager", state => {
    state.loads.put("a", changed)
    state.reports = reports
  })

  expect if is_allowed { broken is none } else { broken == stays_started }
}

test "only a report changes an overrun" {
  (reports, expected) = each((1, none), (0, some("only a report changes an overrun")))
  longer = Load(batch(10, [piece("vase", 4, 99)]).with_overrun(hour(15)), hour(0))
  broken = broken_rule(with_load(10), "manager", state => {
    state.loads.put("a", longer)
    state.reports = reports
  })

  expect broken == expected
}

// Returns the rule that stops a move of the vase which leaves these pieces in the two loads.
fn move_vase(left: [Piece], joined: [Piece], planned: Int = 20) -> Text? {
  var before = with_load(10)
  before.loads.put("b", load_at(planned, []))
  broken_rule(before, "manager", state => {
    state.loads.put("a", load_at(10, left))
    state.loads.put("b", load_at(planned, joined))
    state.last_move = Move { piece: "vase", from: "a", to: "b" }
  })
}

test "a moved piece has to arrive as it left, and unharmed" {
  vase = piece("vase", 4, 99)
  expect move_vase([], [vase]) is none
  expect move_vase([], []) == stays_booked
  expect move_vase([], [piece("vase", 4, 100)]) == stays_booked
  expect move_vase([], [Piece { ..vase, owner: "bo" }]) == stays_booked
  expect move_vase([piece("bowl", 4, 99)], [vase]) == stays_booked
  expect move_vase([], [vase], planned: 96) == no_later
}

// Returns the rule that stops a lift which leaves Ann's load like this. It was planned for hour -5,
// and is held until 20.
fn lift_leaving(user: Str, lifted: Load) -> Text? {
  var before = with_load(-5)
  _ = before.hold("kiln", hour(20), hour(-9))
  broken_rule(before, user, state => {
    state.annealers.put("kiln", kiln)
    state.loads.put("a", lifted)
  })
}

fn vase_from(starts: Moment) -> Load { Load(batch(-5, [piece("vase", 4, 99)]), starts) }

test "only the manager lifts a hold, which may start a load now, but not in the past" {
  expect lift_leaving("manager", vase_from(hour(0))) is none
  expect lift_leaving("ann", vase_from(hour(0))) == "only the manager sets up the studio"
  expect lift_leaving("manager", vase_from(hour(0) - 1us)) == stays_started
}

test "a lift makes no piece ready later, even within its promise" {
  expect lift_leaving("manager", vase_from(hour(20))) is none
  expect lift_leaving("manager", vase_from(hour(20) + 1us)) == "a lift makes no piece ready later"
}

test "a load keeps its hold or its lift until its annealer is held again" {
  rule = "a load keeps its hold or its lift until its annealer is held again"
  (of_annealer, of_load, expected) = each<(Int?, Int?, Str?)>(
    (none, some(18), none),
    (none, none, some(rule)),
    (none, some(13), some(rule)),
    (some(13), some(13), none),
    (some(13), some(12), some(rule)),
  )
  vase = batch(10, [piece("vase", 4, 99)])
  var before = with_load(10)
  before.loads.put("a", Load(vase.with_not_before(hour(18)), hour(0)))
  updated = if of_load is some(time) { vase.with_not_before(hour(time)) } else { vase }
  broken = broken_rule(before, "manager", state => {
    state.annealers.put("kiln", Annealer { ..kiln, held_until: of_annealer.map(it => hour(it)) })
    state.loads.put("a", Load(updated, hour(0)))
    state.reports += 1
  })

  expect broken == expected
}
