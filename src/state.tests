// These tests break each rule in `State.rules` on purpose. The routes never do, so nothing else
// would notice if a rule were weakened or removed.
import ./cooling { Hours, Row }

// Returns the name of the rule that refuses this edit, or none if it's allowed.
fn broken_rule(before: State, user: Str, make_edit: fn(edit State)) -> Text? {
  role = if user == "manager" { manager_role } else { member_role }
  var after = copy before, tx = saved_state.fake_tx(user, Moment.epoch(), role)
  make_edit(edit after)
  saved_state.run_rules(before, after, edit tx)
  tx.broken_rule.map(broken => "{broken.text()}")
}

const kiln = Annealer { name: "Big Blue", capacity_cm2: 1_000, slack_hours: 6 }

// Returns a table in which any thickness takes that long.
fn taking(hours: Hours) -> CoolingTable {
  CoolingTable.of([Row { up_to_mm: 1_000, hours }]) else panic("one row is in order")
}

test "only the manager sets up the studio" {
  rule = "only the manager sets up the studio"
  expect broken_rule(State {}, "manager", state => state.annealers.put("a", kiln)) is none
  expect broken_rule(State {}, "ann", state => state.annealers.put("a", kiln)) == rule

  member = Member { name: "Bo", token_hash: "00" }
  expect broken_rule(State {}, "ann", state => state.members.put("bo", member)) == rule
  expect broken_rule(State {}, "ann", state => { state.cooling = taking(4) }) == rule
}
