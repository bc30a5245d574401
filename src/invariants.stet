// What's true of all the saved loads together. A new studio starts out so, and `State.rules` has
// every change prove that it stays so. None of this runs.
part of state

// **One load at a time.** Of any two loads in an annealer, the one that's planned first ends before
// the other starts.
spec fn State.runs_in_turn(self) -> Bool {
  every a: Text, b: Text {
    if a != b
        and @loads.row(a) is some(first)
        and @loads.row(b) is some(second)
        and is_at_or_behind(second, first) {
      first.batch.planned < second.batch.planned and first.ends <= second.starts
    }
  }
}

// **No needless wait.** A load starts when it was planned to, or just as its hold or an earlier
// load ends. So a booking that keeps its load's start gives up no time that could have saved a
// promise.
spec fn State.has_no_gaps(self) -> Bool {
  every id: Text {
    if @loads.row(id) is some(load) { @starts_promptly(load) }
  }
}

spec fn State.starts_promptly(self, load: Load) -> Bool {
  waits_for_no_load(load) or any id: Text { @holds_up(id, load) }
}

spec fn waits_for_no_load(load: Load) -> Bool {
  load.starts == load.batch.planned or load.batch.not_before == load.starts
}

spec fn State.holds_up(self, id: Text, load: Load) -> Bool {
  @ends_ahead(id, load.batch.annealer, load.batch.planned, load.starts)
}

// Whether the load with this id is ahead of that place in the annealer, and ends at that time.
spec fn State.ends_ahead(self, id: Text, annealer: Text, planned: Moment, time: Moment) -> Bool {
  @loads.row(id) is some(earlier)
    and earlier.batch.annealer == annealer
    and earlier.batch.planned < planned
    and earlier.ends == time
}

// Whether every load ahead of that place in the annealer has ended by that time.
spec fn State.is_free_by(self, annealer: Text, planned: Moment, time: Moment) -> Bool {
  every id: Text {
    if @loads.row(id) is some(load)
        and load.batch.annealer == annealer
        and load.batch.planned < planned {
      load.ends <= time
    }
  }
}

spec fn State.is_free_for(self, load: Load) -> Bool {
  @is_free_by(load.batch.annealer, load.batch.planned, load.starts)
}

// **Nothing cracks, it all fits, and holds are kept.** Each waiting load goes by the table in
// force, and has its annealer's capacity and hold. Load and Batch then claim that it runs for those
// hours, fits that shelf and waits for that hold.
spec fn State.is_up_to_date(self, now: Moment) -> Bool {
  every id: Text {
    if @loads.row(id) is some(load) and now < load.starts {
      goes_by(@cooling, load)
        and @annealers.row(load.batch.annealer) is some(annealer)
        and annealer.capacity_cm2 == load.batch.capacity_cm2
        and has_hold(load, annealer.held_until, now)
    }
  }
}

// This part of being up to date is what lets an empty load be canceled without leaving a gap.
spec fn State.misses_no_hold(self, now: Moment) -> Bool {
  every id: Text {
    if @loads.row(id) is some(load) and now < load.starts {
      has_hold(load, @annealers.row(load.batch.annealer)?.held_until, now)
    }
  }
}

// After a lift the annealer has no hold, and its loads have one that's over.
spec fn has_hold(load: Load, held_until: Moment?, now: Moment) -> Bool {
  load.batch.not_before == held_until
    or (held_until is none and load.batch.not_before is some(lifted) and lifted <= now)
}

spec fn goes_by(cooling: CoolingTable, load: Load) -> Bool {
  every piece in load.batch.pieces { cooling.hours_for(piece.thickness_mm) == piece.hours }
}

pub proof fn new_studio_is_in_order(now: Moment) {
  claim State {}.runs_in_turn() and State {}.has_no_gaps() and State {}.is_up_to_date(now)
}

// This doesn't hold of an earlier time, which is why the rules have something to say to a caller
// after the clock is set back.
pub proof fn stays_up_to_date(state: State, now: Moment, later: Moment) {
  require now <= later and state.is_up_to_date(now)
  claim state.is_up_to_date(later)
}

// Whether each of the annealer's waiting loads goes by the table.
spec fn State.has_applied(self, cooling: CoolingTable, annealer: Text, now: Moment) -> Bool {
  every id: Text {
    if @loads.row(id) is some(load) and load.batch.annealer == annealer and now < load.starts {
      goes_by(cooling, load)
    }
  }
}

// Whether each load that's different was waiting, and still is.
spec fn State.only_changes_waiting(self, before: State, now: Moment) -> Bool {
  every id: Text { @is_same_or_waiting(before, id, now) }
}

spec fn State.is_same_or_waiting(self, before: State, id: Text, now: Moment) -> Bool {
  @loads.row(id) == before.loads.row(id)
    or (before.loads.row(id) is some(was)
      and now < was.starts
      and @loads.row(id) is some(load)
      and now < load.starts)
}

// Whether these are the same loads, and run back to back.
spec fn is_retimed(was: [Load], retimed: [Load]) -> Bool {
  retimed.size == was.size > 0
    and queue.is_back_to_back(retimed)
    and every i in 0..was.size { retimed[i].batch.has_slot_of(was[i].batch) }
}

// Whether no load in the annealer after the first of these is left out.
spec fn State.has_whole_queue(self, ids: [Text], loads: [Load]) -> Bool {
  @has_queue(ids, loads) and every id: Text {
    if @loads.row(id) is some(load) and is_at_or_behind(load, loads[0]) { ids.has(id) }
  }
}

// Whether this is `before` with those loads under those ids.
spec fn State.has_saved(self, before: State, ids: [Text], loads: [Load]) -> Bool {
  loads.size == ids.size
    and (every i in 0..ids.size { @loads.row(ids[i]) == loads[i] })
    and every id: Text { ids.has(id) or @loads.row(id) == before.loads.row(id) }
}

proof fn in_turn_pairwise(loads: [Load]) {
  require queue.is_in_turn(loads)
  claim every j in 0..loads.size, i in 0..j { loads[i].ends <= loads[j].starts }
}

proof fn retiming_keeps_turns(
  before: State,
  after: State,
  ids: [Text],
  was: [Load],
  retimed: [Load],
) {
  require before.runs_in_turn() and before.has_whole_queue(ids, was)
  require is_retimed(was, retimed)
    and after.has_saved(before, ids, retimed)
    and before.is_free_for(retimed[0])
  claim after.runs_in_turn()
  claim every i in 0..was.size {
    was[0].starts <= was[i].starts and retimed[0].starts <= retimed[i].starts
  }

  in_turn_pairwise(retimed)
  prove every id: Text {
    if not ids.has(id)
        and after.loads.row(id) is some(load)
        and load.batch.annealer == was[0].batch.annealer {
      load.batch.planned < was[0].batch.planned and load.ends <= retimed[0].starts
    }
  }
}

proof fn retiming_leaves_no_gaps(
  before: State,
  after: State,
  ids: [Text],
  was: [Load],
  retimed: [Load],
) {
  require before.has_no_gaps() and before.has_whole_queue(ids, was)
  require is_retimed(was, retimed) and after.has_saved(before, ids, retimed)
  require before.starts_promptly(retimed[0])
  claim after.has_no_gaps()

  // What holds up a load in the queue is the one before it.
  prove every i in 1..ids.size {
    waits_for_no_load(retimed[i]) or after.holds_up(ids[i - 1], retimed[i])
  }

  prove every i in 0..ids.size { after.starts_promptly(retimed[i]) }
  prove every id: Text, other: Text {
    if not ids.has(id) and before.loads.row(id) is some(load) and before.holds_up(other, load) {
      after.holds_up(other, load)
    }
  }
}
