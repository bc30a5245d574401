// Holds an annealer, and lifts the hold. Each is remembered in two places:
//
//   After              The annealer's `held_until`   Each waiting load's `not_before`
//   a hold until T     T, even once that's past      T
//   a lift at time L   none                          L
//
// A load never starts before its `not_before`, so one that's overdue at a lift starts then, and not
// in the past. The annealer forgets a lifted hold, which would otherwise come back if the clock
// were set back. So the loads are all that remember a lift, until a new hold replaces it.
//
// A new load takes its annealer's `held_until` as its `not_before`. One that has started keeps what
// it had.
part of state

pub fn Annealer.is_held(self, now: Moment) -> Bool { @held_until is some(until) and now < until }

// Returns the batch with this annealer's hold, which it lacks only if it had started and the clock
// was then set back. If there's no hold, the batch is as it was, since it may remember a lift.
fn Annealer.bring_under_hold(self, batch: Batch) -> Batch {
  if @held_until is some(until) { batch.with_not_before(until) } else { batch }
}

// Whether the load has the hold or the lift that it had, or else the hold that its annealer has.
fn State.keeps_hold(self, was: Load, updated: Load) -> Bool {
  updated.batch.not_before == was.batch.not_before
    or (updated.batch.not_before is some(until)
      and @annealers.get(updated.batch.annealer)?.held_until == until)
}

// Keeps the annealer's waiting loads from starting before `until`, and returns the annealer.
pub fn State.hold(edit self, id: Str, until: Moment, now: Moment) -> Annealer {
  proved require now < until
  claim (old @annealers).row(id) is some(was) and result == Annealer { ..was, held_until: until }
  claim @annealers.row(id) == result and @annealers.differs_only_at(old @annealers, id)
  claim @differs_only_in_loads(State { ..old self, annealers: @annealers, reports: @reports })
  claim @reports != old @reports and @only_changes_times(old self)
  claim if (old self).runs_in_turn() { @runs_in_turn() and @only_changes_waiting(old self, now) }
  claim if (old self).runs_in_turn() and (old self).has_no_gaps() { @has_no_gaps() }
  claim if (old self).runs_in_turn() and (old self).is_up_to_date(now) { @is_up_to_date(now) }

  annealer = @annealers.get(id) else panic("the caller has found it")
  held = Annealer { ..annealer, held_until: until }
  @set_not_before(id, until, now)
  @annealers.put(id, held)
  @note_report()
  held
}

// Takes off the annealer's hold, if one lies ahead, and returns the annealer.
pub fn State.lift_hold(edit self, id: Str, now: Moment) -> Annealer {
  claim @annealers.row(id) == result and @annealers.differs_only_at(old @annealers, id)
  claim if (old @annealers).row(id) is some(was) and was.held_until is some(until) and now < until {
    result == Annealer { ..was, held_until: none }
      and (not (old self).runs_in_turn() or @has_released(old self, id, now))
  } else {
    identical(self, old self)
  }

  // **No promise changes, and no piece is ready later.**
  claim @differs_only_in_loads(State { ..old self, annealers: @annealers })
  claim @only_changes_times(old self)
  claim if (old self).runs_in_turn() { @runs_in_turn() and @ends_no_later(old self) }

  // With the hold gone, each waiting load starts at its planned time, or as an earlier one ends.
  claim if (old self).runs_in_turn() and (old self).has_no_gaps() { @has_no_gaps() }
  claim if (old self).runs_in_turn() and (old self).is_up_to_date(now) { @is_up_to_date(now) }

  annealer = @annealers.get(id) else panic("the caller has found it")
  if not annealer.is_held(now) { return annealer }

  lifted = Annealer { ..annealer, held_until: none }
  @release_loads(id, now)
  @annealers.put(id, lifted)
  lifted
}

// Lets the annealer's waiting loads start from this moment on.
fn State.release_loads(edit self, annealer: Str, lifted_at: Moment) {
  @set_not_before(annealer, lifted_at, lifted_at)
}

spec fn State.has_released(self, before: State, annealer: Text, lifted_at: Moment) -> Bool {
  @has_set_not_before(before, annealer, lifted_at, lifted_at)
}

// Whether the annealer's waiting loads have been given that `not_before`, and all others are
// untouched.
spec fn State.has_set_not_before(
  self,
  before: State,
  annealer: Text,
  time: Moment,
  now: Moment,
) -> Bool {
  every id: Text {
    if before.loads.row(id) is some(was) and was.batch.annealer == annealer and now < was.starts {
      @loads.row(id)?.batch == was.batch.with_not_before(time)
    } else {
      @loads.row(id) == before.loads.row(id)
    }
  }
}

// Makes `time` the `not_before` of the annealer's waiting loads, and retimes them.
fn State.set_not_before(edit self, annealer: Str, time: Moment, now: Moment) {
  proved require now <= time
  claim @differs_only_in_loads(old self) and @only_changes_times(old self)
  claim if (old self).runs_in_turn() {
    @runs_in_turn() and @has_set_not_before(old self, annealer, time, now)
  }

  claim if (old self).runs_in_turn() and now < time { @only_changes_waiting(old self, now) }
  claim if (old self).runs_in_turn() and (old self).has_no_gaps() { @has_no_gaps() }
  claim if (old self).runs_in_turn() and time == now { @ends_no_later(old self) }

  (ids, loads) = @queue_from(@next_load(annealer, now) else return, now)
  free_at = @free_at(annealer, loads[0].batch.planned, now)
  batches = loads.map(load => load.batch.with_not_before(time))
  prove if @runs_in_turn() and time == now { queue.is_way_to_run(loads, batches, free_at) }
  @save_queue(ids, loads, queue.run_from(batches, free_at))
}
