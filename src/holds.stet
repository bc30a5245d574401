// Holds an annealer, and lifts the hold.
part of state

// Keeps the annealer's waiting loads from starting before `until`, and returns the annealer.
pub fn State.hold(edit self, id: Str, until: Moment, now: Moment) -> Annealer {
  proved require now < until
  claim (old @annealers).row(id) is some(was) and result == Annealer { ..was, held_until: until }
  claim @annealers.row(id) == result and @annealers.differs_only_at(old @annealers, id)
  claim @differs_only_in_loads(State { ..old self, annealers: @annealers, reports: @reports })
  claim @reports != old @reports and @only_changes_times(old self)
  claim if (old self).runs_in_turn() { @runs_in_turn() and @only_changes_waiting(old self, now) }
  claim if (old self).runs_in_turn() and (old self).has_no_gaps() { @has_no_gaps() }
  claim if (old self).runs_in_turn() and (old self).is_up_to_date(now) { @is_up_to_date(now) }

  annealer = @annealers.get(id) else panic("the caller has found it")
  held = Annealer { ..annealer, held_until: until }
  @hold_loads(id, until, now)
  @annealers.put(id, held)
  @reports += 1
  held
}

// Takes off the annealer's hold, if one lies ahead, and returns the annealer.
pub fn State.lift_hold(edit self, id: Str, now: Moment) -> Annealer {
  claim @annealers.row(id) == result and @annealers.differs_only_at(old @annealers, id)
  claim if (old @annealers).row(id) is some(was) and was.held_until is some(until) and now < until {
    result == Annealer { ..was, held_until: none }
      and (not (old self).runs_in_turn() or @has_held(old self, id, now, now))
  } else {
    identical(self, old self)
  }

  // **No promise changes, and no piece is ready later.**
  claim @differs_only_in_loads(State { ..old self, annealers: @annealers })
  claim @only_changes_times(old self)
  claim if (old self).runs_in_turn() { @runs_in_turn() and @ends_no_later(old self) }

  // With the hold gone, each waiting load starts at its planned time, or as an earlier one ends.
  claim if (old self).runs_in_turn() and (old self).has_no_gaps() { @has_no_gaps() }
  claim if (old self).runs_in_turn() and (old self).is_up_to_date(now) { @is_up_to_date(now) }

  annealer = @annealers.get(id) else panic("the caller has found it")
  if not annealer.is_held(now) { return annealer }

  // For the loads, the hold ends now, so one that's overdue starts now and not in the past. The
  // annealer forgets it altogether, or it would come back if the clock were set back.
  lifted = Annealer { ..annealer, held_until: none }
  @hold_loads(id, now, now)
  @annealers.put(id, lifted)
  lifted
}

// Whether the annealer's waiting loads have been given that hold, and all others are untouched.
spec fn State.has_held(self, before: State, annealer: Text, until: Moment, now: Moment) -> Bool {
  every id: Text {
    if before.loads.row(id) is some(was) and was.batch.annealer == annealer and now < was.starts {
      @loads.row(id)?.batch == was.batch.with_hold(until)
    } else {
      @loads.row(id) == before.loads.row(id)
    }
  }
}

fn State.hold_loads(edit self, annealer: Str, until: Moment, now: Moment) {
  proved require now <= until
  claim @differs_only_in_loads(old self) and @only_changes_times(old self)
  claim if (old self).runs_in_turn() {
    @runs_in_turn() and @has_held(old self, annealer, until, now)
  }

  claim if (old self).runs_in_turn() and now < until { @only_changes_waiting(old self, now) }
  claim if (old self).runs_in_turn() and (old self).has_no_gaps() { @has_no_gaps() }
  claim if (old self).runs_in_turn() and until == now { @ends_no_later(old self) }

  (ids, loads) = @queue_from(@next_load(annealer, now) else return, now)
  free_at = @free_at(annealer, loads[0].batch.planned, now)
  @save_queue(ids, loads, queue.with_hold(loads, until, free_at))
}
