// Saves the manager's reports of delays, which are the only changes that may make a piece late.
part of state

// Whether every load is still there with the same pieces, and none has been added.
spec fn State.only_changes_times(self, before: State) -> Bool {
  every id: Text {
    @loads.row(id) == before.loads.row(id)
      or (before.loads.row(id) is some(was)
        and @loads.row(id) is some(load)
        and load.batch.has_slot_of(was.batch)
        and load.batch.pieces == was.batch.pieces)
  }
}

// Keeps the annealer's waiting loads from starting before `until`, and returns the annealer.
pub fn State.hold(edit self, id: Str, until: Moment, now: Moment) -> Annealer {
  proved require now < until
  claim (old @annealers).row(id) is some(was) and result == Annealer { ..was, held_until: until }
  claim @annealers.row(id) == result and @annealers.differs_only_at(old @annealers, id)
  claim @differs_only_in_loads(State { ..old self, annealers: @annealers, reports: @reports })
  claim @reports != old @reports and @only_changes_times(old self)
  claim if (old self).runs_in_turn() { @runs_in_turn() and @only_changes_waiting(old self, now) }
  claim if (old self).runs_in_turn() and (old self).has_no_gaps() { @has_no_gaps() }
  claim if (old self).runs_in_turn() and (old self).is_up_to_date(now) { @is_up_to_date(now) }

  annealer = @annealers.get(id) else panic("the caller has found it")
  held = Annealer { ..annealer, held_until: until }
  @hold_loads(id, until, now)
  @annealers.put(id, held)
  @reports += 1
  held
}

fn State.hold_loads(edit self, annealer: Str, until: Moment, now: Moment) {
  proved require now < until
  claim @differs_only_in_loads(old self) and @only_changes_times(old self)
  claim if (old self).runs_in_turn() { @runs_in_turn() and @only_changes_waiting(old self, now) }
  claim if (old self).runs_in_turn() and (old self).has_no_gaps() { @has_no_gaps() }
  claim if (old self).runs_in_turn() {
    every id: Text {
      if (old @loads).row(id) is some(was) and was.batch.annealer == annealer and now < was.starts {
        @loads.row(id)?.batch == was.batch.with_hold(until)
      } else {
        @loads.row(id) == (old @loads).row(id)
      }
    }
  }

  (ids, loads) = @queue_from(@next_load(annealer, now) else return, now)
  free_at = @free_at(annealer, loads[0].batch.planned, now)
  @save_queue(ids, loads, queue.with_hold(loads, until, free_at))
}
