// Saves the manager's report that a load which has started will end at another time.
part of state

pub type BadOverrun = not_started | too_late | too_short

// Makes a started load end at `until`, and returns it. Fails with BadOverrun.
pub fn State.overrun(edit self, id: Str, until: Moment, now: Moment) -> Load {
  proved require now < until
  claim if fails { identical(self, old self) }
  claim if succeeds {
    @loads.row(id) == result
      and (old @loads).row(id) is some(was)
      and (result.starts, result.ends) == (was.starts, until)
      and result.batch == was.batch.with_overrun(until)
  }

  // **Nothing else refuses it,** and no promise or empty load in particular.
  claim if (old self).runs_in_turn() and (old @loads).row(id) is some(was) {
    succeeds
      == (was.starts <= now
        and not was.batch.pieces.is_empty()
        and not (old self).has_glass_behind(was, now)
        and was.starts + was.batch.hours() * 1h <= until)
  }

  claim @differs_only_in_loads(State { ..old self, reports: @reports })
  claim if succeeds { @reports != old @reports }

  // **No piece is lost,** since only an empty load can go.
  claim every other: Text {
    @only_changes_times_of(old self, other)
      or (@loads.row(other) is none and not has_glass((old @loads).row(other)))
  }

  // **No hold or lift is forgotten.**
  claim every other: Text {
    if (old @loads).row(other) is some(was) and @loads.row(other) is some(load) {
      @keeps_hold(was, load)
    }
  }

  claim if (old self).runs_in_turn() { @runs_in_turn() }

  // The loads that lapsed behind it go, and no other that has started is touched.
  claim if succeeds and (old self).runs_in_turn() and (old @loads).row(id) is some(was) {
    every other: Text {
      if (old self).has_started_behind(other, was, now) {
        @loads.row(other) is none
      } else {
        other == id or @is_same_or_waiting(old self, other, now)
      }
    }
  }

  claim if (old self).runs_in_turn() and (old self).has_no_gaps() { @has_no_gaps() }
  claim if (old self).runs_in_turn() and (old self).is_up_to_date(now) { @is_up_to_date(now) }

  load = @loads.get(id) else panic("the caller has found it")
  lapsed = @check_overrun(id, load, until, now)
  @remove_lapsed(lapsed, load, now)
  reported = @retime_for_overrun(id, load, until)
  @note_report()
  reported
}

// Fails with the reason that the load can't end at `until`. Otherwise the only loads that have
// started behind it are empty, and this returns their ids.
fn State.check_overrun(self, id: Str, load: Load, until: Moment, now: Moment) -> List<Text> {
  proved require @loads.row(id) == load and now < until

  if now < load.starts { fail BadOverrun.not_started }
  if load.batch.pieces.is_empty() { fail BadOverrun.too_late }
  started = @started_behind(id, load, now)
  if started.any(other => has_glass(@loads.get(other))) { fail BadOverrun.too_late }
  if until < load.starts + load.batch.hours() * 1h { fail BadOverrun.too_short }
  started
}

// Removes the empty loads that lapsed behind `_first`. They would otherwise lie inside its run, or
// else come back onto the board. Only the proof reads `_first` and `_now`.
fn State.remove_lapsed(edit self, ids: [Text], _first: Load, _now: Moment) {
  proved require every id in ids {
    @has_started_behind(id, _first, _now) and not has_glass(@loads.row(id))
  }

  proved require if @runs_in_turn() {
    every id: Text {
      if @has_started_behind(id, _first, _now) { ids.has(id) }
    }
  }

  claim @differs_only_in_loads(old self)
  claim every id: Text {
    @loads.row(id) == if ids.has(id) { none } else { (old @loads).row(id) }
  }

  claim if (old self).runs_in_turn() and (old self).has_no_gaps() { @has_no_gaps() }

  for id in ids { @loads.remove(id) }

  // A load that one of those held up has lapsed too, so none is left waiting for nothing.
  prove if (old self).runs_in_turn() {
    every other: Text, ahead: Text {
      if @loads.row(other) is some(kept) and (old self).holds_up(ahead, kept) {
        @holds_up(ahead, kept)
      }
    }
  }
}

// Saves the load with its new end, and returns it. The loads behind it then run from that time.
fn State.retime_for_overrun(edit self, id: Str, load: Load, until: Moment) -> Load {
  proved require @loads.row(id) == load and load.starts < load.ends
  proved require not load.batch.pieces.is_empty() and load.starts + load.batch.hours() * 1h <= until

  // The load may be done by now, but it wasn't when it started.
  (ids, loads) = @queue_from(id, load.starts)
  annealer = @annealers.get(load.batch.annealer) else panic("annealers are never removed")
  reported = Load(load.batch.with_overrun(until), load.starts)
  behind = loads[1..].map(it => annealer.bring_under_hold(it.batch))
  @save_queue(ids, loads, [reported] + queue.run_from(behind, until))
  reported
}

// Returns the ids of the later loads in the annealer that have started or lapsed.
fn State.started_behind(self, id: Str, load: Load, now: Moment) -> List<Text> {
  proved require @loads.row(id) == load and load.starts < load.ends
  claim every other in result { @has_started_behind(other, load, now) }
  claim if @runs_in_turn() {
    every other: Text {
      if @has_started_behind(other, load, now) { result.has(other) }
    }
  }

  first = slot_of(id, load)
  @slots(load.starts)
    .filter(slot => slot.is_from(first) and first.planned < slot.planned and slot.starts <= now)
    .map(slot => slot.id)
}

spec fn State.has_started_behind(self, id: Text, first: Load, now: Moment) -> Bool {
  @loads.row(id) is some(later)
    and later.batch.annealer == first.batch.annealer
    and first.batch.planned < later.batch.planned
    and later.starts <= now
}

// Whether other glass has started in the annealer since that load did.
spec fn State.has_glass_behind(self, first: Load, now: Moment) -> Bool {
  any id: Text {
    @has_started_behind(id, first, now) and has_glass(@loads.row(id))
  }
}

fn has_glass(load: Load?) -> Bool { load is some(found) and not found.batch.pieces.is_empty() }
