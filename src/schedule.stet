// Reads an annealer's queue from the store, changes it, and saves it again.
part of state

// Returns a load that's about to be changed. Fails with 404 or 409 if it's unknown or has started.
pub fn State.waiting_load(self, id: Str, now: Moment) -> Load {
  load = error.found(@loads.get(id))
  if load.status(now) is not :waiting {
    fail error.conflict("the load has already started", code: "already_started")
  }

  load
}

const max_pieces_in_load = 200

// Fails with 404 or 409 unless the load is waiting, and may have another piece.
pub fn State.check_open(self, id: Str, now: Moment) {
  if @waiting_load(id, now).batch.pieces.size >= max_pieces_in_load {
    fail error.conflict("a load holds at most {max_pieces_in_load} pieces", code: "too_many")
  }
}

// A load's times, without the cost of copying its pieces.
pub data Slot { id: Text, annealer: Text, planned: Moment, starts: Moment, ends: Moment }

fn slot_of(id: Str, load: Load) -> Slot {
  Slot {
    id,
    annealer: load.batch.annealer,
    planned: load.batch.planned,
    starts: load.starts,
    ends: load.ends,
  }
}

// Returns a slot for each load that isn't done.
pub fn State.slots(self, now: Moment) -> List<Slot> {
  claim every slot in result {
    @loads.row(slot.id) is some(load) and slot == slot_of(slot.id, load) and now < slot.ends
  }

  claim every id: Text {
    if @loads.row(id) is some(load) and now < load.ends {
      any slot in result { slot.id == id }
    }
  }

  @loads.all_by(it => it.ends).after(now).keys().map(id => {
    @loads.read(id, load => slot_of(id, load)) else panic("the id came from the store")
  })
}

// Returns the id of the annealer's first waiting load.
pub fn State.next_load(self, annealer: Str, now: Moment) -> Text? {
  claim if result is some(next) {
    @loads.row(next) is some(load) and load.batch.annealer == annealer and now < load.starts
  }

  claim every id: Text {
    if @loads.row(id) is some(load) and load.batch.annealer == annealer and now < load.starts {
      result is some(next)
        and @loads.row(next) is some(first)
        and first.batch.planned <= load.batch.planned
    }
  }

  waiting = @slots(now).filter(slot => slot.annealer == annealer and now < slot.starts)
  waiting.min_by(slot => slot.planned)?.id
}

// Returns when the annealer is free for a load that's planned for that time, which may be now.
pub fn State.free_at(self, annealer: Str, planned: Moment, now: Moment) -> Moment {
  claim now <= result and @is_free_by(annealer, planned, result)
  claim result == now or any id: Text { @ends_ahead(id, annealer, planned, result) }

  earlier = @slots(now).filter(slot => slot.annealer == annealer and slot.planned < planned)
  earlier.max_by(slot => slot.ends)?.ends else now
}

spec fn is_at_or_behind(load: Load, first: Load) -> Bool {
  load.batch.annealer == first.batch.annealer and first.batch.planned <= load.batch.planned
}

// Whether these are saved loads of one annealer, in order, with their ids.
spec fn State.has_queue(self, ids: [Text], loads: [Load]) -> Bool {
  ids.size == loads.size > 0
    and (every i in 0..ids.size {
      @loads.row(ids[i]) == loads[i] and is_at_or_behind(loads[i], loads[0])
    })
    and every j in 0..ids.size, i in 0..j { loads[i].batch.planned < loads[j].batch.planned }
}

// Returns a load that isn't done, and then the later ones in its annealer, with their ids.
fn State.queue_from(self, id: Str, now: Moment) -> (List<Text>, List<Load>) {
  proved require @loads.row(id) is some(load) and now < load.ends
  claim @has_queue(result.0, result.1) and result.0[0] == id
  claim if @runs_in_turn() {
    @has_whole_queue(result.0, result.1) and queue.is_in_turn(result.1)
  }

  first = @loads.read(id, load => slot_of(id, load)) else panic("the load is saved")
  slots = in_order_from(first, @slots(now))
  prove every other: Text {
    if @loads.row(other) is some(load) and slot_of(other, load).is_from(first) and now < load.ends {
      any slot in slots { slot.id == other }
    }
  }

  ids = slots.map(slot => slot.id)
  loads = slots.map(slot => @loads.get(slot.id) else panic("the id came from the store"))
  prove every i in 0..slots.size {
    @loads.row(ids[i]) == loads[i] and slots[i] == slot_of(ids[i], loads[i])
  }

  prove ids.size > 0 and ids[0] == id

  (ids, loads)
}

// Returns the slots in `first`'s annealer that are planned no earlier, in the order that they run.
fn in_order_from(first: Slot, slots: [Slot]) -> List<Slot> {
  claim every slot in result { slots.has(slot) and slot.is_from(first) }
  claim every slot in slots {
    if slot.is_from(first) { result.has(slot) }
  }

  claim every j in 0..result.size, i in 0..j { result[i].planned < result[j].planned }

  later = slots.filter(slot => slot.is_from(first)).sorted_by(slot => slot.planned)

  // The index `place` ensures this, but doesn't tell a proof.
  is_rising = every i in 1..later.size { later[i - 1].planned < later[i].planned }
  if not is_rising {
    panic("no two loads in an annealer have the same planned start")
  }

  later
}

fn Slot.is_from(self, first: Slot) -> Bool {
  @annealer == first.annealer and first.planned <= @planned
}

spec fn State.differs_only_in_loads(self, before: State) -> Bool {
  identical(self, State { ..before, loads: @loads }) and @loads.has_same_origin(before.loads)
}

// Whether every load but that one is still there with the same pieces, and none has been added.
spec fn State.only_retimes_others(self, before: State, id: Text) -> Bool {
  every other: Text {
    other == id or @loads.row(other)?.batch == before.loads.row(other)?.batch
  }
}

// Whether every load is still there with the same pieces, and none has been added.
spec fn State.only_changes_times(self, before: State) -> Bool {
  every id: Text { @only_changes_times_of(before, id) }
}

spec fn State.only_changes_times_of(self, before: State, id: Text) -> Bool {
  @loads.row(id) == before.loads.row(id)
    or (before.loads.row(id) is some(was)
      and @loads.row(id) is some(load)
      and load.batch.has_slot_of(was.batch)
      and load.batch.pieces == was.batch.pieces)
}

// Whether no load has been put back past the promise of a piece that was in it.
spec fn State.harms_nobody(self, before: State) -> Bool {
  every id: Text {
    if before.loads.row(id) is some(was) and @loads.row(id) is some(load) {
      was.batch.can_wait(was.ends, load.ends)
    }
  }
}

spec fn State.ends_no_later(self, before: State) -> Bool {
  every id: Text {
    if before.loads.row(id) is some(was) and @loads.row(id) is some(load) { load.ends <= was.ends }
  }
}

// Saves those of a queue's loads that have changed.
fn State.save_queue(edit self, ids: [Text], was: [Load], retimed: [Load]) {
  proved require @has_queue(ids, was) and is_retimed(was, retimed)
  proved require if @runs_in_turn() { @has_whole_queue(ids, was) and @is_free_for(retimed[0]) }

  claim @differs_only_in_loads(old self) and @has_saved(old self, ids, retimed)
  spec was_prompt = (old self).has_no_gaps() and (old self).starts_promptly(retimed[0])
  claim if (old self).runs_in_turn() and was_prompt { @has_no_gaps() }
  claim if (old self).runs_in_turn() {
    @runs_in_turn() and every time: Moment {
      if time < was[0].starts and time < retimed[0].starts { @only_changes_waiting(old self, time) }
    }
  }

  for i, id in ids {
    if retimed[i] != was[i] { @loads.put(id, retimed[i]) }
  }

  prove @has_saved(old self, ids, retimed)
  proof if (old self).runs_in_turn() { retiming_keeps_turns(old self, self, ids, was, retimed) }
  proof if (old self).runs_in_turn() and was_prompt {
    retiming_leaves_no_gaps(old self, self, ids, was, retimed)
  }
}

const max_unfinished_loads = 500

// Schedules a load, and returns it. It's empty and takes no time, so it retimes no other load.
// Fails with 409 if its time is taken, the board is full or it would start after a later load.
pub fn State.add_load(edit self, id: Str, annealer: Str, planned: Moment, now: Moment) -> Load {
  proved require now < planned

  if @loads.find(it => it.place, (annealer, planned)) is not none {
    fail error.conflict("the annealer already has a load planned for then", code: "time_taken")
  }

  slots = @slots(now)
  if slots.size >= max_unfinished_loads {
    fail error.conflict("the board holds at most {max_unfinished_loads} loads", code: "too_many")
  }

  its_annealer = @annealers.get(annealer) else panic("the caller has found it")
  batch = Batch(annealer, its_annealer.capacity_cm2, planned, its_annealer.held_until)
  load = Load(batch, @free_at(annealer, planned, now))

  // A load that had started misses a hold, and is waiting again if the clock is set back.
  if slots.any(it => it.annealer == annealer and planned < it.planned and it.starts < load.starts) {
    fail error.conflict("a later load missed the annealer's hold, so send the hold again")
  }

  @loads.insert(id, load)
  load
}

// Returns the load with the piece in it. Fails as `queue.book` does.
pub fn State.book(edit self, id: Str, booking: Booking, now: Moment) -> Load {
  proved require @loads.row(id) is some(load) and now < load.starts
  claim if fails { identical(self, old self) }
  claim if (old self).runs_in_turn() { @runs_in_turn() and @only_changes_waiting(old self, now) }
  claim if (old self).runs_in_turn() and (old self).has_no_gaps() { @has_no_gaps() }
  claim @differs_only_in_loads(old self) and @only_retimes_others(old self, id)
  claim @harms_nobody(old self)
  claim if succeeds {
    @loads.row(id) == result
      and (old @loads).row(id) is some(was)
      and result.batch.has_place_of(was.batch)
      and result.batch.pieces.last() is some(added)
      and result.batch.pieces == was.batch.pieces + [added]
      and (added.id, added.owner, added.label) == (booking.id, booking.owner, booking.label)
      and (added.thickness_mm, added.area_cm2) == (booking.thickness_mm, booking.area_cm2)
      and @cooling.hours_for(added.thickness_mm) == added.hours
      and @annealers.row(was.batch.annealer) is some(its_annealer)
      and added.promised == result.ends + its_annealer.slack_hours * 1h
  }

  // A piece that has room, and needs no longer than the load runs already, is always taken.
  claim if (old self).runs_in_turn()
      and (old @loads).row(id) is some(was)
      and @cooling.hours_for(booking.thickness_mm) is some(needed)
      and needed <= was.batch.hours()
      and booking.area_cm2 <= was.batch.free_cm2() {
    succeeds
  }

  (ids, loads) = @queue_from(id, now)
  annealer = @annealers.get(loads[0].batch.annealer) else panic("annealers are never removed")
  spec handovers = loads.map(it => it.ends)
  prove if @runs_in_turn() { queue.is_timetable(loads, handovers) }
  booked = queue.book(loads, booking, @cooling, annealer.slack_hours * 1h)
  @save_queue(ids, loads, booked)
  booked[0]
}

// Fails as `queue.withdraw` does.
pub fn State.withdraw(edit self, id: Str, piece: Str, person: Person, now: Moment) {
  proved require @loads.row(id) is some(load) and now < load.starts
  claim if fails { identical(self, old self) }
  claim if (old self).runs_in_turn() { @runs_in_turn() and @only_changes_waiting(old self, now) }
  claim if (old self).runs_in_turn() and (old self).has_no_gaps() { @has_no_gaps() }
  claim if succeeds {
    @differs_only_in_loads(State { ..old self, last_withdrawn: piece })
      and @only_retimes_others(old self, id)
      and (old @loads).row(id) is some(was)
      and @loads.row(id) is some(lighter)
      and lighter.batch.has_place_of(was.batch)
      and lighter.batch.pieces == was.batch.pieces.filter(it => it.id != piece)
  }

  claim person.is_manager
    or pieces_of_others(@loads.row(id), person.id)
      == pieces_of_others((old @loads).row(id), person.id)

  // **Nothing stops the owner or the manager,** and no promise is ever in the way.
  claim if (old self).runs_in_turn() { @ends_no_later(old self) }
  claim if (old self).runs_in_turn()
      and (old @loads).row(id) is some(was)
      and was.batch.pieces.any(it => it.id == piece)
      and (person.is_manager
        or was.batch.pieces.all(it => it.id != piece or it.owner == person.id)) {
    succeeds
  }

  (ids, loads) = @queue_from(id, now)
  @save_queue(ids, loads, queue.withdraw(loads, piece, person))
  @note_withdrawal(piece)
  proof spares_others(loads[0].batch.pieces, piece, person.id)
}

proof fn spares_others(pieces: [Piece], id: Str, member: Str) {
  claim if every piece in pieces { piece.id != id or piece.owner == member } {
    pieces.filter(it => it.id != id).filter(it => it.owner != member)
      == pieces.filter(it => it.owner != member)
  }
}

// Whether the load is as it was, or else has the table's hours and no other change to its pieces.
spec fn is_same_or_follows(cooling: CoolingTable, before: Load?, after: Load?) -> Bool {
  before == after
    or (before is some(was)
      and after is some(updated)
      and updated.batch.follows(cooling, was.batch))
}

spec fn State.only_changes_hours(self, before: State, cooling: CoolingTable) -> Bool {
  every id: Text {
    is_same_or_follows(cooling, before.loads.row(id), @loads.row(id))
  }
}

// Loads that have started keep their cycles. Fails as `queue.with_table` does.
pub fn State.apply_table(edit self, cooling: CoolingTable, now: Moment) {
  claim if fails { identical(self, old self) }
  claim if (old self).runs_in_turn() { @runs_in_turn() and @only_changes_waiting(old self, now) }
  claim if (old self).runs_in_turn() and (old self).has_no_gaps() { @has_no_gaps() }
  claim if succeeds {
    @differs_only_in_loads(State { ..old self, cooling }) and @only_changes_hours(old self, cooling)
  }

  claim @harms_nobody(old self)
  claim if succeeds and (old self).runs_in_turn() and (old self).is_up_to_date(now) {
    @is_up_to_date(now)
  }

  var updated = copy self
  annealers = @annealers.all().keys()
  for done, annealer in annealers {
    invariant if @runs_in_turn() {
      every i in 0..done { updated.has_applied(cooling, annealers[i], now) }
    }

    invariant updated.differs_only_in_loads(self) and updated.only_changes_hours(self, cooling)
    invariant updated.harms_nobody(self)

    invariant if @runs_in_turn() {
      updated.runs_in_turn() and updated.only_changes_waiting(self, now)
    }

    invariant if @runs_in_turn() and @has_no_gaps() { updated.has_no_gaps() }

    updated.apply_table_in(annealer, cooling, now)
  }

  updated.cooling = cooling
  self = updated
}

fn State.apply_table_in(edit self, annealer: Str, cooling: CoolingTable, now: Moment) {
  claim @differs_only_in_loads(old self) and @only_changes_hours(old self, cooling)
  claim @harms_nobody(old self)
  claim if succeeds and (old self).runs_in_turn() { @has_applied(cooling, annealer, now) }
  claim if (old self).runs_in_turn() { @runs_in_turn() and @only_changes_waiting(old self, now) }
  claim if (old self).runs_in_turn() and (old self).has_no_gaps() { @has_no_gaps() }

  (ids, loads) = @queue_from(@next_load(annealer, now) else return, now)
  @save_queue(ids, loads, queue.with_table(loads, cooling))
}
