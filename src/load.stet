// One load: what's in it, and when it runs. Only this module can make a Load, so its claims hold
// for every load that's stored or shown.
import json
import server/store
import ./cooling { CoolingTable, Hours, Millimeters }

pub type Name = Text where 1 <= it.size <= 100

// Capacity is shelf area, in square centimeters.
pub type Area = Int where 1 <= it <= 1_000_000

pub data Piece {
  id: Text,
  owner: Text,
  label: Name,
  thickness_mm: Millimeters,
  area_cm2: Area,
  hours: Hours,  // what the cooling table gives for its thickness
  promised: Moment,
}

// What goes into an annealer together, before its times are worked out. `planned` is when the
// manager wants it to start.
pub type Batch {
  pub readonly annealer: Text,
  pub readonly capacity_cm2: Area,
  pub readonly planned: Moment,
  pub readonly pieces: List<Piece>,
  pub readonly not_before: Moment? = none,  // set by a hold or a lift, as holds.stet explains
  pub readonly overrun: Moment? = none,  // the end that the manager reported, once it had started
}
  // **It fits.** The pieces never take more shelf than the annealer has.
  claim @pieces.sum(piece => piece.area_cm2) <= @capacity_cm2

pub fn Batch.new(
  annealer: Str,
  capacity_cm2: Area,
  planned: Moment,
  not_before: Moment? = none,
) -> Batch {
  Batch { annealer, capacity_cm2, planned, pieces: [], not_before }
}

pub fn Batch.with_not_before(self, time: Moment) -> Batch { Batch { ..self, not_before: time } }
pub fn Batch.with_overrun(self, until: Moment) -> Batch { Batch { ..self, overrun: until } }

// Returns the soonest that it may start, in an annealer that's free at that time.
pub fn Batch.start_from(self, free_at: Moment) -> Moment {
  claim @planned <= result and free_at <= result
  claim if @not_before is some(soonest) { soonest <= result }

  // **No needless wait.** It waits for one of those three, and not a moment longer.
  claim result == @planned or result == free_at or @not_before == result

  max(max(@planned, free_at), @not_before else free_at)
}

// Returns when it would end, given a start and a cycle. An empty batch takes no time, even if it
// had overrun before the clock was set back.
pub fn Batch.end_from(self, starts: Moment, hours: Int) -> Moment {
  claim starts + hours * 1h <= result
  claim if hours > 0 and @overrun is some(until) { until <= result }

  // **No needless cooling.** It ends as its cycle does, or else just when it was reported to.
  claim result == starts + hours * 1h or (hours > 0 and @overrun == result)

  cooled = starts + hours * 1h
  if hours > 0 and @overrun is some(until) { max(cooled, until) } else { cooled }
}

pub fn Batch.free_cm2(self) -> Int { @capacity_cm2 - @pieces.sum(piece => piece.area_cm2) }

// Returns the length of the cycle, which is 0 for an empty batch.
pub fn Batch.hours(self) -> Int {
  claim every piece in @pieces { piece.hours <= result }
  claim if @pieces.is_empty() { result == 0 } else { @pieces.any(piece => piece.hours == result) }

  @pieces.max_by(piece => piece.hours)?.hours else 0
}

// Returns none if there's no room for the piece.
pub fn Batch.with_piece(self, piece: Piece) -> Batch? {
  claim (result is none) == (@pieces.sum(it => it.area_cm2) + piece.area_cm2 > @capacity_cm2)
  claim if result is some(fuller) { fuller.pieces == @pieces + [piece] }

  if piece.area_cm2 > @free_cm2() { return none }
  Batch { ..self, pieces: @pieces + [piece] }
}

pub fn Batch.without_piece(self, id: Str) -> Batch {
  claim result.pieces == @pieces.filter(piece => piece.id != id)

  Batch { ..self, pieces: @pieces.filter(piece => piece.id != id) }
}

// Gives each piece the hours that the table asks for. Returns none if one is too thick for it.
pub fn Batch.with_table(self, cooling: CoolingTable) -> Batch? {
  claim (result is none) == @pieces.any(piece => cooling.hours_for(piece.thickness_mm) is none)
  claim if result is some(updated) { updated.follows(cooling, self) }

  var pieces = List<Piece>()
  for piece in @pieces {
    pieces.push(Piece { ..piece, hours: try cooling.hours_for(piece.thickness_mm) })
  }

  Batch { ..self, pieces }
}

// Whether only their pieces may differ.
pub spec fn Batch.has_place_of(self, other: Batch) -> Bool {
  @has_slot_of(other) and @not_before == other.not_before and @overrun == other.overrun
}

// Whether only their pieces and their delays may differ.
pub spec fn Batch.has_slot_of(self, other: Batch) -> Bool {
  (@annealer, @capacity_cm2, @planned) == (other.annealer, other.capacity_cm2, other.planned)
}

// Whether this is `before`, with the table's hours and nothing else changed.
pub spec fn Batch.follows(self, cooling: CoolingTable, before: Batch) -> Bool {
  @has_place_of(before) and @pieces.size == before.pieces.size and every i, piece in @pieces {
    cooling.hours_for(piece.thickness_mm) == piece.hours
      and piece == Piece { ..before.pieces[i], hours: piece.hours }
  }
}

pub type Load { pub readonly batch: Batch, pub readonly starts: Moment, pub readonly ends: Moment }
  // **Nothing cracks.** Every piece is in the annealer for as long as it needs.
  claim every piece in @batch.pieces { @starts + piece.hours * 1h <= @ends }

  // **It runs no longer than its cycle,** unless it has pieces and ends just as its overrun does.
  claim @ends == @starts + @batch.hours() * 1h
    or (not @batch.pieces.is_empty() and @batch.overrun == @ends)

  // It never starts before the time that the manager gave, and its start decides its end.
  claim @batch.planned <= @starts and @ends == @batch.end_from(@starts, @batch.hours())

  // It never starts during its hold, or before that was lifted.
  claim if @batch.not_before is some(soonest) { soonest <= @starts }

pub Load is store.Row
pub Batch is store.Row { not_before as "held_until" }

// `promised` is the earliest of the promises that would be broken.
pub data Late { annealer: Text, planned: Moment, promised: Moment, ready: Moment }

// Whether it names this batch, that end, and the earliest promise in the batch, which is before it.
pub spec fn Late.describes(self, batch: Batch, ends: Moment) -> Bool {
  (@annealer, @planned, @ready) == (batch.annealer, batch.planned, ends)
    and @promised < ends
    and (any piece in batch.pieces { piece.promised == @promised })
    and every piece in batch.pieces { @promised <= piece.promised }
}

// Whether a piece that's now ready at `ready` is unharmed if it's ready at `ends` instead.
pub spec fn Piece.can_wait(self, ready: Moment, ends: Moment) -> Bool {
  ends <= @promised or ends <= ready
}

pub spec fn Batch.can_wait(self, ready: Moment, ends: Moment) -> Bool {
  every piece in @pieces { piece.can_wait(ready, ends) }
}

// Runs the batch as soon as it may start.
pub fn Load.new(take batch: Batch, free_at: Moment) -> Load {
  claim result.batch == batch and free_at <= result.starts
  claim result.starts == batch.planned
    or result.starts == free_at
    or batch.not_before == result.starts

  starts = batch.start_from(free_at)
  ends = batch.end_from(starts, batch.hours())
  Load { batch, starts, ends }
}

pub fn Load.is_late_for(self, piece: Piece) -> Bool { piece.promised < @ends }
pub fn Load.late_count(self) -> Int { @batch.pieces.count(piece => @is_late_for(piece)) }

// Fails with Late if the load ends after both a promise and `ready`, its end before the change.
pub fn Load.check_promises(self, ready: Moment) {
  claim succeeds == @batch.can_wait(ready, @ends)
  claim if fails Late(late) { ready < @ends and late.describes(@batch, @ends) }

  if ready < @ends { @check_in_time_for(@batch.pieces) }
}

// Fails with Late if the load ends after the promise of one of these pieces.
pub fn Load.check_in_time_for(self, pieces: [Piece]) {
  claim succeeds == every piece in pieces { @ends <= piece.promised }

  if pieces.min_by(piece => piece.promised) is some(first) and @is_late_for(first) {
    fail Late {
      annealer: @batch.annealer,
      planned: @batch.planned,
      promised: first.promised,
      ready: @ends,
    }
  }
}

// A load that's waiting is the only kind whose start or pieces can change.
pub type Status = waiting | cooling | done
pub Status is json.Json

pub fn Load.status(self, now: Moment) -> Status {
  if now < @starts { :waiting } else if now < @ends { :cooling } else { :done }
}
