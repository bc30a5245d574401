// How a change to one load retimes those behind it. A queue is some waiting load and all the later
// ones in its annealer, in order. Only `run_from` changes the start of the first.
//
// A change harms a promise if a piece would be ready after both that and its present ready time.
import ./access { Person }
import ./cooling { CoolingTable, Millimeters }
import ./load { Area, Batch, Late, Load, Name, Piece }

// Each load starts as soon as it may: at its planned time, or as its hold or the one before ends.
pub spec fn is_back_to_back(loads: [Load]) -> Bool {
  every i in 1..loads.size {
    loads[i].starts == loads[i].batch.start_from(loads[i - 1].ends)
  }
}

// No load starts until the one before it has ended. There may be gaps.
pub spec fn is_in_turn(loads: [Load]) -> Bool {
  every i in 1..loads.size { loads[i - 1].ends <= loads[i].starts }
}

// Whether the load harms no promise if it's given the annealer at `from`, and is out by `until`.
spec fn fits_between(load: Load, from: Moment, until: Moment) -> Bool {
  ends = load.batch.end_from(load.batch.start_from(from), load.batch.hours())
  ends <= until and load.batch.can_wait(load.ends, ends)
}

// Whether no promise would be harmed if each load were given the annealer from its own handover to
// the next. The first load is left to the caller.
pub spec fn is_timetable(queue: [Load], handovers: [Moment]) -> Bool {
  handovers.size == queue.size
    and every i in 1..queue.size { fits_between(queue[i], handovers[i - 1], handovers[i]) }
}

// The first load keeps its place and its start, and those behind it keep their pieces and their
// promises.
spec fn only_retimes_the_rest(before: [Load], after: [Load]) -> Bool {
  after.size == before.size
    and after[0].batch.has_place_of(before[0].batch)
    and after[0].starts == before[0].starts
    and every i in 1..before.size { after[i].batch == before[i].batch }
}

// When the load at `index` would end, if the first one ran for that many hours.
pub spec fn end_after_delay(queue: [Load], first_hours: Int, index: Int) -> Moment {
  require 0 <= index < queue.size

  if index == 0 { return queue[0].batch.end_from(queue[0].starts, first_hours) }
  batch = queue[index].batch
  batch.end_from(batch.start_from(end_after_delay(queue, first_hours, index - 1)), batch.hours())
}

// Whether no load from `low` and before `high` would harm a promise.
spec fn stay_in_time(queue: [Load], first_hours: Int, low: Int, high: Int) -> Bool {
  require 0 <= low and high <= queue.size

  every i in low..high {
    queue[i].batch.can_wait(queue[i].ends, end_after_delay(queue, first_hours, i))
  }
}

// Returns the queue as it runs with `first` in its first load, whatever that does to the promises.
fn with_first(queue: [Load], first: Batch) -> List<Load> {
  require not queue.is_empty() and first.planned == queue[0].batch.planned
  proved require first.has_place_of(queue[0].batch)
  claim only_retimes_the_rest(queue, result)
    and result[0].batch == first
    and is_back_to_back(result)
  claim every i in 0..queue.size { result[i].ends == end_after_delay(queue, first.hours(), i) }

  var loads: List<Load> = [Load(first, queue[0].starts)]
  for i in 1..queue.size { loads.push(Load(queue[i].batch, loads[i - 1].ends)) }

  loads
}

// Fails with the first load from `low` on that harms a promise. `ready` has each load's present
// end.
fn check_promises(loads: [Load], ready: [Moment], low: Size) {
  require ready.size == loads.size
  claim succeeds == every i in low..loads.size { loads[i].batch.can_wait(ready[i], loads[i].ends) }
  claim if fails Late(late) { is_first_harm(late, loads, ready, low) }

  for i in low..loads.size { loads[i].check_promises(ready[i]) }
}

spec fn is_first_harm(late: Late, loads: [Load], ready: [Moment], low: Size) -> Bool {
  ready.size == loads.size and any i in low..loads.size {
    ready[i] < loads[i].ends
      and late.describes(loads[i].batch, loads[i].ends)
      and every j in low..i { loads[j].batch.can_wait(ready[j], loads[j].ends) }
  }
}

// Loads that run back to back end no later than in any other timetable.
proof fn back_to_back_is_soonest(queue: [Load], first_hours: Int, handovers: [Moment], index: Int) {
  require 0 <= index < queue.size and is_timetable(queue, handovers)
  require end_after_delay(queue, first_hours, 0) <= handovers[0]
  claim end_after_delay(queue, first_hours, index) <= handovers[index]
  claim stay_in_time(queue, first_hours, 1, index + 1)

  if index > 0 {
    back_to_back_is_soonest(queue, first_hours, handovers, index - 1)
  }
}

// Like `with_first`, for a batch that has gained a piece which is in time. Fails with the first
// load that would harm a promise.
fn with_fuller(queue: [Load], fuller: Batch) -> List<Load> {
  proved require not queue.is_empty() and fuller.has_place_of(queue[0].batch)
  proved require fuller.pieces.last() is some(added)
    and fuller.pieces == queue[0].batch.pieces + [added]
    and end_after_delay(queue, fuller.hours(), 0) <= added.promised
  claim if succeeds {
    only_retimes_the_rest(queue, result)
      and result[0].batch == fuller
      and is_back_to_back(result)
      and harms_nobody(queue, result)
  }

  claim if fails Late(late) { names_first_harm(late, queue, fuller.hours()) }

  loads = with_first(queue, fuller)
  check_promises(loads, queue.map(load => load.ends), 0)
  loads
}

spec fn harms_nobody(before: [Load], after: [Load]) -> Bool {
  after.size == before.size
    and every i, load in before { load.batch.can_wait(load.ends, after[i].ends) }
}

spec fn names_first_harm(late: Late, queue: [Load], first_hours: Int) -> Bool {
  any i in 0..queue.size {
    late.describes(queue[i].batch, end_after_delay(queue, first_hours, i))
      and queue[i].ends < late.ready
      and stay_in_time(queue, first_hours, 0, i)
  }
}

// A piece that has no promise yet.
pub data Booking { id: Text, owner: Text, label: Name, thickness_mm: Millimeters, area_cm2: Area }

pub data TooThick {}
pub data NoRoom { free_cm2: Int }

// Whether the load could run for at least that long, harm no promise and be out by `until`.
spec fn could_run_for(load: Load, hours: Int, until: Moment) -> Bool {
  ends = max(load.ends, load.batch.end_from(load.starts, hours))
  ends <= until and load.batch.can_wait(load.ends, ends)
}

// Adds a piece to the end of the first load. Fails with TooThick, NoRoom or Late.
pub fn book(queue: [Load], booking: Booking, cooling: CoolingTable, slack: Duration) -> List<Load> {
  require not queue.is_empty() and slack >= 0s

  // **One load at a time,** and nobody else's piece or promise is touched.
  claim if succeeds {
    is_back_to_back(result) and only_retimes_the_rest(queue, result) and harms_nobody(queue, result)
  }

  // The piece is the one that was asked for. It gets the table's hours, and is promised for the end
  // of its load plus the slack.
  claim if succeeds {
    result[0].batch.pieces.last() is some(added)
      and result[0].batch.pieces == queue[0].batch.pieces + [added]
      and (added.id, added.owner, added.label) == (booking.id, booking.owner, booking.label)
      and (added.thickness_mm, added.area_cm2) == (booking.thickness_mm, booking.area_cm2)
      and cooling.hours_for(added.thickness_mm) == added.hours
      and added.promised == result[0].ends + slack
  }

  // **No needless refusal.** A piece that's on the table and has room is taken if there's any
  // timetable at all that harms no promise.
  claim every handovers: List<Moment> {
    if cooling.hours_for(booking.thickness_mm) is some(needed)
        and booking.area_cm2 <= queue[0].batch.free_cm2()
        and is_timetable(queue, handovers)
        and could_run_for(queue[0], needed, handovers[0]) {
      succeeds
    }
  }

  // **A refusal tells the truth.** It names the first load that would harm a promise, the earliest
  // promise in it, and when it would end if the piece were taken.
  claim if fails Late(late) {
    cooling.hours_for(booking.thickness_mm) is some(needed)
      and names_first_harm(late, queue, max(queue[0].batch.hours(), needed))
  }

  claim if fails NoRoom(room) {
    room.free_cm2 == queue[0].batch.free_cm2() < booking.area_cm2
  }

  claim if fails TooThick(_) { cooling.hours_for(booking.thickness_mm) is none }

  first = queue[0]
  Booking { id, owner, label, thickness_mm, area_cm2 } = booking
  hours = cooling.hours_for(thickness_mm) else fail TooThick {}
  promised = first.batch.end_from(first.starts, max(first.batch.hours(), hours)) + slack
  piece = Piece { id, owner, label, thickness_mm, area_cm2, hours, promised }
  fuller = first.batch.with_piece(piece) else fail NoRoom { free_cm2: first.batch.free_cm2() }
  prove every handovers: List<Moment> {
    if is_timetable(queue, handovers) and could_run_for(first, hours, handovers[0]) {
      stay_in_time(queue, fuller.hours(), 0, queue.size)
    }
  } by {
    back_to_back_is_soonest(queue, fuller.hours(), handovers, queue.size - 1)
  }

  with_fuller(queue, fuller)
}

pub data NoSuchPiece {}
pub data NotYours {}

// Takes a piece out of the first load, whose cycle may then be shorter.
pub fn withdraw(queue: [Load], id: Str, person: Person) -> List<Load> {
  require not queue.is_empty()
  claim if succeeds {
    is_back_to_back(result)
      and only_retimes_the_rest(queue, result)
      and result[0].batch.pieces == queue[0].batch.pieces.filter(piece => piece.id != id)
  }

  // **Only the owner or the manager.** Nobody else can make a piece leave its load.
  claim if succeeds and not person.is_manager {
    every piece in queue[0].batch.pieces {
      piece.owner == person.id or result[0].batch.pieces.has(piece)
    }
  }

  // The manager always can, and so can the owner.
  claim if is_in_turn(queue)
      and queue[0].batch.pieces.any(piece => piece.id == id)
      and (person.is_manager
        or queue[0].batch.pieces.all(it => it.id != id or it.owner == person.id)) {
    succeeds
  }

  // No load ends later, so no promise is in the way.
  claim if succeeds and is_in_turn(queue) {
    every i in 0..queue.size { result[i].ends <= queue[i].ends }
  }

  batch = queue[0].batch
  if not batch.pieces.any(piece => piece.id == id) { fail NoSuchPiece {} }
  if batch.pieces.any(piece => piece.id == id and not person.may_handle(piece)) { fail NotYours {} }

  with_first(queue, batch.without_piece(id))
}

// Adds a piece that has left another load to the end of the first. The move is judged by the times
// from before it left, when the loads ended at `ready` and the piece's own at `piece_ready`. Fails
// with TooThick, NoRoom or Late.
pub fn receive(
  queue: [Load],
  ready: [Moment],
  piece: Piece,
  piece_ready: Moment,
  cooling: CoolingTable,
) -> List<Load> {
  require not queue.is_empty() and ready.size == queue.size
  claim if succeeds {
    is_back_to_back(result)
      and only_retimes_the_rest(queue, result)
      and cooling.hours_for(piece.thickness_mm) is some(needed)
      and result[0].batch.pieces == queue[0].batch.pieces + [Piece { ..piece, hours: needed }]
  }

  // **Nobody is harmed,** and that includes the piece's owner.
  claim if succeeds {
    piece.can_wait(piece_ready, result[0].ends)
      and every i in 0..queue.size { queue[i].batch.can_wait(ready[i], result[i].ends) }
  }

  // **No needless refusal.**
  claim if cooling.hours_for(piece.thickness_mm) is some(needed)
      and piece.area_cm2 <= queue[0].batch.free_cm2() {
    cycle = max(queue[0].batch.hours(), needed)
    succeeds
      or not piece.can_wait(piece_ready, end_after_delay(queue, cycle, 0))
      or any i in 0..queue.size {
        not queue[i].batch.can_wait(ready[i], end_after_delay(queue, cycle, i))
      }
  }

  batch = queue[0].batch
  hours = cooling.hours_for(piece.thickness_mm) else fail TooThick {}
  fuller = batch.with_piece(Piece { ..piece, hours })
    else fail NoRoom { free_cm2: batch.free_cm2() }
  loads = with_first(queue, fuller)

  // In the first load, the newcomer and those that were there have different ready times.
  var delayed = List<Piece>()
  if ready[0] < loads[0].ends { delayed = batch.pieces }
  if piece_ready < loads[0].ends { delayed.push(piece) }
  loads[0].check_in_time_for(delayed)
  check_promises(loads, ready, 1)
  loads
}

// Whether the table covers every piece, and each would get its hours with no promise harmed if
// each load were given the annealer until its own handover.
spec fn suits_table(queue: [Load], cooling: CoolingTable, handovers: [Moment]) -> Bool {
  handovers.size == queue.size and every i, load in queue {
    starts = if i == 0 { load.starts } else { load.batch.start_from(handovers[i - 1]) }
    starts <= handovers[i] and every piece in load.batch.pieces {
      cooling.hours_for(piece.thickness_mm) is some(hours)
        and load.batch.end_from(starts, hours) <= handovers[i]
        and piece.can_wait(load.ends, handovers[i])
    }
  }
}

// The most hours that the table gives to any of the pieces.
spec fn cycle_under(cooling: CoolingTable, batch: Batch) -> Int {
  batch.pieces.map(piece => Int(cooling.hours_for(piece.thickness_mm) else 0)).max() else 0
}

// When the load at `index` would end under the table.
spec fn end_under(cooling: CoolingTable, queue: [Load], index: Int) -> Moment {
  require 0 <= index < queue.size

  batch = queue[index].batch
  free_at = if index == 0 { queue[0].starts } else { end_under(cooling, queue, index - 1) }
  batch.end_from(batch.start_from(free_at), cycle_under(cooling, batch))
}

// Returns the queue as it runs under a new table. Fails with TooThick or Late.
pub fn with_table(queue: [Load], cooling: CoolingTable) -> List<Load> {
  require not queue.is_empty()
  claim if succeeds {
    result.size == queue.size
      and result[0].starts == queue[0].starts
      and is_back_to_back(result)
      and every i, load in result { load.batch.follows(cooling, queue[i].batch) }
  }

  claim if succeeds { harms_nobody(queue, result) }

  // **No needless refusal.** The table is taken if any timetable at all would harm no promise.
  claim every handovers: List<Moment> {
    if suits_table(queue, cooling, handovers) { succeeds }
  }

  // **A refusal tells the truth.** It names a load, the earliest promise in it, and when that load
  // would end under the table, which is later than it does now.
  claim if fails Late(late) {
    any i in 0..queue.size {
      late.describes(queue[i].batch, end_under(cooling, queue, i)) and queue[i].ends < late.ready
    }
  }

  claim if fails TooThick(_) {
    any load in queue {
      any piece in load.batch.pieces { cooling.hours_for(piece.thickness_mm) is none }
    }
  }

  var loads = List<Load>()
  for i, load in queue {
    invariant loads.size == i
    invariant i == 0 or loads[0].starts == queue[0].starts
    invariant i == 0 or loads[i - 1].ends == end_under(cooling, queue, i - 1)
    invariant every handovers: List<Moment> {
      if i > 0 and suits_table(queue, cooling, handovers) { loads[i - 1].ends <= handovers[i - 1] }
    }

    batch = load.batch.with_table(cooling) else fail TooThick {}
    prove batch.hours() == cycle_under(cooling, load.batch)
    loads.push(Load(batch, loads.last()?.ends else load.starts))
    loads[i].check_promises(load.ends)
  }

  loads
}

// Whether these loads are one way to run the batches in turn, in an annealer that's free at
// `free_at`. Their `not_before` may differ, so long as each starts when its batch may.
pub spec fn is_way_to_run(loads: [Load], batches: [Batch], free_at: Moment) -> Bool {
  loads.size == batches.size and is_in_turn(loads) and every i, load in loads {
    batches[i].start_from(free_at) <= load.starts
      and batches[i].end_from(load.starts, batches[i].hours()) == load.ends
  }
}

// Returns the batches as they run back to back, in an annealer that's free at `free_at`.
pub fn run_from(take batches: List<Batch>, free_at: Moment) -> List<Load> {
  claim result.size == (old batches).size and is_back_to_back(result)
  claim every i, load in result { load.batch == (old batches)[i] }
  claim result.is_empty() or result[0].starts == result[0].batch.start_from(free_at)

  // No other way to run them ends one sooner. So a hold that's over delays nothing.
  claim every other: List<Load> {
    if is_way_to_run(other, old batches, free_at) {
      every i, load in result { load.ends <= other[i].ends }
    }
  }

  var loads = List<Load>()
  for batch in take batches { loads.push(Load(batch, loads.last()?.ends else free_at)) }

  loads
}
