// What each rule in `State.rules` means, in the order that it lists them. change.stet says how a
// Change knows its kind. In `all_changes`, `was` is none for a new row, and `updated` is none for
// one that was removed.
part of state

// **Who may make a change.**

fn Change.leaves_setup_alone(self) -> Bool {
  // A new table won't compile until it's listed here.
  State { annealers, members, cooling, loads, last_withdrawn: _, last_move: _, reports: _ } = @after
  annealers.all_changes(@before.annealers, (_, _, _) => false)
    and members.all_changes(@before.members, (_, _, _) => false)
    and cooling.rows == @before.cooling.rows
    and loads.all_changes(@before.loads, (_, was, updated) => is_same_slot(was, updated))
    and not @is_report
}

fn is_same_slot(before: Load?, after: Load?) -> Bool {
  before is some(was)
    and after is some(updated)
    and was.batch.annealer == updated.batch.annealer
    and was.batch.planned == updated.batch.planned
    and was.batch.capacity_cm2 == updated.batch.capacity_cm2
    and was.batch.not_before == updated.batch.not_before
    and was.batch.overrun == updated.batch.overrun
}

fn Change.touches_only_pieces_of(self, member: Str) -> Bool {
  @after.loads.all_changes(@before.loads, (_, was, updated) => {
    pieces_of_others(was, member) == pieces_of_others(updated, member)
  })
}

fn pieces_of_others(load: Load?, member: Str) -> List<Piece> {
  some(found) = load else return []
  found.batch.pieces.filter(piece => piece.owner != member)
}

// **When loads run.**

// A lift starts a load that's overdue at once. Any other new start is still to come. A report may
// remove an empty load that has lapsed.
fn Change.leaves_the_past_alone(self) -> Bool {
  starts_ahead = @after.loads.all_new_values(
    @before.loads,
    load => load.starts,
    starts => @now < starts or (@is_lift and starts == @now),
  )

  starts_ahead and @after.loads.all_changes(@before.loads, (_, was, updated) => {
    was is not some(load)
      or @now < load.starts
      or (@is_report and is_overrun(load, updated, @now))
      or (@is_report and updated is none and load.batch.pieces.is_empty())
  })
}

// Whether only the load's end has changed, to a time that's still to come.
fn is_overrun(was: Load, updated: Load?, now: Moment) -> Bool {
  updated is some(load)
    and load.starts == was.starts
    and now < load.ends
    and load.batch == was.batch.with_overrun(load.ends)
}

fn Change.sets_overruns_only_by_report(self) -> Bool {
  @is_report or @after.loads.all_changes(@before.loads, (_, was, updated) => {
    updated is not some(load) or load.batch.overrun == was?.batch.overrun
  })
}

fn Change.overlaps_no_loads(self) -> Bool {
  @after.loads.all_changes(@before.loads, (_, _, updated) => {
    updated is not some(load) or @after.is_clear_of_neighbors(load)
  })
}

fn State.is_clear_of_neighbors(self, load: Load) -> Bool {
  place = (load.batch.annealer, load.batch.planned)
  earlier = @loads.all_by(it => it.place).under(place.0).before(place).reversed().limit(1).values()
  later = @loads.all_by(it => it.place).under(place.0).after(place).limit(1).values()
  earlier.all(other => other.ends <= load.starts) and later.all(other => load.ends <= other.starts)
}

// **What a load needs.**

// A new table applies to every waiting load, including any that the change left alone.
fn Change.gives_full_cycles(self) -> Bool {
  cooling = @after.cooling
  changed_are_cooled = @after.loads.all_changes(@before.loads, (_, was, updated) => {
    updated is not some(load) or has_full_cycle(load, cooling) or is_no_worse_cooled(was, load)
  })

  changed_are_cooled
    and (cooling.rows == @before.cooling.rows
      or @after.waiting_loads(@now).all(load => has_full_cycle(load, cooling)))
}

fn has_full_cycle(load: Load, cooling: CoolingTable) -> Bool {
  claim if goes_by(cooling, load) { result }

  thickest = load.batch.pieces.max_by(piece => piece.thickness_mm) else return true
  cooling.hours_for(thickest.thickness_mm) is some(hours) and hours <= load.batch.hours()
}

// A load that missed a table may be retimed or lose pieces if it runs for as long as it did, or
// else nobody could clear it. `keeps_pieces` ensures that a load which hasn't grown has no new
// piece.
fn is_no_worse_cooled(before: Load?, after: Load) -> Bool {
  before is some(was)
    and after.batch.pieces.size <= was.batch.pieces.size
    and was.batch.hours() <= after.batch.hours()
}

fn State.waiting_loads(self, now: Moment) -> List<Load> {
  var loads = @loads.all_by(it => it.ends).after(now).values()
  loads.retain(load => now < load.starts)
  loads
}

fn Change.fills_within_capacity(self) -> Bool {
  @after.loads.all_changes(@before.loads, (_, was, updated) => {
    updated is not some(load) or @after.has_capacity_of(load) or is_no_fuller(was, load)
  })
}

fn State.has_capacity_of(self, load: Load) -> Bool {
  @annealers.get(load.batch.annealer)?.capacity_cm2 == load.batch.capacity_cm2
}

fn is_no_fuller(before: Load?, after: Load) -> Bool {
  before is some(was)
    and (was.batch.annealer, was.batch.capacity_cm2)
      == (after.batch.annealer, after.batch.capacity_cm2)
    and was.batch.free_cm2() <= after.batch.free_cm2()
}

fn Change.resizes_only_when_idle(self) -> Bool {
  @after.annealers.all_changes(@before.annealers, (id, was, updated) => {
    was is none
      or was?.capacity_cm2 == updated?.capacity_cm2
      or @after.waiting_loads(@now)
        .all(load => load.batch.annealer != id or @after.has_capacity_of(load))
  })
}

// **Pieces and their promises.**

fn Change.changes_no_promise(self) -> Bool {
  @after.loads.all_changes(@before.loads, (_, was, updated) => keeps_promises(was, updated))
}

fn keeps_promises(before: Load?, after: Load?) -> Bool {
  (some(was), some(updated)) = (before, after) else return true
  promises = Map.of(was.batch.pieces, piece => (piece.id[..], piece.promised))
  updated.batch.pieces.all(piece => promises.get(piece.id) is not some(it) or it == piece.promised)
}

fn Change.loses_no_piece(self) -> Bool {
  @after.loads.all_changes(@before.loads, (id, was, updated) => {
    @move?.from == id or keeps_pieces(pieces_in(was), pieces_in(updated), @may_drop)
  })
}

fn pieces_in(load: Load?) -> [Piece] {
  if load is some(found) { found.batch.pieces } else { [] }
}

// Whether each piece is still there with nothing changed but its hours, or else the one that was
// withdrawn has gone and the rest are untouched.
fn keeps_pieces(before: [Piece], after: [Piece], withdrawn: Text?) -> Bool {
  all_stay = before.size <= after.size
    and every i, piece in before { is_same_booking(piece, after[i]) }
  all_stay or (withdrawn is some(id) and after == before.filter(piece => piece.id != id))
}

fn is_same_booking(was: Piece, updated: Piece) -> Bool {
  // A new field won't compile until it's listed here.
  Piece { id, owner, label, thickness_mm, area_cm2, hours: _, promised } = was
  id == updated.id
    and owner == updated.owner
    and label == updated.label
    and thickness_mm == updated.thickness_mm
    and area_cm2 == updated.area_cm2
    and promised == updated.promised
}

fn Change.harms_promises_only_by_report(self) -> Bool {
  @is_report or @after.loads.all_changes(@before.loads, (id, was, updated) => {
    left = if @move is some(it) and it.to == id { @before.loads.get(it.from) } else { none }
    updated is not some(load) or harms_no_promise(was, load, left?.ends)
  })
}

// Whether each piece is in time, or else is no later than it was. `keeps_pieces` ensures that new
// pieces come after the old ones. If the last was moved here, it was to be ready at `moved_ready`.
fn harms_no_promise(before: Load?, after: Load, moved_ready: Moment?) -> Bool {
  every i, piece in after.batch.pieces {
    after.ends <= piece.promised
      or (before is some(was) and i < was.batch.pieces.size and after.ends <= was.ends)
      or (moved_ready is some(ready) and i == after.batch.pieces.size - 1 and after.ends <= ready)
  }
}

// **Holds and lifts.**

fn Change.delays_nothing_by_lift(self) -> Bool {
  not @is_lift or @after.loads.all_changes(@before.loads, (_, was, updated) => {
    was is some(held) and updated is some(lifted) and lifted.ends <= held.ends
  })
}

fn Change.forgets_no_hold(self) -> Bool {
  @is_lift or @after.loads.all_changes(@before.loads, (_, was, updated) => {
    was is not some(held) or updated is not some(load) or @after.keeps_hold(held, load)
  })
}
