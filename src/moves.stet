// Moves a piece between two waiting loads, which may be in one annealer or in two.
part of state

// Whether the piece has left one load for the end of the other, with nothing changed but its hours.
spec fn State.has_moved(self, before: State, move: Move) -> Bool {
  before.loads.row(move.from) is some(source)
    and @loads.row(move.from) is some(lighter)
    and @loads.row(move.to) is some(target)
    and target.batch.pieces.last() is some(arrived)
    and (any piece in source.batch.pieces { piece.id == move.piece })
    and (every piece in source.batch.pieces {
      piece.id != move.piece or is_same_booking(piece, arrived)
    })
    and lighter.batch.pieces == source.batch.pieces.filter(it => it.id != move.piece)
}

// Returns the load that the piece is now in. Fails as a withdrawal does, and then as a booking
// does.
pub fn State.move_piece(
  edit self,
  from: Str,
  id: Str,
  to: Str,
  person: Person,
  now: Moment,
) -> Load {
  proved require from != to and @loads.row(from) is some(load) and now < load.starts
  claim if fails { identical(self, old self) }
  claim if (old self).runs_in_turn() { @runs_in_turn() and @only_changes_waiting(old self, now) }
  claim if (old self).runs_in_turn() and (old self).has_no_gaps() { @has_no_gaps() }

  // **The piece is in one load.** It leaves one, joins the other as it was booked, with the table's
  // hours, and no other piece goes anywhere. Only its owner or the manager can do that.
  claim if succeeds {
    (old @loads).row(from) is some(source)
      and (old @loads).row(to) is some(target)
      and @loads.row(from)?.batch == source.batch.without_piece(id)
      and @loads.row(to) == result
      and result.batch.has_place_of(target.batch)
      and result.batch.pieces.last() is some(moved)
      and result.batch.pieces == target.batch.pieces + [moved]
      and source.batch.pieces.any(it => it.id == id)
      and source.batch.pieces.all(it => it.id != id or is_same_booking(it, moved))
      and @cooling.hours_for(moved.thickness_mm) == moved.hours
      and (person.is_manager or moved.owner == person.id)
      and moved.can_wait(source.ends, result.ends)
  }

  claim if succeeds { @has_moved(old self, Move { piece: id, from, to }) }
  claim every other: Text {
    other == from or other == to or @loads.row(other)?.batch == (old @loads).row(other)?.batch
  }

  claim if succeeds {
    @differs_only_in_loads(State {
      ..old self,
      last_withdrawn: none,
      last_move: Move { piece: id, from, to },
    })
  }

  claim person.is_manager
    or pieces_of_others(@loads.row(from), person.id)
      == pieces_of_others((old @loads).row(from), person.id)

  // **Nobody else is harmed** either.
  claim if (old self).runs_in_turn() {
    every other: Text {
      if (old @loads).row(other) is some(was) and @loads.row(other) is some(load) {
        stayed = if other == from { load.batch } else { was.batch }
        stayed.can_wait(was.ends, load.ends)
      }
    }
  }

  var updated = copy self
  updated.withdraw(from, id, person, now)
  source = @loads.get(from) else panic("the load is waiting")
  lighter = updated.loads.get(from) else panic("the load is waiting")

  // The rules would refuse this too, but only after the other load had had its say.
  if not (has_full_cycle(lighter, @cooling) or is_no_worse_cooled(source, lighter)) {
    fail error.conflict("{missed_table}")
  }

  updated.check_open(to, now)
  piece = only_piece(source.batch.pieces, id)
  (ids, loads) = updated.queue_from(to, now)
  ready = ids.map(it => @loads.read(it, load => load.ends) else panic("the id came from the store"))
  joined = queue.receive(loads, ready, piece, source.ends, @cooling)
  updated.save_queue(ids, loads, joined)
  updated.note_move(Move { piece: id, from, to })
  self = updated
  joined[0]
}

fn only_piece(pieces: [Piece], id: Str) -> Piece {
  claim result.id == id and pieces.has(result)
  claim every piece in pieces { piece.id != id or piece == result }

  found = pieces.first_where(piece => piece.id == id) else panic("the piece was just withdrawn")
  if pieces.any(piece => piece.id == id and piece != found) { panic("no two pieces share an id") }
  found
}
