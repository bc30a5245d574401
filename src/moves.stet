// Moves a piece between two waiting loads, which may be in one annealer or in two.
part of state

data Move { piece: Text, from: Text, to: Text }

// Whether the piece has left one load for the end of the other, with nothing changed but its hours.
fn State.has_moved(self, before: State, move: Move) -> Bool {
  (source, target) = (before.loads.get(move.from), @loads.get(move.to))
  pieces_in(target).last() is some(arrived)
    and pieces_in(source).any(piece => piece.id == move.piece)
    and pieces_in(source).all(piece => piece.id != move.piece or is_same_booking(piece, arrived))
    and pieces_in(@loads.get(move.from))
      == pieces_in(source).filter(piece => piece.id != move.piece)
}

// Returns the load that the piece is now in. Fails as a withdrawal does, and then as a booking
// does.
pub fn State.move_piece(
  edit self,
  from: Str,
  id: Str,
  to: Str,
  person: Person,
  now: Moment,
) -> Load {
  proved require from != to and @loads.row(from) is some(load) and now < load.starts
  claim if fails { identical(self, old self) }
  claim if (old self).runs_in_turn() { @runs_in_turn() and @only_changes_waiting(old self, now) }
  claim if (old self).runs_in_turn() and (old self).has_no_gaps() { @has_no_gaps() }

  var updated = copy self
  updated.withdraw(from, id, person, now)
  source = @loads.get(from) else panic("the load is waiting")
  lighter = updated.loads.get(from) else panic("the load is waiting")

  // The rules would refuse this too, but only after the other load had had its say.
  if not (has_full_cycle(lighter, @cooling) or is_no_worse_cooled(source, lighter)) {
    fail error.conflict("{missed_table}")
  }

  updated.check_open(to, now)
  piece = only_piece(source.batch.pieces, id)
  (ids, loads) = updated.queue_from(to, now)
  ready = ids.map(it => @loads.read(it, load => load.ends) else panic("the id came from the store"))
  joined = queue.receive(loads, ready, piece, source.ends, @cooling)
  updated.save_queue(ids, loads, joined)
  self = State { ..updated, last_withdrawn: none, last_move: Move { piece: id, from, to } }
  joined[0]
}

fn only_piece(pieces: [Piece], id: Str) -> Piece {
  claim result.id == id and pieces.has(result)
  claim every piece in pieces { piece.id != id or piece == result }

  found = pieces.first_where(piece => piece.id == id) else panic("the piece was just withdrawn")
  if pieces.any(piece => piece.id == id and piece != found) { panic("no two pieces share an id") }
  found
}
