// Proves that what a member is told doesn't depend on whose the other pieces are, or on their
// labels. Nothing calls this code. privacy.tests tries the same on the whole server.
import ./board
import ./cooling { CoolingTable }
import ./load { Late, Load, Piece }
import ./queue { Booking }
import ./refusals
import ./state { State }

// Whether the loads differ at most in their pieces' ids, owners and labels.
spec fn look_alike(a: Load, b: Load) -> Bool {
  a.starts == b.starts
    and a.batch.has_place_of(b.batch)
    and a.batch.pieces.size == b.batch.pieces.size
    and every i, piece in a.batch.pieces {
      other = b.batch.pieces[i]
      piece == Piece { ..other, id: piece.id, owner: piece.owner, label: piece.label }
    }
}

proof fn same_totals(a: Load, b: Load) {
  require look_alike(a, b)
  claim a.batch.hours() == b.batch.hours() and a.batch.free_cm2() == b.batch.free_cm2()
}

// The board shows a load in the same way.
pub proof fn board_hides_owners(id: Str, a: Load, b: Load, now: Moment) {
  require look_alike(a, b)
  claim board.view(id, a, now) == board.view(id, b, now)
}

spec fn queues_look_alike(a: [Load], b: [Load]) -> Bool {
  a.size == b.size > 0 and every i in 0..a.size { look_alike(a[i], b[i]) }
}

// A booking that's refused for a promise in both queues is told of the same load and times.
pub proof fn booking_hides_owners(
  a: [Load],
  b: [Load],
  booking: Booking,
  cooling: CoolingTable,
  slack: Duration,
) {
  require queues_look_alike(a, b) and slack >= 0s
  claim if queue.book(a, booking, cooling, slack) fails Late(first)
      and queue.book(b, booking, cooling, slack) fails Late(second) {
    first == second
  }

  same_totals(a[0], b[0])
  if cooling.hours_for(booking.thickness_mm) is some(needed) {
    hours = max(a[0].batch.hours(), needed)
    prove every i in 0..a.size {
      queue.end_after_delay(a, hours, i) == queue.end_after_delay(b, hours, i)
    }
  }
}

// The reply that's made from that load and those times is the same, whatever any load holds.
pub fn refusal_hides_pieces(edit state: State, late: Late, id: Str, other: Load) -> ProofOnly<Bool>
    fails nothing {
  claim result

  saved = state.loads.get(id) else return proof_only(true)
  if (saved.batch.annealer, saved.batch.planned) != (other.batch.annealer, other.batch.planned) {
    return proof_only(true)
  }

  before = refusals.breaks_promise(state, late)
  state.loads.put(id, other)
  after = refusals.breaks_promise(state, late)
  proof_only(identical(before, after))
}
