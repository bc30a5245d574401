// How the rules learn what kind of change they're judging. They see only the State before and
// after, and four kinds of change may each do something that no other may:
//
//   A withdrawal may drop the piece that it names.
//   A move may take the piece that it names out of one load, if it arrives in another.
//   A report may make pieces late, set an overrun and remove an empty load that has started.
//   A lift may start a load at once and take off its hold, but may delay nothing.
//
// The first three leave a note in the State, since the rows can't show that what happened to them
// was meant. A note is saved, so it outlasts its change. They differ in how each keeps an old note
// from excusing a later change, as the methods below say.
//
// A lift leaves no note. Any change that takes a hold off an annealer is one, so no route can avoid
// the rule on lifts by failing to say so.
part of state

data Move { piece: Text, from: Text, to: Text }

// An old note of a withdrawal excuses nothing, since its piece is gone and no id is used twice.
fn State.note_withdrawal(edit self, piece: Str) { @last_withdrawn = piece }

// A moved piece is still there, so this note only counts for the change that `move_since` finds to
// have made the move. A move begins by withdrawing the piece, and that note has to go, or it would
// let any later change drop the piece from its new load.
fn State.note_move(edit self, move: Move) {
  @last_withdrawn = none
  @last_move = move
}

// A report can't be told from the rows at all, so its note is a count, and only the change that
// adds to it is a report.
fn State.note_report(edit self) { @reports += 1 }

// A change that's about to be saved, and its kind. A booking or a new table is none of the four.
type Change {
  before: read State,
  after: read State,
  now: Moment,
  may_drop: Text?,  // the piece that was withdrawn last, by this change or an earlier one
  move: Move?,
  is_report: Bool,
  is_lift: Bool,
}

fn Change.new(before: State, after: State, now: Moment) -> Change {
  keeps_every_hold = after.annealers.all_changes(before.annealers, (_, was, updated) => {
    was?.held_until is none or updated?.held_until is not none
  })

  Change {
    before,
    after,
    now,
    may_drop: after.last_withdrawn,
    move: after.move_since(before),
    is_report: after.reports != before.reports,
    is_lift: not keeps_every_hold,
  }
}

// Returns the last move, if it's the change from `before` that made it.
fn State.move_since(self, before: State) -> Move? {
  claim result
    == if @last_move is some(move) and @has_moved(before, move) { @last_move } else { none }

  move = try @last_move
  (source, lighter) = (try before.loads.get(move.from), try @loads.get(move.from))
  target = try @loads.get(move.to)
  arrived = try target.batch.pieces.last()
  is_made = source.batch.pieces.any(it => it.id == move.piece)
    and source.batch.pieces.all(it => it.id != move.piece or is_same_booking(it, arrived))
    and lighter.batch.pieces == source.batch.pieces.filter(it => it.id != move.piece)
  if is_made { move } else { none }
}
