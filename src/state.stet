// The stored data, and the rules that every change to it has to pass.
part change, holds, invariants, moves, overruns, schedule

import error
import server/saved_state { Tx }
import server/store
import ./access { Person }
import ./cooling { CoolingTable }
import ./load { Area, Batch, Late, Load, Name, Piece }
import ./queue { Booking }

pub const member_role = 0
pub const manager_role = 1

pub type SlackHours = Int where 0 <= it <= 720

// A promise is the end of the load, as it stands at the booking, plus `slack_hours`.
// `held_until` is its last hold, as holds.stet explains.
pub data Annealer {
  name: Name,
  capacity_cm2: Area,
  slack_hours: SlackHours,
  held_until: Moment? = none,
}

// A member whose token was revoked keeps their row, since their pieces still name them.
pub data Member { name: Name, token_hash: Text? }
pub data MemberIndexes { token_hash: store.Index<Text> }

pub MemberIndexes is store.Indexes<Text, Member> {
  fn add_keys(edit self, _id: Text, member: Member) {
    if member.token_hash is some(hash) { @token_hash.add_unique(hash) }
  }
}

// An annealer runs its loads in the order of their planned starts, which is that of `place`.
pub data LoadIndexes {
  place: store.Index<(Text, Moment)>,
  ends: store.Index<Moment>,
  owner: store.Index<(Text, Moment)>,
}

pub LoadIndexes is store.Indexes<Text, Load> {
  fn add_keys(edit self, _id: Text, load: Load) {
    claim every key: (Text, Moment) {
      @place.has(key) == ((old @place).has(key) or key == (load.batch.annealer, load.batch.planned))
    }

    claim every key: Moment { @ends.has(key) == ((old @ends).has(key) or key == load.ends) }

    @place.add_unique((load.batch.annealer, load.batch.planned))
    @ends.add(load.ends)
    add_owners(edit @owner, load)
  }
}

// With this loop in `add_keys` itself, proofs would know nothing about a walk of any index.
fn add_owners(edit index: store.Index<(Text, Moment)>, load: Load) {
  for owner in Set.of(load.batch.pieces.map(piece => piece.owner[..])) {
    index.add((owner, load.batch.planned))
  }
}

pub type State {
  pub annealers: store.Table<Text, Annealer> = store.Table(),
  pub members: store.Table<Text, Member, store.InMemory, MemberIndexes> = store.Table(),
  pub cooling: CoolingTable = CoolingTable(),
  pub loads: store.Table<Text, Load, store.InMemory, LoadIndexes> = store.Table(),

  // These notes tell the rules what kind of change they're judging. Only change.stet sets them.
  last_withdrawn: Text? = none,
  last_move: Move? = none,
  reports: Int = 0,
}

pub State is store.Tables

pub const database = saved_state.Database<State>.new()

// A load that has started misses any new table or capacity. If the clock is then set back, it's
// waiting again, and an honest request can break a rule. These are what the caller is told.
const missed_table: Literal =
  "a load is behind the cooling table, so the manager must send it again or withdraw other pieces"

const missed_resize: Literal = "the annealer's capacity has changed since this load was scheduled"

pub State is saved_state.Stored {
  // A token may be revoked while a request that used it is still running.
  fn check_caller(self, user: saved_state.AppUser, _now: Moment) {
    hash = user.key_hash else return
    if @members.get(user.id)?.token_hash != hash { fail error.new(401, code: "token_revoked") }
  }

  fn rules(before: State, after: State, edit tx: Tx) {
    // A new table won't compile until it's listed here.
    State { annealers, members, cooling, loads, last_withdrawn: _, last_move: _, reports: _ } =
      after
    change = Change(before, after, tx.now)

    same_setup = annealers.all_changes(before.annealers, (_, _, _) => false)
      and members.all_changes(before.members, (_, _, _) => false)
      and cooling.rows == before.cooling.rows
      and loads.all_changes(before.loads, (_, was, updated) => is_same_slot(was, updated))
      and not change.is_report
    kept_setup =
      tx.keeps_rule("only the manager sets up the studio", tx.role >= manager_role or same_setup)
    proved require kept_setup

    // A lift starts a load that's overdue at once. Any other new start is still to come. A report
    // may remove an empty load that has lapsed.
    starts_ahead = loads.all_new_values(
      before.loads,
      load => load.starts,
      starts => tx.now < starts or (change.is_lift and starts == tx.now),
    )

    only_waiting = starts_ahead and loads.all_changes(before.loads, (_, was, updated) => {
      was is not some(load)
        or tx.now < load.starts
        or (change.is_report and is_overrun(load, updated, tx.now))
        or (change.is_report and updated is none and load.batch.pieces.is_empty())
    })

    tx.guard_rule("a started load can only overrun, or be removed if it's empty", only_waiting)

    same_overruns = change.is_report or loads.all_changes(before.loads, (_, was, updated) => {
      updated is not some(load) or load.batch.overrun == was?.batch.overrun
    })

    kept_overruns = tx.keeps_rule("only a report changes an overrun", same_overruns)
    proved require kept_overruns

    in_turn = loads.all_changes(before.loads, (_, _, updated) => {
      updated is not some(load) or after.is_clear_of_neighbors(load)
    })

    tx.guard_rule("an annealer runs one load at a time", in_turn)

    // A new table applies to every waiting load, including any that the change left alone.
    full_cycles = loads.all_changes(before.loads, (_, was, updated) => {
      updated is not some(load) or has_full_cycle(load, cooling) or is_no_worse_cooled(was, load)
    })
      and (cooling.rows == before.cooling.rows
        or after.waiting_loads(tx.now).all(load => has_full_cycle(load, cooling)))
    tx.guard_rule("a load gets the cycle that its thickest piece needs", full_cycles, missed_table)

    right_capacity = loads.all_changes(before.loads, (_, was, updated) => {
      updated is not some(load) or after.has_capacity_of(load) or is_no_fuller(was, load)
    })

    tx.guard_rule("a load is filled to its annealer's capacity", right_capacity, missed_resize)

    resized_when_idle = annealers.all_changes(before.annealers, (id, was, updated) => {
      was is none
        or was?.capacity_cm2 == updated?.capacity_cm2
        or after.waiting_loads(tx.now)
          .all(load => load.batch.annealer != id or after.has_capacity_of(load))
    })

    kept_capacity =
      tx.keeps_rule("a capacity doesn't change under a waiting load", resized_when_idle)
    proved require kept_capacity

    same_promises =
      loads.all_changes(before.loads, (_, was, updated) => keeps_promises(was, updated))
    tx.guard_rule("a promise never changes", same_promises)

    only_own_pieces = tx.role >= manager_role
      or loads.all_changes(before.loads, (_, was, updated) => {
        pieces_of_others(was, tx.user_id) == pieces_of_others(updated, tx.user_id)
      })

    kept_own_pieces =
      tx.keeps_rule("a member adds and withdraws only their own pieces", only_own_pieces)
    proved require kept_own_pieces

    none_lost = loads.all_changes(before.loads, (id, was, updated) => {
      change.move?.from == id or keeps_pieces(pieces_in(was), pieces_in(updated), change.may_drop)
    })

    kept_pieces = tx.keeps_rule("a piece stays as it was booked until it's withdrawn", none_lost)
    proved require kept_pieces

    none_later = change.is_report or loads.all_changes(before.loads, (id, was, updated) => {
      left = if change.move is some(it) and it.to == id { before.loads.get(it.from) } else { none }
      updated is not some(load) or harms_no_promise(was, load, left?.ends)
    })

    tx.guard_rule("only a report makes a piece late, or later", none_later)

    lift_delays_none = not change.is_lift or loads.all_changes(before.loads, (_, was, updated) => {
      was is some(held) and updated is some(lifted) and lifted.ends <= held.ends
    })

    tx.guard_rule("a lift makes no piece ready later", lift_delays_none)

    holds_stay = change.is_lift or loads.all_changes(before.loads, (_, was, updated) => {
      was is not some(held) or updated is not some(load) or after.keeps_hold(held, load)
    })

    tx.guard_rule("a load keeps its hold or its lift until its annealer is held again", holds_stay)

    // These are about loads that the change didn't read, so they rest on invariants.stet. The guard
    // on neighbors has no line, since a proof can't follow its walk. `runs_in_turn` says more.
    if not tx.skips_proof {
      proved require if before.runs_in_turn() { after.runs_in_turn() }
      proved require if before.runs_in_turn() { only_waiting }
      proved require if before.runs_in_turn() { none_later }
      proved require if before.runs_in_turn() { lift_delays_none }
      proved require if before.runs_in_turn() { holds_stay }
      proved require if before.runs_in_turn()
          and before.has_no_gaps()
          and before.misses_no_hold(tx.now) {
        after.has_no_gaps()
      }

      spec was_in_order = before.runs_in_turn() and before.is_up_to_date(tx.now)
      proved require if was_in_order { after.is_up_to_date(tx.now) }
      proved require if was_in_order { full_cycles }
      proved require if was_in_order { right_capacity }
    }
  }
}

fn State.waiting_loads(self, now: Moment) -> List<Load> {
  var loads = @loads.all_by(it => it.ends).after(now).values()
  loads.retain(load => now < load.starts)
  loads
}

fn State.has_capacity_of(self, load: Load) -> Bool {
  @annealers.get(load.batch.annealer)?.capacity_cm2 == load.batch.capacity_cm2
}

fn is_no_fuller(before: Load?, after: Load) -> Bool {
  before is some(was)
    and (was.batch.annealer, was.batch.capacity_cm2)
      == (after.batch.annealer, after.batch.capacity_cm2)
    and was.batch.free_cm2() <= after.batch.free_cm2()
}

fn is_same_slot(before: Load?, after: Load?) -> Bool {
  before is some(was)
    and after is some(updated)
    and was.batch.annealer == updated.batch.annealer
    and was.batch.planned == updated.batch.planned
    and was.batch.capacity_cm2 == updated.batch.capacity_cm2
    and was.batch.not_before == updated.batch.not_before
    and was.batch.overrun == updated.batch.overrun
}

// Whether only the load's end has changed, to a time that's still to come.
fn is_overrun(was: Load, updated: Load?, now: Moment) -> Bool {
  updated is some(load)
    and load.starts == was.starts
    and now < load.ends
    and load.batch == was.batch.with_overrun(load.ends)
}

fn State.is_clear_of_neighbors(self, load: Load) -> Bool {
  place = (load.batch.annealer, load.batch.planned)
  earlier = @loads.all_by(it => it.place).under(place.0).before(place).reversed().limit(1).values()
  later = @loads.all_by(it => it.place).under(place.0).after(place).limit(1).values()
  earlier.all(other => other.ends <= load.starts) and later.all(other => load.ends <= other.starts)
}

fn has_full_cycle(load: Load, cooling: CoolingTable) -> Bool {
  claim if goes_by(cooling, load) { result }

  thickest = load.batch.pieces.max_by(piece => piece.thickness_mm) else return true
  cooling.hours_for(thickest.thickness_mm) is some(hours) and hours <= load.batch.hours()
}

// A load that missed a table may be retimed or lose pieces if it runs for as long as it did, or
// else nobody could clear it. `keeps_pieces` ensures that a load which hasn't grown has no new
// piece.
fn is_no_worse_cooled(before: Load?, after: Load) -> Bool {
  before is some(was)
    and after.batch.pieces.size <= was.batch.pieces.size
    and was.batch.hours() <= after.batch.hours()
}

fn keeps_promises(before: Load?, after: Load?) -> Bool {
  (some(was), some(updated)) = (before, after) else return true
  promises = Map.of(was.batch.pieces, piece => (piece.id[..], piece.promised))
  updated.batch.pieces.all(piece => promises.get(piece.id) is not some(it) or it == piece.promised)
}

// Whether each piece is in time, or else is no later than it was. `keeps_pieces` ensures that new
// pieces come after the old ones. If the last was moved here, it was to be ready at `moved_ready`.
fn harms_no_promise(before: Load?, after: Load, moved_ready: Moment?) -> Bool {
  every i, piece in after.batch.pieces {
    after.ends <= piece.promised
      or (before is some(was) and i < was.batch.pieces.size and after.ends <= was.ends)
      or (moved_ready is some(ready) and i == after.batch.pieces.size - 1 and after.ends <= ready)
  }
}

fn pieces_of_others(load: Load?, member: Str) -> List<Piece> {
  some(found) = load else return []
  found.batch.pieces.filter(piece => piece.owner != member)
}

fn pieces_in(load: Load?) -> [Piece] {
  if load is some(found) { found.batch.pieces } else { [] }
}

// Whether each piece is still there with nothing changed but its hours, or else the one that was
// withdrawn has gone and the rest are untouched.
fn keeps_pieces(before: [Piece], after: [Piece], withdrawn: Text?) -> Bool {
  all_stay = before.size <= after.size
    and every i, piece in before { is_same_booking(piece, after[i]) }
  all_stay or (withdrawn is some(id) and after == before.filter(piece => piece.id != id))
}

fn is_same_booking(was: Piece, updated: Piece) -> Bool {
  // A new field won't compile until it's listed here.
  Piece { id, owner, label, thickness_mm, area_cm2, hours: _, promised } = was
  id == updated.id
    and owner == updated.owner
    and label == updated.label
    and thickness_mm == updated.thickness_mm
    and area_cm2 == updated.area_cm2
    and promised == updated.promised
}
