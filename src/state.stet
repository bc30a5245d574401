// The stored data, and the rules that every change to it has to pass.
part change, holds, invariants, moves, overruns, rules, schedule

import error
import server/saved_state { Tx }
import server/store
import ./access { Person }
import ./cooling { CoolingTable }
import ./load { Area, Batch, Load, Name, Piece }
import ./queue { Booking }

pub const member_role = 0
pub const manager_role = 1

pub type SlackHours = Int where 0 <= it <= 720

// A promise is the end of the load, as it stands at the booking, plus `slack_hours`.
// `held_until` is its last hold, as holds.stet explains.
pub data Annealer {
  name: Name,
  capacity_cm2: Area,
  slack_hours: SlackHours,
  held_until: Moment? = none,
}

// A member whose token was revoked keeps their row, since their pieces still name them.
pub data Member { name: Name, token_hash: Text? }
pub data MemberIndexes { token_hash: store.Index<Text> }

pub MemberIndexes is store.Indexes<Text, Member> {
  fn add_keys(edit self, _id: Text, member: Member) {
    if member.token_hash is some(hash) { @token_hash.add_unique(hash) }
  }
}

// An annealer runs its loads in the order of their planned starts, which is that of `place`.
pub data LoadIndexes {
  place: store.Index<(Text, Moment)>,
  ends: store.Index<Moment>,
  owner: store.Index<(Text, Moment)>,
}

pub LoadIndexes is store.Indexes<Text, Load> {
  fn add_keys(edit self, _id: Text, load: Load) {
    claim every key: (Text, Moment) {
      @place.has(key) == ((old @place).has(key) or key == (load.batch.annealer, load.batch.planned))
    }

    claim every key: Moment { @ends.has(key) == ((old @ends).has(key) or key == load.ends) }

    @place.add_unique((load.batch.annealer, load.batch.planned))
    @ends.add(load.ends)
    add_owners(edit @owner, load)
  }
}

// With this loop in `add_keys` itself, proofs would know nothing about a walk of any index.
fn add_owners(edit index: store.Index<(Text, Moment)>, load: Load) {
  for owner in Set.of(load.batch.pieces.map(piece => piece.owner[..])) {
    index.add((owner, load.batch.planned))
  }
}

pub type State {
  pub annealers: store.Table<Text, Annealer> = store.Table(),
  pub members: store.Table<Text, Member, store.InMemory, MemberIndexes> = store.Table(),
  pub cooling: CoolingTable = CoolingTable(),
  pub loads: store.Table<Text, Load, store.InMemory, LoadIndexes> = store.Table(),

  // These notes tell the rules what kind of change they're judging. Only change.stet sets them.
  last_withdrawn: Text? = none,
  last_move: Move? = none,
  reports: Int = 0,
}

pub State is store.Tables

pub const database = saved_state.Database<State>.new()

// A load that has started misses any new table or capacity. If the clock is then set back, it's
// waiting again, and an honest request can break a rule. These are what the caller is told.
const missed_table: Literal =
  "a load is behind the cooling table, so the manager must send it again or withdraw other pieces"

const missed_resize: Literal = "the annealer's capacity has changed since this load was scheduled"

pub State is saved_state.Stored {
  // A token may be revoked while a request that used it is still running.
  fn check_caller(self, user: saved_state.AppUser, _now: Moment) {
    hash = user.key_hash else return
    if @members.get(user.id)?.token_hash != hash { fail error.new(401, code: "token_revoked") }
  }

  // rules.stet says what each of these means. If a change breaks several, the first decides its
  // reply. Each `keeps_rule` is proved on the next line, and most of the others at the end.
  fn rules(before: State, after: State, edit tx: Tx) {
    change = Change(before, after, tx.now)

    // Who may make a change.
    is_manager = tx.role >= manager_role
    may_set_up = is_manager or change.leaves_setup_alone()
    kept_setup = tx.keeps_rule("only the manager sets up the studio", may_set_up)
    proved require kept_setup
    may_handle = is_manager or change.touches_only_pieces_of(tx.user_id)
    kept_owners = tx.keeps_rule("a member adds and withdraws only their own pieces", may_handle)
    proved require kept_owners

    // When loads run.
    past_stays = change.leaves_the_past_alone()
    tx.guard_rule("a started load can only overrun, or be removed if it's empty", past_stays)
    kept_overruns =
      tx.keeps_rule("only a report changes an overrun", change.sets_overruns_only_by_report())
    proved require kept_overruns
    tx.guard_rule("an annealer runs one load at a time", change.overlaps_no_loads())

    // What a load needs.
    full_cycles = change.gives_full_cycles()
    tx.guard_rule("a load gets the cycle that its thickest piece needs", full_cycles, missed_table)
    right_capacity = change.fills_within_capacity()
    tx.guard_rule("a load is filled to its annealer's capacity", right_capacity, missed_resize)
    kept_capacity = tx.keeps_rule(
      "a capacity doesn't change under a waiting load",
      change.resizes_only_when_idle(),
    )
    proved require kept_capacity

    // Pieces and their promises.
    tx.guard_rule("a promise never changes", change.changes_no_promise())
    kept_pieces =
      tx.keeps_rule("a piece stays as it was booked until it's withdrawn", change.loses_no_piece())
    proved require kept_pieces
    none_later = change.harms_promises_only_by_report()
    tx.guard_rule("only a report makes a piece late, or later", none_later)

    // Holds and lifts.
    lift_delays_none = change.delays_nothing_by_lift()
    tx.guard_rule("a lift makes no piece ready later", lift_delays_none)
    holds_stay = change.forgets_no_hold()
    tx.guard_rule("a load keeps its hold or its lift until its annealer is held again", holds_stay)

    // These are about loads that the change didn't read, so they rest on invariants.stet. The guard
    // on neighbors has no line, since a proof can't follow its walk. `runs_in_turn` says more.
    if not tx.skips_proof {
      proved require if before.runs_in_turn() { after.runs_in_turn() }
      proved require if before.runs_in_turn() { past_stays }
      proved require if before.runs_in_turn() { none_later }
      proved require if before.runs_in_turn() { lift_delays_none }
      proved require if before.runs_in_turn() { holds_stay }
      proved require if before.runs_in_turn()
          and before.has_no_gaps()
          and before.misses_no_hold(tx.now) {
        after.has_no_gaps()
      }

      spec was_in_order = before.runs_in_turn() and before.is_up_to_date(tx.now)
      proved require if was_in_order { after.is_up_to_date(tx.now) }
      proved require if was_in_order { full_cycles }
      proved require if was_in_order { right_capacity }
    }
  }
}
