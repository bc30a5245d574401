// The stored data, and the rules that every change to it has to pass.
import error
import server/saved_state { Tx }
import server/store
import ./cooling { CoolingTable }
import ./load { Area, Name }

pub const member_role = 0
pub const manager_role = 1

pub type SlackHours = Int where 0 <= it <= 720

// A promise is the end of the load, as it stands at the booking, plus `slack_hours`.
pub data Annealer { name: Name, capacity_cm2: Area, slack_hours: SlackHours }

// A member whose token was revoked keeps their row, since their pieces still name them.
pub data Member { name: Name, token_hash: Text? }
pub data MemberIndexes { token_hash: store.Index<Text> }

pub MemberIndexes is store.Indexes<Text, Member> {
  fn add_keys(edit self, _id: Text, member: Member) {
    if member.token_hash is some(hash) { @token_hash.add_unique(hash) }
  }
}

pub type State {
  pub annealers: store.Table<Text, Annealer> = store.Table(),
  pub members: store.Table<Text, Member, store.InMemory, MemberIndexes> = store.Table(),
  pub cooling: CoolingTable = CoolingTable(),
}

pub State is store.Tables

pub const database = saved_state.Database<State>.new()

pub State is saved_state.Stored {
  // A token may be revoked while a request that used it is still running.
  fn check_caller(self, user: saved_state.AppUser, _now: Moment) {
    hash = user.key_hash else return
    if @members.get(user.id)?.token_hash != hash { fail error.new(401, code: "token_revoked") }
  }

  fn rules(before: State, after: State, edit tx: Tx) {
    // A new table won't compile until it's listed here.
    State { annealers, members, cooling } = after

    same_setup = annealers.all_changes(before.annealers, (_, _, _) => false)
      and members.all_changes(before.members, (_, _, _) => false)
      and cooling.rows == before.cooling.rows
    tx.guard_rule("only the manager sets up the studio", tx.role >= manager_role or same_setup)
  }
}
