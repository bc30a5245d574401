// The stored data, and the rules that every change to it has to pass.
import server/saved_state { Tx }
import server/store

pub const manager_role = 1

pub type Name = Text where 1 <= it.size <= 100

// Capacity is shelf area, in square centimeters.
pub type Area = Int where 1 <= it <= 1_000_000

pub type SlackHours = Int where 0 <= it <= 720

// A promise is the end of the load, as it stands at the booking, plus `slack_hours`.
pub data Annealer { name: Name, capacity_cm2: Area, slack_hours: SlackHours }

pub type State { pub annealers: store.Table<Text, Annealer> = store.Table() }
pub State is store.Tables

pub const database = saved_state.Database<State>.new()

pub State is saved_state.Stored {
  fn rules(before: State, after: State, edit tx: Tx) {
    // A new table won't compile until it's listed here.
    State { annealers } = after

    same_setup = annealers.all_changes(before.annealers, (_, _, _) => false)
    tx.guard_rule("only the manager sets up the studio", tx.role >= manager_role or same_setup)
  }
}
