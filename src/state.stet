// The stored data, and the rules that every change to it has to follow.
import server/saved_state { Tx }
import server/store

// A gateway has sent every event that happened before `reported_to`, which is none until it first
// says so.
pub data Gateway { reported_to: Moment? = none }

pub type State {
  pub gateways: store.Table<Text, Gateway> = store.Table(),  // those in service, by name
}

pub State is store.Tables

pub const database = saved_state.Database<State>.new()

pub State is saved_state.Stored {
  keeps_members = true

  fn rules(before: State, after: State, edit tx: Tx) {
    // A new table won't compile until it's listed here. Give it a rule, or write `name: _`.
    State { gateways } = after

    starts_unreported = gateways.all_changes(before.gateways, (_, earlier, later) => {
      earlier is not none or later?.reported_to is none
    })

    tx.guard_rule("a new gateway has reported nothing", starts_unreported)
  }
}
