// The stored data, and the rules that every change to it has to follow. The tables that keep
// growing are on disk.
import server/saved_state { Tx }
import server/store
import ./names { Name, Reference }

// A gateway has sent every event that happened before `reported_to`, which is none until it first
// says so.
pub data Gateway { reported_to: Moment? = none }

pub type EventKey = (Name, Reference)  // the gateway, and its id for the event
pub data EventRow { merchant: Name, payment: Reference, call: Name, at: Moment }

pub type State {
  pub gateways: store.Table<Text, Gateway> = store.Table(),  // those in service, by name
  pub events: store.Table<EventKey, EventRow, store.OnDisk> = store.Table(),
}

pub State is store.Tables

pub const database = saved_state.Database<State>.new()

pub State is saved_state.Stored {
  keeps_members = true

  fn rules(before: State, after: State, edit tx: Tx) {
    // A new table won't compile until it's listed here. Give it a rule, or write `name: _`.
    State { gateways, events } = after

    starts_unreported = gateways.all_changes(before.gateways, (_, earlier, later) => {
      earlier is not none or later?.reported_to is none
    })

    tx.guard_rule("a new gateway has reported nothing", starts_unreported)

    only_advances = gateways.all_changes(before.gateways, (_, earlier, later) => {
      match (earlier?.reported_to, later) {
        (some(reached), some(gateway)) => gateway.reported_to is some(time) and time >= reached
        _ => true
      }
    })

    tx.guard_rule("a gateway's progress never goes back", only_advances)

    not_ahead = gateways.all_new_values(
      before.gateways,
      gateway => gateway.reported_to,
      mark => not (mark is some(time) and time > tx.now),
    )

    tx.guard_rule("a gateway can't vouch for the future", not_ahead)

    events_stay = events.all_old_rows(before.events, _ => false)
    tx.guard_rule("an event is never changed or removed", events_stay)
  }
}
