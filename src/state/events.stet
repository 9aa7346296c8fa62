// The events that gateways have reported, and the merchants that are known.
part of state

pub type EventKey = (Name, Reference)  // the gateway, and its id for the event

pub data EventRow { merchant: Name, payment: Reference, call: Name, at: Moment }

pub fn EventRow.with_key(self, key: EventKey) -> Event {
  Event { gateway: key.0, id: key.1, merchant: @merchant, payment: @payment, call: @call, at: @at }
}

pub data EventIndexes {
  timeline: store.Index<(Text, Text, Text, Moment)>,  // merchant, payment, call and time
}

pub EventIndexes is store.Indexes<EventKey, EventRow> {
  fn add_keys(edit self, _key: EventKey, event: EventRow) {
    @timeline.add((event.merchant, event.payment, event.call, event.at))
  }
}

pub type Events<In: store.Place<EventRow> = store.OnDisk> =
  store.Table<EventKey, EventRow, In, EventIndexes>

pub spec fn is_stored<In: store.Place<EventRow>>(events: Events<In>, event: Event) -> Bool {
  key: EventKey = (event.gateway, event.id)
  events.row(key) is some(row) and row.with_key(key) == event
}

// A merchant is known by the name that gateways use, from its first event on.
pub data Merchant { first_reported_at: Moment }
pub type Merchants = store.Table<Text, Merchant, store.OnDisk>

// A merchant that has been issued a key, whether or not it has any events.
pub data KeyedMerchant {}

// ## Rules

fn events_are_fixed(before: State, after: State) -> Bool {
  after.events.all_old_rows(before.events, _ => false)
}

// Otherwise its merchant would be told that it has no events.
fn merchants_of_events_are_known(before: State, after: State) -> Bool {
  after.events.all_new_values(
    before.events,
    event => event.merchant,
    name => after.merchants.has(name),
  ) and after.merchants.all_old_rows(before.merchants, _ => false)
}

// Otherwise its keys could drop out of the list of keys.
fn merchants_of_keys_are_known(before: State, after: State) -> Bool {
  after.keyed_merchants.all_changes(before.keyed_merchants, (_, _, later) => later is not none)
}
