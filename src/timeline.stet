// Looks up a payment's events. No lookup reads them all, since a merchant who reuses one reference,
// or retries in a loop, can give a single payment any number of them.
import ./patterns { Event, Pattern }
import ./state { EventKey, State }

pub fn event_at(state: State, key: EventKey) -> Event {
  row = state.events.get(key) else panic("an event is never removed")
  row.with_key(key)
}

// Returns the earliest event that has this call, and is of the same payment as `event`.
pub fn first(state: State, event: Event, call: Str) -> Event? {
  calls = state.events.all_by(it => it.timeline).under((event.merchant, event.payment, call))
  row = try calls.limit(1).first()
  row.value().with_key(row.key())
}

// Returns the one event, if any, that a trigger's case has to look at. That's the latest call that
// isn't too late. If it's too early, so are all the others.
pub fn candidates(state: State, pattern: Pattern, trigger: Event) -> List<Event> {
  (merchant, payment, call) = (trigger.merchant, trigger.payment, pattern.call())
  var calls = state.events.all_by(it => it.timeline).under((merchant, payment, call))
  if not pattern.forbids() {
    calls = calls.through((merchant, payment, call, pattern.deadline(trigger.at)))
  }

  calls.reversed().limit(1).map(row => row.value().with_key(row.key()))
}

// Returns the first call, if any, that came after the trigger's deadline.
pub fn too_late(state: State, pattern: Pattern, trigger: Event) -> List<Event> {
  (merchant, payment, call) = (trigger.merchant, trigger.payment, pattern.call())
  calls = state.events.all_by(it => it.timeline).under((merchant, payment, call))
  later = calls.after((merchant, payment, call, pattern.deadline(trigger.at)))
  later.limit(1).map(row => row.value().with_key(row.key()))
}
