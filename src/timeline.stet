// Looks up a payment's events. No lookup reads them all, since a merchant who reuses one reference,
// or retries in a loop, can give a single payment any number of them.
//
// The prover knows what a walk of an index finds only for a table in memory. So these functions
// take a table in either place, and src/in_memory.stet has them proved for one that's in memory.
import server/store
import ./bounds { LongBound }
import ./patterns { Event, Pattern, is_past_deadline, is_sought, is_too_early }
import ./state { EventKey, EventRow, Events, is_stored }

pub trait Place = store.Place<EventRow>

pub fn event_at<In: Place>(events: Events<In>, key: EventKey) -> Event {
  claim is_stored(events, result) and (result.gateway, result.id) == key

  row = events.get(key) else panic("an event is never removed")
  row.with_key(key)
}

// Returns the earliest event that has this call, and is of the same payment as `event`.
pub fn first<In: Place>(events: Events<In>, event: Event, call: Text) -> Event? {
  claim if result is some(found) { is_stored(events, found) }
  claim In.is_on_disk or if result is some(found) { is_call_of(found, event, call) }
  claim In.is_on_disk or every other: Event {
    if is_stored(events, other) and is_call_of(other, event, call) {
      result is some(found) and found.at <= other.at
    }
  }

  first_after(events, bounds.long_group(event.merchant, event.payment, call), none).first()
}

// Returns the one event, if any, that a trigger's case has to look at. That's the latest call that
// isn't too late. If it's too early, so are all the others, and it's the one that an example shows.
// The index keeps the events of one instant in the order of their keys, however they were reported.
pub fn candidates<In: Place>(events: Events<In>, pattern: Pattern, trigger: Event) -> List<Event> {
  claim result.size <= 1 and every found in result { is_stored(events, found) }
  claim In.is_on_disk or every other: Event {
    if is_stored(events, other) and is_sought(pattern, trigger, other) {
      result is [found] and is_sought(pattern, trigger, found) and found.at >= other.at
    }
  }

  claim In.is_on_disk or every other: Event {
    if is_stored(events, other) and is_too_early(pattern, trigger, other) {
      result is [found]
        and (is_sought(pattern, trigger, found) or is_too_early(pattern, trigger, found))
        and found.at >= other.at
    }
  }

  (merchant, payment, call) = (trigger.merchant, trigger.payment, copy pattern.call())
  group = bounds.long_group(merchant, payment, call)
  if pattern.forbids() { return last_through(events, group, group) }
  last_through(events, group, bounds.long_at(merchant, payment, call, pattern.deadline(trigger.at)))
}

// Returns the first call, if any, that came after the trigger's deadline.
pub fn too_late<In: Place>(events: Events<In>, pattern: Pattern, trigger: Event) -> List<Event> {
  claim every found in result { is_stored(events, found) }
  claim In.is_on_disk or every other: Event {
    if is_stored(events, other) and is_too_late(pattern, trigger, other) {
      result is [found] and is_too_late(pattern, trigger, found) and found.at <= other.at
    }
  }

  (merchant, payment, call) = (trigger.merchant, trigger.payment, copy pattern.call())
  deadline = bounds.long_at(merchant, payment, call, pattern.deadline(trigger.at))
  first_after(events, bounds.long_group(merchant, payment, call), deadline)
}

pub spec fn is_call_of(other: Event, event: Event, call: Str) -> Bool {
  other.merchant == event.merchant and other.payment == event.payment and other.call == call
}

pub spec fn is_too_late(pattern: Pattern, trigger: Event, other: Event) -> Bool {
  is_call_of(other, trigger, pattern.call()) and is_past_deadline(pattern, trigger, other.at)
}

// ## Walking the index

// Returns the group's last event, if any, that doesn't come after `end`.
fn last_through<In: Place>(events: Events<In>, group: LongBound, end: LongBound) -> List<Event> {
  claim result.size <= 1 and every found in result { is_stored(events, found) }
  claim In.is_on_disk or every found in result { is_in(group, found) and is_through(end, found) }
  claim In.is_on_disk or every other: Event {
    if is_stored(events, other) and is_in(group, other) and is_through(end, other) {
      result is [found] and position_of(found) >= position_of(other)
    }
  }

  walk = events.all_by(it => it.timeline).under(group).through(end)
  walk.reversed().limit(1).to_list().map(((key, row)) => row.with_key(key))
}

// Returns the group's first event, if any, that comes after `start`.
fn first_after<In: Place>(events: Events<In>, group: LongBound, start: LongBound?) -> List<Event> {
  claim every found in result { is_stored(events, found) }
  claim In.is_on_disk or every found in result { is_in(group, found) and is_after(start, found) }
  claim In.is_on_disk or every other: Event {
    if is_stored(events, other) and is_in(group, other) and is_after(start, other) {
      result is [found] and position_of(found) <= position_of(other)
    }
  }

  walk = events.all_by(it => it.timeline).under(group).after(start)
  walk.limit(1).to_list().map(((key, row)) => row.with_key(key))
}

spec fn position_of(event: Event) -> bounds.Long {
  (event.merchant, event.payment, event.call, event.at)
}

spec fn is_in(group: LongBound, event: Event) -> Bool { group.covers(position_of(event)) }

spec fn is_through(end: LongBound, event: Event) -> Bool {
  end.follows(position_of(event)) or is_in(end, event)
}

spec fn is_after(start: LongBound?, event: Event) -> Bool {
  if start is some(bound) { not is_through(bound, event) }
}
