// Keeps the stored cases in step with the stored events.
//
// A case is always judged afresh from the events, and never from its earlier state. So the order in
// which events arrive doesn't matter, and following one twice does no harm.
import ./patterns { Event, Pattern }
import ./state { CaseKey, State }
import ./timeline
import ./verdicts

// Opens or revises every case that these events bear on. They have to be stored already.
pub fn follow(edit state: State, events: [Event]) {
  for (id, expectation) in state.expectations.all().to_list() {
    for event in events { follow_one(edit state, id, expectation.pattern, event) }
  }
}

fn follow_one(edit state: State, id: Str, pattern: Pattern, event: Event) {
  if event.call != pattern.trigger() and event.call != pattern.call() { return }

  if pattern.forbids() {
    follow_ban(edit state, id, pattern, event)
  } else if event.call == pattern.trigger() {
    judge(edit state, id, pattern, event)
  } else {
    for (_, _, _, gateway, event_id) in answered_by(state, id, pattern, event) {
      judge(edit state, id, pattern, timeline.event_at(state, (gateway, event_id)))
    }
  }
}

// Only a payment's first trigger has a case, or one forbidden call would count against every
// trigger before it. A late event can take over as the first.
fn follow_ban(edit state: State, id: Str, pattern: Pattern, event: Event) {
  first = timeline.first(state, event, pattern.trigger()) else return
  for key in state.cases.all().under((id, event.merchant, event.payment)).keys() {
    if key != key_of(id, first) { state.cases.remove(key) }
  }

  judge(edit state, id, pattern, first)
}

// Returns the cases that have been missing a call, and for which this one is in time.
fn answered_by(state: State, id: Str, pattern: Pattern, event: Event) -> List<CaseKey> {
  (merchant, payment) = (event.merchant, event.payment)
  var missing = state.cases.all_by(it => it.absent_by_payment).under((id, merchant, payment))
  if pattern is :within(_) {
    missing = missing.through((id, merchant, payment, pattern.deadline(event.at)))
  }

  missing.from((id, merchant, payment, event.at)).keys()
}

fn judge(edit state: State, id: Str, pattern: Pattern, trigger: Event) {
  case = verdicts.judge(pattern, trigger, timeline.candidates(state, pattern, trigger))
  state.cases.put(key_of(id, trigger), case)
}

fn key_of(id: Str, trigger: Event) -> CaseKey {
  (id, trigger.merchant, trigger.payment, trigger.gateway, trigger.id)
}
