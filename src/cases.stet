// Keeps the stored cases in step with the stored events.
//
// A case is always judged afresh from the events, and never from its earlier state. So the order in
// which events arrive doesn't matter, and following one twice does no harm.
import ./patterns { Event, Pattern }
import ./state { CaseKey, State }
import ./timeline
import ./verdicts

// Opens or revises every case that these events bear on. They have to be stored already.
pub fn follow(edit state: State, events: [Event]) {
  for (id, expectation) in state.in_force() {
    for event in events { follow_one(edit state, id, expectation.pattern, event) }
  }
}

// Does the next part of an expectation's catching up or removal, which covers up to `limit` rows.
pub fn take_step(edit state: State, id: Str, now: Moment, limit: Int) {
  var expectation = state.expectations.get(id) else panic("a row that's due is there")
  match expectation.phase {
    :catching_up(reached) => {
      // Events that arrive meanwhile are followed as they come, on either side of `reached`.
      rows = state.events.all().after(reached).limit(limit).to_list()
      for (key, row) in rows {
        if row.call == expectation.pattern.trigger() {
          follow_one(edit state, id, expectation.pattern, row.with_key(key))
        }
      }

      expectation.phase = if rows.size < limit { :live } else { :catching_up(rows[limit - 1].0) }
    }
    :removing => {
      _ = state.cases.remove_range(:under(id), limit)
      _ = state.fixes.remove_range(:under(id), limit)
      if state.cases.count_under(id) == 0 and state.fixes.count_under(id) == 0 {
        return state.expectations.remove(id)
      }
    }
    :live => panic("a live expectation is never due")
  }

  expectation.step_at = max(expectation.step_at, now) + 1ms
  state.expectations.put(id, expectation)
}

fn follow_one(edit state: State, id: Str, pattern: Pattern, event: Event) {
  if event.call != pattern.trigger() and event.call != pattern.call() { return }

  if pattern.forbids() {
    follow_ban(edit state, id, pattern, event)
  } else if event.call == pattern.trigger() {
    judge(edit state, id, pattern, event)
  } else {
    for (_, _, _, gateway, event_id) in answered_by(state, id, pattern, event) {
      judge(edit state, id, pattern, timeline.event_at(state, (gateway, event_id)))
    }
  }
}

// Only a payment's first trigger has a case, or one forbidden call would count against every
// trigger before it. A late event can take over as the first.
fn follow_ban(edit state: State, id: Str, pattern: Pattern, event: Event) {
  first = timeline.first(state, event, pattern.trigger()) else return
  for key in state.cases.all().under((id, event.merchant, event.payment)).keys() {
    if key != key_of(id, first) { state.cases.remove(key) }
  }

  judge(edit state, id, pattern, first)
}

// Returns the cases that have been missing a call, and for which this one is in time.
fn answered_by(state: State, id: Str, pattern: Pattern, event: Event) -> List<CaseKey> {
  (merchant, payment) = (event.merchant, event.payment)
  var missing = state.cases.all_by(it => it.absent_by_payment).under((id, merchant, payment))
  if pattern is :within(_) {
    missing = missing.through((id, merchant, payment, pattern.deadline(event.at)))
  }

  missing.from((id, merchant, payment, event.at)).keys()
}

fn judge(edit state: State, id: Str, pattern: Pattern, trigger: Event) {
  case = verdicts.judge(pattern, trigger, timeline.candidates(state, pattern, trigger))
  state.cases.put(key_of(id, trigger), case)
}

fn key_of(id: Str, trigger: Event) -> CaseKey {
  (id, trigger.merchant, trigger.payment, trigger.gateway, trigger.id)
}
