// What it means for the stored cases to be in step with the stored events. These are only for
// claims.
import ./patterns { Event, Pattern, is_sought }
import ./selections
import ./state { CaseKey, Cases, Events, RevisionKey, Revisions, State, is_stored }
import ./timeline
import ./verdicts { Case }

// The stored event that the key names, if it's of that merchant and payment.
pub spec fn trigger_of<E: timeline.Place>(key: CaseKey, events: Events<E>) -> Event? {
  row = try events.row((key.3, key.4))
  if row.merchant == key.1 and row.payment == key.2 { row.with_key((key.3, key.4)) } else { none }
}

// The case makes nothing up: a stored trigger opened it, and a call that it has found is stored
// too.
pub spec fn is_grounded<E: timeline.Place>(
  key: CaseKey,
  case: Case,
  events: Events<E>,
  pattern: Pattern,
) -> Bool {
  trigger = trigger_of(key, events) else return false
  trigger.call == pattern.trigger()
    and (case.at == pattern.deadline(trigger.at) or case.is_offended(pattern))
    and case.triggered_at == (if case.is_offended(pattern) { some(trigger.at) } else { none })
    and if case.is_found {
      any other: Event {
        is_stored(events, other)
          and is_sought(pattern, trigger, other)
          and if pattern.forbids() { case.at == other.at }
      }
    }
}

// The case has taken this event into account, if it's one that the case looks for.
pub spec fn reflects<E: timeline.Place>(
  key: CaseKey,
  case: Case,
  events: Events<E>,
  pattern: Pattern,
  event: Event,
) -> Bool {
  if trigger_of(key, events) is some(trigger) and is_sought(pattern, trigger, event) {
    case.is_found and if pattern.forbids() { case.at >= event.at }
  }
}

pub spec fn is_current<E: timeline.Place>(
  key: CaseKey,
  case: Case,
  events: Events<E>,
  pattern: Pattern,
) -> Bool {
  is_grounded(key, case, events, pattern) and every event: Event {
    if is_stored(events, event) { reflects(key, case, events, pattern, event) }
  }
}

// ## The same, of all the cases under the expectation `id`

pub spec fn are_grounded<C: selections.Place, E: timeline.Place>(
  cases: Cases<C>,
  events: Events<E>,
  id: Str,
  pattern: Pattern,
) -> Bool {
  every key: CaseKey {
    if key.0 == id and cases.row(key) is some(case) { is_grounded(key, case, events, pattern) }
  }
}

pub spec fn reflect<C: selections.Place, E: timeline.Place>(
  cases: Cases<C>,
  events: Events<E>,
  id: Str,
  pattern: Pattern,
  event: Event,
  but_for: [CaseKey],
) -> Bool {
  every key: CaseKey {
    if key.0 == id and cases.row(key) is some(case) {
      reflects(key, case, events, pattern, event) or but_for.has(key)
    }
  }
}

// Each case that differs from `before` is under this expectation, and is current.
pub spec fn are_rejudged<C: selections.Place, E: timeline.Place>(
  cases: Cases<C>,
  before: Cases<C>,
  events: Events<E>,
  id: Str,
  pattern: Pattern,
) -> Bool {
  every key: CaseKey {
    cases.row(key) == before.row(key)
      or (key.0 == id
        and if cases.row(key) is some(case) { is_current(key, case, events, pattern) })
  }
}

// Every case is grounded, and has taken every stored event into account, apart from those that have
// an unfinished revision.
pub spec fn are_in_step<C: selections.Place, E: timeline.Place>(
  cases: Cases<C>,
  revisions: Revisions,
  events: Events<E>,
  id: Text,
  pattern: Pattern,
  but_for: [Event],
) -> Bool {
  are_grounded(cases, events, id, pattern) and every event: Event {
    if is_stored(events, event) and not but_for.has(event) {
      reflect(cases, events, id, pattern, event, but_for: [])
        or revisions.row((id, event.merchant, event.gateway, event.id)) is not none
    }
  }
}

// ## Which cases there are

// A trigger has a case of its own. Under a ban, it's enough that one of its payment's has, if that
// came no later.
pub spec fn has_case<C: selections.Place, E: timeline.Place>(
  trigger: Event,
  cases: Cases<C>,
  events: Events<E>,
  id: Text,
  pattern: Pattern,
) -> Bool {
  if not pattern.forbids() {
    return cases.row((id, trigger.merchant, trigger.payment, trigger.gateway, trigger.id))
      is not none
  }

  any key: CaseKey {
    key.0 == id
      and key.1 == trigger.merchant
      and key.2 == trigger.payment
      and cases.row(key) is not none
      and trigger_of(key, events) is some(first)
      and first.at <= trigger.at
  }
}

// Each of these events that's a trigger has a case, and so does each that had one `before`.
pub spec fn are_opened<C: selections.Place, E: timeline.Place>(
  added: [Event],
  cases: Cases<C>,
  before: Cases<C>,
  events: Events<E>,
  id: Text,
  pattern: Pattern,
) -> Bool {
  every event: Event {
    if is_stored(events, event)
        and event.call == pattern.trigger()
        and (added.has(event) or has_case(event, before, events, id, pattern)) {
      has_case(event, cases, events, id, pattern)
    }
  }
}

// No payment has two cases under the expectation `id`.
pub spec fn are_one_per_payment<C: selections.Place>(cases: Cases<C>, id: Str) -> Bool {
  every key: CaseKey {
    every other: CaseKey {
      if key.0 == id and other.0 == id and key.1 == other.1 and key.2 == other.2 {
        key == other or cases.row(key) is none or cases.row(other) is none
      }
    }
  }
}

pub spec fn removes_none<C: selections.Place>(cases: Cases<C>, before: Cases<C>) -> Bool {
  every key: CaseKey { before.row(key) is none or cases.row(key) is not none }
}

// ## For `State.rules`
// These need no index, so they're proved for tables on disk too.

// Each case that has been saved since `before` is under this expectation, and has a stored trigger.
pub spec fn are_triggered<C: selections.Place, E: timeline.Place>(
  cases: Cases<C>,
  before: Cases<C>,
  events: Events<E>,
  id: Str,
  pattern: Pattern,
) -> Bool {
  every key: CaseKey {
    cases.row(key) is none
      or cases.row(key) == before.row(key)
      or (key.0 == id and is_triggered(key, events, pattern))
  }
}

spec fn is_triggered<E: timeline.Place>(key: CaseKey, events: Events<E>, pattern: Pattern) -> Bool {
  trigger_of(key, events) is some(trigger) and trigger.call == pattern.trigger()
}

// The key names a stored event of that merchant's, which is the call that the pattern requires.
pub spec fn is_called<E: timeline.Place>(
  key: RevisionKey,
  events: Events<E>,
  pattern: Pattern,
) -> Bool {
  events.row((key.2, key.3)) is some(row)
    and row.merchant == key.1
    and row.call == pattern.call()
    and not pattern.forbids()
}

// The same two, of each case and revision that has been saved under any expectation.
pub spec fn are_all_founded(state: State, before: State) -> Bool {
  (every key: CaseKey {
    state.cases.row(key) is none
      or state.cases.row(key) == before.cases.row(key)
      or (pattern_in_force(state, key.0) is some(pattern)
        and is_triggered(key, state.events, pattern))
  })
    and every key: RevisionKey {
      state.revisions.row(key) == before.revisions.row(key)
        or (pattern_in_force(state, key.0) is some(pattern)
          and is_called(key, state.events, pattern))
    }
}

spec fn pattern_in_force(state: State, id: Text) -> Pattern? {
  expectation = try state.expectations.row(id)
  if expectation.phase is :removing { none } else { expectation.pattern }
}
