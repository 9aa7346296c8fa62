// Finds a merchant's broken cases, newest first, each with its evidence.
import json { Json }
import server/store { Page }
import ./evidence { Evidence, demonstrates }
import ./horizons { Horizon }
import ./offenses
import ./patterns { Event, Pattern, is_sought }
import ./periods { Period }
import ./scopes { Scope }
import ./selections
import ./state { EventKey, Events, State, is_stored }
import ./timeline

pub data Violation { payment: Text, summary: Text, evidence: Evidence }
pub Violation is Json

pub fn page(
  state: State,
  scope: Scope,
  period: Period,
  cursor: Str,
  limit: Int,
) -> Page<Violation> {
  claim every violation in result.items { is_sound(violation, state.events, scope) }

  triggers = if selections.needs_offended_index(scope, :broken, period) {
    offenses.page(state.cases, scope, period, cursor, limit)
  } else {
    broken = selections.in_period(scope, :broken, period).walk(state.cases).reversed()
    broken.page<EventKey>(cursor, limit, ((_, _, _, gateway, id), _) => (gateway, id))
  }

  Page { items: triggers.items.map(key => explain(state.events, scope, key)), next: triggers.next }
}

pub fn latest(state: State, scope: Scope, period: Period) -> Violation? {
  claim if result is some(violation) { is_sound(violation, state.events, scope) }

  page(state, scope, period, cursor: "", limit: 1).items.first()
}

// The evidence comes from the events, and not from the stored case, so it can't be stale.
fn explain(events: Events, scope: Scope, key: EventKey) -> Violation {
  claim is_sound(result, events, scope)

  trigger = timeline.event_at(events, key)
  if trigger.merchant != scope.merchant { panic("a merchant's cases are about its own payments") }
  found = evidence_for(events, scope.pattern, trigger, scope.horizon)
    else panic("a case that's counted as broken has evidence")
  Violation { payment: trigger.payment, summary: found.sentence(scope.pattern), evidence: found }
}

// Returns none unless the trigger's case is broken.
pub fn evidence_for<In: timeline.Place>(
  events: Events<In>,
  pattern: Pattern,
  trigger: Event,
  horizon: Horizon,
) -> Evidence? {
  spec has_match = any other: Event {
    is_stored(events, other) and is_sought(pattern, trigger, other)
  }

  spec is_overdue = not has_match and horizon.has_passed(pattern.deadline(trigger.at))
  claim In.is_on_disk
    or (result is not none) == if pattern.forbids() { has_match } else { is_overdue }

  nearest =
    timeline.candidates(events, pattern, trigger) + timeline.too_late(events, pattern, trigger)
  evidence.gather(pattern, trigger, nearest, horizon)
}

// Whether it demonstrates a violation, by stored events of that one payment of this merchant's.
spec fn is_sound(violation: Violation, events: Events, scope: Scope) -> Bool {
  shown: List<Event> = match violation.evidence {
    :forbidden_call(it) => [it.trigger, it.offense]
    :missing_call(it) => [it.trigger, it.too_early else it.trigger, it.too_late else it.trigger]
  }

  demonstrates(violation.evidence, scope.pattern)
    and every event in shown {
      is_stored(events, event)
        and event.merchant == scope.merchant
        and event.payment == violation.payment
    }
    and if violation.evidence is :missing_call(it) {
      scope.horizon.reported_to == it.all_gateways_reported_to
    }
}
