// Finds a merchant's broken cases, newest first, each with its evidence.
import json { Json }
import server/store { Page }
import ./evidence { Evidence }
import ./patterns { Event, Pattern, is_sought }
import ./scopes { Scope }
import ./state { EventKey, Events, State, is_stored }
import ./timeline
import ./verdicts { Horizon }

pub data Violation { payment: Text, summary: Text, evidence: Evidence }
pub Violation is Json

pub fn page(state: State, scope: Scope, cursor: Str, limit: Int) -> Page<Violation> {
  broken = if scope.pattern.forbids() {
    state.cases.all_by(it => it.found).under(scope.prefix())
  } else {
    absent = state.cases.all_by(it => it.absent).under(scope.prefix())
    absent.before(scope.at(scope.horizon.bound()))
  }

  broken.reversed().page<Violation>(cursor, limit, ((_, _, _, gateway, event_id), _) => {
    explain(state.events, scope, (gateway, event_id))
  })
}

pub fn latest(state: State, scope: Scope) -> Violation? {
  page(state, scope, cursor: "", limit: 1).items.first()
}

// The evidence comes from the events, and not from the stored case, so it can't be stale.
fn explain(events: Events, scope: Scope, key: EventKey) -> Violation {
  trigger = timeline.event_at(events, key)
  found = evidence_for(events, scope.pattern, trigger, scope.horizon)
    else panic("a case that's counted as broken has evidence")
  Violation { payment: trigger.payment, summary: found.sentence(), evidence: found }
}

// Returns none unless the trigger's case is broken.
pub fn evidence_for<In: timeline.Place>(
  events: Events<In>,
  pattern: Pattern,
  trigger: Event,
  horizon: Horizon,
) -> Evidence? {
  spec has_match = any other: Event {
    is_stored(events, other) and is_sought(pattern, trigger, other)
  }

  spec is_overdue = not has_match and horizon.has_passed(pattern.deadline(trigger.at))
  claim In.is_on_disk
    or (result is not none) == if pattern.forbids() { has_match } else { is_overdue }

  nearest =
    timeline.candidates(events, pattern, trigger) + timeline.too_late(events, pattern, trigger)
  evidence.gather(pattern, trigger, nearest, horizon)
}
