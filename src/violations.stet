// Finds a merchant's broken cases, newest first, each with its evidence.
import json { Json }
import server/store { Page }
import ./evidence { Evidence }
import ./scopes { Scope }
import ./state { EventKey, State }
import ./timeline

pub data Violation { payment: Text, summary: Text, evidence: Evidence }
pub Violation is Json

pub fn page(state: State, scope: Scope, cursor: Str, limit: Int) -> Page<Violation> {
  broken = if scope.pattern.forbids() {
    state.cases.all_by(it => it.found).under(scope.prefix())
  } else {
    absent = state.cases.all_by(it => it.absent).under(scope.prefix())
    absent.before(scope.at(scope.horizon.bound()))
  }

  broken.reversed().page<Violation>(cursor, limit, ((_, _, _, gateway, event_id), _) => {
    explain(state, scope, (gateway, event_id))
  })
}

pub fn latest(state: State, scope: Scope) -> Violation? {
  page(state, scope, cursor: "", limit: 1).items.first()
}

// The evidence comes from the events, and not from the stored case, so it can't be stale.
fn explain(state: State, scope: Scope, key: EventKey) -> Violation {
  (pattern, trigger) = (scope.pattern, timeline.event_at(state, key))
  events = timeline.candidates(state, pattern, trigger) + timeline.too_late(state, pattern, trigger)
  found = evidence.gather(pattern, trigger, events, scope.horizon)
    else panic("a case that's counted as broken has evidence")
  Violation { payment: trigger.payment, summary: found.sentence(), evidence: found }
}
