// Finds a merchant's broken cases, newest first, each with its evidence.
import json { Json }
import server/store { Page }
import ./evidence { Evidence }
import ./patterns { Pattern }
import ./state { State }
import ./timeline
import ./verdicts { Horizon }

pub data Violation { payment: Text, summary: Text, evidence: Evidence }
pub Violation is Json

pub fn page(
  state: State,
  id: Str,
  pattern: Pattern,
  merchant: Str,
  horizon: Horizon,
  cursor: Str,
  limit: Int,
) -> Page<Violation> {
  broken = if pattern.forbids() {
    state.cases.all_by(it => it.found).under((id, merchant))
  } else {
    state.cases
      .all_by(it => it.absent)
      .under((id, merchant))
      .before((id, merchant, horizon.bound()))
  }

  // The evidence comes from the events, and not from the stored case, so it can't be stale.
  broken.reversed().page<Violation>(cursor, limit, ((_, _, payment, gateway, event_id), _) => {
    trigger = timeline.event_at(state, (gateway, event_id))
    events =
      timeline.candidates(state, pattern, trigger) + timeline.too_late(state, pattern, trigger)
    found = evidence.gather(pattern, trigger, events, horizon)
      else panic("a case that's counted as broken has evidence")
    Violation { payment, summary: found.sentence(), evidence: found }
  })
}

pub fn latest(
  state: State,
  id: Str,
  pattern: Pattern,
  merchant: Str,
  horizon: Horizon,
) -> Violation? {
  page(state, id, pattern, merchant, horizon, cursor: "", limit: 1).items.first()
}
