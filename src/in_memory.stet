// What's proved about the lookups that go through an index. Nothing calls this code.
//
// The prover knows what a walk of an index finds only for a table in memory. So the functions that
// the routes call take a table in either place, and their claims begin with `In.is_on_disk or`.
// `stet prove` notes that those are empty for a table on disk, and calling a function here is what
// has it proved for one in memory. That the store gives the same rows from disk is only tested.
import server/store { InMemory }
import ./evidence { Evidence, demonstrates, is_truthful }
import ./fixes { Status }
import ./judging
import ./patterns { Event, Pattern }
import ./scopes { Scope }
import ./selections { Selection, with_verdict }
import ./state { CaseKey, Cases, Events, is_stored }
import ./timeline { is_call_of }
import ./totals { Totals }
import ./verdicts { Horizon, Verdict, judge }
import ./violations

// ## Events

spec fn lists_all(all: [Event], events: Events<InMemory>) -> Bool {
  every event: Event { all.has(event) == is_stored(events, event) }
}

// The one event that's looked up gives the same case as all of the stored events would.
pub proof fn candidates_are_enough(
  events: Events<InMemory>,
  all: [Event],
  pattern: Pattern,
  trigger: Event,
) {
  require lists_all(all, events)

  claim judge(pattern, trigger, timeline.candidates(events, pattern, trigger))
    == judge(pattern, trigger, all)
}

// There's an example just when the stored events break the case, and none of them that it leaves
// out would clear the merchant.
pub fn example_answers_to_every_event(
  events: Events<InMemory>,
  all: [Event],
  pattern: Pattern,
  trigger: Event,
  horizon: Horizon,
) -> Evidence? {
  proved require lists_all(all, events) and trigger.call == pattern.trigger()
  claim (result is not none) == (judge(pattern, trigger, all).verdict(pattern, horizon) == :broken)
  claim if result is some(shown) {
    demonstrates(shown, pattern) and is_truthful(shown, pattern, trigger, all, horizon)
  }

  violations.evidence_for(events, pattern, trigger, horizon)
}

// A payment's first trigger is found whenever it has one.
pub proof fn first_is_the_earliest(events: Events<InMemory>, trigger: Event) {
  require is_stored(events, trigger)

  claim timeline.first(events, trigger, trigger.call) is some(first)
    and is_call_of(first, trigger, trigger.call)
    and first.at <= trigger.at
}

// ## Cases

// A walk has every case of its selection, and no other.
pub fn selected(cases: Cases<InMemory>, selection: Selection) -> List<CaseKey> {
  claim every key in result { cases.row(key) is some(case) and selection.has(key, case) }
  claim every key: CaseKey {
    if cases.row(key) is some(case) and selection.has(key, case) { result.has(key) }
  }

  selection.walk(cases).keys()
}

// Each total is the store's count of the walk for that verdict. The store doesn't claim that such a
// count is the number of rows in the walk, so that's only tested.
pub fn counted(cases: Cases<InMemory>, scope: Scope, fixed_at: Moment?) -> Totals {
  claim result.kept == with_verdict(scope, :kept, fixed_at).walk(cases).count()
  claim result.broken == with_verdict(scope, :broken, fixed_at).walk(cases).count()
  claim result.pending == with_verdict(scope, :pending, fixed_at).walk(cases).count()
  claim if fixed_at is none {
    result.triggered == cases.count_in(:under((scope.id, scope.merchant)))
  }

  time = fixed_at else return totals.count(cases, scope)
  totals.count_since(cases, scope, time)
}

// The claims are on `fixes.status`.
pub fn status_of_fix(cases: Cases<InMemory>, scope: Scope, fixed_at: Moment) -> Status {
  fixes.status(cases, scope, fixed_at)
}

// The claims are on the two functions that this calls.
pub fn judge_and_revise(
  edit cases: Cases<InMemory>,
  events: Events<InMemory>,
  id: Text,
  pattern: Pattern,
  event: Event,
  limit: Int,
) {
  proved require is_stored(events, event)

  judging.judge_for(edit cases, events, id, pattern, event)
  _ = judging.revise(edit cases, events, id, pattern, event, limit)
}
