// What's proved about the lookups that go through an index. Nothing calls this code.
//
// The prover knows what a walk of an index finds only for a table in memory. So the functions that
// the routes call take a table in either place, and their claims begin with `In.is_on_disk or`.
// `stet prove` notes that those are empty for a table on disk, and calling a function here is what
// has it proved for one in memory. That the store gives the same rows from disk is only tested.
import server/store { InMemory }
import ./evidence { Evidence, demonstrates, is_truthful }
import ./fixes { Status }
import ./horizons { Horizon }
import ./in_step { are_in_step, trigger_of }
import ./judging
import ./patterns { Event, Pattern }
import ./periods { Period, all_time }
import ./reports
import ./scopes { Scope }
import ./selections { Selection, in_period, since_fix }
import ./state { CaseKey, Cases, EventKey, Events, RevisionKey, Revisions, is_stored }
import ./timeline { is_call_of }
import ./totals { Totals }
import ./verdicts { Verdict, judge }
import ./violations

// ## Events

spec fn lists_all(all: [Event], events: Events<InMemory>) -> Bool {
  every event: Event { all.has(event) == is_stored(events, event) }
}

// The one event that's looked up gives the same case as all of the stored events would.
pub proof fn candidates_are_enough(
  events: Events<InMemory>,
  all: [Event],
  pattern: Pattern,
  trigger: Event,
) {
  require lists_all(all, events)

  claim judge(pattern, trigger, timeline.candidates(events, pattern, trigger))
    == judge(pattern, trigger, all)
}

// There's an example just when the stored events break the case, and none of them that it leaves
// out would clear the merchant. If any came too early, it shows the latest.
pub fn example_answers_to_every_event(
  events: Events<InMemory>,
  all: [Event],
  pattern: Pattern,
  trigger: Event,
  horizon: Horizon,
) -> Evidence? {
  proved require lists_all(all, events) and trigger.call == pattern.trigger()
  claim (result is not none) == (judge(pattern, trigger, all).verdict(pattern, horizon) == :broken)
  claim if result is some(shown) {
    demonstrates(shown, pattern) and is_truthful(shown, pattern, trigger, all, horizon)
  }

  violations.evidence_for(events, pattern, trigger, horizon)
}

// A payment's first trigger is found whenever it has one.
pub proof fn first_is_the_earliest(events: Events<InMemory>, trigger: Event) {
  require is_stored(events, trigger)

  claim timeline.first(events, trigger, trigger.call) is some(first)
    and is_call_of(first, trigger, trigger.call)
    and first.at <= trigger.at
}

// ## Cases

// A walk has every case of its selection, and no other.
pub fn selected(cases: Cases<InMemory>, selection: Selection) -> List<CaseKey> {
  claim every key in result { cases.row(key) is some(case) and selection.has(key, case) }
  claim every key: CaseKey {
    if cases.row(key) is some(case) and selection.has(key, case) { result.has(key) }
  }

  selection.walk(cases).keys()
}

// Each total is the store's count of the walk for that verdict. The store doesn't claim that such a
// count is the number of rows in the walk, so that's only tested.
pub fn counted(cases: Cases<InMemory>, scope: Scope, period: Period) -> Totals {
  claim result.kept == in_period(scope, :kept, period).walk(cases).count()
  claim result.broken == in_period(scope, :broken, period).walk(cases).count()
  claim result.pending == in_period(scope, :pending, period).walk(cases).count()
  claim if period == all_time {
    result.triggered == cases.count_in(:under((scope.id, scope.merchant)))
  }

  totals.count(cases, scope, period)
}

pub fn counted_since(cases: Cases<InMemory>, scope: Scope, fixed_at: Moment) -> Totals {
  claim result.kept == since_fix(scope, :kept, fixed_at).walk(cases).count()
  claim result.broken == since_fix(scope, :broken, fixed_at).walk(cases).count()
  claim result.pending == since_fix(scope, :pending, fixed_at).walk(cases).count()

  totals.count_since(cases, scope, fixed_at)
}

// The claims are on `fixes.status`.
pub fn status_of_fix(cases: Cases<InMemory>, scope: Scope, fixed_at: Moment) -> Status {
  fixes.status(cases, scope, fixed_at)
}

// ## Keeping the cases in step with the events
// A new expectation has no cases, so they start out in step. These are the three steps that can
// follow, each for one expectation. Doing nothing would keep them in step too, so see the claims on
// `judging.follow` for which cases there are.

// A report stores some events, and they're followed.
pub fn after_report(
  edit cases: Cases<InMemory>,
  edit revisions: Revisions,
  before: Events<InMemory>,
  events: Events<InMemory>,
  id: Text,
  pattern: Pattern,
  added: [Event],
  now: Moment,
  spare: Int,
) {
  proved require are_in_step(cases, revisions, before, id, pattern, but_for: [])
  proved require every key: EventKey {
    before.row(key) is none or events.row(key) == before.row(key)
  }

  proved require reports.are_the_additions(added, events, before)
  claim are_in_step(cases, revisions, events, id, pattern, but_for: [])

  _ = judging.follow(edit cases, edit revisions, events, id, pattern, added, now, spare)
}

// A revision takes a step.
pub fn after_revising(
  edit cases: Cases<InMemory>,
  edit revisions: Revisions,
  events: Events<InMemory>,
  pattern: Pattern,
  key: RevisionKey,
  step_at: Moment,
  limit: Int,
) {
  proved require are_in_step(cases, revisions, events, key.0, pattern, but_for: [])
  claim are_in_step(cases, revisions, events, key.0, pattern, but_for: [])

  judging.resume(edit cases, edit revisions, events, pattern, key, step_at, limit)
}

// An expectation that's catching up reaches an earlier trigger.
pub fn after_catching_up(
  edit cases: Cases<InMemory>,
  revisions: Revisions,
  events: Events<InMemory>,
  id: Text,
  pattern: Pattern,
  trigger: Event,
) {
  proved require is_stored(events, trigger)
  proved require are_in_step(cases, revisions, events, id, pattern, but_for: [])
  claim are_in_step(cases, revisions, events, id, pattern, but_for: [])

  judging.judge_for(edit cases, events, id, pattern, trigger)
}

// While they're in step, a stored case is the one that all of the stored events give, unless its
// merchant has an unfinished revision. While it has one, `Scope.new` lets no deadline count as
// passed.
pub proof fn a_stored_case_is_never_stale(
  cases: Cases<InMemory>,
  revisions: Revisions,
  events: Events<InMemory>,
  all: [Event],
  pattern: Pattern,
  key: CaseKey,
) {
  require lists_all(all, events), are_in_step(cases, revisions, events, key.0, pattern, but_for: [])
  require every other: RevisionKey {
    if other.0 == key.0 and other.1 == key.1 { revisions.row(other) is none }
  }

  claim if cases.row(key) is some(case) {
    trigger_of(key, events) is some(trigger)
      and trigger.call == pattern.trigger()
      and case == judge(pattern, trigger, all)
  }
}
