// What's proved about the lookups that go through an index. Nothing calls this code.
//
// The prover knows what a walk of an index finds only for a table in memory. So the functions that
// the routes call take a table in either place, and their claims begin with `In.is_on_disk or`.
// `stet prove` notes that those are empty for a table on disk, and calling a function here is what
// has it proved for one in memory. That the store gives the same rows from disk is only tested.
import server/store { InMemory }
import ./evidence { Evidence, demonstrates, is_truthful }
import ./patterns { Event, Pattern }
import ./state { Events, is_stored }
import ./timeline { is_call_of }
import ./verdicts { Horizon, judge }
import ./violations

spec fn lists_all(all: [Event], events: Events<InMemory>) -> Bool {
  every event: Event { all.has(event) == is_stored(events, event) }
}

// The one event that's looked up gives the same case as all of the stored events would.
pub proof fn candidates_are_enough(
  events: Events<InMemory>,
  all: [Event],
  pattern: Pattern,
  trigger: Event,
) {
  require lists_all(all, events)

  claim judge(pattern, trigger, timeline.candidates(events, pattern, trigger))
    == judge(pattern, trigger, all)
}

// There's an example just when the stored events break the case, and none of them that it leaves
// out would clear the merchant.
pub fn example_answers_to_every_event(
  events: Events<InMemory>,
  all: [Event],
  pattern: Pattern,
  trigger: Event,
  horizon: Horizon,
) -> Evidence? {
  proved require lists_all(all, events) and trigger.call == pattern.trigger()
  claim (result is not none) == (judge(pattern, trigger, all).verdict(pattern, horizon) == :broken)
  claim if result is some(shown) {
    demonstrates(shown, pattern) and is_truthful(shown, pattern, trigger, all, horizon)
  }

  violations.evidence_for(events, pattern, trigger, horizon)
}

// A payment's first trigger is found whenever it has one.
pub proof fn first_is_the_earliest(events: Events<InMemory>, trigger: Event) {
  require is_stored(events, trigger)

  claim timeline.first(events, trigger, trigger.call) is some(first)
    and is_call_of(first, trigger, trigger.call)
    and first.at <= trigger.at
}
