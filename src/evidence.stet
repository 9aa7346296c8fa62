// Picks the few events that demonstrate a violation.
import json { Json }
import ./horizons { Horizon }
import ./patterns { Event, Pattern, is_past_deadline, is_sought, is_too_early }
import ./verdicts

// A call that never should have been made.
pub data ForbiddenCall { trigger: Event, offense: Event }

// A call that wasn't made in time. No event can show that, so this shows that every gateway has
// reported past the deadline, or starts after it. `too_late` is the call's first appearance after
// it. Under `within`, `too_early` is its last appearance before the trigger.
pub data MissingCall {
  trigger: Event,
  call: Text,
  deadline: Moment,
  all_gateways_reported_to: Moment,
  too_early: Event?,
  too_late: Event?,
}

pub type Evidence = forbidden_call(ForbiddenCall) | missing_call(MissingCall)
pub Evidence is Json { tag = :member("type") }

// Returns none unless the trigger's case is broken.
pub fn gather(pattern: Pattern, trigger: Event, events: [Event], horizon: Horizon) -> Evidence? {
  require trigger.call == pattern.trigger()
  claim (result is not none)
    == (verdicts.judge(pattern, trigger, events).verdict(pattern, horizon) == :broken)
  claim if result is some(evidence) { demonstrates(evidence, pattern) }
  claim if result is some(evidence) { is_truthful(evidence, pattern, trigger, events, horizon) }

  found = verdicts.find_match(pattern, trigger, events)
  if pattern.forbids() {
    return :forbidden_call(ForbiddenCall { trigger, offense: try found })
  }

  (call, deadline) = (pattern.call(), pattern.deadline(trigger.at))
  if found is not none or not horizon.has_passed(deadline) { return none }
  calls = events.filter(it => it.call == call and it.is_of_same_payment(trigger))
  :missing_call(MissingCall {
    trigger,
    call,
    deadline,
    all_gateways_reported_to: try horizon.reported_to,
    // Under `before` there's none, since it would have kept the case.
    too_early: calls.filter(it => it.at < trigger.at).max_by(it => it.at),
    too_late: calls.filter(it => it.at > deadline).min_by(it => it.at),
  })
}

// Says in words what went wrong.
pub fn Evidence.sentence(self, pattern: Pattern) -> Text {
  match self {
    :forbidden_call(ForbiddenCall { trigger, offense }) => "{offense.call} came {offense.at - trigger.at} after {trigger.call}, which it must never follow."
    :missing_call(MissingCall { trigger, call, deadline, too_early, too_late, .. }) => {
      // Only `before` looks for a call ahead of the trigger, so only its words may deny one.
      allowed = deadline - trigger.at
      wanted = if pattern is :before(_) {
        "by the time of"
      } else if allowed > 0s {
        "in the {allowed} after"
      } else {
        "at the instant of"
      }

      early = too_early.map(it => " One came {trigger.at - it.at} before it.") else ""
      late = too_late.map(it => " One came {it.at - deadline} too late.") else ""
      "There was no {call} {wanted} {trigger.call}.{early}{late}"
    }
  }
}

// Whether someone who has only the evidence and the pattern can see that it was broken.
pub spec fn demonstrates(evidence: Evidence, pattern: Pattern) -> Bool {
  match (evidence, pattern) {
    (:forbidden_call(shown), :never_after(rule)) =>
      shown.trigger.call == rule.trigger and is_sought(pattern, shown.trigger, shown.offense)
    (:missing_call(shown), :before(rule)) => shows_absence(shown, pattern, rule.trigger, rule.call)
    (:missing_call(shown), :within(rule)) => shows_absence(shown, pattern, rule.trigger, rule.call)
    _ => false
  }
}

spec fn shows_absence(shown: MissingCall, pattern: Pattern, trigger: Str, call: Str) -> Bool {
  allowed = if pattern is :within(rule) { rule.seconds * 1_000_000 } else { 0 }
  shown.trigger.call == trigger
    and shown.call == call
    and shown.deadline.micros() == shown.trigger.at.micros() + allowed
    and is_past_deadline(pattern, shown.trigger, shown.all_gateways_reported_to)
    and if shown.too_early is some(early) { is_too_early(pattern, shown.trigger, early) }
    and if shown.too_late is some(late) {
      (late.merchant, late.payment) == (shown.trigger.merchant, shown.trigger.payment)
        and late.call == call
        and is_past_deadline(pattern, shown.trigger, late.at)
    }
}

// Whether the evidence makes nothing up, and leaves out no event that would clear the merchant. If
// any call came too early, it has the latest.
pub spec fn is_truthful(
  evidence: Evidence,
  pattern: Pattern,
  trigger: Event,
  events: [Event],
  horizon: Horizon,
) -> Bool {
  match evidence {
    :forbidden_call(shown) => shown.trigger == trigger and events.has(shown.offense)
    :missing_call(shown) => shown.trigger == trigger
      and horizon.reported_to == some(shown.all_gateways_reported_to)
      and not events.any(other => is_sought(pattern, trigger, other))
      and if shown.too_late is some(late) { events.has(late) }
      and if shown.too_early is some(early) { events.has(early) }
      and every other in events {
        if is_too_early(pattern, trigger, other) {
          shown.too_early is some(early) and early.at >= other.at
        }
      }
  }
}
