// Decides whether a case is kept, broken or pending.
//
// That takes two steps. `judge` looks only at a payment's events, and its answer is stored.
// `Case.verdict` adds how far the gateways have reported, and is worked out at each read. So no row
// has to change when a deadline passes.
import ./patterns { Event, Pattern, is_past_deadline, is_sought }

// Every gateway has sent all that happened before `reported_to`. It's none if there's no such time.
pub data Horizon { reported_to: Moment? }

// `marks` says how far each gateway has reported. With no gateways, nobody vouches for anything.
pub fn Horizon.of(marks: [Moment?]) -> Horizon {
  claim every time: Moment {
    result.has_passed(time)
      == (not marks.is_empty() and every mark in marks { mark is some(reached) and reached > time })
  }

  var slowest: Moment? = none
  for mark in marks {
    reached = mark else return Horizon { reported_to: none }
    slowest = min(slowest else reached, reached)
  }

  Horizon { reported_to: slowest }
}

pub fn Horizon.has_passed(self, time: Moment) -> Bool {
  @reported_to is some(reached) and reached > time
}

// No Moment comes before this one.
pub const earliest: Moment = Moment.checked_from_micros(-(1 << 59)) else panic("it's in range")

// For a walk of an index, the time that just the passed deadlines come before.
pub fn Horizon.bound(self) -> Moment {
  claim every time: Moment { (time < result) == @has_passed(time) }

  @reported_to else earliest
}

// What a payment's events say about one trigger. `at` is the case's deadline, unless a forbidden
// call was found, when it's the time of the latest one. A deadline tells when its case was
// triggered, so only the second kind has a `triggered_at`.
pub data Case { is_found: Bool, at: Moment, triggered_at: Moment? = none }

// Returns the latest of `events` that the trigger's case looks for.
pub fn find_match(pattern: Pattern, trigger: Event, events: [Event]) -> Event? {
  events.filter(other => pattern.matches(trigger, other)).max_by(other => other.at)
}

pub fn judge(pattern: Pattern, trigger: Event, events: [Event]) -> Case {
  deadline = pattern.deadline(trigger.at)
  found = find_match(pattern, trigger, events) else return Case { is_found: false, at: deadline }
  if not pattern.forbids() { return Case { is_found: true, at: deadline } }
  Case { is_found: true, at: found.at, triggered_at: trigger.at }
}

pub type Verdict = kept | broken | pending

table decide(is_forbidden: Bool, is_found: Bool, is_due: Bool) -> Verdict {
  false | true  | _     => :kept
  false | false | true  => :broken
  true  | true  | _     => :broken
  true  | false | true  => :kept
  _     | false | false => :pending
}

pub fn Case.verdict(self, pattern: Pattern, horizon: Horizon) -> Verdict {
  decide(pattern.forbids(), @is_found, horizon.has_passed(@at))
}

// ## What's proved about a verdict

fn verdict_on(pattern: Pattern, trigger: Event, events: [Event], marks: [Moment?]) -> Verdict {
  judge(pattern, trigger, events).verdict(pattern, Horizon.of(marks))
}

spec fn have_all_reported(pattern: Pattern, trigger: Event, marks: [Moment?]) -> Bool {
  not marks.is_empty() and every mark in marks {
    mark is some(reached) and is_past_deadline(pattern, trigger, reached)
  }
}

// A call that's found decides its case at once. One that isn't decides it when every gateway has
// reported past the deadline, and no sooner.
pub proof fn verdicts_are_exact(
  pattern: Pattern,
  trigger: Event,
  events: [Event],
  marks: [Moment?],
) {
  claim verdict_on(pattern, trigger, events, marks)
    == if events.any(other => is_sought(pattern, trigger, other)) {
      if pattern is :never_after(_) { Verdict.broken } else { Verdict.kept }
    } else if have_all_reported(pattern, trigger, marks) {
      if pattern is :never_after(_) { Verdict.kept } else { Verdict.broken }
    } else {
      Verdict.pending
    }
}

// A slow gateway never gets a merchant blamed. If each event that's yet to come is from a gateway
// that hasn't reported past it, then a violation still stands once they've all arrived.
pub proof fn blame_is_never_premature(
  pattern: Pattern,
  trigger: Event,
  arrived: [Event],
  everything: [Event],
  marks: [Moment?],
) {
  require every event in arrived { everything.has(event) }
  require every event in everything {
    arrived.has(event) or any mark in marks { not (mark is some(reached) and reached > event.at) }
  }

  claim if verdict_on(pattern, trigger, arrived, marks) == :broken {
    verdict_on(pattern, trigger, everything, marks) == :broken
  }
}
