// Decides whether a case is kept, broken or pending.
//
// That takes two steps. `judge` looks only at a payment's events, and its answer is stored.
// `Case.verdict` adds the time and how far the gateways have reported, and is worked out at each
// read. So no row has to change when a deadline passes.
import ./horizons { Gateway, Horizon, may_owe }
import ./patterns { Event, Pattern, is_past_deadline, is_sought }

// What a payment's events say about one trigger, in the form that's saved. `at` is the case's
// deadline, unless the case is offended.
pub data Case { is_found: Bool, at: Moment, triggered_at: Moment? = none }

// What a case has found: nothing so far, the call that it requires, or a call that it forbids.
//
// An *offended* case is a ban's broken one, and it's the odd one out. Any other case goes by its
// deadline, which also tells when it was triggered. But an offense counts however late it comes,
// and the latest one decides the case's place among the violations, and whether a fix has relapsed.
// So an offended case's `at` is its latest offense. It alone has a `triggered_at`, and a period has
// to find it by that, in an index of its own.
pub type Finding = absent | answered | offended

// The same, for claims.
pub spec fn Case.is_offended(self, pattern: Pattern) -> Bool { pattern.forbids() and @is_found }

// Returns the latest of `events` that the trigger's case looks for.
pub fn find_match(pattern: Pattern, trigger: Event, events: [Event]) -> Event? {
  events.filter(other => pattern.matches(trigger, other)).max_by(other => other.at)
}

pub fn judge(pattern: Pattern, trigger: Event, events: [Event]) -> Case {
  deadline = pattern.deadline(trigger.at)
  found = find_match(pattern, trigger, events) else return Case { is_found: false, at: deadline }
  if not pattern.forbids() { return Case { is_found: true, at: deadline } }
  Case { is_found: true, at: found.at, triggered_at: trigger.at }
}

pub type Verdict = kept | broken | pending

table decide(is_forbidden: Bool, is_found: Bool, is_due: Bool) -> Verdict {
  false | true  | _     => :kept
  false | false | true  => :broken
  true  | true  | _     => :broken
  true  | false | true  => :kept
  _     | false | false => :pending
}

pub fn Case.verdict(self, pattern: Pattern, horizon: Horizon) -> Verdict {
  decide(pattern.forbids(), @is_found, horizon.has_passed(@at))
}

// What the cases that have this verdict have found.
pub table finding_behind(verdict: Verdict, pattern: Pattern) -> Finding {
  :broken | :never_after(_)          => :offended
  :kept   | :before(_) or :within(_) => :answered
  _       | _                        => :absent
}

// ## What's proved about a verdict

fn verdict_on(
  pattern: Pattern,
  trigger: Event,
  events: [Event],
  gateways: [Gateway],
  now: Moment,
) -> Verdict {
  judge(pattern, trigger, events).verdict(pattern, Horizon.of(gateways, now))
}

spec fn is_after_deadline(pattern: Pattern, trigger: Event, time: Moment?) -> Bool {
  time is some(moment) and is_past_deadline(pattern, trigger, moment)
}

spec fn have_all_reported(pattern: Pattern, trigger: Event, gateways: [Gateway]) -> Bool {
  (any gateway in gateways { is_after_deadline(pattern, trigger, gateway.reported_to) })
    and every gateway in gateways {
      is_after_deadline(pattern, trigger, gateway.reported_to)
        or (is_after_deadline(pattern, trigger, gateway.starts_at)
          and if gateway.started_early_at is some(early) {
            is_past_deadline(pattern, trigger, early)
          })
    }
}

// A call that's found decides its case at once. One that isn't decides it when the clock and a
// gateway's report have passed the deadline, and each other gateway's has too or it starts later,
// and no sooner.
pub proof fn verdicts_are_exact(
  pattern: Pattern,
  trigger: Event,
  events: [Event],
  gateways: [Gateway],
  now: Moment,
) {
  spec is_due =
    is_past_deadline(pattern, trigger, now) and have_all_reported(pattern, trigger, gateways)
  claim verdict_on(pattern, trigger, events, gateways, now)
    == if events.any(other => is_sought(pattern, trigger, other)) {
      if pattern is :never_after(_) { Verdict.broken } else { Verdict.kept }
    } else if is_due {
      if pattern is :never_after(_) { Verdict.kept } else { Verdict.broken }
    } else {
      Verdict.pending
    }
}

// A slow gateway never gets a merchant blamed. If each event that's yet to come is from a gateway
// that had started by then, and hasn't reported past it, then a violation still stands once they've
// all arrived.
pub proof fn blame_is_never_premature(
  pattern: Pattern,
  trigger: Event,
  arrived: [Event],
  everything: [Event],
  gateways: [Gateway],
  now: Moment,
) {
  require every event in arrived { everything.has(event) }
  require every event in everything {
    arrived.has(event) or any gateway in gateways { may_owe(gateway, event.at) }
  }

  claim if verdict_on(pattern, trigger, arrived, gateways, now) == :broken {
    verdict_on(pattern, trigger, everything, gateways, now) == :broken
  }
}

// Adding a gateway blanks nothing from before its start, and blames nobody new either.
pub proof fn a_start_leaves_earlier_cases_alone(
  pattern: Pattern,
  trigger: Event,
  events: [Event],
  gateways: List<Gateway>,
  starts_at: Moment,
  now: Moment,
) {
  require gateways.size < Size.max_items()  // so that the list has room for one more

  claim if is_past_deadline(pattern, trigger, starts_at) {
    verdict_on(pattern, trigger, events, gateways + [Gateway { starts_at }], now)
      == verdict_on(pattern, trigger, events, gateways, now)
  }
}

// However far ahead the starts and the reports are, nobody is blamed for a call that they still
// have time to make.
pub proof fn nobody_is_blamed_with_time_left(
  pattern: Pattern,
  trigger: Event,
  events: [Event],
  gateways: [Gateway],
  now: Moment,
) {
  claim if pattern is not :never_after(_)
      and verdict_on(pattern, trigger, events, gateways, now) == :broken {
    is_past_deadline(pattern, trigger, now)
  }
}
