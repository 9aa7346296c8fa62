// The patterns that expectations are made from, and which events each one looks for.
import json { Json }
import ./names { Name, Reference }

// One call that was made for a payment, as a gateway reported it. `id` is the gateway's own.
pub data Event {
  gateway: Name,
  id: Reference,
  merchant: Name,
  payment: Reference,
  call: Name,
  at: Moment,
}

pub Event is Json

pub type Seconds = Int where 0 <= it <= 31_622_400  // 366 days

// `call` has to come before each `trigger`, as in "verify before fulfilling".
pub data Before { call: Name, trigger: Name } where call != trigger, "call and trigger must differ"

// `call` has to follow each `trigger` in time, as in "acknowledge within a minute".
pub data Within { call: Name, trigger: Name, seconds: Seconds }
  where call != trigger, "call and trigger must differ"

// `call` must never follow `trigger`, as in "never retry after success". The case counts as kept
// after `quiet_seconds`, though a later call still breaks it. The two may be the same, as in "never
// charge twice".
pub data NeverAfter { call: Name, trigger: Name, quiet_seconds: Seconds }

pub type Pattern = before(Before) | within(Within) | never_after(NeverAfter)
pub Pattern is Json { tag = :member("type") }

// The call that opens a case.
pub fn Pattern.trigger(self) -> Str {
  match self {
    :before(rule) => rule.trigger
    :within(rule) => rule.trigger
    :never_after(rule) => rule.trigger
  }
}

// The call that a case looks for.
pub fn Pattern.call(self) -> Str {
  match self {
    :before(rule) => rule.call
    :within(rule) => rule.call
    :never_after(rule) => rule.call
  }
}

// Whether finding that call breaks the case. Otherwise finding it keeps the case.
pub fn Pattern.forbids(self) -> Bool { self is :never_after(_) }

// When a case that was triggered at this time stops waiting for the call.
pub fn Pattern.deadline(self, triggered_at: Moment) -> Moment {
  match self {
    :before(_) => triggered_at
    :within(rule) => triggered_at + Duration.from_seconds(rule.seconds)
    :never_after(rule) => triggered_at + Duration.from_seconds(rule.quiet_seconds)
  }
}

// Whether `other` is what the case of `trigger` looks for. Two calls at the same instant can't be
// shown to be out of order, so a tie goes to the merchant.
pub fn Pattern.matches(self, trigger: Event, other: Event) -> Bool {
  claim result == is_sought(self, trigger, other)

  is_in_time = match self {
    :before(_) => other.at <= trigger.at
    :within(_) => trigger.at <= other.at <= @deadline(trigger.at)
    :never_after(_) => other.at > trigger.at
  }

  is_in_time and other.call == @call() and other.is_of_same_payment(trigger)
}

pub fn Event.is_of_same_payment(self, other: Event) -> Bool {
  @merchant == other.merchant and @payment == other.payment
}

// ## The patterns' meaning, for claims
// These call nothing of the code's, so that a slip in it can't change them too.

pub spec fn is_sought(pattern: Pattern, trigger: Event, other: Event) -> Bool {
  gap = other.at.micros() - trigger.at.micros()
  other.merchant == trigger.merchant and other.payment == trigger.payment and match pattern {
    :before(rule) => other.call == rule.call and gap <= 0
    :within(rule) => other.call == rule.call and 0 <= gap <= rule.seconds * 1_000_000
    :never_after(rule) => other.call == rule.call and gap > 0
  }
}

pub spec fn is_too_early(pattern: Pattern, trigger: Event, other: Event) -> Bool {
  pattern is :within(rule)
    and (other.merchant, other.payment) == (trigger.merchant, trigger.payment)
    and other.call == rule.call
    and other.at.micros() < trigger.at.micros()
}

pub spec fn is_past_deadline(pattern: Pattern, trigger: Event, time: Moment) -> Bool {
  gap = time.micros() - trigger.at.micros()
  match pattern {
    :before(_) => gap > 0
    :within(rule) => gap > rule.seconds * 1_000_000
    :never_after(rule) => gap > rule.quiet_seconds * 1_000_000
  }
}
