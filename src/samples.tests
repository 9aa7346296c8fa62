// Patterns, times, events and totals that several files of tests use.
import time
import ./names { Name }
import ./patterns { Before, Event, NeverAfter, Pattern, Seconds, Within }
import ./totals { Totals }

pub const verify_first: Pattern = :before(Before { call: "verify", trigger: "fulfill" })
pub const ack_in_time: Pattern = :within(Within { call: "ack", trigger: "webhook", seconds: 60 })

pub const no_retry: Pattern = never_after("retry", "success", 600)

pub fn never_after(call: Name, trigger: Name, quiet_seconds: Seconds) -> Pattern {
  :never_after(NeverAfter { call, trigger, quiet_seconds })
}

// This many seconds into 2027. Scenes begin two months later.
pub fn second(n: Int) -> Moment { Moment.from_seconds(1_798_761_600 + n) }

// A time in UTC, such as "09:00:00", on this day of December 2026.
pub fn december(day: Int, clock: Str) -> Moment {
  time.parse("2026-12-{day.zero_pad(2)}T{clock}Z") else panic("the test's times are valid")
}

pub fn event(call: Name, at: Moment) -> Event {
  Event { gateway: "lagos", id: "{call}@{at}", merchant: "buka", payment: "p1", call, at }
}

// Tests write totals as the triggered, kept, broken and pending cases, in that order.
pub type Counts = (Int, Int, Int, Int)

pub fn counts(totals: Totals) -> Counts {
  (totals.triggered, totals.kept, totals.broken, totals.pending)
}
