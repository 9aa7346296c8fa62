// Checks the times that callers send.
import error

// How far a caller's clock may be ahead of ours.
const max_skew = 5m

// Refuses the times that a broken clock or an unset field gives.
pub fn check_time(field: Str, time: Moment, now: Moment) {
  claim succeeds == is_plausible(time, now)

  if not (Moment.epoch() < time <= now + max_skew) {
    refusal = error.bad_request("The time is in the future, or was never set.", code: "bad_time")
    fail error.with_field(refusal, field)
  }
}

pub spec fn is_plausible(time: Moment, now: Moment) -> Bool {
  0 < time.micros() <= now.micros() + 5 * 60 * 1_000_000
}
