// Checks the times that callers send.
import error

// How far a caller's clock may be ahead of ours.
const max_skew = 5m

// Refuses the times that a broken clock or an unset field gives.
pub fn check_time(field: Str, time: Moment, now: Moment) {
  if not (Moment.epoch() < time <= now + max_skew) {
    refusal = error.bad_request("The time is in the future, or was never set.", code: "bad_time")
    fail error.with_field(refusal, field)
  }
}
