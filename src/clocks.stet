// Checks the times that callers send.
import error

// How far a caller's clock may be ahead of ours.
const max_skew = 5m

// How long before its start a gateway may be added.
const max_notice_days = 366

// Refuses the times that a broken clock or an unset field gives.
pub fn check_time(field: Str, time: Moment, now: Moment) {
  claim succeeds == is_plausible(time, now)

  if not (Moment.epoch() < time <= now + max_skew) {
    refusal = error.bad_request("The time is in the future, or was never set.", code: "bad_time")
    fail error.with_field(refusal, field)
  }
}

pub fn check_start(starts_at: Moment, now: Moment) {
  claim succeeds == (0 < starts_at.micros() <= now.micros() + 366 * 86_400 * 1_000_000)

  if not (Moment.epoch() < starts_at <= now + 24h * max_notice_days) {
    refusal = error.bad_request(
      "The time is over {max_notice_days} days ahead, or was never set.",
      code: "bad_time",
    )
    fail error.with_field(refusal, "starts_at")
  }
}

pub spec fn is_plausible(time: Moment, now: Moment) -> Bool {
  0 < time.micros() <= now.micros() + 5 * 60 * 1_000_000
}
