// How far each gateway has reported, and so which deadlines have passed.

// A gateway has sent every event that happened before `reported_to`, which is none until it first
// says so. If it has a `starts_at`, it's taken to have carried no calls before then, until it sends
// one. `started_early_at` is the time of the earliest such call.
pub data Gateway {
  reported_to: Moment? = none,
  starts_at: Moment? = none,
  started_early_at: Moment? = none,
}

// The time from which it carries calls, or none if it may always have.
pub fn Gateway.start(self) -> Moment? {
  planned = try @starts_at
  min(planned, @started_early_at else planned)
}

// Every gateway has sent all that happened before `reported_to`, or hadn't started by then. It's
// none if there's no such time.
pub data Horizon { reported_to: Moment? }

// A start excuses its gateway, but only a report shows that a time has come. So the horizon stops
// at the furthest report. It also stops at `now`, since a report is ahead of a clock that has been
// set back.
pub fn Horizon.of(gateways: [Gateway], now: Moment) -> Horizon {
  claim every time: Moment {
    result.has_passed(time)
      == (time < now
        and (any gateway in gateways { has_reported_past(gateway, time) })
        and every gateway in gateways { not may_owe(gateway, time) })
  }

  furthest = gateways.filter_map(gateway => gateway.reported_to).max()
  var reached = furthest else return Horizon { reported_to: none }
  for gateway in gateways {
    reached = min(reached, owed_from(gateway) else return Horizon { reported_to: none })
  }

  Horizon { reported_to: min(reached, now) }
}

// The earliest time of an event that the gateway has yet to send, or none if it could be any.
fn owed_from(gateway: Gateway) -> Moment? {
  start = gateway.start() else return gateway.reported_to
  max(start, gateway.reported_to else start)
}

pub fn Horizon.has_passed(self, time: Moment) -> Bool {
  @reported_to is some(reached) and reached > time
}

// No Moment comes before this one.
pub const earliest: Moment = Moment.checked_from_micros(-(1 << 59)) else panic("it's in range")

// For a walk of an index, the time that just the passed deadlines come before.
pub fn Horizon.bound(self) -> Moment {
  claim every time: Moment { (time < result) == @has_passed(time) }

  @reported_to else earliest
}

// ## For claims

pub spec fn has_reported_past(gateway: Gateway, time: Moment) -> Bool {
  gateway.reported_to is some(reached) and reached > time
}

// Whether an event of this time could still come from the gateway.
pub spec fn may_owe(gateway: Gateway, time: Moment) -> Bool {
  has_started = (if gateway.starts_at is some(start) { start <= time })
    or (gateway.started_early_at is some(early) and early <= time)
  has_started and not has_reported_past(gateway, time)
}
