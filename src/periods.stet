// The stretch of time that a reply is about.
import error
import json { Json }
import time { Date }
import server/http

// From `since` up to, but not including, `until`. A bound that's none leaves that end open, and is
// left out of a reply.
pub data Period { since: Moment? = none, until: Moment? = none }
pub Period is Json

pub const all_time: Period = Period {}

pub fn Period.has(self, moment: Moment) -> Bool {
  (if @since is some(since) { since <= moment } else { true })
    and (if @until is some(until) { moment < until } else { true })
}

// Lagos is an hour ahead of UTC all year.
fn start_in_lagos(date: Date) -> Moment { date.start_of_day() - 1h }

// An empty bound is refused, or a script that lost its date would get the totals for all time.
pub data PeriodWanted { since: Text? = none, until: Text? = none }
pub PeriodWanted is http.Query { null_is_none = false }

pub fn PeriodWanted.period(self) -> Period {
  (since, until) = (read_bound("since", @since), read_bound("until", @until))
  if since is some(start) and until is some(end) and start >= end {
    fail error.with_field(error.bad_request("must be before until"), "since")
  }

  Period { since, until }
}

fn read_bound(field: Str, given: Text?) -> Moment? {
  text = try given
  moment = Date.parse(text).map(start_in_lagos) else time.parse(text)
  error.check_field(field, moment, "must be an RFC 3339 time, or a date such as 2026-12-01")
}

// ## Whole days

const max_days = 366

pub data DaysWanted { since: Date, until: Date }
  where 1 <= time.days_between(since, until) <= max_days, "must end 1 to 366 days after it begins"

pub DaysWanted is http.Query

pub fn DaysWanted.period(self) -> Period {
  Period { since: start_in_lagos(@since), until: start_in_lagos(@until) }
}

// Oldest first, and without `until`.
pub fn DaysWanted.dates(self) -> List<Date> {
  var dates = @since.through(@until)
  _ = dates.pop()
  dates
}

pub fn Period.of_day(date: Date) -> Period {
  start = start_in_lagos(date)
  Period { since: start, until: start + 24h }
}

// The days fill their period, one after another, with no gap and no overlap.
pub proof fn days_fill_their_period(wanted: DaysWanted, n: Int) {
  spec dates = wanted.dates()
  spec start = wanted.since.start_of_day() - 1h
  claim wanted.period() == Period { since: start, until: start + 24h * dates.size }
  claim if 0 <= n < dates.size {
    Period.of_day(dates[n]) == Period { since: start + 24h * n, until: start + 24h * (n + 1) }
  }
}
