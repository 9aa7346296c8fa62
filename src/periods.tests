fn utc(text: Str) -> Moment { time.parse(text) else panic("the test's times are valid") }

test "a bound is a time with any offset, or the start of a day in Lagos" {
  given = each("2026-07-02", "2026-07-02T00:00:00+01:00", "2026-07-01T23:00:00.0000009Z")
  expect PeriodWanted { since: given }.period() == Period { since: utc("2026-07-01T23:00:00Z") }
  expect PeriodWanted { until: given }.period() == Period { until: utc("2026-07-01T23:00:00Z") }
}

test "a malformed bound is refused" {
  given = each("", "yesterday", "2026-02-30", "2026-12-1", "20261201", "2026-12-01T10:00:00")
  expect PeriodWanted { since: given }.period() fails error.Error { status: 400, .. }
  expect PeriodWanted { until: given }.period() fails error.Error { status: 400, .. }
}

test "a period has to begin before it ends" {
  until = "2026-12-01T23:00:00Z"
  since = each("2026-12-02", "2026-12-03")
  expect PeriodWanted { since, until }.period() fails error.Error { status: 400, .. }

  shortest = PeriodWanted { since: "2026-12-01T22:59:59.999999Z", until }.period()
  expect shortest.has(utc(until) - 1us) and not shortest.has(utc(until) - each(0us, 2us))
}
