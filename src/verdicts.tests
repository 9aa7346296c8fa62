import ./samples { ack_in_time, event, no_retry, second, verify_first }

const now = second(10_000)

// The verdict on a trigger at second 100, given the times of the calls that its case looks for.
fn verdict(pattern: Pattern, calls: [Moment], reached: [Moment?]) -> Verdict {
  trigger = event(pattern.trigger(), second(100))
  gateways = reached.map(reported_to => Gateway { reported_to })
  verdict_on(pattern, trigger, calls.map(at => event(pattern.call(), at)), gateways, now)
}

test "verify before fulfilling" {
  expect verdict(verify_first, [second(each(0, 100))], []) == :kept
  expect verdict(verify_first, [second(101)], [second(100)]) == :pending
  expect verdict(verify_first, [second(101)], [second(100) + 1us]) == :broken
}

test "acknowledge within a minute" {
  expect verdict(ack_in_time, [second(each(100, 160))], []) == :kept
  expect verdict(ack_in_time, [], [second(160)]) == :pending
  expect verdict(ack_in_time, [second(160) + 1us, second(99)], [second(161)]) == :broken
}

test "never retry after success" {
  expect verdict(no_retry, [second(99), second(100)], [second(700)]) == :pending
  expect verdict(no_retry, [second(99), second(100)], [second(701)]) == :kept
  expect verdict(no_retry, [second(100) + 1us], []) == :broken
  expect verdict(no_retry, [second(9_000)], [second(701)]) == :broken
}

test "the slowest gateway decides when a call is missing" {
  expect verdict(ack_in_time, [], []) == :pending
  expect verdict(ack_in_time, [], [second(900), none]) == :pending
  expect verdict(ack_in_time, [], [second(900), second(150), second(800)]) == :pending
  expect verdict(ack_in_time, [], [second(900), second(161), second(800)]) == :broken
}

test "a gateway is waited for just if the deadline is at or after its start" {
  (pattern, deadline, decided) = each(
    (verify_first, second(100), Verdict.broken),
    (ack_in_time, second(160), Verdict.broken),
    (no_retry, second(700), Verdict.kept),
  )

  (trigger, lagos) = (event(pattern.trigger(), second(100)), Gateway { reported_to: second(900) })
  unstarted = Gateway { starts_at: deadline + 1us, reported_to: each(none, some(second(0))) }
  started = Gateway { ..unstarted, starts_at: deadline }
  expect verdict_on(pattern, trigger, [], [lagos, unstarted], now) == decided
  expect verdict_on(pattern, trigger, [], [lagos, started], now) == :pending
  expect verdict_on(
    pattern,
    trigger,
    [],
    [lagos, Gateway { ..started, reported_to: deadline + 1us }],
    now,
  ) == decided
}

test "a report from the future is believed as the clock reaches it" {
  (trigger, lagos) = (event("webhook", second(100)), Gateway { reported_to: second(900) })
  expect verdict_on(ack_in_time, trigger, [], [lagos], second(160)) == :pending
  expect verdict_on(ack_in_time, trigger, [], [lagos], second(160) + 1us) == :broken
}

test "another payment's or another merchant's call doesn't count" {
  verify = event("verify", second(0))
  others = [Event { ..verify, payment: "p2" }, Event { ..verify, merchant: "suya" }]
  expect not judge(verify_first, event("fulfill", second(100)), others).is_found
}
