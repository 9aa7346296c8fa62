import ./samples { ack_in_time, event, no_retry, second, verify_first }

// The verdict on a trigger at second 100, given the times of the calls that its case looks for.
fn verdict(pattern: Pattern, calls: [Moment], marks: [Moment?]) -> Verdict {
  trigger = event(pattern.trigger(), second(100))
  verdict_on(pattern, trigger, calls.map(at => event(pattern.call(), at)), marks)
}

test "verify before fulfilling" {
  expect verdict(verify_first, [second(each(0, 100))], []) == :kept
  expect verdict(verify_first, [second(101)], [second(100)]) == :pending
  expect verdict(verify_first, [second(101)], [second(100) + 1us]) == :broken
}

test "acknowledge within a minute" {
  expect verdict(ack_in_time, [second(each(100, 160))], []) == :kept
  expect verdict(ack_in_time, [], [second(160)]) == :pending
  expect verdict(ack_in_time, [second(160) + 1us, second(99)], [second(161)]) == :broken
}

test "never retry after success" {
  expect verdict(no_retry, [second(99), second(100)], [second(700)]) == :pending
  expect verdict(no_retry, [second(99), second(100)], [second(701)]) == :kept
  expect verdict(no_retry, [second(100) + 1us], []) == :broken
  expect verdict(no_retry, [second(9_000)], [second(701)]) == :broken
}

test "the slowest gateway decides when a call is missing" {
  expect verdict(ack_in_time, [], []) == :pending
  expect verdict(ack_in_time, [], [second(900), none]) == :pending
  expect verdict(ack_in_time, [], [second(900), second(150), second(800)]) == :pending
  expect verdict(ack_in_time, [], [second(900), second(161), second(800)]) == :broken
}

test "another payment's or another merchant's call doesn't count" {
  verify = event("verify", second(0))
  others = [Event { ..verify, payment: "p2" }, Event { ..verify, merchant: "suya" }]
  expect not judge(verify_first, event("fulfill", second(100)), others).is_found
}
