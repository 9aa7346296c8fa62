import ./patterns { Within }
import ./samples { ack_in_time, event, no_retry, second, verify_first }

// What's said of a trigger at second 100, given the times of the calls that its case looks for.
fn sentence_for(pattern: Pattern, calls: [Int]) -> Text? {
  trigger = event(pattern.trigger(), second(100))
  events = calls.map(seconds => event(pattern.call(), second(seconds)))
  (try gather(pattern, trigger, events, Horizon { reported_to: second(900) })).sentence()
}

test "a violation is put in words" {
  expect sentence_for(verify_first, []) == "There was no verify by the time of fulfill."
  expect sentence_for(ack_in_time, [99, 190, 175])
    == "There was no ack within 60s of webhook. One came 15s too late."
  expect sentence_for(no_retry, [50, 103])
    == "retry came 3s after success, which it must never follow."
}

test "a case that's kept has no evidence" {
  expect sentence_for(verify_first, [100]) is none and sentence_for(no_retry, [100]) is none
}

test "a call that came before its trigger isn't denied" {
  ack_at_once: Pattern = :within(Within { call: "ack", trigger: "webhook", seconds: 0 })
  expect sentence_for(ack_at_once, [99]) == "There was no ack at the instant of webhook."
  expect sentence_for(ack_in_time, [99]) == "There was no ack in the 60s after webhook."
}
