import ./patterns { Within }
import ./samples { ack_in_time, event, no_retry, second, verify_first }

// What's said of a trigger at second 100, given the times of the calls that its case looks for.
fn sentence_for(pattern: Pattern, calls: [Int]) -> Text? {
  trigger = event(pattern.trigger(), second(100))
  events = calls.map(seconds => event(pattern.call(), second(seconds)))
  (try gather(pattern, trigger, events, Horizon { reported_to: second(900) })).sentence(pattern)
}

test "a violation is put in words" {
  expect sentence_for(verify_first, []) == "There was no verify by the time of fulfill."
  expect sentence_for(ack_in_time, [99, 190, 175])
    == "There was no ack in the 60s after webhook. One came 1s before it. One came 15s too late."
  expect sentence_for(ack_in_time, [190, 175])
    == "There was no ack in the 60s after webhook. One came 15s too late."
  expect sentence_for(no_retry, [50, 103])
    == "retry came 3s after success, which it must never follow."
}

test "a case that's kept has no evidence" {
  expect sentence_for(verify_first, [100]) is none and sentence_for(no_retry, [100]) is none
}

test "a call that came before its trigger is mentioned, and isn't denied" {
  ack_at_once: Pattern = :within(Within { call: "ack", trigger: "webhook", seconds: 0 })
  expect sentence_for(ack_at_once, [99])
    == "There was no ack at the instant of webhook. One came 1s before it."
  expect sentence_for(ack_in_time, [90, 98, 95])
    == "There was no ack in the 60s after webhook. One came 2s before it."
}

// Reads a sentence as a merchant would: does it say that no call was made this many seconds after
// the trigger? `allowed` is the time that it quotes.
fn denies(sentence: Str, gap: Int, allowed: Int) -> Bool {
  if sentence.contains(" by the time of ") { return gap <= 0 }
  if sentence.contains(" at the instant of ") { return gap == 0 }
  if sentence.contains(" in the {allowed}s after ") { return 0 <= gap <= allowed }
  panic("say here what the new wording means")
}

test "a sentence denies a call at just the times that would have kept the case" {
  (seconds, gap) = (each(0..4), each(-5..6))
  pattern: Pattern =
    each(verify_first, :within(Within { call: "ack", trigger: "webhook", seconds }))
  sentence = sentence_for(pattern, []) else panic("the call is missing")
  expect denies(sentence, gap, seconds) == (sentence_for(pattern, [100 + gap]) is none)
}
