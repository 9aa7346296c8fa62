import ./names { Name }
import ./patterns { Pattern }
import ./samples { ack_in_time, event, no_retry, second, verify_first }
import ./state { EventRow, Expectation, ExpectationV1, Fix, Phase }
import ./verdicts { Case }

// Follows these calls one at a time, and returns the cases that they leave, oldest first.
fn cases_after(pattern: Pattern, calls: [(Name, Int)]) -> List<Case> {
  var state = State {}
  state.expectations.insert("x", Expectation("Test", pattern, second(0)))
  for (call, seconds) in calls {
    new = event(call, second(seconds))
    row = EventRow { merchant: new.merchant, payment: new.payment, call, at: new.at }
    state.events.insert((new.gateway, new.id), row)
    follow(edit state, [new], second(0), spare: 9)
  }

  state.cases.all().values()
}

fn found(seconds: Int) -> Case { Case { is_found: true, at: second(seconds) } }

fn offended(trigger: Int, latest: Int) -> Case {
  Case { ..found(latest), triggered_at: second(trigger) }
}

fn absent(seconds: Int) -> Case { Case { is_found: false, at: second(seconds) } }

test "a late verification answers the fulfilments after it, and no others" {
  expect cases_after(verify_first, [("fulfill", 1), ("fulfill", 5), ("fulfill", 9), ("verify", 5)])
    == [absent(1), found(5), found(9)]
}

test "an acknowledgement answers the webhooks of the minute before it" {
  expect cases_after(ack_in_time, [
    ("webhook", 39),
    ("webhook", 40),
    ("webhook", 100),
    ("webhook", 101),
    ("ack", 100),
  ]) == [absent(99), found(100), found(160), absent(161)]
}

test "a payment has one case for a ban, which a late trigger takes over" {
  expect cases_after(no_retry, [("retry", 5)]) == []
  expect cases_after(no_retry, [("retry", 5), ("success", 9)]) == [absent(609)]
  expect cases_after(no_retry, [("retry", 5), ("success", 9), ("success", 1)]) == [offended(1, 5)]
  expect cases_after(no_retry, [("success", 1), ("retry", 8), ("retry", 5)]) == [offended(1, 8)]
}

fn upgraded(pattern: Pattern, phase: Phase) -> Expectation {
  Expectation.upgrade(ExpectationV1 { title: "Test", pattern, phase, step_at: second(0) })
}

test "an upgrade starts a ban again, unless it's being removed, and no other expectation" {
  phase: Phase = each(Phase.live, :catching_up(("lagos", "z")), :removing)
  expect upgraded(each(verify_first, ack_in_time), phase).phase == phase
  expect upgraded(no_retry, phase).phase
    == if phase is :removing { phase } else { Phase.catching_up(none) }
}

test "after an upgrade, a ban's old cases are given their triggers' times" {
  var state = State {}
  for new in [event("success", second(1)), event("retry", second(8))] {
    row = EventRow { merchant: new.merchant, payment: new.payment, call: new.call, at: new.at }
    state.events.insert((new.gateway, new.id), row)
  }

  state.cases.insert(("x", "buka", "p1", "lagos", event("success", second(1)).id), found(8))
  state.expectations.insert("x", upgraded(no_retry, :live))
  take_step(edit state, "x", second(9), 9)
  expect state.cases.all().values() == [offended(1, 8)]
  expect state.expectations.get("x")?.phase == some(Phase.live)
}

test "removing an expectation deletes its cases and fixes in steps, and no others" {
  var state = State {}
  for id in ["x", "xy"] {
    state.expectations.insert(id, Expectation("Test", verify_first, second(0)))
    state.fixes.insert((id, "buka"), Fix { at: second(0) })
    for n in 0..3 {
      state.cases.insert((id, "buka", "p{n}", "lagos", "e{n}"), found(n))
    }
  }

  _ = state.expectations.update("x", it => { it.phase = :removing })
  take_step(edit state, "x", second(0), 2)
  expect state.cases.size() == 4 and state.expectations.has("x")
  take_step(edit state, "x", second(0), 2)
  expect state.cases.size() == 3 and state.expectations.all().keys() == ["xy"]
  expect state.fixes.all().keys() == [("xy", "buka")]
}
