// These tests break each rule in `State.rules` on purpose. The routes never do, so nothing else
// would notice if a rule were weakened or removed.
import ./samples { no_retry, verify_first }

const noon = Moment.from_seconds(1_800_000_000)
const verify: EventRow = EventRow { merchant: "buka", payment: "p1", call: "verify", at: noon }

// Returns whether the rules allow this edit of a State that has one gateway, event, expectation and
// case.
fn is_allowed(make_edit: fn(edit State)) -> Bool {
  var before = State {}
  before.gateways.insert("lagos", Gateway { reported_to: noon })
  before.events.insert(("lagos", "e1"), verify)
  before.expectations.insert("x", Expectation("Verify", verify_first, noon))
  before.cases.insert(("x", "buka", "p1", "lagos", "e0"), Case { is_found: true, at: noon })
  var after = copy before, tx = saved_state.fake_tx("", noon + 1h)
  make_edit(edit after)
  saved_state.run_rules(before, after, edit tx)
  tx.broken_rule is none
}

test "a new gateway has reported nothing" {
  expect is_allowed(state => state.gateways.insert("abuja", Gateway {}))
  expect not is_allowed(state => state.gateways.insert("abuja", Gateway { reported_to: noon }))
}

fn may_report_to(mark: Moment?) -> Bool {
  is_allowed(state => state.gateways.put("lagos", Gateway { reported_to: mark }))
}

test "a gateway's progress never goes back, or into the future" {
  expect may_report_to(noon + 1h)
  expect not may_report_to(none) and not may_report_to(noon - 1us)
  expect not may_report_to(noon + 1h + 1us)
}

test "an event is never changed or removed" {
  expect is_allowed(state => state.events.insert(("lagos", "e2"), verify))
  expect not is_allowed(state => state.events.remove(("lagos", "e1")))
  expect not is_allowed(state => {
    state.events.put(("lagos", "e1"), EventRow { ..verify, call: "fulfill" })
  })
}

test "an expectation's pattern never changes" {
  expect is_allowed(state => _ = state.expectations.update("x", it => { it.title = "Check" }))
  expect not is_allowed(state => _ =
    state.expectations.update("x", it => { it.pattern = no_retry }))
}

test "no case or fix outlasts its expectation" {
  expect not is_allowed(state => state.expectations.remove("x"))
  expect not is_allowed(state => {
    _ = state.cases.remove_range(:under("x"))
    state.fixes.insert(("x", "buka"), Fix { at: noon })
    state.expectations.remove("x")
  })

  expect is_allowed(state => {
    _ = state.cases.remove_range(:under("x"))
    state.expectations.remove("x")
  })
}
