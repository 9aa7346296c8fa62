// These tests break each rule in `State.rules` on purpose. The routes never do, so nothing else
// would notice if a rule were weakened or removed.
import ./samples { ack_in_time, no_retry, verify_first }

const noon = Moment.from_seconds(1_800_000_000)
const verify: EventRow = EventRow { merchant: "buka", payment: "p1", call: "verify", at: noon }
const found: Case = Case { is_found: true, at: noon }
const absent: Case = Case { is_found: false, at: noon }

// The key of the case that the event `id` of the payment "p1" opens.
fn case_of(expectation: Text, id: Reference) -> CaseKey { (expectation, "buka", "p1", "lagos", id) }

// One payment has made each call at noon, and has a case under each expectation. "gone" is being
// removed, and the acknowledgement's revision hasn't reached its case yet.
fn sample() -> State {
  var state = State {}
  state.gateways.insert("lagos", Gateway { reported_to: noon })
  state.gateways.insert("kano", Gateway { starts_at: noon })
  state.gateways.insert("jos", Gateway { starts_at: noon, started_early_at: noon - 1h })
  state.merchants.insert("buka", Merchant { first_reported_at: noon })
  state.keyed_merchants.insert("soon", KeyedMerchant {})
  calls: List<Name> = ["verify", "fulfill", "webhook", "ack", "success", "retry"]
  for call in calls {
    state.events.insert(("lagos", call), EventRow { ..verify, call })
  }

  state.expectations.insert("x", Expectation("Verify", verify_first, noon))
  state.expectations.insert("ack", Expectation("Acknowledge", ack_in_time, noon))
  state.expectations.insert("ban", Expectation("Don't retry", no_retry, noon))
  state.expectations.insert("gone", Expectation {
    ..Expectation("Old", verify_first, noon),
    phase: :removing,
  })

  state.cases.insert(case_of("x", "fulfill"), found)
  state.cases.insert(case_of("ack", "webhook"), Case { is_found: false, at: noon + 60s })
  state.cases.insert(case_of("ban", "success"), absent)
  state.cases.insert(case_of("gone", "fulfill"), found)
  state.fixes.insert(("gone", "buka"), Fix { at: noon })
  state.revisions.insert(("ack", "buka", "lagos", "ack"), Revision { step_at: noon })
  state
}

// Returns the name of the rule that refuses this edit of the sample.
fn refusal(make_edit: fn(edit State)) -> Text? {
  before = sample()
  var after = copy before, tx = saved_state.fake_tx("", noon + 1h)
  make_edit(edit after)
  saved_state.run_rules(before, after, edit tx)
  tx.broken_rule.map(rule => "{rule}")
}

// ## Gateways and events

test "a new gateway has reported nothing" {
  expect refusal(state => state.gateways.insert("abuja", Gateway {})) is none
  expect refusal(state => state.gateways.insert("abuja", Gateway { reported_to: noon }))
    == "a new gateway has reported nothing"
}

test "a gateway's start never changes" {
  rule = "a gateway's start never changes"
  expect refusal(state => state.gateways.insert("abuja", Gateway { starts_at: noon + 24h })) is none
  expect refusal(state => state.gateways.put("kano", Gateway {
    reported_to: noon,
    starts_at: noon,
  })) is none

  expect refusal(state => state.gateways.remove("kano")) is none

  starts_at = each(none, some(noon - 1us), some(noon + 1us))
  expect refusal(state => state.gateways.put("kano", Gateway { starts_at })) == rule
  expect refusal(state => state.gateways.put("lagos", Gateway {
    reported_to: noon,
    starts_at: noon,
  })) == rule
}

fn refusal_of_early_start(started_early_at: Moment?) -> Text? {
  refusal(state => state.gateways.put("jos", Gateway { starts_at: noon, started_early_at }))
}

test "an early start only gets earlier" {
  expect refusal_of_early_start(noon - 1h - each(0us, 1us)) is none
  expect refusal(state => state.gateways.remove("jos")) is none
  expect refusal_of_early_start(each(none, some(noon - 1h + 1us)))
    == "an early start only gets earlier"
}

fn refusal_of_progress(reported_to: Moment?) -> Text? {
  refusal(state => state.gateways.put("lagos", Gateway { reported_to }))
}

test "a gateway's progress never goes back, or into the future" {
  expect refusal_of_progress(noon + 1h) is none
  expect refusal_of_progress(each(none, some(noon - 1us))) == "a gateway's progress never goes back"
  expect refusal_of_progress(noon + 1h + 1us) == "a gateway can't vouch for the future"
}

test "an event is never changed or removed" {
  rule = "an event is never changed or removed"
  expect refusal(state => state.events.insert(("lagos", "e2"), verify)) is none
  expect refusal(state => state.events.remove(("lagos", "verify"))) == rule
  expect refusal(state => state.events.put(("lagos", "verify"), EventRow {
    ..verify,
    call: "fulfill",
  })) == rule
}

test "an event's merchant is known for good" {
  rule = "an event's merchant is known for good"
  expect refusal(state => state.events.insert(("lagos", "e2"), EventRow {
    ..verify,
    merchant: "suya",
  })) == rule

  expect refusal(state => state.merchants.remove("buka")) == rule
}

test "a key's merchant is known for good" {
  expect refusal(state => state.keyed_merchants.put(each("soon", "buka"), KeyedMerchant {})) is none
  expect refusal(state => state.keyed_merchants.remove("soon"))
    == "a key's merchant is known for good"
}

// ## Expectations

test "an expectation's pattern never changes" {
  expect refusal(state => _ = state.expectations.update("x", it => { it.title = "Check" })) is none
  expect refusal(state => _ = state.expectations.update("x", it => { it.pattern = no_retry }))
    == "an expectation's pattern never changes"
}

fn refusal_of_phase(id: Text, phase: Phase) -> Text? {
  refusal(state => state.expectations.put(id, Expectation {
    ..Expectation("Verify", verify_first, noon),
    phase,
  }))
}

test "an expectation begins by catching up, and ends by being removed" {
  rule = "an expectation begins by catching up, and ends by being removed"
  expect refusal_of_phase("new", :catching_up(none)) is none
  expect refusal_of_phase("x", each(Phase.live, :removing)) is none
  expect refusal_of_phase("new", each(Phase.live, :catching_up(("lagos", "ack")))) == rule
  expect refusal_of_phase("gone", each(Phase.live, :catching_up(none))) == rule
  expect refusal(state => {
    _ = state.cases.remove_range(:under("x"))
    state.expectations.remove("x")
  }) == rule
}

test "no case or fix outlasts its expectation" {
  (removes_cases, removes_fixes) = (each(false, true), each(false, true))
  expect refusal(state => {
    if removes_cases { _ = state.cases.remove_range(:under("gone")) }
    if removes_fixes { _ = state.fixes.remove_range(:under("gone")) }
    state.expectations.remove("gone")
  })
    == if removes_cases and removes_fixes {
      none
    } else {
      some("no case or fix outlasts its expectation")
    }
}

test "a fix is for an expectation in force" {
  expect refusal(state => state.fixes.put(("x", "buka"), Fix { at: noon })) is none
  expect refusal(state => state.fixes.put((each("gone", "unknown"), "suya"), Fix { at: noon }))
    == "a fix is for an expectation in force"
}

// ## Cases

// Adds a second fulfilment, which has the id "again", and a case with this key.
fn refusal_of_case(key: CaseKey) -> Text? {
  refusal(state => {
    state.events.insert(("lagos", "again"), EventRow { ..verify, call: "fulfill" })
    state.cases.insert(key, found)
  })
}

test "a case has a stored trigger" {
  rule = "a case has a stored trigger"
  expect refusal_of_case(case_of("x", "again")) is none
  expect refusal_of_case(case_of("x", each("verify", "unknown"))) == rule
  expect refusal_of_case(case_of(each("gone", "unknown"), "again")) == rule
  expect refusal_of_case(("x", "suya", "p1", "lagos", "again")) == rule
  expect refusal_of_case(("x", "buka", "p2", "lagos", "again")) == rule
}

// Removes one case, and saves another for a new event that makes this call.
fn refusal_of_takeover(expectation: Text, call: Name) -> Text? {
  refusal(state => {
    state.cases.remove(case_of(expectation, call))
    state.events.insert(("lagos", "earlier"), EventRow { ..verify, call, at: noon - 1s })
    state.cases.insert(case_of(expectation, "earlier"), absent)
  })
}

test "a case stays while its expectation is in force" {
  rule = "a case stays while its expectation is in force"
  expect refusal(state => state.cases.remove(case_of("gone", "fulfill"))) is none
  expect refusal(state => state.cases.remove(case_of("x", "fulfill"))) == rule
  expect refusal(state => state.cases.remove(case_of("ban", "success"))) == rule
  expect refusal_of_takeover("ban", "success") is none
  expect refusal_of_takeover("x", "fulfill") == rule
}

test "a call that was found is never missing again" {
  expect refusal(state => state.cases.put(case_of("ban", "success"), found)) is none
  expect refusal(state => state.cases.put(case_of("x", "fulfill"), absent))
    == "a call that was found is never missing again"
}

// ## Revisions

fn refusal_of_revision(key: RevisionKey) -> Text? {
  refusal(state => state.revisions.insert(key, Revision { step_at: noon }))
}

test "a revision is for a stored call" {
  rule = "a revision is for a stored call"
  expect refusal_of_revision(("x", "buka", "lagos", "verify")) is none
  expect refusal_of_revision(("x", "buka", "lagos", each("fulfill", "unknown"))) == rule
  expect refusal_of_revision(("x", "suya", "lagos", "verify")) == rule
  expect refusal_of_revision(("gone", "buka", "lagos", "verify")) == rule
  expect refusal_of_revision(("ban", "buka", "lagos", "retry")) == rule
}

// Ends the acknowledgement's revision, and leaves its payment with this case.
fn refusal_of_ending(case: Case) -> Text? {
  refusal(state => {
    state.cases.put(case_of("ack", "webhook"), case)
    state.revisions.remove(("ack", "buka", "lagos", "ack"))
  })
}

test "a revision ends only when its call is missing from no case" {
  expect refusal_of_ending(Case { ..found, at: noon + 60s }) is none
  expect refusal_of_ending(Case { ..absent, at: each(noon - 1us, noon + 60s + 1us) }) is none
  expect refusal_of_ending(Case { ..absent, at: each(noon, noon + 60s) })
    == "a revision ends only when its call is missing from no case"
}
