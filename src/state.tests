// These tests break each rule in `State.rules` on purpose. The routes never do, so nothing else
// would notice if a rule were weakened or removed.

const noon = Moment.from_seconds(1_800_000_000)

// Returns whether the rules allow this edit of a State that has one gateway.
fn is_allowed(make_edit: fn(edit State)) -> Bool {
  var before = State {}
  before.gateways.insert("lagos", Gateway { reported_to: noon })
  var after = copy before, tx = saved_state.fake_tx("", noon + 1h)
  make_edit(edit after)
  saved_state.run_rules(before, after, edit tx)
  tx.broken_rule is none
}

test "a new gateway has reported nothing" {
  expect is_allowed(state => state.gateways.insert("abuja", Gateway {}))
  expect not is_allowed(state => state.gateways.insert("abuja", Gateway { reported_to: noon }))
}
