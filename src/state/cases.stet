// The stored cases, and their indexes. src/verdicts.stet has their rows.
part of state

// The expectation's id, the merchant and the payment, and then the trigger's EventKey.
pub type CaseKey = (Text, Text, Text, Name, Reference)

// Each key begins with the expectation's id and the merchant. It ends with `Case.at`, or in
// `offended` with `Case.triggered_at`.
pub data CaseIndexes {
  found: store.Index<(Text, Text, Moment)>,
  offended: store.Index<(Text, Text, Moment)>,
  offended_by_delay: store.Index<(Text, Text, Int, Moment)>,  // src/offenses.stet explains it
  absent: store.Index<(Text, Text, Moment)>,
  absent_by_payment: store.Index<(Text, Text, Text, Moment)>,
}

pub CaseIndexes is store.Indexes<CaseKey, Case> {
  fn add_keys(edit self, key: CaseKey, case: Case) {
    (expectation, merchant, payment, _, _) = key
    if case.is_found {
      @found.add((expectation, merchant, case.at))
      if case.triggered_at is some(time) {
        @offended.add((expectation, merchant, time))
        @offended_by_delay.add((expectation, merchant, span_of(case.at - time), case.at))
      }
    } else {
      @absent.add((expectation, merchant, case.at))
      @absent_by_payment.add((expectation, merchant, payment, case.at))
    }
  }
}

// Names a delay's group by the next power of two, in seconds.
fn span_of(delay: Duration) -> Int {
  claim result / 2 * 1_000_000 <= max(delay.micros(), 0) < result * 1_000_000

  var span = 1
  while span <= delay.seconds() { span *= 2 }
  span
}

pub type Cases<In: store.Place<Case> = store.OnDisk> = store.Table<CaseKey, Case, In, CaseIndexes>

// ## Rules

fn cases_have_triggers(before: State, after: State) -> Bool {
  after.cases.all_changes(before.cases, (key, _, later) => {
    later is none or after.has_trigger_for(key)
  })
}

fn no_case_is_lost(before: State, after: State) -> Bool {
  after.cases.all_changes(before.cases, (key, _, later) => later is not none or after.may_lack(key))
}

fn found_calls_stay_found(before: State, after: State) -> Bool {
  after.cases.all_changes(before.cases, (_, earlier, later) => {
    not (earlier?.is_found == true and later?.is_found == false)
  })
}

// Whether the key names an expectation in force, and an event of that payment which triggers it.
fn State.has_trigger_for(self, key: CaseKey) -> Bool {
  (id, merchant, payment, gateway, event_id) = key
  expectation = @expectation_in_force(id) else return false
  event = @events.get((gateway, event_id)) else return false
  event.merchant == merchant
    and event.payment == payment
    and event.call == expectation.pattern.trigger()
}

// Under a ban, an earlier trigger's case can take the place of this one.
fn State.may_lack(self, key: CaseKey) -> Bool {
  expectation = @expectation_in_force(key.0) else return true
  expectation.pattern.forbids() and @cases.count_under((key.0, key.1, key.2)) == 1
}
