// The late calls that are still being applied to their cases.
part of state

// The expectation's id and the merchant, and then the EventKey of a call that answers more cases
// than its report had time to revise.
pub type RevisionKey = (Text, Text, Name, Reference)

pub data Revision { step_at: Moment }

pub data RevisionIndexes { steps: store.Due }

pub RevisionIndexes is store.Indexes<RevisionKey, Revision> {
  fn add_keys(edit self, _key: RevisionKey, revision: Revision) {
    add_step(edit @steps, revision.step_at)
  }
}

pub type Revisions = store.Table<RevisionKey, Revision, store.InMemory, RevisionIndexes>

// ## Rules

fn revisions_have_calls(before: State, after: State) -> Bool {
  after.revisions.all_changes(before.revisions, (key, earlier, later) => {
    earlier is not none or later is none or after.call_of(key) is not none
  })
}

// While a revision is there, it keeps its merchant from being blamed.
fn revisions_end_finished(before: State, after: State) -> Bool {
  after.revisions.all_changes(before.revisions, (key, _, later) => {
    later is not none or after.unrevised(key) == 0
  })
}

// Returns none unless the key names an expectation in force, and an event of that merchant's which
// is the call that it requires.
fn State.call_of(self, key: RevisionKey) -> (Pattern, EventRow)? {
  (id, merchant, gateway, event_id) = key
  pattern = (try @expectation_in_force(id)).pattern
  event = try @events.get((gateway, event_id))
  is_required =
    event.merchant == merchant and event.call == pattern.call() and not pattern.forbids()
  if is_required { (pattern, event) } else { none }
}

// Counts the cases that still lack a revision's call, though it's in time for them.
fn State.unrevised(self, key: RevisionKey) -> Int {
  (pattern, call) = @call_of(key) else return 0
  (id, merchant, payment) = (key.0, call.merchant, call.payment)
  absent = @cases.all_by(it => it.absent_by_payment).under((id, merchant, payment))
  not_late = absent.from((id, merchant, payment, call.at))
  if pattern is :before(_) { return not_late.count() }
  not_late.through((id, merchant, payment, pattern.deadline(call.at))).count()
}
