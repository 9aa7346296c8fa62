// The expectations that engineers define, and the fixes that merchants declare for them.
part of state

// A new expectation has to go through the events that came before it, and holds the last one that
// it has reached. One that's being removed is hidden while its rows are deleted.
pub type Phase = catching_up(EventKey?) | live | removing

// `step_at` is that work's place in line, and not a time to wait for (src/background.stet).
pub data Expectation { title: Title, pattern: Pattern, phase: Phase, step_at: Moment }

pub fn Expectation.new(title: Title, pattern: Pattern, now: Moment) -> Expectation {
  Expectation { title, pattern, phase: :catching_up(none), step_at: now }
}

// The cases of version 1 had no `triggered_at`, so a ban goes through its events again.
pub Expectation is store.Row {
  version = 2

  fn upgrade(take old: ExpectationV1) -> Expectation {
    ExpectationV1 { title, pattern, phase, step_at } = take old
    starts_again = pattern.forbids() and phase is not :removing
    Expectation {
      title,
      pattern,
      phase: if starts_again { :catching_up(none) } else { phase },
      step_at,
    }
  }
}

pub data ExpectationV1 { title: Title, pattern: Pattern, phase: Phase, step_at: Moment }

pub data ExpectationIndexes { steps: store.Due }

pub ExpectationIndexes is store.Indexes<Text, Expectation> {
  fn add_keys(edit self, _id: Text, expectation: Expectation) {
    if expectation.phase is not :live { add_step(edit @steps, expectation.step_at) }
  }
}

// A merchant's word that it stopped breaking an expectation at this time.
pub data Fix { at: Moment }

// The expectations that haven't been removed, with their ids.
pub fn State.in_force(self) -> List<(Text, Expectation)> {
  @expectations.all().to_list().filter(((_, expectation)) => expectation.phase is not :removing)
}

pub fn State.expectation_in_force(self, id: Str) -> Expectation? {
  expectation = try @expectations.get(id)
  if expectation.phase is :removing { none } else { expectation }
}

// ## Rules

// One that began as live would miss the earlier events, and one that came back from being removed
// would have lost cases.
fn phases_are_in_order(before: State, after: State) -> Bool {
  after.expectations.all_changes(before.expectations, (_, earlier, later) => {
    match (earlier?.phase, later?.phase) {
      (none, phase) => phase is none or phase is some(:catching_up(none))
      (some(:removing), phase) => phase is none or phase is some(:removing)
      (_, phase) => phase is not none
    }
  })
}

// An expectation's cases were judged by its pattern.
fn patterns_are_fixed(before: State, after: State) -> Bool {
  after.expectations.all_changes(before.expectations, (_, earlier, later) => {
    earlier is none or later is none or earlier?.pattern == later?.pattern
  })
}

fn removals_leave_nothing(before: State, after: State) -> Bool {
  after.expectations.all_changes(before.expectations, (id, _, later) => {
    later is not none or (after.cases.count_under(id) == 0 and after.fixes.count_under(id) == 0)
  })
}

fn fixes_have_expectations(before: State, after: State) -> Bool {
  after.fixes.all_changes(before.fixes, (key, _, later) => {
    later is none or after.expectation_in_force(key.0) is not none
  })
}
