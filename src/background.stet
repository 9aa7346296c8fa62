// When background work runs: catching an expectation up, removing one, or finishing a revision.
//
// A row that has such work left has a `step_at`, and `jobs.when_due` takes its next step. The work
// never waits for that time. It only puts the rows in order, so that they take turns.
import server/store

// Makes a row due at once. `step_at` alone wouldn't do, since a clock that's set back leaves it in
// the future, so the row is also due a thousand years earlier. Nor would that time alone do, since
// the job only looks for such old ones once a second.
pub fn add_step(edit steps: store.Due, step_at: Moment) {
  steps.add(step_at)
  steps.add(step_at - 24h * 365_000)
}

// The `step_at` of a row that has just taken a step. The step only counts as done if that changes.
pub fn next_step_at(last: Moment, now: Moment) -> Moment { max(last, now) + 1ms }
