// Keeps the stored cases in step with the stored events.
//
// A case is always judged afresh from the events, and never from its earlier state. So the order in
// which events arrive doesn't matter, and following one twice does no harm.
import ./background { next_step_at }
import ./in_step { are_all_founded, are_triggered }
import ./judging
import ./patterns { Event }
import ./state { Expectation, RevisionKey, State, is_stored }

// Opens or revises the cases that these events bear on. They have to be stored already.
//
// One late call can answer any number of cases, and no report may be too slow to save. So beyond
// one case for each event, this revises only `spare` in all, and leaves the rest to `revise_more`.
pub fn follow(edit state: State, events: [Event], now: Moment, spare: Size) {
  proved require every event in events { is_stored(state.events, event) }
  claim are_all_founded(state, old state)

  var left: Int = spare
  for (id, Expectation { pattern, .. }) in state.in_force() {
    left = judging.follow(
      edit state.cases,
      edit state.revisions,
      state.events,
      id,
      pattern,
      events,
      now,
      left,
    )
  }
}

// Revises up to `limit` more of the cases that one event answers.
pub fn revise_more(edit state: State, key: RevisionKey, now: Moment, limit: Int) {
  revision = state.revisions.get(key) else panic("a row that's due is there")
  pattern = state.expectation_in_force(key.0)?.pattern else return state.revisions.remove(key)
  step_at = next_step_at(revision.step_at, now)
  judging.resume(edit state.cases, edit state.revisions, state.events, pattern, key, step_at, limit)
}

// Does the next part of an expectation's catching up or removal, which covers up to `limit` rows.
pub fn take_step(edit state: State, id: Str, now: Moment, limit: Int) {
  var expectation = state.expectations.get(id) else panic("a row that's due is there")
  match expectation.phase {
    :catching_up(reached) => {
      // Events that arrive meanwhile are followed as they come, on either side of `reached`.
      rows = state.events.all().after(reached).limit(limit).to_list()
      for (key, row) in rows {
        invariant are_triggered(
          state.cases,
          (old state).cases,
          state.events,
          id,
          expectation.pattern,
        )

        if row.call == expectation.pattern.trigger() {
          judging.judge_for(
            edit state.cases,
            state.events,
            id,
            expectation.pattern,
            row.with_key(key),
          )
        }
      }

      expectation.phase = if rows.size < limit { :live } else { :catching_up(rows[limit - 1].0) }
    }
    :removing => {
      _ = state.cases.remove_range(:under(id), limit)
      _ = state.fixes.remove_range(:under(id), limit)
      if state.cases.count_under(id) == 0 and state.fixes.count_under(id) == 0 {
        return state.expectations.remove(id)
      }
    }
    :live => panic("a live expectation is never due")
  }

  expectation.step_at = next_step_at(expectation.step_at, now)
  state.expectations.put(id, expectation)
}
