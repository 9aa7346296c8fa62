// Counts a merchant's cases under one expectation. The counts come from ranges of the indexes, so
// they take no longer for a million cases than for ten.
import json { Json }
import ./patterns { Pattern }
import ./scopes { Scope }
import ./state { State }
import ./verdicts { Case, Horizon }

pub data Totals { triggered: Int, kept: Int, broken: Int, pending: Int }
  where kept + broken + pending == triggered

pub Totals is Json

pub fn Totals.sum(parts: [Totals]) -> Totals {
  Totals {
    triggered: parts.sum(part => part.triggered),
    kept: parts.sum(part => part.kept),
    broken: parts.sum(part => part.broken),
    pending: parts.sum(part => part.pending),
  }
}

// How many cases have found their call, how many haven't though every gateway has reported past
// their deadline, and how many are still waiting.
pub data Tally { found: Size, overdue: Size, waiting: Size }

pub fn Tally.totals(self, pattern: Pattern, triggered: Int) -> Totals {
  (kept, broken) = if pattern.forbids() { (@overdue, @found) } else { (@found, @overdue) }
  Totals { triggered, kept, broken, pending: @waiting }
}

// Each of the four numbers is counted separately, so Totals' `where` is a real check on the
// indexes.
pub fn count(state: State, scope: Scope) -> Totals {
  tally = tally_from(state, scope, Moment.epoch(), Moment.epoch())
  tally.totals(scope.pattern, state.cases.count_under(scope.prefix()))
}

// Leaves out the cases whose `at` is before `from_found` or `from_absent`, whichever applies.
pub fn tally_from(state: State, scope: Scope, from_found: Moment, from_absent: Moment) -> Tally {
  found = state.cases.all_by(it => it.found).under(scope.prefix())
  overdue = state.cases.all_by(it => it.absent).under(scope.prefix())
  waiting = state.cases.all_by(it => it.absent).under(scope.prefix())
  due_before = scope.at(max(scope.horizon.bound(), from_absent))
  Tally {
    found: found.from(scope.at(from_found)).count(),
    overdue: overdue.from(scope.at(from_absent)).before(due_before).count(),
    waiting: waiting.from(due_before).count(),
  }
}

// If the indexes count what Tally says they do, the totals add up, and each case is counted under
// its own verdict.
pub proof fn totals_are_exact(pattern: Pattern, cases: [Case], horizon: Horizon, tally: Tally) {
  require tally.found == cases.count(case => case.is_found)
  require tally.overdue == cases.count(case => not case.is_found and horizon.has_passed(case.at))
  require tally.waiting == cases.count(case => not (case.is_found or horizon.has_passed(case.at)))

  claim tally.found + tally.overdue + tally.waiting == cases.size
  claim tally.totals(pattern, cases.size).kept
    == cases.count(case => case.verdict(pattern, horizon) == :kept)
  claim tally.totals(pattern, cases.size).broken
    == cases.count(case => case.verdict(pattern, horizon) == :broken)
  claim tally.totals(pattern, cases.size).pending
    == cases.count(case => case.verdict(pattern, horizon) == :pending)
}
