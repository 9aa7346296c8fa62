// Counts a merchant's cases under one expectation.
import json { Json }
import ./periods { Period, all_time }
import ./scopes { Scope }
import ./selections { Place }
import ./state { Cases }

pub data Totals { triggered: Int, kept: Int, broken: Int, pending: Int }
  where kept + broken + pending == triggered

pub Totals is Json

pub fn Totals.sum(parts: [Totals]) -> Totals {
  Totals {
    triggered: parts.sum(part => part.triggered),
    kept: parts.sum(part => part.kept),
    broken: parts.sum(part => part.broken),
    pending: parts.sum(part => part.pending),
  }
}

// Counts the cases that were triggered in the period. For all time, each of the four numbers is
// counted separately, so Totals' `where` is a real check on the indexes.
pub fn count<In: Place>(cases: Cases<In>, scope: Scope, period: Period) -> Totals {
  kept = selections.in_period(scope, :kept, period).walk(cases).count()
  broken = selections.in_period(scope, :broken, period).walk(cases).count()
  pending = selections.in_period(scope, :pending, period).walk(cases).count()
  triggered = if period == all_time {
    cases.count_under(scope.prefix())
  } else {
    kept + broken + pending
  }

  Totals { triggered, kept, broken, pending }
}

// Counts only the cases that bear on a fix that was made at this time.
pub fn count_since<In: Place>(cases: Cases<In>, scope: Scope, fixed_at: Moment) -> Totals {
  kept = selections.since_fix(scope, :kept, fixed_at).walk(cases).count()
  broken = selections.since_fix(scope, :broken, fixed_at).walk(cases).count()
  pending = selections.since_fix(scope, :pending, fixed_at).walk(cases).count()
  Totals { triggered: kept + broken + pending, kept, broken, pending }
}
