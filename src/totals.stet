// Counts a merchant's cases under one expectation.
import json { Json }
import ./scopes { Scope }
import ./selections { Place }
import ./state { Cases }
import ./verdicts { Verdict }

pub data Totals { triggered: Int, kept: Int, broken: Int, pending: Int }
  where kept + broken + pending == triggered

pub Totals is Json

pub fn Totals.sum(parts: [Totals]) -> Totals {
  Totals {
    triggered: parts.sum(part => part.triggered),
    kept: parts.sum(part => part.kept),
    broken: parts.sum(part => part.broken),
    pending: parts.sum(part => part.pending),
  }
}

// Each of the four numbers is counted separately, so Totals' `where` is a real check on the
// indexes.
pub fn count<In: Place>(cases: Cases<In>, scope: Scope) -> Totals {
  Totals {
    triggered: cases.count_under(scope.prefix()),
    kept: count_with(cases, scope, :kept, none),
    broken: count_with(cases, scope, :broken, none),
    pending: count_with(cases, scope, :pending, none),
  }
}

// Counts only the cases that bear on a fix that was made at this time.
pub fn count_since<In: Place>(cases: Cases<In>, scope: Scope, fixed_at: Moment) -> Totals {
  kept = count_with(cases, scope, :kept, fixed_at)
  broken = count_with(cases, scope, :broken, fixed_at)
  pending = count_with(cases, scope, :pending, fixed_at)
  Totals { triggered: kept + broken + pending, kept, broken, pending }
}

fn count_with<In: Place>(
  cases: Cases<In>,
  scope: Scope,
  verdict: Verdict,
  fixed_at: Moment?,
) -> Size {
  selections.with_verdict(scope, verdict, fixed_at).walk(cases).count()
}
