// What's shown of one merchant under one expectation, in its summary and in the ranking.
import ./fixes
import ./periods { Period }
import ./scopes { Scope }
import ./state { State }
import ./totals { Totals }
import ./violations { Violation }

// `example` is the period's latest violation, and `fix` is the same for any period.
pub data Figures { totals: Totals, example: Violation?, fix: fixes.Outcome? }

pub fn Figures.of(state: State, scope: Scope, period: Period) -> Figures {
  Figures {
    totals: totals.count(state.cases, scope, period),
    example: violations.latest(state, scope, period),
    fix: fixes.outcome(state, scope),
  }
}
