// Says whether a merchant's fix has held.
import json { Json }
import ./patterns { Event, Pattern, is_sought }
import ./scopes { Scope }
import ./selections { Place, bears_on_fix }
import ./state { CaseKey, Cases, Fix, State }
import ./totals { Totals }
import ./verdicts { Case }

pub type Status = unproven | held | relapsed

// `since` counts the cases that were triggered since the fix, and those that a forbidden call has
// broken since.
pub data Outcome { at: Moment, status: Status, since: Totals, is_catching_up: Bool }
pub Outcome is Json

// Returns none unless a fix has been declared.
pub fn outcome(state: State, scope: Scope) -> Outcome? {
  claim result?.at == state.fixes.row((scope.id, scope.merchant))?.at

  Fix { at } = try state.fixes.get(scope.prefix())
  Outcome {
    at,
    status: status(state.cases, scope, at),
    since: totals.count_since(state.cases, scope, at),
    is_catching_up: scope.is_catching_up,
  }
}

pub fn status<In: Place>(cases: Cases<In>, scope: Scope, fixed_at: Moment) -> Status {
  spec has_relapsed = any key: CaseKey {
    cases.row(key) is some(case) and scope.has(key) and is_relapse(case, scope, fixed_at)
  }

  spec is_confirmed = any key: CaseKey {
    cases.row(key) is some(case) and scope.has(key) and is_confirmation(case, scope, fixed_at)
  }

  claim In.is_on_disk or (result is :relapsed) == has_relapsed
  claim In.is_on_disk
    or (result is :held) == (is_confirmed and not has_relapsed and not scope.is_catching_up)

  if selections.since_fix(scope, :broken, fixed_at).finds_any(cases) { return :relapsed }

  // An expectation that's still catching up may not have reached a relapse yet.
  if scope.is_catching_up { return :unproven }
  if selections.confirmed(scope, fixed_at).finds_any(cases) { :held } else { :unproven }
}

spec fn is_relapse(case: Case, scope: Scope, fixed_at: Moment) -> Bool {
  bears_on_fix(case, scope.pattern, fixed_at)
    and case.verdict(scope.pattern, scope.horizon) == :broken
}

spec fn is_confirmation(case: Case, scope: Scope, fixed_at: Moment) -> Bool {
  bears_on_fix(case, scope.pattern, fixed_at)
    and case.verdict(scope.pattern, scope.horizon) == :kept
    and scope.horizon.has_passed(case.at)
}

// A case bears on a fix if it was triggered since, or a forbidden call has been made in it since.
// No other does, so an old mistake is never taken for a relapse, nor an old success for a cure.
pub proof fn just_what_came_since_is_counted(
  pattern: Pattern,
  trigger: Event,
  events: [Event],
  fixed_at: Moment,
) {
  spec case = verdicts.judge(pattern, trigger, events)
  spec has_offended_since = pattern is :never_after(_)
    and events.any(other => is_sought(pattern, trigger, other) and other.at >= fixed_at)

  claim if trigger.at >= fixed_at or has_offended_since { bears_on_fix(case, pattern, fixed_at) }

  // Deadlines stop growing at the last Moment, in 18,000 years. A fix that's far ahead is refused.
  spec is_before_year_10_000 = fixed_at.seconds() < 253_402_300_800
  claim if is_before_year_10_000 and bears_on_fix(case, pattern, fixed_at) {
    trigger.at >= fixed_at or has_offended_since
  }
}
