// Says whether a merchant's fix has held.
import json { Json }
import ./patterns { Event, Pattern, is_sought }
import ./scopes { Scope }
import ./selections { start }
import ./state { State }
import ./totals { Totals }
import ./verdicts

pub type Status = unproven | held | relapsed

// `since` counts the cases that were triggered since the fix, and those that a forbidden call has
// broken since.
pub data Outcome { at: Moment, status: Status, since: Totals }
pub Outcome is Json

// Returns none unless a fix has been declared.
pub fn outcome(state: State, scope: Scope) -> Outcome? {
  fix = try state.fixes.get(scope.prefix())
  pattern = scope.pattern
  since = totals.count_since(state.cases, scope, fix.at)

  // A required call keeps its case at once, while a missing one waits for the slowest gateway. So
  // until a kept case's deadline has passed, the good news may just have come ahead of the bad.
  confirmed = if pattern.forbids() {
    since.kept
  } else {
    kept = state.cases.all_by(it => it.found).from(scope.at(start(pattern, fix.at, true)))
    kept.before(scope.at(scope.horizon.bound())).count()
  }

  Outcome { at: fix.at, status: status(since.broken, confirmed, not scope.is_catching_up), since }
}

// An expectation that's still catching up may not have reached a relapse yet.
fn status(broken: Int, confirmed: Int, has_caught_up: Bool) -> Status {
  claim if result is :held { broken <= 0 and confirmed > 0 and has_caught_up }
  claim (result is :relapsed) == (broken > 0)

  if broken > 0 { :relapsed } else if confirmed > 0 and has_caught_up { :held } else { :unproven }
}

// Every case that's triggered since a fix is counted for it, and so is an older one in which a
// forbidden call has been made since.
pub proof fn no_relapse_is_left_out(
  pattern: Pattern,
  trigger: Event,
  events: [Event],
  fixed_at: Moment,
) {
  spec case = verdicts.judge(pattern, trigger, events)
  spec has_offended_since = pattern is :never_after(_)
    and events.any(other => is_sought(pattern, trigger, other) and other.at >= fixed_at)

  claim if trigger.at >= fixed_at or has_offended_since {
    case.at >= start(pattern, fixed_at, case.is_found)
  }
}
