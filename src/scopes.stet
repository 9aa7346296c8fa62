// What each of a merchant's figures is about.
import ./patterns { Pattern }
import ./state { Expectation, State }
import ./verdicts { Horizon }

// One merchant's cases under the expectation `id`, and the horizon that they're read at.
pub type Scope {
  pub readonly id: Text,
  pub readonly merchant: Text,
  pub readonly pattern: Pattern,
  pub readonly horizon: Horizon,
  pub readonly is_catching_up: Bool,  // Some stored events aren't reflected in its cases yet.
}

pub fn Scope.new(
  state: State,
  id: Str,
  expectation: Expectation,
  merchant: Str,
  horizon: Horizon,
) -> Scope {
  claim result.horizon == horizon or result.horizon.reported_to is none

  // While a revision is unfinished, a call that looks missing may not be, so no deadline counts as
  // passed.
  is_revising = state.revisions.count_under((id, merchant)) > 0
  Scope {
    id,
    merchant,
    pattern: expectation.pattern,
    horizon: if is_revising { Horizon { reported_to: none } } else { horizon },
    is_catching_up: is_revising or expectation.phase is :catching_up(_),
  }
}

// How the keys of these cases begin, in their table and its indexes.
pub fn Scope.prefix(self) -> (Text, Text) { (@id, @merchant) }

// Their key at this time, in the index of found or of absent calls.
pub fn Scope.at(self, time: Moment) -> (Text, Text, Moment) { (@id, @merchant, time) }
