// What each of a merchant's figures is about.
import ./patterns { Pattern }
import ./state { Expectation }
import ./verdicts { Horizon }

// One merchant's cases under the expectation `id`, and the horizon that they're read at.
pub type Scope {
  pub readonly id: Text,
  pub readonly merchant: Text,
  pub readonly pattern: Pattern,
  pub readonly horizon: Horizon,
  pub readonly is_catching_up: Bool,
}

pub fn Scope.new(id: Str, expectation: Expectation, merchant: Str, horizon: Horizon) -> Scope {
  is_catching_up = expectation.phase is :catching_up(_)
  Scope { id, merchant, pattern: expectation.pattern, horizon, is_catching_up }
}

// How the keys of these cases begin, in their table and its indexes.
pub fn Scope.prefix(self) -> (Text, Text) { (@id, @merchant) }

// Their key at this time, in the index of found or of absent calls.
pub fn Scope.at(self, time: Moment) -> (Text, Text, Moment) { (@id, @merchant, time) }
