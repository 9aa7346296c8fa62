// What each of a merchant's figures is about.
import error
import ./horizons { Horizon }
import ./patterns { Pattern }
import ./state { CaseKey, Expectation, RevisionKey, State }

// One merchant's cases under the expectation `id`, and the horizon that they're read at.
pub type Scope {
  pub readonly id: Text,
  pub readonly merchant: Text,
  pub readonly pattern: Pattern,
  pub readonly horizon: Horizon,
  pub readonly is_catching_up: Bool,  // Some stored events aren't reflected in its cases yet.
}

pub fn Scope.new(
  state: State,
  id: Str,
  expectation: Expectation,
  merchant: Str,
  horizon: Horizon,
) -> Scope {
  // It's passed in only so that one reply doesn't walk the gateways for each of its scopes.
  proved require any now: Moment { horizon == state.horizon(now) }

  spec has_revision = any key: RevisionKey {
    key.0 == id and key.1 == merchant and state.revisions.row(key) is not none
  }

  claim result.id == id and result.merchant == merchant and result.pattern == expectation.pattern
  claim result.is_catching_up == (has_revision or expectation.phase is :catching_up(_))

  // While a revision is unfinished, a call that looks missing may not be, so no deadline counts as
  // passed.
  claim if has_revision { result.horizon.reported_to is none } else { result.horizon == horizon }

  is_revising = state.revisions.count_under((id, merchant)) > 0
  Scope {
    id,
    merchant,
    pattern: expectation.pattern,
    horizon: if is_revising { Horizon { reported_to: none } } else { horizon },
    is_catching_up: is_revising or expectation.phase is :catching_up(_),
  }
}

// The scope that a route's path names. An unknown merchant or expectation gets 404, in that order.
pub fn Scope.find(state: State, merchant: Str, id: Str, now: Moment) -> Scope {
  check_known(state, merchant)
  expectation = error.found(state.expectation_in_force(id))
  Scope(state, id, expectation, merchant, state.horizon(now))
}

// Otherwise a misspelled name would look like a merchant who makes no mistakes.
pub fn check_known(state: State, merchant: Str) {
  if not state.merchants.has(merchant) {
    fail error.new(404, "No gateway has reported an event for this merchant.", code: "no_events")
  }
}

// How the keys of these cases begin, in their table and its indexes.
pub fn Scope.prefix(self) -> (Text, Text) { (@id, @merchant) }

pub spec fn Scope.has(self, key: CaseKey) -> Bool { key.0 == @id and key.1 == @merchant }
