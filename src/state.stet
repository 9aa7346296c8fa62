// The stored data. The tables that keep growing are on disk. Each part has one subject's rows, and
// the rules that every change to them has to follow.
part state/gateways, state/events, state/expectations, state/cases, state/revisions

import server/saved_state { Tx }
import server/store
import ./background { add_step }
import ./horizons { Gateway, Horizon, has_reported_past, may_owe }
import ./names { Name, Reference, Title }
import ./patterns { Event, Pattern }
import ./verdicts { Case }

pub type State {
  pub gateways: store.Table<Text, Gateway> = store.Table(),  // those in service, by name
  pub events: store.Table<EventKey, EventRow, store.OnDisk, EventIndexes> = store.Table(),
  pub merchants: store.Table<Text, Merchant, store.OnDisk> = store.Table(),  // by name
  pub expectations: store.Table<Text, Expectation, store.InMemory, ExpectationIndexes> =
    store.Table(),
  pub cases: store.Table<CaseKey, Case, store.OnDisk, CaseIndexes> = store.Table(),
  pub revisions: store.Table<RevisionKey, Revision, store.InMemory, RevisionIndexes> =
    store.Table(),
  // by expectation and merchant
  pub fixes: store.Table<(Text, Text), Fix, store.OnDisk> = store.Table(),
  pub keyed_merchants: store.Table<Text, KeyedMerchant> = store.Table(),  // by name
}

pub State is store.Tables

pub const database = saved_state.Database<State>.new()

pub State is saved_state.Stored {
  keeps_members = true

  // Each rule is checked at every change, and those with a `proved require` are also proved of
  // every route and job. That only works if the line is here, and not in a helper.
  fn rules(before: State, after: State, edit tx: Tx) {
    // A new table won't compile until it's listed here. Give it a rule, if it needs one.
    State {
      gateways: _,
      events: _,
      merchants: _,
      expectations: _,
      cases: _,
      revisions: _,
      fixes: _,
      keyed_merchants: _,
    } = after

    // src/state/gateways.stet
    kept_new_gateways = tx.keeps_rule(
      "a new gateway has reported nothing",
      new_gateways_are_unreported(before, after),
    )
    proved require kept_new_gateways

    kept_starts = tx.keeps_rule("a gateway's start never changes", starts_are_fixed(before, after))
    proved require kept_starts

    kept_early_starts = tx.keeps_rule(
      "an early start only gets earlier",
      early_starts_only_get_earlier(before, after),
    )
    proved require kept_early_starts

    kept_progress =
      tx.keeps_rule("a gateway's progress never goes back", progress_never_goes_back(before, after))
    proved require kept_progress

    kept_not_ahead = tx.keeps_rule(
      "a gateway can't vouch for the future",
      progress_is_not_ahead(before, after, tx.now),
    )
    proved require kept_not_ahead

    // src/state/events.stet
    kept_events =
      tx.keeps_rule("an event is never changed or removed", events_are_fixed(before, after))
    proved require kept_events

    kept_merchants = tx.keeps_rule(
      "an event's merchant is known for good",
      merchants_of_events_are_known(before, after),
    )
    proved require kept_merchants

    kept_key_holders = tx.keeps_rule(
      "a key's merchant is known for good",
      merchants_of_keys_are_known(before, after),
    )
    proved require kept_key_holders

    // src/state/expectations.stet
    kept_phases = tx.keeps_rule(
      "an expectation begins by catching up, and ends by being removed",
      phases_are_in_order(before, after),
    )
    proved require kept_phases

    kept_patterns =
      tx.keeps_rule("an expectation's pattern never changes", patterns_are_fixed(before, after))
    proved require kept_patterns

    kept_removals = tx.keeps_rule(
      "no case or fix outlasts its expectation",
      removals_leave_nothing(before, after),
    )
    proved require kept_removals

    kept_fixes =
      tx.keeps_rule("a fix is for an expectation in force", fixes_have_expectations(before, after))
    proved require kept_fixes

    // src/state/cases.stet
    kept_triggers = tx.keeps_rule("a case has a stored trigger", cases_have_triggers(before, after))
    proved require kept_triggers

    tx.guard_rule("a case stays while its expectation is in force", no_case_is_lost(before, after))

    tx.guard_rule(
      "a call that was found is never missing again",
      found_calls_stay_found(before, after),
    )

    // src/state/revisions.stet
    kept_revisions =
      tx.keeps_rule("a revision is for a stored call", revisions_have_calls(before, after))
    proved require kept_revisions

    tx.guard_rule(
      "a revision ends only when its call is missing from no case",
      revisions_end_finished(before, after),
    )
  }
}
