// The stored data, and the rules that every change to it has to follow. The tables that keep
// growing are on disk.
import server/saved_state { Tx }
import server/store
import ./background { add_step }
import ./horizons { Gateway, Horizon, has_reported_past, may_owe }
import ./names { Name, Reference, Title }
import ./patterns { Event, Pattern }
import ./verdicts { Case }

pub type EventKey = (Name, Reference)  // the gateway, and its id for the event
pub data EventRow { merchant: Name, payment: Reference, call: Name, at: Moment }

pub fn EventRow.with_key(self, key: EventKey) -> Event {
  Event { gateway: key.0, id: key.1, merchant: @merchant, payment: @payment, call: @call, at: @at }
}

pub data EventIndexes {
  timeline: store.Index<(Text, Text, Text, Moment)>,  // merchant, payment, call and time
}

pub EventIndexes is store.Indexes<EventKey, EventRow> {
  fn add_keys(edit self, _key: EventKey, event: EventRow) {
    @timeline.add((event.merchant, event.payment, event.call, event.at))
  }
}

pub type Events<In: store.Place<EventRow> = store.OnDisk> =
  store.Table<EventKey, EventRow, In, EventIndexes>

pub spec fn is_stored<In: store.Place<EventRow>>(events: Events<In>, event: Event) -> Bool {
  key: EventKey = (event.gateway, event.id)
  events.row(key) is some(row) and row.with_key(key) == event
}

// A merchant is known by the name that gateways use, from its first event on.
pub data Merchant { first_reported_at: Moment }

// A merchant that has been issued a key, whether or not it has any events.
pub data KeyedMerchant {}

// A new expectation has to go through the events that came before it, and holds the last one that
// it has reached. One that's being removed is hidden while its rows are deleted.
pub type Phase = catching_up(EventKey?) | live | removing

// `step_at` is that work's place in line, and not a time to wait for (src/background.stet).
pub data Expectation { title: Title, pattern: Pattern, phase: Phase, step_at: Moment }

pub fn Expectation.new(title: Title, pattern: Pattern, now: Moment) -> Expectation {
  Expectation { title, pattern, phase: :catching_up(none), step_at: now }
}

// The cases of version 1 had no `triggered_at`, so a ban goes through its events again.
pub Expectation is store.Row {
  version = 2

  fn upgrade(take old: ExpectationV1) -> Expectation {
    ExpectationV1 { title, pattern, phase, step_at } = take old
    starts_again = pattern.forbids() and phase is not :removing
    Expectation {
      title,
      pattern,
      phase: if starts_again { :catching_up(none) } else { phase },
      step_at,
    }
  }
}

pub data ExpectationV1 { title: Title, pattern: Pattern, phase: Phase, step_at: Moment }

pub data ExpectationIndexes { steps: store.Due }

pub ExpectationIndexes is store.Indexes<Text, Expectation> {
  fn add_keys(edit self, _id: Text, expectation: Expectation) {
    if expectation.phase is not :live { add_step(edit @steps, expectation.step_at) }
  }
}

// The expectation's id, the merchant and the payment, and then the trigger's EventKey.
pub type CaseKey = (Text, Text, Text, Name, Reference)

// Each key begins with the expectation's id and the merchant. It ends with `Case.at`, or in
// `offended` with `Case.triggered_at`.
pub data CaseIndexes {
  found: store.Index<(Text, Text, Moment)>,
  offended: store.Index<(Text, Text, Moment)>,
  offended_by_delay: store.Index<(Text, Text, Int, Moment)>,  // src/offenses.stet explains it
  absent: store.Index<(Text, Text, Moment)>,
  absent_by_payment: store.Index<(Text, Text, Text, Moment)>,
}

pub CaseIndexes is store.Indexes<CaseKey, Case> {
  fn add_keys(edit self, key: CaseKey, case: Case) {
    (expectation, merchant, payment, _, _) = key
    if case.is_found {
      @found.add((expectation, merchant, case.at))
      if case.triggered_at is some(time) {
        @offended.add((expectation, merchant, time))
        @offended_by_delay.add((expectation, merchant, span_of(case.at - time), case.at))
      }
    } else {
      @absent.add((expectation, merchant, case.at))
      @absent_by_payment.add((expectation, merchant, payment, case.at))
    }
  }
}

// Names a delay's group by the next power of two, in seconds.
fn span_of(delay: Duration) -> Int {
  claim result / 2 * 1_000_000 <= max(delay.micros(), 0) < result * 1_000_000

  var span = 1
  while span <= delay.seconds() { span *= 2 }
  span
}

pub type Cases<In: store.Place<Case> = store.OnDisk> = store.Table<CaseKey, Case, In, CaseIndexes>

// The expectation's id and the merchant, and then the EventKey of a call that answers more cases
// than its report had time to revise.
pub type RevisionKey = (Text, Text, Name, Reference)
pub data Revision { step_at: Moment }
pub data RevisionIndexes { steps: store.Due }

pub RevisionIndexes is store.Indexes<RevisionKey, Revision> {
  fn add_keys(edit self, _key: RevisionKey, revision: Revision) {
    add_step(edit @steps, revision.step_at)
  }
}

pub type Revisions = store.Table<RevisionKey, Revision, store.InMemory, RevisionIndexes>

// A merchant's word that it stopped breaking an expectation at this time.
pub data Fix { at: Moment }

pub type State {
  pub gateways: store.Table<Text, Gateway> = store.Table(),  // those in service, by name
  pub events: store.Table<EventKey, EventRow, store.OnDisk, EventIndexes> = store.Table(),
  pub merchants: store.Table<Text, Merchant, store.OnDisk> = store.Table(),  // by name
  pub expectations: store.Table<Text, Expectation, store.InMemory, ExpectationIndexes> =
    store.Table(),
  pub cases: store.Table<CaseKey, Case, store.OnDisk, CaseIndexes> = store.Table(),
  pub revisions: store.Table<RevisionKey, Revision, store.InMemory, RevisionIndexes> =
    store.Table(),
  // by expectation and merchant
  pub fixes: store.Table<(Text, Text), Fix, store.OnDisk> = store.Table(),
  pub keyed_merchants: store.Table<Text, KeyedMerchant> = store.Table(),  // by name
}

pub State is store.Tables

pub const database = saved_state.Database<State>.new()

pub fn State.horizon(self, now: Moment) -> Horizon {
  claim every time: Moment {
    result.has_passed(time)
      == (time < now
        and (any (_, gateway) in @gateways.entries() { has_reported_past(gateway, time) })
        and every (_, gateway) in @gateways.entries() { not may_owe(gateway, time) })
  }

  Horizon.of(@gateways.all().values(), now)
}

// The expectations that haven't been removed, with their ids.
pub fn State.in_force(self) -> List<(Text, Expectation)> {
  @expectations.all().to_list().filter(((_, expectation)) => expectation.phase is not :removing)
}

pub fn State.expectation_in_force(self, id: Str) -> Expectation? {
  expectation = try @expectations.get(id)
  if expectation.phase is :removing { none } else { expectation }
}

pub State is saved_state.Stored {
  keeps_members = true

  fn rules(before: State, after: State, edit tx: Tx) {
    // A new table won't compile until it's listed here. Give it a rule, or write `name: _`.
    State { gateways, events, merchants, expectations, cases, revisions, fixes, keyed_merchants } =
      after

    starts_unreported = gateways.all_changes(before.gateways, (_, earlier, later) => {
      earlier is not none or later?.reported_to is none
    })

    kept_starts_unreported = tx.keeps_rule("a new gateway has reported nothing", starts_unreported)
    proved require kept_starts_unreported

    same_start = gateways.all_changes(before.gateways, (_, earlier, later) => {
      earlier is none or later is none or earlier?.starts_at == later?.starts_at
    })

    kept_same_start = tx.keeps_rule("a gateway's start never changes", same_start)
    proved require kept_same_start

    stays_early = gateways.all_changes(before.gateways, (_, earlier, later) => {
      match (earlier?.started_early_at, later) {
        (some(began), some(gateway)) => gateway.started_early_at is some(time) and time <= began
        _ => true
      }
    })

    kept_stays_early = tx.keeps_rule("an early start only gets earlier", stays_early)
    proved require kept_stays_early

    only_advances = gateways.all_changes(before.gateways, (_, earlier, later) => {
      match (earlier?.reported_to, later) {
        (some(reached), some(gateway)) => gateway.reported_to is some(time) and time >= reached
        _ => true
      }
    })

    kept_only_advances = tx.keeps_rule("a gateway's progress never goes back", only_advances)
    proved require kept_only_advances

    not_ahead = gateways.all_new_values(
      before.gateways,
      gateway => gateway.reported_to,
      mark => not (mark is some(time) and time > tx.now),
    )

    kept_not_ahead = tx.keeps_rule("a gateway can't vouch for the future", not_ahead)
    proved require kept_not_ahead

    events_stay = events.all_old_rows(before.events, _ => false)
    kept_events_stay = tx.keeps_rule("an event is never changed or removed", events_stay)
    proved require kept_events_stay

    // Otherwise its merchant would be told that it has no events.
    has_merchant = events.all_new_values(
      before.events,
      event => event.merchant,
      name => merchants.has(name),
    ) and merchants.all_old_rows(before.merchants, _ => false)
    kept_has_merchant = tx.keeps_rule("an event's merchant is known for good", has_merchant)
    proved require kept_has_merchant

    // Otherwise its keys could drop out of the list of keys.
    stays_keyed =
      keyed_merchants.all_changes(before.keyed_merchants, (_, _, later) => later is not none)
    kept_stays_keyed = tx.keeps_rule("a key's merchant is known for good", stays_keyed)
    proved require kept_stays_keyed

    // One that began as live would miss the earlier events, and one that came back from being
    // removed would have lost cases.
    phase_in_order = expectations.all_changes(before.expectations, (_, earlier, later) => {
      match (earlier?.phase, later?.phase) {
        (none, phase) => phase is none or phase is some(:catching_up(none))
        (some(:removing), phase) => phase is none or phase is some(:removing)
        (_, phase) => phase is not none
      }
    })

    kept_phase_in_order = tx.keeps_rule(
      "an expectation begins by catching up, and ends by being removed",
      phase_in_order,
    )
    proved require kept_phase_in_order

    // Its cases were judged by that pattern.
    same_pattern = expectations.all_changes(before.expectations, (_, earlier, later) => {
      earlier is none or later is none or earlier?.pattern == later?.pattern
    })

    kept_same_pattern = tx.keeps_rule("an expectation's pattern never changes", same_pattern)
    proved require kept_same_pattern

    nothing_left = expectations.all_changes(before.expectations, (id, _, later) => {
      later is not none or (cases.count_under(id) == 0 and fixes.count_under(id) == 0)
    })

    kept_nothing_left = tx.keeps_rule("no case or fix outlasts its expectation", nothing_left)
    proved require kept_nothing_left

    fix_in_force = fixes.all_changes(
      before.fixes,
      (key, _, later) => later is none or after.expectation_in_force(key.0) is not none,
    )
    kept_fix_in_force = tx.keeps_rule("a fix is for an expectation in force", fix_in_force)
    proved require kept_fix_in_force

    is_triggered = cases.all_changes(
      before.cases,
      (key, _, later) => later is none or after.has_trigger_for(key),
    )
    kept_is_triggered = tx.keeps_rule("a case has a stored trigger", is_triggered)
    proved require kept_is_triggered

    stays =
      cases.all_changes(before.cases, (key, _, later) => later is not none or after.may_lack(key))
    tx.guard_rule("a case stays while its expectation is in force", stays)

    stays_found = cases.all_changes(before.cases, (_, earlier, later) => {
      not (earlier?.is_found == true and later?.is_found == false)
    })

    tx.guard_rule("a call that was found is never missing again", stays_found)

    is_called = revisions.all_changes(
      before.revisions,
      (key, earlier, later) => earlier is not none
        or later is none
        or after.call_of(key) is not none,
    )
    kept_is_called = tx.keeps_rule("a revision is for a stored call", is_called)
    proved require kept_is_called

    // While it's there, it keeps its merchant from being blamed.
    is_finished = revisions.all_changes(
      before.revisions,
      (key, _, later) => later is not none or after.unrevised(key) == 0,
    )
    tx.guard_rule("a revision ends only when its call is missing from no case", is_finished)
  }
}

// Whether the key names an expectation in force, and an event of that payment which triggers it.
fn State.has_trigger_for(self, key: CaseKey) -> Bool {
  (id, merchant, payment, gateway, event_id) = key
  expectation = @expectation_in_force(id) else return false
  event = @events.get((gateway, event_id)) else return false
  event.merchant == merchant
    and event.payment == payment
    and event.call == expectation.pattern.trigger()
}

// Under a ban, an earlier trigger's case can take the place of this one.
fn State.may_lack(self, key: CaseKey) -> Bool {
  expectation = @expectation_in_force(key.0) else return true
  expectation.pattern.forbids() and @cases.count_under((key.0, key.1, key.2)) == 1
}

// Returns none unless the key names an expectation in force, and an event of that merchant's which
// is the call that it requires.
fn State.call_of(self, key: RevisionKey) -> (Pattern, EventRow)? {
  (id, merchant, gateway, event_id) = key
  pattern = (try @expectation_in_force(id)).pattern
  event = try @events.get((gateway, event_id))
  is_required =
    event.merchant == merchant and event.call == pattern.call() and not pattern.forbids()
  if is_required { (pattern, event) } else { none }
}

// Counts the cases that still lack a revision's call, though it's in time for them.
fn State.unrevised(self, key: RevisionKey) -> Int {
  (pattern, call) = @call_of(key) else return 0
  (id, merchant, payment) = (key.0, call.merchant, call.payment)
  absent = @cases.all_by(it => it.absent_by_payment).under((id, merchant, payment))
  not_late = absent.from((id, merchant, payment, call.at))
  if pattern is :before(_) { return not_late.count() }
  not_late.through((id, merchant, payment, pattern.deadline(call.at))).count()
}
