// The route by which gateways report events, and how far they've got.
import error
import json { Json }
import server/http { Request, Response }
import server/jobs
import server/verbs { Verbs }
import ./access { Reporter }
import ./cases
import ./clocks { is_plausible }
import ./horizons { Gateway, has_reported_past, may_owe }
import ./in_step { are_all_founded }
import ./names { Name, Reference }
import ./patterns { Event }
import ./state { database, EventKey, EventRow, Events, is_stored, Merchant, Merchants, State }
import ./timeline

const max_events = 500

// Other reports wait while cases are revised, so only this many are done at a time.
const revisions_per_change = 1_000

// A report that's refused for its cost would stop its gateway for good, so these limits, and the
// one on a change, leave room for those that test/ and slow/ send.
const report_options: http.Options = http.Options {
  ..access.keys_only,
  max_body: 2 << 20,
  memory: 2_304 << 20,
  cpu: 60s,
  time_limit: 60s,
}

pub const max_change_bytes = 256 << 20

pub fn add_routes(edit router: http.Router<Text>) {
  router.with(report_options, group => group.write("POST /reports", post))

  router.background(
    () => jobs.when_due(
      database,
      state => state.revisions.times(it => it.steps),
      (state, tx, key) => cases.revise_more(edit state, key, tx.now, revisions_per_change),
    )
  )
}

pub data NewEvent { id: Reference, merchant: Name, payment: Reference, call: Name, at: Moment }
pub NewEvent is Json

pub type NewEvents = List<NewEvent> where it.size <= max_events, "can have 500 events at most"

// With `reported_to`, the gateway says that it has now sent every event from before that time.
pub data Report { events: NewEvents = [], reported_to: Moment? = none }
pub Report is Json

// `late` counts the added events from before a time that the gateway had already reported to.
pub data Receipt { added: Int = 0, late: Int = 0, duplicates: Int = 0, reported_to: Moment? }
pub Receipt is Json { writes_null = true }

// A report is one change, so its progress never counts without its events.
fn post(reporter: Reporter, request: Request, report: Report) -> Response {
  database.write(request, reporter.by, (state, tx) => {
    http.json_of(200, accept(edit state, reporter.gateway, report, tx.now))
  })
}

// Saves a report, in four steps that each have their own claims. The claims here say what each step
// has done by the end.
//
// A refusal can come after some events have been stored. That's safe only because the caller's
// change is then discarded whole, so don't catch the failure inside the change.
pub fn accept(
  edit state: State,
  name: Name,
  report: Report,
  now: Moment,
  spare_revisions: Size = revisions_per_change,
) -> Receipt {
  claim succeeds == is_acceptable(old state, name, report, now)

  // 1. `add_events`
  claim if succeeds {
    has_stored(state.events, old state.events, name, report.events)
  }

  // 2. `add_merchants`
  claim keeps_all(state.merchants, old state.merchants)
  claim if succeeds { knows_new_merchants(state, old state) }

  // 3. `cases.follow`
  claim if succeeds { are_all_founded(state, old state) }

  // 4. `move_gateway`
  claim if succeeds { state.gateways.differs_only_at(old state.gateways, name) }
  claim if succeeds {
    (old state).gateways.row(name) is some(earlier)
      and state.gateways.row(name) is some(later)
      and has_moved_start(later, earlier, old state.events, name, report.events)
      and has_moved_progress(later, earlier, report.reported_to, now)
      and result.reported_to == later.reported_to
  }

  earlier = error.found(state.gateways.get(name))
  added = add_events(edit state.events, name, report.events, now)

  // This comes after the events, so that a bad one of those is what a refusal names.
  if report.reported_to is some(claimed) { clocks.check_time("reported_to", claimed, now) }

  add_merchants(edit state.merchants, added, now)
  cases.follow(edit state, added, now, spare_revisions)
  later = move_gateway(earlier, added, report.reported_to, now)

  // A report of nothing but repeats saves nothing, so it works even on a full disk.
  if report.reported_to is not none or later != earlier { state.gateways.put(name, later) }

  Receipt {
    added: added.size,
    late: added.count(event => earlier.reported_to is some(reached) and event.at < reached),
    duplicates: report.events.size - added.size,
    reported_to: later.reported_to,
  }
}

// Stores the events that aren't repeats, and returns those.
fn add_events(edit events: Events, gateway: Name, sent: [NewEvent], now: Moment) -> List<Event> {
  claim succeeds == are_acceptable(old events, gateway, sent, now)
  claim if succeeds { has_stored(events, old events, gateway, sent) }
  claim if succeeds { are_the_additions(result, events, old events) }
  claim events.has_same_origin(old events)

  var added = List<Event>()
  for index, new in sent {
    invariant are_acceptable(old events, gateway, sent[..index], now)
    invariant has_stored(events, old events, gateway, sent[..index])

    clocks.check_time("events[{index}].at", new.at, now)
    row = EventRow { merchant: new.merchant, payment: new.payment, call: new.call, at: new.at }
    if events.get((gateway, new.id)) is some(stored) {
      if stored == row { continue }
      reused = error.conflict("A different event already has that id.", code: "id_reused")
      fail error.with_field(reused, "events[{index}].id")
    }

    events.insert((gateway, new.id), row)
    added.push(row.with_key((gateway, new.id)))
  }

  added
}

// Records the merchants whose first events these are.
fn add_merchants(edit merchants: Merchants, added: [Event], now: Moment) {
  claim keeps_all(merchants, old merchants)
  claim every event in added { merchants.row(event.merchant) is not none }
  claim merchants.has_same_origin(old merchants)

  names = Set.of(added.map(event => event.merchant))
  for merchant in names {
    invariant every event in added {
      _rest.has(event.merchant) or merchants.row(event.merchant) is not none
    }

    if not merchants.has(merchant) {
      merchants.insert(merchant, Merchant { first_reported_at: now })
    }
  }
}

// Returns the gateway as it is once it has added these events, and reported to `claimed`.
fn move_gateway(gateway: Gateway, added: [Event], claimed: Moment?, now: Moment) -> Gateway {
  claim every event in added { is_awaited_from(result, event.at) }
  claim result.started_early_at == gateway.started_early_at
    or any event in added { starts_early_at(result, gateway, event.at) }
  claim has_moved_progress(result, gateway, claimed, now)

  var moved = gateway
  if added.min_by(event => event.at) is some(first)
      and gateway.start() is some(start)
      and first.at < start {
    moved.started_early_at = first.at
  }

  if claimed is some(time) { moved.reported_to = advance(gateway.reported_to, time, now) }
  moved
}

// Reports can overtake each other, so an older one changes nothing. A clock that's a little fast
// only counts up to now, since merchants may still have time to act.
fn advance(reached: Moment?, claimed: Moment, now: Moment) -> Moment {
  claim result >= min(claimed, now) and if reached is some(earlier) { result >= earlier }
  claim result == min(claimed, now) or result == reached

  vouched = min(claimed, now)
  max(reached else vouched, vouched)
}

// ## What a report means, for claims

// A report is refused only for a gateway that's not in service, a time that can't be right, or an
// id that stands for two different events.
spec fn is_acceptable(state: State, gateway: Name, report: Report, now: Moment) -> Bool {
  state.gateways.row(gateway) is not none
    and are_acceptable(state.events, gateway, report.events, now)
    and if report.reported_to is some(claimed) { is_plausible(claimed, now) }
}

spec fn are_acceptable(events: Events, gateway: Name, sent: [NewEvent], now: Moment) -> Bool {
  every new in sent {
    is_plausible(new.at, now)
      and if events.row((gateway, new.id)) is some(row) { new.is_told_by(row) }
      and every other in sent { other.id != new.id or other == new }
  }
}

// Each event that was sent is stored as it was sent, under this gateway's name, and nothing else
// has changed.
spec fn has_stored(events: Events, before: Events, gateway: Name, sent: [NewEvent]) -> Bool {
  (every new in sent {
    events.row((gateway, new.id)) is some(row) and new.is_told_by(row)
  })
    and every key: EventKey {
      events.row(key) == before.row(key)
        or (before.row(key) is none and key.0 == gateway and sent.any(new => new.id == key.1))
    }
}

pub spec fn are_the_additions<In: timeline.Place>(
  added: [Event],
  events: Events<In>,
  before: Events<In>,
) -> Bool {
  (every event in added {
    is_stored(events, event) and before.row((event.gateway, event.id)) is none
  })
    and every key: EventKey {
      if before.row(key) is none and events.row(key) is some(row) { added.has(row.with_key(key)) }
    }
}

spec fn keeps_all(merchants: Merchants, before: Merchants) -> Bool {
  every name: Text {
    before.row(name) is none or merchants.row(name) == before.row(name)
  }
}

spec fn knows_new_merchants(state: State, before: State) -> Bool {
  every key: EventKey {
    if before.events.row(key) is none and state.events.row(key) is some(row) {
      state.merchants.row(row.merchant) is not none
    }
  }
}

// Whatever its start, a gateway is waited for from the time of each event that it adds. Its start
// only moves back, and only to such an event. `stored` are the events from before the report.
spec fn has_moved_start(
  later: Gateway,
  earlier: Gateway,
  stored: Events,
  name: Name,
  sent: [NewEvent],
) -> Bool {
  (every new in sent {
    stored.row((name, new.id)) is not none or is_awaited_from(later, new.at)
  })
    and (later.started_early_at == earlier.started_early_at or any new in sent {
      stored.row((name, new.id)) is none and starts_early_at(later, earlier, new.at)
    })
}

spec fn starts_early_at(later: Gateway, earlier: Gateway, time: Moment) -> Bool {
  later.started_early_at == time
    and earlier.starts_at is some(start)
    and time < start
    and if earlier.started_early_at is some(began) { time < began }
}

// Its progress moves only to where it says, and its `starts_at` stays.
spec fn has_moved_progress(
  later: Gateway,
  earlier: Gateway,
  claimed: Moment?,
  now: Moment,
) -> Bool {
  later.starts_at == earlier.starts_at
    and later.reported_to
      == if claimed is some(time) {
        some(advance(earlier.reported_to, time, now))
      } else {
        earlier.reported_to
      }
}

spec fn is_awaited_from(gateway: Gateway, since: Moment) -> Bool {
  every time: Moment {
    time < since or may_owe(gateway, time) or has_reported_past(gateway, time)
  }
}

spec fn NewEvent.is_told_by(self, row: EventRow) -> Bool {
  row.merchant == @merchant and row.payment == @payment and row.call == @call and row.at == @at
}
