// The route by which gateways report events, and how far they've got.
import error
import json { Json }
import server/http { Request, Response }
import server/jobs
import server/verbs { Verbs }
import ./access { Reporter }
import ./cases
import ./clocks
import ./names { Name, Reference }
import ./patterns { Event }
import ./state { database, EventKey, EventRow, Merchant, State }

const max_events = 500

// Other reports wait while cases are revised, so only this many are done at a time.
const revisions_per_change = 1_000

pub fn add_routes(edit router: http.Router<Text>) {
  // The largest report opens a case for each of its events under every expectation.
  router.with(http.Options { ..access.keys_only, max_body: 1 << 20, cpu: 5s }, group => {
    group.write("POST /reports", post)
  })

  router.background(
    () => jobs.when_due(
      database,
      state => state.revisions.times(it => it.steps),
      (state, tx, key) => cases.revise_more(edit state, key, tx.now, revisions_per_change),
    )
  )
}

pub data NewEvent { id: Reference, merchant: Name, payment: Reference, call: Name, at: Moment }
pub NewEvent is Json

pub type NewEvents = List<NewEvent> where it.size <= max_events, "can have 500 events at most"

// With `reported_to`, the gateway says that it has now sent every event from before that time.
pub data Report { events: NewEvents = [], reported_to: Moment? = none }
pub Report is Json

// `late` counts the added events from before a time that the gateway had already reported to.
pub data Receipt { added: Int = 0, late: Int = 0, duplicates: Int = 0, reported_to: Moment? }
pub Receipt is Json { writes_null = true }

// A report is one change, so its progress never counts without its events.
fn post(reporter: Reporter, request: Request, report: Report) -> Response {
  database.write(request, reporter.by, (state, tx) => {
    http.json_of(200, accept(edit state, reporter.gateway, report, tx.now))
  })
}

pub fn accept(
  edit state: State,
  name: Name,
  report: Report,
  now: Moment,
  spare_revisions: Size = revisions_per_change,
) -> Receipt {
  var gateway = error.found(state.gateways.get(name))
  var receipt = Receipt { reported_to: gateway.reported_to }
  var added = List<Event>()
  for index, new in report.events {
    invariant every key: EventKey {
      if (old state).events.row(key) is some(earlier) { state.events.row(key) == earlier }
    }

    clocks.check_time("events[{index}].at", new.at, now)
    row = EventRow { merchant: new.merchant, payment: new.payment, call: new.call, at: new.at }
    if state.events.get((name, new.id)) is some(stored) {
      if stored != row {
        reused = error.conflict("A different event already has that id.", code: "id_reused")
        fail error.with_field(reused, "events[{index}].id")
      }

      receipt.duplicates += 1
      continue
    }

    state.events.insert((name, new.id), row)
    added.push(row.with_key((name, new.id)))
    if gateway.reported_to is some(reached) and new.at < reached { receipt.late += 1 }
  }

  receipt.added = added.size
  for merchant in Set.of(added.map(event => event.merchant)) {
    if not state.merchants.has(merchant) {
      state.merchants.insert(merchant, Merchant { first_reported_at: now })
    }
  }

  cases.follow(edit state, added, now, spare_revisions)

  if report.reported_to is some(claimed) {
    clocks.check_time("reported_to", claimed, now)
    gateway.reported_to = advance(gateway.reported_to, claimed, now)
    state.gateways.put(name, gateway)
    receipt.reported_to = gateway.reported_to
  }

  receipt
}

// Reports can overtake each other, so an older one changes nothing. A clock that's a little fast
// only counts up to now, since merchants may still have time to act.
fn advance(reached: Moment?, claimed: Moment, now: Moment) -> Moment {
  claim result <= claimed or result == reached
  claim result <= now or result == reached

  vouched = min(claimed, now)
  max(reached else vouched, vouched)
}
