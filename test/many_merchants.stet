// Runs the built server on 1,000 merchants who break a ban for four weeks, and checks the periods,
// the days and the ranking on a real disk. A ban's broken cases are the hardest to find by period,
// and half of these are one merchant's.
import exec
import json { Json }
import web
import ./built_server {
  Event, Merchants, Summary, Totals, Violation, Violations, define, max_events, new_year, report,
  sign_in, start, stop,
}

data Entry is Json { merchant: Text, totals: Totals, example: Violation }
data Ranking is Json { totals: Totals, merchants: List<Entry> }
data Days is Json { days: List<Summary> }

data Payment { merchant: Text, reference: Text, succeeded_at: Moment, charged_at: Moment }

const biggest = "000"

// Most charges come within minutes, and a quarter up to a week later.
fn payment(n: Int, count: Int) -> Payment {
  merchant = if n % 2 == 0 { 0 } else if n < 2_000 { n / 2 } else { 1 + n * 31 % 97 }
  succeeded_at = new_year + 28 * 24h / count * n
  delay = 1s * (1 + n * 7_919 % if n % 8 < 2 { 604_800 } else { 300 })
  Payment {
    merchant: merchant.zero_pad(3),
    reference: "{n}",
    succeeded_at,
    charged_at: succeeded_at + delay,
  }
}

fn events_of(it: Payment) -> List<Event> {
  success = Event {
    id: "s{it.reference}",
    merchant: it.merchant,
    payment: it.reference,
    call: "success",
    at: it.succeeded_at,
  }

  [success, Event { ..success, id: "c{it.reference}", call: "charge", at: it.charged_at }]
}

fn all_broken(count: Int) -> Totals {
  Totals { triggered: count, kept: 0, broken: count, pending: 0 }
}

fn timed<T: Json + Owned>(admin: web.Client, path: Url, allowed: Duration) -> T {
  started = Clock.monotonic()
  reply = admin.get_json<T>(path)
  if Clock.monotonic() - started > allowed { panic("a reply took too long") }
  reply
}

fn check_period(
  admin: web.Client,
  id: Str,
  all: [Payment],
  since: Moment,
  until: Moment,
  allowed: Duration,
) {
  payments = all.filter(it => since <= it.succeeded_at < until)
  var listed = Map<Text, List<Text>>()  // each merchant's violations, in order
  for it in payments.sorted_by(it => (it.charged_at, it.reference[..])).reversed() {
    listed.get_or_insert(it.merchant, []).push(it.reference)
  }

  entries = listed.map((merchant, own) => Entry {
    merchant,
    totals: all_broken(own.size),
    example: Violation { payment: own[0] },
  })

  worst = entries.sorted_by(it => (-it.totals.broken, it.merchant[..]))
  ranking = timed<Ranking>(
    admin,
    "/expectations/{id}/merchants?limit=100&since={since}&until={until}",
    allowed,
  )
  if ranking != (Ranking { totals: all_broken(payments.size), merchants: worst.first_items(100) }) {
    panic("the ranking is wrong")
  }

  own = listed.get(biggest) else panic("it has payments every day")
  summary = timed<Summary>(admin, "/merchants/{biggest}?since={since}&until={until}", allowed)
  lines =
    timed<Merchants>(admin, "/merchants?limit=100&since={since}&until={until}", allowed).merchants
  if summary.totals != all_broken(own.size) or lines[0] != summary { panic("a total is wrong") }

  path: Url =
    "/merchants/{biggest}/expectations/{id}/violations?limit=100&since={since}&until={until}"
  page = timed<Violations>(admin, path, allowed).violations
  if page.map(it => it.payment) != own.first_items(100) { panic("the violations are wrong") }
}

// Each reply has to come within the time that's `allowed`.
pub fn check_on(cases: Int, allowed: Duration) {
  var server = start()
  (admin, gateway) = sign_in()
  id = define(admin, :never_after, "charge", "success")
  payments = List.filled_by(cases, n => payment(n, cases))
  for batch in payments.chunks(max_events / 2) { report(gateway, batch.flat_map(events_of)) }
  _ = exec.stop(server, :kill, 0s)
  server = start()

  for (first, last) in [(0, 1), (4, 14), (26, 27), (0, 99)] {
    check_period(admin, id, payments, new_year + 24h * first, new_year + 24h * last, allowed)
  }

  path: Url = "/merchants/{biggest}/expectations/{id}/days?since=2025-01-01&until=2026-01-02"
  var by_day = List.filled(366, 0)
  for it in payments.filter(it => it.merchant == biggest) {
    by_day[(it.succeeded_at + 1h - new_year).seconds() / 86_400] += 1
  }

  if timed<Days>(admin, path, allowed).days.map(day => day.totals) != by_day.map(all_broken) {
    panic("the days are wrong")
  }

  stop(server)
}

// The gate's machine is busy with other scripts, so slow/million_cases.stet checks the speed.
fn main() { check_on(cases: 40_000, allowed: forever) }
