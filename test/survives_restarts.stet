// Gives the built server large amounts of each thing that it stores, and stops or kills it to see
// that they're really on the disk: 30,000 payments, one payment with very many events, a report
// that opens the most cases, the most keys for a holder, and the most gateways with their starts.
// Tests of behavior are in src/.
import exec
import json { Json }
import tasks
import web
import ./built_server {
  Event, Merchants, Totals, Violations, define, max_events, max_expectations, new_year, report,
  sign_in, start, stop, totals_of,
}

data Gateway is Json { starts_at: Moment? }
data Gateways is Json { gateways: List<Gateway> }
data Holder is Json { name: Text }
data Key is Json { holder: Holder }
data Keys is Json { keys: List<Key>, next: Text? }

const max_keys = 100  // for each holder
const max_gateways = 1_000
const mixed_payments = 30_000

// A webhook comes every 150 ms. Of each three, the first is never acknowledged, the second is at
// its deadline and the third just after it. Returns the expectation's id.
fn send_mixed_payments(admin: web.Client, gateway: web.Client) -> Text {
  id = define(admin, :within, "ack", "webhook")
  webhooks = List.filled_by(mixed_payments, n => Event {
    id: "w{n}",
    merchant: "mixed",
    payment: "{n}",
    call: "webhook",
    at: new_year + 150ms * n,
  })

  var acks = List<Event>()
  for n, webhook in webhooks {
    if n % 3 == 0 { continue }
    acks.push(Event {
      ..webhook,
      id: "a{n}",
      call: "ack",
      at: webhook.at + 60s + 1us * (n % 3 - 1),
    })
  }

  for batch in (webhooks + acks).chunks(max_events) { report(gateway, batch) }
  id
}

// The proofs about the indexes are for tables in memory, so this checks their ranges on disk.
fn check_mixed_payments(admin: web.Client, expectation: Str) {
  // The gateway has reported to exactly the deadline of payment 23,600.
  broken = List.filled_by(23_600, n => n).filter(n => n % 3 != 1)
  expected = Totals { triggered: mixed_payments, kept: 10_000, broken: 15_733, pending: 4_267 }
  if totals_of(admin, "mixed") != expected { panic("the mixed payments' totals are wrong") }

  var listed = List<Text>(), cursor = ""
  loop {
    path: Url = "/merchants/mixed/expectations/{expectation}/violations?limit=100&from={cursor}"
    page = admin.get_json<Violations>(path)
    listed.extend(page.violations.map(violation => violation.payment))
    cursor = page.next else break
  }

  if listed != broken.reversed().map(n => "{n}") { panic("the list of violations is wrong") }
}

// A merchant uses one reference for 50,000 payments, and then a single late call answers them all.
fn reuse_one_reference(admin: web.Client, gateway: web.Client) {
  _ = define(admin, :before, "verify", "fulfill")
  verify = Event { id: "v", merchant: "loop", payment: "same", call: "verify", at: new_year }
  for batch in 0..100 {
    report(gateway, List.filled_by(max_events, n => Event {
      ..verify,
      id: "{batch}-{n}",
      call: "fulfill",
    }))
  }

  if totals_of(admin, "loop").broken != 50_000 { panic("the violations weren't all counted") }
  report(gateway, [verify])
  for _ in 0..600 {
    totals = totals_of(admin, "loop")
    if totals.broken != 0 { panic("the merchant is still blamed") }
    if totals.kept == 50_000 { return }
    _ = tasks.sleep(100ms)
  }

  panic("the revision didn't finish")
}

// Every event has the longest names, and opens a case under every expectation.
fn send_largest_report(admin: web.Client, gateway: web.Client) {
  for n in 1..max_expectations { _ = define(admin, :before, "step-{n}", "fulfill") }
  report(gateway, List.filled_by(max_events, n => Event {
    id: n.zero_pad(200),
    merchant: n.zero_pad(64),
    payment: n.zero_pad(200),
    call: "fulfill",
    at: new_year,
  }))
}

// The first has the last of the largest report's events, and the second has none.
fn key_holders() -> List<Text> { [499.zero_pad(64), "z".repeat(64)] }

fn issue_most_keys(admin: web.Client) {
  body = json.object().put("label", "k".repeat(200)).put("password", "a long password").finish()
  for merchant in key_holders() {
    for _ in 0..max_keys { _ = admin.post("/merchants/{merchant}/keys", :json(body)) }
  }
}

fn check_keys(admin: web.Client) {
  var cursor = admin.get_json<Keys>("/keys?limit=1").next  // That one is the gateway's.
  for merchant in key_holders() {
    from = cursor else panic("the list of keys ends early")
    page = admin.get_json<Keys>("/keys?limit={max_keys}&from={from}")
    if page.keys.count(key => key.holder.name == merchant) != max_keys { panic("a key is lost") }
    cursor = page.next
  }

  if cursor is not none { panic("the list of keys goes on") }
}

// These are all just after the deadlines of the largest report's cases.
fn late_starts() -> List<Moment> {
  List.filled_by(max_gateways - 1, n => new_year + 1us * (n + 1))
}

fn add_most_gateways(admin: web.Client) {
  for n, starts_at in late_starts() {
    body = json.object().put("name", n.zero_pad(64)).put("starts_at", starts_at).finish()
    _ = admin.post("/gateways", :json(body))
  }
}

fn check_starts(admin: web.Client) {
  listed = admin.get_json<Gateways>("/gateways").gateways
  if listed.filter_map(it => it.starts_at) != late_starts() { panic("a start is lost") }
}

fn main() {
  var server = start()
  (admin, gateway) = sign_in()

  expectation = send_mixed_payments(admin, gateway)
  check_mixed_payments(admin, expectation)
  stop(server)
  server = start()
  check_mixed_payments(admin, expectation)
  _ = admin.request("/expectations/{expectation}", web.Request { method: "DELETE" })

  reuse_one_reference(admin, gateway)
  send_largest_report(admin, gateway)
  issue_most_keys(admin)
  add_most_gateways(admin)

  _ = exec.stop(server, :kill, 0s)
  server = start()
  all_broken = Totals { triggered: max_expectations, kept: 0, broken: max_expectations, pending: 0 }
  page = admin.get_json<Merchants>("/merchants?limit=100").merchants
  if page.size != 100 or page.any(line => line.totals != all_broken) { panic("a case is lost") }
  if totals_of(admin, 499.zero_pad(64)) != all_broken { panic("the last case is lost") }
  check_keys(admin)
  check_starts(admin)

  stop(server)
}
