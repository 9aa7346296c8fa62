// No report that's within README.md's limits may be refused for its cost, or its gateway could
// never get past it. This sends the built server full reports in which every text is as long as it
// can be, and every event bears on every expectation, for each way that an event can change a case.
import tasks
import ./built_server {
  Event, PatternType, Totals, define, max_events, max_expectations, new_year, report, sign_in,
  start, stop, totals_of,
}

const trigger = "t".repeat(64)
const call = "c".repeat(64)
const merchant = "m".repeat(64)

// A zero byte takes the most room, both in JSON and in the store's keys.
fn longest(reference: Str) -> Text { reference.pad_start(200, '\0') }

// The events are spread over this many payments.
fn full_report(name: Text, second: Int, payments: Int) -> List<Event> {
  List.filled_by(max_events, n => Event {
    id: longest("{second}{n}"),
    merchant,
    payment: longest("{n % payments}"),
    call: name,
    at: new_year + 1s * second,
  })
}

// The first report opens cases. The second opens more, or under a ban takes the first's over, and
// the third answers or breaks them all. Under a ban, a fourth takes the broken cases over. Returns
// the totals, once none is pending.
fn totals_after(kind: PatternType, call_at: Int, payments: Int) -> Totals {
  server = start("{kind.name}-{payments}")
  (admin, gateway) = sign_in()
  for _ in 0..max_expectations { _ = define(admin, kind, call, trigger) }

  report(gateway, full_report(trigger, 3, payments))
  report(gateway, full_report(trigger, 2, payments))
  report(gateway, full_report(call, call_at, payments))
  if kind is :never_after { report(gateway, full_report(trigger, 1, payments)) }
  for _ in 0..1_200 {
    if totals_of(admin, merchant).pending == 0 { break }
    _ = tasks.sleep(100ms)
  }

  totals = totals_of(admin, merchant)
  stop(server)
  totals
}

// `within` changes its cases just as `before` does.
pub fn check_on(payments: Int) {
  kept = 2 * max_events * max_expectations
  all_kept = Totals { triggered: kept, kept, broken: 0, pending: 0 }
  if totals_after(:before, 1, payments) != all_kept { panic("a late call was missed") }

  broken = payments * max_expectations
  all_broken = Totals { triggered: broken, kept: 0, broken, pending: 0 }
  if totals_after(:never_after, 4, payments) != all_broken { panic("a forbidden call was missed") }
}

// This takes the most memory. slow/one_payment.stet takes the most time.
fn main() { check_on(payments: max_events) }
