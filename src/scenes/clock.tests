// What happens when the server's clock is set back.
import json
import server/scenarios { becomes_true, count_writes_containing, move_clock, set_disk_fault, wait }
import ../main { with_server }
import ../samples { ack_in_time, december, second, verify_first }
import ./helpers {
  add_gateway, call, declare_fix, define, log_in, ranked, report, restart_with_clock_moved,
  shown_gateway, standing, summary, totals_at, totals_of,
}

fn set_clock(to: Moment) { move_clock(to - Clock.now()) }

test "correcting a fast clock blames nobody who still has time" with scenarios {
  with_server(() => {
    (eight, nine) = (december(1, "08:00:00"), december(1, "09:00:00"))
    set_clock(nine)
    admin = log_in("admin")
    (lagos, id) = (add_gateway(admin, "lagos"), define(admin, ack_in_time))
    wait(2s)
    _ = report(lagos, [], nine)
    restart_with_clock_moved(eight - Clock.now())
    _ = report(lagos, [call("p1", "webhook", december(1, "08:00:00"))])

    wait(eight + 30s - Clock.now())
    expect totals_of(admin, id) == (1, 0, 0, 1) and ranked(admin, id) == ""
    expect summary(admin).all_gateways_reported_to is some(reached)
      and reached.is_within_last(1s, Clock.now())
    expect shown_gateway(admin, "lagos", "reported_to") == json.encode(nine)

    wait(31s)
    expect totals_of(admin, id) == (1, 0, 1, 0)
  })
}

// The store's own time stands still through a step back of under a minute, so some steps are that
// short.
test "however the clock is set back, each reply blames just the deadlines that it has passed"
    with scenarios {
  set_time_limit(2m)
  with_server(() => {
    admin = log_in("admin")
    (lagos, id) = (add_gateway(admin, "lagos"), define(admin, ack_in_time))
    wait(5s)
    reported_to = Clock.now()
    began = reported_to - 200s
    webhooks = List.filled_by(20, n => call("p{n}", "webhook", began + 10s * n))
    _ = report(lagos, webhooks, reported_to)

    back = each(5s, 25s, 55s, 95s, 145s)
    if each(false, true) { restart_with_clock_moved(-back) } else { move_clock(-back) }
    for _ in 0..3 {
      reached = min(Clock.now(), reported_to)
      broken = webhooks.count(webhook => webhook.at + 60s < reached)
      own = "/merchants/buka/expectations/{id}"
      (shown, ranking) = (admin.get("/merchants/buka"), admin.get("/expectations/{id}/merchants"))
      days = admin.get("{own}/days?since=2027-03-01&until=2027-03-02")
      for (reply, path) in [
        (shown, "totals"),
        (ranking, "totals"),
        (days, "days.0.totals"),
        (admin.get("/merchants"), "merchants.0.totals"),
        (declare_fix(admin, id, began), "since"),
      ] {
        expect totals_at(reply, path) == (20, 0, broken, 20 - broken)
      }

      expect admin.get("{own}/violations").int_at("violations.size") == broken
      for reply in [shown, ranking, days] {
        expect json.decode<Moment>(reply.json_at("all_gateways_reported_to")) <= Clock.now()
      }

      wait(20s)
    }
  })
}

test "an expectation goes on catching up after the clock is set back" with scenarios {
  set_time_limit(2m)
  with_server(() => {
    admin = log_in("admin")
    lagos = add_gateway(admin, "lagos")
    for batch in 0..10 {
      _ = report(lagos, List.filled_by(500, n => call("p{batch}-{n}", "fulfill", second(10))))
    }

    id = define(admin, verify_first)
    restart_with_clock_moved(-each(1h, 24h * 365 * 50))
    again = log_in("admin")  // A step of years ends the session.
    expect becomes_true(1m, () => not standing(again, id).expectation.is_catching_up)
    expect summary(again).totals.triggered == 5_000
  })
}

type Work = catching_up | revising | removing

test "no kind of background work waits for a clock that has gone back" with scenarios {
  set_time_limit(5m)
  with_server(() => {
    admin = log_in("admin")
    lagos = add_gateway(admin, "lagos")
    for batch in 0..7 {
      _ = report(
        lagos,
        List.filled_by(500, n => call("p1", "fulfill", second(1 + batch * 500 + n))),
      )
    }

    (work, id) = (each(Work.all), define(admin, verify_first))
    if work is not :catching_up { wait(5s) }
    if work is :revising { _ = report(lagos, [call("p1", "verify", second(0))]) }
    if work is :removing { _ = admin.delete("/expectations/{id}") }

    (back, restarts) = each((5m, true), (1h, false), (30 * 24h, true))
    at_move = count_writes_containing(id)
    if restarts { restart_with_clock_moved(-back) } else { move_clock(-back) }
    wait(1m)
    settled = count_writes_containing(id)
    expect at_move < settled  // There was work left when the clock moved.

    if work is :removing {
      // No route shows its cases, but nothing is left to delete once the clock is where it was.
      move_clock(back)
      wait(1m)
      expect count_writes_containing(id) == settled
    } else {
      kept = if work is :revising { 3_500 } else { 0 }
      expect totals_of(admin, id) == (3_500, kept, 0, 3_500 - kept)
      expect not standing(admin, id).expectation.is_catching_up
    }
  })
}

test "pieces of background work take turns, though the clock goes back between them"
    with scenarios {
  set_time_limit(2m)
  with_server(() => {
    admin = log_in("admin")
    lagos = add_gateway(admin, "lagos")
    for batch in 0..20 {
      _ = report(lagos, List.filled_by(500, n => call("p{batch}-{n}", "fulfill", second(10))))
    }

    set_disk_fault(:slow(1s))
    older = define(admin, verify_first)
    expect becomes_true(1m, () => totals_of(admin, older).0 >= 5_000)
    move_clock(-each(0s, 1h))
    newer = define(admin, verify_first)
    lead = totals_of(admin, older).0
    expect becomes_true(2m, () => {
      counts = summary(admin).expectations.map(it => it.totals.triggered)
      expect (counts[0] - lead - counts[1]).abs() <= 2_000
      counts[0] == 10_000
    })

    expect becomes_true(2m, () => totals_of(admin, newer).0 == 10_000)
  })
}
