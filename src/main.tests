// These tests run the real server on a simulated network, disk and clock.
import json
import random
import tasks
import server/access_test { Customer }
import server/request_search
import server/scenarios {
  TestClient, anonymous, becomes_true, count_writes_containing, kill, main_host, move_clock,
  power_loss, run_command, served_routes, set_disk_fault, start, wait,
}
import server/two_worlds
import ./merchants { Summary, Violations }
import ./model { Model, PatternNumber, Step, Steps, Tick, all_patterns, some_periods }
import ./names { Name }
import ./periods { Period }
import ./ranking { Question, Ranking }
import ./reports { NewEvent, NewEvents, Report }
import ./samples { ack_in_time, december, never_after, no_retry, second, verify_first }
import ./scenes/helpers {
  add_engineer, add_gateway, call, column, days_of, declare_fix, define, fix_status, issue_key,
  log_in, new_years_day, pages_of, post_gateway, ranked, report, restart_with_clock_moved,
  shown_gateway, standing, summary, totals_at, totals_of,
}

pub fn with_server(scene: fn()) {
  scenarios.run(main, settings: ["ADMIN_NAME=admin", "ADMIN_PASSWORD=admin password"], scene)
}

// Stands for the builds that gave every admin the role 1.
fn earlier_build(_program: Str) -> u8 {
  with saved_state.Store = saved_state_disk.open(database, saved_state.Options {}) {
    members.add_admin_from_env("ADMIN_NAME", "ADMIN_PASSWORD", database, 1)
    database.close()
  } catch _ {
    return 1
  }

  0
}

// Starts the server on data in which such a build has stored these admins.
pub fn with_earlier_admins(names: [Str], scene: fn()) {
  scenarios.run(main, autostart: false, other_programs: earlier_build, scene: () => {
    for name in names {
      variables = "DATA=data ADMIN_NAME={name} ADMIN_PASSWORD='{name} password'"
      expect run_command(variables, program: "earlier").exit_code == 0
    }

    start([])
    scene()
  })
}

// ## Gateways

test "only an engineer adds a gateway, and it survives a crash" with scenarios {
  with_server(() => {
    admin = log_in("admin")
    expect post_gateway(anonymous(), "lagos").status() == 401
    expect post_gateway(admin, "a/b").status() == 400
    expect post_gateway(admin, "lagos").body
      == `{"name":"lagos","reported_to":null,"starts_at":null,"started_early_at":null}`

    kill()
    start([])
    expect post_gateway(admin, "lagos").status() == 409
  })
}

// ## A gateway's start

test "a start is shown in UTC, and outlasts reports and a power failure" with scenarios {
  with_server(() => {
    admin = log_in("admin")
    expect post_gateway(admin, "kano", "2026-12-01T13:00:00+01:00").body
      == `{"name":"kano","reported_to":null,"starts_at":"2026-12-01T12:00:00.000Z",`
        + `"started_early_at":null}`
    lagos = `{"name":"lagos","reported_to":null,"starts_at":null,"started_early_at":null}`
    expect admin.post("/gateways", `{"name":"lagos","starts_at":null}`).body == lagos

    kano = issue_key(admin, "/gateways/kano").client
    expect report(kano, []).json_at("reported_to") == "null"
    expect report(kano, [], second(60)).status() == 200
    power_loss()
    start([])
    expect admin.get("/gateways").json_at("gateways")
      == `[{"name":"kano","reported_to":"2027-01-01T00:01:00.000Z",`
        + `"starts_at":"2026-12-01T12:00:00.000Z","started_early_at":null},`
        + "{lagos}]"
  })
}

test "a start is after 1970 began and at most 366 days ahead, or nothing is added" with scenarios {
  with_server(() => {
    admin = log_in("admin")
    furthest = Clock.now() + 366 * 24h
    expect post_gateway(admin, "first", "{Moment.epoch() + 1us}").status() == 201
    expect post_gateway(admin, "last", "{furthest}").status() == 201

    bad: List<Text> = [
      "soon",
      "",
      "2026-12-01",
      "2026-12-01T12:00:00",
      "1969-12-31T23:59:59Z",
      "1970-01-01T00:00:00Z",
      "1970-01-01T01:00:00+01:00",
      "{furthest + 1m}",
      "{Clock.now() + 400 * 24h}",
      "9999-12-31T23:59:59Z",
    ]

    for starts_at in bad {
      for name in ["ibadan", "first"] {
        refused = post_gateway(admin, name, starts_at)
        expect refused.status() == 400 and refused.contains("starts_at")
      }
    }

    expect admin.post("/gateways", `{"name":"ibadan","starts_at":1800000000}`).status() == 400
    expect column(admin.get("/gateways"), "gateways", "name") == ["first", "last"]
  })
}

// Lagos has reported to 13:00 on the 1st, and Ada's fix has held. The scene is given the admin,
// that gateway, and the ids of an expectation of acks and of a ban.
fn with_lagos_ahead(scene: fn(TestClient, TestClient, Text, Text)) {
  with_server(() => {
    admin = log_in("admin")
    lagos = add_gateway(admin, "lagos")
    acks = define(admin, ack_in_time)
    ban = define(admin, never_after("charge", "webhook", 60))

    bukas = [
      call("p1", "webhook", december(1, "09:00:00")),
      call("p2", "webhook", december(1, "10:00:00")),
      call("p2", "ack", december(1, "10:00:05")),
      call("p3", "webhook", december(1, "11:58:59")),
      call("p4", "webhook", december(1, "11:59:00")),
    ]

    adas: NewEvents = [
      call("q1", "webhook", december(1, "09:00:00"), "ada"),
      call("q2", "webhook", december(1, "10:00:00"), "ada"),
      call("q2", "ack", december(1, "10:00:05"), "ada"),
    ]

    expect report(lagos, bukas + adas, december(1, "13:00:00")).status() == 200
    wait(5s)
    expect totals_of(admin, acks) == (4, 1, 3, 0) and totals_of(admin, ban) == (4, 4, 0, 0)
    ada = issue_key(admin, "/merchants/ada").client
    expect declare_fix(ada, acks, december(1, "09:30:00"), "ada").text_at("status") == "held"
    scene(admin, lagos, acks, ban)
  })
}

// P4's deadline is at the very instant that Kano starts.
fn expect_held_back_from_noon(admin: TestClient, acks: Str, ban: Str) {
  expect admin.get("/gateways").json_at("gateways.0")
    == `{"name":"kano","reported_to":null,"starts_at":"2026-12-01T12:00:00.000Z",`
      + `"started_early_at":null}`
  expect totals_of(admin, acks) == (4, 1, 2, 1) and totals_of(admin, ban) == (4, 3, 0, 1)
  expect standing(admin, acks).example?.payment == "p3"
  expect summary(admin).all_gateways_reported_to == december(1, "12:00:00")
  expect fix_status(admin, acks, "ada") == "held" and ranked(admin, acks) == "buka ada"
  expect totals_at(admin.get("/expectations/{acks}/merchants")) == (6, 2, 3, 1)
}

test "a new gateway holds back only the cases that are due from its start" with scenarios {
  with_lagos_ahead((admin, lagos, acks, ban) => {
    expect post_gateway(admin, "kano", "2026-12-01T13:00:00+01:00").status() == 201
    expect_held_back_from_noon(admin, acks, ban)
    kill()
    start([])
    expect_held_back_from_noon(admin, acks, ban)

    kano = issue_key(admin, "/gateways/kano").client
    _ = report(kano, [call("p4", "ack", december(1, "12:00:00"))], december(1, "12:30:00"))
    for adds_abuja in [false, true] {
      if adds_abuja { _ = add_gateway(admin, "abuja", Clock.now() + 7 * 24h) }
      expect totals_of(admin, acks) == (4, 2, 2, 0) and totals_of(admin, ban) == (4, 4, 0, 0)
      expect summary(admin).all_gateways_reported_to == december(1, "12:30:00")
    }

    // The others go on deciding cases, though Abuja has never reported.
    _ = report(lagos, [call("p5", "webhook", december(1, "14:00:00"))], december(1, "15:00:00"))
    expect totals_of(admin, acks) == (5, 2, 2, 1)
    _ = report(kano, [], december(1, "16:00:00"))
    expect totals_of(admin, acks) == (5, 2, 3, 0)
    expect days_of(admin, acks, "since=2026-12-01&until=2026-12-02") == ["2026-12-01 5 2 3 0"]
    expect summary(admin).all_gateways_reported_to == december(1, "15:00:00")
    expect admin.get("/gateways").text_at("gateways.0.name") == "abuja"
    expect admin.get("/gateways").json_at("gateways.0.reported_to") == "null"

    // One with no start holds back everything, until it's added again with one.
    _ = add_gateway(admin, "jos")
    expect totals_of(admin, acks) == (5, 2, 0, 3) and fix_status(admin, acks, "ada") == "unproven"
    expect summary(admin).all_gateways_reported_to is none
    expect admin.delete("/gateways/jos").status() == 204
    _ = add_gateway(admin, "jos", december(1, "14:00:30"))
    expect totals_of(admin, acks) == (5, 2, 2, 1) and fix_status(admin, acks, "ada") == "held"
    expect summary(admin).all_gateways_reported_to == december(1, "14:00:30")

    expect post_gateway(admin, "kano", "2026-12-01T15:00:00Z").status() == 409
    expect admin.get("/gateways").text_at("gateways.2.starts_at") == "2026-12-01T12:00:00.000Z"
  })
}

test "gateways that have yet to start blame nobody who still has time" with scenarios {
  with_server(() => {
    admin = log_in("admin")
    abuja = add_gateway(admin, "abuja", Clock.now() + 7 * 24h)
    _ = define(admin, ack_in_time)
    _ = report(abuja, [call("p1", "webhook", second(0)), call("p2", "webhook", Clock.now())])
    wait(5s)
    expect totals_of(admin) == (2, 0, 0, 2) and summary(admin).all_gateways_reported_to is none

    lately = Clock.now() - 1s
    _ = report(abuja, [], lately)
    expect totals_of(admin) == (2, 0, 1, 1) and summary(admin).all_gateways_reported_to == lately
  })
}

test "a call from before its gateway's start still clears the merchant" with scenarios {
  with_lagos_ahead((admin, _, acks, _) => {
    kano = add_gateway(admin, "kano", december(1, "12:00:00"))
    expect report(kano, [call("p1", "ack", december(1, "09:00:01"))], december(1, "09:30:00")).body
      == `{"added":1,"late":0,"duplicates":0,"reported_to":"2026-12-01T09:30:00.000Z"}`
    expect totals_of(admin, acks) == (4, 2, 0, 2)
    expect summary(admin).all_gateways_reported_to == december(1, "09:30:00")
  })
}

// ## A gateway that launches early

fn started_early_at(admin: TestClient, name: Str) -> Moment? {
  json.decode<Moment?>(shown_gateway(admin, name, "started_early_at"))
}

// Kano is due in a week, but sends a webhook of 09:00 and then its ack. The scene is given the
// admin, and the id of the expectation.
fn with_early_launch(scene: fn(TestClient, Text)) {
  with_server(() => {
    admin = log_in("admin")
    (lagos, id) = (add_gateway(admin, "lagos"), define(admin, ack_in_time))
    webhooks: NewEvents = [
      call("p0", "webhook", december(1, "08:00:00")),
      call("p2", "webhook", december(1, "11:00:00")),
    ]
    _ = report(lagos, webhooks, december(1, "13:00:00"))
    (launch, nine) = (Clock.now() + 7 * 24h, december(1, "09:00:00"))
    kano = add_gateway(admin, "kano", launch)
    wait(5s)
    expect totals_of(admin, id) == (2, 0, 2, 0)

    _ = report(kano, [call("p1", "webhook", december(1, "09:00:00"))])
    for restarts in [false, true] {
      if restarts {
        power_loss()
        start([])
      }

      expect totals_of(admin, id) == (3, 0, 1, 2)
      expect standing(admin, id).example?.payment == "p0"
      expect summary(admin).all_gateways_reported_to == nine
      expect started_early_at(admin, "kano") == nine and started_early_at(admin, "lagos") is none
      expect shown_gateway(admin, "kano", "starts_at") == json.encode(launch)
    }

    _ = report(kano, [call("p1", "ack", december(1, "09:00:05"))], december(1, "12:00:00"))
    expect totals_of(admin, id) == (3, 1, 2, 0) and started_early_at(admin, "kano") == nine
    scene(admin, id)
  })
}

test "a gateway that launches early is waited for from its earliest new event" with scenarios {
  with_early_launch((admin, id) => {
    launch = Clock.now() + 7 * 24h
    jos = add_gateway(admin, "jos", launch)
    _ = report(jos, [], december(1, "07:00:00"))
    refused = call("p0", "verify", december(1, "07:30:00"))
    expect report(jos, [refused, NewEvent { ..refused, payment: "p2" }]).status() == 409
    expect report(jos, [refused], Clock.now() + 1h).status() == 400
    expect totals_of(admin, id) == (3, 1, 2, 0) and started_early_at(admin, "jos") is none

    (later, at_deadline) =
      (call("p0", "verify", december(1, "10:00:00")), call("p0", "verify", december(1, "08:01:00")))
    _ = report(jos, [later])
    expect totals_of(admin, id) == (3, 1, 1, 1)
    _ = report(jos, [at_deadline])
    expect totals_of(admin, id) == (3, 1, 0, 2)
    expect started_early_at(admin, "jos") == at_deadline.at

    expect admin.delete("/gateways/jos").status() == 204
    again = add_gateway(admin, "jos", launch)
    expect report(again, [later, at_deadline]).int_at("duplicates") == 2
    expect totals_of(admin, id) == (3, 1, 2, 0) and started_early_at(admin, "jos") is none
  })
}

test "of early events that are sent at once, the earliest is the start" with scenarios {
  with_server(() => {
    admin = log_in("admin")
    kano = add_gateway(admin, "kano", second(9))
    _ = report(kano, [call("p1", "webhook", second(9))])
    expect started_early_at(admin, "kano") is none

    simulate(only: [], () => _ = tasks.map_index(3, n => {
      expect report(kano, [call("p1", "ack", second(4 + n)), call("p1", "ack", second(1 + n))])
          .status()
        == 200
    }))

    expect started_early_at(admin, "kano") == second(1)
  })
}

test "a fix hasn't held while a gateway that launched early is behind" with scenarios {
  with_server(() => {
    admin = log_in("admin")
    id = define(admin, never_after("charge", "success", 60))

    _ = report(add_gateway(admin, "lagos"), [], december(1, "13:00:00"))
    kano = add_gateway(admin, "kano", Clock.now() + 7 * 24h)
    _ = report(kano, [call("p1", "success", december(1, "09:00:00"))], december(1, "09:00:01"))
    wait(5s)
    expect totals_of(admin, id) == (1, 0, 0, 1)
    expect declare_fix(admin, id, december(1, "08:00:00")).text_at("status") == "unproven"

    _ = report(kano, [], december(1, "09:01:01"))
    expect totals_of(admin, id) == (1, 1, 0, 0) and fix_status(admin, id) == "held"
  })
}

// ## A clock that's set back

fn set_clock(to: Moment) { move_clock(to - Clock.now()) }

test "correcting a fast clock blames nobody who still has time" with scenarios {
  with_server(() => {
    (eight, nine) = (december(1, "08:00:00"), december(1, "09:00:00"))
    set_clock(nine)
    admin = log_in("admin")
    (lagos, id) = (add_gateway(admin, "lagos"), define(admin, ack_in_time))
    wait(2s)
    _ = report(lagos, [], nine)
    restart_with_clock_moved(eight - Clock.now())
    _ = report(lagos, [call("p1", "webhook", december(1, "08:00:00"))])

    wait(eight + 30s - Clock.now())
    expect totals_of(admin, id) == (1, 0, 0, 1) and ranked(admin, id) == ""
    expect summary(admin).all_gateways_reported_to is some(reached)
      and reached.is_within_last(1s, Clock.now())
    expect shown_gateway(admin, "lagos", "reported_to") == json.encode(nine)

    wait(31s)
    expect totals_of(admin, id) == (1, 0, 1, 0)
  })
}

// The store's own time stands still through a step back of under a minute, so some steps are that
// short.
test "however the clock is set back, each reply blames just the deadlines that it has passed"
    with scenarios {
  set_time_limit(2m)
  with_server(() => {
    admin = log_in("admin")
    (lagos, id) = (add_gateway(admin, "lagos"), define(admin, ack_in_time))
    wait(5s)
    reported_to = Clock.now()
    began = reported_to - 200s
    webhooks = List.filled_by(20, n => call("p{n}", "webhook", began + 10s * n))
    _ = report(lagos, webhooks, reported_to)

    back = each(5s, 25s, 55s, 95s, 145s)
    if each(false, true) { restart_with_clock_moved(-back) } else { move_clock(-back) }
    for _ in 0..3 {
      reached = min(Clock.now(), reported_to)
      broken = webhooks.count(webhook => webhook.at + 60s < reached)
      own = "/merchants/buka/expectations/{id}"
      (shown, ranking) = (admin.get("/merchants/buka"), admin.get("/expectations/{id}/merchants"))
      days = admin.get("{own}/days?since=2027-03-01&until=2027-03-02")
      for (reply, path) in [
        (shown, "totals"),
        (ranking, "totals"),
        (days, "days.0.totals"),
        (admin.get("/merchants"), "merchants.0.totals"),
        (declare_fix(admin, id, began), "since"),
      ] {
        expect totals_at(reply, path) == (20, 0, broken, 20 - broken)
      }

      expect admin.get("{own}/violations").int_at("violations.size") == broken
      for reply in [shown, ranking, days] {
        expect json.decode<Moment>(reply.json_at("all_gateways_reported_to")) <= Clock.now()
      }

      wait(20s)
    }
  })
}

test "an expectation goes on catching up after the clock is set back" with scenarios {
  set_time_limit(2m)
  with_server(() => {
    admin = log_in("admin")
    lagos = add_gateway(admin, "lagos")
    for batch in 0..10 {
      _ = report(lagos, List.filled_by(500, n => call("p{batch}-{n}", "fulfill", second(10))))
    }

    id = define(admin, verify_first)
    restart_with_clock_moved(-each(1h, 24h * 365 * 50))
    again = log_in("admin")  // A step of years ends the session.
    expect becomes_true(1m, () => not standing(again, id).expectation.is_catching_up)
    expect summary(again).totals.triggered == 5_000
  })
}

type Work = catching_up | revising | removing

test "no kind of background work waits for a clock that has gone back" with scenarios {
  set_time_limit(5m)
  with_server(() => {
    admin = log_in("admin")
    lagos = add_gateway(admin, "lagos")
    for batch in 0..7 {
      _ = report(
        lagos,
        List.filled_by(500, n => call("p1", "fulfill", second(1 + batch * 500 + n))),
      )
    }

    (work, id) = (each(Work.all), define(admin, verify_first))
    if work is not :catching_up { wait(5s) }
    if work is :revising { _ = report(lagos, [call("p1", "verify", second(0))]) }
    if work is :removing { _ = admin.delete("/expectations/{id}") }

    (back, restarts) = each((5m, true), (1h, false), (30 * 24h, true))
    at_move = count_writes_containing(id)
    if restarts { restart_with_clock_moved(-back) } else { move_clock(-back) }
    wait(1m)
    settled = count_writes_containing(id)
    expect at_move < settled  // There was work left when the clock moved.

    if work is :removing {
      // No route shows its cases, but nothing is left to delete once the clock is where it was.
      move_clock(back)
      wait(1m)
      expect count_writes_containing(id) == settled
    } else {
      kept = if work is :revising { 3_500 } else { 0 }
      expect totals_of(admin, id) == (3_500, kept, 0, 3_500 - kept)
      expect not standing(admin, id).expectation.is_catching_up
    }
  })
}

test "pieces of background work take turns, though the clock goes back between them"
    with scenarios {
  set_time_limit(2m)
  with_server(() => {
    admin = log_in("admin")
    lagos = add_gateway(admin, "lagos")
    for batch in 0..20 {
      _ = report(lagos, List.filled_by(500, n => call("p{batch}-{n}", "fulfill", second(10))))
    }

    set_disk_fault(:slow(1s))
    older = define(admin, verify_first)
    expect becomes_true(1m, () => totals_of(admin, older).0 >= 5_000)
    move_clock(-each(0s, 1h))
    newer = define(admin, verify_first)
    lead = totals_of(admin, older).0
    expect becomes_true(2m, () => {
      counts = summary(admin).expectations.map(it => it.totals.triggered)
      expect (counts[0] - lead - counts[1]).abs() <= 2_000
      counts[0] == 10_000
    })

    expect becomes_true(2m, () => totals_of(admin, newer).0 == 10_000)
  })
}

// ## The plain model
// The proofs about indexes, and src/model.tests, have their tables in memory. This test has them in
// the disk store, behind the real routes.

fn query_for(period: Period) -> Text {
  (period.since.map(it => "since={it}&") else "") + (period.until.map(it => "until={it}&") else "")
}

// `number` picks the expectation whose ranking is compared.
fn expect_server_agrees(admin: TestClient, plain: Model, period: Period, number: PatternNumber) {
  query = query_for(period)
  var summaries = List<Summary>()
  for merchant in ["one", "two"] {
    reply = admin.get("/merchants/{merchant}?{query}")
    if not plain.has_merchant(merchant) {
      expect reply.status() == 404
      continue
    }

    shown = json.decode<Summary>(reply.body)
    expect not shown.expectations.any(standing => standing.expectation.is_catching_up)
    plain.expect_summary(period, shown, id => {
      list = "/merchants/{merchant}/expectations/{id}/violations?{query}limit=2"
      pages_of<Violations>(admin, list).flat_map(page => page.violations)
    })

    summaries.push(shown)
  }

  everyone = admin.get("/merchants?{query}")
  expect everyone.int_at("merchants.size") == summaries.size
  for n, Summary { merchant, totals, .. } in summaries {
    expect everyone.text_at("merchants.{n}.merchant") == merchant
    expect everyone.json_at("merchants.{n}.totals") == json.encode(totals)
  }

  id = plain.expectation(number) else return
  pages = pages_of<Ranking>(admin, "/expectations/{id}/merchants?{query}by=share&limit=1")
  plain.expect_ranking(Question { id, period, by: :share }, 1, summaries, pages)
}

// The expectations are defined at `first_step`. The server catches up by itself, so that step cuts
// the power instead.
test "the server agrees with the plain model" (steps: Steps, first_step: Tick, seed: u64)
    with scenarios {
  set_time_limit(5m)
  with_server(() => {
    admin = log_in("admin")
    var plain = Model {}, gateways = Map<Text, TestClient>(), rng = random.new(seed)
    var last: (Text, Report)? = none
    setup: List<Step> = [:add_or_retire(:one), :add_or_retire(:two)]
    settling: List<Step> = [:report(:one, [], 6), :report(:two, [], 6)]
    for n, step in setup + steps + settling {
      if n == 2 + first_step % (steps.size + 1) {
        for pattern in all_patterns { plain.expectations[define(admin, pattern)] = pattern }
      }

      match step {
        :report(side, batch, tick) => if gateways.get(side.name) is some(gateway) {
          (sent, receipt) = plain.report(side.as_name(), batch, tick)
          expect report(gateway, sent.events, sent.reported_to).body == json.encode(receipt)
          last = (side.name, sent)
        }
        :repeat_last_report => if last is some((name, sent))
            and gateways.get(name) is some(gateway) {
          expect report(gateway, sent.events).int_at("duplicates") == sent.events.size

          // A report that's refused at its last event leaves no trace of the others.
          if sent.events.first() is some(known) {
            events: NewEvents = [
              NewEvent { ..known, id: "new" },
              NewEvent { ..known, payment: "new" },
            ]
            expect report(gateway, events, second(99)).status() == 409
          }
        }
        :add_or_retire(side) => if gateways.swap_remove(side.name) is none {
          gateways[side.name] = add_gateway(admin, side.name)
          plain.marks[side.name] = none
        } else {
          expect admin.delete("/gateways/{side.name}").status() == 204
          _ = plain.marks.swap_remove(side.name)
          _ = plain.starts.swap_remove(side.name)
        }
        :add_with_start(side, tick) => {
          if gateways.has(side.name) {
            expect admin.delete("/gateways/{side.name}").status() == 204
          }

          gateways[side.name] = add_gateway(admin, side.name, plain.add_with_start(side.name, tick))
        }
        :catch_up => {
          power_loss()
          start([])
        }
        :declare_fix(side, tick) => for id in plain.expectations.keys() {
          status = declare_fix(admin, id, second(tick), side.name).status()
          expect status == if plain.has_merchant(side.name) { 200 } else { 404 }
          if status == 200 { plain.fixes[(id, side.name)] = second(tick) }
        }
        :remove_expectation(number) => if plain.expectation(number) is some(id) {
          expect admin.delete("/expectations/{id}").status() == 204
          _ = plain.expectations.swap_remove(id)
        }
      }

      wait(2s)
      for period in some_periods(edit rng) {
        expect_server_agrees(admin, plain, period, rng.below(5))
      }
    }
  })
}

// ## Races and failures

test "of two starts that are sent at once for one name, the one that's accepted stays"
    with scenarios {
  with_server(() => {
    admin = log_in("admin")
    replies =
      simulate(only: [], () => tasks.map_index(2, n => post_gateway(admin, "kano", "{second(n)}")))
    expect replies.map(reply => reply.status()).sorted() == [201, 409]

    power_loss()
    start([])
    accepted = replies.first_where(reply => reply.status() == 201) else panic("one was accepted")
    expect admin.get("/gateways").json_at("gateways") == "[{accepted.body}]"
  })
}

// Uses up the disk's free space, which leaves only the store's reserve.
fn fill_disk(gateway: TestClient) {
  main_host().edit_disk(disk => { disk.free_bytes = 0 })
  expect report(gateway, List.filled_by(400, n => call("filler-{n}", "other", second(0)))).status()
    == 507
  wait(5s)
}

test "on a full disk, an expectation can be removed, and its cases are deleted" with scenarios {
  set_time_limit(2m)
  with_server(() => {
    admin = log_in("admin")
    _ = add_engineer(admin, "ada")
    (ada, lagos) = (log_in("ada"), add_gateway(admin, "lagos"))
    id = define(admin, verify_first)
    for batch in 0..3 {
      _ = report(lagos, List.filled_by(400, n => call("p{batch}-{n}", "fulfill", second(10))))
    }

    wait(5s)
    expect summary(admin).totals.triggered == 1_200
    fill_disk(lagos)
    expect ada.delete("/expectations/{id}").status() == 204

    // No route shows those cases now. But the steps that delete them are saved while the disk is
    // still full, and leave nothing to do once there's room.
    at_removal = count_writes_containing(id)
    wait(1m)
    while_full = count_writes_containing(id)
    main_host().edit_disk(disk => { disk.free_bytes = 1 << 30 })
    wait(2m)
    expect at_removal < while_full and count_writes_containing(id) == while_full
  })
}

test "every route that removes something works on a full disk" with scenarios {
  set_time_limit(2m)
  with_server(() => {
    admin = log_in("admin")
    bo = add_engineer(admin, "bo")
    _ = add_engineer(admin, "ada")
    (ada, lagos) = (log_in("ada"), add_gateway(admin, "lagos"))
    gateway_key = admin.get("/gateways/lagos/keys").text_at("keys.0.id")
    merchant_key = issue_key(admin, "/merchants/buka").id
    paths = Map.of_pairs([
      ("/engineers/:id", "/engineers/{bo}"),
      ("/expectations/:id", "/expectations/{define(admin, verify_first)}"),
      ("/gateways/:name", "/gateways/lagos"),
      ("/gateways/:name/keys/:id", "/gateways/lagos/keys/{gateway_key}"),
      ("/merchants/:name/keys/:id", "/merchants/buka/keys/{merchant_key}"),
    ])

    removals = served_routes().filter(((method, _)) => method == "DELETE")
    route = removals[each(0..removals.size)].1
    path = paths.get(route) else panic("give the new route something to remove")
    wait(5s)
    fill_disk(lagos)

    // The store lets more of an admin's changes through, so the admin does only what others can't.
    caller = if route == "/engineers/:id" { admin } else { ada }
    expect caller.delete(path).status() == 204
  })
}

// ## Who may see what
// These tests find each route by themselves, including any that's added later.

fn with_expectation(scene: fn()) {
  with_server(() => {
    admin = log_in("admin")
    _ = add_engineer(admin, "ada")
    _ = define(admin, no_retry)
    scene()
  })
}

// A merchant with a violation, a fix, and a spare key that can be revoked.
fn set_up_merchant(name: Str) -> Customer {
  admin = log_in("admin")
  merchant = Name.of(name) else panic("the test's names are plain")
  gateway = add_gateway(admin, "{name}-gateway")
  expectation = admin.get("/expectations").text_at("expectations.0.id")
  events: NewEvents = [
    call("{name}-payment", "success", second(0), merchant),
    call("{name}-payment", "retry", second(5), merchant),
  ]

  _ = report(gateway, events, second(60))

  owner = issue_key(admin, "/merchants/{name}").client
  spare = issue_key(admin, "/merchants/{name}")
  _ = owner.get("/merchants/{name}")
  _ = owner.put("/merchants/{name}/expectations/{expectation}/fix", "\{}")
  _ = owner.get("/merchants/{name}/expectations/{expectation}/violations")
  _ = owner.get("/merchants/{name}/expectations/{expectation}/days?{new_years_day}")
  _ = add_engineer(admin, "{name}-engineer")
  password = "{name}-engineer password"
  change = json.object().put("old_password", password).put("password", password).finish()
  expect log_in("{name}-engineer").put("/password", change).status() == 200

  Customer {
    people: [owner],
    staff: [admin, gateway],
    staff_only: [
      "/* except /merchants/:merchant /merchants/:merchant/expectations/* /login /healthz",
    ],
    leavers: [(spare.client, admin.new_request("DELETE", "/merchants/{name}/keys/{spare.id}", ""))],
  }
}

test "each route keeps merchants apart" with scenarios {
  set_time_limit(5m)
  access_test.run(with_expectation, set_up_merchant)
}

test "no sequence of requests breaks a rule" (seed: request_search.Seed) with scenarios {
  set_time_limit(5m)
  request_search.run(with_expectation, seed, set_up_merchant)
}

// The neighbor uses Buka's references, and has no events at all in the other world. So a refusal
// mustn't even say whether it's known.
//
// Each word of this scene is tried in every input of every route at once, so its time grows with
// the cube of their number. src/model.tests tries larger histories.
test "no reply to a merchant depends on another's events" with scenarios {
  set_time_limit(5m)
  two_worlds.run(with_server, worlds => {
    admin = log_in("admin")
    lagos = add_gateway(admin, "lagos")
    (buka, neighbor) =
      (issue_key(admin, "/merchants/buka").client, issue_key(admin, "/merchants/buka2").client)
    fulfill = NewEvent { id: "1", merchant: "buka", payment: "1", call: "fulfill", at: second(9) }
    _ = report(lagos, [fulfill, NewEvent { ..fulfill, id: "2" }], second(10))
    _ = worlds.secretly(owner: neighbor, outsiders: [buka], () => report(lagos, [
      NewEvent { ..fulfill, id: "0", merchant: "buka2" },
      NewEvent { ..fulfill, id: "3", merchant: "buka2", call: "verify" },
    ]))

    // Its id is made after the secret, so it could give away a count of changes.
    id = define(admin, verify_first)
    wait(5s)
    expect declare_fix(buka, id, second(9)).text_at("status") == "relapsed"
    expect totals_of(buka) == (2, 0, 2, 0)
    own = "/merchants/buka/expectations/{id}/violations"
    expect buka.get(own).int_at("violations.size") == 2
    next = buka.get("{own}?limit=1").text_at("next")
    expect buka.get("{own}?from={next}").int_at("violations.size") == 1
    days = buka.get("/merchants/buka/expectations/{id}/days?{new_years_day}")
    expect days.int_at("days.0.totals.broken") == 2

    expect buka.get("/expectations/{id}/merchants").status() == 401
    expect buka.put("/merchants/buka2/expectations/{id}/fix", "\{}").status() == 403
    for path in [
      "/engineers/1",
      "/expectations/{id}",
      "/gateways/lagos",
      "/gateways/lagos/keys/1",
      "/merchants/buka2/keys/1",
    ] {
      expect buka.delete(path).status() == 401
    }
  })
}

test "another merchant's cursor finds none of its violations" with scenarios {
  with_server(() => {
    admin = log_in("admin")
    (lagos, buka) = (add_gateway(admin, "lagos"), issue_key(admin, "/merchants/buka").client)
    list = "expectations/{define(admin, verify_first)}/violations"
    neighbor: Name = each("buk", "buka2")
    theirs = List.filled_by(3, n => call("q{n}", "fulfill", second(n), neighbor))
    _ = report(lagos, theirs + [call("p1", "fulfill", second(5))], second(60))

    cursor = admin.get("/merchants/{neighbor}/{list}?limit=1").text_at("next")
    expect buka.get("/merchants/{neighbor}/{list}?from={cursor}").status() == 403
    expect buka.get("/merchants/buka/{list}?from={cursor}").body
      == buka.get("/merchants/buka/{list}").body
  })
}

test "nor does its cursor for a ban's violations in a period" with scenarios {
  with_server(() => {
    admin = log_in("admin")
    (lagos, buka) = (add_gateway(admin, "lagos"), issue_key(admin, "/merchants/buka").client)
    list = "expectations/{define(admin, no_retry)}/violations?since=2027-01-01"
    for n in 0..3 {
      merchant: Name = if n == 2 { "buka" } else { "buka2" }
      _ = report(lagos, [
        call("p{n}", "success", second(0), merchant),
        call("p{n}", "retry", second(1 + n), merchant),
      ])
    }

    for cursor in [admin.get("/merchants/buka2/{list}&limit=1").text_at("next"), "nonsense"] {
      expect column(buka.get("/merchants/buka/{list}&from={cursor}"), "violations", "payment")
        == ["p2"]
    }
  })
}
