// Adding gateways, and how a gateway's start decides which cases wait for it.
import json
import tasks
import server/scenarios { TestClient, anonymous, kill, power_loss, start, wait }
import ../main { with_server }
import ../reports { NewEvent, NewEvents }
import ../samples { ack_in_time, december, never_after, second }
import ./helpers {
  add_gateway, call, column, days_of, declare_fix, define, fix_status, issue_key, log_in,
  post_gateway, ranked, report, shown_gateway, standing, summary, totals_at, totals_of,
}

test "only an engineer adds a gateway, and it survives a crash" with scenarios {
  with_server(() => {
    admin = log_in("admin")
    expect post_gateway(anonymous(), "lagos").status() == 401
    expect post_gateway(admin, "a/b").status() == 400
    expect post_gateway(admin, "lagos").body
      == `{"name":"lagos","reported_to":null,"starts_at":null,"started_early_at":null}`

    kill()
    start([])
    expect post_gateway(admin, "lagos").status() == 409
  })
}

// ## A gateway's start

test "a start is shown in UTC, and outlasts reports and a power failure" with scenarios {
  with_server(() => {
    admin = log_in("admin")
    expect post_gateway(admin, "kano", "2026-12-01T13:00:00+01:00").body
      == `{"name":"kano","reported_to":null,"starts_at":"2026-12-01T12:00:00.000Z",`
        + `"started_early_at":null}`
    lagos = `{"name":"lagos","reported_to":null,"starts_at":null,"started_early_at":null}`
    expect admin.post("/gateways", `{"name":"lagos","starts_at":null}`).body == lagos

    kano = issue_key(admin, "/gateways/kano").client
    expect report(kano, []).json_at("reported_to") == "null"
    expect report(kano, [], second(60)).status() == 200
    power_loss()
    start([])
    expect admin.get("/gateways").json_at("gateways")
      == `[{"name":"kano","reported_to":"2027-01-01T00:01:00.000Z",`
        + `"starts_at":"2026-12-01T12:00:00.000Z","started_early_at":null},`
        + "{lagos}]"
  })
}

test "a start is after 1970 began and at most 366 days ahead, or nothing is added" with scenarios {
  with_server(() => {
    admin = log_in("admin")
    furthest = Clock.now() + 366 * 24h
    expect post_gateway(admin, "first", "{Moment.epoch() + 1us}").status() == 201
    expect post_gateway(admin, "last", "{furthest}").status() == 201

    bad: List<Text> = [
      "soon",
      "",
      "2026-12-01",
      "2026-12-01T12:00:00",
      "1969-12-31T23:59:59Z",
      "1970-01-01T00:00:00Z",
      "1970-01-01T01:00:00+01:00",
      "{furthest + 1m}",
      "{Clock.now() + 400 * 24h}",
      "9999-12-31T23:59:59Z",
    ]

    for starts_at in bad {
      for name in ["ibadan", "first"] {
        refused = post_gateway(admin, name, starts_at)
        expect refused.status() == 400 and refused.contains("starts_at")
      }
    }

    expect admin.post("/gateways", `{"name":"ibadan","starts_at":1800000000}`).status() == 400
    expect column(admin.get("/gateways"), "gateways", "name") == ["first", "last"]
  })
}

// Lagos has reported to 13:00 on the 1st, and Ada's fix has held. The scene is given the admin,
// that gateway, and the ids of an expectation of acks and of a ban.
fn with_lagos_ahead(scene: fn(TestClient, TestClient, Text, Text)) {
  with_server(() => {
    admin = log_in("admin")
    lagos = add_gateway(admin, "lagos")
    acks = define(admin, ack_in_time)
    ban = define(admin, never_after("charge", "webhook", 60))

    bukas = [
      call("p1", "webhook", december(1, "09:00:00")),
      call("p2", "webhook", december(1, "10:00:00")),
      call("p2", "ack", december(1, "10:00:05")),
      call("p3", "webhook", december(1, "11:58:59")),
      call("p4", "webhook", december(1, "11:59:00")),
    ]

    adas: NewEvents = [
      call("q1", "webhook", december(1, "09:00:00"), "ada"),
      call("q2", "webhook", december(1, "10:00:00"), "ada"),
      call("q2", "ack", december(1, "10:00:05"), "ada"),
    ]

    expect report(lagos, bukas + adas, december(1, "13:00:00")).status() == 200
    wait(5s)
    expect totals_of(admin, acks) == (4, 1, 3, 0) and totals_of(admin, ban) == (4, 4, 0, 0)
    ada = issue_key(admin, "/merchants/ada").client
    expect declare_fix(ada, acks, december(1, "09:30:00"), "ada").text_at("status") == "held"
    scene(admin, lagos, acks, ban)
  })
}

// P4's deadline is at the very instant that Kano starts.
fn expect_held_back_from_noon(admin: TestClient, acks: Str, ban: Str) {
  expect admin.get("/gateways").json_at("gateways.0")
    == `{"name":"kano","reported_to":null,"starts_at":"2026-12-01T12:00:00.000Z",`
      + `"started_early_at":null}`
  expect totals_of(admin, acks) == (4, 1, 2, 1) and totals_of(admin, ban) == (4, 3, 0, 1)
  expect standing(admin, acks).example?.payment == "p3"
  expect summary(admin).all_gateways_reported_to == december(1, "12:00:00")
  expect fix_status(admin, acks, "ada") == "held" and ranked(admin, acks) == "buka ada"
  expect totals_at(admin.get("/expectations/{acks}/merchants")) == (6, 2, 3, 1)
}

test "a new gateway holds back only the cases that are due from its start" with scenarios {
  with_lagos_ahead((admin, lagos, acks, ban) => {
    expect post_gateway(admin, "kano", "2026-12-01T13:00:00+01:00").status() == 201
    expect_held_back_from_noon(admin, acks, ban)
    kill()
    start([])
    expect_held_back_from_noon(admin, acks, ban)

    kano = issue_key(admin, "/gateways/kano").client
    _ = report(kano, [call("p4", "ack", december(1, "12:00:00"))], december(1, "12:30:00"))
    for adds_abuja in [false, true] {
      if adds_abuja { _ = add_gateway(admin, "abuja", Clock.now() + 7 * 24h) }
      expect totals_of(admin, acks) == (4, 2, 2, 0) and totals_of(admin, ban) == (4, 4, 0, 0)
      expect summary(admin).all_gateways_reported_to == december(1, "12:30:00")
    }

    // The others go on deciding cases, though Abuja has never reported.
    _ = report(lagos, [call("p5", "webhook", december(1, "14:00:00"))], december(1, "15:00:00"))
    expect totals_of(admin, acks) == (5, 2, 2, 1)
    _ = report(kano, [], december(1, "16:00:00"))
    expect totals_of(admin, acks) == (5, 2, 3, 0)
    expect days_of(admin, acks, "since=2026-12-01&until=2026-12-02") == ["2026-12-01 5 2 3 0"]
    expect summary(admin).all_gateways_reported_to == december(1, "15:00:00")
    expect admin.get("/gateways").text_at("gateways.0.name") == "abuja"
    expect admin.get("/gateways").json_at("gateways.0.reported_to") == "null"

    // One with no start holds back everything, until it's added again with one.
    _ = add_gateway(admin, "jos")
    expect totals_of(admin, acks) == (5, 2, 0, 3) and fix_status(admin, acks, "ada") == "unproven"
    expect summary(admin).all_gateways_reported_to is none
    expect admin.delete("/gateways/jos").status() == 204
    _ = add_gateway(admin, "jos", december(1, "14:00:30"))
    expect totals_of(admin, acks) == (5, 2, 2, 1) and fix_status(admin, acks, "ada") == "held"
    expect summary(admin).all_gateways_reported_to == december(1, "14:00:30")

    expect post_gateway(admin, "kano", "2026-12-01T15:00:00Z").status() == 409
    expect admin.get("/gateways").text_at("gateways.2.starts_at") == "2026-12-01T12:00:00.000Z"
  })
}

test "gateways that have yet to start blame nobody who still has time" with scenarios {
  with_server(() => {
    admin = log_in("admin")
    abuja = add_gateway(admin, "abuja", Clock.now() + 7 * 24h)
    _ = define(admin, ack_in_time)
    _ = report(abuja, [call("p1", "webhook", second(0)), call("p2", "webhook", Clock.now())])
    wait(5s)
    expect totals_of(admin) == (2, 0, 0, 2) and summary(admin).all_gateways_reported_to is none

    lately = Clock.now() - 1s
    _ = report(abuja, [], lately)
    expect totals_of(admin) == (2, 0, 1, 1) and summary(admin).all_gateways_reported_to == lately
  })
}

test "a call from before its gateway's start still clears the merchant" with scenarios {
  with_lagos_ahead((admin, _, acks, _) => {
    kano = add_gateway(admin, "kano", december(1, "12:00:00"))
    expect report(kano, [call("p1", "ack", december(1, "09:00:01"))], december(1, "09:30:00")).body
      == `{"added":1,"late":0,"duplicates":0,"reported_to":"2026-12-01T09:30:00.000Z"}`
    expect totals_of(admin, acks) == (4, 2, 0, 2)
    expect summary(admin).all_gateways_reported_to == december(1, "09:30:00")
  })
}

test "of two starts that are sent at once for one name, the one that's accepted stays"
    with scenarios {
  with_server(() => {
    admin = log_in("admin")
    replies =
      simulate(only: [], () => tasks.map_index(2, n => post_gateway(admin, "kano", "{second(n)}")))
    expect replies.map(reply => reply.status()).sorted() == [201, 409]

    power_loss()
    start([])
    accepted = replies.first_where(reply => reply.status() == 201) else panic("one was accepted")
    expect admin.get("/gateways").json_at("gateways") == "[{accepted.body}]"
  })
}

// ## A gateway that launches early

fn started_early_at(admin: TestClient, name: Str) -> Moment? {
  json.decode<Moment?>(shown_gateway(admin, name, "started_early_at"))
}

// Kano is due in a week, but sends a webhook of 09:00 and then its ack. The scene is given the
// admin, and the id of the expectation.
fn with_early_launch(scene: fn(TestClient, Text)) {
  with_server(() => {
    admin = log_in("admin")
    (lagos, id) = (add_gateway(admin, "lagos"), define(admin, ack_in_time))
    webhooks: NewEvents = [
      call("p0", "webhook", december(1, "08:00:00")),
      call("p2", "webhook", december(1, "11:00:00")),
    ]
    _ = report(lagos, webhooks, december(1, "13:00:00"))
    (launch, nine) = (Clock.now() + 7 * 24h, december(1, "09:00:00"))
    kano = add_gateway(admin, "kano", launch)
    wait(5s)
    expect totals_of(admin, id) == (2, 0, 2, 0)

    _ = report(kano, [call("p1", "webhook", december(1, "09:00:00"))])
    for restarts in [false, true] {
      if restarts {
        power_loss()
        start([])
      }

      expect totals_of(admin, id) == (3, 0, 1, 2)
      expect standing(admin, id).example?.payment == "p0"
      expect summary(admin).all_gateways_reported_to == nine
      expect started_early_at(admin, "kano") == nine and started_early_at(admin, "lagos") is none
      expect shown_gateway(admin, "kano", "starts_at") == json.encode(launch)
    }

    _ = report(kano, [call("p1", "ack", december(1, "09:00:05"))], december(1, "12:00:00"))
    expect totals_of(admin, id) == (3, 1, 2, 0) and started_early_at(admin, "kano") == nine
    scene(admin, id)
  })
}

test "a gateway that launches early is waited for from its earliest new event" with scenarios {
  with_early_launch((admin, id) => {
    launch = Clock.now() + 7 * 24h
    jos = add_gateway(admin, "jos", launch)
    _ = report(jos, [], december(1, "07:00:00"))
    refused = call("p0", "verify", december(1, "07:30:00"))
    expect report(jos, [refused, NewEvent { ..refused, payment: "p2" }]).status() == 409
    expect report(jos, [refused], Clock.now() + 1h).status() == 400
    expect totals_of(admin, id) == (3, 1, 2, 0) and started_early_at(admin, "jos") is none

    (later, at_deadline) =
      (call("p0", "verify", december(1, "10:00:00")), call("p0", "verify", december(1, "08:01:00")))
    _ = report(jos, [later])
    expect totals_of(admin, id) == (3, 1, 1, 1)
    _ = report(jos, [at_deadline])
    expect totals_of(admin, id) == (3, 1, 0, 2)
    expect started_early_at(admin, "jos") == at_deadline.at

    expect admin.delete("/gateways/jos").status() == 204
    again = add_gateway(admin, "jos", launch)
    expect report(again, [later, at_deadline]).int_at("duplicates") == 2
    expect totals_of(admin, id) == (3, 1, 2, 0) and started_early_at(admin, "jos") is none
  })
}

test "of early events that are sent at once, the earliest is the start" with scenarios {
  with_server(() => {
    admin = log_in("admin")
    kano = add_gateway(admin, "kano", second(9))
    _ = report(kano, [call("p1", "webhook", second(9))])
    expect started_early_at(admin, "kano") is none

    simulate(only: [], () => _ = tasks.map_index(3, n => {
      expect report(kano, [call("p1", "ack", second(4 + n)), call("p1", "ack", second(1 + n))])
          .status()
        == 200
    }))

    expect started_early_at(admin, "kano") == second(1)
  })
}

test "a fix hasn't held while a gateway that launched early is behind" with scenarios {
  with_server(() => {
    admin = log_in("admin")
    id = define(admin, never_after("charge", "success", 60))

    _ = report(add_gateway(admin, "lagos"), [], december(1, "13:00:00"))
    kano = add_gateway(admin, "kano", Clock.now() + 7 * 24h)
    _ = report(kano, [call("p1", "success", december(1, "09:00:00"))], december(1, "09:00:01"))
    wait(5s)
    expect totals_of(admin, id) == (1, 0, 0, 1)
    expect declare_fix(admin, id, december(1, "08:00:00")).text_at("status") == "unproven"

    _ = report(kano, [], december(1, "09:01:01"))
    expect totals_of(admin, id) == (1, 1, 0, 0) and fix_status(admin, id) == "held"
  })
}
