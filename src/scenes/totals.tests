// A merchant's totals, and what they say while they're catching up.
import server/scenarios { becomes_true, kill, power_loss, set_disk_fault, start, wait }
import ../main { with_server }
import ../reports { NewEvent }
import ../samples { ack_in_time, second, verify_first }
import ./helpers {
  add_gateway, call, define, issue_key, log_in, new_years_day, report, summary, totals_of,
}

test "a missing call is a violation only once every gateway has reported past it" with scenarios {
  with_server(() => {
    admin = log_in("admin")
    (lagos, abuja) = (add_gateway(admin, "lagos"), add_gateway(admin, "abuja"))
    _ = define(admin, ack_in_time)
    _ = report(
      lagos,
      [call("p1", "webhook", second(0)), call("p2", "webhook", second(0))],
      second(500),
    )
    expect totals_of(admin) == (2, 0, 0, 2)

    _ = report(abuja, [call("p1", "ack", second(60))], second(60))
    expect totals_of(admin) == (2, 1, 0, 1)

    _ = report(abuja, [], second(61))
    expect totals_of(admin) == (2, 1, 1, 0)

    // A new gateway might have the call, until it says otherwise or is retired.
    _ = add_gateway(admin, "kano")
    expect totals_of(admin) == (2, 1, 0, 1)
    _ = admin.delete("/gateways/kano")
    expect totals_of(admin) == (2, 1, 1, 0)

    // Even a call that's reported too late clears the merchant.
    expect report(abuja, [call("p2", "ack", second(5))]).int_at("late") == 1
    expect totals_of(admin) == (2, 2, 0, 0)
  })
}

test "a merchant sees its own totals, and an engineer sees everyone's" with scenarios {
  with_server(() => {
    admin = log_in("admin")
    (lagos, buka) = (add_gateway(admin, "lagos"), issue_key(admin, "/merchants/buka").client)
    expect buka.get("/merchants/buka").text_at("error") == "no_events"

    _ = define(admin, ack_in_time)
    webhook = call("p1", "webhook", second(0))
    _ = report(lagos, [webhook, NewEvent { ..webhook, id: "other", merchant: "buka2" }])
    expect totals_of(buka) == (1, 0, 0, 1)
    expect buka.get("/merchants/buka2").status() == 403 and buka.get("/merchants").status() == 401
    expect report(buka, []).status() == 403
    expect add_gateway(admin, "buka").get("/merchants/buka").status() == 403

    next = admin.get("/merchants?limit=1").text_at("next")
    expect admin.get("/merchants?from={next}").json_at("merchants")
      == `[{"merchant":"buka2","totals":{"triggered":1,"kept":0,"broken":0,"pending":1},`
        + `"is_catching_up":false}]`
  })
}

// ## Catching up

test "a new expectation covers earlier payments, though the power fails" with scenarios {
  set_time_limit(2m)
  with_server(() => {
    admin = log_in("admin")
    lagos = add_gateway(admin, "lagos")
    for batch in 0..3 {
      _ = report(
        lagos,
        List.filled_by(400, n => call("p{batch}-{n}", "fulfill", second(10))),
        second(60),
      )
    }

    _ = report(lagos, [call("p0-0", "verify", second(0))])
    id = define(admin, verify_first)
    power_loss()
    start([])
    expect becomes_true(10s, () => not summary(admin).expectations[0].expectation.is_catching_up)
    expect totals_of(admin) == (1_200, 1, 1_199, 0)

    expect admin.delete("/expectations/{id}").status() == 204
    expect summary(admin).expectations == [] and admin.delete("/expectations/{id}").status() == 404
  })
}

test "a call that answers thousands of cases gets nobody blamed meanwhile" with scenarios {
  set_time_limit(2m)
  with_server(() => {
    admin = log_in("admin")
    lagos = add_gateway(admin, "lagos")
    _ = define(admin, verify_first)
    for batch in 0..5 {
      _ = report(
        lagos,
        List.filled_by(500, n => call("p1", "fulfill", second(1 + batch * 500 + n))),
      )
    }

    expect report(lagos, [call("p1", "verify", second(0))], second(9_000)).status() == 200
    kill()
    start([])
    expect becomes_true(10s, () => {
      totals = summary(admin).totals
      expect totals.triggered == 2_500 and totals.broken == 0
      totals.kept == 2_500
    })
  })
}

test "while a late call hides a merchant's violations, each reply says so" with scenarios {
  set_time_limit(2m)
  with_server(() => {
    admin = log_in("admin")
    lagos = add_gateway(admin, "lagos")
    id = define(admin, verify_first)
    for batch in 0..5 {
      _ = report(
        lagos,
        List.filled_by(500, n => call("p1", "fulfill", second(1 + batch * 500 + n))),
      )
    }

    _ = report(lagos, [call("p2", "fulfill", second(1))], second(9_000))
    wait(5s)

    // The full disk keeps the revision from finishing.
    _ = report(lagos, [call("p1", "verify", second(0))])
    set_disk_fault(:full)
    wait(1s)
    violations = "/merchants/buka/expectations/{id}/violations"
    expect totals_of(admin).2 == 0 and admin.get(violations).int_at("violations.size") == 0
    expect admin.get("/merchants").json_at("merchants.0.is_catching_up") == "true"
    expect admin.get(violations).json_at("is_catching_up") == "true"
    days = admin.get("/merchants/buka/expectations/{id}/days?{new_years_day}")
    expect days.json_at("is_catching_up") == "true"
    expect days.text_at("all_gateways_reported_to") == "{second(9_000)}"
    ranked = admin.get("/expectations/{id}/merchants")
    expect ranked.json_at("merchants") == "[]" and ranked.json_at("is_catching_up") == "true"

    set_disk_fault(:ok)
    expect becomes_true(2m, () => totals_of(admin) == (2_501, 2_500, 1, 0))
    expect admin.get("/merchants").json_at("merchants.0.is_catching_up") == "false"
    expect admin.get(violations).json_at("is_catching_up") == "false"
    expect admin.get("/expectations/{id}/merchants").json_at("is_catching_up") == "false"
  })
}
