// What a gateway's report saves, and what's refused.
import json
import tasks
import server/scenarios { Reply, TestClient, anonymous, wait }
import ../main { with_server }
import ../reports { NewEvent, NewEvents, Receipt }
import ../samples { ack_in_time, december, second }
import ./helpers {
  add_gateway, call, define, is_refused_for, log_in, post_gateway, report, shown_gateway, totals_of,
}

test "only a gateway in service reports, and its key does nothing else" with scenarios {
  with_server(() => {
    admin = log_in("admin")
    lagos = add_gateway(admin, "lagos")
    expect report(lagos, []).status() == 200
    expect report(admin, []).status() == 401 and report(anonymous(), []).status() == 401
    expect post_gateway(lagos, "abuja").status() == 401

    _ = admin.delete("/gateways/lagos")
    expect report(lagos, []).status() == 401
  })
}

test "a receipt counts repeated and late events, and progress never goes back" with scenarios {
  with_server(() => {
    lagos = add_gateway(log_in("admin"), "lagos")
    _ = report(lagos, [call("p1", "verify", second(0))], second(60))
    events: NewEvents = [
      call("p1", "verify", second(0)),
      call("p2", "verify", second(59)),
      call("p3", "verify", second(60)),
    ]
    expect report(lagos, events, second(30)).body
      == `{"added":2,"late":1,"duplicates":1,"reported_to":"2027-01-01T00:01:00.000Z"}`
  })
}

test "a report speaks only for the gateway that sent it" with scenarios {
  with_server(() => {
    admin = log_in("admin")
    (lagos, abuja) = (add_gateway(admin, "lagos"), add_gateway(admin, "abuja"))
    verify = call("p1", "verify", second(0))
    _ = report(lagos, [verify], second(60))
    expect report(abuja, [NewEvent { ..verify, call: "fulfill" }]).int_at("added") == 1
    expect admin.get("/gateways").json_at("gateways")
      == `[{"name":"abuja","reported_to":null,"starts_at":null,"started_early_at":null},`
        + `{"name":"lagos","reported_to":"2027-01-01T00:01:00.000Z","starts_at":null,`
        + `"started_early_at":null}]`
  })
}

test "an id that comes twice in one report is a repeat, or else refused" with scenarios {
  with_server(() => {
    lagos = add_gateway(log_in("admin"), "lagos")
    verify = call("p1", "verify", second(0))
    expect report(lagos, [verify, NewEvent { ..verify, at: verify.at + 1us }]).status() == 409
    expect report(lagos, [verify, verify]).body
      == `{"added":1,"late":0,"duplicates":1,"reported_to":null}`
  })
}

test "a report with one bad event saves nothing" with scenarios {
  with_server(() => {
    lagos = add_gateway(log_in("admin"), "lagos")
    (first, good) = (call("p1", "verify", second(0)), call("p2", "verify", second(0)))
    _ = report(lagos, [first])

    reused = report(lagos, [good, NewEvent { ..first, call: "fulfill" }], second(60))
    expect reused.status() == 409 and reused.text_at("field") == "events[1].id"
    for at in [Moment.epoch(), Clock.now() + 1h] {
      mistimed = report(lagos, [good, call("p3", "verify", at)], second(60))
      expect mistimed.status() == 400 and mistimed.text_at("field") == "events[1].at"
    }

    expect report(lagos, [good]).body == `{"added":1,"late":0,"duplicates":0,"reported_to":null}`
  })
}

test "a bad event is refused ahead of a bad `reported_to`, and neither saves anything"
    with scenarios {
  with_server(() => {
    admin = log_in("admin")
    lagos = add_gateway(admin, "lagos")
    stored = call("p1", "webhook", december(1, "09:00:00"))
    expect report(lagos, [stored]).status() == 200

    (good, ahead) = (call("q1", "webhook", december(1, "09:00:00"), "suya"), Clock.now() + 1h)
    reused = report(lagos, [good, NewEvent { ..stored, call: "ack" }], ahead)
    expect reused.status() == 409 and reused.text_at("field") == "events[1].id"
    expect is_refused_for(report(lagos, [NewEvent { ..good, at: ahead }], ahead), "events[0].at")
    expect is_refused_for(report(lagos, [good], ahead), "reported_to")

    suya = admin.get("/merchants/suya")
    expect suya.status() == 404 and suya.text_at("error") == "no_events"
    expect shown_gateway(admin, "lagos", "reported_to") == "null"
  })
}

// `Report` can't hold what's over the limits, so this writes the JSON itself.
fn report_payments(gateway: TestClient, references: [Text]) -> Reply {
  events = List.filled_by(references.size, n => {
    json.object()
      .put("id", "{n}")
      .put("merchant", "buka")
      .put("payment", references[n])
      .put("call", "webhook")
      .put("at", december(1, "09:00:00"))
      .finish()
  })

  gateway.post("/reports", `{"events":[` + events.join(",") + "]}")
}

test "a report has 500 events at most" with scenarios {
  with_server(() => {
    lagos = add_gateway(log_in("admin"), "lagos")
    references = List.filled_by(501, n => "p{n}")
    expect report_payments(lagos, references).status() == 400
    expect report_payments(lagos, references[..500]).int_at("added") == 500
  })
}

test "a payment's reference has 200 bytes at most" with scenarios {
  with_server(() => {
    lagos = add_gateway(log_in("admin"), "lagos")
    longest = "é".repeat(100)
    expect report_payments(lagos, [longest + "x"]).status() == 400
    expect report_payments(lagos, [longest]).int_at("added") == 1
  })
}

test "a gateway with a fast clock can't vouch for the future" with scenarios {
  with_server(() => {
    lagos = add_gateway(log_in("admin"), "lagos")
    expect report(lagos, [], Clock.now() + 1h).status() == 400
    receipt = json.decode<Receipt>(report(lagos, [], Clock.now() + 4m).body)
    expect receipt.reported_to is some(reached) and reached.is_within_last(1s, Clock.now())
  })
}

// ## Races and failures

test "gateways that report at once, as an expectation is defined, lose no case" with scenarios {
  with_server(() => {
    admin = log_in("admin")
    (lagos, abuja) = (add_gateway(admin, "lagos"), add_gateway(admin, "abuja"))
    webhooks = List.filled_by(3, n => call("p{n}", "webhook", second(0)))
    simulate(only: [], () => _ = tasks.map_index(4, n => match n {
      0 => expect report(
        abuja,
        [call("p0", "ack", second(1)), call("p1", "ack", second(61))],
        second(99),
      ).status() == 200
      1 => _ = define(admin, ack_in_time)
      else => expect report(lagos, webhooks, second(99)).status() == 200
    }))

    wait(5s)
    expect totals_of(admin) == (3, 1, 2, 0)
  })
}

// Each report has one kept case, whose webhook and acknowledgement stand or fall together.
fn report_payment(gateway: TestClient, n: Int) -> Reply {
  report(gateway, [call("p{n}", "webhook", second(0)), call("p{n}", "ack", second(1))], second(99))
}

test "whatever fails, an acknowledged report is kept, and a retry counts once" with scenarios {
  set_time_limit(5m)
  with_server(() => {
    admin = log_in("admin")
    lagos = add_gateway(admin, "lagos")
    _ = define(admin, ack_in_time)
    replies = simulate(() => tasks.map_index(2, n => report_payment(lagos, n)))

    for n, reply in replies {
      duplicates = report_payment(lagos, n).int_at("duplicates")
      expect duplicates == 2 or (duplicates == 0 and reply.end is not :status(200))
    }

    expect totals_of(admin) == (2, 2, 0, 0)
  })
}
