// A merchant's examples, and the list of its violations.
import server/scenarios
import ../main { with_server }
import ../reports { NewEvent, NewEvents }
import ../samples { ack_in_time, december, no_retry, second }
import ./helpers { add_gateway, call, define, log_in, report, totals_of }

test "a missing call's example has the deadline, and how far gateways have got" with scenarios {
  with_server(() => {
    admin = log_in("admin")
    lagos = add_gateway(admin, "lagos")
    _ = define(admin, ack_in_time)
    _ = report(lagos, [call("p1", "webhook", second(0)), call("p1", "ack", second(75))])
    expect admin.get("/merchants/buka").json_at("expectations.0.example") == "null"

    _ = report(lagos, [], second(120))
    expect admin.get("/merchants/buka").json_at("expectations.0.example")
      == `{"payment":"p1","summary":"There was no ack in the 60s after webhook. One came 15s too late.",`
        + `"evidence":{"type":"missing_call","trigger":{"gateway":"lagos",`
        + `"id":"p1-webhook-2027-01-01T00:00:00.000Z",`
        + `"merchant":"buka","payment":"p1","call":"webhook","at":"2027-01-01T00:00:00.000Z"},`
        + `"call":"ack","deadline":"2027-01-01T00:01:00.000Z",`
        + `"all_gateways_reported_to":"2027-01-01T00:02:00.000Z",`
        + `"too_late":{"gateway":"lagos","id":"p1-ack-2027-01-01T00:01:15.000Z",`
        + `"merchant":"buka","payment":"p1","call":"ack","at":"2027-01-01T00:01:15.000Z"}}}`
  })
}

test "an example shows that payment's latest call that came early" with scenarios {
  with_server(() => {
    admin = log_in("admin")
    lagos = add_gateway(admin, "lagos")
    list = "/merchants/buka/expectations/{define(admin, ack_in_time)}/violations"
    example = "expectations.0.example"
    events: NewEvents = [
      call("p1", "ack", december(1, "08:59:50")),
      call("p1", "ack", december(1, "08:59:58")),
      call("p1", "webhook", december(1, "09:00:00")),
      call("p2", "ack", december(1, "08:59:59")),
      call("p1", "ack", december(1, "08:59:59"), "other"),
    ]

    expect report(lagos, events, december(1, "10:00:00")).status() == 200
    early = `{"gateway":"lagos","id":"p1-ack-2026-12-01T08:59:58.000Z","merchant":"buka",`
      + `"payment":"p1","call":"ack","at":"2026-12-01T08:59:58.000Z"}`
    missing = "There was no ack in the 60s after webhook."
    var shown = admin.get("/merchants/buka")
    expect totals_of(admin) == (1, 0, 1, 0) and not shown.contains("too_late")
    expect shown.json_at("{example}.evidence.too_early") == early
    expect shown.text_at("{example}.summary") == "{missing} One came 2s before it."

    _ = report(lagos, [call("p1", "ack", december(1, "09:01:15"))])
    shown = admin.get("/merchants/buka")
    expect totals_of(admin) == (1, 0, 1, 0)
    expect shown.json_at("{example}.evidence.too_early") == early
    expect shown.text_at("{example}.evidence.too_late.id") == "p1-ack-2026-12-01T09:01:15.000Z"
    expect shown.text_at("{example}.summary")
      == "{missing} One came 2s before it. One came 15s too late."
    expect admin.get(list).json_at("violations.0") == shown.json_at(example)

    _ = report(lagos, [
      call("p3", "webhook", december(1, "09:10:00")),
      call("p3", "ack", december(1, "09:10:00")),
      call("p4", "webhook", december(1, "09:20:00")),
    ])
    shown = admin.get("/merchants/buka")
    expect totals_of(admin) == (3, 1, 2, 0) and not shown.contains("too_early")
    expect shown.text_at("{example}.payment") == "p4"
    expect shown.text_at("{example}.summary") == missing
  })
}

test "of early calls at one instant, the same one is shown in any order of reports" with scenarios {
  with_server(() => {
    admin = log_in("admin")
    gateways = [add_gateway(admin, "lagos"), add_gateway(admin, "abuja")]
    _ = define(admin, ack_in_time)
    _ = report(gateways[1], [call("p1", "webhook", second(0))], second(99))
    var acks: List<(Int, Text)> = [(0, "a"), (0, "b"), (1, "c")]
    while not acks.is_empty() {
      (gateway, id) = acks.remove(each(0..acks.size))
      _ = report(
        gateways[gateway],
        [NewEvent { ..call("p1", "ack", second(0) - 1us), id }],
        second(99),
      )
    }

    shown = admin.get("/merchants/buka")
    expect shown.text_at("expectations.0.example.evidence.too_early.id") == "b"
    expect shown.text_at("expectations.0.example.summary").ends_with(" One came 0.001ms before it.")
  })
}

test "violations are listed in pages, newest first" with scenarios {
  with_server(() => {
    admin = log_in("admin")
    (lagos, abuja) = (add_gateway(admin, "lagos"), add_gateway(admin, "abuja"))
    path = "/merchants/buka/expectations/{define(admin, no_retry)}/violations"
    _ = report(lagos, List.filled_by(3, n => call("p{n}", "retry", second(10 + n))))
    _ = report(abuja, List.filled_by(4, n => call("p{n}", "success", second(0))))

    first = admin.get("{path}?limit=2")
    expect first.text_at("violations.0.evidence.offense.id") == "p2-retry-{second(12)}"
    expect first.text_at("violations.1.evidence.trigger.id") == "p1-success-{second(0)}"
    last = admin.get("{path}?limit=2&from={first.text_at("next")}")
    expect last.int_at("violations.size") == 1 and last.json_at("next") == "null"
    expect admin.get("/merchants/buka/expectations/nothing/violations").status() == 404
  })
}
