// Totals and violations for a period, and totals by day. src/periods.tests reads the bounds.
// These scenes are in December 2026, and in UTC a Lagos day begins at 23:00:00 the day before.
import server/scenarios { anonymous }
import ../main { with_server }
import ../names { Name }
import ../patterns { Pattern }
import ../samples { ack_in_time, december, never_after, no_retry, second }
import ./helpers {
  add_gateway, call, column, days_of, declare_fix, define, issue_key, log_in, new_years_day, report,
  totals_at, with_three_days,
}

// ## Periods

test "a period has the cases that were triggered in it" with scenarios {
  with_three_days((admin, _, id) => {
    first = admin.get("/merchants/buka?since=2026-12-01&until=2026-12-02")
    expect totals_at(first) == (2, 1, 1, 0)
    expect first.text_at("expectations.0.example.payment") == "p1"

    violations = "/merchants/buka/expectations/{id}/violations"
    for since in ["since=2026-12-02", "since=2026-12-02T00:00:00%2B01:00"] {
      expect totals_at(admin.get("/merchants/buka?{since}")) == (2, 0, 1, 1)
      expect column(admin.get("{violations}?{since}"), "violations", "payment") == ["p3"]
    }

    for empty in ["until=2026-12-01", "until=0000-01-01", "since=9999-12-31T23:59:59Z"] {
      reply = admin.get("/merchants/buka?{empty}")
      expect totals_at(reply) == (0, 0, 0, 0) and reply.json_at("expectations.0.example") == "null"
    }

    expect totals_at(admin.get("/merchants/buka")) == (4, 1, 2, 1)
  })
}

test "a reply repeats just the bounds that it was given, and refuses bad ones" with scenarios {
  with_three_days((admin, _, id) => {
    for path in ["/merchants", "/merchants/buka", "/merchants/buka/expectations/{id}/violations"] {
      both = admin.get("{path}?since=2026-12-01&until=2026-12-02")
      expect both.text_at("since") == "2026-11-30T23:00:00.000Z"
      expect both.text_at("until") == "2026-12-01T23:00:00.000Z"
      expect not admin.get("{path}?since=2026-12-01").body.contains("until")
      expect not admin.get(path).body.contains("since")
      expect not admin.get(path).body.contains("until")

      for query in [
        "since=yesterday",
        "since=",
        "until=",
        "since=2026-02-30",
        "since=2026-12-02&until=2026-12-02",
      ] {
        expect admin.get("{path}?{query}").status() == 400
      }
    }
  })
}

test "a fix ignores the period" with scenarios {
  with_three_days((admin, _, id) => {
    _ = declare_fix(issue_key(admin, "/merchants/buka").client, id, december(1, "12:00:00"))
    (earlier, fix) = (admin.get("/merchants/buka?until=2026-12-02"), "expectations.0.fix")
    expect totals_at(earlier, "expectations.0.totals") == (2, 1, 1, 0)
    expect earlier.text_at("{fix}.status") == "relapsed"
    expect totals_at(earlier, "{fix}.since") == (3, 1, 1, 1)
    expect earlier.json_at(fix) == admin.get("/merchants/buka").json_at(fix)
  })
}

test "a cursor from another period finds no violation outside this one" with scenarios {
  with_server(() => {
    admin = log_in("admin")
    lagos = add_gateway(admin, "lagos")
    (pattern, trigger): (Pattern, Name) = each((ack_in_time, "webhook"), (no_retry, "success"))
    path = "/merchants/buka/expectations/{define(admin, pattern)}/violations"
    for n in 0..6 {
      _ = report(
        lagos,
        [call("p{n}", trigger, second(10 * n)), call("p{n}", "retry", second(10 * n + 1))],
        second(999),
      )
    }

    whole = "{path}?since={second(0)}"
    middle = "{path}?since={second(20)}&until={second(30)}"
    (later, earlier) = (admin.get("{whole}&limit=1"), admin.get("{whole}&limit=5"))
    expect column(admin.get("{middle}&from={later.text_at("next")}"), "violations", "payment")
      == ["p2"]
    expect admin.get("{middle}&from={earlier.text_at("next")}").int_at("violations.size") == 0
  })
}

// ## Days

test "each Lagos day is listed, even an empty one" with scenarios {
  with_three_days((admin, _, id) => {
    expect days_of(admin, id, "since=2026-11-30&until=2026-12-04")
      == ["2026-11-30 0 0 0 0", "2026-12-01 2 1 1 0", "2026-12-02 1 0 1 0", "2026-12-03 1 0 0 1"]
    expect admin.get(
      "/merchants/buka/expectations/{id}/days?since=2026-12-02&until=2026-12-03"
    ).body
      == `{"since":"2026-12-01T23:00:00.000Z","until":"2026-12-02T23:00:00.000Z",`
        + `"all_gateways_reported_to":"2026-12-03T12:00:00.000Z","is_catching_up":false,"days":[`
        + `{"date":"2026-12-02","totals":{"triggered":1,"kept":0,"broken":1,"pending":0}}]}`
  })
}

const no_charge: Pattern = never_after("charge", "success", 3_600)

test "a ban's case is in the day of its first trigger, even one that's reported late"
    with scenarios {
  with_three_days((admin, lagos, _) => {
    id = define(admin, no_charge)
    (violations, dates) =
      ("/merchants/buka/expectations/{id}/violations", "since=2026-12-01&until=2026-12-04")
    _ = report(lagos, [
      call("p5", "success", december(2, "09:00:00")),
      call("p5", "charge", december(3, "09:00:00")),
    ])
    expect days_of(admin, id, dates)
      == ["2026-12-01 0 0 0 0", "2026-12-02 1 0 1 0", "2026-12-03 0 0 0 0"]
    expect admin.get("{violations}?since=2026-12-03").int_at("violations.size") == 0

    _ = report(lagos, [call("p5", "success", december(1, "09:00:00"))])
    expect days_of(admin, id, dates)
      == ["2026-12-01 1 0 1 0", "2026-12-02 0 0 0 0", "2026-12-03 0 0 0 0"]
    listed = admin.get("{violations}?until=2026-12-02")
    expect column(listed, "violations", "payment") == ["p5"]
    expect listed.text_at("violations.0.evidence.offense.at") == "2026-12-03T09:00:00.000Z"
  })
}

test "the days need two dates that are at most 366 days apart" with scenarios {
  with_three_days((admin, _, id) => {
    for query in [
      "",
      "since=2026-12-01",
      "until=2026-12-04",
      "since=&until=2026-12-04",
      "since=2026-12-01T00:00:00Z&until=2026-12-04",
      "since=2026-12-04&until=2026-12-04",
      "since=2026-12-05&until=2026-12-04",
      "since=2026-01-01&until=2027-01-03",
    ] {
      expect admin.get("/merchants/buka/expectations/{id}/days?{query}").status() == 400
    }

    expect days_of(admin, id, "since=2026-01-01&until=2027-01-02").size == 366
    expect days_of(admin, id, "since=9999-12-30&until=9999-12-31") == ["9999-12-30 0 0 0 0"]
  })
}

test "the days are refused just as the violations are" with scenarios {
  with_three_days((admin, lagos, id) => {
    (buka, removed) = (issue_key(admin, "/merchants/buka").client, define(admin, no_charge))
    _ = report(lagos, [call("q1", "webhook", second(0), "ada")])
    expect admin.delete("/expectations/{removed}").status() == 204
    expect days_of(buka, id, "since=2026-12-01&until=2026-12-02") == ["2026-12-01 2 1 1 0"]

    for (viewer, path, status) in [
      (buka, "/merchants/ada/expectations/{id}", 403),
      (lagos, "/merchants/buka/expectations/{id}", 403),
      (anonymous(), "/merchants/buka/expectations/{id}", 401),
      (admin, "/merchants/nobody/expectations/{id}", 404),
      (buka, "/merchants/buka/expectations/{removed}", 404),
    ] {
      refusal = viewer.get("{path}/days?{new_years_day}")
      expect refusal.status() == status and refusal.body == viewer.get("{path}/violations").body
    }
  })
}
