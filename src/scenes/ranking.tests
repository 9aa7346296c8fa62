// The ranking of the merchants who break an expectation. src/ranking.tests compares scores.
import server/scenarios { TestClient, anonymous, power_loss, start, wait }
import ../names { Name }
import ../periods { Period }
import ../ranking { Ranking }
import ../samples { ack_in_time, december }
import ../totals { Totals }
import ./helpers {
  add_engineer, add_gateway, call, column, declare_fix, define, issue_key, log_in, pages_of, ranked,
  report, totals_at, with_three_days,
}

// Buka has also relapsed, and three more merchants have webhooks on the 2nd.
fn with_four_merchants(scene: fn(TestClient, TestClient, Text)) {
  with_three_days((admin, lagos, id) => {
    _ = declare_fix(admin, id, december(1, "12:00:00"))
    merchants: List<Name> = ["ada", "chi", "chi", "chi", "chi", "chi", "dayo"]
    for n, merchant in merchants {
      _ = report(lagos, [call("q{n}", "webhook", december(2, "10:00:00"), merchant)])
      if n < 3 { continue }
      _ = report(lagos, [call("q{n}", "ack", december(2, "10:00:01"), merchant)])
    }

    scene(admin, lagos, id)
  })
}

fn expect_four_merchants_ranked(admin: TestClient, id: Str) {
  whole = admin.get("/expectations/{id}/merchants")
  expect ranked(admin, id) == "buka chi ada" and totals_at(whole) == (11, 5, 5, 1)
  expect whole.text_at("merchants.0.example.payment") == "p3"
  expect whole.text_at("merchants.0.fix.status") == "relapsed"
  expect whole.json_at("merchants.1.fix") == "null"
  expect ranked(admin, id, "by=broken") == "buka chi ada"
  expect ranked(admin, id, "by=share") == "ada buka chi"

  recent = "since=2026-12-02&limit=2"
  expect ranked(admin, id, recent) == "chi ada | buka"
  for page in pages_of<Ranking>(admin, "/expectations/{id}/merchants?{recent}") {
    expect page.totals == Totals { triggered: 9, kept: 4, broken: 4, pending: 1 }
    expect page.period.value == Period { since: december(1, "23:00:00") }
  }

  everyone = admin.get("/merchants?since=2026-12-03")
  expect column(everyone, "merchants", "merchant") == ["ada", "buka", "chi", "dayo"]
  expect List.filled_by(4, n => totals_at(everyone, "merchants.{n}.totals"))
    == [(0, 0, 0, 0), (1, 0, 0, 1), (0, 0, 0, 0), (0, 0, 0, 0)]
}

test "the worst merchants come first, and an empty ranking shows why" with scenarios {
  with_four_merchants((admin, _, id) => {
    expect_four_merchants_ranked(admin, id)

    _ = add_gateway(admin, "kano")
    expect admin.get("/expectations/{id}/merchants").body
      == `{"all_gateways_reported_to":null,`
        + `"totals":{"triggered":11,"kept":5,"broken":0,"pending":6},`
        + `"is_catching_up":false,"merchants":[],"next":null}`

    _ = admin.delete("/gateways/kano")
    expect_four_merchants_ranked(admin, id)
    power_loss()
    start([])
    expect_four_merchants_ranked(admin, id)
  })
}

test "only an engineer sees the ranking, and only of an expectation in force" with scenarios {
  with_four_merchants((admin, lagos, id) => {
    path = "/expectations/{id}/merchants"
    _ = add_engineer(admin, "bo")
    expect log_in("bo").get(path).status() == 200
    for outsider in [issue_key(admin, "/merchants/buka").client, lagos, anonymous()] {
      expect outsider.get(path).status() == 401
    }

    for query in ["by=name", "by=", "by=Share", "since=", "limit=0", "limit=101"] {
      expect admin.get("{path}?{query}").status() == 400
    }

    expect admin.delete("/expectations/{id}").status() == 204
    expect admin.get(path).status() == 404
    expect admin.get("/expectations/nothing/merchants").status() == 404
  })
}

test "a ranking's cursor is for its own question, and outlasts its merchant's place"
    with scenarios {
  with_four_merchants((admin, lagos, id) => {
    (path, twin) = ("/expectations/{id}/merchants?", define(admin, ack_in_time))
    wait(5s)
    after_buka = admin.get("{path}limit=1").text_at("next")
    for other in ["{path}by=share", "{path}since=2026-12-02", "/expectations/{twin}/merchants?"] {
      expect admin.get("{other}&from={after_buka}").body == admin.get(other).body
    }

    _ = report(lagos, [
      call("p1", "ack", december(1, "10:00:00")),
      call("p3", "ack", december(1, "23:00:00")),
    ])
    expect column(admin.get("{path}from={after_buka}"), "merchants", "merchant") == ["chi", "ada"]
  })
}
