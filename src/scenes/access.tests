// Who may see what. The tests that are given a set-up find each route by themselves, including any
// that's added later.
import json
import server/access_test { Customer }
import server/request_search
import server/scenarios { wait }
import server/two_worlds
import ../main { with_server }
import ../names { Name }
import ../reports { NewEvent, NewEvents }
import ../samples { no_retry, second, verify_first }
import ./helpers {
  add_engineer, add_gateway, call, column, declare_fix, define, issue_key, log_in, new_years_day,
  report, totals_of,
}

fn with_expectation(scene: fn()) {
  with_server(() => {
    admin = log_in("admin")
    _ = add_engineer(admin, "ada")
    _ = define(admin, no_retry)
    scene()
  })
}

// A merchant with a violation, a fix, and a spare key that can be revoked.
fn set_up_merchant(name: Str) -> Customer {
  admin = log_in("admin")
  merchant = Name.of(name) else panic("the test's names are plain")
  gateway = add_gateway(admin, "{name}-gateway")
  expectation = admin.get("/expectations").text_at("expectations.0.id")
  events: NewEvents = [
    call("{name}-payment", "success", second(0), merchant),
    call("{name}-payment", "retry", second(5), merchant),
  ]

  _ = report(gateway, events, second(60))

  owner = issue_key(admin, "/merchants/{name}").client
  spare = issue_key(admin, "/merchants/{name}")
  _ = owner.get("/merchants/{name}")
  _ = owner.put("/merchants/{name}/expectations/{expectation}/fix", "\{}")
  _ = owner.get("/merchants/{name}/expectations/{expectation}/violations")
  _ = owner.get("/merchants/{name}/expectations/{expectation}/days?{new_years_day}")
  _ = add_engineer(admin, "{name}-engineer")
  password = "{name}-engineer password"
  change = json.object().put("old_password", password).put("password", password).finish()
  expect log_in("{name}-engineer").put("/password", change).status() == 200

  Customer {
    people: [owner],
    staff: [admin, gateway],
    staff_only: [
      "/* except /merchants/:merchant /merchants/:merchant/expectations/* /login /healthz",
    ],
    leavers: [(spare.client, admin.new_request("DELETE", "/merchants/{name}/keys/{spare.id}", ""))],
  }
}

test "each route keeps merchants apart" with scenarios {
  set_time_limit(5m)
  access_test.run(with_expectation, set_up_merchant)
}

test "no sequence of requests breaks a rule" (seed: request_search.Seed) with scenarios {
  set_time_limit(5m)
  request_search.run(with_expectation, seed, set_up_merchant)
}

// The neighbor uses Buka's references, and has no events at all in the other world. So a refusal
// mustn't even say whether it's known.
//
// Each word of this scene is tried in every input of every route at once, so its time grows with
// the cube of their number. src/model/in_memory.tests tries larger histories.
test "no reply to a merchant depends on another's events" with scenarios {
  set_time_limit(5m)
  two_worlds.run(with_server, worlds => {
    admin = log_in("admin")
    lagos = add_gateway(admin, "lagos")
    (buka, neighbor) =
      (issue_key(admin, "/merchants/buka").client, issue_key(admin, "/merchants/buka2").client)
    fulfill = NewEvent { id: "1", merchant: "buka", payment: "1", call: "fulfill", at: second(9) }
    _ = report(lagos, [fulfill, NewEvent { ..fulfill, id: "2" }], second(10))
    _ = worlds.secretly(owner: neighbor, outsiders: [buka], () => report(lagos, [
      NewEvent { ..fulfill, id: "0", merchant: "buka2" },
      NewEvent { ..fulfill, id: "3", merchant: "buka2", call: "verify" },
    ]))

    // Its id is made after the secret, so it could give away a count of changes.
    id = define(admin, verify_first)
    wait(5s)
    expect declare_fix(buka, id, second(9)).text_at("status") == "relapsed"
    expect totals_of(buka) == (2, 0, 2, 0)
    own = "/merchants/buka/expectations/{id}/violations"
    expect buka.get(own).int_at("violations.size") == 2
    next = buka.get("{own}?limit=1").text_at("next")
    expect buka.get("{own}?from={next}").int_at("violations.size") == 1
    days = buka.get("/merchants/buka/expectations/{id}/days?{new_years_day}")
    expect days.int_at("days.0.totals.broken") == 2

    expect buka.get("/expectations/{id}/merchants").status() == 401
    expect buka.put("/merchants/buka2/expectations/{id}/fix", "\{}").status() == 403
    for path in [
      "/engineers/1",
      "/expectations/{id}",
      "/gateways/lagos",
      "/gateways/lagos/keys/1",
      "/merchants/buka2/keys/1",
    ] {
      expect buka.delete(path).status() == 401
    }
  })
}

test "another merchant's cursor finds none of its violations" with scenarios {
  with_server(() => {
    admin = log_in("admin")
    (lagos, buka) = (add_gateway(admin, "lagos"), issue_key(admin, "/merchants/buka").client)
    list = "expectations/{define(admin, verify_first)}/violations"
    neighbor: Name = each("buk", "buka2")
    theirs = List.filled_by(3, n => call("q{n}", "fulfill", second(n), neighbor))
    _ = report(lagos, theirs + [call("p1", "fulfill", second(5))], second(60))

    cursor = admin.get("/merchants/{neighbor}/{list}?limit=1").text_at("next")
    expect buka.get("/merchants/{neighbor}/{list}?from={cursor}").status() == 403
    expect buka.get("/merchants/buka/{list}?from={cursor}").body
      == buka.get("/merchants/buka/{list}").body
  })
}

test "nor does its cursor for a ban's violations in a period" with scenarios {
  with_server(() => {
    admin = log_in("admin")
    (lagos, buka) = (add_gateway(admin, "lagos"), issue_key(admin, "/merchants/buka").client)
    list = "expectations/{define(admin, no_retry)}/violations?since=2027-01-01"
    for n in 0..3 {
      merchant: Name = if n == 2 { "buka" } else { "buka2" }
      _ = report(lagos, [
        call("p{n}", "success", second(0), merchant),
        call("p{n}", "retry", second(1 + n), merchant),
      ])
    }

    for cursor in [admin.get("/merchants/buka2/{list}&limit=1").text_at("next"), "nonsense"] {
      expect column(buka.get("/merchants/buka/{list}&from={cursor}"), "violations", "payment")
        == ["p2"]
    }
  })
}
