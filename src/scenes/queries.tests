// What the routes make of a query: its names, and the cursors of the lists.
import server/scenarios { TestClient, anonymous, kill, served_routes, start, wait }
import ../main { with_server }
import ../merchants { Violations }
import ../names { Name }
import ../reports { NewEvent }
import ../samples { december, never_after, second, verify_first }
import ./helpers {
  add_engineer, add_gateway, call, column, define, is_refused_for, issue_key, log_in, pages_of,
  report, with_three_days,
}

// ## Names

test "a misspelled filter is refused by its name" with scenarios {
  with_three_days((admin, _, id) => {
    for (path, name) in [
      ("/keys?creator_id=x", "creator_id"),
      ("/merchants?sinse=2026-12-01", "sinse"),
      ("/merchants/buka/keys?creator=x", "creator"),
      ("/merchants/nobody?sinse=2026-12-01", "sinse"),
    ] {
      expect is_refused_for(admin.get(path), name)
    }

    violations = "/merchants/buka/expectations/{id}/violations"
    expect is_refused_for(admin.get("{violations}?limit=5&payment=p2"), "payment")

    misspelled = "/merchants/buka?sinse=2026-12-01"
    expect anonymous().get(misspelled).status() == 401
    expect issue_key(admin, "/merchants/suya").client.get(misspelled).status() == 403

    all = "since=2026-12-01&until=2026-12-02&by=share&limit=5&from="
    expect admin.get("/expectations/{id}/merchants?{all}").status() == 200
    expect anonymous().get("/healthz?probe=1").status() == 200
  })
}

test "a name that no merchant could have gets its 404 after a 401 or a 400" with scenarios {
  with_server(() => {
    admin = log_in("admin")
    buka = issue_key(admin, "/merchants/buka").client
    for viewer in [admin, buka] {
      refusal = viewer.get("/merchants/.bad")
      expect refusal.status() == 404 and refusal.text_at("field") == "merchant"
    }

    expect anonymous().get("/merchants/.bad").status() == 401
    expect is_refused_for(buka.get("/merchants/.bad?x=1"), "x")
  })
}

test "the first stray name is refused ahead of a bad value, and a name can't come twice"
    with scenarios {
  with_server(() => {
    admin = log_in("admin")
    expect is_refused_for(admin.get("/merchants?limit=0&b=1&a=1"), "b")
    expect is_refused_for(admin.get("/merchants?limit=5&limit=6"), "limit")
  })
}

// From README.md. A route that isn't listed takes no names.
fn names_taken_by(route: Str) -> List<Str> {
  match route {
    "/keys" => ["creator", "creator_removed", "from", "limit"]
    "/merchants" => ["since", "until", "from", "limit"]
    "/merchants/:merchant" => ["since", "until"]
    "/merchants/:merchant/expectations/:id/violations" => ["since", "until", "from", "limit"]
    "/merchants/:merchant/expectations/:id/days" => ["since", "until"]
    "/expectations/:id/merchants" => ["since", "until", "by", "from", "limit"]
    else => []
  }
}

const good_pairs: List<(Text, Text)> = [
  ("since", "2026-12-01"),
  ("until", "2026-12-02"),
  ("by", "share"),
  ("from", ""),
  ("limit", "5"),
  ("creator", "x"),
  ("creator_removed", "true"),
]

// Each is a part of a query, and the name in it.
const stray_pairs: List<(Text, Text)> = [
  ("Since=2026-12-01", "Since"),
  ("limit[]=5", "limit[]"),
  ("merchant=buka", "merchant"),
  ("bare", "bare"),
  ("empty=", "empty"),
  ("a%20b=1", "a b"),
]

// This finds each route by itself, including any that's added later.
test "each GET route takes just its own names, and says so between a 403 and a 404" with scenarios {
  set_time_limit(2m)
  with_three_days((admin, lagos, id) => {
    _ = (add_gateway(admin, "buka"), add_engineer(admin, "ada"))
    (buka, suya) =
      (issue_key(admin, "/merchants/buka").client, issue_key(admin, "/merchants/suya").client)
    callers = [admin, log_in("ada"), buka, suya, lagos, anonymous()]
    for (method, route) in served_routes() {
      if method != "GET" or route == "/healthz" { continue }
      taken = names_taken_by(route)
      own = good_pairs.filter(it => taken.has(it.0)).map(it => "{it.0}={it.1}").join("&")
      others = good_pairs.filter(it => not taken.has(it.0)).map(it => ("{it.0}={it.1}", copy it.0))
      good = route.replace(":id", id).replace(":merchant", "buka").replace(":name", "buka")
      expect admin.get("{good}?{own}").status() == 200
      expect admin.get("{good}?&{own.replace("i", "%69")}&").status() == 200

      for (stray, name) in others + stray_pairs {
        // The last two have values that are missing or bad as well.
        for query in ["{own}&{stray}", "{stray}&{own}", stray, "{own.replace("=", "=?")}&{stray}"] {
          expect is_refused_for(admin.get("{good}?{query}"), name)
        }
      }

      for path in scenarios.fill_in_path(route, [id, "buka", "nobody", ".malformed"]) {
        for caller in callers {
          (plain, stray) = (caller.get("{path}?{own}"), caller.get("{path}?{own}&stray=1"))
          expect plain.status() is 200 | 401 | 403 | 404
          if plain.status() is 401 | 403 {
            expect stray.status() == plain.status() and stray.body == plain.body
          } else {
            expect is_refused_for(stray, "stray")
          }
        }
      }
    }
  })
}

// ## Cursors

test "a `from` that isn't the list's own gives the first page" with scenarios {
  with_server(() => {
    admin = log_in("admin")
    lagos = add_gateway(admin, "lagos")
    _ = issue_key(admin, "/merchants/buka", "A")
    id = define(admin, verify_first)
    violations = "/merchants/buka/expectations/{id}/violations"
    events = List.filled_by(3, n => call("p{n}", "fulfill", second(n)))
    _ = report(lagos, [events[0], events[1], NewEvent { ..events[2], merchant: "suya" }], second(9))

    lists: List<Text> = ["/keys", "/merchants", violations, "/expectations/{id}/merchants"]
    for list in lists {
      foreign = lists.filter(it => it != list).map(it => admin.get("{it}?limit=1").text_at("next"))
      for cursor in foreign + ["nonsense"] {
        expect admin.get("{list}?from={cursor}").body == admin.get(list).body
      }

      expect ["0", "101"].all(limit => admin.get("{list}?limit={limit}").status() == 400)
    }
  })
}

// Buka and Suya each break a ban three times, and P1 is the first to succeed and the last to be
// charged. Lagos and Buka have a key each. The scene is given the admin, and the ban's id.
fn with_three_offenses(scene: fn(TestClient, Text)) {
  with_server(() => {
    admin = log_in("admin")
    (lagos, id) = (add_gateway(admin, "lagos"), define(admin, never_after("charge", "success", 60)))
    _ = issue_key(admin, "/merchants/buka")
    merchants: List<Name> = ["buka", "suya"]
    for merchant in merchants {
      events = [
        call("p1", "success", december(1, "09:00:00"), merchant),
        call("p1", "charge", december(1, "12:00:00"), merchant),
        call("p2", "success", december(1, "10:00:00"), merchant),
        call("p2", "charge", december(1, "10:00:05"), merchant),
        call("p3", "success", december(1, "11:00:00"), merchant),
        call("p3", "charge", december(1, "11:00:05"), merchant),
      ].map(event => NewEvent { ..event, id: "{merchant}-{event.id}" })

      expect report(lagos, events).int_at("added") == 6
    }

    wait(5s)
    scene(admin, id)
  })
}

test "a ban's violations have one order with or without a period, but not one cursor"
    with scenarios {
  with_three_offenses((admin, id) => {
    ever = "/merchants/buka/expectations/{id}/violations?limit=1"
    lately = "{ever}&since=2026-12-01"
    for (list, other) in [(ever, lately), (lately, ever)] {
      pages = pages_of<Violations>(admin, list)
      expect pages.map(page => page.violations.map(it => it.payment).join(" "))
        == ["p1", "p3", "p2"]
      foreign = admin.get(other).text_at("next")
      expect column(admin.get("{list}&from={foreign}"), "violations", "payment") == ["p1"]
    }
  })
}

test "each list's pages and cursors outlast a restart" with scenarios {
  with_three_offenses((admin, id) => {
    violations = "/merchants/buka/expectations/{id}/violations?limit=1"
    firsts: List<Text> = [
      violations,
      "{violations}&since=2026-12-01",
      "/keys?limit=1",
      "/merchants?limit=1",
      "/expectations/{id}/merchants?limit=1",
    ]

    paths = firsts + firsts.map(path => "{path}&from={admin.get(path).text_at("next")}")
    replies = paths.map(path => admin.get(path))
    expect replies.all(reply => reply.status() == 200)
    expect Set.of(replies.map(reply => reply.body)).size == 10

    kill()
    start([])
    expect paths.map(path => admin.get(path).body) == replies.map(reply => reply.body)
  })
}
