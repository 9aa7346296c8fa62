// Issuing and revoking keys, and the list of them.
import json
import random
import tasks
import server/scenarios { TestClient, anonymous, move_clock, power_loss, start }
import ../key_list { HolderView, Listing }
import ../main { with_server }
import ../names { Name }
import ../samples { second }
import ./helpers {
  add_engineer, add_gateway, call, issue_key, labels, log_in, pages_of, post_gateway, report,
  restart_with_clock_moved, summary,
}

// ## Issuing and revoking

test "a gateway's keys can be revoked, and end when it's retired" with scenarios {
  with_server(() => {
    admin = log_in("admin")
    expect admin.post("/gateways/lagos/keys", "\{}").status() == 404
    _ = post_gateway(admin, "lagos")
    id = admin.post("/gateways/lagos/keys", `{"label":"old"}`).text_at("id")
    _ = admin.post("/gateways/lagos/keys", `{"label":"new"}`)
    expect admin.delete("/gateways/lagos/keys/{id}").status() == 204
    expect admin.get("/gateways/lagos/keys").text_at("keys.0.label") == "new"

    expect admin.delete("/gateways/lagos").status() == 204
    expect admin.get("/gateways").body == `{"gateways":[]}`
    _ = post_gateway(admin, "lagos")
    expect admin.get("/gateways/lagos/keys").body == `{"keys":[]}`
  })
}

test "an old session needs the password to issue a key" with scenarios {
  with_server(() => {
    admin = log_in("admin")
    _ = post_gateway(admin, "lagos")
    move_clock(1h)
    expect admin.post("/gateways/lagos/keys", "\{}").status() == 403
    expect admin.post("/gateways/lagos/keys", `{"password":"admin password"}`).status() == 201
  })
}

test "a new session needs no password to issue a key, though the clock goes back" with scenarios {
  with_server(() => {
    admin = log_in("admin")
    by = each(-2h, -2m, -30s, 5s)
    if each(false, true) { restart_with_clock_moved(by) } else { move_clock(by) }
    expect admin.post("/merchants/buka/keys", "\{}").status() == 201
  })
}

// ## The list of keys

test "the keys that an engineer left behind are listed until they end" with scenarios {
  with_server(() => {
    admin = log_in("admin")
    _ = post_gateway(admin, "lagos")
    _ = issue_key(admin, "/gateways/lagos", "A")
    leaver = add_engineer(admin, "ada")
    ada = log_in("ada")
    d = issue_key(ada, "/merchants/soon", "D")
    c = issue_key(ada, "/merchants/buka", "C")
    b = issue_key(ada, "/gateways/lagos", "B")
    expect labels(ada) == "A B C D" and labels(admin, "limit=3") == "A B C | D"
    expect pages_of<Listing>(admin, "/keys?")[0].keys.all(key => not key.creator_removed)

    expect admin.delete("/engineers/{leaver}").status() == 204
    namesake = add_engineer(admin, "ada")
    expect labels(admin, each("creator_removed=true", "creator={leaver}")) == "B C D"
    expect labels(admin, "creator={namesake}") == ""
    expect labels(admin, "creator_removed=true&limit=2") == "B C | D"
    expect labels(admin, "creator_removed=false") == "A"
    expect admin.get("/keys?creator_removed=maybe").status() == 400

    for outsider in [b.client, c.client, anonymous()] {
      refusal = outsider.get("/keys")
      expect refusal.status() == 401 and refusal.body == outsider.get("/gateways").body
    }

    // The leaver's keys still work, and a merchant's key is listed once though it has events too.
    expect report(b.client, [call("p1", "webhook", second(0))]).int_at("added") == 1
    expect summary(c.client).merchant == "buka" and labels(admin) == "A B C D"

    expect admin.delete("/merchants/buka/keys/{c.id}").status() == 204
    expect labels(admin) == "A B D"
    expect admin.delete("/gateways/lagos").status() == 204
    expect post_gateway(admin, "lagos").status() == 201
    created_at = admin.get("/merchants/soon/keys").json_at("keys.0.created_at")
    d_alone = `{"keys":[{"id":"`
      + d.id
      + `","label":"D","created_at":`
      + created_at
      + `,"creator":"`
      + leaver
      + `","creator_removed":true,`
      + `"holder":{"type":"merchant","name":"soon"}}],"next":null}`
    expect admin.get("/keys").body == d_alone

    power_loss()
    start([])
    expect admin.get("/keys").body == d_alone
  })
}

test "a filter of the keys means just what it says" with scenarios {
  with_server(() => {
    admin = log_in("admin")
    id = add_engineer(admin, "ada")
    _ = issue_key(log_in("ada"), "/merchants/buka", "A")
    _ = issue_key(admin, "/merchants/buka", "B")
    expect labels(admin, "creator={id}&creator_removed=false&limit=1") == "A"
    for query in ["creator={id}&creator_removed=true", "creator=ada", "creator="] {
      expect admin.get("/keys?{query}").body == `{"keys":[],"next":null}`
    }

    for value in ["", "1", "0", "on", "yes", "True", "null"] {
      expect admin.get("/keys?creator_removed={value}").status() == 400
    }
  })
}

test "a page follows on from a key that has since ended" with scenarios {
  with_server(() => {
    admin = log_in("admin")
    _ = post_gateway(admin, "lagos")
    _ = issue_key(admin, "/gateways/lagos", "A")
    b = issue_key(admin, "/merchants/buka", "B")
    move_clock(-1m)
    _ = issue_key(admin, "/merchants/buka", "C")
    after_a = admin.get("/keys?limit=1").text_at("next")
    after_b = admin.get("/keys?limit=2").text_at("next")

    _ = admin.delete("/gateways/lagos")
    _ = admin.delete("/merchants/buka/keys/{b.id}")
    _ = issue_key(admin, "/merchants/a", "earlier")
    expect admin.get("/keys?from={after_a}").body == admin.get("/keys").body
    rest = json.decode<Listing>(admin.get("/keys?from={after_b}").body)
    expect rest.keys.map(key => key.label) == ["C"]
  })
}

test "a key from before the clock was set back is still listed" with scenarios {
  with_server(() => {
    _ = issue_key(log_in("admin"), "/merchants/buka", "A")
    restart_with_clock_moved(-1h)
    admin = log_in("admin")
    _ = issue_key(admin, "/merchants/buka", "B")
    _ = issue_key(admin, "/merchants/suya", "C")
    expect labels(admin, "limit=1") == "A | B | C"
    expect labels(admin, "limit=2") == "A B | C"
    expect labels(admin, "limit=100") == "A B C"
  })
}

test "whatever fails as an engineer is removed, each key that they issued is listed"
    with scenarios {
  set_time_limit(5m)
  with_server(() => {
    admin = log_in("admin")
    id = add_engineer(admin, "ada")
    ada = log_in("ada")
    replies = simulate(() => tasks.map_index(3, n => {
      if n < 2 { ada.post("/merchants/m{n}/keys", "\{}") } else { admin.delete("/engineers/{id}") }
    }))

    _ = admin.delete("/engineers/{id}")
    listed = pages_of<Listing>(admin, "/keys?creator={id}&creator_removed=true")[0].keys
    for n in 0..2 {
      ids = listed.filter(key => key.holder.name == "m{n}").map(key => key.id)
      expect ids.size == admin.get("/merchants/m{n}/keys").int_at("keys.size")
      if replies[n].end is :status(201) { expect ids.has(replies[n].text_at("id")) }
    }
  })
}

// ## The list, against a plain one

// What a test remembers of a key that it has issued, and hasn't ended.
data HeldKey { id: Text, kind: Text, name: Text, creator: Text }

// `held` is in the order of issue, and `engineers` has the id of each that there has ever been.
fn expect_keys_agree(
  admin: TestClient,
  held: [HeldKey],
  engineers: [Text],
  removed: [Text],
  limit: Int,
) {
  in_order = held.sorted_by(key => (key.kind == "merchant", key.name[..]))
  for creator in engineers.map(id => some(copy id)) + [none] {
    for is_removed in [none, some(true), some(false)] {
      query = "limit={limit}"
        + (creator.map(id => "&creator={id}") else "")
        + (is_removed.map(value => "&creator_removed={value}") else "")
      expected = in_order.filter(key => {
        (creator is none or creator == key.creator)
          and (is_removed is none or is_removed == removed.has(key.creator))
      })

      pages = pages_of<Listing>(admin, "/keys?{query}").map(page => page.keys)
      expect pages.size == max(1, expected.size.ceil_div(limit))
      expect pages[..pages.size - 1].all(page => page.size == limit)
      expect pages.flat_map(
        page => page.map(it => (it.id, it.holder, it.creator, it.creator_removed))
      )
        == expected.map(
          it => (
            it.id,
            HolderView { kind: it.kind, name: it.name },
            some(it.creator),
            removed.has(it.creator),
          )
        )
    }
  }
}

test "the list of keys agrees with a plain one" (seed: u64) with scenarios {
  set_time_limit(5m)
  with_server(() => {
    admin = log_in("admin")
    var rng = random.new(seed), held = List<HeldKey>(), removed = List<Text>()
    var engineers: List<Text> = [
      admin.get("/engineers").text_at("engineers.0.id"),
      add_engineer(admin, "ada"),
    ]
    var ada = log_in("ada")
    names: List<Name> = ["a", "a-b", "a:", "B"]
    for step in 1..=24 {
      (name, ada_id) = (names[rng.below(names.size)], copy engineers[engineers.size - 1])
      if rng.below(3) == 0 {
        by = [-2h, -2m, -30s, 5s][rng.below(4)]
        if rng.below(2) == 0 { restart_with_clock_moved(by) } else { move_clock(by) }
      }

      match rng.below(10) {
        0 => if not held.is_empty() {
          key = held.remove(rng.below(held.size))
          expect admin.delete("/{key.kind}s/{key.name}/keys/{key.id}").status() == 204
        }
        1 => {
          _ = admin.delete("/gateways/{name}")
          held.retain(key => key.kind != "gateway" or key.name != name)
        }
        2 => {
          expect admin.delete("/engineers/{ada_id}").status() == 204
          removed.push(ada_id)
          power_loss()
          start([])
          engineers.push(add_engineer(admin, "ada"))
          ada = log_in("ada")
        }
        3 => {
          gateway = add_gateway(admin, "brief")
          event = call("p1", "verify", second(step), name)
          expect report(gateway, [event]).status() == 200
          _ = admin.delete("/gateways/brief")
        }
        else => {
          (kind, is_admin) = (["gateway", "merchant"][rng.below(2)], rng.below(3) == 0)
          if kind == "gateway" { _ = post_gateway(admin, name) }

          id = issue_key(if is_admin { admin } else { ada }, "/{kind}s/{name}").id
          held.push(HeldKey {
            id,
            kind,
            name,
            creator: if is_admin { engineers[0] } else { ada_id },
          })
        }
      }

      if step % 12 == 0 {
        expect_keys_agree(admin, held, engineers, removed, 1 + rng.below(4))
      }
    }
  })
}
