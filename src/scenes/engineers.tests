// Engineers' accounts, and which admin can remove whom.
import random
import server/scenarios { TestClient, anonymous, kill, move_clock, start }
import ../main { with_earlier_admins, with_server }
import ./helpers { add_engineer, column, issue_key, item_named, labels, log_in, post_gateway }

test "only an admin adds and removes engineers" with scenarios {
  with_server(() => {
    admin = log_in("admin")
    id = add_engineer(admin, "ada")
    ada = log_in("ada")
    expect admin.get("/engineers").int_at("engineers.size") == 2
    expect post_gateway(ada, "lagos").status() == 201
    expect ada.post("/engineers", `{"name":"bo","password":"bo password"}`).status() == 403
    expect ada.delete("/engineers/{id}").status() == 403

    expect admin.delete("/engineers/{id}").status() == 204
    expect post_gateway(ada, "abuja").status() == 401
  })
}

test "an engineer can replace the password that the admin chose" with scenarios {
  with_server(() => {
    _ = add_engineer(log_in("admin"), "ada")
    change = `{"old_password":"ada password","password":"only ada knows"}`
    expect log_in("ada").put("/password", change).status() == 200
    expect anonymous().post("/login", "name=ada&password=ada+password", :form).status() == 401
    expect anonymous().post("/login", "name=ada&password=only+ada+knows", :form).status() == 200
  })
}

test "logging out ends just that session" with scenarios {
  with_server(() => {
    (first, other) = (log_in("admin"), log_in("admin"))
    expect first.post("/logout", "").status() == 204
    expect first.get("/gateways").status() == 401 and other.get("/gateways").status() == 200
  })
}

fn restart_with_admin(name: Str) {
  kill()
  start(["ADMIN_NAME={name}", "ADMIN_PASSWORD={name} password"])
}

fn id_of(admin: TestClient, name: Str) -> Text {
  listed = admin.get("/engineers")
  listed.text_at("{item_named(listed, "engineers", name)}.id")
}

fn is_shut_out(session: TestClient, name: Str) -> Bool {
  session.get("/gateways").status() == 401
    and anonymous().post("/login", "name={name}&password={name}+password", :form).status() == 401
}

test "an admin who has left is removed by their replacement, for good" with scenarios {
  with_server(() => {
    admin = log_in("admin")
    _ = add_engineer(admin, "ada")
    buka = issue_key(admin, "/merchants/buka", "A").client
    restart_with_admin("bola")
    bola = log_in("bola")
    (leaver, replacement) = (id_of(bola, "admin"), id_of(bola, "bola"))
    expect admin.delete("/engineers/{replacement}").status() == 403
    expect bola.delete("/engineers/{replacement}").status() == 403
    expect log_in("ada").delete("/engineers/{leaver}").status() == 403

    expect bola.delete("/engineers/{leaver}").status() == 204
    expect is_shut_out(admin, "admin")
    restart_with_admin("admin")
    expect is_shut_out(admin, "admin")
    expect labels(bola, "creator_removed=true") == "A"
    expect buka.get("/merchants/buka").text_at("error") == "no_events"
  })
}

test "a restart warns that no admin was added only if the name isn't a working admin's"
    with scenarios {
  with_server(() => {
    _ = add_engineer(log_in("admin"), "ada")
    for (name, warns) in [("admin", false), ("bola", false), ("admin", false), ("ada", true)] {
      since = scenarios.checkpoint()
      restart_with_admin(name)
      expect since.was_logged("no working admin") == warns
    }
  })
}

// `seniority` is 0 for an engineer who isn't an admin, and is higher for each admin who's added.
data Colleague { name: Text, id: Text, session: TestClient, seniority: Int }

fn colleague(admin: TestClient, name: Text, seniority: Int) -> Colleague {
  Colleague { name, id: id_of(admin, name), session: log_in(name), seniority }
}

test "an admin removes just the engineers and the earlier admins, whatever came between" (seed: u64)
    with scenarios {
  set_time_limit(5m)
  with_earlier_admins(["first", "second"], () => {
    var rng = random.new(seed), latest = colleague(log_in("first"), "first", 1)
    var everyone: List<Colleague> = [latest, colleague(latest.session, "second", 1)]
    var removed_admins = List<Text>()
    for step in 2..16 {
      name = "name{rng.below(100)}-{step}"
      match rng.below(7) {
        0 | 1 => {
          move_clock(-1h * rng.below(2))
          restart_with_admin(name)
          latest = colleague(log_in(name), name, step)
          everyone.push(latest)
        }
        2 => {
          _ = add_engineer(latest.session, name)
          everyone.push(colleague(latest.session, name, 0))
        }
        3 => {
          // A name that has been used promotes nobody, and brings no admin back.
          used = removed_admins + everyone.map(it => it.name)
          restart_with_admin(used[rng.below(used.size)])
        }
        else => {
          (remover, position) = (everyone[rng.below(everyone.size)], rng.below(everyone.size))
          target = everyone[position]
          is_allowed = remover.seniority > target.seniority
          expect remover.session.delete("/engineers/{target.id}").status()
            == if is_allowed { 204 } else { 403 }
          if is_allowed {
            expect is_shut_out(target.session, target.name)
            if target.seniority > 0 { removed_admins.push(target.name) }
            _ = everyone.remove(position)
          }
        }
      }

      expect column(latest.session.get("/engineers"), "engineers", "name").sorted()
        == everyone.map(it => it.name).sorted()
    }

    // Whoever runs the server can still shut them all out.
    restart_with_admin("owner")
    owner = log_in("owner")
    for it in everyone {
      expect owner.delete("/engineers/{it.id}").status() == 204 and is_shut_out(it.session, it.name)
    }
  })
}
