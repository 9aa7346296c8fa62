// These tests run the real server on a simulated network, disk and clock.
import json
import server/scenarios { TestClient, anonymous, as_user, kill, move_clock, start }

fn with_server(scene: fn()) {
  scenarios.run(main, settings: ["ADMIN_NAME=admin", "ADMIN_PASSWORD=admin password"], scene)
}

fn log_in(name: Str) -> TestClient {
  as_user(name)
    .with_login(anonymous().post("/login", "name={name}&password={name}+password", :form))
}

// Returns the new engineer's id.
fn add_engineer(admin: TestClient, name: Str) -> Text {
  body = json.object().put("name", name).put("password", "{name} password").finish()
  admin.post("/engineers", body).text_at("id")
}

// ## Engineers

test "only an admin adds and removes engineers" with scenarios {
  with_server(() => {
    admin = log_in("admin")
    id = add_engineer(admin, "ada")
    ada = log_in("ada")
    expect admin.get("/engineers").int_at("engineers.size") == 2
    expect ada.post("/gateways", `{"name":"lagos"}`).status() == 201
    expect ada.post("/engineers", `{"name":"bo","password":"bo password"}`).status() == 403
    expect ada.delete("/engineers/{id}").status() == 403

    expect admin.delete("/engineers/{id}").status() == 204
    expect ada.post("/gateways", `{"name":"abuja"}`).status() == 401
  })
}

test "an engineer can replace the password that the admin chose" with scenarios {
  with_server(() => {
    _ = add_engineer(log_in("admin"), "ada")
    change = `{"old_password":"ada password","password":"only ada knows"}`
    expect log_in("ada").put("/password", change).status() == 200
    expect anonymous().post("/login", "name=ada&password=ada+password", :form).status() == 401
    expect anonymous().post("/login", "name=ada&password=only+ada+knows", :form).status() == 200
  })
}

// ## Gateways

test "only an engineer adds a gateway, and it survives a crash" with scenarios {
  with_server(() => {
    admin = log_in("admin")
    expect anonymous().post("/gateways", `{"name":"lagos"}`).status() == 401
    expect admin.post("/gateways", `{"name":"a/b"}`).status() == 400
    expect admin.post("/gateways", `{"name":"lagos"}`).body == `{"name":"lagos","reported_to":null}`

    kill()
    start([])
    expect admin.post("/gateways", `{"name":"lagos"}`).status() == 409
  })
}

test "a gateway's keys can be revoked, and end when it's retired" with scenarios {
  with_server(() => {
    admin = log_in("admin")
    expect admin.post("/gateways/lagos/keys", "\{}").status() == 404
    _ = admin.post("/gateways", `{"name":"lagos"}`)
    id = admin.post("/gateways/lagos/keys", `{"label":"old"}`).text_at("id")
    _ = admin.post("/gateways/lagos/keys", `{"label":"new"}`)
    expect admin.delete("/gateways/lagos/keys/{id}").status() == 204
    expect admin.get("/gateways/lagos/keys").text_at("keys.0.label") == "new"

    expect admin.delete("/gateways/lagos").status() == 204
    expect admin.get("/gateways").body == `{"gateways":[]}`
    _ = admin.post("/gateways", `{"name":"lagos"}`)
    expect admin.get("/gateways/lagos/keys").body == `{"keys":[]}`
  })
}

test "an old session needs the password to issue a key" with scenarios {
  with_server(() => {
    admin = log_in("admin")
    _ = admin.post("/gateways", `{"name":"lagos"}`)
    move_clock(1h)
    expect admin.post("/gateways/lagos/keys", "\{}").status() == 403
    expect admin.post("/gateways/lagos/keys", `{"password":"admin password"}`).status() == 201
  })
}
