// These tests run the real server on a simulated network, disk and clock.
import server/scenarios { TestClient, anonymous, as_user, kill, start }

fn with_server(scene: fn()) {
  scenarios.run(main, settings: ["ADMIN_NAME=admin", "ADMIN_PASSWORD=admin password"], scene)
}

fn log_in(name: Str) -> TestClient {
  as_user(name)
    .with_login(anonymous().post("/login", "name={name}&password={name}+password", :form))
}

// ## Gateways

test "only an engineer adds a gateway, and it survives a crash" with scenarios {
  with_server(() => {
    admin = log_in("admin")
    expect anonymous().post("/gateways", `{"name":"lagos"}`).status() == 401
    expect admin.post("/gateways", `{"name":"a/b"}`).status() == 400
    expect admin.post("/gateways", `{"name":"lagos"}`).body == `{"name":"lagos","reported_to":null}`

    kill()
    start([])
    expect admin.post("/gateways", `{"name":"lagos"}`).status() == 409
  })
}
