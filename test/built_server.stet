// Starts the built server, and calls it, for the scripts in this folder.
import exec
import json { Json }
import settings
import web

data Session is Json { token: Text }
data Issued is Json { key: Text }
data Defined is Json { id: Text }
data Report is Json { events: List<Event>, reported_to: Moment }

pub data Event { id: Text, merchant: Text, payment: Text, call: Text, at: Moment }
pub Event is Json
pub data Totals { triggered: Int, kept: Int, broken: Int, pending: Int }
pub Totals is Json
pub data Summary { totals: Totals }
pub Summary is Json
pub data Merchants { merchants: List<Summary> }
pub Merchants is Json
pub data Violation { payment: Text }
pub Violation is Json
pub data Violations { violations: List<Violation>, next: Text? }
pub Violations is Json

pub type PatternType = before | within | never_after

pub const max_events = 500
pub const max_expectations = 50
pub const new_year = Moment.from_seconds(1_735_689_600)

// Starts the server on the data in this folder, and waits until it says that it's ready.
pub fn start(folder: Text = "data") -> exec.Child {
  program = settings.program("PROGRAM") else panic("PROGRAM isn't set")
  options = exec.Start {
    output: :pipe,
    error: :inherit,
    env: [
      exec.Variable { name: "ADMIN_NAME", value: "admin" },
      exec.Variable { name: "ADMIN_PASSWORD", value: "a long password" },
      exec.Variable { name: "DATA", value: folder },
    ],
    overrides: exec.any_environment(),
  }

  :started(server) = exec.start(program, options) else panic("the server didn't start")
  if Exec.stream(server, :output)?.next() is none { panic("the server didn't start") }
  server
}

pub fn stop(server: exec.Child) {
  if exec.stop(server, :term, 30s) is not :exited(0) { panic("the server didn't stop cleanly") }
}

// Returns a client for the admin, and one for a new gateway that has the longest name.
pub fn sign_in() -> (web.Client, web.Client) {
  url = settings.url("URL") else panic("URL isn't set")
  var admin = web.Client { site: web.site(url), timeout: 60s }
  var gateway = copy admin
  token = admin.post_json<Session>("/login", `{"name":"admin","password":"a long password"}`).token
  admin.auth = web.bearer_from_secret(copy token, url)

  name = "g".repeat(64)
  _ = admin.post("/gateways", :json(json.object().put("name", name).finish()))
  key = admin.post_json<Issued>("/gateways/{name}/keys", `{"label":"test"}`).key
  gateway.auth = web.bearer_from_secret(copy key, url)
  (admin, gateway)
}

// Returns the new expectation's id. A pattern that has a time is given 60 seconds.
pub fn define(admin: web.Client, kind: PatternType, call: Str, trigger: Str) -> Text {
  calls = json.object().put("type", kind.name).put("call", call).put("trigger", trigger)
  pattern = match kind {
    :before => calls
    :within => calls.put("seconds", 60)
    :never_after => calls.put("quiet_seconds", 60)
  }

  body = json.object().put("title", "Test").object("pattern", pattern).finish()
  admin.post_json<Defined>("/expectations", body).id
}

pub fn report(gateway: web.Client, take events: List<Event>) {
  _ = gateway.post("/reports", :json(json.encode(Report { events, reported_to: new_year + 1h })))
}

pub fn totals_of(admin: web.Client, merchant: Str) -> Totals {
  admin.get_json<Summary>("/merchants/{merchant}").totals
}
