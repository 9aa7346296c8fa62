// The helpers that the scenes in this folder share. The merchant is Buka unless another is named.
import json
import server/scenarios { Reply, TestClient, anonymous, as_user, kill, move_clock, start, wait }
import ../days { Days }
import ../key_list { Listing }
import ../main { with_server }
import ../merchants { Standing, Summary }
import ../names { Name }
import ../patterns { Pattern }
import ../ranking { Ranking }
import ../reports { NewEvent, NewEvents, Report }
import ../samples { Counts, ack_in_time, counts, december }
import ../totals { Totals }

// ## Engineers, keys and gateways

pub fn log_in(name: Str) -> TestClient {
  as_user(name)
    .with_login(anonymous().post("/login", "name={name}&password={name}+password", :form))
}

// Returns the new engineer's id.
pub fn add_engineer(admin: TestClient, name: Str) -> Text {
  body = json.object().put("name", name).put("password", "{name} password").finish()
  admin.post("/engineers", body).text_at("id")
}

// `client` calls the server with the key.
pub data Key { id: Text, client: TestClient }

// `holder` is a path, such as "/gateways/lagos". It sends the password, in case the session is old.
pub fn issue_key(engineer: TestClient, holder: Str, label: Str = "") -> Key {
  body = json.object().put("label", label).put("password", "{engineer.name} password").finish()
  reply = engineer.post("{holder}/keys", body)
  Key {
    id: reply.text_at("id"),
    client: as_user(holder).with_header("authorization", "Bearer {reply.text_at("key")}"),
  }
}

// The start is a text, so that it can be malformed.
pub fn post_gateway(engineer: TestClient, name: Str, starts_at: Text? = none) -> Reply {
  var body = json.object().put("name", name)
  if starts_at is some(text) { body = body.put("starts_at", text) }
  engineer.post("/gateways", body.finish())
}

// Returns a client who has a key of the new gateway's.
pub fn add_gateway(engineer: TestClient, name: Str, starts_at: Moment? = none) -> TestClient {
  expect post_gateway(engineer, name, starts_at.map(it => "{it}")).status() == 201
  issue_key(engineer, "/gateways/{name}").client
}

// ## Events, expectations and fixes

// An event to report. Its id is made of its payment, its call and its time.
pub fn call(payment: Str, name: Name, at: Moment, merchant: Name = "buka") -> NewEvent {
  NewEvent { id: "{payment}-{name}-{at}", merchant, payment, call: name, at }
}

pub fn report(gateway: TestClient, events: NewEvents, reported_to: Moment? = none) -> Reply {
  gateway.post("/reports", json.encode(Report { events, reported_to }))
}

// Returns the new expectation's id.
pub fn define(admin: TestClient, pattern: Pattern) -> Text {
  body = json.object().put("title", "As the guide says").put("pattern", pattern).finish()
  admin.post("/expectations", body).text_at("id")
}

pub fn declare_fix(viewer: TestClient, id: Str, at: Moment, merchant: Str = "buka") -> Reply {
  viewer.put("/merchants/{merchant}/expectations/{id}/fix", json.object().put("at", at).finish())
}

// ## The server

pub fn restart_with_clock_moved(by: Duration) {
  kill()
  move_clock(by)
  start([])
}

// ## Reading any reply

// One field of each item of a list in a reply.
pub fn column(reply: Reply, list: Str, field: Str) -> List<Text> {
  List.filled_by(reply.int_at("{list}.size"), n => reply.text_at("{list}.{n}.{field}"))
}

// The place in a reply, such as "gateways.2", of the list's item that has this name.
pub fn item_named(reply: Reply, list: Str, name: Str) -> Text {
  position = column(reply, list, "name").find(name) else panic("the list has that name")
  "{list}.{position}"
}

// The totals at this place in a reply.
pub fn totals_at(reply: Reply, path: Str = "totals") -> Counts {
  counts(json.decode<Totals>(reply.json_at(path)))
}

pub fn is_refused_for(reply: Reply, name: Str) -> Bool {
  reply.status() == 400 and reply.text_at("field") == name
}

// Follows `next` to the end of a list, whose path has a query or at least a "?".
pub fn pages_of<Page: json.Json + Owned>(viewer: TestClient, list: Str) -> List<Page> {
  var pages = List<Page>(), cursor = ""
  loop {
    reply = viewer.get("{list}&from={cursor}")
    pages.push(json.decode<Page>(reply.body))
    cursor = json.decode<Text?>(reply.json_at("next")) else return pages
  }
}

// ## Asking the server

pub fn summary(viewer: TestClient, merchant: Str = "buka") -> Summary {
  json.decode<Summary>(viewer.get("/merchants/{merchant}").body)
}

// The part of a merchant's summary that's about the expectation `id`.
pub fn standing(viewer: TestClient, id: Str, merchant: Str = "buka") -> Standing {
  all = summary(viewer, merchant).expectations
  all.first_where(it => it.expectation.id == id) else panic("the expectation is in force")
}

pub fn fix_status(viewer: TestClient, id: Str, merchant: Str = "buka") -> Str {
  standing(viewer, id, merchant).fix?.status.name else "none"
}

// Buka's totals, under the expectation `id` or else under all of them.
pub fn totals_of(viewer: TestClient, id: Str? = none) -> Counts {
  counts(if id is some(it) { standing(viewer, it).totals } else { summary(viewer).totals })
}

// The query for the day that has the first hours of `second`.
pub const new_years_day = "since=2027-01-01&until=2027-01-02"

// Buka's days, as in "2026-12-01 2 1 1 0".
pub fn days_of(viewer: TestClient, id: Str, query: Str) -> List<Text> {
  shown = json.decode<Days>(viewer.get("/merchants/buka/expectations/{id}/days?{query}").body)
  shown.days.map(day => {
    (triggered, kept, broken, pending) = counts(day.totals)
    "{day.date} {triggered} {kept} {broken} {pending}"
  })
}

// The merchants' names, as in "chi ada | buka", where the bar ends a page.
pub fn ranked(engineer: TestClient, id: Str, query: Str = "") -> Text {
  pages = pages_of<Ranking>(engineer, "/expectations/{id}/merchants?{query}")
  pages.map(page => page.merchants.map(entry => entry.merchant).join(" ")).join(" | ")
}

// The keys' labels, as in "A B | C", where the bar ends a page.
pub fn labels(engineer: TestClient, query: Str = "") -> Text {
  pages = pages_of<Listing>(engineer, "/keys?{query}")
  pages.map(page => page.keys.map(key => key.label).join(" ")).join(" | ")
}

pub fn shown_gateway(admin: TestClient, name: Str, field: Str) -> Text {
  listed = admin.get("/gateways")
  listed.json_at("{item_named(listed, "gateways", name)}.{field}")
}

// ## A shared history

// Buka has four webhooks over three days. The scene is given the admin, the gateway and the id of
// the expectation.
pub fn with_three_days(scene: fn(TestClient, TestClient, Text)) {
  with_server(() => {
    admin = log_in("admin")
    lagos = add_gateway(admin, "lagos")
    id = define(admin, ack_in_time)
    events: NewEvents = [
      call("p1", "webhook", december(1, "10:00:00")),
      call("p2", "webhook", december(1, "22:59:50")),
      call("p2", "ack", december(1, "23:00:10")),
      call("p3", "webhook", december(1, "23:00:00")),
      call("p4", "webhook", december(3, "11:59:30")),
    ]

    expect report(lagos, events, december(3, "12:00:00")).status() == 200
    wait(5s)
    scene(admin, lagos, id)
  })
}
