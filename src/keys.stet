// The routes by which engineers issue and revoke API keys.
import error
import json { Json }
import server/account
import server/api_keys
import server/http { Request, Response, SignedIn }
import server/members
import server/verbs { Verbs }
import ./access { Holder }
import ./names { Name }
import ./queries { Only }
import ./state { database, KeyedMerchant, State }

pub fn add_routes(edit router: http.Router<Text>) {
  router.read("GET /gateways/:name/keys", list_for_gateway)
  router.write("DELETE /gateways/:name/keys/:id", revoke_for_gateway)
  router.read("GET /merchants/:name/keys", list_for_merchant)
  router.write("DELETE /merchants/:name/keys/:id", revoke_for_merchant)

  // These may check a password, so they get a longer time limit.
  router.with(members.slow, group => {
    group.write("POST /gateways/:name/keys", issue_for_gateway)
    group.write("POST /merchants/:name/keys", issue_for_merchant)
  })
}

// A key outlasts a session, so an engineer who logged in over ten minutes ago has to send their
// password too.
const password_grace = 10m

data NewKey is Json { label: Text = "", password: account.Password? = none }
data Keys is Json { keys: List<api_keys.Key> }

fn issue_for_gateway(
  caller: SignedIn<Text>,
  request: Request,
  name: Name,
  new: NewKey,
) -> Response {
  issue(caller, request, :gateway(name), new)
}

fn list_for_gateway(_engineer: SignedIn<Text>, _: Only, name: Name) -> Keys { list(:gateway(name)) }

fn revoke_for_gateway(caller: SignedIn<Text>, request: Request, name: Name, id: Str) -> Response {
  revoke(caller, request, :gateway(name), id)
}

fn issue_for_merchant(
  caller: SignedIn<Text>,
  request: Request,
  name: Name,
  new: NewKey,
) -> Response {
  issue(caller, request, :merchant(name), new)
}

fn list_for_merchant(_engineer: SignedIn<Text>, _: Only, name: Name) -> Keys {
  list(:merchant(name))
}

fn revoke_for_merchant(caller: SignedIn<Text>, request: Request, name: Name, id: Str) -> Response {
  revoke(caller, request, :merchant(name), id)
}

fn issue(engineer: SignedIn<Text>, request: Request, holder: Holder, new: NewKey) -> Response {
  team = holder.team()
  api_keys.create(
    request,
    engineer,
    new.password,
    new.label,
    database,
    password_grace,
    (state, _, key) => {
      check_holder(state, holder)
      if holder is :merchant(name) { state.keyed_merchants.put(name, KeyedMerchant {}) }
      http.json_of(201, key)
    },
    rights: :team(team),
  )
}

fn check_holder(state: State, holder: Holder) {
  match holder {
    :gateway(name) => _ = error.found(state.gateways.get(name))
    :merchant(_) => {}  // A merchant can be given a key ahead of its first payment.
  }
}

fn list(holder: Holder) -> Keys {
  check_holder(database.state(), holder)
  Keys { keys: api_keys.list(database.members(), :team(holder.team())) }
}

fn revoke(engineer: SignedIn<Text>, request: Request, holder: Holder, id: Str) -> Response {
  database.write(request, engineer, (_, tx) => {
    api_keys.revoke(edit tx, :team(holder.team()), id)
    http.empty(204)
  })
}
