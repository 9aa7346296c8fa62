// The routes by which engineers say which gateways are in service.
import error
import json { Json }
import server/api_keys
import server/http { Created, Reply, Request, Response, SignedIn }
import server/verbs { Verbs }
import ./access { Holder }
import ./clocks
import ./horizons { Gateway }
import ./names { Name }
import ./queries { Only }
import ./state { database }

const max_gateways = 1_000

pub fn add_routes(edit router: http.Router<Text>) {
  router.read("GET /gateways", list)
  router.write("POST /gateways", add)
  router.write("DELETE /gateways/:name", retire)
}

data NewGateway is Json { name: Name, starts_at: Moment? = none }

data GatewayView { name: Text, reported_to: Moment?, starts_at: Moment?, started_early_at: Moment? }
GatewayView is Json { writes_null = true }

fn view(name: Str, gateway: Gateway) -> GatewayView {
  Gateway { reported_to, starts_at, started_early_at } = gateway
  GatewayView { name, reported_to, starts_at, started_early_at }
}

fn add(engineer: SignedIn<Text>, request: Request, new: NewGateway) -> Response {
  database.write(request, engineer, (state, tx) => {
    if new.starts_at is some(start) { clocks.check_start(start, tx.now) }
    if state.gateways.has(new.name) {
      fail error.conflict("A gateway already has that name.", code: "taken")
    }

    if state.gateways.size() >= max_gateways {
      fail error.conflict("There can be {max_gateways} gateways at most.", code: "too_many")
    }

    gateway = Gateway { starts_at: new.starts_at }
    state.gateways.insert(new.name, gateway)
    Created(view(new.name, gateway)).respond()
  })
}

data Gateways is Json { gateways: List<GatewayView> }

fn list(_engineer: SignedIn<Text>, _: Only, request: Request) -> Gateways {
  database.read(request, state => Gateways {
    gateways: state.gateways.all().map(row => view(row.key(), row.value())),
  })
}

// A retired gateway's keys stop working, and it's no longer waited for.
fn retire(engineer: SignedIn<Text>, request: Request, name: Name) -> Response {
  database.write(request, engineer, (state, tx) => {
    _ = error.found(state.gateways.get(name))
    state.gateways.remove(name)
    api_keys.revoke_team_keys(edit tx, Holder.gateway(name).team())
    http.empty(204)
  })
}
