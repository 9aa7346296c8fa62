// The routes by which engineers say which gateways are in service.
import error
import json { Json }
import server/http { Created, Reply, Request, Response, SignedIn }
import server/verbs { Verbs }
import ./names { Name }
import ./state { database, Gateway }

const max_gateways = 1_000

pub fn add_routes(edit router: http.Router<Text>) { router.write("POST /gateways", add) }

data NewGateway is Json { name: Name }

data GatewayView { name: Text, reported_to: Moment? }
GatewayView is Json { writes_null = true }

fn add(engineer: SignedIn<Text>, request: Request, new: NewGateway) -> Response {
  database.write(request, engineer, (state, _) => {
    if state.gateways.has(new.name) {
      fail error.conflict("A gateway already has that name.", code: "taken")
    }

    if state.gateways.size() >= max_gateways {
      fail error.conflict("There can be {max_gateways} gateways at most.", code: "too_many")
    }

    state.gateways.insert(new.name, Gateway {})
    Created(GatewayView { name: new.name, reported_to: none }).respond()
  })
}
