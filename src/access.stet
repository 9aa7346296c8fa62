// Who may do what. Engineers sign in with sessions, and gateways with API keys, which the library
// accepts only on the routes that ask for them.
import error
import server/api_keys
import server/http { SignedIn }
import server/verbs { NoDatabase }
import ./names { Name }
import ./state { database }

// Whom an API key belongs to.
pub type Holder = gateway(Name)

// The id under which server/api_keys keeps the holder's keys.
pub fn Holder.team(self) -> Text {
  match self {
    :gateway(name) => "gateway/{name}"
  }
}

// Returns none for an engineer, and for a key that has just been revoked.
fn holder_of(caller: SignedIn<Text>) -> Holder? {
  team = try api_keys.team_of(database.members(), caller)
  :gateway(try Name.of(try team.strip_prefix("gateway/")))
}

// For routes that take an API key, and not a session.
pub const keys_only: http.Options = http.Options { caller_kinds: ["team_key"] }

// A caller who has a gateway's key.
pub check Reporter { pub readonly by: SignedIn<Text>, pub readonly gateway: Name }

pub Reporter is verbs.Caller<Text> {
  checks = ["gateway"]

  fn admit(take by: SignedIn<Text>, _given: (), edit _tx: NoDatabase) -> Reporter {
    some(:gateway(gateway)) = holder_of(by) else fail error.forbidden(code: "not_a_gateway")
    Reporter { by, gateway }
  }
}
