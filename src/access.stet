// Who may do what. Engineers sign in with sessions. Gateways and merchants have API keys, which the
// library accepts only on the routes that ask for them, so any other route is for engineers alone.
import error
import server/api_keys
import server/http { SignedIn }
import server/verbs { NoDatabase }
import ./names { Name }
import ./state { database }

pub const keys_only: http.Options = http.Options { caller_kinds: ["team_key"] }
pub const sessions_and_keys: http.Options = http.Options { caller_kinds: ["_", "team_key"] }

// Whom an API key belongs to.
pub type Holder = gateway(Name) | merchant(Name)

// The id under which server/api_keys keeps the holder's keys.
pub fn Holder.team(self) -> Text {
  match self {
    :gateway(name) => "gateway/{name}"
    :merchant(name) => "merchant/{name}"
  }
}

pub fn Holder.of_team(team: Str) -> Holder? {
  if team.strip_prefix("gateway/") is some(name) { return :gateway(try Name.of(name)) }
  :merchant(try Name.of(try team.strip_prefix("merchant/")))
}

// Returns none for an engineer, and for a key that has just been revoked.
fn holder_of(caller: SignedIn<Text>) -> Holder? {
  Holder.of_team(try api_keys.team_of(database.members(), caller))
}

// A caller who has a gateway's key.
pub check Reporter { pub readonly by: SignedIn<Text>, pub readonly gateway: Name }

pub Reporter is verbs.Caller<Text> {
  checks = ["gateway"]

  fn admit(take by: SignedIn<Text>, _given: (), edit _tx: NoDatabase) -> Reporter {
    some(:gateway(gateway)) = holder_of(by) else fail error.forbidden(code: "not_a_gateway")
    Reporter { by, gateway }
  }
}

// An engineer, or a caller who has a key of the merchant in the path. If no merchant could have
// that name, there's no `name` to see, and its 404 waits until the query has been checked.
pub check Viewer { pub readonly by: SignedIn<Text>, name: Name? }

pub fn Viewer.merchant(self) -> Name {
  @name else fail error.with_field(error.not_found(), "merchant")
}

pub data AtMerchant { merchant: Text }

pub Viewer is verbs.Caller<Text> {
  checks = ["engineer or that merchant"]

  fn admit(take by: SignedIn<Text>, given: AtMerchant, edit _tx: NoDatabase) -> Viewer {
    name = Name.of(given.merchant) else return Viewer { by, name: none }
    is_engineer = database.members().get(by.id) is not none
    if not is_engineer and holder_of(by) != some(:merchant(name)) {
      fail error.forbidden(code: "not_your_merchant")
    }

    Viewer { by, name }
  }
}

test "a key's team names just its holder" (holder: Holder) {
  expect Holder.of_team(holder.team()) == holder
}
