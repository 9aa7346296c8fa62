// Who may do what. Engineers sign in with sessions, and gateways with API keys, which the library
// accepts only on the routes that ask for them.
import ./names { Name }

// Whom an API key belongs to.
pub type Holder = gateway(Name)

// The id under which server/api_keys keeps the holder's keys.
pub fn Holder.team(self) -> Text {
  match self {
    :gateway(name) => "gateway/{name}"
  }
}
