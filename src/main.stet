// Checks the payment calls that gateways report against the expectations that engineers define, and
// totals each merchant's mistakes. NOTES.md lists the rules that must always hold.

import cores
import settings
import system
import server/auth
import server/config
import server/http
import server/members
import server/saved_state
import server/saved_state_disk
import ./accounts
import ./days
import ./expectations
import ./gateways
import ./in_memory
import ./key_list
import ./keys
import ./merchants
import ./ranking
import ./reports
import ./state { database }

fn add_routes(edit router: http.Router<Text>) {
  accounts.add_routes(edit router)
  days.add_routes(edit router)
  expectations.add_routes(edit router)
  gateways.add_routes(edit router)
  key_list.add_routes(edit router)
  keys.add_routes(edit router)
  merchants.add_routes(edit router)
  ranking.add_routes(edit router)
  reports.add_routes(edit router)
  router.health("/healthz", () => true)
}

fn sign_in(request: http.SignInRequest) -> auth.SignIn<Text> {
  members.identify_caller(request, database.members())
}

fn main() {
  system.private_file_modes()  // so that this machine's other users can't read what it saves
  host = settings.host("HOST") else "127.0.0.1"
  port = settings.port("PORT") else 8080
  http_config = http.Config { max_body: 65_536, staff_role: accounts.admin_role }
  store_options = saved_state.Options { max_change_bytes: reports.max_change_bytes }

  // Check the settings first, since opening the data may upgrade it, and that can't be undone.
  http_config.validate(host)
  with saved_state.Store = saved_state_disk.open(database, store_options) {
    accounts.add_admin_from_env()
    cores.each(config.core_count(port), _ => {
      http.serve(
        host,
        port,
        http_config,
        sign_in,
        http.coded_errors,
        add_routes,
        store: database.upkeep(),
      )
    })
  }
}
