// Books a rainforest research crane, and keeps each visit clear of other studies' quiet periods.
// NOTES.md lists the rules that must always hold.

import cores
import settings
import system
import server/auth
import server/config
import server/http
import server/members
import server/saved_state
import ./accounts
import ./records
import ./state { database, manager_role }
import ./studies
import ./visits
import ./zones

fn add_routes(edit router: http.Router<Text>) {
  accounts.add_routes(edit router)
  records.add_routes(edit router)
  studies.add_routes(edit router)
  visits.add_routes(edit router)
  zones.add_routes(edit router)
  router.health("/healthz", () => true)
}

fn sign_in(request: http.SignInRequest) -> auth.SignIn<Text> {
  members.identify_caller(request, database.members())
}

// A field laptop can be offline for weeks before it retries a write.
const retry_days = 30

const store_options = saved_state.Options {
  idempotency_key_ttl: retry_days * 24h,
  max_idempotency_keys_per_caller: retry_days * 100_000,  // The default is for one day.
}

fn main() {
  system.private_file_modes()  // so that this machine's other users can't read what it saves
  host = settings.host("HOST") else "127.0.0.1"
  port = settings.port("PORT") else 8080
  http_config = http.Config { max_body: 65_536, staff_role: manager_role, logged_params: ["id"] }

  // Check the settings first, since opening the data may upgrade it, and that can't be undone.
  http_config.validate(host)
  with saved_state.Store = database.open(store_options) {
    accounts.add_manager()
    cores.each(config.core_count(port), _ => {
      http.serve(
        host,
        port,
        http_config,
        sign_in,
        http.coded_errors,
        add_routes,
        store: database.upkeep(),
      )
    })
  }
}
