// A service that repairs farmers' rainfall records, and shows what each repair would do to the tank
// sizes in an installer's open quotes. NOTES.md lists what must always hold.

import cores
import settings
import system
import server/auth
import server/config
import server/http
import server/members
import server/saved_state
import ./routes/accounts
import ./routes/decisions
import ./routes/estimates
import ./routes/gauges
import ./routes/quotes
import ./routes/repairs
import ./routes/tanks
import ./routes/uploads
import ./state { database, owner_role }

fn add_routes(edit router: http.Router<Text>) {
  accounts.add_routes(edit router)
  gauges.add_routes(edit router)
  uploads.add_routes(edit router)
  tanks.add_routes(edit router)
  quotes.add_routes(edit router)
  repairs.add_routes(edit router)
  decisions.add_routes(edit router)
  estimates.add_routes(edit router)
  router.health("/healthz", () => true)
}

fn sign_in(request: http.SignInRequest) -> auth.SignIn<Text> {
  members.identify_caller(request, database.members())
}

// HOSTS lists the names that the server answers to, and DATA is the folder for its data.
fn main() {
  system.private_file_modes()  // so that this machine's other users can't read what it saves
  host = settings.host("HOST") else "127.0.0.1"
  port = settings.port("PORT") else 8080
  http_config = http.Config {
    max_body: 65_536,
    staff_role: owner_role,
    logged_params: ["gauge", "member", "quote", "repair"],
  }

  // Check the settings first, since opening the data may upgrade it, and that can't be undone.
  http_config.validate(host)
  with saved_state.Store = database.open() {
    members.add_admin_from_env("OWNER_NAME", "OWNER_PASSWORD", database, owner_role)
    cores.each(config.core_count(port), _ => {
      http.serve(
        host,
        port,
        http_config,
        sign_in,
        http.coded_errors,
        add_routes,
        store: database.upkeep(),
      )
    })
  }
}
