// The Appraiser's Street: a daily valuation game. NOTES.md lists what must always hold, and
// README.md says how each of those rules is checked.

import cores
import settings
import system
import server/auth
import server/config
import server/http
import server/members
import server/rules
import server/saved_state
import ./mentor_reset
import ./privacy
import ./roles { mentor_role }
import ./routes/accounts
import ./routes/days
import ./routes/market
import ./routes/mentor
import ./routes/rankings
import ./routes/sales
import ./routes/submissions
import ./state { database }

fn add_routes(edit router: http.Router<Text>) {
  claim never uses members.set_password  // No route resets a password.

  accounts.add_routes(edit router)
  days.add_routes(edit router)
  sales.add_routes(edit router)
  market.add_routes(edit router)
  submissions.add_routes(edit router)
  rankings.add_routes(edit router)
  mentor.add_routes(edit router)
  router.health("/healthz", () => true)
}

fn sign_in(request: http.SignInRequest) -> auth.SignIn<Text> {
  members.identify_caller(request, database.members())
}

// HOSTS lists the names that the server answers to, and DATA is the folder for its data.
// MENTOR_NAME and MENTOR_PASSWORD add a mentor, or with MENTOR_RESET=1, give one a new password.
fn main() {
  system.private_file_modes()  // so that this machine's other users can't read what it saves
  host = settings.host("HOST") else "127.0.0.1"
  port = settings.port("PORT") else 8080

  http_config = http.Config { max_body: 65_536, staff_role: mentor_role }

  // Check the settings first, since opening the data may upgrade it, and that can't be undone.
  http_config.validate(host)
  wanted_reset = mentor_reset.from_settings()
  with saved_state.Store = database.open() {
    if wanted_reset is some(reset) {
      reset.apply()
    } else {
      members.add_admin_from_env("MENTOR_NAME", "MENTOR_PASSWORD", database, mentor_role)
    }

    database.change(rules.no_caller(), (state, tx) => state.found_town(tx))
    cores.each(config.core_count(port), _ => {
      http.serve(
        host,
        port,
        http_config,
        sign_in,
        http.coded_errors,
        add_routes,
        store: database.upkeep(),
      )
    })
  }
}
