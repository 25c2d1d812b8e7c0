// A service that sorts changed calculator answers into groups for review. NOTES.md lists the rules
// that must always hold, and `State.rules` in rules.stet holds every saved change to them.

import cores
import error
import settings
import system
import server/auth
import server/config
import server/http
import server/members
import server/saved_state
import ./access { Role }
import ./accounts
import ./function_routes
import ./group_routes
import ./room
import ./run_routes
import ./staleness
import ./state { database }
import ./suite_routes

fn add_routes(edit router: http.Router<Text>) {
  accounts.add_routes(edit router)
  suite_routes.add_routes(edit router)
  function_routes.add_routes(edit router)
  run_routes.add_routes(edit router)
  group_routes.add_routes(edit router)
  router.health("/healthz", () => true)
}

fn sign_in(request: http.SignInRequest) -> auth.SignIn<Text> {
  members.identify_caller(request, database.members())
}

// Makes the reply to every failure. An upload that's turned away would otherwise get 503, and not
// the 507 of any other that doesn't fit.
fn errors(request: http.Request, failure: error.Error) -> http.Response {
  if room.is_upload_turned_away(request, failure) {
    return http.coded_errors(request, room.refusal())
  }

  staleness.reply_naming_test(failure) else http.coded_errors(request, failure)
}

fn main() {
  system.private_file_modes()  // so that this machine's other users can't read what it saves
  host = settings.host("HOST") else "127.0.0.1"
  port = settings.port("PORT") else 8080
  http_config = http.Config {
    max_body: 65_536,
    staff_role: Role.admin.number,
    logged_params: ["id", "run", "function", "kind"],
  }

  // Check the settings first, since opening the data may upgrade it, and that can't be undone.
  http_config.validate(host)
  with saved_state.Store = database.open(), room.Turns = room.new_turns() {
    members.add_admin_from_env("ADMIN_NAME", "ADMIN_PASSWORD", database, Role.admin.number)
    cores.each(config.core_count(port), _ => {
      http.serve(host, port, http_config, sign_in, errors, add_routes, store: database.upkeep())
    })
  }
}
