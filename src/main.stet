// A file store in which copies follow their master until someone edits them.
//
// NOTES.md lists the rules that must always hold. catalog.stet keeps the files and where they came
// from, uploads/ says what an upload does, versions.stet what's descended from what, and
// withdrawals.stet what's blocked. state.stet has the rules for every change.

import cores
import settings
import system
import server/auth
import server/config
import server/http
import server/members
import server/saved_state
import ./accounts
import ./files
import ./listing
import ./old_withdrawals
import ./previews
import ./state { database, head_office_role, store_options }
import ./version_routes

fn add_routes(edit router: http.Router<Text>) {
  accounts.add_routes(edit router)
  files.add_routes(edit router)
  version_routes.add_routes(edit router)
  listing.add_routes(edit router)
  previews.add_routes(edit router)
  router.health("/healthz", () => true)
}

fn sign_in(request: http.SignInRequest) -> auth.SignIn<Text> {
  members.identify_caller(request, database.members())
}

fn main() { serve(store_options) }

// The tests pass options with smaller quotas.
fn serve(options: saved_state.Options) {
  system.private_file_modes()  // so that this machine's other users can't read what it saves
  host = settings.host("HOST") else "127.0.0.1"
  port = settings.port("PORT") else 8080
  http_config = http.Config {
    max_body: 65_536,
    staff_role: head_office_role,
    logged_params: ["id"],
  }

  // Check the settings first, since opening the data may upgrade it, and that can't be undone.
  http_config.validate(host)
  with saved_state.Store = database.open(options) {
    accounts.add_first_account()
    old_withdrawals.carry_over()
    cores.each(config.core_count(port), _ => {
      http.serve(
        host,
        port,
        http_config,
        sign_in,
        http.coded_errors,
        add_routes,
        store: database.upkeep(),
      )
    })
  }
}
