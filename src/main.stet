// A shared dictionary whose meanings can be split and merged. NOTES.md lists the rules that must
// always hold, and state.stet has the stored data.

import cores
import settings
import system
import server/auth
import server/config
import server/http
import server/members
import server/saved_state
import ./access { Role }
import ./accounts
import ./alphabet_routes
import ./contributions
import ./editions
import ./entries
import ./reading
import ./regions
import ./reshaping
import ./review
import ./state { database, State }
import ./travel
import ./upgrade

// A saved contribution only changes when an editor chooses its place, moves it, rejects it or has
// a part of a split keep it.
claim never uses State.revise_contribution except [
  review.choose,
  review.move,
  review.reject,
  reshaping.split,
]

// No route reads rows and then writes their JSON where the CPU limit would stop it.
claim never uses saved_state.Database.read except [reading.reply]

// Nothing else can edit an account without the library's own check of who's asking.
claim never uses members.allowed_by_app except [accounts.permission_over]

// No account is closed, so the last admin's can't be.
claim never uses members.disable
claim never uses members.remove_account
claim never uses members.delete_account

fn add_routes(edit router: http.Router<Text>) {
  accounts.add_routes(edit router)
  router.with(reading.limits, group => add_dictionary_routes(edit group))
  router.health("/healthz", () => true)
}

fn add_dictionary_routes(edit router: http.Router<Text>) {
  alphabet_routes.add_routes(edit router)
  editions.add_routes(edit router)
  regions.add_routes(edit router)
  review.add_routes(edit router)

  // Only contributors and editors can send these a body.
  router.with(http.Options { max_body: 4 << 20 }, group => {
    entries.add_routes(edit group)
    reshaping.add_routes(edit group)
    travel.add_routes(edit group)
    contributions.add_routes(edit group)
  })
}

fn sign_in(request: http.SignInRequest) -> auth.SignIn<Text> {
  members.identify_caller(request, database.members())
}

fn main() {
  system.private_file_modes()  // so that this machine's other users can't read what it saves
  host = settings.host("HOST") else "127.0.0.1"
  port = settings.port("PORT") else 8080
  http_config = http.Config { max_body: 65_536, staff_role: Int(Role.admin), logged_params: ["id"] }

  // Check the settings first, since opening the data may upgrade it, and that can't be undone.
  http_config.validate(host)
  with saved_state.Store = database.open() {
    upgrade.run()
    members.add_admin_from_env("ADMIN_NAME", "ADMIN_PASSWORD", database, role: Int(Role.admin))
    cores.each(config.core_count(port), _ => {
      http.serve(
        host,
        port,
        http_config,
        sign_in,
        http.coded_errors,
        add_routes,
        store: database.upkeep(),
      )
    })
  }
}
