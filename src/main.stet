// An HTTP service for one parts tree that covers many air conditioner models.
//
// A condition becomes a set of models (range.stet, models.stet). An edit is drafted on the tree
// that its author saw (changes.stet), merged with the latest one (merge.stet), and saved as a
// revision (state.stet). What a held edit would pass over is shown to the lead (missed.stet), or
// refused if it comes too late for that (late.stet). A release names a revision for some
// models, and a plan totals each model as it was then (plans.stet). NOTES.md lists the rules that
// must always hold.

import cores
import settings
import system
import server/auth
import server/config
import server/http
import server/members
import server/saved_state
import ./accounts
import ./buyer_routes
import ./conflict_routes
import ./edit_routes
import ./plan_routes
import ./range_routes
import ./release_routes
import ./revision_routes
import ./roles { Role }
import ./state { database }

fn add_routes(edit router: http.Router<Text>) {
  accounts.add_routes(edit router)
  range_routes.add_routes(edit router)
  edit_routes.add_routes(edit router)
  buyer_routes.add_routes(edit router)
  revision_routes.add_routes(edit router)
  conflict_routes.add_routes(edit router)
  release_routes.add_routes(edit router)
  plan_routes.add_routes(edit router)
  router.health("/healthz", () => true)
}

fn sign_in(request: http.SignInRequest) -> auth.SignIn<Text> {
  members.identify_caller(request, database.members())
}

pub fn main() {
  system.private_file_modes()  // so that this machine's other users can't read what it saves
  host = settings.host("HOST") else "127.0.0.1"
  port = settings.port("PORT") else 8080
  http_config = http.Config { max_body: 65_536, staff_role: Role.admin.rank, logged_params: ["id"] }

  // Check the settings first, since opening the data may upgrade it, and that can't be undone.
  http_config.validate(host)
  with saved_state.Store = database.open() {
    rank = roles.rank_above(database.members().list().items.map(member => member.role))
    members.add_admin_from_env("ADMIN_NAME", "ADMIN_PASSWORD", database, rank)
    cores.each(config.core_count(port), _ => {
      http.serve(
        host,
        port,
        http_config,
        sign_in,
        http.coded_errors,
        add_routes,
        store: database.upkeep(),
      )
    })
  }
}
