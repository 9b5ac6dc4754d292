// A fish farm's service, which chooses the cages to harvest for buyers' orders. Any number of
// copies can share the database. database.stet has the tables, access.stet says who may do what,
// planning/ makes the decisions, and the other modules have the routes. NOTES.md lists the rules.

import cores
import keys
import settings
import system
import server/config
import server/db { Db }
import server/http
import ./access { Role, User }
import ./accounts
import ./cages
import ./counts
import ./crew_limits
import ./database
import ./harvests
import ./holds
import ./orders
import ./plans
import ./policy
import ./samples

fn add_routes(edit router: http.Router<User>) {
  accounts.add_routes(edit router)
  cages.add_routes(edit router)
  counts.add_routes(edit router)
  samples.add_routes(edit router)
  holds.add_routes(edit router)
  orders.add_routes(edit router)
  crew_limits.add_routes(edit router)
  plans.add_routes(edit router)
  harvests.add_routes(edit router)
  router.health("/healthz", () => true)
}

// HOSTS lists the names that the server answers to, and DATABASE_URL names the database.
pub fn main() {
  system.private_file_modes()  // so that this machine's other users can't read what it saves
  host = settings.host("HOST") else "127.0.0.1"
  port = settings.port("PORT") else 8080
  admin_token = Keys.get("ADMIN_TOKEN") else fail config.invalid("ADMIN_TOKEN", "it isn't set")
  if not keys.has_min_size(admin_token, 16) {
    fail config.invalid("ADMIN_TOKEN", "it's under 16 bytes, so it could be guessed")
  }

  farm_policy = policy.from_settings()
  http_config = http.Config { max_body: 65_536, staff_role: Int(Role.manager) }

  // Check the settings first, since a migration can't be undone.
  http_config.validate(host)

  // Transactions behave as if they ran one at a time, across all copies of the server. So what a
  // handler has checked is still true when it commits.
  var opened = db.open_from_settings(db.all_serializable())
  opened.migrate<database.Migrations>()

  // Up to four cores serve requests. They share what's created above, and the database's
  // connections. Each has its own copy of anything that's created inside this call.
  cores.each(config.core_count(port), _ => {
    with Db = opened, settings.Given = settings.give(farm_policy) {
      http.serve(
        host,
        port,
        http_config,
        request => access.sign_in(request, admin_token),
        http.json_errors,
        add_routes,
      )
    }
  })
}
