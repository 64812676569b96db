// One debate tournament's entries, judging and bills, as an HTTP API on Postgres. Any number of
// copies can share the database. database.stet has the tables, and access.stet says who may reach
// which rows. NOTES.md lists the rules that must always hold.

import cores
import keys
import settings
import system
import server/config
import server/db { Db }
import server/http
import ./access { Bearer, Role }
import ./accounts
import ./assignments
import ./balances
import ./bills
import ./database
import ./divisions
import ./judges
import ./payments
import ./roll_call
import ./rounds
import ./schools
import ./shortages
import ./statements
import ./substitutes
import ./teams
import ./waivers

fn add_routes(edit router: http.Router<Bearer>) {
  schools.add_routes(edit router)
  accounts.add_routes(edit router)
  rounds.add_routes(edit router)
  divisions.add_routes(edit router)
  teams.add_routes(edit router)
  judges.add_routes(edit router)
  assignments.add_routes(edit router)
  substitutes.add_routes(edit router)
  roll_call.add_routes(edit router)
  shortages.add_routes(edit router)
  statements.add_routes(edit router)
  bills.add_routes(edit router)
  waivers.add_routes(edit router)
  payments.add_routes(edit router)
  balances.add_routes(edit router)
  router.health("/healthz", () => true)
}

// HOSTS lists the names that the server answers to, and DATABASE_URL names the database.
pub fn main() {
  system.private_file_modes()
  host = settings.host("HOST") else "127.0.0.1"
  port = settings.port("PORT") else 8080
  director_token =
    Keys.get("DIRECTOR_TOKEN") else fail config.invalid("DIRECTOR_TOKEN", "it isn't set")
  if not keys.has_min_size(director_token, 16) {
    fail config.invalid("DIRECTOR_TOKEN", "it's under 16 bytes, so it could be guessed")
  }

  http_config = http.Config { max_body: 65_536, staff_role: Int(Role.staff) }

  // Check the settings first, since a migration can't be undone.
  http_config.validate(host)

  // Handlers take no locks. They rely on this level to keep what they've checked true until they
  // commit.
  var opened = db.open_from_settings(db.all_serializable())
  opened.migrate<database.Migrations>()

  cores.each(config.core_count(port), _ => {
    with Db = opened {
      http.serve(
        host,
        port,
        http_config,
        request => access.sign_in(request, director_token),
        http.json_errors,
        add_routes,
      )
    }
  })
}
