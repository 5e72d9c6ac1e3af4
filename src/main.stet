// A service that divides each course charge among scholarships, employers and the student. Any
// number of copies can share the database. NOTES.md lists the rules that must always hold.

import cores
import keys
import settings
import system
import server/config
import server/db { Db, Tx }
import server/http
import ./access { Role }
import ./accounts
import ./attempts
import ./bills
import ./catalog
import ./database
import ./due_dates
import ./enrollment
import ./invoices
import ./letters
import ./payments
import ./receivables
import ./statements
import ./transfers

fn add_routes(edit router: http.Router<Text>) {
  catalog.add_routes(edit router)
  due_dates.add_routes(edit router)
  accounts.add_routes(edit router)
  letters.add_routes(edit router)
  enrollment.add_routes(edit router)
  attempts.add_routes(edit router)
  bills.add_routes(edit router)
  payments.add_routes(edit router)
  statements.add_routes(edit router)
  invoices.add_routes(edit router)
  transfers.add_routes(edit router)
  receivables.add_routes(edit router)
  router.health("/healthz", () => true)
}

// HOSTS lists the names that the server answers to, and DATABASE_URL names the database.
pub fn main() {
  system.private_file_modes()  // so that this machine's other users can't read what it saves
  host = settings.host("HOST") else "127.0.0.1"
  port = settings.port("PORT") else 8080
  bursar_token = Keys.get("BURSAR_TOKEN") else fail config.invalid("BURSAR_TOKEN", "it isn't set")
  if not keys.has_min_size(bursar_token, 16) {
    fail config.invalid("BURSAR_TOKEN", "it's under 16 bytes, so it could be guessed")
  }

  http_config = http.Config { max_body: 65_536, staff_role: Int(Role.bursar) }

  // Check the settings first, since a migration can't be undone.
  http_config.validate(host)

  // Each change locks its student's file (access/locks.stet). Serializable transactions would need
  // no lock, but in a rush, unrelated students' changes keep rolling each other back.
  var opened = db.open_from_settings(db.all_read_committed())
  opened.migrate<database.Migrations>()

  // Up to four cores serve requests. They share what's created above, and the database's
  // connections. Each has its own copy of anything that's created inside this call
  // (`stet doc SERVICE.cores`).
  cores.each(config.core_count(port), _ => {
    with Db = opened {
      http.serve(
        host,
        port,
        http_config,
        request => access.sign_in(request, bursar_token),
        http.json_errors,
        add_routes,
      )
    }
  })
}
