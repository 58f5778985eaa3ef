// An HTTP service that accounts for a bird station's leg bands. Any number of copies can share the
// database. NOTES.md has the rules that must always hold.

import cores
import keys
import settings
import system
import server/config
import server/db { Db, Tx }
import server/http
import ./access { Role }
import ./database
import ./queries/records
import ./routes/accounts
import ./routes/checkouts
import ./routes/conflicts
import ./routes/differences
import ./routes/entries
import ./routes/forecast
import ./routes/kits
import ./routes/past_catches
import ./routes/resolutions
import ./routes/skips
import ./routes/species
import ./routes/stock
import ./routes/stocktakes
import ./routes/strings
import ./routes/withdrawals

// Whichever route saves a bander's entry, it has just been judged in the same transaction.
claim before records.add(_, _, written, problems) inside db.change {
  last records.problems_of(_, written) returned found and found == problems
}

// So has a correction, and it has no problem but one that a leader may waive.
claim before records.add_correction(_, _, _, written) inside db.change {
  last records.problems_of(_, written) returned found
    and found.all(problem => problem is :unusual_size)
}

fn add_routes(edit router: http.Router<Text>) {
  accounts.add_routes(edit router)
  kits.add_routes(edit router)
  strings.add_routes(edit router)
  species.add_routes(edit router)
  checkouts.add_routes(edit router)
  entries.add_routes(edit router)
  stock.add_routes(edit router)
  resolutions.add_routes(edit router)
  withdrawals.add_routes(edit router)
  conflicts.add_routes(edit router)
  skips.add_routes(edit router)
  stocktakes.add_routes(edit router)
  differences.add_routes(edit router)
  past_catches.add_routes(edit router)
  forecast.add_routes(edit router)
  router.health("/healthz", () => true)
}

// HOSTS lists the names that the server answers to, and DATABASE_URL names the database.
pub fn main() {
  system.private_file_modes()  // so that this machine's other users can't read what it saves
  host = settings.host("HOST") else "127.0.0.1"
  port = settings.port("PORT") else 8080
  admin_token = Keys.get("ADMIN_TOKEN") else fail config.invalid("ADMIN_TOKEN", "it isn't set")
  if not keys.has_min_size(admin_token, 16) {
    fail config.invalid("ADMIN_TOKEN", "it's under 16 bytes, so it could be guessed")
  }

  http_config = http.Config { max_body: 65_536, staff_role: Int(Role.leader) }

  // Check the settings first, since a migration can't be undone.
  http_config.validate(host)

  // Transactions behave as if they ran one at a time, across all copies of the server. So what a
  // handler has checked is still true when it commits.
  var opened = db.open_from_settings(db.all_serializable())
  opened.migrate<database.Migrations>()

  // Up to four cores serve requests. They share what's created above, and the database's
  // connections. Each has its own copy of anything that's created inside this call.
  cores.each(config.core_count(port), _ => {
    with Db = opened {
      http.serve(
        host,
        port,
        http_config,
        request => access.sign_in(request, admin_token),
        http.json_errors,
        add_routes,
      )
    }
  })
}
