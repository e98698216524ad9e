// A service that decides how much to buy ahead of price rises, and reports what that saved. Any
// number of copies can share the database. NOTES.md has the rules that must always hold.

import cores
import keys
import settings
import system
import server/config
import server/db { Db, Tx }
import server/http
import ./access { Role }
import ./accounts
import ./appraisals
import ./approvals
import ./database
import ./limits
import ./movements
import ./notices
import ./orders
import ./plans
import ./products
import ./forecasts
import ./savings
import ./undoing

// A purchase can only be written by a manager's approval.
claim never uses access.purchases_for except [approvals.approve]

// Accounts are only changed by the routes that ask src/rights.stet first.
claim never uses access.accounts_for except [
  accounts.add_account,
  accounts.disable,
  accounts.replace_token,
]

// Movements pile up without limit, and a transaction that's slow to read them loses to every sale
// that's recorded meanwhile. So no decision reads them. These only take one, or a page.
claim never uses access.movements except [
  movements.record_movements,
  movements.list_movements,
  undoing.undo_movement,
]

fn add_routes(edit router: access.Router) {
  accounts.add_routes(edit router)
  products.add_routes(edit router)
  orders.add_routes(edit router)
  movements.add_routes(edit router)
  undoing.add_routes(edit router)
  forecasts.add_routes(edit router)
  notices.add_routes(edit router)
  appraisals.add_routes(edit router)
  limits.add_routes(edit router)
  plans.add_routes(edit router)
  approvals.add_routes(edit router)
  savings.add_routes(edit router)
  router.health("/healthz", () => true)
}

// HOSTS lists the names that the server answers to, and DATABASE_URL names the database.
fn main() {
  system.private_file_modes()  // so that this machine's other users can't read what it saves
  host = settings.host("HOST") else "127.0.0.1"
  port = settings.port("PORT") else 8080
  admin_token = Keys.get("ADMIN_TOKEN") else fail config.invalid("ADMIN_TOKEN", "it isn't set")
  if not keys.has_min_size(admin_token, 16) {
    fail config.invalid("ADMIN_TOKEN", "it's under 16 bytes, so it could be guessed")
  }

  http_config = http.Config { max_body: 65_536, staff_role: Int(Role.manager) }

  // Check the settings first, since a migration can't be undone.
  http_config.validate(host)

  // Transactions behave as if they ran one at a time, across all copies of the server. So what a
  // handler has checked is still true when it commits.
  var opened = db.open_from_settings(db.all_serializable())
  opened.migrate<database.Migrations>()

  // Up to four cores serve requests. They share what's created above, and the database's
  // connections. Each has its own copy of anything that's created inside this call.
  cores.each(config.core_count(port), _ => {
    with Db = opened {
      http.serve(
        host,
        port,
        http_config,
        request => access.sign_in(request, admin_token),
        http.json_errors,
        add_routes,
      )
    }
  })
}
