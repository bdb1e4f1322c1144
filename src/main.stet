// Who Finished the Milk: a service that follows whose groceries a shared kitchen ate, and squares
// things up through the next shopping list. NOTES.md has the rules that must always hold.

import cores
import keys
import settings
import system
import server/config
import server/db { Db, Tx }
import server/http
import ./absences
import ./access { Bearer }
import ./database
import ./foods
import ./forecast
import ./kitchens
import ./ledger
import ./meals
import ./packages
import ./shopping
import ./spoilage
import ./turns

fn add_routes(edit router: http.Router<Bearer>) {
  kitchens.add_routes(edit router)
  foods.add_routes(edit router)
  packages.add_routes(edit router)
  meals.add_routes(edit router)
  ledger.add_routes(edit router)
  absences.add_routes(edit router)
  spoilage.add_routes(edit router)
  forecast.add_routes(edit router)
  shopping.add_routes(edit router)
  router.health("/healthz", () => true)
}

// HOSTS lists the names that the server answers to, and DATABASE_URL names the database.
fn main() {
  system.private_file_modes()  // so that this machine's other users can't read what it saves
  host = settings.host("HOST") else "127.0.0.1"
  port = settings.port("PORT") else 8080
  admin_token = Keys.get("ADMIN_TOKEN") else fail config.invalid("ADMIN_TOKEN", "it isn't set")
  if not keys.has_min_size(admin_token, 16) {
    fail config.invalid("ADMIN_TOKEN", "it's under 16 bytes, so it could be guessed")
  }

  http_config = http.Config { max_body: turns.max_body, staff_role: access.operator_role }

  // Check the settings first, since a migration can't be undone.
  http_config.validate(host)

  // A housemate's write begins by locking their kitchen, across all copies of the server. So what
  // a handler has read is still true when it commits.
  var opened = db.open_from_settings(db.all_read_committed())
  opened.migrate<database.Migrations>()

  // Up to four cores serve requests. They share what's created above, and the database's
  // connections. Each has its own copy of anything that's created inside this call
  // (`stet doc SERVICE.cores`).
  cores.each(config.core_count(port), _ => {
    with Db = opened {
      http.serve(
        host,
        port,
        http_config,
        request => access.sign_in(request, admin_token),
        http.json_errors,
        add_routes,
        order: turns.ByKitchen {},
      )
    }
  })
}
