// An HTTP service that classes products by their share of margin and the steadiness of their
// demand. Any number of copies can share the database. NOTES.md lists the rules that must always
// hold.

import cores
import keys
import settings
import system
import server/config
import server/db { Db }
import server/http
import ./access { Role }
import ./accounts
import ./catalog
import ./database
import ./listings
import ./margins
import ./movements
import ./new_reviews
import ./overrides
import ./promotions
import ./reports
import ./reviews
import ./sales
import ./stock
import ./targets
import ./turns { Turns }

// Every route but the health check needs a token. access.tests checks which roles may call each.
claim before http.Router.adds(_, route, _) {
  route.entry is :credential | :staff or (route.text == "GET /healthz" and not route.writes)
}

fn add_routes(edit router: access.Router) {
  accounts.add_routes(edit router)
  catalog.add_routes(edit router)
  margins.add_routes(edit router)
  sales.add_routes(edit router)
  listings.add_routes(edit router)
  promotions.add_routes(edit router)
  reviews.add_routes(edit router)
  new_reviews.add_routes(edit router)
  reports.add_routes(edit router)
  movements.add_routes(edit router)
  stock.add_routes(edit router)
  targets.add_routes(edit router)
  overrides.add_routes(edit router)
  router.health("/healthz", () => true)
}

// HOSTS lists the names that the server answers to, and DATABASE_URL names the database.
pub fn main() {
  system.private_file_modes()  // so that this machine's other users can't read what it saves
  host = settings.host("HOST") else "127.0.0.1"
  port = settings.port("PORT") else 8080
  admin_token = Keys.get("ADMIN_TOKEN") else fail config.invalid("ADMIN_TOKEN", "it isn't set")
  if not keys.has_min_size(admin_token, 16) {
    fail config.invalid("ADMIN_TOKEN", "it's under 16 bytes, so it could be guessed")
  }

  http_config = http.Config { max_body: 65_536, staff_role: Int(Role.admin) }

  // Check the settings first, since a migration can't be undone.
  http_config.validate(host)

  // At serializable, other people's writes would keep making a large review start again. So reviews
  // and overrides share a lock (see access.stet), and a load only relies on rows that can't be
  // deleted.
  var opened = db.open_from_settings(db.all_read_committed())

  // Between two of a transaction's statements, its core may compute for four loads and a review.
  opened.idle_transaction_timeout = 1m
  opened.migrate<database.Migrations>()

  // Up to four cores serve requests. They share what's created above, and the database's
  // connections. Each has its own copy of anything that's created inside this call.
  with Turns = turns.Running() {
    cores.each(config.core_count(port), _ => {
      with Db = opened {
        http.serve(
          host,
          port,
          http_config,
          request => access.sign_in(request, admin_token),
          http.json_errors,
          add_routes,
          order: turns.EndingTurns {},
        )
      }
    })
  }
}
