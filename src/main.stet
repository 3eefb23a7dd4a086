// A potters' cooperative's service, which turns tea stalls' standing orders into daily deliveries.
// Any number of copies can share the database. NOTES.md lists the rules that must always hold.

import cores
import error
import keys
import settings
import system
import tzdata
import zone { Zone }
import server/config
import server/db { Db, Tx }
import server/http
import ./access
import ./accounts
import ./bills
import ./database
import ./deliveries
import ./order_lines
import ./orders
import ./owed
import ./pauses
import ./rounds
import ./stalls
import ./stock

// The database ties the stock to the firings and the stocktakes, so no other route may make up one
// of those to cover the cups that it takes.
claim never uses access.firings except [stock.add_firing, stock.list_firings]
claim never uses access.stocktakes except [stock.take_stock]

fn add_routes(edit router: http.Router<Text>) {
  accounts.add_routes(edit router)
  stalls.add_routes(edit router)
  orders.add_routes(edit router)
  pauses.add_routes(edit router)
  order_lines.add_routes(edit router)
  stock.add_routes(edit router)
  rounds.add_routes(edit router)
  deliveries.add_routes(edit router)
  owed.add_routes(edit router)
  bills.add_routes(edit router)
  router.health("/healthz", () => true)
}

// A route refuses a bad request itself, so a write that breaks a constraint is a bug. The library
// would answer 400 or 409, which a caller or a test would take for an ordinary refusal.
fn reply_to_error(request: http.Request, failure: error.Error) -> http.Response {
  if failure.cause is :constraint(name) | :foreign_key(name) {
    Log.line("A transaction was rolled back, because it broke the constraint {name}.")
    return http.json_errors(request, error.new(500))
  }

  http.json_errors(request, failure)
}

// HOSTS lists the names that the server answers to, and DATABASE_URL names the database.
fn main() { serve(bills.Limits {}) }

// Tests call this with small limits.
pub fn serve(bill_limits: bills.Limits) {
  system.private_file_modes()  // so that this machine's other users can't read what it saves
  host = settings.host("HOST") else "127.0.0.1"
  port = settings.port("PORT") else 8080
  admin_token = Keys.get("ADMIN_TOKEN") else fail config.invalid("ADMIN_TOKEN", "it isn't set")
  if not keys.has_min_size(admin_token, 16) {
    fail config.invalid("ADMIN_TOKEN", "it's under 16 bytes, so it could be guessed")
  }

  time_zone = settings.parsed("TIME_ZONE", tzdata.load, "a time zone, such as Asia/Kolkata")
    else Zone.new_utc()

  http_config = http.Config { max_body: 65_536 }

  // Check the settings first, since a migration can't be undone.
  http_config.validate(host)

  // Transactions behave as if they ran one at a time, across all copies of the server. So what a
  // handler has checked is still true when it commits.
  var opened = db.open_from_settings(db.all_serializable())

  // A round or a week's bills conflicts with almost any write, so the others have to wait while it
  // runs. The largest takes a few seconds, unless it has a backlog of late counts. A write can wait
  // for half of its own limit of 30 s.
  opened.max_write_pause = 15s
  opened.migrate<database.Migrations>()

  // Up to four cores serve requests. They share what's created above, and the database's
  // connections. Each has its own copy of anything that's created inside this call.
  cores.each(config.core_count(port), _ => {
    with Db = opened,
        settings.Given = settings.give(time_zone),
        settings.Given = settings.give(bill_limits) {
      http.serve(
        host,
        port,
        http_config,
        request => access.sign_in(request, admin_token),
        reply_to_error,
        add_routes,
      )
    }
  })
}
