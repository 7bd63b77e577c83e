// A museum's service that rebuilds visits from touch table taps, and ranks stories by attention.
// Any number of copies can share the database. NOTES.md lists the rules that must always hold.

import cores
import keys
import settings
import system
import server/config
import server/db { Db }
import server/http
import ./access { Bearer, Role }
import ./accounts
import ./calendar
import ./database
import ./exclusions
import ./galleries
import ./layouts
import ./report
import ./schedules
import ./stories
import ./taps
import ./touch_tables
import ./visit_lists

// Every tap is saved by the one handler that checks it.
claim never uses access.add_own_taps except [taps.upload]

// Reading taps back can take minutes, so it's only done where that leaves connections for uploads.
claim before access.taps(_) inside db.long_snapshot, visit_lists.list_visits { true }

// A route that's given longer to answer has the CPU time to match, which is the most that it can.
claim before http.Router.with(_, options, _) { options.time_limit is none or options.cpu == 60s }

fn add_routes(edit router: http.Router<Bearer>) {
  router.require_sign_in()

  // Names, exclusions and taps' numbers are unique, so a repeated write can't add anything twice.
  router.ignore_idempotency_keys()

  galleries.add_routes(edit router)
  accounts.add_routes(edit router)
  stories.add_routes(edit router)
  touch_tables.add_routes(edit router)
  taps.add_routes(edit router)
  layouts.add_routes(edit router)
  calendar.add_routes(edit router)
  schedules.add_routes(edit router)
  exclusions.add_routes(edit router)
  visit_lists.add_routes(edit router)
  report.add_routes(edit router)
  router.health("/healthz", () => true)
}

// HOSTS lists the names that the server answers to, and DATABASE_URL names the database.
pub fn main() {
  system.private_file_modes()  // so that this machine's other users can't read what it saves
  host = settings.host("HOST") else "127.0.0.1"
  port = settings.port("PORT") else 8080
  admin_token = Keys.get("ADMIN_TOKEN") else fail config.invalid("ADMIN_TOKEN", "it isn't set")
  if not keys.has_min_size(admin_token, 16) {
    fail config.invalid("ADMIN_TOKEN", "it's under 16 bytes, so it could be guessed")
  }

  http_config = http.Config { max_body: 1 << 20, staff_role: Int(Role.admin) }

  // Check the settings first, since a migration can't be undone.
  http_config.validate(host)

  // Transactions behave as if they ran one at a time, across all copies of the server. So what a
  // handler has checked is still true when it commits.
  var opened = db.open_from_settings(db.all_serializable())
  opened.migrate<database.Migrations>()

  // Up to four cores serve requests. They share what's created above, and the database's
  // connections. Each has its own copy of anything that's created inside this call.
  cores.each(config.core_count(port), _ => {
    with Db = opened, settings.Given = settings.give(visit_lists.database_for_lists(opened)) {
      http.serve(
        host,
        port,
        http_config,
        request => access.sign_in(request, admin_token),
        http.json_errors,
        add_routes,
      )
    }
  })
}
