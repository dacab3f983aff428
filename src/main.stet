// A service that finds the failed diode in a pinball machine's grid of switches. Any number of
// copies can share the database. NOTES.md lists the rules that must always hold.

import cores
import keys
import settings
import system
import server/config
import server/db { Db }
import server/http
import ./access { Login, Role }
import ./accounts
import ./database
import ./logbook
import ./machines
import ./repairs
import ./report
import ./rest_route

// Only these functions write to the database.
claim never uses Db.write except [
  accounts.add_account,
  accounts.replace_token,
  machines.add_machine,
  machines.delete_machine,
  rest_route.set_rest,
  logbook.log_test,
  logbook.withdraw_test,
  repairs.repair,
]

fn add_routes(edit router: http.Router<Login>) {
  // Every route but the health check needs a token.
  claim before http.Router.adds(_, route, _) {
    route.entry is :credential | :maybe_staff | :staff or route.text == "GET /healthz"
  }

  // An apprentice can call no route that writes, except to log a test or to withdraw some.
  claim before http.Router.adds(_, route, _) {
    not route.writes
      or route.entry is :staff
      or route.text == "POST /machines/:id/tests"
      or route.text == "DELETE /machines/:id/tests/:test_id"
      or route.text == "POST /machines/:id/repair"
  }

  accounts.add_routes(edit router)
  machines.add_routes(edit router)
  rest_route.add_routes(edit router)
  logbook.add_routes(edit router)
  repairs.add_routes(edit router)
  report.add_routes(edit router)
  router.health("/healthz", () => true)
}

// HOSTS lists the names that the server answers to, and DATABASE_URL names the database.
fn main() {
  // The routes that are served for staff are for restorers alone.
  claim before http.serve(config: served) { served.staff_role == Int(Role.restorer) }

  system.private_file_modes()  // so that this machine's other users can't read what it saves
  host = settings.host("HOST") else "127.0.0.1"
  port = settings.port("PORT") else 8080
  admin_token = Keys.get("ADMIN_TOKEN") else fail config.invalid("ADMIN_TOKEN", "it isn't set")
  if not keys.has_min_size(admin_token, 16) {
    fail config.invalid("ADMIN_TOKEN", "it's under 16 bytes, so it could be guessed")
  }

  http_config = http.Config { max_body: 65_536, staff_role: Int(Role.restorer) }

  // Check the settings first, since a migration can't be undone.
  http_config.validate(host)

  // Transactions behave as if they ran one at a time, across all copies of the server. So what a
  // handler has checked is still true when it commits.
  var opened = db.open_from_settings(db.all_serializable())
  opened.migrate<database.Migrations>()

  // Up to four cores serve requests. They share what's created above, and the database's
  // connections. Each has its own copy of anything that's created inside this call.
  cores.each(config.core_count(port), _ => {
    with Db = opened {
      http.serve(
        host,
        port,
        http_config,
        request => access.sign_in(request, admin_token),
        http.json_errors,
        add_routes,
      )
    }
  })
}
