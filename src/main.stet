// A landlord's service for settling deposits. Any number of copies can share the database.
// NOTES.md lists the rules that must always hold, and README.md says what checks each of them.

import cores
import keys
import settings
import system
import server/config
import server/db { Db }
import server/http
import ./access { Role }
import ./accounts
import ./apartments
import ./calendar
import ./database
import ./deadlines
import ./documents
import ./final_settlements
import ./inspections
import ./leases
import ./settlements

// Each write leaves its reply in the database for a day, even one that removes rows. So if a tenant
// or a contractor may make it, it needs a quota or a rate, and then goes in this list.
spec fn has_limit(route: Str) -> Bool {
  route is "POST /leases/:id/inspections" | "POST /contractors/:id/documents"
    | "DELETE /documents/:id"
}

fn add_routes(edit router: http.Router<Text>) {
  claim before http.Router.adds(_, route, _) {
    not route.writes or route.entry is :staff or has_limit(route.text)
  }

  accounts.add_routes(edit router)
  apartments.add_routes(edit router)
  leases.add_routes(edit router)
  inspections.add_routes(edit router)
  documents.add_routes(edit router)

  // The largest statement takes about 300 ms, which is over the usual limit.
  router.with(http.Options { cpu: 3s }, group => {
    settlements.add_routes(edit group)
    final_settlements.add_routes(edit group)
    deadlines.add_routes(edit group)
  })

  router.health("/healthz", () => true)
}

// HOSTS lists the names that the server answers to, DATABASE_URL names the database, and TIME_ZONE
// says where a day ends.
fn main() {
  system.private_file_modes()  // so that this machine's other users can't read what it saves
  host = settings.host("HOST") else "127.0.0.1"
  port = settings.port("PORT") else 8080
  time_zone = calendar.read_setting()
  landlord_token =
    Keys.get("LANDLORD_TOKEN") else fail config.invalid("LANDLORD_TOKEN", "it isn't set")
  if not keys.has_min_size(landlord_token, 16) {
    fail config.invalid("LANDLORD_TOKEN", "it's under 16 bytes, so it could be guessed")
  }

  http_config = http.Config { max_body: 65_536, staff_role: Int(Role.landlord) }

  // Check the settings first, since a migration can't be undone.
  http_config.validate(host)

  // Transactions behave as if they ran one at a time, across all copies of the server. So what a
  // handler has checked is still true when it commits.
  var opened = db.open_from_settings(db.all_serializable())
  opened.migrate<database.Migrations>()

  // Up to four cores serve requests. They share what's created above, and the database's
  // connections. Each has its own copy of anything that's created inside this call.
  cores.each(config.core_count(port), _ => {
    with Db = opened, settings.Given = settings.give(time_zone) {
      http.serve(
        host,
        port,
        http_config,
        request => access.sign_in(request, landlord_token),
        http.json_errors,
        add_routes,
      )
    }
  })
}
