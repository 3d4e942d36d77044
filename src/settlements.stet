// The routes that show a deposit's statement.
import time
import server/db { Tx }
import server/http
import server/row_ids { Id }
import server/verbs { Verbs }
import ./access { Leases, User }
import ./leases
import ./reports { Report }

pub fn add_routes(edit router: http.Router<Text>) {
  router.query("GET /leases/:id/statement", show_statement)
}

fn show_statement(user: User, edit tx: Tx, id: Id<Leases>) -> Report {
  lease = leases.find(user, edit tx, id)
  reports.draft(user, edit tx, lease, time.date(Clock.now()))
}
