// Shows the final statement of a deposit that was settled with a hold.
import error
import server/db { Tx }
import server/http
import server/row_ids { Id }
import server/verbs { Verbs }
import ./access { Leases, User }
import ./calendar
import ./leases
import ./reports { FinalReport, HeldReport }
import ./settlements

pub fn add_routes(edit router: http.Router<Text>) {
  router.query("GET /leases/:id/final", show_final)
}

pub fn find_held(user: User, edit tx: Tx, id: Id<Leases>) -> HeldReport {
  _ = leases.find(user, edit tx, id)
  if settlements.saved_report(user, edit tx, id) is some(report) and report.hold is some(hold) {
    return HeldReport { report, hold }
  }

  fail error.conflict("the deposit hasn't been settled with a hold", code: "no_hold")
}

fn show_final(user: User, edit tx: Tx, id: Id<Leases>) -> FinalReport {
  reports.draft_final(user, edit tx, find_held(user, edit tx, id), calendar.today())
}
