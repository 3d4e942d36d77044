// Shows the final statement of a deposit that was settled with a hold.
import error
import server/db { Tx }
import server/http
import server/row_ids { Id }
import server/verbs { Verbs }
import ./access { Leases, User }
import ./calendar
import ./leases
import ./letter
import ./reports { FinalReport, HeldReport }
import ./settlements

pub fn add_routes(edit router: http.Router<Text>) {
  router.query("GET /leases/:id/final", show_final)
  router.query("GET /leases/:id/final.txt", show_letter)
}

pub fn find_held(user: User, edit tx: Tx, id: Id<Leases>) -> HeldReport {
  _ = leases.find(user, edit tx, id)
  if settlements.saved_report(user, edit tx, id) is some(report) and report.hold is some(hold) {
    return HeldReport { report, hold }
  }

  fail error.conflict("the deposit hasn't been settled with a hold", code: "no_hold")
}

fn show_final(user: User, edit tx: Tx, id: Id<Leases>) -> FinalReport {
  reports.draft_final(user, edit tx, find_held(user, edit tx, id), calendar.today())
}

fn show_letter(user: User, edit tx: Tx, id: Id<Leases>) -> http.Response {
  first = find_held(user, edit tx, id)
  final = reports.draft_final(user, edit tx, first, calendar.today())
  late_records =
    settlements.saved_late_records(user, edit tx, id) else panic("a deposit with a hold is settled")
  http.text(200, letter.write_final(final, first.report, late_records))
}
