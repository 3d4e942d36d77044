// Shows the final statement of a deposit that was settled with a hold, and settles it. Until then
// it follows the bills and the items' ages, and afterward it's the copy that was saved.
import error
import json { AsText, Json }
import sql { Row }
import time { Date }
import server/db { Tx }
import server/http { Created }
import server/row_ids { Id }
import server/verbs { Verbs }
import ./access { Landlord, Leases, User }
import ./calendar
import ./leases
import ./letter
import ./reports { FinalReport, HeldReport }
import ./rules/final_statement { FinalTotals }
import ./settlements
import ./waivers { Waivers }

pub fn add_routes(edit router: http.Router<Text>) {
  router.query("GET /leases/:id/final", show_final)
  router.query("GET /leases/:id/final.txt", show_letter)
  router.change("POST /leases/:id/final", settle)
}

pub fn find_held(user: User, edit tx: Tx, id: Id<Leases>) -> HeldReport {
  claim if succeeds {
    last settlements.find_settled(_, _, id) returned some(saved)
      and result.report == saved.report
      and saved.report.hold == some(result.hold)
      and saved.limits?.items == some(result.limits)
  }

  lease = leases.find(user, edit tx, id)
  if settlements.find_settled(user, edit tx, id) is some(first)
      and first.report.hold is some(hold)
      and first.limits is some(limits) {
    return HeldReport {
      lease,
      report: first.report,
      late_records: first.late_records,
      hold,
      limits: limits.items,
    }
  }

  fail error.conflict("the deposit hasn't been settled with a hold", code: "no_hold")
}

fn show_final(user: User, edit tx: Tx, id: Id<Leases>) -> FinalReport {
  saved_final(user, edit tx, id)
    else reports.draft_final(user, edit tx, find_held(user, edit tx, id), calendar.today())
}

fn show_letter(user: User, edit tx: Tx, id: Id<Leases>) -> http.Response {
  first = find_held(user, edit tx, id)
  final =
    saved_final(user, edit tx, id) else reports.draft_final(user, edit tx, first, calendar.today())
  http.text(200, letter.write_final(final, first))
}

fn saved_final(user: User, edit tx: Tx, id: Id<Leases>) -> FinalReport? {
  finals = access.visible_final_settlements(user)
  tx.one<AsText<FinalReport>>("select report from {finals} where lease_id = {id}")?.value
}

data FinalSettlement is Json, Row { lease_id: Id<Leases>, settled_on: Date, totals: FinalTotals }

fn settle(
  landlord: Landlord,
  edit tx: Tx,
  id: Id<Leases>,
  waivers: Waivers,
) -> Created<FinalSettlement> {
  // What's saved is the statement that was just worked out, with only the day of settling added.
  claim before save(_, _, saved, report, _) {
    last reports.draft_final(_, _, _, _) returned worked_out
      and report == FinalReport { ..worked_out, settled_on: saved.settled_on }
      and saved.totals == report.statement.value.totals
      and saved.lease_id == id
  }

  // It was worked out from this lease's first statement, on the day that it's dated, which is
  // today.
  claim before save(_, _, saved, _, _) {
    last find_held(_, _, id) returned found
      and last reports.draft_final(_, _, found, saved.settled_on) returned _
      and last calendar.today() returned now
      and saved.settled_on == now
  }

  // It isn't saved while an estimate needs a bill or there's a loose end, unless that's waived.
  claim before save(_, _, _, report, _) {
    waivers.waive_unbilled or report.statement.value.estimates_needing_bill.is_empty()
  }

  claim before save(_, _, _, report, _) {
    waivers.waive_loose_ends
      or (last find_held(_, _, id) returned found
        and last reports.find_final_loose_ends(_, _, found, report) returned ends
        and ends.is_empty())
  }

  claim if succeeds {
    last save(_, _, saved, _, _) returned _ and result.value == saved
  }

  (user, today) = (access.as_user(landlord), calendar.today())
  first = find_held(user, edit tx, id)
  if saved_final(user, edit tx, id) is not none {
    fail error.conflict("the final statement is already settled", code: "settled")
  }

  draft = reports.draft_final(user, edit tx, first, today)
  settlement = FinalSettlement {
    lease_id: id,
    settled_on: today,
    totals: draft.statement.value.totals,
  }

  report = FinalReport { ..draft, settled_on: today }
  waivers.check_bills(report.gives_up_bills(), "a held estimate")
  waivers.check_loose_ends(reports.find_final_loose_ends(landlord, edit tx, first, report))
  save(landlord, edit tx, settlement, report, first.report.moved_out_on)
  Created(settlement)
}

data FinalRow is Row {
  settlement: FinalSettlement,
  report: AsText<FinalReport>,
  move_out_utc_offset: Duration,
}

// The zone may have changed since the first statement, so this has its own offset for the move-out.
fn save(
  landlord: Landlord,
  edit tx: Tx,
  settlement: FinalSettlement,
  report: FinalReport,
  moved_out_on: Date,
) {
  tx.insert(access.all_final_settlements(landlord), FinalRow {
    settlement,
    report: AsText(report),
    move_out_utc_offset: calendar.utc_offset(moved_out_on),
  })

  bills = report.statement.value.items.flat_map(entry => entry.bills)
  settlements.save_deductions(landlord, edit tx, settlement.lease_id, bills, is_final: true)
}
