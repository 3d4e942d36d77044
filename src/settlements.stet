// Shows a deposit's statement, and settles it. Until then the statement follows the records, and
// afterward it's the copy that was saved.
import error
import format { Flat }
import json { AsText, Json }
import sql { Row }
import time { Date }
import server/db { Tx }
import server/http { Created }
import server/row_ids { Id }
import server/verbs { Verbs }
import ./access { Items, Landlord, Leases, Lines, User }
import ./calendar
import ./leases { Lease }
import ./letter
import ./reports { FullReport, Limits, Report }
import ./rules/charges { Charge }
import ./rules/damage { LateRecord }
import ./rules/holds { Hold, Limit }
import ./rules/statement { Statement, Totals }
import ./rules/units { Amount, Usd }
import ./waivers { Waivers }

pub fn add_routes(edit router: http.Router<Text>) {
  router.query("GET /leases/:id/statement", show_statement)
  router.query("GET /leases/:id/statement.txt", show_letter)
  router.change("POST /leases/:id/settlement", settle)
}

fn show_statement(user: User, edit tx: Tx, id: Id<Leases>) -> Report {
  lease = leases.find(user, edit tx, id)
  saved_report(user, edit tx, id) else reports.draft(user, edit tx, lease, calendar.today())
}

fn show_letter(user: User, edit tx: Tx, id: Id<Leases>) -> http.Response {
  lease = leases.find(user, edit tx, id)
  first = find_settled(user, edit tx, id) else full_draft(user, edit tx, lease)
  http.text(200, letter.write(first))
}

fn full_draft(user: User, edit tx: Tx, lease: Lease) -> FullReport {
  report = reports.draft(user, edit tx, lease, calendar.today())
  late_records = report.late_records()
  FullReport { report, late_records }
}

fn saved_report(user: User, edit tx: Tx, id: Id<Leases>) -> Report? {
  settlements = access.visible_settlements(user)
  tx.one<AsText<Report>>("select report from {settlements} where lease_id = {id}")?.value
}

data SavedReport is Row { report: AsText<Report>, late_records: AsText<List<LateRecord>> }

// Reads back all that `save` wrote for a letter or a final statement to use.
pub fn find_settled(user: User, edit tx: Tx, id: Id<Leases>) -> FullReport? {
  settlements = access.visible_settlements(user)
  saved =
    try tx.one<SavedReport>("select report, late_records from {settlements} where lease_id = {id}")
  limits = if saved.report.value.hold is none {
    none
  } else {
    some(saved_limits(user, edit tx, id))
  }

  FullReport {
    report: take saved.report.value,
    late_records: take saved.late_records.value,
    limits,
  }
}

data SavedLimit is Row { limit: Limit, is_in_letter: Bool }

// A hold's rows are saved together, so they agree on its letter.
fn saved_limits(user: User, edit tx: Tx, id: Id<Leases>) -> Limits {
  rows = tx.all<SavedLimit>("select * from {access.visible_held_items(user)} where lease_id = {id}")
  Limits {
    items: rows.map(row => row.limit),
    wording: if rows.any(row => row.is_in_letter) { :each_limit } else { :sum_of_shares },
  }
}

// With a Flat<Waivers> here, a 400 wouldn't always name the request's first bad field.
data Decision is Json {
  waive_unbilled: Bool = false,
  waive_loose_ends: Bool = false,
  hold: Bool = false,
}

fn Decision.waivers(self) -> Waivers {
  Waivers { waive_unbilled: @waive_unbilled, waive_loose_ends: @waive_loose_ends }
}

data Settlement is Json, Row { lease_id: Id<Leases>, settled_on: Date, totals: Totals }
data Receipt is Json { settlement: Flat<Settlement>, hold: Hold? }

fn settle(landlord: Landlord, edit tx: Tx, id: Id<Leases>, decision: Decision) -> Created<Receipt> {
  // What's saved is the statement that was just worked out, with only the day and any hold added.
  claim before save(_, _, saved, report) {
    last reports.draft(_, _, _, _) returned worked_out
      and report == Report { ..worked_out, settled_on: saved.settled_on, hold: report.hold }
      and saved.totals == report.statement.value.totals
      and saved.lease_id == id
  }

  // It was worked out for the lease that was asked for, on the day that it's dated, which is today.
  claim before save(_, _, saved, _) {
    last leases.find(_, _, id) returned found
      and last reports.draft(_, _, found, saved.settled_on) returned _
      and last calendar.today() returned now
      and saved.settled_on == now
  }

  // Money is held only if the landlord asked, and then as the rules say.
  claim before save(_, _, saved, report) {
    report.hold
      == if decision.hold { holds.place(report.statement.value, saved.settled_on) } else { none }
  }

  // It isn't saved before the move-out, or while bills are outstanding unless they're waived. A
  // hold stands in for that waiver only if all of the damage has a price.
  claim before save(_, _, saved, report) {
    report.moved_out_on <= saved.settled_on
      and (decision.waive_unbilled
        or not report.statement.value.awaits_bills()
        or (report.hold is not none and report.statement.value.unpriced_damage.is_empty()))
  }

  // Nor is it saved while that statement has a loose end, unless those are waived.
  claim before save(_, _, _, report) {
    decision.waive_loose_ends
      or (last reports.find_loose_ends(_, _, report) returned found and found.is_empty())
  }

  claim if succeeds {
    last save(_, _, saved, report) returned _
      and result.value.settlement.value == saved
      and result.value.hold == report.hold
  }

  (user, today) = (access.as_user(landlord), calendar.today())
  lease = leases.find(user, edit tx, id)
  if saved_report(user, edit tx, id) is not none {
    fail error.conflict("the deposit is already settled", code: "settled")
  }

  draft = reports.draft(user, edit tx, lease, today)
  if draft.moved_out_on > today {
    fail error.conflict("the move-out date hasn't come", code: "not_moved_out")
  }

  statement = draft.statement.value
  hold = if decision.hold { holds.place(statement, today) } else { none }
  settlement = Settlement { lease_id: id, settled_on: today, totals: statement.totals }
  report = Report { ..draft, settled_on: today, hold }
  waivers = decision.waivers()
  waivers.check_bills(report.gives_up_bills(), "some damage")
  waivers.check_loose_ends(reports.find_loose_ends(landlord, edit tx, report))
  save(landlord, edit tx, settlement, report)
  Created(Receipt { settlement: Flat(settlement), hold })
}

data SettlementRow is Row {
  settlement: Settlement,
  report: AsText<Report>,
  late_records: AsText<List<LateRecord>>,
  move_out_utc_offset: Duration,
}

data Deduction is Row {
  line_id: Id<Lines>,
  lease_id: Id<Leases>,
  amount: Amount,
  visit_utc_offset: Duration,
  is_final: Bool = false,
}

// The totals and deductions are also saved as columns, so that the database can enforce their
// rules. The offsets tell it when the days that those rules compare began.
fn save(landlord: Landlord, edit tx: Tx, settlement: Settlement, report: Report) {
  tx.insert(access.all_settlements(landlord), SettlementRow {
    settlement,
    report: AsText(report),
    late_records: AsText(report.late_records()),
    move_out_utc_offset: calendar.utc_offset(report.moved_out_on),
  })

  bills = report.statement.value.items.flat_map(entry => entry.bills)
  save_deductions(landlord, edit tx, settlement.lease_id, bills, is_final: false)
  if report.hold is some(hold) {
    save_hold(
      landlord,
      edit tx,
      HoldRow { lease_id: settlement.lease_id, hold },
      report.statement.value,
    )
  }
}

// Both statements' deductions are in one table, whose key keeps a line from being charged twice.
pub fn save_deductions(
  landlord: Landlord,
  edit tx: Tx,
  lease_id: Id<Leases>,
  bills: [Charge],
  is_final: Bool,
) {
  deductions = bills.filter(charge => charge.tenant_share > 0).map(charge => Deduction {
    line_id: charge.line.id,
    lease_id,
    amount: charge.tenant_share,
    visit_utc_offset: calendar.utc_offset(charge.line.visited_on),
    is_final,
  })

  _ = tx.insert_all(access.all_deductions(landlord), deductions)
}

data HoldRow is Row { lease_id: Id<Leases>, hold: Hold }

data HeldItem is Row {
  lease_id: Id<Leases>,
  item_id: Id<Items>,
  charge_limit: Usd,
  days_left: Int,
  total_days: Int,
  is_in_letter: Bool,
}

// The limits are read back from here. The database also holds a final statement to these lives,
// since an item's installations can change.
fn save_hold(landlord: Landlord, edit tx: Tx, row: HoldRow, first: Statement) {
  items = holds.held_items(first).map(entry => {
    life = entry.life else panic("only an item with life left has an estimate that needs a bill")
    HeldItem {
      lease_id: row.lease_id,
      item_id: entry.item.id,
      charge_limit: holds.limit_for(first, entry.item),
      days_left: life.days_left,
      total_days: life.total_days,
      is_in_letter: true,
    }
  })

  tx.insert(access.all_holds(landlord), row)
  _ = tx.insert_all(access.all_held_items(landlord), items)
}
