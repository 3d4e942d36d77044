// Gathers what's on record about a lease, and has the rules make a statement of it.
import error
import format { Flat }
import json { Json }
import sql { Row }
import time { Date }
import server/db { Tx }
import server/row
import server/row_ids { Id }
import ./access { EndedLease, Items, Landlord, Leases, Lines, User }
import ./calendar
import ./leases { Lease }
import ./rules/charges { Evidence, Item, ItemHistory }
import ./rules/damage { Finding, LateRecord }
import ./rules/final_statement { Ages, FinalStatement }
import ./rules/holds { Hold, Limit }
import ./rules/life { Installation, Stay }
import ./rules/loose_ends { LooseEnd }
import ./rules/repairs { RepairLine }
import ./rules/statement { OpenEstimate, Statement }

pub data Names is Json, Row { apartment: Text, tenant: Text }

// A statement, with whose it is and when it's due. Settling saves one as JSON, so a change to
// any type in it has to keep reading the old ones.
pub data Report {
  lease_id: Id<Leases>,
  names: Flat<Names>,
  starts_on: Date,
  moved_out_on: Date,
  deadline: Date,
  settled_on: Date? = none,
  is_late: Bool,
  statement: Flat<Statement>,
  hold: Hold? = none,
}

pub Report is Json { is_saved = true }

// Returns the statement as it would be if the deposit were settled today.
pub fn draft(user: User, edit tx: Tx, lease: Lease, today: Date) -> Report {
  spec agreed = lease.terms.value

  // It has this lease's deposit and dates, and is late only after the last of its days to settle.
  claim if succeeds {
    result.lease_id == lease.id
      and result.statement.value.totals.deposit == agreed.deposit
      and agreed.moved_out_on == some(result.moved_out_on)
      and time.days_between(result.moved_out_on, result.deadline) == agreed.days_to_settle
      and result.is_late == (time.days_between(result.moved_out_on, today) > agreed.days_to_settle)
  }

  // The statement is the one that the rules made, so their claims hold of it.
  claim if succeeds {
    last statement.prepare(_, _, _) returned prepared and result.statement.value == prepared
  }

  // Items' ages are taken by its own dates.
  claim before statement.prepare(_, _, given) {
    given.stay.starts_on == agreed.starts_on
      and agreed.moved_out_on == some(given.stay.moved_out_on)
  }

  terms = lease.terms.value
  (some(moved_out_on), some(deadline)) = (terms.moved_out_on, terms.deadline())
    else fail error.conflict("the lease has no move-out date", code: "not_moved_out")

  approved = access.approved_lines(user, edit tx, EndedLease { id: lease.id, moved_out_on })
  evidence = Evidence {
    stay: Stay { starts_on: terms.starts_on, moved_out_on },
    findings: tx.all<Finding>(
      "select * from {access.findings(user)} where lease_id = {lease.id} order by id"
    ),
    lines: tx.all<RepairLine>("select * from {approved} matched order by id"),
  }

  histories = item_histories(user, edit tx, lease)
  Report {
    lease_id: lease.id,
    names: Flat(names(user, edit tx, lease)),
    starts_on: terms.starts_on,
    moved_out_on,
    deadline,
    is_late: today > deadline,
    statement: Flat(statement.prepare(terms.deposit, histories, evidence)),
  }
}

fn Report.ended_lease(self) -> EndedLease {
  EndedLease { id: @lease_id, moved_out_on: @moved_out_on }
}

// The estimates that need a bill and have no money held for them. A hold covers all or none.
pub fn Report.unheld_estimates(self) -> [OpenEstimate] {
  if @hold is none { @statement.value.estimates_needing_bill } else { [] }
}

// Whether settling as this report stands gives up money that a bill could still justify.
pub fn Report.gives_up_bills(self) -> Bool {
  not (@unheld_estimates().is_empty() and @statement.value.unpriced_damage.is_empty())
}

pub fn Report.late_records(self) -> List<LateRecord> {
  @statement.value.items.filter_map(
    entry => damage.late_record(try entry.comparison.move_in, @starts_on, calendar.time_zone())
  )
}

// A first statement, with what's saved beside it because its JSON doesn't show it.
pub data FullReport {
  report: Report,
  late_records: List<LateRecord>,  // Their days depend on the time zone.
  limits: Limits? = none,          // It has these just when it has a hold.
}

pub data Limits { items: List<Limit>, wording: LimitWording }

// Early letters only said that a limit was the sum of an item's shares, and they keep those words.
pub type LimitWording = each_limit | sum_of_shares

pub fn find_loose_ends(landlord: Landlord, edit tx: Tx, report: Report) -> List<LooseEnd> {
  // They're the ones that the rules find in this statement.
  claim if succeeds {
    last loose_ends.find(report.statement.value.items, _) returned found and result == found
  }

  loose_ends.find(
    report.statement.value.items,
    awaiting_approval(landlord, edit tx, report, except: []),
  )
}

// The items with an unapproved bill line that belongs to the report's lease.
fn awaiting_approval(
  landlord: Landlord,
  edit tx: Tx,
  report: Report,
  except: [Id<Lines>],
) -> List<Id<Items>> {
  unapproved = access.unapproved_lines(landlord, edit tx, report.ended_lease())
  tx.all<Id<Items>>("""
    select distinct item_id from {unapproved} matched
    where kind = 'bill' and id not in (select unnest({except}::bigint[]))
    """)
}

// A settled first statement, with its lease and the hold that it has.
pub data HeldReport {
  lease: Lease,
  report: Report,
  late_records: List<LateRecord>,
  hold: Hold,
  limits: List<Limit>,
}

// This is saved too. Its letter takes the names, records and uncorrected ages from the first one's.
pub data FinalReport {
  lease_id: Id<Leases>,
  deadline: Date,
  settled_on: Date? = none,
  is_late: Bool,
  statement: Flat<FinalStatement>,
}

pub FinalReport is Json { is_saved = true }

// Nothing can be held a second time, and a final statement has no unpriced damage.
pub fn FinalReport.gives_up_bills(self) -> Bool {
  not @statement.value.estimates_needing_bill.is_empty()
}

// Returns the final statement as it would be if it were settled today.
pub fn draft_final(user: User, edit tx: Tx, first: HeldReport, today: Date) -> FinalReport {
  // It's due on the day that the first statement gave, and is late only after that.
  claim if succeeds {
    result.lease_id == first.report.lease_id
      and result.deadline == first.hold.final_due_by
      and result.is_late == (time.days_between(first.hold.final_due_by, today) > 0)
  }

  // The rules made it, from the first statement, what that held and its limits.
  claim if succeeds {
    last final_statement.prepare(
      first.report.statement.value, first.hold.held, first.limits, _, _,
    ) returned prepared and result.statement.value == prepared
  }

  // Items' ages are taken by the first statement's dates.
  claim before final_statement.prepare(_, _, _, given, _) {
    given.stay.starts_on == first.report.starts_on
      and given.stay.moved_out_on == first.report.moved_out_on
  }

  ages = Ages {
    stay: Stay { starts_on: first.report.starts_on, moved_out_on: first.report.moved_out_on },
    histories: item_histories(user, edit tx, first.lease),
  }

  approved = access.approved_lines(user, edit tx, first.report.ended_lease())
  bills = tx.all<RepairLine>("select * from {approved} matched where kind = 'bill' order by id")
  FinalReport {
    lease_id: first.report.lease_id,
    deadline: first.hold.final_due_by,
    is_late: today > first.hold.final_due_by,
    statement: Flat(
      final_statement.prepare(
        first.report.statement.value, first.hold.held, first.limits, ages, bills,
      )
    ),
  }
}

pub fn find_final_loose_ends(
  landlord: Landlord,
  edit tx: Tx,
  first: HeldReport,
  final: FinalReport,
) -> List<LooseEnd> {
  // They're the ones that the rules find among the held items that aren't past their life.
  claim if succeeds {
    last loose_ends.find(
      final_statement.held_items_not_past_life(first.report.statement.value, final.statement.value),
      _,
    ) returned found and result == found
  }

  earlier = final_statement.earlier_bills(first.report.statement.value).map(line => line.id)
  loose_ends.find(
    final_statement.held_items_not_past_life(first.report.statement.value, final.statement.value),
    awaiting_approval(landlord, edit tx, first.report, except: earlier),
  )
}

fn names(user: User, edit tx: Tx, lease: Lease) -> Names {
  row.required(tx.one<Names>("""
    select apartment.name as apartment, account.name as tenant
    from {access.visible_apartments(user)} cross join {access.visible_accounts(user)}
    where apartment.id = {lease.apartment_id} and account.id = {lease.tenant_id}
    """))
}

data Installed is Row { item_id: Id<Items>, installation: Installation }

fn item_histories(user: User, edit tx: Tx, lease: Lease) -> List<ItemHistory> {
  items = access.visible_items(user).where("apartment_id = {lease.apartment_id}")
  installed = tx.all<Installed>(
    "select * from {access.visible_installations(user)} where item_id in (select id from {items})"
  )
  tx.all<Item>("select * from {items} order by room, id").map(item => ItemHistory {
    item,
    installations: installed.filter(each => each.item_id == item.id).map(each => each.installation),
  })
}
