// The landlord's to-do list: each unsettled deposit, and what to chase before its deadline.
import format { Flat }
import json { Json }
import sql { Row }
import time { Date }
import server/db { Page, Tx }
import server/http
import server/owned
import server/row_ids { Id }
import server/verbs { Verbs }
import ./access { Landlord, Leases }
import ./calendar
import ./leases
import ./reports { Names, Report }
import ./rules/charges { Item }
import ./rules/loose_ends { LooseEnd }
import ./rules/statement { UnbilledEstimate }

pub fn add_routes(edit router: http.Router<Text>) { router.query("GET /deadlines", list_deadlines) }

// Pages are short, since each entry takes a whole statement to work out.
type Paging = owned.Wanted<20>

data Unsettled is Row { id: Id<Leases>, deadline: Date? }

data Reminder is Json {
  lease_id: Id<Leases>,
  names: Flat<Names>,
  deadline: Date,
  days_left: Int,  // Negative once the deadline has passed.
  estimates_needing_bill: List<UnbilledEstimate>,
  unpriced_damage: List<Item>,
  loose_ends: List<LooseEnd>,
}

fn list_deadlines(landlord: Landlord, edit tx: Tx, paging: Paging) -> Page<Reminder> {
  (user, today) = (access.as_user(landlord), calendar.today())
  unsettled: sql.Rows<Unsettled> = """
    select id, moved_out_on + days_to_settle as deadline from {access.all_leases(landlord)}
    where moved_out_on is not null
      and id not in (select lease_id from {access.all_settlements(landlord)})
    """
  page = tx.page<Unsettled>(unsettled, "deadline, id", paging.page())

  var items = List<Reminder>()
  for entry in page.items {
    lease = leases.find(user, edit tx, entry.id)
    report = reports.draft(user, edit tx, lease, today)

    // Paging needs the deadline in SQL, where no claim reaches it.
    if entry.deadline != some(report.deadline) { panic("the list is sorted by another deadline") }
    items.push(reminder(report, reports.find_loose_ends(landlord, edit tx, report), today))
  }

  Page { items, next: page.next }
}

fn reminder(report: Report, take loose_ends: List<LooseEnd>, today: Date) -> Reminder {
  Reminder {
    lease_id: report.lease_id,
    names: report.names,
    deadline: report.deadline,
    days_left: time.days_between(today, report.deadline),
    estimates_needing_bill: report.statement.value.estimates_needing_bill,
    unpriced_damage: report.statement.value.unpriced_damage,
    loose_ends,
  }
}
