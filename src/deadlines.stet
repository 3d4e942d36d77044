// The landlord's to-do list: each statement that isn't settled, and what to chase before its
// deadline.
import format { Flat }
import json { Json }
import sql { Row }
import time { Date }
import server/db { Page, Tx }
import server/http
import server/owned
import server/row_ids { Id }
import server/verbs { Verbs }
import ./access { Landlord, Leases }
import ./calendar
import ./final_settlements
import ./leases
import ./reports { Names }
import ./rules/charges { Item }
import ./rules/loose_ends { LooseEnd }
import ./rules/statement { OpenEstimate }

pub fn add_routes(edit router: http.Router<Text>) { router.query("GET /deadlines", list_deadlines) }

// Pages are short, since each entry takes a whole statement to work out.
type Paging = owned.Wanted<20>

type Stage = first | final

data Unsettled is Row { id: Id<Leases>, deadline: Date?, is_final: Bool }

data Reminder is Json {
  lease_id: Id<Leases>,
  names: Flat<Names>,
  stage: Stage,
  deadline: Date,
  days_left: Int,  // Negative once the deadline has passed.
  estimates_needing_bill: List<OpenEstimate>,
  unpriced_damage: List<Item>,
  loose_ends: List<LooseEnd>,
}

fn list_deadlines(landlord: Landlord, edit tx: Tx, paging: Paging) -> Page<Reminder> {
  today = calendar.today()
  unsettled: sql.Rows<Unsettled> = """
    select id, moved_out_on + days_to_settle as deadline, false as is_final
    from {access.all_leases(landlord)}
    where moved_out_on is not null
      and id not in (select lease_id from {access.all_settlements(landlord)})
    union all
    select lease_id, final_due_by, true from {access.all_holds(landlord)}
    where lease_id not in (select lease_id from {access.all_final_settlements(landlord)})
    """
  page = tx.page<Unsettled>(unsettled, "deadline, id", paging.page())

  var items = List<Reminder>()
  for entry in page.items {
    reminder = if entry.is_final {
      final_reminder(landlord, edit tx, entry.id, today)
    } else {
      first_reminder(landlord, edit tx, entry.id, today)
    }

    // Paging needs the deadline in SQL, where no claim reaches it.
    if entry.deadline != some(reminder.deadline) { panic("the list is sorted by another deadline") }
    items.push(reminder)
  }

  Page { items, next: page.next }
}

fn first_reminder(landlord: Landlord, edit tx: Tx, id: Id<Leases>, today: Date) -> Reminder {
  user = access.as_user(landlord)
  lease = leases.find(user, edit tx, id)
  report = reports.draft(user, edit tx, lease, today)
  Reminder {
    lease_id: report.lease_id,
    names: report.names,
    stage: :first,
    deadline: report.deadline,
    days_left: time.days_between(today, report.deadline),
    estimates_needing_bill: report.statement.value.estimates_needing_bill,
    unpriced_damage: report.statement.value.unpriced_damage,
    loose_ends: reports.find_loose_ends(landlord, edit tx, report),
  }
}

fn final_reminder(landlord: Landlord, edit tx: Tx, id: Id<Leases>, today: Date) -> Reminder {
  user = access.as_user(landlord)
  first = final_settlements.find_held(user, edit tx, id)
  report = reports.draft_final(user, edit tx, first, today)
  Reminder {
    lease_id: report.lease_id,
    names: first.report.names,
    stage: :final,
    deadline: report.deadline,
    days_left: time.days_between(today, report.deadline),
    estimates_needing_bill: report.statement.value.estimates_needing_bill,
    unpriced_damage: [],
    loose_ends: reports.find_final_loose_ends(landlord, edit tx, first, report),
  }
}
