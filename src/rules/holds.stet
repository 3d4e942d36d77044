// Decides how much of a refund is held until the bills for its estimates come.
import json { Json }
import sql { Row }
import time { Date }
import server/row_ids { Id }
import ../access { Accounts, Items }
import ./charges { Assessment, Item }
import ./statement { Statement, OpenEstimate }
import ./units { Usd }

const days_to_final = 30

pub data Hold is Json, Row { held: Usd, paid_now: Usd, final_due_by: Date }

// An item's limit, as it was saved with its hold. It's never worked out again, since the rule that
// set it may have changed.
pub data Limit is Row { item_id: Id<Items>, charge_limit: Usd } where charge_limit >= 0

// A hold is for all of the estimates that its statement lists as needing a bill.
pub fn held_items(first: Statement) -> List<Assessment> {
  claim result == first.items.filter(entry => has_estimate(first, entry.item))

  first.items.filter(
    entry => first.estimates_needing_bill.any(open => open.item.id == entry.item.id)
  )
}

pub spec fn has_estimate(first: Statement, item: Item) -> Bool {
  any open in first.estimates_needing_bill { open.item.id == item.id }
}

// The cents that the tenant would pay if that contractor did all that they've estimated.
spec fn shares_from(contractor: Id<Accounts>, estimates: [OpenEstimate]) -> Int {
  estimates.sum(open => if open.estimate.line.contractor_id == contractor {
    open.estimate.tenant_share.units
  } else {
    0
  })
}

// The most that a final statement may charge for an item.
pub fn limit_for(first: Statement, item: Item) -> Usd {
  spec own = first.estimates_needing_bill.filter(open => open.item.id == item.id)

  // The tenant never answers for more than one contractor's price.
  claim result == 0 or any open in own {
    result.units == shares_from(open.estimate.line.contractor_id, own)
  }

  // Whichever of them does the job, the limit covers their price.
  claim every open in own {
    result.units >= shares_from(open.estimate.line.contractor_id, own)
  }

  claim result >= 0

  estimates = first.estimates_needing_bill.filter(open => open.item.id == item.id)
  contractors = Set.of(estimates.map(open => open.estimate.line.contractor_id)).keys()
  prices = contractors.map(contractor => price_from(contractor, estimates))
  prove every open in estimates { contractors.has(open.estimate.line.contractor_id) }
  prove every contractor in contractors { prices.has(price_from(contractor, estimates)) }
  prices.max() else 0
}

fn price_from(contractor: Id<Accounts>, estimates: [OpenEstimate]) -> Usd {
  claim result.units == shares_from(contractor, estimates)

  estimates
    .filter(open => open.estimate.line.contractor_id == contractor)
    .sum(open => open.estimate.tenant_share)
}

pub fn place(first: Statement, settled_on: Date) -> Hold? {
  claim (result is none) == first.estimates_needing_bill.is_empty()
  claim if result is some(hold) {
    hold.held
        == min(held_items(first).sum(entry => limit_for(first, entry.item)), first.totals.refund)
      and time.days_between(settled_on, hold.final_due_by) == 30
  }

  // Holding loses none of the refund, and never takes money that the tenant would have to send.
  claim if result is some(hold) {
    hold.held + hold.paid_now == first.totals.refund and hold.paid_now >= 0
  }

  claim if result is some(hold) and first.totals.refund >= 0 { hold.held >= 0 }

  if first.estimates_needing_bill.is_empty() { return none }
  limits = held_items(first).sum(entry => limit_for(first, entry.item))
  held = min(limits, first.totals.refund)
  Hold {
    held,
    paid_now: first.totals.refund - held,
    final_due_by: settled_on.plus_days(days_to_final) else panic("today is far from the year 9999"),
  }
}
