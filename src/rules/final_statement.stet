// Accounts for the money that a first statement held. All that it knows of an item comes from that
// statement, so a later correction can't change what a tenant pays.
import json { Json }
import sql { Row }
import server/row_ids { Id }
import ../access { Lines }
import ./charges { Assessment, Charge, Item }
import ./holds
import ./repairs { RepairLine }
import ./statement { Statement, UnbilledEstimate }
import ./units { Usd }

pub data FinalTotals is Json, Row { held: Usd, deductions: Usd, refund: Usd, balance_owed: Usd }
pub data FinalItem is Json { item: Item, limit: Usd, bills: List<Charge>, deduction: Usd }

pub data FinalStatement is Json {
  totals: FinalTotals,
  items: List<FinalItem>,
  estimates_needing_bill: List<UnbilledEstimate>,
}

spec fn is_new_bill(line: RepairLine, first: Statement) -> Bool {
  line.kind == :bill and every entry in first.items {
    every charge in entry.bills { charge.line.id != line.id }
  }
}

spec fn needs_bill(open: UnbilledEstimate, first: Statement, lines: [RepairLine]) -> Bool {
  not any line in lines {
    is_new_bill(line, first)
      and line.item_id == open.item.id
      and line.contractor_id == open.estimate.line.contractor_id
      and line.visited_on >= open.estimate.line.visited_on
  }
}

// `lines` are the approved ones that belong to the lease now, in order of id.
pub fn prepare(first: Statement, held: Usd, lines: [RepairLine]) -> FinalStatement {
  // Every dollar held is refunded or deducted, and nobody is both refunded and billed.
  claim result.totals.held == held
  claim result.totals.deductions + result.totals.refund == held + result.totals.balance_owed
  claim result.totals.refund == 0 or result.totals.balance_owed == 0
  claim result.totals.refund >= 0 and result.totals.balance_owed >= 0

  // Every dollar kept is some held item's, and `charge_item` says what holds of each of those.
  claim result.totals.deductions == result.items.sum(entry => entry.deduction)
  claim result.items
    == holds.held_items(first).map(entry => charge_item(entry, first, new_bills(first, lines)))

  // No item costs the tenant more than the first statement told them that it could.
  claim every entry in result.items { entry.deduction <= holds.limit_for(first, entry.item) }

  // They don't pay for an estimate, for another item's bill, or for one that they've seen before.
  claim every entry in result.items {
    every charge in entry.bills {
      lines.has(charge.line)
        and is_new_bill(charge.line, first)
        and charge.line.item_id == entry.item.id
    }
  }

  claim result.estimates_needing_bill
    == first.estimates_needing_bill.filter(open => needs_bill(open, first, lines))

  bills = new_bills(first, lines)
  items = holds.held_items(first).map(entry => charge_item(entry, first, bills))
  deductions = items.sum(entry => entry.deduction)
  FinalStatement {
    totals: FinalTotals {
      held,
      deductions,
      refund: max(held - deductions, 0),
      balance_owed: max(deductions - held, 0),
    },
    items,
    estimates_needing_bill: first.estimates_needing_bill.filter(open => not is_billed(open, bills)),
  }
}

// These include the bills that cost the tenant nothing, which have no deduction on record.
pub fn earlier_bills(first: Statement) -> List<Id<Lines>> {
  claim every entry in first.items {
    every charge in entry.bills { result.has(charge.line.id) }
  }

  claim every id in result {
    any entry in first.items {
      any charge in entry.bills { charge.line.id == id }
    }
  }

  first.items.flat_map(entry => entry.bills.map(charge => charge.line.id))
}

fn new_bills(first: Statement, lines: [RepairLine]) -> List<RepairLine> {
  claim result == lines.filter(line => is_new_bill(line, first))

  earlier = Set.of(earlier_bills(first))
  prove every line in lines {
    (line.kind == :bill and not earlier.has(line.id)) == is_new_bill(line, first)
  }

  lines.filter(line => line.kind == :bill and not earlier.has(line.id))
}

fn is_billed(open: UnbilledEstimate, bills: [RepairLine]) -> Bool {
  bills.any(bill => bill.item_id == open.item.id and statement.answers(bill, open.estimate.line))
}

fn charge_item(entry: Assessment, first: Statement, bills: [RepairLine]) -> FinalItem {
  claim result.item == entry.item and result.limit == holds.limit_for(first, entry.item)

  // Its own bills are charged for the life that the first statement showed, up to its own limit.
  spec shares = bills
    .filter(line => line.item_id == entry.item.id)
    .map(line => charges.charge_for(line, entry.verdict, entry.life))
  claim result.bills == cut_to(result.limit, shares)
  claim result.deduction == result.bills.sum(charge => charge.tenant_share)
  claim result.deduction == min(result.limit, shares.sum(charge => charge.tenant_share))

  // Nobody pays more than a bill cost, for life that was already used, or for anything but new
  // damage.
  claim every charge in result.bills { charge.tenant_share <= charge.line.cost() }
  claim every charge in result.bills { charges.is_for_life_left(charge, entry.life) }
  claim if entry.verdict != :new_damage { result.deduction == 0 }
  claim every charge in result.bills {
    bills.has(charge.line) and charge.line.item_id == entry.item.id
  }

  limit = holds.limit_for(first, entry.item)
  uncut = bills
    .filter(line => line.item_id == entry.item.id)
    .map(line => charges.charge_for(line, entry.verdict, entry.life))
  charged = cut_to(limit, uncut)
  deduction = charged.sum(charge => charge.tenant_share)
  FinalItem { item: entry.item, limit, bills: charged, deduction }
}

// Each charge gets as much of the limit as those before it have left.
fn cut_to(limit: Usd, shares: [Charge]) -> List<Charge> {
  proved require limit >= 0
  claim result.size == shares.size
  claim every at in 0..shares.size {
    result[at].line == shares[at].line
      and result[at].tenant_share
        == min(shares[at].tenant_share, max(limit - shares[..at].sum(each => each.tenant_share), 0))
  }

  claim result.sum(each => each.tenant_share) == min(limit, shares.sum(each => each.tenant_share))

  var charged = List<Charge>(), left = limit
  for share in shares {
    tenant_share = min(share.tenant_share, left)
    charged.push(Charge { line: share.line, tenant_share })
    left -= tenant_share
  }

  charged
}
