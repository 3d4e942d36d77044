// Accounts for the money that a first statement held. An item's records come from that statement,
// and a later correction to its life can only lower what a tenant pays.
import json { Json }
import sql { Row }
import time
import ./charges { Assessment, Charge, Item, ItemHistory }
import ./holds { Limit }
import ./life { Life, Stay }
import ./repairs { RepairLine }
import ./statement { Statement, OpenEstimate }
import ./units { Usd }

pub data FinalTotals is Json, Row { held: Usd, deductions: Usd, refund: Usd, balance_owed: Usd }

pub data FinalItem is Json {
  item: Item,
  limit: Usd,
  corrected_life: Life? = none,  // This is used in place of the first statement's.
  bills: List<Charge>,
  deduction: Usd,
}

pub fn FinalItem.is_past_life(self) -> Bool { @corrected_life?.days_left == 0 }

pub data FinalStatement is Json {
  totals: FinalTotals,
  items: List<FinalItem>,
  estimates_needing_bill: List<OpenEstimate>,
}

// The installations that are on record now, and the dates by which their ages are taken.
pub data Ages { stay: Stay, histories: List<ItemHistory> }

// Whether the records now show that the item had no life left on the move-out day.
spec fn is_past_life_on_record(item: Item, ages: Ages) -> Bool {
  ages.histories.first_where(each => each.item.id == item.id) is some(history)
    and life.left_behind(history.installations, ages.stay) is some(installation)
    and installation.worn_out_on() <= ages.stay.moved_out_on
}

spec fn is_new_bill(line: RepairLine, first: Statement) -> Bool {
  line.kind == :bill and every entry in first.items {
    every charge in entry.bills { charge.line.id != line.id }
  }
}

// Whether the first statement's bills and the new ones come to no more than half of an estimate.
spec fn needs_bill(open: OpenEstimate, first: Statement, lines: [RepairLine]) -> Bool {
  earlier = first.items.flat_map(entry => entry.bills.map(charge => charge.line))
  bills = earlier + lines.filter(line => is_new_bill(line, first))
  2 * bills.sum(bill => statement.billed_toward(bill, open.estimate.line, open.item))
    <= open.estimate.line.amount.units
}

// `lines` are the approved ones that belong to the lease now, in order of id.
pub fn prepare(
  first: Statement,
  held: Usd,
  limits: [Limit],
  ages: Ages,
  lines: [RepairLine],
) -> FinalStatement {
  require holds.held_items(first).all(entry => limits.any(limit => limit.item_id == entry.item.id))

  // Every dollar held is refunded or deducted, and nobody is both refunded and billed.
  claim result.totals.held == held
  claim result.totals.deductions + result.totals.refund == held + result.totals.balance_owed
  claim result.totals.refund == 0 or result.totals.balance_owed == 0
  claim result.totals.refund >= 0 and result.totals.balance_owed >= 0

  // Every dollar kept is some held item's, and `charge_item` says what holds of each of those.
  claim result.totals.deductions == result.items.sum(entry => entry.deduction)
  spec unseen = lines.filter(line => is_new_bill(line, first))
  claim result.items == holds.held_items(first)
    .map(entry => charge_item(entry, limit_of(entry.item, limits), ages, unseen))

  // No item costs the tenant more than the first statement told them that it could.
  claim every entry in result.items {
    any limit in limits {
      limit.item_id == entry.item.id and entry.deduction <= limit.charge_limit
    }
  }

  // Nor is one charged that the records show was past its useful life.
  claim every entry in result.items {
    if is_past_life_on_record(entry.item, ages) { entry.deduction == 0 }
  }

  // They don't pay for an estimate, for another item's bill, or for one that they've seen before.
  claim every entry in result.items {
    every charge in entry.bills {
      lines.has(charge.line)
        and is_new_bill(charge.line, first)
        and charge.line.item_id == entry.item.id
    }
  }

  claim result.estimates_needing_bill == first.estimates_needing_bill.filter(
    open => not is_past_life(open.item, result.items) and needs_bill(open, first, lines)
  )

  earlier = earlier_bills(first)
  prove every line in lines {
    (line.kind == :bill and earlier.all(each => each.id != line.id)) == is_new_bill(line, first)
  }

  bills = new_bills(earlier, lines)
  prove bills == unseen
  all_bills = earlier + bills
  items = holds.held_items(first)
    .map(entry => charge_item(entry, limit_of(entry.item, limits), ages, bills))
  deductions = items.sum(entry => entry.deduction)
  FinalStatement {
    totals: FinalTotals {
      held,
      deductions,
      refund: max(held - deductions, 0),
      balance_owed: max(deductions - held, 0),
    },
    items,
    estimates_needing_bill: first.estimates_needing_bill.filter(
      open => not is_past_life(open.item, items)
        and statement.is_at_most_half_billed(open.estimate.line, open.item, all_bills)
    ),
  }
}

// These are the held items that can still have a loose end.
pub fn held_items_not_past_life(first: Statement, final: FinalStatement) -> List<Assessment> {
  claim result == holds.held_items(first).filter(entry => every each in final.items {
    each.item.id != entry.item.id or each.corrected_life?.days_left != 0
  })

  holds.held_items(first).filter(entry => not is_past_life(entry.item, final.items))
}

fn is_past_life(item: Item, items: [FinalItem]) -> Bool {
  claim result == any entry in items {
    entry.item.id == item.id and entry.corrected_life is some(left) and left.days_left == 0
  }

  items.any(entry => entry.item.id == item.id and entry.is_past_life())
}

// These include the bills that cost the tenant nothing, which have no deduction on record.
pub fn earlier_bills(first: Statement) -> List<RepairLine> {
  claim every entry in first.items {
    every charge in entry.bills { result.has(charge.line) }
  }

  claim every line in result {
    any entry in first.items {
      any charge in entry.bills { charge.line == line }
    }
  }

  first.items.flat_map(entry => entry.bills.map(charge => charge.line))
}

fn new_bills(earlier: [RepairLine], lines: [RepairLine]) -> List<RepairLine> {
  claim result
    == lines.filter(line => line.kind == :bill and earlier.all(each => each.id != line.id))

  shown = Set.of(earlier.map(line => line.id))
  lines.filter(line => line.kind == :bill and not shown.has(line.id))
}

// The life that the records now give for the move-out day, or none if the item's age is unknown.
fn Ages.life_of(self, item: Item) -> Life? {
  spec recorded = @histories.first_where(each => each.item.id == item.id)
  claim result?.installation
    == if recorded is some(found) { life.left_behind(found.installations, @stay) } else { none }
  claim if result is some(left) {
    left.days_left == max(time.days_between(@stay.moved_out_on, left.installation.worn_out_on()), 0)
      and left.total_days
        == time.days_between(left.installation.installed_on, left.installation.worn_out_on())
  }

  claim is_past_life_on_record(item, self) == (result is some(left) and left.days_left == 0)

  history = try @histories.first_where(each => each.item.id == item.id)
  (try life.left_behind(history.installations, @stay)).life_on(@stay.moved_out_on)
}

fn corrected_life(entry: Assessment, ages: Ages) -> Life? {
  (shown, now) = (try entry.life, try ages.life_of(entry.item))
  if now.days_left * shown.total_days < shown.days_left * now.total_days { now } else { none }
}

fn limit_of(item: Item, limits: [Limit]) -> Limit {
  require limits.any(limit => limit.item_id == item.id)
  claim limits.has(result) and result.item_id == item.id

  limits.first_where(limit => limit.item_id == item.id) else never
}

fn charge_item(entry: Assessment, saved: Limit, ages: Ages, bills: [RepairLine]) -> FinalItem {
  claim result.item == entry.item and result.limit == saved.charge_limit

  // The first statement's life stands, unless the records now leave a smaller fraction.
  claim result.corrected_life
    == if entry.life is some(shown)
        and ages.life_of(entry.item) is some(now)
        and now.days_left * shown.total_days < shown.days_left * now.total_days {
          some(now)
        } else {
          none
        }

  // Its own bills are charged for that life, up to its own limit.
  spec shares = bills
    .filter(line => line.item_id == entry.item.id)
    .map(line => charges.charge_for(line, entry.verdict, result.corrected_life else entry.life))
  claim result.bills == cut_to(result.limit, shares)
  claim result.deduction == result.bills.sum(charge => charge.tenant_share)
  claim result.deduction == min(result.limit, shares.sum(charge => charge.tenant_share))

  // Nobody pays more than a bill cost, for life that was already used, or for anything but new
  // damage.
  claim every charge in result.bills { charge.tenant_share <= charge.line.cost() }
  claim every charge in result.bills { charges.is_for_life_left(charge, entry.life) }
  claim if ages.life_of(entry.item) is some(now) {
    every charge in result.bills { charges.is_for_life_left(charge, now) }
  }

  claim if is_past_life_on_record(entry.item, ages) { result.deduction == 0 }
  claim if entry.verdict != :new_damage { result.deduction == 0 }
  claim every charge in result.bills {
    bills.has(charge.line) and charge.line.item_id == entry.item.id
  }

  limit = saved.charge_limit
  corrected = corrected_life(entry, ages)
  uncut = bills
    .filter(line => line.item_id == entry.item.id)
    .map(line => charges.charge_for(line, entry.verdict, corrected else entry.life))
  charged = cut_to(limit, uncut)
  deduction = charged.sum(charge => charge.tenant_share)
  FinalItem { item: entry.item, limit, corrected_life: corrected, bills: charged, deduction }
}

// Each charge gets as much of the limit as those before it have left.
fn cut_to(limit: Usd, shares: [Charge]) -> List<Charge> {
  proved require limit >= 0
  claim result.size == shares.size
  claim every at in 0..shares.size {
    result[at].line == shares[at].line
      and result[at].tenant_share
        == min(shares[at].tenant_share, max(limit - shares[..at].sum(each => each.tenant_share), 0))
  }

  claim result.sum(each => each.tenant_share) == min(limit, shares.sum(each => each.tenant_share))

  var charged = List<Charge>(), left = limit
  for share in shares {
    tenant_share = min(share.tenant_share, left)
    charged.push(Charge { line: share.line, tenant_share })
    left -= tenant_share
  }

  charged
}
