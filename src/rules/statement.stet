// Puts the items' charges together, and sets them against the deposit.
part other_portions

import json { Json }
import sql { Row }
import ./charges { Assessment, Charge, Evidence, Item, ItemHistory }
import ./damage { has_damage }
import ./repairs { RepairLine }
import ./units { Amount, Usd }

pub data Totals is Json, Row { deposit: Amount, deductions: Usd, refund: Usd, balance_owed: Usd }

// An estimate that still needs a bill, though a part of it may have been billed.
pub data OpenEstimate is Json { item: Item, estimate: Charge }

pub data Statement is Json {
  totals: Totals,
  items: List<Assessment>,
  estimates_needing_bill: List<OpenEstimate>,
  unpriced_damage: List<Item>,  // New damage that has neither an estimate nor a bill.
}

// The cents of a line, before tax, that count toward an estimate for the item.
pub spec fn billed_toward(line: RepairLine, estimate: RepairLine, item: Item) -> Int {
  counts = line.kind == :bill
    and line.item_id == item.id
    and line.contractor_id == estimate.contractor_id
    and line.visited_on >= estimate.visited_on
  if counts { line.amount.units } else { 0 }
}

// Whether a line is an estimate for the item, and no more than half of it has been billed.
spec fn needs_bill(estimate: RepairLine, item: Item, lines: [RepairLine]) -> Bool {
  estimate.kind == :estimate
    and estimate.item_id == item.id
    and 2 * lines.sum(line => billed_toward(line, estimate, item)) <= estimate.amount.units
}

spec fn to_chase(entry: Assessment, lines: [RepairLine]) -> List<OpenEstimate> {
  lines.filter(line => needs_bill(line, entry.item, lines)).map(line => OpenEstimate {
    item: entry.item,
    estimate: charges.charge_for(line, entry.verdict, entry.life),
  })
}

spec fn has_no_price(item: Item, lines: [RepairLine]) -> Bool {
  every line in lines { line.item_id != item.id }
}

spec fn has_own_bills(entry: Assessment, lines: [RepairLine]) -> Bool {
  entry.bills.map(charge => charge.line)
    == lines.filter(line => line.item_id == entry.item.id and line.kind == :bill)
}

pub fn prepare(deposit: Amount, histories: [ItemHistory], evidence: Evidence) -> Statement {
  // Deductions and the refund equal the deposit plus any balance that the tenant owes.
  claim result.totals.deposit == deposit
  claim result.totals.deductions + result.totals.refund == deposit + result.totals.balance_owed

  // Nobody is both refunded and billed, and no total is negative.
  claim result.totals.refund == 0 or result.totals.balance_owed == 0
  claim 0 <= result.totals.refund <= deposit and result.totals.balance_owed >= 0

  // Every dollar kept is some item's, and `assess` says what holds of each of those.
  claim result.totals.deductions == result.items.sum(entry => entry.deduction)
  claim result.items == histories.map(history => charges.assess(history, evidence))
  claim every entry in result.items {
    if has_damage(evidence.findings, entry.item.id, :move_in) { entry.deduction == 0 }
  }

  // These are just the estimates that need a bill, and just the damage that has no price. `assess`
  // says which items have new damage.
  spec damaged = result.items.filter(entry => entry.verdict == :new_damage)
  claim result.estimates_needing_bill == damaged.flat_map(entry => to_chase(entry, evidence.lines))
  claim result.unpriced_damage
    == damaged.filter(entry => has_no_price(entry.item, evidence.lines)).map(entry => entry.item)

  // It awaits bills until each chargeable item has at least one, and never for any other item.
  claim if not result.awaits_bills() {
    every entry in result.items {
      if entry.verdict == :new_damage { not entry.bills.is_empty() }
    }
  }

  claim if damaged.is_empty() { not result.awaits_bills() }

  items = histories.map(history => charges.assess(history, evidence))
  deductions = items.sum(entry => entry.deduction)
  chargeable = items.filter(entry => entry.verdict == :new_damage)
  prove every entry in items {
    if entry.verdict == :new_damage { chargeable.has(entry) }
  }

  proof each_is_billed_or_listed(chargeable, evidence.lines)
  Statement {
    totals: Totals {
      deposit,
      deductions,
      refund: max(deposit - deductions, 0),
      balance_owed: max(deductions - deposit, 0),
    },
    items,
    estimates_needing_bill: chargeable.flat_map(entry => open_estimates(entry, evidence.lines)),
    unpriced_damage: chargeable
      .filter(entry => not evidence.lines.any(line => line.item_id == entry.item.id))
      .map(entry => entry.item),
  }
}

fn open_estimates(entry: Assessment, lines: [RepairLine]) -> List<OpenEstimate> {
  claim if has_own_bills(entry, lines) { result == to_chase(entry, lines) }

  // Whoever billed and when, the landlord is warned while most of an estimate is still to come.
  spec billed = entry.bills.sum(charge => charge.line.amount.units)
  claim every line in lines {
    if line.kind == :estimate and line.item_id == entry.item.id and 2 * billed < line.amount.units {
      any listed in result { listed.estimate.line == line }
    }
  }

  bills = entry.bills.map(charge => charge.line)
  open = lines.filter(
    line => line.item_id == entry.item.id
      and line.kind == :estimate
      and is_at_most_half_billed(line, entry.item, bills)
  )
  open.map(estimate => OpenEstimate {
    item: entry.item,
    estimate: charges.charge_for(estimate, entry.verdict, entry.life),
  })
}

// A small bill, as for a call-out, isn't the job that was estimated.
pub fn is_at_most_half_billed(estimate: RepairLine, item: Item, bills: [RepairLine]) -> Bool {
  claim result
    == (2 * bills.sum(bill => billed_toward(bill, estimate, item)) <= estimate.amount.units)

  billed = bills.sum(bill => if answers(bill, estimate, item) { bill.amount } else { 0 })
  billed * 2 <= estimate.amount
}

// Work that was done before the estimate was made is another job.
fn answers(bill: RepairLine, estimate: RepairLine, item: Item) -> Bool {
  bill.item_id == item.id
    and bill.kind == :bill
    and bill.contractor_id == estimate.contractor_id
    and bill.visited_on >= estimate.visited_on
}

// Whether any new damage is waiting for a bill. The claims on settling are worded by this.
pub fn Statement.awaits_bills(self) -> Bool {
  claim result == (@estimates_needing_bill.size + @unpriced_damage.size > 0)

  not (@estimates_needing_bill.is_empty() and @unpriced_damage.is_empty())
}

// An item with no bill has either no line at all, or an estimate that needs one.
proof fn each_is_billed_or_listed(entries: [Assessment], lines: [RepairLine]) {
  require every entry in entries { has_own_bills(entry, lines) }

  spec listed = entries.flat_map(entry => to_chase(entry, lines)).size
    + entries.filter(entry => has_no_price(entry.item, lines)).size
  claim every entry in entries {
    if entry.bills.is_empty() { listed > 0 }
  }

  prove every entry in entries {
    if entry.bills.is_empty() {
      has_no_price(entry.item, lines) or to_chase(entry, lines).size > 0
    }
  }
}
