// Puts the items' charges together, and sets them against the deposit.
import json { Json }
import sql { Row }
import ./charges { Assessment, Charge, Evidence, Item, ItemHistory }
import ./damage { has_damage }
import ./repairs { RepairLine }
import ./units { Amount, Usd }

pub data Totals is Json, Row { deposit: Amount, deductions: Usd, refund: Usd, balance_owed: Usd }

pub data UnbilledEstimate is Json { item: Item, estimate: Charge }

pub data Statement is Json {
  totals: Totals,
  items: List<Assessment>,
  estimates_needing_bill: List<UnbilledEstimate>,
  unpriced_damage: List<Item>,  // New damage that has neither an estimate nor a bill.
}

pub fn prepare(deposit: Amount, histories: [ItemHistory], evidence: Evidence) -> Statement {
  // Deductions and the refund equal the deposit plus any balance that the tenant owes.
  claim result.totals.deposit == deposit
  claim result.totals.deductions + result.totals.refund == deposit + result.totals.balance_owed

  // Nobody is both refunded and billed, and no total is negative.
  claim result.totals.refund == 0 or result.totals.balance_owed == 0
  claim 0 <= result.totals.refund <= deposit and result.totals.balance_owed >= 0

  // Every dollar kept is some item's, and `assess` says what holds of each of those.
  claim result.totals.deductions == result.items.sum(entry => entry.deduction)
  claim result.items == histories.map(history => charges.assess(history, evidence))
  claim every entry in result.items {
    if has_damage(evidence.findings, entry.item.id, :move_in) { entry.deduction == 0 }
  }

  items = histories.map(history => charges.assess(history, evidence))
  deductions = items.sum(entry => entry.deduction)
  chargeable = items.filter(entry => entry.verdict == :new_damage)
  Statement {
    totals: Totals {
      deposit,
      deductions,
      refund: max(deposit - deductions, 0),
      balance_owed: max(deductions - deposit, 0),
    },
    items,
    estimates_needing_bill: chargeable.flat_map(entry => unbilled_estimates(entry, evidence.lines)),
    unpriced_damage: chargeable
      .filter(entry => not evidence.lines.any(line => line.item_id == entry.item.id))
      .map(entry => entry.item),
  }
}

fn unbilled_estimates(entry: Assessment, lines: [RepairLine]) -> List<UnbilledEstimate> {
  lines
    .filter(line => line.item_id == entry.item.id and line.kind == :estimate)
    .filter(estimate => not entry.bills.any(bill => answers(bill.line, estimate)))
    .map(estimate => UnbilledEstimate {
      item: entry.item,
      estimate: charges.charge_for(estimate, entry.verdict, entry.life),
    })
}

// Given two lines for one item. Work that was done before the estimate was made is another job.
fn answers(bill: RepairLine, estimate: RepairLine) -> Bool {
  bill.contractor_id == estimate.contractor_id and bill.visited_on >= estimate.visited_on
}

// Whether settling now would give up money that a bill could still justify.
pub fn Statement.awaits_bills(self) -> Bool {
  not (@estimates_needing_bill.is_empty() and @unpriced_damage.is_empty())
}
