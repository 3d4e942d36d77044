// What contractors charge for.
import json { Json }
import sql { Row }
import server/row_ids { Id }
import ../access { Accounts, Items, Lines }
import ./sales_tax { TaxPercent }
import ./units { Amount, Day }

pub type Kind = estimate | bill
pub Kind is Json
pub Kind is Row

pub type Work = repair | replacement
pub Work is Json
pub Work is Row

// An approved line, with what a tenant is told about its estimate or bill.
pub data RepairLine is Json, Row {
  id: Id<Lines>,
  item_id: Id<Items>,
  kind: Kind,
  contractor_id: Id<Accounts>,
  contractor: Text,
  reference: Text,
  work: Work,
  description: Text,
  amount: Amount,
  tax: Amount? = none,
  tax_percent: TaxPercent? = none,
  visited_on: Day,
}
  // A line costs no more than its document's total, which is an Amount.
  where amount + (tax else 0) <= 10_000_000

pub fn RepairLine.cost(self) -> Amount {
  claim result == if @tax is some(tax) { @amount + tax } else { @amount }

  @amount + (@tax else 0)
}
