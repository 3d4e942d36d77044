import server/row_ids { Id }
import ../access { Accounts }
import ./samples { carpet, day, door, found, history, line, newly_damaged }

// The deposit is $1,000. The carpet is newly damaged, and the door was damaged at move-in.
fn statement_for(lines: [RepairLine]) -> Statement {
  findings =
    newly_damaged(carpet) + newly_damaged(door) + [found(door, :move_in, :tenant, :damaged)]
  prepare(1000, [history(carpet), history(door)], samples.evidence(findings, lines))
}

fn refund_and_balance(carpet_cost: Amount) -> (Usd, Usd) {
  totals = statement_for([line(:bill, carpet, carpet_cost), line(:bill, door, 300)]).totals
  (totals.refund, totals.balance_owed)
}

test "what the deposit doesn't cover is owed" {
  expect refund_and_balance(0) == (1000, 0)
  expect refund_and_balance(1999.98) == (0.01, 0)
  expect refund_and_balance(2000) == (0, 0)
  expect refund_and_balance(2000.02) == (0, 0.01)
}

test "an apartment with no items gets the whole deposit back" {
  empty = prepare(1000, [], samples.evidence([], []))
  expect empty.totals.refund == 1000 and not empty.awaits_bills()
}

test "new damage waits for a price, and then for a bill" {
  unpriced = statement_for([])
  expect unpriced.unpriced_damage.map(item => item.id) == [carpet] and unpriced.awaits_bills()

  estimates = [line(:estimate, carpet, 800), line(:estimate, door, 300)]
  estimated = statement_for(estimates)
  expect estimated.estimates_needing_bill.map(open => open.estimate.tenant_share) == [400]
  expect estimated.unpriced_damage.is_empty() and estimated.awaits_bills()
  expect estimated.totals.deductions == 0

  billed = statement_for([estimates[0], estimates[1], line(:bill, carpet, 900)])
  expect billed.totals.deductions == 450 and not billed.awaits_bills()
}

test "another contractor's bill, or one for earlier work, doesn't answer an estimate" {
  bill = line(:bill, carpet, 900)
  other = each(
    RepairLine { ..bill, contractor_id: Id<Accounts>(2) },
    RepairLine { ..bill, visited_on: day("2022-01-01") },
  )
  expect statement_for([line(:estimate, carpet, 800), other]).estimates_needing_bill.size == 1
}
