// Follows a document's tax to the statements and their letters.
import keys
import server/scenarios
import ./rules/units { Usd }
import ./scene { Home, Job, Percent, add_carpet_home, add_person, job, landlord, with_server }

with scenarios
with Keys, keys.KeyChecks = scene.fake_keys()

fn Home.carpet_work(self, amount: Usd) -> Job { job(@carpet, amount, "2027-02-26") }

// Approves a new contractor's bill for the carpet.
fn Home.bill_with_tax(self, amount: Usd, percent: Percent, total: Usd) {
  _ = add_person("Cy", "contractor").add_taxed("bill", [@carpet_work(amount)], percent, total)
}

test "a line that isn't charged shows its tax, and none of that is deducted" {
  with_server(() => {
    ann = add_carpet_home(move_in: "damaged")
    ann.bill_with_tax(900, 8.25, 974.25)
    expect ann.settle().json_at("totals.deductions") == "0.00"
    expect ann.statement().json_at("items.0.bills.0.line.amount") == "900.00"
    expect ann.statement().json_at("items.0.bills.0.line.tax") == "74.25"
    expect ann.letter().contains(
      "\n  $900.00 replacement plus $74.25 tax at 8.25% on bill T-974.25 from Cy (Fit item 1)\n\n"
    )
  })
}

test "an estimate that still needs a bill, or was waived, shows its tax" {
  with_server(() => {
    ann = add_carpet_home()
    _ = add_person("Cy", "contractor").add_taxed("estimate", [job(ann.carpet, 900)], 10, 990)
    due = landlord().get("/deadlines")
    expect due.json_at("items.0.estimates_needing_bill.0.estimate.line.tax") == "90.00"
    if each(false, true) { expect ann.settle(waive_unbilled: true).status() == 201 }
    expect ann.letter().contains("Carpet: $900.00 replacement plus $90.00 tax at 10% on estimate")
  })
}

test "a bill with no tax_percent shows no tax anywhere" {
  with_server(() => {
    (ann, cy) = (add_carpet_home(), add_person("Cy", "contractor"))
    _ = scene.approve_all(scene.submit(cy, "bill", "B-1", 974.25, [ann.carpet_work(900)]))
    expect ann.settle().json_at("totals.deductions") == "450.00"
    expect not ann.statement().body.contains("tax") and not ann.letter().contains("tax")
  })
}

test "the letter says when a tax was rounded down to keep a bill within its total" {
  with_server(() => {
    (ann, bo) = (add_carpet_home(), scene.add_damaged_home("Bo"))
    jobs = [ann.carpet_work(10.10), bo.carpet_work(10.10)]
    _ = add_person("Cy", "contractor").add_taxed("bill", jobs, 5, 21.21)
    expect ann.letter().contains("$10.10 replacement plus $0.51 tax at 5% on bill")
    expect bo.letter().contains("$10.10 replacement plus $0.50 tax at 5%, rounded down, on bill")
  })
}
