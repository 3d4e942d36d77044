// Follows a document's tax to the statements and their letters.
import keys
import server/scenarios
import ./rules/units { Usd }
import ./scene {
  Home, Job, Percent, add_approved, add_carpet_home, add_contractor, job, landlord, with_server,
}

with scenarios
with Keys, keys.KeyChecks = scene.fake_keys()

fn Home.carpet_work(self, amount: Usd) -> Job { job(@carpet, amount, "2027-02-26") }

test "a tenant's share is taken of a line's amount plus its tax" {
  with_server(() => {
    ann = add_carpet_home()
    _ = add_approved(add_contractor(), "bill", "B-1", [ann.carpet_work(900)], 8.25, 974.25)
    expect ann.settle().json_at("totals")
      == `{"deposit":1000.00,"deductions":487.12,"refund":512.88,"balance_owed":0.00}`
    expect ann.statement().json_at("items.0.bills.0.line.amount") == "900.00"
    expect ann.statement().json_at("items.0.bills.0.line.tax") == "74.25"
    expect ann.letter().contains("""
        $900.00 replacement plus $74.25 tax at 8.25% on bill B-1 from Cy (Fit item 1)
          $974.25 x 1461/2922 = $487.12
      """)
  })
}

test "each tenant pays the tax on their own line, and nobody pays the hallway's" {
  with_server(() => {
    (ann, bo) = (add_carpet_home(), scene.add_damaged_home("Bo"))
    jobs = [ann.carpet_work(600), bo.carpet_work(400)]
    bill = add_approved(add_contractor(), "bill", "B-1", jobs, 8.875, total: 1306.50)
    expect bill.json_at("lines.0.tax") == "53.25" and bill.json_at("lines.1.tax") == "35.50"
    expect ann.deductions() == "326.62" and bo.deductions() == "217.75"
    for (home, others) in [(ann, ["400.00", "35.50"]), (bo, ["600.00", "53.25"])] {
      shown = home.statement().body + home.letter()
      expect not shown.contains("306.50") and not others.any(each => shown.contains(each))
    }
  })
}

test "tax is to the nearest cent, and the share of the cost is then rounded down" {
  with_server(() => {
    (amount, percent, total, tax, charged): (Usd, Percent, Usd, Str, Str) = each(
      (10.10, 5, 10.61, "0.51", "5.30"),
      (10.09, 5, 10.59, "0.50", "5.29"),
      (900, 0, 2000, "0.00", "450.00"),
      (900, 30, 2000, "270.00", "585.00"),
      (8_000_000, 25, 10_000_000, "2000000.00", "5000000.00"),
    )
    ann = add_carpet_home()
    _ = add_approved(add_contractor(), "bill", "B-1", [ann.carpet_work(amount)], percent, total)
    expect ann.settle().json_at("totals.deductions") == charged
    expect ann.statement().json_at("items.0.bills.0.line.tax") == tax
    expect ann.letter().contains(" tax at {percent.to_int(:down)}% on bill")
  })
}

test "a charge for a nearly new item can be more than the line's amount" {
  with_server(() => {
    ann = add_carpet_home()
    ann.start_on("2027-02-19")
    scene.install(ann.carpet, "2027-02-19", 96)
    _ = add_approved(add_contractor(), "bill", "B-1", [ann.carpet_work(900)], 8.25, 974.25)
    settled = ann.settle()
    expect settled.status() == 201
    expect settled.json_at("totals")
      == `{"deposit":1000.00,"deductions":973.91,"refund":26.09,"balance_owed":0.00}`
  })
}

test "a hold covers an estimate's tax, and the final statement charges the bill's" {
  with_server(() => {
    (ann, cy) = (add_carpet_home(), add_contractor())
    estimate = add_approved(cy, "estimate", "E-1", [job(ann.carpet, 900)], 10, total: 990)
    due = landlord().get("/deadlines")
    expect due.json_at("items.0.estimates_needing_bill.0.estimate.tenant_share") == "495.00"
    expect ann.hold().json_at("hold")
      == `{"held":495.00,"paid_now":505.00,"final_due_by":"2027-03-31"}`

    // The letters don't need the estimate's document.
    _ = scene.approve(estimate.int_at("id"), [])
    expect cy.client.delete("/documents/{estimate.int_at("id")}").status() == 204
    described = "Carpet: $900.00 replacement plus $90.00 tax at 10% on estimate E-1 from Cy"
    expect ann.letter().contains("{described} (Fit item 1)\n    Tenant's share: $495.00\n")
    expect ann.final_letter().contains(described)

    _ = add_approved(cy, "bill", "B-1", [ann.carpet_work(800)], 10, total: 880)
    expect ann.settle_final().json_at("totals")
      == `{"held":495.00,"deductions":440.00,"refund":55.00,"balance_owed":0.00}`
    expect ann.final().json_at("items.0.bills.0.line.tax") == "80.00"
    expect ann.final_letter().ends_with("""
        $800.00 replacement plus $80.00 tax at 10% on bill B-1 from Cy (Fit item 1)
          $880.00 x 1461/2922 = $440.00

      """)
  })
}

test "a bill's tax doesn't raise the limit that an untaxed estimate set" {
  with_server(() => {
    (ann, cy) = scene.add_held_home()
    _ = add_approved(cy, "bill", "B-1", [ann.carpet_work(850)], 10, total: 935)
    expect ann.settle_final().json_at("totals.deductions") == "450.00"
    expect ann.final_letter()
      .ends_with("$935.00 x 1461/2922 = $467.50, cut to $450.00 by the $450.00 limit\n")
  })
}

test "a line that isn't charged shows its tax, and none of that is deducted" {
  with_server(() => {
    ann = add_carpet_home(move_in: "damaged")
    _ = add_approved(add_contractor(), "bill", "B-1", [ann.carpet_work(900)], 8.25, 974.25)
    expect ann.settle().json_at("totals.deductions") == "0.00"
    expect ann.statement().json_at("items.0.bills.0.line.amount") == "900.00"
    expect ann.statement().json_at("items.0.bills.0.line.tax") == "74.25"
    expect ann.letter().contains(
      "\n  $900.00 replacement plus $74.25 tax at 8.25% on bill B-1 from Cy (Fit item 1)\n\n"
    )
  })
}

test "an estimate that still needs a bill, or was waived, shows its tax" {
  with_server(() => {
    ann = add_carpet_home()
    _ = add_approved(add_contractor(), "estimate", "E-1", [job(ann.carpet, 900)], 10, total: 990)
    due = landlord().get("/deadlines")
    expect due.json_at("items.0.estimates_needing_bill.0.estimate.line.tax") == "90.00"
    if each(false, true) { expect ann.settle(waive_unbilled: true).status() == 201 }
    expect ann.letter().contains("Carpet: $900.00 replacement plus $90.00 tax at 10% on estimate")
  })
}

test "a bill with no tax_percent shows no tax anywhere" {
  with_server(() => {
    (ann, cy) = (add_carpet_home(), add_contractor())
    _ = add_approved(cy, "bill", "B-1", [ann.carpet_work(900)], total: 974.25)
    expect ann.settle().json_at("totals.deductions") == "450.00"
    expect not ann.statement().body.contains("tax") and not ann.letter().contains("tax")
  })
}

test "the letter says when a tax was rounded down to keep a bill within its total" {
  with_server(() => {
    (ann, bo) = (add_carpet_home(), scene.add_damaged_home("Bo"))
    jobs = [ann.carpet_work(10.10), bo.carpet_work(10.10)]
    _ = add_approved(add_contractor(), "bill", "B-1", jobs, 5, total: 21.21)
    expect ann.letter().contains("$10.10 replacement plus $0.51 tax at 5% on bill")
    expect bo.letter().contains("$10.10 replacement plus $0.50 tax at 5%, rounded down, on bill")
    expect bo.letter().contains("$10.60 x 1461/2922 = $5.30")
  })
}
