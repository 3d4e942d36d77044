// How much has to be billed before an estimate no longer needs a bill.
import keys
import server/scenarios
import ./rules/units { Usd }
import ./scene {
  add_approved, add_contractor, add_estimated_home, add_held_home, job, landlord, with_server,
}

with scenarios
with Keys, keys.KeyChecks = scene.fake_keys()

// How many estimates the first entry of /deadlines lists.
fn listed() -> Int {
  landlord().get("/deadlines").int_at("items.0.estimates_needing_bill.size")
}

test "a call-out's bill doesn't cancel the hold for a large estimate" {
  with_server(() => {
    (ann, cy, _) = add_estimated_home()
    _ = add_approved(cy, "bill", "B-50", [job(ann.carpet, 50, "2027-02-22")])
    expect listed() == 1 and ann.settle().text_at("code") == "awaiting_bills"
    held = ann.hold()
    expect held.json_at("totals.deductions") == "25.00"
    expect held.json_at("hold") == `{"held":450.00,"paid_now":525.00,"final_due_by":"2027-03-31"}`

    _ = add_approved(cy, "bill", "B-850", [job(ann.carpet, 850, "2027-02-26")])
    expect ann.settle_final().json_at("totals")
      == `{"held":450.00,"deductions":425.00,"refund":25.00,"balance_owed":0.00}`
  })
}

test "a call-out's bill doesn't let a final statement settle without a waiver" {
  with_server(() => {
    (ann, cy) = add_held_home()
    _ = add_approved(cy, "bill", "B-50", [job(ann.carpet, 50, "2027-02-22")])
    expect listed() == 1 and ann.settle_final().text_at("code") == "awaiting_bills"
    expect ann.settle_final(waive_unbilled: true).json_at("totals")
      == `{"held":450.00,"deductions":25.00,"refund":425.00,"balance_owed":0.00}`
  })
}

test "an estimate needs bills for more than half of its amount, both before tax" {
  with_server(() => {
    (ann, cy) = (scene.add_carpet_home(), add_contractor())
    _ = add_approved(cy, "estimate", "E-1", [job(ann.carpet, 900)], each(0, 10), total: 990)
    if each(false, true) { expect ann.hold().status() == 201 }
    (amounts, percent, still_listed): (List<Usd>, scene.Percent, Int) =
      each(([450], 0, 1), ([450], 10, 1), ([450.01], 0, 0), ([300, 200], 0, 0))
    for amount in amounts {
      work = job(ann.carpet, amount, "2027-02-26")
      _ = add_approved(cy, "bill", "B-{amount}", [work], percent, total: amount + 45)
    }

    expect listed() == still_listed
  })
}

test "a bill on the first statement counts toward a held estimate" {
  with_server(() => {
    (ann, cy, _) = add_estimated_home()
    _ = add_approved(cy, "bill", "B-300", [job(ann.carpet, 300, "2027-02-26")])
    held = ann.hold()
    expect held.json_at("totals.deductions") == "150.00"
    expect held.json_at("hold") == `{"held":450.00,"paid_now":400.00,"final_due_by":"2027-03-31"}`
    expect listed() == 1

    _ = add_approved(cy, "bill", "B-200", [job(ann.carpet, 200, "2027-02-26")])
    expect ann.settle_final().json_at("totals")
      == `{"held":450.00,"deductions":100.00,"refund":350.00,"balance_owed":0.00}`
  })
}
