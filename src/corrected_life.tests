// What a final statement does when a held item's life is corrected.
import json
import keys
import server/scenarios
import ./rules/units { Usd }
import ./scene { add_approved, add_held_home, job, landlord, with_server }

with scenarios
with Keys, keys.KeyChecks = scene.fake_keys()

type Billing = approved | unapproved | missing

test "a held item that's now past its life is charged nothing, and holds nothing up" {
  with_server(() => {
    (ann, cy) = add_held_home()
    first = (ann.statement().body, ann.letter())
    ann.set_carpet_life(each(12, 48))
    match each(Billing.all) {
      :approved => _ = add_approved(cy, "bill", "B-900", [job(ann.carpet, 900, "2027-02-26")])
      :unapproved => _ = scene.submit(cy, "bill", "B-1", 900, [job(ann.carpet, 900, "2027-02-26")])
      :missing => {}
    }

    due = landlord().get("/deadlines")
    expect due.json_at("items.0.estimates_needing_bill") == "[]"
    expect due.json_at("items.0.loose_ends") == "[]"
    expect ann.settle_final().json_at("totals")
      == `{"held":450.00,"deductions":0.00,"refund":450.00,"balance_owed":0.00}`
    expect ann.final_letter().contains("\n  No charge: it was past its useful life.\n")
    expect not ann.final_letter().contains("lack of a bill")
    expect not ann.final_letter().contains(" x ")
    expect (ann.statement().body, ann.letter()) == first
  })
}

test "a final statement uses a shorter life, and keeps it once it's settled" {
  with_server(() => {
    (ann, cy) = add_held_home()
    ann.set_carpet_life(64)
    _ = add_approved(cy, "bill", "B-900", [job(ann.carpet, 900, "2027-02-26")])
    expect ann.settle_final().json_at("totals")
      == `{"held":450.00,"deductions":224.65,"refund":225.35,"balance_owed":0.00}`
    expect ann.final().json_at("items.0.limit") == "450.00"
    expect ann.final_letter().ends_with("""
        Installed 2023-02-20 with a 64-month life: 486 of 1947 days left.
        The first statement set a limit of $450.00.
        $900.00 replacement on bill B-900 from Cy (Fit item 1)
          $900.00 x 486/1947 = $224.65

      """)

    settled = (ann.final().body, ann.final_letter())
    ann.set_carpet_life(each(12, 96))
    expect (ann.final().body, ann.final_letter()) == settled
  })
}

test "the first statement's life stands unless the records now leave a smaller fraction" {
  with_server(() => {
    (ann, cy) = add_held_home()
    match each(0..4) {
      0 => ann.set_carpet_life(120)
      1 => ann.forget_carpet_age()
      2 => scene.install(ann.carpet, "2026-02-20", 24)  // Fewer days are left, but it's still half.
      else => scene.install(ann.carpet, "2027-01-21", 1)  // This is the landlord's replacement.
    }

    _ = add_approved(cy, "bill", "B-800", [job(ann.carpet, 800, "2027-02-26")])
    expect ann.settle_final().json_at("totals.deductions") == "400.00"
    expect ann.final_letter().contains("96-month life: 1461 of 2922 days left.")
    expect ann.final_letter().ends_with("$800.00 x 1461/2922 = $400.00\n")
  })
}

// An installation's year, and its life in months.
type Year = Int where 2021 <= it <= 2026
type Months = Int where 1 <= it <= 120
type Corrections = List<(Year, Months)> where 1 <= it.size <= 3

test "a tenant never pays more for a held item than if the records had been right all along" (
  corrections: Corrections,
) {
  with_server(() => {
    ((ann, cy), bo) = (add_held_home(), scene.add_damaged_home("Bo"))
    for (year, months) in corrections {
      for home in [ann, bo] { scene.install(home.carpet, "{year}-02-20", months) }
    }

    _ = add_approved(cy, "bill", "B-1", [job(ann.carpet, 800), job(bo.carpet, 800)])
    charged = json.decode<Usd>(ann.settle_final().json_at("totals.deductions"))
    expect charged == min(json.decode<Usd>(bo.deductions()), 400)
  })
}
