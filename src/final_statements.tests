// What a final statement charges. final_settlements.tests has when it can be settled, and by whom.
import json
import keys
import server/scenarios { Reply }
import ./rules/units { Usd }
import ./scene {
  add_approved, add_contractor, add_estimated_home, add_held_home, job, landlord, with_server,
}

with scenarios
with Keys, keys.KeyChecks = scene.fake_keys()

// ## Which bills are charged, and up to what limit

// What's charged for each bill of the item at that position.
fn shares(final: Reply, item: Int = 0) -> List<Text> {
  List.filled_by(
    final.int_at("items.{item}.bills.size"),
    at => final.json_at("items.{item}.bills.{at}.tenant_share"),
  )
}

test "a final statement follows the bills, and refunds what they leave of the hold" {
  with_server(() => {
    (ann, cy) = add_held_home()
    waiting = ann.final()
    expect waiting.int_at("lease_id") == ann.lease and waiting.text_at("deadline") == "2027-03-31"
    expect waiting.json_at("is_late") == "false" and not waiting.contains("settled_on")
    expect waiting.int_at("items.size") == 1 and waiting.text_at("items.0.item.name") == "Carpet"
    expect waiting.json_at("items.0.limit") == "450.00"
    expect waiting.json_at("estimates_needing_bill")
      == ann.statement().json_at("estimates_needing_bill")
    expect waiting.json_at("totals.refund") == "450.00"

    _ = add_approved(cy, "bill", "B-800", [job(ann.carpet, 800, "2027-02-26")])
    billed = ann.final()
    expect billed.json_at("totals")
      == `{"held":450.00,"deductions":400.00,"refund":50.00,"balance_owed":0.00}`
    expect billed.int_at("estimates_needing_bill.size") == 0
    expect landlord().get("/leases/{ann.lease}/final").body == billed.body
  })
}

test "bills use up the limit in order of line id, whatever their days" {
  with_server(() => {
    (ann, cy) = add_held_home()
    _ = add_approved(cy, "bill", "B-700", [job(ann.carpet, 700, "2027-02-26")])
    _ = add_approved(cy, "bill", "B-400", [job(ann.carpet, 400, each("2027-02-26", "2027-02-21"))])
    _ = add_approved(cy, "bill", "B-100", [job(ann.carpet, 100, "2027-02-26")])
    expect shares(ann.final()) == ["350.00", "100.00", "0.00"]
    expect ann.final().json_at("totals")
      == `{"held":450.00,"deductions":450.00,"refund":0.00,"balance_owed":0.00}`
  })
}

test "what the hold doesn't cover is owed" {
  with_server(() => {
    (ann, cy, _) = add_estimated_home(3000)
    _ = ann.hold()
    _ = add_approved(cy, "bill", "B-2600", [job(ann.carpet, 2600, "2027-02-26")])
    expect ann.final().json_at("items.0.limit") == "1500.00"
    expect ann.final().json_at("totals")
      == `{"held":1000.00,"deductions":1300.00,"refund":0.00,"balance_owed":300.00}`
  })
}

test "one item's limit doesn't pay for another's bill" {
  with_server(() => {
    (ann, cy, _) = add_estimated_home()
    ann.damage_door()
    _ = add_approved(cy, "estimate", "E-2", [job(ann.door, 200)])
    expect ann.hold().json_at("hold")
      == `{"held":550.00,"paid_now":450.00,"final_due_by":"2027-03-31"}`
    _ = add_approved(cy, "bill", "B-500", [job(ann.carpet, 500, "2027-02-26")])
    _ = add_approved(cy, "bill", "B-600", [job(ann.door, 600, "2027-02-26")])
    final = ann.final()
    expect shares(final, 0) == ["250.00"] and shares(final, 1) == ["100.00"]
    expect final.json_at("totals.refund") == "200.00"
  })
}

test "a later bill for damage that was waived isn't on the final statement" {
  with_server(() => {
    (ann, cy, _) = add_estimated_home()
    ann.damage_door()
    expect ann.hold(waive_unbilled: true).json_at("hold.held") == "450.00"
    before = ann.final().body
    _ = add_approved(cy, "bill", "B-600", [job(ann.door, 600, "2027-02-26")])
    expect ann.final().body == before and not before.contains("Door")
  })
}

test "a bill that was on the first statement isn't new, even if it was charged nothing" {
  with_server(() => {
    (ann, cy, _) = add_estimated_home()
    _ = add_approved(cy, "bill", "B-1", [job(ann.carpet, each(100, 0.01, 0), "2027-02-21")])
    _ = ann.hold()
    expect ann.statement().int_at("items.0.bills.size") == 1 and shares(ann.final()).is_empty()
  })
}

test "only its own contractor's bill for its item, from its day on, answers a held estimate" {
  with_server(() => {
    (ann, cy) = add_held_home()
    _ = add_approved(add_contractor("Di"), "bill", "B-452", [job(ann.carpet, 452, "2027-02-26")])
    _ = add_approved(cy, "bill", "B-454", [job(ann.carpet, 454, "2027-02-21")])
    _ = add_approved(cy, "bill", "B-456", [job(ann.door, 456, "2027-02-26")])
    _ = add_approved(cy, "estimate", "E-2", [job(ann.carpet, 5000, "2027-02-26")])
    expect ann.final().int_at("estimates_needing_bill.size") == 1
    _ = add_approved(cy, "bill", "B-458", [job(ann.carpet, 458, "2027-02-22")])
    final = ann.final()
    expect final.int_at("estimates_needing_bill.size") == 0
    expect shares(final) == ["226.00", "224.00", "0.00"]
      and final.json_at("items.0.limit") == "450.00"
  })
}

test "work after the next tenant got the item sound isn't on the final statement" {
  with_server(() => {
    (ann, cy) = add_held_home()
    bo = ann.relet("Bo", "2027-03-01")
    _ = scene.inspect(landlord(), bo, "move_in", [(bo.carpet, "good")])
    _ = add_approved(cy, "bill", "B-60", [job(ann.carpet, 60, "2027-03-02")])
    _ = add_approved(cy, "bill", "B-800", [job(ann.carpet, 800, "2027-03-01")])
    expect shares(ann.final()) == ["400.00"]
  })
}

// ## When a held item's life is corrected

type Billing = approved | unapproved | missing

test "a held item that's now past its life is charged nothing, and holds nothing up" {
  with_server(() => {
    (ann, cy) = add_held_home()
    first = (ann.statement().body, ann.letter())
    ann.set_carpet_life(each(12, 48))
    match each(Billing.all) {
      :approved => _ = add_approved(cy, "bill", "B-900", [job(ann.carpet, 900, "2027-02-26")])
      :unapproved => _ = scene.submit(cy, "bill", "B-1", 900, [job(ann.carpet, 900, "2027-02-26")])
      :missing => {}
    }

    due = landlord().get("/deadlines")
    expect due.json_at("items.0.estimates_needing_bill") == "[]"
    expect due.json_at("items.0.loose_ends") == "[]"
    expect ann.settle_final().json_at("totals")
      == `{"held":450.00,"deductions":0.00,"refund":450.00,"balance_owed":0.00}`
    expect ann.final_letter().contains("\n  No charge: it was past its useful life.\n")
    expect not ann.final_letter().contains("lack of a bill")
    expect not ann.final_letter().contains(" x ")
    expect (ann.statement().body, ann.letter()) == first
  })
}

test "a held item that's now past its life doesn't let another off its bill" {
  with_server(() => {
    (ann, cy, _) = add_estimated_home()
    door = ann.add_inspected("Hall", "Door")
    _ = add_approved(cy, "estimate", "E-2", [job(door, 400)])
    expect ann.hold().json_at("hold.held") == "650.00"

    ann.set_carpet_life(12)
    due = landlord().get("/deadlines")
    expect due.int_at("items.0.estimates_needing_bill.size") == 1
    expect due.int_at("items.0.estimates_needing_bill.0.item.id") == door
    refused = ann.settle_final()
    expect refused.status() == 409 and refused.text_at("code") == "awaiting_bills"

    _ = add_approved(cy, "bill", "B-1", [job(ann.carpet, 900, "2027-02-26")])
    _ = add_approved(cy, "bill", "B-2", [job(door, 300, "2027-02-26")])
    expect ann.settle_final().json_at("totals")
      == `{"held":650.00,"deductions":150.00,"refund":500.00,"balance_owed":0.00}`
    final = ann.final()
    expect final.text_at("items.0.item.name") == "Carpet"
    expect final.int_at("items.0.corrected_life.days_left") == 0
    expect final.body.count("corrected_life") == 1
  })
}

test "a taxed bill is charged for the corrected life, and then cut to the limit" {
  with_server(() => {
    (ann, cy) = add_held_home()
    ann.set_carpet_life(64)
    _ = add_approved(cy, "bill", "B-1", [job(ann.carpet, 2000, "2027-02-26")], 10, total: 2200)
    expect ann.settle_final().json_at("totals.deductions") == "450.00"
    expect ann.final_letter()
      .ends_with("$2,200.00 x 486/1947 = $549.15, cut to $450.00 by the $450.00 limit\n")
  })
}

test "a final statement uses a shorter life, and keeps it once it's settled" {
  with_server(() => {
    (ann, cy) = add_held_home()
    ann.set_carpet_life(64)
    _ = add_approved(cy, "bill", "B-900", [job(ann.carpet, 900, "2027-02-26")])
    expect ann.settle_final().json_at("totals")
      == `{"held":450.00,"deductions":224.65,"refund":225.35,"balance_owed":0.00}`
    expect ann.final().json_at("items.0.limit") == "450.00"
    expect ann.final_letter().ends_with("""
        Installed 2023-02-20 with a 64-month life: 486 of 1947 days left.
        The first statement set a limit of $450.00.
        $900.00 replacement on bill B-900 from Cy (Fit item 1)
          $900.00 x 486/1947 = $224.65

      """)

    settled = (ann.final().body, ann.final_letter())
    ann.set_carpet_life(each(12, 96))
    expect (ann.final().body, ann.final_letter()) == settled
  })
}

test "the first statement's life stands unless the records now leave a smaller fraction" {
  with_server(() => {
    (ann, cy) = add_held_home()
    match each(0..4) {
      0 => ann.set_carpet_life(120)
      1 => ann.forget_carpet_age()
      2 => scene.install(ann.carpet, "2026-02-20", 24)  // Fewer days are left, but it's still half.
      else => scene.install(ann.carpet, "2027-01-21", 1)  // This is the landlord's replacement.
    }

    _ = add_approved(cy, "bill", "B-800", [job(ann.carpet, 800, "2027-02-26")])
    expect ann.settle_final().json_at("totals.deductions") == "400.00"
    expect ann.final_letter().contains("96-month life: 1461 of 2922 days left.")
    expect ann.final_letter().ends_with("$800.00 x 1461/2922 = $400.00\n")
  })
}

// An installation's year, and its life in months.
type Year = Int where 2021 <= it <= 2026
type Months = Int where 1 <= it <= 120
type Corrections = List<(Year, Months)> where 1 <= it.size <= 3

test "a tenant never pays more for a held item than if the records had been right all along" (
  corrections: Corrections,
) {
  with_server(() => {
    ((ann, cy), bo) = (add_held_home(), scene.add_damaged_home("Bo"))
    for (year, months) in corrections {
      for home in [ann, bo] { scene.install(home.carpet, "{year}-02-20", months) }
    }

    _ = add_approved(cy, "bill", "B-1", [job(ann.carpet, 800), job(bo.carpet, 800)])
    charged = json.decode<Usd>(ann.settle_final().json_at("totals.deductions"))
    expect charged == min(json.decode<Usd>(bo.deductions()), 400)
  })
}
