import keys
import server/scenarios { Reply }
import ./scene {
  add_approved, add_contractor, add_estimated_home, add_held_home, job, landlord, with_server,
}

with scenarios
with Keys, keys.KeyChecks = scene.fake_keys()

// What's charged for each bill of the item at that position.
fn shares(final: Reply, item: Int = 0) -> List<Text> {
  List.filled_by(
    final.int_at("items.{item}.bills.size"),
    at => final.json_at("items.{item}.bills.{at}.tenant_share"),
  )
}

test "a final statement follows the bills, and refunds what they leave of the hold" {
  with_server(() => {
    (ann, cy) = add_held_home()
    waiting = ann.final()
    expect waiting.int_at("lease_id") == ann.lease and waiting.text_at("deadline") == "2027-03-31"
    expect waiting.json_at("is_late") == "false" and not waiting.contains("settled_on")
    expect waiting.int_at("items.size") == 1 and waiting.text_at("items.0.item.name") == "Carpet"
    expect waiting.json_at("items.0.limit") == "450.00"
    expect waiting.json_at("estimates_needing_bill")
      == ann.statement().json_at("estimates_needing_bill")
    expect waiting.json_at("totals.refund") == "450.00"

    _ = add_approved(cy, "bill", "B-800", [job(ann.carpet, 800, "2027-02-26")])
    billed = ann.final()
    expect billed.json_at("totals")
      == `{"held":450.00,"deductions":400.00,"refund":50.00,"balance_owed":0.00}`
    expect billed.int_at("estimates_needing_bill.size") == 0
    expect landlord().get("/leases/{ann.lease}/final").body == billed.body
  })
}

test "bills use up the limit in order of line id, whatever their days" {
  with_server(() => {
    (ann, cy) = add_held_home()
    _ = add_approved(cy, "bill", "B-700", [job(ann.carpet, 700, "2027-02-26")])
    _ = add_approved(cy, "bill", "B-400", [job(ann.carpet, 400, each("2027-02-26", "2027-02-21"))])
    _ = add_approved(cy, "bill", "B-100", [job(ann.carpet, 100, "2027-02-26")])
    expect shares(ann.final()) == ["350.00", "100.00", "0.00"]
    expect ann.final().json_at("totals")
      == `{"held":450.00,"deductions":450.00,"refund":0.00,"balance_owed":0.00}`
  })
}

test "what the hold doesn't cover is owed" {
  with_server(() => {
    (ann, cy, _) = add_estimated_home(3000)
    _ = ann.hold()
    _ = add_approved(cy, "bill", "B-2600", [job(ann.carpet, 2600, "2027-02-26")])
    expect ann.final().json_at("items.0.limit") == "1500.00"
    expect ann.final().json_at("totals")
      == `{"held":1000.00,"deductions":1300.00,"refund":0.00,"balance_owed":300.00}`
  })
}

test "one item's limit doesn't pay for another's bill" {
  with_server(() => {
    (ann, cy, _) = add_estimated_home()
    ann.damage_door()
    _ = add_approved(cy, "estimate", "E-2", [job(ann.door, 200)])
    expect ann.hold().json_at("hold")
      == `{"held":550.00,"paid_now":450.00,"final_due_by":"2027-03-31"}`
    _ = add_approved(cy, "bill", "B-500", [job(ann.carpet, 500, "2027-02-26")])
    _ = add_approved(cy, "bill", "B-600", [job(ann.door, 600, "2027-02-26")])
    final = ann.final()
    expect shares(final, 0) == ["250.00"] and shares(final, 1) == ["100.00"]
    expect final.json_at("totals.refund") == "200.00"
  })
}

test "a later bill for damage that was waived isn't on the final statement" {
  with_server(() => {
    (ann, cy, _) = add_estimated_home()
    ann.damage_door()
    expect ann.hold(waive_unbilled: true).json_at("hold.held") == "450.00"
    before = ann.final().body
    _ = add_approved(cy, "bill", "B-600", [job(ann.door, 600, "2027-02-26")])
    expect ann.final().body == before and not before.contains("Door")
  })
}

test "a bill that was on the first statement isn't new, even if it was charged nothing" {
  with_server(() => {
    (ann, cy, _) = add_estimated_home()
    _ = add_approved(cy, "bill", "B-1", [job(ann.carpet, each(100, 0.01, 0), "2027-02-21")])
    _ = ann.hold()
    expect ann.statement().int_at("items.0.bills.size") == 1 and shares(ann.final()).is_empty()
  })
}

test "only its own contractor's bill for its item, from its day on, answers a held estimate" {
  with_server(() => {
    (ann, cy) = add_held_home()
    _ = add_approved(add_contractor("Di"), "bill", "B-452", [job(ann.carpet, 452, "2027-02-26")])
    _ = add_approved(cy, "bill", "B-454", [job(ann.carpet, 454, "2027-02-21")])
    _ = add_approved(cy, "bill", "B-456", [job(ann.door, 456, "2027-02-26")])
    _ = add_approved(cy, "estimate", "E-2", [job(ann.carpet, 5000, "2027-02-26")])
    expect ann.final().int_at("estimates_needing_bill.size") == 1
    _ = add_approved(cy, "bill", "B-458", [job(ann.carpet, 458, "2027-02-22")])
    final = ann.final()
    expect final.int_at("estimates_needing_bill.size") == 0
    expect shares(final) == ["226.00", "224.00", "0.00"]
      and final.json_at("items.0.limit") == "450.00"
  })
}

test "work after the next tenant got the item sound isn't on the final statement" {
  with_server(() => {
    (ann, cy) = add_held_home()
    bo = ann.relet("Bo", "2027-03-01")
    _ = scene.inspect(landlord(), bo, "move_in", [(bo.carpet, "good")])
    _ = add_approved(cy, "bill", "B-60", [job(ann.carpet, 60, "2027-03-02")])
    _ = add_approved(cy, "bill", "B-800", [job(ann.carpet, 800, "2027-03-01")])
    expect shares(ann.final()) == ["400.00"]
  })
}
