import keys
import server/scenarios
import ./scene { add_approved, add_estimated_home, job, landlord, with_server }

with scenarios
with Keys, keys.KeyChecks = scene.fake_keys()

test "holding settles on time, and keeps the estimate's share out of what's paid now" {
  with_server(() => {
    (ann, _, _) = add_estimated_home()
    expect ann.settle().text_at("code") == "awaiting_bills"
    settled = ann.hold()
    expect settled.status() == 201
    for shown in [settled, ann.statement()] {
      expect shown.json_at("totals")
        == `{"deposit":1000.00,"deductions":0.00,"refund":1000.00,"balance_owed":0.00}`
      expect shown.json_at("hold")
        == `{"held":450.00,"paid_now":550.00,"final_due_by":"2027-03-31"}`
    }

    expect ann.hold().text_at("code") == "settled"
  })
}

test "no more than the refund is held" {
  with_server(() => {
    (ann, _, _) = add_estimated_home(3000)
    expect ann.hold().json_at("hold")
      == `{"held":1000.00,"paid_now":0.00,"final_due_by":"2027-03-31"}`
  })
}

test "there's a hold even if no refund is left to hold" {
  with_server(() => {
    (ann, cy, _) = add_estimated_home()
    ann.damage_door()
    _ = add_approved(cy, "bill", "B-1", [job(ann.door, 2400)])
    settled = ann.hold()
    expect settled.json_at("totals.balance_owed") == "200.00"
    expect settled.json_at("hold") == `{"held":0.00,"paid_now":0.00,"final_due_by":"2027-03-31"}`
  })
}

test "each estimate's share is rounded down by itself, and they're added up" {
  with_server(() => {
    (ann, cy, _) = add_estimated_home(900.01)
    ann.damage_door()
    _ = add_approved(cy, "estimate", "E-2", [job(ann.carpet, 100.01), job(ann.door, 200)])
    expect ann.hold().json_at("hold.held") == "600.00"
  })
}

test "unpriced damage and loose ends still need their waivers, which leave the hold as it is" {
  with_server(() => {
    (ann, cy, _) = add_estimated_home()
    ann.damage_door()
    _ = scene.submit(cy, "bill", "B-1", 800, [job(ann.carpet, 800)])
    expect ann.hold().text_at("code") == "awaiting_bills"
    expect ann.hold(waive_loose_ends: true).text_at("code") == "awaiting_bills"
    expect ann.hold(waive_unbilled: true).text_at("code") == "loose_ends"
    expect ann.hold(true, true).json_at("hold.held") == "450.00"
  })
}

test "nothing is held unless it's asked for and an estimate needs a bill" {
  with_server(() => {
    (ann, cy, _) = add_estimated_home()
    is_billed = each(false, true)
    if is_billed {
      _ = add_approved(cy, "bill", "B-1", [job(ann.carpet, 900, "2027-02-26")])
    }

    settled = if is_billed { ann.hold() } else { ann.settle(waive_unbilled: true) }
    expect settled.json_at("totals.refund") == if is_billed { "550.00" } else { "1000.00" }
    expect not settled.body.contains("hold") and not ann.statement().body.contains("hold")
    expect landlord().get("/deadlines").int_at("items.size") == 0
  })
}
