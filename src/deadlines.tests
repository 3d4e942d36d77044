import json
import keys
import server/scenarios { day, move_clock }
import ./scene { add_approved, add_contractor, job, landlord, with_server }

with scenarios
with Keys, keys.KeyChecks = scene.fake_keys()

test "an estimate is listed until its own apartment's bill is approved" {
  with_server(() => {
    (ann, bo) = (scene.add_damaged_home("ann"), scene.add_damaged_home("bo"))
    cy = add_contractor("cy")
    jobs = [job(ann.carpet, 800), job(ann.blinds, 80), job(bo.carpet, 700)]
    _ = add_approved(cy, "estimate", "E-1", jobs)
    _ = add_approved(cy, "bill", "B-1", [job(bo.carpet, 750)])
    _ = scene.submit(cy, "bill", "B-2", 850, [job(ann.carpet, 850)])

    due = landlord().get("/deadlines")
    expect due.text_at("items.0.tenant") == "ann" and due.int_at("items.0.days_left") == 12
    expect due.int_at("items.0.estimates_needing_bill.size") == 1
    expect due.text_at("items.0.estimates_needing_bill.0.estimate.line.reference") == "E-1"
    expect due.json_at("items.0.estimates_needing_bill.0.estimate.tenant_share") == "400.00"
    expect due.text_at("items.0.unpriced_damage.0.name") == "Door"
    expect due.int_at("items.1.estimates_needing_bill.size") == 0
    expect ann.tenant.get("/deadlines").status() == 403
  })
}

test "the soonest deadline comes first, and a settled or running lease has none" {
  with_server(() => {
    (ann, bo, _) = (scene.add_home("ann"), scene.add_home("bo"), scene.add_home("di"))
    _ = scene.move_out(ann.lease, "2027-02-20")
    _ = scene.move_out(bo.lease, "2027-02-01")
    first = landlord().get("/deadlines?limit=1")
    expect first.text_at("items.0.tenant") == "bo" and first.int_at("items.0.days_left") == -7
    rest = landlord().get("/deadlines?after={first.text_at("next")}")
    expect rest.int_at("items.size") == 1 and rest.text_at("items.0.tenant") == "ann"

    _ = bo.settle(waive_loose_ends: true)
    expect landlord().get("/deadlines").body == rest.body
  })
}

test "the order is by each lease's own deadline, and a tie is neither lost nor repeated" {
  with_server(() => {
    for (name, moved_out_on, days_to_settle) in [
      ("ann", "2027-01-01", 365),
      ("bo", "2027-02-10", 30),
      ("di", "2027-02-26", 14),
      ("ed", "2027-02-28", 1),
      ("flo", "2027-02-11", 21),
    ] {
      terms = json.object().put("moved_out_on", moved_out_on).put("days_to_settle", days_to_settle)
      _ = landlord().patch("/leases/{scene.add_home(name).lease}", terms.finish())
    }

    var after = ""
    for due in [
      ("ed", "2027-03-01", 0),
      ("flo", "2027-03-04", 3),
      ("bo", "2027-03-12", 11),
      ("di", "2027-03-12", 11),
      ("ann", "2028-01-01", 306),
    ] {
      page = landlord().get("/deadlines?limit=1&after={after}")
      expect page.text_at("items.0.tenant") == due.0
      expect page.text_at("items.0.deadline") == due.1 and page.int_at("items.0.days_left") == due.2
      if due.0 != "ann" { after = page.text_at("next") }
    }
  })
}

test "a deposit is listed once its move-out has a date, and can be settled on that day" {
  with_server(() => {
    ann = scene.add_home("ann")
    _ = scene.move_out(ann.lease, "2027-03-02")
    expect landlord().get("/deadlines").int_at("items.0.days_left") == 22
    move_clock(day)
    expect ann.settle(waive_loose_ends: true).json_at("totals.refund") == "1000.00"
  })
}

test "an estimate from the 30 days before the move-out is listed until its bill is approved" {
  with_server(() => {
    (ann, cy) = (scene.add_carpet_home(), add_contractor())
    _ = add_approved(cy, "estimate", "E-0", [job(ann.carpet, 900, "2027-01-20")])
    _ = add_approved(cy, "bill", "B-0", [job(ann.carpet, 900, "2027-02-19")])
    too_early = landlord().get("/deadlines")
    expect too_early.int_at("items.0.estimates_needing_bill.size") == 0
    expect too_early.int_at("items.0.unpriced_damage.size") == 1 and ann.deductions() == "0.00"

    _ = add_approved(cy, "estimate", "E-1", [job(ann.carpet, 900, "2027-01-21")])
    due = landlord().get("/deadlines")
    expect due.int_at("items.0.estimates_needing_bill.size") == 1
    expect due.json_at("items.0.estimates_needing_bill.0.estimate.tenant_share") == "450.00"
    expect due.int_at("items.0.unpriced_damage.size") == 0
    expect ann.letter().contains("estimate E-1 from Cy")
      and not ann.letter().contains("no estimate")

    _ = add_approved(cy, "bill", "B-1", [job(ann.carpet, 900, "2027-02-24")])
    expect landlord().get("/deadlines").int_at("items.0.estimates_needing_bill.size") == 0
  })
}

test "a lease with a hold is listed by its final deadline, until that statement is settled" {
  with_server(() => {
    (ann, cy, _) = scene.add_estimated_home()
    ann.damage_door()
    _ = ann.hold(waive_unbilled: true)
    _ = scene.move_out(scene.add_home("Bo").lease, "2027-02-27")
    due = landlord().get("/deadlines")
    expect due.text_at("items.0.deadline") == "2027-03-20"
      and due.text_at("items.0.stage") == "first"
    expect due.text_at("items.1.tenant") == "Ann" and due.text_at("items.1.stage") == "final"
    expect due.text_at("items.1.deadline") == "2027-03-31" and due.int_at("items.1.days_left") == 30
    expect due.json_at("items.1.estimates_needing_bill")
      == ann.statement().json_at("estimates_needing_bill")
    expect due.json_at("items.1.unpriced_damage") == "[]"
      and due.json_at("items.1.loose_ends") == "[]"

    bill = scene.submit(cy, "bill", "B-1", 800, [job(ann.carpet, 800, "2027-02-26")])
    waiting = landlord().get("/deadlines")
    expect waiting.text_at("items.1.loose_ends.0.item.name") == "Carpet"
    expect waiting.text_at("items.1.loose_ends.0.reason") == "unapproved_bill"

    _ = scene.approve(bill.int_at("id"), [bill.int_at("lines.0.id")])
    move_clock(day * 31)
    billed = landlord().get("/deadlines")
    expect billed.int_at("items.1.days_left") == -1 and billed.json_at("items.1.loose_ends") == "[]"
    expect billed.json_at("items.1.estimates_needing_bill") == "[]"
    expect ann.settle_final().status() == 201
    expect landlord().get("/deadlines").int_at("items.size") == 1
  })
}

test "pages mix first and final deadlines in one order" {
  with_server(() => {
    (bo, _, di, ed) =
      (scene.add_home("Bo"), scene.add_held_home(), scene.add_home("Di"), scene.add_home("Ed"))
    for (home, left) in [(bo, "2027-03-10"), (di, "2027-03-10"), (ed, "2027-03-11")] {
      _ = scene.move_out(home.lease, left)
    }

    var after = ""
    for tenant in ["Bo", "Ann", "Di", "Ed"] {
      page = landlord().get("/deadlines?limit=1&after={after}")
      expect page.text_at("items.0.tenant") == tenant
      if tenant != "Ed" { after = page.text_at("next") }
    }
  })
}
