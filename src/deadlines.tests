import keys
import server/scenarios
import ./scene { add_approved, job, landlord, with_server }

with scenarios
with Keys, keys.KeyChecks = scene.fake_keys()

test "an estimate is listed until its own apartment's bill is approved" {
  with_server(() => {
    (ann, bo) = (scene.add_damaged_home("ann"), scene.add_damaged_home("bo"))
    cy = scene.add_person("cy", "contractor")
    jobs = [job(ann.carpet, 800), job(ann.blinds, 80), job(bo.carpet, 700)]
    _ = add_approved(cy, "estimate", "E-1", jobs)
    _ = add_approved(cy, "bill", "B-1", [job(bo.carpet, 750)])
    _ = scene.submit(cy, "bill", "B-2", 850, [job(ann.carpet, 850)])

    due = landlord().get("/deadlines")
    expect due.text_at("items.0.tenant") == "ann" and due.int_at("items.0.days_left") == 12
    expect due.int_at("items.0.estimates_needing_bill.size") == 1
    expect due.text_at("items.0.estimates_needing_bill.0.estimate.line.reference") == "E-1"
    expect due.json_at("items.0.estimates_needing_bill.0.estimate.tenant_share") == "400.00"
    expect due.text_at("items.0.unpriced_damage.0.name") == "Door"
    expect due.int_at("items.1.estimates_needing_bill.size") == 0
    expect ann.tenant.get("/deadlines").status() == 403
  })
}

test "the soonest deadline comes first, and a settled or running lease has none" {
  with_server(() => {
    (ann, bo, _) = (scene.add_home("ann"), scene.add_home("bo"), scene.add_home("di"))
    _ = scene.move_out(ann.lease, "2027-02-20")
    _ = scene.move_out(bo.lease, "2027-02-01")
    first = landlord().get("/deadlines?limit=1")
    expect first.text_at("items.0.tenant") == "bo" and first.int_at("items.0.days_left") == -7
    rest = landlord().get("/deadlines?after={first.text_at("next")}")
    expect rest.int_at("items.size") == 1 and rest.text_at("items.0.tenant") == "ann"

    _ = bo.settle()
    expect landlord().get("/deadlines").body == rest.body
  })
}
