// Each scene is played twice, with a different secret. Whoever shouldn't know it then calls every
// route, and has to be sent the same bytes both times.
import keys
import server/scenarios { anonymous }
import server/two_worlds
import ./scene { Job, add_approved, add_contractor, inspect, job, landlord, with_server }

with scenarios
with Keys, keys.KeyChecks = scene.fake_keys()

test "a tenant learns nothing of a shared bill's total, or of what its other portions are" {
  set_time_limit(5m)
  is_settled = each(false, true)
  two_worlds.run(with_server, worlds => {
    (ann, bo) = (scene.add_damaged_home("ann"), scene.add_damaged_home("bo"))
    (cy, di) = (add_contractor("cy"), add_contractor("di"))
    anns = job(ann.carpet, 900)
    _ = worlds.secretly_either(
      owner: bo.tenant,
      outsiders: [ann.tenant, di.client, anonymous()],
      () => add_approved(cy, "bill", "Shared", [job(bo.carpet, 2468.02), anns], total: 3400),
      () => add_approved(cy, "bill", "Shared", [
        Job { ..job(bo.door, 75, "2027-02-27"), work: "repair" },
        anns,
      ]),
    )
    if is_settled { expect ann.settle(waive_unbilled: true).status() == 201 }
    expect ann.deductions() == "450.00"
  })
}

// A tax that's rounded down to fit the total is an exception, which NOTES.md allows.
test "the tax on a tenant's line tells them nothing of a shared bill's other portions" {
  set_time_limit(5m)
  two_worlds.run(with_server, worlds => {
    (ann, bo) = (scene.add_damaged_home("ann"), scene.add_damaged_home("bo"))
    (cy, anns) = (add_contractor("cy"), job(ann.carpet, 10.10))
    _ = worlds.secretly_either(
      owner: bo.tenant,
      outsiders: [ann.tenant],
      () => add_approved(cy, "bill", "Shared", [job(bo.carpet, 10.10), anns], 5, total: 3400),
      () => add_approved(cy, "bill", "Shared", [job(bo.door, 10.09), anns], 5, total: 21.20),
    )
    expect ann.statement().json_at("items.0.bills.0.line.tax") == "0.51"
  })
}

// Ids count up, so Ann's line comes first here. Otherwise its id would count the lines before it.
test "a tenant isn't shown whether an estimate has other portions" {
  set_time_limit(5m)
  two_worlds.run(with_server, worlds => {
    (ann, bo) = (scene.add_damaged_home("ann"), scene.add_damaged_home("bo"))
    (cy, anns) = (add_contractor("cy"), job(ann.carpet, 900))
    _ = worlds.secretly_either(
      owner: bo.tenant,
      outsiders: [ann.tenant],
      () => add_approved(cy, "estimate", "Shared", [anns, job(bo.door, 300)]),
      () => add_approved(cy, "estimate", "Shared", [anns]),
    )
    expect ann.statement().int_at("estimates_needing_bill.size") == 1
  })
}

test "nobody else learns a lease's deposit, records or settlement, even in the same apartment" {
  set_time_limit(5m)
  is_earlier_lease = each(false, true)
  two_worlds.run(with_server, worlds => {
    ann = scene.add_damaged_home("ann")
    bo = ann.relet_and_damage("bo", until: "2027-02-26")
    cy = add_contractor("cy")
    _ = add_approved(cy, "bill", "B-1", [job(ann.carpet, 900), job(ann.carpet, 700, "2027-02-27")])
    (own, other) = if is_earlier_lease { (ann, bo) } else { (bo, ann) }
    _ = worlds.secretly_either(
      owner: own.tenant,
      outsiders: [other.tenant, cy.client, anonymous()],
      () => {
        _ = landlord().patch("/leases/{own.lease}", `{"deposit":2500,"days_to_settle":60}`)
        inspect(own.tenant, own, "move_in", [(own.carpet, "damaged")])
      },
      () => {
        _ = inspect(landlord(), own, "move_out", [(own.door, "good")])
        own.settle()
      },
    )
  })
}

test "a tenant isn't shown an unapproved line, or that the landlord was warned of one" {
  set_time_limit(5m)
  is_settled = each(false, true)
  two_worlds.run(with_server, worlds => {
    (ann, cy) = (scene.add_carpet_home(), add_contractor("cy"))
    _ = add_approved(add_contractor(), "bill", "B-1", [job(ann.carpet, 900, "2027-02-24")])
    _ = worlds.secretly(
      owner: cy.client,
      outsiders: [ann.tenant],
      () => scene.submit(cy, "bill", "B-2", 700, [job(ann.carpet, 700)]),
    )
    if is_settled { expect ann.settle(waive_loose_ends: true).status() == 201 }
  })
}

test "a final statement doesn't show an unapproved bill, or that its estimate was withdrawn" {
  set_time_limit(5m)
  two_worlds.run(with_server, worlds => {
    (ann, cy, estimate) = scene.add_estimated_home()
    expect ann.hold().status() == 201
    _ = worlds.secretly(owner: cy.client, outsiders: [ann.tenant], () => {
      _ = scene.approve(estimate, [])
      _ = cy.client.delete("/documents/{estimate}")
      scene.submit(cy, "bill", "B-1", 800, [job(ann.carpet, 800)])
    })
  })
}
