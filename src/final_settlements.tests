// Settling a final statement: what refuses it, who may do it, and races and retries.
import keys
import tasks
import server/scenarios { Reply, kill, start }
import server/test_db
import ./scene {
  Home, add_approved, add_contractor, add_estimated_home, add_held_home, job, landlord, set_clock,
  with_server,
}

with scenarios
with Keys, keys.KeyChecks = scene.fake_keys()

fn Home.first_papers(self) -> (Text, Text) { (@statement().body, @letter()) }

fn Home.final_papers(self) -> (Text, Text) { (@final().body, @final_letter()) }

test "the final statement is settled when the bill comes, and then neither statement changes" {
  with_server(() => {
    (ann, cy) = add_held_home()
    first = ann.first_papers()
    expect ann.settle_final().text_at("code") == "awaiting_bills"

    set_clock("2027-03-20T12:00:00Z")
    bill = add_approved(cy, "bill", "B-800", [job(ann.carpet, 800, "2027-02-26")]).int_at("id")
    settled = ann.settle_final()
    expect settled.status() == 201
    expect settled.body
      == `{"lease_id":1,"settled_on":"2027-03-20","totals":{"held":450.00,"deductions":400.00,"refund":50.00,"balance_owed":0.00}}`
    expect ann.final().text_at("settled_on") == "2027-03-20"
    expect ann.final().json_at("totals") == settled.json_at("totals")
    expect ann.final_letter().contains("Due by 2027-03-31. Settled on 2027-03-20.\n")
    expect landlord().get("/deadlines").int_at("items.size") == 0

    final = ann.final_papers()
    again = ann.settle_final()
    expect again.status() == 409 and again.text_at("code") == "settled"
    expect scene.approve(bill, []).status() == 409
    _ = add_approved(cy, "bill", "B-60", [job(ann.carpet, 60, "2027-02-26")])
    ann.forget_carpet_age()
    kill()
    set_clock("2027-05-01T12:00:00Z")
    start(["TIME_ZONE=Pacific/Kiritimati"])
    expect ann.first_papers() == first and ann.final_papers() == final
  })
}

fn expect_conflict(reply: Reply, message: Str) {
  expect reply.status() == 409 and reply.text_at("error") == message
}

test "each statement's refusals are in its own words, and a final one can't hold again" {
  with_server(() => {
    (ann, _, _) = add_estimated_home()
    expect_conflict(
      ann.settle(),
      "some damage has no bill yet, so approve one or send waive_unbilled",
    )
    expect ann.hold().status() == 201
    expect_conflict(ann.settle(), "the deposit is already settled")

    expect_conflict(
      ann.settle_final(),
      "a held estimate has no bill yet, so approve one or send waive_unbilled",
    )
    again = landlord().post("/leases/{ann.lease}/final", `{"hold":true,"waive_unbilled":true}`)
    expect again.status() == 400
    expect ann.settle_final(waive_unbilled: true).json_at("totals.refund") == "450.00"
    expect_conflict(
      ann.settle_final(waive_unbilled: true),
      "the final statement is already settled",
    )
  })
}

test "a held item gains no life and keeps its estimate, whatever is corrected or withdrawn" {
  with_server(() => {
    (ann, cy, estimate) = add_estimated_home()
    _ = add_approved(cy, "bill", "B-1", [
      scene.Job { ..job(ann.carpet, 100, "2027-02-21"), work: "repair" },
    ])
    held = ann.hold()
    expect held.json_at("totals.deductions") == "50.00"
    expect held.json_at("hold") == `{"held":450.00,"paid_now":500.00,"final_due_by":"2027-03-31"}`

    if each(false, true) { ann.forget_carpet_age() } else { ann.set_carpet_life(1200) }
    expect scene.approve(estimate, []).status() == 204
    expect cy.client.delete("/documents/{estimate}").status() == 204
    _ = add_approved(add_contractor("Di"), "bill", "B-800", [job(ann.carpet, 800, "2027-02-26")])
    final = ann.final()
    expect final.int_at("items.0.bills.size") == 1
    expect final.json_at("items.0.bills.0.tenant_share") == "400.00"
    expect final.text_at("estimates_needing_bill.0.estimate.line.contractor") == "Cy"

    expect ann.settle_final().text_at("code") == "awaiting_bills"
    expect ann.settle_final(waive_unbilled: true).json_at("totals.refund") == "50.00"
    expect ann.final_letter().contains("\nWaived for lack of a bill\n  Bedroom, Carpet: $900.00")
  })
}

test "an unapproved bill needs both waivers, and missing the deadline changes no amount" {
  with_server(() => {
    (ann, cy) = add_held_home()
    unbilled = ann.final_papers()
    _ = scene.submit(cy, "bill", "B-1", 800, [job(ann.carpet, 800, "2027-02-26")])
    expect ann.final_papers() == unbilled
    expect ann.settle_final().text_at("code") == "awaiting_bills"
    expect ann.settle_final(waive_loose_ends: true).text_at("code") == "awaiting_bills"
    expect ann.settle_final(waive_unbilled: true).text_at("code") == "loose_ends"

    (day, is_late) = each(("2027-03-31", false), ("2027-04-01", true))
    set_clock("{day}T12:00:00Z")
    expect ann.settle_final(true, true).json_at("totals")
      == `{"held":450.00,"deductions":0.00,"refund":450.00,"balance_owed":0.00}`
    expect ann.final().json_at("is_late") == "{is_late}"
    expect ann.final_letter().contains("(late)") == is_late
    expect ann.statement().json_at("is_late") == "false"
  })
}

test "an unapproved line that wouldn't be a new bill isn't a loose end" {
  with_server(() => {
    (ann, cy, _) = add_estimated_home()
    ann.damage_door()
    free = add_approved(cy, "bill", "B-0", [job(ann.carpet, 0, "2027-02-21")]).int_at("id")
    expect ann.hold(waive_unbilled: true).status() == 201
    expect scene.approve(free, []).status() == 204
    _ = scene.submit(cy, "estimate", "E-2", 9, [job(ann.carpet, 9)])
    _ = scene.submit(cy, "bill", "B-2", 18, [job(ann.door, 9), job(ann.carpet, 9, "2027-02-19")])
    _ = add_approved(cy, "bill", "B-800", [job(ann.carpet, 800, "2027-02-26")])
    expect ann.settle_final().status() == 201
  })
}

test "only the landlord and its tenant see a final statement, and only the landlord settles it" {
  with_server(() => {
    (ann, cy) = add_held_home()
    bo = ann.relet("Bo", "2027-03-01")
    if each(false, true) {
      expect ann.settle_final(waive_unbilled: true).status() == 201
    }

    path = "/leases/{ann.lease}/final"
    for (client, status) in [(ann.tenant, 200), (bo.tenant, 404), (cy.client, 404)] {
      expect client.get(path).status() == status and client.get("{path}.txt").status() == status
      expect client.post(path, `{"waive_unbilled":true}`).status() == 403
    }

    expect landlord().post("/leases/99/final", `{}`).status() == 404
  })
}

test "there's no final statement without a hold" {
  with_server(() => {
    (ann, _, _) = add_estimated_home()
    if each(false, true) { expect ann.settle(waive_unbilled: true).status() == 201 }
    for home in [ann, scene.add_home("Bo")] {
      path = "/leases/{home.lease}/final"
      for reply in [home.final(), home.tenant.get("{path}.txt"), home.settle_final(true, true)] {
        expect reply.status() == 409 and reply.text_at("code") == "no_hold"
      }
    }
  })
}

test "of three requests to settle a final statement at once, one does" {
  with_server(() => {
    (ann, cy) = add_held_home()
    _ = add_approved(cy, "bill", "B-800", [job(ann.carpet, 800, "2027-02-26")])
    statuses = simulate(only: [], () => tasks.map_index(3, _ => ann.settle_final().status()))
    expect statuses.sorted() == [201, 409, 409]
    expect ann.final().json_at("totals.deductions") == "400.00"
  })
}

test "an approval that's taken back during the final settling is either honored or refused" {
  with_server(() => {
    (ann, cy) = add_held_home()
    bill = add_approved(cy, "bill", "B-800", [job(ann.carpet, 800, "2027-02-26")]).int_at("id")
    (settled, taken_back) = simulate(
      only: [],
      () => tasks.all(
        () => ann.settle_final(true, true).status(),
        () => scene.approve(bill, []).status(),
      ),
    )
    expect settled == 201
    expect (taken_back, ann.final().json_at("totals.deductions")) is (204, "0.00") | (409, "400.00")
  })
}

test "a life that's corrected during the final settling is either used or comes too late" {
  with_server(() => {
    (ann, cy) = add_held_home()
    _ = add_approved(cy, "bill", "B-800", [job(ann.carpet, 800, "2027-02-26")])
    (settled, _) = simulate(
      only: [],
      () => tasks.all(() => ann.settle_final().status(), () => ann.set_carpet_life(12)),
    )
    expect settled == 201
    expect (
      ann.final().json_at("totals.deductions"),
      ann.final_letter().contains("past its useful life"),
    ) is ("0.00", true) | ("400.00", false)
  })
}

test "a bill that's approved during holding is charged on just one of the statements" {
  with_server(() => {
    (ann, _, _) = add_estimated_home()
    bill = scene.submit(add_contractor("Di"), "bill", "B-1", 800, [job(ann.carpet, 800)])
    statuses = simulate(
      only: [],
      () => tasks.all(
        () => ann.hold(waive_loose_ends: true).status(),
        () => scene.approve(bill.int_at("id"), [bill.int_at("lines.0.id")]).status(),
      ),
    )
    expect statuses == (201, 204)
    expect (
      ann.deductions(),
      ann.settle_final(waive_unbilled: true).json_at("totals.deductions"),
    ) is ("400.00", "0.00") | ("0.00", "400.00")
  })
}

test "a new bill that passes to the next tenant while both are settled is charged once" {
  with_server(() => {
    (ann, cy) = add_held_home()
    _ = add_approved(cy, "bill", "B-800", [job(ann.carpet, 800, "2027-02-22")])
    bo = ann.relet_and_damage("Bo", until: "2027-02-26")
    statuses = simulate(
      only: [],
      () => tasks.all(
        () => ann.settle_final(waive_unbilled: true).status(),
        () => {
          expect scene.move_out(bo.lease, "2027-02-21").status() == 200
          bo.settle(waive_unbilled: true).status()
        },
      ),
    )
    expect statuses == (201, 201)
    expect (ann.final().json_at("totals.deductions"), bo.deductions()) is ("400.00", "0.00")
      | ("0.00", "399.72")
  })
}

test "a retry settles a final statement once, even if the database's reply is lost" {
  with_server(() => {
    (ann, cy) = add_held_home()
    _ = add_approved(cy, "bill", "B-800", [job(ann.carpet, 800, "2027-02-26")])
    (client, path) = (landlord().with_header("idempotency-key", "k"), "/leases/{ann.lease}/final")
    _ = simulate(only: [:lost_reply], () => client.post(path, `{}`))
    expect client.post(path, `{}`).json_at("totals.deductions") == "400.00"
    expect test_db.rows("select amount from deduction").size == 1
  })
}
