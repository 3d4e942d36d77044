import keys
import tasks
import server/scenarios { day, kill, move_clock, start }
import server/test_db
import ./scene { Home, add_approved, add_contractor, inspect, job, landlord, with_server }

with scenarios
with Keys, keys.KeyChecks = scene.fake_keys()

// Returns a home with $600 of deductions, and the id of its bill.
fn add_billed_home() -> (Home, Int) {
  home = scene.add_damaged_home("ann")
  jobs = [job(home.carpet, 900), job(home.door, 300)]
  (home, add_approved(add_contractor("cy"), "bill", "B-1", jobs).int_at("id"))
}

test "a settled statement never changes" {
  with_server(() => {
    (ann, bill) = add_billed_home()
    expect ann.tenant.post("/leases/{ann.lease}/settlement", `{}`).status() == 403
    expect ann.settle().json_at("totals.refund") == "400.00"
    settled = ann.statement()
    expect settled.text_at("settled_on") == "2027-03-01" and ann.deductions() == "600.00"

    expect ann.settle().text_at("code") == "settled"
    expect scene.approve(bill, []).status() == 409
    expect scene.move_out(ann.lease, "2027-02-21").status() == 409
    expect landlord().patch("/leases/{ann.lease}", `{"deposit":900}`).status() == 409
    expect scene.move_out(ann.lease, "2027-02-25").status() == 409
    expect inspect(ann.tenant, ann, "move_in", [(ann.door, "damaged")]).status() == 409
    expect landlord().delete("/leases/{ann.lease}").status() == 409
    expect inspect(landlord(), ann, "move_out", [(ann.door, "good")]).status() == 409

    _ = add_approved(add_contractor("di"), "bill", "B-2", [job(ann.door, 50)])
    ann.forget_carpet_age()
    kill()
    move_clock(day * 30)
    start([])
    expect ann.statement().body == settled.body
  })
}

test "settling waits for bills, unless the landlord gives that money up" {
  with_server(() => {
    (ann, cy) = (scene.add_damaged_home("ann"), add_contractor("cy"))
    expect ann.settle().text_at("code") == "awaiting_bills"
    _ = add_approved(cy, "estimate", "E-1", [job(ann.carpet, 800), job(ann.door, 250)])
    _ = add_approved(cy, "bill", "B-1", [job(ann.door, 300)])
    expect ann.settle().text_at("code") == "awaiting_bills"
    expect ann.settle(waive_unbilled: true).json_at("totals.deductions") == "150.00"
  })
}

test "a deposit can't be settled before the move-out, and is late after the deadline" {
  with_server(() => {
    (ann, bo) = (scene.add_home("ann"), scene.add_home("bo"))
    _ = scene.move_out(ann.lease, "2027-03-02")
    expect ann.settle().text_at("code") == "not_moved_out"

    _ = scene.move_out(ann.lease, "2027-02-08")
    _ = scene.move_out(bo.lease, "2027-02-07")
    for home in [ann, bo] { expect home.settle(waive_loose_ends: true).status() == 201 }
    expect ann.statement().json_at("is_late") == "false"
    expect bo.statement().json_at("is_late") == "true"
  })
}

test "a line that one tenant paid for isn't charged to the next, whatever the dates say" {
  with_server(() => {
    (ann, _) = add_billed_home()
    expect ann.settle().status() == 201
    bo = ann.relet_and_damage("bo", until: "2027-02-21")
    expect bo.settle(waive_unbilled: true).json_at("totals.deductions") == "0.00"
  })
}

test "the database refuses a settlement that doesn't add up, and any change to one" {
  with_server(() => {
    (ann, _) = add_billed_home()
    bo = scene.add_damaged_home("bo")
    _ = add_approved(add_contractor("di"), "bill", "B-2", [job(bo.door, 50)])
    _ = ann.settle()
    scene.expect_refused(
      "insert into settlement values (2, now(), 1000, 0, 999, 0, '')",
      "balances",
    )
    scene.expect_refused(
      "insert into settlement values (2, now(), 1000, 1, 999, 0, '')",
      "deductions_add_up_by_statement",
    )
    scene.expect_refused(
      """
        with added as (insert into settlement values (2, now(), 1000, 51, 949, 0, ''))
        insert into deduction values (3, 2, 51)
        """,
      "a line that a settled statement charges has to stay approved",
    )
    scene.expect_refused("insert into deduction values (1, 1, 1)", "deduction_pkey")
    scene.expect_refused("update settlement set report = ''", "settlement_is_never_changed")
  })
}

test "move-in damage that's reported during settling is either honored or refused" {
  with_server(() => {
    (ann, _) = add_billed_home()
    (settled, reported) = simulate(
      only: [],
      () => tasks.all(
        () => ann.settle().status(),
        () => inspect(ann.tenant, ann, "move_in", [(ann.carpet, "damaged")]).status(),
      ),
    )
    expect settled == 201
    expect (reported, ann.deductions()) is (201, "150.00") | (409, "600.00")
  })
}

test "an approval that's taken back during settling is either honored or refused" {
  with_server(() => {
    (ann, bill) = add_billed_home()
    (settled, taken_back) = simulate(
      only: [],
      () => tasks.all(
        () => ann.settle(waive_unbilled: true, waive_loose_ends: true).status(),
        () => scene.approve(bill, []).status(),
      ),
    )
    expect settled == 201
    expect (taken_back, ann.deductions()) is (204, "0.00") | (409, "600.00")
  })
}

test "a deposit that's corrected during settling is either honored or refused" {
  with_server(() => {
    (ann, _) = add_billed_home()
    (settled, corrected) = simulate(
      only: [],
      () => tasks.all(
        () => ann.settle().status(),
        () => landlord().patch("/leases/{ann.lease}", `{"deposit":1200}`).status(),
      ),
    )
    expect settled == 201
    expect (corrected, ann.statement().json_at("totals.refund")) is (200, "600.00")
      | (409, "400.00")
  })
}

test "an age that's corrected during settling doesn't make it fail" {
  with_server(() => {
    (ann, _) = add_billed_home()
    (settled, _) = simulate(
      only: [],
      () => tasks.all(() => ann.settle().status(), () => ann.set_carpet_life(12)),
    )
    expect settled == 201 and ann.deductions() is "150.00" | "600.00"
  })
}

test "of three requests to settle at once, one does" {
  with_server(() => {
    (ann, _) = add_billed_home()
    statuses = simulate(only: [], () => tasks.map_index(3, _ => ann.settle().status()))
    expect statuses.sorted() == [201, 409, 409] and ann.deductions() == "600.00"
  })
}

test "a line that passes to the next tenant while both are settled is charged once" {
  with_server(() => {
    (ann, _) = add_billed_home()
    bo = ann.relet_and_damage("bo", until: "2027-02-26")
    statuses = simulate(
      only: [],
      () => tasks.all(
        () => ann.settle(waive_unbilled: true).status(),
        () => {
          expect scene.move_out(bo.lease, "2027-02-21").status() == 200
          bo.settle(waive_unbilled: true).status()
        },
      ),
    )
    expect statuses == (201, 201)
    expect (ann.deductions(), bo.deductions()) is ("600.00", "0.00") | ("0.00", "599.65")
  })
}

test "a retry settles once, even if the database's reply is lost" {
  with_server(() => {
    (ann, _) = add_billed_home()
    (client, path) =
      (landlord().with_header("idempotency-key", "k"), "/leases/{ann.lease}/settlement")
    _ = simulate(only: [:lost_reply], () => client.post(path, `{}`))
    expect client.post(path, `{}`).json_at("totals.deductions") == "600.00"
    expect test_db.rows("select amount from deduction").size == 2
  })
}
