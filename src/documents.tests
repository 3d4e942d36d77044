import json
import keys
import tasks
import server/scenarios { TestClient, wait }
import server/test_db
import ./rules/units { Usd }
import ./scene {
  Job, Person, add_contractor, add_home, add_person, approve, job, landlord, submit, with_server,
}

with scenarios
with Keys, keys.KeyChecks = scene.fake_keys()

fn references(client: TestClient) -> List<Text> {
  listed = client.get("/documents")
  List.filled_by(listed.int_at("items.size"), at => listed.text_at("items.{at}.reference"))
}

test "a bill's portions may cover several apartments, but never exceed its total" {
  with_server(() => {
    cy = add_contractor("cy")
    jobs = [job(add_home("ann").carpet, 600), job(add_home("bo").carpet, 400)]
    over = submit(cy, "bill", "B-1", 999.99, jobs)
    expect over.status() == 400 and over.text_at("code") == "over_total"
    expect submit(cy, "bill", "B-1", 1000, jobs).json_at("lines.1.amount") == "400.00"

    scene.expect_refused("update line set amount = amount + 0.01", "portions_within_total_with_tax")
    scene.expect_refused("update document set total = 999.99", "portions_within_total_with_tax")
  })
}

test "a taxed document has its percent and its lines have their tax, and any other has neither" {
  with_server(() => {
    (cy, jobs) = (add_contractor("cy"), [job(add_home("ann").carpet, 900)])
    kind = each("bill", "estimate")
    taxed = submit(cy, kind, "1", 974.25, jobs, tax_percent: 8.25)
    expect taxed.status() == 201 and taxed.json_at("tax_percent") == "8.250"
    expect taxed.json_at("lines.0.amount") == "900.00" and taxed.json_at("lines.0.tax") == "74.25"
    expect cy.client.get("/documents/{taxed.int_at("id")}").body == taxed.body

    plain = submit(cy, kind, "2", 974.25, jobs)
    expect plain.status() == 201 and not plain.body.contains("tax")
    listed = cy.client.get("/documents")
    expect listed.json_at("items.1.tax_percent") == "8.250" and listed.body.count("tax") == 1
  })
}

test "a tax_percent is from 0 to 30, with up to three places" {
  with_server(() => {
    (cy, jobs) = (add_contractor("cy"), [job(add_home("ann").carpet, 900)])
    wrong: List<scene.Percent> = [-1, -0.001, 30.001, 8.2555, 1_000_000_000]
    for percent in wrong {
      expect submit(cy, "bill", "B-1", 2000, jobs, percent).status() == 400
    }

    expect submit(cy, "bill", "B-1", 2000, jobs, 0).json_at("lines.0.tax") == "0.00"
    expect submit(cy, "bill", "B-2", 2000, jobs, 0.001).json_at("lines.0.tax") == "0.01"
    expect submit(cy, "bill", "B-3", 2000, jobs, 30).json_at("lines.0.tax") == "270.00"
  })
}

test "a total has to cover the lines and the tax on their sum" {
  with_server(() => {
    (cy, door) = (add_contractor("cy"), add_home("ann").door)
    for over in [
      submit(cy, "bill", "B-1", 974.24, [job(door, 900)], 8.25),
      submit(cy, "bill", "B-1", 10.60, [job(door, 10.10)], 5),
      submit(cy, "bill", "B-1", 21.18, [job(door, 10.09), job(door, 10.09)], 5),
      submit(cy, "estimate", "E-1", 10_000_000, [job(door, 10_000_000)], 30),
      submit(cy, "bill", "B-1", 10_000_000, List.filled(500, job(door, 10_000_000)), 30),
    ] {
      expect over.status() == 400 and over.text_at("code") == "over_total"
    }

    expect submit(cy, "bill", "B-1", 21.19, [job(door, 10.09), job(door, 10.09)], 5).status() == 201
  })
}

test "a bill is taken as it's printed, even if its lines' taxes would round up past its total" {
  with_server(() => {
    cy = add_contractor("cy")
    jobs = [job(add_home("ann").carpet, 10.10), job(add_home("bo").carpet, 10.10)]
    (total, last_tax): (Usd, Str) = each((21.21, "0.50"), (21.22, "0.51"))
    bill = submit(cy, "bill", "B-1", total, jobs, 5)
    expect bill.json_at("lines.0.tax") == "0.51" and bill.json_at("lines.1.tax") == last_tax

    scene.expect_refused("update line set tax = tax + 0.01", "portions_within_total_with_tax")
    scene.expect_refused(
      "update document set total = total - 0.01",
      "portions_within_total_with_tax",
    )
  })
}

test "a line needs a real item, a day that has come and an amount that isn't negative" {
  with_server(() => {
    (cy, door) = (add_contractor("cy"), add_home("ann").door)
    for bad in [job(door + 99, 1), job(door, 1, "2027-03-03"), job(door, -1)] {
      expect submit(cy, "bill", "B-1", 10, [job(door, 1), bad]).status() == 400
    }

    expect submit(cy, "bill", "B-1", 10, []).status() == 400
    expect landlord().get("/documents").int_at("items.size") == 0
  })
}

test "a bill is taken once, whether the contractor or the landlord enters it" {
  with_server(() => {
    (cy, jobs) = (add_contractor("cy"), [job(add_home("ann").door, 80)])
    on_paper = Person { id: cy.id, client: landlord() }
    expect submit(cy, "estimate", "B-1", 80, jobs).status() == 201
    expect submit(on_paper, "bill", "B-1", 80, jobs).status() == 201
    expect submit(cy, "bill", "b-1 ", 80, jobs).text_at("code") == "duplicate"
    expect cy.client.get("/documents").int_at("items.size") == 2
  })
}

test "nobody else reaches a contractor's documents, or submits in their name" {
  with_server(() => {
    (cy, jobs) = (add_contractor("cy"), [job(add_home("ann").door, 80)])
    id = submit(cy, "bill", "B-1", 80, jobs).int_at("id")
    (di, bo) = (add_contractor("di"), add_person("bo", "tenant"))
    for other in [di.client, bo.client] {
      expect other.get("/documents/{id}").status() == 404
      expect other.delete("/documents/{id}").status() == 404
      expect submit(Person { id: cy.id, client: other }, "bill", "B-2", 80, jobs).status() == 404
    }

    expect submit(bo, "bill", "B-2", 80, jobs).status() == 404
    expect cy.client.put("/documents/{id}/approval", `{"line_ids":[1]}`).status() == 403
  })
}

test "each contractor lists their own documents, a tenant none, and the landlord all" {
  with_server(() => {
    (cy, di, ann) = (add_contractor("cy"), add_contractor("di"), add_home("ann"))
    for (by, reference) in [(cy, "C-1"), (di, "D-1"), (cy, "C-2")] {
      _ = scene.add_approved(by, "bill", reference, [job(ann.door, 80)])
    }

    expect references(cy.client) == ["C-2", "C-1"] and references(di.client) == ["D-1"]
    expect references(ann.tenant).is_empty()
    expect references(landlord()) == ["C-2", "D-1", "C-1"]
  })
}

test "lines are approved one by one, and only an unapproved document can be withdrawn" {
  with_server(() => {
    (cy, home) = (add_contractor("cy"), add_home("ann"))
    bill = submit(cy, "bill", "B-1", 100, [job(home.door, 80), job(home.carpet, 20)])
    (id, first) = (bill.int_at("id"), bill.int_at("lines.0.id"))
    expect approve(id, [first + 99]).status() == 400
    expect approve(id, [first]).status() == 204
    shown = cy.client.get("/documents/{id}")
    expect shown.json_at("lines.0.is_approved") == "true"
    expect shown.json_at("lines.1.is_approved") == "false"

    expect cy.client.delete("/documents/{id}").status() == 409
    expect approve(id, []).status() == 204
    expect cy.client.delete("/documents/{id}").status() == 204
    expect approve(id, []).status() == 404
  })
}

test "a visit may be dated tomorrow, and approving one document leaves the others alone" {
  with_server(() => {
    (cy, ann) = (add_contractor("cy"), scene.add_damaged_home("ann"))
    bills = ["B-1", "B-2", "B-3"].map(reference => scene.add_approved(cy, "bill", reference, [
      job(ann.door, 80, "2027-03-02"),
    ]))
    expect approve(bills[1].int_at("id"), []).status() == 204
    expect ann.deductions() == "80.00"
  })
}

test "a document that's withdrawn as it's approved is either gone or approved" {
  with_server(() => {
    (cy, ann) = (add_contractor("cy"), scene.add_damaged_home("ann"))
    bill = submit(cy, "bill", "B-1", 80, [job(ann.door, 80)])
    (id, line) = (bill.int_at("id"), bill.int_at("lines.0.id"))
    (approved, withdrawn) = simulate(
      only: [],
      () => tasks.all(
        () => approve(id, [line]).status(),
        () => cy.client.delete("/documents/{id}").status(),
      ),
    )
    expect (approved, withdrawn, ann.deductions()) is (204, 409, "40.00") | (404, 204, "0.00")
  })
}

// Submits a bill and withdraws it, each under a new idempotency key. Returns the second status.
fn submit_and_withdraw(by: Person, item: Int, round: Int) -> Int {
  keyed = Person { ..by, client: by.client.with_header("idempotency-key", "submit {round}") }
  id = submit(keyed, "bill", "B-{round}", 80, [job(item, 80)]).int_at("id")
  by.client.with_header("idempotency-key", "withdraw {round}").delete("/documents/{id}").status()
}

test "a contractor can't fill the database with the kept replies to documents that they withdraw" {
  with_server(() => {
    (cy, door) = (add_contractor("cy"), add_home("ann").door)
    for round in 0..150 { _ = submit_and_withdraw(cy, door, round) }

    // A document that's still there counts toward their quota.
    (kept, counted) = (test_db.rows("select 1 from acted_once"), test_db.rows("select 1 from line"))
    expect kept.size - counted.size <= 200
  })
}

test "a contractor may withdraw 100 documents a day, and that holds nobody else up" {
  with_server(() => {
    (cy, di) = (add_contractor("cy"), add_contractor("di"))
    door = add_home("ann").door
    for round in 0..100 { expect submit_and_withdraw(cy, door, round) == 204 }
    expect submit_and_withdraw(cy, door, 100) == 429
    expect references(cy.client) == ["B-100"]

    expect submit_and_withdraw(di, door, 0) == 204
    for round in 0..=100 {
      expect submit_and_withdraw(Person { ..di, client: landlord() }, door, round) == 204
    }

    wait(25h)
    expect submit_and_withdraw(cy, door, 101) == 204
  })
}

test "the longest bill is accepted from a client that escapes its text" {
  with_server(() => {
    (cy, door) = (add_contractor("cy"), add_home("ann").door)
    jobs = List.filled(500, Job { ..job(door, 1), description: "🔨".repeat(500) })
    bill = json.object().put("kind", "bill").put("reference", "B-1").put("total", 500)
    escaped = bill.put("lines", jobs).finish().replace("🔨", `\ud83d\udd28`)
    expect cy.client.post("/contractors/{cy.id}/documents", escaped).status() == 201
  })
}
