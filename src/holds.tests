// What a first statement holds for estimates that need a bill. final_statements.tests has what's
// later charged against that.
import keys
import server/scenarios
import ./rules/units { Usd }
import ./scene {
  Home, Person, add_approved, add_contractor, add_estimated_home, add_held_home, job, landlord,
  with_server,
}

with scenarios
with Keys, keys.KeyChecks = scene.fake_keys()

// ## What's held

test "holding settles on time, and keeps the estimate's share out of what's paid now" {
  with_server(() => {
    (ann, _, _) = add_estimated_home()
    expect ann.settle().text_at("code") == "awaiting_bills"
    settled = ann.hold()
    expect settled.status() == 201
    for shown in [settled, ann.statement()] {
      expect shown.json_at("totals")
        == `{"deposit":1000.00,"deductions":0.00,"refund":1000.00,"balance_owed":0.00}`
      expect shown.json_at("hold")
        == `{"held":450.00,"paid_now":550.00,"final_due_by":"2027-03-31"}`
    }

    expect ann.hold().text_at("code") == "settled"
  })
}

test "no more than the refund is held" {
  with_server(() => {
    (ann, _, _) = add_estimated_home(3000)
    expect ann.hold().json_at("hold")
      == `{"held":1000.00,"paid_now":0.00,"final_due_by":"2027-03-31"}`
  })
}

test "there's a hold even if no refund is left to hold" {
  with_server(() => {
    (ann, cy, _) = add_estimated_home()
    ann.damage_door()
    _ = add_approved(cy, "bill", "B-1", [job(ann.door, 2400)])
    settled = ann.hold()
    expect settled.json_at("totals.balance_owed") == "200.00"
    expect settled.json_at("hold") == `{"held":0.00,"paid_now":0.00,"final_due_by":"2027-03-31"}`
  })
}

test "each estimate's share is rounded down by itself, and they're added up" {
  with_server(() => {
    (ann, cy, _) = add_estimated_home(900.01)
    ann.damage_door()
    _ = add_approved(cy, "estimate", "E-2", [job(ann.carpet, 100.01), job(ann.door, 200)])
    expect ann.hold().json_at("hold.held") == "600.00"
  })
}

test "unpriced damage and loose ends still need their waivers, which leave the hold as it is" {
  with_server(() => {
    (ann, cy, _) = add_estimated_home()
    ann.damage_door()
    _ = scene.submit(cy, "bill", "B-1", 800, [job(ann.carpet, 800)])
    expect ann.hold().text_at("code") == "awaiting_bills"
    expect ann.hold(waive_loose_ends: true).text_at("code") == "awaiting_bills"
    expect ann.hold(waive_unbilled: true).text_at("code") == "loose_ends"
    expect ann.hold(true, true).json_at("hold.held") == "450.00"
  })
}

test "nothing is held unless it's asked for and an estimate needs a bill" {
  with_server(() => {
    (ann, cy, _) = add_estimated_home()
    is_billed = each(false, true)
    if is_billed {
      _ = add_approved(cy, "bill", "B-1", [job(ann.carpet, 900, "2027-02-26")])
    }

    settled = if is_billed { ann.hold() } else { ann.settle(waive_unbilled: true) }
    expect settled.json_at("totals.refund") == if is_billed { "550.00" } else { "1000.00" }
    expect not settled.body.contains("hold") and not ann.statement().body.contains("hold")
    expect landlord().get("/deadlines").int_at("items.size") == 0
  })
}

// ## An item's limit

// Cy has estimated $900 for Ann's carpet, and Dee $1,000. Returns Cy too.
fn add_rivals() -> (Home, Person) {
  (ann, cy, _) = add_estimated_home()
  _ = add_approved(add_contractor("Dee"), "estimate", "D-1", [job(ann.carpet, 1000)])
  (ann, cy)
}

test "only the dearer of two rival estimates is held, and each still needs its bill" {
  with_server(() => {
    (ann, cy) = add_rivals()
    expect ann.hold().json_at("hold")
      == `{"held":500.00,"paid_now":500.00,"final_due_by":"2027-03-31"}`
    expect ann.letter().ends_with("""
      Held until the bill comes
        Bedroom, Carpet: $900.00 replacement on estimate E-1 from Cy (Fit item 1)
          Tenant's share: $450.00
        Bedroom, Carpet: $1,000.00 replacement on estimate D-1 from Dee (Fit item 1)
          Tenant's share: $500.00
        Bedroom, Carpet has a limit of $500.00.
        A limit is the most that an item's shares from any one contractor add up to.
        An item's bills are charged up to its limit, out of what's held.
        Anything left is then refunded, and any shortfall is owed.

      """)

    _ = add_approved(cy, "bill", "B-1800", [job(ann.carpet, 1800, "2027-02-26")])
    expect ann.final().text_at("estimates_needing_bill.0.estimate.line.contractor") == "Dee"
    expect ann.settle_final().text_at("code") == "awaiting_bills"
    expect ann.settle_final(waive_unbilled: true).json_at("totals")
      == `{"held":500.00,"deductions":500.00,"refund":0.00,"balance_owed":0.00}`
    expect ann.final_letter().contains("= $900.00, cut to $500.00 by the $500.00 limit")
  })
}

test "one contractor's estimates for an item are added up" {
  with_server(() => {
    (ann, cy) = add_rivals()
    _ = add_approved(cy, "estimate", "E-2", [job(ann.carpet, 200)])
    expect ann.hold().json_at("hold.held") == "550.00"
    expect ann.letter().contains("Carpet has a limit of $550.00.")
    expect ann.final().json_at("items.0.limit") == "550.00"
  })
}

test "each item's limit goes by its own dearest contractor" {
  with_server(() => {
    (ann, cy) = add_rivals()
    ann.damage_door()
    _ = add_approved(cy, "estimate", "E-2", [job(ann.door, 400)])
    expect ann.hold().json_at("hold.held") == "700.00"
    expect ann.letter()
      .contains("Carpet has a limit of $500.00.\n  Bedroom, Door has a limit of $200.00.\n")
  })
}

// The landlord may read both leases' limits, so theirs is the token that could mix them.
test "two leases that hold money for one item each keep their own limit" {
  with_server(() => {
    (ann, cy) = (scene.add_carpet_home(), add_contractor())
    _ = add_approved(cy, "estimate", "E-1", [job(ann.carpet, 900, "2027-02-19")])
    expect ann.hold().status() == 201

    bo = ann.relet("Bo")
    _ = scene.move_out(bo.lease, "2027-02-27")
    _ = scene.inspect(landlord(), bo, "move_in", [(bo.carpet, "good")])
    _ = scene.inspect(landlord(), bo, "move_out", [(bo.carpet, "destroyed")])
    _ = add_approved(cy, "estimate", "E-2", [job(bo.carpet, 200, "2027-02-27")])
    expect bo.hold(waive_loose_ends: true).status() == 201

    for (lease, limit) in [(ann.lease, "450.00"), (bo.lease, "99.52")] {
      expect landlord().get("/leases/{lease}/final").json_at("items.0.limit") == limit
      letter = landlord().get("/leases/{lease}/statement.txt").body
      expect letter.count("has a limit of") == 1
      expect letter.contains("Bedroom, Carpet has a limit of ${limit}.\n")
    }

    _ = add_approved(cy, "bill", "B-1", [job(bo.carpet, 900, "2027-02-28")])
    expect landlord().get("/leases/{bo.lease}/final").json_at("totals.deductions") == "99.52"
    expect bo.settle_final().json_at("totals.deductions") == "99.52"
  })
}

test "a hold that an earlier build placed keeps its limit and its letter" {
  with_server(() => {
    (ann, cy) = add_rivals()
    draft = ann.statement().body.replace(`"is_late"`, `"settled_on":"2027-03-01","is_late"`)
    report = draft[..draft.size - 1]
      + `,"hold":{"held":950.00,"paid_now":50.00,"final_due_by":"2027-03-31"}}`
    scene.expect_accepted("""
      with settled as (
          insert into settlement values ({ann.lease}, '2027-03-01', 1000, 0, 1000, 0, {report})),
        kept as (insert into hold values ({ann.lease}, 950, 50, '2027-03-31'))
      insert into held_item values ({ann.lease}, {ann.carpet}, 950, 1461, 2922)
      """)
    expect ann.statement().body == report
    expect ann.letter().ends_with("""
          Tenant's share: $500.00
        An item's bills are charged up to the sum of its shares, out of what's held.
        Anything left is then refunded, and any shortfall is owed.

      """)

    _ = add_approved(cy, "bill", "B-1800", [job(ann.carpet, 1800, "2027-02-26")])
    expect ann.settle_final(waive_unbilled: true).json_at("totals")
      == `{"held":950.00,"deductions":900.00,"refund":50.00,"balance_owed":0.00}`
    expect ann.final_letter().contains("The first statement set a limit of $950.00.")
  })
}

// ## When an estimate no longer needs a bill

// How many estimates the first entry of /deadlines lists.
fn listed() -> Int {
  landlord().get("/deadlines").int_at("items.0.estimates_needing_bill.size")
}

test "a call-out's bill doesn't cancel the hold for a large estimate" {
  with_server(() => {
    (ann, cy, _) = add_estimated_home()
    _ = add_approved(cy, "bill", "B-50", [job(ann.carpet, 50, "2027-02-22")])
    expect listed() == 1 and ann.settle().text_at("code") == "awaiting_bills"
    held = ann.hold()
    expect held.json_at("totals.deductions") == "25.00"
    expect held.json_at("hold") == `{"held":450.00,"paid_now":525.00,"final_due_by":"2027-03-31"}`

    _ = add_approved(cy, "bill", "B-850", [job(ann.carpet, 850, "2027-02-26")])
    expect ann.settle_final().json_at("totals")
      == `{"held":450.00,"deductions":425.00,"refund":25.00,"balance_owed":0.00}`
  })
}

test "a call-out's bill doesn't let a final statement settle without a waiver" {
  with_server(() => {
    (ann, cy) = add_held_home()
    _ = add_approved(cy, "bill", "B-50", [job(ann.carpet, 50, "2027-02-22")])
    expect listed() == 1 and ann.settle_final().text_at("code") == "awaiting_bills"
    expect ann.settle_final(waive_unbilled: true).json_at("totals")
      == `{"held":450.00,"deductions":25.00,"refund":425.00,"balance_owed":0.00}`
  })
}

test "an estimate needs bills for more than half of its amount, both before tax" {
  with_server(() => {
    (ann, cy) = (scene.add_carpet_home(), add_contractor())
    _ = add_approved(cy, "estimate", "E-1", [job(ann.carpet, 900)], each(0, 10), total: 990)
    if each(false, true) { expect ann.hold().status() == 201 }
    (amounts, percent, still_listed): (List<Usd>, scene.Percent, Int) =
      each(([450], 0, 1), ([450], 10, 1), ([450.01], 0, 0), ([300, 200], 0, 0))
    for amount in amounts {
      work = job(ann.carpet, amount, "2027-02-26")
      _ = add_approved(cy, "bill", "B-{amount}", [work], percent, total: amount + 45)
    }

    expect listed() == still_listed
  })
}

test "a bill on the first statement counts toward a held estimate" {
  with_server(() => {
    (ann, cy, _) = add_estimated_home()
    _ = add_approved(cy, "bill", "B-300", [job(ann.carpet, 300, "2027-02-26")])
    held = ann.hold()
    expect held.json_at("totals.deductions") == "150.00"
    expect held.json_at("hold") == `{"held":450.00,"paid_now":400.00,"final_due_by":"2027-03-31"}`
    expect listed() == 1

    _ = add_approved(cy, "bill", "B-200", [job(ann.carpet, 200, "2027-02-26")])
    expect ann.settle_final().json_at("totals")
      == `{"held":450.00,"deductions":100.00,"refund":350.00,"balance_owed":0.00}`
  })
}

test "one bill can answer a small estimate, and leave a large one to be held" {
  with_server(() => {
    (ann, cy, _) = add_estimated_home()
    _ = add_approved(cy, "estimate", "E-2", [job(ann.carpet, 200)])
    _ = add_approved(cy, "bill", "B-1", [job(ann.carpet, 150, "2027-02-26")])
    expect listed() == 1
    expect ann.statement().json_at("estimates_needing_bill.0.estimate.line.amount") == "900.00"
    held = ann.hold()
    expect held.json_at("totals.deductions") == "75.00"
    expect held.json_at("hold") == `{"held":450.00,"paid_now":475.00,"final_due_by":"2027-03-31"}`
  })
}

test "an estimate of $0 is held with a limit of $0, and needs a bill of at least a cent" {
  with_server(() => {
    (ann, cy, _) = add_estimated_home(0)
    expect ann.hold().json_at("hold")
      == `{"held":0.00,"paid_now":1000.00,"final_due_by":"2027-03-31"}`
    expect ann.letter().contains("Bedroom, Carpet has a limit of $0.00.")

    _ = add_approved(cy, "bill", "B-1", [job(ann.carpet, 0, "2027-02-26")])
    expect listed() == 1
    _ = add_approved(cy, "bill", "B-2", [job(ann.carpet, 0.01, "2027-02-26")])
    expect listed() == 0
    expect ann.settle_final().json_at("totals")
      == `{"held":0.00,"deductions":0.00,"refund":0.00,"balance_owed":0.00}`
  })
}
