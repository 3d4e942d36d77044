// The most that a final statement may charge for an item with several estimates.
import keys
import server/scenarios
import ./scene { Home, Person, add_approved, add_contractor, job, with_server }

with scenarios
with Keys, keys.KeyChecks = scene.fake_keys()

// Cy has estimated $900 for Ann's carpet, and Dee $1,000. Returns Cy too.
fn add_rivals() -> (Home, Person) {
  (ann, cy, _) = scene.add_estimated_home()
  _ = add_approved(add_contractor("Dee"), "estimate", "D-1", [job(ann.carpet, 1000)])
  (ann, cy)
}

test "only the dearer of two rival estimates is held, and each still needs its bill" {
  with_server(() => {
    (ann, cy) = add_rivals()
    expect ann.hold().json_at("hold")
      == `{"held":500.00,"paid_now":500.00,"final_due_by":"2027-03-31"}`
    expect ann.letter().ends_with("""
      Held until the bill comes
        Bedroom, Carpet: $900.00 replacement on estimate E-1 from Cy (Fit item 1)
          Tenant's share: $450.00
        Bedroom, Carpet: $1,000.00 replacement on estimate D-1 from Dee (Fit item 1)
          Tenant's share: $500.00
        Bedroom, Carpet has a limit of $500.00.
        A limit is the most that an item's shares from any one contractor add up to.
        An item's bills are charged up to its limit, out of what's held.
        Anything left is then refunded, and any shortfall is owed.

      """)

    _ = add_approved(cy, "bill", "B-1800", [job(ann.carpet, 1800, "2027-02-26")])
    expect ann.final().text_at("estimates_needing_bill.0.estimate.line.contractor") == "Dee"
    expect ann.settle_final().text_at("code") == "awaiting_bills"
    expect ann.settle_final(waive_unbilled: true).json_at("totals")
      == `{"held":500.00,"deductions":500.00,"refund":0.00,"balance_owed":0.00}`
    expect ann.final_letter().contains("= $900.00, cut to $500.00 by the $500.00 limit")
  })
}

test "one contractor's estimates for an item are added up" {
  with_server(() => {
    (ann, cy) = add_rivals()
    _ = add_approved(cy, "estimate", "E-2", [job(ann.carpet, 200)])
    expect ann.hold().json_at("hold.held") == "550.00"
    expect ann.letter().contains("Carpet has a limit of $550.00.")
    expect ann.final().json_at("items.0.limit") == "550.00"
  })
}

test "each item's limit goes by its own dearest contractor" {
  with_server(() => {
    (ann, cy) = add_rivals()
    ann.damage_door()
    _ = add_approved(cy, "estimate", "E-2", [job(ann.door, 400)])
    expect ann.hold().json_at("hold.held") == "700.00"
    expect ann.letter()
      .contains("Carpet has a limit of $500.00.\n  Bedroom, Door has a limit of $200.00.\n")
  })
}

test "a hold that an earlier build placed keeps its limit and its letter" {
  with_server(() => {
    (ann, cy) = add_rivals()
    draft = ann.statement().body.replace(`"is_late"`, `"settled_on":"2027-03-01","is_late"`)
    report = draft[..draft.size - 1]
      + `,"hold":{"held":950.00,"paid_now":50.00,"final_due_by":"2027-03-31"}}`
    scene.expect_accepted("""
      with settled as (
          insert into settlement values ({ann.lease}, '2027-03-01', 1000, 0, 1000, 0, {report})),
        kept as (insert into hold values ({ann.lease}, 950, 50, '2027-03-31'))
      insert into held_item values ({ann.lease}, {ann.carpet}, 950, 1461, 2922)
      """)
    expect ann.statement().body == report
    expect ann.letter().ends_with("""
          Tenant's share: $500.00
        An item's bills are charged up to the sum of its shares, out of what's held.
        Anything left is then refunded, and any shortfall is owed.

      """)

    _ = add_approved(cy, "bill", "B-1800", [job(ann.carpet, 1800, "2027-02-26")])
    expect ann.settle_final(waive_unbilled: true).json_at("totals")
      == `{"held":950.00,"deductions":900.00,"refund":50.00,"balance_owed":0.00}`
    expect ann.final_letter().contains("The first statement set a limit of $950.00.")
  })
}
