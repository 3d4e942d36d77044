// No route should be able to break these rules, so the writes go straight to the database.
import json
import keys
import sql
import server/scenarios
import ./rules/units { Usd }
import ./scene {
  Home, Job, add_approved, add_contractor, expect_accepted, expect_refused, inspect, job, landlord,
  with_server,
}

with scenarios
with Keys, keys.KeyChecks = scene.fake_keys()

// The message of the rule deduction_has_bill_with_tax.
const needs_approved_bill: Str = "a line that a settled statement charges has to stay approved"

// The id of a line that's ready to be charged, since it's on an approved bill.
fn billed(work: Job, tax_percent: scene.Percent? = none, total: Usd? = none) -> Int {
  add_approved(add_contractor(), "bill", "B-1", [work], tax_percent, total).int_at("lines.0.id")
}

// A settlement of the $1,000 deposit that adds up, and has this one deduction.
fn Home.charge(self, line: Int, amount: Usd) -> sql.Statement {
  """
    with settled as (
      insert into settlement values ({@lease}, now(), 1000, {amount}, {1000 - amount}, 0, ''))
    insert into deduction values ({line}, {@lease}, {amount})
    """
}

test "a settlement has its lease's deposit, and doesn't come before the move-out" {
  with_server(() => {
    (ann, bo) = (scene.add_damaged_home("ann"), scene.add_home("bo"))
    for (lease, day, deposit) in [
      (ann.lease, "2027-03-01", 999),
      (ann.lease, "2027-03-01", 1001),
      (ann.lease, "2027-02-19", 1000),
      (bo.lease, "2027-03-01", 1000),
    ] {
      expect_refused(
        "insert into settlement values ({lease}, {day}::text::date, {deposit}::int, 0, {deposit}::int, 0, '')",
        "settlement_fits_lease",
      )
    }

    expect_accepted(
      "insert into settlement values ({ann.lease}, '2027-02-20', 1000, 0, 1000, 0, '')"
    )
  })
}

test "a deduction is for work in the lease's apartment, after its move-out" {
  with_server(() => {
    (ann, bo) = (scene.add_damaged_home("ann"), scene.add_damaged_home("bo"))
    for wrong in [job(bo.carpet, 900), job(ann.carpet, 900, "2027-02-19")] {
      expect_refused(ann.charge(billed(wrong), 450), "deduction_fits_lease")
    }

    expect_accepted(ann.charge(billed(job(ann.carpet, 900, "2027-02-20")), 450))
    expect_refused(
      "update item set apartment_id = {bo.apartment}, name_key = '' where id = {ann.carpet}",
      "deduction_fits_lease",
    )
  })
}

test "a deduction isn't for work after a later tenant left, or was seen to get the item sound" {
  with_server(() => {
    ann = scene.add_damaged_home("ann")
    bo = ann.relet("bo")
    _ = inspect(each(landlord(), bo.tenant), bo, "move_in", [(bo.door, each("good", "worn"))])
    _ = inspect(bo.tenant, bo, "move_in", [(bo.door, "damaged")])
    (on_the_day, after) = (job(ann.door, 300, "2027-03-01"), job(ann.door, 300, "2027-03-02"))
    expect_refused(ann.charge(billed(after), 150), "settlement_is_for_own_damage_in_zone")

    _ = scene.move_out(bo.lease, "2027-03-02")
    expect_refused(
      ann.charge(billed(job(ann.carpet, 900, "2027-03-02")), 450),
      "settlement_is_for_own_damage_in_zone",
    )
    expect_accepted(ann.charge(billed(on_the_day), 150))
  })
}

test "the days of that rule begin where the settlement says that they do" {
  with_server(() => {
    ann = scene.add_carpet_home()
    _ = scene.move_out(ann.lease, "2027-03-02")
    bo = ann.relet("bo", "2027-03-02")
    scene.set_clock("2027-03-01T20:00:00Z")
    _ = inspect(landlord(), bo, "move_in", [(bo.carpet, "good")])
    scene.set_clock("2027-03-03T20:00:00Z")
    line = billed(job(ann.carpet, 900, "2027-03-03"))

    // In UTC, that record came before the move-out day. In Auckland, it came on it.
    offset = each(0h, 13h)
    write: sql.Statement = """
      with settled as (
        insert into settlement values ({ann.lease}, now(), 1000, 1, 999, 0, '', {offset}))
      insert into deduction values ({line}, {ann.lease}, 1, {offset})
      """
    if offset == 0h {
      expect_accepted(write)
    } else {
      expect_refused(write, "settlement_is_for_own_damage_in_zone")
    }
  })
}

test "a deduction can't be swapped for another, which would free its line to be charged again" {
  with_server(() => {
    ann = scene.add_damaged_home("ann")
    (paid, other) = (billed(job(ann.carpet, 900)), billed(job(ann.carpet, 900)))
    expect_accepted(ann.charge(paid, 450))
    expect_refused("update deduction set line_id = {other}", "deduction_is_never_changed")
    expect_refused(
      """
        with removed as (delete from deduction)
        insert into deduction values ({other}, {ann.lease}, 450)
        """,
      "deduction_is_never_removed",
    )
  })
}

test "a deduction needs a move-in record on its own lease, and none that shows damage" {
  with_server(() => {
    ann = scene.add_damaged_home("ann")
    _ = inspect(ann.tenant, ann, "move_in", [(ann.door, each("damaged", "destroyed"))])
    _ = inspect(landlord(), ann, "move_in", [(ann.door, "good")])
    expect_refused(ann.charge(billed(job(ann.door, 300)), 1), "deduction_was_sound_at_move_in")

    again = ann.rent_again()
    _ = scene.move_out(again.lease, "2027-02-21")
    _ = inspect(landlord(), again, "move_out", [(ann.carpet, "damaged"), (ann.door, "damaged")])
    _ = inspect(landlord(), again, "move_in", [(ann.door, "worn")])
    expect_refused(again.charge(billed(job(ann.carpet, 900)), 1), "deduction_was_sound_at_move_in")
    expect_accepted(again.charge(billed(job(ann.door, 300)), 1))
  })
}

test "a deduction needs damage in the landlord's last word at move-out, or else the tenant's" {
  with_server(() => {
    ann = scene.add_home("ann")
    _ = scene.move_out(ann.lease, "2027-02-20")
    _ = inspect(landlord(), ann, "move_in", [(ann.carpet, "good"), (ann.door, "good")])
    carpet = ann.charge(billed(job(ann.carpet, 900)), 450)
    expect_refused(carpet, "deduction_was_left_damaged")

    _ = inspect(landlord(), ann, "move_out", [(ann.carpet, "damaged")])
    _ = inspect(landlord(), ann, "move_out", [(ann.carpet, each("good", "worn"))])
    _ = inspect(ann.tenant, ann, "move_out", [(ann.carpet, "damaged"), (ann.door, "destroyed")])
    expect_refused(carpet, "deduction_was_left_damaged")
    expect_accepted(ann.charge(billed(job(ann.door, 300)), 150))
  })
}

test "a deduction is for no more than the life that was left" {
  with_server(() => {
    ann = scene.add_damaged_home("ann")
    replaced_on = each("2027-02-20", "2027-01-21")
    for item in [ann.carpet, ann.blinds] { scene.install(item, replaced_on, 36) }

    scene.install(ann.carpet, "2020-01-01", 999)
    scene.uninstall(ann.door, "2015-02-20")
    too_much: [(Int, Usd); 3] = [(ann.carpet, 450.01), (ann.blinds, 0.01), (ann.door, 0.01)]
    for (item, amount) in too_much {
      expect_refused(
        ann.charge(billed(job(item, 900)), amount),
        "deduction_is_for_life_left_behind",
      )
    }

    expect_accepted(ann.charge(billed(job(ann.carpet, 900)), 450))
  })
}

test "a deduction covers its line's tax only for the life that was left" {
  with_server(() => {
    ann = scene.add_carpet_home()
    line = billed(job(ann.carpet, 900), 8.25, total: 2000)
    expect_refused(ann.charge(line, 487.13), "deduction_is_for_life_left_behind")
    expect_accepted(ann.charge(line, 487.12))
    expect_refused("update line set amount = 400, tax = 87.11", needs_approved_bill)
  })
}

// If the database counted days another way, it could refuse an honest settlement.
test "the database and the statement agree on a life that ends in a shorter month" {
  with_server(() => {
    ann = scene.add_damaged_home("ann")
    ann.start_on("2027-02-19")
    (day, months) =
      each(("2027-01-31", 1), ("2024-02-29", 36), ("2026-08-31", 18), ("2027-02-19", 1200))
    scene.install(ann.carpet, day, months)
    line = billed(job(ann.carpet, 999.99))
    share = json.decode<Usd>(ann.deductions())
    expect_refused(ann.charge(line, share + 0.01), "deduction_is_for_life_left_behind")
    expect ann.settle(waive_unbilled: true).status() == 201
  })
}

test "a deduction needs an approved line of a bill" {
  with_server(() => {
    (ann, cy) = (scene.add_damaged_home("ann"), add_contractor("cy"))
    estimate = add_approved(cy, "estimate", "E-1", [job(ann.carpet, 900)])
    unapproved = scene.submit(cy, "bill", "B-1", 900, [job(ann.carpet, 900)])
    for document in [estimate, unapproved] {
      expect_refused(ann.charge(document.int_at("lines.0.id"), 450), needs_approved_bill)
    }
  })
}

test "a settlement is never removed, and never both refunds and bills" {
  with_server(() => {
    ann = scene.add_damaged_home("ann")
    expect_refused(
      "insert into settlement values ({ann.lease}, now(), 1000, 0, 1001, 1, '')",
      "balances",
    )
    _ = ann.settle(waive_unbilled: true)
    expect_refused("delete from settlement", "settlement_is_never_removed")
  })
}

test "an apartment's leases don't overlap" {
  with_server(() => {
    ann = scene.add_damaged_home("ann")
    expect_refused(
      "update lease set starts_on = '2027-02-19' where id = {ann.rent_again().lease}",
      "one_lease_at_a_time",
    )
  })
}

// A settlement that refunds all $1,000, with a hold for the carpet.
fn Home.hold_carpet(
  self,
  held: Usd = 450,
  paid_now: Usd = 550,
  due: Str = "2027-03-31",
  limit: Usd = 450,
  days_left: Int = 1461,
  total_days: Int = 2922,
) -> sql.Statement {
  """
    with settled as (insert into settlement values ({@lease}, '2027-03-01', 1000, 0, 1000, 0, '')),
      kept as (insert into hold values ({@lease}, {held}, {paid_now}, {due}::text::date))
    insert into held_item values ({@lease}, {@carpet}, {limit}, {days_left}, {total_days})
    """
}

test "a hold is the part of the refund that its limits call for, and is never changed" {
  with_server(() => {
    ann = scene.add_carpet_home()
    scene.install(ann.carpet, "2027-01-21", 96)
    for wrong in [
      ann.hold_carpet(held: 451, paid_now: 549),
      ann.hold_carpet(held: 449, paid_now: 551),
      ann.hold_carpet(paid_now: 549),
      ann.hold_carpet(held: 1500, paid_now: -500, limit: 1500),
      ann.hold_carpet(due: "2027-04-01"),
    ] {
      expect_refused(wrong, "hold_fits_settlement")
    }

    expect_refused(ann.hold_carpet(days_left: 1462), "held_item_has_its_life_left_behind")
    expect_refused(ann.hold_carpet(total_days: 2921), "held_item_has_its_life_left_behind")
    expect_refused(ann.hold_carpet(days_left: 2892), "held_item_has_its_life_left_behind")
    expect_accepted(ann.hold_carpet(held: 1000, paid_now: 0, limit: 1500))
    expect_refused("update held_item set charge_limit = 1501", "held_item_is_never_changed")
    expect_refused("update hold set held = held", "hold_is_never_changed")
    expect_refused(
      "with items as (delete from held_item) delete from hold",
      "hold_is_never_removed",
    )
  })
}

// A final settlement that adds up, and has this one deduction.
fn Home.charge_final(self, line: Int, amount: Usd, held: Usd = 450) -> sql.Statement {
  (refund, owed) = (max(held - amount, 0), max(amount - held, 0))
  """
    with settled as (
      insert into final_settlement values ({@lease}, now(), {held}, {amount}, {refund}, {owed}, '', '0'))
    insert into deduction values ({line}, {@lease}, {amount}, '0', true)
    """
}

test "a final deduction is for a held item, within its limit and the life that was held" {
  with_server(() => {
    (ann, _, _) = scene.add_estimated_home()
    ann.damage_door()
    _ = ann.hold(waive_unbilled: true)
    ann.set_carpet_life(999)
    (small, large) = (billed(job(ann.carpet, 800)), billed(job(ann.carpet, 2000)))
    expect_refused(
      ann.charge_final(billed(job(ann.door, 300)), 1),
      "deduction_is_for_life_left_behind",
    )
    expect_refused(ann.charge_final(small, 400.01), "deduction_is_for_life_left_behind")
    expect_refused(ann.charge_final(large, 450.01), "final_settlement_fits_hold")
    expect_refused(ann.charge_final(large, 400, held: 400), "final_settlement_fits_hold")
    expect_accepted(ann.charge_final(large, 450))
  })
}

test "a final deduction is also within the life that's on record now, if that's known" {
  with_server(() => {
    (ann, _) = scene.add_held_home()
    line = billed(job(ann.carpet, 900))
    scene.install(ann.carpet, "2027-01-21", 96)
    ann.set_carpet_life(48)
    expect_refused(ann.charge_final(line, 0.01), "deduction_is_for_life_left_behind")
    ann.set_carpet_life(64)
    expect_refused(ann.charge_final(line, 224.66), "deduction_is_for_life_left_behind")
    is_known = each(true, false)
    if not is_known { ann.forget_carpet_age() }
    expect_accepted(ann.charge_final(line, if is_known { 224.65 } else { 450 }))
  })
}

test "a final deduction covers its line's tax only for the life that was held" {
  with_server(() => {
    (ann, _, _) = scene.add_estimated_home(1000)
    _ = ann.hold()
    line = billed(job(ann.carpet, 900), 8.25, total: 2000)
    expect_refused(ann.charge_final(line, 487.13, held: 500), "deduction_is_for_life_left_behind")
    expect_accepted(ann.charge_final(line, 487.12, held: 500))
  })
}

test "a final settlement adds up, charges no line again, and is never changed" {
  with_server(() => {
    (ann, _, _) = scene.add_estimated_home()
    paid = billed(job(ann.carpet, 100))
    _ = ann.hold()
    (new, other) = (billed(job(ann.carpet, 800)), billed(job(ann.carpet, 800)))
    expect_refused(
      "insert into final_settlement values ({ann.lease}, now(), 450, 0, 449, 0, '', '0')",
      "final_balances",
    )
    expect_refused(
      "insert into final_settlement values ({ann.lease}, now(), 450, 1, 449, 0, '', '0')",
      "deductions_add_up_by_statement",
    )
    stray: sql.Statement = "insert into deduction values ({other}, {ann.lease}, 1, '0', true)"
    expect_refused(stray, "deductions_add_up_by_statement")
    expect_refused(ann.charge_final(paid, 50), "deduction_pkey")

    expect_accepted(ann.charge_final(new, 400))
    expect_refused(stray, "deductions_add_up_by_statement")
    expect_refused("update final_settlement set report = 'x'", "final_settlement_is_never_changed")
  })
}

test "a final settlement is never removed" {
  with_server(() => {
    (ann, _) = scene.add_held_home()
    _ = ann.settle_final(waive_unbilled: true)
    expect_refused("delete from final_settlement", "final_settlement_is_never_removed")
  })
}

test "a final deduction isn't for work after a later tenant left, or got the item sound" {
  with_server(() => {
    (ann, _) = scene.add_held_home()
    bo = ann.relet("bo")
    if each(false, true) {
      _ = scene.move_out(bo.lease, "2027-03-02")
    } else {
      _ = inspect(landlord(), bo, "move_in", [(bo.carpet, "good")])
    }

    expect_refused(
      ann.charge_final(billed(job(ann.carpet, 800, "2027-03-02")), 400),
      "final_settlement_is_for_own_damage",
    )
    expect_accepted(ann.charge_final(billed(job(ann.carpet, 800, "2027-03-01")), 400))
  })
}
