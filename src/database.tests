// No route should be able to break these rules, so the writes go straight to the database.
import keys
import sql
import server/scenarios
import server/test_db
import ./rules/units { Usd }
import ./scene { Home, Job, expect_refused, job, with_server }

with scenarios
with Keys, keys.KeyChecks = scene.fake_keys()

// Approves a bill with this one line, and returns the line's id.
fn add_line(billed: Job) -> Int {
  bill = scene.submit(scene.add_person("cy", "contractor"), "bill", "B-1", billed.amount, [billed])
  _ = scene.approve(bill.int_at("id"), [bill.int_at("lines.0.id")])
  bill.int_at("lines.0.id")
}

// A settlement of the $1,000 deposit that adds up, and has this one deduction.
fn Home.charge(self, line: Int, amount: Usd) -> sql.Statement {
  """
    with settled as (
      insert into settlement values ({@lease}, now(), 1000, {amount}, {1000 - amount}, 0, ''))
    insert into deduction values ({line}, {@lease}, {amount})
    """
}

fn expect_accepted(write: sql.Statement) {
  with db.Pool = db.new_pool(), db.Db = test_db.of_scene() {
    expect db.transaction(tx => tx.execute(write)) succeeds
  }
}

test "a settlement has its lease's deposit, and doesn't come before the move-out" {
  with_server(() => {
    (ann, bo) = (scene.add_damaged_home("ann"), scene.add_home("bo"))
    for (lease, day, deposit) in [
      (ann.lease, "2027-03-01", 999),
      (ann.lease, "2027-03-01", 1001),
      (ann.lease, "2027-02-19", 1000),
      (bo.lease, "2027-03-01", 1000),
    ] {
      expect_refused(
        "insert into settlement values ({lease}, {day}::text::date, {deposit}::int, 0, {deposit}::int, 0, '')",
        "settlement_fits_lease",
      )
    }

    expect_accepted(
      "insert into settlement values ({ann.lease}, '2027-02-20', 1000, 0, 1000, 0, '')"
    )
  })
}

test "a deduction is for work in the lease's apartment, after its move-out" {
  with_server(() => {
    (ann, bo) = (scene.add_damaged_home("ann"), scene.add_damaged_home("bo"))
    for wrong in [job(bo.carpet, 900), job(ann.carpet, 900, "2027-02-19")] {
      expect_refused(ann.charge(add_line(wrong), 450), "deduction_fits_lease")
    }

    expect_accepted(ann.charge(add_line(job(ann.carpet, 900, "2027-02-20")), 450))
    expect_refused(
      "update item set apartment_id = {bo.apartment}, name_key = '' where id = {ann.carpet}",
      "deduction_fits_lease",
    )
  })
}

test "a deduction can't be swapped for another, which would free its line to be charged again" {
  with_server(() => {
    ann = scene.add_damaged_home("ann")
    (paid, other) = (add_line(job(ann.carpet, 900)), add_line(job(ann.carpet, 900)))
    expect_accepted(ann.charge(paid, 450))
    expect_refused("update deduction set line_id = {other}", "deduction_is_never_changed")
    expect_refused(
      """
        with removed as (delete from deduction)
        insert into deduction values ({other}, {ann.lease}, 450)
        """,
      "deduction_is_never_removed",
    )
  })
}
