// Which of an item's installations a lease takes its age from.
import keys
import server/scenarios
import ./rules/life { LifeMonths }
import ./rules/samples
import ./scene {
  add_approved, add_carpet_home, add_contractor, install, job, landlord, with_server,
}

with scenarios
with Keys, keys.KeyChecks = scene.fake_keys()

test "correcting a move-out to after the replacement doesn't make the old carpet count as new" {
  with_server(() => {
    (months, verdict, days_left, refund) =
      each((24, "past_useful_life", 0, "1000.00"), (96, "new_damage", 1459, "550.62"))
    ann = add_carpet_home()
    ann.set_carpet_life(months)
    install(ann.carpet, "2027-02-21", 96)
    _ = add_approved(add_contractor(), "bill", "B-1", [job(ann.carpet, 900, "2027-02-26")])
    expect scene.move_out(ann.lease, "2027-02-22").status() == 200
    expect ann.settle().json_at("totals.refund") == refund
    expect ann.statement().text_at("items.0.verdict") == verdict
    expect ann.statement().int_at("items.0.life.days_left") == days_left
  })
}

test "an installation is a replacement in a lease's last 30 days, but not on its first day" {
  with_server(() => {
    (starts_on, installed_on, deductions) = each(
      ("2025-03-01", "2027-01-21", "450.00"),
      ("2025-03-01", "2027-01-20", "890.45"),
      ("2027-02-01", "2027-02-01", "894.14"),
      ("2027-02-01", "2027-02-02", "450.00"),
    )
    ann = add_carpet_home()
    ann.start_on(starts_on)
    install(ann.carpet, installed_on, 96)
    _ = add_approved(add_contractor(), "bill", "B-1", [job(ann.carpet, 900, "2027-02-26")])
    expect ann.settle().json_at("totals.deductions") == deductions
  })
}

test "an item whose only installation is its replacement has no known age" {
  with_server(() => {
    ann = add_carpet_home()
    ann.forget_carpet_age()
    install(ann.carpet, "2027-02-19", 96)
    _ = add_approved(add_contractor(), "bill", "B-1", [job(ann.carpet, 900, "2027-02-26")])
    expect ann.statement().text_at("items.0.verdict") == "age_unknown"
    expect landlord().get("/deadlines").text_at("items.0.loose_ends.0.reason") == "age_unknown"
    expect ann.settle().text_at("code") == "loose_ends"
  })
}

test "the next lease takes the item's age from the replacement" {
  with_server(() => {
    ann = add_carpet_home()
    install(ann.carpet, "2027-02-19", 96)
    bo = ann.relet_and_damage("Bo", until: "2027-02-25")
    _ = add_approved(add_contractor(), "bill", "B-1", [job(ann.carpet, 900, "2027-02-26")])
    expect bo.settle(waive_unbilled: true).json_at("totals.deductions") == "898.15"
  })
}

// A replacement's life, and its day as a count from the move-out.
type Nearby = Int where -30 <= it <= 5
type Replacements = List<(LifeMonths, Nearby)> where 1 <= it.size <= 3

test "no replacement around the move-out changes what a tenant is charged, or what's held" (
  old_life: LifeMonths,
  replacements: Replacements,
) {
  with_server(() => {
    (ann, _, _) = scene.add_estimated_home()
    ann.set_carpet_life(old_life)
    _ = add_approved(add_contractor(), "bill", "B-1", [job(ann.carpet, 900, "2027-02-24")])
    before = ann.statement()
    for (months, days) in replacements {
      install(ann.carpet, "{samples.day("2027-02-20").plus_days(days) else never}", months)
    }

    expect ann.hold().status() == 201
    for part in ["totals", "items", "estimates_needing_bill"] {
      expect ann.statement().json_at(part) == before.json_at(part)
    }
  })
}
