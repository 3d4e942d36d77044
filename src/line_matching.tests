import keys
import server/scenarios { day, move_clock }
import ./rules/samples
import ./scene { Home, add_approved, add_contractor, inspect, job, landlord, with_server }

with scenarios
with Keys, keys.KeyChecks = scene.fake_keys()

test "a line belongs to the lease that had most recently ended on the day of the visit" {
  with_server(() => {
    ann = scene.add_damaged_home("ann")
    bo = ann.relet_and_damage("bo", until: "2027-02-26")
    _ = add_approved(add_contractor("cy"), "bill", "B-1", [
      job(ann.carpet, 2, "2027-02-19"),
      job(ann.carpet, 20, "2027-02-20"),
      job(ann.carpet, 200, "2027-02-25"),
      job(ann.carpet, 2922, "2027-02-26"),
    ])
    expect ann.deductions() == "110.00"
    expect bo.deductions() == "1455.00"
  })
}

// The days of the estimates that the statement lists as needing a bill.
fn Home.estimate_days(self) -> List<Text> {
  shown = @statement()
  List.filled_by(
    shown.int_at("estimates_needing_bill.size"),
    at => shown.text_at("estimates_needing_bill.{at}.estimate.line.visited_on"),
  )
}

test "each day's estimate is on one statement at most, from its lease's last 30 days on" {
  with_server(() => {
    days = List.filled_by(150, at => "{samples.day("2026-10-01").plus_days(at) else never}")
    ann = scene.add_home("ann")
    ann.damage_and_leave("2026-11-15")

    // Bo's short lease follows at once, Di's after a gap, and Ed's long one at once.
    var homes: List<Home> = [ann]
    for (name, starts_on, until) in [
      ("bo", "2026-11-15", "2026-11-25"),
      ("di", "2026-12-01", "2026-12-10"),
      ("ed", "2026-12-10", "2027-02-20"),
    ] {
      home = ann.relet(name, starts_on)
      home.damage_and_leave(until)
      homes.push(home)
    }

    jobs = days.map(on => job(ann.carpet, 1, on))
    _ = add_approved(add_contractor("cy"), "estimate", "E-1", jobs)
    firsts = ["2026-10-16", "2026-11-16", "2026-12-01", "2027-01-21", "2028-01-01"]
    for at, home in homes {
      expect home.estimate_days() == days.filter(on => firsts[at] <= on < firsts[at + 1])
    }
  })
}

test "a tenant doesn't pay for a door that was replaced, and that the next tenant then broke" {
  with_server(() => {
    (ann, cy) = (scene.add_damaged_home("ann"), add_contractor("cy"))
    _ = add_approved(cy, "bill", "B-1", [job(ann.door, 300, "2027-02-22")])
    bo = ann.relet("bo", "2027-03-01")
    _ = inspect(landlord(), bo, "move_in", [(bo.door, "good")])
    move_clock(day * 7)
    _ = add_approved(cy, "bill", "B-2", [job(bo.door, 900, "2027-03-08")])

    expect ann.deductions() == "150.00" and not ann.statement().contains("B-2")
    expect ann.settle(waive_unbilled: true).json_at("totals.refund") == "850.00"
  })
}

test "work stops counting the day after the next tenant's move-in record shows the item sound" {
  with_server(() => {
    (ann, cy) = (scene.add_damaged_home("ann"), add_contractor("cy"))
    bo = ann.relet("bo")
    _ = add_approved(cy, "bill", "B-1", [
      job(ann.door, 2, "2027-03-01"),
      job(ann.door, 20, "2027-03-02"),
      job(ann.carpet, 200, "2027-03-02"),
    ])
    _ = inspect(bo.tenant, bo, "move_out", [(bo.door, "good")])
    _ = inspect(bo.tenant, bo, "move_in", [(bo.door, "damaged")])
    expect ann.deductions() == "111.00"

    // The next tenant can't pass their own damage back, but the landlord can correct the record.
    _ = inspect(each(landlord(), bo.tenant), bo, "move_in", [(bo.door, each("good", "worn"))])
    _ = inspect(bo.tenant, bo, "move_in", [(bo.door, "damaged")])
    expect ann.deductions() == "101.00"
    _ = inspect(landlord(), bo, "move_in", [(bo.door, "damaged")])
    expect ann.settle().json_at("totals.deductions") == "111.00"
  })
}

test "the next tenant's move-in record only shows a mend if it's made once the last has left" {
  with_server(() => {
    ann = scene.add_home("ann")
    (moved_out_on, deductions) = each(("2027-03-01", "0.00"), ("2027-03-02", "149.65"))
    ann.damage_and_leave(moved_out_on)
    bo = ann.relet("bo", "2027-03-05")
    _ = inspect(landlord(), bo, "move_in", [(bo.door, "good")])
    move_clock(day * 2)
    _ = add_approved(add_contractor("cy"), "bill", "B-1", [job(ann.door, 300, "2027-03-03")])
    expect ann.settle(waive_unbilled: true).json_at("totals.deductions") == deductions
  })
}

test "a move-out next door doesn't take a line off the statement" {
  with_server(() => {
    (ann, bo) = (scene.add_damaged_home("ann"), scene.add_home("bo"))
    bo.damage_and_leave("2027-02-21")
    _ = add_approved(add_contractor("cy"), "bill", "B-1", [job(ann.carpet, 900, "2027-02-22")])
    expect (ann.deductions(), bo.deductions()) == ("450.00", "0.00")
  })
}
