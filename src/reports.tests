import keys
import server/scenarios { day, move_clock }
import ./rules/damage { Party }
import ./rules/samples
import ./scene { Home, add_approved, add_contractor, inspect, job, landlord, with_server }

with scenarios
with Keys, keys.KeyChecks = scene.fake_keys()

// The verdicts on the carpet, the door and the blinds, in the statement that one party is shown.
fn Home.verdicts(self, by: Party) -> List<Text> {
  client = if by == :landlord { landlord() } else { @tenant }
  shown = client.get("/leases/{@lease}/statement")
  List.filled_by(shown.int_at("items.size"), at => shown.text_at("items.{at}.verdict"))
}

test "one bill is shared out among apartments, and each tenant sees only their portion" {
  with_server(() => {
    (ann, bo) = (scene.add_damaged_home("ann"), scene.add_damaged_home("bo"))
    _ = inspect(ann.tenant, ann, "move_in", [(ann.door, "damaged")])
    jobs = [job(ann.carpet, 900), job(ann.door, 300), job(ann.blinds, 80), job(bo.carpet, 2468.02)]
    _ = add_approved(add_contractor("cy"), "bill", "B-1", jobs)

    shown = ann.statement()
    expect shown.json_at("totals")
      == `{"deposit":1000.00,"deductions":450.00,"refund":550.00,"balance_owed":0.00}`
    expect [0, 1, 2].map(at => shown.text_at("items.{at}.verdict"))
      == ["new_damage", "damaged_at_move_in", "past_useful_life"]
    expect shown.text_at("deadline") == "2027-03-13" and not shown.contains("2468.02")
    expect bo.statement().json_at("totals")
      == `{"deposit":1000.00,"deductions":1234.01,"refund":0.00,"balance_owed":234.01}`
    expect bo.tenant.get("/leases/{ann.lease}/statement").status() == 404
  })
}

test "there's no statement until there's a move-out date" {
  with_server(() => {
    expect scene.add_home("ann").statement().text_at("code") == "not_moved_out"
  })
}

test "a line is charged only while it's approved" {
  with_server(() => {
    (ann, cy) = (scene.add_damaged_home("ann"), add_contractor("cy"))
    bill = scene.submit(cy, "bill", "B-1", 1200, [job(ann.carpet, 900), job(ann.door, 300)])
    expect ann.deductions() == "0.00"
    _ = scene.approve(bill.int_at("id"), [bill.int_at("lines.1.id")])
    expect ann.deductions() == "150.00"
    _ = scene.approve(bill.int_at("id"), [])
    expect ann.deductions() == "0.00"
  })
}

test "a line belongs to the lease that had most recently ended on the day of the visit" {
  with_server(() => {
    ann = scene.add_damaged_home("ann")
    bo = ann.relet_and_damage("bo", until: "2027-02-26")
    _ = add_approved(add_contractor("cy"), "bill", "B-1", [
      job(ann.carpet, 2, "2027-02-19"),
      job(ann.carpet, 20, "2027-02-20"),
      job(ann.carpet, 200, "2027-02-25"),
      job(ann.carpet, 2922, "2027-02-26"),
    ])
    expect ann.deductions() == "110.00"
    expect bo.deductions() == "1455.00"
  })
}

// The days of the estimates that the statement lists as needing a bill.
fn Home.estimate_days(self) -> List<Text> {
  shown = @statement()
  List.filled_by(
    shown.int_at("estimates_needing_bill.size"),
    at => shown.text_at("estimates_needing_bill.{at}.estimate.line.visited_on"),
  )
}

test "each day's estimate is on one statement at most, from its lease's last 30 days on" {
  with_server(() => {
    days = List.filled_by(150, at => "{samples.day("2026-10-01").plus_days(at) else never}")
    ann = scene.add_home("ann")
    ann.damage_and_leave("2026-11-15")

    // Bo's short lease follows at once, Di's after a gap, and Ed's long one at once.
    var homes: List<Home> = [ann]
    for (name, starts_on, until) in [
      ("bo", "2026-11-15", "2026-11-25"),
      ("di", "2026-12-01", "2026-12-10"),
      ("ed", "2026-12-10", "2027-02-20"),
    ] {
      home = ann.relet(name, starts_on)
      home.damage_and_leave(until)
      homes.push(home)
    }

    jobs = days.map(on => job(ann.carpet, 1, on))
    _ = add_approved(add_contractor("cy"), "estimate", "E-1", jobs)
    firsts = ["2026-10-16", "2026-11-16", "2026-12-01", "2027-01-21", "2028-01-01"]
    for at, home in homes {
      expect home.estimate_days() == days.filter(on => firsts[at] <= on < firsts[at + 1])
    }
  })
}

test "a tenant doesn't pay for a door that was replaced, and that the next tenant then broke" {
  with_server(() => {
    (ann, cy) = (scene.add_damaged_home("ann"), add_contractor("cy"))
    _ = add_approved(cy, "bill", "B-1", [job(ann.door, 300, "2027-02-22")])
    bo = ann.relet("bo", "2027-03-01")
    _ = inspect(landlord(), bo, "move_in", [(bo.door, "good")])
    move_clock(day * 7)
    _ = add_approved(cy, "bill", "B-2", [job(bo.door, 900, "2027-03-08")])

    expect ann.deductions() == "150.00" and not ann.statement().contains("B-2")
    expect ann.settle(waive_unbilled: true).json_at("totals.refund") == "850.00"
  })
}

test "work stops counting the day after the next tenant's move-in record shows the item sound" {
  with_server(() => {
    (ann, cy) = (scene.add_damaged_home("ann"), add_contractor("cy"))
    bo = ann.relet("bo")
    _ = add_approved(cy, "bill", "B-1", [
      job(ann.door, 2, "2027-03-01"),
      job(ann.door, 20, "2027-03-02"),
      job(ann.carpet, 200, "2027-03-02"),
    ])
    _ = inspect(bo.tenant, bo, "move_out", [(bo.door, "good")])
    _ = inspect(bo.tenant, bo, "move_in", [(bo.door, "damaged")])
    expect ann.deductions() == "111.00"

    // The next tenant can't pass their own damage back, but the landlord can correct the record.
    _ = inspect(each(landlord(), bo.tenant), bo, "move_in", [(bo.door, each("good", "worn"))])
    _ = inspect(bo.tenant, bo, "move_in", [(bo.door, "damaged")])
    expect ann.deductions() == "101.00"
    _ = inspect(landlord(), bo, "move_in", [(bo.door, "damaged")])
    expect ann.settle().json_at("totals.deductions") == "111.00"
  })
}

test "the next tenant's move-in record only shows a mend if it's made once the last has left" {
  with_server(() => {
    ann = scene.add_home("ann")
    (moved_out_on, deductions) = each(("2027-03-01", "0.00"), ("2027-03-02", "149.65"))
    ann.damage_and_leave(moved_out_on)
    bo = ann.relet("bo", "2027-03-05")
    _ = inspect(landlord(), bo, "move_in", [(bo.door, "good")])
    move_clock(day * 2)
    _ = add_approved(add_contractor("cy"), "bill", "B-1", [job(ann.door, 300, "2027-03-03")])
    expect ann.settle(waive_unbilled: true).json_at("totals.deductions") == deductions
  })
}

test "a move-out next door doesn't take a line off the statement" {
  with_server(() => {
    (ann, bo) = (scene.add_damaged_home("ann"), scene.add_home("bo"))
    bo.damage_and_leave("2027-02-21")
    _ = add_approved(add_contractor("cy"), "bill", "B-1", [job(ann.carpet, 900, "2027-02-22")])
    expect (ann.deductions(), bo.deductions()) == ("450.00", "0.00")
  })
}

test "one tenant's records don't decide another's charge in the same apartment" {
  with_server(() => {
    ann = scene.add_damaged_home("ann")
    bo = ann.relet_and_damage("bo", until: "2027-02-26")
    _ = inspect(ann.tenant, ann, "move_in", [(ann.carpet, "damaged")])
    _ = inspect(landlord(), bo, "move_out", [(bo.door, "good")])

    // The landlord may read both leases' records, so theirs is the statement that could mix them.
    by = each(Party.all)
    expect ann.verdicts(by) == ["damaged_at_move_in", "new_damage", "past_useful_life"]
    expect bo.verdicts(by) == ["new_damage", "no_damage", "past_useful_life"]
  })
}

test "a tenant who rents the same apartment again starts with no records" {
  with_server(() => {
    second = scene.add_damaged_home("ann").rent_again()
    _ = scene.move_out(second.lease, "2027-02-26")
    expect second.verdicts(each(Party.all)) == List.filled(3, "no_move_out_record")
    expect second.tenant.get("/leases/{second.lease}/findings").int_at("items.size") == 0
  })
}

test "the landlord's correction at move-out counts, in either direction" {
  with_server(() => {
    ann = scene.add_damaged_home("ann")
    _ = add_approved(add_contractor("cy"), "bill", "B-1", [job(ann.carpet, 900)])
    for (condition, deductions) in [("worn", "0.00"), ("destroyed", "450.00"), ("good", "0.00")] {
      expect inspect(landlord(), ann, "move_out", [(ann.carpet, condition)]).status() == 201
      expect ann.deductions() == deductions
    }

    expect ann.settle(waive_unbilled: true).json_at("totals.refund") == "1000.00"
  })
}

test "recording the replacement doesn't make the old item count as new" {
  with_server(() => {
    ann = scene.add_damaged_home("ann")
    _ = add_approved(add_contractor("cy"), "bill", "B-1", [job(ann.blinds, 80)])
    scene.install(ann.blinds, "2027-02-20", 36)
    expect ann.statement().text_at("items.2.verdict") == "past_useful_life"
    expect ann.deductions() == "0.00"
  })
}
