import keys
import server/scenarios
import ./rules/damage { Party }
import ./scene { Home, add_approved, add_contractor, inspect, job, landlord, with_server }

with scenarios
with Keys, keys.KeyChecks = scene.fake_keys()

// The verdicts on the carpet, the door and the blinds, in the statement that one party is shown.
fn Home.verdicts(self, by: Party) -> List<Text> {
  client = if by == :landlord { landlord() } else { @tenant }
  shown = client.get("/leases/{@lease}/statement")
  List.filled_by(shown.int_at("items.size"), at => shown.text_at("items.{at}.verdict"))
}

test "one bill is shared out among apartments, and each tenant sees only their portion" {
  with_server(() => {
    (ann, bo) = (scene.add_damaged_home("ann"), scene.add_damaged_home("bo"))
    _ = inspect(ann.tenant, ann, "move_in", [(ann.door, "damaged")])
    jobs = [job(ann.carpet, 900), job(ann.door, 300), job(ann.blinds, 80), job(bo.carpet, 2468.02)]
    _ = add_approved(add_contractor("cy"), "bill", "B-1", jobs)

    shown = ann.statement()
    expect shown.json_at("totals")
      == `{"deposit":1000.00,"deductions":450.00,"refund":550.00,"balance_owed":0.00}`
    expect [0, 1, 2].map(at => shown.text_at("items.{at}.verdict"))
      == ["new_damage", "damaged_at_move_in", "past_useful_life"]
    expect shown.text_at("deadline") == "2027-03-13" and not shown.contains("2468.02")
    expect bo.statement().json_at("totals")
      == `{"deposit":1000.00,"deductions":1234.01,"refund":0.00,"balance_owed":234.01}`
    expect bo.tenant.get("/leases/{ann.lease}/statement").status() == 404
  })
}

test "there's no statement until there's a move-out date" {
  with_server(() => {
    expect scene.add_home("ann").statement().text_at("code") == "not_moved_out"
  })
}

test "a line is charged only while it's approved" {
  with_server(() => {
    (ann, cy) = (scene.add_damaged_home("ann"), add_contractor("cy"))
    bill = scene.submit(cy, "bill", "B-1", 1200, [job(ann.carpet, 900), job(ann.door, 300)])
    expect ann.deductions() == "0.00"
    _ = scene.approve(bill.int_at("id"), [bill.int_at("lines.1.id")])
    expect ann.deductions() == "150.00"
    _ = scene.approve(bill.int_at("id"), [])
    expect ann.deductions() == "0.00"
  })
}

test "one tenant's records don't decide another's charge in the same apartment" {
  with_server(() => {
    ann = scene.add_damaged_home("ann")
    bo = ann.relet_and_damage("bo", until: "2027-02-26")
    _ = inspect(ann.tenant, ann, "move_in", [(ann.carpet, "damaged")])
    _ = inspect(landlord(), bo, "move_out", [(bo.door, "good")])

    // The landlord may read both leases' records, so theirs is the statement that could mix them.
    by = each(Party.all)
    expect ann.verdicts(by) == ["damaged_at_move_in", "new_damage", "past_useful_life"]
    expect bo.verdicts(by) == ["new_damage", "no_damage", "past_useful_life"]
  })
}

test "a tenant who rents the same apartment again starts with no records" {
  with_server(() => {
    second = scene.add_damaged_home("ann").rent_again()
    _ = scene.move_out(second.lease, "2027-02-26")
    expect second.verdicts(each(Party.all)) == List.filled(3, "no_move_out_record")
    expect second.tenant.get("/leases/{second.lease}/findings").int_at("items.size") == 0
  })
}

test "the landlord's correction at move-out counts, in either direction" {
  with_server(() => {
    ann = scene.add_damaged_home("ann")
    _ = add_approved(add_contractor("cy"), "bill", "B-1", [job(ann.carpet, 900)])
    for (condition, deductions) in [("worn", "0.00"), ("destroyed", "450.00"), ("good", "0.00")] {
      expect inspect(landlord(), ann, "move_out", [(ann.carpet, condition)]).status() == 201
      expect ann.deductions() == deductions
    }

    expect ann.settle(waive_unbilled: true).json_at("totals.refund") == "1000.00"
  })
}

test "recording the replacement doesn't make the old item count as new" {
  with_server(() => {
    ann = scene.add_damaged_home("ann")
    _ = add_approved(add_contractor("cy"), "bill", "B-1", [job(ann.blinds, 80)])
    scene.install(ann.blinds, "2027-02-20", 36)
    expect ann.statement().text_at("items.2.verdict") == "past_useful_life"
    expect ann.deductions() == "0.00"
  })
}
