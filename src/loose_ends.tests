import keys
import tasks
import server/scenarios
import ./scene {
  Home, add_approved, add_carpet_home, add_contractor, inspect, job, landlord, with_server,
}

with scenarios
with Keys, keys.KeyChecks = scene.fake_keys()

// The name and the reason of each loose end in the first entry of /deadlines.
fn listed() -> List<Text> {
  due = landlord().get("/deadlines")
  List.filled_by(due.int_at("items.0.loose_ends.size"), at => {
    end = "items.0.loose_ends.{at}"
    "{due.text_at("{end}.item.name")}: {due.text_at("{end}.reason")}"
  })
}

fn Home.leave_unapproved(self, kind: Str, visited_on: Str = "2027-02-24") {
  work = job(@carpet, 900, visited_on)
  expect scene.submit(add_contractor("Ed"), kind, "U-1", 900, [work]).status() == 201
}

test "a billed carpet that nobody recorded at move-out holds up settling until someone does" {
  with_server(() => {
    ann = add_carpet_home(move_out: none)
    _ = add_approved(add_contractor(), "bill", "B-1", [job(ann.carpet, 900, "2027-02-24")])
    for refused in [ann.settle(), ann.settle(waive_unbilled: true)] {
      expect refused.status() == 409 and refused.text_at("code") == "loose_ends"
    }

    expect listed() == ["Carpet: no_move_out_record"]
    _ = inspect(landlord(), ann, "move_out", [(ann.carpet, "destroyed")])
    expect listed().is_empty()
    expect ann.settle().json_at("totals")
      == `{"deposit":1000.00,"deductions":450.00,"refund":550.00,"balance_owed":0.00}`
  })
}

test "an unknown age is a loose end, and waiving it gives the money up" {
  with_server(() => {
    ann = add_carpet_home()
    _ = add_approved(add_contractor(), "bill", "B-1", [job(ann.carpet, 900, "2027-02-24")])
    ann.forget_carpet_age()
    expect ann.settle().status() == 409 and listed() == ["Carpet: age_unknown"]
    expect ann.settle(waive_loose_ends: true).json_at("totals.refund") == "1000.00"
  })
}

test "a missing move-in record is a loose end, with or without a bill" {
  with_server(() => {
    ann = add_carpet_home(move_in: none)
    if each(false, true) {
      _ = add_approved(add_contractor(), "bill", "B-1", [job(ann.carpet, 900, "2027-02-24")])
    }

    expect ann.settle().status() == 409 and listed() == ["Carpet: no_move_in_record"]
  })
}

test "a second bill that awaits approval holds up settling" {
  with_server(() => {
    ann = add_carpet_home()
    _ = add_approved(add_contractor(), "bill", "B-1", [job(ann.carpet, 900, "2027-02-24")])
    ann.leave_unapproved("bill")
    expect ann.settle().status() == 409 and listed() == ["Carpet: unapproved_bill"]
  })
}

test "an unapproved bill needs both waivers, and the tenant isn't shown it" {
  with_server(() => {
    ann = add_carpet_home()
    with_no_bill = (ann.statement().body, ann.letter())
    ann.leave_unapproved("bill")
    expect landlord().get("/deadlines").text_at("items.0.unpriced_damage.0.name") == "Carpet"
    expect listed() == ["Carpet: unapproved_bill"]
    expect (ann.statement().body, ann.letter()) == with_no_bill

    expect ann.settle().text_at("code") == "awaiting_bills"
    expect ann.settle(waive_loose_ends: true).text_at("code") == "awaiting_bills"
    expect ann.settle(waive_unbilled: true).text_at("code") == "loose_ends"
    expect ann.settle(waive_unbilled: true, waive_loose_ends: true).json_at("totals.refund")
      == "1000.00"
  })
}

test "an unapproved line that couldn't be charged is no loose end" {
  with_server(() => {
    (move_in, kind, visited_on) = each(
      ("good", "estimate", "2027-02-24"),
      ("good", "bill", "2027-02-19"),
      ("damaged", "bill", "2027-02-24"),
    )
    ann = add_carpet_home(move_in)
    ann.leave_unapproved(kind, visited_on)
    expect listed().is_empty() and ann.settle(waive_unbilled: true).status() == 201
  })
}

test "settling with no waiver keeps as much as it would have with nothing missing" {
  with_server(() => {
    (has_move_in, has_move_out, has_age) = (each(false, true), each(false, true), each(false, true))
    is_approved = each(false, true)
    ann = add_carpet_home(
      if has_move_in { "good" } else { none },
      if has_move_out { "destroyed" } else { none },
    )
    if not has_age { ann.forget_carpet_age() }

    _ = add_approved(add_contractor(), "bill", "B-1", [job(ann.carpet, 900, "2027-02-24")])
    if is_approved {
      _ = add_approved(add_contractor(), "bill", "B-1", [job(ann.carpet, 900, "2027-02-24")])
    } else {
      ann.leave_unapproved("bill")
    }

    settled = ann.settle()
    if has_move_in and has_move_out and has_age and is_approved {
      expect settled.json_at("totals.deductions") == "900.00"
    } else {
      expect settled.text_at("code") == "loose_ends"
    }
  })
}

test "a bill whose approval is taken back during settling is either charged or holds it up" {
  with_server(() => {
    ann = add_carpet_home()
    _ = add_approved(add_contractor(), "bill", "B-1", [job(ann.carpet, 900, "2027-02-24")])
    second = add_approved(add_contractor("Ed"), "bill", "B-2", [job(ann.carpet, 90)]).int_at("id")
    (settled, taken_back) = simulate(
      only: [],
      () => tasks.all(() => ann.settle().status(), () => scene.approve(second, []).status()),
    )
    expect (settled, taken_back, ann.deductions()) is (201, 409, "495.00") | (409, 204, "450.00")
  })
}
