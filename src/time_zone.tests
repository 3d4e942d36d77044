import json
import keys
import time { Date }
import server/scenarios { day, move_clock, start }
import ./rules/damage { Party }
import ./rules/samples
import ./scene {
  add_approved, add_carpet_home, add_contractor, inspect, job, landlord, set_clock, with_server,
}

with scenarios
with Keys, keys.KeyChecks = scene.fake_keys()

test "the deadline's evening in California is on time, and a later zone doesn't change that" {
  with_server(() => {
    start(["TIME_ZONE=America/Los_Angeles"])
    ann = add_carpet_home()
    _ = add_approved(add_contractor(), "bill", "B-1", [job(ann.carpet, 900, "2027-02-24")])
    (now, days_left, settled_on, is_late) = each(
      ("2027-03-14T07:59:00Z", 0, "2027-03-13", false),
      ("2027-03-14T08:00:00Z", -1, "2027-03-14", true),
    )
    set_clock(now)
    expect landlord().get("/deadlines").int_at("items.0.days_left") == days_left
    expect ann.settle().text_at("settled_on") == settled_on
    expect ann.statement().json_at("is_late") == "{is_late}"

    settled = (ann.statement().body, ann.letter())
    start(["TIME_ZONE="])
    expect (ann.statement().body, ann.letter()) == settled
  })
}

test "the server doesn't start with an unknown zone, and says why" {
  with_server(() => {
    scenarios.kill()
    run = scenarios.start_command("TIME_ZONE=Mars/Olympus")
    expect run.wait_for_exit(1m) == 2 and run.stderr().contains("TIME_ZONE has to be")
  })
}

test "a tenant's 14th day ends at midnight in the zone, after the clocks have changed" {
  with_server(() => {
    start(["TIME_ZONE=America/Los_Angeles"])
    bo = add_carpet_home().relet("Bo", "2027-03-01")
    _ = inspect(landlord(), bo, "move_in", [(bo.carpet, "good")])
    set_clock("2027-03-16T06:59:00Z")
    expect inspect(bo.tenant, bo, "move_in", [(bo.carpet, "worn")]).status() == 201
    set_clock("2027-03-16T07:00:00Z")
    late = inspect(bo.tenant, bo, "move_in", [(bo.carpet, "damaged")])
    expect late.status() == 409 and late.text_at("code") == "move_in_closed"
  })
}

test "the zone says on which day the next tenant was seen to get an item sound" {
  with_server(() => {
    (name, deductions) = each(("Pacific/Auckland", "450.00"), ("", "0.00"))
    start(["TIME_ZONE={name}"])
    ann = add_carpet_home()
    bo = ann.relet("Bo", "2027-03-01")
    set_clock("2027-03-01T20:00:00Z")
    recorded = inspect(landlord(), bo, "move_in", [(bo.carpet, "good")])
    expect recorded.text_at("findings.0.recorded_at").starts_with("2027-03-01T20:00:00")
    _ = add_approved(add_contractor(), "bill", "B-1", [job(ann.carpet, 900, "2027-03-02")])
    expect ann.statement().contains("B-1") == (name != "")
    expect ann.settle(waive_unbilled: name == "").json_at("totals.deductions") == deductions
  })
}

// ## Each rule that uses a day, on both sides of many midnights

// A zone, a day, and when that day begins there.
const midnights: List<(Text, Text, Text)> = [
  ("", "2027-03-10", "2027-03-10T00:00:00Z"),
  ("America/Los_Angeles", "2027-03-14", "2027-03-14T08:00:00Z"),  // It has 23 hours.
  ("America/Los_Angeles", "2027-03-15", "2027-03-15T07:00:00Z"),
  ("America/Los_Angeles", "2027-11-07", "2027-11-07T07:00:00Z"),  // It has 25.
  ("America/Santiago", "2027-09-05", "2027-09-05T04:00:00Z"),     // The clocks skip midnight.
  ("America/Vancouver", "2028-01-01", "2028-01-01T07:00:00Z"),    // Its rules changed in 2026.
  ("Asia/Kolkata", "2027-06-01", "2027-05-31T18:30:00Z"),
  ("CET", "2027-07-01", "2027-06-30T22:00:00Z"),  // Postgres would take this for winter time.
  ("Pacific/Kiritimati", "2028-03-01", "2028-02-29T10:00:00Z"),
  ("Pacific/Pago_Pago", "2027-05-01", "2027-05-01T11:00:00Z"),
]

fn plus(date: Date, days: Int) -> Text {
  "{date.plus_days(days) else panic("it's in the calendar")}"
}

// Runs the scene in the last minute of a day, and in the first of the next. It's given the zone's
// date, and the time until about noon on that date.
fn near_midnight(play: fn(Date, Duration)) {
  (name, date, begins_at) = midnights[each(0..midnights.size)]
  is_before = each(false, true)
  with_server(() => {
    start(["TIME_ZONE={name}"])
    set_clock(begins_at)
    if is_before {
      move_clock(-1m)
      play(samples.day(plus(samples.day(date), -1)), -12h)
    } else {
      play(samples.day(date), 12h)
    }
  })
}

test "settling on the deadline's day is never late, and on the next day it always is" {
  near_midnight((today, _) => {
    for days_left in [0, -1] {
      ann = scene.add_home("Ann {days_left}")
      _ = scene.move_out(ann.lease, plus(today, days_left - 21))
      expect landlord().get("/deadlines").int_at("items.0.days_left") == days_left
      expect ann.statement().json_at("is_late") == "{days_left < 0}"
      expect ann.settle(waive_loose_ends: true).text_at("settled_on") == "{today}"
      expect ann.letter().contains("(late)") == (days_left < 0)
    }
  })
}

test "a deposit can be settled from the move-out day, and a visit dated up to tomorrow" {
  near_midnight((today, _) => {
    (ann, cy) = (scene.add_home("Ann"), add_contractor())
    for (days, status) in [(2, 400), (1, 201)] {
      expect scene.submit(cy, "bill", "B-1", 9, [job(ann.door, 9, plus(today, days))]).status()
        == status
    }

    for (days, status) in [(1, 409), (0, 201)] {
      _ = scene.move_out(ann.lease, plus(today, days))
      expect ann.settle(waive_loose_ends: true).status() == status
    }
  })
}

test "a tenant's 14 days run from the zone's day of the first record" {
  near_midnight((_, until_noon) => {
    ann = add_carpet_home()
    move_clock(until_noon + day * 14)
    expect inspect(ann.tenant, ann, "move_in", [(ann.carpet, "worn")]).status() == 201
    move_clock(day)
    expect inspect(ann.tenant, ann, "move_in", [(ann.carpet, "worn")]).status() == 409
  })
}

test "a record of the next tenant's ends the work that's charged, if it's made from the move-out day" {
  near_midnight((today, _) => {
    ann = add_carpet_home()
    (days_to_move_out, bills) = each((0, 1), (1, 2))
    _ = scene.move_out(ann.lease, plus(today, days_to_move_out))
    bo = ann.relet("Bo", plus(today, 1))
    _ = inspect(landlord(), bo, "move_in", [(bo.carpet, "good")])

    move_clock(day * 3)
    for days in [0, 1] {
      _ = add_approved(add_contractor(), "bill", "B-1", [
        job(ann.carpet, 900, plus(today, days_to_move_out + days)),
      ])
    }

    expect ann.settle().status() == 201 and ann.statement().int_at("items.0.bills.size") == bills
  })
}

test "a letter gives the zone's day of a late move-in record, and keeps it once it's settled" {
  near_midnight((today, _) => {
    (party, days_since_start) = (each(Party.all), each(14, 15))
    ann = scene.add_home("Ann")
    terms =
      json.object().put("starts_on", plus(today, -days_since_start)).put("moved_out_on", today)
    _ = landlord().patch("/leases/{ann.lease}", terms.finish())
    by = if party == :landlord { landlord() } else { ann.tenant }
    for stage in ["move_in", "move_out"] { _ = inspect(by, ann, stage, [(ann.door, "worn")]) }

    entered = if days_since_start > 14 { ", entered {today}" } else { "" }
    lines = "\n  Move-in: worn, says the {party}{entered}\n  Move-out: worn, says the {party}\n"
    expect ann.letter().contains(lines)
    expect ann.settle(waive_loose_ends: true).status() == 201 and ann.letter().contains(lines)

    // These are 25 hours apart, so one of them is on another day.
    settled = (ann.statement().body, ann.letter())
    for name in ["Pacific/Kiritimati", "Pacific/Pago_Pago"] {
      start(["TIME_ZONE={name}"])
      expect (ann.statement().body, ann.letter()) == settled
    }
  })
}

test "settling a final statement on its 30th day is never late, and on the next it always is" {
  near_midnight((today, until_noon) => {
    days_left = each(0, -1)
    earlier = day * (30 - days_left) - until_noon
    move_clock(-earlier)
    (ann, cy) = (scene.add_home("Ann"), add_contractor())
    ann.damage_and_leave("2027-01-20")
    _ = add_approved(cy, "estimate", "E-1", [job(ann.carpet, 900, "2027-01-22")])
    expect ann.hold(waive_unbilled: true).text_at("hold.final_due_by") == plus(today, days_left)

    move_clock(earlier)
    expect landlord().get("/deadlines").int_at("items.0.days_left") == days_left
    expect ann.settle_final(waive_unbilled: true).text_at("settled_on") == "{today}"
    expect ann.final().json_at("is_late") == "{days_left < 0}"
  })
}

test "a hold's 30 days run from the zone's day of settling" {
  near_midnight((today, _) => {
    (ann, _, _) = scene.add_estimated_home()
    expect ann.hold().text_at("hold.final_due_by") == plus(today, 30)
  })
}

// The database has to take the move-out day in that zone too, or it would refuse this bill.
test "a final statement goes by the zone that's set now, and not the one at the first settling" {
  with_server(() => {
    start(["TIME_ZONE=Pacific/Auckland"])
    (ann, cy) = (add_carpet_home(), add_contractor())
    _ = scene.move_out(ann.lease, "2027-03-02")
    bo = ann.relet("Bo", "2027-03-02")
    set_clock("2027-03-01T20:00:00Z")
    _ = inspect(landlord(), bo, "move_in", [(bo.carpet, "good")])
    _ = add_approved(cy, "estimate", "E-1", [job(ann.carpet, 900, "2027-03-02")])
    expect ann.hold().status() == 201

    set_clock("2027-03-05T12:00:00Z")
    _ = add_approved(cy, "bill", "B-800", [job(ann.carpet, 800, "2027-03-04")])
    expect ann.final().int_at("items.0.bills.size") == 0
    start(["TIME_ZONE="])
    expect ann.settle_final().status() == 201 and ann.final().int_at("items.0.bills.size") == 1
  })
}
