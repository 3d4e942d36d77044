import keys
import server/scenarios { checkpoint, run_command, start }
import ./scene { add_carpet_home, inspect, landlord, set_clock, with_server }

with scenarios
with Keys, keys.KeyChecks = scene.fake_keys()

test "the deadline's evening in California is on time, and a later zone doesn't change that" {
  with_server(() => {
    start(["TIME_ZONE=America/Los_Angeles"])
    ann = add_carpet_home()
    ann.bill_carpet()
    (now, days_left, settled_on, is_late) = each(
      ("2027-03-14T07:59:00Z", 0, "2027-03-13", false),
      ("2027-03-14T08:00:00Z", -1, "2027-03-14", true),
    )
    set_clock(now)
    expect landlord().get("/deadlines").int_at("items.0.days_left") == days_left
    expect ann.settle().text_at("settled_on") == settled_on
    expect ann.statement().json_at("is_late") == "{is_late}"

    settled = (ann.statement().body, ann.letter())
    start(["TIME_ZONE="])
    expect (ann.statement().body, ann.letter()) == settled
  })
}

test "the server doesn't start with an unknown zone, and says why" {
  with_server(() => {
    scenarios.kill()
    run = scenarios.start_command("TIME_ZONE=Mars/Olympus")
    expect run.wait_for_exit(1m) == 2 and run.stderr().contains("TIME_ZONE has to be")
  })
}

test "a tenant's 14th day ends at midnight in the zone, after the clocks have changed" {
  with_server(() => {
    start(["TIME_ZONE=America/Los_Angeles"])
    bo = add_carpet_home().relet("Bo", "2027-03-01")
    _ = inspect(landlord(), bo, "move_in", [(bo.carpet, "good")])
    set_clock("2027-03-16T06:59:00Z")
    expect inspect(bo.tenant, bo, "move_in", [(bo.carpet, "worn")]).status() == 201
    set_clock("2027-03-16T07:00:00Z")
    late = inspect(bo.tenant, bo, "move_in", [(bo.carpet, "damaged")])
    expect late.status() == 409 and late.text_at("code") == "move_in_closed"
  })
}

test "the zone says on which day the next tenant was seen to get an item sound" {
  with_server(() => {
    (name, deductions) = each(("Pacific/Auckland", "450.00"), ("", "0.00"))
    start(["TIME_ZONE={name}"])
    ann = add_carpet_home()
    bo = ann.relet("Bo", "2027-03-01")
    set_clock("2027-03-01T20:00:00Z")
    recorded = inspect(landlord(), bo, "move_in", [(bo.carpet, "good")])
    expect recorded.text_at("findings.0.recorded_at").starts_with("2027-03-01T20:00:00")
    ann.bill_carpet("2027-03-02")
    expect ann.statement().contains("B-1") == (name != "")
    expect ann.settle(waive_unbilled: name == "").json_at("totals.deductions") == deductions
  })
}
