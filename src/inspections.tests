import keys
import server/scenarios { day, move_clock }
import ./scene { inspect, landlord, with_server }

with scenarios
with Keys, keys.KeyChecks = scene.fake_keys()

test "both parties' records are kept, and only they see them" {
  with_server(() => {
    home = scene.add_home("ann")
    expect inspect(home.tenant, home, "move_in", [(home.door, "damaged")]).status() == 201
    expect inspect(landlord(), home, "move_in", [(home.door, "good")]).status() == 201
    findings = home.tenant.get("/leases/{home.lease}/findings")
    expect findings.text_at("items.0.party") == "tenant"
    expect findings.text_at("items.0.condition") == "damaged"
    expect findings.text_at("items.1.party") == "landlord"

    for role in ["tenant", "contractor"] {
      other = scene.add_person("other {role}", role).client
      expect other.get("/leases/{home.lease}/findings").status() == 404
      expect inspect(other, home, "move_out", [(home.door, "damaged")]).status() == 404
    }
  })
}

test "a record can't be erased, even by deleting its lease or by plain SQL" {
  with_server(() => {
    home = scene.add_home("ann")
    _ = inspect(home.tenant, home, "move_in", [(home.door, "damaged")])
    expect landlord().delete("/leases/{home.lease}").status() == 409
    scene.expect_refused("update finding set condition = 'good'", "finding_is_never_changed")
    scene.expect_refused("delete from finding", "finding_is_never_removed")
  })
}

test "an inspection names each item once, and only its own apartment's" {
  with_server(() => {
    (home, other) = (scene.add_home("ann"), scene.add_home("bo"))
    for second in [home.door, other.door] {
      expect inspect(landlord(), home, "move_in", [(home.door, "good"), (second, "good")]).status()
        == 400
    }

    expect inspect(landlord(), home, "move_in", []).status() == 400
    expect landlord().get("/leases/{home.lease}/findings").int_at("items.size") == 0
  })
}

test "a tenant has 14 days to answer a move-in record, and the landlord may still concede" {
  with_server(() => {
    home = scene.add_home("ann")
    _ = inspect(landlord(), home, "move_in", [(home.carpet, "good"), (home.door, "good")])
    move_clock(day * 14)
    expect inspect(home.tenant, home, "move_in", [(home.door, "damaged")]).status() == 201
    move_clock(day)
    late = inspect(home.tenant, home, "move_in", [(home.carpet, "damaged")])
    expect late.status() == 409 and late.text_at("code") == "move_in_closed"
    expect inspect(home.tenant, home, "move_out", [(home.carpet, "worn")]).status() == 201
    expect inspect(landlord(), home, "move_in", [(home.carpet, "damaged")]).status() == 201
  })
}

test "the 14 days run from the lease's own first record of the item" {
  with_server(() => {
    home = scene.add_damaged_home("ann").rent_again()
    move_clock(day * 10)
    _ = inspect(landlord(), home, "move_in", [(home.door, "good")])
    move_clock(day * 14)

    // The last lease's records didn't start the time, and her own report doesn't start it again.
    expect inspect(home.tenant, home, "move_in", [(home.door, "worn")]).status() == 201
    move_clock(day)
    expect inspect(home.tenant, home, "move_in", [(home.door, "damaged")]).text_at("code")
      == "move_in_closed"
  })
}

test "a late report can't ride along with one that's in time" {
  with_server(() => {
    home = scene.add_home("ann")
    _ = inspect(landlord(), home, "move_in", [(home.door, "good")])
    move_clock(day * 15)
    late = inspect(home.tenant, home, "move_in", [(home.carpet, "damaged"), (home.door, "damaged")])
    expect late.text_at("code") == "move_in_closed"
    expect home.tenant.get("/leases/{home.lease}/findings").int_at("items.size") == 1
  })
}

test "an inspection before the lease starts leaves the tenant 14 days from the start" {
  with_server(() => {
    home = scene.add_home("ann")
    _ = landlord().patch("/leases/{home.lease}", `{"starts_on":"2027-03-11"}`)
    _ = inspect(landlord(), home, "move_in", [(home.door, "good")])
    move_clock(day * 24)
    expect inspect(home.tenant, home, "move_in", [(home.door, "worn")]).status() == 201
    move_clock(day)
    expect inspect(home.tenant, home, "move_in", [(home.door, "damaged")]).status() == 409
  })
}
