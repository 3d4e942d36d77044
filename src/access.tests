// These tests find each route by themselves, including any that's added later.
import keys
import server/access_test { Customer }
import server/request_search
import server/scenarios
import server/test_db
import ./scene { Home, Job, Person, add_approved, inspect, job, landlord, with_server }

with scenarios
with Keys, keys.KeyChecks = scene.fake_keys()

const landlord_routes: List<Text> = [
  "/accounts/*",
  "POST /apartments/*",
  "PUT DELETE /items/*",
  "POST /leases",
  "PATCH DELETE /leases/:id",
  "/leases/:id/settlement",
  "POST /leases/:id/final",
  "/documents/:id/approval",
  "/deadlines",
]

// Gives the tenant a second lease that's settled with a hold, so that there's a final statement.
fn Home.hold_another(self, fitter: Person, name: Str) -> Home {
  // With that lease there, the test doesn't find one to remove by itself.
  expect landlord().delete("/leases/{@rent_again().lease}").status() == 204

  again = @rent_again()
  again.damage_and_leave("2027-02-26")
  _ = add_approved(fitter, "estimate", "{name} held", [job(@door, 300, "2027-02-27")])
  expect again.hold(waive_unbilled: true).status() == 201
  _ = add_approved(fitter, "bill", "{name} held", [job(@door, 280, "2027-02-28")])
  again
}

fn set_up_tenant(name: Str) -> Customer {
  home = scene.add_damaged_home(name)
  _ = inspect(home.tenant, home, "move_out", [(home.carpet, "worn")])
  fitter = scene.add_contractor("{name}'s fitter")
  _ = add_approved(fitter, "bill", name, [job(home.carpet, 900)])
  _ = home.hold_another(fitter, name)
  Customer {
    people: [home.tenant],
    staff: [landlord()],
    staff_only: landlord_routes,
    never_changes: [
      ([home.tenant], "select * from finding where party = 'landlord' order by id"),
      ([home.tenant], "select * from lease order by id"),
      ([home.tenant], "select * from installation order by item_id, installed_on"),
      ([home.tenant], "select * from line order by id"),
    ],
  }
}

test "each route keeps tenants apart" {
  set_time_limit(5m)
  access_test.run(with_server, set_up_tenant, read_rows: test_db.rows, except: [
    // No tenant can use these. The next test has them.
    :untested("/contractors/*"),
    :untested("GET /documents"),
    :untested("GET DELETE /documents/:id"),
  ])
}

// Every contractor may see the apartments and items, so those aren't named after anyone.
fn set_up_contractor(name: Str) -> Customer {
  fitter = scene.add_contractor(name)
  home = scene.add_home_in("Flat {fitter.id}", "Tenant {fitter.id}")
  home.damage_and_leave("2027-02-20")
  work = Job { ..job(home.carpet, 900), description: "{name}'s work" }
  _ = add_approved(fitter, "estimate", "{name} 1", [work])
  _ = scene.submit(fitter, "bill", "{name} 2", 990, [work], tax_percent: 8.25)

  // The carpet's estimate is from that lease's last days, so it's held too, and has no bill.
  expect home.hold_another(fitter, name).settle_final(waive_unbilled: true).status() == 201
  Customer {
    people: [fitter.client],
    staff: [landlord()],
    staff_only: landlord_routes + ["/leases/:id/*"],
    never_changes: [
      ([fitter.client], "select * from line where is_approved order by id"),
      ([fitter.client], "select * from finding order by id"),
    ],
    never_sees: [([fitter.client], "select name from account where role = 'tenant'")],
  }
}

test "each route keeps contractors apart" {
  set_time_limit(5m)
  access_test.run(with_server, set_up_contractor, read_rows: test_db.rows, except: [
    :shared("GET /apartments/*"),
    :shared("GET /items/*"),
    :shared_input("POST /contractors/:id/documents", "item_id"),
  ])
}

fn set_up_everyone(name: Str) -> Customer {
  (home, fitter) = (scene.add_damaged_home(name), scene.add_contractor("{name}'s fitter"))
  _ = add_approved(fitter, "estimate", name, [job(home.door, 300)])
  _ = add_approved(fitter, "bill", "B-1", [job(home.carpet, 900)], 8.25, total: 974.25)
  _ = scene.submit(fitter, "bill", "{name} 2", 80, [job(home.blinds, 80)])
  if name == access_test.names[0] { expect home.hold(waive_loose_ends: true).status() == 201 }
  Customer { people: [landlord(), home.tenant, fitter.client] }
}

test "no sequence of requests breaks a rule of the database or gets a 500" (
  seed: request_search.Seed,
) {
  set_time_limit(5m)
  request_search.run(with_server, seed, set_up_everyone, requests: 200)
}
