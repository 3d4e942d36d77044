// These tests find each route by themselves, including any that's added later.
import keys
import server/access_test { Customer }
import server/request_search
import server/scenarios
import ./scene { add_approved, inspect, job, landlord, with_server }

with scenarios
with Keys, keys.KeyChecks = scene.fake_keys()

const landlord_routes: List<Text> = [
  "/accounts/*",
  "POST /apartments/*",
  "PUT DELETE /items/*",
  "POST /leases",
  "PATCH DELETE /leases/:id",
  "/leases/:id/settlement",
  "/documents/:id/approval",
  "/deadlines",
]

fn set_up_tenant(name: Str) -> Customer {
  home = scene.add_damaged_home(name)
  _ = inspect(home.tenant, home, "move_out", [(home.carpet, "worn")])
  _ = add_approved(scene.add_person("{name}'s fitter", "contractor"), "bill", name, [
    job(home.carpet, 900),
  ])
  Customer { people: [home.tenant], staff: [landlord()], staff_only: landlord_routes }
}

test "each route keeps tenants apart" {
  set_time_limit(5m)
  access_test.run(with_server, set_up_tenant, [
    // No tenant can use these. documents.tests keeps contractors apart on them.
    :untested("/contractors/*"),
    :untested("GET /documents"),
    :untested("GET DELETE /documents/:id"),
  ])
}

fn set_up_everyone(name: Str) -> Customer {
  (home, fitter) = (scene.add_damaged_home(name), scene.add_person("{name}'s fitter", "contractor"))
  _ = add_approved(fitter, "estimate", name, [job(home.door, 300)])
  _ = add_approved(fitter, "bill", name, [job(home.carpet, 900)])
  _ = scene.submit(fitter, "bill", "{name} 2", 80, [job(home.blinds, 80)])
  Customer { people: [landlord(), home.tenant, fitter.client] }
}

test "no sequence of requests breaks a rule of the database or gets a 500" (
  seed: request_search.Seed,
) {
  set_time_limit(5m)
  request_search.run(with_server, seed, set_up_everyone, requests: 200)
}
