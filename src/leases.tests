import keys
import tasks
import server/scenarios
import ./scene { add_apartment, add_contractor, add_person, landlord, move_out, with_server }

with scenarios
with Keys, keys.KeyChecks = scene.fake_keys()

test "a tenant sees their own lease and apartment, and can't change the terms" {
  with_server(() => {
    (ann, bo) = (add_person("ann", "tenant"), add_person("bo", "tenant"))
    lease = scene.add_lease(add_apartment("1A"), ann, "2025-03-01").int_at("id")
    _ = scene.add_lease(add_apartment("1B"), bo, "2025-03-01")
    expect ann.client.get("/leases/{lease}").json_at("deposit") == "1000.00"
    expect ann.client.get("/leases").int_at("items.size") == 1
    expect ann.client.get("/apartments").json_at("items") == `[{"id":1,"name":"1A"}]`
    expect ann.client.patch("/leases/{lease}", `{"deposit":2000}`).status() == 403
    expect bo.client.get("/leases/{lease}").status() == 404
    expect landlord().delete("/leases/{lease}").status() == 204
    expect ann.client.get("/apartments").int_at("items.size") == 0
  })
}

test "an apartment's leases may meet, but not overlap" {
  with_server(() => {
    (apartment, ann) = (add_apartment("1A"), add_person("ann", "tenant"))
    lease = scene.add_lease(apartment, ann, "2025-03-01").int_at("id")
    expect scene.add_lease(apartment, ann, "2026-03-01").status() == 409
    expect move_out(lease, "2026-03-01").status() == 200
    expect scene.add_lease(apartment, ann, "2026-03-01").status() == 201
    expect move_out(lease, "2026-03-02").status() == 409
    expect landlord().patch("/leases/{lease}", `{"moved_out_on":null}`).status() == 409
  })
}

test "of two leases that are entered at once for one apartment, one is kept" {
  with_server(() => {
    (apartment, ann) = (add_apartment("1A"), add_person("ann", "tenant"))
    statuses = tasks.map_index(2, _ => scene.add_lease(apartment, ann, "2025-03-01").status())
    expect statuses.sorted() == [201, 409]
  })
}

test "a lease needs a tenant, an apartment and sensible terms" {
  with_server(() => {
    (apartment, ann) = (add_apartment("1A"), add_person("ann", "tenant"))
    expect scene.add_lease(apartment, add_contractor("cy"), "2025-03-01").status() == 400
    expect scene.add_lease(apartment + 1, ann, "2025-03-01").status() == 400
    lease = scene.add_lease(apartment, ann, "2025-03-01").int_at("id")
    expect move_out(lease, "2025-03-01").status() == 400
    for patch in [
      `{"deposit":-1}`,
      `{"deposit":0.001}`,
      `{"days_to_settle":0}`,
      `{"tenant_id":1}`,
    ] {
      expect landlord().patch("/leases/{lease}", patch).status() == 400
    }
  })
}
