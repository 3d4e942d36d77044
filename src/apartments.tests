import keys
import server/scenarios
import ./scene { landlord, with_server }

with scenarios
with Keys, keys.KeyChecks = scene.fake_keys()

test "an item is listed once, however it's spelled" {
  with_server(() => {
    apartment = scene.add_apartment("1A")
    expect landlord().post("/apartments", `{"name":"1A"}`).status() == 409
    expect scene.add_item(apartment, "Carpet", "2021-01-01", 120).status() == 201
    expect scene.add_item(apartment, " CARPET", "2021-01-01", 120).status() == 409
    expect scene.add_item(apartment, "Door", "2021-01-01", 0).status() == 400
    expect scene.add_item(apartment, "Door", "9999-01-01", 120).status() == 400
    expect scene.add_item(apartment + 1, "Door", "2021-01-01", 120).status() == 404
    expect landlord().get("/apartments/{apartment}/items").int_at("items.size") == 1
  })
}

test "a contractor sees the items, and a tenant with no lease there doesn't" {
  with_server(() => {
    apartment = scene.add_apartment("1A")
    _ = scene.add_item(apartment, "Carpet", "2021-01-01", 120)
    path = "/apartments/{apartment}/items"
    expect scene.add_contractor("cy").client.get(path).text_at("items.0.name") == "Carpet"
    expect scene.add_person("ann", "tenant").client.get(path).status() == 404
  })
}

test "an installation can be added, corrected and removed" {
  with_server(() => {
    carpet = scene.add_item(scene.add_apartment("1A"), "Carpet", "2021-01-01", 120).int_at("id")
    path = "/items/{carpet}/installations"
    expect landlord().put("{path}/2027-02-01", `{"useful_life_months":6}`).status() == 204
    expect landlord().put("{path}/2027-02-01", `{"useful_life_months":60}`).status() == 204
    expect landlord().get(path).int_at("items.size") == 2
    expect landlord().delete("{path}/2021-01-01").status() == 204
    expect landlord().get(path).json_at("items")
      == `[{"installed_on":"2027-02-01","useful_life_months":60}]`
  })
}

test "items that were installed on the same day keep their own installations" {
  with_server(() => {
    apartment = scene.add_apartment("1A")
    paths = ["Carpet", "Door", "Blinds"].map(name => {
      id = scene.add_item(apartment, name, "2021-01-01", 120).int_at("id")
      "/items/{id}/installations"
    })

    expect landlord().delete("{paths[1]}/2021-01-01").status() == 204
    expect paths.map(path => landlord().get(path).int_at("items.size")) == [1, 0, 1]
  })
}
