import keys
import server/scenarios { anonymous }
import ./scene { landlord, with_server }

with scenarios
with Keys, keys.KeyChecks = scene.fake_keys()

test "only the landlord hands out tokens, and a new token ends the last one" {
  with_server(() => {
    ann = scene.add_person("ann", "tenant")
    expect anonymous().get("/accounts").status() == 401
    expect ann.client.post("/accounts/{ann.id}/token", "").status() == 403
    expect landlord().post("/accounts/{ann.id}/token", "").status() == 201
    expect ann.client.get("/accounts").status() == 401
    expect landlord().get("/accounts").text_at("items.1.name") == "ann"
  })
}

test "there is one landlord, whose token is never stored" {
  with_server(() => {
    expect landlord().post("/accounts", `{"name":"bo","role":"landlord"}`).status() == 400
    expect landlord().post("/accounts/1/token", "").status() == 404
  })
}
