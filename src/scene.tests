// Helpers for scenes, which run the real server beside an empty database, on a simulated network
// and a clock that starts on 2027-03-01.
import json
import keys { FakeKeys }
import server/db { Schema }
import server/scenarios { Reply, TestClient, as_user }
import server/test_db
import ./database
import ./main

const landlord_token: Str = "the landlord's token for tests"

// The test database accepts any client, so its password is empty.
pub fn fake_keys() -> FakeKeys {
  FakeKeys.with_keys([("DATABASE_URL", "".bytes), ("LANDLORD_TOKEN", landlord_token.bytes)])
}

pub fn with_server(scene: fn()) { test_db.run(main.main, database.Migrations.steps, scene) }

fn with_token(name: Str, token: Str) -> TestClient {
  as_user(name).with_header("authorization", "Bearer {token}")
}

pub fn landlord() -> TestClient { with_token("landlord", landlord_token) }

pub data Person { id: Int, client: TestClient }

pub fn add_person(name: Str, role: Str) -> Person {
  body = json.object().put("name", name).put("role", role).finish()
  id = landlord().post("/accounts", body).int_at("id")
  token = landlord().post("/accounts/{id}/token", "").text_at("token")
  Person { id, client: with_token(name, token) }
}

pub fn add_apartment(name: Str) -> Int {
  landlord().post("/apartments", json.object().put("name", name).finish()).int_at("id")
}

pub fn add_item(apartment: Int, name: Str, installed_on: Str, months: Int) -> Reply {
  body = json.object()
    .put("room", "Bedroom")
    .put("name", name)
    .put("installed_on", installed_on)
    .put("useful_life_months", months)
  landlord().post("/apartments/{apartment}/items", body.finish())
}

// The deposit is $1,000, and has to be settled within 21 days.
pub fn add_lease(apartment: Int, tenant: Person, starts_on: Str) -> Reply {
  body = json.object()
    .put("apartment_id", apartment)
    .put("tenant_id", tenant.id)
    .put("starts_on", starts_on)
    .put("deposit", 1000)
    .put("days_to_settle", 21)
  landlord().post("/leases", body.finish())
}

pub fn move_out(lease: Int, on: Str) -> Reply {
  landlord().patch("/leases/{lease}", json.object().put("moved_out_on", on).finish())
}
