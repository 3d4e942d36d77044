// Helpers for scenes, which run the real server beside an empty database, on a simulated network
// and a clock that starts on 2027-03-01.
import format { Flat }
import json
import keys { FakeKeys }
import sql
import time
import server/db { Schema }
import server/scenarios { Reply, TestClient, as_user, move_clock }
import server/test_db
import ./database
import ./main
import ./rules/units { Usd }

const landlord_token: Str = "the landlord's token for tests"

// The test database accepts any client, so its password is empty.
pub fn fake_keys() -> FakeKeys {
  FakeKeys.with_keys([("DATABASE_URL", "".bytes), ("LANDLORD_TOKEN", landlord_token.bytes)])
}

pub fn with_server(scene: fn()) { test_db.run(main.main, database.Migrations.steps, scene) }

pub fn set_clock(to: Str) {
  move_clock((time.parse(to) else panic("a test's time is valid")) - Clock.now())
}

fn with_token(name: Str, token: Str) -> TestClient {
  as_user(name).with_header("authorization", "Bearer {token}")
}

pub fn landlord() -> TestClient { with_token("landlord", landlord_token) }

pub data Person { id: Int, client: TestClient }

pub fn add_person(name: Str, role: Str) -> Person {
  body = json.object().put("name", name).put("role", role).finish()
  id = landlord().post("/accounts", body).int_at("id")
  token = landlord().post("/accounts/{id}/token", "").text_at("token")
  Person { id, client: with_token(name, token) }
}

pub fn add_contractor(name: Str = "Cy") -> Person { add_person(name, "contractor") }

pub fn add_apartment(name: Str) -> Int {
  landlord().post("/apartments", json.object().put("name", name).finish()).int_at("id")
}

pub fn add_item(
  apartment: Int,
  name: Str,
  installed_on: Str,
  months: Int,
  room: Str = "Bedroom",
) -> Reply {
  body = json.object()
    .put("room", room)
    .put("name", name)
    .put("installed_on", installed_on)
    .put("useful_life_months", months)
  landlord().post("/apartments/{apartment}/items", body.finish())
}

// The deposit is $1,000, and has to be settled within 21 days.
pub fn add_lease(apartment: Int, tenant: Person, starts_on: Str) -> Reply {
  body = json.object()
    .put("apartment_id", apartment)
    .put("tenant_id", tenant.id)
    .put("starts_on", starts_on)
    .put("deposit", 1000)
    .put("days_to_settle", 21)
  landlord().post("/leases", body.finish())
}

pub fn move_out(lease: Int, on: Str) -> Reply {
  landlord().patch("/leases/{lease}", json.object().put("moved_out_on", on).finish())
}

pub data Home {
  tenant: TestClient,
  apartment: Int,
  lease: Int,
  carpet: Int,
  door: Int,
  blinds: Int,
}

// A leased apartment. On 2027-02-20 its carpet and door have exactly half of their life left, and
// its blinds have none.
pub fn add_home(tenant_name: Str) -> Home { add_home_in("{tenant_name}'s", tenant_name) }

pub fn add_home_in(apartment_name: Str, tenant_name: Str) -> Home {
  (tenant, apartment) = (add_person(tenant_name, "tenant"), add_apartment(apartment_name))
  Home {
    tenant: tenant.client,
    apartment,
    lease: add_lease(apartment, tenant, "2025-03-01").int_at("id"),
    carpet: add_item(apartment, "Carpet", "2023-02-20", 96).int_at("id"),
    door: add_item(apartment, "Door", "2015-02-20", 288).int_at("id"),
    blinds: add_item(apartment, "Blinds", "2020-01-01", 36).int_at("id"),
  }
}

data Seen is json.Json { item_id: Int, condition: Text }

pub fn inspect(by: TestClient, home: Home, stage: Str, conditions: [(Int, Str)]) -> Reply {
  findings = conditions.map(((item_id, condition)) => Seen { item_id, condition })
  body = json.object().put("stage", stage).put("findings", findings)
  by.post("/leases/{home.lease}/inspections", body.finish())
}

// Sends a write straight to the database, which has to refuse it by that rule. A rule that has
// a message is known by that, and any other by its whole name, since one may begin with another.
pub fn expect_refused(write: sql.Statement, rule: Str) {
  with db.Pool = db.new_pool(), db.Db = test_db.of_scene() {
    expect db.transaction(tx => tx.execute(write)) fails e
      and names_rule(e.operator_message(), rule)
  }
}

fn names_rule(refusal: Str, rule: Str) -> Bool {
  refusal == rule or refusal == "it broke the rule {rule}" or refusal.ends_with("(violates {rule})")
}

pub fn expect_accepted(write: sql.Statement) {
  with db.Pool = db.new_pool(), db.Db = test_db.of_scene() {
    expect db.transaction(tx => tx.execute(write)) succeeds
  }
}

pub data Job is json.Json {
  item_id: Int,
  work: Text,
  description: Text,
  amount: Usd,
  visited_on: Text,
}

pub fn job(item_id: Int, amount: Usd, visited_on: Str = "2027-02-22") -> Job {
  Job { item_id, work: "replacement", description: "Fit item {item_id}", amount, visited_on }
}

// This has a place more than the server takes, and no limits.
pub type Percent = Decimal(4)

data Paper is json.Json {
  kind: Text,
  reference: Text,
  total: Usd,
  tax_percent: Percent?,
  lines: List<Job>,
}

pub fn submit(
  by: Person,
  kind: Str,
  reference: Str,
  total: Usd,
  jobs: [Job],
  tax_percent: Percent? = none,
) -> Reply {
  body = json.encode(Paper { kind, reference, total, tax_percent, lines: jobs })
  by.client.post("/contractors/{by.id}/documents", body)
}

pub fn approve(document: Int, lines: [Int]) -> Reply {
  landlord().put("/documents/{document}/approval", json.object().put("line_ids", lines).finish())
}

// Submits a document, has the landlord approve all of it, and returns the reply to the submission.
// Its total is the sum of its lines unless one is given, as it has to be if there's tax.
pub fn add_approved(
  by: Person,
  kind: Str,
  reference: Str,
  jobs: [Job],
  tax_percent: Percent? = none,
  total: Usd? = none,
) -> Reply {
  document =
    submit(by, kind, reference, total else jobs.sum(each => each.amount), jobs, tax_percent)
  lines = List.filled_by(jobs.size, at => document.int_at("lines.{at}.id"))
  expect approve(document.int_at("id"), lines).status() == 204
  document
}

// The landlord finds every item good at move-in, and damaged at move-out.
pub fn Home.damage_and_leave(self, on: Str) {
  for (stage, condition) in [("move_in", "good"), ("move_out", "damaged")] {
    conditions = [(@carpet, condition), (@door, condition), (@blinds, condition)]
    expect inspect(landlord(), self, stage, conditions).status() == 201
  }

  expect move_out(@lease, on).status() == 200
}

// Its deadline is 2027-03-13.
pub fn add_damaged_home(tenant_name: Str) -> Home {
  home = add_home(tenant_name)
  home.damage_and_leave("2027-02-20")
  home
}

// Ann left on 2027-02-20. Her door and blinds were good at both ends, so only her carpet matters.
// The landlord made these records of it.
pub fn add_carpet_home(move_in: Str? = "good", move_out: Str? = "destroyed") -> Home {
  home = add_home("Ann")
  for (stage, carpet) in [("move_in", move_in), ("move_out", move_out)] {
    var conditions: List<(Int, Str)> = [(home.door, "good"), (home.blinds, "good")]
    if carpet is some(condition) { conditions.push((home.carpet, condition)) }
    expect inspect(landlord(), home, stage, conditions).status() == 201
  }

  expect landlord().patch("/leases/{home.lease}", `{"moved_out_on":"2027-02-20"}`).status() == 200
  home
}

// As above, and Cy has an approved estimate for the carpet. Returns Cy and that document too.
pub fn add_estimated_home(amount: Usd = 900) -> (Home, Person, Int) {
  (home, cy) = (add_carpet_home(), add_contractor())
  (home, cy, add_approved(cy, "estimate", "E-1", [job(home.carpet, amount)]).int_at("id"))
}

pub fn Home.damage_door(self) {
  expect inspect(landlord(), self, "move_out", [(@door, "destroyed")]).status() == 201
}

// Adds an item that's as old as the carpet, with the landlord's records of it, and returns its id.
pub fn Home.add_inspected(
  self,
  room: Str,
  name: Str,
  move_in: Str? = "good",
  move_out: Str? = "destroyed",
) -> Int {
  item = add_item(@apartment, name, "2023-02-20", 96, room).int_at("id")
  for (stage, recorded) in [("move_in", move_in), ("move_out", move_out)] {
    condition = recorded else continue
    expect inspect(landlord(), self, stage, [(item, condition)]).status() == 201
  }

  item
}

// Records that an item was put in on that day, or corrects the life of the one that was.
pub fn install(item: Int, on: Str, months: Int) {
  life = json.object().put("useful_life_months", months).finish()
  expect landlord().put("/items/{item}/installations/{on}", life).status() == 204
}

pub fn uninstall(item: Int, on: Str) {
  expect landlord().delete("/items/{item}/installations/{on}").status() == 204
}

pub fn Home.set_carpet_life(self, months: Int) { install(@carpet, "2023-02-20", months) }

pub fn Home.forget_carpet_age(self) { uninstall(@carpet, "2023-02-20") }

pub fn Home.start_on(self, day: Str) {
  terms = json.object().put("starts_on", day).finish()
  expect landlord().patch("/leases/{@lease}", terms).status() == 200
}

// Another tenant has the same apartment from that day.
pub fn Home.relet(self, tenant_name: Str, starts_on: Str = "2027-02-20") -> Home {
  tenant = add_person(tenant_name, "tenant")
  Home {
    ..self,
    tenant: tenant.client,
    lease: add_lease(@apartment, tenant, starts_on).int_at("id"),
  }
}

pub fn Home.relet_and_damage(self, tenant_name: Str, until: Str) -> Home {
  home = @relet(tenant_name)
  home.damage_and_leave(until)
  home
}

// The same tenant has a second lease of the apartment from 2027-02-20.
pub fn Home.rent_again(self) -> Home {
  tenant = Person { id: @tenant.get("/leases/{@lease}").int_at("tenant_id"), client: @tenant }
  Home { ..self, lease: add_lease(@apartment, tenant, "2027-02-20").int_at("id") }
}

pub fn Home.statement(self) -> Reply { @tenant.get("/leases/{@lease}/statement") }

pub fn Home.letter(self) -> Text { @tenant.get("/leases/{@lease}/statement.txt").body }

pub fn Home.deductions(self) -> Text { @statement().json_at("totals.deductions") }

// A waiver that isn't given is left out of the request.
data Waivers is json.Json { waive_unbilled: Bool?, waive_loose_ends: Bool? }
data HoldRequest is json.Json { waivers: Flat<Waivers>, hold: Bool }

pub fn Home.settle(self, waive_unbilled: Bool? = none, waive_loose_ends: Bool? = none) -> Reply {
  body = json.encode(Waivers { waive_unbilled, waive_loose_ends })
  landlord().post("/leases/{@lease}/settlement", body)
}

pub fn Home.hold(self, waive_unbilled: Bool? = none, waive_loose_ends: Bool? = none) -> Reply {
  waivers = Flat(Waivers { waive_unbilled, waive_loose_ends })
  landlord().post("/leases/{@lease}/settlement", json.encode(HoldRequest { waivers, hold: true }))
}

// Ann's deposit was settled with $450 held for Cy's $900 estimate. Returns Cy too.
pub fn add_held_home() -> (Home, Person) {
  (home, cy, _) = add_estimated_home()
  expect home.hold().status() == 201
  (home, cy)
}

pub fn Home.final(self) -> Reply { @tenant.get("/leases/{@lease}/final") }

pub fn Home.final_letter(self) -> Text { @tenant.get("/leases/{@lease}/final.txt").body }

pub fn Home.settle_final(
  self,
  waive_unbilled: Bool? = none,
  waive_loose_ends: Bool? = none,
) -> Reply {
  landlord()
    .post("/leases/{@lease}/final", json.encode(Waivers { waive_unbilled, waive_loose_ends }))
}
