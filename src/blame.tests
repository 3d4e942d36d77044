// Plays out an apartment's life a day at a time, with honest inspections, and remembers who really
// did each piece of damage. The server is only told what its users would tell it.
import json { Json }
import keys
import random
import time
import server/scenarios { day, move_clock }
import ./rules/units { Usd }
import ./scene { Home, Person, inspect, landlord, with_server }

with scenarios
with Keys, keys.KeyChecks = scene.fake_keys()

// Tenants are known by their lease's id.
data Fixture {
  id: Int,
  damaged_by: Int? = none,
  came_damaged: Bool = false,
  is_unclear: Bool = false,
}

data Repair { line: Int, owed_by: Int? }

data Apartment {
  home: Home,  // The latest tenant's.
  fitter: Person,
  fixtures: List<Fixture>,
  is_occupied: Bool = true,
  ended: List<Int> = [],
  repairs: List<Repair> = [],
}

fn today() -> Text { "{time.date(Clock.now())}" }

fn Apartment.inspect(self, stage: Str) {
  seen = @fixtures.map(each => (each.id, if each.damaged_by is none { "good" } else { "damaged" }))
  expect inspect(landlord(), @home, stage, seen).status() == 201
}

fn Apartment.move_in_or_out(edit self) {
  if @is_occupied {
    expect scene.move_out(@home.lease, today()).status() == 200
    @inspect("move_out")
    @ended.push(@home.lease)
  } else {
    @home = @home.relet("Tenant {@ended.size}", today())
    @inspect("move_in")
    for edit fixture in @fixtures { fixture.came_damaged = fixture.damaged_by is not none }
  }

  @is_occupied = not @is_occupied
}

fn Apartment.break_or_mend(edit self, at: Int) {
  edit fixture = @fixtures[at]
  if fixture.damaged_by is some(culprit) {
    // Each line is on a document of its own, so they have the same id.
    line = scene.add_approved(@fitter, "bill", today(), [scene.job(fixture.id, 100, today())])
      .int_at("id")
    owed_by = if @ended.last() == culprit { some(culprit) } else { none }
    if not fixture.is_unclear { @repairs.push(Repair { line, owed_by }) }
    fixture.damaged_by = none
  } else if @is_occupied {
    fixture.damaged_by = @home.lease

    // No record tells this from the damage that it came with. README.md gives that limit.
    fixture.is_unclear = fixture.came_damaged
  }
}

data WithId { id: Int }
data Share { line: WithId, tenant_share: Usd }
data Entry { bills: List<Share> }
data Shown is Json { items: List<Entry> }

fn is_charged(statement: Shown, line: Int) -> Bool {
  statement.items.any(
    item => item.bills.any(bill => bill.line.id == line and bill.tenant_share > 0)
  )
}

test "a repair is charged to the tenant who left that damage, and to nobody else" (seed: u64) {
  set_time_limit(5m)
  with_server(() => {
    home = scene.add_home("ann")
    var rng = random.new(seed)
    var apartment = Apartment {
      home,
      fitter: scene.add_contractor("cy"),
      fixtures: [Fixture { id: home.carpet }, Fixture { id: home.door }],
    }

    apartment.inspect("move_in")
    for _ in 0..60 {
      move_clock(day)
      if rng.below(4) == 0 {
        apartment.move_in_or_out()
      } else {
        apartment.break_or_mend(rng.below(2))
      }
    }

    for lease in apartment.ended {
      settled = Home { ..home, lease }.settle(waive_unbilled: true, waive_loose_ends: true)
      expect settled.status() == 201
      statement = json.decode<Shown>(landlord().get("/leases/{lease}/statement").body)
      for repair in apartment.repairs {
        expect is_charged(statement, repair.line) == (repair.owed_by == lease)
      }
    }
  })
}
