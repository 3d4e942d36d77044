// Values for the tests of the rules.
import time { Date }
import server/row_ids { Id }
import ../access { Findings, Items }
import ./damage { Condition, Finding, Party, Stage }
import ./life { Installation, LifeMonths }
import ./units { Day }

pub fn day(text: Str) -> Day { Date.parse(text) else panic("a test's date is valid") }

pub fn installed(on: Str, months: LifeMonths) -> Installation {
  Installation { installed_on: day(on), useful_life_months: months }
}

pub const carpet = Id<Items>(1)
pub const door = Id<Items>(2)

pub fn found(item_id: Id<Items>, stage: Stage, party: Party, condition: Condition) -> Finding {
  Finding {
    id: Id<Findings>(1),
    item_id,
    stage,
    party,
    condition,
    note: "",
    recorded_at: Moment.epoch(),
  }
}
