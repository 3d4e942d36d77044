// Values for the tests of the rules.
import time { Date }
import server/row_ids { Id }
import ../access { Accounts, Findings, Items, Lines }
import ./charges { Evidence, Item, ItemHistory }
import ./damage { Condition, Finding, Party, Stage }
import ./life { Installation, LifeMonths, Stay }
import ./repairs { Kind, RepairLine }
import ./units { Amount, Day }

pub fn day(text: Str) -> Day { Date.parse(text) else panic("a test's date is valid") }

pub fn installed(on: Str, months: LifeMonths) -> Installation {
  Installation { installed_on: day(on), useful_life_months: months }
}

pub const carpet = Id<Items>(1)
pub const door = Id<Items>(2)

pub fn found(item_id: Id<Items>, stage: Stage, party: Party, condition: Condition) -> Finding {
  Finding {
    id: Id<Findings>(1),
    item_id,
    stage,
    party,
    condition,
    note: "",
    recorded_at: Moment.epoch(),
  }
}

pub fn line(kind: Kind, item_id: Id<Items>, amount: Amount) -> RepairLine {
  RepairLine {
    id: Id<Lines>(1),
    item_id,
    kind,
    contractor_id: Id<Accounts>(1),
    contractor: "Cy",
    reference: "1",
    work: :replacement,
    description: "",
    amount,
    visited_on: day("2022-01-02"),
  }
}

pub fn stay(from: Str, to: Str) -> Stay { Stay { starts_on: day(from), moved_out_on: day(to) } }

// The tenant moved out on 2022-01-01.
pub fn evidence(findings: [Finding], lines: [RepairLine]) -> Evidence {
  Evidence { stay: stay("2021-01-01", "2022-01-01"), findings, lines }
}

// The item was a year old at the move-out, so by default half of its life was left.
pub fn history(id: Id<Items>, months: LifeMonths = 24) -> ItemHistory {
  ItemHistory {
    item: Item { id, room: "Hall", name: "Item {id.value}" },
    installations: [installed("2021-01-01", months)],
  }
}

pub fn newly_damaged(item_id: Id<Items>) -> List<Finding> {
  [found(item_id, :move_in, :landlord, :good), found(item_id, :move_out, :landlord, :damaged)]
}
