// Compares what was recorded about an item at the two ends of a lease.
import json { Json }
import sql { Row }
import time { Date }
import zone { Zone }
import server/row_ids { Id }
import ../access { Findings, Items }

pub table Condition | severity: Int | is_damage: Bool {
  good              | 0             | false
  worn              | 1             | false  // Normal wear and tear.
  damaged           | 2             | true
  destroyed         | 3             | true  // Beyond repair, or missing.
}

pub Condition is Json
pub Condition is Row

pub type Stage = move_in | move_out
pub Stage is Json
pub Stage is Row

pub type Party = tenant | landlord
pub Party is Json
pub Party is Row

// What one party recorded about one item. Each list of these is in the order they were recorded.
pub data Finding is Json, Row {
  id: Id<Findings>,
  item_id: Id<Items>,
  stage: Stage,
  party: Party,
  condition: Condition,
  note: Text,
  recorded_at: Moment,
}

pub spec fn has_damage(findings: [Finding], item_id: Id<Items>, stage: Stage) -> Bool {
  any finding in findings {
    finding.item_id == item_id
      and finding.stage == stage
      and finding.condition is :damaged | :destroyed
  }
}

pub spec fn has_record(findings: [Finding], item_id: Id<Items>, stage: Stage) -> Bool {
  any finding in findings { finding.item_id == item_id and finding.stage == stage }
}

pub spec fn last_word(findings: [Finding], item_id: Id<Items>, party: Party) -> Finding? {
  findings
    .filter(each => each.item_id == item_id and each.stage == :move_out and each.party == party)
    .last()
}

// The state that the item was left in. It's the landlord's last word, or else the tenant's.
pub spec fn left_as(findings: [Finding], item_id: Id<Items>) -> Condition? {
  (last_word(findings, item_id, :landlord) else last_word(findings, item_id, :tenant))?.condition
}

// The worst record counts, whoever made it, so that no later one can erase damage.
pub fn at_move_in(findings: [Finding], item_id: Id<Items>) -> Finding? {
  claim (result is not none) == has_record(findings, item_id, :move_in)
  claim has_damage(findings, item_id, :move_in)
    == (result is some(worst) and worst.condition.is_damage)
  claim if result is some(worst) {
    findings.has(worst) and worst.item_id == item_id and worst.stage == :move_in
  }

  claim every other in findings {
    if result is some(worst) and other.item_id == item_id and other.stage == :move_in {
      other.condition.severity <= worst.condition.severity
    }
  }

  findings
    .filter(finding => finding.item_id == item_id and finding.stage == :move_in)
    .max_by(finding => finding.condition.severity)
}

// A party's latest record counts, so that they can correct a mistake.
pub fn at_move_out(findings: [Finding], item_id: Id<Items>, party: Party) -> Finding? {
  claim result == last_word(findings, item_id, party)
  claim if result is some(latest) and latest.condition.is_damage {
    has_damage(findings, item_id, :move_out)
  }

  findings.last_where(finding => {
    finding.item_id == item_id and finding.stage == :move_out and finding.party == party
  })
}

// The records that count for one item.
pub data Comparison is Json {
  move_in: Finding?,
  move_out: Finding?,  // The landlord's, or the tenant's if the landlord made none.
  dispute: Finding?,   // The tenant's at move-out, if it gives another condition.
  has_worsened: Bool,
}

pub fn compare(findings: [Finding], item_id: Id<Items>) -> Comparison {
  claim result.move_in == at_move_in(findings, item_id)
  claim result.move_out?.condition == left_as(findings, item_id)
  claim result.has_worsened
    == (at_move_in(findings, item_id) is some(before)
      and left_as(findings, item_id) is some(after)
      and before.condition.severity < after.severity)

  // The tenant's last word is never dropped. It agrees with the record that counts, or it's shown.
  claim result.dispute
    == if last_word(findings, item_id, :tenant) is some(said)
        and left_as(findings, item_id) != some(said.condition) {
          some(said)
        } else {
          none
        }

  move_in = at_move_in(findings, item_id)
  by_tenant = at_move_out(findings, item_id, :tenant)
  move_out = at_move_out(findings, item_id, :landlord) else by_tenant
  Comparison {
    move_in,
    move_out,
    dispute: if by_tenant?.condition != move_out?.condition { by_tenant } else { none },
    has_worsened: move_in is some(before)
      and move_out is some(after)
      and after.condition.severity > before.condition.severity,
  }
}

const days_to_report = 14

// Whether the tenant may still add to an item's move-in record. Without an end to that, they could
// pass their own damage off as old. The time doesn't start until there's a record to answer.
pub fn is_move_in_open(
  findings: [Finding],
  item_id: Id<Items>,
  starts_on: Date,
  today: Date,
  local: Zone,
) -> Bool {
  spec records = findings.filter(each => each.item_id == item_id and each.stage == :move_in)
  claim result
    == (records.size == 0
      or time.days_between(starts_on, today) <= 14
      or time.days_between(local.to_local(records[0].recorded_at).date, today) <= 14)

  first = findings.first_where(finding => finding.item_id == item_id and finding.stage == :move_in)
    else return true
  [starts_on, local.to_local(first.recorded_at).date].any(
    day => time.days_between(day, today) <= days_to_report
  )
}

// A move-in record that was entered too long after the lease's start to pass as made at move-in.
pub data LateRecord is Json { finding_id: Id<Findings>, entered_on: Date }

pub fn late_record(move_in: Finding, starts_on: Date, local: Zone) -> LateRecord? {
  spec day = local.to_local(move_in.recorded_at).date
  claim (result is not none) == (time.days_between(starts_on, day) > 14)
  claim if result is some(late) { late.finding_id == move_in.id and late.entered_on == day }

  entered_on = local.to_local(move_in.recorded_at).date
  if time.days_between(starts_on, entered_on) <= days_to_report { return none }
  LateRecord { finding_id: move_in.id, entered_on }
}
