// Decides what a tenant pays for one item, and why.
import json { Json }
import sql { Row }
import server/row_ids { Id }
import ../access { Items }
import ./damage { Comparison, Finding, has_damage, has_record, left_as }
import ./life { Installation, Life, Stay }
import ./repairs { RepairLine }
import ./units { Amount, Usd }

pub data Item is Json, Row { id: Id<Items>, room: Text, name: Text }
pub data ItemHistory { item: Item, installations: List<Installation> }

// What's on record about one lease, for all of its items.
pub data Evidence { stay: Stay, findings: List<Finding>, lines: List<RepairLine> }

// Only new damage is charged. Each other case is a reason not to charge.
pub type Verdict =
  | new_damage
  | damaged_at_move_in
  | no_move_out_record
  | no_damage
  | normal_wear
  | no_move_in_record
  | age_unknown
  | past_useful_life

fn judge(comparison: Comparison, remaining: Life?) -> Verdict {
  if comparison.move_in is some(before) and before.condition.is_damage {
    return :damaged_at_move_in
  }

  after = comparison.move_out else return :no_move_out_record
  match after.condition {
    :good => return :no_damage
    :worn => return :normal_wear
    :damaged | :destroyed => {}
  }

  if comparison.move_in is none { return :no_move_in_record }
  days_left = remaining?.days_left else return :age_unknown
  if days_left == 0 { :past_useful_life } else { :new_damage }
}

pub data Charge is Json { line: RepairLine, tenant_share: Amount }

pub data Assessment is Json {
  item: Item,
  comparison: Comparison,
  life: Life?,
  verdict: Verdict,
  bills: List<Charge>,
  deduction: Usd,
}

// Whether a charge is no more of its line's amount and tax than the part of the life that was left.
pub spec fn is_for_life_left(charge: Charge, remaining: Life?) -> Bool {
  left = remaining else return charge.tenant_share == 0
  charge.tenant_share.units * left.total_days
    <= (charge.line.amount.units + (charge.line.tax?.units else 0)) * left.days_left
}

pub fn charge_for(line: RepairLine, verdict: Verdict, remaining: Life?) -> Charge {
  claim result.line == line
  claim is_for_life_left(result, remaining)
  claim if verdict != :new_damage { result.tenant_share == 0 }
  claim if verdict == :new_damage and remaining is some(left) {
    result.tenant_share == left.share_of(line.cost())
  }

  if verdict == :new_damage and remaining is some(left) {
    return Charge { line, tenant_share: left.share_of(line.cost()) }
  }

  Charge { line, tenant_share: 0 }
}

// The whole rule for when a tenant pays for an item.
pub spec fn is_chargeable(history: ItemHistory, evidence: Evidence) -> Bool {
  has_record(evidence.findings, history.item.id, :move_in)
    and not has_damage(evidence.findings, history.item.id, :move_in)
    and left_as(evidence.findings, history.item.id) is some(:damaged | :destroyed)
    and life.had_life_left(history.installations, evidence.stay)
}

// Whether the records bear out the reason that a tenant is given.
spec fn is_borne_out(verdict: Verdict, history: ItemHistory, evidence: Evidence) -> Bool {
  (findings, id, stay) = (evidence.findings, history.item.id, evidence.stay)
  match verdict {
    :new_damage => is_chargeable(history, evidence)
    :damaged_at_move_in => has_damage(findings, id, :move_in)
    :no_move_out_record => not has_record(findings, id, :move_out)
    :no_damage => left_as(findings, id) is some(:good)
    :normal_wear => left_as(findings, id) is some(:worn)
    :no_move_in_record => not has_record(findings, id, :move_in)
    :age_unknown => every each in history.installations { life.is_replacement(each, stay) }
    :past_useful_life => life.left_behind(history.installations, stay) is some(installation)
      and installation.worn_out_on() <= stay.moved_out_on
  }
}

pub fn assess(history: ItemHistory, evidence: Evidence) -> Assessment {
  claim result.item == history.item
  claim result.comparison == damage.compare(evidence.findings, history.item.id)

  // An item is charged just when the rule says so, and the reason that's given is true.
  claim (result.verdict == :new_damage) == is_chargeable(history, evidence)
  claim if not is_chargeable(history, evidence) { result.deduction == 0 }
  claim is_borne_out(result.verdict, history, evidence)

  // Damage recorded at move-in is never charged.
  claim if has_damage(evidence.findings, history.item.id, :move_in) { result.deduction == 0 }

  // Nor is an item that was past its useful life.
  claim if life.left_behind(history.installations, evidence.stay) is some(installation)
      and installation.worn_out_on() <= evidence.stay.moved_out_on {
    result.deduction == 0
  }

  // The deduction comes from the item's bills, each taken once and for no more than it cost.
  claim result.bills.map(charge => charge.line)
    == evidence.lines.filter(line => line.item_id == history.item.id and line.kind == :bill)
  claim every charge in result.bills { charge.tenant_share <= charge.line.cost() }
  claim result.deduction == result.bills.sum(charge => charge.tenant_share)
  claim result.deduction >= 0

  // Nobody pays for life that was already used, whether that's in the price or in the tax.
  claim every charge in result.bills { is_for_life_left(charge, result.life) }

  // The share is by the life of the installation that was left behind.
  claim result.life == life.left_behind(history.installations, evidence.stay)
    .map(installation => installation.life_on(evidence.stay.moved_out_on))
  claim if result.verdict == :new_damage {
    result.life is some(left)
      and every charge in result.bills { charge.tenant_share == left.share_of(charge.line.cost()) }
  }

  comparison = damage.compare(evidence.findings, history.item.id)
  remaining = life.left_behind(history.installations, evidence.stay)
    .map(installation => installation.life_on(evidence.stay.moved_out_on))
  verdict = judge(comparison, remaining)
  bills = evidence.lines
    .filter(line => line.item_id == history.item.id and line.kind == :bill)
    .map(line => charge_for(line, verdict, remaining))
  deduction = bills.sum(charge => charge.tenant_share)
  Assessment { item: history.item, comparison, life: remaining, verdict, bills, deduction }
}
