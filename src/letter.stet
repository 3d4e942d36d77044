// Writes a statement as plain text, for the landlord to print or send.
import time { Date }
import unicode
import ./reports { Report }
import ./rules/charges { Assessment, Item, Verdict }
import ./rules/damage { Finding, LateRecord }
import ./rules/holds { Hold }
import ./rules/life { Life }
import ./rules/repairs { RepairLine }
import ./rules/statement { Totals, UnbilledEstimate }
import ./rules/units { Usd }

pub fn write(report: Report, late_records: [LateRecord]) -> Text {
  statement = report.statement.value
  var paragraphs: List<List<Text>> = [heading(report), summary(statement.totals, report.hold)]
  for entry in statement.items { paragraphs.push(explain(entry, late_records)) }
  (estimates, is_settled) = (statement.estimates_needing_bill, report.settled_on is not none)
  if report.hold is not none {
    paragraphs.push(held(estimates))
    if not statement.unpriced_damage.is_empty() {
      paragraphs.push(unbilled([], statement.unpriced_damage, is_settled))
    }
  } else if statement.awaits_bills() {
    paragraphs.push(unbilled(estimates, statement.unpriced_damage, is_settled))
  }

  paragraphs.map(lines => lines.join("\n")).join("\n\n") + "\n"
}

// All text that someone typed goes through this, so that they can't forge a line of their own, by a
// line break or by padding that wraps. An invisible character doesn't end a run of blanks.
fn typed(text: Str) -> Text {
  var shown = "", is_in_gap = false
  for c in text.chars {
    if c.is_space() or c.is_unsafe_to_print() {
      if not is_in_gap { shown.push(' ') }
      is_in_gap = true
    } else if not (is_in_gap and unicode.is_default_ignorable(c)) {
      shown.push_char(c)
      is_in_gap = false
    }
  }

  shown
}

fn dollars(amount: Usd) -> Text { "${amount.text().with_commas()}" }

fn heading(report: Report) -> List<Text> {
  status = if report.settled_on is some(day) { "Settled on {day}" } else { "Not yet settled" }
  lateness = if report.is_late { " (late)" } else { "" }
  [
    "MOVE-OUT DEPOSIT STATEMENT",
    "{typed(report.names.value.tenant)}, apartment {typed(report.names.value.apartment)}",
    "From {report.starts_on} to {report.moved_out_on}",
    "Due by {report.deadline}. {status}{lateness}.",
  ]
}

fn total(label: Str, amount: Usd) -> Text { label.pad_end(12) + dollars(amount).pad_start(16) }

fn summary(totals: Totals, hold: Hold?) -> List<Text> {
  var lines: List<Text> = [
    total("Deposit", totals.deposit),
    total("Deductions", totals.deductions),
    total("Refund", totals.refund),
  ]
  if hold is some(split) {
    lines.append([total("  Held", split.held), total("  Paid now", split.paid_now)])
  }

  lines.push(total("Balance owed", totals.balance_owed))
  if hold is some(split) {
    lines.push("A final statement is due by {split.final_due_by}.")
  }

  lines
}

table reason(verdict: Verdict) -> Str {
  :new_damage         => "The damage is new, so bills are charged for the life that was left."
  :damaged_at_move_in => "No charge: damage was recorded at move-in."
  :no_move_out_record => "No charge: it wasn't inspected at move-out."
  :no_damage          => "No charge: it wasn't damaged."
  :normal_wear        => "No charge: this is normal wear."
  :no_move_in_record  => "No charge: it wasn't inspected at move-in."
  :age_unknown        => "No charge: its age at move-out isn't on record."
  :past_useful_life   => "No charge: it was past its useful life."
}

fn explain(entry: Assessment, late_records: [LateRecord]) -> List<Text> {
  var lines: List<Text> = ["{title(entry.item)}: {dollars(entry.deduction)}"]
  comparison = entry.comparison
  if comparison.move_in is some(finding) {
    late = late_records.first_where(record => record.finding_id == finding.id)
    lines.push("  Move-in: {describe_finding(finding, late?.entered_on)}")
  }

  if comparison.move_out is some(finding) { lines.push("  Move-out: {describe_finding(finding)}") }
  if comparison.dispute is some(finding) { lines.push("  Disputed: {describe_finding(finding)}") }
  lines.push("  {reason(entry.verdict)}")
  if entry.verdict is :new_damage | :past_useful_life and entry.life is some(life) {
    lines.push("  {describe_life(life)}")
  }

  for charge in entry.bills {
    lines.push("  {describe_line(charge.line)}")
    if entry.verdict == :new_damage and entry.life is some(life) {
      share = "{dollars(charge.line.amount)} x {life.days_left}/{life.total_days}"
      lines.push("    {share} = {dollars(charge.tenant_share)}")
    }
  }

  lines
}

fn held(estimates: [UnbilledEstimate]) -> List<Text> {
  var lines: List<Text> = ["Held until the bill comes"]
  for open in estimates {
    lines.push("  {title(open.item)}: {describe_line(open.estimate.line)}")
    lines.push("    Tenant's share: {dollars(open.estimate.tenant_share)}")
  }

  lines.push("  An item's bills are charged up to the sum of its shares, out of what's held.")
  lines.push("  Anything left is then refunded, and any shortfall is owed.")
  lines
}

fn unbilled(estimates: [UnbilledEstimate], unpriced: [Item], is_settled: Bool) -> List<Text> {
  var lines: List<Text> = [
    if is_settled { "Waived for lack of a bill" } else { "Still needs a bill" },
  ]
  for open in estimates {
    lines.push("  {title(open.item)}: {describe_line(open.estimate.line)}")
  }

  for item in unpriced { lines.push("  {title(item)}: no estimate") }
  lines
}

fn title(item: Item) -> Text { "{typed(item.room)}, {typed(item.name)}" }

fn describe_finding(finding: Finding, entered_on: Date? = none) -> Text {
  entered = if entered_on is some(day) { ", entered {day}" } else { "" }
  "{finding.condition}, says the {finding.party}{entered}{aside(finding.note)}"
}

fn describe_life(life: Life) -> Text {
  (day, months) = (life.installation.installed_on, life.installation.useful_life_months)
  "Installed {day} with a {months}-month life: {life.days_left} of {life.total_days} days left."
}

fn describe_line(line: RepairLine) -> Text {
  source = "{line.kind} {typed(line.reference)} from {typed(line.contractor)}"
  "{dollars(line.amount)} {line.work} on {source}{aside(line.description)}"
}

fn aside(remark: Str) -> Text {
  if remark.is_blank() { "" } else { " ({typed(remark)})" }
}
