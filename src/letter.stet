// Writes a statement as plain text, for the landlord to print or send.
import time { Date }
import unicode
import ./reports { FinalReport, FullReport, HeldReport, Limits, Report }
import ./rules/charges { Assessment, Charge, Item, Verdict }
import ./rules/damage { Comparison, Finding, LateRecord }
import ./rules/final_statement { FinalItem, FinalTotals }
import ./rules/holds { Hold }
import ./rules/life { Life }
import ./rules/repairs { RepairLine }
import ./rules/sales_tax
import ./rules/statement { Statement, Totals, OpenEstimate }
import ./rules/units { Usd }

pub fn write(first: FullReport) -> Text {
  report = first.report
  statement = report.statement.value
  var paragraphs: List<List<Text>> = [
    heading(
      "MOVE-OUT DEPOSIT STATEMENT",
      report,
      status(report.deadline, report.settled_on, report.is_late),
    ),
    summary(statement.totals, report.hold),
  ]
  for entry in statement.items {
    paragraphs.push(explain(entry, entered_late(entry, first.late_records)))
  }

  if first.limits is some(limits) { paragraphs.push(held(statement, limits)) }
  if report.gives_up_bills() {
    is_settled = report.settled_on is not none
    paragraphs.push(missing_bills(report.unheld_estimates(), statement.unpriced_damage, is_settled))
  }

  page(paragraphs)
}

pub fn write_final(final: FinalReport, first: HeldReport) -> Text {
  statement = final.statement.value
  earlier = first.report.statement.value
  var paragraphs: List<List<Text>> = [
    heading(
      "FINAL DEPOSIT STATEMENT",
      first.report,
      status(final.deadline, final.settled_on, final.is_late),
    ),
    final_summary(statement.totals, earlier.totals.balance_owed),
  ]
  for entry in statement.items {
    assessed = earlier.items.first_where(each => each.item.id == entry.item.id)
      else panic("a held item is on the first statement")
    paragraphs.push(explain_final(entry, assessed, entered_late(assessed, first.late_records)))
  }

  if final.gives_up_bills() {
    is_settled = final.settled_on is not none
    paragraphs.push(missing_bills(statement.estimates_needing_bill, [], is_settled))
  }

  page(paragraphs)
}

// The day on which an item's move-in record was entered, if that was late.
fn entered_late(entry: Assessment, late_records: [LateRecord]) -> Date? {
  move_in = try entry.comparison.move_in
  late_records.first_where(record => record.finding_id == move_in.id)?.entered_on
}

fn page(paragraphs: [List<Text>]) -> Text {
  paragraphs.map(lines => lines.join("\n")).join("\n\n") + "\n"
}

// All text that someone typed goes through this, so that they can't forge a line of their own, by a
// line break or by padding that wraps. An invisible character doesn't end a run of blanks.
fn typed(text: Str) -> Text {
  var shown = "", is_in_gap = false
  for c in text.chars {
    if prints_as_blank(c) or c.is_unsafe_to_print() {
      if not is_in_gap { shown.push(' ') }
      is_in_gap = true
    } else if not (is_in_gap and unicode.is_default_ignorable(c)) {
      shown.push_char(c)
      is_in_gap = false
    }
  }

  shown
}

// Unicode doesn't call all of these white space. It also has a blank Braille cell, notehead and two
// hieroglyphs, and invisible characters that take up room: Hangul's fillers, and some spare ones.
fn prints_as_blank(c: Char) -> Bool {
  c.is_space()
    or c is '\u{2800}' | '\u{1d159}' | '\u{13441}' | '\u{13442}'
    or (unicode.is_default_ignorable(c) and unicode.category(c) is :other_letter | :unassigned)
}

fn dollars(amount: Usd) -> Text { "${amount.text().with_commas()}" }

fn heading(name: Str, report: Report, due: Str) -> List<Text> {
  [
    name,
    "{typed(report.names.value.tenant)}, apartment {typed(report.names.value.apartment)}",
    "From {report.starts_on} to {report.moved_out_on}",
    due,
  ]
}

fn status(deadline: Date, settled_on: Date?, is_late: Bool) -> Text {
  settled = if settled_on is some(day) { "Settled on {day}" } else { "Not yet settled" }
  lateness = if is_late { " (late)" } else { "" }
  "Due by {deadline}. {settled}{lateness}."
}

fn total(label: Str, amount: Usd) -> Text { label.pad_end(12) + dollars(amount).pad_start(16) }

fn summary(totals: Totals, hold: Hold?) -> List<Text> {
  var lines: List<Text> = [
    total("Deposit", totals.deposit),
    total("Deductions", totals.deductions),
    total("Refund", totals.refund),
  ]
  if hold is some(split) {
    lines.append([total("  Held", split.held), total("  Paid now", split.paid_now)])
  }

  lines.push(total("Balance owed", totals.balance_owed))
  if hold is some(split) {
    lines.push("A final statement is due by {split.final_due_by}.")
  }

  lines
}

fn final_summary(totals: FinalTotals, earlier_balance: Usd) -> List<Text> {
  var lines: List<Text> = [
    total("Held", totals.held),
    total("Deductions", totals.deductions),
    total("Refund", totals.refund),
    total("Balance owed", totals.balance_owed),
  ]
  if earlier_balance > 0 {
    lines.push("That's on top of the {dollars(earlier_balance)} owed on the first statement.")
  }

  lines
}

table reason(verdict: Verdict) -> Str {
  :new_damage         => "The damage is new, so bills are charged for the life that was left."
  :damaged_at_move_in => "No charge: damage was recorded at move-in."
  :no_move_out_record => "No charge: it wasn't inspected at move-out."
  :no_damage          => "No charge: it wasn't damaged."
  :normal_wear        => "No charge: this is normal wear."
  :no_move_in_record  => "No charge: it wasn't inspected at move-in."
  :age_unknown        => "No charge: its age at move-out isn't on record."
  :past_useful_life   => "No charge: it was past its useful life."
}

fn explain(entry: Assessment, entered_on: Date?) -> List<Text> {
  var lines: List<Text> = ["{title(entry.item)}: {dollars(entry.deduction)}"]
  lines.append(records(entry.comparison, entered_on))
  lines.append(grounds(entry.verdict, entry.life))
  for charge in entry.bills {
    lines.push("  {describe_line(charge.line)}")
    if entry.verdict == :new_damage and entry.life is some(life) {
      lines.push("    {describe_share(charge, life)} = {dollars(charge.tenant_share)}")
    }
  }

  lines
}

fn explain_final(entry: FinalItem, assessed: Assessment, entered_on: Date?) -> List<Text> {
  life = entry.corrected_life else assessed.life else panic("a held item had life left")
  verdict: Verdict = if entry.is_past_life() { :past_useful_life } else { assessed.verdict }
  var lines: List<Text> = ["{title(entry.item)}: {dollars(entry.deduction)}"]
  lines.append(records(assessed.comparison, entered_on))
  lines.append(grounds(verdict, life))
  lines.push("  The first statement set a limit of {dollars(entry.limit)}.")
  for charge in entry.bills {
    lines.push("  {describe_line(charge.line)}")
    if verdict != :new_damage { continue }
    uncut = life.share_of(charge.line.cost())
    cut = if charge.tenant_share < uncut {
      ", cut to {dollars(charge.tenant_share)} by the {dollars(entry.limit)} limit"
    } else {
      ""
    }

    lines.push("    {describe_share(charge, life)} = {dollars(uncut)}{cut}")
  }

  lines
}

// The records that count for an item.
fn records(comparison: Comparison, entered_on: Date?) -> List<Text> {
  var lines = List<Text>()
  if comparison.move_in is some(finding) {
    lines.push("  Move-in: {describe_finding(finding, entered_on)}")
  }

  if comparison.move_out is some(finding) { lines.push("  Move-out: {describe_finding(finding)}") }
  if comparison.dispute is some(finding) { lines.push("  Disputed: {describe_finding(finding)}") }
  lines
}

// Why an item is charged or isn't, with its age if that matters.
fn grounds(verdict: Verdict, remaining: Life?) -> List<Text> {
  var lines: List<Text> = ["  {reason(verdict)}"]
  if verdict is :new_damage | :past_useful_life and remaining is some(life) {
    lines.push("  {describe_life(life)}")
  }

  lines
}

fn held(statement: Statement, limits: Limits) -> List<Text> {
  var lines: List<Text> = ["Held until the bill comes"]
  for open in statement.estimates_needing_bill {
    lines.push("  {title(open.item)}: {describe_line(open.estimate.line)}")
    lines.push("    Tenant's share: {dollars(open.estimate.tenant_share)}")
  }

  match limits.wording {
    :each_limit => {
      for entry in statement.items {
        limit = limits.items.first_where(each => each.item_id == entry.item.id) else continue
        lines.push("  {title(entry.item)} has a limit of {dollars(limit.charge_limit)}.")
      }

      lines.push("  A limit is the most that an item's shares from any one contractor add up to.")
      lines.push("  An item's bills are charged up to its limit, out of what's held.")
    }
    :sum_of_shares =>
      lines.push("  An item's bills are charged up to the sum of its shares, out of what's held.")
  }

  lines.push("  Anything left is then refunded, and any shortfall is owed.")
  lines
}

fn missing_bills(estimates: [OpenEstimate], unpriced: [Item], is_settled: Bool) -> List<Text> {
  var lines: List<Text> = [
    if is_settled { "Waived for lack of a bill" } else { "Still needs a bill" },
  ]
  for open in estimates {
    lines.push("  {title(open.item)}: {describe_line(open.estimate.line)}")
  }

  for item in unpriced { lines.push("  {title(item)}: no estimate") }
  lines
}

fn title(item: Item) -> Text { "{typed(item.room)}, {typed(item.name)}" }

fn describe_finding(finding: Finding, entered_on: Date? = none) -> Text {
  entered = if entered_on is some(day) { ", entered {day}" } else { "" }
  "{finding.condition}, says the {finding.party}{entered}{aside(finding.note)}"
}

fn describe_life(life: Life) -> Text {
  (day, months) = (life.installation.installed_on, life.installation.useful_life_months)
  "Installed {day} with a {months}-month life: {life.days_left} of {life.total_days} days left."
}

fn describe_share(charge: Charge, life: Life) -> Text {
  "{dollars(charge.line.cost())} x {life.days_left}/{life.total_days}"
}

fn describe_line(line: RepairLine) -> Text {
  source = "{line.kind} {typed(line.reference)} from {typed(line.contractor)}"
  "{dollars(line.amount)} {line.work}{describe_tax(line)} on {source}{aside(line.description)}"
}

fn describe_tax(line: RepairLine) -> Text {
  (some(tax), some(percent)) = (line.tax, line.tax_percent) else return ""
  rounding = if tax < sales_tax.nearest(line.amount, percent) { ", rounded down," } else { "" }
  " plus {dollars(tax)} tax at {percent.text().without_trailing_zeros()}%{rounding}"
}

fn aside(remark: Str) -> Text {
  shown = typed(remark)
  if shown.is_blank() { "" } else { " ({shown})" }
}
