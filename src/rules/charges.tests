import ./damage { Condition }
import ./repairs { Work }
import ./samples { carpet, door, found, newly_damaged }

fn outcome(move_in: Condition?, move_out: Condition?) -> (Verdict, Usd) {
  var findings = List<Finding>()
  if move_in is some(condition) { findings.push(found(carpet, :move_in, :tenant, condition)) }
  if move_out is some(condition) {
    findings.push(found(carpet, :move_out, :landlord, condition))
  }

  evidence = samples.evidence(findings, [samples.line(:bill, carpet, 100)])
  assessment = assess(samples.history(carpet), evidence)
  (assessment.verdict, assessment.deduction)
}

test "an item that was sound and is now damaged is charged" {
  expect outcome(each(:good, :worn), each(:damaged, :destroyed)) == (:new_damage, 50)
}

test "an item that was damaged at move-in isn't charged, even if it got worse" {
  expect outcome(each(:damaged, :destroyed), each(Condition.all)) == (:damaged_at_move_in, 0)
}

test "wear isn't charged, and nor is an item that lacks a record at either end" {
  expect outcome(:good, :good) == (:no_damage, 0)
  expect outcome(:good, :worn) == (:normal_wear, 0)
  expect outcome(none, :destroyed) == (:no_move_in_record, 0)
  expect outcome(:good, none) == (:no_move_out_record, 0)
}

test "an item that's past its life, or whose age is unknown, isn't charged" {
  bill = RepairLine { ..samples.line(:bill, carpet, 100), work: each(Work.all) }
  evidence = samples.evidence(newly_damaged(carpet), [bill])
  worn_out = assess(samples.history(carpet, 12), evidence)
  expect (worn_out.verdict, worn_out.deduction) == (:past_useful_life, 0)

  undated = assess(ItemHistory { ..samples.history(carpet), installations: [] }, evidence)
  expect (undated.verdict, undated.deduction) == (:age_unknown, 0)
}

test "only the item's own bills are deducted" {
  lines = [
    samples.line(:bill, carpet, 100),
    samples.line(:estimate, carpet, 500),
    samples.line(:bill, door, 700),
    samples.line(:bill, carpet, 20.01),
  ]
  assessment = assess(samples.history(carpet), samples.evidence(newly_damaged(carpet), lines))
  expect assessment.bills.size == 2 and assessment.deduction == 60
}
