import ./samples { carpet, day, door, found }

test "the worst move-in record counts, whoever made it and whenever" {
  (first, second) = (each(Party.all), each(Party.all))
  findings = [found(carpet, :move_in, first, :damaged), found(carpet, :move_in, second, :good)]
  expect at_move_in(findings, carpet)?.condition == :damaged
  expect at_move_in(findings.reversed(), carpet)?.condition == :damaged
  expect at_move_in(findings, door) is none
}

test "the landlord's latest move-out record counts, and the tenant's is shown if it differs" {
  var findings: List<Finding> = [
    found(carpet, :move_in, :landlord, :worn),
    found(carpet, :move_out, :landlord, :damaged),
    found(carpet, :move_out, :tenant, :worn),
  ]
  disputed = compare(findings, carpet)
  expect disputed.has_worsened and disputed.dispute?.condition == :worn

  findings.push(found(carpet, :move_out, :landlord, :worn))
  agreed = compare(findings, carpet)
  expect not agreed.has_worsened and agreed.dispute is none
}

test "the tenant's move-out record counts if the landlord made none" {
  comparison = compare([found(carpet, :move_out, :tenant, :damaged)], carpet)
  expect comparison.move_out?.party == :tenant
  expect comparison.dispute is none and not comparison.has_worsened
}

test "a record made before the lease starts doesn't shorten the tenant's time to report" {
  (findings, starts_on) = ([found(carpet, :move_in, :landlord, :good)], day("2027-03-01"))
  expect is_move_in_open(findings, carpet, starts_on, day("2027-03-15"), Zone.new_utc())
  expect not is_move_in_open(findings, carpet, starts_on, day("2027-03-16"), Zone.new_utc())
  expect is_move_in_open(findings, door, starts_on, day("2027-03-16"), Zone.new_utc())
}

// The claims take the order of conditions from the same table as the code.
test "an item has worsened just when its condition is further down this list" {
  best_first: List<Condition> = [:good, :worn, :damaged, :destroyed]
  (before, after) = (each(0..4), each(0..4))
  findings = [
    found(carpet, :move_in, :landlord, best_first[before]),
    found(carpet, :move_out, :landlord, best_first[after]),
  ]
  expect compare(findings, carpet).has_worsened == (after > before)
}
