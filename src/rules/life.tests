import ./samples { day, installed, stay }

test "a charge is the share of the days that were left, rounded down" {
  life = installed("2021-01-01", 24).life_on(day("2022-01-01"))
  expect (life.total_days, life.days_left) == (730, 365)
  expect life.share_of(1000) == 500
  expect life.share_of(0.03) == 0.01
}

test "the last day of a life is worth something, and no later day is" {
  carpet = installed("2021-01-01", 12)
  expect carpet.life_on(day("2021-12-31")).share_of(365) == 1
  expect carpet.life_on(day(each("2022-01-01", "2022-01-02", "2999-12-31"))).share_of(365) == 0
}

test "a life that would end on a missing day ends on the month's last" {
  expect installed("2024-01-31", 1).worn_out_on() == day("2024-02-29")
}

test "the largest cost and the longest life fit" {
  expect installed("2999-12-30", 1200).life_on(day("2999-12-31")).share_of(10_000_000)
    == 9_999_726.20
}

test "no replacement counts, in whatever order it's listed" {
  history = [
    "2027-03-01", "2027-01-29", "2020-05-01", "2027-02-28", "2027-02-27", "2010-05-01",
  ].map(on => installed(on, 120))
  expect left_behind(history, stay("2025-03-01", "2027-02-28")) == installed("2020-05-01", 120)
  expect left_behind(history, stay("2009-05-01", "2010-05-01")) is none
  expect left_behind([], stay("2025-03-01", "2027-02-28")) is none
}
