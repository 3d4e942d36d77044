// A lease's deposit and dates.
import json { Json }
import sql { Row }
import time { Date }
import ./units { Amount, Day }

// The law of each place sets this, so it has no default.
pub type DaysToSettle = Int where 1 <= it <= 365

pub data Terms is Json, Row {
  starts_on: Day,
  moved_out_on: Day? = none,
  deposit: Amount,
  days_to_settle: DaysToSettle,
}

// The last day on which settling is on time, or none until there's a move-out date.
pub fn Terms.deadline(self) -> Date? {
  claim (result is none) == (@moved_out_on is none)
  claim if @moved_out_on is some(left) and result is some(last) {
    time.days_between(left, last) == @days_to_settle
  }

  (try @moved_out_on).plus_days(@days_to_settle)
}
