// Values for the tests of the rules.
import time { Date }
import ./life { Installation, LifeMonths }
import ./units { Day }

pub fn day(text: Str) -> Day { Date.parse(text) else panic("a test's date is valid") }

pub fn installed(on: Str, months: LifeMonths) -> Installation {
  Installation { installed_on: day(on), useful_life_months: months }
}
