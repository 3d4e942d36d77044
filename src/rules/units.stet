// Money and days, in the ranges that the service accepts.
import time { Date }

pub type Usd = Decimal(2)

// One deposit, bill or line. A sum of these is a plain Usd.
pub type Amount = Usd where 0 <= it <= 10_000_000

// The range leaves room to add a useful life or a deadline without leaving the calendar.
pub type Day = Date where 1800 <= it.year <= 2999, "must be in the years 1800 to 2999"
