// How much of an item's useful life was left when a tenant moved out, and what that's worth.
import json { Json }
import sql { Row }
import time { Date }
import ./units { Amount, Day }

pub type LifeMonths = Int where 1 <= it <= 1200

// An item gets a new installation each time it's replaced.
pub data Installation is Json, Row { installed_on: Day, useful_life_months: LifeMonths }

// The first day on which the item has no life left.
pub fn Installation.worn_out_on(self) -> Date {
  claim (result.year - @installed_on.year) * 12 + result.month - @installed_on.month
    == @useful_life_months
  claim result.day == min(@installed_on.day, time.month_length(result.year, result.month))

  @installed_on.plus_months(@useful_life_months) else never
}

// The first and last days of a lease that has ended.
pub data Stay { starts_on: Day, moved_out_on: Day }

const days_to_replace_early = 30

// Whether an installation is the landlord's replacement of the item that this tenant had.
pub spec fn is_replacement(installation: Installation, stay: Stay) -> Bool {
  installation.installed_on >= stay.moved_out_on
    or (installation.installed_on > stay.starts_on
      and time.days_between(installation.installed_on, stay.moved_out_on) <= 30)
}

fn Stay.had(self, installation: Installation) -> Bool {
  claim result == not is_replacement(installation, self)

  day = installation.installed_on
  day < @moved_out_on
    and (day <= @starts_on or time.days_between(day, @moved_out_on) > days_to_replace_early)
}

// Returns the installation that the tenant left behind. A replacement mustn't make the old item
// count as new.
pub fn left_behind(installations: [Installation], stay: Stay) -> Installation? {
  claim (result is none) == installations.all(each => is_replacement(each, stay))
  claim if result is some(found) { installations.has(found) and not is_replacement(found, stay) }
  claim if result is some(found) {
    every other in installations {
      other.installed_on <= found.installed_on or is_replacement(other, stay)
    }
  }

  installations.filter(each => stay.had(each)).max_by(each => each.installed_on)
}

pub spec fn had_life_left(installations: [Installation], stay: Stay) -> Bool {
  left_behind(installations, stay) is some(installation)
    and stay.moved_out_on < installation.worn_out_on()
}

pub data Life is Json { installation: Installation, total_days: Int, days_left: Int }
  where 0 <= days_left <= total_days and total_days > 0

pub fn Installation.life_on(self, day: Day) -> Life {
  proved require @installed_on < day
  claim result.installation == self
  claim (result.days_left == 0) == (day >= @worn_out_on())
  claim result.days_left == max(time.days_between(day, @worn_out_on()), 0)
  claim result.total_days == time.days_between(@installed_on, @worn_out_on())

  worn_out_on = @worn_out_on()
  Life {
    installation: self,
    total_days: time.days_between(@installed_on, worn_out_on),
    days_left: if day < worn_out_on { time.days_between(day, worn_out_on) } else { 0 },
  }
}

// Returns the part of `cost` that pays for the life that was left. A fraction of a cent goes to
// the tenant.
pub fn Life.share_of(self, cost: Amount) -> Amount {
  claim result.units == cost.units * @days_left / @total_days
  claim result <= cost
  claim if @days_left == 0 { result == 0 }

  cost.mul_div(@days_left, @total_days, :down) else never
}
