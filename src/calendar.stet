// The landlord's time zone, which decides on what day a moment falls. Postgres is never asked that,
// since its own list of zones may be older or newer than the one that's built in here.
import settings { Given }
import time { Date }
import tzdata
import zone { Zone }

pub fn read_setting() -> Zone {
  settings.parsed("TIME_ZONE", tzdata.load, "the name of a time zone, such as America/Los_Angeles")
    else Zone.new_utc()
}

pub fn time_zone() -> Frozen<Zone> { Given<Zone>.get() }

pub fn today() -> Date {
  claim last time_zone() returned local
    and last Clock.now returned now
    and result == local.to_local(now).date

  time_zone().to_local(Clock.now()).date
}

// How long before the same day in UTC this day begins.
pub fn utc_offset(day: Date) -> Duration {
  Zone.new_utc().start_of_day(day) - time_zone().start_of_day(day)
}
