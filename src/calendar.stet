// Converts between the dates that people see and the day numbers that the rules use.
import settings
import time { Date }
import zone { Zone }
import ./stock { Day }

pub fn day_of(moment: Moment) -> Day {
  settings.Given<Zone>.get().to_local(moment).date.day_number()
}

pub fn today() -> Day { day_of(Clock.now()) }

pub fn last_day(expires: Date?) -> Day { expires?.day_number() else stock.undated }

pub fn expiry(day: Day) -> Date? {
  claim last_day(result) == day

  if day == stock.undated { none } else { Date.from_day_number(day) }
}
