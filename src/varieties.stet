// Decides whether a variety has had enough chill in a season.

import ./hours { Hour, HourNumber }
import ./totals { Total }

// A variety, and the chill portions that it needs in one winter.
pub data Variety { name: Text, requirement: F64 }

pub type Verdict =
  // The first hour whose temperature brought the total to the requirement or above, and how many of
  // the season's hours are missing before it.
  | met(hour: Hour, missing_hours_before: Int)
  // It isn't met, and none of the season's hours is missing.
  | short(still_needed: F64)
  // It isn't met by the hours that were counted, but it may have been by those that are missing.
  | unsure(still_needed: F64, missing_hours: Int)

// `hourly` has a total for each hour from `first` to `last` that isn't missing.
pub fn judge(requirement: F64, hourly: [Total], first: HourNumber, last: HourNumber) -> Verdict {
  hours_below = hourly.partition_point(total => total.portions < requirement)
  if hourly.get(hours_below) is some(reached) {
    return :met(Hour.from_number(reached.hour), reached.hour - first - hours_below)
  }

  still_needed = requirement - totals.latest(hourly)
  missing_hours = last + 1 - first - hourly.size
  if missing_hours == 0 { :short(still_needed) } else { :unsure(still_needed, missing_hours) }
}
