// Decides whether a variety has had enough chill in a season.

import ./hours { Hour, HourNumber }
import ./totals { Total }

// A variety, and the chill portions that it needs in one winter.
pub data Variety { name: Text, requirement: F64 }

pub type Verdict =
  // The first hour whose temperature brought the total to the requirement or above, and how many of
  // the season's hours are missing before it.
  | met(hour: Hour, missing_hours_before: Int)
  // It isn't met, and none of the season's hours is missing.
  | short(still_needed: F64)
  // It isn't met by the hours that were counted, but it may have been by those that are missing.
  | unsure(still_needed: F64, missing_hours: Int)

// `hourly` has a total for each hour from `first` to `last` that isn't missing.
pub fn judge(requirement: F64, hourly: [Total], first: HourNumber, last: HourNumber) -> Verdict {
  proved require requirement > 0.0,
    first <= last,
    totals.is_sorted_within(hourly, first, last),
    totals.never_falls(hourly)
  claim is_right(result, requirement, hourly, first, last)

  hours_below = hourly.partition_point(total => total.portions < requirement)
  if hourly.get(hours_below) is some(reached) {
    return :met(Hour.from_number(reached.hour), reached.hour - first - hours_below)
  }

  still_needed = requirement - totals.latest(hourly)
  missing_hours = last + 1 - first - hourly.size
  if missing_hours == 0 { :short(still_needed) } else { :unsure(still_needed, missing_hours) }
}

// The terms of the claim above.

pub spec fn is_right(
  verdict: Verdict,
  requirement: F64,
  hourly: [Total],
  first: Int,
  last: Int,
) -> Bool {
  reached = totals.latest(hourly)
  match verdict {
    :met(hour, missing) => reached >= requirement and any i, total in hourly {
      total.hour == hour.number()
        and total.portions >= requirement
        and (every j in 0..i { hourly[j].portions < requirement })
        and first + i + missing == total.hour
    }
    :short(needed) => reached < requirement
      and identical(needed, requirement - reached)
      and hourly.size == last + 1 - first
    :unsure(needed, missing) => reached < requirement
      and identical(needed, requirement - reached)
      and missing > 0
      and hourly.size + missing == last + 1 - first
  }
}
