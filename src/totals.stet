// Turns one block's record into its running total by day.

import time
import ./gaps { FilledGap, Reading, Record, RefusedGap }
import ./model { Model }

// One day on the orchard's clock.
pub data Day {
  date: time.Date,
  // The running total of chill portions at the end of the day.
  portions: F64,
  // How many of the day's hours are in refused gaps.
  missing_hours: Int,
}

// A block's chill. Each list is in order of time.
pub data Chill {
  // Every day from that of the block's first row to that of its last.
  days: List<Day>,
  filled: List<FilledGap>,
  refused: List<RefusedGap>,
}

pub fn accumulate(record: Record) -> Chill {
  // **Never decreases.**
  claim every i in 1..result.days.size { result.days[i - 1].portions <= result.days[i].portions }

  spec temperatures = gaps.fill(record).temperatures

  // **Every day is listed,** with the number of its hours that have no temperature.
  claim are_the_days(result.days, record, temperatures)

  // **The model runs once for each temperature,** in order of time.
  claim Model.add_hour.calls.size == temperatures.size
  claim before Model.add_hour(_, celsius) {
    temperatures.get(Model.add_hour.calls.size)?.celsius == celsius
  }

  // The gaps that are reported are those that `fill` makes its claims about.
  claim result.filled == gaps.fill(record).filled and result.refused == gaps.fill(record).refused

  series = gaps.fill(record)
  Chill {
    days: by_day(record, series.temperatures),
    filled: series.filled,
    refused: series.refused,
  }
}

fn by_day(record: Record, temperatures: [Reading]) -> List<Day> {
  proved require gaps.is_in_order(temperatures, record.first, record.last)
  claim every i in 1..result.size { result[i - 1].portions <= result[i].portions }
  claim are_the_days(result, record, temperatures)
  claim Model.add_hour.calls.size == temperatures.size
  claim before Model.add_hour(_, celsius) {
    temperatures.get(Model.add_hour.calls.size)?.celsius == celsius
  }

  var days = List<Day>(), model = Model.new(), used = 0
  for day in record.first.floor_div(24)..record.last.floor_div(24) + 1 {
    invariant if days.last() is some(yesterday) { yesterday.portions <= model.portions }
    invariant days.size == day - record.first.floor_div(24)
    invariant every i, listed in days {
      is_day(listed, record.first.floor_div(24) + i, record, temperatures)
    }

    invariant every i in 0..used { temperatures[i].hour < day * 24 }
    invariant every i in used..temperatures.size { temperatures[i].hour >= day * 24 }
    invariant Model.add_hour.calls.size == used

    start = max(day * 24, record.first)
    end = min(day * 24 + 24, record.last + 1)
    used_before = used
    while used < temperatures.size and temperatures[used].hour < end {
      invariant every i in used_before..used { temperatures[i].hour < end }
      invariant temperatures[..used].count(reading => reading.hour.floor_div(24) == day)
        == used - used_before
      invariant Model.add_hour.calls.size == used

      reading = temperatures[used]
      if used > 0 and reading.hour != temperatures[used - 1].hour + 1 { model.interrupt() }
      model.add_hour(reading.celsius)
      used += 1
    }

    prove every i in used..temperatures.size { temperatures[i].hour >= day * 24 + 24 }
    prove temperatures.count(reading => reading.hour.floor_div(24) == day) == used - used_before
    days.push(Day {
      date: time.Date.from_day_number(day),
      portions: model.portions,
      missing_hours: end - start - (used - used_before),
    })
  }

  days
}

// The terms of the claims above.

spec fn are_the_days(days: [Day], record: Record, temperatures: [Reading]) -> Bool {
  first = record.first.floor_div(24)
  days.size == record.last.floor_div(24) - first + 1
    and every i, day in days { is_day(day, first + i, record, temperatures) }
}

// Each of the day's 24 hours is before the record, after it, given a temperature or missing.
spec fn is_day(day: Day, number: Int, record: Record, temperatures: [Reading]) -> Bool {
  too_early = max(record.first - number * 24, 0)
  too_late = max(number * 24 + 23 - record.last, 0)
  used = temperatures.count(reading => reading.hour.floor_div(24) == number)
  day.date.day_number() == number and too_early + too_late + used + day.missing_hours == 24
}
