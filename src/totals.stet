// Turns one block's record into its running total by day.

import time
import ./gaps { FilledGap, Reading, Record, RefusedGap }
import ./model { Model }

// One day on the orchard's clock.
pub data Day {
  date: time.Date,
  // The running total of chill portions at the end of the day.
  portions: F64,
  // How many of the day's hours are in refused gaps.
  missing_hours: Int,
}

// A block's chill. Each list is in order of time.
pub data Chill {
  // Every day from that of the block's first row to that of its last.
  days: List<Day>,
  filled: List<FilledGap>,
  refused: List<RefusedGap>,
}

pub fn accumulate(record: Record) -> Chill {
  // **Never decreases.**
  claim every i in 1..result.days.size { result.days[i - 1].portions <= result.days[i].portions }

  // The gaps that are reported are those that `fill` makes its claims about.
  claim result.filled == gaps.fill(record).filled and result.refused == gaps.fill(record).refused

  series = gaps.fill(record)
  Chill {
    days: by_day(record, series.temperatures),
    filled: series.filled,
    refused: series.refused,
  }
}

fn by_day(record: Record, temperatures: [Reading]) -> List<Day> {
  claim every i in 1..result.size { result[i - 1].portions <= result[i].portions }

  var days = List<Day>(), model = Model.new(), used = 0
  for day in record.first.floor_div(24)..record.last.floor_div(24) + 1 {
    invariant if days.last() is some(yesterday) { yesterday.portions <= model.portions }

    start = max(day * 24, record.first)
    end = min(day * 24 + 24, record.last + 1)
    used_before = used
    while used < temperatures.size and temperatures[used].hour < end {
      reading = temperatures[used]
      if used > 0 and reading.hour != temperatures[used - 1].hour + 1 { model.interrupt() }
      model.add_hour(reading.celsius)
      used += 1
    }

    days.push(Day {
      date: time.Date.from_day_number(day),
      portions: model.portions,
      missing_hours: end - start - (used - used_before),
    })
  }

  days
}
