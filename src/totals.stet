// Turns one block's temperatures into its running total, by hour and by day.

import time
import ./gaps { FilledGap, Reading, Record, RefusedGap, Series }
import ./hours { HourNumber }
import ./model { Model }
import ./spares { SpareRun }

// The running total of chill portions, once this hour's temperature has been counted.
pub data Total { hour: HourNumber, portions: F64 }

// One day on the orchard's clock.
pub data Day {
  date: time.Date,
  // The running total of chill portions at the end of the day.
  portions: F64,
  // How many of the day's hours are in refused gaps.
  missing_hours: Int,
}

// A block's chill. Each list is in order of time.
pub data Chill {
  // Every day from that of the block's first row to that of its last, or every day of a season.
  days: List<Day>,
  filled: List<FilledGap>,
  refused: List<RefusedGap>,
  spare: List<SpareRun>,
}

// Counts a block's whole record, from its first row to its last.
pub fn count_record(record: Record) -> Chill {
  // **Never decreases.**
  claim every i in 1..result.days.size { result.days[i - 1].portions <= result.days[i].portions }

  spec temperatures = gaps.fill(record).temperatures

  // **Every day is listed,** with the number of its hours that have no temperature.
  claim are_the_days(result.days, record.first, record.last, by_hour(temperatures))
  claim every day in result.days { shows_its_total(day, by_hour(temperatures)) }

  // **The model runs once for each temperature,** in order of time.
  claim Model.add_hour.calls.size == temperatures.size
  claim before Model.add_hour(_, celsius) {
    temperatures.get(Model.add_hour.calls.size)?.celsius == celsius
  }

  // The gaps that are reported are those that `fill` makes its claims about.
  claim result.filled == gaps.fill(record).filled and result.refused == gaps.fill(record).refused

  // **An hour is listed as spare just when it has a spare reading.**
  claim every hour: Int {
    spares.is_listed(hour, result.spare) == spares.has_spare(hour, record.readings)
  }

  claim spares.are_unbroken(result.spare)

  series = gaps.fill(record)
  hourly = by_hour(series.temperatures)
  Chill(series, hourly, record.first, record.last)
}

// Puts together the chill of the hours from `first` to `last`, from their series and its totals.
pub fn Chill.new(
  take series: Series,
  hourly: [Total],
  first: HourNumber,
  last: HourNumber,
) -> Chill {
  proved require first <= last, is_sorted_within(hourly, first, last), never_falls(hourly)
  proved require series.is_sorted()

  Chill {
    days: by_day(hourly, first, last),
    filled: series.filled,
    refused: series.refused,
    spare: spares.runs(series.temperatures),
  }
}

// Runs the model from zero, and returns a total for each hour that has a temperature.
pub fn by_hour(temperatures: [Reading]) -> List<Total> {
  claim result.size == temperatures.size
  claim every i, total in result { total.hour == temperatures[i].hour }
  claim never_falls(result)
  claim Model.add_hour.calls.size == temperatures.size
  claim before Model.add_hour(_, celsius) {
    temperatures.get(Model.add_hour.calls.size)?.celsius == celsius
  }

  var totals = List<Total>(), model = Model.new()
  for i, reading in temperatures {
    // The model never lowers its portions, so each new total is at least all the earlier ones.
    invariant every total in totals { total.portions <= model.portions }

    if i > 0 and reading.hour != temperatures[i - 1].hour + 1 { model.interrupt() }
    model.add_hour(reading.celsius)
    totals.push(Total { hour: reading.hour, portions: model.portions })
  }

  totals
}

// Lists every day from that of hour `first` to that of hour `last`.
pub fn by_day(totals: [Total], first: HourNumber, last: HourNumber) -> List<Day> {
  proved require first <= last, is_sorted_within(totals, first, last), never_falls(totals)
  claim every i in 1..result.size { result[i - 1].portions <= result[i].portions }
  claim are_the_days(result, first, last, totals)

  // **A day shows the total that had been reached when it ended.**
  claim every day in result { shows_its_total(day, totals) }
  claim result[result.size - 1].portions == latest(totals)

  var days = List<Day>(), used = 0
  for day in first.floor_div(24)..last.floor_div(24) + 1 {
    invariant if days.last() is some(yesterday) { yesterday.portions == latest(totals[..used]) }

    invariant every i in 0..used { totals[i].hour < day * 24 }
    invariant every i in used..totals.size { totals[i].hour >= day * 24 }

    start = max(day * 24, first)
    end = min(day * 24 + 24, last + 1)
    used_before = used
    while used < totals.size and totals[used].hour < end {
      invariant totals[..used].count(total => total.hour.floor_div(24) == day) == used - used_before

      used += 1
    }

    prove every i in used..totals.size { totals[i].hour >= day * 24 + 24 }
    prove totals.count(total => total.hour.floor_div(24) == day) == used - used_before
    days.push(Day {
      date: time.Date.from_day_number(day),
      portions: latest(totals[..used]),
      missing_hours: end - start - (used - used_before),
    })
  }

  days
}

// The portions after all of these hours.
pub fn latest(totals: [Total]) -> F64 { totals.last()?.portions else 0.0 }

// The terms of the claims above.

pub spec fn is_sorted_within(totals: [Total], first: Int, last: Int) -> Bool {
  (every total in totals { first <= total.hour <= last })
    and every i in 1..totals.size { totals[i - 1].hour < totals[i].hour }
}

pub spec fn never_falls(totals: [Total]) -> Bool {
  every i, total in totals {
    total.portions >= 0.0 and every j in 0..i { totals[j].portions <= total.portions }
  }
}

// It's the highest total up to the end of the day, or zero.
pub spec fn shows_its_total(day: Day, totals: [Total]) -> Bool {
  end = day.date.day_number() * 24 + 24
  (every total in totals {
    if total.hour < end { total.portions <= day.portions }
  })
    and (day.portions == 0.0
      or any total in totals { total.hour < end and total.portions == day.portions })
}

pub spec fn are_the_days(days: [Day], first: Int, last: Int, totals: [Total]) -> Bool {
  days.size == last.floor_div(24) - first.floor_div(24) + 1
    and every i, day in days { is_day(day, first.floor_div(24) + i, first, last, totals) }
}

// Each of the day's 24 hours is before `first`, after `last`, given a total or missing.
spec fn is_day(day: Day, number: Int, first: Int, last: Int, totals: [Total]) -> Bool {
  too_early = max(first - number * 24, 0)
  too_late = max(number * 24 + 23 - last, 0)
  used = totals.count(total => total.hour.floor_div(24) == number)
  day.date.day_number() == number and too_early + too_late + used + day.missing_hours == 24
}
