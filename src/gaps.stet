// Finds the hours that have no reading, and fills the short runs of them.

import ./hours { Hour, HourNumber }
import ./units { Celsius, Degrees }

const longest_filled_gap = 6

pub data Reading { hour: HourNumber, celsius: Celsius }

// What a block's stations recorded from hour `first` to hour `last`, with one reading an hour at
// most.
pub data Record { first: HourNumber, last: HourNumber, readings: List<Reading> }
  where first <= last
    and readings.all(reading => first <= reading.hour <= last)
    and every i in 1..readings.size { readings[i - 1].hour < readings[i].hour }

// A run of hours with no reading, whose temperatures were interpolated.
pub data FilledGap {
  first: Hour,
  // The reading in the hour before the gap.
  before: Celsius,
  // The reading in the hour after the gap.
  after: Celsius,
  // The temperature that was used for each hour of the gap.
  temperatures: List<Celsius>,
}

// A run of hours with no reading, which are missing from the total. It's longer than six hours, or
// else it has no reading on one side.
pub data RefusedGap { first: Hour, hours: Int }

// The temperatures that the model runs on, both measured and interpolated, and the gaps, all in
// order of time.
pub data Series {
  temperatures: List<Reading> = [],
  filled: List<FilledGap> = [],
  refused: List<RefusedGap> = [],
}

pub fn fill(record: Record) -> Series {
  var series = Series {}, next = Int(record.first)
  for i, reading in record.readings {
    missing = reading.hour - next
    if i > 0 and 1 <= missing <= longest_filled_gap {
      series.bridge(record.readings[i - 1], reading)
    } else if missing > 0 {
      series.refused.push(RefusedGap { first: Hour.from_number(next), hours: missing })
    }

    series.temperatures.push(reading)
    next = reading.hour + 1
  }

  if next <= record.last {
    series.refused.push(RefusedGap { first: Hour.from_number(next), hours: record.last + 1 - next })
  }

  series
}

fn Series.bridge(edit self, before: Reading, after: Reading) {
  steps = after.hour - before.hour
  var temperatures = List<Celsius>()
  for step in 1..steps {
    celsius = interpolate(before.celsius, after.celsius, step, steps)
    temperatures.push(celsius)
    @temperatures.push(Reading { hour: before.hour + step, celsius })
  }

  @filled.push(FilledGap {
    first: Hour.from_number(before.hour + 1),
    before: before.celsius,
    after: after.celsius,
    temperatures,
  })
}

// Returns the point `step` of `steps` along a straight line, rounded toward `from`.
fn interpolate(from: Celsius, to: Celsius, step: Int, steps: Int) -> Celsius {
  require 0 < step < steps
  claim min(from, to) <= result <= max(from, to)

  Degrees.units(from.units + (to.units - from.units) * step / steps)
}
