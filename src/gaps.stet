// Finds the hours that have no reading, and fills the short runs of them.

import ./hours { Hour, HourNumber }
import ./units { Celsius, Degrees }

const longest_filled_gap = 6

// An hour's temperature. It's spare if it was taken from a spare file, so a filled hour's isn't.
pub data Reading { hour: HourNumber, celsius: Celsius, is_spare: Bool = false }

// What a block's stations recorded from hour `first` to hour `last`, with one reading an hour at
// most.
pub data Record { first: HourNumber, last: HourNumber, readings: List<Reading> }
  where first <= last
    and readings.all(reading => first <= reading.hour <= last)
    and every i in 1..readings.size { readings[i - 1].hour < readings[i].hour }

// A run of hours with no reading, whose temperatures were interpolated.
pub data FilledGap {
  first: Hour,
  // The reading in the hour before the gap.
  before: Celsius,
  // The reading in the hour after the gap.
  after: Celsius,
  // The temperature that was used for each hour of the gap.
  temperatures: List<Celsius>,
}

// A run of hours with no reading, which are missing from the total. It's longer than six hours, or
// else it has no reading on one side.
pub data RefusedGap { first: Hour, hours: Int }

// The temperatures that the model runs on, both measured and interpolated, and the gaps, all in
// order of time.
pub data Series {
  temperatures: List<Reading> = [],
  filled: List<FilledGap> = [],
  refused: List<RefusedGap> = [],
}

pub fn fill(record: Record) -> Series {
  spec readings = record.readings

  // **No long gap is interpolated, and the rest lie between their readings.**
  claim every used in result.temperatures { is_supported(used, readings) }
  claim every gap in result.filled { is_filled_from(gap, readings) }
  claim every gap in result.filled { is_straight(gap) }

  // **A filled hour isn't spare.**
  claim every used in result.temperatures {
    if used.is_spare { readings.has(used) }
  }

  // **Every gap is reported.**
  claim every i in 1..readings.size {
    is_reported(readings[i - 1], readings[i], result.filled, result.refused)
  }

  // **Each hour counts once,** as a temperature or as missing.
  claim every reading in readings { result.temperatures.has(reading) }
  claim is_sorted_within(result.temperatures, record.first, record.last)
  claim result.temperatures.size + result.refused.sum(gap => gap.hours)
    == record.last + 1 - record.first
  claim every gap in result.refused { is_unused(gap, result.temperatures) }
  claim are_in_order(result.refused, record.first, record.last)

  // **No hour goes missing untold,** at either end of the record or between.
  claim every hour in record.first..record.last + 1 {
    is_accounted_for(hour, result.temperatures, result.refused)
  }

  // **The filled gaps show the temperatures that were used,** and none is listed twice.
  claim every gap in result.filled { is_used(gap, result.temperatures) }
  claim are_apart(result.filled)

  var temperatures = List<Reading>(), filled = List<FilledGap>(), refused = List<RefusedGap>()
  var next = Int(record.first)
  for i, reading in record.readings {
    invariant next == if i == 0 { record.first } else { readings[i - 1].hour + 1 }
    invariant is_sorted_within(temperatures, record.first, next - 1)
    invariant temperatures.size + refused.sum(gap => gap.hours) == next - record.first
    invariant every gap in refused {
      gap.first.number() + gap.hours <= next and is_unused(gap, temperatures)
    }

    invariant every hour in record.first..next { is_accounted_for(hour, temperatures, refused) }

    missing = reading.hour - next
    if i > 0 and 1 <= missing <= longest_filled_gap {
      gap = bridge(record.readings[i - 1], reading)
      temperatures.append(gap.readings())
      filled.push(gap)
    } else if missing > 0 {
      refused.push(RefusedGap { first: Hour.from_number(next), hours: missing })
    }

    temperatures.push(reading)
    next = reading.hour + 1
  }

  if next <= record.last {
    refused.push(RefusedGap { first: Hour.from_number(next), hours: record.last + 1 - next })
  }

  Series { temperatures, filled, refused }
}

fn bridge(before: Reading, after: Reading) -> FilledGap {
  require after.hour - before.hour >= 2
  claim fills(result, before, after) and is_straight(result)

  steps = after.hour - before.hour
  FilledGap {
    first: Hour.from_number(before.hour + 1),
    before: before.celsius,
    after: after.celsius,
    temperatures: List.filled_by(
      steps - 1,
      i => interpolate(before.celsius, after.celsius, i + 1, steps),
    ),
  }
}

fn FilledGap.readings(self) -> List<Reading> {
  claim result.size == @temperatures.size
  claim every i, reading in result {
    reading.hour == @first.number() + i
      and reading.celsius == @temperatures[i]
      and not reading.is_spare
  }

  List.filled_by(@temperatures.size, i => Reading {
    hour: @first.number() + i,
    celsius: @temperatures[i],
  })
}

// Returns the point `step` of `steps` along a straight line, rounded toward `from`.
fn interpolate(from: Celsius, to: Celsius, step: Int, steps: Int) -> Celsius {
  require 0 < step < steps
  claim min(from, to) <= result <= max(from, to)
  claim is_on_line(result, from, to, step, steps)

  Degrees.units(from.units + (to.units - from.units) * step / steps)
}

// Returns the hours from `first` to `last`, with nothing more filled than already was. A filled gap
// that reaches into them is listed whole, and each run of them with no temperature is refused.
pub fn Series.within(self, first: HourNumber, last: HourNumber) -> Series {
  proved require first <= last, @is_sorted()

  // **It has the temperatures of these hours, and no others.**
  claim is_sorted_within(result.temperatures, first, last)
  claim every used in result.temperatures { @temperatures.has(used) }
  claim every used in @temperatures {
    if first <= used.hour <= last { result.temperatures.has(used) }
  }

  // **It lists the filled gaps that have an hour inside,** whole and once, and no others.
  claim every gap in result.filled { @filled.has(gap) and reaches_into(gap, first, last) }
  claim every gap in @filled {
    if reaches_into(gap, first, last) { result.filled.has(gap) }
  }

  claim are_apart(result.filled)

  // **Each hour has a temperature or is in one refused gap, and never both.**
  claim are_the_missing_runs(result.refused, result.temperatures, first, last)

  from = @temperatures.partition_point(used => used.hour < first)
  to = @temperatures.partition_point(used => used.hour <= last)
  from_gap = @filled.partition_point(gap => gap.first.number() + gap.temperatures.size <= first)
  to_gap = @filled.partition_point(gap => gap.first.number() <= last)

  Series {
    temperatures: @temperatures[from..to],
    filled: @filled[from_gap..to_gap],
    refused: missing_runs(@temperatures[from..to], first, last),
  }
}

fn missing_runs(temperatures: [Reading], first: HourNumber, last: HourNumber) -> List<RefusedGap> {
  proved require first <= last, is_sorted_within(temperatures, first, last)
  claim are_the_missing_runs(result, temperatures, first, last)

  var runs = List<RefusedGap>(), next = Int(first)
  for i, used in temperatures {
    invariant next == if i == 0 { first } else { temperatures[i - 1].hour + 1 }
    invariant i + runs.sum(gap => gap.hours) == next - first
    invariant every gap in runs {
      gap.first.number() + gap.hours < next and is_unused(gap, temperatures)
    }

    invariant every hour in first..next { is_accounted_for(hour, temperatures, runs) }

    if next < used.hour {
      runs.push(RefusedGap { first: Hour.from_number(next), hours: used.hour - next })
    }

    next = used.hour + 1
  }

  if next <= last {
    runs.push(RefusedGap { first: Hour.from_number(next), hours: last + 1 - next })
  }

  runs
}

// The terms of the claims above. They say 6 themselves, so that they check `longest_filled_gap`.

spec fn hours_between(before: Reading, after: Reading) -> Int { after.hour - before.hour - 1 }

spec fn lies_between(celsius: Celsius, before: Reading, after: Reading) -> Bool {
  before.celsius <= celsius <= after.celsius or after.celsius <= celsius <= before.celsius
}

// The temperature was measured, or else it's in a short gap and between the readings on either
// side.
spec fn is_supported(used: Reading, readings: [Reading]) -> Bool {
  readings.has(used) or any i in 1..readings.size {
    readings[i - 1].hour < used.hour < readings[i].hour
      and hours_between(readings[i - 1], readings[i]) <= 6
      and lies_between(used.celsius, readings[i - 1], readings[i])
  }
}

spec fn fills(gap: FilledGap, before: Reading, after: Reading) -> Bool {
  gap.first.number() == before.hour + 1
    and gap.temperatures.size == hours_between(before, after)
    and gap.before == before.celsius
    and gap.after == after.celsius
    and every celsius in gap.temperatures { lies_between(celsius, before, after) }
}

// It's less than a thousandth of a degree from the exact point.
spec fn is_on_line(celsius: Celsius, from: Celsius, to: Celsius, step: Int, steps: Int) -> Bool {
  -steps < celsius.units * steps - from.units * (steps - step) - to.units * step < steps
}

spec fn is_straight(gap: FilledGap) -> Bool {
  every i, celsius in gap.temperatures {
    is_on_line(celsius, gap.before, gap.after, i + 1, gap.temperatures.size + 1)
  }
}

spec fn is_filled_from(gap: FilledGap, readings: [Reading]) -> Bool {
  1 <= gap.temperatures.size <= 6
    and any i in 1..readings.size { fills(gap, readings[i - 1], readings[i]) }
}

spec fn is_reported(
  before: Reading,
  after: Reading,
  filled: [FilledGap],
  refused: [RefusedGap],
) -> Bool {
  hours = hours_between(before, after)
  if hours > 6 {
    any gap in refused { gap.first.number() == before.hour + 1 and gap.hours == hours }
  } else {
    hours == 0 or any gap in filled { fills(gap, before, after) }
  }
}

spec fn is_unused(gap: RefusedGap, temperatures: [Reading]) -> Bool {
  gap.hours > 0 and every used in temperatures {
    used.hour < gap.first.number() or used.hour >= gap.first.number() + gap.hours
  }
}

spec fn is_used(gap: FilledGap, temperatures: [Reading]) -> Bool {
  every i, celsius in gap.temperatures {
    any used in temperatures {
      used.hour == gap.first.number() + i and used.celsius == celsius
    }
  }
}

spec fn is_accounted_for(hour: Int, temperatures: [Reading], refused: [RefusedGap]) -> Bool {
  (any used in temperatures { used.hour == hour })
    or any gap in refused { gap.first.number() <= hour < gap.first.number() + gap.hours }
}

spec fn are_in_order(refused: [RefusedGap], first: Int, last: Int) -> Bool {
  (every gap in refused {
    first <= gap.first.number() and gap.first.number() + gap.hours <= last + 1
  })
    and every i in 1..refused.size {
      refused[i - 1].first.number() + refused[i - 1].hours <= refused[i].first.number()
    }
}

spec fn are_the_missing_runs(
  refused: [RefusedGap],
  temperatures: [Reading],
  first: Int,
  last: Int,
) -> Bool {
  are_in_order(refused, first, last)
    and temperatures.size + refused.sum(gap => gap.hours) == last + 1 - first
    and (every gap in refused { is_unused(gap, temperatures) })
    and (every hour in first..last + 1 { is_accounted_for(hour, temperatures, refused) })
    and are_unbroken(refused)
}

// No gap starts where another ends, so a run of missing hours isn't listed in pieces.
spec fn are_unbroken(refused: [RefusedGap]) -> Bool {
  every i in 1..refused.size {
    refused[i - 1].first.number() + refused[i - 1].hours < refused[i].first.number()
  }
}

spec fn reaches_into(gap: FilledGap, first: Int, last: Int) -> Bool {
  max(gap.first.number(), first) <= min(gap.first.number() + gap.temperatures.size - 1, last)
}

// Each has at least one hour, and ends before any later one starts.
spec fn are_apart(filled: [FilledGap]) -> Bool {
  every i, gap in filled {
    gap.temperatures.size > 0 and every j in 0..i {
      filled[j].first.number() + filled[j].temperatures.size <= gap.first.number()
    }
  }
}

// The readings are in order of time, with one an hour at most. A Record's `where` says so again,
// since that runs and can't call a spec function.
pub spec fn is_sorted(readings: [Reading]) -> Bool {
  every i in 1..readings.size { readings[i - 1].hour < readings[i].hour }
}

spec fn is_sorted_within(readings: [Reading], first: Int, last: Int) -> Bool {
  is_sorted(readings) and every reading in readings { first <= reading.hour <= last }
}

pub spec fn Series.is_sorted(self) -> Bool { is_sorted(@temperatures) and are_apart(@filled) }
