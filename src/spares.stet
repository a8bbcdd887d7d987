// Takes a spare logger's readings for the hours that a block's main stations missed.

import ./gaps { Reading, Record, is_sorted }
import ./hours { Hour }

// An unbroken run of hours whose temperatures were taken from spare files.
pub data SpareRun { first: Hour, hours: Int }

// Joins the record of a block's main files with that of its spare ones. Either is none if those
// files have no rows.
pub fn back_up(take main: Record?, spare: Record?) -> Record? {
  proved require every reading in readings_of(main) { not reading.is_spare }

  // **With no spare rows, the record is as it was.**
  claim if spare is none { result == main }

  // **Each hour has its main reading, or else its spare one.**
  claim are_backed_up(readings_of(result), readings_of(main), readings_of(spare))

  // **A spare reading never takes the place of a main one.**
  claim every used in readings_of(result) {
    every measured in readings_of(main) {
      if used.hour == measured.hour { used.celsius == measured.celsius and not used.is_spare }
    }
  }

  // **The record runs from the first row of either to the last.**
  claim (result is none) == (main is none and spare is none)
  claim if result is some(record) {
    (if main is some(part) { record.first <= part.first and part.last <= record.last })
      and (if spare is some(part) { record.first <= part.first and part.last <= record.last })
      and (main?.first == record.first or spare?.first == record.first)
      and (main?.last == record.last or spare?.last == record.last)
  }

  // This shows that the readings are always in the order that a Record requires.
  claim never panics

  spare_record = spare else return main
  main_record = main
    else Record { first: spare_record.first, last: spare_record.last, readings: [] }
  Record {
    first: min(main_record.first, spare_record.first),
    last: max(main_record.last, spare_record.last),
    readings: interleave(main_record.readings, spare_record.readings),
  }
}

fn interleave(main: [Reading], spare: [Reading]) -> List<Reading> {
  proved require is_sorted(main), is_sorted(spare)
  claim is_sorted(result) and are_backed_up(result, main, spare)

  var readings = List<Reading>(), next = 0
  for i, offered in spare {
    // What's been copied is no later than the last spare reading, and is before `main[next]`.
    invariant every j in 0..next { i > 0 and main[j].hour < spare[i - 1].hour }
    invariant every used in readings {
      i > 0
        and used.hour <= spare[i - 1].hour
        and (next == main.size or used.hour < main[next].hour)
    }

    while next < main.size and main[next].hour < offered.hour {
      invariant 0 <= next <= main.size and is_sorted(readings)

      readings.push(main[next])
      next += 1
    }

    if next == main.size or main[next].hour != offered.hour {
      readings.push(Reading { ..offered, is_spare: true })
    }
  }

  readings.extend(main[next..])
  readings
}

// Lists the runs of spare readings among these temperatures.
pub fn runs(temperatures: [Reading]) -> List<SpareRun> {
  proved require is_sorted(temperatures)

  // **An hour is listed just when its temperature is a spare reading.**
  claim every hour: Int { is_listed(hour, result) == has_spare(hour, temperatures) }
  claim are_unbroken(result)

  var found = List<SpareRun>()
  for i, used in temperatures {
    invariant are_unbroken(found)

    // The last run can only be lengthened if the temperature before this one is in it.
    invariant if i > 0 and temperatures[i - 1].is_spare {
      found.size > 0 and end_of(found[found.size - 1]) == temperatures[i - 1].hour + 1
    } else {
      every run in found { i > 0 and end_of(run) <= temperatures[i - 1].hour }
    }

    if not used.is_spare { continue }

    if i > 0 and temperatures[i - 1].is_spare and temperatures[i - 1].hour + 1 == used.hour {
      found[found.size - 1].hours += 1
    } else {
      found.push(SpareRun { first: Hour.from_number(used.hour), hours: 1 })
    }
  }

  found
}

// The terms of the claims above.

spec fn readings_of(record: Record?) -> [Reading] {
  if record is some(given) { given.readings } else { [] }
}

spec fn has_hour(hour: Int, readings: [Reading]) -> Bool {
  any reading in readings { reading.hour == hour }
}

// No reading is made up, no main one is dropped, and no spare one that's needed is left out.
spec fn are_backed_up(readings: [Reading], main: [Reading], spare: [Reading]) -> Bool {
  (every used in readings { comes_from(used, main, spare) })
    and (every measured in main { readings.has(measured) })
    and every offered in spare { is_covered(offered.hour, main, readings) }
}

// It's a main reading, or else a spare one that's marked as such, for an hour with no main one.
spec fn comes_from(used: Reading, main: [Reading], spare: [Reading]) -> Bool {
  main.has(used)
    or (used.is_spare and not has_hour(used.hour, main) and any offered in spare {
      offered.hour == used.hour and offered.celsius == used.celsius
    })
}

spec fn is_covered(hour: Int, main: [Reading], readings: [Reading]) -> Bool {
  has_hour(hour, main) or has_hour(hour, readings)
}

pub spec fn has_spare(hour: Int, readings: [Reading]) -> Bool {
  any reading in readings { reading.hour == hour and reading.is_spare }
}

pub spec fn is_listed(hour: Int, listed: [SpareRun]) -> Bool {
  any run in listed { run.first.number() <= hour < end_of(run) }
}

spec fn end_of(run: SpareRun) -> Int { run.first.number() + run.hours }

// The runs are in order of time, and none is empty or starts where another ends.
pub spec fn are_unbroken(listed: [SpareRun]) -> Bool {
  every i, run in listed {
    run.hours > 0 and every j in 0..i { end_of(listed[j]) < run.first.number() }
  }
}
