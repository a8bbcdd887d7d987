// Takes a spare logger's readings for the hours that a block's main stations missed.

import ./gaps { Reading, Record }
import ./hours { Hour }

// An unbroken run of hours whose temperatures were taken from spare files.
pub data SpareRun { first: Hour, hours: Int }

// Joins the record of a block's main files with that of its spare ones. Either is none if those
// files have no rows.
pub fn back_up(take main: Record?, spare: Record?) -> Record? {
  backup = spare else return main
  usual = main else Record { first: backup.first, last: backup.last, readings: [] }
  Record {
    first: min(usual.first, backup.first),
    last: max(usual.last, backup.last),
    readings: interleave(usual.readings, backup.readings),
  }
}

// Both lists are in order of time, and so is the result.
fn interleave(main: [Reading], spare: [Reading]) -> List<Reading> {
  var readings = List<Reading>(), next = 0
  for offered in spare {
    while next < main.size and main[next].hour < offered.hour {
      readings.push(main[next])
      next += 1
    }

    if next == main.size or main[next].hour != offered.hour {
      readings.push(Reading { ..offered, is_spare: true })
    }
  }

  readings.extend(main[next..])
  readings
}

// Lists the runs of spare readings among these temperatures, which are in order of time.
pub fn runs(temperatures: [Reading]) -> List<SpareRun> {
  var found = List<SpareRun>()
  for i, used in temperatures {
    if not used.is_spare { continue }

    if i > 0 and temperatures[i - 1].is_spare and temperatures[i - 1].hour + 1 == used.hour {
      found[found.size - 1].hours += 1
    } else {
      found.push(SpareRun { first: Hour.from_number(used.hour), hours: 1 })
    }
  }

  found
}
