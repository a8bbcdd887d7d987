// Takes a spare logger's readings for the hours that a block's main stations missed.

import ./gaps { Reading, Record }

// Joins the record of a block's main files with that of its spare ones. Either is none if those
// files have no rows.
pub fn back_up(take main: Record?, spare: Record?) -> Record? {
  backup = spare else return main
  usual = main else Record { first: backup.first, last: backup.last, readings: [] }
  Record {
    first: min(usual.first, backup.first),
    last: max(usual.last, backup.last),
    readings: interleave(usual.readings, backup.readings),
  }
}

// Both lists are in order of time, and so is the result.
fn interleave(main: [Reading], spare: [Reading]) -> List<Reading> {
  var readings = List<Reading>(), next = 0
  for offered in spare {
    while next < main.size and main[next].hour < offered.hour {
      readings.push(main[next])
      next += 1
    }

    if next == main.size or main[next].hour != offered.hour {
      readings.push(Reading { ..offered, is_spare: true })
    }
  }

  readings.extend(main[next..])
  readings
}
