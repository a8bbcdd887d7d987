// Joins the rows of one block's files, which may overlap and come in any order.

import ./gaps { Reading, Record }
import ./station { Row }

// A row, and the position of its file among the block's files.
pub data Entry { file: Size, row: Row }

// Two rows that give different temperatures for one hour.
pub data Conflict { first: Entry, second: Entry }

// Returns none if there are no rows. A reading that's repeated counts once.
pub fn merge(entries: [Entry]) -> Record? fails Conflict {
  // **No reading is made up or dropped.**
  claim if succeeds and result is some(record) {
    every reading in record.readings {
      any entry in entries { gives(entry, reading) }
    }
  }

  claim if succeeds and result is some(record) {
    every entry in entries {
      record.first <= entry.row.hour <= record.last and is_kept(entry, record.readings)
    }
  }

  claim if succeeds { (result is none) == entries.is_empty() }

  sorted = entries.sorted_by(entry => entry.row.hour)
  first = try sorted.first()
  last = try sorted.last()

  var readings = List<Reading>(), latest = first
  for i, entry in sorted {
    invariant every j in 0..i { is_kept(sorted[j], readings) }

    celsius = entry.row.celsius else continue
    if readings.last() is some(previous) and previous.hour == entry.row.hour {
      if previous.celsius != celsius { fail Conflict { first: latest, second: entry } }
    } else {
      readings.push(Reading { hour: entry.row.hour, celsius })
      latest = entry
    }
  }

  Record { first: first.row.hour, last: last.row.hour, readings }
}

spec fn gives(entry: Entry, reading: Reading) -> Bool {
  entry.row.hour == reading.hour and entry.row.celsius == reading.celsius
}

spec fn is_kept(entry: Entry, readings: [Reading]) -> Bool {
  entry.row.celsius is none or any reading in readings { gives(entry, reading) }
}
