// Joins the rows of a block's main files, or of its spare ones, which may overlap and come in any
// order.

import ./gaps { Reading, Record }
import ./station { Row }

// A row, and the position of its file among those that are joined, which are either a block's main
// files or its spare ones.
pub data Entry { file: Size, row: Row }

// Two rows that give different temperatures for one hour.
pub data Conflict { first: Entry, second: Entry }

// Returns none if there are no rows. A reading that's repeated counts once.
pub fn merge(entries: [Entry]) -> Record? fails Conflict {
  // **No reading is made up or dropped.**
  claim if succeeds and result is some(record) {
    every reading in record.readings {
      any entry in entries { gives(entry, reading) }
    }
  }

  claim if succeeds and result is some(record) {
    every entry in entries {
      record.first <= entry.row.hour <= record.last and is_kept(entry, record.readings)
    }
  }

  claim if succeeds { (result is none) == entries.is_empty() }

  // **The record runs from the earliest row to the latest,** so no hour outside is called missing.
  claim if succeeds and result is some(record) {
    entries.any(entry => entry.row.hour == record.first)
      and entries.any(entry => entry.row.hour == record.last)
  }

  // **Rows are refused only if two of them disagree,** and the failure names those two.
  claim fails == any a in entries {
    any b in entries { disagree(a, b) }
  }

  claim if fails Conflict { first: a, second: b } {
    entries.has(a) and entries.has(b) and disagree(a, b)
  }

  // This shows that the readings are always in the order that a Record requires.
  claim never panics

  sorted = entries.sorted_by(entry => entry.row.hour)
  first = try sorted.first()
  last = try sorted.last()

  var readings = List<Reading>(), latest = first
  for i, entry in sorted {
    invariant every j in 0..i { is_kept(sorted[j], readings) }
    invariant if readings.last() is some(reading) { gives(latest, reading) }
    invariant every reading in readings {
      any j in 0..i { gives(sorted[j], reading) }
    }

    invariant every j in 0..readings.size {
      every k in 0..j { readings[k].hour < readings[j].hour }
    }

    celsius = entry.row.celsius else continue
    if readings.last() is some(previous) and previous.hour == entry.row.hour {
      if previous.celsius != celsius { fail Conflict { first: latest, second: entry } }
    } else {
      readings.push(Reading { hour: entry.row.hour, celsius })
      latest = entry
    }
  }

  Record { first: first.row.hour, last: last.row.hour, readings }
}

spec fn gives(entry: Entry, reading: Reading) -> Bool {
  entry.row.hour == reading.hour and entry.row.celsius == reading.celsius and not reading.is_spare
}

spec fn is_kept(entry: Entry, readings: [Reading]) -> Bool {
  entry.row.celsius is none or any reading in readings { gives(entry, reading) }
}

spec fn disagree(a: Entry, b: Entry) -> Bool {
  a.row.hour == b.row.hour
    and a.row.celsius is some(one)
    and b.row.celsius is some(other)
    and one != other
}
