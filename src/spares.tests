import ./hours { HourNumber }
import ./units { Celsius }

fn at(hour: HourNumber, celsius: Celsius) -> Reading { Reading { hour, celsius } }

fn taken(hour: HourNumber, celsius: Celsius) -> Reading {
  Reading { hour, celsius, is_spare: true }
}

expect back_up(none, none) is none

test "a spare reading is taken just where there's no main one" {
  main = Record { first: 1, last: 6, readings: [at(1, 6), at(2, 6), at(4, 6), at(6, 6)] }
  spare = Record { first: 0, last: 4, readings: [at(0, 8), at(2, 8), at(3, 8), at(4, 6)] }
  expect back_up(main, spare) == Record {
    first: 0,
    last: 6,
    readings: [taken(0, 8), at(1, 6), at(2, 6), taken(3, 8), at(4, 6), at(6, 6)],
  }
}

test "a block may have only main rows, or only spare ones" {
  record = Record { first: 1, last: 3, readings: [at(2, 6)] }
  expect back_up(record, none) == record
  expect back_up(none, record) == Record { ..record, readings: [taken(2, 6)] }
}

test "blank rows of either kind widen the record" {
  measured = Record { first: 2, last: 2, readings: [at(2, 6)] }
  blank = Record { first: 0, last: 5, readings: [] }
  expect back_up(measured, blank) == Record { ..blank, readings: [at(2, 6)] }
  expect back_up(blank, measured) == Record { ..blank, readings: [taken(2, 6)] }
}

test "a run ends at any hour that isn't spare, or has no temperature" {
  found = runs([taken(-1, 8), taken(0, 8), at(1, 6), taken(2, 8), taken(10, 8), taken(11, 8)])
  expect found.map(run => (Int(run.first.number()), run.hours)) == [(-1, 2), (2, 1), (10, 2)]
  expect runs([]) == [] and runs([at(0, 6)]) == []
}
