import ./hours { HourNumber }
import ./units { Celsius }

fn entry(file: Size, hour: HourNumber, celsius: Celsius?) -> Entry {
  Entry { file, row: Row { line: 2, hour, celsius } }
}

expect merge([]) is none

test "files that overlap and are out of order give each hour once" {
  record = merge([entry(0, 2, 5), entry(0, 3, 6), entry(1, 2, 5), entry(1, 1, 4)])
  expect record?.readings == [
    Reading { hour: 1, celsius: 4 },
    Reading { hour: 2, celsius: 5 },
    Reading { hour: 3, celsius: 6 },
  ]
}

test "a blank row widens the record, and gives way to a reading" {
  record = merge([entry(0, 0, none), entry(0, 1, none), entry(0, 2, none), entry(1, 1, 4)])
  expect record == Record { first: 0, last: 2, readings: [Reading { hour: 1, celsius: 4 }] }
}

test "a conflict names the two rows that disagree" {
  expect merge([
    entry(0, 0, 9),
    entry(1, 1, 4),
    entry(2, 1, none),
    entry(3, 1, 4.001),
  ]) fails Conflict { first: Entry { file: 1, .. }, second: Entry { file: 3, .. } }
}

test "rows are refused only if two disagree" (drawn: List<(u8, Bool?)>) {
  entries = drawn.map(((hour, is_mild)) => entry(0, hour % 8, is_mild.map(mild => if mild {
    Celsius(9)
  } else {
    Celsius(1)
  })))

  disagree = drawn.any(a => drawn.any(b => a.0 % 8 == b.0 % 8 and a.1 == true and b.1 == false))
  if disagree { expect merge(entries) fails Conflict { .. } } else { _ = merge(entries) }
}
