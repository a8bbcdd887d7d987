import ./hours { HourNumber }
import ./plain { Spell }
import ./units { Degrees }

fn cold(first: HourNumber, hours: Size) -> List<Reading> {
  List.filled_by(hours, i => Reading { hour: first + i, celsius: 6 })
}

fn chill_of(readings: [Reading]) -> Chill {
  count_record(Record { first: readings[0].hour, last: readings[readings.size - 1].hour, readings })
}

// At 6 °C the first portion is banked in the 29th hour.
test "a portion counts on the day of the hour that banks it" {
  expect chill_of(cold(19, 40)).days.map(day => day.portions > 0.0) == [false, true, true]
  expect chill_of(cold(20, 40)).days.map(day => day.portions > 0.0) == [false, false, true]
}

test "filled hours count like measured ones" {
  expect chill_of(cold(0, 20) + cold(26, 22)).days == chill_of(cold(0, 48)).days
}

test "the first stage doesn't carry over a refused gap" {
  chill = chill_of(cold(0, 20) + cold(27, 21))
  expect chill.days.map(day => (day.portions, day.missing_hours)) == [(0.0, 4), (0.0, 3)]
}

test "a day with no readings is listed, and keeps the total" {
  days = chill_of(cold(-48, 48) + cold(30, 1)).days
  expect days.map(day => "{day.date} {day.missing_hours}")
    == ["1969-12-30 0", "1969-12-31 0", "1970-01-01 24", "1970-01-02 6"]
  expect days[1].portions > 0.0 and days[2].portions == days[1].portions
}

test "the days agree with a plain version" (first: i8, spells: List<Spell>) {
  slots = plain.slots(spells)
  if slots.is_empty() { return }
  var readings = List<Reading>()
  for i, slot in slots {
    if slot is some(units) {
      readings.push(Reading { hour: first + i, celsius: Degrees.units(units) })
    }
  }

  chill = count_record(Record { first, last: first + slots.size - 1, readings })
  expected = plain.days(first, slots)
  expect chill.days.size == expected.size
  for i, (number, portions, missing) in expected {
    expect chill.days[i].date.day_number() == number
    expect chill.days[i].portions.is_near(portions, 1e-6)
    expect chill.days[i].missing_hours == missing
  }

  expect chill.refused.sum(gap => gap.hours) == chill.days.sum(day => day.missing_hours)
}

test "each hour's total includes that hour's temperature" {
  expect by_hour(cold(100, 40)).first_where(total => total.portions > 0.0)?.hour == 128
}
