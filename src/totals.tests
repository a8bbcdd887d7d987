import ./hours { HourNumber }
import ./units { Celsius, Degrees }

fn cold(first: HourNumber, hours: Size) -> List<Reading> {
  List.filled_by(hours, i => Reading { hour: first + i, celsius: 6 })
}

fn chill_of(readings: [Reading]) -> Chill {
  accumulate(Record { first: readings[0].hour, last: readings[readings.size - 1].hour, readings })
}

// At 6 °C the first portion is banked in the 29th hour.
test "a portion counts on the day of the hour that banks it" {
  expect chill_of(cold(19, 40)).days.map(day => day.portions > 0.0) == [false, true, true]
  expect chill_of(cold(20, 40)).days.map(day => day.portions > 0.0) == [false, false, true]
}

test "filled hours count like measured ones" {
  expect chill_of(cold(0, 20) + cold(26, 22)).days == chill_of(cold(0, 48)).days
}

test "the first stage doesn't carry over a refused gap" {
  chill = chill_of(cold(0, 20) + cold(27, 21))
  expect chill.days.map(day => (day.portions, day.missing_hours)) == [(0.0, 4), (0.0, 3)]
}

test "a day with no readings is listed, and keeps the total" {
  days = chill_of(cold(-48, 48) + cold(30, 1)).days
  expect days.map(day => "{day.date} {day.missing_hours}")
    == ["1969-12-30 0", "1969-12-31 0", "1970-01-01 24", "1970-01-02 6"]
  expect days[1].portions > 0.0 and days[2].portions == days[1].portions
}

// Works out each day the slow way, with a slot for every hour and the equations as they're
// published.
fn plain_days(first: Int, slots: [Int?]) -> List<(Int, F64, Int)> {
  var days = List<(Int, F64, Int)>(), x = 0.0, total = 0.0, missing = 0
  for i in 0..slots.size {
    if plain_temperature(slots, i) is some(units) {
      k = F64(units) / 1000.0 + 273.0
      xs = 139500.0 / 2.567e18 * ((12888.8 - 4153.5) / k).exp()
      x = xs - (xs - x) * (-2.567e18 * (-12888.8 / k).exp()).exp()
      if x >= 1.0 {
        xi = 1.0 / (1.0 + (1.6 * 277.0 * (277.0 - k) / k).exp())
        (total, x) = (total + x * xi, x * (1.0 - xi))
      }
    } else {
      (x, missing) = (0.0, missing + 1)
    }

    if (first + i).floor_mod(24) == 23 or i == slots.size - 1 {
      days.push(((first + i).floor_div(24), total, missing))
      missing = 0
    }
  }

  days
}

fn plain_temperature(slots: [Int?], at: Size) -> Int? {
  if slots[at] is some(units) { return units }
  left = try slots[..at].find_last_where(slot => slot is not none)
  right = at + try slots[at..].find_where(slot => slot is not none)
  if slots[left..right].count(slot => slot is none) > 6 { return none }
  (from, to) = (try slots[left], try slots[right])
  from + (to - from) * (at - left) / (right - left)
}

type Length = Int where 0 <= it <= 40
type Spell = chilly(Length, u8) | any_weather(Celsius) | short_outage(u8) | outage(Length)

test "the days agree with a plain version" (first: i8, spells: List<Spell>) {
  var slots = List<Int?>()
  for spell in spells {
    match spell {
      :chilly(hours, warmth) => slots.grow_by(hours, 2_000 + Int(warmth) * 37)
      :any_weather(celsius) => slots.push(celsius.units)
      :short_outage(hours) => slots.grow_by(hours % 9, none)
      :outage(hours) => slots.grow_by(hours, none)
    }
  }

  if slots.is_empty() { return }
  var readings = List<Reading>()
  for i, slot in slots {
    if slot is some(units) {
      readings.push(Reading { hour: first + i, celsius: Degrees.units(units) })
    }
  }

  chill = accumulate(Record { first, last: first + slots.size - 1, readings })
  expected = plain_days(first, slots)
  expect chill.days.size == expected.size
  for i, (number, portions, missing) in expected {
    expect chill.days[i].date.day_number() == number
    expect chill.days[i].portions.is_near(portions, 1e-6)
    expect chill.days[i].missing_hours == missing
  }

  expect chill.refused.sum(gap => gap.hours) == chill.days.sum(day => day.missing_hours)
}
