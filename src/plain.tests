// A slow, plain version of the library, for tests to compare it with. It calls none of its code.

import ./units { Celsius }

// Works out each day the slow way, with a slot for every hour.
pub fn days(first: Int, slots: [Int?]) -> List<(Int, F64, Int)> {
  days_of(first, List.filled_by(slots.size, i => temperature(slots, i)))
}

// Returns each day's number, total and missing hours, from each hour's temperature.
pub fn days_of(first: Int, temperatures: [Int?]) -> List<(Int, F64, Int)> {
  var listed = List<(Int, F64, Int)>(), missing = 0
  for i, total in running_totals(temperatures) {
    if temperatures[i] is none { missing += 1 }
    if (first + i).floor_mod(24) == 23 or i == temperatures.size - 1 {
      listed.push(((first + i).floor_div(24), total, missing))
      missing = 0
    }
  }

  listed
}

// Returns the total after each hour, by the equations as they're published.
pub fn running_totals(temperatures: [Int?]) -> List<F64> {
  var totals = List<F64>(), x = 0.0, total = 0.0
  for known in temperatures {
    if known is some(units) {
      k = F64(units) / 1000.0 + 273.0
      xs = 139500.0 / 2.567e18 * ((12888.8 - 4153.5) / k).exp()
      x = xs - (xs - x) * (-2.567e18 * (-12888.8 / k).exp()).exp()
      if x >= 1.0 {
        xi = 1.0 / (1.0 + (1.6 * 277.0 * (277.0 - k) / k).exp())
        (total, x) = (total + x * xi, x * (1.0 - xi))
      }
    } else {
      x = 0.0
    }

    totals.push(total)
  }

  totals
}

// Returns where each unbroken run of empty slots starts, and its length.
pub fn empty_runs(slots: [Int?]) -> List<(Int, Int)> {
  var runs = List<(Int, Int)>()
  for i, slot in slots {
    if slot is not none { continue }
    if i == 0 or slots[i - 1] is not none { runs.push((i, 0)) }
    runs[runs.size - 1].1 += 1
  }

  runs
}

pub fn temperature(slots: [Int?], at: Size) -> Int? {
  if slots[at] is some(units) { return units }
  left = try slots[..at].find_last_where(slot => slot is not none)
  right = at + try slots[at..].find_where(slot => slot is not none)
  if slots[left..right].count(slot => slot is none) > 6 { return none }
  (from, to) = (try slots[left], try slots[right])
  from + (to - from) * (at - left) / (right - left)
}

// A slot for each hour from a logger's first row, at hour `first`, to its last.
pub data Logged { first: Int, slots: List<Int?> }

fn Logged.at(self, hour: Int) -> Int? { try @slots.get(hour - @first) }

// Each hour from the first row of either to the last has its main reading, or else its spare one.
pub fn backed_up(main: Logged, spare: Logged) -> Logged {
  with_rows = [main, spare].filter(logged => not logged.slots.is_empty())
  first = with_rows.map(logged => logged.first).min() else return main
  end = with_rows.map(logged => logged.first + logged.slots.size).max() else return main
  Logged {
    first,
    slots: List.filled_by(end - first, i => main.at(first + i) else spare.at(first + i)),
  }
}

// Returns the first hour and the length of each run of spare hours, from hour `from` up to `to`.
pub fn spare_runs(main: Logged, spare: Logged, from: Int, to: Int) -> List<(Int, Int)> {
  // Just the spare hours are left empty.
  marks = List<Int?>.filled_by(
    to - from,
    i => if main.at(from + i) is none and spare.at(from + i) is not none { none } else { 0 },
  )
  empty_runs(marks).map(((at, size)) => (from + at, size))
}

pub type Length = Int where 0 <= it <= 40
pub type Spell = chilly(Length, u8) | any_weather(Celsius) | short_outage(u8) | outage(Length)

// Returns each hour's reading, in thousandths of a degree.
pub fn slots(spells: [Spell]) -> List<Int?> {
  var found = List<Int?>()
  for spell in spells {
    match spell {
      :chilly(hours, warmth) => found.grow_by(hours, 2_000 + Int(warmth) * 37)
      :any_weather(celsius) => found.push(celsius.units)
      :short_outage(hours) => found.grow_by(hours % 9, none)
      :outage(hours) => found.grow_by(hours, none)
    }
  }

  found
}
