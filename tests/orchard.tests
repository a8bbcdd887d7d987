// Writes out generated orchards as station files, and compares the library's reports with those of
// the plain version.

import random
import system { FakeDisk }
import time
import /chill { accumulate }
import /src/blocks { Block }
import /src/plain { Spell }
import /src/totals { Chill }
import /src/units { Degrees }

with Fs, Disk, FileInfo, FileControl = FakeDisk.new()

type Spells = List<Spell> where it.size <= 12

// A block's weather, which begins `first` hours after the start of 1970 on the orchard's clock.
data Weather { first: i8, spells: Spells }

// Each block's weather is spread over three files, out of order and with some rows repeated.
fn write_block(name: Str, first: Int, slots: [Int?], offset: time.Offset, seed: u64) -> Block {
  var rng = random.new(seed), rows = List<(Text, Text)>()
  for i, slot in slots {
    // An hour with no reading may have no row, unless it's the one that begins or ends the record.
    fewest = if slot is none and 0 < i < slots.size - 1 { 0 } else { 1 }
    for _ in 0..fewest + rng.below(2) {
      cell = if slot is some(units) { "{Degrees.units(units)}" } else { "NA" }
      rows.push((written_time(first + i, offset, edit rng), cell))
    }
  }

  rng.shuffle(edit rows)
  var texts: List<Text> = ["time,temp_c\n", "temp_c,rh,time\n", "block,time,temp_c\n"]
  for (when, cell) in rows {
    match rng.below(3) {
      0 => texts[0].add("{when},{cell}\n")
      1 => texts[1].add("{cell},55,{when}\r\n")
      else => texts[2].add("{name},{when},{cell}\n")
    }
  }

  var files = List<Text>()
  for i, text in texts {
    Fs.write_file("{name}/{i}.csv", text)
    files.push("{name}/{i}.csv")
  }

  rng.shuffle(edit files)
  Block { name, files }
}

// Writes a minute that's nearest to this hour, on the orchard's clock, in UTC or in another zone.
fn written_time(hour: Int, offset: time.Offset, edit rng: random.Rng) -> Text {
  minutes = hour * 60 + rng.below(60) - 30
  (shift, suffix) = [(0, ""), (-offset, "Z"), (-offset - 210, "-03:30")][rng.below(3)]
  time.format(Moment.from_seconds((minutes + shift) * 60))[..16] + suffix
}

fn expect_agrees(chill: Chill, first: Int, slots: [Int?]) {
  days = plain.days(first, slots)
  expect chill.days.map(day => (Int(day.date.day_number()), day.missing_hours))
    == days.map(((number, _, missing)) => (number, missing))
  for i, (_, portions, _) in days { expect chill.days[i].portions.is_near(portions, 1e-6) }

  var filled = List<(Int, Int)>(), refused = List<Int>()
  for i, slot in slots {
    if slot is not none { continue }
    if plain.temperature(slots, i) is some(units) {
      filled.push((first + i, units))
    } else {
      refused.push(first + i)
    }
  }

  expect filled == chill.filled.flat_map(
    gap => List.filled_by(
      gap.temperatures.size,
      i => (gap.first.number() + i, Int(gap.temperatures[i].units)),
    )
  )
  expect refused
    == chill.refused.flat_map(gap => List.filled_by(gap.hours, i => gap.first.number() + i))
}

test "each block's report agrees with a plain version of its own weather" (
  north: Weather,
  south: Weather,
  offset: time.Offset,
  seed: u64,
) {
  weathers = [north, south]
  var orchard = List<Block>()
  for i, weather in weathers {
    orchard.push(write_block("block {i}", weather.first, plain.slots(weather.spells), offset, seed))
  }

  reports = accumulate(orchard, offset)
  expect reports.map(report => report.block) == ["block 0", "block 1"]
  for i, weather in weathers {
    slots = plain.slots(weather.spells)
    match reports[i].outcome {
      :counted(chill) => expect_agrees(chill, weather.first, slots)
      :failed(problem) => expect problem == :no_rows and slots.is_empty()
    }
  }
}
