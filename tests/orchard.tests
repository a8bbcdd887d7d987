// Writes out generated orchards as station files, and compares the library's reports with those of
// the plain version.

import random
import system { FakeDisk }
import time
import /chill { accumulate, accumulate_by_season }
import /src/blocks { Block, Planting }
import /src/hours { Hour }
import /src/plain { Logged, Spell }
import /src/seasons { Season, SeasonOutcome }
import /src/totals { Chill }
import /src/units { Degrees }
import /src/varieties { Variety, Verdict }

with Fs, Disk, FileInfo, FileControl = FakeDisk.new()

type Spells = List<Spell> where it.size <= 12

// A block's weather, which begins `first` hours after the start of 1970 on the orchard's clock.
data Weather { first: i8, spells: Spells }

fn write_weather(name: Str, first: Int, slots: [Int?], offset: time.Offset, seed: u64) -> Block {
  Block { name, files: write_shuffled(name, name, Logged { first, slots }, offset, seed) }
}

// A logger's readings are spread over three files, out of order and with some rows repeated.
fn write_shuffled(
  folder: Str,
  name: Str,
  logged: Logged,
  offset: time.Offset,
  seed: u64,
) -> List<Text> {
  Logged { first, slots } = logged
  var rng = random.new(seed), rows = List<(Text, Text)>()
  for i, slot in slots {
    // An hour with no reading may have no row, unless it's the one that begins or ends the record.
    fewest = if slot is none and 0 < i < slots.size - 1 { 0 } else { 1 }
    for _ in 0..fewest + rng.below(2) {
      cell = if slot is some(units) { "{Degrees.units(units)}" } else { "NA" }
      rows.push((written_time(first + i, offset, edit rng), cell))
    }
  }

  rng.shuffle(edit rows)
  var texts: List<Text> = ["time,temp_c\n", "temp_c,rh,time\n", "block,time,temp_c\n"]
  for (when, cell) in rows {
    match rng.below(3) {
      0 => texts[0].add("{when},{cell}\n")
      1 => texts[1].add("{cell},55,{when}\r\n")
      else => texts[2].add("{name},{when},{cell}\n")
    }
  }

  var files = List<Text>()
  for i, text in texts {
    Fs.write_file("{folder}/{i}.csv", text)
    files.push("{folder}/{i}.csv")
  }

  rng.shuffle(edit files)
  files
}

// Writes a minute that's nearest to this hour, on the orchard's clock, in UTC or in another zone.
fn written_time(hour: Int, offset: time.Offset, edit rng: random.Rng) -> Text {
  minutes = hour * 60 + rng.below(60) - 30
  (shift, suffix) = [(0, ""), (-offset, "Z"), (-offset - 210, "-03:30")][rng.below(3)]
  time.format(Moment.from_seconds((minutes + shift) * 60))[..16] + suffix
}

fn expect_same_days(chill: Chill, days: [(Int, F64, Int)]) {
  expect chill.days.map(day => (Int(day.date.day_number()), day.missing_hours))
    == days.map(((number, _, missing)) => (number, missing))
  for i, (_, portions, _) in days { expect chill.days[i].portions.is_near(portions, 1e-6) }
}

fn expect_agrees(chill: Chill, first: Int, slots: [Int?]) {
  expect_same_days(chill, plain.days(first, slots))

  var filled = List<(Int, Int)>(), refused = List<Int>()
  for i, slot in slots {
    if slot is not none { continue }
    if plain.temperature(slots, i) is some(units) {
      filled.push((first + i, units))
    } else {
      refused.push(first + i)
    }
  }

  expect filled == chill.filled.flat_map(
    gap => List.filled_by(
      gap.temperatures.size,
      i => (gap.first.number() + i, Int(gap.temperatures[i].units)),
    )
  )
  expect refused
    == chill.refused.flat_map(gap => List.filled_by(gap.hours, i => gap.first.number() + i))
}

test "each block's report agrees with a plain version of its own weather" (
  north: Weather,
  south: Weather,
  offset: time.Offset,
  seed: u64,
) {
  weathers = [north, south]
  var orchard = List<Block>()
  for i, weather in weathers {
    orchard.push(
      write_weather("block {i}", weather.first, plain.slots(weather.spells), offset, seed)
    )
  }

  reports = accumulate(orchard, offset)
  expect reports.map(report => report.block) == ["block 0", "block 1"]
  for i, weather in weathers {
    slots = plain.slots(weather.spells)
    match reports[i].outcome {
      :counted(chill) => expect_agrees(chill, weather.first, slots)
      :failed(problem) => expect problem == :no_rows and slots.is_empty()
    }
  }
}

// A season of one to six days, which may start before any weather does or after it has ended.
data Span { start: u8, length: u8 }

type Spans = List<Span> where 1 <= it.size <= 4

fn Span.season(self) -> Season {
  first = Int(@start % 14) - 7
  Season {
    first: time.Date.from_day_number(first),
    last: time.Date.from_day_number(first + @length % 6),
  }
}

fn expect_season_agrees(
  outcome: SeasonOutcome,
  season: Season,
  varieties: [Variety],
  first: Int,
  slots: [Int?],
) {
  start = season.first.day_number() * 24

  // The season's place among the slots, which may reach past either end of them.
  (from, to) = (start - first, season.last.day_number() * 24 + 24 - first)
  var temperatures = List<Int?>(), has_reading = false
  for i in from..to {
    has_row = 0 <= i < slots.size
    temperatures.push(if has_row { plain.temperature(slots, i) } else { none })
    if has_row and slots[i] is not none { has_reading = true }
  }

  expect (outcome is :no_data) == not has_reading
  :counted(chill, judged) = outcome else return

  expect_same_days(chill, plain.days_of(start, temperatures))
  expect chill.refused.map(gap => (gap.first.number() - start, gap.hours))
    == plain.empty_runs(temperatures)

  filled = plain.empty_runs(slots).filter(
    ((at, size)) => plain.temperature(slots, at) is not none and at < to and at + size > from
  )
  expect chill.filled.map(gap => (gap.first.number() - first, Int(gap.temperatures.size))) == filled
  for gap in chill.filled {
    at = gap.first.number() - first
    expect slots[at - 1] == gap.before.units
      and slots[at + gap.temperatures.size] == gap.after.units
    for i, celsius in gap.temperatures { expect plain.temperature(slots, at + i) == celsius.units }
  }

  expect judged.map(report => report.variety) == varieties.map(variety => variety.name)
  for i, variety in varieties {
    expect_verdict_agrees(judged[i].verdict, variety.requirement, start, temperatures)
  }
}

fn expect_verdict_agrees(verdict: Verdict, requirement: F64, start: Int, temperatures: [Int?]) {
  running = plain.running_totals(temperatures)
  needed = requirement - running[running.size - 1]
  missing = temperatures.count(known => known is none)
  if running.find_where(total => total >= requirement) is some(i) {
    expect verdict
      == :met(Hour.from_number(start + i), temperatures[..i].count(known => known is none))
  } else if missing == 0 {
    expect verdict is :short(short_by) and short_by.is_near(needed, 1e-6)
  } else {
    expect verdict is :unsure(short_by, unknown)
      and short_by.is_near(needed, 1e-6)
      and unknown == missing
  }
}

// Drawn weather is often brief, so it's given a cold spell, in which a variety can be met.
test "each season agrees with a plain version, and with a call for that season alone" (
  north: Weather,
  south: Weather,
  spans: Spans,
  offset: time.Offset,
  seed: u64,
) {
  seasons = spans.map(span => span.season())
  weathers = [north, south]
  slots = weathers.map(weather => plain.slots(weather.spells + [:chilly(40, 90)] + weather.spells))
  var orchard = List<Planting>()
  for i, weather in weathers {
    orchard.push(Planting {
      block: write_weather("block {i}", weather.first, slots[i], offset, seed),
      varieties: [1.37, 0.41, 2.63][i..].map(requirement => Variety {
        name: "needs {requirement}",
        requirement,
      }),
    })
  }

  reports = accumulate_by_season(orchard, offset, seasons)
  expect reports.map(report => report.block) == ["block 0", "block 1"]
  for i, planting in orchard {
    :counted(history) = reports[i].outcome else panic("the block should have its seasons")
    expect history.seasons.map(report => report.season) == seasons
    for report in history.seasons {
      expect_season_agrees(
        report.outcome,
        report.season,
        planting.varieties,
        weathers[i].first,
        slots[i],
      )
      expect accumulate_by_season([planting], offset, [report.season])[0].outcome is :counted(alone)
        and alone.seasons == [report]
    }
  }
}

fn spare_runs(chill: Chill) -> List<(Int, Int)> {
  chill.spare.map(run => (Int(run.first.number()), run.hours))
}

// The spare starts within a day or so of the main logger, so that the two usually overlap.
test "a block with spare files agrees with a plain version, in both calls" (
  weather: Weather,
  backup: Weather,
  spans: Spans,
  offset: time.Offset,
  seed: u64,
) {
  main = Logged { first: weather.first, slots: plain.slots(weather.spells) }
  cold: List<Spell> = each([], [:chilly(40, 90)])
  spare = Logged {
    first: main.first + backup.first / 4,
    slots: plain.slots(backup.spells + cold + backup.spells),
  }

  block = Block {
    name: "hill",
    files: write_shuffled("main", "hill", main, offset, seed),
    spare_files: write_shuffled("spare", "hill", spare, offset, seed),
  }

  Logged { first, slots } = plain.backed_up(main, spare)
  whole = accumulate([block], offset)[0].outcome
  if slots.is_empty() {
    expect whole == :failed(:no_rows)
    return
  }

  :counted(chill) = whole else panic("the block should have a total")
  expect_agrees(chill, first, slots)
  expect spare_runs(chill) == plain.spare_runs(main, spare, first, first + slots.size)

  varieties = [Variety { name: "Early", requirement: 0.41 }]
  seasons = spans.map(span => span.season())
  :counted(history) = accumulate_by_season(
    [Planting { block, varieties }],
    offset,
    seasons,
  )[0].outcome else panic("the block should have its seasons")
  for i, season in seasons {
    outcome = history.seasons[i].outcome
    expect_season_agrees(outcome, season, varieties, first, slots)
    :counted(inside, _) = outcome else continue
    (from, to) = (season.first.day_number() * 24, season.last.day_number() * 24 + 24)
    expect spare_runs(inside) == plain.spare_runs(main, spare, from, to)
  }
}
