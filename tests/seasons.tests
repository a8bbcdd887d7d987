// Calls the library by season, on files that are written out hour by hour.

import system { FakeDisk }
import tasks
import time
import /chill { HistoryReport, accumulate, accumulate_by_season }
import /src/blocks { Block, Planting }
import /src/mixups { Mixup }
import /src/requests { BadRequest }
import /src/seasons { History, Season, SeasonReport, Tally }
import /src/totals { Chill }
import /src/varieties { Variety }
import ./helpers { full_rows, missing, portions, refused, rows, season, three_days, write_block }

with Fs, Disk, FileInfo, FileControl = FakeDisk.new()

fn long_rows() -> Text { rows("2026-11-20 00:00", "2026-12-10 23:00") }

const early = Variety { name: "Early", requirement: 0.9 }
const mid = Variety { name: "Mid", requirement: 1.5 }
const late = Variety { name: "Late", requirement: 2.5 }

fn write_planting(name: Str, text: Text, varieties: [Variety] = []) -> Planting {
  Planting { block: write_block(name, [text]), varieties }
}

fn history(report: HistoryReport) -> History {
  :counted(counted) = report.outcome else panic("the block should have its seasons")
  counted
}

fn history_of(
  text: Text,
  seasons: [Season],
  varieties: [Variety] = [],
  offset: time.Offset = 0,
) -> History {
  history(accumulate_by_season([write_planting("hill", text, varieties)], offset, seasons)[0])
}

fn chill_in(report: SeasonReport) -> Chill {
  :counted(counted, _) = report.outcome else panic("the season should have data")
  counted
}

fn verdicts(report: SeasonReport) -> List<Text> {
  :counted(_, varieties) = report.outcome else panic("the season should have data")
  varieties.map(
    judged => judged.variety + match judged.verdict {
      :met(hour, before) => " met at {hour}, {before} missing"
      :short(needed) => " short by {needed.to_fixed(2)}"
      :unsure(needed, unknown) => " unsure by {needed.to_fixed(2)}, {unknown} missing"
    }
  )
}

test "a season starts from zero, and the call without seasons doesn't" {
  report = history_of(long_rows(), [three_days()], [early, mid, late]).seasons[0]
  expect chill_in(report).days.map(day => "{day.date}")
    == ["2026-12-01", "2026-12-02", "2026-12-03"]
  expect portions(chill_in(report)) == ["0.00", "0.98", "1.96"]
    and missing(chill_in(report)) == [0, 0, 0]
  expect chill_in(report).filled == [] and refused(chill_in(report)) == []
  expect verdicts(report) == [
    "Early met at 2026-12-02 04:00, 0 missing",
    "Mid met at 2026-12-03 08:00, 0 missing",
    "Late short by 0.54",
  ]

  exact = Variety { name: "Exact", requirement: chill_in(report).days[2].portions }
  expect verdicts(history_of(long_rows(), [three_days()], [exact]).seasons[0])
    == ["Exact met at 2026-12-03 08:00, 0 missing"]

  expect accumulate([Block { name: "hill", files: ["hill/0.csv"] }], 0)[0].outcome
      is :counted(whole)
    and whole.days.any(day => "{day.date} {day.portions.to_fixed(2)}" == "2026-12-03 10.75")
}

test "seasons may overlap and come in any order" {
  asked = [season("2026-12-02", "2026-12-04"), three_days(), season("2026-12-01", "2026-12-01")]
  hill = history_of(long_rows(), asked, [mid])
  expect hill.seasons.map(report => report.season) == asked
  expect portions(chill_in(hill.seasons[0])) == ["0.00", "0.98", "1.96"]
  expect hill.seasons[1] == history_of(long_rows(), [three_days()], [mid]).seasons[0]
  expect portions(chill_in(hill.seasons[2])) == ["0.00"]
  expect hill.seasons.flat_map(verdicts) == [
    "Mid met at 2026-12-04 08:00, 0 missing",
    "Mid met at 2026-12-03 08:00, 0 missing",
    "Mid short by 1.50",
  ]
  expect hill.tallies == [Tally { variety: "Mid", met: 2, short: 1, unsure: 0, no_data: 0 }]
}

test "a filled gap across a season's start is listed whole, and counts from the start" {
  text = "2026-11-30 21:00,1.0\n" + rows("2026-12-01 03:00", "2026-12-03 23:00", "7.0")
  report = history_of(text, [three_days()]).seasons[0]
  expect chill_in(report).filled.map(gap => "{gap.first} {gap.before} {gap.after}")
    == ["2026-11-30 22:00 1.000 7.000"]
  expect chill_in(report).filled[0].temperatures == [2, 3, 4, 5, 6]
  expect portions(chill_in(report)) == ["0.00", "1.01", "2.00"]
  expect missing(chill_in(report)) == [0, 0, 0] and refused(chill_in(report)) == []

  measured = "2026-12-01 00:00,4\n2026-12-01 01:00,5\n2026-12-01 02:00,6\n"
    + rows("2026-12-01 03:00", "2026-12-03 23:00", "7.0")
  expect chill_in(report).days == chill_in(history_of(measured, [three_days()]).seasons[0]).days
}

test "a long gap across a season's edge is refused, by its hours inside" {
  text = rows("2026-11-20 00:00", "2026-11-30 19:00")
    + rows("2026-12-01 03:00", "2026-12-03 21:00")
    + rows("2026-12-04 05:00", "2026-12-10 23:00")
  report = history_of(text, [three_days()], [mid, late]).seasons[0]
  expect chill_in(report).filled == []
  expect refused(chill_in(report)) == ["3 from 2026-12-01 00:00", "2 from 2026-12-03 22:00"]
  expect portions(chill_in(report)) == ["0.00", "0.98", "1.96"]
    and missing(chill_in(report)) == [3, 0, 2]
  expect verdicts(report)
    == ["Mid met at 2026-12-03 11:00, 3 missing", "Late unsure by 0.54, 5 missing"]
}

test "hours before the first row and after the last are refused, along with blank rows" {
  text =
    rows("2026-12-02 00:00", "2026-12-02 04:00", "") + rows("2026-12-02 05:00", "2026-12-04 20:00")
  report = history_of(text, [season("2026-12-01", "2026-12-05")], [mid]).seasons[0]
  expect refused(chill_in(report)) == ["29 from 2026-12-01 00:00", "27 from 2026-12-04 21:00"]
  expect portions(chill_in(report)) == ["0.00", "0.00", "0.98", "1.96", "1.96"]
  expect missing(chill_in(report)) == [24, 5, 0, 3, 24]
  expect verdicts(report) == ["Mid met at 2026-12-04 13:00, 29 missing"]
}

test "each winter is counted apart, and a bad line outside them all fails its own block" {
  text = rows("2023-12-01 00:00", "2023-12-03 23:00")
    + rows("2024-12-01 00:00", "2024-12-03 23:00", "20.0")
    + rows("2025-12-01 00:00", "2025-12-02 23:00")
  spoiled = long_rows().replace("2026-11-20 00:00,6.0", "2026-11-20 00:00,warm")
  asked = [2023, 2024, 2025, 2026].map(year => season("{year}-12-01", "{year}-12-03"))
  reports = accumulate_by_season(
    [write_planting("hill", text, [mid]), write_planting("river", spoiled)],
    0,
    asked,
  )
  expect reports.map(report => report.block) == ["hill", "river"]

  hill = history(reports[0])
  expect hill.seasons[..3].map(report => portions(chill_in(report))[2]) == ["1.96", "0.00", "0.98"]
  expect hill.seasons[..3].flat_map(verdicts) == [
    "Mid met at 2023-12-03 08:00, 0 missing",
    "Mid short by 1.50",
    "Mid unsure by 0.52, 24 missing",
  ]
  expect hill.seasons[3].outcome == :no_data
  expect hill.tallies == [Tally { variety: "Mid", met: 1, short: 1, unsure: 1, no_data: 1 }]
  expect reports[1].outcome is :failed(problem)
    and "{problem}" == "river/0.csv:2: \"warm\" isn't a temperature from -90 to 60 °C"
}

test "a season is on the orchard's clock" {
  text = rows("2026-12-01 00:00", "2026-12-03 23:00", zone: "Z")
  report = history_of(text, [three_days()], offset: -480).seasons[0]
  expect portions(chill_in(report)) == ["0.00", "0.98", "1.96"]
    and missing(chill_in(report)) == [0, 0, 8]
  expect refused(chill_in(report)) == ["8 from 2026-12-03 16:00"] and verdicts(report) == []
}

test "neither blank rows nor readings just outside a season are data" {
  blank = full_rows("NA")
  text = each(blank, "2026-11-30 23:00,6\n2026-12-04 00:00,6\n")
  expect history_of(text, [three_days()]).seasons[0].outcome == :no_data
}

test "the calendar's first and last days can be seasons" {
  asked = [season("0000-01-01", "0000-01-01"), season("9999-12-31", "9999-12-31")]
  expect history_of("0000-01-01 00:00,6\n9999-12-31 23:00,6\n", asked).seasons
      .map(report => refused(chill_in(report)))
    == [["23 from 0000-01-01 01:00"], ["23 from 9999-12-31 00:00"]]
}

test "what fails a block without seasons fails it with them" {
  hill = write_planting("hill", each("", long_rows() + "2026-11-20 00:00,7\n", "1999-01-01,\"\n"))
  block = each(hill.block, Block { name: "hill", files: ["lost.csv"] })
  :failed(problem) = accumulate([block], 0)[0].outcome else panic("the block should have failed")
  expect accumulate_by_season([Planting { block, varieties: [mid] }], 0, [three_days()])[0].outcome
    == :failed(problem)
}

test "a call that's out of time gives no reports" {
  expect tasks.within(0s, () => history_of(long_rows(), [three_days()])) fails NoAnswer {}
}

fn expect_refused(orchard: [Planting], seasons: [Season], words: Str) {
  expect accumulate_by_season(orchard, 0, seasons) fails BadRequest(bad) and "{bad}" == words
  expect FileInfo.stat.calls.is_empty() and Disk.open.calls.is_empty()
}

test "a mistake in the seasons fails the call, before any file is touched" {
  orchard = [write_planting("hill", long_rows())]
  expect_refused(orchard, [], "there are no seasons")

  first = each("2026-12-02", "2026-12-03")
  expect_refused(
    orchard,
    [three_days(), season(first, "2026-12-01")],
    "the season {first} to 2026-12-01 ends before it starts",
  )
  expect_refused(
    orchard,
    [season("2027-09-01", "2028-09-01"), three_days()],
    "the season 2027-09-01 to 2028-09-01 has 367 days, and the most is 366",
  )
}

test "a season may have 366 days" {
  hill = history_of("2028-02-29 12:00,6\n", [season("2027-09-01", "2028-08-31")])
  expect chill_in(hill.seasons[0]).days.size == 366
}

test "a mistake in any block's varieties fails the call, before any file is touched" {
  river = write_planting("river", long_rows(), [mid])
  requirement = each(0.0, -0.0, -1.0, F64.infinity(), -F64.infinity(), 0.0 / 0.0)
  expect_refused(
    [river, write_planting("hill", "", [early, Variety { ..mid, requirement }])],
    [three_days()],
    "the requirement of Mid in hill isn't a finite number above zero",
  )

  again = each(mid, Variety { ..late, name: "Mid" })
  expect_refused(
    [river, write_planting("hill", "", [mid, early, again])],
    [three_days()],
    "hill lists Mid twice",
  )
}

test "a call's seasons are checked first, then its varieties, and then its files" {
  hill = write_planting("hill", full_rows(), [mid])
  wrong = Planting { ..hill, varieties: [Variety { ..mid, requirement: 0.0 }] }
  river = Planting { block: Block { ..hill.block, name: "river" }, varieties: [] }
  expect_refused(
    [wrong, river],
    [season("2026-12-03", "2026-12-01")],
    "the season 2026-12-03 to 2026-12-01 ends before it starts",
  )
  expect_refused(
    [wrong, river],
    [three_days()],
    "the requirement of Mid in hill isn't a finite number above zero",
  )
  expect accumulate_by_season([hill, river], 0, [three_days()]) fails Mixup(mixup)
    and mixup == :shared_file("hill/0.csv", "hill", "river")
}

test "names that differ in case are two varieties, and a near miss is short" {
  near = Variety { name: "mid", requirement: 1.96 }
  expect verdicts(history_of(full_rows(), [three_days()], [mid, near]).seasons[0])
    == ["Mid met at 2026-12-03 08:00, 0 missing", "mid short by 0.00"]
}

test "two blocks may list one variety, and each judges it by its own chill" {
  warm = full_rows("20.0")
  orchard = [write_planting("hill", long_rows(), [mid]), write_planting("river", warm, [late, mid])]
  expect accumulate_by_season(orchard, 0, [three_days()])
      .map(report => verdicts(history(report).seasons[0]))
    == [["Mid met at 2026-12-03 08:00, 0 missing"], ["Late short by 2.50", "Mid short by 1.50"]]
}

test "a filled hour can meet a requirement, and isn't missing" {
  text = rows("2026-12-01 00:00", "2026-12-02 01:00") + rows("2026-12-02 08:00", "2026-12-03 23:00")
  expect verdicts(history_of(text, [three_days()], [early, late]).seasons[0])
    == ["Early met at 2026-12-02 04:00, 0 missing", "Late short by 0.54"]
}

test "each variety has a tally of its own, in which a repeated season counts again" {
  (unfinished, future) = (season("2026-12-09", "2026-12-11"), season("2027-12-01", "2027-12-03"))
  expect history_of(
    long_rows(),
    [three_days(), future, three_days(), unfinished],
    [late, early],
  ).tallies
    == [
      Tally { variety: "Late", met: 0, short: 2, unsure: 1, no_data: 1 },
      Tally { variety: "Early", met: 3, short: 0, unsure: 0, no_data: 1 },
    ]
}

test "a failing disk never gives a wrong verdict" {
  orchard = [write_planting("hill", long_rows(), [mid, late])]
  expected = accumulate_by_season(orchard, 0, [three_days()])
  simulate(() => {
    reports = accumulate_by_season(orchard, 0, [three_days()])
    expect reports == expected or reports[0].outcome is :failed(:unreadable("hill/0.csv", _))
  })
}
