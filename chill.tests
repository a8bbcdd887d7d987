// Tests the call without seasons as a whole: its totals, its problems, a failing disk and
// canceling. The files in tests/ each have one other subject.

import system { FakeDisk }
import tasks
import ./tests/helpers {
  chill_of, filled, message, missing, outcome_of, refused, with_headings, write_hours,
}

with Fs, Disk, FileInfo, FileControl = FakeDisk.new()

expect accumulate([], 0) == []

test "gaps between a block's files are filled or refused like any others" {
  write_hours("a.csv", 0, 30, 6)
  write_hours("b.csv", 36, 50, 6)
  write_hours("c.csv", 57, 72, 6)
  north = chill_of(outcome_of(["c.csv", "a.csv", "b.csv"]))
  expect north.filled.map(gap => "{gap.first} {gap.temperatures.size}") == ["1970-01-02 06:00 6"]
  expect north.refused.map(gap => "{gap.first} {gap.hours}") == ["1970-01-03 02:00 7"]
  expect north.days.map(day => day.missing_hours) == [0, 0, 7]
}

test "a gap is counted in whole hours, after each time has gone to the nearest one" {
  Fs.write_file("a.csv", with_headings("2026-12-01 00:30,5.0\n2026-12-01 08:29,12.0\n"))
  bridged = chill_of(outcome_of(["a.csv"]))
  expect filled(bridged) == ["6 from 2026-12-01 02:00"]
  expect bridged.filled[0].temperatures == [6, 7, 8, 9, 10, 11]
  expect refused(bridged) == [] and missing(bridged) == [0]

  Fs.write_file("a.csv", with_headings("2026-12-01 00:29,5.0\n2026-12-01 08:29,12.0\n"))
  apart = chill_of(outcome_of(["a.csv"]))
  expect filled(apart) == [] and refused(apart) == ["7 from 2026-12-01 01:00"]
}

test "a neighbor's readings neither add to a total nor fill a gap" {
  write_hours("n1.csv", 0, 40, 6)
  write_hours("n2.csv", 50, 90, 6)
  write_hours("s.csv", 0, 200, each(6, 20))
  north = Block { name: "north", files: ["n1.csv", "n2.csv"] }
  south = Block { name: "south", files: ["s.csv"] }
  alone = [accumulate([south], 0)[0], accumulate([north], 0)[0]]
  expect accumulate([south, north], 0) == alone
  expect chill_of(alone[1].outcome).refused.map(gap => gap.hours) == [10]
}

test "blank rows at either end of a record are reported as missing" {
  Fs.write_file("a.csv", "time,temp_c\n2026-12-01 22:00,\n2026-12-01 23:00,NA\n2026-12-02 00:00,4")
  Fs.write_file("b.csv", "time,temp_c\n2026-12-02 01:00,5\n2026-12-03 02:00,-999\n")
  north = chill_of(outcome_of(["a.csv", "b.csv"]))
  expect north.refused.map(gap => "{gap.first} {gap.hours}")
    == ["2026-12-01 22:00 2", "2026-12-02 02:00 25"]
  expect north.days.map(day => "{day.date} {day.missing_hours}")
    == ["2026-12-01 2", "2026-12-02 22", "2026-12-03 3"]
  expect north.filled == []
}

test "a station that took no readings has its hours reported as missing" {
  Fs.write_file("a.csv", "time,temp_c\n2026-12-01 05:00,\n2026-12-01 07:00,\n")
  north = chill_of(outcome_of(["a.csv"]))
  expect north.refused.map(gap => "{gap.first} {gap.hours}") == ["2026-12-01 05:00 3"]
  expect north.days.map(day => (day.portions, day.missing_hours)) == [(0.0, 3)]
}

test "times with an offset are reported on the orchard's clock" {
  Fs.write_file("a.csv", "time,temp_c\n2026-12-02T04:00Z,4\n2026-12-01T23:00-07:00,6\n")
  (offset, gap_hour) = each(
    (-480, "2026-12-01 21:00"),
    (0, "2026-12-02 05:00"),
    (330, "2026-12-02 11:00"),
    (780, "2026-12-02 18:00"),
  )
  north = chill_of(accumulate([Block { name: "north", files: ["a.csv"] }], offset)[0].outcome)
  expect north.filled.map(gap => "{gap.first}") == [gap_hour]
  expect north.days.map(day => "{day.date}") == [gap_hour[..10]]
}

test "a bad file fails its own block, and no other" {
  write_hours("n.csv", 0, 40, 6)
  write_hours("s.csv", 0, 40, 6)
  reports = accumulate(
    [
      Block { name: "north", files: ["n.csv", "lost.csv"] },
      Block { name: "south", files: ["s.csv"] },
    ],
    0,
  )
  expect message(reports[0].outcome) == "lost.csv: no such file or folder"
  expect chill_of(reports[1].outcome).days.size == 2
}

test "a problem says where to look" {
  write_hours("a.csv", 0, 5, 6)
  write_hours("b.csv", 4, 9, 7)
  write_hours("hot.csv", 0, 1, 75)
  write_hours("empty.csv", 0, 0, 0)
  expect message(outcome_of(["a.csv", "b.csv"]))
    == "a.csv:6 and b.csv:2 give different temperatures for 1970-01-01 04:00"
  expect message(outcome_of(["a.csv", "hot.csv"]))
    == "hot.csv:2: \"75\" isn't a temperature from -90 to 60 °C"
  expect outcome_of(["empty.csv"]) == :failed(:no_rows) and outcome_of([]) == :failed(:no_rows)
}

test "a file that can't be looked up fails its block, even if it can be read" {
  write_hours("a.csv", 0, 40, 6)
  FileInfo.stat.answer_next(:failed(each(:other, :missing)))
  expect outcome_of(["a.csv"]) is :failed(:unreadable("a.csv", _))
  expect outcome_of(["a.csv"]) is :counted(_)
}

test "a file that's found but can't be read fails its block" {
  write_hours("a.csv", 0, 40, 6)
  write_hours("b.csv", 40, 80, 6)
  match each(0..3) {
    0 => Disk.open.answer_next(:failed(each(:denied, :missing)))
    1 => Disk.stat_file.answer_next(:failed(:other))
    else => Disk.read_at_yielding.answer_next(each(:failed(:denied), :failed(:missing), :timed_out))
  }

  expect outcome_of(["a.csv", "b.csv"]) is :failed(:unreadable("a.csv", _))
}

test "a failing disk never gives a wrong total" {
  write_hours("a.csv", 0, 40, 6)
  write_hours("b.csv", 40, 80, 6)
  expected = outcome_of(["a.csv", "b.csv"])
  simulate(() => {
    outcome = outcome_of(["a.csv", "b.csv"])
    expect outcome == expected or outcome is :failed(:unreadable(_, _))
  })
}

test "a call that's out of time gives no reports" {
  write_hours("a.csv", 0, 40, 6)
  expect tasks.within(0s, () => outcome_of(["a.csv"])) fails NoAnswer {}
}

test "a call that's canceled during its last read gives no reports" {
  write_hours("a.csv", 0, 40, 6)
  Disk.read_at_yielding.answer_next(:canceled)
  expect outcome_of(["a.csv"]) fails NoAnswer {}
}
