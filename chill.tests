import system { FakeDisk }
import tasks
import ./src/hours { Hour }
import ./tests/helpers { chill_of, message, outcome_of }

with Fs, Disk, FileInfo, FileControl = FakeDisk.new()

// Writes a file with a row for each hour from `first` up to `end`, counted from the start of 1970.
fn write(path: Str, first: u8, end: u8, celsius: Int) {
  var text = "time,temp_c\n"
  for hour in first..end { text.add("{Hour.from_number(hour)},{celsius}\n") }
  Fs.files[path] = text.into_bytes()
}

expect accumulate([], 0) == []

test "gaps between a block's files are filled or refused like any others" {
  write("a.csv", 0, 30, 6)
  write("b.csv", 36, 50, 6)
  write("c.csv", 57, 72, 6)
  north = chill_of(outcome_of(["c.csv", "a.csv", "b.csv"]))
  expect north.filled.map(gap => "{gap.first} {gap.temperatures.size}") == ["1970-01-02 06:00 6"]
  expect north.refused.map(gap => "{gap.first} {gap.hours}") == ["1970-01-03 02:00 7"]
  expect north.days.map(day => day.missing_hours) == [0, 0, 7]
}

test "a neighbor's readings neither add to a total nor fill a gap" {
  write("n1.csv", 0, 40, 6)
  write("n2.csv", 50, 90, 6)
  write("s.csv", 0, 200, each(6, 20))
  north = Block { name: "north", files: ["n1.csv", "n2.csv"] }
  south = Block { name: "south", files: ["s.csv"] }
  alone = [accumulate([south], 0)[0], accumulate([north], 0)[0]]
  expect accumulate([south, north], 0) == alone
  expect chill_of(alone[1].outcome).refused.map(gap => gap.hours) == [10]
}

test "a bad file fails its own block, and no other" {
  write("n.csv", 0, 40, 6)
  write("s.csv", 0, 40, 6)
  reports = accumulate(
    [
      Block { name: "north", files: ["n.csv", "lost.csv"] },
      Block { name: "south", files: ["s.csv"] },
    ],
    0,
  )
  expect message(reports[0].outcome) == "lost.csv: no such file or folder"
  expect chill_of(reports[1].outcome).days.size == 2
}

test "a problem says where to look" {
  write("a.csv", 0, 5, 6)
  write("b.csv", 4, 9, 7)
  write("hot.csv", 0, 1, 75)
  write("empty.csv", 0, 0, 0)
  expect message(outcome_of(["a.csv", "b.csv"]))
    == "a.csv:6 and b.csv:2 give different temperatures for 1970-01-01 04:00"
  expect message(outcome_of(["a.csv", "hot.csv"]))
    == "hot.csv:2: \"75\" isn't a temperature from -90 to 60 °C"
  expect outcome_of(["empty.csv"]) == :failed(:no_rows) and outcome_of([]) == :failed(:no_rows)
}

test "a failing disk never gives a wrong total" {
  write("a.csv", 0, 40, 6)
  write("b.csv", 40, 80, 6)
  expected = outcome_of(["a.csv", "b.csv"])
  simulate(() => {
    outcome = outcome_of(["a.csv", "b.csv"])
    expect outcome == expected or outcome is :failed(:unreadable(_, _))
  })
}

test "a call that's out of time gives no reports" {
  write("a.csv", 0, 40, 6)
  expect tasks.within(0s, () => outcome_of(["a.csv"])) fails NoAnswer {}
}

test "a file can't be listed for two blocks, however it's spelled" {
  write("data/a.csv", 0, 40, 6)
  path = each("data/a.csv", "./data/a.csv", "data/../data/a.csv", "/here/data/a.csv")
  orchard = [Block { name: "north", files: ["data/a.csv"] }, Block { name: "south", files: [path] }]
  expect accumulate(orchard, 0) fails Mixup.shared_file(_, "north", "south")
}

test "a file that's listed twice for one block counts once" {
  write("a.csv", 0, 40, 6)
  expect outcome_of(["a.csv", "./a.csv"]) == outcome_of(["a.csv"])
}

test "two blocks can't have one name" {
  orchard = [Block { name: "north", files: ["a.csv"] }, Block { name: "north", files: ["b.csv"] }]
  expect accumulate(orchard, 0) fails Mixup.repeated_name("north")
}

test "a shared file is noticed wherever it is in either list" {
  for name in ["n1", "n2", "m", "s1", "s2", "both"] { write("{name}.csv", 0, 40, 6) }
  var north: List<Text> = ["n1.csv", "n2.csv"], south: List<Text> = ["s1.csv", "s2.csv"]
  north.insert(each(0..3), "both.csv")
  path = each("both.csv", "./both.csv")
  south.insert(each(0..3), path)
  orchard = [
    Block { name: "north", files: north },
    Block { name: "middle", files: ["m.csv"] },
    Block { name: "south", files: south },
  ]
  expect accumulate(orchard, 0) fails Mixup.shared_file(shared, "north", "south") and shared == path
}

test "blank rows at either end of a record are reported as missing" {
  Fs.write_file("a.csv", "time,temp_c\n2026-12-01 22:00,\n2026-12-01 23:00,NA\n2026-12-02 00:00,4")
  Fs.write_file("b.csv", "time,temp_c\n2026-12-02 01:00,5\n2026-12-03 02:00,-999\n")
  north = chill_of(outcome_of(["a.csv", "b.csv"]))
  expect north.refused.map(gap => "{gap.first} {gap.hours}")
    == ["2026-12-01 22:00 2", "2026-12-02 02:00 25"]
  expect north.days.map(day => "{day.date} {day.missing_hours}")
    == ["2026-12-01 2", "2026-12-02 22", "2026-12-03 3"]
  expect north.filled == []
}

test "a station that took no readings has its hours reported as missing" {
  Fs.write_file("a.csv", "time,temp_c\n2026-12-01 05:00,\n2026-12-01 07:00,\n")
  north = chill_of(outcome_of(["a.csv"]))
  expect north.refused.map(gap => "{gap.first} {gap.hours}") == ["2026-12-01 05:00 3"]
  expect north.days.map(day => (day.portions, day.missing_hours)) == [(0.0, 3)]
}

test "times with an offset are reported on the orchard's clock" {
  Fs.write_file("a.csv", "time,temp_c\n2026-12-02T04:00Z,4\n2026-12-01T23:00-07:00,6\n")
  (offset, gap_hour) = each(
    (-480, "2026-12-01 21:00"),
    (0, "2026-12-02 05:00"),
    (330, "2026-12-02 11:00"),
    (780, "2026-12-02 18:00"),
  )
  north = chill_of(accumulate([Block { name: "north", files: ["a.csv"] }], offset)[0].outcome)
  expect north.filled.map(gap => "{gap.first}") == [gap_hour]
  expect north.days.map(day => "{day.date}") == [gap_hour[..10]]
}

test "a failing disk never lets one file count for two blocks" {
  write("a.csv", 0, 40, 6)
  path = each("a.csv", "./a.csv")
  orchard = [Block { name: "north", files: ["a.csv"] }, Block { name: "south", files: [path] }]
  simulate(() => {
    reports = accumulate(orchard, 0) catch Mixup(_) { return }
    expect path != "a.csv"  // One path in two lists is refused whatever the disk does.
    expect reports.any(report => report.outcome is :failed(:unreadable(_, _)))
  })
}

test "a file that can't be looked up fails its block, even if it can be read" {
  write("a.csv", 0, 40, 6)
  FileInfo.stat.answer_next(:failed(each(:other, :missing)))
  expect outcome_of(["a.csv"]) is :failed(:unreadable("a.csv", _))
  expect outcome_of(["a.csv"]) is :counted(_)
}

test "a path can't be listed for two blocks, even if there's no file there yet" {
  orchard = [Block { name: "north", files: ["a.csv"] }, Block { name: "south", files: ["a.csv"] }]
  expect accumulate(orchard, 0) fails Mixup.shared_file("a.csv", "north", "south")
}

test "a call that's canceled during its last read gives no reports" {
  write("a.csv", 0, 40, 6)
  Disk.read_at_yielding.answer_next(:canceled)
  expect outcome_of(["a.csv"]) fails NoAnswer {}
}

test "a file that's found but can't be read fails its block" {
  write("a.csv", 0, 40, 6)
  write("b.csv", 40, 80, 6)
  match each(0..3) {
    0 => Disk.open.answer_next(:failed(each(:denied, :missing)))
    1 => Disk.stat_file.answer_next(:failed(:other))
    else => Disk.read_at_yielding.answer_next(each(:failed(:denied), :failed(:missing), :timed_out))
  }

  expect outcome_of(["a.csv", "b.csv"]) is :failed(:unreadable("a.csv", _))
}

expect "{Mixup.repeated_name("north")}" == "two blocks are named north"

expect "{Mixup.shared_file("a.csv", "north", "south")}"
  == "a.csv is listed for both north and south"
