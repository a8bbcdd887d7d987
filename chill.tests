import system { FakeDisk }
import tasks
import ./src/blocks { Place, Problem }
import ./src/hours { Hour }
import ./src/totals { Chill }

with Fs, Disk, FileInfo, FileControl = FakeDisk.new()

// Writes a file with a row for each hour from `first` up to `end`, counted from the start of 1970.
fn write(path: Str, first: u8, end: u8, celsius: Int) {
  var text = "time,temp_c\n"
  for hour in first..end { text.add("{Hour.from_number(hour)},{celsius}\n") }
  Fs.files[path] = text.into_bytes()
}

fn outcome_of(files: List<Text>) -> Outcome {
  accumulate([Block { name: "north", files }], 0)[0].outcome
}

fn chill(outcome: Outcome) -> Chill {
  :counted(counted) = outcome else panic("the block should have a total")
  counted
}

fn message(outcome: Outcome) -> Text {
  :failed(problem) = outcome else panic("the block should have failed")
  "{problem}"
}

expect accumulate([], 0) == []

test "gaps between a block's files are filled or refused like any others" {
  write("a.csv", 0, 30, 6)
  write("b.csv", 36, 50, 6)
  write("c.csv", 57, 72, 6)
  north = chill(outcome_of(["c.csv", "a.csv", "b.csv"]))
  expect north.filled.map(gap => "{gap.first} {gap.temperatures.size}") == ["1970-01-02 06:00 6"]
  expect north.refused.map(gap => "{gap.first} {gap.hours}") == ["1970-01-03 02:00 7"]
  expect north.days.map(day => day.missing_hours) == [0, 0, 7]
}

test "a neighbor's readings neither add to a total nor fill a gap" {
  write("n1.csv", 0, 40, 6)
  write("n2.csv", 50, 90, 6)
  write("s.csv", 0, 200, each(6, 20))
  north = Block { name: "north", files: ["n1.csv", "n2.csv"] }
  south = Block { name: "south", files: ["s.csv"] }
  alone = [accumulate([south], 0)[0], accumulate([north], 0)[0]]
  expect accumulate([south, north], 0) == alone
  expect chill(alone[1].outcome).refused.map(gap => gap.hours) == [10]
}

test "a bad file fails its own block, and no other" {
  write("n.csv", 0, 40, 6)
  write("s.csv", 0, 40, 6)
  reports = accumulate(
    [
      Block { name: "north", files: ["n.csv", "lost.csv"] },
      Block { name: "south", files: ["s.csv"] },
    ],
    0,
  )
  expect message(reports[0].outcome) == "lost.csv: no such file or folder"
  expect chill(reports[1].outcome).days.size == 2
}

test "a problem says where to look" {
  write("a.csv", 0, 5, 6)
  write("b.csv", 4, 9, 7)
  write("hot.csv", 0, 1, 75)
  write("empty.csv", 0, 0, 0)
  expect message(outcome_of(["a.csv", "b.csv"]))
    == "a.csv:6 and b.csv:2 give different temperatures for 1970-01-01 04:00"
  expect message(outcome_of(["a.csv", "hot.csv"]))
    == "hot.csv:2: \"75\" isn't a temperature from -90 to 60 °C"
  expect outcome_of(["empty.csv"]) == :failed(:no_rows) and outcome_of([]) == :failed(:no_rows)
}

test "a heading that isn't UTF-8 does no harm" {
  Fs.files["a.csv"] = concat(["time,temp_c,dew ", [0xb0], "C\n2026-12-01 05:00,4,1\n"])
  expect chill(outcome_of(["a.csv"])).days.size == 1
}

test "a failing disk never gives a wrong total" {
  write("a.csv", 0, 40, 6)
  write("b.csv", 40, 80, 6)
  expected = outcome_of(["a.csv", "b.csv"])
  simulate(() => {
    outcome = outcome_of(["a.csv", "b.csv"])
    expect outcome == expected or outcome is :failed(:unreadable(_, _))
  })
}

test "a call that's out of time gives no reports" {
  write("a.csv", 0, 40, 6)
  expect tasks.within(0s, () => outcome_of(["a.csv"])) fails NoAnswer {}
}

test "a file can't be listed for two blocks, however it's spelled" {
  write("data/a.csv", 0, 40, 6)
  path = each("data/a.csv", "./data/a.csv", "data/../data/a.csv", "/here/data/a.csv")
  orchard = [Block { name: "north", files: ["data/a.csv"] }, Block { name: "south", files: [path] }]
  expect accumulate(orchard, 0) fails Mixup.shared_file(_, "north", "south")
}

test "a file that's listed twice for one block counts once" {
  write("a.csv", 0, 40, 6)
  expect outcome_of(["a.csv", "./a.csv"]) == outcome_of(["a.csv"])
}

test "two blocks can't have one name" {
  orchard = [Block { name: "north", files: ["a.csv"] }, Block { name: "north", files: ["b.csv"] }]
  expect accumulate(orchard, 0) fails Mixup.repeated_name("north")
}
