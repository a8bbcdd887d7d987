// Tests that two blocks can't have one name or one file, in either call.

import system { FakeDisk }
import /chill { accumulate, accumulate_by_season }
import /src/blocks { Block, Planting }
import /src/mixups { Mixup }
import ./helpers { broken_rows, full_rows, outcome_of, three_days, write_block, write_hours }

with Fs, Disk, FileInfo, FileControl = FakeDisk.new()

// Returns why the orchard is refused, which has to be the same in both calls.
fn mixup_of(orchard: [Block]) -> Mixup {
  _ = accumulate(orchard, 0) catch Mixup(mixup) {
    plantings = orchard.map(block => Planting { block, varieties: [] })
    expect accumulate_by_season(plantings, 0, [three_days()]) fails Mixup(again) and again == mixup
    return mixup
  }

  panic("the orchard should have been refused")
}

expect "{Mixup.repeated_name("north")}" == "two blocks are named north"

expect "{Mixup.shared_file("a.csv", "north", "south")}"
  == "a.csv is listed for both north and south"

test "two blocks can't have one name" {
  orchard = [Block { name: "north", files: ["a.csv"] }, Block { name: "north", files: ["b.csv"] }]
  expect mixup_of(orchard) is :repeated_name("north")
}

test "a file can't be listed for two blocks, however it's spelled" {
  write_hours("data/a.csv", 0, 40, 6)
  path = each("data/a.csv", "./data/a.csv", "data/../data/a.csv", "/here/data/a.csv")
  orchard = [Block { name: "north", files: ["data/a.csv"] }, Block { name: "south", files: [path] }]
  expect mixup_of(orchard) is :shared_file(_, "north", "south")
}

test "a path can't be listed for two blocks, even if there's no file there yet" {
  orchard = [Block { name: "north", files: ["a.csv"] }, Block { name: "south", files: ["a.csv"] }]
  expect mixup_of(orchard) is :shared_file("a.csv", "north", "south")
}

test "a shared file is noticed wherever it is in either list" {
  for name in ["n1", "n2", "m", "s1", "s2", "both"] { write_hours("{name}.csv", 0, 40, 6) }
  var north: List<Text> = ["n1.csv", "n2.csv"], south: List<Text> = ["s1.csv", "s2.csv"]
  north.insert(each(0..3), "both.csv")
  path = each("both.csv", "./both.csv")
  south.insert(each(0..3), path)
  orchard = [
    Block { name: "north", files: north },
    Block { name: "middle", files: ["m.csv"] },
    Block { name: "south", files: south },
  ]
  expect mixup_of(orchard) is :shared_file(shared, "north", "south") and shared == path
}

test "two blocks can't have one name or one file" {
  hill = write_block("hill", [full_rows()])
  river = Block { name: "river", files: [each("hill/0.csv", "./hill/0.csv")] }
  expect mixup_of([hill, hill]) == :repeated_name("hill")
  expect mixup_of([hill, river]) is :shared_file(_, "hill", "river")
}

test "a spare file can't be another block's too, whether main or spare" {
  river = write_block("river", [full_rows()], [full_rows()])
  path = each("", "./") + each("river/0.csv", "river/spare/0.csv")
  hill = Block { ..write_block("hill", [broken_rows()]), spare_files: [path] }
  orchard = each([hill, river], [river, hill])
  expect mixup_of(orchard) is :shared_file(_, _, _)
}

test "a file can't be shared even with a block that would fail" {
  river = write_block("river", [full_rows(), "noon,7\n"])
  faulty = each(river, Block { ..river, files: ["lost.csv", "river/0.csv"] })
  hill = Block { ..write_block("hill", [broken_rows()]), spare_files: ["./river/0.csv"] }
  orchard = each([hill, faulty], [faulty, hill])
  expect mixup_of(orchard) is :shared_file(_, _, _)
}

test "a failing disk never lets one file count for two blocks" {
  write_hours("a.csv", 0, 40, 6)
  path = each("a.csv", "./a.csv")
  orchard = [Block { name: "north", files: ["a.csv"] }, Block { name: "south", files: [path] }]
  simulate(() => {
    reports = accumulate(orchard, 0) catch Mixup(_) { return }
    expect path != "a.csv"  // One path in two lists is refused whatever the disk does.
    expect reports.any(report => report.outcome is :failed(:unreadable(_, _)))
  })
}

test "a file that's listed twice for one block counts once" {
  write_hours("a.csv", 0, 40, 6)
  expect outcome_of(["a.csv", "./a.csv"]) == outcome_of(["a.csv"])
}
