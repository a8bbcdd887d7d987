// Changes an orchard's files while a call is under way, as a logger or a sync program might.

import file_details
import io
import sim
import system { FakeDisk }
import tasks
import /chill { Report, accumulate, accumulate_by_season }
import /src/blocks { Block, Planting }
import /src/hours { Hour }
import /src/outcomes { Outcome }
import /src/varieties { Variety }
import ./helpers {
  chill_of, full_file, full_rows, message, missing, outcome_of, portions, rows, three_days,
  with_headings, write_block,
}

with Fs, Disk, FileInfo, FileControl = FakeDisk.new()

// Makes the call, and runs `change` beside it once it has begun `lookups` lookups. A call looks up
// each of its paths, then each again, and then opens each file.
fn race<T, E>(call: fn() -> T fails E, lookups: Int, change: concurrent fn() fails E) -> T fails E {
  earlier = FileInfo.stat.calls.size
  (result, _) = tasks.all(
    () => call(),
    () => {
      while FileInfo.stat.calls.size < earlier + lookups { _ = tasks.sleep(0s) }
      change()
    },
  )

  result
}

// Renames a new file into the place of an old one, as most sync programs do.
fn replace_file(path: Path, contents: Str) {
  Fs.write_file("new.csv", contents)
  io.rename("new.csv", path, durable: false)
}

fn write_hill_and_river(text: Text = full_rows()) -> List<Block> {
  sim.set_max_delay(0ms)
  [write_block("hill", [text]), write_block("river", [text])]
}

fn expect_full_total(outcome: Outcome) {
  counted = chill_of(outcome)
  expect portions(counted) == ["0.00", "0.98", "1.96"] and missing(counted) == [0, 0, 0]
  expect counted.filled == [] and counted.refused == []
}

test "a file that's replaced fails its block with a kind of its own, whenever that's noticed" {
  orchard = write_hill_and_river()
  lookups = each(1..=4)
  reports =
    race(() => accumulate(orchard, 0), lookups, () => replace_file("hill/0.csv", full_file()))
  expect reports[0].outcome == :failed(:replaced("hill/0.csv"))
  expect message(reports[0].outcome)
    == "hill/0.csv: the file was replaced during the call, so try again"
  expect_full_total(reports[1].outcome)

  // The second lookup is the third in all. If that noticed the change, hill's file isn't opened.
  expect Disk.open.calls.size == if lookups < 3 { 1 } else { 2 }

  for report in accumulate(orchard, 0) { expect_full_total(report.outcome) }
}

test "a file that's replaced fails its own block, and changes no other's seasons" {
  text = rows("2026-11-20 00:00", "2026-12-10 23:00")
  blocks = write_hill_and_river(text)
  orchard = [
    Planting { block: blocks[0], varieties: [Variety { name: "Mid", requirement: 1.5 }] },
    Planting { block: blocks[1], varieties: [Variety { name: "Late", requirement: 2.5 }] },
  ]
  reports = race(
    () => accumulate_by_season(orchard, 0, [three_days()]),
    each(1..=4),
    () => replace_file("hill/0.csv", with_headings(text)),
  )

  expect reports[0].outcome == :failed(:replaced("hill/0.csv"))
  expect reports[1].outcome is :counted(_)
  expect reports[1] == accumulate_by_season(orchard, 0, [three_days()])[1]
}

// The spare file's first lookup is the second in all.
test "a spare file that's replaced during the call fails its block as a main one would" {
  sim.set_max_delay(0ms)
  hill = write_block("hill", [full_rows()], [full_rows("8.0")])
  reports = race(
    () => accumulate([hill], 0),
    each(2..=4),
    () => replace_file("hill/spare/0.csv", with_headings("")),
  )

  expect reports[0].outcome == :failed(:replaced("hill/spare/0.csv"))
}

test "a file that's missing is unreadable, whenever it went" {
  orchard = write_hill_and_river()
  lookups = each(0..=4)
  if lookups == 0 { io.remove("hill/0.csv", durable: false) }
  reports = race(() => accumulate(orchard, 0), lookups, () => {
    if lookups > 0 { io.remove("hill/0.csv", durable: false) }
  })

  expect reports[0].outcome
    == :failed(:unreadable("hill/0.csv", "hill/0.csv: no such file or folder"))
  expect_full_total(reports[1].outcome)
}

test "a file that's moved to another block during the call doesn't count for that block" {
  orchard = [write_block("hill", [full_rows()]), write_block("river", [full_rows("20.0")])]
  reports = race(
    () => accumulate(orchard, 0),
    2,
    () => io.rename("hill/0.csv", "river/0.csv", durable: false),
  )

  expect reports[1].outcome == :failed(:replaced("river/0.csv"))
}

test "a file that a logger adds to during the call still counts" {
  Fs.write_file("a.csv", with_headings(rows("2026-12-01 00:00", "2026-12-01 23:00")))
  outcome =
    race(() => outcome_of(["a.csv"]), 1, () => { Fs.files["a.csv"].extend("2026-12-02 00:00,6\n") })

  expect chill_of(outcome).days.size == 2
}

// Files 0 and 1 are the first block's, 2 and 3 the second's, and 4 and 5 the third's.
const file_count = 6

type FileNumber = Int where 0 <= it < file_count

fn path_of(file: FileNumber) -> Path { "data/{file}.csv" }

// Each file has a day of its own, so a report shows which files it came from.
fn contents_of(file: FileNumber) -> Text { "time,temp_c\n{Hour.from_number(file * 24)},6\n" }

fn write_orchard() -> List<Block> {
  sim.set_max_delay(0ms)  // The disk takes no time, so a change can fall between any two steps.
  for file in 0..file_count { Fs.write_file("{path_of(file)}", contents_of(file)) }

  // Each test runs with only main files, and again with each block's second file as its spare.
  main_count = each(2, 1)
  List.filled_by(3, i => {
    paths: List<Text> = ["{path_of(2 * i)}", "{path_of(2 * i + 1)}"]
    Block { name: "block {i}", files: paths[..main_count], spare_files: paths[main_count..] }
  })
}

// A block keeps its total, or fails for one of its own files. It's told to try again only if that
// one was replaced, and that it's unreadable only if it may have been missing.
fn expect_unharmed(
  reports: [Report],
  undisturbed: [Report],
  replaced: [FileNumber],
  missing: [FileNumber],
) {
  for i, report in reports {
    expect undisturbed[i].outcome is :counted(_)
    match report.outcome {
      :failed(:replaced(path)) => expect has_own_path(replaced, i, path)
      :failed(:unreadable(path, _)) => expect has_own_path(missing, i, path)
      else => expect report == undisturbed[i]
    }
  }
}

fn has_own_path(files: [FileNumber], block: Int, path: Str) -> Bool {
  files.any(file => file / 2 == block and "{path_of(file)}" == path)
}

type How = move | swap | symbolic_link | hard_link

// After `delay` turns, the path `to` comes to lead to the file at `from`.
data Redirect { delay: u8, how: How, from: FileNumber, to: FileNumber }

type Redirects = List<Redirect> where it.size <= 4

// Lets the call take some steps. It takes one for each lookup, and a few for each read.
fn wait_turns(turns: u8) {
  for _ in 0..turns % 32 { _ = tasks.sleep(0s) }
}

fn Redirect.carry_out(self) {
  (from, to) = (path_of(@from), path_of(@to))
  match @how {
    :move => io.rename(from, to, durable: false)
    :swap => _ = io.swap(from, to, durable: false)
    :symbolic_link => {
      file_details.make_symlink_below(io.Folder.open_to_edit("data"), "link", "{@from}.csv")
      io.rename("data/link", to, durable: false)
    }
    :hard_link => {
      file_details.make_hard_link(from, "data/link")
      io.rename("data/link", to, durable: false)
    }
  }
}

// What's done before a path is first looked up can't be told from what was done before the call.
test "however files are moved or linked, a block gets its own total or none" (
  redirects: Redirects,
) {
  orchard = write_orchard()
  undisturbed = accumulate(orchard, 0)
  reports = race(() => accumulate(orchard, 0), file_count, () => {
    for redirect in redirects {
      wait_turns(redirect.delay)

      // An earlier step may have moved the file away, or left a link's name in use.
      redirect.carry_out() catch io.Error { reason: :missing | :exists, .. } {}
    }
  })

  // Either path may be left with no file, or with a link that leads nowhere.
  touched = redirects.flat_map(step => [step.from, step.to])
  replaced =
    redirects.flat_map(step => if step.how is :swap { [step.from, step.to] } else { [step.to] })
  expect_unharmed(reports, undisturbed, replaced, touched)
}

// Puts a new version in the file's place. The next new file gets the old inode, as on ext4. The
// fake disk only reuses that of a file that's removed.
fn sync(file: FileNumber) {
  Fs.write_file("data/new", contents_of(file))
  io.remove(path_of(file), durable: false)
  io.rename("data/new", path_of(file), durable: false)
}

test "a new file that gets another's old inode isn't taken for a shared file" {
  orchard = write_orchard()
  undisturbed = accumulate(orchard, 0)
  old_inode = io.stat(path_of(0))?.inode
  reports = race(() => accumulate(orchard, 0), 1, () => {
    sync(0)
    sync(5)
  })

  expect io.stat(path_of(5))?.inode == old_inode
  expect reports[0].outcome == :failed(:replaced("data/0.csv"))
  expect reports[1..] == undisturbed[1..]
}

test "a sync never fails the call, or a block whose files it left alone" (
  steps: List<(u8, FileNumber)>,
) {
  orchard = write_orchard()
  undisturbed = accumulate(orchard, 0)
  reports = race(() => accumulate(orchard, 0), 0, () => {
    // One run of a sync program replaces each file once at most.
    var synced = Set<FileNumber>()
    for (delay, file) in steps {
      wait_turns(delay)
      if synced.add(file) { sync(file) }
    }
  })

  // This sync removes a file before it puts the new one in its place.
  synced = steps.map(((_, file)) => file)
  expect_unharmed(reports, undisturbed, synced, synced)
}

test "a sync that renames new files into place never makes a block unreadable" (
  steps: List<(u8, FileNumber)>,
) {
  orchard = write_orchard()
  undisturbed = accumulate(orchard, 0)
  reports = race(() => accumulate(orchard, 0), 0, () => {
    for (delay, file) in steps {
      wait_turns(delay)
      replace_file(path_of(file), contents_of(file))
    }
  })

  expect_unharmed(reports, undisturbed, steps.map(((_, file)) => file), missing: [])
  expect accumulate(orchard, 0) == undisturbed
}
