// Changes an orchard's files while a call is under way, as a logger or a sync program might.

import file_details
import io
import sim
import system { FakeDisk }
import tasks
import /chill { Report, accumulate }
import /src/blocks { Block }
import /src/hours { Hour }

with Fs, Disk, FileInfo, FileControl = FakeDisk.new()

// Files 0 and 1 are the first block's, 2 and 3 the second's, and 4 and 5 the third's.
const file_count = 6

type FileNumber = Int where 0 <= it < file_count

fn path_of(file: FileNumber) -> Path { "data/{file}.csv" }

// Each file has a day of its own, so a report shows which files it came from.
fn contents_of(file: FileNumber) -> Text { "time,temp_c\n{Hour.from_number(file * 24)},6\n" }

fn write_orchard() -> List<Block> {
  sim.set_max_delay(0ms)  // The disk takes no time, so a change can fall between any two steps.
  for file in 0..file_count { Fs.write_file("{path_of(file)}", contents_of(file)) }

  // Each test runs with only main files, and again with each block's second file as its spare.
  main_count = each(2, 1)
  List.filled_by(3, i => {
    paths: List<Text> = ["{path_of(2 * i)}", "{path_of(2 * i + 1)}"]
    Block { name: "block {i}", files: paths[..main_count], spare_files: paths[main_count..] }
  })
}

// A block keeps its total, or fails for one of its own files. It's told to try again only if that
// one was replaced, and that it's unreadable only if it may have been missing.
fn expect_unharmed(
  reports: [Report],
  undisturbed: [Report],
  replaced: [FileNumber],
  missing: [FileNumber],
) {
  for i, report in reports {
    expect undisturbed[i].outcome is :counted(_)
    match report.outcome {
      :failed(:replaced(path)) => expect has_own_path(replaced, i, path)
      :failed(:unreadable(path, _)) => expect has_own_path(missing, i, path)
      else => expect report == undisturbed[i]
    }
  }
}

fn has_own_path(files: [FileNumber], block: Int, path: Str) -> Bool {
  files.any(file => file / 2 == block and "{path_of(file)}" == path)
}

type How = move | swap | symbolic_link | hard_link

// After `delay` turns, the path `to` comes to lead to the file at `from`.
data Redirect { delay: u8, how: How, from: FileNumber, to: FileNumber }

type Redirects = List<Redirect> where it.size <= 4

// Lets the call take some steps. It takes one for each lookup, and a few for each read.
fn wait_turns(turns: u8) {
  for _ in 0..turns % 32 { _ = tasks.sleep(0s) }
}

fn Redirect.carry_out(self) {
  (from, to) = (path_of(@from), path_of(@to))
  match @how {
    :move => io.rename(from, to, durable: false)
    :swap => _ = io.swap(from, to, durable: false)
    :symbolic_link => {
      file_details.make_symlink_below(io.Folder.open_to_edit("data"), "link", "{@from}.csv")
      io.rename("data/link", to, durable: false)
    }
    :hard_link => {
      file_details.make_hard_link(from, "data/link")
      io.rename("data/link", to, durable: false)
    }
  }
}

// What's done before a path is first looked up can't be told from what was done before the call.
test "however files are moved or linked, a block gets its own total or none" (
  redirects: Redirects,
) {
  orchard = write_orchard()
  undisturbed = accumulate(orchard, 0)
  earlier_lookups = FileInfo.stat.calls.size
  (reports, _) = tasks.all(
    () => accumulate(orchard, 0),
    () => {
      while FileInfo.stat.calls.size < earlier_lookups + file_count { _ = tasks.sleep(0s) }
      for redirect in redirects {
        wait_turns(redirect.delay)

        // An earlier step may have moved the file away, or left a link's name in use.
        redirect.carry_out() catch io.Error { reason: :missing | :exists, .. } {}
      }
    },
  )

  // Either path may be left with no file, or with a link that leads nowhere.
  touched = redirects.flat_map(step => [step.from, step.to])
  replaced =
    redirects.flat_map(step => if step.how is :swap { [step.from, step.to] } else { [step.to] })
  expect_unharmed(reports, undisturbed, replaced, touched)
}

// Puts a new version in the file's place. The next new file gets the old inode, as on ext4. The
// fake disk only reuses that of a file that's removed.
fn sync(file: FileNumber) {
  Fs.write_file("data/new", contents_of(file))
  io.remove(path_of(file), durable: false)
  io.rename("data/new", path_of(file), durable: false)
}

test "a new file that gets another's old inode isn't taken for a shared file" {
  orchard = write_orchard()
  undisturbed = accumulate(orchard, 0)
  old_inode = io.stat(path_of(0))?.inode
  earlier_lookups = FileInfo.stat.calls.size
  (reports, _) = tasks.all(
    () => accumulate(orchard, 0),
    () => {
      while FileInfo.stat.calls.size == earlier_lookups { _ = tasks.sleep(0s) }
      sync(0)
      sync(5)
    },
  )

  expect io.stat(path_of(5))?.inode == old_inode
  expect reports[0].outcome == :failed(:replaced("data/0.csv"))
  expect reports[1..] == undisturbed[1..]
}

test "a sync never fails the call, or a block whose files it left alone" (
  steps: List<(u8, FileNumber)>,
) {
  orchard = write_orchard()
  undisturbed = accumulate(orchard, 0)
  (reports, _) = tasks.all(
    () => accumulate(orchard, 0),
    () => {
      // One run of a sync program replaces each file once at most.
      var synced = Set<FileNumber>()
      for (delay, file) in steps {
        wait_turns(delay)
        if synced.add(file) { sync(file) }
      }
    },
  )

  // This sync removes a file before it puts the new one in its place.
  synced = steps.map(((_, file)) => file)
  expect_unharmed(reports, undisturbed, synced, synced)
}

test "a sync that renames new files into place never makes a block unreadable" (
  steps: List<(u8, FileNumber)>,
) {
  orchard = write_orchard()
  undisturbed = accumulate(orchard, 0)
  (reports, _) = tasks.all(
    () => accumulate(orchard, 0),
    () => {
      for (delay, file) in steps {
        wait_turns(delay)
        Fs.write_file("data/new", contents_of(file))
        io.rename("data/new", path_of(file), durable: false)
      }
    },
  )

  expect_unharmed(reports, undisturbed, steps.map(((_, file)) => file), missing: [])
  expect accumulate(orchard, 0) == undisturbed
}
