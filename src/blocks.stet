// Reads one block's files and works out its chill. Nothing here sees any other block.

import io
import system
import tasks
import time
import ./gaps { Record }
import ./hours { Hour }
import ./merge { Conflict, Entry }
import ./seasons { History, Season }
import ./station { Fault }
import ./totals { Chill }
import ./varieties { Variety }
import ./spares

// An orchard block, and the paths of its station's files, in any order.
pub data Block {
  name: Text,
  files: List<Text>,
  // A spare logger's files, whose readings are taken for the hours that have none in `files`.
  spare_files: List<Text> = [],
}

// A block, and the varieties to judge by its chill, of which there may be none.
pub data Planting { block: Block, varieties: List<Variety> }

// A block's name, and what was found at each of its paths. The first `main_count` are main files,
// and the rest are spare. They're in one list so that every check of a block's files covers both.
pub data Listing { name: Text, files: List<File>, main_count: Size } where main_count <= files.size

pub data File { path: Text, lookup: Lookup }

// A line of a file, counted from 1.
pub data Place { path: Text, line: Size }

Place is Shown {
  fn text(self) -> Text { "{@path}:{@line}" }
}

// Why a block has no total.
pub type Problem =
  | unreadable(path: Text, reason: Text)
  | bad_line(place: Place, fault: Fault)
  // Two main rows, or two spare ones, give different temperatures for one hour.
  | conflict(hour: Hour, first: Place, second: Place)
  // The block has no files, main or spare, or they have only headings.
  | no_rows
  // The path came to lead to a different file during the call, so another call may succeed.
  | replaced(path: Text)

Problem is Shown {
  fn text(self) -> Text {
    match self {
      :unreadable(_, reason) => reason
      :bad_line(place, fault) => "{place}: {fault}"
      :conflict(hour, first, second) =>
        "{first} and {second} give different temperatures for {hour}"
      :no_rows => "there are no rows to count"
      :replaced(path) => "{path}: the file was replaced during the call, so try again"
    }
  }
}

// A block gets a total only if all of its files could be used.
pub type Outcome = counted(Chill) | failed(Problem)

pub fn count(block: Listing, utc_offset_minutes: time.Offset) -> Outcome fails NoAnswer {
  // **The block gets the chill of its own record, or the problem that reading it had.**
  claim before read_record(given, _) { given == block }
  claim before totals.accumulate(record) { last read_record returned found and found == record }
  claim if succeeds and result is :counted(chill) {
    last totals.accumulate returned accumulated and identical(chill, accumulated)
  }

  claim if succeeds and result is :counted(_) { was_all_found(block) }
  claim if succeeds and result is :failed(:replaced(path)) { was_replaced(block, path) }
  claim never uses files except [read_record]

  record = read_record(block, utc_offset_minutes) catch Problem(problem) { return :failed(problem) }
  :counted(totals.accumulate(record))
}

// A block gets its seasons only if all of its files could be used, even those outside every season.
pub type HistoryOutcome = counted(History) | failed(Problem)

pub fn count_by_season(
  block: Listing,
  utc_offset_minutes: time.Offset,
  asked: [Season],
  varieties: [Variety],
) -> HistoryOutcome fails NoAnswer {
  proved require seasons.can_be_counted(asked, varieties)

  // **The block gets the seasons of its own record, or the problem that reading it had.**
  claim before read_record(given, _) { given == block }
  claim before seasons.accumulate(record, counted, judged) {
    last read_record returned found
      and found == record
      and counted == asked
      and identical(judged, varieties)
  }

  claim if succeeds and result is :counted(history) {
    last seasons.accumulate returned accumulated and identical(history, accumulated)
  }

  claim if succeeds and result is :counted(_) { was_all_found(block) }
  claim if succeeds and result is :failed(:replaced(path)) { was_replaced(block, path) }
  claim never uses files except [read_record]

  record = read_record(block, utc_offset_minutes) catch Problem(problem) { return :failed(problem) }
  :counted(seasons.accumulate(record, asked, varieties))
}

fn read_record(block: Listing, utc_offset_minutes: time.Offset) -> Record fails Problem | NoAnswer {
  // **Only its own readings.**
  claim before read_file(file) { block.files.has(file) }
  claim if succeeds { was_all_found(block) }
  claim never uses files except [read_file]

  // **A file is parsed as this block's,** so a row that names another is refused.
  claim before station.parse(text, name, _) {
    name == block.name and last read_file returned contents and contents == text
  }

  // **The main files' rows are backed up by the spare files',** and never the other way around.
  claim if succeeds {
    last spares.back_up(usual, backup) returned some(joined)
      and joined == result
      and is_record_of(block.files[..block.main_count], usual)
      and is_record_of(block.files[block.main_count..], backup)
  }

  // **It's told to try again only if one of its own files was found to be replaced.**
  claim if fails Problem.replaced(path) { was_replaced(block, path) }

  main_files = block.files[..block.main_count]
  spare_files = block.files[block.main_count..]

  // Every file is read before any rows are compared, so a bad one is reported before a conflict.
  main_entries = read_entries(main_files, block.name, utc_offset_minutes)
  spare_entries = read_entries(spare_files, block.name, utc_offset_minutes)
  main = merge_entries(main_entries, main_files)
  spare = merge_entries(spare_entries, spare_files)
  spares.back_up(main, spare) else fail Problem.no_rows
}

fn read_entries(files: [File], block: Str, utc_offset_minutes: time.Offset) -> List<Entry>
    fails Problem | NoAnswer {
  // **Every row of every file counts,** even one with no reading, and nothing else does.
  claim before read_file(file) { files.has(file) }
  claim if succeeds {
    are_the_parsed_rows(result) and every file in files { was_parsed(file) }
  }

  var entries = List<Entry>()
  for i, file in files {
    invariant are_the_parsed_rows(entries)

    rows = station.parse(read_file(file), block, utc_offset_minutes) catch station.BadLine(bad) {
      fail Problem.bad_line(Place { path: file.path, line: bad.line }, bad.fault)
    }

    for row in rows { entries.push(Entry { file: i, row }) }
  }

  entries
}

fn merge_entries(entries: [Entry], files: [File]) -> Record? fails Problem {
  merge.merge(entries) catch Conflict { first, second } {
    hour = Hour.from_number(first.row.hour)
    fail Problem.conflict(hour, place_of(first, files), place_of(second, files))
  }
}

fn place_of(entry: Entry, files: [File]) -> Place {
  Place { path: files[entry.file].path, line: entry.row.line }
}

// Reads the file that was looked up, and no other. One that wasn't could be another block's.
fn read_file(file: File) -> Text fails Problem | NoAnswer {
  claim before io.open(path) { last to_path(file.path) returned given and given == path }
  claim before io.File.read_all(opened, _) {
    last io.File.stat(opened) returned stat
      and file.lookup == :found(FileId { device: stat.device, inode: stat.inode })
  }

  claim if succeeds {
    file.lookup is :found(_)
      and last io.File.read_all returned contents
      and result == contents.utf8_lossy()
  }

  // **It's called replaced just when a different file was found there,** earlier or once it's open.
  claim (fails Problem.replaced(_))
    == (file.lookup is :replaced or any io.File.stat returned stat {
      file.lookup != :found(FileId { device: stat.device, inode: stat.inode })
    })

  claim if fails Problem.replaced(path) { path == file.path }
  claim never uses files except [io.open, io.File.stat, io.File.read_all]

  id = match file.lookup {
    :found(id) => id
    :unknown(reason) => fail Problem.unreadable(file.path, reason)
    :replaced => fail Problem.replaced(file.path)
  }

  give_way()

  {
    opened = io.open(to_path(file.path))
    if id_of(opened.stat()) != id { fail Problem.replaced(file.path) }

    // Loggers often write a degree sign in Latin-1, in the heading of a column that isn't used.
    opened.read_all().utf8_lossy()
  } catch io.Error(e) {
    if e.reason is :canceled { fail NoAnswer {} }
    fail Problem.unreadable(file.path, e.unquoted())
  }
}

// What identifies a file, whichever path or link leads to it.
pub data FileId { device: Int, inode: Int }

fn id_of(stat: io.Stat) -> FileId { FileId { device: stat.device, inode: stat.inode } }

// What was found at one of a block's paths. It's `replaced` if two lookups found different files.
pub type Lookup = found(FileId) | unknown(reason: Text) | replaced

pub fn look_up(path: Str) -> Lookup fails NoAnswer {
  claim before io.stat(opened) { last to_path(path) returned given and given == opened }
  claim if succeeds and result is :found(id) {
    last io.stat returned some(stat) and stat.device == id.device and stat.inode == id.inode
  }

  claim if succeeds { result is not :replaced }

  give_way()
  found = io.stat(to_path(path)) catch e { return :unknown(e.unquoted()) }
  stat = found else return :unknown(io.Error { path, reason: :missing }.unquoted())
  :found(id_of(stat))
}

// File operations block the caller's thread, so this hands it back between them, once the call has
// held it for a millisecond.
fn give_way() fails NoAnswer {
  if not tasks.yield_now() { fail NoAnswer {} }
}

// The app that calls the library chooses the files, and it could read any of them itself.
fn to_path(path: Str) -> Path { system.any_path(path) }

// The terms of the claims above.

spec fn was_all_found(block: Listing) -> Bool {
  every file in block.files { file.lookup is :found(_) }
}

spec fn was_replaced(block: Listing, path: Str) -> Bool {
  any read_file(file) failed Problem.replaced(_) { block.files.has(file) and file.path == path }
}

// It's what merging the rows of just these files gave.
spec fn is_record_of(files: [File], record: Record?) -> Bool {
  any read_entries(given, _, _) returned entries {
    given == files
      and any merge.merge(merged) returned found { merged == entries and found == record }
  }
}

spec fn was_parsed(file: File) -> Bool {
  any read_file(given) returned contents {
    given == file and station.parse(text: contents) returned _
  }
}

// The entries hold each row that has been parsed so far, and no other.
spec fn are_the_parsed_rows(entries: [Entry]) -> Bool {
  (every station.parse returned rows {
    every row in rows {
      any entry in entries { entry.row == row }
    }
  })
    and every entry in entries {
      any station.parse returned rows { rows.has(entry.row) }
    }
}
