// Reads one block's files and works out its chill. Nothing here sees any other block.

import tasks
import time
import ./gaps { Record }
import ./hours { Hour }
import ./listings { File, Listing, read_file }
import ./merge { Conflict, Entry }
import ./problems { Place, Problem }
import ./seasons { History, Season }
import ./spares
import ./station { Fault }
import ./totals { Chill }
import ./varieties { Variety }

// An orchard block, and the paths of its station's files, in any order.
pub data Block {
  name: Text,
  files: List<Text>,
  // A spare logger's files, whose readings are taken for the hours that have none in `files`.
  spare_files: List<Text> = [],
}

// A block, and the varieties to judge by its chill, of which there may be none.
pub data Planting { block: Block, varieties: List<Variety> }

// A block gets a total only if all of its files could be used.
pub type Outcome = counted(Chill) | failed(Problem)

pub fn count(block: Listing, utc_offset_minutes: time.Offset) -> Outcome fails NoAnswer {
  // **The block gets the chill of its own record, or the problem that reading it had.**
  claim before read_record(given, _) { given == block }
  claim before totals.accumulate(record) { last read_record returned found and found == record }
  claim if succeeds and result is :counted(chill) {
    last totals.accumulate returned accumulated and identical(chill, accumulated)
  }

  claim if succeeds and result is :counted(_) { was_all_found(block) }
  claim if succeeds and result is :failed(:replaced(path)) { was_replaced(block, path) }
  claim never uses files except [read_record]

  record = read_record(block, utc_offset_minutes) catch Problem(problem) { return :failed(problem) }

  :counted(totals.accumulate(record))
}

// A block gets its seasons only if all of its files could be used, even those outside every season.
pub type HistoryOutcome = counted(History) | failed(Problem)

pub fn count_by_season(
  block: Listing,
  utc_offset_minutes: time.Offset,
  asked: [Season],
  varieties: [Variety],
) -> HistoryOutcome fails NoAnswer {
  proved require seasons.can_be_counted(asked, varieties)

  // **The block gets the seasons of its own record, or the problem that reading it had.**
  claim before read_record(given, _) { given == block }
  claim before seasons.accumulate(record, counted, judged) {
    last read_record returned found
      and found == record
      and counted == asked
      and identical(judged, varieties)
  }

  claim if succeeds and result is :counted(history) {
    last seasons.accumulate returned accumulated and identical(history, accumulated)
  }

  claim if succeeds and result is :counted(_) { was_all_found(block) }
  claim if succeeds and result is :failed(:replaced(path)) { was_replaced(block, path) }
  claim never uses files except [read_record]

  record = read_record(block, utc_offset_minutes) catch Problem(problem) { return :failed(problem) }

  :counted(seasons.accumulate(record, asked, varieties))
}

fn read_record(block: Listing, utc_offset_minutes: time.Offset) -> Record fails Problem | NoAnswer {
  // **Only its own readings.**
  claim before read_file(file) { block.files.has(file) }
  claim if succeeds { was_all_found(block) }
  claim never uses files except [read_file]

  // **A file is parsed as this block's,** so a row that names another is refused.
  claim before station.parse(text, name, _) {
    name == block.name and last read_file returned contents and contents == text
  }

  // **The main files' rows are backed up by the spare files',** and never the other way around.
  claim if succeeds {
    last spares.back_up(usual, backup) returned some(joined)
      and joined == result
      and is_record_of(block.files[..block.main_count], usual)
      and is_record_of(block.files[block.main_count..], backup)
  }

  // **It's told to try again only if one of its own files was found to be replaced.**
  claim if fails Problem.replaced(path) { was_replaced(block, path) }

  main_files = block.files[..block.main_count]
  spare_files = block.files[block.main_count..]

  // Every file is read before any rows are compared, so a bad one is reported before a conflict.
  main_entries = read_entries(main_files, block.name, utc_offset_minutes)
  spare_entries = read_entries(spare_files, block.name, utc_offset_minutes)
  main = merge_entries(main_entries, main_files)
  spare = merge_entries(spare_entries, spare_files)
  spares.back_up(main, spare) else fail Problem.no_rows
}

fn read_entries(files: [File], block: Str, utc_offset_minutes: time.Offset) -> List<Entry>
    fails Problem | NoAnswer {
  // **Every row of every file counts,** even one with no reading, and nothing else does.
  claim before read_file(file) { files.has(file) }
  claim if succeeds {
    are_the_parsed_rows(result) and every file in files { was_parsed(file) }
  }

  var entries = List<Entry>()
  for i, file in files {
    invariant are_the_parsed_rows(entries)

    rows = station.parse(read_file(file), block, utc_offset_minutes) catch station.BadLine(bad) {
      fail Problem.bad_line(Place { path: file.path, line: bad.line }, bad.fault)
    }

    for row in rows { entries.push(Entry { file: i, row }) }
  }

  entries
}

fn merge_entries(entries: [Entry], files: [File]) -> Record? fails Problem {
  merge.merge(entries) catch Conflict { first, second } {
    hour = Hour.from_number(first.row.hour)
    fail Problem.conflict(hour, place_of(first, files), place_of(second, files))
  }
}

fn place_of(entry: Entry, files: [File]) -> Place {
  Place { path: files[entry.file].path, line: entry.row.line }
}

// The terms of the claims above.

spec fn was_all_found(block: Listing) -> Bool {
  every file in block.files { file.lookup is :found(_) }
}

spec fn was_replaced(block: Listing, path: Str) -> Bool {
  any read_file(file) failed Problem.replaced(_) { block.files.has(file) and file.path == path }
}

// It's what merging the rows of just these files gave.
spec fn is_record_of(files: [File], record: Record?) -> Bool {
  any read_entries(given, _, _) returned entries {
    given == files
      and any merge.merge(merged) returned found { merged == entries and found == record }
  }
}

spec fn was_parsed(file: File) -> Bool {
  any read_file(given) returned contents {
    given == file and station.parse(text: contents) returned _
  }
}

// The entries hold each row that has been parsed so far, and no other.
spec fn are_the_parsed_rows(entries: [Entry]) -> Bool {
  (every station.parse returned rows {
    every row in rows {
      any entry in entries { entry.row == row }
    }
  })
    and every entry in entries {
      any station.parse returned rows { rows.has(entry.row) }
    }
}
