// Reads one block's files into its record. Nothing here sees any other block.

import time
import ./gaps { Record }
import ./hours { Hour }
import ./listings { File, Listing, read_file }
import ./merge { Conflict, Entry }
import ./problems { Place, Problem }
import ./spares
import ./station

pub fn read_record(listing: Listing, utc_offset_minutes: time.Offset) -> Record
    fails Problem | NoAnswer {
  // **Only its own readings.**
  claim before read_file(file) { listing.files.has(file) }
  claim if succeeds { was_all_found(listing) }
  claim never uses files except [read_file]

  // **A file is parsed as this block's,** so a row that names another is refused.
  claim before station.parse(text, name, _) {
    name == listing.name and last read_file returned contents and contents == text
  }

  // **The main files' rows are backed up by the spare files',** and never the other way around.
  claim if succeeds {
    last spares.back_up(main_record, spare_record) returned some(joined)
      and joined == result
      and is_record_of(listing.files[..listing.main_count], main_record)
      and is_record_of(listing.files[listing.main_count..], spare_record)
  }

  // **It's told to try again only if one of its own files was found to be replaced.**
  claim if fails Problem.replaced(path) { was_replaced(listing, path) }

  main_files = listing.files[..listing.main_count]
  spare_files = listing.files[listing.main_count..]

  // Every file is read before any rows are compared, so a bad one is reported before a conflict.
  main_entries = read_entries(main_files, listing.name, utc_offset_minutes)
  spare_entries = read_entries(spare_files, listing.name, utc_offset_minutes)
  main_record = merge_entries(main_entries, main_files)
  spare_record = merge_entries(spare_entries, spare_files)
  spares.back_up(main_record, spare_record) else fail Problem.no_rows
}

fn read_entries(files: [File], block_name: Str, utc_offset_minutes: time.Offset) -> List<Entry>
    fails Problem | NoAnswer {
  // **Every row of every file counts,** even one with no reading, and nothing else does.
  claim before read_file(file) { files.has(file) }
  claim if succeeds {
    are_the_parsed_rows(result) and every file in files { was_parsed(file) }
  }

  var entries = List<Entry>()
  for i, file in files {
    invariant are_the_parsed_rows(entries)

    text = read_file(file)
    rows = station.parse(text, block_name, utc_offset_minutes) catch station.BadLine(bad) {
      fail Problem.bad_line(Place { path: file.path, line: bad.line }, bad.fault)
    }

    for row in rows { entries.push(Entry { file: i, row }) }
  }

  entries
}

fn merge_entries(entries: [Entry], files: [File]) -> Record? fails Problem {
  merge.merge(entries) catch Conflict { first, second } {
    hour = Hour.from_number(first.row.hour)
    fail Problem.conflict(hour, place_of(first, files), place_of(second, files))
  }
}

fn place_of(entry: Entry, files: [File]) -> Place {
  Place { path: files[entry.file].path, line: entry.row.line }
}

// The terms of the claims above.

pub spec fn was_all_found(listing: Listing) -> Bool {
  every file in listing.files { file.lookup is :found(_) }
}

pub spec fn was_replaced(listing: Listing, path: Str) -> Bool {
  any read_file(file) failed Problem.replaced(_) { listing.files.has(file) and file.path == path }
}

// It's what merging the rows of just these files gave.
spec fn is_record_of(files: [File], record: Record?) -> Bool {
  any read_entries(given, _, _) returned entries {
    given == files
      and any merge.merge(merged) returned found { merged == entries and found == record }
  }
}

spec fn was_parsed(file: File) -> Bool {
  any read_file(given) returned contents {
    given == file and station.parse(text: contents) returned _
  }
}

// The entries hold each row that has been parsed so far, and no other.
spec fn are_the_parsed_rows(entries: [Entry]) -> Bool {
  (every station.parse returned rows {
    every row in rows {
      any entry in entries { entry.row == row }
    }
  })
    and every entry in entries {
      any station.parse returned rows { rows.has(entry.row) }
    }
}
