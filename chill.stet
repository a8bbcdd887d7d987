// Accumulates winter chill for the blocks of an orchard, from their weather stations' hourly files.

import time
import ./src/blocks { Block, FileId, Lookup, Outcome, Problem }

// The result for one block.
pub data Report { block: Text, outcome: Outcome }

// A mistake in the list of blocks, which could put one block's readings under another's name.
pub type Mixup =
  | repeated_name(Text)
  // One file is listed for two blocks, by the same path or through another that leads to it.
  | shared_file(path: Text, first_block: Text, second_block: Text)

Mixup is Shown {
  fn text(self) -> Text {
    match self {
      :repeated_name(name) => "two blocks are named {name}"
      :shared_file(path, first, second) => "{path} is listed for both {first} and {second}"
    }
  }
}

// Reads each block's files, and returns a report for each block, in the same order. A problem in
// one block's files doesn't affect the others.
//
// `utc_offset_minutes` is the orchard's standard time, such as -480 in California. Days and hours
// are reported on that clock, and a time in a file is read on it unless it has its own offset.
//
// A call that is canceled gives no reports.
export fn accumulate(orchard: [Block], utc_offset_minutes: time.Offset) waits -> List<Report>
    fails Mixup | NoAnswer {
  // **Only its own readings.** Each report is what `count` returned for that block alone, unless
  // one of its files couldn't be looked up.
  claim if succeeds { result.size == orchard.size }
  claim if succeeds {
    every i, report in result {
      report.block == orchard[i].name and is_outcome_of(orchard[i], report.outcome)
    }
  }

  listings = orchard.map(block => look_up_files(block))
  prove every i, listing in listings { lists(listing, orchard[i]) }
  check_separate(listings)

  var reports = List<Report>()
  for i, block in orchard {
    invariant reports.size == i
    invariant every j, report in reports {
      report.block == orchard[j].name and is_outcome_of(orchard[j], report.outcome)
    }

    // A file that wasn't identified could be another block's, even if it can be read now.
    outcome = if listings[i].first_unknown() is some(problem) {
      Outcome.failed(problem)
    } else {
      blocks.count(block, utc_offset_minutes)
    }

    reports.push(Report { block: block.name, outcome })
  }

  reports
}

// A block's name, and what was found at each of its paths.
data Listing { name: Text, files: List<File> }
data File { path: Text, lookup: Lookup }

fn look_up_files(block: Block) -> Listing fails NoAnswer {
  claim if succeeds { lists(result, block) }

  Listing {
    name: block.name,
    files: block.files.map(path => File { path, lookup: blocks.look_up(path) }),
  }
}

fn Listing.first_unknown(self) -> Problem? {
  claim (result is none) == @files.all(file => file.lookup is :found(_))
  claim if result is some(problem) {
    problem is :unreadable(path, reason) and @files.has(File { path, lookup: :unknown(reason) })
  }

  for file in @files {
    if file.lookup is :unknown(reason) { return Problem.unreadable(file.path, reason) }
  }

  none
}

fn check_separate(listings: [Listing]) fails Mixup {
  // Paths are compared too, since a logger may create or replace a file between two lookups.
  var names = Set<Text>(), by_path = Map<Text, Text>(), by_id = Map<FileId, Text>()
  for listing in listings {
    if not names.add(listing.name) { fail Mixup.repeated_name(listing.name) }

    for file in listing.files {
      path_owner = by_path.get_or_insert(file.path, listing.name)
      if path_owner != listing.name { fail Mixup.shared_file(file.path, path_owner, listing.name) }

      :found(id) = file.lookup else continue
      id_owner = by_id.get_or_insert(id, listing.name)
      if id_owner != listing.name { fail Mixup.shared_file(file.path, id_owner, listing.name) }
    }
  }
}

// The terms of the claims above.

spec fn was_looked_up(file: File) -> Bool {
  any blocks.look_up(path) returned lookup { path == file.path and lookup == file.lookup }
}

spec fn lists(listing: Listing, block: Block) -> Bool {
  listing.name == block.name
    and listing.files.size == block.files.size
    and every i, file in listing.files { file.path == block.files[i] and was_looked_up(file) }
}

spec fn is_outcome_of(block: Block, outcome: Outcome) -> Bool {
  was_counted = any blocks.count(given, _) returned counted {
    given == block and identical(counted, outcome)
  }

  was_counted
    or (outcome is :failed(:unreadable(path, reason))
      and block.files.has(path)
      and was_looked_up(File { path, lookup: :unknown(reason) }))
}
