// Accumulates winter chill for the blocks of an orchard, from their weather stations' hourly files.

import time
import ./src/blocks { Block, Outcome }

// The result for one block.
pub data Report { block: Text, outcome: Outcome }

// A mistake in the list of blocks, which could put one block's readings under another's name.
pub type Mixup =
  | repeated_name(Text)
  // One file is listed for two blocks, by the same path or through another that leads to it.
  | shared_file(path: Text, first_block: Text, second_block: Text)

Mixup is Shown {
  fn text(self) -> Text {
    match self {
      :repeated_name(name) => "two blocks are named {name}"
      :shared_file(path, first, second) => "{path} is listed for both {first} and {second}"
    }
  }
}

// Reads each block's files, and returns a report for each block, in the same order. A problem in
// one block's files doesn't affect the others.
//
// `utc_offset_minutes` is the orchard's standard time, such as -480 in California. Days and hours
// are reported on that clock, and a time in a file is read on it unless it has its own offset.
//
// A call that is canceled gives no reports.
export fn accumulate(orchard: [Block], utc_offset_minutes: time.Offset) waits -> List<Report>
    fails Mixup | NoAnswer {
  // **Only its own readings.** Each report is what `count` returned for that block alone.
  claim if succeeds { result.size == orchard.size }
  claim if succeeds {
    every i, report in result {
      report.block == orchard[i].name and any blocks.count(block, _) returned outcome {
        block == orchard[i] and identical(outcome, report.outcome)
      }
    }
  }

  check_separate(orchard)

  var reports = List<Report>()
  for block in orchard {
    reports.push(Report { block: block.name, outcome: blocks.count(block, utc_offset_minutes) })
  }

  reports
}

fn check_separate(orchard: [Block]) fails Mixup | NoAnswer {
  var names = Set<Text>(), owners = Map<Text, Text>()
  for block in orchard {
    if not names.add(block.name) { fail Mixup.repeated_name(block.name) }

    for path in block.files {
      owner = owners.get_or_insert(blocks.identify_file(path), block.name)
      if owner != block.name { fail Mixup.shared_file(path, owner, block.name) }
    }
  }
}
