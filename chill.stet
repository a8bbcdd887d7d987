// Accumulates winter chill for the blocks of an orchard, from their weather stations' hourly files.

import time
import ./src/blocks { Block, Outcome }

// The result for one block.
pub data Report { block: Text, outcome: Outcome }

// Reads each block's files, and returns a report for each block, in the same order. A problem in
// one block's files doesn't affect the others.
//
// `utc_offset_minutes` is the orchard's standard time, such as -480 in California. Days and hours
// are reported on that clock, and a time in a file is read on it unless it has its own offset.
//
// Fails with NoAnswer if the call is canceled.
export fn accumulate(orchard: [Block], utc_offset_minutes: time.Offset) waits -> List<Report>
    fails NoAnswer {
  // **Only its own readings.** Each report is what `count` returned for that block alone.
  claim if succeeds { result.size == orchard.size }
  claim if succeeds {
    every i, report in result {
      report.block == orchard[i].name and any blocks.count(block, _) returned outcome {
        block == orchard[i] and identical(outcome, report.outcome)
      }
    }
  }

  var reports = List<Report>()
  for block in orchard {
    reports.push(Report { block: block.name, outcome: blocks.count(block, utc_offset_minutes) })
  }

  reports
}
