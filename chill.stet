// Accumulates winter chill for the blocks of an orchard, from their weather stations' hourly files.

import time
import ./src/blocks { Block, Planting }
import ./src/hours
import ./src/listings { lists, look_up_orchard, paths_of }
import ./src/mixups { Mixup, check_separate }
import ./src/outcomes { HistoryOutcome, Outcome }
import ./src/problems { Problem }
import ./src/requests { BadRequest, check_seasons, check_varieties }
import ./src/seasons { Season }

// The result for one block.
pub data Report { block: Text, outcome: Outcome }

// Reads each block's files, and returns a report for each block, in the same order. A problem in
// one block's files doesn't affect the others.
//
// `utc_offset_minutes` is the orchard's standard time, such as -480 in California. Days and hours
// are reported on that clock, and a time in a file is read on it unless it has its own offset.
//
// A call that is canceled gives no reports.
export fn accumulate(orchard: [Block], utc_offset_minutes: time.Offset) waits -> List<Report>
    fails Mixup | NoAnswer {
  // **Only its own readings.** Each report is what `count` returned for that block alone.
  claim if succeeds { result.size == orchard.size }
  claim if succeeds {
    every i, report in result {
      report.block == orchard[i].name and is_outcome_of(orchard[i], report.outcome)
    }
  }

  // **No file counts for two blocks.**
  claim if succeeds {
    every i in 0..orchard.size {
      every j in 0..i {
        are_listed_apart(orchard[j], orchard[i])
          and if result[j].outcome is :counted(_) and result[i].outcome is :counted(_) {
            were_found_apart(orchard[j], orchard[i])
          }
      }
    }
  }

  // **Even a block that fails has its files checked** against every other block's.
  claim if succeeds {
    last check_separate(checked) returned _
      and checked.size == orchard.size
      and every i, listing in checked { lists(listing, orchard[i]) }
  }

  // **The files that are read are the ones that were found apart.**
  claim before outcomes.count(listing, _) {
    last check_separate(checked) returned _ and checked.has(listing)
  }

  // **A block is told to try again only for a file of its own.** Naming the read that failed also
  // keeps the proof short.
  claim if succeeds {
    every i, report in result {
      if report.outcome is :failed(:replaced(path)) {
        paths_of(orchard[i]).has(path) and listings.read_file failed Problem.replaced(_)
      }
    }
  }

  // **Every time is read on the orchard's clock.**
  claim before hours.parse(_, offset) { offset == utc_offset_minutes }

  claim never uses files except [listings.look_up, outcomes.count]

  found = look_up_orchard(orchard)
  check_separate(found)

  var reports = List<Report>()
  for i, block in orchard {
    invariant reports.size == i
    invariant every j, report in reports {
      report.block == orchard[j].name and is_outcome_of(orchard[j], report.outcome)
    }

    invariant every j, report in reports {
      if report.outcome is :counted(_) {
        every file in found[j].files { file.lookup is :found(_) }
      }
    }

    outcome = outcomes.count(found[i], utc_offset_minutes)
    reports.push(Report { block: block.name, outcome })
  }

  reports
}

// The result for one block, by season.
pub data HistoryReport { block: Text, outcome: HistoryOutcome }

// Reads each block's files as `accumulate` does, counts each season from zero, and says whether
// each of the block's varieties had enough chill in it. Seasons may overlap, repeat and come in any
// order. The reports follow the order of the blocks, seasons and varieties.
export fn accumulate_by_season(
  orchard: [Planting],
  utc_offset_minutes: time.Offset,
  seasons: [Season],
) waits -> List<HistoryReport> fails BadRequest | Mixup | NoAnswer {
  // **Only its own readings,** and its own varieties.
  claim if succeeds { result.size == orchard.size }
  claim if succeeds {
    every i, report in result {
      report.block == orchard[i].block.name and is_history_of(orchard[i], report.outcome)
    }
  }

  claim before outcomes.count_by_season(_, _, asked, _) { asked == seasons }

  // **No file counts for two blocks.**
  claim if succeeds {
    every i in 0..orchard.size {
      every j in 0..i {
        are_listed_apart(orchard[j].block, orchard[i].block)
          and if result[j].outcome is :counted(_) and result[i].outcome is :counted(_) {
            were_found_apart(orchard[j].block, orchard[i].block)
          }
      }
    }
  }

  // **Even a block that fails has its files checked** against every other block's.
  claim if succeeds {
    last check_separate(checked) returned _
      and checked.size == orchard.size
      and every i, listing in checked { lists(listing, orchard[i].block) }
  }

  // **The files that are read are the ones that were found apart.**
  claim before outcomes.count_by_season(listing, _, _, _) {
    last check_separate(checked) returned _ and checked.has(listing)
  }

  // **A block is told to try again only for a file of its own.**
  claim if succeeds {
    every i, report in result {
      if report.outcome is :failed(:replaced(path)) {
        paths_of(orchard[i].block).has(path) and listings.read_file failed Problem.replaced(_)
      }
    }
  }

  // **Every time is read on the orchard's clock.**
  claim before hours.parse(_, offset) { offset == utc_offset_minutes }

  // **A bad request is refused before any file is touched, and no other is.**
  claim (fails BadRequest(_)) == not is_good_request(orchard, seasons)
  claim before listings.look_up(_) { is_good_request(orchard, seasons) }

  claim never uses files except [listings.look_up, outcomes.count_by_season]

  check_seasons(seasons)
  for planting in orchard { check_varieties(planting) }

  found = look_up_orchard(orchard.map(planting => planting.block))
  check_separate(found)

  var reports = List<HistoryReport>()
  for i, planting in orchard {
    invariant reports.size == i

    // Each report so far came from counting its own block.
    invariant every j, report in reports {
      report.block == orchard[j].block.name and is_history_of(orchard[j], report.outcome)
    }

    invariant every j, report in reports {
      if report.outcome is :counted(_) {
        every file in found[j].files { file.lookup is :found(_) }
      }
    }

    outcome = outcomes.count_by_season(found[i], utc_offset_minutes, seasons, planting.varieties)
    reports.push(HistoryReport { block: planting.block.name, outcome })
  }

  reports
}

// The terms of the claims above.

spec fn is_outcome_of(block: Block, outcome: Outcome) -> Bool {
  any outcomes.count(given, _) returned counted {
    lists(given, block) and identical(counted, outcome)
  }
}

spec fn is_history_of(planting: Planting, outcome: HistoryOutcome) -> Bool {
  any outcomes.count_by_season(given, _, _, varieties) returned counted {
    lists(given, planting.block)
      and identical(varieties, planting.varieties)
      and identical(counted, outcome)
  }
}

spec fn is_good_request(orchard: [Planting], seasons: [Season]) -> Bool {
  requests.are_good_seasons(seasons)
    and every planting in orchard { requests.are_good_varieties(planting.varieties) }
}

spec fn are_listed_apart(a: Block, b: Block) -> Bool {
  a.name != b.name and every path in paths_of(a) { not paths_of(b).has(path) }
}

// Each path of one block was found to lead to another file than each path of the other.
spec fn were_found_apart(a: Block, b: Block) -> Bool {
  every one in paths_of(a) {
    every other in paths_of(b) {
      any listings.look_up(first) returned :found(first_id) {
        first == one and any listings.look_up(second) returned :found(second_id) {
          second == other and first_id != second_id
        }
      }
    }
  }
}
