// Gives one block its outcome: the chill of its record, or the problem that reading it had.

import time
import ./listings { Listing }
import ./problems { Problem }
import ./records { read_record, was_all_found, was_replaced }
import ./seasons { History, Season }
import ./totals { Chill }
import ./varieties { Variety }

// A block gets a total only if all of its files could be used.
pub type Outcome = counted(Chill) | failed(Problem)

pub fn count(listing: Listing, utc_offset_minutes: time.Offset) -> Outcome fails NoAnswer {
  // **The block gets the chill of its own record, or the problem that reading it had.**
  claim before read_record(given, _) { given == listing }
  claim before totals.count_record(record) { last read_record returned found and found == record }
  claim if succeeds and result is :counted(chill) {
    last totals.count_record returned made and identical(chill, made)
  }

  claim if succeeds and result is :counted(_) { was_all_found(listing) }
  claim if succeeds and result is :failed(:replaced(path)) { was_replaced(listing, path) }
  claim never uses files except [read_record]

  record = read_record(listing, utc_offset_minutes) catch Problem(problem) {
    return :failed(problem)
  }

  :counted(totals.count_record(record))
}

// A block gets its seasons only if all of its files could be used, even those outside every season.
pub type HistoryOutcome = counted(History) | failed(Problem)

pub fn count_by_season(
  listing: Listing,
  utc_offset_minutes: time.Offset,
  asked: [Season],
  varieties: [Variety],
) -> HistoryOutcome fails NoAnswer {
  proved require seasons.can_be_counted(asked, varieties)

  // **The block gets the seasons of its own record, or the problem that reading it had.**
  claim before read_record(given, _) { given == listing }
  claim before seasons.count_history(record, counted, judged) {
    last read_record returned found
      and found == record
      and counted == asked
      and identical(judged, varieties)
  }

  claim if succeeds and result is :counted(history) {
    last seasons.count_history returned made and identical(history, made)
  }

  claim if succeeds and result is :counted(_) { was_all_found(listing) }
  claim if succeeds and result is :failed(:replaced(path)) { was_replaced(listing, path) }
  claim never uses files except [read_record]

  record = read_record(listing, utc_offset_minutes) catch Problem(problem) {
    return :failed(problem)
  }

  :counted(seasons.count_history(record, asked, varieties))
}
