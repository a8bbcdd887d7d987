// Hours on the orchard's clock, which is a fixed distance from UTC all season.

import time
import zone

// An hour as a count from the start of 1970. The range is that of a date, the years 0 to 9999.
pub type HourNumber = Int where -719_528 * 24 <= it < (2_932_896 + 1) * 24

// An hour on the orchard's clock.
pub data Hour { date: time.Date, of_day: time.Hour }

Hour is Shown {
  fn text(self) -> Text { "{@date} {@of_day.zero_pad(2)}:00" }
}

pub fn Hour.from_number(number: HourNumber) -> Hour {
  claim result.number() == number

  Hour { date: time.Date.from_day_number(number.floor_div(24)), of_day: number.floor_mod(24) }
}

pub fn Hour.number(self) -> HourNumber { @date.day_number() * 24 + @of_day }

// Reads an ISO 8601 time, and returns the nearest hour on a clock that's `utc_offset_minutes` ahead
// of UTC. A time with no offset of its own is already on that clock.
pub fn parse(text: Str, utc_offset_minutes: time.Offset) -> HourNumber? {
  // **The hour is the nearest one,** and half past goes to the later.
  claim if result is some(hour) {
    zone.parse_iso8601(text) is some(given)
      and -1_800_000 <= ms_on_clock(given, utc_offset_minutes) - hour * 3_600_000 < 1_800_000
  }

  parsed = try zone.parse_iso8601(text)
  if parsed.offset is not none and has_sign_after_hour(text) { return none }

  written = parsed.local_time()
  shift = if parsed.offset is some(offset) { utc_offset_minutes * 60 - offset } else { 0 }
  seconds = written.date.day_number() * 86_400 + written.time.ms_since_midnight() / 1000 + shift
  HourNumber.of((seconds + 1800).floor_div(3600))
}

const date_ends = ascii_set("Tt ")

// ISO 8601 reads 05-00 as an hour and an offset, but a logger that writes it means 05:00.
fn has_sign_after_hour(text: Str) -> Bool {
  date_end = text.bytes.find_in(date_ends) else return false
  after_hour = text.slice(date_end + "T05".size, text.size) else return false
  after_hour.trim_start().get(0) is some('+' | '-')
}

// The milliseconds from the start of 1970 to this time, on the orchard's clock.
spec fn ms_on_clock(given: zone.ParsedTime, utc_offset_minutes: Int) -> Int {
  local = given.local_time()
  written = local.date.day_number() * 86_400_000 + local.time.ms_since_midnight()
  seconds_east = given.offset else return written
  utc = written - seconds_east * 1000
  utc + utc_offset_minutes * 60_000
}
