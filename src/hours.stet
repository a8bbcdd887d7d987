// Hours on the orchard's clock, which is a fixed distance from UTC all season.

import time

// An hour as a count from the start of 1970. The range is that of a date, the years 0 to 9999.
pub type HourNumber = Int where -719_528 * 24 <= it < (2_932_896 + 1) * 24

// An hour on the orchard's clock.
pub data Hour { date: time.Date, of_day: time.Hour }

Hour is Shown {
  fn text(self) -> Text { "{@date} {@of_day.zero_pad(2)}:00" }
}

pub fn Hour.from_number(number: HourNumber) -> Hour {
  claim result.number() == number

  Hour { date: time.Date.from_day_number(number.floor_div(24)), of_day: number.floor_mod(24) }
}

pub fn Hour.number(self) -> HourNumber { @date.day_number() * 24 + @of_day }

expect "{Hour.from_number(25)}" == "1970-01-02 01:00"
expect "{Hour.from_number(-1)}" == "1969-12-31 23:00"
