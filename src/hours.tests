expect "{Hour.from_number(25)}" == "1970-01-02 01:00"
expect "{Hour.from_number(-1)}" == "1969-12-31 23:00"

fn shown(text: Str, utc_offset_minutes: time.Offset) -> Text? {
  parse(text, utc_offset_minutes).map(number => "{Hour.from_number(number)}")
}

test "a time with no offset is on the orchard's clock" {
  text = each("2026-12-01 05:00", "2026-12-01T05:00:00", "2026-12-01T05:00:00.000")
  expect shown(text, -480) == "2026-12-01 05:00"
}

test "a time with an offset is moved to the orchard's clock" {
  expect shown("2026-12-01T05:00Z", -480) == "2026-11-30 21:00"
  expect shown("2026-12-01T05:30Z", 330) == "2026-12-01 11:00"
}

test "the hour that repeats when daylight saving ends is two hours" {
  expect shown("2026-11-01T01:00-07:00", -480) == "2026-11-01 00:00"
  expect shown("2026-11-01T01:00-08:00", -480) == "2026-11-01 01:00"
}

test "a time goes to the nearest hour" {
  expect shown("2026-12-31 23:29:59", 0) == "2026-12-31 23:00"
  expect shown(each("2026-12-31 23:30", "2026-12-31 24:00"), 0) == "2027-01-01 00:00"
}

test "an impossible or ambiguous time is refused" {
  text =
    each("", "2027-02-29 01:00", "01/02/2027 01:00", "9999-12-31 23:45", "2026-12-01 05:00 PST")
  expect shown(text, 0) is none
  expect shown("0000-01-01T00:00Z", -60) is none
}

// This writes the time by way of a Moment, so it shares no arithmetic with `parse`.
test "a time in UTC is within half an hour of its hour" (seconds: i32, offset: time.Offset) {
  hour = parse(time.format(Moment.from_seconds(seconds)), offset) else panic("the time is valid")
  expect -1800 <= Int(seconds) + offset * 60 - hour * 3600 < 1800
}

test "a time that's only a date is midnight" {
  expect shown("2026-12-01", each(-480, 0, 330)) == "2026-12-01 00:00"
}

test "the first and last hours of the calendar are read" {
  text = each("0000-01-01 00:00", "9999-12-31 23:00")
  expect shown(text, 0) == text
}
