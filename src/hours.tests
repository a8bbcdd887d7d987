expect "{Hour.from_number(25)}" == "1970-01-02 01:00"
expect "{Hour.from_number(-1)}" == "1969-12-31 23:00"

fn shown(text: Str, utc_offset_minutes: time.Offset) -> Text? {
  parse(text, utc_offset_minutes).map(number => "{Hour.from_number(number)}")
}

test "a time with no offset is on the orchard's clock" {
  text = each("2026-12-01 05:00", "2026-12-01T05:00:00", "2026-12-01T05:00:00.000")
  expect shown(text, -480) == "2026-12-01 05:00"
}

test "a time with an offset is moved to the orchard's clock" {
  expect shown("2026-12-01T05:00Z", -480) == "2026-11-30 21:00"
  expect shown("2026-12-01T05:30Z", 330) == "2026-12-01 11:00"
}

test "the hour that repeats when daylight saving ends is two hours" {
  expect shown("2026-11-01T01:00-07:00", -480) == "2026-11-01 00:00"
  expect shown("2026-11-01T01:00-08:00", -480) == "2026-11-01 01:00"
}

test "a time goes to the nearest hour" {
  expect shown("2026-12-31 23:29:59", 0) == "2026-12-31 23:00"
  expect shown(each("2026-12-31 23:30", "2026-12-31 24:00"), 0) == "2027-01-01 00:00"
}

test "an impossible or ambiguous time is refused" {
  text =
    each("", "2027-02-29 01:00", "01/02/2027 01:00", "9999-12-31 23:45", "2026-12-01 05:00 PST")
  expect shown(text, 0) is none
  expect shown("0000-01-01T00:00Z", -60) is none
}

// This writes the time by way of a Moment, so it shares no arithmetic with `parse`.
test "a time in UTC is within half an hour of its hour" (seconds: i32, offset: time.Offset) {
  hour = parse(time.format(Moment.from_seconds(seconds)), offset) else panic("the time is valid")
  expect -1800 <= Int(seconds) + offset * 60 - hour * 3600 < 1800
}

test "a time that's only a date is midnight" {
  expect shown("2026-12-01", each(-480, 0, 330)) == "2026-12-01 00:00"
}

test "the first and last hours of the calendar are read" {
  text = each("0000-01-01 00:00", "9999-12-31 23:00")
  expect shown(text, 0) == text
}

test "whatever is written between an hour and its minutes, the time is refused or isn't moved" (
  hour: time.Hour,
  offset: time.Offset,
) {
  start = "2026-12-01 {hour.zero_pad(2)}"
  for mark in u8(0)..128 {
    for rest in ["00", "10", "30", "0000", "00:00"] {
      found = parse("{start}{Char(mark)}{rest}", offset)
      expect found is none or found == parse("{start}:{rest[..2]}", offset)
    }
  }
}

test "in every form of a time, a numeric offset needs the minutes before it" {
  (day, minutes) = each(
    ("2026-12-01T", ":00"),
    ("2026-12-01t", ":00:00.5"),
    ("2026-12-01 ", ":00:00"),
    ("2026-W49-2T", ":00"),
    ("2026-335 ", ":00"),
    ("20261201T", "00"),
    ("2026W492T", "0000"),
  )
  (suffix, is_numeric, meant) = each(
    ("", false, "2026-12-01 05:00"),
    ("Z", false, "2026-11-30 21:00"),
    ("z[Etc/GMT-0]", false, "2026-11-30 21:00"),
    ("-00", true, "2026-11-30 21:00"),
    ("-0600", true, "2026-12-01 03:00"),
    ("+01:00", true, "2026-11-30 20:00"),
    ("+01[Europe/Paris]", true, "2026-11-30 20:00"),
  )

  // The basic form, which has no dashes, can't have a space before its offset.
  space = if day.has('-') and suffix != "" { each("", " ") } else { "" }
  expect shown("{day}05{minutes}{space}{suffix}", -480) == meant

  hour_only = shown("{day}05{space}{suffix}", -480)
  expect if is_numeric { hour_only is none } else { hour_only == meant }
}
