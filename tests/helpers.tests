// Writes the station files that tests share, and puts the library's answers in words.
//
// These take Text and not Str, or a thorough run would damage their arguments as if they were input
// to the library.

import system { FakeDisk }
import time
import /chill { accumulate }
import /src/blocks { Block }
import /src/outcomes { Outcome }
import /src/seasons { Season }
import /src/totals { Chill }

with Fs, Disk, FileInfo, FileControl = FakeDisk.new()

// Returns a row for each hour from `first` through `last`.
pub fn rows(first: Text, last: Text, cell: Text = "6.0", zone: Text = "") -> Text {
  numbered_rows(hour_number(first), hour_number(last) + 1, cell, zone)
}

// This doesn't use the library's own hours, so a mistake in writing them can't cancel one in
// reading them.
fn numbered_rows(first: Int, end: Int, cell: Str, zone: Str = "") -> Text {
  var text = ""
  for hour in first..end {
    written = time.format(Moment.from_seconds(hour * 3600))
    text.add("{written[..10]} {written[11..16]}{zone},{cell}\n")
  }

  text
}

fn hour_number(hour: Str) -> Int {
  moment = time.parse("{hour.replace(" ", "T")}:00Z") else panic("the time is valid")
  moment.seconds() / 3600
}

// The 72 hours of `three_days`, which are on lines 2 to 73 of a file.
pub fn full_rows(cell: Text = "6.0") -> Text { rows("2026-12-01 00:00", "2026-12-03 23:00", cell) }

// The full rows, less the first ten of the second day.
pub fn broken_rows() -> Text {
  full_rows().replace(rows("2026-12-02 00:00", "2026-12-02 09:00"), "")
}

pub fn with_headings(text: Text) -> Text { "time,temp_c\n{text}" }

pub fn full_file() -> Text { with_headings(full_rows()) }

// Writes a file with a row for each hour from `first` up to `end`, counted from the start of 1970.
pub fn write_hours(path: Text, first: u8, end: u8, celsius: Int) {
  Fs.write_file(path, with_headings(numbered_rows(first, end, "{celsius}")))
}

// Writes a file for each text of rows, as in hill/0.csv and hill/spare/0.csv.
pub fn write_block(name: Text, main: [Text], spare: [Text] = []) -> Block {
  Block { name, files: write_files(name, main), spare_files: write_files("{name}/spare", spare) }
}

fn write_files(folder: Str, texts: [Text]) -> List<Text> {
  for i, text in texts { Fs.write_file("{folder}/{i}.csv", with_headings(text)) }
  List.filled_by(texts.size, i => "{folder}/{i}.csv")
}

pub fn outcome_of(files: List<Text>) -> Outcome {
  accumulate([Block { name: "north", files }], 0)[0].outcome
}

pub fn chill_of(outcome: Outcome) -> Chill {
  :counted(counted) = outcome else panic("the block should have a total")
  counted
}

pub fn message(outcome: Outcome) -> Text {
  :failed(problem) = outcome else panic("the block should have failed")
  "{problem}"
}

pub fn season(first: Text, last: Text) -> Season { Season { first: date(first), last: date(last) } }

fn date(text: Str) -> time.Date { time.Date.parse(text) else panic("the date is valid") }

pub fn three_days() -> Season { season("2026-12-01", "2026-12-03") }

pub fn portions(chill: Chill) -> List<Text> { chill.days.map(day => day.portions.to_fixed(2)) }

pub fn missing(chill: Chill) -> List<Int> { chill.days.map(day => day.missing_hours) }

pub fn filled(chill: Chill) -> List<Text> {
  chill.filled.map(gap => "{gap.temperatures.size} from {gap.first}")
}

pub fn refused(chill: Chill) -> List<Text> {
  chill.refused.map(gap => "{gap.hours} from {gap.first}")
}
