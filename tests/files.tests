// Lists one file for hill, as a main file and as a spare one, and reads it in both calls.

import csv
import system { FakeDisk }
import time
import /chill { accumulate, accumulate_by_season }
import /src/blocks { Block, Planting }
import /src/seasons { Season }
import /src/totals { Chill }

with Fs, Disk, FileInfo, FileControl = FakeDisk.new()

// Returns hill's days or its problem, which have to be the same however the file is used.
fn answer(contents: List<u8>, offset: time.Offset = 0) -> Text {
  Fs.files["a.csv"] = contents
  main = Block { name: "hill", files: ["a.csv"] }
  spare = Block { name: "hill", files: [], spare_files: ["a.csv"] }
  given = whole_answer(main, offset)
  expect whole_answer(spare, offset) == given
  expect season_answer(main, offset) == given and season_answer(spare, offset) == given
  given
}

fn whole_answer(block: Block, offset: time.Offset) -> Text {
  match accumulate([block], offset)[0].outcome {
    :counted(chill) => summary(chill)
    :failed(problem) => "{problem}"
  }
}

fn season_answer(block: Block, offset: time.Offset) -> Text {
  season = Season {
    first: time.Date.parse("2026-12-01") else panic("the date is valid"),
    last: time.Date.parse("2026-12-03") else panic("the date is valid"),
  }

  match accumulate_by_season([Planting { block, varieties: [] }], offset, [season])[0].outcome {
    :counted(history) => match history.seasons[0].outcome {
      :counted(chill, _) => summary(chill)
      :no_data => "no data"
    }
    :failed(problem) => "{problem}"
  }
}

fn summary(chill: Chill) -> Text {
  days = chill.days.map(day => day.portions.to_fixed(2)).join(" ")
  "{days} from {chill.days[0].date}, {chill.filled.size + chill.refused.size} gaps"
}

const three_days = "0.00 0.98 1.96 from 2026-12-01, 0 gaps"

// The headings, and then a row at 6 °C for each of the 72 hours from 2026-12-01 00:00.
fn full_lines() -> List<Text> {
  rows = List.filled_by(72, hour => "2026-12-0{hour / 24 + 1} {(hour % 24).zero_pad(2)}:00,6.0")
  ["time,temp_c"] + rows
}

// The full file, with a first column that has the same cell in every row.
fn with_column(heading: List<u8>, cell: Text) -> List<u8> {
  concat([heading, ",", full_lines().join("\n{cell},"), "\n"])
}

test "an invisible character in the block heading doesn't let another block's rows count" {
  heading = each(
    concat(["\u{feff}\u{feff}block"]),
    concat(["block\u{200b}"]),
    concat(["block", [0xa0]]),
    concat(["BLO\u{ad}CK"]),
  )
  expect answer(with_column(heading, "river"))
    == "a.csv:2: the row belongs to another block, \"river\""
  expect answer(with_column(heading, "hill")) == three_days
}

test "a column whose heading is spelled another way is ignored" {
  heading = each(concat(["block_id"]), concat(["sub block"]), concat(["dew ", [0xb0], "C"]))
  expect answer(with_column(heading, "river")) == three_days
}

test "two block columns are refused, even if one has an invisible character" {
  expect answer(with_column(concat(["block,block\u{200b}"]), "hill,hill"))
    == "a.csv:1: {csv.ErrorKind.duplicate_column.message()}"
}

// Something that isn't visible ASCII. A byte may make UTF-8 with its neighbors, or may not.
type Hidden = low(Low) | high(High) | mark | zero_width | char(Char)
type Low = u8 where it <= ' ' and it != '\r' and it != '\n'
type High = u8 where it >= 0x7f

fn Hidden.bytes(self) -> List<u8> {
  match self {
    :low(byte) => [byte]
    :high(byte) => [byte]
    :mark => concat(["\u{feff}"])
    :zero_width => concat(["\u{200b}"])
    :char(c) => concat([if Int(c) > 0x7f { "{c}" } else { " " }])
  }
}

// Each hidden thing goes before one of the word's letters, or after the last.
fn disguised(word: Text, capitals: u8, hidden: List<(u8, Hidden)>) -> List<u8> {
  var heading = List<u8>()
  for i in 0..=word.size {
    for (at, thing) in hidden {
      if Int(at) % (word.size + 1) == i { heading.extend(thing.bytes()) }
    }

    letter = word.slice(i, i + 1) else break
    heading.extend(if (capitals >> i) & 1 == 1 { letter.upper_ascii() } else { letter })
  }

  heading
}

test "a heading that shows as block guards its file, whatever is hidden in it" (
  capitals: u8,
  hidden: List<(u8, Hidden)>,
) {
  heading = disguised("block", capitals, hidden)
  expect answer(with_column(heading, "river"))
    == "a.csv:2: the row belongs to another block, \"river\""
  expect answer(with_column(heading, "hill")) == three_days
}

test "a heading that shows as anything else guards nothing" (
  capitals: u8,
  hidden: List<(u8, Hidden)>,
) {
  word = each("", "bloc", "blcok", "blocks", "block2", "!block", "blo~ck")
  expect answer(with_column(disguised(word, capitals, hidden), "river")) == three_days
}

// The full file with a column of notes. Each note comes with the number of its line.
fn with_notes(notes: List<(Int, Text)>, ending_of: fn(Int) -> Text) -> List<u8> {
  var text = ""
  for i, line in full_lines() {
    note = notes.first_where(((number, _)) => number == i + 1)?.1
      else if i == 0 { "notes" } else { "" }
    text.add("{line},{note}{ending_of(i + 1)}")
  }

  text.into_bytes()
}

test "two ditto marks can't hide rows that end with a CR alone" {
  contents =
    with_notes([(25, "\""), (73, "\"")], line => if 25 <= line <= 72 { "\r" } else { "\n" })
  expect answer(contents) == "a.csv:25: a CR isn't followed by an LF"
}

test "a CR alone fails its line, even inside quotes" {
  line = each(1, 25)
  expect answer(with_notes([(line, "\"a\rb\"")], _ => "\n"))
    == "a.csv:{line}: a CR isn't followed by an LF"
  expect answer(with_notes([(line, "\"a b\"")], _ => "\r\n")) == three_days
}

fn full_text() -> Text { full_lines().join("\n") + "\n" }

test "a time written with a dash is refused, and isn't moved by hours" {
  expect answer(full_text().replace(":00", "-00").into_bytes(), -480)
    == "a.csv:2: \"2026-12-01 00-00\" isn't a time such as 2026-12-01 05:00"
}

test "a time that gives only its hour can't have a numeric offset" {
  written = each("2026-12-01T05-08", "2026-12-01T05-08:00", "2026-12-01T05+01")
  expect answer(concat(["time,temp_c\n{written},6.0\n"]), -480)
    == "a.csv:2: \"{written}\" isn't a time such as 2026-12-01 05:00"
}

// A row that went to any other hour would leave a gap at this one.
test "an hour alone, an hour in UTC, and minutes with an offset are all read" {
  written = each(
    "2026-12-01T05",
    "2026-12-01T13Z",
    "2026-12-01 05:00-08",
    "2026-12-01T05:00-0800",
    "2026-12-01 07:00-06:00",
  )
  expect answer(full_text().replace("2026-12-01 05:00", written).into_bytes(), -480) == three_days
}

test "empty rows above the headings are skipped, and still count as lines" {
  (above, first_row) = each((",\n", 3), (",,,\n\n \n", 5))
  expect answer(concat([above, full_text()])) == three_days
  expect answer(concat([above, full_text().replace_first("6.0", "x")]))
    == "a.csv:{first_row}: \"x\" isn't a temperature from -90 to 60 °C"
}

test "a file of only empty rows fails as an empty file does" {
  expect answer(concat([each("", ",,,\n\n \n")])) == "a.csv:1: there's no column named time"
}

table Blank | text: Str {
  comma     | ","
  space     | " "
  tab       | "\t"
  no_break  | "\u{a0}"
}

data EmptyRow { at: u8, blanks: List<Blank>, is_crlf: Bool }

test "empty rows change nothing but line numbers, wherever they are" (empty_rows: List<EmptyRow>) {
  marks = "\u{feff}".repeat(each(0..=2))
  var lines = full_lines().map(line => "hill,{line}\n")
  lines[0] = "block,time,temp_c\n"
  last_row = lines[72]
  for row in empty_rows {
    ending = if row.is_crlf { "\r\n" } else { "\n" }
    blanks = row.blanks.map(blank => blank.text).join("")
    lines.insert(Int(row.at) % (lines.size + 1), blanks + ending)
  }

  text = marks + lines.join("")
  expect answer(concat([text])) == three_days

  line = 1 + (lines.find(last_row) else panic("the row is still there"))
  expect answer(concat([text.replace(last_row, last_row.replace("hill", "river"))]))
    == "a.csv:{line}: the row belongs to another block, \"river\""
}
