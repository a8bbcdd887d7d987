// Tests how the text of a station's file is read: its columns, quotes, times and empty rows.

import csv
import system { FakeDisk }
import time
import /chill { accumulate, accumulate_by_season }
import /src/blocks { Block, Planting }
import /src/totals { Chill }
import ./helpers { chill_of, full_file, message, missing, outcome_of, portions, three_days }

with Fs, Disk, FileInfo, FileControl = FakeDisk.new()

// Lists the file for a block, as a main file and as a spare one, and reads it in both calls.
// Returns the block's days or its problem, which have to be the same each time.
fn answer(contents: [u8], offset: time.Offset = 0, name: Str = "hill") -> Text {
  Fs.write_file("a.csv", contents)
  main = Block { name, files: ["a.csv"] }
  spare = Block { name, files: [], spare_files: ["a.csv"] }
  given = whole_answer(main, offset)
  expect whole_answer(spare, offset) == given
  expect season_answer(main, offset) == given and season_answer(spare, offset) == given
  given
}

fn whole_answer(block: Block, offset: time.Offset) -> Text {
  match accumulate([block], offset)[0].outcome {
    :counted(chill) => summary(chill)
    :failed(problem) => "{problem}"
  }
}

fn season_answer(block: Block, offset: time.Offset) -> Text {
  planting = Planting { block, varieties: [] }
  match accumulate_by_season([planting], offset, [three_days()])[0].outcome {
    :counted(history) => match history.seasons[0].outcome {
      :counted(chill, _) => summary(chill)
      :no_data => "no data"
    }
    :failed(problem) => "{problem}"
  }
}

fn summary(chill: Chill) -> Text {
  gaps = chill.filled.size + chill.refused.size
  "{portions(chill).join(" ")} from {chill.days[0].date}, {missing(chill)} missing, {gaps} gaps"
}

// The answer for the full file.
const full_answer = "0.00 0.98 1.96 from 2026-12-01, [0, 0, 0] missing, 0 gaps"

test "each refusal is put in words" {
  (text, words) = each(
    ("time,temp_c\n", "there are no rows to count"),
    ("time,temp_f\n", "a.csv:1: there's no column named temp_c"),
    ("time,temp_c\nnoon,4\n", "a.csv:2: \"noon\" isn't a time such as 2026-12-01 05:00"),
    ("time,temp_c\n\"4\n", "a.csv:2: a quote isn't closed"),
  )
  expect answer(text) == words
}

test "a heading that isn't UTF-8 does no harm" {
  Fs.files["a.csv"] = concat(["time,temp_c,dew ", [0xb0], "C\n2026-12-01 05:00,4,1\n"])
  expect chill_of(outcome_of(["a.csv"])).days.size == 1
}

test "a byte that isn't UTF-8 isn't dropped from a temperature" {
  Fs.files["a.csv"] = concat(["time,temp_c\n2026-12-01 05:00,1", [0xff], "5\n"])
  expect outcome_of(["a.csv"]) is :failed(:bad_line(_, :bad_temperature(_)))
}

test "a file with a block column counts for that block, and for no other" {
  Fs.write_file("a.csv", "block,time,temp_c\nnorth,2026-12-01 05:00,4\n")
  expect chill_of(outcome_of(["a.csv"])).days.size == 1

  name = each("south", "North", "nort", "north 2", "a.csv")
  expect message(accumulate([Block { name, files: ["a.csv"] }], 0)[0].outcome)
    == "a.csv:2: the row belongs to another block, \"north\""
}

// The full file, with a first column that has the same cell in every row.
fn with_column(heading: List<u8>, cell: Text) -> List<u8> {
  concat([heading, ",", full_file().lines().join("\n{cell},"), "\n"])
}

// Every character here is one byte in Latin-1.
fn latin1(text: Str) -> List<u8> { text.char_list().map(c => u8(Int(c))) }

test "a block's name with an accent matches in UTF-8, and not in Latin-1" {
  text = with_column(concat(["block"]), "côte").utf8_lossy()
  expect answer(text, name: "côte") == full_answer
  expect answer(latin1(text), name: "côte")
    == "a.csv:2: the row belongs to another block, \"c\u{fffd}te\""
}

test "a no-break space after temp_c is ignored in UTF-8, and not in Latin-1" {
  text = full_file().replace("temp_c", "temp_c\u{a0}")
  expect answer(text) == full_answer
  expect answer(latin1(text)) == "a.csv:1: there's no column named temp_c"
}

test "an invisible character in the block heading doesn't let another block's rows count" {
  heading = each(
    concat(["\u{feff}\u{feff}block"]),
    concat(["block\u{200b}"]),
    concat(["block", [0xa0]]),
    concat(["BLO\u{ad}CK"]),
  )
  expect answer(with_column(heading, "river"))
    == "a.csv:2: the row belongs to another block, \"river\""
  expect answer(with_column(heading, "hill")) == full_answer
}

test "a column whose heading is spelled another way is ignored" {
  heading = each(concat(["block_id"]), concat(["sub block"]), concat(["dew ", [0xb0], "C"]))
  expect answer(with_column(heading, "river")) == full_answer
}

test "two block columns are refused, even if one has an invisible character" {
  expect answer(with_column(concat(["block,block\u{200b}"]), "hill,hill"))
    == "a.csv:1: {csv.ErrorKind.duplicate_column.message()}"
}

// Something that isn't visible ASCII. A byte may make UTF-8 with its neighbors, or may not.
type Hidden = low(Low) | high(High) | mark | zero_width | char(Char)
type Low = u8 where it <= ' ' and it != '\r' and it != '\n'
type High = u8 where it >= 0x7f

fn Hidden.bytes(self) -> List<u8> {
  match self {
    :low(byte) => [byte]
    :high(byte) => [byte]
    :mark => concat(["\u{feff}"])
    :zero_width => concat(["\u{200b}"])
    :char(c) => concat([if Int(c) > 0x7f { "{c}" } else { " " }])
  }
}

// Each hidden thing goes before one of the word's letters, or after the last.
fn disguised(word: Text, capitals: u8, hidden: List<(u8, Hidden)>) -> List<u8> {
  var heading = List<u8>()
  for i in 0..=word.size {
    for (at, thing) in hidden {
      if Int(at) % (word.size + 1) == i { heading.extend(thing.bytes()) }
    }

    letter = word.slice(i, i + 1) else break
    heading.extend(if (capitals >> i) & 1 == 1 { letter.upper_ascii() } else { letter })
  }

  heading
}

test "a heading that shows as block guards its file, whatever is hidden in it" (
  capitals: u8,
  hidden: List<(u8, Hidden)>,
) {
  heading = disguised("block", capitals, hidden)
  expect answer(with_column(heading, "river"))
    == "a.csv:2: the row belongs to another block, \"river\""
  expect answer(with_column(heading, "hill")) == full_answer
}

test "a heading that shows as anything else guards nothing" (
  capitals: u8,
  hidden: List<(u8, Hidden)>,
) {
  word = each("", "bloc", "blcok", "blocks", "block2", "!block", "blo~ck")
  expect answer(with_column(disguised(word, capitals, hidden), "river")) == full_answer
}

// The full file with a column of notes. Each note comes with the number of its line.
fn with_notes(notes: [(Int, Text)], ending: Str = "\n") -> Text {
  var text = ""
  for i, line in full_file().lines() {
    note = notes.first_where(((number, _)) => number == i + 1)?.1
      else if i == 0 { "notes" } else { "" }
    text.add("{line},{note}{ending}")
  }

  text
}

const ditto = "\""

test "two ditto marks fail their block, and don't hide the rows between them" {
  Fs.write_file("hill.csv", with_notes([(25, ditto), (73, ditto)]))
  Fs.write_file("river.csv", with_notes([]))
  reports = accumulate(
    [Block { name: "hill", files: ["hill.csv"] }, Block { name: "river", files: ["river.csv"] }],
    0,
  )
  expect message(reports[0].outcome) == "hill.csv:25: a quote isn't closed"
  expect summary(chill_of(reports[1].outcome)) == full_answer
}

test "a ditto mark fails at its own line, whatever quotes come after it" {
  text = each(
    with_notes([(25, ditto), (26, ditto), (27, ditto), (28, ditto)]),
    with_notes([(25, ditto), (30, "\"fans on\"")]),
  )
  expect answer(text) == "a.csv:25: a quote isn't closed"
}

test "a note of two lines fails at the first" {
  ending = each("\n", "\r\n")
  text = each(
    with_notes([(24, "\"fans on{ending}battery changed\"")], ending),
    with_notes([(24, "\"fans on"), (25, "battery changed\"")], ending),
  )
  expect answer(text) == "a.csv:24: a quote isn't closed"
}

test "a heading of two lines fails at the first" {
  expect answer("time,temp_c,\"rh\n%\"\n2026-12-01 00:00,5,88\n") == "a.csv:1: a quote isn't closed"
}

test "quotes that close on their own line are read, even on a last line with no line break" {
  text = with_notes([(24, `"fans on, 6"" snow"`), (25, `""""`), (73, `""""`)])
  expect answer(text.trim_suffix("\n")) == full_answer
}

test "two ditto marks can't hide rows that end with a CR alone" {
  lines = with_notes([(25, ditto), (73, ditto)]).lines()
  text = "{lines[..25].join("\n")}\r{lines[25..].join("\r")}\n"
  expect answer(text) == "a.csv:25: a CR isn't followed by an LF"
}

test "a CR alone fails its line, even inside quotes" {
  line = each(1, 25)
  expect answer(with_notes([(line, "\"a\rb\"")])) == "a.csv:{line}: a CR isn't followed by an LF"
  expect answer(with_notes([(line, "\"a b\"")], "\r\n")) == full_answer
}

test "no other character is taken for a line break" {
  expect answer(with_notes([(25, "fans\u{2028}on\u{85}all\u{c}night")])) == full_answer
}

test "a second reading in an hour has to agree with the first" {
  expect answer(full_file() + "2026-12-01 05:15,6.0\n") == full_answer
  expect answer(full_file() + "2026-12-01 05:15,6.1\n")
    == "a.csv:7 and a.csv:74 give different temperatures for 2026-12-01 05:00"
}

test "a time written with a dash is refused, and isn't moved by hours" {
  expect answer(full_file().replace(":00", "-00"), -480)
    == "a.csv:2: \"2026-12-01 00-00\" isn't a time such as 2026-12-01 05:00"
}

test "a time that gives only its hour can't have a numeric offset" {
  written = each("2026-12-01T05-08", "2026-12-01T05-08:00", "2026-12-01T05+01")
  expect answer("time,temp_c\n{written},6.0\n", -480)
    == "a.csv:2: \"{written}\" isn't a time such as 2026-12-01 05:00"
}

// A row that went to any other hour would leave a gap at this one.
test "an hour alone, an hour in UTC, and minutes with an offset are all read" {
  written = each(
    "2026-12-01T05",
    "2026-12-01T13Z",
    "2026-12-01 05:00-08",
    "2026-12-01T05:00-0800",
    "2026-12-01 07:00-06:00",
  )
  expect answer(full_file().replace("2026-12-01 05:00", written), -480) == full_answer
}

test "empty rows above the headings are skipped, and still count as lines" {
  (above, first_row) = each((",\n", 3), (",,,\n\n \n", 5))
  expect answer(concat([above, full_file()])) == full_answer
  expect answer(concat([above, full_file().replace_first("6.0", "x")]))
    == "a.csv:{first_row}: \"x\" isn't a temperature from -90 to 60 °C"
}

test "a byte-order mark below the headings isn't an empty row" {
  expect answer(full_file().replace("temp_c\n", "temp_c\n\u{feff}\n"))
    == "a.csv:2: {csv.ErrorKind.wrong_cell_count.message()}"
}

test "a file of only empty rows fails as an empty file does" {
  expect answer(each("", ",,,\n\n \n")) == "a.csv:1: there's no column named time"
}

table Blank | text: Str {
  comma     | ","
  space     | " "
  tab       | "\t"
  no_break  | "\u{a0}"
}

data EmptyRow { at: u8, blanks: List<Blank>, is_crlf: Bool }

test "empty rows change nothing but line numbers, wherever they are" (empty_rows: List<EmptyRow>) {
  marks = "\u{feff}".repeat(each(0..=2))
  var lines = full_file().lines().map(line => "hill,{line}\n")
  lines[0] = "block,time,temp_c\n"
  last_row = lines[72]
  for row in empty_rows {
    ending = if row.is_crlf { "\r\n" } else { "\n" }
    blanks = row.blanks.map(blank => blank.text).join("")
    lines.insert(Int(row.at) % (lines.size + 1), blanks + ending)
  }

  text = marks + lines.join("")
  expect answer(text) == full_answer

  line = 1 + (lines.find(last_row) else panic("the row is still there"))
  expect answer(text.replace(last_row, last_row.replace("hill", "river")))
    == "a.csv:{line}: the row belongs to another block, \"river\""
}
