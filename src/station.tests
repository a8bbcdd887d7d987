import ./hours { Hour }

fn read(text: Str) -> List<Row> { parse(text, "north", 0) }

fn read_cell(cell: Str) -> Celsius? { read("time,temp_c\n1970-01-01 00:00,{cell}\n")[0].celsius }

test "columns are found by name, in a file as a spreadsheet saves it" {
  text =
    "\u{feff}RH, Temp_C ,Time\r\n90,\"-1.5\",1970-01-01 02:00\r\n,,\r\n\r\n91, 4 , 1970-01-01 01:00"
  expect read(text)
    == [Row { line: 2, hour: 2, celsius: -1.5 }, Row { line: 5, hour: 1, celsius: 4 }]
}

test "a logger's mark for no reading isn't a temperature" {
  expect read_cell(each("", " ", "NA", "n/a", "NAN", "-999", "-9999.0")) is none
}

test "a temperature is rounded to a thousandth of a degree" {
  expect read_cell("4.4444444") == 4.444
  expect read_cell("-4.5555555") == -4.556
}

test "an impossible temperature is refused" {
  cell = each("60.001", "-90.001", "99.9", "1e300", "inf", "4C", "cold")
  expect read_cell(cell) fails BadLine { line: 2, fault: :bad_temperature(_) }
  expect read_cell("60") == 60 and read_cell("-90") == -90
}

test "a bad file says where and why" {
  expect read("") fails BadLine { line: 1, fault: :missing_column("time") }
  expect read("time,temp_f\n") fails BadLine { line: 1, fault: :missing_column("temp_c") }
  expect read("time,temp_c,TIME\n") fails BadLine { line: 1, fault: :bad_csv(_) }
  expect read("time,temp_c\n\nnoon,4\n") fails BadLine { line: 3, fault: :bad_time("noon") }
  expect read("time,temp_c\n2026-12-01 05:00,4,5\n") fails BadLine { line: 2, fault: :bad_csv(_) }
}

test "a row that names another block is refused" {
  text = "block,time,temp_c\nnorth,2026-12-01 05:00,4\n"
  expect read(text).size == 1
  expect read(text + "south,2026-12-01 06:00,4\n") fails BadLine {
    line: 3,
    fault: :other_block("south"),
  }
}

test "a row that's written reads back the same" (hour: HourNumber, celsius: Celsius) {
  expect read("time,temp_c\n{Hour.from_number(hour)},{celsius}\n")
    == [Row { line: 2, hour, celsius }]
}

test "no text causes a panic" (when: Text, temperature: Text, offset: time.Offset) {
  _ = parse("time,temp_c\n{when},{temperature}", "north", offset) catch _ { [] }
  _ = parse("time,temp_c\n2026-12-01 05:00,{temperature}", "north", offset) catch _ { [] }
}

test "a row is checked for its block even if it has no reading, or no name" {
  (name, cell) = each(("south", ""), ("", "4"), ("North", "4"))
  text = "time,temp_c, BLOCK \n2026-12-01 05:00,4, north \n2026-12-01 06:00,{cell},{name}\n"
  expect read(text) fails BadLine { line: 3, fault: :other_block(found) } and found == name
}

test "a reading with no time is refused, and not skipped" {
  expect read("time,temp_c\n,4\n") fails BadLine { line: 2, fault: :bad_time("") }
}

test "a broken line can't hide the rows after it" {
  text = each(
    "time,temp_c,note\r2026-12-01 05:00,4,\r2026-12-01 06:00,5,\r",
    "time,temp_c,note\n2026-12-01 05:00,4,\"frost\n2026-12-01 06:00,5,\n",
    "time,temp_c,note\n2026-12-01 05:00\n2026-12-01 06:00,5,\n",
  )
  expect read(text) fails BadLine { fault: :bad_csv(_), .. }
}

test "a number that's close to a mark for no reading is refused" {
  cell = each("-99.9", "-998", "-999.5", "999", "9999", "-99999")
  expect read_cell(cell) fails BadLine { line: 2, fault: :bad_temperature(_) }
}

test "columns that aren't used may have the same heading" {
  others = each("flag,flag", "T,t", " , ")
  expect read("time,temp_c,{others}\n1970-01-01 02:00,4,a,b\n")
    == [Row { line: 2, hour: 2, celsius: 4 }]
}

// With few headings to choose from, two columns often have the same one.
const other_headings: List<Text> = [
  "flag",
  "FLAG",
  "",
  " ",
  "time 2",
  "temp_f",
  "\u{fffd}",
  "a,\"b",
]

data OtherColumn { at: u8, heading: u8, cell: Text }

test "other columns make no difference, whatever they hold within a line" (
  others: List<OtherColumn>,
  celsius: Celsius,
) {
  var headings: List<Text> = ["block", "time", "temp_c"]
  var cells: List<Text> = ["north", "1970-01-01 02:00", "{celsius}"]
  for other in others {
    at = Int(other.at) % (headings.size + 1)
    headings.insert(at, other_headings[Int(other.heading) % other_headings.size])
    cells.insert(at, other.cell)
  }

  var writer = csv.Writer.for_programs(',')
  writer.write_row(headings)
  writer.write_row(cells)
  text = writer.take_text()
  if others.any(other => other.cell.has('\n')) {
    expect read(text) fails BadLine { line: 2, fault: :bad_csv("a quote isn't closed") }
  } else if others.any(other => other.cell.has('\r')) {
    expect read(text) fails BadLine { line: 2, fault: :bad_csv("a CR isn't followed by an LF") }
  } else {
    expect read(text) == [Row { line: 2, hour: 2, celsius }]
  }
}

test "an LF or a CR alone is refused in a column that's used too, and in an otherwise empty row" {
  (mark, reason) = each(("\n", "a quote isn't closed"), ("\r", "a CR isn't followed by an LF"))
  row = each(
    "\"north{mark}\",1970-01-01 02:00,4",
    "north,\"1970-01-01 02:00{mark}\",4",
    "north,1970-01-01 02:00,\"{mark}4\"",
    ",,\"{mark}\"",
  )
  text = "block,time,temp_c\n{row}\n"
  expect read(text) fails BadLine { line: 2, fault: :bad_csv(found) } and found == reason
}

test "a file fails for its first fault, even if a later line has another" {
  (note, reason) =
    each(("\"", "a quote isn't closed"), ("6\" snow", "an unquoted cell contains a quote"))
  text = "time,temp_c,note\n1970-01-01 02:00,4,{note}\n1970-01-01 03:00,4,\"fans on\"\n"
  expect read(text) fails BadLine { line: 2, fault: :bad_csv(found) } and found == reason
}

test "a column that's used can't be repeated, since the two might disagree" {
  heading = each("time", " Temp_C", "block")
  expect read("block,time,temp_c,{heading}\n") fails BadLine { line: 1, fault: :bad_csv(_) }
}

test "an empty row is skipped, however many cells it has" {
  empty = each("  ", ",", " ,,, ")
  expect read("time,temp_c\n{empty}\n1970-01-01 02:00,4\n")
    == [Row { line: 3, hour: 2, celsius: 4 }]
}

test "a no-break space beside the block heading doesn't let another block's rows in" {
  expect read("block\u{a0},time,temp_c\nsouth,1970-01-01 02:00,4\n") fails BadLine {
    line: 2,
    fault: :other_block("south"),
  }
}

test "any kind of space around a heading or a cell is ignored" {
  space = each(" ", "\t", "\u{a0}", "\u{202f}", "\u{3000}")
  rows = [["block", "time", "temp_c"], ["", "", ""], ["north", "1970-01-01 02:00", "4"]]
  lines = rows.map(row => row.map(cell => "{space}{cell}{space}").join(","))
  expect read(lines.join("\n")) == [Row { line: 3, hour: 2, celsius: 4 }]
}

// Notes are built from so few pieces that a quote on one line often has a match on a later one.
table Piece  | text: Str {
  quote      | "\""
  two_quotes | "\"\""
  words      | "fans on"
  quoted     | "\"a,b\""
}

type Note = List<Piece> where it.size <= 3

// What's drawn for each line of a file.
data Line { note: Note, is_crlf: Bool, has_empty_row_before: Bool }

// Whether a note is a whole cell, without regard to any other line.
fn is_whole_cell(note: Str) -> Bool {
  inside = note.strip_prefix("\"") else return not note.has('"')
  inside.strip_suffix("\"") is some(quoted) and not quoted.replace("\"\"", "").has('"')
}

test "each line is a row of its own, or the file fails at the first that isn't" (
  headings: Line,
  readings: List<Line>,
  note_column: u8,
  ends_in_line_break: Bool,
) {
  var text = "", number = 0, expected = List<Row>(), first_bad: Int? = none
  for i, line in [headings] + readings {
    ending = if line.is_crlf { "\r\n" } else { "\n" }
    if line.has_empty_row_before {
      text.add(",,{ending}")
      number += 1
    }

    note = line.note.map(piece => piece.text).join("")
    var cells: List<Text> = if i == 0 { ["time", "temp_c"] } else { ["{Hour.from_number(i)}", "6"] }
    cells.insert(note_column % 3, note)
    text.add(cells.join(","))
    if i < readings.size or ends_in_line_break { text.add(ending) }

    number += 1
    if i > 0 { expected.push(Row { line: number, hour: i, celsius: 6 }) }
    if first_bad is none and not is_whole_cell(note) { first_bad = number }
  }

  if first_bad is some(bad) {
    expect read(text) fails BadLine { line, fault: :bad_csv(_) } and line == bad
  } else {
    expect read(text) == expected
  }
}

// Every way to write a line with these notes and endings, and whether it's a sound line.
fn spellings(cells: Text) -> List<(Text, Bool)> {
  notes: List<Text> = ["", "\"", "\"a\"", "\"a\rb\""]
  notes.flat_map(
    note => ["\n", "\r\n", "\r"].map(
      ending => (
        "{cells},{note}{ending}",
        is_whole_cell(note) and not note.has('\r') and ending != "\r",
      )
    )
  )
}

test "however the lines end, every reading is found or the first unsound line is named" {
  rows = [1, 2].map(hour => Row { line: hour + 1, hour, celsius: 6 })
  for headings in spellings("time,temp_c") {
    for first in spellings("1970-01-01 01:00,6") {
      for second in spellings("1970-01-01 02:00,6") {
        text = headings.0 + first.0 + second.0
        if [headings.1, first.1, second.1].find(false) is some(i) {
          expect read(text) fails BadLine { line, fault: :bad_csv(_) } and line == i + 1
        } else {
          expect read(text) == rows
        }
      }
    }
  }
}
