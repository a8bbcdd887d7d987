// Reads the text of one weather station's CSV file.

import csv
import time
import unicode
import ./hours { HourNumber }
import ./units { Celsius, Degrees }

// One line of a file. It has no temperature if the station noted the hour but took no reading.
pub data Row { line: Size, hour: HourNumber, celsius: Celsius? }

// What's wrong with a line. A case that holds text has the cell, or the name of the column.
pub type Fault =
  | bad_csv(Text)
  | missing_column(Text)
  | bad_time(Text)
  | bad_temperature(Text)
  | other_block(Text)

Fault is Shown {
  fn text(self) -> Text {
    match self {
      :bad_csv(reason) => reason
      :missing_column(name) => "there's no column named {name}"
      :bad_time(cell) => "\"{cell}\" isn't a time such as 2026-12-01 05:00"
      :bad_temperature(cell) => "\"{cell}\" isn't a temperature from -90 to 60 °C"
      :other_block(name) => "the row belongs to another block, \"{name}\""
    }
  }
}

pub data BadLine { line: Size, fault: Fault }

// Returns the rows in the order that they're written. If the file says which block a row is from,
// that has to be `block_name`.
pub fn parse(text: Str, block_name: Str, utc_offset_minutes: time.Offset) -> List<Row>
    fails BadLine {
  // **A row is kept once its time has been read,** whether or not it has a temperature.
  claim if succeeds { result.size == hours.parse.calls.size }
  claim if succeeds {
    every row in result {
      any hours.parse returned hour { hour == row.hour }
    }
  }

  // A named reader would refuse any repeated heading, even that of a column which isn't used.
  var reader = csv.reader(text, ','), rows = List<Row>()
  if not next_row(edit reader) { fail BadLine { line: 1, fault: :missing_column("time") } }

  headings = reader.row.map(cell => column_name(cell))
  columns = find_columns(headings, reader.line)

  while next_row(edit reader) {
    line = reader.line
    if reader.row.size != headings.size { fail bad_csv(line, :wrong_cell_count) }
    if columns.block is some(column) {
      name = unicode.trim(reader.row[column])
      if name != block_name { fail BadLine { line, fault: :other_block(name) } }
    }

    written = unicode.trim(reader.row[columns.time])
    hour = hours.parse(written, utc_offset_minutes)
      else fail BadLine { line, fault: :bad_time(written) }
    celsius = parse_celsius(unicode.trim(reader.row[columns.celsius]), line)
    rows.push(Row { line, hour, celsius })
  }

  rows
}

// Like `next_line`, but skips empty rows, which a spreadsheet saves as lines of commas.
fn next_row(edit reader: csv.Reader) -> Bool fails BadLine {
  while next_line(edit reader) {
    if not reader.row.all(cell => is_blank(cell, reader.line)) { return true }
  }

  false
}

// The reader skips one byte-order mark at the start of a file, but a tool may have added another.
fn is_blank(cell: Str, line: Size) -> Bool {
  cell.chars.all(c => c.is_space() or (c == '\u{feff}' and line == 1))
}

const line_breaks = ascii_set("\r\n")

// Reads the next line into `reader.row`, or returns false if there's none. CSV lets a quoted cell
// run on to later lines, but then two notes that are each a ditto mark would hide the rows between
// them, whether those end with an LF or with a CR alone.
fn next_line(edit reader: csv.Reader) -> Bool fails BadLine {
  has_row = reader.next() catch e {
    // Only an open quote takes the reader past the row's first line, so that's the first fault.
    fail bad_csv(reader.line, if e.line > reader.line { :unclosed_quote } else { e.kind })
  }

  if has_row and reader.row.any(cell => cell.bytes.find_in(line_breaks) is not none) {
    has_lf = reader.row.any(cell => cell.has('\n'))
    fail bad_csv(reader.line, if has_lf { :unclosed_quote } else { :bare_cr })
  }

  has_row
}

fn bad_csv(line: Size, kind: csv.ErrorKind) -> BadLine {
  BadLine { line, fault: :bad_csv("{kind.message()}") }
}

// The block column is known by its visible ASCII alone. It's optional, so missing it wouldn't fail
// the file, and would let another block's rows in.
fn column_name(heading: Str) -> Text {
  visible = heading.bytes.filter(byte => byte is '!'..='~')
  if visible.equals_no_case_ascii("block") { "block" } else { unicode.trim(heading).lower_ascii() }
}

// Where each column that's used is in a row.
data Columns { time: Size, celsius: Size, block: Size? }

fn find_columns(headings: [Text], line: Size) -> Columns fails BadLine {
  Columns {
    time: find_column(headings, "time", line)
      else fail BadLine { line, fault: :missing_column("time") },
    celsius: find_column(headings, "temp_c", line)
      else fail BadLine { line, fault: :missing_column("temp_c") },
    block: find_column(headings, "block", line),
  }
}

// Two columns of this name are refused, since they might disagree.
fn find_column(headings: [Text], name: Str, line: Size) -> Size? fails BadLine {
  if headings.count(heading => heading == name) > 1 { fail bad_csv(line, :duplicate_column) }
  headings.find_where(heading => heading == name)
}

// Returns none for the usual ways that loggers write "no reading". Any other number that's out of
// range is refused, since it suggests that the plausible ones are wrong too, or are in Fahrenheit.
fn parse_celsius(cell: Str, line: Size) -> Celsius? fails BadLine {
  if ["", "na", "n/a", "nan"].any(marker => cell.equals_no_case_ascii(marker)) { return none }

  if cell.to_float() is some(number) {
    if number == -999.0 or number == -9999.0 { return none }
    if Degrees.from_float(number, :half_even) is some(degrees)
        and Celsius.of(degrees) is some(celsius) {
      return celsius
    }
  }

  fail BadLine { line, fault: :bad_temperature(cell) }
}
