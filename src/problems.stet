// Says why a block has no total, and where to look.

import ./hours { Hour }
import ./station { Fault }

// A line of a file, counted from 1.
pub data Place { path: Text, line: Size }

Place is Shown {
  fn text(self) -> Text { "{@path}:{@line}" }
}

// Why a block has no total.
pub type Problem =
  | unreadable(path: Text, reason: Text)
  | bad_line(place: Place, fault: Fault)
  // Two main rows, or two spare ones, give different temperatures for one hour.
  | conflict(hour: Hour, first: Place, second: Place)
  // The block has no files, main or spare, or they have only headings.
  | no_rows
  // The path came to lead to a different file during the call, so another call may succeed.
  | replaced(path: Text)

Problem is Shown {
  fn text(self) -> Text {
    match self {
      :unreadable(_, reason) => reason
      :bad_line(place, fault) => "{place}: {fault}"
      :conflict(hour, first, second) =>
        "{first} and {second} give different temperatures for {hour}"
      :no_rows => "there are no rows to count"
      :replaced(path) => "{path}: the file was replaced during the call, so try again"
    }
  }
}
