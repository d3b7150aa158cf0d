// Finds stray quotation marks. Two of them, such as ditto marks, are well-formed CSV, in which the
// rows from one to the other become a single cell.
import csv

// Returns the number of the first row that has such a cell. It stops looking where the text isn't
// CSV, and leaves that for the file's own reader to report.
pub fn first_row(text: Str) -> Int? {
  var reader = csv.reader(text, ',')
  while (reader.next() catch csv.ParseError(_) { false }) {
    if reader.row.any(cell => may_hide_a_row(cell)) { return reader.row_number }
  }

  none
}

// The narrowest whole row, a manifest's, has five cells.
fn may_hide_a_row(cell: Str) -> Bool { has_line_break(cell) and cell.count(",") >= 4 }

pub fn has_line_break(cell: Str) -> Bool { cell.has('\n') or cell.has('\r') }
