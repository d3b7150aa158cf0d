// Tables and manifests are read as CSV through here, so that no row of either can be hidden.
//
// Two stray quotation marks, such as ditto marks, are well-formed CSV, in which all that's between
// them is one cell. If they're on different lines, that cell has a line break, and:
// - If they're far apart, it has the commas of a whole row. The file is refused before it's read.
// - If they're close, its row has the wrong number of cells. That row refuses the file.
import csv
import ./names

pub type HiddenRows = in_cell(row: Int) | in_miscounted_row(line: Int)

pub HiddenRows is Shown {
  fn text(self) -> Text {
    match self {
      :in_cell(row) => "row {row}: a cell has a line break and four or more commas, "
        + "so it may hide other rows. Look for a stray quotation mark"
      :in_miscounted_row(line) =>
        "a row has a different number of cells than the header, on line {line}"
    }
  }
}

// This reader refuses any row with the wrong number of cells, line break or not.
pub fn table_reader(text: Str) -> csv.Reader {
  check_cells(text)
  csv.named_reader(text, ',')
}

// The rows below a manifest's header, without the blank ones. A table's reader won't do, since it
// would refuse other columns that share a name, and a scan that's only cut off.
pub type ManifestRows { pub readonly header: List<Text>, pub readonly reader: csv.Reader }

pub fn ManifestRows.new(text: Str) -> ManifestRows {
  check_cells(text)
  var reader = csv.reader(text, ',')
  header: List<Text> = if next_filled(edit reader) { reader.row } else { [] }
  ManifestRows { header, reader }
}

// Moves the reader on to the next row, if there is one.
pub fn ManifestRows.next(edit self) -> Bool {
  if not next_filled(edit @reader) { return false }
  if @is_miscounted() and @reader.row.any(cell => has_line_break(cell)) {
    fail HiddenRows.in_miscounted_row(@reader.line)
  }

  true
}

pub fn ManifestRows.is_miscounted(self) -> Bool { @reader.row.size != @header.size }

fn next_filled(edit reader: csv.Reader) -> Bool {
  while reader.next() {
    if not reader.row.all(cell => names.is_blank(cell)) { return true }
  }

  false
}

// Fails at the first cell that may hide a row. It stops looking where the text isn't CSV, and
// leaves that for the file's own reader to report.
fn check_cells(text: Str) {
  var reader = csv.reader(text, ',')
  while (reader.next() catch csv.ParseError(_) { false }) {
    if reader.row.any(cell => may_hide_a_row(cell)) { fail HiddenRows.in_cell(reader.row_number) }
  }
}

// The narrowest whole row, a manifest's, has five cells.
fn may_hide_a_row(cell: Str) -> Bool { has_line_break(cell) and cell.count(",") >= 4 }

fn has_line_break(cell: Str) -> Bool { cell.has('\n') or cell.has('\r') }
