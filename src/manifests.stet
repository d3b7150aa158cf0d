// Reads a day's scans from CSV. A bad row only spoils its own scan.
import csv
import unicode
import ./conditions { Kilograms }
import ./names { Spellings }
import ./parcels { Postcode }
import ./requests { Request, Sides, Weight }
import ./stray_marks { has_line_break }

pub type Column = parcel | customer | to | kg | cm

pub data InvalidManifest { problem: Text }

pub type Fault = cell_count | cell(Column)

// What a row asks to have priced, or else its first fault.
pub type Reading = good(Request) | bad(Fault)

// `number` is what a spreadsheet shows beside the row. A bill's only manifest goes unnamed.
pub data Row { manifest: Text? = none, number: Int }

// The names are spelled as the bill's manifests first write them, so `==` tells whether two are the
// same. A blank one is empty.
pub data Scan { row: Row, parcel: Text, customer: Text, reading: Reading }

// Reads one bill's manifests in turn, and carries the spellings from each to the next.
pub type Reader { parcels: Spellings, customers: Spellings }

pub fn Reader.new() -> Reader {
  Reader { parcels: Spellings(names.parcel_key), customers: Spellings(names.customer_key) }
}

pub fn Reader.parse(edit self, text: Str, manifest: Text? = none) -> List<Scan> {
  @read_scans(text, manifest) catch csv.ParseError(e) { fail InvalidManifest { problem: "{e}" } }
}

fn Reader.read_scans(edit self, text: Str, manifest: Text?) -> List<Scan> {
  // A named reader would refuse other columns that share a name, and a blank row that's short.
  var reader = csv.reader(text, ',')
  header: List<Text> = if next_filled(edit reader) {
    reader.row.map(name => names.heading_key(name))
  } else {
    []
  }

  places = places_in(header)
  var scans = List<Scan>()
  while next_filled(edit reader) {
    // With a line break too, the row may be two scans that stray quotation marks have joined.
    is_miscounted = reader.row.size != header.size
    if is_miscounted and reader.row.any(cell => has_line_break(cell)) {
      fail csv.ParseError { line: reader.line, kind: :wrong_cell_count }
    }

    [parcel, customer, to, kg, cm] = places.map(at => unicode.trim(reader.row.get(at) else ""))
      else panic("each column has a place")
    scans.push(Scan {
      row: Row { manifest, number: reader.row_number },
      parcel: @parcels.first(parcel),
      customer: @customers.first(customer),
      reading: if is_miscounted {
        :bad(:cell_count)
      } else {
        read_cells(parcel, customer, to, kg, cm)
      },
    })
  }

  scans
}

// Moves on to the next row that isn't blank, if there is one.
fn next_filled(edit reader: csv.Reader) -> Bool {
  while reader.next() {
    if not reader.row.all(cell => names.is_blank(cell)) { return true }
  }

  false
}

// Returns where the header has each of the columns, in their own order.
fn places_in(header: [Text]) -> List<Int> {
  var places = List<Int>(), problems = List<Text>()
  for column in Column.all {
    match header.find_where(name => name == column.name) {
      none => problems.push("lacks the column \"{column.name}\"")
      some(at) if header[at + 1..].has(column.name) =>
        problems.push("repeats the column \"{column.name}\"")
      some(at) => places.push(at)
    }
  }

  if not problems.is_empty() {
    fail InvalidManifest { problem: "the header {problems.join(", ")}" }
  }

  places
}

fn read_cells(parcel: Str, customer: Str, to: Str, kg: Str, cm: Str) -> Reading {
  if names.is_blank(parcel) { return :bad(:cell(:parcel)) }
  if names.is_blank(customer) { return :bad(:cell(:customer)) }
  postcode = Postcode.of(to) else return :bad(:cell(:to))
  weight = read_weight(kg) else return :bad(:cell(:kg))
  sides = Sides.read(cm) else return :bad(:cell(:cm))
  :good(Request { postcode, weight, sides })
}

fn read_weight(kg: Str) -> Weight? { Weight.of(try Kilograms.read(kg)) }
