// Reads a day's scans from CSV. A bad row only spoils its own scan.
import csv
import unicode
import ./conditions { Kilograms }
import ./guarded_csv { HiddenRows, ManifestRows }
import ./names { Spellings }
import ./parcels { Postcode }
import ./requests { Request, Sides, Weight }

pub type Column = parcel | customer | to | kg | cm

pub data InvalidManifest { problem: Text }

pub type Fault = cell_count | cell(Column)

// What a row asks to have priced, or else its first fault.
pub type Reading = good(Request) | bad(Fault)

// `number` is what a spreadsheet shows beside the row. A bill's only manifest goes unnamed.
pub data Row { manifest: Text? = none, number: Int }

// The names are spelled as the bill's manifests first write them, so `==` tells whether two are the
// same. A blank one is empty.
pub data Scan { row: Row, parcel: Text, customer: Text, reading: Reading }

// Reads one bill's manifests in turn, and carries the spellings from each to the next.
pub type Reader { parcels: Spellings, customers: Spellings }

pub fn Reader.new() -> Reader {
  Reader { parcels: Spellings(names.parcel_key), customers: Spellings(names.customer_key) }
}

pub fn Reader.parse(edit self, text: Str, manifest: Text? = none) -> List<Scan> {
  @read_scans(text, manifest) catch e {
    match e {
      InvalidManifest(invalid) => fail invalid
      csv.ParseError(_) | HiddenRows(_) => fail InvalidManifest { problem: "{e}" }
    }
  }
}

fn Reader.read_scans(edit self, text: Str, manifest: Text?) -> List<Scan> {
  var rows = ManifestRows(text), scans = List<Scan>()
  places = places_in(rows.header.map(name => names.heading_key(name)))
  while rows.next() { scans.push(@read_scan(rows, places, manifest)) }
  scans
}

// Reads the row that `rows` is at.
fn Reader.read_scan(edit self, rows: ManifestRows, places: [Int], manifest: Text?) -> Scan {
  [parcel, customer, to, kg, cm] = places.map(at => unicode.trim(rows.reader.row.get(at) else ""))
    else panic("each column has a place")
  Scan {
    row: Row { manifest, number: rows.reader.row_number },
    parcel: @parcels.first(parcel),
    customer: @customers.first(customer),
    reading: if rows.is_miscounted() {
      :bad(:cell_count)
    } else {
      read_cells(parcel, customer, to, kg, cm)
    },
  }
}

// Returns where the header has each of the columns, in their own order.
fn places_in(header: [Text]) -> List<Int> {
  var places = List<Int>(), problems = List<Text>()
  for column in Column.all {
    match header.find_where(name => name == column.name) {
      none => problems.push("lacks the column \"{column.name}\"")
      some(at) if header[at + 1..].has(column.name) =>
        problems.push("repeats the column \"{column.name}\"")
      some(at) => places.push(at)
    }
  }

  if not problems.is_empty() {
    fail InvalidManifest { problem: "the header {problems.join(", ")}" }
  }

  places
}

fn read_cells(parcel: Str, customer: Str, to: Str, kg: Str, cm: Str) -> Reading {
  if names.is_blank(parcel) { return :bad(:cell(:parcel)) }
  if names.is_blank(customer) { return :bad(:cell(:customer)) }
  postcode = Postcode.of(to) else return :bad(:cell(:to))
  weight = read_weight(kg) else return :bad(:cell(:kg))
  sides = Sides.read(cm) else return :bad(:cell(:cm))
  :good(Request { postcode, weight, sides })
}

fn read_weight(kg: Str) -> Weight? { Weight.of(try Kilograms.read(kg)) }
