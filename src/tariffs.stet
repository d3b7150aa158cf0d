// Reads the decision table from CSV. README.md describes its columns.
import csv
import unicode
import ./conditions { parse_span, parse_zones }
import ./money { Money, Price }
import ./quotes { Rule }
import ./regions { Measure, Region, Span }
import ./surcharges { Surcharge }

type Column = rule | surcharge | zones | weight_kg | length_cm | size_cm | price | reason

pub data InvalidTable { problem: Text }

pub fn parse(text: Str) -> List<Rule> {
  rules = read_rules(text) catch csv.ParseError(e) { fail InvalidTable { problem: "{e}" } }
  if rules.is_empty() { fail InvalidTable { problem: "the table has no rules" } }
  rules
}

fn read_rules(text: Str) -> List<Rule> {
  var reader = csv.named_reader(text, ',')
  reader.rename_columns(name => unicode.name_key(name))
  check_header(reader.names)

  var rules = List<Rule>(), rows_by_name = Map<Text, Int>()
  while reader.next() {
    // A spreadsheet saves an empty row as a line of commas.
    if reader.row.all(each => each.is_blank()) { continue }

    rule = read_rule(reader)
    key = unicode.name_key(rule.name)
    if rows_by_name.get(key) is some(row) {
      fail invalid_cell(reader, :rule, "row {row} already has the name \"{rule.name}\"")
    }

    rows_by_name[key] = rule.row
    rules.push(rule)
  }

  rules
}

// An extra column is refused too, since a clerk may take it for a condition that's obeyed.
fn check_header(names: [Text]) {
  if names.size != Column.all.size or not Column.all.all(column => names.has(column.name)) {
    expected = Column.all.map(column => column.name).join(",")
    fail InvalidTable { problem: "the first row has to name just these columns: {expected}" }
  }
}

fn read_rule(reader: csv.Reader) -> Rule {
  name = cell(reader, :rule)
  if name.is_empty() { fail invalid_cell(reader, :rule, "it needs a name") }

  surcharge = Surcharge(cell(reader, :surcharge))
  if surcharge.problem() is some(problem) { fail invalid_cell(reader, :surcharge, problem) }

  region = Region {
    zones: parse_zones(cell(reader, :zones)) catch e {
      fail invalid_cell(reader, :zones, e.problem)
    },
    weight: read_span(reader, :weight_kg, :weight),
    length: read_span(reader, :length_cm, :length),
    size: read_span(reader, :size_cm, :size),
  }

  if region.example() is none {
    fail InvalidTable { problem: "row {reader.row_number}: no parcel can meet all its conditions" }
  }

  price = read_price(reader)
  Rule { name, row: reader.row_number, surcharge, region, price, reason: cell(reader, :reason) }
}

fn read_span(reader: csv.Reader, column: Column, measure: Measure) -> Span {
  parse_span(measure, cell(reader, column)) catch e { fail invalid_cell(reader, column, e.problem) }
}

fn read_price(reader: csv.Reader) -> Price {
  if Money.read(cell(reader, :price)) is some(amount) and Price.of(amount) is some(price) {
    return price
  }

  fail invalid_cell(
    reader,
    :price,
    "write an amount in whole cents from 0 to a billion, such as 4.50",
  )
}

fn cell(reader: csv.Reader, column: Column) -> Str {
  unicode.trim(reader.get(column.name) else panic("the header was checked"))
}

fn invalid_cell(reader: csv.Reader, column: Column, problem: Str) -> InvalidTable {
  InvalidTable { problem: "row {reader.row_number}, {column.name}: {problem}" }
}
