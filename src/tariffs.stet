// Reads the decision table from CSV. README.md describes its columns.
import csv
import unicode
import ./conditions { parse_span, parse_zones }
import ./guarded_csv { HiddenRows }
import ./money { Money, Price }
import ./quotes { Rule }
import ./regions { Measure, Region, Span }
import ./surcharges { Surcharge, total_name }

type Column = rule | surcharge | zones | weight_kg | length_cm | size_cm | price | reason

pub data InvalidTable { problem: Text }

// The surcharges are those that the table lists, in its order, which is that of a bill's columns.
pub type Tariff { pub readonly surcharges: Set<Surcharge>, pub readonly rules: List<Rule> }
  claim are_matched(@surcharges, @rules)
  claim every surcharge in @surcharges { surcharge.name != total_name }

// Every rule's surcharge is listed, and every listed one has a rule.
spec fn are_matched(listed: Set<Surcharge>, rules: [Rule]) -> Bool {
  every rule in rules { listed.has(rule.surcharge) } and every surcharge in listed {
    any rule in rules { rule.surcharge == surcharge }
  }
}

// The row that lists the surcharges has this in place of a rule's name.
const list_name = "surcharges"

type ListRow { row: Int, surcharges: Set<Surcharge> }
  claim every surcharge in @surcharges { surcharge.name != total_name }

pub fn parse(text: Str) -> Tariff {
  read_tariff(text) catch e {
    match e {
      InvalidTable(invalid) => fail invalid
      csv.ParseError(_) | HiddenRows(_) => fail InvalidTable { problem: "{e}" }
    }
  }
}

fn read_tariff(text: Str) -> Tariff {
  var reader = guarded_csv.table_reader(text)
  reader.rename_columns(name => unicode.name_key(name))
  check_header(reader.names)

  var rules = List<Rule>(), rows_by_name = Map<Text, Int>()
  var list: ListRow? = none
  while reader.next() {
    // A spreadsheet saves an empty row as a line of commas.
    if reader.row.all(each => each.is_blank()) { continue }

    key = unicode.name_key(cell(reader, :rule))
    if key == list_name {
      if list is some(first) {
        fail invalid_cell(reader, :rule, "row {first.row} already lists the surcharges")
      }

      list = read_list(reader)
      continue
    }

    rule = read_rule(reader)
    if rows_by_name.get(key) is some(row) {
      fail invalid_cell(reader, :rule, "row {row} already has the name \"{rule.name}\"")
    }

    rows_by_name[key] = rule.row
    rules.push(rule)
  }

  if rules.is_empty() and list is none { fail InvalidTable { problem: "the table has no rules" } }
  matched(list else fail missing_list(reader.names, rules), rules)
}

fn matched(take list: ListRow, take rules: List<Rule>) -> Tariff {
  claim succeeds == are_matched(list.surcharges, rules)
  claim if succeeds {
    result.surcharges == list.surcharges and result.rules == rules
  }

  if rules.first_where(rule => not list.surcharges.has(rule.surcharge)) is some(stray) {
    fail invalid_at(
      stray.row,
      :surcharge,
      "\"{stray.surcharge}\" isn't listed. Row {list.row} lists {list_text(list.surcharges)}",
    )
  }

  used = surcharges_of(rules)
  for surcharge in list.surcharges {
    if used.has(surcharge) { continue }
    fail invalid_at(
      list.row,
      :surcharge,
      "the table has no rules for \"{surcharge}\", which is listed",
    )
  }

  Tariff { surcharges: list.surcharges, rules }
}

fn surcharges_of(rules: [Rule]) -> Set<Surcharge> { Set.of(rules.map(rule => rule.surcharge)) }

// The row that's shown can be pasted in, so it's CSV in this table's own order of columns.
fn missing_list(columns: [Text], rules: [Rule]) -> InvalidTable {
  cells: List<Text> = columns.map(name => match Column.from_name(name) {
    some(:rule) => list_name
    some(:surcharge) => list_text(surcharges_of(rules))
    else => ""
  })

  var row = ""
  csv.add_exact_row(edit row, cells, ',')
  InvalidTable { problem: "the table has to list its surcharges. Add this row: {row.trim_end()}" }
}

fn list_text(listed: Set<Surcharge>) -> Text {
  listed.map(surcharge => surcharge.as_listed()).join("; ")
}

// An extra column is refused too, since a clerk may take it for a condition that's obeyed.
fn check_header(names: [Text]) {
  if names.size != Column.all.size or not Column.all.all(column => names.has(column.name)) {
    expected = Column.all.map(column => column.name).join(",")
    fail InvalidTable { problem: "the first row has to name just these columns: {expected}" }
  }
}

fn read_list(reader: csv.Reader) -> ListRow {
  for column in Column.all {
    if column is :rule | :surcharge | :reason or cell(reader, column).is_empty() { continue }
    fail invalid_cell(reader, column, "it has to be blank, since this row lists the surcharges")
  }

  var listed = Set<Surcharge>()
  for typed in cell(reader, :surcharge).split(';') {
    surcharge = read_surcharge(reader, typed)
    if not listed.add(surcharge) {
      fail invalid_cell(reader, :surcharge, "\"{surcharge}\" is listed twice")
    }
  }

  ListRow { row: reader.row_number, surcharges: listed }
}

fn read_rule(reader: csv.Reader) -> Rule {
  name = cell(reader, :rule)
  if name.is_empty() { fail invalid_cell(reader, :rule, "it needs a name") }

  surcharge = read_surcharge(reader, cell(reader, :surcharge))
  region = Region {
    zones: parse_zones(cell(reader, :zones)) catch e {
      fail invalid_cell(reader, :zones, e.problem)
    },
    weight: read_span(reader, :weight_kg, :weight),
    length: read_span(reader, :length_cm, :length),
    size: read_span(reader, :size_cm, :size),
  }

  if region.example() is none {
    fail InvalidTable { problem: "row {reader.row_number}: no parcel can meet all its conditions" }
  }

  price = read_price(reader)
  Rule { name, row: reader.row_number, surcharge, region, price, reason: cell(reader, :reason) }
}

fn read_surcharge(reader: csv.Reader, typed: Str) -> Surcharge {
  surcharge = Surcharge(typed)
  if surcharge.problem() is some(problem) { fail invalid_cell(reader, :surcharge, problem) }
  surcharge
}

fn read_span(reader: csv.Reader, column: Column, measure: Measure) -> Span {
  parse_span(measure, cell(reader, column)) catch e { fail invalid_cell(reader, column, e.problem) }
}

fn read_price(reader: csv.Reader) -> Price {
  if Money.read(cell(reader, :price)) is some(amount) and Price.of(amount) is some(price) {
    return price
  }

  fail invalid_cell(
    reader,
    :price,
    "write an amount in whole cents from 0 to a billion, such as 4.50",
  )
}

fn cell(reader: csv.Reader, column: Column) -> Str {
  unicode.trim(reader.get(column.name) else panic("the header was checked"))
}

fn invalid_cell(reader: csv.Reader, column: Column, problem: Str) -> InvalidTable {
  invalid_at(reader.row_number, column, problem)
}

fn invalid_at(row: Int, column: Column, problem: Str) -> InvalidTable {
  InvalidTable { problem: "row {row}, {column.name}: {problem}" }
}
