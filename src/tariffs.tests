import ./legacy { Legacy }
import ./parcels { Parcel, Postcode }
import ./regions { Shipment }
import ./samples { edited, supplied, table_header, table_of }
import ./quotes
import ./zones { Zone }

fn problem(text: Str) -> Text {
  _ = parse(text) catch e { return e.problem }
  "none"
}

test "a row becomes a rule" {
  region = Region {
    zones: [:remote],
    weight: Span { from: 2001, until: 70_001 },
    length: Span { from: 1, until: 61 },
    size: Span { from: 9, until: 811 },
  }

  row = "A,area,remote,over 2,up to 60,from 9,3.5,\"Far, far away\""
  expect parse(table_of("area", row)).rules == [
    Rule {
      name: "A",
      row: 2,
      surcharge: Surcharge("area"),
      region,
      price: 3.50,
      reason: "Far, far away",
    },
  ]
}

test "a spreadsheet's marks, empty rows and order of columns are accepted" {
  text = "\u{feff}Price,Rule,surcharge,zones,weight_kg,length_cm,size_cm,reason\r\n"
    + ",,,,,,,\r\n\r\n 2 ,F,fuel,any,any,any,any,\r\n,surcharges,fuel,,,,,\r\n"
  expect parse(text).rules == [
    Rule {
      name: "F",
      row: 4,
      surcharge: Surcharge("fuel"),
      region: Region {},
      price: 2.00,
      reason: "",
    },
  ]
}

test "a surcharge isn't paid twice for being spelled two ways" (shipment: Shipment) {
  rows = "A,Fuel levy,any,any,any,any,1,\nB, FUEL  levy\u{a0},any,any,any,any,1,"
  expect quotes.quote(parse(table_of("fuel levy", rows)).rules, shipment).total() == 1.00
}

test "a mistake is reported with its place" {
  expect problem(table_header + "A,fuel,any,any,any,any,1,\na,fuel,any,any,any,any,1,")
    == "row 3, rule: row 2 already has the name \"a\""
  expect problem(table_header + "A, ,any,any,any,any,1,") == "row 2, surcharge: it needs a name"
  expect problem(table_header + " ,fuel,any,any,any,any,1,") == "row 2, rule: it needs a name"
  expect problem(table_header + "A,\u{430}rea,any,any,any,any,1,").starts_with("row 2, surcharge: ")
  expect problem(table_header + "A,fuel,moon,any,any,any,1,").starts_with("row 2, zones: ")
  expect problem(table_header + "A,fuel,any,any,,any,1,").starts_with("row 2, length_cm: ")
  expect problem(table_header + "A,fuel,any,any,any,any,{each("", "-1", "1.005", "1000000001")},")
    .starts_with("row 2, price: ")
}

test "a rule that could never apply is refused" {
  conditions = each("over 30 under 20,any,any", "over 70,any,any", "any,from 200,up to 201")
  expect problem(table_header + "A,fuel,any,{conditions},1,")
    == "row 2: no parcel can meet all its conditions"
}

test "a table with the wrong shape is refused" {
  expect problem(table_header) == "the table has no rules"
  expect problem(table_header + "surcharges,fuel,,,,,,")
    == "row 2, surcharge: the table has no rules for \"fuel\", which is listed"
  expect problem(each("", "rule,price\n", "color," + table_header))
    .starts_with("the first row has to")
  expect problem(table_header + "A,fuel,any,any,any,any,4,50,").contains("line 2")
}

const supplied_list = "surcharges,weight; size; area,,,,,,"

test "the list's names are read as a rule's are, and it may have a note" {
  list = " SurCharges ,AREA ;\u{a0}si\u{200b}ze;\u{ff57}eight, ,\u{a0},,,,Agreed for this year"
  expect parse(edited(supplied_list, list)) == parse(supplied())
  expect parse(supplied()).surcharges.map(each_one => each_one.name) == ["weight", "size", "area"]
}

test "wherever the list is, it only moves the rules below it down a row" {
  at = each(1..=17)
  var lines = supplied().lines()[..17].map(line => "{line}\n")
  lines.insert(at, "surcharges,area; weight; size,,,,,,\n")
  moved = parse(supplied()).rules.map(rule => {
    Rule { ..rule, row: if rule.row > at { rule.row + 1 } else { rule.row } }
  })

  expect parse(lines.join("")).rules == moved
}

test "a mistake in the list's names is reported with its row" {
  (names, why) = each(
    ("", "it needs a name"),
    ("weight; size; area;", "it needs a name"),
    ("weight; \u{200b}; size; area", "it needs a name"),
    ("weight; size; area; Size", "\"size\" is listed twice"),
    ("weight; size; area; Total", "\"total\" is kept for the last line of a quote"),
    ("weight; size; area\u{1b}", "it has a character that can't be shown"),
    ("\u{430}rea", "\"\u{430}rea\" mixes Latin, Greek or Cyrillic letters, which can look alike"),
  )
  expect problem(edited("weight; size; area", names)) == "row 18, surcharge: {why}"
}

test "the list can't have a condition or a price, so no rule can have its name" {
  (cells, column) = each(
    ("any,,,,", "zones"),
    (",any,,,", "weight_kg"),
    (",,any,,", "length_cm"),
    (",,,any,", "size_cm"),
    (",,,,0", "price"),
    ("any,any,any,any,1", "zones"),
  )
  expect problem(edited(supplied_list, "Surcharges,weight; size; area,{cells},"))
    == "row 18, {column}: it has to be blank, since this row lists the surcharges"
}

test "a second list is refused, even if it's the same" {
  expect problem(supplied() + each(supplied_list, "SURCHARGES,fuel,,,,,,"))
    == "row 19, rule: row 18 already lists the surcharges"
}

test "names that only resemble each other are two surcharges if both are listed" {
  rows = "A,two-man,any,any,any,any,1,\nB,two man,any,any,any,any,1,"
  expect parse(table_of("two-man; two man", rows)).surcharges.size == 2
  expect problem(table_of("two-man", rows))
    == "row 3, surcharge: \"two man\" isn't listed. Row 4 lists two-man"
}

test "a mistake within a row is reported before a mismatch with the list" {
  mismatched = each(edited("W1,weight", "W1,wieght"), edited("; area", "; area; fuel"))
  expect problem(mismatched.replace("8.04", "8.045")).starts_with("row 17, price: ")
  expect problem(mismatched.replace("; size", ";; size")) == "row 18, surcharge: it needs a name"
  expect problem(mismatched + supplied_list).starts_with("row 19, rule: ")
}

fn row_to_add(text: Str) -> Text {
  problem(text).cut_text("Add this row: ").1 else panic("the table isn't refused for its list")
}

test "the row to add fits the table's columns, and names that have its separators in them" {
  text = "price,surcharge,zones,weight_kg,length_cm,size_cm,reason,rule\n"
    + "1,\"Fuel, \"\"red\"\"\",any,any,any,any,,A\n2,toll; bridge,any,any,any,any,,B\n"
  expect row_to_add(text) == ",\"fuel, \"\"red\"\"; toll\u{ff1b} bridge\",,,,,,surcharges"
  expect parse(text + row_to_add(text)).surcharges.map(each_one => each_one.name)
    == ["fuel, \"red\"", "toll; bridge"]
}

fn rules_for(names: [Text]) -> Text {
  var text: Text = table_header
  for at, name in names {
    csv.add_exact_row(edit text, ["R{at}", name, "any", "any", "any", "any", "1", ""], ',')
  }

  text
}

// A name that may hide rows is refused for that, so it's tried again on one line.
fn expect_row_to_add_lists(names: [Text]) {
  cells: List<Text> = names.map(name => {
    if name.count(",") < 4 or not (name.has('\n') or name.has('\r')) { return name }
    expect problem(rules_for([name])).starts_with("row 2: a cell has a line break")
    name.replace("\n", " ").replace("\r", " ")
  })

  text = rules_for(cells)
  expect parse(text + row_to_add(text)).surcharges == Set.of(names.map(name => Surcharge(name)))
}

test "whatever the rules' surcharges are called, the row to add lists them" (typed: List<Text>) {
  expect_row_to_add_lists((typed + ["fuel"]).filter(name => Surcharge(name).problem() is none))
}

test "so it does for names with commas and line breaks" {
  expect_row_to_add_lists([",,,,\n", "a,,,\nb", "a,,,,b"])
}

test "a damaged table is read or refused, without a panic" (position: u16, new_byte: u8?) {
  var bytes = supplied().into_bytes()
  at = Int(position) % bytes.size
  if new_byte is some(byte) { bytes[at] = byte } else { bytes.truncate(at) }
  _ = problem(bytes.utf8_lossy())
}

// Each charge has to match, and not only the total.
fn expect_old_prices(postcode: Postcode, batch: [Parcel]) {
  rules = parse(supplied()).rules
  zone = zones.look_up(postcode)
  for at, invoice in Legacy.invoices(postcode, batch) {
    charges = quotes.quote(rules, Shipment { zone, parcel: batch[at] }).charges
    paid = charges.filter(charge => charge.price != 0)
    expect Map.of(paid, charge => (charge.surcharge.name, charge.price)) == invoice.lines
  }
}

const one_in_each_zone: List<Postcode> = ["1000", "3000", "7000", "8000"]

test "the supplied table gives the old prices for any parcel" (batch: List<Parcel>) {
  for postcode in one_in_each_zone { expect_old_prices(postcode, batch) }
}

test "the supplied table gives the old prices at every postal code that has a known zone" {
  batch = [500, 25_000].map(grams => Parcel { grams, a: 10, b: 130, c: 20 })
  for number in 1000..9900 { expect_old_prices("{number}", batch) }
}

test "the supplied table gives the old prices at every gram" {
  set_time_limit(120s)
  var batch = List<Parcel>()
  for grams in 1..=70_000 {
    for length in [60, 121] { batch.push(Parcel { grams, a: 20, b: 10, c: length }) }
  }

  expect_old_prices(one_in_each_zone[each(0..4)], batch)
}

test "the supplied table gives the old prices at every length and size" {
  set_time_limit(120s)
  grams = each(2000, 21_000, 31_500)
  var batch = List<Parcel>()
  for a in 1..=270 {
    for rest in 2..=2 * a {
      batch.push(Parcel { grams, a, b: rest / 2, c: rest - rest / 2 })
    }
  }

  expect_old_prices(one_in_each_zone[each(0..4)], batch)
}

// What README.md says that each word means.
fn meets(value: Int, word: Str, limit: Int) -> Bool {
  match word {
    "from" => value >= limit
    "over" => value > limit
    "under" => value < limit
    "up to" => value <= limit
    else => panic("that isn't one of the words")
  }
}

// The proofs start from rules that have been read, so this goes from a row's words to its parcels.
test "a row fits just the parcels that its words describe" (shipment: Shipment, listed: Zone) {
  parcel = shipment.parcel
  values = [
    parcel.grams,
    [parcel.a, parcel.b, parcel.c].sorted()[2],
    parcel.a + parcel.b + parcel.c,
  ]
  for column, value in values {
    for word in ["from", "over", "under", "up to"] {
      for limit in value - 1..=min(value + 1, [70_000, 270, 810][column]) {
        number = if column == 0 { "{limit / 1000}.{(limit % 1000).zero_pad(3)}" } else { "{limit}" }
        var cells: List<Text> = ["any", "any", "any"]
        cells[column] = "{word} {number}"
        tariff = parse(table_of("fuel", "A,fuel,{listed.name},{cells.join(",")},1,")) catch e {
          expect e.problem == "row 2: no parcel can meet all its conditions"
          expect not meets(value, word, limit)
          continue
        }

        expect tariff.rules[0].region.has(shipment)
          == (shipment.zone == listed and meets(value, word, limit))
      }
    }
  }
}

test "every row becomes a rule with its own price" (first: Price, others: List<Price>) {
  prices = [first] + others
  var rows = ""
  for at, price in prices {
    rows += "R{at},fuel,any,any,any,any,{price.units / 100}.{(price.units % 100).zero_pad(2)},\n"
  }

  expect parse(table_of("fuel", rows)).rules.map(rule => rule.price) == prices
}
