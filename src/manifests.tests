import cli
import ./samples { manifest_header, manifest_of }

fn parse(text: Str) -> List<Scan> {
  var reader = Reader()
  reader.parse(text)
}

fn reading_of(row: Str) -> Reading { parse(manifest_of([row]))[0].reading }

fn expect_refused(text: Str, problem: Str) {
  expect parse(text) fails InvalidManifest(e) and e.problem == problem
}

test "the columns come in any order and capitals, among others that may share a name" {
  request = Request { postcode: "8100", weight: 2.5, sides: Sides { a: 210, b: 20, c: 30 } }
  expect parse(
    "\u{feff}note, KG ,Customer,note,CM,,To,parcel\r\n"
      + "a,\u{a0}2.5 , Acme ,b, 210x20x30,c,8100 ,\tP1\r\n"
  ) == [Scan { row: Row { number: 2 }, parcel: "P1", customer: "Acme", reading: :good(request) }]
}

test "rows are numbered as in a spreadsheet, and blank ones of any length are skipped" {
  text = ",,\n{manifest_header}\nP1,\"Two\nlines\",,,\n,,,,\n  \n,\u{200b},,,,,,\nP2,,,,"
  expect parse(text).map(scan => scan.row.number) == [4, 8]
}

test "a row with only another column filled in is a scan" {
  expect parse("time,{manifest_header}08:01,,,,,")
    == [Scan { row: Row { number: 2 }, parcel: "", customer: "", reading: :bad(:cell(:parcel)) }]
}

test "parcels and customers each keep their own first spelling" {
  scans = parse(manifest_of(["p1,P1,,,", "P1,p1,,,", "\u{200b},\u{ad},3000,,"]))
  expect scans.map(scan => "{scan.parcel}/{scan.customer}") == ["p1/P1", "p1/P1", "/"]
}

test "each manifest has its own header and row numbers, but a name keeps its first spelling" {
  var reader = Reader()
  monday = reader.parse(manifest_of(["p1,Acme,,,"]), "mon.csv")
  tuesday = reader.parse("\ncustomer,cm,kg,to,parcel\nACME,,,,P1\nBolt,,,,P2", "tue.csv")
  expect (monday + tuesday).map(scan => (scan.row, "{scan.parcel}/{scan.customer}")) == [
    (Row { manifest: "mon.csv", number: 2 }, "p1/Acme"),
    (Row { manifest: "tue.csv", number: 3 }, "p1/Acme"),
    (Row { manifest: "tue.csv", number: 4 }, "P2/Bolt"),
  ]
}

test "a row's first bad cell is the one that's named" {
  expect reading_of("\u{200b},,x,x,x") == :bad(:cell(:parcel))
  expect reading_of("P1, ,x,x,x") == :bad(:cell(:customer))
  expect reading_of("P1,Acme,x,x,x") == :bad(:cell(:to))
  expect reading_of("P1,Acme,3000,x,x") == :bad(:cell(:kg))
  expect reading_of("P1,Acme,3000,1,x") == :bad(:cell(:cm))
}

test "a row is read as a quote's options are" {
  to = each("0000", "810", "81000", "+810", "")
  kg = each("0.001", "70", "2.5000", "+2", ".5", "2e1", "0", "-1", "70.001", "1.0005", "1e99", "")
  cm = each("1x270x3", "+1x01x1", "0x1x1", "1x1x271", "1X1X1", "1 x 1 x 1", "1x1", "1x1x1x1", "")
  reading = reading_of("P1,Acme,{to},{kg},{cm}")
  asked = cli.parse<Request>("quote", ["--to", to, "--kg", kg, "--cm", cm]) catch _ {
    expect reading is :bad(_)
    return
  }

  expect reading == :good(asked)
}

test "every column that's missing or repeated is named" {
  expect_refused("parcel,to,kg,cm\n", `the header lacks the column "customer"`)
  expect_refused(
    "parcel,customer,KG,cm, kg\n",
    `the header lacks the column "to", repeats the column "kg"`,
  )
  expect parse("") fails InvalidManifest(e) and e.problem.count("lacks") == 5
}

test "the wrong number of cells is a fault, and comes before a bad cell" {
  row = each("P2,Acme,3000,1", "P2,Acme,3000,1,5,1x1x1", "P2,Acme,3000,1,1x1x1,", ",,,,,x")
  expect reading_of(row) == :bad(:cell_count)
}

test "such a row's parcel and customer are in their usual places, or else blank" {
  scans = parse("to,customer,parcel,kg,cm,note\n30\n3000,Acme\n3000, ACME ,P1,1,1x1x1")
  expect scans.map(scan => "{scan.parcel}/{scan.customer}") == ["/", "/Acme", "P1/Acme"]
  expect scans.all(scan => scan.reading == :bad(:cell_count))
}

test "such a row is refused if it has a line break, unless it's blank" {
  row = each("P2,\"Two\nlines\",3000", "P2,Acme,3000,1,\"\r\n\",Bolt,3000,1,1x1x1")
  expect_refused(
    manifest_of([row]),
    "a row has a different number of cells than the header, on line 2",
  )
  expect parse(manifest_of(["\"\n\","])).is_empty()
}

test "a cell that may hide rows is reported first, then the header, and then such a row" {
  (miscounted, hiding) = ("P1,\"Two\nlines\"\n", "\"\n,,,,\"\n")
  expect parse("parcel\n{miscounted}{hiding}") fails InvalidManifest(e)
    and e.problem.starts_with("row 3: a cell has a line break")
  expect_refused("parcel,to,kg,cm\n{miscounted}", `the header lacks the column "customer"`)
  expect_refused(
    manifest_header + "\n".repeat(1000) + miscounted + "\"never closed",
    "a row has a different number of cells than the header, on line 1002",
  )
}

test "a last cell that's cut short but readable is trusted" {
  expect parse("parcel,customer,to,cm,kg\nP1,Acme,3000,1x1x1,51.")[0].reading is :good(request)
    and request.weight == 51
}

test "a manifest that isn't well-formed CSV is refused" {
  row = each("P2,\"Acme,3000,1,1x1x1", "P\"2,,,,")
  expect parse(manifest_of(["P1,Acme,3000,1,1x1x1", row, ""])) fails InvalidManifest(e)
    and e.problem.contains("line 3")
}

// Each way to type a letter, what it is in a customer's name, and what it is in a parcel number.
const letters: List<(Str, Str, Str)> = [
  ("", "", ""),
  ("s", "s", "s"),
  ("S", "s", "s"),
  ("ß", "ß", "ss"),
  ("ẞ", "ß", "ss"),
  ("i", "i", "i"),
  ("I", "i", "i"),
  ("ı", "ı", "i"),
  ("İ", "İ", "i"),
  ("I\u{307}", "İ", "i"),
  ("i\u{200b}\u{307}", "İ", "i"),
  ("e", "e", "e"),
  ("é", "é", "é"),
  ("E\u{301}", "é", "é"),
  ("Σ", "σ", "σ"),
  ("ς", "σ", "σ"),
  ("F", "f", "f"),
  ("\u{fb01}", "fi", "fi"),
]

test "two names of up to three letters are one exactly when their letters are the same" {
  var text: Text = manifest_header, expected = List<(Text, Text)>()
  var customers = Map<Text, Text>(), numbers = Map<Text, Text>()
  for a in letters[1..] {
    for b in letters {
      for c in letters {
        typed = "{a.0}{b.0}{c.0}"
        text += "{typed},{typed},,,\n"
        expected.push(
          (
            customers.get_or_insert("{a.1}{b.1}{c.1}", typed),
            numbers.get_or_insert("{a.2}{b.2}{c.2}", typed),
          )
        )
      }
    }
  }

  scans = parse(text)
  for at, spellings in expected { expect (scans[at].customer, scans[at].parcel) == spellings }
}
