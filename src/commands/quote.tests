// What `quote` prints, and what stops it.
import glue
import server/scenarios
import /src/legacy { Legacy }
import /src/main { heavy_parcel, printed, refused, run_main }
import /src/parcels { Parcel, Postcode }
import /src/samples { edited, supplied, table_header, table_of }

test "a quote shows the rule behind each charge" with scenarios {
  expect run_main(heavy_parcel) == printed(0, """
    21.5 kg, 40x130x30 cm to 8100 (island): length 130 cm, size 200 cm
    weight   4.50  W3 (row 4)   Heavy [zone mainland or remote or island, weight from 21 under 31.5 kg]
    size     6.00  S2 (row 8)   Too long for the belt [weight under 31.5 kg, length over 120 under 200 cm, size up to 300 cm]
    area     8.04  A6 (row 17)  Ferry for a heavy parcel [zone island, weight from 21 kg]
    total   18.54
    """)
}

test "the largest parcel fits two oversize rules, and pays once" with scenarios {
  expect run_main("quote t.csv --to 3000 --kg 70 --cm 270x270x270") == printed(0, """
    70 kg, 270x270x270 cm to 3000 (mainland): length 270 cm, size 810 cm
    weight  25.00  W5 (row 6)   Needs a tail lift [weight over 50 kg]
    size    18.00  S4 (row 10)  Oversize by length [length from 200 cm]
    area     0.00  A1 (row 12)  Standard area [zone local or mainland]
    total   43.00
    """)
}

test "a quote is for the parcel that was asked for, at its old price" (parcel: Parcel)
    with scenarios {
  (postcode, zone) =
    each(("1999", "local"), ("7400", "mainland"), ("4417", "remote"), ("8499", "island"))
  kg = "{parcel.grams / 1000}.{(parcel.grams % 1000).zero_pad(3)}".without_trailing_zeros()
  cm = "{parcel.a}x{parcel.b}x{parcel.c}"
  length = [parcel.a, parcel.b, parcel.c].sorted()[2]
  size = parcel.a + parcel.b + parcel.c
  invoice = Legacy.invoices(Postcode(postcode), [parcel])[0]

  answer = run_main("quote t.csv --to {postcode} --kg {kg} --cm {cm}")
  lines = answer.stdout.lines()
  expect answer.exit_code == 0
  expect lines[0] == "{kg} kg, {cm} cm to {postcode} ({zone}): length {length} cm, size {size} cm"
  expect lines[1..].map(line => line.words().list()[..2].join(" ")) == [
    "weight {invoice.price_of("weight")}",
    "size {invoice.price_of("size")}",
    "area {invoice.price_of("area")}",
    "total {invoice.total()}",
  ]
}

// There are few names, so that the list and the rules often agree.
type Name = area | aera | total

// The claims stop at a quote's charges, so this goes from the rows to the lines that are printed.
test "a quote has a line for each listed surcharge and one total, or the table is refused" (
  in_list: List<Name>,
  in_rules: List<Name>,
) with scenarios {
  listed = each(in_list, Set.of(in_rules).keys().reversed()).map(name => "{name.name}")
  var rows = ""
  for at, name in in_rules {
    rows += "R{at},{name.name.upper_ascii()},any,any,any,any,1,\n"
  }

  used = Set.of(in_rules).map(name => "{name.name}")
  is_right = listed.sorted() == used.sorted() and not listed.is_empty() and not listed.has("total")
  answer = run_main(heavy_parcel, table_of(listed.join(";"), rows))
  if is_right {
    expect answer.exit_code == 0
    expect answer.stdout.lines()[1..].map(line => line.words().list()[..2].join(" "))
      == used.map(name => "{name} 1.00") + ["total {used.size}.00"]
  } else {
    expect answer.exit_code == 2 and answer.stdout == ""
  }
}

test "the list's place and order don't change a quote's lines" with scenarios {
  tariff = table_header
    + "Surcharges,Road  Toll;AREA ; size;weight,,,,,,Agreed for this year\n"
    + supplied().lines()[1..17].join("\n")
    + "\nT1,road toll,any,any,any,any,0.40,Motorway toll\n"
  expect run_main("quote t.csv --to 8100 --kg 21 --cm 130x40x30", tariff) == printed(0, """
    21 kg, 130x40x30 cm to 8100 (island): length 130 cm, size 200 cm
    weight      4.50  W3 (row 5)   Heavy [zone mainland or remote or island, weight from 21 under 31.5 kg]
    size        6.00  S2 (row 9)   Too long for the belt [weight under 31.5 kg, length over 120 under 200 cm, size up to 300 cm]
    area        8.04  A6 (row 18)  Ferry for a heavy parcel [zone island, weight from 21 kg]
    road toll   0.40  T1 (row 19)  Motorway toll [any parcel]
    total      18.94
    """)
}

test "an unknown zone stops the quote" with scenarios {
  (postcode, why) = each(("9900", "the unknown zone \"FIELDPOST\""), ("0042", "no zone"))
  expect run_main("quote t.csv --to {postcode} --kg 1 --cm 10x10x10")
    == refused(1, "no quote: the old lookup gives {why} for {postcode}")
}

test "a conflict stops the quote, up to its last gram" with scenarios {
  arguments = each(heavy_parcel, "quote t.csv --to 8100 --kg 21.999 --cm 10x10x10")
  expect run_main(arguments, edited("island,under 21", "island,under 22")) == refused(
    1,
    "no quote: two rules for the area surcharge conflict: "
      + "A5 (row 16) charges 7.00, and A6 (row 17) charges 8.04",
  )
}

test "a gap stops the quote" with scenarios {
  expect run_main(heavy_parcel, edited("island,from 21,", "island,from 22,"))
    == refused(1, "no quote: no rule for the area surcharge fits")
}

test "a parcel that the depot doesn't take is refused" with scenarios {
  (option, before, after) = each(
    ("--kg", "21.5", "0"),
    ("--kg", "21.5", "70.001"),
    ("--kg", "21.5", "1.0005"),
    ("--cm", "130", "271"),
    ("--cm", "130", "0"),
    ("--cm", "x30", ""),
    ("--to", "8100", "810"),
    ("--to", "8100", "+810"),
  )
  answer = run_main(heavy_parcel.replace(before, after))
  expect answer.exit_code == 2 and answer.stdout == "" and answer.stderr.contains(option)
}

test "an error in the old code is reported as that" with scenarios {
  Legacy.zone_for.answer_next(glue.LibraryError { message: "KeyError" })
  expect run_main(heavy_parcel) == refused(3, "the old code failed: KeyError")
}
