// Tables that are refused before any command uses them.
import server/scenarios
import /src/main { commands, heavy_parcel, refused, run_main }
import /src/samples { edited, supplied, without_rules_for }

test "a table that can't be read is refused" with scenarios {
  expect run_main(heavy_parcel, edited("over 50", "over 500")) == refused(
    2,
    "t.csv: row 6, weight_kg: \"500\" isn't a number with up to three decimals from 0 to 70 kg",
  )
}

// Every command has to refuse the table, and print nothing else.
fn expect_refused(tariff: Str, problem: Str) {
  for command in commands {
    expect run_main(command, tariff) == refused(2, "t.csv: {problem}")
  }
}

test "a table with no list is refused, with the row to add" with scenarios {
  expect_refused(
    supplied().lines()[..11].join("\n"),
    "the table has to list its surcharges. Add this row: surcharges,weight; size,,,,,,",
  )
}

test "a surcharge that's listed twice is refused" with scenarios {
  expect_refused(edited("; area", "; area; Size"), "row 18, surcharge: \"size\" is listed twice")
}

test "a mistyped surcharge is refused, and isn't charged beside the real one" with scenarios {
  tariff = edited("A3,area", "A3,aera")
  problem = "row 14, surcharge: \"aera\" isn't listed. Row 18 lists weight; size; area"
  expect run_main("quote t.csv --to 7000 --kg 3 --cm 70x10x10", tariff)
    == refused(2, "t.csv: {problem}")
  expect_refused(tariff, problem)
}

test "a table that has lost a surcharge's rules is refused" with scenarios {
  expect_refused(
    without_rules_for("area"),
    "row 12, surcharge: the table has no rules for \"area\", which is listed",
  )
}

test "a surcharge named total is refused" with scenarios {
  expect_refused(
    edited("surcharges,", "T1,Total,any,any,any,any,1.00,Handling\nsurcharges,")
      .replace("; area", "; area; total"),
    "row 18, surcharge: \"total\" is kept for the last line of a quote",
  )
}
