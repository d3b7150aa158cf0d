// Bills that also show what the old code or another table charges.
import glue
import server/scenarios
import /src/legacy { Legacy }
import /src/main { printed, refused, run_main }
import /src/samples { edited, manifest_of }

test "a bill against the old code shows what an edit is worth" with scenarios {
  rows: List<Str> = [
    "P1,Acme,8100,21,10x10x10",
    "P2,Bolt,3000,20.999,10x10x10",
    "P3,Bolt,8000,40,10x10x10",
    "P1,Acme,8100,21.000,10x10x10",
    "P4,Acme,2000,25,121x10x10",
  ]
  tariff = edited("4.50", "3.00").replace("8.04", "8.50")
  expect run_main("bill t.csv m.csv --against old", tariff, manifest_of(rows)) == printed(0, """
    line,customer,parcel,rows,weight,size,area,total,was,change,why
    billed,Acme,P1,2 5,3.00,0.00,8.50,11.50,12.54,-1.04,W3; S1; A6
    billed,Bolt,P2,3,0.00,0.00,0.00,0.00,0.00,0.00,W1; S1; A1
    billed,Bolt,P3,4,12.00,0.00,8.50,20.50,20.04,0.46,W4; S1; A6
    billed,Acme,P4,6,3.00,6.00,0.00,9.00,10.50,-1.50,W3; S2; A1
    customer,Acme,,,6.00,6.00,8.50,20.50,23.04,-2.54,2 billed; 0 held
    customer,Bolt,,,12.00,0.00,8.50,20.50,20.04,0.46,2 billed; 0 held
    all,,,,18.00,6.00,17.00,41.00,43.08,-2.08,4 billed; 0 held
    """)
}

test "a parcel in a gap or a conflict is held, though the old code has a price" with scenarios {
  tariff = edited("over 50", "over 51").replace("island,from 21 under", "island,from 21 up to")
  rows: List<Str> = [
    "P1,Acme,3000,50.5,10x10x10", "P2,Acme,3000,31.5,10x10x10", "P3,Acme,1500,31.5,10x10x10",
  ]
  expect run_main("bill t.csv m.csv --against old", tariff, manifest_of(rows)) == printed(1, """
    line,customer,parcel,rows,weight,size,area,total,was,change,why
    held,Acme,P1,2,,,,,,,no rule for the weight surcharge fits
    held,Acme,P2,3,,,,,,,"two rules for the weight surcharge conflict: W3 (row 4) charges 4.50, and W4 (row 5) charges 12.00"
    billed,Acme,P3,4,12.00,0.00,0.00,12.00,12.00,0.00,W4; S1; A1
    customer,Acme,,,12.00,0.00,0.00,12.00,12.00,0.00,1 billed; 2 held
    all,,,,12.00,0.00,0.00,12.00,12.00,0.00,1 billed; 2 held
    """)
}

test "the other table may list other surcharges, and may stop a quote" with scenarios {
  tariff = edited("weight; size; area", "area; Fuel; weight; size")
    + "F1,fuel,any,any,any,any,0.40,Fuel levy\n"
  rows: List<Str> = [
    "P1,Acme,7000,3,70x10x10", "P2,Acme,3000,50.5,10x10x10", "P3,Bolt,1500,1,101x100x100",
  ]
  expected = printed(0, """
    line,customer,parcel,rows,area,fuel,weight,size,total,was,change,why
    billed,Acme,P1,2,3.50,0.40,0.00,0.00,3.90,3.50,0.40,A3; F1; W1; S1
    billed,Acme,P2,3,0.00,0.40,25.00,0.00,25.40,,,A1; F1; W5; S1; not compared
    billed,Bolt,P3,4,0.00,0.40,0.00,18.00,18.40,18.00,0.40,A1; F1; W1; S5
    customer,Acme,,,3.50,0.80,25.00,0.00,29.30,3.50,0.40,2 billed; 0 held; 1 not compared
    customer,Bolt,,,0.00,0.40,0.00,18.00,18.40,18.00,0.40,1 billed; 0 held
    all,,,,3.50,1.20,25.00,18.00,47.70,21.50,0.80,3 billed; 0 held; 1 not compared
    """)
  last = edited("over 50", "over 51")
  answer =
    run_main("bill t.csv m.csv --against last.csv", tariff, manifest_of(rows), [("last.csv", last)])
  expect answer == expected
}

test "a cut of less than a whole unit keeps its sign" with scenarios {
  manifest = manifest_of(["P1,Acme,8100,1,1x1x1"])
  expect run_main("bill t.csv m.csv --against old", edited("7.00", "6.50"), manifest)
    == printed(0, """
      line,customer,parcel,rows,weight,size,area,total,was,change,why
      billed,Acme,P1,2,0.00,0.00,6.50,6.50,7.00,-0.50,W1; S1; A5
      customer,Acme,,,0.00,0.00,6.50,6.50,7.00,-0.50,1 billed; 0 held
      all,,,,0.00,0.00,6.50,6.50,7.00,-0.50,1 billed; 0 held
      """)
}

test "a mistake in the other table is refused under that table's name" with scenarios {
  problem = "row 14, surcharge: \"aera\" isn't listed. Row 18 lists weight; size; area"
  answer = run_main(
    "bill t.csv m.csv --against last.csv",
    manifest: manifest_of(["P1,Acme,3000,1,10x10x10"]),
    files: [("last.csv", edited("A3,area", "A3,aera"))],
  )
  expect answer == refused(2, "last.csv: {problem}")
}

test "an error in the old prices gives no part of a bill" with scenarios {
  Legacy.invoices.answer_next(glue.LibraryError { message: "KeyError" })
  expect run_main("bill t.csv m.csv --against old", manifest: manifest_of(["P1,Acme,3000,1,1x1x1"]))
    == refused(3, "the old code failed: KeyError")
}
