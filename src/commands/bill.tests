// Bills for one manifest, and what gives no bill.
import glue
import server/scenarios
import /src/legacy { Legacy }
import /src/main { printed, refused, run_main }
import /src/samples { manifest_of }

test "a bill has each parcel once, and then the sums" with scenarios {
  manifest = """
    Scanned,KG,Customer,parcel,cm,To
    08:01,2.5,Acme,P1,210x20x20,8100
    08:02,21,"Bolt, Nut and Co",P2,130x40x30,8499
    ,,,,,
    08:05,2, ACME ,P3,60x10x10,7000
    08:09,2.50,acme, p1 ,20x210x20,8100
    08:12,3,"bolt,  nut and co",P4,70x10x10,4417
    """
  expect run_main("bill t.csv m.csv", manifest: manifest) == printed(0, """
    line,customer,parcel,rows,weight,size,area,total,why
    billed,Acme,P1,2 6,0.00,18.00,7.00,25.00,W1; S4; A5
    billed,"Bolt, Nut and Co",P2,3,4.50,6.00,8.04,18.54,W3; S2; A6
    billed,Acme,P3,5,0.00,0.00,0.00,0.00,W1; S1; A2
    billed,"Bolt, Nut and Co",P4,7,0.00,0.00,3.50,3.50,W1; S1; A3
    customer,Acme,,,0.00,18.00,7.00,25.00,2 billed; 0 held
    customer,"Bolt, Nut and Co",,,4.50,6.00,11.54,22.04,2 billed; 0 held
    all,,,,4.50,24.00,18.54,47.04,4 billed; 0 held
    """)
}

test "a bad parcel is held, and the rest of the day is billed" with scenarios {
  manifest = manifest_of([
    "P1,Acme,3000,31.5,100x50x50",
    "P2,Acme,3000,70.001,10x10x10",
    "P3,Bolt,9950,1,10x10x10",
    ",Bolt,3000,1,10x10x10",
    ",Bolt,3000,1,10x10x10",
    "P4,,300,1,10x10x10",
    "P5,Cole,7000,3,10x10x10",
    "P5,Dunn,7000,3,10x10x10",
    "P6,Acme,8100,1,10x10x10",
    "P6,Acme,8100,2,10x10x10",
    "P6,Acme,8100,1,271x10x10",
    "P7,Bolt,0500,1,10x10x10",
  ])
  expect run_main("bill t.csv m.csv", manifest: manifest) == printed(1, """
    line,customer,parcel,rows,weight,size,area,total,why
    billed,Acme,P1,2,12.00,0.00,0.00,12.00,W4; S1; A1
    held,Acme,P2,3,,,,,row 3: bad kg
    held,Bolt,P3,4,,,,,"the old lookup gives the unknown zone ""FIELDPOST"" for 9950"
    held,Bolt,,5,,,,,row 5: bad parcel
    held,Bolt,,6,,,,,row 6: bad parcel
    held,,P4,7,,,,,row 7: bad customer
    held,Cole,P5,8 9,,,,,its rows disagree
    held,Acme,P6,10 11 12,,,,,row 12: bad cm
    held,Bolt,P7,13,,,,,the old lookup gives no zone for 0500
    customer,Acme,,,12.00,0.00,0.00,12.00,1 billed; 2 held
    customer,Bolt,,,0.00,0.00,0.00,0.00,0 billed; 4 held
    customer,Cole,,,0.00,0.00,0.00,0.00,0 billed; 1 held
    all,,,,12.00,0.00,0.00,12.00,1 billed; 8 held
    """)
}

test "a manifest with no parcels still has its last line" with scenarios {
  expect run_main("bill t.csv m.csv", manifest: manifest_of([])) == printed(0, """
    line,customer,parcel,rows,weight,size,area,total,why
    all,,,,0.00,0.00,0.00,0.00,0 billed; 0 held
    """)
}

test "a bill needs a manifest" with scenarios {
  answer = run_main(each("bill t.csv", "bill t.csv --against old"))
  expect answer.exit_code == 2 and answer.stdout == "" and answer.stderr.contains("MANIFEST")
}

test "a manifest that lacks a column is refused" with scenarios {
  expect run_main("bill t.csv m.csv", manifest: "parcel,to,kg,cm\nP1,3000,1,10x10x10\n")
    == refused(2, "m.csv: the header lacks the column \"customer\"")
}

test "a manifest that's missing, or is cut off in a cell, gives no part of a bill" with scenarios {
  expect run_main("bill t.csv m.csv") == refused(2, "\"m.csv\": no such file or folder")
  cut_off = manifest_of(["P1,Acme,3000,1,1x1x1", "P2,\"Bolt, Nut"])
  expect run_main("bill t.csv m.csv", manifest: cut_off)
    == refused(2, "m.csv: a quote isn't closed, on line 3")
}

test "an error in the old lookup gives no part of a bill" with scenarios {
  Legacy.zone_for.answer_next(some("LOCAL"))
  Legacy.zone_for.answer_next(glue.LibraryError { message: "KeyError" })
  manifest = manifest_of(["P1,Acme,1000,1,1x1x1", "P2,Acme,3000,1,1x1x1"])
  expect run_main("bill t.csv m.csv", manifest: manifest)
    == refused(3, "the old code failed: KeyError")
}
