// One bill for several manifests.
import server/scenarios
import /src/main { printed, refused, run_main }
import /src/parcels { Parcel }
import /src/samples { edited, manifest_of }

const monday = """
  parcel,customer,to,kg,cm
  P1,Acme,8100,2.5,210x20x20
  P2,Bolt,3000,21,30x30x30
  p1,Acme,8100,2.50,20x20x210
  """

const tuesday = """
  Time,KG,CM,To,Customer,Parcel
  08:10,1,10x10x10,1500,Cole,P3
  08:12,21,130x20x20,8100,ACME,P4
  """

const two_days: List<(Str, Str)> = [("mon.csv", monday), ("tue.csv", tuesday)]

test "several manifests make one bill, with one line of sums for each customer" with scenarios {
  expect run_main("bill t.csv mon.csv tue.csv", files: two_days) == printed(0, """
    line,customer,parcel,rows,weight,size,area,total,why
    billed,Acme,P1,mon.csv:2 mon.csv:4,0.00,18.00,7.00,25.00,W1; S4; A5
    billed,Bolt,P2,mon.csv:3,4.50,0.00,0.00,4.50,W3; S1; A1
    billed,Cole,P3,tue.csv:2,0.00,0.00,0.00,0.00,W1; S1; A1
    billed,Acme,P4,tue.csv:3,4.50,6.00,8.04,18.54,W3; S2; A6
    customer,Acme,,,4.50,24.00,15.04,43.54,2 billed; 0 held
    customer,Bolt,,,4.50,0.00,0.00,4.50,1 billed; 0 held
    customer,Cole,,,0.00,0.00,0.00,0.00,1 billed; 0 held
    all,,,,9.00,24.00,15.04,48.04,4 billed; 0 held
    """)
}

test "the manifests come in the order given, and the first spelling is kept" with scenarios {
  expect run_main("bill t.csv tue.csv mon.csv", files: two_days) == printed(0, """
    line,customer,parcel,rows,weight,size,area,total,why
    billed,Cole,P3,tue.csv:2,0.00,0.00,0.00,0.00,W1; S1; A1
    billed,ACME,P4,tue.csv:3,4.50,6.00,8.04,18.54,W3; S2; A6
    billed,ACME,P1,mon.csv:2 mon.csv:4,0.00,18.00,7.00,25.00,W1; S4; A5
    billed,Bolt,P2,mon.csv:3,4.50,0.00,0.00,4.50,W3; S1; A1
    customer,Cole,,,0.00,0.00,0.00,0.00,1 billed; 0 held
    customer,ACME,,,4.50,24.00,15.04,43.54,2 billed; 0 held
    customer,Bolt,,,4.50,0.00,0.00,4.50,1 billed; 0 held
    all,,,,9.00,24.00,15.04,48.04,4 billed; 0 held
    """)
}

test "a bill's only manifest goes unnamed" with scenarios {
  tue = "{tuesday}\n08:15,1,10x10x10,300,Cole,P5\n"
  expect run_main("bill t.csv tue.csv", files: [("tue.csv", tue)]) == printed(1, """
    line,customer,parcel,rows,weight,size,area,total,why
    billed,Cole,P3,2,0.00,0.00,0.00,0.00,W1; S1; A1
    billed,ACME,P4,3,4.50,6.00,8.04,18.54,W3; S2; A6
    held,Cole,P5,4,,,,,row 4: bad to
    customer,Cole,,,0.00,0.00,0.00,0.00,1 billed; 1 held
    customer,ACME,,,4.50,6.00,8.04,18.54,1 billed; 0 held
    all,,,,4.50,6.00,8.04,18.54,2 billed; 1 held
    """)
}

test "a bad cell's reason names its manifest, and a day may have no parcels" with scenarios {
  mon = manifest_of(["P1,Acme,7000,3,10x10x10", "P2,Bolt,9950,1,10x10x10"])
  tue = manifest_of([])
  wed = manifest_of([
    "",
    "P5,Acme,3000,heavy,10x10x10",
    "P6,Bolt,3000,50.001,10x10x10",
    "P7,Bolt,3000,1,10x10x10",
    "P7,Bolt,3000,2,10x10x10",
  ])
  files: List<(Str, Str)> = [("mon.csv", mon), ("tue.csv", tue), ("wed.csv", wed)]
  expect run_main("bill t.csv mon.csv tue.csv wed.csv", files: files) == printed(1, """
    line,customer,parcel,rows,weight,size,area,total,why
    billed,Acme,P1,mon.csv:2,0.00,0.00,3.50,3.50,W1; S1; A3
    held,Bolt,P2,mon.csv:3,,,,,"the old lookup gives the unknown zone ""FIELDPOST"" for 9950"
    held,Acme,P5,wed.csv:3,,,,,wed.csv row 3: bad kg
    billed,Bolt,P6,wed.csv:4,25.00,0.00,0.00,25.00,W5; S1; A1
    held,Bolt,P7,wed.csv:5 wed.csv:6,,,,,its rows disagree
    customer,Acme,,,0.00,0.00,3.50,3.50,1 billed; 1 held
    customer,Bolt,,,25.00,0.00,0.00,25.00,1 billed; 2 held
    all,,,,25.00,0.00,3.50,28.50,2 billed; 3 held
    """)
}

test "a row with the wrong number of cells only holds its own parcel" with scenarios {
  mon = manifest_of([
    "P1,Acme,8100,2.5,210x20x20", "P2,Acme,81", "P3,Bolt,8100,2,5,10x10x10", "End of day",
  ])
  tue = manifest_of(["P2,Acme,8100,1,10x10x10", ",,", "P4,Bolt,3000,21,30x30x30", ",Bolt"])
  answer = run_main("bill t.csv mon.csv tue.csv", files: [("mon.csv", mon), ("tue.csv", tue)])
  expect answer == printed(1, """
    line,customer,parcel,rows,weight,size,area,total,why
    billed,Acme,P1,mon.csv:2,0.00,18.00,7.00,25.00,W1; S4; A5
    held,Acme,P2,mon.csv:3 tue.csv:2,,,,,mon.csv row 3: wrong number of cells
    held,Bolt,P3,mon.csv:4,,,,,mon.csv row 4: wrong number of cells
    held,,End of day,mon.csv:5,,,,,mon.csv row 5: wrong number of cells
    billed,Bolt,P4,tue.csv:4,4.50,0.00,0.00,4.50,W3; S1; A1
    held,Bolt,,tue.csv:5,,,,,tue.csv row 5: wrong number of cells
    customer,Acme,,,0.00,18.00,7.00,25.00,1 billed; 1 held
    customer,Bolt,,,4.50,0.00,0.00,4.50,1 billed; 2 held
    all,,,,4.50,18.00,7.00,29.50,2 billed; 4 held
    """)
}

test "a parcel in two manifests has one line, and is never billed twice" with scenarios {
  mon = manifest_of([
    "P1,Acme,8100,2.5,210x20x20",
    "P2,Acme,8100,1,1x1x1",
    "P3,Acme,8100,heavy,1x1x1",
    "P4,Acme,8100,1,1x1x1",
    ",Bolt,8100,1,1x1x1",
  ])
  tue = manifest_of([
    "P4,Acme,8100,1,",
    "P3,Acme,8100,1,1x1x1",
    "P2,Cole,8100,1,1x1x1",
    "p1,ACME,8100,2.50,20x20x210",
    ",Bolt,8100,1,1x1x1",
  ])
  answer = run_main("bill t.csv mon.csv tue.csv", files: [("mon.csv", mon), ("tue.csv", tue)])
  expect answer == printed(1, """
    line,customer,parcel,rows,weight,size,area,total,why
    billed,Acme,P1,mon.csv:2 tue.csv:5,0.00,18.00,7.00,25.00,W1; S4; A5
    held,Acme,P2,mon.csv:3 tue.csv:4,,,,,its rows disagree
    held,Acme,P3,mon.csv:4 tue.csv:3,,,,,mon.csv row 4: bad kg
    held,Acme,P4,mon.csv:5 tue.csv:2,,,,,tue.csv row 2: bad cm
    held,Bolt,,mon.csv:6,,,,,mon.csv row 6: bad parcel
    held,Bolt,,tue.csv:6,,,,,tue.csv row 6: bad parcel
    customer,Acme,,,0.00,18.00,7.00,25.00,1 billed; 3 held
    customer,Bolt,,,0.00,0.00,0.00,0.00,0 billed; 2 held
    all,,,,0.00,18.00,7.00,25.00,1 billed; 5 held
    """)
}

test "a manifest that's named twice changes no amount or count" with scenarios {
  mon = manifest_of(["P1,Acme,8100,1,1x1x1", ",Acme,8100,1,1x1x1"])
  expect run_main("bill t.csv mon.csv mon.csv", files: [("mon.csv", mon)]) == printed(1, """
    line,customer,parcel,rows,weight,size,area,total,why
    billed,Acme,P1,mon.csv:2 mon.csv:2,0.00,0.00,7.00,7.00,W1; S1; A5
    held,Acme,,mon.csv:3 mon.csv:3,,,,,mon.csv row 3: bad parcel
    customer,Acme,,,0.00,0.00,7.00,7.00,1 billed; 1 held
    all,,,,0.00,0.00,7.00,7.00,1 billed; 1 held
    """)
}

test "a manifest is named as it was typed, and a copy of it bills nothing more" with scenarios {
  mon = manifest_of(["P1,Acme,8100,1,1x1x1"])
  answer = run_main("bill t.csv ./Mon.csv mon,2.csv", files: [("Mon.csv", mon), ("mon,2.csv", mon)])
  expect answer == printed(0, """
    line,customer,parcel,rows,weight,size,area,total,why
    billed,Acme,P1,"./Mon.csv:2 mon,2.csv:2",0.00,0.00,7.00,7.00,W1; S1; A5
    customer,Acme,,,0.00,0.00,7.00,7.00,1 billed; 0 held
    all,,,,0.00,0.00,7.00,7.00,1 billed; 0 held
    """)
}

test "the old code prices every manifest's parcels" with scenarios {
  expected = printed(0, """
    line,customer,parcel,rows,weight,size,area,total,was,change,why
    billed,Acme,P1,mon.csv:2 mon.csv:4,0.00,18.00,7.00,25.00,25.00,0.00,W1; S4; A5
    billed,Bolt,P2,mon.csv:3,4.25,0.00,0.00,4.25,4.50,-0.25,W3; S1; A1
    billed,Cole,P3,tue.csv:2,0.00,0.00,0.00,0.00,0.00,0.00,W1; S1; A1
    billed,Acme,P4,tue.csv:3,4.25,6.00,8.54,18.79,18.54,0.25,W3; S2; A6
    customer,Acme,,,4.25,24.00,15.54,43.79,43.54,0.25,2 billed; 0 held
    customer,Bolt,,,4.25,0.00,0.00,4.25,4.50,-0.25,1 billed; 0 held
    customer,Cole,,,0.00,0.00,0.00,0.00,0.00,0.00,1 billed; 0 held
    all,,,,8.50,24.00,15.54,48.04,48.04,0.00,4 billed; 0 held
    """)
  tariff = edited("4.50", "4.25").replace("8.04", "8.54")
  expect run_main("bill t.csv mon.csv tue.csv --against old", tariff, files: two_days) == expected
}

test "another table prices every manifest's parcels" with scenarios {
  last = edited("7.00", "6.00").lines().filter(row => not row.starts_with("A6,")).join("\n")
  files: List<(Str, Str)> = [("mon.csv", monday), ("tue.csv", tuesday), ("last.csv", last)]
  expect run_main("bill t.csv mon.csv tue.csv --against last.csv", files: files) == printed(0, """
    line,customer,parcel,rows,weight,size,area,total,was,change,why
    billed,Acme,P1,mon.csv:2 mon.csv:4,0.00,18.00,7.00,25.00,24.00,1.00,W1; S4; A5
    billed,Bolt,P2,mon.csv:3,4.50,0.00,0.00,4.50,4.50,0.00,W3; S1; A1
    billed,Cole,P3,tue.csv:2,0.00,0.00,0.00,0.00,0.00,0.00,W1; S1; A1
    billed,Acme,P4,tue.csv:3,4.50,6.00,8.04,18.54,,,W3; S2; A6; not compared
    customer,Acme,,,4.50,24.00,15.04,43.54,24.00,1.00,2 billed; 0 held; 1 not compared
    customer,Bolt,,,4.50,0.00,0.00,4.50,4.50,0.00,1 billed; 0 held
    customer,Cole,,,0.00,0.00,0.00,0.00,0.00,0.00,1 billed; 0 held
    all,,,,9.00,24.00,15.04,48.04,28.50,1.00,4 billed; 0 held; 1 not compared
    """)
}

test "the first refused manifest is named, and there's no part of a bill" with scenarios {
  tue = "parcel,customer,to,cm\nP3,Cole,1500,10x10x10\n"
  files: List<(Str, Str)> = [("mon.csv", monday), ("tue.csv", tue)]
  lacking = refused(2, "tue.csv: the header lacks the column \"kg\"")
  missing = refused(2, "\"wed.csv\": no such file or folder")
  expect run_main("bill t.csv mon.csv tue.csv wed.csv", files: files) == lacking
  expect run_main("bill t.csv mon.csv wed.csv tue.csv", files: files) == missing
}
