// Runs the real main, and the real Python, on a simulated machine. The tests that do so are in
// commands/, by subject.
import server/scenarios { CommandResult, run_command }
import ./legacy { Legacy }
import ./samples { edited, manifest_of, supplied }

// Runs a command line, with the table in t.csv, any manifest in m.csv, and these other files.
pub fn run_main(
  arguments: Str,
  tariff: Str = supplied(),
  manifest: Str? = none,
  files: [(Str, Str)] = [],
) -> CommandResult {
  var answer: CommandResult? = none
  scenarios.run(main, autostart: false, files: [("t.csv", tariff)], () => {
    if manifest is some(text) { scenarios.write_file("m.csv", text) }
    for (name, text) in files { scenarios.write_file(name, text) }
    answer = run_command(arguments)
  })

  answer else panic("the command was run")
}

pub fn printed(exit_code: u8, lines: Str) -> CommandResult {
  CommandResult { exit_code, stdout: "{lines}\n" }
}

pub fn refused(exit_code: u8, message: Str) -> CommandResult {
  CommandResult { exit_code, stderr: "surcharge: {message}\n" }
}

pub const heavy_parcel = "quote t.csv --to 8100 --kg 21.5 --cm 40x130x30"

// One command line for each command.
pub const commands: List<Text> = [heavy_parcel, "check t.csv", "compare t.csv", "bill t.csv m.csv"]

test "a bill has each parcel once, and then the sums" with scenarios {
  manifest = """
    Scanned,KG,Customer,parcel,cm,To
    08:01,2.5,Acme,P1,210x20x20,8100
    08:02,21,"Bolt, Nut and Co",P2,130x40x30,8499
    ,,,,,
    08:05,2, ACME ,P3,60x10x10,7000
    08:09,2.50,acme, p1 ,20x210x20,8100
    08:12,3,"bolt,  nut and co",P4,70x10x10,4417
    """
  expect run_main("bill t.csv m.csv", manifest: manifest) == printed(0, """
    line,customer,parcel,rows,weight,size,area,total,why
    billed,Acme,P1,2 6,0.00,18.00,7.00,25.00,W1; S4; A5
    billed,"Bolt, Nut and Co",P2,3,4.50,6.00,8.04,18.54,W3; S2; A6
    billed,Acme,P3,5,0.00,0.00,0.00,0.00,W1; S1; A2
    billed,"Bolt, Nut and Co",P4,7,0.00,0.00,3.50,3.50,W1; S1; A3
    customer,Acme,,,0.00,18.00,7.00,25.00,2 billed; 0 held
    customer,"Bolt, Nut and Co",,,4.50,6.00,11.54,22.04,2 billed; 0 held
    all,,,,4.50,24.00,18.54,47.04,4 billed; 0 held
    """)
}

test "a bad parcel is held, and the rest of the day is billed" with scenarios {
  manifest = manifest_of([
    "P1,Acme,3000,31.5,100x50x50",
    "P2,Acme,3000,70.001,10x10x10",
    "P3,Bolt,9950,1,10x10x10",
    ",Bolt,3000,1,10x10x10",
    ",Bolt,3000,1,10x10x10",
    "P4,,300,1,10x10x10",
    "P5,Cole,7000,3,10x10x10",
    "P5,Dunn,7000,3,10x10x10",
    "P6,Acme,8100,1,10x10x10",
    "P6,Acme,8100,2,10x10x10",
    "P6,Acme,8100,1,271x10x10",
    "P7,Bolt,0500,1,10x10x10",
  ])
  expect run_main("bill t.csv m.csv", manifest: manifest) == printed(1, """
    line,customer,parcel,rows,weight,size,area,total,why
    billed,Acme,P1,2,12.00,0.00,0.00,12.00,W4; S1; A1
    held,Acme,P2,3,,,,,row 3: bad kg
    held,Bolt,P3,4,,,,,"the old lookup gives the unknown zone ""FIELDPOST"" for 9950"
    held,Bolt,,5,,,,,row 5: bad parcel
    held,Bolt,,6,,,,,row 6: bad parcel
    held,,P4,7,,,,,row 7: bad customer
    held,Cole,P5,8 9,,,,,its rows disagree
    held,Acme,P6,10 11 12,,,,,row 12: bad cm
    held,Bolt,P7,13,,,,,the old lookup gives no zone for 0500
    customer,Acme,,,12.00,0.00,0.00,12.00,1 billed; 2 held
    customer,Bolt,,,0.00,0.00,0.00,0.00,0 billed; 4 held
    customer,Cole,,,0.00,0.00,0.00,0.00,0 billed; 1 held
    all,,,,12.00,0.00,0.00,12.00,1 billed; 8 held
    """)
}

test "a manifest with no parcels still has its last line" with scenarios {
  expect run_main("bill t.csv m.csv", manifest: manifest_of([])) == printed(0, """
    line,customer,parcel,rows,weight,size,area,total,why
    all,,,,0.00,0.00,0.00,0.00,0 billed; 0 held
    """)
}

test "a manifest that lacks a column is refused" with scenarios {
  expect run_main("bill t.csv m.csv", manifest: "parcel,to,kg,cm\nP1,3000,1,10x10x10\n")
    == refused(2, "m.csv: the header lacks the column \"customer\"")
}

test "a manifest that's missing, or is cut off in a cell, gives no part of a bill" with scenarios {
  expect run_main("bill t.csv m.csv") == refused(2, "\"m.csv\": no such file or folder")
  cut_off = manifest_of(["P1,Acme,3000,1,1x1x1", "P2,\"Bolt, Nut"])
  expect run_main("bill t.csv m.csv", manifest: cut_off)
    == refused(2, "m.csv: a quote isn't closed, on line 3")
}

test "an error in the old lookup gives no part of a bill" with scenarios {
  Legacy.zone_for.answer_next(some("LOCAL"))
  Legacy.zone_for.answer_next(glue.LibraryError { message: "KeyError" })
  manifest = manifest_of(["P1,Acme,1000,1,1x1x1", "P2,Acme,3000,1,1x1x1"])
  expect run_main("bill t.csv m.csv", manifest: manifest)
    == refused(3, "the old code failed: KeyError")
}

test "a bill against the old code shows what an edit is worth" with scenarios {
  rows: List<Str> = [
    "P1,Acme,8100,21,10x10x10",
    "P2,Bolt,3000,20.999,10x10x10",
    "P3,Bolt,8000,40,10x10x10",
    "P1,Acme,8100,21.000,10x10x10",
    "P4,Acme,2000,25,121x10x10",
  ]
  tariff = edited("4.50", "3.00").replace("8.04", "8.50")
  expect run_main("bill t.csv m.csv --against old", tariff, manifest_of(rows)) == printed(0, """
    line,customer,parcel,rows,weight,size,area,total,was,change,why
    billed,Acme,P1,2 5,3.00,0.00,8.50,11.50,12.54,-1.04,W3; S1; A6
    billed,Bolt,P2,3,0.00,0.00,0.00,0.00,0.00,0.00,W1; S1; A1
    billed,Bolt,P3,4,12.00,0.00,8.50,20.50,20.04,0.46,W4; S1; A6
    billed,Acme,P4,6,3.00,6.00,0.00,9.00,10.50,-1.50,W3; S2; A1
    customer,Acme,,,6.00,6.00,8.50,20.50,23.04,-2.54,2 billed; 0 held
    customer,Bolt,,,12.00,0.00,8.50,20.50,20.04,0.46,2 billed; 0 held
    all,,,,18.00,6.00,17.00,41.00,43.08,-2.08,4 billed; 0 held
    """)
}

test "a parcel in a gap or a conflict is held, though the old code has a price" with scenarios {
  tariff = edited("over 50", "over 51").replace("island,from 21 under", "island,from 21 up to")
  rows: List<Str> = [
    "P1,Acme,3000,50.5,10x10x10", "P2,Acme,3000,31.5,10x10x10", "P3,Acme,1500,31.5,10x10x10",
  ]
  expect run_main("bill t.csv m.csv --against old", tariff, manifest_of(rows)) == printed(1, """
    line,customer,parcel,rows,weight,size,area,total,was,change,why
    held,Acme,P1,2,,,,,,,no rule for the weight surcharge fits
    held,Acme,P2,3,,,,,,,"two rules for the weight surcharge conflict: W3 (row 4) charges 4.50, and W4 (row 5) charges 12.00"
    billed,Acme,P3,4,12.00,0.00,0.00,12.00,12.00,0.00,W4; S1; A1
    customer,Acme,,,12.00,0.00,0.00,12.00,12.00,0.00,1 billed; 2 held
    all,,,,12.00,0.00,0.00,12.00,12.00,0.00,1 billed; 2 held
    """)
}

test "the other table may list other surcharges, and may stop a quote" with scenarios {
  tariff = edited("weight; size; area", "area; Fuel; weight; size")
    + "F1,fuel,any,any,any,any,0.40,Fuel levy\n"
  rows: List<Str> = [
    "P1,Acme,7000,3,70x10x10", "P2,Acme,3000,50.5,10x10x10", "P3,Bolt,1500,1,101x100x100",
  ]
  expected = printed(0, """
    line,customer,parcel,rows,area,fuel,weight,size,total,was,change,why
    billed,Acme,P1,2,3.50,0.40,0.00,0.00,3.90,3.50,0.40,A3; F1; W1; S1
    billed,Acme,P2,3,0.00,0.40,25.00,0.00,25.40,,,A1; F1; W5; S1; not compared
    billed,Bolt,P3,4,0.00,0.40,0.00,18.00,18.40,18.00,0.40,A1; F1; W1; S5
    customer,Acme,,,3.50,0.80,25.00,0.00,29.30,3.50,0.40,2 billed; 0 held; 1 not compared
    customer,Bolt,,,0.00,0.40,0.00,18.00,18.40,18.00,0.40,1 billed; 0 held
    all,,,,3.50,1.20,25.00,18.00,47.70,21.50,0.80,3 billed; 0 held; 1 not compared
    """)
  last = edited("over 50", "over 51")
  answer =
    run_main("bill t.csv m.csv --against last.csv", tariff, manifest_of(rows), [("last.csv", last)])
  expect answer == expected
}

test "a cut of less than a whole unit keeps its sign" with scenarios {
  manifest = manifest_of(["P1,Acme,8100,1,1x1x1"])
  expect run_main("bill t.csv m.csv --against old", edited("7.00", "6.50"), manifest)
    == printed(0, """
      line,customer,parcel,rows,weight,size,area,total,was,change,why
      billed,Acme,P1,2,0.00,0.00,6.50,6.50,7.00,-0.50,W1; S1; A5
      customer,Acme,,,0.00,0.00,6.50,6.50,7.00,-0.50,1 billed; 0 held
      all,,,,0.00,0.00,6.50,6.50,7.00,-0.50,1 billed; 0 held
      """)
}

test "a mistake in the other table is refused under that table's name" with scenarios {
  problem = "row 14, surcharge: \"aera\" isn't listed. Row 18 lists weight; size; area"
  answer = run_main(
    "bill t.csv m.csv --against last.csv",
    manifest: manifest_of(["P1,Acme,3000,1,10x10x10"]),
    files: [("last.csv", edited("A3,area", "A3,aera"))],
  )
  expect answer == refused(2, "last.csv: {problem}")
}

test "an error in the old prices gives no part of a bill" with scenarios {
  Legacy.invoices.answer_next(glue.LibraryError { message: "KeyError" })
  expect run_main("bill t.csv m.csv --against old", manifest: manifest_of(["P1,Acme,3000,1,1x1x1"]))
    == refused(3, "the old code failed: KeyError")
}

const monday = """
  parcel,customer,to,kg,cm
  P1,Acme,8100,2.5,210x20x20
  P2,Bolt,3000,21,30x30x30
  p1,Acme,8100,2.50,20x20x210
  """

const tuesday = """
  Time,KG,CM,To,Customer,Parcel
  08:10,1,10x10x10,1500,Cole,P3
  08:12,21,130x20x20,8100,ACME,P4
  """

const two_days: List<(Str, Str)> = [("mon.csv", monday), ("tue.csv", tuesday)]

test "several manifests make one bill, with one line of sums for each customer" with scenarios {
  expect run_main("bill t.csv mon.csv tue.csv", files: two_days) == printed(0, """
    line,customer,parcel,rows,weight,size,area,total,why
    billed,Acme,P1,mon.csv:2 mon.csv:4,0.00,18.00,7.00,25.00,W1; S4; A5
    billed,Bolt,P2,mon.csv:3,4.50,0.00,0.00,4.50,W3; S1; A1
    billed,Cole,P3,tue.csv:2,0.00,0.00,0.00,0.00,W1; S1; A1
    billed,Acme,P4,tue.csv:3,4.50,6.00,8.04,18.54,W3; S2; A6
    customer,Acme,,,4.50,24.00,15.04,43.54,2 billed; 0 held
    customer,Bolt,,,4.50,0.00,0.00,4.50,1 billed; 0 held
    customer,Cole,,,0.00,0.00,0.00,0.00,1 billed; 0 held
    all,,,,9.00,24.00,15.04,48.04,4 billed; 0 held
    """)
}

test "the manifests come in the order given, and the first spelling is kept" with scenarios {
  expect run_main("bill t.csv tue.csv mon.csv", files: two_days) == printed(0, """
    line,customer,parcel,rows,weight,size,area,total,why
    billed,Cole,P3,tue.csv:2,0.00,0.00,0.00,0.00,W1; S1; A1
    billed,ACME,P4,tue.csv:3,4.50,6.00,8.04,18.54,W3; S2; A6
    billed,ACME,P1,mon.csv:2 mon.csv:4,0.00,18.00,7.00,25.00,W1; S4; A5
    billed,Bolt,P2,mon.csv:3,4.50,0.00,0.00,4.50,W3; S1; A1
    customer,Cole,,,0.00,0.00,0.00,0.00,1 billed; 0 held
    customer,ACME,,,4.50,24.00,15.04,43.54,2 billed; 0 held
    customer,Bolt,,,4.50,0.00,0.00,4.50,1 billed; 0 held
    all,,,,9.00,24.00,15.04,48.04,4 billed; 0 held
    """)
}

test "a bad cell's reason names its manifest, and a day may have no parcels" with scenarios {
  mon = manifest_of(["P1,Acme,7000,3,10x10x10", "P2,Bolt,9950,1,10x10x10"])
  tue = manifest_of([])
  wed = manifest_of([
    "",
    "P5,Acme,3000,heavy,10x10x10",
    "P6,Bolt,3000,50.001,10x10x10",
    "P7,Bolt,3000,1,10x10x10",
    "P7,Bolt,3000,2,10x10x10",
  ])
  files: List<(Str, Str)> = [("mon.csv", mon), ("tue.csv", tue), ("wed.csv", wed)]
  expect run_main("bill t.csv mon.csv tue.csv wed.csv", files: files) == printed(1, """
    line,customer,parcel,rows,weight,size,area,total,why
    billed,Acme,P1,mon.csv:2,0.00,0.00,3.50,3.50,W1; S1; A3
    held,Bolt,P2,mon.csv:3,,,,,"the old lookup gives the unknown zone ""FIELDPOST"" for 9950"
    held,Acme,P5,wed.csv:3,,,,,wed.csv row 3: bad kg
    billed,Bolt,P6,wed.csv:4,25.00,0.00,0.00,25.00,W5; S1; A1
    held,Bolt,P7,wed.csv:5 wed.csv:6,,,,,its rows disagree
    customer,Acme,,,0.00,0.00,3.50,3.50,1 billed; 1 held
    customer,Bolt,,,25.00,0.00,0.00,25.00,1 billed; 2 held
    all,,,,25.00,0.00,3.50,28.50,2 billed; 3 held
    """)
}

test "the old code prices every manifest's parcels" with scenarios {
  expected = printed(0, """
    line,customer,parcel,rows,weight,size,area,total,was,change,why
    billed,Acme,P1,mon.csv:2 mon.csv:4,0.00,18.00,7.00,25.00,25.00,0.00,W1; S4; A5
    billed,Bolt,P2,mon.csv:3,4.25,0.00,0.00,4.25,4.50,-0.25,W3; S1; A1
    billed,Cole,P3,tue.csv:2,0.00,0.00,0.00,0.00,0.00,0.00,W1; S1; A1
    billed,Acme,P4,tue.csv:3,4.25,6.00,8.54,18.79,18.54,0.25,W3; S2; A6
    customer,Acme,,,4.25,24.00,15.54,43.79,43.54,0.25,2 billed; 0 held
    customer,Bolt,,,4.25,0.00,0.00,4.25,4.50,-0.25,1 billed; 0 held
    customer,Cole,,,0.00,0.00,0.00,0.00,0.00,0.00,1 billed; 0 held
    all,,,,8.50,24.00,15.54,48.04,48.04,0.00,4 billed; 0 held
    """)
  tariff = edited("4.50", "4.25").replace("8.04", "8.54")
  expect run_main("bill t.csv mon.csv tue.csv --against old", tariff, files: two_days) == expected
}

test "another table prices every manifest's parcels" with scenarios {
  last = edited("7.00", "6.00").lines().filter(row => not row.starts_with("A6,")).join("\n")
  files: List<(Str, Str)> = [("mon.csv", monday), ("tue.csv", tuesday), ("last.csv", last)]
  expect run_main("bill t.csv mon.csv tue.csv --against last.csv", files: files) == printed(0, """
    line,customer,parcel,rows,weight,size,area,total,was,change,why
    billed,Acme,P1,mon.csv:2 mon.csv:4,0.00,18.00,7.00,25.00,24.00,1.00,W1; S4; A5
    billed,Bolt,P2,mon.csv:3,4.50,0.00,0.00,4.50,4.50,0.00,W3; S1; A1
    billed,Cole,P3,tue.csv:2,0.00,0.00,0.00,0.00,0.00,0.00,W1; S1; A1
    billed,Acme,P4,tue.csv:3,4.50,6.00,8.04,18.54,,,W3; S2; A6; not compared
    customer,Acme,,,4.50,24.00,15.04,43.54,24.00,1.00,2 billed; 0 held; 1 not compared
    customer,Bolt,,,4.50,0.00,0.00,4.50,4.50,0.00,1 billed; 0 held
    customer,Cole,,,0.00,0.00,0.00,0.00,0.00,0.00,1 billed; 0 held
    all,,,,9.00,24.00,15.04,48.04,28.50,1.00,4 billed; 0 held; 1 not compared
    """)
}

test "a bill's only manifest goes unnamed" with scenarios {
  tue = "{tuesday}\n08:15,1,10x10x10,300,Cole,P5\n"
  expect run_main("bill t.csv tue.csv", files: [("tue.csv", tue)]) == printed(1, """
    line,customer,parcel,rows,weight,size,area,total,why
    billed,Cole,P3,2,0.00,0.00,0.00,0.00,W1; S1; A1
    billed,ACME,P4,3,4.50,6.00,8.04,18.54,W3; S2; A6
    held,Cole,P5,4,,,,,row 4: bad to
    customer,Cole,,,0.00,0.00,0.00,0.00,1 billed; 1 held
    customer,ACME,,,4.50,6.00,8.04,18.54,1 billed; 0 held
    all,,,,4.50,6.00,8.04,18.54,2 billed; 1 held
    """)
}

test "the first refused manifest is named, and there's no part of a bill" with scenarios {
  tue = "parcel,customer,to,cm\nP3,Cole,1500,10x10x10\n"
  files: List<(Str, Str)> = [("mon.csv", monday), ("tue.csv", tue)]
  lacking = refused(2, "tue.csv: the header lacks the column \"kg\"")
  missing = refused(2, "\"wed.csv\": no such file or folder")
  expect run_main("bill t.csv mon.csv tue.csv wed.csv", files: files) == lacking
  expect run_main("bill t.csv mon.csv wed.csv tue.csv", files: files) == missing
}

test "a bill needs a manifest" with scenarios {
  answer = run_main(each("bill t.csv", "bill t.csv --against old"))
  expect answer.exit_code == 2 and answer.stdout == "" and answer.stderr.contains("MANIFEST")
}

test "a parcel in two manifests has one line, and is never billed twice" with scenarios {
  mon = manifest_of([
    "P1,Acme,8100,2.5,210x20x20",
    "P2,Acme,8100,1,1x1x1",
    "P3,Acme,8100,heavy,1x1x1",
    "P4,Acme,8100,1,1x1x1",
    ",Bolt,8100,1,1x1x1",
  ])
  tue = manifest_of([
    "P4,Acme,8100,1,",
    "P3,Acme,8100,1,1x1x1",
    "P2,Cole,8100,1,1x1x1",
    "p1,ACME,8100,2.50,20x20x210",
    ",Bolt,8100,1,1x1x1",
  ])
  answer = run_main("bill t.csv mon.csv tue.csv", files: [("mon.csv", mon), ("tue.csv", tue)])
  expect answer == printed(1, """
    line,customer,parcel,rows,weight,size,area,total,why
    billed,Acme,P1,mon.csv:2 tue.csv:5,0.00,18.00,7.00,25.00,W1; S4; A5
    held,Acme,P2,mon.csv:3 tue.csv:4,,,,,its rows disagree
    held,Acme,P3,mon.csv:4 tue.csv:3,,,,,mon.csv row 4: bad kg
    held,Acme,P4,mon.csv:5 tue.csv:2,,,,,tue.csv row 2: bad cm
    held,Bolt,,mon.csv:6,,,,,mon.csv row 6: bad parcel
    held,Bolt,,tue.csv:6,,,,,tue.csv row 6: bad parcel
    customer,Acme,,,0.00,18.00,7.00,25.00,1 billed; 3 held
    customer,Bolt,,,0.00,0.00,0.00,0.00,0 billed; 2 held
    all,,,,0.00,18.00,7.00,25.00,1 billed; 5 held
    """)
}

test "a manifest that's named twice changes no amount or count" with scenarios {
  mon = manifest_of(["P1,Acme,8100,1,1x1x1", ",Acme,8100,1,1x1x1"])
  expect run_main("bill t.csv mon.csv mon.csv", files: [("mon.csv", mon)]) == printed(1, """
    line,customer,parcel,rows,weight,size,area,total,why
    billed,Acme,P1,mon.csv:2 mon.csv:2,0.00,0.00,7.00,7.00,W1; S1; A5
    held,Acme,,mon.csv:3 mon.csv:3,,,,,mon.csv row 3: bad parcel
    customer,Acme,,,0.00,0.00,7.00,7.00,1 billed; 1 held
    all,,,,0.00,0.00,7.00,7.00,1 billed; 1 held
    """)
}

test "a manifest is named as it was typed, and a copy of it bills nothing more" with scenarios {
  mon = manifest_of(["P1,Acme,8100,1,1x1x1"])
  answer = run_main("bill t.csv ./Mon.csv mon,2.csv", files: [("Mon.csv", mon), ("mon,2.csv", mon)])
  expect answer == printed(0, """
    line,customer,parcel,rows,weight,size,area,total,why
    billed,Acme,P1,"./Mon.csv:2 mon,2.csv:2",0.00,0.00,7.00,7.00,W1; S1; A5
    customer,Acme,,,0.00,0.00,7.00,7.00,1 billed; 0 held
    all,,,,0.00,0.00,7.00,7.00,1 billed; 0 held
    """)
}

test "a row with the wrong number of cells only holds its own parcel" with scenarios {
  mon = manifest_of([
    "P1,Acme,8100,2.5,210x20x20", "P2,Acme,81", "P3,Bolt,8100,2,5,10x10x10", "End of day",
  ])
  tue = manifest_of(["P2,Acme,8100,1,10x10x10", ",,", "P4,Bolt,3000,21,30x30x30", ",Bolt"])
  answer = run_main("bill t.csv mon.csv tue.csv", files: [("mon.csv", mon), ("tue.csv", tue)])
  expect answer == printed(1, """
    line,customer,parcel,rows,weight,size,area,total,why
    billed,Acme,P1,mon.csv:2,0.00,18.00,7.00,25.00,W1; S4; A5
    held,Acme,P2,mon.csv:3 tue.csv:2,,,,,mon.csv row 3: wrong number of cells
    held,Bolt,P3,mon.csv:4,,,,,mon.csv row 4: wrong number of cells
    held,,End of day,mon.csv:5,,,,,mon.csv row 5: wrong number of cells
    billed,Bolt,P4,tue.csv:4,4.50,0.00,0.00,4.50,W3; S1; A1
    held,Bolt,,tue.csv:5,,,,,tue.csv row 5: wrong number of cells
    customer,Acme,,,0.00,18.00,7.00,25.00,1 billed; 1 held
    customer,Bolt,,,4.50,0.00,0.00,4.50,1 billed; 2 held
    all,,,,4.50,18.00,7.00,29.50,2 billed; 4 held
    """)
}
