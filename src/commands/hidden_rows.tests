// Stray quotation marks, which mustn't hide a rule or a scan from any command.
import server/scenarios { CommandResult }
import /src/main { commands, printed, refused, run_main }
import /src/samples { edited, manifest_of, supplied }

fn stray_mark(file: Str, row: Int) -> CommandResult {
  refused(
    2,
    "{file}: row {row}: a cell has a line break and four or more commas, so it may hide other rows. "
      + "Look for a stray quotation mark",
  )
}

test "ditto marks in a table can't hide a rule from any command" with scenarios {
  tariff = edited("Ferry for a heavy parcel", "\"\nA7,area,island,over 50,any,any,15.00,\"")
  for command in commands { expect run_main(command, tariff) == stray_mark("t.csv", 17) }
}

test "ditto marks in a manifest can't hide a scan" with scenarios {
  manifest = """
    parcel,customer,to,kg,cm,note
    P2,Acme,8100,1,1x1x1,"
    P3,Acme,8100,60,1x1x1,"
    """
  expect run_main("bill t.csv m.csv", manifest: manifest) == stray_mark("m.csv", 2)
}

test "a cell may have a line break, or four commas" with scenarios {
  manifest = """
    parcel,customer,to,kg,cm,note
    P2,Acme,8100,1,1x1x1,"Ring, wait, ring,
    then the back door"
    P3,Acme,8100,60,1x1x1,"a, b, c, d, e"
    """
  expect run_main("bill t.csv m.csv", manifest: manifest) == printed(0, """
    line,customer,parcel,rows,weight,size,area,total,why
    billed,Acme,P2,2,0.00,0.00,7.00,7.00,W1; S1; A5
    billed,Acme,P3,3,25.00,0.00,8.04,33.04,W5; S1; A6
    customer,Acme,,,25.00,0.00,15.04,40.04,2 billed; 0 held
    all,,,,25.00,0.00,15.04,40.04,2 billed; 0 held
    """)
}

// Each mark has a row and a column, which wrap around to fit the file.
test "no two lone quotation marks make one row out of several, in any file" (
  first: (u8, u8),
  second: (u8, u8),
) with scenarios {
  manifest = manifest_of(["P1,Acme,8100,1,1x1x1", "P2,Bolt,3000,60,1x1x1", "P3,Cole,7000,3,1x1x1"])
  files: List<(Str, Str)> = [("t.csv", supplied()), ("last.csv", supplied()), ("m.csv", manifest)]
  (name, text) = files[each(0..3)]
  var rows = text.lines().map(line => line.split(',').list())
  width = rows[0].size
  top = Int(first.0) % (rows.size - 1)
  bottom = top + 1 + Int(second.0) % (rows.size - 1 - top)
  (opening, closing) = (Int(first.1) % width, Int(second.1) % width)
  rows[top][opening] = "\""
  rows[bottom][closing] = "\""
  commas_between = (bottom - top) * (width - 1) + closing - opening
  marked = rows.map(cells => cells.join(",")).join(each("\n", "\r\n"))

  answer = run_main("bill t.csv m.csv --against last.csv", files: files + [(name, marked)])
  expect answer.exit_code == 2 and answer.stdout == "" and answer.stderr.contains(" {name}: ")
  if commas_between >= 4 { expect answer == stray_mark(name, top + 1) }
}
