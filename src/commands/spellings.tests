// When two spellings are one surcharge, one parcel or one customer.
import server/scenarios
import /src/main { heavy_parcel, printed, run_main }
import /src/samples { manifest_of, table_of }

test "a surcharge isn't paid twice for a no-break space in its name" with scenarios {
  tariff =
    table_of("fuel levy", "A,fuel levy,any,any,any,any,1,\nB,fuel\u{a0}levy,any,any,any,any,1,")
  expect run_main(heavy_parcel, tariff) == printed(0, """
    21.5 kg, 40x130x30 cm to 8100 (island): length 130 cm, size 200 cm
    fuel levy  1.00  A (row 2)  [any parcel]
    total      1.00
    """)
}

test "a surcharge isn't paid twice for the kind of apostrophe in its name" with scenarios {
  mark = each("\u{b4}", "\u{2bc}", "`")
  tariff = table_of(
    "driver's help",
    "A,driver's help,any,any,any,any,1,\nB,driver{mark}s help,any,any,any,any,1,",
  )
  expect run_main(heavy_parcel, tariff) == printed(0, """
    21.5 kg, 40x130x30 cm to 8100 (island): length 130 cm, size 200 cm
    driver's help  1.00  A (row 2)  [any parcel]
    total          1.00
    """)
}

test "a surcharge isn't paid twice for being in Turkish capitals" with scenarios {
  (small, capitals) = each(("kıyı", "KIYI"), ("iade", "İADE"))
  tariff = table_of(small, "A,{small},any,any,any,any,1,\nB,{capitals},any,any,any,any,1,")
  expect run_main(heavy_parcel, tariff).stdout.ends_with("\ntotal  1.00\n")
}

test "check sees a conflict behind an invisible character" with scenarios {
  tariff = table_of("area", "A,area,any,any,any,any,1,\nB,area\u{200b},any,any,any,any,2,")
  expect run_main("check t.csv", tariff) == printed(1, """
    Conflict: two rules for the area surcharge conflict: A (row 2) charges 1.00, and B (row 3) charges 2.00
      where: any parcel
      example: 0.001 kg, 1x1x1 cm, zone local
    0 gaps and 1 conflict.
    """)
}

test "nobody is billed for a customer whose name only resembles theirs" with scenarios {
  manifest = manifest_of([
    "P1,Ilık,8100,1,1x1x1",
    "P2,İlik,8100,60,1x1x1",
    "P3,Weiß,8100,1,1x1x1",
    "P4,Weiss,8100,60,1x1x1",
    "P5,WEISS,7000,3,1x1x1",
    "P6,WEIẞ,3000,21,1x1x1",
    "P7,Weiß,3000,1,1x1x1",
    "P7,Weiss,3000,1,1x1x1",
  ])
  expect run_main("bill t.csv m.csv", manifest: manifest) == printed(1, """
    line,customer,parcel,rows,weight,size,area,total,why
    billed,Ilık,P1,2,0.00,0.00,7.00,7.00,W1; S1; A5
    billed,İlik,P2,3,25.00,0.00,8.04,33.04,W5; S1; A6
    billed,Weiß,P3,4,0.00,0.00,7.00,7.00,W1; S1; A5
    billed,Weiss,P4,5,25.00,0.00,8.04,33.04,W5; S1; A6
    billed,Weiss,P5,6,0.00,0.00,3.50,3.50,W1; S1; A3
    billed,Weiß,P6,7,4.50,0.00,0.00,4.50,W3; S1; A1
    held,Weiß,P7,8 9,,,,,its rows disagree
    customer,Ilık,,,0.00,0.00,7.00,7.00,1 billed; 0 held
    customer,İlik,,,25.00,0.00,8.04,33.04,1 billed; 0 held
    customer,Weiß,,,4.50,0.00,7.00,11.50,2 billed; 1 held
    customer,Weiss,,,25.00,0.00,11.54,36.54,2 billed; 0 held
    all,,,,54.50,0.00,33.58,88.08,6 billed; 1 held
    """)
}

test "parcel numbers and customers are each matched by their own rule" with scenarios {
  mon = manifest_of([
    "Groß1,Acme,8100,2.5,210x20x20", "P2,Acme,3000,heavy,10x10x10", "P3,O'Neil,3000,21,30x30x30",
  ])
  tue = manifest_of([
    "GROSS1,ACME,8100,2.50,20x20x210",
    "P2,Acme,3000,25,10x10x10",
    "P3,O’Neil,3000,21,30x30x30",
    "P²,O’Neil,7000,3,10x10x10",
  ])
  answer = run_main("bill t.csv mon.csv tue.csv", files: [("mon.csv", mon), ("tue.csv", tue)])
  expect answer == printed(1, """
    line,customer,parcel,rows,weight,size,area,total,why
    billed,Acme,Groß1,mon.csv:2 tue.csv:2,0.00,18.00,7.00,25.00,W1; S4; A5
    held,Acme,P2,mon.csv:3 tue.csv:3,,,,,mon.csv row 3: bad kg
    held,O'Neil,P3,mon.csv:4 tue.csv:4,,,,,its rows disagree
    billed,O’Neil,P²,tue.csv:5,0.00,0.00,3.50,3.50,W1; S1; A3
    customer,Acme,,,0.00,18.00,7.00,25.00,1 billed; 1 held
    customer,O'Neil,,,0.00,0.00,0.00,0.00,0 billed; 1 held
    customer,O’Neil,,,0.00,0.00,3.50,3.50,1 billed; 0 held
    all,,,,0.00,18.00,10.50,28.50,2 billed; 2 held
    """)
}
