// The examples, causes and reaches that `compare` shows.
import server/scenarios
import /src/main { printed, run_main }
import /src/samples { edited, without_rules_for }

const not_compared = """
  Not compared: 0000 to 0999, where the old lookup gives no zone.
  Not compared: 9900 to 9999, where the old lookup gives the unknown zone "FIELDPOST".
  """

const every_zone = "zone local or mainland or remote or island"

test "compare passes the supplied table, and says what it left out" with scenarios {
  expect run_main("compare t.csv")
    == printed(0, "{not_compared}\nAll 21,080 parcels tried have their old price.")
}

test "compare shows an edited price with a parcel and both totals" with scenarios {
  expect run_main("compare t.csv", edited("8.04", "8.05")) == printed(1, """
    Changed: A6 (row 17) charges 8.05 for area, where the old code charged 8.04
      example: 21 kg, 1x1x1 cm to 8000 (island)
      old total 12.54, new total 12.55
      reach: zone island, weight 21 to 70 kg, length 1 to 270 cm, size 3 to 810 cm
    {not_compared}
    Different: 1,488 of the 21,080 parcels tried.
    """)
}

test "compare shows a slip behind an edit to the same rule" with scenarios {
  tariff = edited("up to 2,up to 60", "up to 20,up to 65")
    .replace("over 2,", "over 20,")
    .replace("over 60", "over 65")
  expect run_main("compare t.csv", tariff) == printed(1, """
    Changed: A2 (row 13) charges 0.00 for area, where the old code charged 3.50
      example: 0.001 kg, 61x1x1 cm to 4417 (remote)
      old total 3.50, new total 0.00
      reach: zone remote, weight 0.001 to 20 kg, length 1 to 65 cm, size 3 to 195 cm
    {not_compared}
    Different: 240 of the 26,928 parcels tried.
    """)
}

test "a reach ends where real parcels do, and not where its rule does" with scenarios {
  expect run_main("compare t.csv", edited("18.00", "19.00")) == printed(1, """
    Changed: S5 (row 11) charges 19.00 for size, where the old code charged 18.00
      example: 0.001 kg, 101x100x100 cm to 1000 (local)
      old total 18.00, new total 19.00
      reach: {every_zone}, weight 0.001 to 70 kg, length 101 to 199 cm, size 301 to 597 cm
    Changed: S4 (row 10) charges 19.00 for size, where the old code charged 18.00
      example: 0.001 kg, 270x270x269 cm to 1000 (local)
      old total 18.00, new total 19.00
      reach: {every_zone}, weight 0.001 to 70 kg, length 200 to 270 cm, size 202 to 810 cm
    {not_compared}
    Different: 12,240 of the 21,080 parcels tried.
    """)
}

test "a reach of one gram still has both numbers" with scenarios {
  tariff = edited("up to 50", "under 50").replace("over 50", "from 50")
  expect run_main("compare t.csv", tariff).stdout.lines()[3]
    == "  reach: {every_zone}, weight 50 to 50 kg, length 1 to 270 cm, size 3 to 810 cm"
}

test "compare doesn't blame a rename for another edit" with scenarios {
  tariff = edited("12.00", "12.50").replace("area,", "distance,")
  expect run_main("compare t.csv", tariff) == printed(1, """
    Changed: W4 (row 5) charges 12.50 for weight, where the old code charged 12.00
      example: 31.5 kg, 1x1x1 cm to 1000 (local)
      old total 12.00, new total 12.50
      reach: {every_zone}, weight 31.5 to 50 kg, length 1 to 270 cm, size 3 to 810 cm
    {not_compared}
    Different: 4,216 of the 21,080 parcels tried.
    """)
}

test "compare doesn't blame a rename for a charge that used to be free" with scenarios {
  tariff = edited("0.00,Standard weight", "0.50,Standard weight").replace("area,", "distance,")
  expect run_main("compare t.csv", tariff) == printed(1, """
    Changed: W1 (row 2) charges 0.50 for weight, where the old code charged 0.00
      example: 0.001 kg, 1x1x1 cm to 1000 (local)
      old total 0.00, new total 0.50
      reach: {every_zone}, weight 0.001 to 20.999 kg, length 1 to 270 cm, size 3 to 810 cm
    {not_compared}
    Different: 8,432 of the 21,080 parcels tried.
    """)
}

test "compare shows a surcharge that's dropped from both the rules and the list" with scenarios {
  answer = run_main("compare t.csv", without_rules_for("area").replace("; area", ""))
  expect answer == printed(1, """
    Changed: the table has no area surcharge, where the old code charged 3.50
      example: 0.001 kg, 100x100x99 cm to 4417 (remote)
      old total 3.50, new total 0.00
      reach: zone remote, weight 0.001 to 70 kg, length 1 to 270 cm, size 3 to 810 cm
    Changed: the table has no area surcharge, where the old code charged 7.00
      example: 0.001 kg, 1x1x1 cm to 8000 (island)
      old total 7.00, new total 0.00
      reach: zone island, weight 0.001 to 20.999 kg, length 1 to 270 cm, size 3 to 810 cm
    Changed: the table has no area surcharge, where the old code charged 8.04
      example: 21 kg, 1x1x1 cm to 8000 (island)
      old total 12.54, new total 4.50
      reach: zone island, weight 21 to 70 kg, length 1 to 270 cm, size 3 to 810 cm
    {not_compared}
    Different: 8,600 of the 21,080 parcels tried.
    """)
}

test "compare counts a gap as a difference, and gives it no reach" with scenarios {
  expect run_main("compare t.csv", edited("over 50", "over 51")) == printed(1, """
    Stopped: no rule for the weight surcharge fits
      example: 50.001 kg, 1x1x1 cm to 1000 (local)
      old total 25.00, and now no quote
    {not_compared}
    Different: 4,216 of the 25,296 parcels tried.
    """)
}

test "compare shows a surcharge that's gone, and a parcel with no quote" with scenarios {
  rows = without_rules_for("size").replace("; size", "").replace("over 50", "over 51")
  expect run_main("compare t.csv", rows) == printed(1, """
    Changed: the table has no size surcharge, where the old code charged 18.00
      example: 0.001 kg, 101x100x100 cm to 1000 (local)
      old total 18.00, new total 0.00
      reach: {every_zone}, weight 0.001 to 70 kg, length 101 to 270 cm, size 202 to 810 cm
    Changed: the table has no size surcharge, where the old code charged 6.00
      example: 0.001 kg, 121x1x1 cm to 1000 (local)
      old total 6.00, new total 0.00
      reach: {every_zone}, weight 0.001 to 31.499 kg, length 121 to 199 cm, size 123 to 300 cm
    Stopped: no rule for the weight surcharge fits
      example: 50.001 kg, 1x1x1 cm to 1000 (local)
      old total 25.00, and now no quote
    {not_compared}
    Different: 18,904 of the 25,296 parcels tried.
    """)
}
