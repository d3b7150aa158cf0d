// What `check` finds in a table.
import server/scenarios
import /src/main { printed, run_main }
import /src/samples { edited }

test "check passes the supplied table" with scenarios {
  expect run_main("check t.csv") == printed(0, "No gaps or conflicts.")
}

test "check shows where each flaw is, with a parcel" with scenarios {
  expect run_main("check t.csv", edited("31.5 up to 50", "32 up to 55")) == printed(1, """
    Gap: no rule for the weight surcharge fits
      where: weight from 31.5 under 32 kg
      example: 31.5 kg, 1x1x1 cm, zone local
    Conflict: two rules for the weight surcharge conflict: W4 (row 5) charges 12.00, and W5 (row 6) charges 25.00
      where: weight over 50 up to 55 kg
      example: 50.001 kg, 1x1x1 cm, zone local
    1 gap and 1 conflict.
    """)
}

test "check names the zone, and each measure that limits a flaw" with scenarios {
  tariff = edited("remote,over 2", "remote,over 3").replace("island,under 21", "island,under 22")
  expect run_main("check t.csv", tariff) == printed(1, """
    Gap: no rule for the area surcharge fits
      where: zone remote, weight over 2 up to 3 kg, length up to 60 cm
      example: 2.001 kg, 1x1x1 cm, zone remote
    Conflict: two rules for the area surcharge conflict: A5 (row 16) charges 7.00, and A6 (row 17) charges 8.04
      where: zone island, weight from 21 under 22 kg
      example: 21 kg, 1x1x1 cm, zone island
    1 gap and 1 conflict.
    """)
}
