import ./baselines
import ./samples { edited, lines_of, table_of }
import ./tariffs

test "each customer has the sums of their own lines, and a blank one is only in the day's" {
  takings = add_up(
    lines_of([
      "P1,Bolt,9950,1,1x1x1",
      "P2,Acme,8100,21,130x40x30",
      "P3,,8100,1,1x1x1",
      "P4,Cole,7000,3,1x1x1",
      "P5,ACME,8100,1,1x1x1",
      "P4,Dunn,7000,3,1x1x1",
      "P6,Cole,7000,3,1x1x1",
    ]),
    3,
  )

  expect takings.by_customer.keys() == ["Bolt", "Acme", "Cole"]
  expect takings.by_customer.values() == [
    Sums { charges: [0.00, 0.00, 0.00], total: 0.00, billed: 0, held: 1 },
    Sums { charges: [4.50, 6.00, 15.04], total: 25.54, billed: 2, held: 0 },
    Sums { charges: [0.00, 0.00, 3.50], total: 3.50, billed: 1, held: 1 },
  ]
  expect takings.all == Sums { charges: [4.50, 6.00, 18.54], total: 29.04, billed: 3, held: 3 }
}

test "a sum may be more than any one price can" {
  tariff = table_of("gold", "G,gold,any,any,any,any,1000000000,")
  takings = add_up(lines_of(["P1,Acme,3000,1,1x1x1", "P2,Acme,3000,1,1x1x1"], tariff), 1)
  expect takings.all == Sums { charges: [2_000_000_000.00], total: 2_000_000_000.00, billed: 2 }
}

test "a parcel that isn't compared adds to the total, but not to the change" {
  var lines = lines_of(["P1,Acme,8100,21,1x1x1", "P2,Acme,3000,50.5,1x1x1"])
  other = tariffs.parse(edited("over 50", "over 51").replace("8.04", "9.00"))
  baselines.fill_in_was(edit lines, :other_table(other.rules))
  sums = add_up(lines, 3).all
  expect sums.total == 37.54 and sums.was == 13.50 and sums.change == -0.96
  expect sums.billed == 2 and sums.compared == 1
}
