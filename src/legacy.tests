// These tests call the real Python, and pin down its quirks.

fn charged(postcode: Postcode, grams: parcels.Grams, length: parcels.Side = 30) -> Text {
  [invoice] = Legacy.invoices(postcode, [Parcel { grams, a: 10, b: length, c: 10 }])
    else panic("one parcel has one invoice")
  invoice.lines.map((name, price) => "{name} {price}").join(", ")
}

test "the lookup has exceptions, and doesn't always name a zone" {
  expect Legacy.zone_for("4416") == "MAINLAND"
  expect Legacy.zone_for("4417") == "REMOTE"
  expect Legacy.zone_for("7400") == "MAINLAND"
  expect Legacy.zone_for("9900") == "FIELDPOST"
  expect Legacy.zone_for("0999") is none
}

test "\"over 20 kg\" starts at 21, since the grams are dropped" {
  expect charged("3000", 20_999) == ""
  expect charged("3000", 21_000) == "weight 4.50"
}

test "local parcels are let off the first weight band" {
  expect charged("1000", 31_499) == ""
  expect charged("1000", 31_500) == "weight 12.00"
}

test "a long parcel is let off its charge if it's very heavy" {
  expect charged("3000", 31_499, 121) == "weight 4.50, size 6.00"
  expect charged("3000", 31_500, 121) == "weight 12.00"
}

test "the mail van takes small remote parcels for nothing" {
  expect charged("7000", 2000, 60) == ""
  expect charged("7000", 2001, 60) == "area 3.50"
  expect charged("7000", 2000, 61) == "area 3.50"
}

test "7.00 plus 15% loses a cent" { expect charged("8000", 21_000) == "weight 4.50, area 8.04" }

test "an unknown zone is priced as the mainland" { expect charged("9900", 21_000) == "weight 4.50" }
