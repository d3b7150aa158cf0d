import ./parcels { Parcel }
import ./regions { Span }

const ten_kg = Shipment { zone: :local, parcel: Parcel { grams: 10_000, a: 30, b: 20, c: 10 } }

fn rule_from(grams: Int, name: Str, surcharge: Str, price: Price) -> Rule {
  region = Region { weight: Span { from: grams, until: 70_001 } }
  Rule { name, row: 2, surcharge: Surcharge(surcharge), region, price, reason: "" }
}

test "each surcharge is charged by the rule that fits" {
  heavy = rule_from(10_001, "A", "weight", 9.00)
  light = rule_from(10_000, "B", "weight", 4.50)
  fuel = rule_from(1, "C", "fuel", 0.25)
  priced = quote([heavy, light, fuel], ten_kg)
  expect priced.charges == [light, fuel] and priced.total() == 4.75
}

test "two rules that agree are charged once" {
  priced = quote([rule_from(1, "A", "weight", 4.50), rule_from(9, "B", "weight", 4.50)], ten_kg)
  expect priced.charges.map(charge => charge.name) == ["A"] and priced.total() == 4.50
}

test "two rules that disagree stop the quote, even if one is free" {
  first = rule_from(1, "A", "weight", 4.50)
  second = rule_from(9, "B", "weight", each(0.00, 4.51))
  expect quote([first, rule_from(1, "C", "fuel", 0.25), second], ten_kg) fails Stop.conflict(a, b)
    and a == first
    and b == second
}

test "a surcharge with no rule for the parcel stops the quote" {
  rules = [rule_from(1, "A", "fuel", 0.25), rule_from(10_001, "B", "weight", 4.50)]
  expect quote(rules, ten_kg) fails Stop.gap(surcharge) and surcharge.name == "weight"
}
