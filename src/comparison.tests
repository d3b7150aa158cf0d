import ./samples { edited, supplied, without_rules_for }
import ./tariffs

// Lists each cause, with its example's weight in grams, length, postal code and totals.
fn differences(tariff: Str) -> List<Text> {
  compare(tariffs.parse(tariff).rules).findings.by_cause.map((cause, finding) => {
    name = match cause {
      :repriced(rule, _) => rule.name
      :dropped(surcharge, _) => "no {surcharge}"
      :stopped(stop) => if stop is :gap(_) { "gap" } else { "conflict" }
    }

    example = finding.example
    parcel = example.shipment.parcel
    new_total = example.new_total.map(total => "{total}") else "none"
    "{name}: {parcel.grams} {parcel.length()} {example.postcode} {example.old_total} {new_total}"
  })
}

test "the supplied table has no differences" { expect differences(supplied()).is_empty() }

test "a cent on any one rule is found, and put down to that rule" {
  set_time_limit(120s)
  var rules = tariffs.parse(supplied()).rules
  at = each(0..16)
  expect rules.size == 16
  rules[at].price += 0.01

  found = compare(rules).findings.by_cause
  expect found.any((cause, finding) => {
    cause is :repriced(rule, _)
      and rule == rules[at]
      and finding.example.new_total == finding.example.old_total + 0.01
  })

  // S4 and S5 overlap, as do A3 and A4, so changing one of those makes a conflict too.
  expect found.size == if rules[at].name is "S4" | "S5" | "A3" | "A4" { 2 } else { 1 }
}

test "a threshold that moves by a gram is found" {
  tariff = edited("up to 50", "under 50").replace("over 50", "from 50")
  expect differences(tariff) == ["W5: 50000 1 1000 12.00 25.00"]
}

test "a threshold that's no longer in the table is still tried" {
  tariff = edited("up to 2,up to 60,any,0.00", "up to 2,up to 60,any,3.50")
    .replace("A2,area,remote,up to 2,up to 60", "A2,area,remote,any,any")
    .replace("A3,area,remote,over 2,", "A3,area,remote,any,")
    .replace("A4,area,remote,any,over 60", "A4,area,remote,any,any")
  expect differences(tariff) == ["A2: 1 1 4417 0.00 3.50"]
}

test "a narrow band between the old thresholds is found" {
  tariff = edited("; area", "; area; fuel")
    + "F1,fuel,any,under 12.345,any,any,0,\nF2,fuel,any,over 12.345,any,any,0,\n"
    + "F3,fuel,any,from 12.345 up to 12.345,any,any,0.10,\n"
  expect differences(tariff) == ["F3: 12345 1 1000 0.00 0.10"]
}

test "two edits by the same amount each get an example of their own" {
  expect differences(edited("12.00", "12.50").replace("7.00", "7.50"))
    == ["W4: 31500 1 1000 12.00 12.50", "A5: 1 1 8000 7.00 7.50"]
}

test "a surcharge that's taken out is found" {
  tariff = without_rules_for("size").replace("; size", "")
  expect differences(tariff) == ["no size: 1 101 1000 18.00 0.00", "no size: 1 121 1000 6.00 0.00"]
}

test "renaming a surcharge changes no price" {
  expect differences(edited(",area,", ",distance,").replace("; area", "; distance")).is_empty()
}

test "a rename isn't blamed for a charge that used to be free" {
  tariff = edited("0.00,Standard weight", "0.50,Standard weight").replace("area,", "distance,")
  expect differences(tariff) == ["W1: 1 1 1000 0.00 0.50"]
}

test "a renamed surcharge is still blamed for the parcels whose price it changes" {
  expect differences(edited("8.04", "8.05").replace("area,", "distance,"))
    == ["A6: 21000 1 8000 12.54 12.55", "no area: 21000 1 8000 12.54 12.55"]
}

test "a parcel that can no longer be quoted is a difference" {
  expect differences(edited("over 50", "over 51")) == ["gap: 50001 1 1000 25.00 none"]
  expect differences(edited("over 50", "over 49")) == ["conflict: 49001 1 1000 12.00 none"]
}
