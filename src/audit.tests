import random
import ./conditions { describe }
import ./money { Money }
import ./parcels { Parcel }
import ./regions { Span }
import ./samples { edited, supplied, table_of }
import ./tariffs
import ./zones { Zone }

fn found_in(tariff: Str) -> List<Text> {
  flaws(tariffs.parse(tariff).rules).map(flaw => match flaw.stop {
    :gap(surcharge) => "{surcharge}: {describe(flaw.region)}"
    :conflict(first, second) => "{first.name} and {second.name}: {describe(flaw.region)}"
  })
}

test "the supplied table has no flaws" { expect found_in(supplied()).is_empty() }

test "a gap of one gram is found" {
  expect found_in(edited("31.5 up to 50", "31.5 under 50"))
    == ["weight: weight from 50 up to 50 kg"]
}

test "a conflict of one gram is found" {
  expect found_in(edited("over 50", "from 50")) == ["W4 and W5: weight from 50 up to 50 kg"]
}

test "a zone that's left out is found" {
  expect found_in(edited("local mainland", "local")) == ["area: zone mainland"]
}

test "one flaw doesn't hide another in the same place" {
  tariff = table_of(
    "fuel; toll; area",
    "A,fuel,any,any,any,any,1,\nB,fuel,island,any,any,any,2,\nC,fuel,island,any,any,any,3,\n"
      + "D,toll,local mainland remote,any,any,any,0,\nE,area,local mainland remote,any,any,any,0,",
  )
  expect found_in(tariff)
    == ["toll", "area", "A and B", "A and C", "B and C"].map(name => "{name}: zone island")
}

test "parcels that can't exist make no gap and no conflict" {
  // No parcel is both 100 cm long or less, and over 300 cm in size.
  rules = each(
    "A,size,any,any,up to 100,up to 300,0,\nB,size,any,any,over 100,any,5,",
    "A,size,any,any,up to 100,any,0,\nB,size,any,any,over 100,any,5,\nC,size,any,any,any,over 300,5,",
  )
  expect found_in(table_of("size", rules)).is_empty()
}

// The limits are small, so that rules often meet and every parcel that matters can be tried.
type Limit = Int where 1 <= it <= 4
data Cut { low: Limit?, high: Limit? }

data SmallRule {
  is_fuel: Bool,
  is_free: Bool,
  left_out: Zone?,
  weight: Cut,
  length: Cut,
  size: Cut,
}

fn Cut.span(self, step: Int) -> Span {
  Span { from: (@low else 0) * step, until: @high.map(high => high * step) else 99_999 }
}

fn SmallRule.rule(self) -> Rule {
  region = Region {
    zones: Zone.all.filter(zone => @left_out != zone),
    weight: @weight.span(1),
    length: @length.span(1),
    size: @size.span(3),
  }

  surcharge = Surcharge(if @is_fuel { "fuel" } else { "toll" })
  Rule { name: "", row: 2, surcharge, region, price: if @is_free { 0 } else { 1 }, reason: "" }
}

test "a parcel is in a flaw exactly when its quote stops" (small: List<SmallRule>) {
  rules = small.map(each_rule => each_rule.rule())
  found = flaws(rules)
  expect found.all(flaw => flaw.region.example() is not none)

  for zone in Zone.all {
    for grams in 1..=4 {
      for a in 1..=4 {
        for rest in 2..=2 * a {
          shipment = Shipment { zone, parcel: Parcel { grams, a, b: rest / 2, c: rest - rest / 2 } }
          var is_stopped = false
          _ = quotes.quote(rules, shipment) catch _ { is_stopped = true }
          expect is_stopped == found.any(flaw => flaw.region.has(shipment))
        }
      }
    }
  }
}

fn total_or_none(rules: [Rule], shipment: Shipment) -> Money? {
  priced = quotes.quote(rules, shipment) catch _ { return none }
  priced.total()
}

test "the order of the rules never changes a price" (small: List<SmallRule>, seed: u64) {
  rules = small.map(each_rule => each_rule.rule())
  var shuffled = copy rules, rng = random.new(seed)
  rng.shuffle(edit shuffled)

  for zone in Zone.all {
    for grams in 1..=4 {
      for side in 1..=4 {
        shipment = Shipment { zone, parcel: Parcel { grams, a: side, b: side, c: side } }
        expect total_or_none(shuffled, shipment) == total_or_none(rules, shipment)
      }
    }
  }
}
