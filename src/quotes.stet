// Prices a parcel by the table's rules. Their order never changes a price.
import ./money { Money, Price }
import ./regions { Region, Shipment, is_inside }
import ./surcharges { Surcharge }

// One row of the table. `row` is the number that a spreadsheet shows beside it.
pub data Rule {
  name: Text,
  row: Int,
  surcharge: Surcharge,
  region: Region,
  price: Price,
  reason: Text,
}

// Why the table can't price a parcel.
pub type Stop = gap(surcharge: Surcharge) | conflict(Rule, Rule)

// Each charge is the rule behind it.
pub type Quote { pub readonly charges: List<Rule> }
  // Nobody pays the same surcharge twice.
  claim every i in 0..@charges.size {
    every j in 0..i { @charges[i].surcharge != @charges[j].surcharge }
  }

pub spec fn is_gap(rules: [Rule], surcharge: Surcharge, shipment: Shipment) -> Bool {
  every rule in rules {
    rule.surcharge != surcharge or not is_inside(shipment, rule.region)
  }
}

pub spec fn is_conflict(first: Rule, second: Rule, shipment: Shipment) -> Bool {
  first.surcharge == second.surcharge
    and first.price != second.price
    and is_inside(shipment, first.region)
    and is_inside(shipment, second.region)
}

pub spec fn has_conflict(rules: [Rule], shipment: Shipment) -> Bool {
  any first in rules {
    any second in rules { is_conflict(first, second, shipment) }
  }
}

pub spec fn is_stopped(rules: [Rule], shipment: Shipment) -> Bool {
  has_conflict(rules, shipment) or any rule in rules { is_gap(rules, rule.surcharge, shipment) }
}

// The stop names a surcharge or rules of the table, and what it says of the parcel is true.
pub spec fn is_reason(stop: Stop, rules: [Rule], shipment: Shipment) -> Bool {
  match stop {
    :gap(surcharge) =>
      rules.any(rule => rule.surcharge == surcharge) and is_gap(rules, surcharge, shipment)
    :conflict(first, second) =>
      rules.has(first) and rules.has(second) and is_conflict(first, second, shipment)
  }
}

// The first rule that fits the parcel for each surcharge, in the table's order.
pub spec fn charges_for(rules: [Rule], shipment: Shipment) -> [Rule] {
  last = rules.last() else return []
  earlier = rules[..rules.size - 1]
  is_first = is_inside(shipment, last.region) and is_gap(earlier, last.surcharge, shipment)
  if is_first { charges_for(earlier, shipment) + [last] } else { charges_for(earlier, shipment) }
}

// What the table charges a parcel that it doesn't stop.
pub spec fn cents_for(rules: [Rule], shipment: Shipment) -> Int {
  charges_for(rules, shipment).sum(charge => charge.price.units)
}

pub fn quote(rules: [Rule], shipment: Shipment) -> Quote {
  // Every charge is a rule of the table that fits the parcel, and no surcharge is left out.
  claim if succeeds {
    every charge in result.charges { rules.has(charge) and is_inside(shipment, charge.region) }
  }

  claim if succeeds {
    every rule in rules {
      any charge in result.charges { charge.surcharge == rule.surcharge }
    }
  }

  // A conflict is never settled by picking a winner.
  claim if succeeds {
    every first in rules {
      every second in rules { not is_conflict(first, second, shipment) }
    }
  }

  // Where rules agree, the first is cited.
  claim if succeeds { result.charges == charges_for(rules, shipment) }

  // Only a gap or a conflict stops a quote, and the reason that's given is true.
  claim fails == is_stopped(rules, shipment)
  claim if fails Stop(stop) { is_reason(stop, rules, shipment) }

  var charges = List<Rule>()
  for at, rule in rules {
    invariant every charge in charges {
      rules[..at].has(charge) and is_inside(shipment, charge.region)
    }

    invariant every seen in rules[..at] {
      if is_inside(shipment, seen.region) {
        any charge in charges {
          charge.surcharge == seen.surcharge and charge.price == seen.price
        }
      }
    }

    if not rule.region.has(shipment) { continue }
    match charges.first_where(charge => charge.surcharge == rule.surcharge) {
      none => charges.push(rule)
      some(earlier) => if earlier.price != rule.price { fail Stop.conflict(earlier, rule) }
    }
  }

  for rule in rules {
    if not charges.any(charge => charge.surcharge == rule.surcharge) {
      fail Stop.gap(rule.surcharge)
    }
  }

  Quote { charges }
}

pub fn Quote.total(self) -> Money {
  claim result.units == @charges.sum(charge => charge.price.units)

  @charges.sum(charge => charge.price)
}
