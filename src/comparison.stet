// Hunts for parcels that the table and the old code price differently.
import ./legacy { Invoice, Legacy }
import ./money { Money, Price }
import ./parcels { Parcel, Postcode }
import ./probes { Probes }
import ./quotes { Quote, Rule, Stop, cents_for, charges_for, is_reason, is_stopped }
import ./regions { Shipment }
import ./zones { UnknownZone, Zone, was_found_in }

// One edit changes many parcels' prices, so differences are grouped by what's behind them.
pub type Cause =
  | repriced(rule: Rule, old_price: Price)
  | dropped(surcharge: Text, old_price: Price)
  | stopped(Stop)

// `new_total` is none if the quote stops. `causes` counts those that affect this parcel.
pub data Example {
  postcode: Postcode,
  shipment: Shipment,
  old_total: Money,
  new_total: Money?,
  causes: Int,
}

pub type Examples = Map<Cause, Example>

pub data Unpriced { first: Postcode, last: Postcode, why: UnknownZone }

pub type Comparison {
  pub readonly tried: Int = 0,
  pub readonly different: Int = 0,
  pub readonly examples: Examples = Map(),
  pub readonly unpriced: List<Unpriced> = [],
}
  // Every example really has two different totals.
  claim every _, example in @examples { example.new_total != example.old_total }

// What the cause says of the parcel is true, given the old code's invoice for it.
spec fn explains(cause: Cause, rules: [Rule], shipment: Shipment, invoice: Invoice) -> Bool {
  match cause {
    :repriced(rule, old_price) => charges_for(rules, shipment).has(rule)
      and old_price == (invoice.lines.get(rule.surcharge.name) else 0)
      and old_price != rule.price
    :dropped(surcharge, old_price) => invoice.lines.get(surcharge) == old_price
      and every rule in rules { rule.surcharge.name != surcharge }
    :stopped(stop) => is_reason(stop, rules, shipment)
  }
}

// The two totals are what the invoice and the table charge the example's parcel.
spec fn has_true_totals(example: Example, rules: [Rule], invoice: Invoice) -> Bool {
  example.old_total.units == invoice.cents()
    and (example.new_total is none) == is_stopped(rules, example.shipment)
    and if example.new_total is some(total) { total.units == cents_for(rules, example.shipment) }
}

// The old code was asked about this very parcel and postal code, and its answer bears the example
// out.
spec fn is_borne_out(cause: Cause, example: Example, rules: [Rule]) -> Bool {
  any Legacy.invoices(postcode, batch) returned invoices {
    postcode == example.postcode and any at in 0..min(batch.size, invoices.size) {
      batch[at] == example.shipment.parcel
        and has_true_totals(example, rules, invoices[at])
        and explains(cause, rules, example.shipment, invoices[at])
    }
  }
}

pub fn compare(rules: [Rule]) -> Comparison {
  // Each example has its postal code's zone, its real totals and a real cause.
  claim if succeeds {
    every cause, example in result.examples {
      was_found_in(example.postcode, example.shipment.zone) and is_borne_out(cause, example, rules)
    }
  }

  probes = Probes(rules)
  var comparison = Comparison {}
  for district in zones.districts() {
    invariant every cause, example in comparison.examples {
      was_found_in(example.postcode, example.shipment.zone) and is_borne_out(cause, example, rules)
    }

    match district.zone {
      :unknown(why) =>
        comparison.unpriced.push(Unpriced { first: district.first, last: district.last, why })
      :known(zone) => {
        comparison.add_postcode(rules, probes, district.first, zone)
        if district.last != district.first {
          comparison.add_postcode(rules, probes, district.last, zone)
        }
      }
    }
  }

  comparison
}

// Each example was there before, or else it's borne out, and is for this postal code and zone.
spec fn are_new_ones_real(
  examples: Examples,
  before: Examples,
  rules: [Rule],
  postcode: Postcode,
  zone: Zone,
) -> Bool {
  every cause, example in examples {
    before.get(cause) == example
      or (example.postcode == postcode
        and example.shipment.zone == zone
        and is_borne_out(cause, example, rules))
  }
}

fn Comparison.add_postcode(
  edit self,
  rules: [Rule],
  probes: Probes,
  postcode: Postcode,
  zone: Zone,
) {
  claim are_new_ones_real(@examples, old @examples, rules, postcode, zone)

  for grams in probes.weights {
    invariant are_new_ones_real(@examples, old @examples, rules, postcode, zone)

    @add_batch(rules, probes.weighing(grams), postcode, zone)
  }
}

fn Comparison.add_batch(edit self, rules: [Rule], batch: [Parcel], postcode: Postcode, zone: Zone) {
  claim are_new_ones_real(@examples, old @examples, rules, postcode, zone)

  for at, invoice in Legacy.invoices(postcode, batch) {
    invariant are_new_ones_real(@examples, old @examples, rules, postcode, zone)

    @add(rules, postcode, Shipment { zone, parcel: batch[at] }, invoice)
  }
}

fn Comparison.add(
  edit self,
  rules: [Rule],
  postcode: Postcode,
  shipment: Shipment,
  invoice: Invoice,
) {
  claim every cause, example in @examples {
    (old @examples).get(cause) == example
      or (example.postcode == postcode
        and example.shipment == shipment
        and has_true_totals(example, rules, invoice)
        and explains(cause, rules, shipment, invoice))
  }

  @tried += 1
  old_total = invoice.total()
  priced = quotes.quote(rules, shipment) catch stop {
    @add_difference([:stopped(stop)], Example {
      postcode,
      shipment,
      old_total,
      new_total: none,
      causes: 1,
    })

    return
  }

  if priced.total() == old_total { return }

  found = causes(invoice, priced)
  @add_difference(found, Example {
    postcode,
    shipment,
    old_total,
    new_total: priced.total(),
    causes: found.size,
  })
}

// The best example has the fewest causes, so that its totals show one edit by itself.
fn Comparison.add_difference(edit self, found: [Cause], example: Example) {
  require not found.is_empty(), example.new_total != example.old_total

  claim every cause, kept in @examples {
    (old @examples).get(cause) == kept or (found.has(cause) and kept == example)
  }

  @different += 1
  for cause in found {
    if @examples.get(cause) is some(best) and best.causes <= example.causes { continue }
    @examples[cause] = example
  }
}

fn causes(invoice: Invoice, priced: Quote) -> List<Cause> {
  claim every cause in result {
    match cause {
      :repriced(rule, old_price) => priced.charges.has(rule)
        and old_price == invoice.price_of(rule.surcharge.name)
        and old_price != rule.price
      :dropped(surcharge, old_price) => invoice.lines.get(surcharge) == old_price
        and every rule in priced.charges { rule.surcharge.name != surcharge }
      :stopped(_) => false
    }
  }

  var found = List<Cause>()
  for rule in priced.charges {
    old_price = invoice.price_of(rule.surcharge.name)
    if rule.price != old_price { found.push(:repriced(rule, old_price)) }
  }

  for surcharge, old_price in invoice.lines {
    if not priced.charges.any(rule => rule.surcharge.name == surcharge) {
      found.push(:dropped(surcharge, old_price))
    }
  }

  found
}
