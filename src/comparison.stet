// Hunts for parcels that the table and the old code price differently.
import ./legacy { Invoice, Legacy }
import ./money { Money, Price }
import ./parcels { Postcode }
import ./probes { Probes }
import ./quotes { Quote, Rule, Stop }
import ./regions { Shipment }
import ./zones { UnknownZone }

// One edit changes many parcels' prices, so differences are grouped by what's behind them.
pub type Cause =
  | repriced(rule: Rule, old_price: Price)
  | dropped(surcharge: Text, old_price: Price)
  | stopped(Stop)

// `new_total` is none if the quote stops. `causes` counts those that affect this parcel.
pub data Example {
  postcode: Postcode,
  shipment: Shipment,
  old_total: Money,
  new_total: Money?,
  causes: Int,
}

pub data Unpriced { first: Postcode, last: Postcode, why: UnknownZone }

pub type Comparison {
  pub readonly tried: Int = 0,
  pub readonly different: Int = 0,
  pub readonly examples: Map<Cause, Example> = Map(),
  pub readonly unpriced: List<Unpriced> = [],
}
  // Every example really has two different totals.
  claim every _, example in @examples { example.new_total != example.old_total }

pub fn compare(rules: [Rule]) -> Comparison {
  probes = Probes(rules)
  var comparison = Comparison {}
  for district in zones.districts() {
    match district.zone {
      :unknown(why) =>
        comparison.unpriced.push(Unpriced { first: district.first, last: district.last, why })
      :known(zone) => for postcode in Set.of([district.first, district.last]) {
        for grams in probes.weights {
          batch = probes.weighing(grams)
          for at, invoice in Legacy.invoices(postcode, batch) {
            comparison.add(rules, postcode, Shipment { zone, parcel: batch[at] }, invoice)
          }
        }
      }
    }
  }

  comparison
}

fn Comparison.add(
  edit self,
  rules: [Rule],
  postcode: Postcode,
  shipment: Shipment,
  invoice: Invoice,
) {
  @tried += 1
  old_total = invoice.total()
  priced = quotes.quote(rules, shipment) catch stop {
    @add_difference([:stopped(stop)], Example {
      postcode,
      shipment,
      old_total,
      new_total: none,
      causes: 1,
    })

    return
  }

  if priced.total() == old_total { return }

  found = causes(invoice, priced)
  @add_difference(found, Example {
    postcode,
    shipment,
    old_total,
    new_total: priced.total(),
    causes: found.size,
  })
}

// The best example has the fewest causes, so that its totals show one edit by itself.
fn Comparison.add_difference(edit self, found: [Cause], example: Example) {
  require not found.is_empty(), example.new_total != example.old_total

  @different += 1
  for cause in found {
    if @examples.get(cause) is some(best) and best.causes <= example.causes { continue }
    @examples[cause] = example
  }
}

fn causes(invoice: Invoice, priced: Quote) -> List<Cause> {
  var found = List<Cause>()
  for rule in priced.charges {
    old_price = invoice.price_of(rule.surcharge.name)
    if rule.price != old_price { found.push(:repriced(rule, old_price)) }
  }

  for surcharge, old_price in invoice.lines {
    if not priced.charges.any(rule => rule.surcharge.name == surcharge) {
      found.push(:dropped(surcharge, old_price))
    }
  }

  found
}
