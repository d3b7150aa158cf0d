// Hunts for parcels that the table and the old code price differently.
part proofs/comparison

import ./causes { Cause, explains, is_changed_by }
import ./legacy { Invoice, Legacy }
import ./money { Money }
import ./parcels { Parcel, Postcode }
import ./probes { Probes, are_alike, are_in_same_old_bands, is_priced_alike }
import ./quotes { Rule, cents_for, is_stopped }
import ./regions { Bound, Region, Shipment, has_bound, is_inside, meets }
import ./zones { District, UnknownZone, Zone, was_asked_about, was_found_in, was_named }

// `new_total` is none if the quote stops.
pub data Example {
  postcode: Postcode,
  shipment: Shipment,
  old_total: Money,
  new_total: Money?,
  cause_count: Int,
}

pub type Examples = Map<Cause, Example>

// For each cause of a changed total, the smallest region with all the parcels that it changes.
pub type Reaches = Map<Cause, Region>

pub data Unpriced { first: Postcode, last: Postcode, why: UnknownZone }

pub type Comparison {
  pub readonly tried: Int = 0,
  pub readonly different: Int = 0,
  pub readonly examples: Examples = Map(),
  pub readonly reaches: Reaches = Map(),
  pub readonly unpriced: List<Unpriced> = [],
}
  // Every example really has two different totals.
  claim every _, example in @examples { example.new_total != example.old_total }

  // A difference is never counted without being shown.
  claim @different >= 0 and (@different == 0) == @examples.is_empty()

// The two totals are what the invoice and the table charge the example's parcel.
spec fn has_true_totals(example: Example, rules: [Rule], invoice: Invoice) -> Bool {
  opaque
  example.old_total.units == invoice.cents()
    and (example.new_total is none) == is_stopped(rules, example.shipment)
    and if example.new_total is some(total) { total.units == cents_for(rules, example.shipment) }
}

// The old code was asked about this very parcel and postal code, and its answer bears the example
// out.
spec fn is_borne_out(cause: Cause, example: Example, rules: [Rule]) -> Bool {
  any Legacy.invoices(postcode, batch) returned invoices {
    postcode == example.postcode and any at in 0..min(batch.size, invoices.size) {
      batch[at] == example.shipment.parcel
        and has_true_totals(example, rules, invoices[at])
        and explains(cause, rules, example.shipment, invoices[at])
    }
  }
}

// If the table doesn't give the parcel the invoice's total, an example has a cause of that. Unless
// the quote stops, every cause has one.
spec fn is_noticed(
  shipment: Shipment,
  rules: [Rule],
  invoice: Invoice,
  examples: Examples,
) -> Bool {
  opaque
  has_one = any cause: Cause {
    examples.has(cause) and explains(cause, rules, shipment, invoice)
  }

  has_all = every cause: Cause {
    if explains(cause, rules, shipment, invoice) { examples.has(cause) }
  }

  if is_stopped(rules, shipment) { return has_one }
  cents_for(rules, shipment) == invoice.cents() or (has_one and has_all)
}

spec fn is_within_reach(shipment: Shipment, cause: Cause, reaches: Reaches) -> Bool {
  opaque
  reaches.get(cause) is some(reach) and is_inside(shipment, reach)
}

spec fn is_bound_of(bound: Bound, cause: Cause, reaches: Reaches) -> Bool {
  opaque
  reaches.get(cause) is some(reach) and has_bound(reach, bound)
}

// If the parcel's total changes, it's within the reach of each of its causes.
spec fn is_reached(shipment: Shipment, rules: [Rule], invoice: Invoice, reaches: Reaches) -> Bool {
  opaque
  every cause: Cause {
    if is_changed_by(cause, rules, shipment, invoice) { is_within_reach(shipment, cause, reaches) }
  }
}

// Some parcel meets the bound, and has its total changed by this cause, going by the invoice of one
// that's in the same bands of the old code.
spec fn was_met(bound: Bound, cause: Cause, rules: [Rule], postcode: Postcode, zone: Zone) -> Bool {
  any Legacy.invoices(asked, batch) returned invoices {
    asked == postcode and any at in 0..min(batch.size, invoices.size) {
      is_met_near(bound, cause, rules, Shipment { zone, parcel: batch[at] }, invoices[at])
    }
  }
}

spec fn is_met_near(
  bound: Bound,
  cause: Cause,
  rules: [Rule],
  tried: Shipment,
  invoice: Invoice,
) -> Bool {
  opaque
  any parcel: Parcel {
    are_in_same_old_bands(tried.parcel, parcel)
      and meets(Shipment { ..tried, parcel }, bound)
      and is_changed_by(cause, rules, Shipment { ..tried, parcel }, invoice)
  }
}

// The parcel's price was held against the invoice of one that's in the same bands of the old code.
spec fn was_compared(
  postcode: Postcode,
  shipment: Shipment,
  rules: [Rule],
  examples: Examples,
  reaches: Reaches,
) -> Bool {
  any Legacy.invoices(asked, batch) returned invoices {
    asked == postcode and any at in 0..min(batch.size, invoices.size) {
      are_in_same_old_bands(batch[at], shipment.parcel)
        and is_noticed(shipment, rules, invoices[at], examples)
        and is_reached(shipment, rules, invoices[at], reaches)
    }
  }
}

spec fn was_zone_compared(zone: Zone, rules: [Rule], examples: Examples, reaches: Reaches) -> Bool {
  any postcode: Postcode {
    was_found_in(postcode, zone) and every parcel: Parcel {
      was_compared(postcode, Shipment { zone, parcel }, rules, examples, reaches)
    }
  }
}

pub fn compare(rules: [Rule]) -> Comparison {
  // Each example has its postal code's zone, its real totals and a real cause.
  claim if succeeds {
    every cause, example in result.examples {
      was_found_in(example.postcode, example.shipment.zone) and is_borne_out(cause, example, rules)
    }
  }

  // No changed price is missed, or left out of a reach, for any parcel in the zone of any postal
  // code. That holds so long as the old code has one price for each zone and combination of bands,
  // which test/old_bands.py checks.
  claim if succeeds {
    every number in 0..10_000 { was_asked_about(number) }
  }

  claim if succeeds {
    every zone: Zone {
      not was_named(zone) or was_zone_compared(zone, rules, result.examples, result.reaches)
    }
  }

  // No reach is wider than it has to be.
  claim if succeeds {
    every cause: Cause {
      every bound: Bound {
        if is_bound_of(bound, cause, result.reaches) {
          any postcode: Postcode {
            any zone: Zone {
              was_found_in(postcode, zone) and was_met(bound, cause, rules, postcode, zone)
            }
          }
        }
      }
    }
  }

  probes = Probes(rules)
  districts = zones.districts()
  var comparison = Comparison {}
  for at, district in districts {
    invariant every done in districts[..at] {
      if done.zone is :known(zone) {
        every parcel: Parcel {
          was_compared(
            done.first,
            Shipment { zone, parcel },
            rules,
            comparison.examples,
            comparison.reaches,
          )
        }
      }
    }

    match district.zone {
      :unknown(why) =>
        comparison.unpriced.push(Unpriced { first: district.first, last: district.last, why })
      :known(zone) => comparison.add_district(probes, district, zone)
    }
  }

  comparison
}

fn Comparison.add_district(edit self, probes: Probes, district: District, zone: Zone) {
  spec rules = probes.rules

  claim are_new_ones_real(@examples, old @examples, rules, [district.first, district.last], zone)
  claim are_new_bounds_met(@reaches, old @reaches, rules, [district.first, district.last], zone)
  claim keeps_causes(@examples, old @examples) and keeps_reaches(@reaches, old @reaches)
  claim if succeeds and probes.miss_no_parcel() {
    every parcel: Parcel {
      was_compared(district.first, Shipment { zone, parcel }, rules, @examples, @reaches)
    }
  }

  @add_postcode(probes, district.first, zone)
  if district.last != district.first { @add_postcode(probes, district.last, zone) }
}

fn Comparison.add_postcode(edit self, probes: Probes, postcode: Postcode, zone: Zone) {
  spec rules = probes.rules

  claim are_new_ones_real(@examples, old @examples, rules, [postcode], zone)
  claim are_new_bounds_met(@reaches, old @reaches, rules, [postcode], zone)
  claim keeps_causes(@examples, old @examples) and keeps_reaches(@reaches, old @reaches)
  claim if succeeds and probes.miss_no_parcel() {
    every parcel: Parcel {
      was_compared(postcode, Shipment { zone, parcel }, rules, @examples, @reaches)
    }
  }

  for at, grams in probes.weights {
    invariant every parcel: Parcel {
      every probe: Parcel {
        if probes.has(probe)
            and probes.weights[..at].has(probe.grams)
            and probes.is_tried_for(probe, parcel) {
          was_compared(postcode, Shipment { zone, parcel }, rules, @examples, @reaches)
        }
      }
    }

    @add_batch(probes, probes.weighing(grams), postcode, zone)
  }
}

fn Comparison.add_batch(
  edit self,
  probes: Probes,
  batch: [Parcel],
  postcode: Postcode,
  zone: Zone,
) {
  spec rules = probes.rules

  claim are_new_ones_real(@examples, old @examples, rules, [postcode], zone)
  claim are_new_bounds_met(@reaches, old @reaches, rules, [postcode], zone)
  claim keeps_causes(@examples, old @examples) and keeps_reaches(@reaches, old @reaches)
  claim if succeeds {
    every parcel: Parcel {
      every probe in batch {
        if probes.is_tried_for(probe, parcel) {
          was_compared(postcode, Shipment { zone, parcel }, rules, @examples, @reaches)
        }
      }
    }
  }

  invoices = Legacy.invoices(postcode, batch)
  for at, invoice in invoices {
    invariant every parcel: Parcel {
      every done in 0..at {
        if probes.is_tried_for(batch[done], parcel) {
          is_reached(Shipment { zone, parcel }, rules, invoices[done], @reaches)
        }
      }
    }

    @add(probes, postcode, Shipment { zone, parcel: batch[at] }, invoice)
  }

  prove every parcel: Parcel {
    every at in 0..batch.size {
      if probes.is_tried_for(batch[at], parcel) {
        is_noticed(Shipment { zone, parcel }, rules, invoices[at], @examples)
          and is_reached(Shipment { zone, parcel }, rules, invoices[at], @reaches)
      }
    }
  } by {
    is_noticed_by_probe(batch[at], parcel, zone, rules, invoices[at], @examples)
  }
}

fn Comparison.add(
  edit self,
  probes: Probes,
  postcode: Postcode,
  shipment: Shipment,
  invoice: Invoice,
) {
  spec rules = probes.rules

  claim every cause, example in @examples {
    (old @examples).get(cause) == example
      or (example.postcode == postcode
        and example.shipment == shipment
        and has_true_totals(example, rules, invoice)
        and explains(cause, rules, shipment, invoice))
  }

  claim keeps_causes(@examples, old @examples) and is_noticed(shipment, rules, invoice, @examples)
  claim keeps_reaches(@reaches, old @reaches)
  claim every parcel: Parcel {
    if probes.is_tried_for(shipment.parcel, parcel) {
      is_reached(Shipment { ..shipment, parcel }, rules, invoice, @reaches)
    }
  }

  claim every cause: Cause {
    every bound: Bound {
      if is_bound_of(bound, cause, @reaches) {
        is_bound_of(bound, cause, old @reaches)
          or is_met_near(bound, cause, rules, shipment, invoice)
      }
    }
  }

  proof are_changed_alike(probes, shipment, invoice)

  @tried += 1
  old_total = invoice.total()
  priced = quotes.quote(probes.rules, shipment) catch stop {
    @add_difference([:stopped(stop)], Example {
      postcode,
      shipment,
      old_total,
      new_total: none,
      cause_count: 1,
    })

    return
  }

  if priced.total() == old_total { return }

  found = causes.between(invoice, priced)
  prove every cause: Cause {
    if explains(cause, rules, shipment, invoice) { found.has(cause) }
  }

  @add_difference(found, Example {
    postcode,
    shipment,
    old_total,
    new_total: priced.total(),
    cause_count: found.size,
  })

  widen(edit @reaches, found, probes.region_of(shipment))
}

fn widen(edit reaches: Reaches, found: [Cause], changed: Region) {
  claim keeps_reaches(reaches, old reaches)
  claim every cause in found {
    every shipment: Shipment {
      if is_inside(shipment, changed) { is_within_reach(shipment, cause, reaches) }
    }
  }

  claim every cause: Cause {
    every bound: Bound {
      if is_bound_of(bound, cause, reaches) {
        is_bound_of(bound, cause, old reaches) or (found.has(cause) and has_bound(changed, bound))
      }
    }
  }

  for cause in found {
    edit reach = reaches.get_or_insert_by(cause, () => changed)
    reach = reach.around(changed)
  }
}

// The best example has the fewest causes, so that its totals show one edit by itself.
fn Comparison.add_difference(edit self, found: [Cause], example: Example) {
  require not found.is_empty(), example.new_total != example.old_total

  claim every cause, kept in @examples {
    (old @examples).get(cause) == kept or (found.has(cause) and kept == example)
  }

  claim keeps_causes(@examples, old @examples) and every cause in found { @examples.has(cause) }

  @different += 1
  for cause in found {
    if @examples.get(cause) is some(best) and best.cause_count <= example.cause_count { continue }
    @examples[cause] = example
  }
}
