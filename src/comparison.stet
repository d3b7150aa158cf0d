// Hunts for parcels that the table and the old code price differently. It tries those that
// probes.stet chooses, asks causes.stet why they differ, and keeps the answers in findings.stet.
part comparison_promises, proofs/comparison

import ./causes { Cause, explains, is_changed_by }
import ./findings { Example, Findings }
import ./legacy { Invoice, Legacy }
import ./parcels { Parcel, Postcode }
import ./probes { Probes, are_alike, are_in_same_old_bands, is_priced_alike }
import ./quotes { Rule, cents_for, is_stopped }
import ./regions { Bound, Shipment, meets }
import ./zones { District, UnknownZone, Zone, was_asked_about, was_found_in, was_named }

data Destination { postcode: Postcode, zone: Zone }

// Postal codes that no table can price.
pub data Unpriced { first: Postcode, last: Postcode, why: UnknownZone }

pub type Comparison {
  pub readonly tried: Int = 0,
  pub readonly findings: Findings = Findings(),
  pub readonly unpriced: List<Unpriced> = [],
}

pub fn compare(rules: [Rule]) -> Comparison {
  // Each example has its postal code's zone, its real totals and a real cause.
  claim if succeeds {
    every cause, finding in result.findings.by_cause {
      example = finding.example
      was_found_in(example.postcode, example.shipment.zone) and is_borne_out(cause, example, rules)
    }
  }

  // No changed price is missed, or left out of a reach, for any parcel in the zone of any postal
  // code. That holds so long as the old code has one price for each zone and combination of bands,
  // which test/old_bands.py checks.
  claim if succeeds {
    every number in 0..10_000 { was_asked_about(number) }
  }

  claim if succeeds {
    every zone: Zone {
      not was_named(zone) or was_zone_compared(zone, rules, result.findings)
    }
  }

  // No reach is wider than it has to be.
  claim if succeeds {
    every cause: Cause {
      every bound: Bound {
        if result.findings.is_bound_of(cause, bound) {
          any postcode: Postcode {
            any zone: Zone {
              was_found_in(postcode, zone) and was_met(bound, cause, rules, postcode, zone)
            }
          }
        }
      }
    }
  }

  probes = Probes(rules)
  districts = zones.districts()
  ends = ends_of(districts)
  var comparison = Comparison { unpriced: districts.filter_map(district => as_unpriced(district)) }
  for at, to in ends {
    invariant every done in ends[..at] {
      were_all_compared(done.postcode, done.zone, rules, comparison.findings)
    }

    comparison.try_destination(probes, to)
  }

  comparison
}

fn as_unpriced(district: District) -> Unpriced? {
  :unknown(why) = district.zone else return none
  Unpriced { first: district.first, last: district.last, why }
}

// Returns the first and last postal code of each district whose zone is known.
fn ends_of(districts: [District]) -> List<Destination> {
  claim every to in result {
    any district in districts {
      district.zone == :known(to.zone)
        and (to.postcode == district.first or to.postcode == district.last)
    }
  }

  claim every district in districts {
    if district.zone is :known(zone) { result.has(Destination { postcode: district.first, zone }) }
  }

  var ends = List<Destination>()
  for district in districts {
    :known(zone) = district.zone else continue
    ends.push(Destination { postcode: district.first, zone })
    if district.last != district.first { ends.push(Destination { postcode: district.last, zone }) }
  }

  ends
}

// The old code is asked about one weight at a time, since there may be millions of probes.
fn Comparison.try_destination(edit self, probes: Probes, to: Destination) {
  spec rules = probes.rules

  claim @findings.keep_all_of(old @findings)
  claim are_additions_real(@findings, old @findings, rules, to)
  claim if succeeds and probes.miss_no_parcel() {
    were_all_compared(to.postcode, to.zone, rules, @findings)
  }

  zone = to.zone
  for done, grams in probes.weights {
    invariant every parcel: Parcel {
      every probe: Parcel {
        if probes.has(probe)
            and probes.weights[..done].has(probe.grams)
            and probes.is_tried_for(probe, parcel) {
          was_compared(to.postcode, Shipment { zone, parcel }, rules, @findings)
        }
      }
    }

    batch = probes.weighing(grams)
    invoices = Legacy.invoices(to.postcode, batch)
    for at, invoice in invoices {
      invariant every parcel: Parcel {
        every i in 0..at {
          if probes.is_tried_for(batch[i], parcel) {
            is_noticed(Shipment { zone, parcel }, rules, invoices[i], @findings)
          }
        }
      }

      @try_probe(probes, to.postcode, Shipment { zone, parcel: batch[at] }, invoice)
    }
  }
}

fn Comparison.try_probe(
  edit self,
  probes: Probes,
  postcode: Postcode,
  shipment: Shipment,
  invoice: Invoice,
) {
  spec rules = probes.rules

  claim every cause, finding in @findings.by_cause {
    example = finding.example
    (old @findings).by_cause.get(cause)?.example == example
      or (example.postcode == postcode
        and example.shipment == shipment
        and has_true_totals(example, rules, invoice)
        and explains(cause, rules, shipment, invoice))
  }

  claim @findings.keep_all_of(old @findings)
  claim every parcel: Parcel {
    if probes.is_tried_for(shipment.parcel, parcel) {
      is_noticed(Shipment { ..shipment, parcel }, rules, invoice, @findings)
    }
  }

  claim every cause: Cause {
    every bound: Bound {
      if @findings.is_bound_of(cause, bound) {
        (old @findings).is_bound_of(cause, bound)
          or is_met_near(bound, cause, rules, shipment, invoice)
      }
    }
  }

  proof are_explained_alike(probes, shipment, invoice)

  @tried += 1
  old_total = invoice.total()
  priced = quotes.quote(probes.rules, shipment) catch stop {
    example = Example { postcode, shipment, old_total, new_total: none, cause_count: 1 }
    @findings.add([:stopped(stop)], example, changed: none)
    return
  }

  new_total = priced.total()
  if new_total == old_total { return }

  found = causes.between(invoice, priced)
  prove every cause: Cause {
    if explains(cause, rules, shipment, invoice) { found.has(cause) }
  }

  example = Example { postcode, shipment, old_total, new_total, cause_count: found.size }
  @findings.add(found, example, changed: probes.region_of(shipment))
}
