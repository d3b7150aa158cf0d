// Terms and lemmas that only the proofs in comparison.stet need.
part of comparison

// Each example was there before, or else it's borne out, and is for one of these postal codes.
spec fn are_new_ones_real(
  examples: Examples,
  before: Examples,
  rules: [Rule],
  postcodes: [Postcode],
  zone: Zone,
) -> Bool {
  every cause, example in examples {
    before.get(cause) == example
      or (postcodes.has(example.postcode)
        and example.shipment.zone == zone
        and is_borne_out(cause, example, rules))
  }
}

spec fn keeps_causes(examples: Examples, before: Examples) -> Bool {
  every cause: Cause {
    if before.has(cause) { examples.has(cause) }
  }
}

proof fn stays_noticed(
  shipment: Shipment,
  rules: [Rule],
  invoice: Invoice,
  before: Examples,
  examples: Examples,
) {
  about is_noticed(shipment, rules, invoice, before), keeps_causes(examples, before)

  require is_noticed(shipment, rules, invoice, before), keeps_causes(examples, before)

  claim is_noticed(shipment, rules, invoice, examples)
}

proof fn is_noticed_by_probe(
  probe: Parcel,
  parcel: Parcel,
  zone: Zone,
  rules: [Rule],
  invoice: Invoice,
  examples: Examples,
) {
  require are_alike(probe, parcel, rules),
    is_noticed(Shipment { zone, parcel: probe }, rules, invoice, examples)

  claim is_noticed(Shipment { zone, parcel }, rules, invoice, examples)

  is_priced_alike(Shipment { zone, parcel: probe }, Shipment { zone, parcel }, rules)
}

// Each bound was there before, or else a parcel to one of these postal codes meets it.
spec fn are_new_bounds_met(
  reaches: Reaches,
  before: Reaches,
  rules: [Rule],
  postcodes: [Postcode],
  zone: Zone,
) -> Bool {
  every cause: Cause {
    every bound: Bound {
      if is_bound_of(bound, cause, reaches) {
        is_bound_of(bound, cause, before)
          or any postcode in postcodes { was_met(bound, cause, rules, postcode, zone) }
      }
    }
  }
}

spec fn keeps_reaches(reaches: Reaches, before: Reaches) -> Bool {
  every cause: Cause {
    every shipment: Shipment {
      if is_within_reach(shipment, cause, before) { is_within_reach(shipment, cause, reaches) }
    }
  }
}

proof fn stays_reached(
  shipment: Shipment,
  rules: [Rule],
  invoice: Invoice,
  before: Reaches,
  reaches: Reaches,
) {
  about is_reached(shipment, rules, invoice, before), keeps_reaches(reaches, before)

  require is_reached(shipment, rules, invoice, before), keeps_reaches(reaches, before)

  claim is_reached(shipment, rules, invoice, reaches)
}

proof fn are_changed_alike(probes: Probes, probe: Shipment, invoice: Invoice) {
  spec rules = probes.rules

  claim every parcel: Parcel {
    every cause: Cause {
      if probes.is_tried_for(probe.parcel, parcel) {
        is_changed_by(cause, rules, Shipment { ..probe, parcel }, invoice)
          == is_changed_by(cause, rules, probe, invoice)
      }
    }
  } by {
    is_priced_alike(probe, Shipment { ..probe, parcel }, rules)
  }
}
