// Terms and lemmas that only the proofs in comparison.stet need.
part of comparison

// Each new example is borne out, and each new bound of a reach is met, by a parcel to here.
spec fn are_additions_real(
  found: Findings,
  before: Findings,
  rules: [Rule],
  to: Destination,
) -> Bool {
  are_examples_real = every cause, finding in found.by_cause {
    example = finding.example
    before.by_cause.get(cause)?.example == example
      or (example.postcode == to.postcode
        and example.shipment.zone == to.zone
        and is_borne_out(cause, example, rules))
  }

  are_bounds_met = every cause: Cause {
    every bound: Bound {
      if found.is_bound_of(cause, bound) {
        before.is_bound_of(cause, bound) or was_met(bound, cause, rules, to.postcode, to.zone)
      }
    }
  }

  are_examples_real and are_bounds_met
}

proof fn stays_noticed(
  shipment: Shipment,
  rules: [Rule],
  invoice: Invoice,
  before: Findings,
  found: Findings,
) {
  about is_noticed(shipment, rules, invoice, before), found.keep_all_of(before)

  require is_noticed(shipment, rules, invoice, before), found.keep_all_of(before)

  claim is_noticed(shipment, rules, invoice, found)
}

// A parcel has the same total and the same causes as the probe that's tried for it.
proof fn are_explained_alike(probes: Probes, probe: Shipment, invoice: Invoice) {
  spec rules = probes.rules

  claim every parcel: Parcel {
    if probes.is_tried_for(probe.parcel, parcel) {
      shipment = Shipment { ..probe, parcel }
      is_stopped(rules, shipment) == is_stopped(rules, probe)
        and cents_for(rules, shipment) == cents_for(rules, probe)
        and every cause: Cause {
          explains(cause, rules, shipment, invoice) == explains(cause, rules, probe, invoice)
        }
    }
  } by {
    is_priced_alike(probe, Shipment { ..probe, parcel }, rules)
  }
}
