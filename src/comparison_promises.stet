// The terms in which `compare` makes its promises: that each example is real, that no changed
// parcel is missed, and that no reach is too wide. None of this runs.
part of comparison

// The two totals are what the invoice and the table charge the example's parcel.
spec fn has_true_totals(example: Example, rules: [Rule], invoice: Invoice) -> Bool {
  opaque
  example.old_total.units == invoice.cents()
    and (example.new_total is none) == is_stopped(rules, example.shipment)
    and if example.new_total is some(total) { total.units == cents_for(rules, example.shipment) }
}

// The old code was asked about this very parcel and postal code, and its answer bears the example
// out.
spec fn is_borne_out(cause: Cause, example: Example, rules: [Rule]) -> Bool {
  any Legacy.invoices(postcode, batch) returned invoices {
    postcode == example.postcode and any at in 0..min(batch.size, invoices.size) {
      batch[at] == example.shipment.parcel
        and has_true_totals(example, rules, invoices[at])
        and explains(cause, rules, example.shipment, invoices[at])
    }
  }
}

// If the parcel's quote stops, a reason for that has been found. If its total changes, so has every
// cause of that, and there's at least one. The parcel is within the reach of each.
spec fn is_noticed(shipment: Shipment, rules: [Rule], invoice: Invoice, found: Findings) -> Bool {
  opaque
  has_one = any cause: Cause {
    found.by_cause.has(cause) and explains(cause, rules, shipment, invoice)
  }

  has_all = every cause: Cause {
    if explains(cause, rules, shipment, invoice) {
      found.by_cause.has(cause) and found.is_within_reach(cause, shipment)
    }
  }

  if is_stopped(rules, shipment) { return has_one }
  cents_for(rules, shipment) == invoice.cents() or (has_one and has_all)
}

// Some parcel meets the bound, and has its total changed by this cause, going by the invoice of one
// that's in the same bands of the old code.
spec fn was_met(bound: Bound, cause: Cause, rules: [Rule], postcode: Postcode, zone: Zone) -> Bool {
  any Legacy.invoices(asked, batch) returned invoices {
    asked == postcode and any at in 0..min(batch.size, invoices.size) {
      is_met_near(bound, cause, rules, Shipment { zone, parcel: batch[at] }, invoices[at])
    }
  }
}

spec fn is_met_near(
  bound: Bound,
  cause: Cause,
  rules: [Rule],
  tried: Shipment,
  invoice: Invoice,
) -> Bool {
  opaque
  any parcel: Parcel {
    are_in_same_old_bands(tried.parcel, parcel)
      and meets(Shipment { ..tried, parcel }, bound)
      and is_changed_by(cause, rules, Shipment { ..tried, parcel }, invoice)
  }
}

// The parcel's price was held against the invoice of one that's in the same bands of the old code.
spec fn was_compared(
  postcode: Postcode,
  shipment: Shipment,
  rules: [Rule],
  found: Findings,
) -> Bool {
  any Legacy.invoices(asked, batch) returned invoices {
    asked == postcode and any at in 0..min(batch.size, invoices.size) {
      are_in_same_old_bands(batch[at], shipment.parcel)
        and is_noticed(shipment, rules, invoices[at], found)
    }
  }
}

spec fn were_all_compared(postcode: Postcode, zone: Zone, rules: [Rule], found: Findings) -> Bool {
  every parcel: Parcel {
    was_compared(postcode, Shipment { zone, parcel }, rules, found)
  }
}

spec fn was_zone_compared(zone: Zone, rules: [Rule], found: Findings) -> Bool {
  any postcode: Postcode {
    was_found_in(postcode, zone) and were_all_compared(postcode, zone, rules, found)
  }
}
