// Terms and lemmas that only the proofs in comparison.stet need.
part of comparison

// Each example was there before, or else it's borne out, and is for one of these postal codes.
spec fn are_new_ones_real(
  examples: Examples,
  before: Examples,
  rules: [Rule],
  postcodes: [Postcode],
  zone: Zone,
) -> Bool {
  every cause, example in examples {
    before.get(cause) == example
      or (postcodes.has(example.postcode)
        and example.shipment.zone == zone
        and is_borne_out(cause, example, rules))
  }
}

spec fn keeps_causes(examples: Examples, before: Examples) -> Bool {
  every cause: Cause {
    if before.has(cause) { examples.has(cause) }
  }
}

proof fn stays_noticed(
  shipment: Shipment,
  rules: [Rule],
  invoice: Invoice,
  before: Examples,
  examples: Examples,
) {
  about is_noticed(shipment, rules, invoice, before), keeps_causes(examples, before)

  require is_noticed(shipment, rules, invoice, before), keeps_causes(examples, before)

  claim is_noticed(shipment, rules, invoice, examples)
}

proof fn is_noticed_by_probe(
  probe: Parcel,
  parcel: Parcel,
  zone: Zone,
  rules: [Rule],
  invoice: Invoice,
  examples: Examples,
) {
  require stands_in(probe, parcel, rules),
    is_noticed(Shipment { zone, parcel: probe }, rules, invoice, examples)

  claim is_noticed(Shipment { zone, parcel }, rules, invoice, examples)

  is_priced_alike(Shipment { zone, parcel: probe }, Shipment { zone, parcel }, rules)
}
