// Works out why the table doesn't give one parcel the total on its old invoice.
import ./legacy { Invoice }
import ./money { Money, Price }
import ./old_tariff { old_surcharges }
import ./quotes { Quote, Rule, Stop, cents_for, charges_for, is_reason, is_stopped }
import ./regions { Shipment }

// One edit changes many parcels' prices, so differences are grouped by what's behind them.
pub type Cause =
  | repriced(rule: Rule, old_price: Price)
  | dropped(surcharge: Text, old_price: Price)
  | stopped(Stop)

// The old code has this surcharge, even if it's free for this parcel.
fn is_old(surcharge: Str, invoice: Invoice) -> Bool {
  old_surcharges.has(surcharge) or invoice.lines.has(surcharge)
}

spec fn cents_only_new(charges: [Rule], invoice: Invoice) -> Int {
  charges.sum(rule => if is_old(rule.surcharge.name, invoice) { 0 } else { rule.price.units })
}

spec fn cents_only_old(charges: [Rule], lines: [MapEntry<Text, Price>]) -> Int {
  lines.sum(line => {
    if charges.any(rule => rule.surcharge.name == line.key) { 0 } else { line.value.units }
  })
}

// The surcharges that only the table has come to as much as those that only the old code has.
spec fn is_rename(charges: [Rule], invoice: Invoice) -> Bool {
  opaque
  cents_only_new(charges, invoice) == cents_only_old(charges, invoice.lines.entry_list())
}

// What the cause says of the parcel is true, given the old code's invoice for it, and is no part of
// a rename. If its quote stops, only a reason for that will do.
pub spec fn explains(cause: Cause, rules: [Rule], shipment: Shipment, invoice: Invoice) -> Bool {
  opaque
  if is_stopped(rules, shipment) and cause is not :stopped(_) { return false }

  is_renamed = is_rename(charges_for(rules, shipment), invoice)
  match cause {
    :repriced(rule, old_price) => charges_for(rules, shipment).has(rule)
      and old_price == (invoice.lines.get(rule.surcharge.name) else 0)
      and old_price != rule.price
      and (is_old(rule.surcharge.name, invoice) or not is_renamed)
    :dropped(surcharge, old_price) => invoice.lines.get(surcharge) == old_price
      and every rule in rules { rule.surcharge.name != surcharge }
      and not is_renamed
    :stopped(stop) => is_reason(stop, rules, shipment)
  }
}

// The table quotes the parcel, at a total that isn't the invoice's, and this is a cause of that.
pub spec fn is_changed_by(
  cause: Cause,
  rules: [Rule],
  shipment: Shipment,
  invoice: Invoice,
) -> Bool {
  opaque
  not is_stopped(rules, shipment)
    and cents_for(rules, shipment) != invoice.cents()
    and explains(cause, rules, shipment, invoice)
}

// Returns each charge that isn't as it was, apart from those of a rename.
pub fn between(invoice: Invoice, priced: Quote) -> List<Cause> {
  spec is_renamed = is_rename(priced.charges, invoice)

  claim every cause in result {
    match cause {
      :repriced(rule, old_price) => priced.charges.has(rule)
        and old_price == invoice.price_of(rule.surcharge.name)
        and old_price != rule.price
        and (is_old(rule.surcharge.name, invoice) or not is_renamed)
      :dropped(surcharge, old_price) => invoice.lines.get(surcharge) == old_price
        and every rule in priced.charges { rule.surcharge.name != surcharge }
        and not is_renamed
      :stopped(_) => false
    }
  }

  claim every rule in priced.charges {
    old_price = invoice.price_of(rule.surcharge.name)
    rule.price == old_price
      or (is_renamed and not is_old(rule.surcharge.name, invoice))
      or result.has(:repriced(rule, old_price))
  }

  claim every surcharge, old_price in invoice.lines {
    priced.charges.any(rule => rule.surcharge.name == surcharge)
      or is_renamed
      or result.has(:dropped(surcharge, old_price))
  }

  is_pure_rename = renames_cancel_out(invoice, priced)
  var found = List<Cause>()
  for rule in priced.charges {
    old_price = invoice.price_of(rule.surcharge.name)
    if rule.price != old_price and (not is_pure_rename or is_old(rule.surcharge.name, invoice)) {
      found.push(:repriced(rule, old_price))
    }
  }

  for surcharge, old_price in invoice.lines {
    if not is_pure_rename and not priced.charges.any(rule => rule.surcharge.name == surcharge) {
      found.push(:dropped(surcharge, old_price))
    }
  }

  found
}

// The parcel pays as much under the table's new names as it did under those that are gone.
fn renames_cancel_out(invoice: Invoice, priced: Quote) -> Bool {
  claim result == is_rename(priced.charges, invoice)

  var only_new: Money = 0, only_old: Money = 0
  for rule in priced.charges {
    if not is_old(rule.surcharge.name, invoice) { only_new += rule.price }
  }

  for surcharge, old_price in invoice.lines {
    if not priced.charges.any(rule => rule.surcharge.name == surcharge) { only_old += old_price }
  }

  only_new == only_old
}
