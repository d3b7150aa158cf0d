// The way in to the old module, legacy/depot.py. legacy.py answers the port.
import glue
import ./money { Money, Price }
import ./parcels { Parcel, Postcode }

// These are read from legacy/depot.py. test/old_bands.py checks that it has just these.
const old_surcharges: List<Text> = ["weight", "size", "area"]

// What the old code charges one parcel, by surcharge. It leaves out those that cost nothing.
pub data Invoice { lines: Map<Text, Price> }

pub fn Invoice.price_of(self, surcharge: Str) -> Price { @lines.get(surcharge) else 0 }

// The old code has this surcharge, even if it's free for this parcel.
pub fn Invoice.knows(self, surcharge: Str) -> Bool {
  old_surcharges.has(surcharge) or @lines.has(surcharge)
}

pub spec fn Invoice.cents(self) -> Int { @lines.values().sum(price => price.units) }

pub fn Invoice.total(self) -> Money {
  claim result.units == @cents()

  @lines.values().sum()
}

pub port Legacy {
  // Nothing has checked this answer yet.
  zone_for(postcode: Postcode) readonly -> Text? fails glue.LibraryError

  invoices(postcode: Postcode, parcels: [Parcel]) readonly -> List<Invoice> fails glue.LibraryError
    guarded claim if succeeds { result.size == parcels.size }
}
