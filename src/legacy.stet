// The way in to the old module, legacy/depot.py. legacy.py answers the port.
import glue
import ./money { Money, Price }
import ./parcels { Parcel, Postcode }

// What the old code charges one parcel, by surcharge. It leaves out those that cost nothing.
pub data Invoice { lines: Map<Text, Price> }

pub fn Invoice.price_of(self, surcharge: Str) -> Price { @lines.get(surcharge) else 0 }

pub spec fn Invoice.cents(self) -> Int { @lines.values().sum(price => price.units) }

pub fn Invoice.total(self) -> Money {
  claim result.units == @cents()

  @lines.values().sum()
}

pub port Legacy {
  // Nothing has checked this answer yet.
  zone_for(postcode: Postcode) readonly -> Text? fails glue.LibraryError

  invoices(postcode: Postcode, parcels: [Parcel]) readonly -> List<Invoice> fails glue.LibraryError
    guarded claim if succeeds { result.size == parcels.size }
}
