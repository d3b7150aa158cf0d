// Prices a bill's parcels a second way, to show what an edit is worth.
import ./billing { Billed, Line }
import ./legacy { Legacy }
import ./money { Money }
import ./quotes { Rule }

pub type Baseline = old_code | other_table(rules: List<Rule>)

// Fills in `was` on each billed line.
pub fn compare(edit lines: [Line], baseline: Baseline) {
  for edit line in lines {
    if edit line.outcome is :billed(billed) { billed.was = total_by(baseline, billed) }
  }
}

// Returns none if the other table stops the quote.
fn total_by(baseline: Baseline, billed: Billed) -> Money? {
  match baseline {
    :old_code => Legacy.invoices(billed.postcode, [billed.shipment.parcel])[0].total()
    :other_table(rules) => {
      priced = quotes.quote(rules, billed.shipment) catch _ { return none }
      priced.total()
    }
  }
}
