// Prices a bill's parcels a second way, to show what an edit is worth.
import ./billing { Billed, Line }
import ./legacy { Legacy }
import ./money { Money }
import ./quotes { Rule, cents_for, is_stopped }

pub type Baseline = old_code | other_table(rules: List<Rule>)

// This is what the baseline charges the parcel, or none if its quote stops there.
spec fn is_total_by(baseline: Baseline, billed: Billed, was: Money?) -> Bool {
  match baseline {
    :old_code => any Legacy.invoices(postcode, batch) returned invoices {
      postcode == billed.postcode
        and batch == [billed.shipment.parcel]
        and invoices is [invoice]
        and was?.units == invoice.cents()
    }
    :other_table(rules) => match was {
      none => is_stopped(rules, billed.shipment)
      some(total) =>
        not is_stopped(rules, billed.shipment) and total.units == cents_for(rules, billed.shipment)
    }
  }
}

// The line has gained its other total, if it's billed. Nothing else about it has changed.
pub spec fn gains_only_its_was(line: Line, plain: Line, baseline: Baseline) -> Bool {
  match plain.outcome {
    :held(_) => line == plain
    :billed(billed) => line.outcome is :billed(compared)
      and line == Line { ..plain, outcome: :billed(Billed { ..billed, was: compared.was }) }
      and is_total_by(baseline, billed, compared.was)
  }
}

pub fn fill_in_was(edit lines: [Line], baseline: Baseline) {
  claim if succeeds {
    every at, line in lines { gains_only_its_was(line, (old lines)[at], baseline) }
  }

  for edit line in lines {
    if edit line.outcome is :billed(billed) { billed.was = total_by(baseline, billed) }
  }
}

// Returns none if the other table stops the quote.
fn total_by(baseline: Baseline, billed: Billed) -> Money? {
  claim if succeeds { is_total_by(baseline, billed, result) }

  match baseline {
    :old_code => Legacy.invoices(billed.postcode, [billed.shipment.parcel])[0].total()
    :other_table(rules) => {
      priced = quotes.quote(rules, billed.shipment) catch _ { return none }
      priced.total()
    }
  }
}
