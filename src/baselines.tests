import ./samples { edited, lines_of, supplied }
import ./tariffs

const day: List<Str> = ["P1,Acme,8100,21,1x1x1", "P2,Acme,9950,1,1x1x1", "P3,Acme,3000,50.5,1x1x1"]

// Returns each billed parcel's other total and its change, once the island's price has been cut.
fn changes(baseline: Baseline) -> List<(Money?, Money?)> {
  var lines = lines_of(day, edited("8.04", "7.54"))
  fill_in_was(edit lines, baseline)
  lines.filter_map(line => if line.outcome is :billed(billed) {
    (billed.was, billed.change())
  } else {
    none
  })
}

fn other_table(tariff: Str) -> Baseline { :other_table(tariffs.parse(tariff).rules) }

test "the old code prices the billed parcels, and isn't asked about a held one" {
  expect changes(:old_code) == [(12.54, -0.50), (25.00, 0.00)]
  expect Legacy.invoices(postcode: "9950") never called
}

test "another table prices them without the old code's prices" {
  expect changes(other_table(supplied())) == [(12.54, -0.50), (25.00, 0.00)]
  expect Legacy.invoices never called
}

test "a gap or a conflict in the other table leaves just that parcel without a total" {
  tariff = each(edited("over 50", "over 51"), edited("up to 50", "up to 51"))
  expect changes(other_table(tariff)) == [(12.54, -0.50), (none, none)]
}
