// Adds up a bill's lines, for each customer and for the whole day.
import ./billing { Line }
import ./money { Money }

// `charges` has a sum for each surcharge. `was` and `change` only cover the parcels that were
// compared, so they needn't add up to `total`. The last three count lines.
pub data Sums {
  charges: List<Money>,
  total: Money = 0,
  was: Money = 0,
  change: Money = 0,
  billed: Int = 0,
  held: Int = 0,
  compared: Int = 0,
}

// The customers are in the order of their first lines.
pub data Takings { by_customer: Map<Text, Sums>, all: Sums }

// Each billed line has a charge for each of the columns.
pub fn add_up(lines: [Line], columns: Size) -> Takings {
  nothing = Sums { charges: List.filled(columns, Money.units(0)) }
  var by_customer = Map<Text, Sums>(), all = nothing
  for line in lines {
    all.add(line)
    if not line.customer.is_empty() { by_customer.get_or_insert(line.customer, nothing).add(line) }
  }

  Takings { by_customer, all }
}

fn Sums.add(edit self, line: Line) {
  match line.outcome {
    :held(_) => @held += 1
    :billed(billed) => {
      for at, charge in billed.charges { @charges[at] += charge.price }
      @total += billed.total
      @billed += 1
      if billed.was is some(was) and billed.change() is some(change) {
        @was += was
        @change += change
        @compared += 1
      }
    }
  }
}
