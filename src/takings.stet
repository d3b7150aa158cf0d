// Adds up a bill's lines, for each customer and for them all.
import ./billing { Line }
import ./money { Money }

// `charges` has a sum for each surcharge. `was` and `change` only cover the parcels that were
// compared, so they needn't add up to `total`. The last three count lines.
pub data Sums {
  charges: List<Money>,
  total: Money = 0,
  was: Money = 0,
  change: Money = 0,
  billed: Int = 0,
  held: Int = 0,
  compared: Int = 0,
}

// The customers are in the order of their first lines.
pub data Takings { by_customer: Map<Text, Sums>, all: Sums }

// What a line adds to each sum, in cents. A held one adds nothing, and nor does a blank.
spec fn charge_on(line: Line, column: Int) -> Int {
  :billed(billed) = line.outcome else return 0
  billed.charges.get(column)?.price.units else 0
}

spec fn total_on(line: Line) -> Int {
  if line.outcome is :billed(billed) { billed.total.units } else { 0 }
}

spec fn other_total(line: Line) -> Money? {
  if line.outcome is :billed(billed) { billed.was } else { none }
}

spec fn was_on(line: Line) -> Int { other_total(line)?.units else 0 }

spec fn change_on(line: Line) -> Int {
  if other_total(line) is some(was) { total_on(line) - was.units } else { 0 }
}

spec fn are_sums_of(sums: Sums, lines: [Line], columns: Int) -> Bool {
  opaque
  sums.charges.size == columns
    and every column, sum in sums.charges {
      sum.units == lines.sum(line => charge_on(line, column))
    }
    and sums.total.units == lines.sum(line => total_on(line))
    and sums.was.units == lines.sum(line => was_on(line))
    and sums.change.units == lines.sum(line => change_on(line))
    and sums.billed == lines.count(line => line.outcome is :billed(_))
    and sums.held == lines.count(line => line.outcome is :held(_))
    and sums.compared == lines.count(line => other_total(line) is not none)
}

// Each billed line has a charge for each of the columns.
pub fn add_up(lines: [Line], columns: Size) -> Takings {
  claim are_sums_of(result.all, lines, columns)
  claim every customer, sums in result.by_customer {
    are_sums_of(sums, lines.filter(line => line.customer == customer), columns)
  }

  // Just the customers on the lines have sums, apart from a blank one.
  claim every customer: Text {
    result.by_customer.has(customer)
      == (customer != "" and lines.any(line => line.customer == customer))
  }

  nothing = Sums { charges: List.filled(columns, Money.units(0)) }
  var by_customer = Map<Text, Sums>(), all = nothing
  for at, line in lines {
    invariant are_sums_of(all, lines[..at], columns)
    invariant every customer, sums in by_customer {
      are_sums_of(sums, lines[..at].filter(own => own.customer == customer), columns)
    }

    invariant every customer: Text {
      by_customer.has(customer)
        == (customer != "" and lines[..at].any(own => own.customer == customer))
    }

    all.add(line)
    prove every customer: Text {
      lines[..at + 1].filter(own => own.customer == customer)
        == if customer == line.customer {
          lines[..at].filter(own => own.customer == customer) + [line]
        } else {
          lines[..at].filter(own => own.customer == customer)
        }
    }

    if line.customer.is_empty() { continue }

    spec earlier = lines[..at].filter(own => own.customer == line.customer)
    edit own_sums = by_customer.get_or_insert(line.customer, nothing)
    prove are_sums_of(own_sums, earlier, columns)
    own_sums.add(line)
    prove are_sums_of(own_sums, earlier + [line], columns)
  }

  Takings { by_customer, all }
}

fn Sums.add(edit self, line: Line) {
  claim every earlier: List<Line> {
    if are_sums_of(old self, earlier, old @charges.size) {
      are_sums_of(self, earlier + [line], old @charges.size)
    }
  }

  match line.outcome {
    :held(_) => @held += 1
    :billed(billed) => {
      for at, charge in billed.charges { @charges[at] += charge.price }
      @total += billed.total
      @billed += 1
      if billed.was is some(was) and billed.change() is some(change) {
        @was += was
        @change += change
        @compared += 1
      }
    }
  }
}
