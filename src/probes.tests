import ./legacy { Legacy }
import ./parcels { Side }
import ./regions { Region, Span }
import ./samples { table_of }
import ./surcharges { Surcharge }
import ./tariffs

test "each threshold is tried at, just below and just above its number" {
  tariff = table_of("fuel", "A,fuel,any,over 5 under 9,from 90 up to 150,over 400,1,")
  probes = Probes(tariffs.parse(tariff).rules)
  step = each(-1, 0, 1)

  // The table's own come first, and then the old code's.
  for grams in [5000, 9000, 2000, 21_000, 31_500, 50_000] {
    expect probes.weights.any(weight => weight == grams + step)
  }

  for length in [90, 150, 60, 120, 200] {
    expect probes.shapes.any(shape => shape.length() == length + step)
  }

  for size in [400, 300] {
    expect probes.shapes.any(shape => shape.size() == size + step)
  }
}

// Returns the probe that's on the same side of all these regions' limits, and of the old code's.
fn probe_for(parcel: Parcel, regions: [Region]) -> Parcel {
  rules = regions.map(region => Rule {
    name: "",
    row: 2,
    surcharge: Surcharge("fuel"),
    region,
    price: 0,
    reason: "",
  })

  probes = Probes(rules)
  grams = probes.weights.first_where(
    weight => is_in_same_band(rules, :weight, weight, parcel.grams)
  ) else panic("no weight is in the parcel's band")
  probes.weighing(grams).first_where(probe => {
    is_in_same_band(rules, :length, probe.length(), parcel.length())
      and is_in_same_band(rules, :size, probe.size(), parcel.size())
  }) else panic("no shape is in the parcel's bands")
}

fn is_in_same_band(rules: [Rule], measure: Measure, a: Int, b: Int) -> Bool {
  spans = rules.map(rule => rule.region.span(measure))
  limits = old_thresholds(measure) + spans.map(span => span.from) + spans.map(span => span.until)
  limits.all(limit => (a < limit) == (b < limit))
}

test "every parcel has a probe that the table can't tell from it" (
  parcel: Parcel,
  first: (Grams, Side, Side),
  second: (Grams, Side, Side),
) {
  _ = probe_for(parcel, [first, second].map(((grams, length, third)) => Region {
    weight: Span { from: grams, until: grams + 1 },
    length: Span { from: length, until: length + 1 },
    size: Span { from: 3 * third - 1, until: 3 * third + 1 },
  }))
}

test "the old code can't tell a parcel from its probe either" (parcel: Parcel) {
  for postcode in ["1000", "3000", "7000", "8000"] {
    invoices = Legacy.invoices(parcels.Postcode(postcode), [parcel, probe_for(parcel, [])])
    expect invoices[0] == invoices[1]
  }
}

// Returns a parcel that's small in other ways, so that no other charge hides a change.
fn parcel_with(measure: Measure, value: Int) -> Parcel {
  parcel = match measure {
    :weight => Parcel.at_least(value, 1, 3)
    :length => Parcel.at_least(1, value, 3)
    :size => Parcel.at_least(1, 1, value)
  }

  parcel else panic("the value is within the limits")
}

// Generated parcels would seldom land in a narrow band that was left off the list.
test "along each measure, the old prices change at just the listed thresholds" {
  measure = each(Measure.all)

  // A size of 181 is the first whose length is past the mail van's limit, which would show too.
  first = if measure is :size { 181 } else { 1 }
  var line = List<Parcel>()
  for value in first..measure.limits.until { line.push(parcel_with(measure, value)) }

  invoices = Legacy.invoices("7000", line)
  var changes = List<Int>()
  for at in 1..line.size {
    if invoices[at] != invoices[at - 1] { changes.push(first + at) }
  }

  expect changes == old_thresholds(measure)
}
