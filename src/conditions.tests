import ./parcels { Grams }

test "each word puts its number on the right side" {
  expect parse_span(:weight, "over 2") == Span { from: 2001, until: 70_001 }
  expect parse_span(:weight, "from 2 under 31.5") == Span { from: 2000, until: 31_500 }
  expect parse_span(:length, " Up  to 120 ") == Span { from: 1, until: 121 }
  expect parse_span(:size, each("any", "from 0", "up to 810")) == Measure.size.limits
}

test "a condition that isn't clear is refused" {
  cell = each("", "2", "over", "over 2 kg", "under 5 over 2", "over 2 over 3", "any over 2", "up 2")
  expect parse_span(:weight, cell) fails InvalidCondition { .. }
}

test "a number is never rounded, or taken in the wrong unit" {
  number = each("2.0005", "2,5", "-1", "70.001", "2000", "9223372036854775807")
  expect parse_span(:weight, "over {number}") fails InvalidCondition { .. }
  expect parse_span(:length, "over 120.5") fails InvalidCondition {
    problem: "\"120.5\" isn't a whole number from 0 to 270 cm",
  }
}

test "zones are listed by name" {
  expect parse_zones("Island remote island") == [:remote, :island]
  expect parse_zones("any") == Zone.all
  expect parse_zones(each("", "moon", "local moon", "any local")) fails InvalidCondition { .. }
}

test "a span reads back as it's written" (first: Grams, last: Grams) {
  span = Span { from: first, until: last + 1 }
  expect parse_span(:weight, span_text(:weight, span)) == span
}

test "a region is described by just the conditions that it has" {
  expect describe(Region {}) == "any parcel"
  expect describe(Region { zones: [:remote, :island], length: Span { from: 121, until: 200 } })
    == "zone remote or island, length over 120 under 200 cm"
}
