fn box(grams: parcels.Grams, a: parcels.Side, b: parcels.Side, c: parcels.Side) -> Shipment {
  Shipment { zone: :local, parcel: Parcel { grams, a, b, c } }
}

test "a region with no conditions has every parcel" (shipment: Shipment) {
  expect Region {}.has(shipment)
}

test "a span includes its start and not its end" {
  region = Region { weight: Span { from: 2000, until: 5000 } }
  expect [1999, 2000, 4999, 5000].map(grams => region.has(box(grams, 1, 1, 1)))
    == [false, true, true, false]
}

test "the length is the longest side, wherever it's given" {
  long = Region { length: Span { from: 121, until: 271 } }
  expect long.has(each(box(1, 121, 1, 1), box(1, 1, 121, 1), box(1, 1, 1, 121)))
  expect not long.has(box(1, 120, 120, 120))
}

test "an example is a parcel that could exist" {
  expect Region { size: Span { from: 301, until: 811 } }.example() == box(1, 101, 100, 100)
  expect Region { length: Span { from: 200, until: 271 } }.example() == box(1, 200, 1, 1)
}

test "conditions that contradict each other have no example" {
  long = Region { length: Span { from: 200, until: 271 } }
  expect long.overlap(Region { size: Span { from: 3, until: 202 } }).example() is none
  expect Region { zones: [:local] }.overlap(Region { zones: [:island] }).example() is none
}
