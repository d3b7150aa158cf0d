// Sets of parcels. A rule's conditions are a region, and so is a gap or a conflict between rules.
import ./parcels { Parcel, max_grams, max_side_cm, max_size_cm }
import ./zones { Zone }

// All that a price can depend on.
pub data Shipment { zone: Zone, parcel: Parcel }

// Includes `from`, and stops short of `until`.
pub data Span { from: Int, until: Int }

pub table Measure | limits: Span {
  weight          | Span { from: 1, until: max_grams + 1 }
  length          | Span { from: 1, until: max_side_cm + 1 }
  size            | Span { from: 3, until: max_size_cm + 1 }
}

pub data Region {
  zones: List<Zone> = [:local, :mainland, :remote, :island],
  weight: Span = Measure.weight.limits,
  length: Span = Measure.length.limits,
  size: Span = Measure.size.limits,
}

pub fn Span.has(self, value: Int) -> Bool { @from <= value < @until }

pub fn Span.overlap(self, other: Span) -> Span {
  Span { from: max(@from, other.from), until: min(@until, other.until) }
}

pub fn Region.between(zone: Zone, least: Parcel, most: Parcel) -> Region {
  Region {
    zones: [zone],
    weight: Span { from: least.grams, until: most.grams + 1 },
    length: Span { from: least.length(), until: most.length() + 1 },
    size: Span { from: least.size(), until: most.size() + 1 },
  }
}

pub fn Region.span(self, measure: Measure) -> Span {
  match measure {
    :weight => @weight
    :length => @length
    :size => @size
  }
}

pub fn Region.has(self, shipment: Shipment) -> Bool {
  claim result == is_inside(shipment, self)

  parcel = shipment.parcel
  @zones.has(shipment.zone)
    and @weight.has(parcel.grams)
    and @length.has(parcel.length())
    and @size.has(parcel.size())
}

// What it means to be in a region, in terms of the three sides.
pub spec fn is_inside(shipment: Shipment, region: Region) -> Bool {
  p = shipment.parcel
  region.zones.has(shipment.zone)
    and region.weight.from <= p.grams < region.weight.until
    and (p.a >= region.length.from or p.b >= region.length.from or p.c >= region.length.from)
    and p.a < region.length.until
    and p.b < region.length.until
    and p.c < region.length.until
    and region.size.from <= p.a + p.b + p.c < region.size.until
}

pub spec fn has_parcel(region: Region) -> Bool {
  any shipment: Shipment { is_inside(shipment, region) }
}

// One of a region's zones, or one end of one of its spans.
pub spec type Bound = zone(Zone) | least(Measure, Int) | greatest(Measure, Int)

pub spec fn has_bound(region: Region, bound: Bound) -> Bool {
  match bound {
    :zone(zone) => region.zones.has(zone)
    :least(measure, value) => value == region.span(measure).from
    :greatest(measure, value) => value == region.span(measure).until - 1
  }
}

pub spec fn meets(shipment: Shipment, bound: Bound) -> Bool {
  match bound {
    :zone(zone) => shipment.zone == zone
    :least(measure, value) | :greatest(measure, value) => match measure {
      :weight => shipment.parcel.grams == value
      :length => shipment.parcel.length() == value
      :size => shipment.parcel.size() == value
    }
  }
}

// Returns the region's smallest parcel. There may be none even though every span has room, since
// no parcel is 200 cm long with a size of 100 cm.
pub fn Region.example(self) -> Shipment? {
  claim if result is some(found) { is_inside(found, self) }
  claim if result is none {
    every shipment: Shipment { not is_inside(shipment, self) }
  }

  zone = try @zones.first()
  parcel = try Parcel.at_least(@weight.from, @length.from, @size.from)
  shipment = Shipment { zone, parcel }
  if @has(shipment) { shipment } else { none }
}

pub fn Region.overlap(self, other: Region) -> Region {
  claim every shipment: Shipment {
    is_inside(shipment, result) == (is_inside(shipment, self) and is_inside(shipment, other))
  }

  Region {
    zones: @zones.filter(zone => other.zones.has(zone)),
    weight: @weight.overlap(other.weight),
    length: @length.overlap(other.length),
    size: @size.overlap(other.size),
  }
}

fn Span.before(self, other: Span) -> Span { Span { from: @from, until: min(@until, other.from) } }

fn Span.after(self, other: Span) -> Span { Span { from: max(@from, other.until), until: @until } }

pub spec fn is_in_any(shipment: Shipment, regions: [Region]) -> Bool {
  any region in regions { is_inside(shipment, region) }
}

// Returns what's left when `other` is cut out, as pieces that each have a parcel in them.
pub fn Region.without(self, other: Region) -> List<Region> {
  claim every shipment: Shipment {
    is_in_any(shipment, result) == (is_inside(shipment, self) and not is_inside(shipment, other))
  }

  claim every piece in result { has_parcel(piece) }

  both = @overlap(other)

  // Cutting by a region that doesn't touch this one would only split a gap into more pieces.
  pieces: List<Region> = if both.example() is none {
    [self]
  } else {
    [
      Region { ..self, weight: @weight.before(other.weight) },
      Region { ..self, weight: @weight.after(other.weight) },
      Region { ..self, weight: both.weight, length: @length.before(other.length) },
      Region { ..self, weight: both.weight, length: @length.after(other.length) },
      Region { ..both, zones: @zones, size: @size.before(other.size) },
      Region { ..both, zones: @zones, size: @size.after(other.size) },
      Region { ..both, zones: @zones.filter(zone => not other.zones.has(zone)) },
    ]
  }

  pieces.filter(piece => piece.example() is not none)
}

fn Span.around(self, other: Span) -> Span {
  Span { from: min(@from, other.from), until: max(@until, other.until) }
}

// Returns the smallest region that holds both. It may hold other parcels too.
pub fn Region.around(self, other: Region) -> Region {
  claim every shipment: Shipment {
    if is_inside(shipment, self) or is_inside(shipment, other) { is_inside(shipment, result) }
  }

  claim every bound: Bound {
    if has_bound(result, bound) { has_bound(self, bound) or has_bound(other, bound) }
  }

  Region {
    zones: Zone.all.filter(zone => @zones.has(zone) or other.zones.has(zone)),
    weight: @weight.around(other.weight),
    length: @length.around(other.length),
    size: @size.around(other.size),
  }
}
