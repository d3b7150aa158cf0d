// Chooses the parcels on which to compare the old code with a table.
//
// Both give flat prices that only change at a threshold. So trying every combination of values
// around the thresholds of both finds any difference between them.
import ./old_tariff { old_thresholds }
import ./parcels { Grams, Parcel }
import ./quotes { Rule, Stop, charges_for, is_reason, is_stopped }
import ./regions { Bound, Measure, Region, Shipment, has_bound, is_inside, meets }
import ./zones { Zone }

// No threshold is between the two values.
spec fn is_same_band(limits: [Int], first: Int, second: Int) -> Bool {
  every limit in limits { (first < limit) == (second < limit) }
}

// No threshold of the old code is between the two parcels.
pub spec fn are_in_same_old_bands(first: Parcel, second: Parcel) -> Bool {
  opaque
  is_same_band(old_thresholds(:weight), first.grams, second.grams)
    and is_same_band(old_thresholds(:length), first.length(), second.length())
    and is_same_band(old_thresholds(:size), first.size(), second.size())
}

// Neither the old code's thresholds nor any rule tells the two parcels apart.
pub spec fn are_alike(first: Parcel, second: Parcel, rules: [Rule]) -> Bool {
  opaque

  claim if result { are_in_same_old_bands(first, second) }

  are_in_same_old_bands(first, second) and every rule in rules {
    every zone: Zone {
      is_inside(Shipment { zone, parcel: first }, rule.region)
        == is_inside(Shipment { zone, parcel: second }, rule.region)
    }
  }
}

// A table treats a parcel just as it does a probe that's like it.
pub proof fn is_priced_alike(probe: Shipment, shipment: Shipment, rules: [Rule]) {
  require probe.zone == shipment.zone, are_alike(probe.parcel, shipment.parcel, rules)

  claim charges_for(rules, probe) == charges_for(rules, shipment)
  claim is_stopped(rules, probe) == is_stopped(rules, shipment)
  claim every stop: Stop {
    is_reason(stop, rules, probe) == is_reason(stop, rules, shipment)
  }

  prove every rule in rules {
    is_inside(probe, rule.region) == is_inside(shipment, rule.region)
  }

  if rules.size > 0 { is_priced_alike(probe, shipment, rules[..rules.size - 1]) }
}

fn thresholds(rules: [Rule], measure: Measure) -> List<Int> {
  claim result.has(measure.limits.from)
  claim every threshold in old_thresholds(measure) { result.has(threshold) }
  claim every rule in rules {
    result.has(rule.region.span(measure).from) and result.has(rule.region.span(measure).until)
  }

  var found = old_thresholds(measure) + [measure.limits.from, measure.limits.until]
  for rule in rules {
    span = rule.region.span(measure)
    found.extend([span.from, span.until])
  }

  found
}

// The values include each threshold that a parcel could be at.
spec fn has_thresholds(values: [Int], rules: [Rule], measure: Measure) -> Bool {
  values.has(measure.limits.from)
    and old_thresholds(measure).all(threshold => values.has(threshold))
    and every rule in rules {
      span = rule.region.span(measure)
      (values.has(span.from) or not measure.limits.has(span.from))
        and (values.has(span.until) or not measure.limits.has(span.until))
    }
}

// The threshold 121 may be written as "from 121" or as "over 120". To be at, just below and just
// above either number takes 119 to 122.
fn values_around(rules: [Rule], measure: Measure) -> List<Int> {
  claim every value in result { measure.limits.has(value) }
  claim has_thresholds(result, rules, measure)
  claim result.is_sorted()

  var values = Set<Int>()
  found = thresholds(rules, measure)
  for at, threshold in found {
    invariant every done in found[..at] { values.has(done) }

    values.extend([threshold - 2, threshold - 1, threshold, threshold + 1])
  }

  within_limits = values.keys().filter(value => measure.limits.has(value))
  prove every threshold in found {
    if measure.limits.has(threshold) { within_limits.has(threshold) }
  }

  within_limits.sorted()
}

// The parcels to try on these rules: each weight with each shape. The two are kept apart, since
// there may be millions of pairs. The shapes are made from `lengths` and `sizes`.
pub type Probes {
  pub readonly rules: List<Rule>,
  pub readonly weights: List<Int>,
  lengths: List<Int>,
  sizes: List<Int>,
  shapes: List<Parcel>,
}
  claim @weights.is_sorted() and @lengths.is_sorted() and @sizes.is_sorted()

  // What's found for a probe holds for each parcel that it's tried for.
  claim every probe: Parcel {
    every parcel: Parcel {
      if @is_tried_for(probe, parcel) { are_alike(probe, parcel, @rules) }
    }
  }

pub spec fn Probes.has(self, probe: Parcel) -> Bool {
  @weights.has(probe.grams) and @shapes.has(Parcel { ..probe, grams: 1 })
}

// Going up from `low` to `high` reaches none of the values.
spec fn is_short_of_next(values: [Int], low: Int, high: Int) -> Bool {
  low <= high and every value in values { value <= low or high < value }
}

// A probe is tried in place of the parcels from itself to just short of the next values.
pub spec fn Probes.is_tried_for(self, probe: Parcel, parcel: Parcel) -> Bool {
  opaque
  is_short_of_next(@weights, probe.grams, parcel.grams)
    and is_short_of_next(@lengths, probe.length(), parcel.length())
    and is_short_of_next(@sizes, probe.size(), parcel.size())
}

pub spec fn Probes.miss_no_parcel(self) -> Bool {
  every parcel: Parcel {
    any probe: Parcel { @has(probe) and @is_tried_for(probe, parcel) }
  }
}

pub fn Probes.new(rules: [Rule]) -> Probes {
  claim result.rules == rules and result.miss_no_parcel()

  weights = values_around(rules, :weight)
  lengths = values_around(rules, :length)
  sizes = values_around(rules, :size)
  probes = Probes { rules, weights, lengths, sizes, shapes: shapes_of(lengths, sizes) }

  // The probe for a parcel is the smallest one that reaches the start of each of its bands.
  prove every parcel: Parcel {
    any probe: Parcel { probes.has(probe) and probes.is_tried_for(probe, parcel) }
  } by {
    spec grams = band_start(probes.weights, parcel.grams)
    spec length = band_start(probes.lengths, parcel.length())
    spec size = band_start(probes.sizes, parcel.size())
    spec probe = Parcel { ..least_shape(length, size), grams }
    prove probes.has(probe)
  }

  probes
}

fn shapes_of(lengths: [Int], sizes: [Int]) -> List<Parcel> {
  proved require every length in lengths { Measure.length.limits.has(length) }
  proved require every size in sizes { Measure.size.limits.has(size) }

  claim every length in lengths {
    every size in sizes { result.has(least_shape(length, size)) }
  }

  var shapes = Set<Parcel>()
  for at, length in lengths {
    invariant every done in lengths[..at] {
      every size in sizes { shapes.has(least_shape(done, size)) }
    }

    shapes.extend(sizes.map(size => least_shape(length, size)))
  }

  shapes.keys()
}

fn least_shape(length: Int, size: Int) -> Parcel {
  require Measure.length.limits.has(length), Measure.size.limits.has(size)
  claim never panics

  Parcel.at_least(1, length, size) else panic("the values are within the limits")
}

pub fn Probes.weighing(self, grams: Grams) -> List<Parcel> {
  claim every probe: Parcel {
    if @has(probe) and probe.grams == grams { result.has(probe) }
  }

  @shapes.map(shape => Parcel { ..shape, grams })
}

// Returns the parcels that a probe is tried for, from itself to just short of the next values. The
// largest of them is often no probe, since a limit on length also limits size, and the other way.
pub fn Probes.region_of(self, probe: Shipment) -> Region {
  claim every parcel: Parcel {
    if @is_tried_for(probe.parcel, parcel) { is_inside(Shipment { ..probe, parcel }, result) }
  }

  claim every bound: Bound {
    if has_bound(result, bound) {
      any parcel: Parcel {
        @is_tried_for(probe.parcel, parcel) and meets(Shipment { ..probe, parcel }, bound)
      }
    }
  }

  least = probe.parcel
  most = Parcel.at_most(
    band_end(:weight, @weights, least.grams),
    band_end(:length, @lengths, least.length()),
    band_end(:size, @sizes, least.size()),
  ) else panic("the probe itself is that small")
  Region.between(probe.zone, least, most)
}

// Returns the last number before the next of the sorted values.
fn band_end(measure: Measure, values: [Int], value: Int) -> Int {
  proved require values.is_sorted(), measure.limits.has(value)

  claim is_short_of_next(values, value, result)
  claim values.has(result + 1) or result + 1 == measure.limits.until

  next = values.get(values.partition_point(other => other <= value)) else measure.limits.until
  next - 1
}

// The greatest of the values that isn't above this one, or else 0.
spec fn band_start(values: [Int], value: Int) -> Int {
  claim every other in values { other > value or other <= result }
  claim result == 0 or (values.has(result) and 0 < result <= value)

  last = values.last() else return 0
  max(band_start(values[..values.size - 1], value), if last <= value { last } else { 0 })
}
