// Chooses the parcels on which to compare the old code with a table.
//
// Both give flat prices that only change at a threshold. So trying every combination of values
// around the thresholds of both finds any difference between them.
import ./parcels { Grams, Parcel }
import ./quotes { Rule }
import ./regions { Measure }

// Here a threshold is the first value of a new band. These are read from legacy/depot.py, and are
// needed because an edit may take one out of the table.
fn old_thresholds(measure: Measure) -> List<Int> {
  match measure {
    :weight => [2001, 21_000, 31_500, 50_001]
    :length => [61, 121, 200]
    :size => [301]
  }
}

fn thresholds(rules: [Rule], measure: Measure) -> List<Int> {
  var found = old_thresholds(measure) + [measure.limits.from, measure.limits.until]
  for rule in rules {
    span = rule.region.span(measure)
    found.extend([span.from, span.until])
  }

  found
}

// The threshold 121 may be written as "from 121" or as "over 120". To be at, just below and just
// above either number takes 119 to 122.
fn values_around(rules: [Rule], measure: Measure) -> List<Int> {
  var values = Set<Int>()
  for threshold in thresholds(rules, measure) {
    for value in threshold - 2..=threshold + 1 {
      if measure.limits.has(value) { values.add(value) }
    }
  }

  values.keys().sorted()
}

// Each weight is to be tried with each shape. They're kept apart, since there may be millions.
pub type Probes { pub readonly weights: List<Grams>, shapes: List<Parcel> }

pub fn Probes.new(rules: [Rule]) -> Probes {
  sizes = values_around(rules, :size)
  var shapes = Set<Parcel>()
  for length in values_around(rules, :length) {
    for size in sizes {
      shapes.add(Parcel.at_least(1, length, size) else panic("the values are within the limits"))
    }
  }

  Probes {
    weights: values_around(rules, :weight).map(grams => Grams(grams)),
    shapes: shapes.keys(),
  }
}

pub fn Probes.weighing(self, grams: Grams) -> List<Parcel> {
  @shapes.map(shape => Parcel { ..shape, grams })
}
