// What's copied by hand from `surcharges` in legacy/depot.py, since the old code can't be asked for
// it. test/old_bands.py reads both lists, and checks them against that code.
import ./regions { Measure }

// An invoice leaves out the surcharges that are free, so it doesn't show which ones there are.
pub const old_surcharges: List<Text> = ["weight", "size", "area"]

// Here a threshold is the first value of a new band. `compare` needs these because an edit may take
// one out of the table.
pub fn old_thresholds(measure: Measure) -> List<Int> {
  match measure {
    :weight => [2001, 21_000, 31_500, 50_001]
    :length => [61, 121, 200]
    :size => [301]
  }
}
