// What the depot measures. Beyond these limits, the tariff calls it freight and not a parcel.

pub const max_grams = 70_000
pub const max_side_cm = 270

pub type Grams = Int where 1 <= it <= max_grams
pub type Side = Int where 1 <= it <= max_side_cm

// The sides are in centimeters, in any order.
pub data Parcel { grams: Grams, a: Side, b: Side, c: Side }

pub type Postcode = Text
  where it.size == 4 and it.bytes.all(byte => byte.is_digit()), "has to be four digits"
