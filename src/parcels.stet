// What the depot measures. Beyond these limits, the tariff calls it freight and not a parcel.

pub const max_grams = 70_000
pub const max_side_cm = 270
pub const max_size_cm = 3 * max_side_cm

pub type Grams = Int where 1 <= it <= max_grams
pub type Side = Int where 1 <= it <= max_side_cm

// The sides are in centimeters, in any order.
pub data Parcel { grams: Grams, a: Side, b: Side, c: Side }

pub fn Parcel.length(self) -> Side { max(@a, max(@b, @c)) }

pub fn Parcel.size(self) -> Int { @a + @b + @c }

// Returns the smallest parcel whose measures are at least these, or none if that would be freight.
// Length and size depend on each other, so either may have to be more than was asked for.
pub fn Parcel.at_least(grams: Int, length: Int, size: Int) -> Parcel? {
  claim if result is some(least) {
    least.grams >= grams and least.length() >= length and least.size() >= size
  }

  claim every other: Parcel {
    if other.grams >= grams and other.length() >= length and other.size() >= size {
      result is some(least)
        and least.grams <= other.grams
        and least.length() <= other.length()
        and least.size() <= other.size()
    }
  }

  if grams > max_grams or length > max_side_cm or size > max_size_cm { return none }
  longest = max(length, (max(size, 3) + 2) / 3)
  other_sides = max(size, longest + 2) - longest
  Parcel { grams: max(grams, 1), a: longest, b: (other_sides + 1) / 2, c: other_sides / 2 }
}

// Returns the largest parcel whose measures are at most these, or none if no parcel is that small.
pub fn Parcel.at_most(grams: Int, length: Int, size: Int) -> Parcel? {
  claim if result is some(most) {
    most.grams <= grams and most.length() <= length and most.size() <= size
  }

  claim every other: Parcel {
    if other.grams <= grams and other.length() <= length and other.size() <= size {
      result is some(most)
        and most.grams >= other.grams
        and most.length() >= other.length()
        and most.size() >= other.size()
    }
  }

  if grams < 1 or length < 1 or size < 3 { return none }
  longest = min(min(length, max_side_cm), size - 2)
  other_sides = min(size, 3 * longest) - longest
  Parcel { grams: min(grams, max_grams), a: longest, b: (other_sides + 1) / 2, c: other_sides / 2 }
}

pub type Postcode = Text
  where it.size == 4 and it.bytes.all(byte => byte.is_digit()), "has to be four digits"
