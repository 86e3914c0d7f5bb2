// Converts results between ng/L, ug/L and mg/L.
import ./names
import ./reading { Concentration }
import ./reported { Reported }

// Returns the power of ten that turns a number in one unit into the other, which is 0 if they're
// the same unit, or none if they don't convert.
pub fn shift(from: Str, to: Str) -> Int? {
  (from_key, to_key) = (names.key(from), names.key(to))
  if from_key == to_key { return 0 }
  (try power_of_ten(from_key)) - (try power_of_ten(to_key))
}

// In grams a liter. The key of a micro sign is a Greek mu.
table power_of_ten(key: Str) -> Int? {
  "ng/l"                 => -9
  "ug/l" or "\u{3bc}g/l" => -6
  "mg/l"                 => -3
  else                   => none
}

// Returns none if the number would be too large or too small to keep its digits.
pub fn convert(original: Reported, places: Int) -> Reported? {
  claim if result is some(converted) {
    (converted is :detected(_)) == (original is :detected(_))
      and (converted is :below(_)) == (original is :below(_))
  }

  match original {
    :detected(value) => :detected(try move_point(value, places))
    :below(detection_limit) => :below(try move_point(detection_limit, places))
    :empty => :empty
  }
}

// Multiplying would round: 0.0041 * 1000 is above 4.1. This gives the very number that the same
// digits would have been read as, had they been written in the other unit.
fn move_point(value: Concentration, places: Int) -> Concentration? {
  (digits, exponent) = value.decimal_digits() else panic("a concentration is finite")
  moved = F64.from_decimal(digits, exponent + places)
  if moved < F64.smallest_normal() { none } else { Concentration.of(moved) }
}
