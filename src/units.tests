test "three units convert to each other, however they're spelled" {
  micrograms = each("ug/L", "UG/l", "\u{b5}g/L", "\u{3bc}g/L", "\u{39c}G/L", " \u{b5}g\u{ad}/L")
  expect shift(micrograms, "ug/L") == 0
  expect shift("mg/L", micrograms) == 3 and shift(micrograms, "MG/L") == -3
  expect shift("ng/L", micrograms) == -3 and shift(micrograms, "ng/l") == 3
  expect shift("mg/L", "ng/L") == 6 and shift("ng/L", "mg/L") == -6
}

test "any other unit converts only to itself" {
  other = each("pCi/L", "g/L", "ppb", "mg/kg", "ug/kg", "mg/L as N", "mg / L")
  expect shift(other, other.upper_ascii()) == 0
  expect shift(other, "mg/L") is none and shift("ug/L", other) is none
  expect shift("ug/kg", "mg/kg") is none
}

test "converts each kind of result, unless its number won't fit" {
  expect convert(:detected(0.0041), 3) == :detected(4.1)
  expect convert(:below(4100.0), -6) == :below(0.0041)
  expect convert(:empty, 3) == :empty
  expect convert(:detected(1e306), 3) is none
  expect convert(:below(1e-306), -3) is none
}

type Digits = Int where 1 <= it <= 999_999_999_999_999
type Exponent = Int where -290 <= it <= 280

test "up to 15 digits convert to just what they'd be read as in the other unit" (
  digits: Digits,
  exponent: Exponent,
) {
  places = each(-6, -3, 0, 3, 6)
  sign = each("", "<")
  original = reported.parse("{sign}{digits}e{exponent}") else panic("that's a result")
  expect convert(original, places) == reported.parse("{sign}{digits}e{exponent + places}")
}

test "every result of four digits in mg/L ties with the same in ug/L" {
  for digits in 1..10_000 {
    original = reported.parse("0.{digits.zero_pad(4)}") else panic("that's a result")
    expect convert(original, 3) == reported.parse("{digits / 10}.{digits % 10}")
  }
}
