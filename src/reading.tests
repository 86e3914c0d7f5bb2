import ./helpers { series }

fn is_below(low: Str, high: Str) -> Bool {
  [first, second] = series("{low} {high}") else panic("there are two readings")
  first.is_certainly_below(second)
}

test "detected results are ordered by value" {
  expect is_below("9", "10")
  expect not is_below("10", "9")
  expect not is_below("5", "5.0")
}

test "a nondetect is below a result at or above its detection limit" {
  expect is_below("<5", each("5", "6"))
  expect not is_below("<5", "4.9")
}

test "nothing is certainly below a nondetect" {
  expect not is_below(each("1", "<1", "<5", "9"), "<5")
}
