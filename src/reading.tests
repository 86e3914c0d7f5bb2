test "reads detected results and nondetects" {
  expect parse("12.5") == :detected(12.5)
  expect parse("1.2E-6") == :detected(0.0000012)
  expect parse("<0.5") == :below(0.5)
  expect parse("< .50") == :below(0.5)
}

test "refuses what is neither a concentration nor a detection limit" {
  expect parse(each("", "ND", "<", "<<1", ">5", "<=5", "5 U", "1,5", "nan", "inf", "1e999")) is none
  expect parse(each("0", "<0", "-1", "<-1", "1e-999")) is none
}

fn is_below(low: Str, high: Str) -> Bool {
  (some(first), some(second)) = (parse(low), parse(high)) else panic("both are readings")
  first.is_certainly_below(second)
}

test "detected results are ordered by value" {
  expect is_below("9", "10")
  expect not is_below("10", "9")
  expect not is_below("5", "5.0")
}

test "a nondetect is below a result at or above its detection limit" {
  expect is_below("<5", each("5", "6"))
  expect not is_below("<5", "4.9")
}

test "nothing is certainly below a nondetect" {
  expect not is_below(each("1", "<1", "<5", "9"), "<5")
}

test "a reading is printed without losing anything" (reading: Reading) {
  if reading is :unknown {
    expect reading.text() == "no result" and parse(reading.text()) is none
  } else {
    expect parse(reading.text()) == reading
  }
}
