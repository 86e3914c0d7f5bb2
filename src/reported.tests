test "reads detected results and nondetects" {
  expect parse("12.5") == :detected(12.5)
  expect parse("1.2E-6") == :detected(0.0000012)
  expect parse("<0.5") == :below(0.5)
  expect parse("< .50") == :below(0.5)
}

test "refuses what is neither a concentration nor a detection limit" {
  expect parse(each("", "ND", "<", "<<1", ">5", "<=5", "5 U", "1,5", "nan", "inf", "1e999")) is none
  expect parse(each("0", "<0", "-1", "<-1", "1e-999")) is none
}

test "a result is printed without losing anything" (reported: Reported) {
  if reported is :empty {
    expect reported.text() == "no result" and parse(reported.text()) is none
  } else {
    expect parse(reported.text()) == reported
  }
}
