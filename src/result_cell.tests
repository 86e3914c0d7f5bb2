test "a nondetect has the higher of its own number and the detection limit" {
  expect read("<5", each<Concentration?>(none, 2.5, 5.0)) == :below(5.0)
  expect read("<5", 10.0) == :below(10.0)
}

test "ND needs a detection limit" {
  text = each("ND", "nd", "Nd")
  expect read(text, 2.0) == :below(2.0)
  expect read(text, none) fails :no_detection_limit
}

test "a detection limit changes nothing about a detected result" {
  expect read("5", each<Concentration?>(none, 1.0, 5.0, 10.0)) == :detected(5.0)
}

test "a detection limit doesn't make up for a result that can't be read" {
  expect read("", 5.0) fails :empty
  expect read(each("0", "-1", "<", "<0", "<MDL", "<1,5", "N D", "ND 5"), 5.0) fails :unreadable
}
