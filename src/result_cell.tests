fn unflagged() -> Meaning { each(Meaning.plain, :estimated, :rejected) }

test "a nondetect has the higher of its own number and the detection limit" {
  expect read("<5", each(Meaning.all), each<Concentration?>(none, 2.5, 5.0)) == :below(5.0)
  expect read("<5", each(Meaning.all), 10.0) == :below(10.0)
}

test "ND needs a detection limit" {
  text = each("ND", "nd", "Nd")
  expect read(text, each(Meaning.all), 2.0) == :below(2.0)
  expect read(text, each(Meaning.all), none) fails :no_detection_limit
}

test "a detection limit changes nothing about a detected result that reaches it" {
  expect read("5", unflagged(), each<Concentration?>(none, 1.0, 5.0)) == :detected(5.0)
}

test "a number below its detection limit needs a qualifier" {
  limit: Concentration = each(5.00000000000001, 10.0)
  expect read("5", each(Meaning.estimated, :rejected), limit) == :detected(5.0)
  expect read("5", :plain, limit) fails :below_detection_limit
}

test "a detection limit doesn't make up for a result that can't be read" {
  expect read("", each(Meaning.plain, :estimated), 5.0) fails :empty
  expect read("0", unflagged(), 5.0) fails :unreadable
  text = each("-1", "<", "<0", "<MDL", "<1,5", "N D", "ND 5")
  expect read(text, each(Meaning.all), 5.0) fails :unreadable
}

test "a flagged number is a nondetect, at the higher of itself and the detection limit" {
  expect read("5", :nondetect, each<Concentration?>(none, 2.5, 5.0)) == :below(5.0)
  expect read("5", :nondetect, 10.0) == :below(10.0)
}

test "a flagged result that's empty or 0 gives no number" {
  text = each("", "0", "0.000")
  expect read(text, :nondetect, 2.0) == :below(2.0)
  expect read(text, :nondetect, none) fails :no_detection_limit
}

test "a rejected result may be empty" {
  expect read("", :rejected, each<Concentration?>(none, 5.0)) == :empty
}
