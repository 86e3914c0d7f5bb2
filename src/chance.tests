import ./helpers { Small, series }
import ./pairs

fn chance_of(readings: [Reading]) -> Chance {
  of_score(pairs.compare_all(readings).score(), levels(readings))
}

fn rising(count: Size) -> List<Reading> { List.filled_by(count, i => :detected(F64(i + 1))) }

test "matches Kendall's table of one-sided probabilities" {
  for (count, score, one_sided) in [(4, 6, 0.042), (5, 8, 0.042), (8, 16, 0.031), (10, 21, 0.036)] {
    expect (of_score(score, levels(rising(count))).p / 2.0 - one_sided).abs() < 0.0005
  }
}

test "with no nondetects, the variance is the textbook's, with its correction for ties" (
  values: List<helpers.SmallValue>,
) {
  var expected = values.size * (values.size - 1) * (2 * values.size + 5)
  for _, tied in values.group_by(value => value) {
    expected -= tied.size * (tied.size - 1) * (2 * tied.size + 5)
  }

  expect variance(levels(values.map(value => :detected(F64(value))))) == F64(expected) / 18.0
}

// Adds the score of every order that keeps the readings before `fixed` where they are.
fn add_scores(edit scores: List<Int>, edit readings: List<Reading>, fixed: Size) {
  if fixed == readings.size { scores.push(pairs.compare_all(readings).score()) }
  for at in fixed..readings.size {
    readings.swap(fixed, at)
    add_scores(edit scores, edit readings, fixed + 1)
    readings.swap(fixed, at)
  }
}

type Few = List<Small> where it.size <= 7

test "the p-value and the variance match a trial of every order" (results: Few) {
  var readings = results.map(small => small.reading()), scores = List<Int>()
  add_scores(edit scores, edit readings, 0)
  observed = pairs.compare_all(readings).score().abs()

  p = F64(scores.count(score => score.abs() >= observed)) / F64(scores.size)
  expect chance_of(readings) == Chance { p, method: :exact }
  expect variance(levels(readings)) == F64(scores.sum(score => score * score)) / F64(scores.size)
  expect scores.max() == ordered_pairs(levels(readings))
}

test "18 different values are tested exactly, and 19 by the normal approximation" {
  expect chance_of(rising(18)) == Chance { p: 2.0 / 6402373705728000.0, method: :exact }

  // The variance is 19 * 18 * 43 / 18 = 817, so z is 56 / sqrt(817) = 1.9592.
  approximate = of_score(each(57, -57), levels(rising(19)))
  expect approximate.method == :normal
  expect (approximate.p - 0.05009).abs() < 0.00001
}

test "a long series that's mostly nondetects is still tested exactly" {
  expect chance_of(series("<1 ".repeat(98) + "2 3")) == Chance { p: 2.0 / 9900.0, method: :exact }
}
