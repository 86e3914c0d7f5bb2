import ./helpers { Small, or_rejected, series }
import ./pairs
import ./trend

fn chance_of(readings: [Reading]) -> Chance {
  of_score(pairs.compare_all(readings).score(), levels(readings))
}

fn rising(count: Size) -> List<Reading> { List.filled_by(count, i => :detected(F64(i + 1))) }

test "matches Kendall's table of one-sided probabilities" {
  for (count, score, one_sided) in [(4, 6, 0.042), (5, 8, 0.042), (8, 16, 0.031), (10, 21, 0.036)] {
    expect (of_score(score, levels(rising(count))).p / 2.0 - one_sided).abs() < 0.0005
  }
}

test "with no nondetects, the variance is the textbook's, with its correction for ties" (
  values: List<helpers.SmallValue>,
) {
  var expected = values.size * (values.size - 1) * (2 * values.size + 5)
  for _, tied in values.group_by(value => value) {
    expected -= tied.size * (tied.size - 1) * (2 * tied.size + 5)
  }

  expect variance(levels(values.map(value => :detected(F64(value))))) == F64(expected) / 18.0
}

// Adds the score of every order that keeps the readings before `fixed` where they are.
fn add_scores(edit scores: List<Int>, edit readings: List<Reading>, fixed: Size) {
  if fixed == readings.size { scores.push(pairs.compare_all(readings).score()) }
  for at in fixed..readings.size {
    readings.swap(fixed, at)
    add_scores(edit scores, edit readings, fixed + 1)
    readings.swap(fixed, at)
  }
}

type Few = List<Small?> where it.size <= 7

test "the p-value and the variance match a trial of every order" (results: Few) {
  var readings = results.map(or_rejected), scores = List<Int>()
  add_scores(edit scores, edit readings, 0)
  observed = pairs.compare_all(readings).score().abs()

  p = F64(scores.count(score => score.abs() >= observed)) / F64(scores.size)
  expect chance_of(readings) == Chance { p, method: :exact }
  expect variance(levels(readings)) == F64(scores.sum(score => score * score)) / F64(scores.size)
  expect scores.max() == ordered_pairs(levels(readings))
}

test "18 different values are tested exactly, and 19 by the normal approximation" {
  expect chance_of(rising(18)) == Chance { p: 2.0 / 6402373705728000.0, method: :exact }

  // The variance is 19 * 18 * 43 / 18 = 817, so z is 56 / sqrt(817) = 1.9592.
  approximate = of_score(each(57, -57), levels(rising(19)))
  expect approximate.method == :normal
  expect (approximate.p - 0.05009).abs() < 0.00001
}

test "a long series that's mostly nondetects is still tested exactly" {
  expect chance_of(series("<1 ".repeat(98) + "2 3")) == Chance { p: 2.0 / 9900.0, method: :exact }
}

// Worked out apart from this program. With a(i, j) as 1, -1 or 0 for a certain rise, a certain fall
// or neither, 3 * variance is the sum of a(i, j)^2 over pairs, plus that of (sum of a(i, j) over
// j)^2 over i. Then p is erfc((|score| - 1) / sqrt(2 * variance)).
const approximated: List<(Text, Int, F64, F64)> = [
  ("3 1 4 1 5 9 2 6 5 3 5 8 9 7 9 3 2 3 8 4 6 2 6 4 9 8 8 7 9 5", 120, 9258.0, 0.032181761756),
  (
    "<5 <5 6 <5 9 <5 7 <2 3.5 <2 8 4 11 2.5 12 <1 10 1.5 13 6.5 0.5 14 5 15 8.5 16",
    111,
    5691.0,
    0.011551151338,
  ),
  (
    "9 <10 8 12 <10 8 7 9 <5 6 7 <5 5 8 6 <2 3 6 2 3 <2 4 <1 2 5 1 <1 3 7 1",
    -179,
    7321.0,
    0.000314252656,
  ),
]

test "the normal approximation allows for ties, for nondetects and for both" {
  for (results, score, tripled_variance, p) in approximated {
    found = trend.assess(series(results), 0.05)
    expect found.pairs.score() == score and found.variance == tripled_variance / 3.0
    expect found.chance.method == :normal
    expect (found.chance.p - p).abs() < 1e-12
  }
}

// The chance of each score.
type Spread { chances: Map<Int, F64> }

fn Spread.certain() -> Spread { Spread { chances: Map.of_pairs([(0, 1.0)]) } }

fn Spread.add(edit self, other: Spread, shift: Int, weight: F64) {
  for score, chance in other.chances {
    @chances.get_or_insert(score + shift, 0.0) += chance * weight
  }
}

// Checks the variance, and the p-value of every possible score. Returns the method for the highest.
fn check_every_score(readings: [Reading], spread: Spread) -> Method {
  found = levels(readings)
  chances = spread.chances.entry_list()
  true_variance = chances.sum(each => F64(each.key * each.key) * each.value)
  expect (variance(found) - true_variance).abs() <= 1e-12 * true_variance
  expect spread.chances.keys().max() == ordered_pairs(found)

  for score, _ in spread.chances {
    true_p = chances.filter(each => each.key.abs() >= score.abs()).sum(each => each.value)
    chance = of_score(score, found)
    match chance.method {
      :exact => expect (chance.p - true_p).abs() <= 1e-12 * true_p
      :normal => expect (chance.p - true_p).abs() < 0.01 and (true_p > 0.05) <= (chance.p > 0.049)
    }
  }

  of_score(ordered_pairs(found), found).method
}

test "different values have the right p-value for every score, up to 30 dates" {
  var spread = Spread.certain()
  for count in 1..=30 {
    // The last date's value is equally likely to be above any number of the earlier ones.
    var next = Spread { chances: Map() }
    for rises in 0..count {
      next.add(spread, rises - (count - 1 - rises), 1.0 / F64(count))
    }

    spread = next
    expect check_every_score(rising(count), spread) == if count <= 18 { :exact } else { :normal }
  }
}

// Draws the readings from a hat, one date at a time, and follows every way that could go. It knows
// nothing of levels, and is quick if the readings are of few kinds.
fn draw_from_hat(readings: [Reading]) -> Spread {
  kinds =
    readings.sorted_by(each => each.rank()).chunks_by(each => each).map(run => (run[0], run.size))
  var by_drawn = Map<List<Int>, Spread>()
  by_drawn[List.filled(kinds.size, 0)] = Spread.certain()
  for date in 0..readings.size {
    var next = Map<List<Int>, Spread>()
    for drawn, spread in by_drawn {
      for at, (reading, count) in kinds {
        if drawn[at] == count { continue }
        var gain = 0, after = copy drawn
        for other, (earlier, _) in kinds {
          if earlier.is_certainly_below(reading) { gain += drawn[other] }
          if reading.is_certainly_below(earlier) { gain -= drawn[other] }
        }

        after[at] += 1
        chance = F64(count - drawn[at]) / F64(readings.size - date)
        next.get_or_insert(after, Spread { chances: Map() }).add(spread, gain, chance)
      }
    }

    by_drawn = next
  }

  by_drawn.values()[0]
}

type Repeats = Int where 1 <= it <= 6
type FewKinds = List<(Small, Repeats)> where it.size <= 4

test "ties and nondetects have the right p-value for every score, up to 24 dates" (
  kinds: FewKinds,
) {
  readings = kinds.flat_map(((small, repeats)) => List.filled(repeats, small.reading()))
  expect check_every_score(readings, draw_from_hat(readings)) == :exact
}

fn method_checked(results: Str) -> Method {
  readings = series(results)
  check_every_score(readings, draw_from_hat(readings))
}

test "18 dates of many kinds have the right p-value for every score" {
  expect method_checked("<1 <1 1 2 2 2 <3 <3 3 4 4 4 <5 5 5 6 6 <9") == :exact
}

test "long records have the right p-value for every score, on both sides of the change of method" {
  // There are 7.6e15 ways to shuffle 28 into 28, and 1.5e16 for 29, where 2^53 is 9.0e15.
  expect method_checked("<1 ".repeat(28) + "2 ".repeat(28)) == :exact
  expect method_checked("<1 ".repeat(29) + "2 ".repeat(28)) == :normal
  expect method_checked("<1 ".repeat(60) + "1 2 <3 <3 3 3 4") == :exact
  expect method_checked("<1 ".repeat(90) + "2 2 2 2 2 2 3 3 3 3 3") == :normal
}
