import ./helpers { Small, series }

fn on_day(day: Int, reading: Reading) -> Sample {
  Sample { date: time.Date.of(2020, 1, day) else panic("a day in January"), reading }
}

fn on_days(days: [Int], results: Str) -> List<Sample> {
  readings = series(results)
  List.filled_by(days.size, at => on_day(days[at], readings[at]))
}

test "lists every result that's over or inconclusive, oldest first, duplicates too" {
  review = of(on_days([4, 3, 2, 2, 2, 1, 5], "7 <10 6 6 <20 5 <5"), 5.0, 0.05)
  expect review.over == on_days([2, 2, 4], "6 6 7")
  expect review.inconclusive == on_days([2, 3], "<20 <10")
}

test "the trend goes by date, and not by the order of the samples" {
  expect of(on_days([5, 4, 3, 2, 1], "1 2 3 4 5"), 5.0, 0.05).trend.verdict == :decreasing
}

test "many samples from a few dates are still too few" {
  review = of(on_days([1, 1, 1, 1, 2, 2, 2, 2, 3, 3], "1 2 3 4 5 6 7 8 9 10"), 5.0, 0.05)
  expect review.trend.dates == 3
  expect review.trend.verdict == :insufficient(:too_few_to_test)
}

type Day = Int where 1 <= it <= 12

test "the trend is tested on what's known of each day's highest concentration" (
  taken: List<(Day, Small)>,
) {
  var highest = List<Reading>()
  for day in 1..=12 {
    results = taken.filter(each => each.0 == day).map(each => each.1)
    value = results.map(small => small.value).max() else continue
    is_detected = results.has(Small { value, is_detected: true })
    highest.push(Small { value, is_detected }.reading())
  }

  samples = taken.map(((day, small)) => on_day(day, small.reading()))
  expect of(samples, 3.0, 0.3).trend == trend.assess(highest, 0.3)
}
