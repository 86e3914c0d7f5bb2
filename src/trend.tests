import random
import ./helpers { Laboratory, Small, series }

fn verdict(results: Str, alpha: Alpha = 0.05) -> Verdict { assess(series(results), alpha).verdict }

test "finds rises and falls" {
  expect verdict("1 2 3 4 5") == :increasing
  expect verdict("9 7 8 6 5 5 3 <2 <1") == :decreasing
  expect verdict("<1 ".repeat(20) + "4 9") == :increasing
}

test "a p-value equal to the significance level is significant" {
  // Two of the ten ways to place the higher results are this lopsided.
  expect verdict("1 1 1 2 2", 0.2) == :increasing
  expect verdict("1 1 1 2 2", 0.199) == :insufficient(:too_few_for_no_trend)
}

test "a test takes four usable dates, two of them with a detected result" {
  expect verdict(each("", "1", "1 2 3", "1 2 3 <9 <9"), 0.9) == :insufficient(:too_few_to_test)
  expect verdict("<1 ".repeat(99) + "7") == :insufficient(:too_few_to_test)
  expect verdict("<1 <1 2 3", 0.2) == :increasing
}

test "a well with only nondetects is neither trending nor stable" {
  expect verdict(each("<9 <8 <7 <6 <5 <4 <3 <2 <1", "<1 <1 <1 <1 <1 <1 <1 <1 <1"))
    == :insufficient(:too_few_to_test)
}

test "finding no trend takes eight usable dates" {
  expect verdict(each("3 1 4 1 5 2 3", "3 1 4 1 5 2 3 <6")) == :insufficient(:too_few_for_no_trend)
  expect verdict(each("3 1 4 1 5 2 3 <5", "5 5 5 5 5 5 5 5")) == :no_trend
}

test "finding no trend takes a known order or a tie in half of the pairs" {
  measured = "3 1 4 1 5 9 2 6 5 3 5 8 9 2 3 "  // These make 105 of the 210 pairs in 21 dates.
  expect verdict("<50 ".repeat(6) + measured) == :no_trend
  expect verdict("<50 ".repeat(7) + measured) == :insufficient(:mostly_uncertain)
  expect verdict(measured + "<50 ".repeat(7)) == :insufficient(:mostly_uncertain)
}

test "a rejected reading is a date that isn't usable, and whose pairs are all uncertain" (
  results: List<Small?>,
) {
  // That's also true of a nondetect whose detection limit is above every result.
  hidden = results.map(small => small?.reading() else Reading.below(99.0))
  var expected = assess(hidden, 0.3)
  if expected.verdict is :insufficient(:mostly_uncertain) and results.any(small => small is none) {
    expected.verdict = :insufficient(:mostly_uncertain_with_rejected)
  }

  expect assess(results.map(helpers.or_rejected), 0.3) == expected
}

test "rejected readings can hide most pairs" {
  measured = "3 1 4 1 5 9 2 6 "
  expect verdict(each(measured + "? ?", "? ? ? " + measured)) == :no_trend
  expect verdict("? ? ? ? " + measured) == :insufficient(:mostly_uncertain_with_rejected)
  expect verdict("? 1 2 3", 0.9) == :insufficient(:too_few_to_test)
}

test "finding no trend takes a test that could have found one" {
  // No order of eight readings has a p-value below 2 / 40,320.
  expect verdict("1 2 3 4 5 6 7 8", 0.00005) == :increasing
  expect verdict("1 2 3 4 5 6 7 8", 0.00004) == :insufficient(:alpha_out_of_reach)
  expect verdict("3 1 4 8 5 7 2 6", 2.0 / 40320.0) == :no_trend
}

test "results that lean upward aren't called trendless if no order of them could show a trend" {
  expect verdict("<1 <1 <1 <1 <1 5 5 5", 0.01) == :insufficient(:alpha_out_of_reach)
  expect verdict(each("1 1 1 1 1 1 4 4", "1 1 1 1 1 4 1 4")) == :insufficient(:alpha_out_of_reach)

  // With the three 4s last, p would be 2 / 56.
  expect verdict("1 1 1 1 4 1 4 4", each(0.05, 2.0 / 56.0)) == :no_trend
  expect verdict("1 1 1 1 4 1 4 4", 0.035) == :insufficient(:alpha_out_of_reach)
}

test "results that don't lean upward can have no trend, however many are tied" {
  expect verdict(each("1 1 1 4 4 1 1 1", "4 4 1 1 1 1 1 1", "2 2 2 2 2 2 2 2")) == :no_trend
}

// Returns every record of eight dates that has only these results.
fn all_records(kinds: [Reading]) -> List<List<Reading>> {
  var records: List<List<Reading>> = [[]]
  for _ in 0..8 {
    records = records.flat_map(record => kinds.map(kind => record + [kind]))
  }

  records
}

test "an upward lean is out of reach exactly when no order of the same results is a rise" {
  kinds = series(each("1 2 3", "<1 1 2", "1 <2 2"))
  alpha: Alpha = each(0.1, 0.05, 0.01)
  by_results = all_records(kinds).group_by(record => record.map(each => "{each}").sorted())
  for _, orders in by_results {
    trends = orders.map(order => assess(order, alpha))
    could_rise = trends.any(found => found.verdict is :increasing)
    for found in trends.filter(found => found.pairs.score() > 0) {
      if found.verdict is :no_trend { expect could_rise }
      if found.verdict is :insufficient(:alpha_out_of_reach) { expect not could_rise }
    }
  }
}

test "the chance of a steady rise is that of the results in order, with ties nudged apart" (
  results: List<Small>,
) {
  readings = results.map(small => small.reading())
  var rise = readings.sorted_by(each => each.rank())
  for at, edit each in rise {
    if each is :detected(value) { each = :detected(value + F64(at) / F64(readings.size)) }
  }

  expect chance_of_steady_rise(chance.levels(readings)) == assess(rise, 0.05).chance
}

test "noisy wells with no trend raise few false alarms, however the detection limit changes" {
  laboratory = each(Laboratory.all)
  dates = each(12, 40)
  var rng = random.new(2027), alarms = 0
  for _ in 0..2000 {
    var readings = List<Reading>()
    for date in 0..dates {
      readings.push(laboratory.measure(F64(1 + rng.below(100)), F64(date) / F64(dates)))
    }

    if assess(readings, 0.05).verdict is :increasing | :decreasing { alarms += 1 }
  }

  // One well in twenty is 100, and the standard error of that count is 10.
  expect alarms <= 130
}
