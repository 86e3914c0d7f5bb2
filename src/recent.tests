// These go through review.of, since it matters which results the rule is asked of.
import random
import ./helpers { estimate, in_groups, on_day, on_days, reject }
import ./review
import ./sample { Sample }

fn verdict_on(results: Str) -> Verdict {
  review.of(in_groups(results.words().list()), 9.0, 0.05).verdict
}

test "one of the last three dates has to be usable" {
  measured = "3 1 4 1 5 9 2 6 "
  expect verdict_on(each(measured + "? ?", "? ? ? " + measured)) == :no_trend
  expect verdict_on(measured + "? ? ?") == :insufficient(:nothing_recent)

  longer = measured + "5 3 5 8 9 2 3 "
  expect verdict_on("<50 ".repeat(6) + longer) == :no_trend
  expect verdict_on(longer + "<50 ".repeat(6)) == :insufficient(:nothing_recent)
  expect verdict_on(longer + "<50 ".repeat(7)) == :insufficient(:mostly_uncertain)
}

fn days(numbers: [Int]) -> List<time.Date> { numbers.map(day => on_day(day, :rejected).date) }

test "a skipped row's date counts once among the last three, wherever it falls" {
  steady = on_days([1, 2, 3, 4, 5, 6, 7, 10], "2 3 2 1 3 2 1 2")
  expect review.of(steady, 9.0, 0.05, days([12, 8, 11, 10, 12, 9, 11])).verdict == :no_trend
  expect review.of(steady, 9.0, 0.05, days([13, 1, 11, 12])).verdict
    == :insufficient(:recent_skipped)
  expect review.of(steady + on_days([12, 13], "<50 ?"), 9.0, 0.05, days([11])).verdict
    == :insufficient(:recent_skipped)
}

test "the date with a low detection limit has to be among the last three, skipped ones included" {
  samples = in_groups("1 2 100 3 2 4 3 5 <1 <50".words().list())
  expect review.of(samples, 1000.0, 0.05, days([11])).verdict == :no_trend
  expect review.of(samples, 1000.0, 0.05, days([11, 12])).verdict
    == :insufficient(:recent_limits_high)
  expect review.of(samples, 1000.0, 0.05, days([11, 12, 13])).verdict
    == :insufficient(:recent_skipped)
}

test "results that the tests don't count as detected still count against recent limits" {
  blind = on_days([21, 22, 23], "<50 <50 <50")
  duplicates = in_groups(["1 2", "100", "100", "1 2", "100", "1 2", "1 2", "100"])
  estimates = in_groups("1 100 2 100 1 100 2 100 1 100 2".words().list()).map(estimate)
  found = review.of(each(duplicates, estimates) + blind, 1000.0, 0.05)
  expect found.lowest.verdict == :no_trend and found.highest.verdict == :no_trend
  expect found.verdict == :insufficient(:recent_limits_high)
}

test "skipped last dates leave a rise, and any other shortage is given first" {
  (results, verdict) = each(
    ("1 2 3 4 5 6 7 8", Verdict.increasing),
    ("2 3 2 1 3 2 1", Verdict.insufficient(:too_few_for_no_trend)),
    ("2 3 2 1 3 2 1 2 <50 <50 <50", Verdict.insufficient(:nothing_recent)),
  )

  expect review.of(in_groups(results.words().list()), 9.0, 0.05, days([20, 21, 22])).verdict
    == verdict
}

// Draws a record with no trend, which may have spikes, estimates and several samples on a date.
fn draw_record(dates: Size, edit rng: random.Rng) -> List<Sample> {
  (tenths_spikes, tenths_estimated, most_on_a_date) = (rng.below(6), rng.below(3), 1 + rng.below(4))
  var samples = List<Sample>()
  for day in 1..=dates {
    base = if rng.below(10) < tenths_spikes { 100 } else { 1 }
    for _ in 0..=rng.below(most_on_a_date) {
      sample = on_day(day, :detected(F64(base + rng.below(9))))
      samples.push(if rng.below(10) < tenths_estimated { estimate(sample) } else { sample })
    }
  }

  samples
}

test "a well whose last three dates couldn't have seen most of its results has no reassurance" {
  var rng = random.new(2027), reassuring_before = 0, reassuring_after = 0
  for _ in 0..3000 {
    dates = 8 + rng.below(20)
    var samples = draw_record(dates, edit rng), skipped = List<time.Date>()
    if review.of(samples, 1000.0, 0.05).verdict is :no_trend { reassuring_before += 1 }

    middle =
      samples.map(sample => sample.reading().rank().0).sorted_by(value => value)[samples.size / 2]
    for day in dates + 1..=dates + 3 {
      for _ in 0..=rng.below(2) {
        match rng.below(4) {
          0 => skipped.append(days([day]))
          1 => samples.push(reject(on_day(day, :detected(2.0))))
          else => samples.push(on_day(day, :below(middle + F64(1 + rng.below(50)))))
        }
      }
    }

    if review.of(samples, 1000.0, 0.05, skipped).verdict is :no_trend { reassuring_after += 1 }
  }

  expect reassuring_before >= 1500
  expect reassuring_after == 0
}
