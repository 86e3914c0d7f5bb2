import random
import ./helpers { Laboratory, Small, estimate, in_groups, on_day, on_days, or_rejected, reject }
import ./qualifiers { Meaning }
import ./reading { Reading }
import ./reported { Reported }

test "lists every result that's over or inconclusive, oldest first, duplicates too" {
  review = of(on_days([4, 3, 2, 2, 2, 1, 5], "7 <10 6 6 <20 5 <5"), 5.0, 0.05)
  expect review.lists.over == on_days([2, 2, 4], "6 6 7")
  expect review.lists.inconclusive == on_days([2, 3], "<20 <10")
}

test "rejected results are listed apart, by date and then rank, with an empty one first" {
  rejected = on_days([2, 1, 1, 1, 1, 1], "? 9 <9 ? 2 9").map(reject)
  review = of(rejected + on_days([1], "6"), 5.0, 0.05)
  expect review.lists.rejected == on_days([1, 1, 1, 1, 1, 2], "? 2 <9 9 9 ?").map(reject)
  expect review.lists.over == on_days([1], "6") and review.lists.inconclusive == []
}

test "the trend goes by date, and not by the order of the samples" {
  expect of(on_days([5, 4, 3, 2, 1], "1 2 3 4 5"), 5.0, 0.05).verdict == :decreasing
}

test "many samples from a few dates are still too few" {
  review = of(on_days([1, 1, 1, 1, 2, 2, 2, 2, 3, 3], "1 2 3 4 5 6 7 8 9 10"), 5.0, 0.05)
  expect review.lowest.dates == 3 and review.highest.dates == 3
  expect review.verdict == :insufficient(:too_few_to_test)
}

test "starting or ceasing to take duplicates isn't a trend" {
  single = List.filled(8, "5")
  double = List.filled(8, each("4.9 5.1", "5.1 4.9", "5 5.1", "4.9 5", "<5 5"))
  review = of(in_groups(each(single + double, double + single)), 10.0, 0.05)
  expect review.verdict == :insufficient(:ends_disagree)
}

test "a raised detection limit on one of a date's samples isn't a trend" {
  // The sample of 1 is still there on the later dates, where it's reported as <5.
  sensitive = List.filled(8, "1 3")
  diluted = List.filled(8, "<5 3 9")
  review = of(in_groups(each(sensitive + diluted, diluted + sensitive)), 10.0, 0.05)
  expect review.verdict == :insufficient(:ends_disagree)
  expect review.lowest.pairs.rises == 0 and review.lowest.pairs.falls == 0
}

test "a verdict stands if each date's lowest and highest results both give it" {
  expect of(in_groups(["1", "2 3.5", "3", "4 9", "5 10", "6 11"]), 5.0, 0.05).verdict == :increasing
  expect of(in_groups(["6 11", "5 10", "4 9", "3", "2 3.5", "1"]), 5.0, 0.05).verdict == :decreasing
  expect of(in_groups(List.filled(8, "4.9 5.1")), 5.0, 0.05).verdict == :no_trend
  expect of(in_groups(["1 2", "1 2", "1 2", "<1 <9"]), 5.0, 0.05).verdict
    == :insufficient(:too_few_to_test)
}

test "steady lowest results don't hide rising highest ones behind no trend" {
  review = of(in_groups(["1 2", "1 3", "1 4", "1 5", "1 6", "1 7", "1 8", "1 9"]), 5.0, 0.05)
  expect review.verdict == :insufficient(:ends_disagree)
}

test "a result at the cutoff is below the very next one, and its other pairs are uncertain" {
  samples = on_days([1], "2").map(estimate) + on_days([2, 3, 4, 5], "2 1 2.00000000000001 <5")
  expect of(samples, 9.0, 0.05).highest.pairs == pairs.Pairs { rises: 3, uncertain: 7 }
}

fn daily(readings: [Reading]) -> List<Point> {
  List.filled_by(readings.size, day => Point { day, reading: readings[day] })
}

type Day = Int where 1 <= it <= 12

test "the trend is tested on each day's lowest result, and on its highest" (
  taken: List<(Day, Small?)>,
) {
  var lowest = List<Reading>(), highest = List<Reading>()
  for day in 1..=12 {
    outcomes = taken.filter(each => each.0 == day).map(each => each.1)
    results = outcomes.filter_map(outcome => outcome)
    if results.is_empty() and not outcomes.is_empty() {
      lowest.push(:rejected)
      highest.push(:rejected)
    }

    values = results.map(small => small.value)
    (some(low), some(high)) = (values.min(), values.max()) else continue
    nondetect = results.filter(small => not small.is_detected).max_by(small => small.value)
    is_high_detected = results.has(Small { value: high, is_detected: true })
    lowest.push(nondetect.map(small => small.reading()) else :detected(F64(low)))
    highest.push(Small { value: high, is_detected: is_high_detected }.reading())
  }

  review = of(taken.map(((day, small)) => on_day(day, or_rejected(small))), 3.0, 0.3)
  expect review.lowest == trend_of(daily(lowest), [], 0.3)
  expect review.highest == trend_of(daily(highest), [], 0.3)
}

test "a rejected result's number changes nothing but its own line" (
  kept: List<(Day, Small)>,
  rejected: List<(Day, Small?)>,
) {
  samples = kept.map(((day, small)) => on_day(day, small.reading()))
  numbered = rejected.map(((day, small)) => reject(on_day(day, or_rejected(small))))
  emptied = rejected.map(((day, _)) => reject(on_day(day, :rejected)))
  review = of(numbered + samples, 3.0, 0.3)
  expect review.lists.rejected.size == rejected.size
  other = of(samples + emptied, 3.0, 0.3)
  expect review
    == Review { ..other, lists: Lists { ..other.lists, rejected: review.lists.rejected } }
}

test "the limit check alone gives the lists of a whole review" (taken: List<(Day, Small?)>) {
  samples = taken.map(((day, small)) => on_day(day, or_rejected(small)))
  expect limit_check.of(samples, 3.0) == of(samples, 3.0, 0.3).lists
}

// Draws this many wells, the same ones on every run, and returns their verdicts.
fn verdicts(wells: Size, draw: fn(edit random.Rng) -> List<Sample>) -> List<Verdict> {
  var rng = random.new(2027)
  List.filled_by(wells, _ => of(draw(edit rng), 1000.0, 0.05).verdict)
}

fn count_alarms(wells: Size, draw: fn(edit random.Rng) -> List<Sample>) -> Size {
  verdicts(wells, draw).count(verdict => verdict is :increasing | :decreasing)
}

type Schedule = always_two | second_added | second_dropped | grows | irregular | busy_middle

fn Schedule.samples_on_date(self, progress: F64, edit rng: random.Rng) -> Int {
  match self {
    :always_two => 2
    :second_added => if progress < 0.5 { 1 } else { 2 }
    :second_dropped => if progress < 0.5 { 2 } else { 1 }
    :grows => 1 + (progress * 8.0).to_int_clamped(0, 8)
    :irregular => 1 + rng.below(4)
    :busy_middle => if 0.25 < progress < 0.75 { 6 } else { 1 }
  }
}

// Draws a well whose true concentrations are spread evenly over a range of 100, which moves up by
// `rise` from the first date to the last.
fn Schedule.draw_well(
  self,
  laboratory: Laboratory,
  dates: Size,
  rise: F64,
  edit rng: random.Rng,
) -> List<Sample> {
  var samples = List<Sample>()
  for day in 0..dates {
    progress = F64(day) / F64(dates)
    for _ in 0..@samples_on_date(progress, edit rng) {
      truth = F64(1 + rng.below(100)) + rise * progress
      samples.push(on_day(day + 1, laboratory.measure(truth, progress)))
    }
  }

  samples
}

test "noisy wells with no trend raise few false alarms, however many samples a date has" {
  (schedule, laboratory, dates) = (each(Schedule.all), each(Laboratory.all), each(12, 30))
  alarms = count_alarms(1000, (edit rng) => schedule.draw_well(laboratory, dates, 0.0, edit rng))

  // One well in twenty is 50, and the standard error of that count is 7.
  expect alarms <= 70
}

// Each is a well's history, in periods of equal length. A period lists the detection limit of each
// sample that's taken on one of its dates.
const mixed_limits: List<List<List<Int>>> = [
  [[1, 1], [1, 90]],
  [[1, 1], [1, 90, 90, 90]],
  [[1, 1], [1, 70, 70, 70, 70]],
  [[1, 20], [20, 90, 90, 90]],
  [[90, 90], [1, 10, 10, 90, 90], [1, 1, 1, 10, 10]],
]

test "noisy wells with no trend raise few false alarms when a date's detection limits differ" {
  history = mixed_limits[each(0..mixed_limits.size)]
  periods = if each(false, true) { history.reversed() } else { history }
  dates = 240
  alarms = count_alarms(200, (edit rng) => {
    var samples = List<Sample>()
    for at in 0..dates {
      date = time.Date.of(2000 + at / 12, 1 + at % 12, 1) else panic("the first of a month")
      for limit in periods[at * periods.size / dates] {
        truth = 1 + rng.below(100)
        reported: Reported = if truth < limit { :below(F64(limit)) } else { :detected(F64(truth)) }
        samples.push(Sample { date, reported })
      }
    }

    samples
  })

  // One well in twenty is 10, and the standard error of that count is 3.
  expect alarms <= 19
}

// A laboratory writes its nondetects at its reporting limit. But it may see traces below that,
// which it flags as estimates.
data Practice { sees_from: Int, reporting_limit: Int }

fn Practice.report(self, date: time.Date, truth: Int) -> Sample {
  if truth < @sees_from {
    return Sample { date, reported: :below(F64(@reporting_limit)) }
  }

  qualifier: Meaning = if truth < @reporting_limit { :estimated } else { :plain }
  Sample { date, reported: :detected(F64(truth)), qualifier }
}

// Draws a history of two or three periods, whose reporting limits rise. Some are above every
// result.
fn draw_practices(is_sensitivity_fixed: Bool, edit rng: random.Rng) -> List<Practice> {
  lowest = 10 + rng.below(50)
  var practices = List<Practice>(), reporting_limit = lowest
  for _ in 0..2 + rng.below(2) {
    sees_from = if is_sensitivity_fixed { lowest } else { 1 + rng.below(reporting_limit) }
    practices.push(Practice { sees_from, reporting_limit })
    reporting_limit += rng.below(60)
  }

  practices
}

test "noisy wells with no trend raise few false alarms with estimates below a changing limit" {
  (dates, samples_on_a_date) = each((20, 1), (80, 1), (40, 2))
  is_sensitivity_fixed = each(true, false)
  is_falling = each(false, true)
  alarms = count_alarms(1000, (edit rng) => {
    var periods = draw_practices(is_sensitivity_fixed, edit rng), samples = List<Sample>()
    if is_falling { periods.reverse() }
    for at in 0..dates {
      date = time.Date.of(1940 + at, 1, 1) else panic("the first of a year")
      for _ in 0..samples_on_a_date {
        samples.push(periods[at * periods.size / dates].report(date, 1 + rng.below(100)))
      }
    }

    samples
  })

  // One well in twenty is 50, and the standard error of that count is 7.
  expect alarms <= 70
}

test "a real rise is still found when dates have several samples" {
  schedule = each(Schedule.all)
  found = verdicts(1000, (edit rng) => schedule.draw_well(:unchanged, 30, 150.0, edit rng))
  expect found.count(verdict => verdict is :increasing) >= 950
}
