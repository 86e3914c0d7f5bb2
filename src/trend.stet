// Decides what a series of readings, one for each date and oldest first, says about a trend.
import ./chance { Chance, Level }
import ./pairs { Pairs }
import ./reading { Reading }

pub type Alpha = F64 where 0.0 < it < 1.0, "must be above 0 and below 1"

pub const min_usable_to_test = 4
pub const min_detected_to_test = 2

// Finding nothing reassures people, so it takes more data than finding a trend does.
pub const min_usable_for_no_trend = 8

pub type Verdict = increasing | decreasing | no_trend | insufficient(Shortage)

pub type Shortage =
  | too_few_to_test
  | too_few_for_no_trend
  | mostly_uncertain                // Nondetects hide the order of most pairs.
  | mostly_uncertain_with_rejected  // The same, but some date has only rejected results.
  | alpha_out_of_reach              // Even a steady rise wouldn't be significant.
  | nothing_recent                  // None of the latest dates is usable.
  | recent_skipped                  // None is, once the dates with only skipped rows count too.
  | recent_limits_high              // Those dates have only nondetects above most detected results.
  | ends_disagree                   // Each date's lowest and highest results differ in verdict.

pub data Trend {
  dates: Size,
  usable: Size,
  detected: Size,
  pairs: Pairs,
  variance: F64,
  chance: Chance,
  verdict: Verdict,
}

// Its "no trend" isn't final, since that also needs recent data: see recent.stet.
pub fn assess(readings: [Reading], alpha: Alpha) -> Trend {
  spec counts = result.pairs
  spec usable_dates = readings.count(each => is_usable(each, readings))
  spec detected_dates = readings.count(each => each is :detected(_))
  claim result.dates == readings.size
  claim result.usable == usable_dates and result.detected == detected_dates
  claim counts.are_those_of(readings)
  claim if counts.rises > 0 {
    any at in 0..readings.size { pairs.rises_to(readings, at) > 0 }
  }

  claim if counts.falls > 0 {
    any at in 0..readings.size { pairs.falls_to(readings, at) > 0 }
  }

  spec is_significant = usable_dates >= 4 and detected_dates >= 2 and result.chance.p <= alpha
  claim (result.verdict is :increasing) == (is_significant and counts.rises > counts.falls)
  claim (result.verdict is :decreasing) == (is_significant and counts.rises < counts.falls)

  // Too little usable data is never presented as a stable well, and nor is a significant score.
  // There are n * (n - 1) / 2 pairs, of which at most half may be uncertain.
  spec is_enough = usable_dates >= 8
    and detected_dates >= 2
    and 4 * pairs.uncertain_pairs(readings) <= readings.size * (readings.size - 1)
  claim (result.verdict is :no_trend | :insufficient(:alpha_out_of_reach))
    == (is_enough and not is_significant)

  // Nor are results that lean upward, unless they'd be significant with each fall turned to a rise.
  claim if result.verdict is :no_trend and counts.rises > counts.falls {
    chance.of_score(counts.rises + counts.falls, chance.levels(readings)).p <= alpha
  }

  usable = count_usable(readings)
  detected = count_detected(readings)
  compared = pairs.compare_all(readings)
  levels = chance.levels(readings)
  likelihood = chance.of_score(compared.score(), levels)

  verdict: Verdict = if usable < min_usable_to_test or detected < min_detected_to_test {
    :insufficient(:too_few_to_test)
  } else if likelihood.p <= alpha {
    if compared.score() > 0 { :increasing } else { :decreasing }
  } else if usable < min_usable_for_no_trend {
    :insufficient(:too_few_for_no_trend)
  } else if compared.uncertain > compared.rises + compared.falls + compared.ties {
    has_rejected = readings.has(:rejected)
    :insufficient(if has_rejected { :mostly_uncertain_with_rejected } else { :mostly_uncertain })
  } else if chance_of_steady_rise(levels).p > alpha {
    // The record is too short for this significance level, even if none of its results were tied.
    :insufficient(:alpha_out_of_reach)
  } else if compared.score() > 0 and not could_be_significant(compared, levels, alpha) {
    // It's long enough, but so tied that no order of it is a trend. That's no reason to doubt flat
    // or falling results, but these lean upward, and the test couldn't have said so.
    :insufficient(:alpha_out_of_reach)
  } else {
    :no_trend
  }

  Trend {
    dates: readings.size,
    usable,
    detected,
    pairs: compared,
    variance: chance.variance(levels),
    chance: likelihood,
    verdict,
  }
}

// What README.md calls usable: detected, or a nondetect whose detection limit some result reaches.
pub spec fn is_usable(reading: Reading, readings: [Reading]) -> Bool {
  match reading {
    :detected(_) => true
    :below(bound) => any other in readings { other is :detected(value) and value >= bound }
    :rejected => false
  }
}

pub fn count_detected(readings: [Reading]) -> Size { readings.count(each => each is :detected(_)) }

// A nondetect that isn't certainly below any other reading tells the test nothing.
fn count_usable(readings: [Reading]) -> Size {
  claim result == readings.count(each => is_usable(each, readings))

  readings.count(each => {
    each is :detected(_) or readings.any(other => each.is_certainly_below(other))
  })
}

// The p-value that these readings would get if every ordered or tied pair were a rise. Ties count
// because equal measurements are evidence that nothing changed, which uncertain pairs are not.
fn chance_of_steady_rise(levels: [Level]) -> Chance {
  untied = levels.flat_map(level => {
    List.filled_by(level.tied, at => Level { tied: 1, below: level.below + at })
  })

  chance.of_score(chance.ordered_pairs(untied), untied)
}

// Whether any order of these readings is significant, with their ties left tied. None has a lower
// p-value than the rising order, where each pair whose order is certain is a rise.
fn could_be_significant(compared: Pairs, levels: [Level], alpha: Alpha) -> Bool {
  chance.of_score(compared.rises + compared.falls, levels).p <= alpha
}

// Whatever the detection limits were, a trend needs a real change in that direction. So a well
// whose true concentration never changes has neither trend.
pub proof fn a_trend_needs_a_real_change(readings: [Reading], truths: [F64], alpha: Alpha) {
  require truths.size == readings.size
  require every at in 0..readings.size { readings[at].allows(truths[at]) }

  claim if assess(readings, alpha) returns trend {
    match trend.verdict {
      :increasing => any later in 0..truths.size { truths[..later].any(was => was < truths[later]) }
      :decreasing => any later in 0..truths.size { truths[..later].any(was => was > truths[later]) }
      :no_trend | :insufficient(_) => true
    }
  }

  // Each pair that's counted is a real change. Saying so keeps the proof quick.
  prove every at in 0..readings.size {
    (pairs.rises_to(readings, at) == 0 or truths[..at].any(was => was < truths[at]))
      and (pairs.falls_to(readings, at) == 0 or truths[..at].any(was => was > truths[at]))
  }
}
