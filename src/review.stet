// Checks the samples of one well and contaminant against the limit, and for a trend.
import time
import ./reading { Reading }
import ./standing { Limit, Standing }
import ./trend { Alpha, Trend, Verdict }

pub data Sample { date: time.Date, reading: Reading }

pub data Review {
  over: List<Sample>,          // Oldest first.
  inconclusive: List<Sample>,  // Oldest first.
  lowest: Trend,               // The test of each date's lowest result.
  highest: Trend,              // The test of each date's highest result.
  verdict: Verdict,
}

// The samples may be in any order.
pub fn of(samples: [Sample], limit: Limit, alpha: Alpha) -> Review {
  // A sample is listed as many times as it was given, or not at all.
  claim is_permutation(
    result.over,
    samples.filter(sample => sample.reading is :detected(value) and value > limit),
  )

  claim is_permutation(
    result.inconclusive,
    samples.filter(sample => sample.reading is :below(bound) and bound > limit),
  )

  claim is_oldest_first(result.over) and is_oldest_first(result.inconclusive)

  // Changing detection limits alone never produce a trend: there's none if one unchanging
  // concentration could have given every result.
  claim every truth: F64 {
    if samples.all(sample => sample.reading.allows(truth)) {
      result.verdict is not :increasing | :decreasing
    }
  }

  in_order = by_date_and_rank(samples)
  lows = one_per_date(in_order, :lowest)
  highs = one_per_date(in_order, :highest)
  highest = trend.assess(highs, alpha)
  lowest = if lows == highs { highest } else { trend.assess(lows, alpha) }

  Review {
    over: with_standing(in_order, limit, :over),
    inconclusive: with_standing(in_order, limit, :inconclusive),
    lowest,
    highest,
    verdict: agreed(lowest.verdict, highest.verdict),
  }
}

spec fn is_oldest_first(samples: [Sample]) -> Bool {
  every later in 0..samples.size {
    every earlier in 0..later {
      samples[earlier].date.day_number() <= samples[later].date.day_number()
    }
  }
}

fn by_date_and_rank(samples: [Sample]) -> List<Sample> {
  claim is_permutation(result, samples)
  claim is_oldest_first(result)

  samples.sorted_by(sample => (sample.date.day_number(), sample.reading.rank()))
}

fn with_standing(samples: [Sample], limit: Limit, wanted: Standing) -> List<Sample> {
  claim if is_oldest_first(samples) { is_oldest_first(result) }

  samples.filter(sample => standing.of(sample.reading, limit) == wanted)
}

type End = lowest | highest

// Samples from one date have no order in time, and duplicates aren't separate evidence. So a test
// gets one reading for each date, which is the first or the last by rank.
fn one_per_date(in_order: [Sample], end: End) -> List<Reading> {
  claim every kept in result {
    any sample in in_order { sample.reading == kept }
  }

  var readings = List<Reading>()
  for at, sample in in_order {
    neighbor = if end is :lowest { at - 1 } else { at + 1 }
    if in_order.get(neighbor)?.date != sample.date { readings.push(sample.reading) }
  }

  readings
}

// Taking more samples on a date raises its highest result and lowers its lowest, though the water
// is the same. So either test alone would mistake a change of schedule for a trend.
fn agreed(lowest: Verdict, highest: Verdict) -> Verdict {
  are_both_short = lowest is :insufficient(_) and highest is :insufficient(_)
  if lowest == highest or are_both_short { highest } else { :insufficient(:ends_disagree) }
}
