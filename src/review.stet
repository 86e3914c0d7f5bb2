// Checks the samples of one well and contaminant against the limit, and for a trend.
import time
import ./reading { Reading }
import ./standing { Limit }
import ./trend { Alpha, Trend, Verdict }

pub data Sample { date: time.Date, reading: Reading }

pub data Review {
  over: List<Sample>,          // Oldest first.
  inconclusive: List<Sample>,  // Oldest first.
  lowest: Trend,               // The test of each date's lowest result.
  highest: Trend,              // The test of each date's highest result.
  verdict: Verdict,
}

// The samples may be in any order.
pub fn of(samples: [Sample], limit: Limit, alpha: Alpha) -> Review {
  claim every sample: Sample {
    result.over.has(sample) == (samples.has(sample) and standing.of(sample.reading, limit) is :over)
  }

  claim every sample: Sample {
    result.inconclusive.has(sample)
      == (samples.has(sample) and standing.of(sample.reading, limit) is :inconclusive)
  }

  // Changing detection limits alone never produce a trend: there's none if one unchanging
  // concentration could have given every result.
  claim every truth: F64 {
    if samples.all(sample => sample.reading.allows(truth)) {
      result.verdict is not :increasing | :decreasing
    }
  }

  in_order = samples.sorted_by(sample => (sample.date.day_number(), sample.reading.rank()))
  lows = one_per_date(in_order, :lowest)
  highs = one_per_date(in_order, :highest)
  highest = trend.assess(highs, alpha)
  lowest = if lows == highs { highest } else { trend.assess(lows, alpha) }

  Review {
    over: in_order.filter(sample => standing.of(sample.reading, limit) is :over),
    inconclusive: in_order.filter(sample => standing.of(sample.reading, limit) is :inconclusive),
    lowest,
    highest,
    verdict: agreed(lowest.verdict, highest.verdict),
  }
}

type End = lowest | highest

// Samples from one date have no order in time, and duplicates aren't separate evidence. So a test
// gets one reading for each date, which is the first or the last by rank.
fn one_per_date(in_order: [Sample], end: End) -> List<Reading> {
  claim every kept in result {
    any sample in in_order { sample.reading == kept }
  }

  var readings = List<Reading>()
  for at, sample in in_order {
    neighbor = if end is :lowest { at - 1 } else { at + 1 }
    if in_order.get(neighbor)?.date != sample.date { readings.push(sample.reading) }
  }

  readings
}

// Taking more samples on a date raises its highest result and lowers its lowest, though the water
// is the same. So either test alone would mistake a change of schedule for a trend.
fn agreed(lowest: Verdict, highest: Verdict) -> Verdict {
  are_both_short = lowest is :insufficient(_) and highest is :insufficient(_)
  if lowest == highest or are_both_short { highest } else { :insufficient(:ends_disagree) }
}
