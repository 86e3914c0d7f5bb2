// Checks the samples of one well and contaminant against the limit, and for a trend.
import time
import ./reading { Reading }
import ./standing { Limit }
import ./trend { Alpha, Trend }

pub data Sample { date: time.Date, reading: Reading }

pub data Review {
  over: List<Sample>,          // Oldest first.
  inconclusive: List<Sample>,  // Oldest first.
  trend: Trend,
}

// The samples may be in any order.
pub fn of(samples: [Sample], limit: Limit, alpha: Alpha) -> Review {
  claim every sample: Sample {
    result.over.has(sample) == (samples.has(sample) and standing.of(sample.reading, limit) is :over)
  }

  claim every sample: Sample {
    result.inconclusive.has(sample)
      == (samples.has(sample) and standing.of(sample.reading, limit) is :inconclusive)
  }

  // Changing detection limits alone never produce a trend: there's none if one unchanging
  // concentration could have given every result.
  claim every truth: F64 {
    if samples.all(sample => sample.reading.allows(truth)) {
      result.trend.verdict is not :increasing | :decreasing
    }
  }

  in_order = samples.sorted_by(sample => (sample.date.day_number(), sample.reading.rank()))
  daily = last_of_each_date(in_order)
  prove every kept in daily {
    any sample in samples { sample.reading == kept }
  }

  Review {
    over: in_order.filter(sample => standing.of(sample.reading, limit) is :over),
    inconclusive: in_order.filter(sample => standing.of(sample.reading, limit) is :inconclusive),
    trend: trend.assess(daily, alpha),
  }
}

// Samples from one date have no order in time, and duplicates aren't separate evidence. So the test
// gets one reading for each date. The last by rank is true of that day's highest concentration.
fn last_of_each_date(in_order: [Sample]) -> List<Reading> {
  claim every kept in result {
    any sample in in_order { sample.reading == kept }
  }

  var readings = List<Reading>()
  for at, sample in in_order {
    if in_order.get(at + 1)?.date != sample.date { readings.push(sample.reading) }
  }

  readings
}
