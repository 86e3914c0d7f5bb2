// Keeps estimates below a detection limit from making a trend.
//
// A laboratory that estimates 2 below its limit of 5 writes <5 only for water that's lower still.
// Under a limit of 1, that water is certainly below the 2, but under 5 it isn't. So low results
// would count in one part of the record and not in another, which looks like a trend.
import ./point { Point, is_oldest_first }
import ./reading { Cutoff }
import ./sample { Sample }

// Returns the highest estimate that's below some nondetect's detection limit, if there is one.
pub fn cutoff_of(samples: [Sample]) -> Cutoff? {
  claim if result is some(cutoff) {
    any sample in samples {
      is_estimate_below_a_limit(sample, samples) and sample.reading() == :detected(cutoff)
    }
  }

  claim every sample in samples {
    if is_estimate_below_a_limit(sample, samples) and sample.reading() is :detected(value) {
      result is some(cutoff) and value <= cutoff
    }
  }

  limits = samples.filter_map(sample => sample.reading().detection_limit())
  highest_limit = try limits.max_by(limit => limit)
  estimates = samples.filter_map(sample => sample.estimate())
  Cutoff(try estimates.filter(value => value < highest_limit).max_by(value => value))
}

// Counts every result up to the cutoff as a nondetect.
pub fn censor(points: [Point], cutoff: Cutoff?) -> List<Point> {
  claim result.size == points.size and every at, point in points {
    result[at].day == point.day and identical(result[at].reading, point.reading.censored(cutoff))
  }

  claim is_blurred_copy(result, points)
  claim if is_oldest_first(points) { is_oldest_first(result) }

  points.map(point => Point { ..point, reading: point.reading.censored(cutoff) })
}

// The terms that the claims use.

spec fn is_estimate_below_a_limit(sample: Sample, samples: [Sample]) -> Bool {
  sample.qualifier is :estimated
    and sample.reading() is :detected(value)
    and any other in samples { other.reading() is :below(bound) and value < bound }
}

pub spec fn is_blurred_copy(counted: [Point], points: [Point]) -> Bool {
  are_backed_by(counted, points) and every point in points {
    any each in counted { is_blurred(each, point) }
  }
}

pub spec fn are_backed_by(counted: [Point], points: [Point]) -> Bool {
  every each in counted {
    any point in points { is_blurred(each, point) }
  }
}

// Whether it's the same result, or else a nondetect that allows all that the original does.
pub spec fn is_blurred(counted: Point, original: Point) -> Bool {
  counted.day == original.day and match (counted.reading, original.reading) {
    (:below(bound), :detected(value)) => value < bound
    (:below(bound), :below(other)) => other <= bound
    else => identical(counted.reading, original.reading)
  }
}
