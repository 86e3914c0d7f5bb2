// All that a trend test knows of a sample. It has no qualifier, and no rejected result's number.
import ./reading { Reading }
import ./sample { Sample }

// The day is its date's day number.
pub data Point { day: Int, reading: Reading }

pub fn points_of(samples: [Sample]) -> List<Point> {
  claim result.size == samples.size and every at, sample in samples {
    result[at].day == sample.day() and identical(result[at].reading, sample.reading())
  }

  samples.map(sample => Point { day: sample.date.day_number(), reading: sample.reading() })
}

pub fn readings_of(points: [Point]) -> List<Reading> {
  claim result.size == points.size
  claim every at, point in points { result[at] == point.reading }

  points.map(point => point.reading)
}

pub fn by_date(points: [Point]) -> List<Point> {
  claim is_permutation(result, points) and is_oldest_first(result)

  points.sorted_by(point => point.day)
}

// The terms that the claims use.

pub spec fn is_oldest_first(points: [Point]) -> Bool {
  every later in 0..points.size {
    every earlier in 0..later { points[earlier].day <= points[later].day }
  }
}
