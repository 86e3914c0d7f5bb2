// Picks the one reading that stands for each date in a trend test.
import ./point { Point, is_oldest_first }
import ./reading { Reading }

pub type End = lowest | highest

// Points from one date have no order in time, and duplicates aren't separate evidence. So a test
// gets one reading for each date.
pub fn one_per_date(in_order: [Point], end: End) -> List<Point> {
  proved require is_oldest_first(in_order)
  claim has_rising_dates(result)
  claim every kept in result { in_order.has(kept) }

  // No date is left out, and none of its samples is a better choice than the one that's kept.
  claim every point in in_order {
    any kept in result { stands_for(kept, point, end) }
  }

  // The result that's kept fits whatever its date's lowest or highest concentration really was. So
  // a rise or a fall between two of them is a real one.
  claim every kept in result { fits_end(kept, end, in_order) }

  var picked = List<Point>()
  for at, point in in_order {
    invariant every kept in picked { in_order[..at].has(kept) }

    // The picks so far stand for every point so far.
    invariant every done in 0..at {
      any kept in picked { stands_for(kept, in_order[done], end) }
    }

    if picked.last()?.day != point.day {
      picked.push(point)
    } else if replaces(point.reading, picked[picked.size - 1].reading, end) {
      picked[picked.size - 1] = point
    }
  }

  picked
}

// A date's pick is its first or its last reading by rank, and a rejected one only if it has no
// other.
//
// But a nondetect could be below any other result, so a date that has one has no known lowest. It
// gets its highest nondetect. A lower one would fit too, but then a low concentration would show
// on that date more readily than a higher one, which on a long record looks like a trend.
fn replaces(other: Reading, kept: Reading, end: End) -> Bool {
  match (end, other, kept) {
    (:lowest, :detected(value), :detected(lowest)) => value < lowest
    (:lowest, :below(_), :detected(_)) => true
    (:lowest, :detected(_), :below(_)) => false
    else => other.rank() > kept.rank()
  }
}

// The terms that the claims use.

pub spec fn has_rising_dates(points: [Point]) -> Bool {
  every later in 0..points.size {
    every earlier in 0..later { points[earlier].day < points[later].day }
  }
}

spec fn stands_for(kept: Point, point: Point, end: End) -> Bool {
  kept.day == point.day and match end {
    :lowest => match (kept.reading, point.reading) {
      (_, :rejected) => true
      (:rejected, _) => false
      (:detected(value), :detected(other)) => value <= other
      (:detected(_), :below(_)) => false
      (:below(_), :detected(_)) => true
      (:below(bound), :below(other)) => bound >= other
    }
    :highest => is_no_higher(point.reading, kept.reading)
  }
}

// Results rank by their number, with <5 just under 5.
spec fn is_no_higher(a: Reading, b: Reading) -> Bool {
  match (a, b) {
    (:rejected, _) => true
    (_, :rejected) => false
    (:detected(first), :below(second)) => first < second
    (:detected(first), :detected(second)) => first <= second
    (:below(first), :detected(second) | :below(second)) => first <= second
  }
}

pub spec fn fits_end(kept: Point, end: End, points: [Point]) -> Bool {
  opaque
  every truth: F64 {
    if could_be_end(truth, end, kept.day, points) { kept.reading.allows(truth) }
  }
}

// Whether this could be the lowest, or the highest, of the true concentrations on that day: one
// sample could have had it, and no sample has to be beyond it. Rejected readings are left out,
// unless the day has nothing else.
pub spec fn could_be_end(truth: F64, end: End, day: Int, points: [Point]) -> Bool {
  is_blank = every point in points { point.day != day or point.reading is :rejected }
  is_possible = any point in points {
    point.day == day and point.reading is not :rejected and point.reading.allows(truth)
  }

  (is_blank or is_possible) and every point in points {
    point.day != day or match (end, point.reading) {
      (:lowest, :detected(value)) => truth <= value
      (:lowest, :below(bound)) => truth < bound
      (:highest, :detected(value)) => value <= truth
      (:highest, :below(_)) | (_, :rejected) => true
    }
  }
}
