// The Mann-Kendall score: compares every pair of readings, in time order.
import ./reading { Reading }

pub data Pairs {
  rises: Size = 0,
  falls: Size = 0,
  ties: Size = 0,       // Both were detected, at the same value.
  uncertain: Size = 0,  // A nondetect hides the order.
}

pub fn Pairs.score(self) -> Int { @rises - @falls }

pub fn compare_all(readings: [Reading]) -> Pairs {
  claim result.rises == range_list(0, readings.size).sum(at => rises_to(readings, at))
  claim result.falls == range_list(0, readings.size).sum(at => falls_to(readings, at))
  claim if result.rises > 0 {
    any at in 0..readings.size { rises_to(readings, at) > 0 }
  }

  claim if result.falls > 0 {
    any at in 0..readings.size { falls_to(readings, at) > 0 }
  }

  // A concentration that never changes scores nothing, whatever the detection limits were.
  claim every truth: F64 {
    if readings.all(each => each.allows(truth)) { result.rises == 0 and result.falls == 0 }
  }

  var pairs = Pairs {}
  for at, later in readings {
    invariant pairs.rises == range_list(0, at).sum(done => rises_to(readings, done))
    invariant pairs.falls == range_list(0, at).sum(done => falls_to(readings, done))

    before = readings[..at]
    rises = before.count(earlier => earlier.is_certainly_below(later))
    falls = before.count(earlier => later.is_certainly_below(earlier))
    ties = if later is :detected(_) { before.count(earlier => earlier == later) } else { 0 }
    pairs.rises += rises
    pairs.falls += falls
    pairs.ties += ties
    pairs.uncertain += at - rises - falls - ties
  }

  pairs
}

spec fn rises_to(readings: [Reading], at: Int) -> Int {
  later = readings.get(at) else return 0
  readings[..at].count(earlier => earlier.is_certainly_below(later))
}

spec fn falls_to(readings: [Reading], at: Int) -> Int {
  later = readings.get(at) else return 0
  readings[..at].count(earlier => later.is_certainly_below(earlier))
}
