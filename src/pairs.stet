// The Mann-Kendall score: compares every pair of readings, in time order.
import ./reading { Reading }

pub data Pairs {
  rises: Size = 0,
  falls: Size = 0,
  ties: Size = 0,       // Both were detected, at the same value.
  uncertain: Size = 0,  // A nondetect or a rejected reading hides the order.
}

pub fn Pairs.score(self) -> Int { @rises - @falls }

pub fn compare_all(readings: [Reading]) -> Pairs {
  claim result.are_those_of(readings)

  // Each pair is counted once.
  claim 2 * (result.rises + result.falls + result.ties + result.uncertain)
    == readings.size * (readings.size - 1)

  claim if result.rises > 0 {
    any at in 0..readings.size { rises_to(readings, at) > 0 }
  }

  claim if result.falls > 0 {
    any at in 0..readings.size { falls_to(readings, at) > 0 }
  }

  // A concentration that never changes scores nothing, whatever the detection limits were.
  claim every truth: F64 {
    if readings.all(each => each.allows(truth)) { result.rises == 0 and result.falls == 0 }
  }

  var pairs = Pairs {}
  for at, later in readings {
    invariant pairs.rises == range_list(0, at).sum(done => rises_to(readings, done))
    invariant pairs.falls == range_list(0, at).sum(done => falls_to(readings, done))
    invariant pairs.ties == range_list(0, at).sum(done => ties_to(readings, done))
    invariant pairs.uncertain == range_list(0, at).sum(done => uncertain_to(readings, done))
    invariant 2 * (pairs.rises + pairs.falls + pairs.ties + pairs.uncertain) == at * (at - 1)

    before = readings[..at]
    rises = before.count(earlier => earlier.is_certainly_below(later))
    falls = before.count(earlier => later.is_certainly_below(earlier))
    ties = if later is :detected(_) { before.count(earlier => earlier == later) } else { 0 }
    proof each_pair_is_of_one_kind(before, later)
    prove ties == ties_to(readings, at)
    prove at - rises - falls - ties == uncertain_to(readings, at)
    pairs.rises += rises
    pairs.falls += falls
    pairs.ties += ties
    pairs.uncertain += at - rises - falls - ties
  }

  pairs
}

pub spec fn Pairs.are_those_of(self, readings: [Reading]) -> Bool {
  @rises == range_list(0, readings.size).sum(at => rises_to(readings, at))
    and @falls == range_list(0, readings.size).sum(at => falls_to(readings, at))
    and @ties == range_list(0, readings.size).sum(at => ties_to(readings, at))
    and @uncertain == uncertain_pairs(readings)
}

pub spec fn rises_to(readings: [Reading], at: Int) -> Int {
  later = readings.get(at) else return 0
  readings[..at].count(earlier => earlier.is_certainly_below(later))
}

pub spec fn falls_to(readings: [Reading], at: Int) -> Int {
  later = readings.get(at) else return 0
  readings[..at].count(earlier => later.is_certainly_below(earlier))
}

spec fn ties_to(readings: [Reading], at: Int) -> Int {
  later = readings.get(at) else return 0
  readings[..at].count(earlier => is_tied(earlier, later))
}

spec fn uncertain_to(readings: [Reading], at: Int) -> Int {
  later = readings.get(at) else return 0
  readings[..at].count(earlier => is_uncertain(earlier, later))
}

pub spec fn uncertain_pairs(readings: [Reading]) -> Int {
  range_list(0, readings.size).sum(at => uncertain_to(readings, at))
}

spec fn is_tied(a: Reading, b: Reading) -> Bool {
  a is :detected(first) and b is :detected(second) and first == second
}

// The code takes the uncertain pairs to be the ones left over. This says which they are.
spec fn is_uncertain(a: Reading, b: Reading) -> Bool {
  match (a, b) {
    (:detected(_), :detected(_)) => false
    (:detected(value), :below(bound)) | (:below(bound), :detected(value)) => value < bound
    (:below(_), :below(_)) | (:rejected, _) | (_, :rejected) => true
  }
}

proof fn each_pair_is_of_one_kind(before: [Reading], later: Reading) {
  claim before.size
    == before.count(earlier => earlier.is_certainly_below(later))
      + before.count(earlier => later.is_certainly_below(earlier))
      + before.count(earlier => is_tied(earlier, later))
      + before.count(earlier => is_uncertain(earlier, later))
}
