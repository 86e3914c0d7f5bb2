// How one reading compares with its contaminant's allowed limit.
import ./reading { Reading }

// A limit of 0 means that any amount is too much.
pub type Limit = F64 where it >= 0.0

pub type Standing = within | over | inconclusive | rejected

pub fn of(reading: Reading, limit: Limit) -> Standing {
  claim (result is :over) == (reading is :detected(value) and value > limit)
  claim (result is :inconclusive) == (reading is :below(bound) and bound > limit)
  claim (result is :rejected) == (reading is :rejected)

  // Water that's really over the limit never passes, and water that isn't is never called over.
  claim every truth: F64 {
    if reading.allows(truth) {
      if truth > limit { result is not :within } else { result is not :over }
    }
  }

  match reading {
    :detected(value) => if value > limit { :over } else { :within }
    :below(detection_limit) => if detection_limit > limit { :inconclusive } else { :within }
    :rejected => :rejected
  }
}

expect of(:detected(5.0), 5.0) == :within
expect of(:detected(5.001), 5.0) == :over
expect of(:below(5.0), 5.0) == :within
expect of(:below(5.001), 5.0) == :inconclusive
expect of(:below(0.001), 0.0) == :inconclusive
expect of(:rejected, 5.0) == :rejected
