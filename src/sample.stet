// One result for one well and contaminant, with its date.
import time
import ./qualifiers { Meaning }
import ./reading { Concentration, Reading }
import ./reported { Reported }

pub data Sample { date: time.Date, reported: Reported, qualifier: Meaning = :plain }
  where reported is not :empty or qualifier is :rejected

// What the counts and the trend go by. A rejected result's number is only ever shown.
pub fn Sample.reading(self) -> Reading {
  claim (result is :rejected) == (@qualifier is :rejected)
  claim if result is :detected(value) { identical(@reported, Reported.detected(value)) }
  claim if result is :below(bound) { identical(@reported, Reported.below(bound)) }

  if @qualifier is :rejected { :rejected } else { @reported.at_face_value() }
}

// Returns its number if that's an estimate. A nondetect's isn't, however it's flagged.
pub fn Sample.estimate(self) -> Concentration? {
  claim (result is not none) == (@qualifier is :estimated and @reading() is :detected(_))

  if @qualifier is :estimated and @reported is :detected(value) { value } else { none }
}

pub fn dates_of(samples: [Sample]) -> List<time.Date> { samples.map(sample => sample.date) }

pub spec fn Sample.day(self) -> Int { @date.day_number() }
