// One result for one well and contaminant, with its date.
import time
import ./qualifiers { Meaning }
import ./reading { Concentration, Reading }

pub data Sample { date: time.Date, reported: Reading, qualifier: Meaning = :plain }

// What the counts and the trend go by. A rejected result's number is only ever shown.
pub fn Sample.reading(self) -> Reading {
  claim if @qualifier is :rejected { result is :unknown } else { identical(result, @reported) }

  if @qualifier is :rejected { :unknown } else { @reported }
}

// Returns its number if that's an estimate. A nondetect is none, even if it's flagged as one.
pub fn Sample.estimate(self) -> Concentration? {
  claim (result is not none) == (@qualifier is :estimated and @reading() is :detected(_))

  if @qualifier is :estimated and @reported is :detected(value) { value } else { none }
}

pub fn dates_of(samples: [Sample]) -> List<time.Date> { samples.map(sample => sample.date) }

pub spec fn Sample.day(self) -> Int { @date.day_number() }
