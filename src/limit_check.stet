// Lists the samples that don't pass as within their limit.
import ./sample { Sample }
import ./standing { Limit, Standing }

// Each list has the oldest first.
pub data Lists { over: List<Sample>, inconclusive: List<Sample>, rejected: List<Sample> }

// The samples may be in any order.
pub fn of(samples: [Sample], limit: Limit) -> Lists {
  claim result.are_those_of(samples, limit)
  claim every sample in samples {
    if sample.qualifier is :rejected { result.rejected.has(sample) }
  }

  claim every sample in samples {
    result.has(sample) or standing.of(sample.reading(), limit) is :within
  }

  Lists {
    over: in_order(with_standing(samples, limit, :over)),
    inconclusive: in_order(with_standing(samples, limit, :inconclusive)),
    rejected: in_order(with_standing(samples, limit, :rejected)),
  }
}

fn with_standing(samples: [Sample], limit: Limit, wanted: Standing) -> List<Sample> {
  samples.filter(sample => standing.of(sample.reading(), limit) == wanted)
}

// A date's results rank by what was reported, so rejected ones have the order that they'd have if
// they counted.
fn in_order(take samples: List<Sample>) -> List<Sample> {
  claim is_permutation(result, old samples) and is_oldest_first(result)

  // Two stable sorts are quicker than one that has both keys.
  samples.sort_by(sample => sample.reported.at_face_value().rank())
  samples.sort_by_int(sample => sample.date.day_number())
  samples
}

// The terms that the claims use.

// A sample is listed as many times as it was given, or not at all.
pub spec fn Lists.are_those_of(self, samples: [Sample], limit: Limit) -> Bool {
  over = samples.filter(sample => sample.reading() is :detected(value) and value > limit)
  inconclusive = samples.filter(sample => sample.reading() is :below(bound) and bound > limit)
  rejected = samples.filter(sample => sample.reading() is :rejected)
  is_permutation(@over, over)
    and is_oldest_first(@over)
    and is_permutation(@inconclusive, inconclusive)
    and is_oldest_first(@inconclusive)
    and is_permutation(@rejected, rejected)
    and is_oldest_first(@rejected)
}

pub spec fn Lists.has(self, sample: Sample) -> Bool {
  @over.has(sample) or @inconclusive.has(sample) or @rejected.has(sample)
}

spec fn is_oldest_first(samples: [Sample]) -> Bool {
  every later in 0..samples.size {
    every earlier in 0..later { samples[earlier].day() <= samples[later].day() }
  }
}
