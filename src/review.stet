// Checks the samples of one well and contaminant against the limit, and for a trend.
part proofs/review

import time
import ./limit_check { Lists }
import ./pairs
import ./reading { Cutoff, Reading }
import ./sample { Sample }
import ./standing { Limit }
import ./trend { Alpha, Trend, Verdict }

pub data Review {
  lists: Lists,
  cutoff: Cutoff?,  // Both tests count the results up to this as nondetects.
  lowest: Trend,    // The test of each date's lowest result.
  highest: Trend,   // The test of each date's highest result.
  verdict: Verdict,
}

// The samples may be in any order, and so may the dates of the rows that were skipped.
pub fn of(samples: [Sample], limit: Limit, alpha: Alpha, skipped: [time.Date] = []) -> Review {
  claim result.lists.are_those_of(samples, limit)

  // Changing detection limits alone never produce a trend: there's none if one unchanging
  // concentration could have given every result.
  claim every truth: F64 {
    if samples.all(sample => sample.reading().allows(truth)) {
      result.verdict is not :increasing | :decreasing
    }
  }

  // Nor is there one if every date's lowest concentration could have been the same, or its highest.
  claim if could_be_steady(:lowest, samples) or could_be_steady(:highest, samples) {
    result.verdict is not :increasing | :decreasing
  }

  // Too little usable data is never presented as a stable well, however many samples share a date.
  claim match result.verdict {
    :no_trend => usable_dates(samples) >= 8 and detected_dates(samples) >= 2
    :increasing | :decreasing => usable_dates(samples) >= 4 and detected_dates(samples) >= 2
    :insufficient(_) => true
  }

  // Nor is a well with nothing usable on its last three dates.
  claim if result.verdict is :no_trend { has_recent_usable_sample(samples, skipped) }

  // A rise or a fall needs two samples, from different dates, that are certainly in that order.
  claim if result.verdict is :increasing { has_certain_rise(samples) }
  claim if result.verdict is :decreasing { has_certain_fall(samples) }

  // A well gets a verdict exactly when its lowest and its highest results both give it. But it
  // never has no trend if its last three dates have only skipped rows, rejected results, or
  // nondetects above most of its detected results.
  claim identical(result.cutoff, cutoff_of(samples))
  spec sorted = censor(by_date_and_rank(samples), result.cutoff)
  spec days = recent_days(samples, skipped)
  claim identical(result.lowest, trend_of(one_per_date(sorted, :lowest), days, alpha))
  claim identical(result.highest, trend_of(one_per_date(sorted, :highest), days, alpha))
  claim every verdict: Verdict {
    verdict is :insufficient(_)
      or (result.verdict == verdict)
        == (result.lowest.verdict == verdict
          and result.highest.verdict == verdict
          and (verdict is not :no_trend or has_recent_sensitive_sample(samples, skipped)))
  }

  lists = limit_check.of(samples, limit)
  cutoff = cutoff_of(samples)
  counted = censor(by_date_and_rank(samples), cutoff)
  lows = one_per_date(counted, :lowest)
  highs = one_per_date(counted, :highest)
  recent = recent_days(samples, skipped)
  highest = trend_of(highs, recent, alpha)
  lowest = if lows == highs { highest } else { trend_of(lows, recent, alpha) }
  prove if lows == highs { identical(lows, highs) }
  prove are_backed_by(highs, samples)
  proof counted_dates_are_real(highs, samples)
  proof recent_dates_are_real(highs, recent, samples, skipped)
  proof recent_limits_are_real(recent, samples, skipped)
  proof counted_changes_are_real(highs, samples)
  proof a_steady_end_has_no_changes(lows, :lowest, counted, samples)
  proof a_steady_end_has_no_changes(highs, :highest, counted, samples)
  proof unchanging_water_is_steady(samples)

  // Neither test counts every detected result, so the recent detection limits could pass both and
  // still be above most of the well's.
  of_both = agreed(lowest.verdict, highest.verdict)
  Review { lists, cutoff, lowest, highest, verdict: confirm(of_both, recent, samples) }
}

fn by_date_and_rank(samples: [Sample]) -> List<Sample> {
  claim is_permutation(result, samples)
  claim is_oldest_first(result) and is_each_date_ranked(result)

  samples.sorted_by(sample => (sample.date.day_number(), sample.reading().rank()))
}

// A laboratory that estimates 2 below its limit of 5 writes <5 only for water that's lower still.
// Under a limit of 1, that water is certainly below the 2, but under 5 it isn't. So low results
// would count in one part of the record and not in another, which looks like a trend.
//
// Returns the highest estimate that's below some nondetect's detection limit, if there is one.
fn cutoff_of(samples: [Sample]) -> Cutoff? {
  claim if result is some(cutoff) {
    any sample in samples {
      is_estimate_below_a_limit(sample, samples) and sample.reading() == :detected(cutoff)
    }
  }

  claim every sample in samples {
    if is_estimate_below_a_limit(sample, samples) and sample.reading() is :detected(value) {
      result is some(cutoff) and value <= cutoff
    }
  }

  limits = samples.filter_map(sample => sample.reading().detection_limit())
  highest_limit = try limits.max_by(limit => limit)
  estimates = samples.filter_map(sample => sample.estimate())
  Cutoff(try estimates.filter(value => value < highest_limit).max_by(value => value))
}

// Returns the samples as the trend counts them.
fn censor(samples: [Sample], cutoff: Cutoff?) -> List<Sample> {
  claim result.size == samples.size and every at, sample in samples {
    result[at].date == sample.date
      and identical(result[at].reading(), sample.reading().censored(cutoff))
  }

  claim is_blurred_copy(result, samples)
  claim if is_oldest_first(samples) { is_oldest_first(result) }
  claim if is_each_date_ranked(samples) { is_each_date_ranked(result) }

  samples.map(sample => Sample { date: sample.date, reported: sample.reading().censored(cutoff) })
}

type End = lowest | highest

// Samples from one date have no order in time, and duplicates aren't separate evidence. So a test
// gets one reading for each date, which is the first or the last by rank.
//
// But a nondetect could be below any other result, so a date that has one has no known lowest. It
// gets its highest nondetect. A lower one would fit too, but then a low concentration would show
// on that date more readily than a higher one, which on a long record looks like a trend.
//
// An unknown reading ranks first, and is kept only if its date has nothing else.
fn one_per_date(in_order: [Sample], end: End) -> List<Sample> {
  proved require is_oldest_first(in_order), is_each_date_ranked(in_order)
  claim has_rising_dates(result)
  claim every kept in result { in_order.has(kept) }

  // No date is left out, and none of its samples is a better choice than the one that's kept.
  claim every sample in in_order {
    any kept in result { stands_for(kept, sample, end) }
  }

  // The result that's kept fits whatever its date's lowest or highest concentration really was. So
  // a rise or a fall between two of them is a real one.
  claim every kept in result { fits_end(kept, end, in_order) }

  var picked = List<Sample>()
  for at, sample in in_order {
    invariant every kept in picked { in_order[..at].has(kept) }
    invariant every done in 0..at {
      any kept in picked { stands_for(kept, in_order[done], end) }
    }

    if picked.last()?.date.day_number() != sample.date.day_number() {
      picked.push(sample)
    } else if end is :highest
        or sample.reading() is :below(_)
        or picked[picked.size - 1].reading() is :unknown {
      picked[picked.size - 1] = sample
    }
  }

  picked
}

// Returns the day numbers of a well's last three dates.
fn recent_days(samples: [Sample], skipped: [time.Date]) -> List<Int> {
  claim every sample in samples {
    result.has(sample.day()) == is_recent(sample.day(), samples, skipped)
  }

  latest(samples.map(sample => sample.date.day_number()) + skipped.map(date => date.day_number()))
}

fn latest(days: [Int]) -> List<Int> {
  claim every day in days { result.has(day) == not has_three_after(day, days) }

  var different = days.sorted()
  different.dedup()
  prove every at in 0..different.size - 3 {
    different[at] < different[at + 1] < different[at + 2] < different[at + 3]
      and has_three_after(different[at], days)
  }

  different.last_items(trend.recent_dates)
}

fn readings_on(days: [Int], samples: [Sample]) -> List<Reading> {
  claim every sample in samples {
    if days.has(sample.day()) { result.has(sample.reading()) }
  }

  claim every each in result {
    any sample in samples { days.has(sample.day()) and sample.reading() == each }
  }

  readings_of(samples.filter(sample => days.has(sample.date.day_number())))
}

// Withdraws "no trend" unless the samples from the recent days support it.
fn confirm(verdict: Verdict, recent: [Int], samples: [Sample]) -> Verdict {
  claim if verdict is :no_trend and not has_sensitive_on(recent, samples) {
    result is :insufficient(_)
  } else {
    result == verdict
  }

  claim if result is :no_trend { has_usable_on(recent, samples) }

  readings = readings_of(samples)
  prove identical(readings, samples.map(sample => sample.reading()))
  trend.confirm(verdict, readings_on(recent, samples), readings)
}

// Runs one of the two tests, on one sample for each date.
fn trend_of(picked: [Sample], recent: [Int], alpha: Alpha) -> Trend {
  // The recent dates change no figure.
  spec plain = trend.assess(readings_of(picked), alpha)
  claim identical(result, Trend { ..plain, verdict: result.verdict })
  claim result.verdict == confirm(plain.verdict, recent, picked)

  spec tested = picked.map(kept => kept.reading())
  spec usable = tested.count(each => trend.is_usable(each, tested))
  spec detected = tested.count(each => each is :detected(_))
  claim match result.verdict {
    :no_trend => usable >= 8 and detected >= 2 and has_usable_on(recent, picked)
    :increasing => usable >= 4 and detected >= 2 and counts_a_rise(picked)
    :decreasing => usable >= 4 and detected >= 2 and counts_a_fall(picked)
    :insufficient(_) => true
  }

  readings = readings_of(picked)
  prove identical(readings, tested)
  found = trend.assess(readings, alpha)
  Trend { ..found, verdict: confirm(found.verdict, recent, picked) }
}

fn readings_of(samples: [Sample]) -> List<Reading> {
  claim result.size == samples.size
  claim every at, sample in samples { result[at] == sample.reading() }

  samples.map(sample => sample.reading())
}

// Taking more samples on a date raises its highest result and lowers its lowest, though the water
// is the same. So either test alone would mistake a change of schedule for a trend.
fn agreed(lowest: Verdict, highest: Verdict) -> Verdict {
  are_both_short = lowest is :insufficient(_) and highest is :insufficient(_)
  if lowest == highest or are_both_short { highest } else { :insufficient(:ends_disagree) }
}

// A rejected result's number never changes a count or a verdict. Nor does a qualifier that leaves
// a sample's reading as it was, except that an estimate can change the trend.
pub proof fn only_dates_and_readings_count(
  a: [Sample],
  b: [Sample],
  limit: Limit,
  alpha: Alpha,
  skipped: [time.Date],
) {
  require a.size == b.size
  require every at in 0..a.size {
    a[at].day() == b[at].day() and identical(a[at].reading(), b[at].reading())
  }

  claim if of(a, limit, alpha, skipped) returns first
      and of(b, limit, alpha, skipped) returns second {
    first.lists.over.size == second.lists.over.size
      and first.lists.inconclusive.size == second.lists.inconclusive.size
      and first.lists.rejected.size == second.lists.rejected.size
  }

  spec has_same_estimates = every at in 0..a.size { identical(a[at].estimate(), b[at].estimate()) }
  claim if has_same_estimates
      and of(a, limit, alpha, skipped) returns first
      and of(b, limit, alpha, skipped) returns second {
    identical(first.cutoff, second.cutoff)
      and identical(first.lowest, second.lowest)
      and identical(first.highest, second.highest)
      and first.verdict == second.verdict
  }

  the_same_readings_give_the_same_counts(a, b, limit)
  if has_same_estimates { the_same_estimates_give_the_same_cutoff(a, b) }
  the_same_dates_are_recent(a, b, skipped)
  the_same_readings_are_recent(a, b, recent_days(a, skipped))
  prove identical(readings_of(a), readings_of(b))
  alike_samples_give_the_same_picks(a, b, cutoff_of(a), :lowest)
  alike_samples_give_the_same_picks(a, b, cutoff_of(a), :highest)
}

// The terms that the claims use.

spec fn is_estimate_below_a_limit(sample: Sample, samples: [Sample]) -> Bool {
  sample.qualifier is :estimated
    and sample.reading() is :detected(value)
    and any other in samples { other.reading() is :below(bound) and value < bound }
}

spec fn is_oldest_first(samples: [Sample]) -> Bool {
  every later in 0..samples.size {
    every earlier in 0..later { samples[earlier].day() <= samples[later].day() }
  }
}

spec fn has_rising_dates(samples: [Sample]) -> Bool {
  every later in 0..samples.size {
    every earlier in 0..later { samples[earlier].day() < samples[later].day() }
  }
}

spec fn is_each_date_ranked(samples: [Sample]) -> Bool {
  every later in 0..samples.size {
    every earlier in 0..later {
      samples[earlier].day() != samples[later].day()
        or is_no_higher(samples[earlier].reading(), samples[later].reading())
    }
  }
}

// Results rank by their number, with <5 just under 5.
spec fn is_no_higher(a: Reading, b: Reading) -> Bool {
  match (a, b) {
    (:unknown, _) => true
    (_, :unknown) => false
    (:detected(first), :below(second)) => first < second
    (:detected(first), :detected(second)) => first <= second
    (:below(first), :detected(second) | :below(second)) => first <= second
  }
}

spec fn stands_for(kept: Sample, sample: Sample, end: End) -> Bool {
  kept.day() == sample.day() and match end {
    :lowest => match (kept.reading(), sample.reading()) {
      (_, :unknown) => true
      (:unknown, _) => false
      (:detected(value), :detected(other)) => value <= other
      (:detected(_), :below(_)) => false
      (:below(_), :detected(_)) => true
      (:below(bound), :below(other)) => bound >= other
    }
    :highest => is_no_higher(sample.reading(), kept.reading())
  }
}

// Whether this could be the lowest, or the highest, of the true concentrations on that day: one
// sample could have had it, and no sample has to be beyond it. Unknown readings are left out,
// unless the day has nothing else.
spec fn could_be_end(truth: F64, end: End, day: Int, samples: [Sample]) -> Bool {
  is_blank = every sample in samples { sample.day() != day or sample.reading() is :unknown }
  is_possible = any sample in samples {
    sample.day() == day and sample.reading() is not :unknown and sample.reading().allows(truth)
  }

  (is_blank or is_possible) and every sample in samples {
    sample.day() != day or match (end, sample.reading()) {
      (:lowest, :detected(value)) => truth <= value
      (:lowest, :below(bound)) => truth < bound
      (:highest, :detected(value)) => value <= truth
      (:highest, :below(_)) | (_, :unknown) => true
    }
  }
}

spec fn could_be_steady(end: End, samples: [Sample]) -> Bool {
  opaque
  any truth: F64 {
    every sample in samples { could_be_end(truth, end, sample.day(), samples) }
  }
}

spec fn fits_end(kept: Sample, end: End, samples: [Sample]) -> Bool {
  opaque
  every truth: F64 {
    if could_be_end(truth, end, kept.day(), samples) { kept.reading().allows(truth) }
  }
}

spec fn count_dates(samples: [Sample]) -> Int { Set.of(samples.map(sample => sample.day())).size }

spec fn usable_dates(samples: [Sample]) -> Int {
  readings = samples.map(sample => sample.reading())
  count_dates(samples.filter(sample => trend.is_usable(sample.reading(), readings)))
}

spec fn detected_dates(samples: [Sample]) -> Int {
  count_dates(samples.filter(sample => sample.reading() is :detected(_)))
}

pub spec fn has_recent_usable_sample(samples: [Sample], skipped: [time.Date]) -> Bool {
  opaque
  readings = samples.map(sample => sample.reading())
  any sample in samples {
    trend.is_usable(sample.reading(), readings) and is_recent(sample.day(), samples, skipped)
  }
}

spec fn has_recent_sensitive_sample(samples: [Sample], skipped: [time.Date]) -> Bool {
  opaque
  readings = samples.map(sample => sample.reading())
  any sample in samples {
    trend.is_sensitive(sample.reading(), readings) and is_recent(sample.day(), samples, skipped)
  }
}

// Whether it's among a well's last three dates, counting those that have only skipped rows.
spec fn is_recent(day: Int, samples: [Sample], skipped: [time.Date]) -> Bool {
  not has_three_after(day, samples.map(each => each.day()) + skipped.map(each => each.day_number()))
}

spec fn has_three_after(day: Int, days: [Int]) -> Bool {
  any first in days {
    any second in days {
      any third in days { day < first < second < third }
    }
  }
}

spec fn has_certain_rise(samples: [Sample]) -> Bool {
  opaque
  any earlier in samples {
    any later in samples {
      earlier.day() < later.day() and earlier.reading().is_certainly_below(later.reading())
    }
  }
}

spec fn has_certain_fall(samples: [Sample]) -> Bool {
  opaque
  any earlier in samples {
    any later in samples {
      earlier.day() < later.day() and later.reading().is_certainly_below(earlier.reading())
    }
  }
}
