// Checks the samples of one well and contaminant against the limit, and for a trend.
part proofs/review

import time
import ./limit_check { Lists }
import ./pairs
import ./point {
  Point, by_date_and_rank, is_each_date_ranked, is_no_higher, is_oldest_first, points_of,
  readings_of,
}
import ./reading { Cutoff, Reading }
import ./recent
import ./sample { Sample }
import ./standing { Limit }
import ./trend { Alpha, Trend, Verdict }

pub data Review {
  lists: Lists,
  cutoff: Cutoff?,  // Both tests count the results up to this as nondetects.
  lowest: Trend,    // The test of each date's lowest result.
  highest: Trend,   // The test of each date's highest result.
  verdict: Verdict,
}

// The samples may be in any order, and so may the dates of the rows that were skipped.
pub fn of(
  samples: [Sample],
  limit: Limit,
  alpha: Alpha,
  skipped_dates: [time.Date] = [],
) -> Review {
  claim result.lists.are_those_of(samples, limit)

  // Changing detection limits alone never produce a trend: there's none if one unchanging
  // concentration could have given every result.
  claim every truth: F64 {
    if samples.all(sample => sample.reading().allows(truth)) {
      result.verdict is not :increasing | :decreasing
    }
  }

  // Nor is there one if every date's lowest concentration could have been the same, or its highest.
  spec all = points_of(samples)
  claim if could_be_steady(:lowest, all) or could_be_steady(:highest, all) {
    result.verdict is not :increasing | :decreasing
  }

  // Too little usable data is never presented as a stable well, however many samples share a date.
  claim match result.verdict {
    :no_trend => usable_dates(all) >= 8 and detected_dates(all) >= 2
    :increasing | :decreasing => usable_dates(all) >= 4 and detected_dates(all) >= 2
    :insufficient(_) => true
  }

  // Nor is a well with nothing usable on its last three dates.
  claim if result.verdict is :no_trend { recent.has_usable(all, skipped_dates) }

  // A rise or a fall needs two samples, from different dates, that are certainly in that order.
  claim if result.verdict is :increasing { has_certain_rise(all) }
  claim if result.verdict is :decreasing { has_certain_fall(all) }

  // A well gets a verdict exactly when its lowest and its highest results both give it. But it
  // never has no trend if its last three dates have only skipped rows, rejected results, or
  // nondetects above most of its detected results.
  claim identical(result.cutoff, cutoff_of(samples))
  spec sorted = censor(by_date_and_rank(all), result.cutoff)
  claim identical(result.lowest, trend_of(one_per_date(sorted, :lowest), skipped_dates, alpha))
  claim identical(result.highest, trend_of(one_per_date(sorted, :highest), skipped_dates, alpha))
  claim every verdict: Verdict {
    verdict is :insufficient(_)
      or (result.verdict == verdict)
        == (result.lowest.verdict == verdict
          and result.highest.verdict == verdict
          and (verdict is not :no_trend or recent.has_sensitive(all, skipped_dates)))
  }

  lists = limit_check.of(samples, limit)
  cutoff = cutoff_of(samples)
  points = points_of(samples)
  counted = censor(by_date_and_rank(points), cutoff)
  lows = one_per_date(counted, :lowest)
  highs = one_per_date(counted, :highest)
  highest = trend_of(highs, skipped_dates, alpha)
  lowest = if lows == highs { highest } else { trend_of(lows, skipped_dates, alpha) }
  prove if lows == highs { identical(lows, highs) }
  prove are_backed_by(highs, points)
  proof counted_dates_are_real(highs, points)
  proof counted_changes_are_real(highs, points)
  proof a_steady_end_has_no_changes(lows, :lowest, counted, points)
  proof a_steady_end_has_no_changes(highs, :highest, counted, points)
  proof unchanging_water_is_steady(points)

  // Neither test counts every detected result, so the recent detection limits could pass both and
  // still be above most of the well's.
  of_both = agreed(lowest.verdict, highest.verdict)
  Review { lists, cutoff, lowest, highest, verdict: recent.confirm(of_both, points, skipped_dates) }
}

// A laboratory that estimates 2 below its limit of 5 writes <5 only for water that's lower still.
// Under a limit of 1, that water is certainly below the 2, but under 5 it isn't. So low results
// would count in one part of the record and not in another, which looks like a trend.
//
// Returns the highest estimate that's below some nondetect's detection limit, if there is one.
fn cutoff_of(samples: [Sample]) -> Cutoff? {
  claim if result is some(cutoff) {
    any sample in samples {
      is_estimate_below_a_limit(sample, samples) and sample.reading() == :detected(cutoff)
    }
  }

  claim every sample in samples {
    if is_estimate_below_a_limit(sample, samples) and sample.reading() is :detected(value) {
      result is some(cutoff) and value <= cutoff
    }
  }

  limits = samples.filter_map(sample => sample.reading().detection_limit())
  highest_limit = try limits.max_by(limit => limit)
  estimates = samples.filter_map(sample => sample.estimate())
  Cutoff(try estimates.filter(value => value < highest_limit).max_by(value => value))
}

// Counts every result up to the cutoff as a nondetect.
fn censor(points: [Point], cutoff: Cutoff?) -> List<Point> {
  claim result.size == points.size and every at, point in points {
    result[at].day == point.day and identical(result[at].reading, point.reading.censored(cutoff))
  }

  claim is_blurred_copy(result, points)
  claim if is_oldest_first(points) { is_oldest_first(result) }
  claim if is_each_date_ranked(points) { is_each_date_ranked(result) }

  points.map(point => Point { ..point, reading: point.reading.censored(cutoff) })
}

type End = lowest | highest

// Points from one date have no order in time, and duplicates aren't separate evidence. So a test
// gets one reading for each date, which is the first or the last by rank.
//
// But a nondetect could be below any other result, so a date that has one has no known lowest. It
// gets its highest nondetect. A lower one would fit too, but then a low concentration would show
// on that date more readily than a higher one, which on a long record looks like a trend.
//
// An unknown reading ranks first, and is kept only if its date has nothing else.
fn one_per_date(in_order: [Point], end: End) -> List<Point> {
  proved require is_oldest_first(in_order), is_each_date_ranked(in_order)
  claim has_rising_dates(result)
  claim every kept in result { in_order.has(kept) }

  // No date is left out, and none of its samples is a better choice than the one that's kept.
  claim every point in in_order {
    any kept in result { stands_for(kept, point, end) }
  }

  // The result that's kept fits whatever its date's lowest or highest concentration really was. So
  // a rise or a fall between two of them is a real one.
  claim every kept in result { fits_end(kept, end, in_order) }

  var picked = List<Point>()
  for at, point in in_order {
    invariant every kept in picked { in_order[..at].has(kept) }
    invariant every done in 0..at {
      any kept in picked { stands_for(kept, in_order[done], end) }
    }

    if picked.last()?.day != point.day {
      picked.push(point)
    } else if end is :highest
        or point.reading is :below(_)
        or picked[picked.size - 1].reading is :unknown {
      picked[picked.size - 1] = point
    }
  }

  picked
}

// Runs one of the two tests, on one sample for each date.
fn trend_of(picked: [Point], skipped_dates: [time.Date], alpha: Alpha) -> Trend {
  // The recent dates change no figure.
  spec plain = trend.assess(readings_of(picked), alpha)
  claim identical(result, Trend { ..plain, verdict: result.verdict })
  claim result.verdict == recent.confirm(plain.verdict, picked, skipped_dates)

  spec tested = picked.map(kept => kept.reading)
  spec usable = tested.count(each => trend.is_usable(each, tested))
  spec detected = tested.count(each => each is :detected(_))
  claim match result.verdict {
    :no_trend => usable >= 8 and detected >= 2 and recent.has_usable(picked, skipped_dates)
    :increasing => usable >= 4 and detected >= 2 and counts_a_rise(picked)
    :decreasing => usable >= 4 and detected >= 2 and counts_a_fall(picked)
    :insufficient(_) => true
  }

  readings = readings_of(picked)
  prove identical(readings, tested)
  found = trend.assess(readings, alpha)
  Trend { ..found, verdict: recent.confirm(found.verdict, picked, skipped_dates) }
}

// Taking more samples on a date raises its highest result and lowers its lowest, though the water
// is the same. So either test alone would mistake a change of schedule for a trend.
fn agreed(lowest: Verdict, highest: Verdict) -> Verdict {
  are_both_short = lowest is :insufficient(_) and highest is :insufficient(_)
  if lowest == highest or are_both_short { highest } else { :insufficient(:ends_disagree) }
}

// A rejected result's number never changes a count or a verdict. Nor does a qualifier that leaves
// a sample's reading as it was, except that an estimate can change the trend.
pub proof fn only_dates_and_readings_count(
  a: [Sample],
  b: [Sample],
  limit: Limit,
  alpha: Alpha,
  skipped_dates: [time.Date],
) {
  require a.size == b.size
  require every at in 0..a.size {
    a[at].day() == b[at].day() and identical(a[at].reading(), b[at].reading())
  }

  claim if of(a, limit, alpha, skipped_dates) returns first
      and of(b, limit, alpha, skipped_dates) returns second {
    first.lists.over.size == second.lists.over.size
      and first.lists.inconclusive.size == second.lists.inconclusive.size
      and first.lists.rejected.size == second.lists.rejected.size
  }

  spec has_same_estimates = every at in 0..a.size { identical(a[at].estimate(), b[at].estimate()) }
  claim if has_same_estimates
      and of(a, limit, alpha, skipped_dates) returns first
      and of(b, limit, alpha, skipped_dates) returns second {
    identical(first.cutoff, second.cutoff)
      and identical(first.lowest, second.lowest)
      and identical(first.highest, second.highest)
      and first.verdict == second.verdict
  }

  the_same_readings_give_the_same_counts(a, b, limit)
  if has_same_estimates { the_same_estimates_give_the_same_cutoff(a, b) }
  prove identical(points_of(a), points_of(b))
}

// The terms that the claims use.

spec fn is_estimate_below_a_limit(sample: Sample, samples: [Sample]) -> Bool {
  sample.qualifier is :estimated
    and sample.reading() is :detected(value)
    and any other in samples { other.reading() is :below(bound) and value < bound }
}

spec fn has_rising_dates(points: [Point]) -> Bool {
  every later in 0..points.size {
    every earlier in 0..later { points[earlier].day < points[later].day }
  }
}

spec fn stands_for(kept: Point, point: Point, end: End) -> Bool {
  kept.day == point.day and match end {
    :lowest => match (kept.reading, point.reading) {
      (_, :unknown) => true
      (:unknown, _) => false
      (:detected(value), :detected(other)) => value <= other
      (:detected(_), :below(_)) => false
      (:below(_), :detected(_)) => true
      (:below(bound), :below(other)) => bound >= other
    }
    :highest => is_no_higher(point.reading, kept.reading)
  }
}

// Whether this could be the lowest, or the highest, of the true concentrations on that day: one
// sample could have had it, and no sample has to be beyond it. Unknown readings are left out,
// unless the day has nothing else.
spec fn could_be_end(truth: F64, end: End, day: Int, points: [Point]) -> Bool {
  is_blank = every point in points { point.day != day or point.reading is :unknown }
  is_possible = any point in points {
    point.day == day and point.reading is not :unknown and point.reading.allows(truth)
  }

  (is_blank or is_possible) and every point in points {
    point.day != day or match (end, point.reading) {
      (:lowest, :detected(value)) => truth <= value
      (:lowest, :below(bound)) => truth < bound
      (:highest, :detected(value)) => value <= truth
      (:highest, :below(_)) | (_, :unknown) => true
    }
  }
}

spec fn could_be_steady(end: End, points: [Point]) -> Bool {
  opaque
  any truth: F64 {
    every point in points { could_be_end(truth, end, point.day, points) }
  }
}

spec fn fits_end(kept: Point, end: End, points: [Point]) -> Bool {
  opaque
  every truth: F64 {
    if could_be_end(truth, end, kept.day, points) { kept.reading.allows(truth) }
  }
}

spec fn count_dates(points: [Point]) -> Int { Set.of(points.map(point => point.day)).size }

spec fn usable_dates(points: [Point]) -> Int {
  readings = points.map(point => point.reading)
  count_dates(points.filter(point => trend.is_usable(point.reading, readings)))
}

spec fn detected_dates(points: [Point]) -> Int {
  count_dates(points.filter(point => point.reading is :detected(_)))
}

spec fn has_certain_rise(points: [Point]) -> Bool {
  opaque
  any earlier in points {
    any later in points {
      earlier.day < later.day and earlier.reading.is_certainly_below(later.reading)
    }
  }
}

spec fn has_certain_fall(points: [Point]) -> Bool {
  opaque
  any earlier in points {
    any later in points {
      earlier.day < later.day and later.reading.is_certainly_below(earlier.reading)
    }
  }
}
