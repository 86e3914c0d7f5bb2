// Checks the samples of one well and contaminant against the limit, and for a trend.
part proofs/review

import time
import ./estimates { are_backed_by, censor, cutoff_of, is_blurred, is_blurred_copy }
import ./limit_check { Lists }
import ./pairs
import ./picks { End, could_be_end, fits_end, has_rising_dates, one_per_date }
import ./point { Point, by_date, points_of, readings_of }
import ./reading { Cutoff }
import ./recent
import ./sample { Sample }
import ./standing { Limit }
import ./trend { Alpha, Trend, Verdict }

pub data Review {
  lists: Lists,
  cutoff: Cutoff?,  // Both tests count the results up to this as nondetects.
  lowest: Trend,    // The test of each date's lowest result.
  highest: Trend,   // The test of each date's highest result.
  verdict: Verdict,
}

// The samples may be in any order, and so may the dates of the rows that were skipped.
pub fn of(
  samples: [Sample],
  limit: Limit,
  alpha: Alpha,
  skipped_dates: [time.Date] = [],
) -> Review {
  claim result.lists.are_those_of(samples, limit)

  // Changing detection limits alone never produce a trend: there's none if one unchanging
  // concentration could have given every result.
  claim every truth: F64 {
    if samples.all(sample => sample.reading().allows(truth)) {
      result.verdict is not :increasing | :decreasing
    }
  }

  // Nor is there one if every date's lowest concentration could have been the same, or its highest.
  spec all = points_of(samples)
  claim if could_be_steady(:lowest, all) or could_be_steady(:highest, all) {
    result.verdict is not :increasing | :decreasing
  }

  // Too little usable data is never presented as a stable well, however many samples share a date.
  claim match result.verdict {
    :no_trend => usable_dates(all) >= 8 and detected_dates(all) >= 2
    :increasing | :decreasing => usable_dates(all) >= 4 and detected_dates(all) >= 2
    :insufficient(_) => true
  }

  // Nor is a well with nothing usable on its last three dates.
  claim if result.verdict is :no_trend { recent.has_usable(all, skipped_dates) }

  // A rise or a fall needs two samples, from different dates, that are certainly in that order.
  claim if result.verdict is :increasing { has_certain_rise(all) }
  claim if result.verdict is :decreasing { has_certain_fall(all) }

  // A well gets a verdict exactly when its lowest and its highest results both give it. But it
  // never has no trend if its last three dates have only skipped rows, rejected results, or
  // nondetects above most of its detected results.
  claim identical(result.cutoff, cutoff_of(samples))
  spec sorted = censor(by_date(all), result.cutoff)
  claim identical(result.lowest, trend_of(one_per_date(sorted, :lowest), skipped_dates, alpha))
  claim identical(result.highest, trend_of(one_per_date(sorted, :highest), skipped_dates, alpha))
  claim every verdict: Verdict {
    verdict is :insufficient(_)
      or (result.verdict == verdict)
        == (result.lowest.verdict == verdict
          and result.highest.verdict == verdict
          and (verdict is not :no_trend or recent.has_sensitive(all, skipped_dates)))
  }

  lists = limit_check.of(samples, limit)
  cutoff = cutoff_of(samples)
  points = points_of(samples)
  counted = censor(by_date(points), cutoff)
  lows = one_per_date(counted, :lowest)
  highs = one_per_date(counted, :highest)
  highest = trend_of(highs, skipped_dates, alpha)
  lowest = if lows == highs { highest } else { trend_of(lows, skipped_dates, alpha) }
  prove if lows == highs { identical(lows, highs) }
  prove are_backed_by(highs, points)
  proof counted_dates_are_real(highs, points)
  proof counted_changes_are_real(highs, points)
  proof a_steady_end_has_no_changes(lows, :lowest, counted, points)
  proof a_steady_end_has_no_changes(highs, :highest, counted, points)
  proof unchanging_water_is_steady(points)

  // Neither test counts every detected result, so the recent detection limits could pass both and
  // still be above most of the well's.
  of_both = agreed(lowest.verdict, highest.verdict)
  Review { lists, cutoff, lowest, highest, verdict: recent.confirm(of_both, points, skipped_dates) }
}

// Runs one of the two tests, on one sample for each date.
fn trend_of(picked: [Point], skipped_dates: [time.Date], alpha: Alpha) -> Trend {
  // The recent dates change no figure.
  spec plain = trend.assess(readings_of(picked), alpha)
  claim identical(result, Trend { ..plain, verdict: result.verdict })
  claim result.verdict == recent.confirm(plain.verdict, picked, skipped_dates)

  spec tested = picked.map(kept => kept.reading)
  spec usable = tested.count(each => trend.is_usable(each, tested))
  spec detected = tested.count(each => each is :detected(_))
  claim match result.verdict {
    :no_trend => usable >= 8 and detected >= 2 and recent.has_usable(picked, skipped_dates)
    :increasing => usable >= 4 and detected >= 2 and counts_a_rise(picked)
    :decreasing => usable >= 4 and detected >= 2 and counts_a_fall(picked)
    :insufficient(_) => true
  }

  readings = readings_of(picked)
  prove identical(readings, tested)
  found = trend.assess(readings, alpha)
  Trend { ..found, verdict: recent.confirm(found.verdict, picked, skipped_dates) }
}

// Taking more samples on a date raises its highest result and lowers its lowest, though the water
// is the same. So either test alone would mistake a change of schedule for a trend.
fn agreed(lowest: Verdict, highest: Verdict) -> Verdict {
  are_both_short = lowest is :insufficient(_) and highest is :insufficient(_)
  if lowest == highest or are_both_short { highest } else { :insufficient(:ends_disagree) }
}

// A rejected result's number never changes a count or a verdict. Nor does a qualifier that leaves
// a sample's reading as it was, except that an estimate can change the trend.
pub proof fn only_dates_and_readings_count(
  a: [Sample],
  b: [Sample],
  limit: Limit,
  alpha: Alpha,
  skipped_dates: [time.Date],
) {
  require a.size == b.size
  require every at in 0..a.size {
    a[at].day() == b[at].day() and identical(a[at].reading(), b[at].reading())
  }

  claim if of(a, limit, alpha, skipped_dates) returns first
      and of(b, limit, alpha, skipped_dates) returns second {
    first.lists.over.size == second.lists.over.size
      and first.lists.inconclusive.size == second.lists.inconclusive.size
      and first.lists.rejected.size == second.lists.rejected.size
  }

  spec has_same_estimates = every at in 0..a.size { identical(a[at].estimate(), b[at].estimate()) }
  claim if has_same_estimates
      and of(a, limit, alpha, skipped_dates) returns first
      and of(b, limit, alpha, skipped_dates) returns second {
    identical(first.cutoff, second.cutoff)
      and identical(first.lowest, second.lowest)
      and identical(first.highest, second.highest)
      and first.verdict == second.verdict
  }

  the_same_readings_give_the_same_counts(a, b, limit)
  if has_same_estimates { the_same_estimates_give_the_same_cutoff(a, b) }
  prove identical(points_of(a), points_of(b))
}

// The terms that the claims use.

spec fn could_be_steady(end: End, points: [Point]) -> Bool {
  opaque
  any truth: F64 {
    every point in points { could_be_end(truth, end, point.day, points) }
  }
}

spec fn count_dates(points: [Point]) -> Int { Set.of(points.map(point => point.day)).size }

spec fn usable_dates(points: [Point]) -> Int {
  readings = points.map(point => point.reading)
  count_dates(points.filter(point => trend.is_usable(point.reading, readings)))
}

spec fn detected_dates(points: [Point]) -> Int {
  count_dates(points.filter(point => point.reading is :detected(_)))
}

spec fn has_certain_rise(points: [Point]) -> Bool {
  opaque
  any earlier in points {
    any later in points {
      earlier.day < later.day and earlier.reading.is_certainly_below(later.reading)
    }
  }
}

spec fn has_certain_fall(points: [Point]) -> Bool {
  opaque
  any earlier in points {
    any later in points {
      earlier.day < later.day and later.reading.is_certainly_below(earlier.reading)
    }
  }
}

spec fn counts_a_rise(picked: [Point]) -> Bool {
  opaque
  any at in 0..picked.size { pairs.rises_to(picked.map(kept => kept.reading), at) > 0 }
}

spec fn counts_a_fall(picked: [Point]) -> Bool {
  opaque
  any at in 0..picked.size { pairs.falls_to(picked.map(kept => kept.reading), at) > 0 }
}
