// The rule that "no trend found" needs recent data. It's asked of each of a well's two tests, and
// then of all the well's results.
import time
import ./point { Point, readings_of }
import ./reading { Reading }
import ./trend { Verdict }

// This many of a well's last dates are recent.
pub const dates = 3

// Withdraws "no trend" for the first need that the points don't meet. They may be in any order.
pub fn confirm(verdict: Verdict, points: [Point], skipped_dates: [time.Date]) -> Verdict {
  claim if verdict is not :no_trend {
    result == verdict
  } else if not has_usable(points, []) {
    result is :insufficient(:nothing_recent)
  } else if not has_usable(points, skipped_dates) {
    result is :insufficient(:recent_skipped)
  } else if not has_sensitive(points, skipped_dates) {
    result is :insufficient(:recent_limits_high)
  } else {
    result is :no_trend
  }

  // The last need implies the others, which only choose the reason.
  claim (result is :no_trend) == (verdict is :no_trend and has_sensitive(points, skipped_dates))

  if verdict is not :no_trend { return verdict }

  readings = readings_of(points)
  seen = count_seen(recent_readings(points, skipped_dates), readings)
  if seen == 0 and count_seen(recent_readings(points, []), readings) == 0 {
    :insufficient(:nothing_recent)
  } else if seen == 0 {
    :insufficient(:recent_skipped)
  } else if 2 * seen < trend.count_detected(readings) {
    :insufficient(:recent_limits_high)
  } else {
    :no_trend
  }
}

// Returns how many of the detected readings the recent ones, which are among them, could have seen.
// That's all if one was detected, and otherwise those that reach their lowest detection limit.
fn count_seen(recent: [Reading], readings: [Reading]) -> Size {
  proved require every each in recent { readings.has(each) }
  claim (result > 0) == recent.any(each => trend.is_usable(each, readings))
  claim (result > 0 and 2 * result >= readings.count(each => each is :detected(_)))
    == recent.any(each => is_sensitive(each, readings))

  if recent.any(each => each is :detected(_)) { return trend.count_detected(readings) }

  limits = recent.filter_map(each => each.detection_limit())
  lowest = limits.min_by(limit => limit) else return 0
  readings.count(each => Reading.below(lowest).is_certainly_below(each))
}

fn recent_readings(points: [Point], skipped_dates: [time.Date]) -> List<Reading> {
  claim every point in points {
    if is_recent(point.day, points, skipped_dates) { result.has(point.reading) }
  }

  claim every each in result {
    any point in points {
      is_recent(point.day, points, skipped_dates) and point.reading == each
    }
  }

  days = latest(points.map(point => point.day) + skipped_dates.map(date => date.day_number()))
  readings_of(points.filter(point => days.has(point.day)))
}

fn latest(days: [Int]) -> List<Int> {
  claim every day in days { result.has(day) == not has_three_after(day, days) }

  var different = days.sorted()
  different.dedup()
  prove every at in 0..different.size - 3 {
    different[at] < different[at + 1] < different[at + 2] < different[at + 3]
      and has_three_after(different[at], days)
  }

  different.last_items(dates)
}

// The terms that the claims use.

pub spec fn has_usable(points: [Point], skipped_dates: [time.Date]) -> Bool {
  opaque
  readings = points.map(point => point.reading)
  any point in points {
    trend.is_usable(point.reading, readings) and is_recent(point.day, points, skipped_dates)
  }
}

pub spec fn has_sensitive(points: [Point], skipped_dates: [time.Date]) -> Bool {
  opaque
  readings = points.map(point => point.reading)
  any point in points {
    is_sensitive(point.reading, readings) and is_recent(point.day, points, skipped_dates)
  }
}

// Detected, or certainly below some detected results, which are at least half of them.
spec fn is_sensitive(reading: Reading, readings: [Reading]) -> Bool {
  :below(bound) = reading else return reading is :detected(_)
  above = readings.count(each => each is :detected(value) and value >= bound)
  above > 0 and 2 * above >= readings.count(each => each is :detected(_))
}

// Whether it's among a well's last three dates, counting those that have only skipped rows.
spec fn is_recent(day: Int, points: [Point], skipped_dates: [time.Date]) -> Bool {
  not has_three_after(
    day,
    points.map(each => each.day) + skipped_dates.map(each => each.day_number()),
  )
}

spec fn has_three_after(day: Int, days: [Int]) -> Bool {
  any first in days {
    any second in days {
      any third in days { day < first < second < third }
    }
  }
}
