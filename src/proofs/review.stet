// Lemmas that carry what's proved of one result for each date over to all of a well's samples.
part of review

proof fn different_dates_are_all_counted(picked: [Point], points: [Point]) {
  require has_rising_dates(picked), are_backed_by(picked, points)
  claim picked.size <= count_dates(points)

  days = Set.of(points.map(point => point.day))
  pigeonhole(picked, kept => kept.day, days.keys())
}

proof fn usable_results_are_real(picked: [Point], points: [Point]) {
  require are_backed_by(picked, points)

  spec tested = picked.map(kept => kept.reading)
  spec readings = points.map(point => point.reading)
  claim every kept in picked {
    if trend.is_usable(kept.reading, tested) {
      any point in points {
        is_blurred(kept, point) and trend.is_usable(point.reading, readings)
      }
    }
  }
}

proof fn counted_dates_are_real(picked: [Point], points: [Point]) {
  require has_rising_dates(picked), are_backed_by(picked, points)

  spec tested = picked.map(kept => kept.reading)
  claim tested.count(each => trend.is_usable(each, tested)) <= usable_dates(points)
  claim tested.count(each => each is :detected(_)) <= detected_dates(points)

  readings = points.map(point => point.reading)
  usable_results_are_real(picked, points)
  different_dates_are_all_counted(
    picked.filter(kept => trend.is_usable(kept.reading, tested)),
    points.filter(point => trend.is_usable(point.reading, readings)),
  )

  different_dates_are_all_counted(
    picked.filter(kept => kept.reading is :detected(_)),
    points.filter(point => point.reading is :detected(_)),
  )
}

proof fn counted_changes_are_real(picked: [Point], points: [Point]) {
  require has_rising_dates(picked), are_backed_by(picked, points)
  claim if counts_a_rise(picked) { has_certain_rise(points) }
  claim if counts_a_fall(picked) { has_certain_fall(points) }
}

proof fn a_steady_end_has_no_changes(picked: [Point], end: End, counted: [Point], points: [Point]) {
  require is_blurred_copy(counted, points)
  require every kept in picked { counted.has(kept) and fits_end(kept, end, counted) }

  spec tested = picked.map(kept => kept.reading)
  claim if could_be_steady(end, points) { not counts_a_rise(picked) and not counts_a_fall(picked) }

  blurring_keeps_an_end_steady(end, counted, points)
  prove if could_be_steady(end, counted) {
    any truth: F64 { tested.all(each => each.allows(truth)) }
  }
}

proof fn blurring_keeps_an_end_steady(end: End, counted: [Point], points: [Point]) {
  require is_blurred_copy(counted, points)
  claim if could_be_steady(end, points) { could_be_steady(end, counted) }

  prove every truth: F64 {
    every day: Int {
      if could_be_end(truth, end, day, points) { could_be_end(truth, end, day, counted) }
    }
  }
}

spec fn could_be_unchanging(points: [Point]) -> Bool {
  opaque
  any truth: F64 { points.all(point => point.reading.allows(truth)) }
}

proof fn unchanging_water_is_steady(points: [Point]) {
  claim if could_be_unchanging(points) { could_be_steady(:highest, points) }
}

proof fn the_same_estimates_give_the_same_cutoff(a: [Sample], b: [Sample]) {
  require a.size == b.size
  require every at in 0..a.size {
    identical(a[at].reading(), b[at].reading()) and identical(a[at].estimate(), b[at].estimate())
  }

  claim identical(cutoff_of(a), cutoff_of(b))
}

proof fn the_same_readings_give_the_same_counts(a: [Sample], b: [Sample], limit: Limit) {
  require identical(a.map(sample => sample.reading()), b.map(sample => sample.reading()))
  claim a.count(sample => sample.reading() is :detected(value) and value > limit)
    == b.count(sample => sample.reading() is :detected(value) and value > limit)
  claim a.count(sample => sample.reading() is :below(bound) and bound > limit)
    == b.count(sample => sample.reading() is :below(bound) and bound > limit)
  claim a.count(sample => sample.reading() is :rejected)
    == b.count(sample => sample.reading() is :rejected)
}
