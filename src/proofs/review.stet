// Lemmas that carry what's proved of one result for each date over to all of a well's samples.
part of review

// Whether it's the same result, or else a nondetect that allows all that the original does.
spec fn is_blurred(counted: Sample, original: Sample) -> Bool {
  counted.day() == original.day() and match (counted.reading(), original.reading()) {
    (:below(bound), :detected(value)) => value < bound
    (:below(bound), :below(other)) => other <= bound
    else => identical(counted.reading(), original.reading())
  }
}

spec fn are_backed_by(counted: [Sample], samples: [Sample]) -> Bool {
  every each in counted {
    any sample in samples { is_blurred(each, sample) }
  }
}

spec fn is_blurred_copy(counted: [Sample], samples: [Sample]) -> Bool {
  are_backed_by(counted, samples) and every sample in samples {
    any each in counted { is_blurred(each, sample) }
  }
}

proof fn different_dates_are_all_counted(picked: [Sample], samples: [Sample]) {
  require has_rising_dates(picked), are_backed_by(picked, samples)
  claim picked.size <= count_dates(samples)

  days = Set.of(samples.map(sample => sample.day()))
  pigeonhole(picked, kept => kept.day(), days.keys())
}

proof fn usable_results_are_real(picked: [Sample], samples: [Sample]) {
  require are_backed_by(picked, samples)

  spec tested = picked.map(kept => kept.reading())
  spec readings = samples.map(sample => sample.reading())
  claim every kept in picked {
    if trend.is_usable(kept.reading(), tested) {
      any sample in samples {
        is_blurred(kept, sample) and trend.is_usable(sample.reading(), readings)
      }
    }
  }
}

proof fn counted_dates_are_real(picked: [Sample], samples: [Sample]) {
  require has_rising_dates(picked), are_backed_by(picked, samples)

  spec tested = picked.map(kept => kept.reading())
  claim tested.count(each => trend.is_usable(each, tested)) <= usable_dates(samples)
  claim tested.count(each => each is :detected(_)) <= detected_dates(samples)

  readings = samples.map(sample => sample.reading())
  usable_results_are_real(picked, samples)
  different_dates_are_all_counted(
    picked.filter(kept => trend.is_usable(kept.reading(), tested)),
    samples.filter(sample => trend.is_usable(sample.reading(), readings)),
  )

  different_dates_are_all_counted(
    picked.filter(kept => kept.reading() is :detected(_)),
    samples.filter(sample => sample.reading() is :detected(_)),
  )
}

spec fn has_usable_on(days: [Int], picked: [Sample]) -> Bool {
  opaque
  tested = picked.map(kept => kept.reading())
  any kept in picked {
    days.has(kept.day()) and trend.is_usable(kept.reading(), tested)
  }
}

proof fn recent_dates_are_real(
  picked: [Sample],
  recent: [Int],
  samples: [Sample],
  skipped: [time.Date],
) {
  require are_backed_by(picked, samples)
  require every sample in samples {
    recent.has(sample.day()) == is_recent(sample.day(), samples, skipped)
  }

  claim if has_usable_on(recent, picked) { has_recent_usable_sample(samples, skipped) }
}

spec fn has_sensitive_on(days: [Int], samples: [Sample]) -> Bool {
  opaque
  readings = samples.map(sample => sample.reading())
  any sample in samples {
    days.has(sample.day()) and trend.is_sensitive(sample.reading(), readings)
  }
}

proof fn recent_limits_are_real(recent: [Int], samples: [Sample], skipped: [time.Date]) {
  require every sample in samples {
    recent.has(sample.day()) == is_recent(sample.day(), samples, skipped)
  }

  claim has_sensitive_on(recent, samples) == has_recent_sensitive_sample(samples, skipped)
}

spec fn counts_a_rise(picked: [Sample]) -> Bool {
  opaque
  any at in 0..picked.size { pairs.rises_to(picked.map(kept => kept.reading()), at) > 0 }
}

spec fn counts_a_fall(picked: [Sample]) -> Bool {
  opaque
  any at in 0..picked.size { pairs.falls_to(picked.map(kept => kept.reading()), at) > 0 }
}

proof fn counted_changes_are_real(picked: [Sample], samples: [Sample]) {
  require has_rising_dates(picked), are_backed_by(picked, samples)
  claim if counts_a_rise(picked) { has_certain_rise(samples) }
  claim if counts_a_fall(picked) { has_certain_fall(samples) }
}

proof fn a_steady_end_has_no_changes(
  picked: [Sample],
  end: End,
  counted: [Sample],
  samples: [Sample],
) {
  require is_blurred_copy(counted, samples)
  require every kept in picked { counted.has(kept) and fits_end(kept, end, counted) }

  spec tested = picked.map(kept => kept.reading())
  claim if could_be_steady(end, samples) { not counts_a_rise(picked) and not counts_a_fall(picked) }

  blurring_keeps_an_end_steady(end, counted, samples)
  prove if could_be_steady(end, counted) {
    any truth: F64 { tested.all(each => each.allows(truth)) }
  }
}

proof fn blurring_keeps_an_end_steady(end: End, counted: [Sample], samples: [Sample]) {
  require is_blurred_copy(counted, samples)
  claim if could_be_steady(end, samples) { could_be_steady(end, counted) }

  prove every truth: F64 {
    every day: Int {
      if could_be_end(truth, end, day, samples) { could_be_end(truth, end, day, counted) }
    }
  }
}

spec fn could_be_unchanging(samples: [Sample]) -> Bool {
  opaque
  any truth: F64 { samples.all(sample => sample.reading().allows(truth)) }
}

proof fn unchanging_water_is_steady(samples: [Sample]) {
  claim if could_be_unchanging(samples) { could_be_steady(:highest, samples) }
}

proof fn the_same_dates_are_recent(a: [Sample], b: [Sample], skipped: [time.Date]) {
  require a.size == b.size, every at in 0..a.size { a[at].day() == b[at].day() }
  claim identical(recent_days(a, skipped), recent_days(b, skipped))
}

spec fn line_up(a: [Sample], b: [Sample]) -> Bool {
  a.size == b.size and every at in 0..a.size {
    a[at].day() == b[at].day() and identical(a[at].reading(), b[at].reading())
  }
}

proof fn the_same_readings_are_recent(a: [Sample], b: [Sample], days: [Int]) {
  require line_up(a, b)
  claim identical(readings_on(days, a), readings_on(days, b))

  those_on_some_days_line_up(a, b, days)
}

proof fn those_on_some_days_line_up(a: [Sample], b: [Sample], days: [Int]) {
  require line_up(a, b)
  claim line_up(a.filter(each => days.has(each.day())), b.filter(each => days.has(each.day())))

  if a.size > 0 {
    those_on_some_days_line_up(a[..a.size - 1], b[..b.size - 1], days)
  }
}

spec fn has_each_like(samples: [Sample], others: [Sample]) -> Bool {
  every other in others {
    any sample in samples {
      sample.day() == other.day() and identical(sample.reading(), other.reading())
    }
  }
}

spec fn are_picked_from(picked: [Sample], samples: [Sample], end: End) -> Bool {
  (every kept in picked { samples.has(kept) }) and every sample in samples {
    any kept in picked { stands_for(kept, sample, end) }
  }
}

proof fn the_same_estimates_give_the_same_cutoff(a: [Sample], b: [Sample]) {
  require a.size == b.size
  require every at in 0..a.size {
    identical(a[at].reading(), b[at].reading()) and identical(a[at].estimate(), b[at].estimate())
  }

  claim identical(cutoff_of(a), cutoff_of(b))
}

proof fn alike_samples_give_the_same_picks(a: [Sample], b: [Sample], cutoff: Cutoff?, end: End) {
  require has_each_like(a, b), has_each_like(b, a)

  spec counted_a = censor(by_date_and_rank(a), cutoff)
  spec counted_b = censor(by_date_and_rank(b), cutoff)
  spec first = one_per_date(counted_a, end)
  spec second = one_per_date(counted_b, end)
  claim identical(first, second)

  censoring_keeps_samples_alike(by_date_and_rank(a), by_date_and_rank(b), cutoff)
  censoring_keeps_samples_alike(by_date_and_rank(b), by_date_and_rank(a), cutoff)
  picks_are_alike(first, counted_a, second, counted_b, end)
  alike_dates_line_up(first, second)
}

proof fn censoring_keeps_samples_alike(a: [Sample], b: [Sample], cutoff: Cutoff?) {
  require has_each_like(a, b)
  claim has_each_like(censor(a, cutoff), censor(b, cutoff))
}

proof fn picks_are_alike(first: [Sample], a: [Sample], second: [Sample], b: [Sample], end: End) {
  require has_each_like(a, b), has_each_like(b, a), has_rising_dates(second)
  require are_picked_from(first, a, end), are_picked_from(second, b, end)
  claim has_each_like(first, second)

  prove every kept in first {
    any other in second { stands_for(other, kept, end) }
  }
}

proof fn alike_dates_line_up(a: [Sample], b: [Sample]) {
  require has_rising_dates(a), has_rising_dates(b), has_each_like(a, b), has_each_like(b, a)
  claim line_up(a, b)

  if a.size > 0 and b.size > 0 {
    prove a[a.size - 1].day() == b[b.size - 1].day()
    alike_dates_line_up(a[..a.size - 1], b[..b.size - 1])
  }
}

proof fn the_same_readings_give_the_same_counts(a: [Sample], b: [Sample], limit: Limit) {
  require identical(a.map(sample => sample.reading()), b.map(sample => sample.reading()))
  claim a.count(sample => sample.reading() is :detected(value) and value > limit)
    == b.count(sample => sample.reading() is :detected(value) and value > limit)
  claim a.count(sample => sample.reading() is :below(bound) and bound > limit)
    == b.count(sample => sample.reading() is :below(bound) and bound > limit)
  claim a.count(sample => sample.reading() is :unknown)
    == b.count(sample => sample.reading() is :unknown)
}
