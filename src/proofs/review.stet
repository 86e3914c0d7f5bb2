// Lemmas that carry what's proved of one result for each date over to all of a well's samples.
part of review

proof fn different_dates_are_all_counted(picked: [Sample], samples: [Sample]) {
  require has_rising_dates(picked), every kept in picked { samples.has(kept) }
  claim picked.size <= count_dates(samples)

  days = Set.of(samples.map(sample => sample.day()))
  pigeonhole(picked, kept => kept.day(), days.keys())
}

proof fn counted_dates_are_real(picked: [Sample], samples: [Sample]) {
  require has_rising_dates(picked), every kept in picked { samples.has(kept) }

  spec tested = picked.map(kept => kept.reading())
  claim tested.count(each => trend.is_usable(each, tested)) <= usable_dates(samples)
  claim tested.count(each => each is :detected(_)) <= detected_dates(samples)

  readings = samples.map(sample => sample.reading())
  prove every each in tested { readings.has(each) }
  prove every kept in picked {
    if trend.is_usable(kept.reading(), tested) { trend.is_usable(kept.reading(), readings) }
  }

  different_dates_are_all_counted(
    picked.filter(kept => trend.is_usable(kept.reading(), tested)),
    samples.filter(sample => trend.is_usable(sample.reading(), readings)),
  )

  different_dates_are_all_counted(
    picked.filter(kept => kept.reading() is :detected(_)),
    samples.filter(sample => sample.reading() is :detected(_)),
  )
}

proof fn recent_dates_are_real(picked: [Sample], samples: [Sample]) {
  require has_rising_dates(picked), every kept in picked { samples.has(kept) }
  require every sample in samples {
    any kept in picked { kept.day() == sample.day() }
  }

  spec tested = picked.map(kept => kept.reading())
  claim every at in 0..tested.size {
    if at >= tested.size - 3 and trend.is_usable(tested[at], tested) {
      has_recent_usable_sample(samples)
    }
  }

  prove every at in 0..picked.size {
    if at >= picked.size - 3 { not has_three_dates_after(picked[at].day(), samples) }
  }
}

proof fn counted_changes_are_real(picked: [Sample], samples: [Sample]) {
  require has_rising_dates(picked), every kept in picked { samples.has(kept) }

  spec tested = picked.map(kept => kept.reading())
  claim every at in 0..tested.size {
    if pairs.rises_to(tested, at) > 0 { has_certain_rise(samples) }
  }

  claim every at in 0..tested.size {
    if pairs.falls_to(tested, at) > 0 { has_certain_fall(samples) }
  }
}

proof fn a_steady_end_has_no_changes(
  picked: [Sample],
  end: End,
  in_order: [Sample],
  samples: [Sample],
) {
  require is_permutation(in_order, samples)
  require every kept in picked { in_order.has(kept) and fits_end(kept, end, in_order) }

  spec tested = picked.map(kept => kept.reading())
  claim if could_be_steady(end, samples) {
    every at in 0..tested.size {
      pairs.rises_to(tested, at) == 0 and pairs.falls_to(tested, at) == 0
    }
  }

  prove if could_be_steady(end, samples) {
    any truth: F64 { tested.all(each => each.allows(truth)) }
  }
}

spec fn has_each_like(samples: [Sample], others: [Sample]) -> Bool {
  every other in others {
    any sample in samples {
      sample.day() == other.day() and identical(sample.reading(), other.reading())
    }
  }
}

spec fn are_picked_from(picked: [Sample], samples: [Sample], end: End) -> Bool {
  (every kept in picked { samples.has(kept) }) and every sample in samples {
    any kept in picked { stands_for(kept, sample, end) }
  }
}

proof fn alike_samples_give_the_same_readings(a: [Sample], b: [Sample], end: End) {
  require has_each_like(a, b), has_each_like(b, a)

  spec first = one_per_date(by_date_and_rank(a), end)
  spec second = one_per_date(by_date_and_rank(b), end)
  claim identical(readings_of(first), readings_of(second))

  picks_are_alike(first, a, second, b, end)
  alike_dates_line_up(first, second)
}

proof fn picks_are_alike(first: [Sample], a: [Sample], second: [Sample], b: [Sample], end: End) {
  require has_each_like(a, b), has_each_like(b, a), has_rising_dates(second)
  require are_picked_from(first, a, end), are_picked_from(second, b, end)
  claim has_each_like(first, second)

  prove every kept in first {
    any other in second { stands_for(other, kept, end) }
  }
}

proof fn alike_dates_line_up(a: [Sample], b: [Sample]) {
  require has_rising_dates(a), has_rising_dates(b), has_each_like(a, b), has_each_like(b, a)
  claim a.size == b.size and every at in 0..a.size { identical(a[at].reading(), b[at].reading()) }

  if a.size > 0 and b.size > 0 {
    prove a[a.size - 1].day() == b[b.size - 1].day()
    alike_dates_line_up(a[..a.size - 1], b[..b.size - 1])
  }
}

proof fn the_same_readings_give_the_same_counts(a: [Sample], b: [Sample], limit: Limit) {
  require identical(a.map(sample => sample.reading()), b.map(sample => sample.reading()))
  claim a.count(sample => sample.reading() is :detected(value) and value > limit)
    == b.count(sample => sample.reading() is :detected(value) and value > limit)
  claim a.count(sample => sample.reading() is :below(bound) and bound > limit)
    == b.count(sample => sample.reading() is :below(bound) and bound > limit)
  claim a.count(sample => sample.reading() is :unknown)
    == b.count(sample => sample.reading() is :unknown)
}
