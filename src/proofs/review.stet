// Lemmas that carry what's proved of one result for each date over to all of a well's samples.
part of review

proof fn different_dates_are_all_counted(picked: [Sample], samples: [Sample]) {
  require has_rising_dates(picked), every kept in picked { samples.has(kept) }
  claim picked.size <= count_dates(samples)

  days = Set.of(samples.map(sample => sample.day()))
  pigeonhole(picked, kept => kept.day(), days.keys())
}

proof fn counted_dates_are_real(picked: [Sample], samples: [Sample]) {
  require has_rising_dates(picked), every kept in picked { samples.has(kept) }

  spec tested = picked.map(kept => kept.reading())
  claim tested.count(each => trend.is_usable(each, tested)) <= usable_dates(samples)
  claim tested.count(each => each is :detected(_)) <= detected_dates(samples)

  readings = samples.map(sample => sample.reading())
  prove every each in tested { readings.has(each) }
  prove every kept in picked {
    if trend.is_usable(kept.reading(), tested) { trend.is_usable(kept.reading(), readings) }
  }

  different_dates_are_all_counted(
    picked.filter(kept => trend.is_usable(kept.reading(), tested)),
    samples.filter(sample => trend.is_usable(sample.reading(), readings)),
  )

  different_dates_are_all_counted(
    picked.filter(kept => kept.reading() is :detected(_)),
    samples.filter(sample => sample.reading() is :detected(_)),
  )
}

proof fn recent_dates_are_real(picked: [Sample], samples: [Sample]) {
  require has_rising_dates(picked), every kept in picked { samples.has(kept) }
  require every sample in samples {
    any kept in picked { kept.day() == sample.day() }
  }

  spec tested = picked.map(kept => kept.reading())
  claim every at in 0..tested.size {
    if at >= tested.size - 3 and trend.is_usable(tested[at], tested) {
      has_recent_usable_sample(samples)
    }
  }

  prove every at in 0..picked.size {
    if at >= picked.size - 3 { not has_three_dates_after(picked[at].day(), samples) }
  }
}

proof fn counted_changes_are_real(picked: [Sample], samples: [Sample]) {
  require has_rising_dates(picked), every kept in picked { samples.has(kept) }

  spec tested = picked.map(kept => kept.reading())
  claim every at in 0..tested.size {
    if pairs.rises_to(tested, at) > 0 { has_certain_rise(samples) }
  }

  claim every at in 0..tested.size {
    if pairs.falls_to(tested, at) > 0 { has_certain_fall(samples) }
  }
}

proof fn a_steady_end_has_no_changes(
  picked: [Sample],
  end: End,
  in_order: [Sample],
  samples: [Sample],
) {
  require is_permutation(in_order, samples)
  require every kept in picked { in_order.has(kept) and fits_end(kept, end, in_order) }

  spec tested = picked.map(kept => kept.reading())
  claim if could_be_steady(end, samples) {
    every at in 0..tested.size {
      pairs.rises_to(tested, at) == 0 and pairs.falls_to(tested, at) == 0
    }
  }

  prove if could_be_steady(end, samples) {
    any truth: F64 { tested.all(each => each.allows(truth)) }
  }
}
