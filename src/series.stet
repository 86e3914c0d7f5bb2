// Gathers rows by well and contaminant.
part proofs/series

import ./rows { Row }
import ./sample { Sample }

// All the samples of one contaminant in one well.
pub data Series {
  well: Text,
  contaminant: Text,
  unit: Text?,
  samples: List<Sample>,               // Those that remain, which may be none.
  skipped_samples: List<Sample> = [],  // Those that are skipped for their sample type.
}

// Wells come in the order of their first rows, and so do each well's contaminants.
pub fn gather(take rows: List<Row>) -> List<Series> {
  // Each row is in the one series of its well and contaminant, and a series has nothing else.
  claim every row in old rows {
    any series in result { series.is_for(row) }
  }

  claim every series in result { series.has_its_rows(old rows) }
  claim are_all_different(result)

  var all = List<Series>()
  wells = by_well(rows)
  for well, of_well in wells {
    invariant every row in old rows {
      _rest.has(row.well) or any series in all { series.is_for(row) }
    }

    invariant every series in all { series.has_its_rows(old rows) and not _rest.has(series.well) }
    invariant are_all_different(all)

    found = gather_well(well, of_well)
    prove every series in found { series.has_its_rows(old rows) } by {
      narrowing_keeps_rows(series, old rows)
    }

    all.append(found)
  }

  all
}

// Takes the rows so that they're freed before the series are built, which lowers the peak memory.
fn by_well(take rows: List<Row>) -> Map<Text, List<Row>> { rows.group_by(row => row.well) }

fn gather_well(well: Text, rows: [Row]) -> List<Series> {
  proved require every row in rows { row.well == well }
  claim every row in rows {
    any series in result { series.is_for(row) }
  }

  claim every series in result { series.well == well and series.has_its_rows(rows) }
  claim are_all_different(result)

  var all = List<Series>()
  contaminants = rows.group_by(row => row.contaminant)
  for contaminant, matching in contaminants {
    samples = matching.filter_map(row => if row.is_skipped { none } else { row.sample })
    skipped_samples = matching.filter_map(row => if row.is_skipped { row.sample } else { none })
    series = Series { well, contaminant, unit: matching[0].unit, samples, skipped_samples }
    proof filter_same(rows, row => row.contaminant == contaminant, row => series.is_for(row))
    all.push(series)
  }

  all
}

// Whatever results the skipped rows have, a well and contaminant has the same remaining samples.
pub proof fn skipped_results_change_no_samples(a: [Row], b: [Row], first: Series, second: Series) {
  require differ_only_where_skipped(a, b)
  require first.well == second.well and first.contaminant == second.contaminant
  require first.has_its_rows(a), second.has_its_rows(b)
  claim identical(first.samples, second.samples)

  the_same_rows_remain(a, b, first)
}

// Nor do their results change the dates that it has skipped rows on.
pub proof fn skipped_results_change_no_dates(a: [Row], b: [Row], first: Series, second: Series) {
  require differ_only_in_results(a, b)
  require first.well == second.well and first.contaminant == second.contaminant
  require first.has_its_rows(a), second.has_its_rows(b)
  claim identical(
    first.skipped_samples.map(each => each.date),
    second.skipped_samples.map(each => each.date),
  )

  the_same_rows_are_skipped(a, b, first)
}

// The terms that the claims use.

spec fn Series.is_for(self, row: Row) -> Bool {
  @well == row.well and @contaminant == row.contaminant
}

spec fn Series.has_its_rows(self, rows: [Row]) -> Bool {
  own = rows.filter(row => @is_for(row))
  own.size > 0
    and identical(@samples, own.filter(row => not row.is_skipped).map(row => row.sample))
    and identical(@skipped_samples, own.filter(row => row.is_skipped).map(row => row.sample))
}

spec fn are_all_different(all: [Series]) -> Bool {
  every later in 0..all.size {
    every earlier in 0..later {
      all[earlier].well != all[later].well or all[earlier].contaminant != all[later].contaminant
    }
  }
}

spec fn differ_only_where_skipped(a: [Row], b: [Row]) -> Bool {
  a.size == b.size and every at in 0..a.size {
    if a[at].is_skipped { b[at].is_skipped } else { identical(a[at], b[at]) }
  }
}

spec fn differ_only_in_results(a: [Row], b: [Row]) -> Bool {
  a.size == b.size and every at in 0..a.size {
    a[at].well == b[at].well
      and a[at].contaminant == b[at].contaminant
      and a[at].sample.date == b[at].sample.date
      and a[at].is_skipped == b[at].is_skipped
  }
}
