// Lemmas about the rows that one series is given.
part of series

proof fn narrowing_keeps_rows(series: Series, rows: [Row]) {
  claim identical(
    rows.filter(row => row.well == series.well).filter(row => series.is_for(row)),
    rows.filter(row => series.is_for(row)),
  )
}

proof fn the_same_rows_remain(a: [Row], b: [Row], series: Series) {
  require differ_only_where_skipped(a, b)
  claim identical(
    a.filter(row => series.is_for(row)).filter(row => not row.is_skipped),
    b.filter(row => series.is_for(row)).filter(row => not row.is_skipped),
  )

  if a.size > 0 {
    the_same_rows_remain(a[..a.size - 1], b[..b.size - 1], series)
  }
}

proof fn the_same_rows_are_skipped(a: [Row], b: [Row], series: Series) {
  require differ_only_in_results(a, b)
  claim differ_only_in_results(
    a.filter(row => series.is_for(row)).filter(row => row.is_skipped),
    b.filter(row => series.is_for(row)).filter(row => row.is_skipped),
  )

  if a.size > 0 {
    the_same_rows_are_skipped(a[..a.size - 1], b[..b.size - 1], series)
  }
}
