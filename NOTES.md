# Notes

## Rules that must always hold
1. A change of detection limit is never taken for a trend. Two results count as a rise or a fall
   only if no concentrations that fit them could be in another order. Wells with no trend get one no
   more often than about the significance level when their reporting limit changes, even with `J`
   results below it.
2. A trend is reported only if each date's highest results and its lowest both show it, each with a
   p-value at or below the significance level, allowing for ties and nondetects. That guards against
   taking a change in the samples per date for a trend, but doesn't rule it out (see README.md).
3. Every result that's rejected, over its limit or inconclusive is listed as that, even if its row is
   skipped, and no other result is. An unrejected nondetect whose detection limit is above the
   allowed limit is inconclusive, and never passes as within it. A rejected result's number never
   changes a count or a verdict, and a skipped row's never changes a trend's figures or verdict.
4. Too little usable data is never presented as a stable well. So a well is never "no trend found"
   when its last three dates have nothing usable, or only skipped rows, rejected results, or
   nondetects above most of its remaining detected results, all of which count. Nor is it when each
   date's highest results, or its lowest, lean upward and no order of them could have shown a trend.
5. No sample is silently left out or misread. Input that can't be understood stops the run, and every
   line below the header that isn't blank is otherwise read as one sample. A result flagged as a
   nondetect is never treated as detected. Nor is an unflagged number below its own detection limit,
   which stops the run.
6. The same samples give the same counts and verdicts, whichever way their nondetects and units are
   written. Names that differ only in case, or in the spacing and invisible characters that README.md
   lists, are one name everywhere.

## Other rules
The file:
- Spaces around a cell are dropped. A name with only spaces and ignored characters is empty, and a
  row with nothing else is blank, and is passed over. Such characters aren't ignored inside a date or
  a number.
- Numbers may have an exponent, as in 3e-8, and are converted and compared exactly up to 15
  significant digits.
- `<`, `<0` and `<MDL` are refused, even beside a `detection limit`.
- A `detection limit` that isn't a number above 0 is refused on any row, even a detected one.
- A rejected row needs a unit like any other, and that counts among its contaminant's units.

The options:
- A limit may be 0. A limit for a contaminant that isn't in the file is ignored, whatever its unit,
  and two limits for one contaminant are refused. So is a limit in whose unit a result would be too
  large or too small to hold.
- The meaning in `--qualifier CODE=MEANING` matches as names do. A code may have `=` in it.

Mistakes:
- The first mistake in the file stops the run, with its line number and no report. That includes an
  empty cell where README.md allows none, a date that isn't YYYY-MM-DD and a file with no samples.
- A line break is an LF or a CR. In a cell below the header, it comes before the row's other
  mistakes, and is refused even in a row that's otherwise blank. A quote that's never closed has its
  own message.
- A mistake in the header or in a row comes before a missing `sample type` column. Skipping every
  row is a mistake on line 1, which comes after those, but before a limit's unit or a missing limit.

The report:
- Wells are reported in the order of their first rows, and so are each well's contaminants. A
  contaminant that was never sampled in a well has no line for that well.
- A nondetect that's flagged `J` isn't marked as estimated. Equal results from one date are listed
  in the order of their rows.
- If both tests have too little data, the well's reason is that of the highest results.
- The reason about uncertain pairs is "nondetects or rejected results hide the order of most pairs"
  if one of the dates has only rejected results, once skipped rows are left out. Otherwise it's
  "nondetects hide the order of most pairs".
- A p-value has four places, or more if rounding would show 0 or cross the significance level. A
  significant one below 0.0001 is shown as "p < 0.0001". With too little data to test, none is
  shown.
