# Notes

## Open questions about the spec
- Which results are "most of its detected results" in rule 8? Each test counts one for each date, and
  none up to the cutoff for estimates, so both can pass while the recent limits are above most of the
  well's. An example is six `J` results of 1 or 2 among five of 100, and then `<50` three times. For
  now the safer reading wins: every remaining detected result counts too, so that well is
  "insufficient data". To go by the tests alone, drop the last `confirm` in `review.of`.

## Rules that must always hold
1. A change of detection limit is never taken for a trend. Two results count as a rise or a fall
   only if no concentrations that fit them could be in another order. Wells with no trend get one no
   more often than about the significance level when their reporting limit changes, even with `J`
   results below it.
2. Every result over its limit is reported, and no other result is called over. A rejected one is
   reported as rejected. This and rules 3 and 12 hold of skipped rows too.
3. A nondetect whose detection limit is above the allowed limit is inconclusive, unless it's
   rejected, and never passes as within the limit.
4. Too little usable data is never presented as a stable well.
5. A trend is reported only if each date's highest results and its lowest both show it, each with a
   p-value at or below the significance level, allowing for ties and nondetects. That guards against
   taking a change in the samples per date for a trend, but doesn't rule it out (see README.md).
6. No sample is silently left out or misread. Input that can't be understood stops the run. Every
   line below the header that isn't blank is read as one sample, or stops the run.
7. A well whose results lean upward is never "no trend found" when no order of them could have shown
   a trend. That goes for each date's highest results and for its lowest, each by itself.
8. A well is never "no trend found" when its last three dates have nothing usable, or only skipped
   rows, rejected results, or nondetects above most of its detected results.
9. Names that differ only in case, or in the spacing and invisible characters that README.md lists,
   are one name everywhere.
10. The same samples give the same counts and verdicts, whichever way their nondetects and units are
    written.
11. A result flagged as a nondetect is never treated as detected. Nor is an unflagged number below its
    own detection limit, which stops the run.
12. Every rejected result is listed, and its number never changes a count or a verdict.
13. A skipped row's number never changes a trend's figures or verdict.
14. Without `--skip-type`, the `sample type` column is like any other unknown column.

## Other rules
- The test is two-sided, so falls are reported too. For a one-sided test of rises at 0.05, give 0.1.
- A result of 0 is refused unless it's flagged as a nondetect, with a message that says what to
  write. Old files often have 0 in place of a nondetect, and then a better laboratory would look
  like a rise. A rejected 0 is refused too, and so is a rejected `ND` with no detection limit.
- `<`, `<0` and `<MDL` are refused, even beside a `detection limit`.
- A `detection limit` that isn't a number above 0 is refused on any row, even a detected one.
- The meaning in `--qualifier CODE=MEANING` matches as names do. A code may have `=` in it.
- A nondetect that's flagged `J` isn't marked as estimated. Equal results from one date are listed
  in the order of their rows.
- The cutoff for estimates goes by nondetects' limits, and not by a `J` row's own `detection limit`.
- A rejected row needs a unit like any other, and that counts among its contaminant's units.
- A limit's unit is checked once the whole file has been read, so a mistake in the file comes first.
  It's also a wrong option if a result would be too large or too small to hold in that unit.
- A mistake in the header or in a row comes before a missing `sample type` column. Skipping every
  row is a mistake on line 1, which comes after those, but before a limit's unit or a missing limit.
- Case never counts in a name. Co (cobalt) and CO are one contaminant, and mBq/L and MBq/L one unit.
- A rise in only the highest results is "insufficient data", with the rise shown in the details. A
  date with 3 and <50 counts as <50 in both tests, so its 3 is unused.
- If both tests have too little data, the well's reason is that of the highest results.
- The reason about uncertain pairs is "nondetects or rejected results hide the order of most pairs"
  if one of the dates has only rejected results, once skipped rows are left out. Otherwise it's
  "nondetects hide the order of most pairs".
- Spaces around a cell are dropped. A name with only spaces and ignored characters is empty, and a
  row with nothing else is blank. Such characters aren't ignored inside a date or a number.
- Wells are reported in the order of their first rows, and so are each well's contaminants. A
  contaminant that was never sampled in a well has no line for that well.
- A limit may be 0. A limit for a contaminant that isn't in the file is ignored, whatever its unit,
  and two limits for one contaminant are refused.
- The first mistake in the file stops the run, with its line number and no report. That includes an
  empty cell where README.md allows none, a date that isn't YYYY-MM-DD and a file with no samples.
  Wholly blank rows are skipped.
- A line break is an LF or a CR. In a cell below the header, it comes before the row's other
  mistakes, and is refused even in a row that's otherwise blank. A quote that's never closed has its
  own message.
- Numbers may have an exponent, as in 3e-8, and are converted and compared exactly up to 15
  significant digits.
- A p-value has four places, or more if rounding would show 0 or cross the significance level. A
  significant one below 0.0001 is shown as "p < 0.0001". With too little data to test, none is
  shown.
