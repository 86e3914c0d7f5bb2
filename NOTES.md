# Notes

## Open questions about the spec
- Is the test one-sided or two-sided? The spec looks for rising contamination, but asks how likely
  "so lopsided a score" is. It's two-sided here, so falls are reported too. For a one-sided test of
  rises at 0.05, give 0.1.
- Can a result be 0? Old files often have 0 in place of a nondetect, and then a better laboratory
  would look like a rise. So 0 is refused, with a message that says what to write.

## Rules that must always hold
1. A change of detection limit is never taken for a trend. Two results count as a rise or a fall
   only if no concentrations that fit them could be in another order.
2. Every result over its limit is reported, and no other result is called over.
3. A nondetect whose detection limit is above the allowed limit is inconclusive, and never passes
   as within the limit.
4. Too little usable data is never presented as a stable well.
5. A trend is reported only if so lopsided a score is as unlikely as the significance level asks,
   allowing for ties and nondetects.
6. No sample is silently left out or misread. Input that can't be understood stops the run.
