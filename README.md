# welltrend

Checks groundwater samples for exceeded limits and rising contamination, without mistaking a change
in the laboratory's detection limit for a trend.

    stet build -o tmp/welltrend
    tmp/welltrend examples/samples.csv --alpha 0.05 --limit benzene=5 --limit arsenic=10

The report has a line for each well and contaminant, and then the details of each. It begins:

    Mann-Kendall trend test, two-sided, at significance level 0.05

    Well  Contaminant    Limit  Samples  Nondetects  Over  Inconclusive  Trend
    MW-1  benzene       5 ug/L        8           2     2             1  INCREASING
    MW-1  arsenic      10 ug/L        8           0     0             0  no trend found
    MW-2  benzene       5 ug/L        8           7     0             1  insufficient data

    MW-1, benzene (limit 5 ug/L)
      OVER THE LIMIT:
        2024-04-15  5.6
        2025-04-15  7.4
      Inconclusive, as the detection limit is above the allowed limit:
        2018-04-15  <10
      Trend: INCREASING
        Dates: 8 from 2018-04-15 to 2025-04-15, 7 usable, 6 detected
        Pairs: 20 rising, 1 falling, 0 tied, 7 uncertain
        Score: 19, variance 44.33, p = 0.0028 (exact)

It exits with 0 after a report, whatever that says, 1 for a mistake in the file, 2 for a wrong or
missing option or an unreadable file, and 3 if the report couldn't be written.

## Input
A UTF-8 CSV file, or `-` for standard input. Its rows and columns can be in any order.

    well,contaminant,date,result,unit
    MW-1,benzene,2018-04-15,<10,ug/L
    MW-1,benzene,2020-04-15,1.2,ug/L

- A result is a number above 0, or for a nondetect, `<` and its detection limit.
- Every contaminant needs a `--limit`, in the unit of its results. The `unit` column is optional.
  Units aren't converted, so a contaminant that has two is refused.
- Any other column is refused unless you pass `--ignore-column NAME`, because it might flag
  nondetects, which would then be read as detected.

## Method
**Limits.** A detected result above the limit is over, and a nondetect whose detection limit is
above it is inconclusive. Any other result is within the limit, including one that equals it.

**Pairs.** The Mann-Kendall score is the rising pairs minus the falling ones. `<5` is certainly
below a detected 5 or more. Against a detected 3, or any other nondetect, its order is *uncertain*.
Equal detected results are *tied*. Tied and uncertain pairs score nothing.

**Samples from one date** are each checked against the limit, but count once in the trend. Taking
more samples raises a date's highest result and lowers its lowest, so neither can be trusted alone.
The test is run on each date's highest result and again on its lowest, and a verdict needs both to
give it. If their figures differ, the details show both. Results rank by their number, with `<5`
just under 5, so of 3 and `<5` the highest is `<5`.

**The p-value** is the two-sided chance of so lopsided a score if the same results came in a random
order, which allows for both ties and nondetects. It's exact up to 18 dates, and for longer records
that are mostly ties or nondetects. Otherwise it's the normal approximation, with a continuity
correction. With no nondetects, the variance is the textbook's tie-corrected one. The test assumes
that dates are independent. It doesn't allow for seasons, or for the number of wells tested: at
0.05, up to about one in twenty with no real trend will show one.

**Verdicts.** A date is *usable* if its result is detected, or is certainly below one that is.

| Verdict | Needs |
|-|-|
| `INCREASING`, `decreasing` | 4 usable dates, 2 of them detected, and p at or below `--alpha` |
| `no trend found` | 8 usable dates, 2 of them detected, p above `--alpha`, no more than half of the pairs uncertain, and enough data that a steady rise would have been significant |
| `insufficient data` | Anything else, such as only nondetects, or highest and lowest results that disagree. The details give the reason. |

No well is ever called stable: `no trend found` only says that this test found none.

## What's proved and what's tested
Proved, for the results as they were read:
- One result counts as below another exactly when all the concentrations that fit them are in that
  order, and the score counts just those pairs.
- If one unchanging concentration could have given all of a well's results, no trend is reported,
  whatever the detection limits were. A rise or a fall needs a real one between two of the results
  that were tested.
- The results found to be over the limit, or inconclusive, are exactly those described above. Water
  that's really over the limit never passes as within it.
- A rise or a fall is found exactly when the score has that sign, 4 usable and 2 detected dates were
  counted, and the computed p-value is at or below the significance level.
- `no trend found` is never the verdict if fewer than 8 usable or 2 detected dates were counted, or
  if more than half of the pairs were counted as uncertain.

Only tested:
- Reading the file and the options, grouping the rows, putting dates in order with one result for
  each, and printing the report.
- Counting usable and detected dates, and tied and uncertain pairs.
- Whether a steady rise would have been significant.
- The p-value and the variance, against a trial of every order and Kendall's table and formula.
- That noisy wells with no trend raise about as few false alarms as the significance level allows,
  in simulations with falling, rising and briefly lower detection limits.

A million rows from 10,000 wells take about a second and 360 MB. Time grows with the square of one
well's dates, and a century of daily samples takes about 12 seconds.
