# welltrend

Checks groundwater samples for exceeded limits and rising contamination, without mistaking a change
in the laboratory's detection limit for a trend.

    stet build -o tmp/welltrend
    tmp/welltrend examples/samples.csv --alpha 0.05 --limit benzene=5 --limit arsenic=10

The report has a line for each well and contaminant, and then the details of each. It begins:

    Mann-Kendall trend test, two-sided, at significance level 0.05

    Well  Contaminant    Limit  Samples  Nondetects  Over  Inconclusive  Trend
    MW-1  benzene       5 ug/L        8           2     2             1  INCREASING
    MW-1  arsenic      10 ug/L        8           0     0             0  no trend found
    MW-2  benzene       5 ug/L        8           7     0             1  insufficient data

    MW-1, benzene (limit 5 ug/L)
      OVER THE LIMIT:
        2024-04-15  5.6
        2025-04-15  7.4
      Inconclusive, as the detection limit is above the allowed limit:
        2018-04-15  <10
      Trend: INCREASING
        Dates: 8 from 2018-04-15 to 2025-04-15, 7 usable, 6 detected
        Pairs: 20 rising, 1 falling, 0 tied, 7 uncertain
        Score: 19, variance 44.33, p = 0.0028 (exact)

It exits with 0 after a report, whatever that says, 1 for a mistake in the file, 2 for a wrong or
missing option or an unreadable file, and 3 if the report couldn't be written.

## Input
A UTF-8 CSV file, or `-` for standard input. Its rows and columns can be in any order.

    well,contaminant,date,result,unit
    MW-1,benzene,2018-04-15,<10,ug/L
    MW-1,benzene,2020-04-15,1.2,ug/L

- A result is a number above 0, or for a nondetect, `<` and its detection limit.
- Every contaminant needs a `--limit`, in the unit of its results. The `unit` column is optional.
  Units aren't converted, so a contaminant that has two is refused.
- Names of wells, contaminants, units and columns match whatever their case, in the file and in
  options. The invisible characters U+00AD, U+200B, U+200E, U+200F, U+2060 and U+FEFF are ignored.
  Then any run of white space, such as tabs and no-break spaces, counts as one space, or as none at
  the ends. `MW1` and `MW 1` are different wells. A name is shown as it was first written.
- Any other column is refused unless you pass `--ignore-column NAME`, because it might flag
  nondetects, which would then be read as detected.

## Method
**Limits.** A detected result above the limit is over, and a nondetect whose detection limit is
above it is inconclusive. Any other result is within the limit, including one that equals it.

**Pairs.** The Mann-Kendall score is the rising pairs minus the falling ones. `<5` is certainly
below a detected 5 or more. Against a detected 3, or any other nondetect, its order is *uncertain*.
Equal detected results are *tied*. Tied and uncertain pairs score nothing.

**Samples from one date** are each checked against the limit, but count once in the trend. Taking
more samples raises a date's highest result and lowers its lowest, so neither can be trusted alone.
The test is run on each date's highest result and again on its lowest, and a verdict needs both to
give it. If their figures differ, the details show both. Results rank by their number, with `<5`
just under 5, so of 3 and `<5` the highest is `<5`. But `<5` might also be below 3, so if a date has
any nondetects, the highest of them counts as its lowest result. This is cautious: if the number of
samples on a date changes a lot, a real trend may show in just one test, and be `insufficient data`.

**The p-value** is the two-sided chance of so lopsided a score if the same results came in a random
order, which allows for both ties and nondetects. It's exact up to 18 dates, and for longer records
that are mostly ties or nondetects. Otherwise it's the normal approximation, with a continuity
correction. With no nondetects, the variance is the textbook's tie-corrected one. The test assumes
that dates are independent. It doesn't allow for seasons, or for the number of wells tested: at
0.05, about one in twenty with no real trend will show one. More will if each result tends to follow
the one before, as with frequent sampling.

**A limit on long records.** False alarms can also exceed the significance level if a record has
many nondetects, and the number of samples on a date goes both down and up. Say that the first half
has 6 samples a date, 90% of them nondetects, and then a quarter has 1 and a quarter 3. In trials of
that history at 0.05, with one date's samples about 15% apart, false alarms stayed under 3% up to
240 dates. They reached 34% when those samples varied as much as dates do. Even so, dates are
compared however many samples each has. Wells are often resampled just when they start to rise, and
comparing only dates with equally many samples would hide them.

**Verdicts.** A date is *usable* if its result is detected, or is certainly below one that is.

| Verdict | Needs |
|-|-|
| `INCREASING`, `decreasing` | 4 usable dates, 2 of them detected, and p at or below `--alpha` |
| `no trend found` | 8 usable dates, 2 of them detected, p above `--alpha`, no more than half of the pairs uncertain, enough data that a steady rise would have been significant, and a usable date among the last 3 |
| `insufficient data` | Anything else, such as only nondetects, or highest and lowest results that disagree. The details give the reason. |

That steady rise has any equal results nudged apart, so eight equal results are `no trend found`.
But if the score is above 0, some order of the same results must also be significant with their ties
left tied. So six of 1 and then 4, 4 are `insufficient data` at 0.05.

No well is ever called stable: `no trend found` only says that this test found none.

## What's proved and what's tested
The proofs begin with the rows as they were read, and end with what was found for each well and
contaminant, before it's printed. They cover the runs that finish, and don't rule out a crash.

Proved:
- Each row is gathered once, under its own well and contaminant, and nothing else is.
- The over and inconclusive lists have exactly the results described above, oldest first, each as
  many times as it was given. Water that's really over the limit never passes as within it.
- Each of the two trend tests gets one result for each date, oldest first: the date's highest for
  one test, and its lowest for the other. Whatever the nondetects hide, that result fits the date's
  true highest or lowest concentration. A rise, a fall or `no trend found` is the verdict exactly
  when both tests give it.
- One result counts as below another exactly when all the concentrations that fit them are in that
  order. The counts of rising, falling, tied and uncertain pairs, and of usable and detected dates,
  are those that Method defines.
- If one unchanging concentration could have given all of a well's results, no trend is reported,
  whatever the detection limits were. Nor is one if every date's lowest concentration could have
  been the same, or every date's highest. A rise or a fall needs two samples from different dates
  that are certainly in that order.
- A test finds a rise or a fall exactly when it has more pairs in that direction, 4 usable and 2
  detected dates, and a computed p-value at or below the significance level.
- A test finds no trend only with 8 usable and 2 detected dates, a usable date among the last 3, at
  most half of the pairs uncertain, and a computed p-value that isn't significant. With all that, it
  finds no trend unless it reports that even a steady rise wouldn't be significant.
- With more rises than falls, a test finds no trend only if the computed p-value would be
  significant were each fall a rise.
- A well's verdict needs that many different usable and detected dates among its samples, however
  many samples share a date. `no trend found` needs a usable sample on one of its last 3 dates.

Only tested:
- Reading the file and the options, matching names, finding each contaminant's limit, the order of
  the wells, and printing. The whole report is compared with a plain model's, on generated files and
  options whose names are respelled in all the ways above. Refusals and exit codes have examples.
- The p-value and the variance. They're compared with a trial of every order up to 7 dates. The
  p-value of every possible score is compared with the true chance for up to 30 different values, up
  to 24 dates of four kinds of result, and a few records of up to 101 dates. There, the normal
  approximation is within 0.01 of it. Its values with ties and nondetects are also compared with
  ones that were worked out separately.
- Whether a steady rise would have been significant, and that results which lean upward get that
  reason just when no order of them is a rise. That's tried on every order of eight results of up to
  three kinds.
- That noisy wells with no trend raise no more false alarms than about the significance level
  allows, in simulations where the detection limit and the number of samples on a date both change,
  and where one date's samples have different detection limits.
- That a steep real rise is still found when dates have several samples.

A million rows from 10,000 wells take about a second and 360 MB. Time grows with the square of one
well's dates. A century of daily samples takes 6 to 12 seconds, and twice that if some date has two
different results, since the test then runs twice.
