# welltrend

welltrend is a command for analysts who monitor groundwater. It reads a file of dated samples from
wells. For each well and contaminant, it lists the results that are over the allowed limit, and runs
the Mann-Kendall test to see whether the concentration is rising or falling.

Some results are *nondetects*, such as `<5`, which say only that the concentration was below the
laboratory's detection limit. That limit changes over the years, and the change can look like a
trend. So welltrend counts a rise or a fall between two results only when their order is certain.

## Running it
From the project's folder, build the command and try it on the example file. `--alpha` is the test's
significance level, and each `--limit` is one contaminant's allowed limit.

    stet build -o tmp/welltrend
    tmp/welltrend examples/samples.csv --alpha 0.05 --limit benzene=5 --limit arsenic=10

The report has a line for each well and contaminant, and then the details of each. It begins:

    Mann-Kendall trend test, two-sided, at significance level 0.05

    Well  Contaminant    Limit  Samples  Nondetects  Over  Inconclusive  Trend
    MW-1  benzene       5 ug/L        8           2     2             1  INCREASING
    MW-1  arsenic      10 ug/L        8           0     0             0  no trend found
    MW-2  benzene       5 ug/L        8           7     0             1  insufficient data

    MW-1, benzene (limit 5 ug/L)
      OVER THE LIMIT:
        2024-04-15  5.6
        2025-04-15  7.4
      Inconclusive, as the detection limit is above the allowed limit:
        2018-04-15  <10
      Trend: INCREASING
        Dates: 8 from 2018-04-15 to 2025-04-15, 7 usable, 6 detected
        Pairs: 20 rising, 1 falling, 0 tied, 7 uncertain
        Score: 19, variance 44.33, p = 0.0028 (exact)

A nondetect is *inconclusive* if its detection limit is above the allowed limit, since the water
may have been over.

The command exits with 0 after a report, whatever that says, 1 for a mistake in the file, 2 for a
wrong or missing option or an unreadable file, and 3 if the report couldn't be written.

## How far to trust it
These things are proved of the samples, once they've been read:
- The results that are over the limit, inconclusive or rejected are all found, and no other result
  is taken for one of those.
- No rise or fall is reported if one unchanging concentration could have given all of a well's
  results, whatever the detection limits were.
- A well is never `no trend found` with fewer than 8 usable dates, or with nothing usable on its
  last 3. [Method](#method) says which dates are usable.

Reading the file, computing the p-value and printing the report are only tested. So is how often
results that scatter, as real ones do, raise a false alarm when the detection limit changes.
[What's proved and what's tested](#whats-proved-and-whats-tested) has the details, and
[Known limits](#known-limits) says where a report can still mislead.

## Input
The input is a UTF-8 CSV file, and `-` in place of its name reads standard input. Its rows and
columns can be in any order.

    well,contaminant,date,result,unit
    MW-1,benzene,2018-04-15,<10,ug/L
    MW-1,benzene,2020-04-15,1.2,ug/L

- A result is a number above 0, or for a nondetect, `<` and its detection limit.
- Every contaminant needs a `--limit`. The `unit` column is optional, and so are `qualifier` and
  `detection limit`, which are described below. `--skip-type` reads a `sample type` column.
- Names of wells, contaminants, units, qualifiers, sample types and columns match whatever their
  case, in the file and in options. The invisible characters U+00AD, U+200B, U+200E, U+200F, U+2060
  and U+FEFF are ignored. Then any run of white space, such as tabs and no-break spaces, counts as
  one space, or as none at the ends. `MW1` and `MW 1` are different wells.
- A name is shown with the spelling that it first had, except for characters that could upset a
  terminal. A tab or another control character in it shows as U+FFFD, the replacement character. So
  do the direction marks U+200E and U+200F in a heading, though the table leaves them out.
- Any other column is refused unless you pass `--ignore-column NAME`, because it might flag
  nondetects, which would then be read as detected.
- Below the header, a cell that holds a line break is a mistake in the file, even a note in an
  ignored column, since stray quotes such as ditto marks could otherwise swallow a sample. The
  message gives the row's first line. Remove the stray quote or the line break.

## A laboratory's export
An export can be read as it comes. This is examples/export.csv:

    Well,Contaminant,Date,Result,Unit,Qualifier,Detection Limit
    MW-1,benzene,2018-04-15,0.005,mg/L,U,0.01
    MW-1,benzene,2019-04-15,ND,mg/L,,0.001
    MW-1,benzene,2020-04-15,0.0012,mg/L,,0.001
    MW-1,benzene,2021-04-15,2.4,ug/L,B,0.5
    MW-1,benzene,2022-04-15,48,ug/L,R,0.5
    MW-1,benzene,2023-04-15,3.9,ug/L,,0.5
    MW-1,benzene,2024-04-15,5.6,ug/L,,0.5
    MW-1,benzene,2025-04-15,12,ug/L,J,0.5

`tmp/welltrend examples/export.csv --alpha 0.05 --limit benzene=5ug/L --qualifier B=J` reports:

    Well  Contaminant   Limit  Samples  Nondetects  Over  Inconclusive  Rejected  Trend
    MW-1  benzene      5 ug/L        8           2     2             1         1  INCREASING

    MW-1, benzene (limit 5 ug/L)
      OVER THE LIMIT:
        2024-04-15  5.6
        2025-04-15  12 (estimated)
      Inconclusive, as the detection limit is above the allowed limit:
        2018-04-15  <10
      Rejected, and not used:
        2022-04-15  48
      Trend: INCREASING
        Dates: 8 from 2018-04-15 to 2025-04-15, 7 usable, 3 detected
        Pairs: 13 rising, 0 falling, 0 tied, 15 uncertain
        Score: 13, variance 29.00, p = 0.0143 (exact)
        Results up to 2.4 count as nondetects, as an estimate is below a detection limit.

The `qualifier` and `detection limit` columns are read even if `--ignore-column` names them, and
their cells may be empty. A detection limit is a number above 0, in its row's unit.

| Qualifier | Meaning |
|-|-|
| `U`, `UJ` | A nondetect. Its result may also be empty or 0, which gives no number. |
| `J` | Estimated. It's marked if it's over the limit, and counts like any other result unless it's below a nondetect's detection limit (see Method). |
| `R` | Rejected. Its result may be empty or below its `detection limit`, and is otherwise read as if it had no qualifier. |

Any other code is a mistake in the file, unless `--qualifier CODE=MEANING` reads it as `U`, `J`, `R`
or `none`. Repeat that for each code. A code can't be empty, built in or given twice.

**Nondetects.** A row is a nondetect if it's flagged so, or if its result begins with `<` or is
`ND`, in any case. Its detection limit is the higher of the result's number and the `detection
limit` cell, since some exports put half the limit in the result. Having neither is a mistake in the
file. So is a plain number that's strictly below its own `detection limit` cell, with no qualifier
or one read as `none`, since it may be a nondetect: flag it `U` or `J`. Otherwise that cell changes
nothing on a detected row.

**Rejected results** are listed and count in Samples, but never as nondetect, over or inconclusive,
and neither trend test uses them. An empty one shows as `no result`, first on its date. The table
has a `Rejected` column only if it has any to count. A date with only rejected results is still one
of the dates, and can be among the last 3. It isn't usable, and all its pairs are uncertain.

**Units.** ng/L, ug/L (or µg/L) and mg/L convert to each other exactly, so 0.0041 mg/L ties with
4.1 ug/L. Two units of one contaminant that don't convert are a mistake in the file.
- A limit may end in a unit, with or without a space. Its contaminant is then compared and shown in
  that unit, spelled as in the option. It's a wrong option if that unit neither is the results' nor
  converts to it, or if the file has no `unit` column.
- A limit with no unit is in the unit of its results. It's a wrong option if its contaminant has two
  units, even in different wells.

## Skipping duplicates, reruns and blanks
`--skip-type TYPE` leaves out the rows of that `sample type`, so that a well is judged on its regular
samples. Repeat it for each type. This is examples/reruns.csv, where two diluted reruns hide a rise:

    Well,Contaminant,Date,Result,Unit,Sample Type
    Trip blank,toluene,2024-04-15,<0.5,ug/L,TB
    MW-1,toluene,2019-04-15,2.8,ug/L,N
    MW-1,toluene,2020-04-15,4.4,ug/L,N
    MW-1,toluene,2020-04-15,<50,ug/L,DL
    MW-1,toluene,2021-04-15,6,ug/L,N
    MW-1,toluene,2022-04-15,7.5,ug/L,N
    MW-1,toluene,2023-04-15,9,ug/L,N
    MW-1,toluene,2023-04-15,<50,ug/L,DL
    MW-1,toluene,2024-04-15,12,ug/L,N

`tmp/welltrend examples/reruns.csv --alpha 0.05 --limit toluene=1000 --skip-type DL --skip-type TB`
reports:

    Mann-Kendall trend test, two-sided, at significance level 0.05
    Rows skipped by sample type: 3

    Well  Contaminant      Limit  Samples  Nondetects  Over  Inconclusive  Trend
    MW-1  toluene      1000 ug/L        6           0     0             0  INCREASING

    MW-1, toluene (limit 1000 ug/L)
      Every result is within the limit.
      Trend: INCREASING
        Dates: 6 from 2019-04-15 to 2024-04-15, 6 usable, 6 detected
        Pairs: 15 rising, 0 falling, 0 tied, 0 uncertain
        Score: 15, variance 28.33, p = 0.0028 (exact)

- The table's counts, the dates and the trend tests are those of the remaining rows. A well and
  contaminant with none remaining has no line in the table. The order and spelling of names still go
  by the whole file.
- A date with only skipped rows still counts among the last 3, so a well whose last 3 are all
  skipped is never `no trend found` (see Verdicts).
- A row with an empty type is never skipped. A type may be given twice, or match no row.
- Skipped rows are checked like the others, and their contaminants need limits. Skipping every row is
  a mistake in the file.
- With the option, the column is read even if `--ignore-column` names it. An empty type, or a file
  without the column, is a wrong option. Without the option, it's refused like any other column.

**Skipping never hides a result that's over the limit, inconclusive or rejected.** The table doesn't
count it, but a third line of the report does, and the details list it after the remaining results,
even in a well that has none. With `--limit toluene=40`, the report above has:

    Rows skipped by sample type: 3
    Of those, listed below but not counted in the table: 0 over the limit, 2 inconclusive, 0 rejected
    ...
    MW-1, toluene (limit 40 ug/L)
      Inconclusive, as the detection limit is above the allowed limit:
        2020-04-15  <50 (skipped)
        2023-04-15  <50 (skipped)

## Method
**Allowed limits.** A detected result above the limit is over, and a nondetect whose detection limit
is above it is inconclusive. Any other result is within the limit, including one that equals it.
This and what follows leave out rejected results, apart from the dates that have nothing else.

**Pairs.** The Mann-Kendall score is the rising pairs minus the falling ones. `<5` is certainly
below a detected 5 or more. Against a detected 3, or any other nondetect, its order is *uncertain*.
Equal detected results are *tied*. Tied and uncertain pairs score nothing.

**Estimates below a detection limit.** A laboratory that reports `2 J` under a limit of 5 writes
`5 U` only for water that's lower still, so a change of that limit could look like a trend. The
*cutoff* is the highest detected `J` result that's strictly below some nondetect's detection limit,
among a well and contaminant's remaining, unrejected rows. If there is one, the trend counts every
result up to and including it, flagged or not, as a nondetect with a limit just above it. That goes
for all that follows, and the details end by saying so. The table's counts and the listed results
don't change.

**Samples from one date** are each checked against the limit, but count once in the trend. Taking
more samples raises a date's highest result and lowers its lowest, so neither can be trusted alone.
The test is run on each date's highest result and again on its lowest, and a verdict needs both to
give it. If their figures differ, the details show both. Results rank by their number, with `<5`
just under 5, so of 3 and `<5` the highest is `<5`. But `<5` might also be below 3, so if a date has
any nondetects, the highest of them counts as its lowest result.

**The p-value** is the two-sided chance of so lopsided a score if the same results came in a random
order, which allows for both ties and nondetects. It's exact up to 18 dates, and for longer records
that are mostly ties or nondetects. Otherwise it's the normal approximation, with a continuity
correction. With no nondetects, the variance is the textbook's tie-corrected one. For a one-sided
test of rises at 0.05, give `--alpha 0.1`.

**Verdicts.** A date is *usable* if its result is detected, or is certainly below one that is.

| Verdict | Needs |
|-|-|
| `INCREASING`, `decreasing` | 4 usable dates, 2 of them detected, and p at or below `--alpha` |
| `no trend found` | 8 usable dates, 2 of them detected, p above `--alpha`, no more than half of the pairs uncertain, enough data that a steady rise would have been significant, and recent data, as below |
| `insufficient data` | Anything else, such as only nondetects, or highest and lowest results that disagree. The details give the reason. |

That steady rise has any equal results nudged apart, so eight equal results are `no trend found`.
But if the score is above 0, some order of the same results must also be significant with their ties
left tied. So six of 1 and then 4, 4 are `insufficient data` at 0.05.

**Recent data.** After its other needs, `no trend found` has these, in this order and in each test by
itself. They only turn it into `insufficient data`, and change no figures.

| One of the last 3 dates must be | Or the reason is |
|-|-|
| usable | `none of the last 3 dates is usable` |
| usable, when dates with only skipped rows are counted, as unusable | `recent dates have only skipped rows` |
| detected, or certainly below at least half of the test's detected results, with those dates counted again | `recent detection limits are above most detected results` |

If both tests find no trend, the last need must also be met by the well's remaining results as they
were reported, which include all of a date's samples and those up to the cutoff.

No well is ever called stable: `no trend found` only says that this test found none.

## Known limits
**It can report a trend that isn't there.**
- The test doesn't allow for seasons, or for the number of wells tested. At 0.05, about one well in
  twenty with no real trend will show one.
- It assumes that dates are independent, so more will if each result tends to follow the one before,
  as with frequent sampling. In trials with 40 dates, about 13% did at a correlation of 0.3 from one
  date to the next, and half at 0.8. Eight days in a row also count as eight dates.
- Numbers are taken as exact, so coarse rounding can make a trend when the detection limit or the
  number of digits changes. Water that's always 0.0016 is `INCREASING` if it's written as `<0.002`
  four times and then as 0.002 four times.
- Unflagged results between the cutoff and a higher reporting limit still count as detected. In
  trials at 0.05 with few nondetects and a limit that rose above nearly every result, up to 7% of
  wells with no trend got one.
- False alarms can also exceed the significance level if a long record has many nondetects, and the
  number of samples on a date goes both down and up. Say that the first half has 6 samples a date,
  90% of them nondetects, and then a quarter has 1 and a quarter 3. In trials of that history at
  0.05, with one date's samples about 15% apart, false alarms stayed under 3% up to 240 dates. They
  reached 34% when those samples varied as much as dates do. Even so, dates are compared however
  many samples each has. Wells are often resampled just when they start to rise, and comparing only
  dates with equally many samples would hide them.

**It can miss a real rise.**
- The test sees only order, so it can miss a late jump. 2, 1, 2, 1, 2, 1, 2, 1, 40, 400 is `no trend
  found`.
- Nothing that happens up to the cutoff for estimates is seen. `<10`, 1, 2, 4, 6, `8 J` is
  `insufficient data`, and without the `J` it would be `INCREASING`.
- A trend that shows in just one of the two tests is `insufficient data`, and only the details show
  it. That can happen if the number of samples on a date changes a lot, or if each date also has a
  nondetect, as when 1, 2, 4 and so on up to 128 each have a `<1` beside them.

**It doesn't notice some mistakes in the file or the options.**
- Names that only look alike are different names. `MW-1` is another well if it's written with a
  no-break hyphen (U+2011), or with a zero-width joiner (U+200D) after it.
- Case never counts in a name, so Co (cobalt) and CO are one contaminant, and mBq/L and MBq/L are
  one unit.
- Any four-digit year is accepted, such as 0202 or 9999, so a mistyped year moves a sample in time.
- A file that's cut inside its last number is accepted, since the last line needs no line break. So
  12.5 can be read as 1.
- `--alpha 0.95` is accepted, though whoever gives it probably means 95% confidence, which is
  `--alpha 0.05`. At 0.95, mere noise is usually reported as a trend.
- A limit with no unit takes that of its results. So `--limit benzene=5`, meant as ug/L, passes
  0.9 mg/L in a file that's all in mg/L. The report does show the limit as `5 mg/L`.

## What's proved and what's tested
Most of the proofs begin with the rows as they were read and converted, and all end before the
report is printed. So they don't rule out a row that's lost or misread, or a crash. They take each
result at its word: 2 is exactly 2, even if it's estimated, and `<5` is anything below 5. Where they
speak of a p-value, that's the one that the program computes. That it's right is only tested.

These things are proved about rows and limits:
- A result is a nondetect exactly when it's flagged or written as one, and its detection limit is
  then the higher of its two numbers. Converting its unit never makes it detected. A number
  below its own detection limit is never read as detected, unless it's estimated or rejected.
  Finding the cells, the numbers and a qualifier's meaning is only tested.
- Each row goes under its own well and contaminant, once, as remaining or as skipped. Telling from
  its type whether a row is skipped is only tested.
- The over, inconclusive and rejected lists have exactly the results described above, oldest first,
  each as many times as it was given. A result that could be over the limit never passes as within
  it. The same holds of skipped rows, which have lists of their own.
- A skipped or rejected row's number never changes a trend's figures or verdict. A rejected one's
  never changes how many results are over, inconclusive or rejected either. Marking a result as
  estimated changes none of those three counts.

These things are proved about trends, which use only the remaining rows:
- The cutoff is the estimate that Method describes. Each result up to it becomes a nondetect that's
  certainly below just the detected results above the cutoff, and no other result changes.
- Then one test gets each date's highest result and the other its lowest, as Method describes,
  oldest first. Whatever the nondetects hide, that result fits the true highest or lowest
  concentration of the date's unrejected samples.
- A well's verdict is a rise, a fall or `no trend found` exactly when both tests give it, with one
  exception. It's never `no trend found` when its last 3 dates have only skipped rows, rejected
  results, or nondetects above most of its remaining detected results.
- One result counts as below another exactly when that order is certain. The counts of rising,
  falling, tied and uncertain pairs, and of usable and detected dates, are as Method defines them.
- If one unchanging concentration could have given all of a well's results, no rise or fall is
  reported, whatever the detection limits were. Nor is one if every date's lowest concentration
  could have been the same, or every date's highest. **This doesn't cover results that scatter,** as
  real ones do. For those, that changing detection limits make no trend is only tested.
- A test finds a rise or a fall exactly when it has more pairs in that direction, at least 4 usable
  and 2 detected dates, and a p-value at or below the significance level.
- A test finds no trend only with at least 8 usable and 2 detected dates, recent data as Method
  describes it, at most half of the pairs uncertain, and a p-value that isn't significant. With all
  that, it finds no trend unless it reports that even a steady rise wouldn't be significant.
- With more rises than falls, a test finds no trend only if turning every fall into a rise would
  make the p-value significant.
- Several samples from one date never count as more than one date toward those minimums.

These things are only tested:
- The whole report is compared with a plain model's, on generated files and options whose names are
  respelled in all the ways above, with and without skipped rows. That covers reading the file and
  the options, matching names, finding each contaminant's limit, the order of the wells, the counts
  of samples, nondetects and skipped rows, and printing, which includes the lists of skipped results
  and the wording of reasons. Refusals and exit codes have examples.
- Every line below the header that isn't blank is read as one sample, or stops the run. That's tried
  on generated files with stray quotes, bad dates and mixed line ends.
- The report is the same whichever way nondetects and units are written. The generated exports mix
  those ways. That converting a unit is exact is tried on numbers of up to 15 digits.
- The p-value and the variance are compared with a trial of every order up to 7 dates. The p-value
  of every possible score is compared with the true chance for up to 30 different values, up to 24
  dates of four kinds of result, and a few records of up to 101 dates. There, the normal
  approximation is within 0.01 of it. Its values with ties and nondetects are also compared with
  ones that were worked out separately.
- The program is right about whether a steady rise would have been significant, and results that
  lean upward get that reason just when no order of them is a rise. That's tried on every order of
  eight results of up to three kinds.
- Noisy wells with no trend raise no more false alarms than about the significance level allows.
  That's tried in simulations where the detection limit and the number of samples on a date both
  change, where one date's samples have different detection limits, and where `J` results lie below
  a reporting limit that changes.
- A steep real rise is still found when dates have several samples.

## Time and memory
These were measured on generated files, on a virtual machine with Xeon processors. A slower machine
may take half as long again, or more.

| File | Time | Peak memory |
|-|-|-|
| A million rows from 10,000 wells of 100 dates, with just the four required columns (26 MB) | 1.2 s | 380 MB |
| As many in an export with all eight columns, two units, qualifiers and skipped rows (42 MB) | 1.6 s | 430 MB |
| A million rows from 500,000 wells of 2 dates, with four columns (26 MB) | 2 s | 620 MB |
| A century of daily samples from one well, all detected | 2 s | 18 MB |
| The same, with half of them nondetects | 9 s | 18 MB |

Time grows with the square of one well's dates. A long record takes twice as long if some date has
two different results, since the test then runs twice.
