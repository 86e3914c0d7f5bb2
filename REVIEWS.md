# Reviews
Bugs 1 to 3 have since been mended. So have three of the points for the owner: the old spike, the
unflagged result below its own detection limit, and `--skip-type` hiding a well's last years.

## 2027-01-06, of 5003a62
Two bugs. Every run below has `--alpha 0.05 --limit benzene=5` unless it says otherwise.

### Bug 1: a change of detection limit alone makes a trend, if there are `J` results below it
Laboratories commonly write a nondetect at their reporting limit (`5`, `U`), and a trace that they
can see below that limit as an estimate (`2`, `J`). This well alternates between nothing and 2 for 28
years. All that changes is the limit that its nondetects are written at, from 1 to 5:

    {
      echo well,contaminant,date,result,qualifier
      for year in $(seq 1996 2 2022); do
        if [ $year -lt 2010 ]; then limit=1 flag=; else limit=5 flag=J; fi
        echo MW-1,benzene,$year-04-15,$limit,U
        echo MW-1,benzene,$((year + 1))-04-15,2,$flag
      done
    } | tmp/main - --alpha 0.05 --limit benzene=5

- **Right answer:** no rise or fall. SPEC.md says "Changing detection limits alone must never produce
  a trend", as does rule 1 of NOTES.md. The same water is `no trend found` (p = 0.7688) with a limit
  of 1 throughout, and `insufficient data` with 5 throughout.
- **What it did:** `INCREASING`, with score 56 and p = 0.0379 (exact), and no warning.

It isn't one unlucky order. Each cell below is the share of 2,000 wells with no trend that got one,
where README.md promises about one in twenty. Each well has one sample a date, independent and
lognormal (median 1, log standard deviation 0.7). Below 1 it's written as the reporting limit with
`U`, and from 1 up to that limit as its number with `J`. The `detection limit` cell is always 1.

| Reporting limit, changed halfway | 20 dates | 40 dates | 80 dates | Verdict |
|-|-|-|-|-|
| 1 throughout | 5% | 5% | 4% | either |
| 5 throughout | 4% | 4% | 4% | either |
| 1, then 5 | 19% | 42% | 71% | nearly all `INCREASING` |
| 5, then 1 | 20% | 41% | 72% | nearly all `decreasing` |
| 2, then 1 | 9% | 17% | 31% | nearly all `decreasing` |
| 1, then 5, with `U` in place of every `J` | 4% | 5% | 4% | either |

The rules for single rows are followed here: `J` counts like any other result, and a nondetect takes
the higher of its two numbers. On such a file they clash with the spec's main rule, so the owner may
have to say which gives way.

### Bug 2: ditto marks in three columns silently lose a sample, even one over the limit
With `--ignore-column lab --ignore-column method --ignore-column sampler`:

    well,contaminant,date,result,lab,method,sampler
    MW-1,benzene,2020-04-15,1,Acme,8260,JS
    MW-1,benzene,2021-04-15,2,",","
    MW-1,benzene,2022-04-15,60,",","

- **Right answer:** stop with exit 1, or else report the 60 as over. Rule 6 of NOTES.md says that no
  sample is silently left out. The same file with ditto marks in 1, 2, 4 or 6 columns is refused.
- **What it did:** exit 0, with 2 samples, 0 over and "Every result is within the limit." Five columns
  lose the 60 too. It takes a file that was typed by hand, or written without escaping its quotes.

### For the owner to decide
These follow README.md or NOTES.md, or aren't covered there, but could hurt a user.
- **One old spike makes later nondetects usable.** Yearly results of 1, 2, 100, 3, 2, 4, 3, 5, `<50`,
  `<50`, `<50` are `no trend found`, though the well could have risen tenfold since it was last
  measured. With 10 in place of 100, it's `insufficient data`.
- **A late jump is `no trend found`,** since the test sees only order: 2, 1, 2, 1, 2, 1, 2, 1, 40, 400.
  With a limit of 1000, the report shows neither number.
- **A nondetect on each date keeps a steep rise out of the table.** 1, 2, 4 … 128, each with a `<1`
  beside it, is `insufficient data`. Only the details show the rise.
- **An unflagged result below its own `detection limit` counts as detected.** Eight results at exactly
  half of limits 10, 10, 5, 5, 2, 2, 1, 1 are `decreasing` (p = 0.0008), with no warning.
- **Names that look the same can still be different wells:** `MW-1` with a no-break hyphen (U+2011),
  or with a zero-width joiner (U+200D) after it.
- **Any four-digit year is accepted,** such as 0202 or 9999, so a typo can move a sample in time.
- **A file that's cut inside its last number is accepted,** as a last line needs no line break. So 12.5
  can be read as 1.

### What else was tried, with no fault found
- 3,000 generated wells of up to 12 dates, against a separate model that counts every order, at three
  significance levels. They had ties, several samples a date, mixed units and ways to write a
  nondetect, rejected and skipped rows, and shuffled rows. The verdicts, pairs, variances, p-values
  and numbers of listed results all agreed.
- Odd numbers, dates and limits, control characters in names, a byte-order mark, CR LF, lone CRs,
  UTF-16, an empty file, two files joined, every row twice, and the report piped back in.
- A link, a pipe, a folder, a missing file and a full output device.
- A million rows, in 10,000 wells or on one date (under 2 s), and a century of daily samples (3 s).

## 2027-01-06, second review, of 6c36745
One bug, which is a wider form of bug 2. The code is as the first review found it, so bugs 1 and 2
are still open. Every run below has `--alpha 0.05 --limit benzene=5` unless it says otherwise.

### Bug 3: ditto marks in just one column can silently lose a sample too
Bug 2 took three ignored columns side by side. One is enough if the second row's date is mistyped.
With `--ignore-column lab`:

    well,contaminant,date,result,lab
    MW-1,benzene,2020-04-15,1,Acme
    MW-1,benzene,2021-04-15,2,"
    MW-1,benzene,2022-4-15,60,"

Nor does it take a bad date, if the well and contaminant are dittoed. With `--ignore-column lab
--ignore-column method`:

    well,contaminant,date,result,lab,method
    MW-1,benzene,2020-04-15,1,Acme,8260
    MW-1,benzene,2021-04-15,2,",8260
    ",",2022-04-15,60,Acme,"

- **Right answer:** stop with exit 1, since rule 6 of NOTES.md says that no sample is silently left
  out. The first file is refused once its date is `2022-04-15`.
- **What it did,** on both: exit 0, with 2 samples, 0 over and "Every result is within the limit."

It's rare, and takes a file that was typed by hand. Of 4,605 ways to put ditto marks in two rows, in
three layouts with good dates, 6 got through. Three lost the 60, and three lost the 2 and reported
the 60 under a well that doesn't exist, such as `North,`.

### For the owner to decide
These follow README.md or NOTES.md, or aren't covered there, but could hurt a user.
- **With rounded results, a change of detection limit alone makes a trend.** Water that's always
  0.0016 mg/L is written as `<0.002` for four years, and as `0.002` for four more once the limit
  falls to 0.001. That's `INCREASING` (p = 0.0286), with no warning. It needs no `J`, so it isn't
  bug 1. The table has 2,000 wells with no trend in each cell (lognormal, median 0.0015, log
  standard deviation 0.5), written to three places. It goes against SPEC.md's main rule. It's not
  counted as a bug because README.md says that `<5` is below a detected 5, which is right if the
  laboratory rounds before it compares with its limit, and the file doesn't say which it did.

  | Detection limit, changed halfway | 20 dates | 40 dates | 80 dates | Verdict |
  |-|-|-|-|-|
  | 0.002 throughout | 5% | 5% | 5% | either |
  | 0.002, then 0.001 | 10% | 17% | 30% | nearly all `INCREASING` |
  | 0.001, then 0.002 | 11% | 16% | 31% | nearly all `decreasing` |
  | 0.002, then 0.001, rounded before comparing | 4% | 4% | 5% | either |
  | 0.002, then 0.001, with two significant digits | 5% | 6% | 5% | either |

- **So does a laboratory that starts to give more digits.** Four of 0.004 mg/L and then four of
  4.3 ug/L are `INCREASING` (p = 0.0286), though all eight could be the same water.
- **`--skip-type` can hide a well's last years,** if a strong sample is reported only from its
  diluted run. Take yearly results of 2, 3, 2, 1, 3, 2, 1, 2, and then 100, 200, 400, 800, 900, 950
  of type `DL`, with a limit of 1000. That's `INCREASING`, but with `--skip-type DL` it's `no trend
  found`. The only signs are the file's count of skipped rows and the well's last date.
- **Results that follow the one before raise many false alarms.** README.md says only "more". With a
  correlation of 0.3, 0.5 and 0.8 from one date to the next, 14%, 23% and 48% of wells with no trend
  got one at 40 dates. And eight samples from eight days in a row are enough for `no trend found`.
- **A limit with no unit takes the file's.** So `benzene=5`, meant as ug/L, passes 0.9 mg/L, which is
  180 times that. The report does show the limit as `5 mg/L`.
- **`--alpha 0.95` is accepted,** though it's probably a confidence level. Noise with p = 0.5143 is
  then `decreasing`.
- **A valid note can stop the run,** even in an ignored column, and no option lets it through. One is
  a quoted cell with the lines `Resampled`, `2020-05-01` and `bottles 1, 2, 3, 4`, in five columns.
- **A name isn't always shown as it was written.** `MW-1` with U+200E after it is `MW-1` in the
  table, but has U+FFFD after it in its heading. A tab in a name is U+FFFD in both.

### What else was tried, with no fault found
- 3,000 generated wells of 13 to 100 dates, with ties and up to four detection limits, against exact
  counts of orders. Rises, falls, variances and exact p-values all agreed. The normal approximation
  was within 0.017 for the 784 wells that used it, and crossed 0.05 once (0.0503 for 0.0499).
- Wells with no trend whose limit rises, falls, does both or falls in five steps, and ones that gain a
  second laboratory with a higher limit halfway. False alarms were 6% at most. README.md's limit on
  long records came out as it says, at about 2% and 35%.
- 20,000 damaged copies of the three example files, at extreme significance levels. None crashed.
- Wells such as `MW-1¹` and `MW-11`, commas in names and codes, inch marks, unnamed columns, a code
  of `-`, an option that isn't UTF-8, and the 23 cases in examples.jsonl and ticket.jsonl.
- 500,000 wells, 2,000 contaminants with accents and mixed units, and 300 MB in 84 columns (each
  under 3 s), and 270 wells with ten years of daily samples (8 s).
