import ./limits
import ./sample_file
import ./series { Series }

// Reports on one well that was sampled once a year, and has these results. A slash joins results
// from one date. Any last rows are whole lines, which end with a qualifier.
fn report_on(results: Str, alpha: Alpha = 0.05, last_rows: Str = "") -> Text {
  var file = "well,contaminant,date,result,qualifier\n"
  for year, outcomes in results.words().list() {
    for outcome in outcomes.split('/') { file.add("A,lead,{2000 + year}-01-01,{outcome},\n") }
  }

  report_of(sample_file.parse(file + last_rows), alpha)
}

fn report_of(all: [Series], alpha: Alpha = 0.05) -> Text {
  write(entry.judge_all(all, limits.parse(["lead=15", "zinc=15"]), alpha), alpha)
}

test "words each verdict, and says why the data is insufficient" {
  expect report_on("5 4 3 2 1").contains("Trend: decreasing\n")
  expect report_on("3 1 4 1 5 9 2 6").contains("Trend: no trend found\n")
  expect report_on("3 1 4 1").contains("insufficient data, as finding no trend needs 8 usable")
  expect report_on("3 1 4 1 5 9 2 6 <10 <10 <10 <10").contains("data, as nondetects hide the order")
  expect report_on("3 1 4 1 5 9 2 6", 1e-6).contains("insufficient data, as even a steady rise")
}

test "shows both tests if each date's highest and lowest results differ" {
  expect report_on("5 ".repeat(8) + "4.9/5.1 ".repeat(8)).ends_with("""
    A, lead (limit 15)
      Every result is within the limit.
      Trend: insufficient data, as each date's highest and lowest results give different verdicts
        Each date's highest result shows a rise:
          Dates: 16 from 2000-01-01 to 2015-01-01, 16 usable, 16 detected
          Pairs: 64 rising, 0 falling, 56 tied, 0 uncertain
          Score: 64, variance 362.67, p = 0.0002 (exact)
        Each date's lowest result shows a fall:
          Dates: 16 from 2000-01-01 to 2015-01-01, 16 usable, 16 detected
          Pairs: 0 rising, 64 falling, 56 tied, 0 uncertain
          Score: -64, variance 362.67, p = 0.0002 (exact)

    """)

  text = report_on("<1/5 ".repeat(8))
  expect text.contains("highest result shows neither a rise nor a fall:\n")
  expect text.contains("lowest result tells too little, as the test needs 4 usable dates")
}

test "a rise that couldn't be significant in each date's highest results withholds the verdict" {
  expect report_on("1 1 1 1 1 1 1/4 1/4").ends_with("""
      Trend: insufficient data, as each date's highest and lowest results give different verdicts
        Each date's highest result tells too little, as even a steady rise would not be significant at this level:
          Dates: 8 from 2000-01-01 to 2007-01-01, 8 usable, 8 detected
          Pairs: 12 rising, 0 falling, 16 tied, 0 uncertain
          Score: 12, variance 36.00, p = 0.0714 (exact)
        Each date's lowest result shows neither a rise nor a fall:
          Dates: 8 from 2000-01-01 to 2007-01-01, 8 usable, 8 detected
          Pairs: 0 rising, 0 falling, 28 tied, 0 uncertain
          Score: 0, variance 0.00, p = 1.0000 (exact)

    """)
}

const measured = "2 1 3 2.5 1.5 2.2 1.1 2.4 "

test "finding no trend takes a usable date among the last three" {
  expect report_on(measured + "<50 <50 <50").ends_with("""
      Trend: insufficient data, as none of the last 3 dates is usable
        Dates: 11 from 2000-01-01 to 2010-01-01, 8 usable, 8 detected
        Pairs: 14 rising, 14 falling, 0 tied, 27 uncertain
        Score: 0, variance 65.33, p = 1.0000 (exact)

    """)

  recent = each("<50 <50", "<2.2 <50 <50", "<50 2 <50", "<50 <50 <1", "<50/<60 <50/<60")
  expect report_on(measured + recent).contains("Trend: no trend found\n")
}

test "each date's highest results and its lowest need recent data, each by themselves" {
  // The 4 makes its date usable in the test of the highest results only.
  text = report_on(measured + "<3.5/4 <50 <50")
  expect text.contains("Trend: insufficient data, as each date's highest and lowest results give")
  expect text.contains("highest result shows neither a rise nor a fall:\n")
  expect text.contains("lowest result tells too little, as none of the last 3 dates is usable:\n")
}

test "a recent nondetect has to be below half of the detected results, in each test by itself" {
  reason = "as recent detection limits are above most detected results"
  expect report_on(measured + each("<3 <50 <50", "<50 <2.3 <50"))
    .contains("Trend: insufficient data, {reason}\n")

  text = report_on(measured + "<3/4 <50 <50")
  expect text.contains("Trend: insufficient data, as each date's highest and lowest results give")
  expect text.contains("highest result shows neither a rise nor a fall:\n")
  expect text.contains("lowest result tells too little, {reason}:\n")
}

test "old data still shows a rise or a fall, and any other shortage is given first" {
  unusable = " <50 <50 <50"
  expect report_on("1 2 3 4 5 6 7 8" + unusable).contains("Trend: INCREASING\n")
  expect report_on("8 7 6 5 4 3 2 1" + unusable).contains("Trend: decreasing\n")
  expect report_on("3 1 4" + unusable).contains("data, as the test needs")
  expect report_on("3 1 4 1" + unusable).contains("data, as finding no trend needs")
  expect report_on(measured + "<50" + unusable).contains("data, as nondetects hide")
  expect report_on(measured + unusable, 1e-6).contains("data, as even a steady rise")
  expect report_on("1 1 1 1 1 1 4 4" + unusable).contains("data, as even a steady rise")
}

test "rejected results are part of the reason only if a date has nothing else" {
  // Four dates like this make most pairs uncertain, in both tests or just in that of the lowest.
  (ending, is_split) = each((" <50", false), (" <3.5/4", true))
  (last_rows, cause) = each(
    ("A,lead,2011-01-01,7,R\n", "nondetects"),
    ("A,lead,1999-01-01,7,R\nA,lead,1999-01-01,,R\n", "nondetects or rejected results"),
    ("B,lead,1999-01-01,7,R\nA,zinc,1999-01-01,7,R\n", "nondetects"),
  )

  text = report_on(measured + ending.repeat(4), last_rows: last_rows)
  start = if is_split { "lowest result tells too little" } else { "Trend: insufficient data" }
  expect text.contains("{start}, as {cause} hide the order of most pairs")
}

test "a well with an inconclusive result isn't called within its limit" {
  expect not report_on("1 <16").contains("within")
}

test "only a result that's over the limit is marked as estimated" {
  file = "well,contaminant,date,result,qualifier\n"
    + ["16,J", "<17,J", "18,UJ", "19,"].map(cells => "A,lead,2020-01-01,{cells}\n").join("")
  text = report_of(sample_file.parse(file))
  expect text.contains("  16 (estimated)\n") and text.count("estimated") == 1
}

test "a rounded p-value stays on its side of the significance level" {
  expect p_text(0.04996, 0.05) == "p = 0.0500"
  expect p_text(0.05004, 0.05) == "p = 0.05004"
  expect p_text(each(0.0, 0.00002), 0.05) == "p < 0.0001"
  expect p_text(0.00002, 0.00001) == "p = 0.00002"
}

test "a name can't add a line to the report, or control the terminal" {
  var all = sample_file.parse("well,contaminant,date,result\nA,lead,2020-01-01,1")
  all[0].well = "A\nB\u{1b}[2J"
  text = report_of(all)
  expect not text.contains("\nB") and not text.contains("\u{1b}")
}

test "shows a limit in the unit of the results" {
  all = sample_file.parse("well,contaminant,date,result,unit\nA,lead,2020-01-01,1,ug/L")
  expect report_of(all).count("15 ug/L") == 2
}
