// These tests run the real main on a simulated machine.
import random
import tasks
import server/scenarios { CommandResult, run_command, start_command }
import ./model

const samples = """
  well,contaminant,date,result
  MW-1,lead,2020-01-01,<20
  MW-1,lead,2021-01-01,<2
  MW-1,lead,2022-01-01,4
  MW-1,lead,2023-01-01,9
  MW-1,lead,2024-01-01,15
  MW-1,lead,2025-01-01,21
  MW-2,benzene,2020-01-01,<1
  """

const example_export: [u8] = embed "../examples/export.csv"

const options = "--alpha 0.05 --limit lead=15 --limit benzene=5"

const expected = """
  Mann-Kendall trend test, two-sided, at significance level 0.05

  Well  Contaminant  Limit  Samples  Nondetects  Over  Inconclusive  Trend
  MW-1  lead            15        6           2     1             1  INCREASING
  MW-2  benzene          5        1           1     0             0  insufficient data

  MW-1, lead (limit 15)
    OVER THE LIMIT:
      2025-01-01  21
    Inconclusive, as the detection limit is above the allowed limit:
      2020-01-01  <20
    Trend: INCREASING
      Dates: 6 from 2020-01-01 to 2025-01-01, 6 usable, 4 detected
      Pairs: 11 rising, 0 falling, 0 tied, 4 uncertain
      Score: 11, variance 20.33, p = 0.0139 (exact)

  MW-2, benzene (limit 5)
    Every result is within the limit.
    Trend: insufficient data, as the test needs 4 usable dates, 2 detected
      Dates: 1 from 2020-01-01 to 2020-01-01, 0 usable, 0 detected

  """

fn with_tool(scene: fn()) {
  scenarios.run(main, autostart: false, files: [("in", samples)], scene)
}

// Runs the tool once, with this as its standard input. It has to succeed and print just this
// report.
fn expect_report(arguments: Str, input: Str, stdout: Str) {
  with_tool(() => {
    expect run_command(arguments, input: input) == CommandResult { stdout }
  })
}

fn refused(exit_code: u8, message: Str) -> CommandResult {
  CommandResult { exit_code, stderr: "welltrend: {message}\n" }
}

test "reports on a file or on standard input" with scenarios {
  with_tool(() => {
    expect run_command("in {options}") == CommandResult { stdout: expected }
    expect run_command("- {options}", input: samples) == CommandResult { stdout: expected }
  })
}

// Checks every word of the report on a made-up file, and returns it.
fn check_against_model(format: model.Format, seed: u64) -> Text {
  var rng = random.new(seed)
  rows = model.make_rows(format, edit rng)
  (summary, details) = model.report(rows)
  run = run_command(
    "- {model.options(format, edit rng)}",
    input: model.file(rows, format, edit rng),
  )
  expect run.exit_code == 0 and run.stderr == ""

  lines = run.stdout.lines()
  top = model.top_lines(rows, format)
  expect lines[..top.size].join("\n") == top.join("\n")
  expect lines[top.size..top.size + summary.size].map(cells) == summary
  expect lines[top.size + summary.size..].join("\n") + "\n" == details
  run.stdout
}

fn cells(line: Str) -> List<Text> {
  line.split_text("  ").filter(cell => not cell.is_blank()).map(cell => "{cell.trim()}")
}

test "the report on a generated file is the model's" (seed: u64) with scenarios {
  with_tool(() => { _ = check_against_model(:plain, seed) })
}

test "the report on a generated export is the model's, however it's written" (seed: u64)
    with scenarios {
  with_tool(() => { _ = check_against_model(:export, seed) })
}

test "the report on an export with skipped rows is the model's" (seed: u64) with scenarios {
  with_tool(() => { _ = check_against_model(:typed, seed) })
}

test "the generated files reach each verdict and each part of the report" with scenarios {
  format = each(model.Format.all)
  with_tool(() => {
    printed = List.filled_by(30, seed => check_against_model(format, u64(seed))).join("")
    parts: List<Str> = [
      "Trend: INCREASING",
      "Trend: decreasing",
      "Trend: no trend found",
      "as the test needs",
      "as finding no trend",
      "as nondetects hide",
      "give different verdicts",
      "within the limit",
      "OVER THE LIMIT",
      "Inconclusive, as",
      "(exact)",
      "(normal approximation)",
    ]

    expect parts.filter(part => not printed.contains(part)) == []
    for part in [
      "(estimated)",
      "  Rejected  ",
      "Rejected, and not used",
      "no result",
      "or rejected",
      "count as nondetects",
    ] {
      expect printed.contains(part) == (format is not :plain)
    }

    for part in ["Rows skipped", "Of those", "(skipped)", "Every row was skipped"] {
      expect printed.contains(part) == (format is :typed)
    }
  })
}

test "the verdict goes by the significance level that was given" with scenarios {
  // This rise has p = 2 / 24.
  rows = List.filled_by(4, at => "A,lead,202{at}-01-01,{at + 1}\n")
  input = "well,contaminant,date,result\n" + rows.join("")
  with_tool(() => {
    for (alpha, verdict) in [("0.09", "INCREASING"), ("0.08", "insufficient data")] {
      run = run_command("- --alpha {alpha} --limit lead=15", input: input)
      expect run.stdout.contains("level {alpha}\n") and run.stdout.contains("Trend: {verdict}")
    }
  })
}

test "names that look the same are one well and one contaminant, in an option too" with scenarios {
  rows = [
    "MW 1,vinyl chloride,2015-04-15,1",
    "MW\u{a0}1,vinyl\u{a0}chloride,2016-04-15,2",
    "MW 1\u{200b},Vinyl  Chloride,2017-04-15,3",
    "mw  1,vinyl chlo\u{ad}ride,2018-04-15,4",
    "\u{feff}MW 1,vinyl chloride,2019-04-15,5",
    "MW\t1,vinyl\u{a0}chloride,2020-04-15,6",
    "M\u{ad}W \u{2060} 1,Vinyl  Chloride,2021-04-15,7",
    "\u{200e}MW\u{202f}1\u{200f},vinyl chlo\u{ad}ride,2022-04-15,8",
    "MW1,vinyl chloride,2022-04-15,1",
  ]

  input = "well,contaminant,date,result\n" + rows.join("\n")
  stdout = """
    Mann-Kendall trend test, two-sided, at significance level 0.05

    Well  Contaminant     Limit  Samples  Nondetects  Over  Inconclusive  Trend
    MW 1  vinyl chloride      7        8           0     1             0  INCREASING
    MW1   vinyl chloride      7        1           0     0             0  insufficient data

    MW 1, vinyl chloride (limit 7)
      OVER THE LIMIT:
        2022-04-15  8
      Trend: INCREASING
        Dates: 8 from 2015-04-15 to 2022-04-15, 8 usable, 8 detected
        Pairs: 28 rising, 0 falling, 0 tied, 0 uncertain
        Score: 28, variance 65.33, p < 0.0001 (exact)

    MW1, vinyl chloride (limit 7)
      Every result is within the limit.
      Trend: insufficient data, as the test needs 4 usable dates, 2 detected
        Dates: 1 from 2022-04-15 to 2022-04-15, 1 usable, 1 detected

    """

  expect_report("- --alpha 0.05 --limit vinyl\u{a0}chloride=7", input, stdout)
}

test "a mistake in the file stops the run, with no report" with scenarios {
  with_tool(() => {
    expect run_command("- {options}", input: samples + "\nMW-2,benzene,2021-01-01,")
      == refused(1, "line 9: the result is empty")
  })
}

test "an extra column is refused until it's named as one to ignore" with scenarios {
  input = samples.lines().map(line => "{line},Lab\n").join("")
  with_tool(() => {
    run = run_command("- {options} --ignore-column notes", input: input)
    expect run.exit_code == 1 and run.stderr.contains(`pass --ignore-column "lab"`)
    expect run_command("- {options} --ignore-column LAB", input: input)
      == CommandResult { stdout: expected }
  })
}

test "needs a file, a significance level and one limit for each contaminant" with scenarios {
  with_tool(() => {
    expect run_command("x {options}") == refused(2, `"x": no such file or folder`)
    expect run_command("in -a 0.05") == refused(2, "no --limit was given for lead; benzene")
    expect run_command("in {options} -l Lead=1")
      == refused(2, `--limit "Lead=1": that contaminant already has a limit`)

    for alpha in ["", "-a 0", "-a 1", "-a 5", "-a nan", "-a 0.1 -a 0.2"] {
      run = run_command("in -l lead=15 -l benzene=5 {alpha}")
      expect run.exit_code == 2 and run.stdout == "" and run.stderr.contains("-a")
    }
  })
}

test "reads flagged nondetects and estimates, though told to ignore the column" with scenarios {
  input = """
    well,contaminant,date,result,Qualifier,Detection Limit
    MW-1,benzene,2015-04-15,10,U,
    MW-1,benzene,2016-04-15,5,U,10
    MW-1,benzene,2017-04-15,5,u,5
    MW-1,benzene,2018-04-15,ND,,5
    MW-1,benzene,2019-04-15,,U,2
    MW-1,benzene,2020-04-15,0,UJ,1
    MW-1,benzene,2021-04-15,<1,,0.5
    MW-1,benzene,2022-04-15,nd,J,0.5
    MW-2,benzene,2015-04-15,0.5,U,1
    MW-2,benzene,2016-04-15,ND,,1
    MW-2,benzene,2017-04-15,0.8,J,1
    MW-2,benzene,2018-04-15,1.6,,1
    MW-2,benzene,2019-04-15,2.9,,
    MW-2,benzene,2020-04-15,4.4,,1
    MW-2,benzene,2021-04-15,6.2,J,10
    MW-2,benzene,2022-04-15,7.5,,1
    """

  stdout = """
    Mann-Kendall trend test, two-sided, at significance level 0.05

    Well  Contaminant  Limit  Samples  Nondetects  Over  Inconclusive  Trend
    MW-1  benzene          5        8           8     0             2  insufficient data
    MW-2  benzene          5        8           2     2             0  INCREASING

    MW-1, benzene (limit 5)
      Inconclusive, as the detection limit is above the allowed limit:
        2015-04-15  <10
        2016-04-15  <10
      Trend: insufficient data, as the test needs 4 usable dates, 2 detected
        Dates: 8 from 2015-04-15 to 2022-04-15, 0 usable, 0 detected

    MW-2, benzene (limit 5)
      OVER THE LIMIT:
        2021-04-15  6.2 (estimated)
        2022-04-15  7.5
      Trend: INCREASING
        Dates: 8 from 2015-04-15 to 2022-04-15, 8 usable, 5 detected
        Pairs: 25 rising, 0 falling, 0 tied, 3 uncertain
        Score: 25, variance 61.67, p = 0.0003 (exact)
        Results up to 0.8 count as nondetects, as an estimate is below a detection limit.

    """

  expect_report("- --alpha 0.05 --limit benzene=5 --ignore-column qualifier", input, stdout)
}

test "an unknown qualifier is refused until an option gives its meaning" with scenarios {
  input = "well,contaminant,date,result,qualifier\n"
    + "MW-1,benzene,2015-04-15,2,\nMW-1,benzene,2016-04-15,3,B\n"
  with_tool(() => {
    expect run_command("- {options}", input: input) == refused(
      1,
      `line 3: unknown qualifier "B": pass --qualifier "B=MEANING" to read it as U, J, R or none`,
    )
    expect run_command("- -a 0.05 -l benzene=2 --qualifier b=J", input: input).stdout
      .contains("OVER THE LIMIT:\n    2016-04-15  3 (estimated)\n")
    expect run_command("- {options} --qualifier B=J --qualifier J=U", input: input)
      == refused(2, `--qualifier "J=U": that code is built in`)
  })
}

test "a nondetect with no number and no detection limit stops the run" with scenarios {
  input = "well,contaminant,date,result,qualifier,detection limit\n"
    + "MW-1,benzene,2015-04-15,2,,1\nMW-1,benzene,2016-04-15,0,U,\n"
  message = `line 3: "0" isn't a result by itself: a nondetect needs its detection limit, `
    + `as in <0.5 or in a "detection limit" column`
  with_tool(() => {
    expect run_command("- {options}", input: input) == refused(1, message)
  })
}

test "lists and counts rejected results, and uses none of them" with scenarios {
  input = """
    well,contaminant,date,result,qualifier,detection limit
    MW-1,benzene,2015-04-15,2.1,,
    MW-1,benzene,2016-04-15,1.8,,
    MW-1,benzene,2017-04-15,2.4,,
    MW-1,benzene,2018-04-15,1.9,,
    MW-1,benzene,2019-04-15,2.2,,
    MW-1,benzene,2020-04-15,1.7,,
    MW-1,benzene,2021-04-15,2.3,,
    MW-1,benzene,2022-04-15,2,,
    MW-1,benzene,2023-04-15,40,R,
    MW-1,benzene,2024-04-15,,R,
    MW-1,benzene,2025-04-15,ND,R,50
    MW-2,benzene,2015-04-15,1,,
    MW-2,benzene,2016-04-15,2,,
    MW-2,benzene,2017-04-15,3,,
    MW-2,benzene,2018-04-15,4,,
    MW-2,benzene,2019-04-15,6,,
    MW-2,benzene,2020-04-15,<10,,
    MW-2,benzene,2015-04-15,90,R,
    MW-2,benzene,2019-04-15,<50,r,
    MW-3,benzene,2015-04-15,3,R,
    MW-4,benzene,2015-04-15,3,,
    """

  stdout = """
    Mann-Kendall trend test, two-sided, at significance level 0.05

    Well  Contaminant  Limit  Samples  Nondetects  Over  Inconclusive  Rejected  Trend
    MW-1  benzene          5       11           0     0             0         3  insufficient data
    MW-2  benzene          5        8           1     1             1         2  INCREASING
    MW-3  benzene          5        1           0     0             0         1  insufficient data
    MW-4  benzene          5        1           0     0             0         0  insufficient data

    MW-1, benzene (limit 5)
      Rejected, and not used:
        2023-04-15  40
        2024-04-15  no result
        2025-04-15  <50
      Trend: insufficient data, as none of the last 3 dates is usable
        Dates: 11 from 2015-04-15 to 2025-04-15, 8 usable, 8 detected
        Pairs: 14 rising, 14 falling, 0 tied, 27 uncertain
        Score: 0, variance 65.33, p = 1.0000 (exact)

    MW-2, benzene (limit 5)
      OVER THE LIMIT:
        2019-04-15  6
      Inconclusive, as the detection limit is above the allowed limit:
        2020-04-15  <10
      Rejected, and not used:
        2015-04-15  90
        2019-04-15  <50
      Trend: INCREASING
        Dates: 6 from 2015-04-15 to 2020-04-15, 5 usable, 5 detected
        Pairs: 10 rising, 0 falling, 0 tied, 5 uncertain
        Score: 10, variance 16.67, p = 0.0167 (exact)

    MW-3, benzene (limit 5)
      Rejected, and not used:
        2015-04-15  3
      Trend: insufficient data, as the test needs 4 usable dates, 2 detected
        Dates: 1 from 2015-04-15 to 2015-04-15, 0 usable, 0 detected

    MW-4, benzene (limit 5)
      Every result is within the limit.
      Trend: insufficient data, as the test needs 4 usable dates, 2 detected
        Dates: 1 from 2015-04-15 to 2015-04-15, 1 usable, 1 detected

    """

  expect_report("- --alpha 0.05 --limit benzene=5", input, stdout)
}

test "says when rejected results help to hide the order of most pairs" with scenarios {
  input = """
    well,contaminant,date,result,qualifier
    MW-1,lead,2013-04-15,4,
    MW-1,lead,2014-04-15,6,
    MW-1,lead,2015-04-15,5,R
    MW-1,lead,2016-04-15,3,
    MW-1,lead,2017-04-15,7,
    MW-1,lead,2018-04-15,,R
    MW-1,lead,2019-04-15,5.5,
    MW-1,lead,2020-04-15,2,R
    MW-1,lead,2021-04-15,4.5,
    MW-1,lead,2022-04-15,6.5,
    MW-1,lead,2023-04-15,8,R
    MW-1,lead,2024-04-15,3.5,
    """

  stdout = """
    Mann-Kendall trend test, two-sided, at significance level 0.05

    Well  Contaminant  Limit  Samples  Nondetects  Over  Inconclusive  Rejected  Trend
    MW-1  lead            15       12           0     0             0         4  insufficient data

    MW-1, lead (limit 15)
      Rejected, and not used:
        2015-04-15  5
        2018-04-15  no result
        2020-04-15  2
        2023-04-15  8
      Trend: insufficient data, as nondetects or rejected results hide the order of most pairs
        Dates: 12 from 2013-04-15 to 2024-04-15, 8 usable, 8 detected
        Pairs: 14 rising, 14 falling, 0 tied, 38 uncertain
        Score: 0, variance 65.33, p = 1.0000 (exact)

    """

  expect_report("- --alpha 0.05 --limit lead=15", input, stdout)
}

test "compares and shows results in the unit of their limit" with scenarios {
  input = """
    well,contaminant,date,result,unit,detection limit
    MW-1,benzene,2015-04-15,ND,mg/L,0.005
    MW-1,benzene,2016-04-15,<0.001,mg/L,
    MW-1,benzene,2017-04-15,0.0021,mg/L,
    MW-1,benzene,2018-04-15,2.1,ug/L,
    MW-1,benzene,2019-04-15,3000,ng/L,
    MW-1,benzene,2020-04-15,0.0041,MG/L,
    MW-1,benzene,2021-04-15,4.1,µg/L,
    MW-1,benzene,2022-04-15,0.0049,mg/L,
    MW-1,lead,2015-04-15,12,µg/L,
    MW-1,lead,2016-04-15,16,ug/L,
    """

  stdout = """
    Mann-Kendall trend test, two-sided, at significance level 0.05

    Well  Contaminant     Limit  Samples  Nondetects  Over  Inconclusive  Trend
    MW-1  benzene      4.1 ug/L        8           2     1             1  INCREASING
    MW-1  lead          15 µg/L        2           0     1             0  insufficient data

    MW-1, benzene (limit 4.1 ug/L)
      OVER THE LIMIT:
        2022-04-15  4.9
      Inconclusive, as the detection limit is above the allowed limit:
        2015-04-15  <5
      Trend: INCREASING
        Dates: 8 from 2015-04-15 to 2022-04-15, 7 usable, 6 detected
        Pairs: 19 rising, 0 falling, 2 tied, 7 uncertain
        Score: 19, variance 42.33, p = 0.0016 (exact)

    MW-1, lead (limit 15 µg/L)
      OVER THE LIMIT:
        2016-04-15  16
      Trend: insufficient data, as the test needs 4 usable dates, 2 detected
        Dates: 2 from 2015-04-15 to 2016-04-15, 2 usable, 2 detected

    """

  expect_report("- --alpha 0.05 --limit benzene=4.1ug/L --limit lead=15", input, stdout)
}

test "reads a laboratory's own codes along with its units" with scenarios {
  input = """
    well,contaminant,date,result,unit,qualifier
    MW-1,arsenic,2015-04-15,20,ug/L,UB
    MW-1,arsenic,2016-04-15,9.7,ug/L,
    MW-1,arsenic,2017-04-15,10,ug/L,B
    MW-1,arsenic,2018-04-15,10.2,ug/L,b
    MW-1,arsenic,2019-04-15,11.8,ug/L,D
    MW-1,radium,2015-04-15,6,pci/l,
    """

  stdout = """
    Mann-Kendall trend test, two-sided, at significance level 0.05

    Well  Contaminant      Limit  Samples  Nondetects  Over  Inconclusive  Trend
    MW-1  arsenic      0.01 mg/L        5           1     2             1  insufficient data
    MW-1  radium         5 pCi/L        1           0     1             0  insufficient data

    MW-1, arsenic (limit 0.01 mg/L)
      OVER THE LIMIT:
        2018-04-15  0.0102 (estimated)
        2019-04-15  0.0118
      Inconclusive, as the detection limit is above the allowed limit:
        2015-04-15  <0.02
      Trend: insufficient data, as the test needs 4 usable dates, 2 detected
        Dates: 5 from 2015-04-15 to 2019-04-15, 4 usable, 1 detected
        Results up to 0.0102 count as nondetects, as an estimate is below a detection limit.

    MW-1, radium (limit 5 pCi/L)
      OVER THE LIMIT:
        2015-04-15  6
      Trend: insufficient data, as the test needs 4 usable dates, 2 detected
        Dates: 1 from 2015-04-15 to 2015-04-15, 1 usable, 1 detected

    """

  arguments = "- --alpha 0.05 --limit 'arsenic=0.01 mg/L' --limit radium=5pCi/L --qualifier B=J --qualifier D=none --qualifier ub=U"
  expect_report(arguments, input, stdout)
}

// Runs the tool on one result from each of several wells. Each comes with its unit, as in "2,ug/L".
fn run_on_units(limit: Str, contaminant: Str, results: [Str]) -> CommandResult {
  var input = "well,contaminant,date,result,unit\n"
  for at, row in results { input.add("MW-{at + 1},{contaminant},2015-04-15,{row}\n") }
  run_command("- --alpha 0.05 --limit {limit}", input: input)
}

test "a limit that doesn't say how to compare its results is a wrong option" with scenarios {
  with_tool(() => {
    expect run_on_units("benzene=5", "benzene", ["2,ug/L", "0.007,mg/L"]) == refused(
      2,
      `--limit "benzene=5": benzene is in both ug/L and mg/L, so its limit needs a unit`,
    )
    expect run_on_units("radium=5ug/L", "radium", ["2,pCi/L"])
      == refused(2, `--limit "radium=5ug/L": radium is in pCi/L, which doesn't convert to ug/L`)
    expect run_on_units("lead=5ng/L", "lead", ["1e305,mg/L"])
      == refused(2, `--limit "lead=5ng/L": lead has 1e+305 mg/L, which is out of range in ng/L`)
    expect run_command("in -a 0.05 -l lead=15ug/L -l benzene=5") == refused(
      2,
      `--limit "lead=15ug/L": it has a unit, but the file has no "unit" column for lead`,
    )
  })
}

test "two units that don't convert are a mistake in the file, whatever the limit" with scenarios {
  with_tool(() => {
    for limit in ["radium=5", "radium=5ug/L", "radium=5pCi/L", "lead=5"] {
      expect run_on_units(limit, "radium", ["2,ug/L", "2,mg/L", "2,pCi/L"])
        == refused(1, "line 4: radium is in pCi/L here, but in ug/L on an earlier line")
    }
  })
}

test "a limit for a contaminant that isn't in the file is ignored, unit and all" with scenarios {
  with_tool(() => {
    expect run_command("in {options} -l zinc=5mg/L") == CommandResult { stdout: expected }
  })
}

test "skipping diluted reruns shows a rise that they hid" with scenarios {
  input = """
    well,contaminant,date,result,unit,sample type
    MW-1,toluene,2017-04-15,2,ug/L,N
    MW-1,toluene,2018-04-15,3.1,ug/L,N
    MW-1,toluene,2019-04-15,2.8,ug/L,N
    MW-1,toluene,2020-04-15,4.4,ug/L,N
    MW-1,toluene,2021-04-15,6,ug/L,N
    MW-1,toluene,2022-04-15,7.5,ug/L,N
    MW-1,toluene,2023-04-15,9,ug/L,N
    MW-1,toluene,2024-04-15,12,ug/L,N
    MW-1,toluene,2018-04-15,<50,ug/L,DL
    MW-1,toluene,2020-04-15,<50,ug/L,DL
    MW-1,toluene,2023-04-15,<50,ug/L,DL
    MW-1,toluene,2024-04-15,<50,ug/L,DL
    """

  with_skipping = """
    Mann-Kendall trend test, two-sided, at significance level 0.05
    Rows skipped by sample type: 4

    Well  Contaminant      Limit  Samples  Nondetects  Over  Inconclusive  Trend
    MW-1  toluene      1000 ug/L        8           0     0             0  INCREASING

    MW-1, toluene (limit 1000 ug/L)
      Every result is within the limit.
      Trend: INCREASING
        Dates: 8 from 2017-04-15 to 2024-04-15, 8 usable, 8 detected
        Pairs: 27 rising, 1 falling, 0 tied, 0 uncertain
        Score: 26, variance 65.33, p = 0.0004 (exact)

    """

  without = """
    Mann-Kendall trend test, two-sided, at significance level 0.05

    Well  Contaminant      Limit  Samples  Nondetects  Over  Inconclusive  Trend
    MW-1  toluene      1000 ug/L       12           4     0             0  insufficient data

    MW-1, toluene (limit 1000 ug/L)
      Every result is within the limit.
      Trend: insufficient data, as finding no trend needs 8 usable dates
        Dates: 8 from 2017-04-15 to 2024-04-15, 4 usable, 4 detected
        Pairs: 6 rising, 0 falling, 0 tied, 22 uncertain
        Score: 6, variance 8.67, p = 0.0833 (exact)

    """

  arguments = "- --alpha 0.05 --limit toluene=1000"
  with_tool(() => {
    expect run_command("{arguments} --skip-type DL", input: input)
      == CommandResult { stdout: with_skipping }
    expect run_command("{arguments} --ignore-column 'sample type'", input: input)
      == CommandResult { stdout: without }
  })
}

test "types match as names do, and a well with no remaining rows gets no line" with scenarios {
  input = """
    Well,Contaminant,Date,Result,Unit,Sample Type
    Trip blank,benzene,2024-04-15,<0.5,ug/L,TB
    MW-2,benzene,2024-04-15,2.2,ug/L,Field\u{a0} Dup
    MW-1,benzene,2020-04-15,1.5,ug/L,
    MW-1,benzene,2021-04-15,<10,ug/L,
    MW-1,benzene,2022-04-15,3,ug/L,
    MW-1,benzene,2023-04-15,4.2,ug/L,
    MW-1,benzene,2024-04-15,6.1,ug/L,
    MW-2,benzene,2017-04-15,2,ug/L,N
    MW-2,benzene,2018-04-15,2.4,ug/L,N
    MW-2,benzene,2019-04-15,1.8,ug/L,N
    MW-2,benzene,2020-04-15,2.1,ug/L,N
    MW-2,benzene,2021-04-15,1.9,ug/L,N
    MW-2,benzene,2022-04-15,2.5,ug/L,N
    MW-2,benzene,2023-04-15,2.3,ug/L,N
    MW-2,benzene,2024-04-15,2,ug/L,N
    MW-1,benzene,2022-04-15,0.0028,mg/L,FIELD DUP
    MW-2,benzene,2023-04-15,<1,ug/L,field dup
    MW-2,benzene,2021-04-15,1.9,ug/L,field dup 2
    """

  stdout = """
    Mann-Kendall trend test, two-sided, at significance level 0.05
    Rows skipped by sample type: 4

    Well  Contaminant   Limit  Samples  Nondetects  Over  Inconclusive  Trend
    MW-2  benzene      5 ug/L        9           0     0             0  no trend found
    MW-1  benzene      5 ug/L        5           1     1             1  insufficient data

    MW-2, benzene (limit 5 ug/L)
      Every result is within the limit.
      Trend: no trend found
        Dates: 8 from 2017-04-15 to 2024-04-15, 8 usable, 8 detected
        Pairs: 15 rising, 12 falling, 1 tied, 0 uncertain
        Score: 3, variance 64.33, p = 0.8097 (exact)

    MW-1, benzene (limit 5 ug/L)
      OVER THE LIMIT:
        2024-04-15  6.1
      Inconclusive, as the detection limit is above the allowed limit:
        2021-04-15  <10
      Trend: insufficient data, as finding no trend needs 8 usable dates
        Dates: 5 from 2020-04-15 to 2024-04-15, 4 usable, 4 detected
        Pairs: 6 rising, 0 falling, 0 tied, 4 uncertain
        Score: 6, variance 8.67, p = 0.0833 (exact)

    """

  arguments = "- --alpha 0.05 --limit benzene=5ug/L --skip-type 'field dup' --skip-type tb "
    + "--skip-type TB --ignore-column 'sample type'"
  expect_report(arguments, input, stdout)
}

const regular_rows = """
  well,contaminant,date,result,unit,sample type
  MW-1,lead,2022-04-15,4,ug/L,N
  MW-1,lead,2023-04-15,<2,ug/L,N
  MW-1,lead,2024-04-15,18,ug/L,N
  """

const skip_fd = "- --alpha 0.05 --limit lead=15 --skip-type FD"

test "says so if no row was skipped" with scenarios {
  stdout = """
    Mann-Kendall trend test, two-sided, at significance level 0.05
    Rows skipped by sample type: 0

    Well  Contaminant    Limit  Samples  Nondetects  Over  Inconclusive  Trend
    MW-1  lead         15 ug/L        3           1     1             0  insufficient data

    MW-1, lead (limit 15 ug/L)
      OVER THE LIMIT:
        2024-04-15  18
      Trend: insufficient data, as the test needs 4 usable dates, 2 detected
        Dates: 3 from 2022-04-15 to 2024-04-15, 3 usable, 2 detected

    """

  expect_report(skip_fd, regular_rows, stdout)
}

test "a skipped row is still listed if it's over the limit, inconclusive or rejected"
    with scenarios {
  input = """
    well,contaminant,date,result,qualifier,sample type
    Blank,lead,2024-04-15,16,,FD
    MW-1,lead,2024-04-15,14,,N
    MW-1,lead,2024-04-15,15,,FD
    MW-1,lead,2024-04-15,17,J,FD
    MW-2,lead,2024-04-15,20,,N
    MW-2,lead,2023-04-15,30,,FD
    MW-2,lead,2023-04-15,40,R,FD
    MW-3,lead,2024-04-15,3,,N
    MW-3,lead,2024-04-15,50,U,FD
    MW-3,lead,2023-04-15,<20,,FD
    """

  stdout = """
    Mann-Kendall trend test, two-sided, at significance level 0.05
    Rows skipped by sample type: 7
    Of those, listed below but not counted in the table: 3 over the limit, 2 inconclusive, 1 rejected

    Well  Contaminant  Limit  Samples  Nondetects  Over  Inconclusive  Trend
    MW-1  lead            15        1           0     0             0  insufficient data
    MW-2  lead            15        1           0     1             0  insufficient data
    MW-3  lead            15        1           0     0             0  insufficient data

    Blank, lead (limit 15)
      OVER THE LIMIT:
        2024-04-15  16 (skipped)
      Every row was skipped, so there's no trend test.

    MW-1, lead (limit 15)
      OVER THE LIMIT:
        2024-04-15  17 (estimated) (skipped)
      Trend: insufficient data, as the test needs 4 usable dates, 2 detected
        Dates: 1 from 2024-04-15 to 2024-04-15, 1 usable, 1 detected

    MW-2, lead (limit 15)
      OVER THE LIMIT:
        2024-04-15  20
        2023-04-15  30 (skipped)
      Rejected, and not used:
        2023-04-15  40 (skipped)
      Trend: insufficient data, as the test needs 4 usable dates, 2 detected
        Dates: 1 from 2024-04-15 to 2024-04-15, 1 usable, 1 detected

    MW-3, lead (limit 15)
      Inconclusive, as the detection limit is above the allowed limit:
        2023-04-15  <20 (skipped)
        2024-04-15  <50 (skipped)
      Trend: insufficient data, as the test needs 4 usable dates, 2 detected
        Dates: 1 from 2024-04-15 to 2024-04-15, 1 usable, 1 detected

    """

  expect_report(skip_fd, input, stdout)
}

test "skipped rows are still checked, and need a limit that fits them" with scenarios {
  with_tool(() => {
    expect run_command(skip_fd, input: regular_rows + "\nMW-1,lead,2023-04-31,3,ug/L,FD")
      == refused(1, `line 5: "2023-04-31" isn't a date, as YYYY-MM-DD`)
    expect run_command(skip_fd, input: regular_rows + "\nMW-1,zinc,2023-04-15,3,ug/L,FD")
      == refused(2, "no --limit was given for zinc")
    expect run_command(skip_fd, input: regular_rows + "\nMW-1,lead,2023-04-15,3,mg/L,FD")
      == refused(2, `--limit "lead=15": lead is in both ug/L and mg/L, so its limit needs a unit`)
  })
}

test "skipping needs a type, its column and a row that remains" with scenarios {
  with_tool(() => {
    expect run_command("{skip_fd} --skip-type ''", input: regular_rows)
      == refused(2, "--skip-type: a type can't be empty")
    expect run_command(skip_fd, input: "well,contaminant,date,result\nMW-1,lead,2024-04-15,4\n")
      == refused(2, `--skip-type: the file has no "sample type" column`)
    expect run_command(skip_fd, input: regular_rows.replace(",N", ",FD"))
      == refused(1, "line 1: every row below the header is skipped by its sample type")
  })
}

test "a change of reporting limit isn't a trend, even with estimates below it" with scenarios {
  input = """
    well,contaminant,date,result,qualifier
    MW-1,benzene,1996-04-15,1,U
    MW-1,benzene,1997-04-15,2,
    MW-1,benzene,1998-04-15,1,U
    MW-1,benzene,1999-04-15,2,
    MW-1,benzene,2000-04-15,1,U
    MW-1,benzene,2001-04-15,2,
    MW-1,benzene,2002-04-15,1,U
    MW-1,benzene,2003-04-15,2,
    MW-1,benzene,2004-04-15,1,U
    MW-1,benzene,2005-04-15,2,
    MW-1,benzene,2006-04-15,1,U
    MW-1,benzene,2007-04-15,2,
    MW-1,benzene,2008-04-15,1,U
    MW-1,benzene,2009-04-15,2,
    MW-1,benzene,2010-04-15,5,U
    MW-1,benzene,2011-04-15,2,J
    MW-1,benzene,2012-04-15,5,U
    MW-1,benzene,2013-04-15,2,J
    MW-1,benzene,2014-04-15,5,U
    MW-1,benzene,2015-04-15,2,J
    MW-1,benzene,2016-04-15,5,U
    MW-1,benzene,2017-04-15,2,J
    MW-1,benzene,2018-04-15,5,U
    MW-1,benzene,2019-04-15,2,J
    MW-1,benzene,2020-04-15,5,U
    MW-1,benzene,2021-04-15,2,J
    MW-1,benzene,2022-04-15,5,U
    MW-1,benzene,2023-04-15,2,J
    MW-2,benzene,2011-04-15,5,U
    MW-2,benzene,2012-04-15,1,J
    MW-2,benzene,2013-04-15,1.5,
    MW-2,benzene,2014-04-15,2,J
    MW-2,benzene,2015-04-15,3,
    MW-2,benzene,2016-04-15,4,
    MW-2,benzene,2017-04-15,6,J
    MW-2,benzene,2018-04-15,8,
    MW-3,benzene,2011-04-15,1,U
    MW-3,benzene,2012-04-15,1,J
    MW-3,benzene,2013-04-15,2,J
    MW-3,benzene,2014-04-15,3,J
    MW-3,benzene,2015-04-15,4,
    MW-3,benzene,2016-04-15,4.5,
    MW-4,benzene,2011-04-15,1,J
    MW-4,benzene,2012-04-15,2,J
    MW-4,benzene,2013-04-15,3,J
    MW-4,benzene,2014-04-15,4,J
    MW-4,benzene,2015-04-15,4.5,J
    """

  stdout = """
    Mann-Kendall trend test, two-sided, at significance level 0.05

    Well  Contaminant  Limit  Samples  Nondetects  Over  Inconclusive  Trend
    MW-1  benzene          5       28          14     0             0  insufficient data
    MW-2  benzene          5        8           1     2             0  INCREASING
    MW-3  benzene          5        6           1     0             0  INCREASING
    MW-4  benzene          5        5           0     0             0  INCREASING

    MW-1, benzene (limit 5)
      Every result is within the limit.
      Trend: insufficient data, as the test needs 4 usable dates, 2 detected
        Dates: 28 from 1996-04-15 to 2023-04-15, 0 usable, 0 detected
        Results up to 2 count as nondetects, as an estimate is below a detection limit.

    MW-2, benzene (limit 5)
      OVER THE LIMIT:
        2017-04-15  6 (estimated)
        2018-04-15  8
      Trend: INCREASING
        Dates: 8 from 2011-04-15 to 2018-04-15, 8 usable, 4 detected
        Pairs: 20 rising, 0 falling, 0 tied, 8 uncertain
        Score: 20, variance 50.00, p = 0.0018 (exact)
        Results up to 2 count as nondetects, as an estimate is below a detection limit.

    MW-3, benzene (limit 5)
      Every result is within the limit.
      Trend: INCREASING
        Dates: 6 from 2011-04-15 to 2016-04-15, 6 usable, 5 detected
        Pairs: 15 rising, 0 falling, 0 tied, 0 uncertain
        Score: 15, variance 28.33, p = 0.0028 (exact)

    MW-4, benzene (limit 5)
      Every result is within the limit.
      Trend: INCREASING
        Dates: 5 from 2011-04-15 to 2015-04-15, 5 usable, 5 detected
        Pairs: 10 rising, 0 falling, 0 tied, 0 uncertain
        Score: 10, variance 16.67, p = 0.0167 (exact)

    """

  expect_report("- --alpha 0.05 --limit benzene=5", input, stdout)
}

test "only remaining, unrejected rows decide which results count as nondetects" with scenarios {
  input = """
    well,contaminant,date,result,unit,qualifier,sample type
    MW-1,benzene,2011-04-15,<1,ug/L,,N
    MW-1,benzene,2012-04-15,0.0008,mg/L,B,N
    MW-1,benzene,2013-04-15,0.5,ug/L,,N
    MW-1,benzene,2014-04-15,2,ug/L,J,N
    MW-1,benzene,2015-04-15,3,ug/L,,N
    MW-1,benzene,2016-04-15,4,ug/L,J,N
    MW-1,benzene,2017-04-15,6,ug/L,,N
    MW-1,benzene,2018-04-15,9,ug/L,,N
    MW-1,benzene,2014-04-15,0.7,ug/L,,N
    MW-1,benzene,2015-04-15,<50,ug/L,,DL
    MW-1,benzene,2016-04-15,<20,ug/L,R,N
    MW-1,benzene,2013-04-15,0.9,ug/L,J,DL
    """

  stdout = """
    Mann-Kendall trend test, two-sided, at significance level 0.05
    Rows skipped by sample type: 2

    Well  Contaminant     Limit  Samples  Nondetects  Over  Inconclusive  Rejected  Trend
    MW-1  benzene      100 ug/L       10           1     0             0         1  INCREASING

    MW-1, benzene (limit 100 ug/L)
      Rejected, and not used:
        2016-04-15  <20
      Trend: INCREASING
        Each date's highest result shows a rise:
          Dates: 8 from 2011-04-15 to 2018-04-15, 8 usable, 5 detected
          Pairs: 25 rising, 0 falling, 0 tied, 3 uncertain
          Score: 25, variance 61.67, p = 0.0003 (exact)
        Each date's lowest result shows a rise:
          Dates: 8 from 2011-04-15 to 2018-04-15, 8 usable, 4 detected
          Pairs: 22 rising, 0 falling, 0 tied, 6 uncertain
          Score: 22, variance 56.67, p = 0.0012 (exact)
        Results up to 0.8 count as nondetects, as an estimate is below a detection limit.

    """

  arguments = "- --alpha 0.05 --limit benzene=100ug/L --qualifier B=J --skip-type DL"
  expect_report(arguments, input, stdout)
}

test "README.md's example export shows a rise" with scenarios {
  with_tool(() => {
    arguments = "- --alpha 0.05 --limit benzene=5ug/L --qualifier B=J"
    run = run_command(arguments, input: example_export.utf8_lossy())
    expect run.stdout.contains("Trend: INCREASING\n") and run.stdout.contains("Results up to 2.4 ")
  })
}

test "ditto marks stop the run, and so does a note of two lines" with scenarios {
  ditto_columns = """
    well,contaminant,date,result,lab,method,sampler
    MW-1,benzene,2020-04-15,1,Acme,8260,JS
    MW-1,benzene,2021-04-15,2,",","
    MW-1,benzene,2022-04-15,60,",","
    """

  mistyped_date = """
    well,contaminant,date,result,lab
    MW-1,benzene,2020-04-15,1,Acme
    MW-1,benzene,2021-04-15,2,"
    MW-1,benzene,2022-4-15,60,"
    """

  note = """
    well,contaminant,date,result,note
    MW-1,benzene,2020-04-15,1,"bottles 1, 2"
    MW-1,benzene,2021-04-15,2,"2"" casing"
    MW-1,benzene,2022-04-15,3,"cloudy
    resampled"
    MW-1,benzene,2023-04-15,4,
    """

  ignored = ["lab", "method", "sampler", "note"].map(name => "--ignore-column {name}").join(" ")
  problem = "a cell holds a line break: remove the stray quote or the line break"
  with_tool(() => {
    for (input, line) in [(ditto_columns, 3), (mistyped_date, 3), (note, 4)] {
      expect run_command("- {options} {ignored}", input: input)
        == refused(1, "line {line}: {problem}")
    }
  })
}

test "an unflagged number below its own detection limit stops the run" with scenarios {
  input = """
    well,contaminant,date,result,qualifier,detection limit
    MW-1,benzene,2011-04-15,2,,2
    MW-1,benzene,2012-04-15,1,J,2
    MW-1,benzene,2013-04-15,1,R,2
    MW-1,benzene,2014-04-15,1,U,2
    MW-1,benzene,2015-04-15,5,,10
    """

  message =
    `line 6: "5" is below its detection limit: flag it U for a nondetect, ` + "or J for an estimate"
  with_tool(() => {
    expect run_command("- {options}", input: input) == refused(1, message)
    expect run_command("- {options} --qualifier D=none", input: input.replace(",,", ",D,"))
      == refused(1, message)
  })
}

test "skipping a well's last years doesn't leave it with no trend found" with scenarios {
  input = """
    well,contaminant,date,result,sample type
    MW-1,benzene,2011-04-15,2,N
    MW-1,benzene,2012-04-15,3,N
    MW-1,benzene,2013-04-15,2,N
    MW-1,benzene,2014-04-15,1,N
    MW-1,benzene,2015-04-15,3,N
    MW-1,benzene,2016-04-15,2,N
    MW-1,benzene,2017-04-15,1,N
    MW-1,benzene,2018-04-15,2,N
    MW-1,benzene,2019-04-15,100,DL
    MW-1,benzene,2020-04-15,200,DL
    MW-1,benzene,2021-04-15,400,DL
    MW-1,benzene,2022-04-15,800,DL
    MW-1,benzene,2023-04-15,900,DL
    MW-1,benzene,2024-04-15,950,DL
    MW-2,benzene,2011-04-15,2,N
    MW-2,benzene,2012-04-15,3,N
    MW-2,benzene,2013-04-15,2,N
    MW-2,benzene,2014-04-15,1,N
    MW-2,benzene,2015-04-15,3,N
    MW-2,benzene,2016-04-15,2,N
    MW-2,benzene,2017-04-15,1,N
    MW-2,benzene,2018-04-15,2,N
    MW-2,benzene,2019-04-15,2,DL
    MW-2,benzene,2020-04-15,3,DL
    MW-3,benzene,2011-04-15,2,N
    MW-3,benzene,2012-04-15,3,N
    MW-3,benzene,2013-04-15,2,N
    MW-3,benzene,2014-04-15,1,N
    MW-3,benzene,2015-04-15,3,N
    MW-3,benzene,2016-04-15,2,N
    MW-3,benzene,2017-04-15,1,N
    MW-3,benzene,2018-04-15,2,N
    MW-3,benzene,2019-04-15,<50,N
    MW-3,benzene,2020-04-15,100,DL
    MW-3,benzene,2021-04-15,200,DL
    """

  stdout = """
    Mann-Kendall trend test, two-sided, at significance level 0.05
    Rows skipped by sample type: 10

    Well  Contaminant  Limit  Samples  Nondetects  Over  Inconclusive  Trend
    MW-1  benzene       1000        8           0     0             0  insufficient data
    MW-2  benzene       1000        8           0     0             0  no trend found
    MW-3  benzene       1000        9           1     0             0  insufficient data

    MW-1, benzene (limit 1000)
      Every result is within the limit.
      Trend: insufficient data, as recent dates have only skipped rows
        Dates: 8 from 2011-04-15 to 2018-04-15, 8 usable, 8 detected
        Pairs: 7 rising, 13 falling, 8 tied, 0 uncertain
        Score: -6, variance 54.67, p = 0.5143 (exact)

    MW-2, benzene (limit 1000)
      Every result is within the limit.
      Trend: no trend found
        Dates: 8 from 2011-04-15 to 2018-04-15, 8 usable, 8 detected
        Pairs: 7 rising, 13 falling, 8 tied, 0 uncertain
        Score: -6, variance 54.67, p = 0.5143 (exact)

    MW-3, benzene (limit 1000)
      Every result is within the limit.
      Trend: insufficient data, as recent dates have only skipped rows
        Dates: 9 from 2011-04-15 to 2019-04-15, 8 usable, 8 detected
        Pairs: 7 rising, 13 falling, 8 tied, 8 uncertain
        Score: -6, variance 54.67, p = 0.5143 (exact)

    """

  expect_report("- --alpha 0.05 --limit benzene=1000 --skip-type DL", input, stdout)
}

test "one old spike doesn't make years of high detection limits reassuring" with scenarios {
  input = """
    well,contaminant,date,result
    MW-1,benzene,2011-04-15,1
    MW-1,benzene,2012-04-15,2
    MW-1,benzene,2013-04-15,100
    MW-1,benzene,2014-04-15,3
    MW-1,benzene,2015-04-15,2
    MW-1,benzene,2016-04-15,4
    MW-1,benzene,2017-04-15,3
    MW-1,benzene,2018-04-15,5
    MW-1,benzene,2019-04-15,<50
    MW-1,benzene,2020-04-15,<50
    MW-1,benzene,2021-04-15,<50
    MW-2,benzene,2011-04-15,1
    MW-2,benzene,2012-04-15,6
    MW-2,benzene,2013-04-15,100
    MW-2,benzene,2014-04-15,3
    MW-2,benzene,2015-04-15,2
    MW-2,benzene,2016-04-15,4
    MW-2,benzene,2017-04-15,3
    MW-2,benzene,2018-04-15,5
    MW-2,benzene,2019-04-15,<4
    MW-2,benzene,2020-04-15,<50
    MW-2,benzene,2021-04-15,<50
    MW-3,benzene,2011-04-15,1
    MW-3,benzene,2012-04-15,6
    MW-3,benzene,2013-04-15,100
    MW-3,benzene,2014-04-15,3
    MW-3,benzene,2015-04-15,2
    MW-3,benzene,2016-04-15,4
    MW-3,benzene,2017-04-15,3
    MW-3,benzene,2018-04-15,5
    MW-3,benzene,2019-04-15,<5
    MW-3,benzene,2020-04-15,<50
    MW-3,benzene,2021-04-15,<50
    MW-4,benzene,2011-04-15,1
    MW-4,benzene,2012-04-15,2
    MW-4,benzene,2013-04-15,100
    MW-4,benzene,2014-04-15,3
    MW-4,benzene,2015-04-15,2
    MW-4,benzene,2016-04-15,4
    MW-4,benzene,2017-04-15,3
    MW-4,benzene,2018-04-15,5
    MW-4,benzene,2019-04-15,<50
    MW-4,benzene,2020-04-15,<50
    """

  stdout = """
    Mann-Kendall trend test, two-sided, at significance level 0.05

    Well  Contaminant  Limit  Samples  Nondetects  Over  Inconclusive  Trend
    MW-1  benzene       1000       11           3     0             0  insufficient data
    MW-2  benzene       1000       11           3     0             0  no trend found
    MW-3  benzene       1000       11           3     0             0  insufficient data
    MW-4  benzene       1000       10           2     0             0  no trend found

    MW-1, benzene (limit 1000)
      Every result is within the limit.
      Trend: insufficient data, as recent detection limits are above most detected results
        Dates: 11 from 2011-04-15 to 2021-04-15, 11 usable, 8 detected
        Pairs: 19 rising, 10 falling, 2 tied, 24 uncertain
        Score: 9, variance 82.33, p = 0.3980 (exact)

    MW-2, benzene (limit 1000)
      Every result is within the limit.
      Trend: no trend found
        Dates: 11 from 2011-04-15 to 2021-04-15, 11 usable, 8 detected
        Pairs: 15 rising, 18 falling, 1 tied, 21 uncertain
        Score: -3, variance 96.33, p = 0.8456 (exact)

    MW-3, benzene (limit 1000)
      Every result is within the limit.
      Trend: insufficient data, as recent detection limits are above most detected results
        Dates: 11 from 2011-04-15 to 2021-04-15, 11 usable, 8 detected
        Pairs: 15 rising, 17 falling, 1 tied, 22 uncertain
        Score: -2, variance 92.67, p = 0.9212 (exact)

    MW-4, benzene (limit 1000)
      Every result is within the limit.
      Trend: no trend found
        Dates: 10 from 2011-04-15 to 2020-04-15, 10 usable, 8 detected
        Pairs: 19 rising, 9 falling, 2 tied, 15 uncertain
        Score: 10, variance 75.33, p = 0.3146 (exact)

    """

  expect_report("- --alpha 0.05 --limit benzene=1000", input, stdout)
}

// Changes one byte of a valid input, or truncates the input there. A report will do, and so will a
// refusal.
fn check_damaged(valid: [u8], position: u16, new_byte: u8?, given: [Text], meanings: [Text] = []) {
  var input = copy valid
  index = Int(position) % input.size
  if new_byte is some(byte) { input[index] = byte } else { input.truncate(index) }
  allowed = limits.parse(given)
  codes = qualifiers.parse(meanings)
  _ = tasks.isolated(limits: tasks.Limits { cpu: :total(1s), memory: 1 << 28 }, () => {
    report.write(sample_file.parse(input, [], codes, allowed), allowed, 0.05).size catch _ { 0 }
  })
}

test "damaged input doesn't hang or crash the program" (position: u16, new_byte: u8?) {
  check_damaged(samples, position, new_byte, ["lead=15", "benzene=5"])
}

test "a damaged export doesn't crash the program" (position: u16, new_byte: u8?) {
  check_damaged(example_export, position, new_byte, ["benzene=5ug/L"], ["B=J"])
}

test "a reader that goes away ends the tool with 141" with scenarios {
  with_tool(() => {
    process = start_command("in {options}")
    process.close_output()
    expect process.wait_for_exit(1m) == 141
  })
}
