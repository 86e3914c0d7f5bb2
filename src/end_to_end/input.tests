// How the file is read, and the mistakes in it that stop the run.
import server/scenarios { CommandResult, run_command }
import ../main { expect_report, expected, options, refused, samples, with_tool }

test "names that look the same are one well and one contaminant, in an option too" with scenarios {
  rows = [
    "MW 1,vinyl chloride,2015-04-15,1",
    "MW\u{a0}1,vinyl\u{a0}chloride,2016-04-15,2",
    "MW 1\u{200b},Vinyl  Chloride,2017-04-15,3",
    "mw  1,vinyl chlo\u{ad}ride,2018-04-15,4",
    "\u{feff}MW 1,vinyl chloride,2019-04-15,5",
    "MW\t1,vinyl\u{a0}chloride,2020-04-15,6",
    "M\u{ad}W \u{2060} 1,Vinyl  Chloride,2021-04-15,7",
    "\u{200e}MW\u{202f}1\u{200f},vinyl chlo\u{ad}ride,2022-04-15,8",
    "MW1,vinyl chloride,2022-04-15,1",
  ]

  input = "well,contaminant,date,result\n" + rows.join("\n")
  stdout = """
    Mann-Kendall trend test, two-sided, at significance level 0.05

    Well  Contaminant     Limit  Samples  Nondetects  Over  Inconclusive  Trend
    MW 1  vinyl chloride      7        8           0     1             0  INCREASING
    MW1   vinyl chloride      7        1           0     0             0  insufficient data

    MW 1, vinyl chloride (limit 7)
      OVER THE LIMIT:
        2022-04-15  8
      Trend: INCREASING
        Dates: 8 from 2015-04-15 to 2022-04-15, 8 usable, 8 detected
        Pairs: 28 rising, 0 falling, 0 tied, 0 uncertain
        Score: 28, variance 65.33, p < 0.0001 (exact)

    MW1, vinyl chloride (limit 7)
      Every result is within the limit.
      Trend: insufficient data, as the test needs 4 usable dates, 2 detected
        Dates: 1 from 2022-04-15 to 2022-04-15, 1 usable, 1 detected

    """

  expect_report("- --alpha 0.05 --limit vinyl\u{a0}chloride=7", input, stdout)
}

test "a tab in a name is replaced, and so is a direction mark in a heading" with scenarios {
  input = "well,contaminant,date,result\nMW\t1,le\u{200e}a\u{200f}d,2020-04-15,1"
  with_tool(() => {
    report = run_command("- {options}", input: input).stdout
    expect report.contains("\nMW\u{fffd}1  lead  ")
    expect report.contains("\nMW\u{fffd}1, le\u{fffd}a\u{fffd}d (limit 15)\n")
  })
}

test "a mistake in the file stops the run, with no report" with scenarios {
  with_tool(() => {
    expect run_command("- {options}", input: samples + "\nMW-2,benzene,2021-01-01,")
      == refused(1, "line 9: the result is empty")
  })
}

test "an extra column is refused until it's named as one to ignore" with scenarios {
  input = samples.lines().map(line => "{line},Lab\n").join("")
  with_tool(() => {
    run = run_command("- {options} --ignore-column notes", input: input)
    expect run.exit_code == 1 and run.stderr.contains(`pass --ignore-column "lab"`)
    expect run_command("- {options} --ignore-column LAB", input: input)
      == CommandResult { stdout: expected }
  })
}

test "ditto marks stop the run, and so does a note of two lines" with scenarios {
  ditto_columns = """
    well,contaminant,date,result,lab,method,sampler
    MW-1,benzene,2020-04-15,1,Acme,8260,JS
    MW-1,benzene,2021-04-15,2,",","
    MW-1,benzene,2022-04-15,60,",","
    """

  mistyped_date = """
    well,contaminant,date,result,lab
    MW-1,benzene,2020-04-15,1,Acme
    MW-1,benzene,2021-04-15,2,"
    MW-1,benzene,2022-4-15,60,"
    """

  note = """
    well,contaminant,date,result,note
    MW-1,benzene,2020-04-15,1,"bottles 1, 2"
    MW-1,benzene,2021-04-15,2,"2"" casing"
    MW-1,benzene,2022-04-15,3,"cloudy
    resampled"
    MW-1,benzene,2023-04-15,4,
    """

  ignored = ["lab", "method", "sampler", "note"].map(name => "--ignore-column {name}").join(" ")
  problem = "a cell holds a line break: remove the stray quote or the line break"
  with_tool(() => {
    for (input, line) in [(ditto_columns, 3), (mistyped_date, 3), (note, 4)] {
      expect run_command("- {options} {ignored}", input: input)
        == refused(1, "line {line}: {problem}")
    }
  })
}

test "a long record on standard input is tested by the normal approximation" with scenarios {
  input = """
    well,contaminant,date,result
    MW-1,benzene,1999-04-15,31
    MW-1,benzene,2000-04-15,22
    MW-1,benzene,2001-04-15,27
    MW-1,benzene,2002-04-15,<20
    MW-1,benzene,2003-04-15,35
    MW-1,benzene,2004-04-15,18
    MW-1,benzene,2005-04-15,24
    MW-1,benzene,2006-04-15,29
    MW-1,benzene,2007-04-15,14
    MW-1,benzene,2008-04-15,22
    MW-1,benzene,2009-04-15,<10
    MW-1,benzene,2010-04-15,26
    MW-1,benzene,2011-04-15,12
    MW-1,benzene,2012-04-15,19
    MW-1,benzene,2013-04-15,9
    MW-1,benzene,2014-04-15,25
    MW-1,benzene,2015-04-15,16
    MW-1,benzene,2016-04-15,<5
    MW-1,benzene,2017-04-15,21
    MW-1,benzene,2018-04-15,11
    MW-1,benzene,2019-04-15,28
    MW-1,benzene,2020-04-15,7
    MW-1,benzene,2021-04-15,17
    MW-1,benzene,2022-04-15,13
    MW-1,benzene,2023-04-15,23
    MW-1,benzene,2024-04-15,8

    """

  stdout = """
    Mann-Kendall trend test, two-sided, at significance level 0.05

    Well  Contaminant  Limit  Samples  Nondetects  Over  Inconclusive  Trend
    MW-1  benzene         30       26           3     2             0  decreasing

    MW-1, benzene (limit 30)
      OVER THE LIMIT:
        1999-04-15  31
        2003-04-15  35
      Trend: decreasing
        Dates: 26 from 1999-04-15 to 2024-04-15, 26 usable, 23 detected
        Pairs: 104 rising, 203 falling, 1 tied, 17 uncertain
        Score: -99, variance 1984.33, p = 0.0278 (normal approximation)

    """

  expect_report("- -a 0.05 -l benzene=30", input, stdout)
}

test "reports on a file as a spreadsheet saves it" with scenarios {
  input = "\u{feff}Result, Date ,Contaminant,Well\r\n<3e-2,2023-04-15,\"1,1-DCE\",MW-1\r\n"
    + ",,,\r\n\r\n2.5E-2,2024-02-29,\"1,1-DCE\",MW-1\r\n,\r\n"

  stdout = """
    Mann-Kendall trend test, two-sided, at significance level 0.05

    Well  Contaminant  Limit  Samples  Nondetects  Over  Inconclusive  Trend
    MW-1  1,1-DCE          0        2           1     1             1  insufficient data

    MW-1, 1,1-DCE (limit 0)
      OVER THE LIMIT:
        2024-02-29  0.025
      Inconclusive, as the detection limit is above the allowed limit:
        2023-04-15  <0.03
      Trend: insufficient data, as the test needs 4 usable dates, 2 detected
        Dates: 2 from 2023-04-15 to 2024-02-29, 1 usable, 1 detected

    """

  expect_report("- --alpha 0.05 --limit 1,1-DCE=0 --limit zinc=5mg/L", input, stdout)
}

test "a mistake in a row comes before the options that don't fit the file" with scenarios {
  input = """
    well,contaminant,date,result
    MW-1,lead,2023-04-15,4
    MW-1,zinc,2023-04-15,4
    MW-1,lead,2024-04-15,0

    """

  with_tool(() => {
    expect run_command("- --alpha 0.05 --limit lead=15ug/L --skip-type FD", input: input)
      == refused(
        1,
        `line 4: "0" isn't a result: write a number above 0, or for a nondetect, `
          + "< and its detection limit, as in <0.5",
      )
  })
}

test "each contaminant with no limit is named once, as it was first written" with scenarios {
  input = """
    well,contaminant,date,result
    MW-1,zinc,2024-04-15,4
    MW-1,lead,2024-04-15,40
    MW-2,arsenic,2024-04-15,2
    MW-2,Zinc,2024-04-15,3

    """

  with_tool(() => {
    expect run_command("- --alpha 0.05 --limit lead=15", input: input)
      == refused(2, "no --limit was given for zinc; arsenic")
  })
}
