// Nondetects, estimates and rejected results, as a laboratory flags them.
import server/scenarios { run_command }
import ../main { expect_report, options, refused, with_tool }

test "reads flagged nondetects and estimates, though told to ignore the column" with scenarios {
  input = """
    well,contaminant,date,result,Qualifier,Detection Limit
    MW-1,benzene,2015-04-15,10,U,
    MW-1,benzene,2016-04-15,5,U,10
    MW-1,benzene,2017-04-15,5,u,5
    MW-1,benzene,2018-04-15,ND,,5
    MW-1,benzene,2019-04-15,,U,2
    MW-1,benzene,2020-04-15,0,UJ,1
    MW-1,benzene,2021-04-15,<1,,0.5
    MW-1,benzene,2022-04-15,nd,J,0.5
    MW-2,benzene,2015-04-15,0.5,U,1
    MW-2,benzene,2016-04-15,ND,,1
    MW-2,benzene,2017-04-15,0.8,J,1
    MW-2,benzene,2018-04-15,1.6,,1
    MW-2,benzene,2019-04-15,2.9,,
    MW-2,benzene,2020-04-15,4.4,,1
    MW-2,benzene,2021-04-15,6.2,J,10
    MW-2,benzene,2022-04-15,7.5,,1
    """

  stdout = """
    Mann-Kendall trend test, two-sided, at significance level 0.05

    Well  Contaminant  Limit  Samples  Nondetects  Over  Inconclusive  Trend
    MW-1  benzene          5        8           8     0             2  insufficient data
    MW-2  benzene          5        8           2     2             0  INCREASING

    MW-1, benzene (limit 5)
      Inconclusive, as the detection limit is above the allowed limit:
        2015-04-15  <10
        2016-04-15  <10
      Trend: insufficient data, as the test needs 4 usable dates, 2 detected
        Dates: 8 from 2015-04-15 to 2022-04-15, 0 usable, 0 detected

    MW-2, benzene (limit 5)
      OVER THE LIMIT:
        2021-04-15  6.2 (estimated)
        2022-04-15  7.5
      Trend: INCREASING
        Dates: 8 from 2015-04-15 to 2022-04-15, 8 usable, 5 detected
        Pairs: 25 rising, 0 falling, 0 tied, 3 uncertain
        Score: 25, variance 61.67, p = 0.0003 (exact)
        Results up to 0.8 count as nondetects, as an estimate is below a detection limit.

    """

  expect_report("- --alpha 0.05 --limit benzene=5 --ignore-column qualifier", input, stdout)
}

test "an unknown qualifier is refused until an option gives its meaning" with scenarios {
  input = "well,contaminant,date,result,qualifier\n"
    + "MW-1,benzene,2015-04-15,2,\nMW-1,benzene,2016-04-15,3,B\n"
  with_tool(() => {
    expect run_command("- {options}", input: input) == refused(
      1,
      `line 3: unknown qualifier "B": pass --qualifier "B=MEANING" to read it as U, J, R or none`,
    )
    expect run_command("- -a 0.05 -l benzene=2 --qualifier b=J", input: input).stdout
      .contains("OVER THE LIMIT:\n    2016-04-15  3 (estimated)\n")
    expect run_command("- {options} --qualifier B=J --qualifier J=U", input: input)
      == refused(2, `--qualifier "J=U": that code is built in`)
  })
}

test "a nondetect with no number and no detection limit stops the run" with scenarios {
  input = "well,contaminant,date,result,qualifier,detection limit\n"
    + "MW-1,benzene,2015-04-15,2,,1\nMW-1,benzene,2016-04-15,0,U,\n"
  message = `line 3: "0" isn't a result by itself: a nondetect needs its detection limit, `
    + `as in <0.5 or in a "detection limit" column`
  with_tool(() => {
    expect run_command("- {options}", input: input) == refused(1, message)
  })
}

test "an unflagged number below its own detection limit stops the run" with scenarios {
  input = """
    well,contaminant,date,result,qualifier,detection limit
    MW-1,benzene,2011-04-15,2,,2
    MW-1,benzene,2012-04-15,1,J,2
    MW-1,benzene,2013-04-15,1,R,2
    MW-1,benzene,2014-04-15,1,U,2
    MW-1,benzene,2015-04-15,5,,10
    """

  message =
    `line 6: "5" is below its detection limit: flag it U for a nondetect, ` + "or J for an estimate"
  with_tool(() => {
    expect run_command("- {options}", input: input) == refused(1, message)
    expect run_command("- {options} --qualifier D=none", input: input.replace(",,", ",D,"))
      == refused(1, message)
  })
}

test "lists and counts rejected results, and uses none of them" with scenarios {
  input = """
    well,contaminant,date,result,qualifier,detection limit
    MW-1,benzene,2015-04-15,2.1,,
    MW-1,benzene,2016-04-15,1.8,,
    MW-1,benzene,2017-04-15,2.4,,
    MW-1,benzene,2018-04-15,1.9,,
    MW-1,benzene,2019-04-15,2.2,,
    MW-1,benzene,2020-04-15,1.7,,
    MW-1,benzene,2021-04-15,2.3,,
    MW-1,benzene,2022-04-15,2,,
    MW-1,benzene,2023-04-15,40,R,
    MW-1,benzene,2024-04-15,,R,
    MW-1,benzene,2025-04-15,ND,R,50
    MW-2,benzene,2015-04-15,1,,
    MW-2,benzene,2016-04-15,2,,
    MW-2,benzene,2017-04-15,3,,
    MW-2,benzene,2018-04-15,4,,
    MW-2,benzene,2019-04-15,6,,
    MW-2,benzene,2020-04-15,<10,,
    MW-2,benzene,2015-04-15,90,R,
    MW-2,benzene,2019-04-15,<50,r,
    MW-3,benzene,2015-04-15,3,R,
    MW-4,benzene,2015-04-15,3,,
    """

  stdout = """
    Mann-Kendall trend test, two-sided, at significance level 0.05

    Well  Contaminant  Limit  Samples  Nondetects  Over  Inconclusive  Rejected  Trend
    MW-1  benzene          5       11           0     0             0         3  insufficient data
    MW-2  benzene          5        8           1     1             1         2  INCREASING
    MW-3  benzene          5        1           0     0             0         1  insufficient data
    MW-4  benzene          5        1           0     0             0         0  insufficient data

    MW-1, benzene (limit 5)
      Rejected, and not used:
        2023-04-15  40
        2024-04-15  no result
        2025-04-15  <50
      Trend: insufficient data, as none of the last 3 dates is usable
        Dates: 11 from 2015-04-15 to 2025-04-15, 8 usable, 8 detected
        Pairs: 14 rising, 14 falling, 0 tied, 27 uncertain
        Score: 0, variance 65.33, p = 1.0000 (exact)

    MW-2, benzene (limit 5)
      OVER THE LIMIT:
        2019-04-15  6
      Inconclusive, as the detection limit is above the allowed limit:
        2020-04-15  <10
      Rejected, and not used:
        2015-04-15  90
        2019-04-15  <50
      Trend: INCREASING
        Dates: 6 from 2015-04-15 to 2020-04-15, 5 usable, 5 detected
        Pairs: 10 rising, 0 falling, 0 tied, 5 uncertain
        Score: 10, variance 16.67, p = 0.0167 (exact)

    MW-3, benzene (limit 5)
      Rejected, and not used:
        2015-04-15  3
      Trend: insufficient data, as the test needs 4 usable dates, 2 detected
        Dates: 1 from 2015-04-15 to 2015-04-15, 0 usable, 0 detected

    MW-4, benzene (limit 5)
      Every result is within the limit.
      Trend: insufficient data, as the test needs 4 usable dates, 2 detected
        Dates: 1 from 2015-04-15 to 2015-04-15, 1 usable, 1 detected

    """

  expect_report("- --alpha 0.05 --limit benzene=5", input, stdout)
}

test "says when rejected results help to hide the order of most pairs" with scenarios {
  input = """
    well,contaminant,date,result,qualifier
    MW-1,lead,2013-04-15,4,
    MW-1,lead,2014-04-15,6,
    MW-1,lead,2015-04-15,5,R
    MW-1,lead,2016-04-15,3,
    MW-1,lead,2017-04-15,7,
    MW-1,lead,2018-04-15,,R
    MW-1,lead,2019-04-15,5.5,
    MW-1,lead,2020-04-15,2,R
    MW-1,lead,2021-04-15,4.5,
    MW-1,lead,2022-04-15,6.5,
    MW-1,lead,2023-04-15,8,R
    MW-1,lead,2024-04-15,3.5,
    """

  stdout = """
    Mann-Kendall trend test, two-sided, at significance level 0.05

    Well  Contaminant  Limit  Samples  Nondetects  Over  Inconclusive  Rejected  Trend
    MW-1  lead            15       12           0     0             0         4  insufficient data

    MW-1, lead (limit 15)
      Rejected, and not used:
        2015-04-15  5
        2018-04-15  no result
        2020-04-15  2
        2023-04-15  8
      Trend: insufficient data, as nondetects or rejected results hide the order of most pairs
        Dates: 12 from 2013-04-15 to 2024-04-15, 8 usable, 8 detected
        Pairs: 14 rising, 14 falling, 0 tied, 38 uncertain
        Score: 0, variance 65.33, p = 1.0000 (exact)

    """

  expect_report("- --alpha 0.05 --limit lead=15", input, stdout)
}

test "a date's results are listed by rank, and equal ones in the order of their rows"
    with scenarios {
  input = """
    well,contaminant,date,result,unit,qualifier
    MW-1,lead,2023-04-15,0.04,mg/L,R
    MW-1,lead,2023-04-15,<40,ug/L,R
    MW-1,lead,2023-04-15,,mg/L,R
    MW-1,lead,2023-04-15,2,ug/L,R
    MW-1,lead,2024-04-15,18,ug/L,J
    MW-1,lead,2024-04-15,0.018,mg/L,
    MW-1,lead,2022-04-15,18,ug/L,
    MW-1,lead,2022-04-15,18,ug/L,J

    """

  stdout = """
    Mann-Kendall trend test, two-sided, at significance level 0.05

    Well  Contaminant    Limit  Samples  Nondetects  Over  Inconclusive  Rejected  Trend
    MW-1  lead         15 ug/L        8           0     4             0         4  insufficient data

    MW-1, lead (limit 15 ug/L)
      OVER THE LIMIT:
        2022-04-15  18
        2022-04-15  18 (estimated)
        2024-04-15  18 (estimated)
        2024-04-15  18
      Rejected, and not used:
        2023-04-15  no result
        2023-04-15  2
        2023-04-15  <40
        2023-04-15  40
      Trend: insufficient data, as the test needs 4 usable dates, 2 detected
        Dates: 3 from 2022-04-15 to 2024-04-15, 2 usable, 2 detected

    """

  expect_report("- --alpha 0.05 --limit lead=15ug/L", input, stdout)
}
