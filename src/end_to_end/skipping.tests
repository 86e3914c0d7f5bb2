// Skipping rows by their sample type.
import server/scenarios { CommandResult, run_command }
import ../main { expect_report, refused, with_tool }

test "skipping diluted reruns shows a rise that they hid" with scenarios {
  input = """
    well,contaminant,date,result,unit,sample type
    MW-1,toluene,2017-04-15,2,ug/L,N
    MW-1,toluene,2018-04-15,3.1,ug/L,N
    MW-1,toluene,2019-04-15,2.8,ug/L,N
    MW-1,toluene,2020-04-15,4.4,ug/L,N
    MW-1,toluene,2021-04-15,6,ug/L,N
    MW-1,toluene,2022-04-15,7.5,ug/L,N
    MW-1,toluene,2023-04-15,9,ug/L,N
    MW-1,toluene,2024-04-15,12,ug/L,N
    MW-1,toluene,2018-04-15,<50,ug/L,DL
    MW-1,toluene,2020-04-15,<50,ug/L,DL
    MW-1,toluene,2023-04-15,<50,ug/L,DL
    MW-1,toluene,2024-04-15,<50,ug/L,DL
    """

  with_skipping = """
    Mann-Kendall trend test, two-sided, at significance level 0.05
    Rows skipped by sample type: 4

    Well  Contaminant      Limit  Samples  Nondetects  Over  Inconclusive  Trend
    MW-1  toluene      1000 ug/L        8           0     0             0  INCREASING

    MW-1, toluene (limit 1000 ug/L)
      Every result is within the limit.
      Trend: INCREASING
        Dates: 8 from 2017-04-15 to 2024-04-15, 8 usable, 8 detected
        Pairs: 27 rising, 1 falling, 0 tied, 0 uncertain
        Score: 26, variance 65.33, p = 0.0004 (exact)

    """

  without = """
    Mann-Kendall trend test, two-sided, at significance level 0.05

    Well  Contaminant      Limit  Samples  Nondetects  Over  Inconclusive  Trend
    MW-1  toluene      1000 ug/L       12           4     0             0  insufficient data

    MW-1, toluene (limit 1000 ug/L)
      Every result is within the limit.
      Trend: insufficient data, as finding no trend needs 8 usable dates
        Dates: 8 from 2017-04-15 to 2024-04-15, 4 usable, 4 detected
        Pairs: 6 rising, 0 falling, 0 tied, 22 uncertain
        Score: 6, variance 8.67, p = 0.0833 (exact)

    """

  arguments = "- --alpha 0.05 --limit toluene=1000"
  with_tool(() => {
    expect run_command("{arguments} --skip-type DL", input: input)
      == CommandResult { stdout: with_skipping }
    expect run_command("{arguments} --ignore-column 'sample type'", input: input)
      == CommandResult { stdout: without }
  })
}

test "types match as names do, and a well with no remaining rows gets no line" with scenarios {
  input = """
    Well,Contaminant,Date,Result,Unit,Sample Type
    Trip blank,benzene,2024-04-15,<0.5,ug/L,TB
    MW-2,benzene,2024-04-15,2.2,ug/L,Field\u{a0} Dup
    MW-1,benzene,2020-04-15,1.5,ug/L,
    MW-1,benzene,2021-04-15,<10,ug/L,
    MW-1,benzene,2022-04-15,3,ug/L,
    MW-1,benzene,2023-04-15,4.2,ug/L,
    MW-1,benzene,2024-04-15,6.1,ug/L,
    MW-2,benzene,2017-04-15,2,ug/L,N
    MW-2,benzene,2018-04-15,2.4,ug/L,N
    MW-2,benzene,2019-04-15,1.8,ug/L,N
    MW-2,benzene,2020-04-15,2.1,ug/L,N
    MW-2,benzene,2021-04-15,1.9,ug/L,N
    MW-2,benzene,2022-04-15,2.5,ug/L,N
    MW-2,benzene,2023-04-15,2.3,ug/L,N
    MW-2,benzene,2024-04-15,2,ug/L,N
    MW-1,benzene,2022-04-15,0.0028,mg/L,FIELD DUP
    MW-2,benzene,2023-04-15,<1,ug/L,field dup
    MW-2,benzene,2021-04-15,1.9,ug/L,field dup 2
    """

  stdout = """
    Mann-Kendall trend test, two-sided, at significance level 0.05
    Rows skipped by sample type: 4

    Well  Contaminant   Limit  Samples  Nondetects  Over  Inconclusive  Trend
    MW-2  benzene      5 ug/L        9           0     0             0  no trend found
    MW-1  benzene      5 ug/L        5           1     1             1  insufficient data

    MW-2, benzene (limit 5 ug/L)
      Every result is within the limit.
      Trend: no trend found
        Dates: 8 from 2017-04-15 to 2024-04-15, 8 usable, 8 detected
        Pairs: 15 rising, 12 falling, 1 tied, 0 uncertain
        Score: 3, variance 64.33, p = 0.8097 (exact)

    MW-1, benzene (limit 5 ug/L)
      OVER THE LIMIT:
        2024-04-15  6.1
      Inconclusive, as the detection limit is above the allowed limit:
        2021-04-15  <10
      Trend: insufficient data, as finding no trend needs 8 usable dates
        Dates: 5 from 2020-04-15 to 2024-04-15, 4 usable, 4 detected
        Pairs: 6 rising, 0 falling, 0 tied, 4 uncertain
        Score: 6, variance 8.67, p = 0.0833 (exact)

    """

  arguments = "- --alpha 0.05 --limit benzene=5ug/L --skip-type 'field dup' --skip-type tb "
    + "--skip-type TB --ignore-column 'sample type'"
  expect_report(arguments, input, stdout)
}

const regular_rows = """
  well,contaminant,date,result,unit,sample type
  MW-1,lead,2022-04-15,4,ug/L,N
  MW-1,lead,2023-04-15,<2,ug/L,N
  MW-1,lead,2024-04-15,18,ug/L,N
  """

const skip_fd = "- --alpha 0.05 --limit lead=15 --skip-type FD"

test "says so if no row was skipped" with scenarios {
  stdout = """
    Mann-Kendall trend test, two-sided, at significance level 0.05
    Rows skipped by sample type: 0

    Well  Contaminant    Limit  Samples  Nondetects  Over  Inconclusive  Trend
    MW-1  lead         15 ug/L        3           1     1             0  insufficient data

    MW-1, lead (limit 15 ug/L)
      OVER THE LIMIT:
        2024-04-15  18
      Trend: insufficient data, as the test needs 4 usable dates, 2 detected
        Dates: 3 from 2022-04-15 to 2024-04-15, 3 usable, 2 detected

    """

  expect_report(skip_fd, regular_rows, stdout)
}

test "a skipped row is still listed if it's over the limit, inconclusive or rejected"
    with scenarios {
  input = """
    well,contaminant,date,result,qualifier,sample type
    Blank,lead,2024-04-15,16,,FD
    MW-1,lead,2024-04-15,14,,N
    MW-1,lead,2024-04-15,15,,FD
    MW-1,lead,2024-04-15,17,J,FD
    MW-2,lead,2024-04-15,20,,N
    MW-2,lead,2023-04-15,30,,FD
    MW-2,lead,2023-04-15,40,R,FD
    MW-3,lead,2024-04-15,3,,N
    MW-3,lead,2024-04-15,50,U,FD
    MW-3,lead,2023-04-15,<20,,FD
    """

  stdout = """
    Mann-Kendall trend test, two-sided, at significance level 0.05
    Rows skipped by sample type: 7
    Of those, listed below but not counted in the table: 3 over the limit, 2 inconclusive, 1 rejected

    Well  Contaminant  Limit  Samples  Nondetects  Over  Inconclusive  Trend
    MW-1  lead            15        1           0     0             0  insufficient data
    MW-2  lead            15        1           0     1             0  insufficient data
    MW-3  lead            15        1           0     0             0  insufficient data

    Blank, lead (limit 15)
      OVER THE LIMIT:
        2024-04-15  16 (skipped)
      Every row was skipped, so there's no trend test.

    MW-1, lead (limit 15)
      OVER THE LIMIT:
        2024-04-15  17 (estimated) (skipped)
      Trend: insufficient data, as the test needs 4 usable dates, 2 detected
        Dates: 1 from 2024-04-15 to 2024-04-15, 1 usable, 1 detected

    MW-2, lead (limit 15)
      OVER THE LIMIT:
        2024-04-15  20
        2023-04-15  30 (skipped)
      Rejected, and not used:
        2023-04-15  40 (skipped)
      Trend: insufficient data, as the test needs 4 usable dates, 2 detected
        Dates: 1 from 2024-04-15 to 2024-04-15, 1 usable, 1 detected

    MW-3, lead (limit 15)
      Inconclusive, as the detection limit is above the allowed limit:
        2023-04-15  <20 (skipped)
        2024-04-15  <50 (skipped)
      Trend: insufficient data, as the test needs 4 usable dates, 2 detected
        Dates: 1 from 2024-04-15 to 2024-04-15, 1 usable, 1 detected

    """

  expect_report(skip_fd, input, stdout)
}

test "skipped rows are still checked, and need a limit that fits them" with scenarios {
  with_tool(() => {
    expect run_command(skip_fd, input: regular_rows + "\nMW-1,lead,2023-04-31,3,ug/L,FD")
      == refused(1, `line 5: "2023-04-31" isn't a date, as YYYY-MM-DD`)
    expect run_command(skip_fd, input: regular_rows + "\nMW-1,zinc,2023-04-15,3,ug/L,FD")
      == refused(2, "no --limit was given for zinc")
    expect run_command(skip_fd, input: regular_rows + "\nMW-1,lead,2023-04-15,3,mg/L,FD")
      == refused(2, `--limit "lead=15": lead is in both ug/L and mg/L, so its limit needs a unit`)
  })
}

test "skipping needs a type, its column and a row that remains" with scenarios {
  with_tool(() => {
    expect run_command("{skip_fd} --skip-type ''", input: regular_rows)
      == refused(2, "--skip-type: a type can't be empty")
    expect run_command(skip_fd, input: "well,contaminant,date,result\nMW-1,lead,2024-04-15,4\n")
      == refused(2, `--skip-type: the file has no "sample type" column`)
    expect run_command(skip_fd, input: regular_rows.replace(",N", ",FD"))
      == refused(1, "line 1: every row below the header is skipped by its sample type")
  })
}

test "the rows of two skipped types are listed, even one with no result" with scenarios {
  input = """
    well,contaminant,date,result,qualifier,sample type
    Blank,lead,2024-04-15,16,,EB
    MW-1,lead,2024-04-15,14,,N
    MW-1,lead,2024-04-15,15,,FD
    MW-1,lead,2024-04-15,17,J,FD
    MW-2,lead,2024-04-15,20,,N
    MW-2,lead,2023-04-15,30,,FD
    MW-2,lead,2023-04-15,,R,FD
    MW-2,lead,2022-04-15,<20,J,FD

    """

  stdout = """
    Mann-Kendall trend test, two-sided, at significance level 0.05
    Rows skipped by sample type: 6
    Of those, listed below but not counted in the table: 3 over the limit, 1 inconclusive, 1 rejected

    Well  Contaminant  Limit  Samples  Nondetects  Over  Inconclusive  Trend
    MW-1  lead            15        1           0     0             0  insufficient data
    MW-2  lead            15        1           0     1             0  insufficient data

    Blank, lead (limit 15)
      OVER THE LIMIT:
        2024-04-15  16 (skipped)
      Every row was skipped, so there's no trend test.

    MW-1, lead (limit 15)
      OVER THE LIMIT:
        2024-04-15  17 (estimated) (skipped)
      Trend: insufficient data, as the test needs 4 usable dates, 2 detected
        Dates: 1 from 2024-04-15 to 2024-04-15, 1 usable, 1 detected

    MW-2, lead (limit 15)
      OVER THE LIMIT:
        2024-04-15  20
        2023-04-15  30 (skipped)
      Inconclusive, as the detection limit is above the allowed limit:
        2022-04-15  <20 (skipped)
      Rejected, and not used:
        2023-04-15  no result (skipped)
      Trend: insufficient data, as the test needs 4 usable dates, 2 detected
        Dates: 1 from 2024-04-15 to 2024-04-15, 1 usable, 1 detected

    """

  expect_report("- --alpha 0.05 --limit lead=15 --skip-type FD --skip-type EB", input, stdout)
}
