// Results and limits in different units.
import server/scenarios { CommandResult, run_command }
import ../main { expect_report, expected, options, refused, with_tool }

test "compares and shows results in the unit of their limit" with scenarios {
  input = """
    well,contaminant,date,result,unit,detection limit
    MW-1,benzene,2015-04-15,ND,mg/L,0.005
    MW-1,benzene,2016-04-15,<0.001,mg/L,
    MW-1,benzene,2017-04-15,0.0021,mg/L,
    MW-1,benzene,2018-04-15,2.1,ug/L,
    MW-1,benzene,2019-04-15,3000,ng/L,
    MW-1,benzene,2020-04-15,0.0041,MG/L,
    MW-1,benzene,2021-04-15,4.1,µg/L,
    MW-1,benzene,2022-04-15,0.0049,mg/L,
    MW-1,lead,2015-04-15,12,µg/L,
    MW-1,lead,2016-04-15,16,ug/L,
    """

  stdout = """
    Mann-Kendall trend test, two-sided, at significance level 0.05

    Well  Contaminant     Limit  Samples  Nondetects  Over  Inconclusive  Trend
    MW-1  benzene      4.1 ug/L        8           2     1             1  INCREASING
    MW-1  lead          15 µg/L        2           0     1             0  insufficient data

    MW-1, benzene (limit 4.1 ug/L)
      OVER THE LIMIT:
        2022-04-15  4.9
      Inconclusive, as the detection limit is above the allowed limit:
        2015-04-15  <5
      Trend: INCREASING
        Dates: 8 from 2015-04-15 to 2022-04-15, 7 usable, 6 detected
        Pairs: 19 rising, 0 falling, 2 tied, 7 uncertain
        Score: 19, variance 42.33, p = 0.0016 (exact)

    MW-1, lead (limit 15 µg/L)
      OVER THE LIMIT:
        2016-04-15  16
      Trend: insufficient data, as the test needs 4 usable dates, 2 detected
        Dates: 2 from 2015-04-15 to 2016-04-15, 2 usable, 2 detected

    """

  expect_report("- --alpha 0.05 --limit benzene=4.1ug/L --limit lead=15", input, stdout)
}

test "reads a laboratory's own codes along with its units" with scenarios {
  input = """
    well,contaminant,date,result,unit,qualifier
    MW-1,arsenic,2015-04-15,20,ug/L,UB
    MW-1,arsenic,2016-04-15,9.7,ug/L,
    MW-1,arsenic,2017-04-15,10,ug/L,B
    MW-1,arsenic,2018-04-15,10.2,ug/L,b
    MW-1,arsenic,2019-04-15,11.8,ug/L,D
    MW-1,radium,2015-04-15,6,pci/l,
    """

  stdout = """
    Mann-Kendall trend test, two-sided, at significance level 0.05

    Well  Contaminant      Limit  Samples  Nondetects  Over  Inconclusive  Trend
    MW-1  arsenic      0.01 mg/L        5           1     2             1  insufficient data
    MW-1  radium         5 pCi/L        1           0     1             0  insufficient data

    MW-1, arsenic (limit 0.01 mg/L)
      OVER THE LIMIT:
        2018-04-15  0.0102 (estimated)
        2019-04-15  0.0118
      Inconclusive, as the detection limit is above the allowed limit:
        2015-04-15  <0.02
      Trend: insufficient data, as the test needs 4 usable dates, 2 detected
        Dates: 5 from 2015-04-15 to 2019-04-15, 4 usable, 1 detected
        Results up to 0.0102 count as nondetects, as an estimate is below a detection limit.

    MW-1, radium (limit 5 pCi/L)
      OVER THE LIMIT:
        2015-04-15  6
      Trend: insufficient data, as the test needs 4 usable dates, 2 detected
        Dates: 1 from 2015-04-15 to 2015-04-15, 1 usable, 1 detected

    """

  arguments = "- --alpha 0.05 --limit 'arsenic=0.01 mg/L' --limit radium=5pCi/L --qualifier B=J --qualifier D=none --qualifier ub=U"
  expect_report(arguments, input, stdout)
}

// Runs the tool on one result from each of several wells. Each comes with its unit, as in "2,ug/L".
fn run_on_units(limit: Str, contaminant: Str, results: [Str]) -> CommandResult {
  var input = "well,contaminant,date,result,unit\n"
  for at, row in results { input.add("MW-{at + 1},{contaminant},2015-04-15,{row}\n") }
  run_command("- --alpha 0.05 --limit {limit}", input: input)
}

test "a limit that doesn't say how to compare its results is a wrong option" with scenarios {
  with_tool(() => {
    expect run_on_units("benzene=5", "benzene", ["2,ug/L", "0.007,mg/L"]) == refused(
      2,
      `--limit "benzene=5": benzene is in both ug/L and mg/L, so its limit needs a unit`,
    )
    expect run_on_units("radium=5ug/L", "radium", ["2,pCi/L"])
      == refused(2, `--limit "radium=5ug/L": radium is in pCi/L, which doesn't convert to ug/L`)
    expect run_on_units("lead=5ng/L", "lead", ["1e305,mg/L"])
      == refused(2, `--limit "lead=5ng/L": lead has 1e+305 mg/L, which is out of range in ng/L`)
    expect run_command("in -a 0.05 -l lead=15ug/L -l benzene=5") == refused(
      2,
      `--limit "lead=15ug/L": it has a unit, but the file has no "unit" column for lead`,
    )
  })
}

test "two units that don't convert are a mistake in the file, whatever the limit" with scenarios {
  with_tool(() => {
    for limit in ["radium=5", "radium=5ug/L", "radium=5pCi/L", "lead=5"] {
      expect run_on_units(limit, "radium", ["2,ug/L", "2,mg/L", "2,pCi/L"])
        == refused(1, "line 4: radium is in pCi/L here, but in ug/L on an earlier line")
    }
  })
}

test "a limit for a contaminant that isn't in the file is ignored, unit and all" with scenarios {
  with_tool(() => {
    expect run_command("in {options} -l zinc=5mg/L") == CommandResult { stdout: expected }
  })
}
