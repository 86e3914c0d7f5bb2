// Estimates below a detection limit, and the cutoff that they set.
import server/scenarios
import ../main { expect_report }

test "a change of reporting limit isn't a trend, even with estimates below it" with scenarios {
  input = """
    well,contaminant,date,result,qualifier
    MW-1,benzene,1996-04-15,1,U
    MW-1,benzene,1997-04-15,2,
    MW-1,benzene,1998-04-15,1,U
    MW-1,benzene,1999-04-15,2,
    MW-1,benzene,2000-04-15,1,U
    MW-1,benzene,2001-04-15,2,
    MW-1,benzene,2002-04-15,1,U
    MW-1,benzene,2003-04-15,2,
    MW-1,benzene,2004-04-15,1,U
    MW-1,benzene,2005-04-15,2,
    MW-1,benzene,2006-04-15,1,U
    MW-1,benzene,2007-04-15,2,
    MW-1,benzene,2008-04-15,1,U
    MW-1,benzene,2009-04-15,2,
    MW-1,benzene,2010-04-15,5,U
    MW-1,benzene,2011-04-15,2,J
    MW-1,benzene,2012-04-15,5,U
    MW-1,benzene,2013-04-15,2,J
    MW-1,benzene,2014-04-15,5,U
    MW-1,benzene,2015-04-15,2,J
    MW-1,benzene,2016-04-15,5,U
    MW-1,benzene,2017-04-15,2,J
    MW-1,benzene,2018-04-15,5,U
    MW-1,benzene,2019-04-15,2,J
    MW-1,benzene,2020-04-15,5,U
    MW-1,benzene,2021-04-15,2,J
    MW-1,benzene,2022-04-15,5,U
    MW-1,benzene,2023-04-15,2,J
    MW-2,benzene,2011-04-15,5,U
    MW-2,benzene,2012-04-15,1,J
    MW-2,benzene,2013-04-15,1.5,
    MW-2,benzene,2014-04-15,2,J
    MW-2,benzene,2015-04-15,3,
    MW-2,benzene,2016-04-15,4,
    MW-2,benzene,2017-04-15,6,J
    MW-2,benzene,2018-04-15,8,
    MW-3,benzene,2011-04-15,1,U
    MW-3,benzene,2012-04-15,1,J
    MW-3,benzene,2013-04-15,2,J
    MW-3,benzene,2014-04-15,3,J
    MW-3,benzene,2015-04-15,4,
    MW-3,benzene,2016-04-15,4.5,
    MW-4,benzene,2011-04-15,1,J
    MW-4,benzene,2012-04-15,2,J
    MW-4,benzene,2013-04-15,3,J
    MW-4,benzene,2014-04-15,4,J
    MW-4,benzene,2015-04-15,4.5,J
    """

  stdout = """
    Mann-Kendall trend test, two-sided, at significance level 0.05

    Well  Contaminant  Limit  Samples  Nondetects  Over  Inconclusive  Trend
    MW-1  benzene          5       28          14     0             0  insufficient data
    MW-2  benzene          5        8           1     2             0  INCREASING
    MW-3  benzene          5        6           1     0             0  INCREASING
    MW-4  benzene          5        5           0     0             0  INCREASING

    MW-1, benzene (limit 5)
      Every result is within the limit.
      Trend: insufficient data, as the test needs 4 usable dates, 2 detected
        Dates: 28 from 1996-04-15 to 2023-04-15, 0 usable, 0 detected
        Results up to 2 count as nondetects, as an estimate is below a detection limit.

    MW-2, benzene (limit 5)
      OVER THE LIMIT:
        2017-04-15  6 (estimated)
        2018-04-15  8
      Trend: INCREASING
        Dates: 8 from 2011-04-15 to 2018-04-15, 8 usable, 4 detected
        Pairs: 20 rising, 0 falling, 0 tied, 8 uncertain
        Score: 20, variance 50.00, p = 0.0018 (exact)
        Results up to 2 count as nondetects, as an estimate is below a detection limit.

    MW-3, benzene (limit 5)
      Every result is within the limit.
      Trend: INCREASING
        Dates: 6 from 2011-04-15 to 2016-04-15, 6 usable, 5 detected
        Pairs: 15 rising, 0 falling, 0 tied, 0 uncertain
        Score: 15, variance 28.33, p = 0.0028 (exact)

    MW-4, benzene (limit 5)
      Every result is within the limit.
      Trend: INCREASING
        Dates: 5 from 2011-04-15 to 2015-04-15, 5 usable, 5 detected
        Pairs: 10 rising, 0 falling, 0 tied, 0 uncertain
        Score: 10, variance 16.67, p = 0.0167 (exact)

    """

  expect_report("- --alpha 0.05 --limit benzene=5", input, stdout)
}

test "only remaining, unrejected rows decide which results count as nondetects" with scenarios {
  input = """
    well,contaminant,date,result,unit,qualifier,sample type
    MW-1,benzene,2011-04-15,<1,ug/L,,N
    MW-1,benzene,2012-04-15,0.0008,mg/L,B,N
    MW-1,benzene,2013-04-15,0.5,ug/L,,N
    MW-1,benzene,2014-04-15,2,ug/L,J,N
    MW-1,benzene,2015-04-15,3,ug/L,,N
    MW-1,benzene,2016-04-15,4,ug/L,J,N
    MW-1,benzene,2017-04-15,6,ug/L,,N
    MW-1,benzene,2018-04-15,9,ug/L,,N
    MW-1,benzene,2014-04-15,0.7,ug/L,,N
    MW-1,benzene,2015-04-15,<50,ug/L,,DL
    MW-1,benzene,2016-04-15,<20,ug/L,R,N
    MW-1,benzene,2013-04-15,0.9,ug/L,J,DL
    """

  stdout = """
    Mann-Kendall trend test, two-sided, at significance level 0.05
    Rows skipped by sample type: 2

    Well  Contaminant     Limit  Samples  Nondetects  Over  Inconclusive  Rejected  Trend
    MW-1  benzene      100 ug/L       10           1     0             0         1  INCREASING

    MW-1, benzene (limit 100 ug/L)
      Rejected, and not used:
        2016-04-15  <20
      Trend: INCREASING
        Each date's highest result shows a rise:
          Dates: 8 from 2011-04-15 to 2018-04-15, 8 usable, 5 detected
          Pairs: 25 rising, 0 falling, 0 tied, 3 uncertain
          Score: 25, variance 61.67, p = 0.0003 (exact)
        Each date's lowest result shows a rise:
          Dates: 8 from 2011-04-15 to 2018-04-15, 8 usable, 4 detected
          Pairs: 22 rising, 0 falling, 0 tied, 6 uncertain
          Score: 22, variance 56.67, p = 0.0012 (exact)
        Results up to 0.8 count as nondetects, as an estimate is below a detection limit.

    """

  arguments = "- --alpha 0.05 --limit benzene=100ug/L --qualifier B=J --skip-type DL"
  expect_report(arguments, input, stdout)
}
