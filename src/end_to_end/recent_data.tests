// "No trend found" needs recent data.
import server/scenarios
import ../main { expect_report }

test "skipping a well's last years doesn't leave it with no trend found" with scenarios {
  input = """
    well,contaminant,date,result,sample type
    MW-1,benzene,2011-04-15,2,N
    MW-1,benzene,2012-04-15,3,N
    MW-1,benzene,2013-04-15,2,N
    MW-1,benzene,2014-04-15,1,N
    MW-1,benzene,2015-04-15,3,N
    MW-1,benzene,2016-04-15,2,N
    MW-1,benzene,2017-04-15,1,N
    MW-1,benzene,2018-04-15,2,N
    MW-1,benzene,2019-04-15,100,DL
    MW-1,benzene,2020-04-15,200,DL
    MW-1,benzene,2021-04-15,400,DL
    MW-1,benzene,2022-04-15,800,DL
    MW-1,benzene,2023-04-15,900,DL
    MW-1,benzene,2024-04-15,950,DL
    MW-2,benzene,2011-04-15,2,N
    MW-2,benzene,2012-04-15,3,N
    MW-2,benzene,2013-04-15,2,N
    MW-2,benzene,2014-04-15,1,N
    MW-2,benzene,2015-04-15,3,N
    MW-2,benzene,2016-04-15,2,N
    MW-2,benzene,2017-04-15,1,N
    MW-2,benzene,2018-04-15,2,N
    MW-2,benzene,2019-04-15,2,DL
    MW-2,benzene,2020-04-15,3,DL
    MW-3,benzene,2011-04-15,2,N
    MW-3,benzene,2012-04-15,3,N
    MW-3,benzene,2013-04-15,2,N
    MW-3,benzene,2014-04-15,1,N
    MW-3,benzene,2015-04-15,3,N
    MW-3,benzene,2016-04-15,2,N
    MW-3,benzene,2017-04-15,1,N
    MW-3,benzene,2018-04-15,2,N
    MW-3,benzene,2019-04-15,<50,N
    MW-3,benzene,2020-04-15,100,DL
    MW-3,benzene,2021-04-15,200,DL
    """

  stdout = """
    Mann-Kendall trend test, two-sided, at significance level 0.05
    Rows skipped by sample type: 10

    Well  Contaminant  Limit  Samples  Nondetects  Over  Inconclusive  Trend
    MW-1  benzene       1000        8           0     0             0  insufficient data
    MW-2  benzene       1000        8           0     0             0  no trend found
    MW-3  benzene       1000        9           1     0             0  insufficient data

    MW-1, benzene (limit 1000)
      Every result is within the limit.
      Trend: insufficient data, as recent dates have only skipped rows
        Dates: 8 from 2011-04-15 to 2018-04-15, 8 usable, 8 detected
        Pairs: 7 rising, 13 falling, 8 tied, 0 uncertain
        Score: -6, variance 54.67, p = 0.5143 (exact)

    MW-2, benzene (limit 1000)
      Every result is within the limit.
      Trend: no trend found
        Dates: 8 from 2011-04-15 to 2018-04-15, 8 usable, 8 detected
        Pairs: 7 rising, 13 falling, 8 tied, 0 uncertain
        Score: -6, variance 54.67, p = 0.5143 (exact)

    MW-3, benzene (limit 1000)
      Every result is within the limit.
      Trend: insufficient data, as recent dates have only skipped rows
        Dates: 9 from 2011-04-15 to 2019-04-15, 8 usable, 8 detected
        Pairs: 7 rising, 13 falling, 8 tied, 8 uncertain
        Score: -6, variance 54.67, p = 0.5143 (exact)

    """

  expect_report("- --alpha 0.05 --limit benzene=1000 --skip-type DL", input, stdout)
}

test "one old spike doesn't make years of high detection limits reassuring" with scenarios {
  input = """
    well,contaminant,date,result
    MW-1,benzene,2011-04-15,1
    MW-1,benzene,2012-04-15,2
    MW-1,benzene,2013-04-15,100
    MW-1,benzene,2014-04-15,3
    MW-1,benzene,2015-04-15,2
    MW-1,benzene,2016-04-15,4
    MW-1,benzene,2017-04-15,3
    MW-1,benzene,2018-04-15,5
    MW-1,benzene,2019-04-15,<50
    MW-1,benzene,2020-04-15,<50
    MW-1,benzene,2021-04-15,<50
    MW-2,benzene,2011-04-15,1
    MW-2,benzene,2012-04-15,6
    MW-2,benzene,2013-04-15,100
    MW-2,benzene,2014-04-15,3
    MW-2,benzene,2015-04-15,2
    MW-2,benzene,2016-04-15,4
    MW-2,benzene,2017-04-15,3
    MW-2,benzene,2018-04-15,5
    MW-2,benzene,2019-04-15,<4
    MW-2,benzene,2020-04-15,<50
    MW-2,benzene,2021-04-15,<50
    MW-3,benzene,2011-04-15,1
    MW-3,benzene,2012-04-15,6
    MW-3,benzene,2013-04-15,100
    MW-3,benzene,2014-04-15,3
    MW-3,benzene,2015-04-15,2
    MW-3,benzene,2016-04-15,4
    MW-3,benzene,2017-04-15,3
    MW-3,benzene,2018-04-15,5
    MW-3,benzene,2019-04-15,<5
    MW-3,benzene,2020-04-15,<50
    MW-3,benzene,2021-04-15,<50
    MW-4,benzene,2011-04-15,1
    MW-4,benzene,2012-04-15,2
    MW-4,benzene,2013-04-15,100
    MW-4,benzene,2014-04-15,3
    MW-4,benzene,2015-04-15,2
    MW-4,benzene,2016-04-15,4
    MW-4,benzene,2017-04-15,3
    MW-4,benzene,2018-04-15,5
    MW-4,benzene,2019-04-15,<50
    MW-4,benzene,2020-04-15,<50
    """

  stdout = """
    Mann-Kendall trend test, two-sided, at significance level 0.05

    Well  Contaminant  Limit  Samples  Nondetects  Over  Inconclusive  Trend
    MW-1  benzene       1000       11           3     0             0  insufficient data
    MW-2  benzene       1000       11           3     0             0  no trend found
    MW-3  benzene       1000       11           3     0             0  insufficient data
    MW-4  benzene       1000       10           2     0             0  no trend found

    MW-1, benzene (limit 1000)
      Every result is within the limit.
      Trend: insufficient data, as recent detection limits are above most detected results
        Dates: 11 from 2011-04-15 to 2021-04-15, 11 usable, 8 detected
        Pairs: 19 rising, 10 falling, 2 tied, 24 uncertain
        Score: 9, variance 82.33, p = 0.3980 (exact)

    MW-2, benzene (limit 1000)
      Every result is within the limit.
      Trend: no trend found
        Dates: 11 from 2011-04-15 to 2021-04-15, 11 usable, 8 detected
        Pairs: 15 rising, 18 falling, 1 tied, 21 uncertain
        Score: -3, variance 96.33, p = 0.8456 (exact)

    MW-3, benzene (limit 1000)
      Every result is within the limit.
      Trend: insufficient data, as recent detection limits are above most detected results
        Dates: 11 from 2011-04-15 to 2021-04-15, 11 usable, 8 detected
        Pairs: 15 rising, 17 falling, 1 tied, 22 uncertain
        Score: -2, variance 92.67, p = 0.9212 (exact)

    MW-4, benzene (limit 1000)
      Every result is within the limit.
      Trend: no trend found
        Dates: 10 from 2011-04-15 to 2020-04-15, 10 usable, 8 detected
        Pairs: 19 rising, 9 falling, 2 tied, 15 uncertain
        Score: 10, variance 75.33, p = 0.3146 (exact)

    """

  expect_report("- --alpha 0.05 --limit benzene=1000", input, stdout)
}

test "every detected result counts against the recent detection limits" with scenarios {
  input = """
    well,contaminant,date,result,qualifier
    MW-1,benzene,2005-04-15,1,J
    MW-1,benzene,2006-04-15,100,
    MW-1,benzene,2007-04-15,2,J
    MW-1,benzene,2008-04-15,100,
    MW-1,benzene,2009-04-15,1,J
    MW-1,benzene,2010-04-15,100,
    MW-1,benzene,2011-04-15,2,J
    MW-1,benzene,2012-04-15,100,
    MW-1,benzene,2013-04-15,1,J
    MW-1,benzene,2014-04-15,100,
    MW-1,benzene,2015-04-15,2,J
    MW-1,benzene,2016-04-15,<50,
    MW-1,benzene,2017-04-15,<50,
    MW-1,benzene,2018-04-15,<50,
    MW-2,benzene,2005-04-15,1,
    MW-2,benzene,2005-04-15,2,
    MW-2,benzene,2006-04-15,100,
    MW-2,benzene,2007-04-15,100,
    MW-2,benzene,2008-04-15,1,
    MW-2,benzene,2008-04-15,2,
    MW-2,benzene,2009-04-15,100,
    MW-2,benzene,2010-04-15,1,
    MW-2,benzene,2010-04-15,2,
    MW-2,benzene,2011-04-15,1,
    MW-2,benzene,2011-04-15,2,
    MW-2,benzene,2012-04-15,100,
    MW-2,benzene,2013-04-15,<50,
    MW-2,benzene,2014-04-15,<50,
    MW-2,benzene,2015-04-15,<50,
    MW-3,benzene,2005-04-15,1,
    MW-3,benzene,2006-04-15,100,
    MW-3,benzene,2007-04-15,100,
    MW-3,benzene,2008-04-15,2,
    MW-3,benzene,2009-04-15,100,
    MW-3,benzene,2010-04-15,1,
    MW-3,benzene,2011-04-15,2,
    MW-3,benzene,2012-04-15,100,
    MW-3,benzene,2013-04-15,<50,
    MW-3,benzene,2014-04-15,<50,
    MW-3,benzene,2015-04-15,<50,

    """

  stdout = """
    Mann-Kendall trend test, two-sided, at significance level 0.05

    Well  Contaminant  Limit  Samples  Nondetects  Over  Inconclusive  Trend
    MW-1  benzene       1000       14           3     0             0  insufficient data
    MW-2  benzene       1000       15           3     0             0  insufficient data
    MW-3  benzene       1000       11           3     0             0  no trend found

    MW-1, benzene (limit 1000)
      Every result is within the limit.
      Trend: insufficient data, as recent detection limits are above most detected results
        Dates: 14 from 2005-04-15 to 2018-04-15, 14 usable, 5 detected
        Pairs: 15 rising, 30 falling, 10 tied, 36 uncertain
        Score: -15, variance 225.00, p = 0.3636 (exact)
        Results up to 2 count as nondetects, as an estimate is below a detection limit.

    MW-2, benzene (limit 1000)
      Every result is within the limit.
      Trend: insufficient data, as recent detection limits are above most detected results
        Dates: 11 from 2005-04-15 to 2015-04-15, 11 usable, 8 detected
        Pairs: 8 rising, 20 falling, 12 tied, 15 uncertain
        Score: -12, variance 112.00, p = 0.3152 (exact)

    MW-3, benzene (limit 1000)
      Every result is within the limit.
      Trend: no trend found
        Dates: 11 from 2005-04-15 to 2015-04-15, 11 usable, 8 detected
        Pairs: 11 rising, 21 falling, 8 tied, 15 uncertain
        Score: -10, variance 118.67, p = 0.4242 (exact)

    """

  expect_report("- --alpha 0.05 --limit benzene=1000", input, stdout)
}

test "each test gives the first need for recent data that it doesn't meet" with scenarios {
  input = """
    well,contaminant,date,result,sample type
    MW-1,benzene,2005-04-15,2,N
    MW-1,benzene,2006-04-15,1,N
    MW-1,benzene,2007-04-15,3,N
    MW-1,benzene,2008-04-15,2.5,N
    MW-1,benzene,2009-04-15,1.5,N
    MW-1,benzene,2010-04-15,2.2,N
    MW-1,benzene,2011-04-15,1.1,N
    MW-1,benzene,2012-04-15,2.4,N
    MW-1,benzene,2013-04-15,<3.5,N
    MW-1,benzene,2013-04-15,4,N
    MW-1,benzene,2014-04-15,<50,N
    MW-1,benzene,2015-04-15,<50,N
    MW-1,benzene,2016-04-15,2,DL
    MW-2,benzene,2005-04-15,2,N
    MW-2,benzene,2006-04-15,1,N
    MW-2,benzene,2007-04-15,3,N
    MW-2,benzene,2008-04-15,2.5,N
    MW-2,benzene,2009-04-15,1.5,N
    MW-2,benzene,2010-04-15,2.2,N
    MW-2,benzene,2011-04-15,1.1,N
    MW-2,benzene,2012-04-15,2.4,N
    MW-2,benzene,2013-04-15,<1,N
    MW-2,benzene,2014-04-15,<3,N
    MW-2,benzene,2015-04-15,2,DL
    MW-2,benzene,2016-04-15,2,DL
    MW-3,benzene,2005-04-15,2,N
    MW-3,benzene,2006-04-15,1,N
    MW-3,benzene,2007-04-15,3,N
    MW-3,benzene,2008-04-15,2.5,N
    MW-3,benzene,2009-04-15,1.5,N
    MW-3,benzene,2010-04-15,2.2,N
    MW-3,benzene,2011-04-15,1.1,N
    MW-3,benzene,2012-04-15,2.4,N
    MW-3,benzene,2013-04-15,<1,N
    MW-3,benzene,2014-04-15,<3,N
    MW-3,benzene,2014-04-15,2,DL
    MW-3,benzene,2015-04-15,2,DL
    MW-3,benzene,2015-04-15,3,DL

    """

  stdout = """
    Mann-Kendall trend test, two-sided, at significance level 0.05
    Rows skipped by sample type: 6

    Well  Contaminant  Limit  Samples  Nondetects  Over  Inconclusive  Trend
    MW-1  benzene        100       12           3     0             0  insufficient data
    MW-2  benzene        100       10           2     0             0  insufficient data
    MW-3  benzene        100       10           2     0             0  no trend found

    MW-1, benzene (limit 100)
      Every result is within the limit.
      Trend: insufficient data, as recent dates have only skipped rows
        Each date's highest result tells too little, as recent dates have only skipped rows:
          Dates: 11 from 2005-04-15 to 2015-04-15, 9 usable, 9 detected
          Pairs: 22 rising, 14 falling, 0 tied, 19 uncertain
          Score: 8, variance 92.00, p = 0.4767 (exact)
        Each date's lowest result tells too little, as none of the last 3 dates is usable:
          Dates: 11 from 2005-04-15 to 2015-04-15, 8 usable, 8 detected
          Pairs: 14 rising, 14 falling, 0 tied, 27 uncertain
          Score: 0, variance 65.33, p = 1.0000 (exact)

    MW-2, benzene (limit 100)
      Every result is within the limit.
      Trend: insufficient data, as recent detection limits are above most detected results
        Dates: 10 from 2005-04-15 to 2014-04-15, 10 usable, 8 detected
        Pairs: 14 rising, 23 falling, 0 tied, 8 uncertain
        Score: -9, variance 98.33, p = 0.4322 (exact)

    MW-3, benzene (limit 100)
      Every result is within the limit.
      Trend: no trend found
        Dates: 10 from 2005-04-15 to 2014-04-15, 10 usable, 8 detected
        Pairs: 14 rising, 23 falling, 0 tied, 8 uncertain
        Score: -9, variance 98.33, p = 0.4322 (exact)

    """

  expect_report("- --alpha 0.05 --limit benzene=100 --skip-type DL", input, stdout)
}
