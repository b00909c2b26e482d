// Whole reports with --within. The owner gave them, for portfolios that the real module projects.
import ../main { run_on_rows }

test "one policy can stand for each product, under a ceiling that it doesn't reach" {
  rows = [
    "T1,term,40,no,200000,20", "T2,term,42,no,260000,20", "T3,term,44,no,190000,20",
    "A1,annuity,66,no,4000,1", "A2,annuity,67,no,5200,1", "A3,annuity,69,no,5000,1",
  ]
  run = run_on_rows(rows, ["--within", "10", "--stand-ins", "5"])
  expect run.exit_code == 0
  expect run.stdout == """
    Old selection, by age band: 2 stand-ins for 6 policies
    policy  product  age  smoker   amount  term  weight
    T1      term      40  no      200,000    20       3
    A3      annuity   69  no        5,000     1       3

    New selection, by payout shape: 2 stand-ins for 6 policies
    policy  product  age  smoker   amount  term  weight
    T3      term      44  no      190,000    20       3
    A3      annuity   69  no        5,000     1       3

    Errors on the fitting forecasts
    forecast          old    new
    central         6.79%  6.01%
    short lives     7.60%  5.46%
    long lives      6.40%  6.42%
    many lapses     6.36%  6.31%
    high inflation  8.34%  7.85%
    worst           8.34%  7.85%

    Errors on the held-out forecasts, which weren't used for choosing
    forecast        old    new
    pandemic      6.78%  5.95%
    breakthrough  6.92%  7.04%
    few lapses    7.36%  5.67%
    deflation     6.08%  4.58%
    stagflation   9.29%  9.32%
    worst         9.29%  9.32%

    Each product at its worst on the held-out forecasts
    product  old error  new error  old total  new total
    term        22.06%      2.80%    -22.06%     +2.80%
    annuity      9.79%      9.79%     -7.64%     -7.64%

    Kept the new selection: the old one's worst error on the fitting forecasts isn't smaller.

    The kept selection against its tolerances
    product  stand-ins  tolerance  fitting  held-out
    term             1     10.00%    2.84%     2.80%
    annuity          1     10.00%    8.61%     9.79%

    Within tolerance on the fitting forecasts.
    Within tolerance on the held-out forecasts.

    """
}

test "a tolerance of 0 can be met, with more stand-ins than the old selection has" {
  rows = [
    "E1,endowment,35,no,30000,10", "E2,endowment,38,no,25000,20", "E3,endowment,39,yes,28000,15",
    "A1,annuity,66,no,4000,1",
  ]
  run = run_on_rows(rows, ["--within", "0", "--members"])
  expect run.exit_code == 0
  expect run.stdout == """
    Each policy's stand-ins
    policy  old  new
    E1      E3   E1
    E2      E3   E2
    E3      E3   E3
    A1      A1   A1

    Old selection, by age band: 2 stand-ins for 4 policies
    policy  product    age  smoker  amount  term  weight
    E3      endowment   39  yes     28,000    15       3
    A1      annuity     66  no       4,000     1       1

    New selection, by payout shape: 4 stand-ins for 4 policies
    policy  product    age  smoker  amount  term  weight
    E1      endowment   35  no      30,000    10       1
    E2      endowment   38  no      25,000    20       1
    E3      endowment   39  yes     28,000    15       1
    A1      annuity     66  no       4,000     1       1

    Errors on the fitting forecasts
    forecast           old    new
    central         54.08%  0.00%
    short lives     59.99%  0.00%
    long lives      47.66%  0.00%
    many lapses     37.61%  0.00%
    high inflation  54.82%  0.00%
    worst           59.99%  0.00%

    Errors on the held-out forecasts, which weren't used for choosing
    forecast         old    new
    pandemic      54.64%  0.00%
    breakthrough  44.80%  0.00%
    few lapses    67.67%  0.00%
    deflation     56.07%  0.00%
    stagflation   33.41%  0.00%
    worst         67.67%  0.00%

    Each product at its worst on the held-out forecasts
    product    old error  new error  old total  new total
    endowment    129.99%      0.00%     +1.29%      0.00%
    annuity        0.00%      0.00%      0.00%      0.00%

    Kept the new selection: the old one's worst error on the fitting forecasts isn't smaller.

    The kept selection against its tolerances
    product    stand-ins  tolerance  fitting  held-out
    endowment          3      0.00%    0.00%     0.00%
    annuity            1      0.00%    0.00%     0.00%

    Within tolerance on the fitting forecasts.
    Within tolerance on the held-out forecasts.

    """
}

test "of policies that are alike, the first meets a tolerance of 0 alone" {
  rows = [
    "E3,endowment,45,yes,30000,12", "E1,endowment,45,yes,30000,12", "E2,endowment,45,yes,30000,12",
  ]
  run = run_on_rows(rows, ["--within", "0", "--members"])
  expect run.exit_code == 0
  expect run.stdout == """
    Each policy's stand-ins
    policy  old  new
    E3      E3   E3
    E1      E3   E3
    E2      E3   E3

    Old selection, by age band: 1 stand-in for 3 policies
    policy  product    age  smoker  amount  term  weight
    E3      endowment   45  yes     30,000    12       3

    New selection, by payout shape: 1 stand-in for 3 policies
    policy  product    age  smoker  amount  term  weight
    E3      endowment   45  yes     30,000    12       3

    Errors on the fitting forecasts
    forecast          old    new
    central         0.00%  0.00%
    short lives     0.00%  0.00%
    long lives      0.00%  0.00%
    many lapses     0.00%  0.00%
    high inflation  0.00%  0.00%
    worst           0.00%  0.00%

    Errors on the held-out forecasts, which weren't used for choosing
    forecast        old    new
    pandemic      0.00%  0.00%
    breakthrough  0.00%  0.00%
    few lapses    0.00%  0.00%
    deflation     0.00%  0.00%
    stagflation   0.00%  0.00%
    worst         0.00%  0.00%

    Each product at its worst on the held-out forecasts
    product    old error  new error  old total  new total
    endowment      0.00%      0.00%      0.00%      0.00%

    Kept the new selection: the old one's worst error on the fitting forecasts isn't smaller.

    The kept selection against its tolerances
    product    stand-ins  tolerance  fitting  held-out
    endowment          1      0.00%    0.00%     0.00%

    Within tolerance on the fitting forecasts.
    Within tolerance on the held-out forecasts.

    """
}

test "each product has its own tolerance, and being over on the held-out forecasts changes nothing" {
  rows = [
    "T1,term,41,no,200000,20", "T2,term,43,yes,150000,5", "A1,annuity,65,no,4000,1",
    "A2,annuity,67,no,4100,1", "A3,annuity,69,no,4600,1",
  ]
  run = run_on_rows(rows, ["--within", "annuity=3.07,endowment=100,term=1.5"])
  expect run.exit_code == 0
  expect run.stdout == """
    Old selection, by age band: 2 stand-ins for 5 policies
    policy  product  age  smoker   amount  term  weight
    T1      term      41  no      200,000    20       2
    A2      annuity   67  no        4,100     1       3

    New selection, by payout shape: 3 stand-ins for 5 policies
    policy  product  age  smoker   amount  term  weight
    T1      term      41  no      200,000    20       1
    T2      term      43  yes     150,000     5       1
    A2      annuity   67  no        4,100     1       3

    Errors on the fitting forecasts
    forecast          old    new
    central         3.51%  2.76%
    short lives     5.72%  2.67%
    long lives      2.28%  2.83%
    many lapses     2.29%  2.80%
    high inflation  2.73%  2.96%
    worst           5.72%  2.96%

    Errors on the held-out forecasts, which weren't used for choosing
    forecast        old    new
    pandemic      3.71%  2.73%
    breakthrough  2.27%  2.87%
    few lapses    4.93%  2.72%
    deflation     5.24%  2.63%
    stagflation   2.45%  3.13%
    worst         5.24%  3.13%

    Each product at its worst on the held-out forecasts
    product  old error  new error  old total  new total
    term        75.83%      0.00%    +58.02%      0.00%
    annuity      3.21%      3.21%     -3.21%     -3.21%

    Kept the new selection: the old one's worst error on the fitting forecasts isn't smaller.

    The kept selection against its tolerances
    product  stand-ins  tolerance  fitting  held-out
    term             2      1.50%    0.00%     0.00%
    annuity          1      3.07%    3.07%     3.21%

    Within tolerance on the fitting forecasts.
    Over tolerance on the held-out forecasts: annuity.

    """
}

test "an old selection that's within tolerance and fits better is kept, though it's larger" {
  rows = ["T1,term,39,no,310000,20", "T2,term,44,no,200000,20", "T3,term,45,no,175000,20"]
  run = run_on_rows(rows, ["--within", "5"])
  expect run.exit_code == 0
  expect run.stdout == """
    Old selection, by age band: 3 stand-ins for 3 policies
    policy  product  age  smoker   amount  term  weight
    T1      term      39  no      310,000    20       1
    T2      term      44  no      200,000    20       1
    T3      term      45  no      175,000    20       1

    New selection, by payout shape: 1 stand-in for 3 policies
    policy  product  age  smoker   amount  term  weight
    T2      term      44  no      200,000    20       3

    Errors on the fitting forecasts
    forecast          old    new
    central         0.00%  0.73%
    short lives     0.00%  0.60%
    long lives      0.00%  0.81%
    many lapses     0.00%  0.67%
    high inflation  0.00%  0.73%
    worst           0.00%  0.81%

    Errors on the held-out forecasts, which weren't used for choosing
    forecast        old    new
    pandemic      0.00%  0.71%
    breakthrough  0.00%  0.78%
    few lapses    0.00%  0.77%
    deflation     0.00%  0.74%
    stagflation   0.00%  0.60%
    worst         0.00%  0.78%

    Each product at its worst on the held-out forecasts
    product  old error  new error  old total  new total
    term         0.00%      0.78%      0.00%     +0.65%

    Kept the old selection: its worst error on the fitting forecasts is smaller.

    The kept selection against its tolerances
    product  stand-ins  tolerance  fitting  held-out
    term             3      5.00%    0.00%     0.00%

    Within tolerance on the fitting forecasts.
    Within tolerance on the held-out forecasts.

    """
}

test "the new selection goes on improving until an old one that's over no longer beats it" {
  rows = [
    "T1,term,39,no,3100000,20", "T2,term,44,no,2000000,20", "T3,term,45,no,1750000,20",
    "E1,endowment,35,no,300,10", "E2,endowment,38,no,250,20",
  ]
  run = run_on_rows(rows, ["--within", "5"])
  expect run.exit_code == 0
  expect run.stdout == """
    Old selection, by age band: 4 stand-ins for 5 policies
    policy  product    age  smoker     amount  term  weight
    T1      term        39  no      3,100,000    20       1
    T2      term        44  no      2,000,000    20       1
    T3      term        45  no      1,750,000    20       1
    E1      endowment   35  no            300    10       2

    New selection, by payout shape: 5 stand-ins for 5 policies
    policy  product    age  smoker     amount  term  weight
    T1      term        39  no      3,100,000    20       1
    T2      term        44  no      2,000,000    20       1
    T3      term        45  no      1,750,000    20       1
    E1      endowment   35  no            300    10       1
    E2      endowment   38  no            250    20       1

    Errors on the fitting forecasts
    forecast          old    new
    central         0.11%  0.00%
    short lives     0.08%  0.00%
    long lives      0.15%  0.00%
    many lapses     0.10%  0.00%
    high inflation  0.16%  0.00%
    worst           0.16%  0.00%

    Errors on the held-out forecasts, which weren't used for choosing
    forecast        old    new
    pandemic      0.10%  0.00%
    breakthrough  0.15%  0.00%
    few lapses    0.12%  0.00%
    deflation     0.08%  0.00%
    stagflation   0.14%  0.00%
    worst         0.15%  0.00%

    Each product at its worst on the held-out forecasts
    product    old error  new error  old total  new total
    term           0.00%      0.00%      0.00%      0.00%
    endowment     98.25%      0.00%    +27.61%      0.00%

    Kept the new selection: the old one's worst error on the fitting forecasts isn't smaller.

    The kept selection against its tolerances
    product    stand-ins  tolerance  fitting  held-out
    term               3      5.00%    0.00%     0.00%
    endowment          2      5.00%    0.00%     0.00%

    Within tolerance on the fitting forecasts.
    Within tolerance on the held-out forecasts.

    """
}

test "a ceiling that's too low gets the whole report, and exit code 4" {
  rows = [
    "E1,endowment,35,no,30000,10", "E2,endowment,37,no,25000,20", "E3,endowment,39,no,22000,10",
  ]
  run = run_on_rows(rows, ["--within", "5", "--stand-ins", "1"])
  expect run.exit_code == 4
  expect run.stdout == """
    Old selection, by age band: 1 stand-in for 3 policies
    policy  product    age  smoker  amount  term  weight
    E2      endowment   37  no      25,000    20       3

    New selection, by payout shape: 1 stand-in for 3 policies
    policy  product    age  smoker  amount  term  weight
    E3      endowment   39  no      22,000    10       3

    Errors on the fitting forecasts
    forecast            old     new
    central         125.21%  46.09%
    short lives     124.34%  45.68%
    long lives      125.87%  46.40%
    many lapses     116.89%  40.31%
    high inflation  131.73%  50.68%
    worst           131.73%  50.68%

    Errors on the held-out forecasts, which weren't used for choosing
    forecast          old     new
    pandemic      124.92%  45.95%
    breakthrough  125.77%  46.35%
    few lapses    132.15%  50.98%
    deflation     121.20%  43.29%
    stagflation   121.39%  43.51%
    worst         132.15%  50.98%

    Each product at its worst on the held-out forecasts
    product    old error  new error  old total  new total
    endowment    132.15%     50.98%    -26.14%    -16.97%

    Kept the new selection: the old one's worst error on the fitting forecasts isn't smaller.

    The kept selection against its tolerances
    product    stand-ins  tolerance  fitting  held-out
    endowment          1      5.00%   50.68%    50.98%

    Over tolerance on the fitting forecasts: endowment.
    Over tolerance on the held-out forecasts: endowment.

    """
}
