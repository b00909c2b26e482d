// Whole reports without --within. Those that use the real module are the owner's.
import ../legacy { Legacy }
import ../main { run_command, run_on_file, run_on_rows }
import ./samples { header, misleading, weight_warning }

test "held-out errors are printed, and change nothing" with Legacy = misleading() {
  run = run_command(["--policies", "3"])
  expect run.exit_code == 0
  expect run.stdout == """
    Old selection, by age band: 1 stand-in for 3 policies
    policy  product  age  smoker  amount  term  weight
    P0      term      40  no       1,000    10       3

    New selection, by payout shape: 1 stand-in for 3 policies
    policy  product  age  smoker  amount  term  weight
    P1      term      40  no       1,000    10       3

    Errors on the fitting forecasts
    forecast           old    new
    central         50.00%  0.00%
    short lives     50.00%  0.00%
    long lives      50.00%  0.00%
    many lapses     50.00%  0.00%
    high inflation  50.00%  0.00%
    worst           50.00%  0.00%

    Errors on the held-out forecasts, which weren't used for choosing
    forecast        old      new
    pandemic      0.00%  100.00%
    breakthrough  0.00%  100.00%
    few lapses    0.00%  100.00%
    deflation     0.00%  100.00%
    stagflation   0.00%  100.00%
    worst         0.00%  100.00%

    Each product at its worst on the held-out forecasts
    product  old error  new error  old total  new total
    term         0.00%    100.00%      0.00%   -100.00%

    Kept the new selection: the old one's worst error on the fitting forecasts isn't smaller.

    """
}

test "annuities that only start in year 55 are told apart" {
  rows = ["A,annuity,10,no,100000,55", "B,annuity,11,no,5,55"]
  run = run_on_rows(rows, ["--stand-ins", "2"])
  expect run.exit_code == 0
  expect run.stdout == """
    Old selection, by age band: 1 stand-in for 2 policies
    policy  product  age  smoker   amount  term  weight
    A       annuity   10  no      100,000    55       2

    New selection, by payout shape: 2 stand-ins for 2 policies
    policy  product  age  smoker   amount  term  weight
    A       annuity   10  no      100,000    55       1
    B       annuity   11  no            5    55       1

    Errors on the fitting forecasts
    forecast            old    new
    central         100.00%  0.00%
    short lives     100.00%  0.00%
    long lives      100.00%  0.00%
    many lapses     100.00%  0.00%
    high inflation  100.00%  0.00%
    worst           100.00%  0.00%

    Errors on the held-out forecasts, which weren't used for choosing
    forecast          old    new
    pandemic      100.00%  0.00%
    breakthrough  100.00%  0.00%
    few lapses    100.00%  0.00%
    deflation     100.00%  0.00%
    stagflation   100.00%  0.00%
    worst         100.00%  0.00%

    Each product at its worst on the held-out forecasts
    product  old error  new error  old total  new total
    annuity    100.00%      0.00%   +100.00%      0.00%

    Kept the new selection: the old one's worst error on the fitting forecasts isn't smaller.

    """
}

test "pensions count for as long as they're paid" {
  rows = [
    "D1,annuity,25,no,4000,45", "D2,annuity,27,no,8000,40", "D3,annuity,28,no,4000,37",
    "D4,annuity,29,no,8000,38",
  ]
  run = run_on_rows(rows)
  expect run.exit_code == 0
  expect run.stdout == """
    Old selection, by age band: 1 stand-in for 4 policies
    policy  product  age  smoker  amount  term  weight
    D1      annuity   25  no       4,000    45       4

    New selection, by payout shape: 1 stand-in for 4 policies
    policy  product  age  smoker  amount  term  weight
    D4      annuity   29  no       8,000    38       4

    Errors on the fitting forecasts
    forecast           old     new
    central         38.18%  32.35%
    short lives     43.48%  35.30%
    long lives      34.57%  30.35%
    many lapses     38.18%  32.35%
    high inflation  32.19%  27.28%
    worst           43.48%  35.30%

    Errors on the held-out forecasts, which weren't used for choosing
    forecast         old     new
    pandemic      38.17%  32.34%
    breakthrough  34.41%  31.13%
    few lapses    38.18%  32.35%
    deflation     45.03%  38.28%
    stagflation   31.18%  25.89%
    worst         45.03%  38.28%

    Each product at its worst on the held-out forecasts
    product  old error  new error  old total  new total
    annuity     45.03%     38.28%    -44.10%    +35.42%

    Kept the new selection: the old one's worst error on the fitting forecasts isn't smaller.

    """
}

test "the largest amount can grow for the longest time" {
  rows = ["A,annuity,0,no,1000000000,120", "B,annuity,1,no,900000000,119"]
  run = run_on_rows(rows, ["--stand-ins", "2"])
  expect run.exit_code == 0
  expect run.stdout == """
    Old selection, by age band: 1 stand-in for 2 policies
    policy  product  age  smoker         amount  term  weight
    A       annuity    0  no      1,000,000,000   120       2

    New selection, by payout shape: 2 stand-ins for 2 policies
    policy  product  age  smoker         amount  term  weight
    A       annuity    0  no      1,000,000,000   120       1
    B       annuity    1  no        900,000,000   119       1

    Errors on the fitting forecasts
    forecast            old    new
    central         100.00%  0.00%
    short lives       0.00%  0.00%
    long lives      100.00%  0.00%
    many lapses     100.00%  0.00%
    high inflation  100.00%  0.00%
    worst           100.00%  0.00%

    Errors on the held-out forecasts, which weren't used for choosing
    forecast          old    new
    pandemic      100.00%  0.00%
    breakthrough  100.00%  0.00%
    few lapses    100.00%  0.00%
    deflation     100.00%  0.00%
    stagflation     0.00%  0.00%
    worst         100.00%  0.00%

    Each product at its worst on the held-out forecasts
    product  old error  new error  old total  new total
    annuity    100.00%      0.00%    +15.64%      0.00%

    Kept the new selection: the old one's worst error on the fitting forecasts isn't smaller.

    """
}

test "each product's error is shown, though the portfolio's is smaller" {
  rows = [
    "T1,term,60,no,400000,2", "T2,term,61,no,350000,2", "T3,term,62,no,300000,2",
    "E1,endowment,40,no,5000,1", "E2,endowment,41,no,1000,2", "E3,endowment,42,no,2000,1",
  ]
  run = run_on_rows(rows)
  expect run.exit_code == 0
  expect run.stdout == """
    Old selection, by age band: 2 stand-ins for 6 policies
    policy  product    age  smoker   amount  term  weight
    T2      term        61  no      350,000     2       3
    E3      endowment   42  no        2,000     1       3

    New selection, by payout shape: 2 stand-ins for 6 policies
    policy  product    age  smoker   amount  term  weight
    T1      term        60  no      400,000     2       3
    E3      endowment   42  no        2,000     1       3

    Errors on the fitting forecasts
    forecast          old    new
    central         6.10%  2.83%
    short lives     5.05%  1.58%
    long lives      7.28%  4.22%
    many lapses     6.08%  2.82%
    high inflation  6.19%  2.92%
    worst           7.28%  4.22%

    Errors on the held-out forecasts, which weren't used for choosing
    forecast        old    new
    pandemic      4.07%  0.41%
    breakthrough  6.70%  3.53%
    few lapses    6.12%  2.83%
    deflation     6.02%  2.74%
    stagflation   5.74%  2.41%
    worst         6.70%  3.53%

    Each product at its worst on the held-out forecasts
    product    old error  new error  old total  new total
    term           0.59%      5.06%     +0.59%     +5.06%
    endowment     25.10%     25.10%    -25.10%    -25.10%

    Kept the new selection: the old one's worst error on the fitting forecasts isn't smaller.

    """
}

test "products are listed in their own order, and an exact total has no sign" {
  rows = ["N,annuity,0,no,1000000000,1", "T,term,20,yes,150000,60", "E,endowment,5,no,30000,60"]
  run = run_on_rows(rows, ["--members"])
  expect run.exit_code == 0
  expect run.stdout == """
    Each policy's stand-ins
    policy  old  new
    N       N    N
    T       T    T
    E       E    E

    Old selection, by age band: 3 stand-ins for 3 policies
    policy  product    age  smoker         amount  term  weight
    T       term        20  yes           150,000    60       1
    E       endowment    5  no             30,000    60       1
    N       annuity      0  no      1,000,000,000     1       1

    New selection, by payout shape: 3 stand-ins for 3 policies
    policy  product    age  smoker         amount  term  weight
    T       term        20  yes           150,000    60       1
    E       endowment    5  no             30,000    60       1
    N       annuity      0  no      1,000,000,000     1       1

    Errors on the fitting forecasts
    forecast          old    new
    central         0.00%  0.00%
    short lives     0.00%  0.00%
    long lives      0.00%  0.00%
    many lapses     0.00%  0.00%
    high inflation  0.00%  0.00%
    worst           0.00%  0.00%

    Errors on the held-out forecasts, which weren't used for choosing
    forecast        old    new
    pandemic      0.00%  0.00%
    breakthrough  0.00%  0.00%
    few lapses    0.00%  0.00%
    deflation     0.00%  0.00%
    stagflation   0.00%  0.00%
    worst         0.00%  0.00%

    Each product at its worst on the held-out forecasts
    product    old error  new error  old total  new total
    term           0.00%      0.00%      0.00%      0.00%
    endowment      0.00%      0.00%      0.00%      0.00%
    annuity        0.00%      0.00%      0.00%      0.00%

    Kept the new selection: the old one's worst error on the fitting forecasts isn't smaller.

    """
}

test "a product that pays nothing still has its row" {
  rows = [
    "N1,annuity,120,no,4000,1", "T1,term,30,no,100000,10", "T2,term,31,no,130000,10",
    "T3,term,33,yes,250000,10",
  ]
  run = run_on_rows(rows)
  expect run.exit_code == 0
  expect run.stdout == """
    Old selection, by age band: 2 stand-ins for 4 policies
    policy  product  age  smoker   amount  term  weight
    T2      term      31  no      130,000    10       3
    N1      annuity  120  no        4,000     1       1

    New selection, by payout shape: 2 stand-ins for 4 policies
    policy  product  age  smoker   amount  term  weight
    T2      term      31  no      130,000    10       3
    N1      annuity  120  no        4,000     1       1

    Errors on the fitting forecasts
    forecast           old     new
    central         50.46%  50.46%
    short lives     50.40%  50.40%
    long lives      50.51%  50.51%
    many lapses     50.44%  50.44%
    high inflation  50.46%  50.46%
    worst           50.51%  50.51%

    Errors on the held-out forecasts, which weren't used for choosing
    forecast         old     new
    pandemic      50.38%  50.38%
    breakthrough  50.49%  50.49%
    few lapses    50.48%  50.48%
    deflation     50.47%  50.47%
    stagflation   50.40%  50.40%
    worst         50.49%  50.49%

    Each product at its worst on the held-out forecasts
    product  old error  new error  old total  new total
    term        50.49%     50.49%    -50.49%    -50.49%
    annuity      0.00%      0.00%      0.00%      0.00%

    Kept the new selection: the old one's worst error on the fitting forecasts isn't smaller.

    """
}

test "the table of products is there when the old selection is kept" {
  rows = ["T1,term,30,no,200000,20", "T2,term,45,no,150000,15", "T3,term,60,yes,100000,10"]
  run = run_on_rows(rows, ["--stand-ins", "1"])
  expect run.exit_code == 0
  expect run.stdout == """
    Old selection, by age band: 3 stand-ins for 3 policies
    policy  product  age  smoker   amount  term  weight
    T1      term      30  no      200,000    20       1
    T2      term      45  no      150,000    15       1
    T3      term      60  yes     100,000    10       1

    New selection, by payout shape: 1 stand-in for 3 policies
    policy  product  age  smoker   amount  term  weight
    T2      term      45  no      150,000    15       3

    Errors on the fitting forecasts
    forecast          old     new
    central         0.00%  59.77%
    short lives     0.00%  59.55%
    long lives      0.00%  59.81%
    many lapses     0.00%  57.34%
    high inflation  0.00%  59.77%
    worst           0.00%  59.81%

    Errors on the held-out forecasts, which weren't used for choosing
    forecast        old     new
    pandemic      0.00%  58.66%
    breakthrough  0.00%  58.76%
    few lapses    0.00%  61.95%
    deflation     0.00%  60.46%
    stagflation   0.00%  56.21%
    worst         0.00%  61.95%

    Each product at its worst on the held-out forecasts
    product  old error  new error  old total  new total
    term         0.00%     61.95%      0.00%    -37.19%

    Kept the old selection: its worst error on the fitting forecasts is smaller.

    """
}

test "the new selection has fewer stand-ins than the old if that fits better" {
  rows = ["T1,term,39,no,100000,10", "T2,term,40,no,200000,10", "T3,term,41,no,300000,10"]
  run = run_on_rows(rows)
  expect run.exit_code == 0
  expect run.stdout == """
    Old selection, by age band: 2 stand-ins for 3 policies
    policy  product  age  smoker   amount  term  weight
    T1      term      39  no      100,000    10       1
    T2      term      40  no      200,000    10       2

    New selection, by payout shape: 1 stand-in for 3 policies
    policy  product  age  smoker   amount  term  weight
    T2      term      40  no      200,000    10       3

    Errors on the fitting forecasts
    forecast           old    new
    central         20.10%  2.71%
    short lives     20.09%  2.70%
    long lives      20.10%  2.71%
    many lapses     20.08%  2.69%
    high inflation  20.10%  2.71%
    worst           20.10%  2.71%

    Errors on the held-out forecasts, which weren't used for choosing
    forecast         old    new
    pandemic      20.07%  2.68%
    breakthrough  20.09%  2.70%
    few lapses    20.11%  2.72%
    deflation     20.10%  2.71%
    stagflation   20.07%  2.68%
    worst         20.11%  2.72%

    Each product at its worst on the held-out forecasts
    product  old error  new error  old total  new total
    term        20.11%      2.72%    -20.11%     -2.72%

    Kept the new selection: the old one's worst error on the fitting forecasts isn't smaller.

    """
}

test "a file's weights change nothing in the report" {
  file = "WEIGHT,{header}"
    + "900,A1,annuity,66,no,3000,1\n40,A2,annuity,67,yes,6500,2\n7,A3,annuity,69,no,5200,1\n"
  run = run_on_file(file)
  expect run.exit_code == 0 and run.stderr == [weight_warning]
  expect run.stdout == """
    Old selection, by age band: 1 stand-in for 3 policies
    policy  product  age  smoker  amount  term  weight
    A3      annuity   69  no       5,200     1       3

    New selection, by payout shape: 1 stand-in for 3 policies
    policy  product  age  smoker  amount  term  weight
    A3      annuity   69  no       5,200     1       3

    Errors on the fitting forecasts
    forecast           old     new
    central         19.20%  19.20%
    short lives     20.08%  20.08%
    long lives      18.51%  18.51%
    many lapses     19.20%  19.20%
    high inflation  20.03%  20.03%
    worst           20.08%  20.08%

    Errors on the held-out forecasts, which weren't used for choosing
    forecast         old     new
    pandemic      19.80%  19.80%
    breakthrough  19.13%  19.13%
    few lapses    19.20%  19.20%
    deflation     18.63%  18.63%
    stagflation   20.81%  20.81%
    worst         20.81%  20.81%

    Each product at its worst on the held-out forecasts
    product  old error  new error  old total  new total
    annuity     20.81%     20.81%    +20.44%    +20.44%

    Kept the new selection: the old one's worst error on the fitting forecasts isn't smaller.

    """
}
