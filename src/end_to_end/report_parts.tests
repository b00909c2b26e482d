// Single parts of the report.
import ../forecast { Forecast }
import ../helpers { portfolio_of, projection_of }
import ../legacy { Legacy }
import ../main { run_command, run_on_rows }
import ./samples { fitting_forecasts, misleading, one_tells, seven_policies }

test "--members lists each policy's stand-ins first" with Legacy = misleading() {
  run = run_command(["--policies", "3", "--members"])
  expect run.exit_code == 0
  expect run.stdout.starts_with("""
    Each policy's stand-ins
    policy  old  new
    P0      P0   P1
    P1      P0   P1
    P2      P0   P1

    Old selection
    """)
}

test "any one held-out forecast shows in the table of products, and no fitting one does" {
  forecast = each(Forecast.all)
  row = if fitting_forecasts.has(forecast) {
    "term         0.00%      0.00%      0.00%      0.00%"
  } else {
    "term        50.00%     50.00%    +50.00%    -50.00%"
  }

  with Legacy = one_tells(forecast, rows: [[10], [20], [30]], by_age: [2, 2, 2]) {
    run = run_command(["--policies", "3"])
    expect run.exit_code == 0 and run.stdout.contains("new total\n{row}\n\nKept the ")
  }
}

test "of two totals that are as far from zero, the earlier forecast's is shown" {
  Legacy.make_up_policies.answer_next(portfolio_of([:term, :term]))
  high = projection_of([[30], [10]]).payouts
  low = projection_of([[10], [30]]).payouts
  (first, rest, shown) = each((high, low, "+50.00%"), (low, high, "-50.00%"))
  for _ in 0..5 {
    Legacy.project.answer_next(projection_of([[1], [1]]).payouts)
  }

  Legacy.project.answer_next(first)
  for _ in 0..4 { Legacy.project.answer_next(rest) }
  run = run_command(["--policies", "2"])
  expect run.exit_code == 0
  expect run.stdout.contains("\nterm        50.00%     50.00%    {shown}    {shown}\n")
}

test "a report comes with nothing on standard error" {
  run = run_on_rows(seven_policies)
  expect run.exit_code == 0 and run.stderr.is_empty()
}
