// How many stand-ins there are, which selection is kept, and which forecasts have a say.
import ../forecast { Forecast }
import ../legacy { Legacy }
import ../main { run_command }
import ./samples { fitting_forecasts, old_has_two, one_tells }

test "the new selection has no more stand-ins than the old, and beats it on made-up policies" {
  run = run_command(["--policies", "300"])
  expect run.exit_code == 0
  expect run.stdout.starts_with("Old selection, by age band: 23 stand-ins for 300 policies\n")
  expect run.stdout.contains("\nNew selection, by payout shape: 21 stand-ins for 300 policies\n")
  expect run.stdout.contains("\nKept the new selection")
}

test "the old selection is kept when the new one has too few stand-ins to match it" {
  run = run_command(["--policies", "20", "--stand-ins", "3"])
  expect run.exit_code == 0
  expect run.stdout.contains("\nNew selection, by payout shape: 3 stand-ins for 20 policies\n")
  expect run.stdout.contains("\nKept the old selection")
}

test "the default portfolio fits no worse with 26 stand-ins than with 25" {
  run = run_command(["--stand-ins", each("25", "26")])
  expect run.exit_code == 0
  expect run.stdout.contains("  4.95%\n\nErrors on the held-out forecasts")
}

test "any one fitting forecast can decide the new stand-in, and no held-out one can" {
  forecast = each(Forecast.all)
  stand_in = if fitting_forecasts.has(forecast) { "P1" } else { "P0" }
  with Legacy = one_tells(forecast, rows: [[10], [20], [30]], by_age: [2, 2, 2]) {
    run = run_command(["--policies", "3", "--members"])
    expect run.exit_code == 0 and run.stdout.contains("\nP2      P2   {stand_in}\n")
  }
}

test "any one fitting forecast can keep the old selection, and no held-out one can" {
  forecast = each(Forecast.all)
  kept = if fitting_forecasts.has(forecast) { "old" } else { "new" }
  with Legacy = one_tells(forecast, rows: [[10], [10], [70]], by_age: [0, 0, 2]) {
    run = run_command(["--policies", "3", "--stand-ins", "1"])
    expect run.exit_code == 0 and run.stdout.contains("\nKept the {kept} selection")
  }
}

// With --within

test "one fitting forecast can call for more stand-ins, and a held-out one is only reported" {
  forecast = each(Forecast.all)
  (row, last) = if fitting_forecasts.has(forecast) {
    ("2      5.00%    0.00%     0.00%", "Within tolerance on the held-out forecasts.")
  } else {
    ("1      5.00%    0.00%    66.67%", "Over tolerance on the held-out forecasts: term.")
  }

  with Legacy = one_tells(forecast, rows: [[10], [10], [70]], by_age: [0, 0, 0]) {
    run = run_command(["--policies", "3", "--within", "5"])
    expect run.exit_code == 0
    expect run.stdout.ends_with(" {row}\n\nWithin tolerance on the fitting forecasts.\n{last}\n")
  }
}

test "under a ceiling, any one fitting forecast can make the exit code 4, and no held-out one can" {
  forecast = each(Forecast.all)
  with Legacy = one_tells(forecast, rows: [[10], [10], [70]], by_age: [0, 0, 0]) {
    run = run_command(["--policies", "3", "--within", "5", "--stand-ins", "1"])
    expect run.exit_code == if fitting_forecasts.has(forecast) { 4 } else { 0 }
  }
}

test "the exit code goes by the kept selection, even if the new one is over"
    with Legacy = old_has_two() {
  run = run_command(["--policies", "3", "--within", "5", "--stand-ins", "1"])
  expect run.exit_code == 0
  expect run.stdout.contains("\nterm             2      5.00%    0.00%     0.00%\n")
}
