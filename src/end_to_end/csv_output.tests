// What --csv prints, and the errors that come with it. The CSVs for rows that the real module
// projects are the owner's.
import ../forecast { Forecast }
import ../legacy { Legacy }
import ../main { run_command, run_on_file, run_on_rows }
import ./samples {
  csv_header, fitting_forecasts, misleading, old_has_two, one_tells, seven_policies,
}

test "--csv prints the kept selection of made-up policies" with Legacy = misleading() {
  run = run_command(["--policies", "3", "--csv"])
  expect run.exit_code == 0
  expect run.stderr == ["standins: term is out by up to 0.00% on the fitting forecasts"]
  expect run.stdout == "{csv_header}P1,term,40,no,1000,10,3\n"
  expect Legacy.project.calls.size == fitting_forecasts.size
}

test "--csv prints the old selection if it's kept" with Legacy = old_has_two() {
  ceiling = each<List<Str>>(["--stand-ins", "2"], [])
  run = run_command(["--policies", "3", "--csv", "--within", "100"] + ceiling)
  expect run.exit_code == 0
  expect run.stdout == "{csv_header}P0,term,40,no,1000,10,2\nP2,term,40,no,1000,10,1\n"
}

test "the CSV's rows are in the portfolio's order" {
  run = run_on_rows(seven_policies, ["--csv", "--stand-ins", "3"])
  expect run.exit_code == 0
  expect run.stdout == """
    id,product,age,smoker,amount,term,weight
    E1,endowment,34,no,27000,10,1
    A2,annuity,71,no,5200,1,3
    T3,term,45,no,275000,20,3

    """
}

test "the CSV has each id as it was read, and quotes only those that need it" {
  file = "term,branch,amount,smoker,age,product,id\n"
    + "1,north,5200,yes,69,annuity,\"Lee, A\"\n"
    + "20,north,1000000000,no,44,term,\"the \"\"big\"\" one\"\n"
    + "120,south,1,no,0,endowment,=1+2\n"
    + "\n"
    + "5,south, 150000 ,yes,30,term, 007 \n"
    + "2,east,12000,no,80,annuity,\"two\nlines\"\n"
    + "10,east,28000,yes,52,endowment,\"Zo\u{eb} B\"\n"
  run = run_on_file(file, ["--csv", "--stand-ins", "6"])
  expect run.exit_code == 0
  expect run.stdout == """
    id,product,age,smoker,amount,term,weight
    "Lee, A",annuity,69,yes,5200,1,1
    "the ""big"" one",term,44,no,1000000000,20,1
    =1+2,endowment,0,no,1,120,1
    007,term,30,yes,150000,5,1
    "two
    lines",annuity,80,no,12000,2,1
    Zo\u{eb} B,endowment,52,yes,28000,10,1

    """
}

// With tolerances

test "--csv works with one tolerance" {
  rows = [
    "T1,term,31,no,100000,10", "T2,term,32,no,110000,10", "T3,term,33,no,120000,10",
    "T4,term,41,no,90000,10",
  ]
  run = run_on_rows(rows, ["--csv", "--within", "50"])
  expect run.exit_code == 0
  expect run.stdout == """
    id,product,age,smoker,amount,term,weight
    T2,term,32,no,110000,10,3
    T4,term,41,no,90000,10,1

    """
}

test "--csv works with a tolerance for each product" {
  rows = [
    "A1,annuity,66,no,4000,1", "A2,annuity,66,no,5000,1", "A3,annuity,66,no,6100,1",
    "E1,endowment,40,no,30000,5", "E2,endowment,41,no,30000,20",
  ]
  run = run_on_rows(rows, ["--csv", "--within", "annuity=1,endowment=0"])
  expect run.exit_code == 0
  expect run.stdout == """
    id,product,age,smoker,amount,term,weight
    A2,annuity,66,no,5000,1,3
    E1,endowment,40,no,30000,5,1
    E2,endowment,41,no,30000,20,1

    """
}

test "a selection that's over a tolerance gets the whole CSV, and exit code 4" {
  rows = ["T1,term,40,no,100000,10", "T2,term,42,no,200000,12", "T3,term,44,yes,160000,15"]
  run = run_on_rows(rows, ["--csv", "--within", "1", "--stand-ins", "1"])
  expect run.exit_code == 4
  expect run.stdout == """
    id,product,age,smoker,amount,term,weight
    T2,term,42,no,200000,12,3

    """
}

// When the old selection has more than --stand-ins allows

test "--csv is refused if the kept selection has one stand-in too many"
    with Legacy = old_has_two() {
  within = each<List<Str>>(["--within", "5"], [])
  run = run_command(["--policies", "3", "--csv", "--stand-ins", "1"] + within)
  expect run.is_refused()
  expect run.stderr == [
    "standins: --stand-ins allows 1, but the old selection has 2, "
      + "and is kept because it fits better than the new one",
  ]
}

test "a file's old selection can be too large for --csv, as a made-up one's can" {
  rows = [
    "T1,term,31,no,100000,10", "T2,term,32,no,110000,10", "T3,term,33,no,120000,10",
    "T4,term,41,no,90000,10",
  ]
  run = run_on_rows(rows, ["--csv", "--stand-ins", "1"])
  expect run.is_refused()
  expect run.stderr.size == 1 and run.stderr[0].contains("the old selection has 2")
}

test "a selection that's too large for --csv is refused even if it's over a tolerance" {
  arguments = ["--policies", "20", "--within", "0", "--stand-ins", "3"]
  expect run_command(arguments + ["--csv"]).is_refused()

  reported = run_command(arguments)
  expect reported.exit_code == 4 and not reported.stdout.is_empty()
}

test "an old selection that's too large doesn't stop --csv if it loses"
    with Legacy = one_tells(:central, rows: [[10], [20], [30]], by_age: [0, 0, 2]) {
  run = run_command(["--policies", "3", "--csv", "--stand-ins", "1"])
  expect run.exit_code == 0 and run.stdout == "{csv_header}P1,term,40,no,1000,10,3\n"
}

test "a CSV that four stand-ins allow isn't refused with five" {
  run = run_command(["--policies", "20", "--seed", "2", "--csv", "--stand-ins", each("4", "5")])
  expect run.exit_code == 0
  expect run.stdout.split('\n').count() == 6  // The header, four rows, and the end of the last.
}

// The errors on standard error

test "a CSV comes with each product's own error" {
  rows = [
    "T1,term,38,no,180000,20", "T2,term,45,no,165000,20", "T3,term,45,no,275000,20",
    "E1,endowment,41,no,30000,5", "E2,endowment,42,no,24000,12", "E3,endowment,43,no,41000,12",
  ]
  run = run_on_rows(rows, ["--csv", "--stand-ins", "2"])
  expect run.exit_code == 0
  expect run.stdout == "{csv_header}T2,term,45,no,165000,20,3\nE2,endowment,42,no,24000,12,3\n"
  expect run.stderr == [
    "standins: term is out by up to 8.80% on the fitting forecasts",
    "standins: endowment is out by up to 47.65% on the fitting forecasts",
  ]
}

test "a product that's over its tolerance is told apart" {
  rows = ["A1,annuity,65,no,4000,1", "A2,annuity,67,no,5000,3", "A3,annuity,69,yes,9000,1"]
  run = run_on_rows(rows, ["--csv", "--within", "2.5", "--stand-ins", "1"])
  expect run.exit_code == 4 and run.stdout == "{csv_header}A2,annuity,67,no,5000,3,3\n"
  expect run.stderr == [
    "standins: annuity is out by up to 22.19% on the fitting forecasts, over its tolerance of 2.50%",
  ]
}

test "of two products, only the one that's over its own tolerance is said to be" {
  rows = [
    "T1,term,40,no,100000,10", "T2,term,43,no,250000,15", "A1,annuity,66,no,4000,1",
    "A2,annuity,68,no,5000,1",
  ]
  run = run_on_rows(rows, ["--csv", "--within", "term=65,annuity=2", "--stand-ins", "3"])
  expect run.exit_code == 4
  expect run.stdout == """
    id,product,age,smoker,amount,term,weight
    T1,term,40,no,100000,10,2
    A1,annuity,66,no,4000,1,1
    A2,annuity,68,no,5000,1,1

    """
  expect run.stderr == [
    "standins: term is out by up to 67.97% on the fitting forecasts, over its tolerance of 65.00%",
    "standins: annuity is out by up to 0.00% on the fitting forecasts",
  ]
}

test "any one fitting forecast shows in the error that comes with a CSV, and no held-out one does" {
  forecast = each(Forecast.all)
  error = if fitting_forecasts.has(forecast) { "66.67%" } else { "0.00%" }
  with Legacy = one_tells(forecast, rows: [[10], [10], [70]], by_age: [0, 0, 0]) {
    run = run_command(["--policies", "3", "--csv"])
    expect run.exit_code == 0
    expect run.stderr == ["standins: term is out by up to {error} on the fitting forecasts"]
  }
}

test "the error that comes with a CSV is the old selection's if that's kept"
    with Legacy = old_has_two() {
  run = run_command(["--policies", "3", "--csv", "--within", "100"])
  expect run.exit_code == 0
  expect run.stderr == ["standins: term is out by up to 0.00% on the fitting forecasts"]
}
