// Command lines that are refused.
import ../legacy { Legacy }
import ../main { run_command, run_on_rows }
import ./samples { seven_policies }

test "a portfolio needs a policy" { expect run_command(["--policies", "0"]).is_refused() }

test "a file can't be mixed with options that make policies up" {
  expect run_on_rows(["a,term,40,no,1000,10"], [each("--policies", "--seed"), "5"]).is_refused()
}

test "each product needs a stand-in" {
  run = run_command(["--policies", "50", "--stand-ins", "2"])
  expect run.is_refused()
  expect run.stderr == ["standins: --stand-ins must be at least 3, one for each product"]
}

test "the CSV needs a row for each product" {
  run = run_on_rows(seven_policies, ["--csv", "--stand-ins", "2"])
  expect run.is_refused()
  expect run.stderr == ["standins: --stand-ins must be at least 3, one for each product"]
}

test "--csv is refused with --members" {
  run = run_on_rows(seven_policies, ["--csv", "--members"])
  expect run.is_refused()
  expect run.stderr.any(line => line.contains("--csv doesn't go with --members"))
}

test "a wrong --within is refused before anything is projected, with each missing product" {
  (within, message) = each(
    ("-5", "takes percentages from 0 to 100, in digits, with at most two decimals"),
    ("", "takes percentages from 0 to 100, in digits, with at most two decimals"),
    ("endowment=5", "must name every product in the portfolio (missing: term, annuity)"),
    ("term=5,endowment=5,anuity=5", "names something that isn't a product (missing: annuity)"),
  )
  run = run_command(["--policies", "50", "--within", within])
  expect run.is_refused()
  expect run.stderr == ["standins: --within {message}"]
  expect Legacy.project never called
}

test "a list that leaves out a product is refused, and so is a third decimal" {
  rows = [
    "T1,term,40,no,200000,20", "T2,term,42,no,260000,20", "T3,term,44,no,190000,20",
    "A1,annuity,66,no,4000,1", "A2,annuity,67,no,5200,1", "A3,annuity,69,no,5000,1",
  ]
  (within, named) = each(("term=5,endowment=5", "annuity"), ("2.125", "--within"))
  run = run_on_rows(rows, ["--within", within])
  expect run.is_refused()
  expect run.stderr.size == 1 and run.stderr[0].contains(named)
}
