// These tests run the real main, with the real Python module unless they name a fake.
import system { FakeDisk, FakeEnv, FakeLog, FakeStdout }
import ./forecast { Basis, Cents, Forecast, Payouts }
import ./helpers { portfolio_of, projection_of }
import ./legacy { Legacy }
import ./policy { Policy }

with Env = FakeEnv.new(),
  Fs, Disk = FakeDisk.new(),
  Log = FakeLog.new(),
  Stdout, Console = FakeStdout.new()

test "the new selection has as many stand-ins as the old, and beats it on made-up policies" {
  Env.arguments = ["--policies", "300"]
  expect main() == 0
  expect Stdout.out.starts_with("Old selection, by age band: 23 stand-ins for 300 policies\n")
  expect Stdout.out.contains("\nNew selection, by payout shape: 23 stand-ins for 300 policies\n")
  expect Stdout.out.contains("\nKept the new selection")
}

test "the old selection is kept when the new one has too few stand-ins to match it" {
  Env.arguments = ["--policies", "20", "--stand-ins", "3"]
  expect main() == 0
  expect Stdout.out.contains("\nNew selection, by payout shape: 3 stand-ins for 20 policies\n")
  expect Stdout.out.contains("\nKept the old selection")
}

test "a portfolio needs a policy" {
  Env.arguments = ["--policies", "0"]
  expect main() == 2 and Stdout.out == ""
}

test "each product needs a stand-in" {
  Env.arguments = ["--policies", "50", "--stand-ins", "2"]
  expect main() == 2 and Stdout.out == ""
  expect Log.lines == ["standins: --stand-ins must be at least 3, one for each product"]
}

test "a wrong answer from Python ends the run" {
  Env.arguments = ["--policies", "2"]
  Legacy.group_by_age_band.answer_next([0, 2])
  expect main() == 1 and Stdout.out == ""
  expect Log.lines
    == ["standins: the Python module didn't give each policy a stand-in of its own product"]
}

test "so does an answer for the wrong number of policies" {
  Env.arguments = ["--policies", "2"]
  if each(true, false) {
    Legacy.make_up_policies.answer_next(portfolio_of([:term, :term, :term]))
  } else {
    Legacy.project.answer_next(projection_of([[1], [1], [1]]).payouts)
  }

  expect main() == 1 and Stdout.out == ""
  expect Log.lines == ["standins: the Python module returned the wrong number of policies"]
}

// A run on made-up policies calls Python for them, for the age bands, and for each forecast.
const python_calls = 12

test "an exception in any call of Python ends the run, with no report" {
  Env.arguments = ["--policies", "1"]
  failure = glue.LibraryError { message: "ValueError: boom" }
  match each(0..python_calls) {
    0 => Legacy.make_up_policies.answer_next(failure)
    1 => Legacy.group_by_age_band.answer_next(failure)
    call => {
      for _ in 2..call { Legacy.project.answer_next(projection_of([[1]]).payouts) }
      Legacy.project.answer_next(failure)
    }
  }

  expect main() == 1 and Stdout.out == ""
  expect Log.lines == [`standins: the Python module failed: "ValueError: boom"`]
}

const header = "id,product,age,smoker,amount,term\n"

test "a portfolio can come from a file" {
  Fs.files["in"] = concat([header, "b,annuity,70,no,50,1\na,term,40,yes,1000,10\n"])
  Env.arguments = ["in"]
  expect main() == 0
  expect Stdout.out.contains("\na       term      40  yes      1,000    10       1\n")
}

test "annuities that only start in year 55 are told apart" {
  Fs.files["in"] = concat([header, "A,annuity,10,no,100000,55\nB,annuity,11,no,5,55\n"])
  Env.arguments = ["in", "--stand-ins", "2"]
  expect main() == 0
  expect Stdout.out.contains("\nNew selection, by payout shape: 2 stand-ins for 2 policies\n")
  expect Stdout.out.contains("\nworst           100.00%  0.00%\n")
  expect Stdout.out.contains("\nworst         100.00%  0.00%\n")
}

test "a file that's missing or wrong is refused" {
  Fs.files["twice"] = concat([header, "a,term,40,no,1000,10\na,term,40,no,1000,10\n"])
  Fs.files["old"] = concat([header, "a,term,121,no,1000,10\n"])
  Fs.files["empty"] = concat([header])
  (name, message) = each(
    ("empty", "there are no policies"),
    ("missing", "no such file"),
    ("twice", "line 3: the id a is already taken"),
    ("old", "line 2"),
  )
  Env.arguments = [name]
  expect main() == 2 and Stdout.out == ""
  expect Log.lines.size == 1 and Log.lines[0].contains(message)
}

test "a file can't be mixed with options that make policies up" {
  Fs.files["in"] = concat([header, "a,term,40,no,1000,10\n"])
  Env.arguments = ["in", each("--policies", "--seed"), "5"]
  expect main() == 2 and Stdout.out == ""
}

// Three policies, of which the second is typical in the fitting forecasts. The first, which is the
// old stand-in, is typical in the held-out ones.
type Misleading {}

Misleading is Legacy {
  fn make_up_policies(self, _count: Int, _seed: u64) -> List<Policy> {
    portfolio_of([:term, :term, :term])
  }

  fn project(self, _policies: [Policy], basis: Basis, _year_count: Size) -> List<Payouts> {
    is_fitting = Forecast.all.any(each => each.basis() == basis and each.purpose == :fitting)
    projection_of(if is_fitting { [[10], [20], [30]] } else { [[50], [0], [100]] }).payouts
  }

  fn group_by_age_band(self, _policies: [Policy]) -> List<Size> { [0, 0, 0] }
}

test "held-out errors are printed, and change nothing" with Legacy = Misleading {} {
  Env.arguments = ["--policies", "3"]
  expect main() == 0
  expect Stdout.out == """
    Old selection, by age band: 1 stand-in for 3 policies
    policy  product  age  smoker  amount  term  weight
    P0      term      40  no       1,000    10       3

    New selection, by payout shape: 1 stand-in for 3 policies
    policy  product  age  smoker  amount  term  weight
    P1      term      40  no       1,000    10       3

    Errors on the fitting forecasts
    forecast           old    new
    central         50.00%  0.00%
    short lives     50.00%  0.00%
    long lives      50.00%  0.00%
    many lapses     50.00%  0.00%
    high inflation  50.00%  0.00%
    worst           50.00%  0.00%

    Errors on the held-out forecasts, which weren't used for choosing
    forecast        old      new
    pandemic      0.00%  100.00%
    breakthrough  0.00%  100.00%
    few lapses    0.00%  100.00%
    deflation     0.00%  100.00%
    stagflation   0.00%  100.00%
    worst         0.00%  100.00%

    Each product at its worst on the held-out forecasts
    product  old error  new error  old total  new total
    term         0.00%    100.00%      0.00%   -100.00%

    Kept the new selection: the old one's worst error on the fitting forecasts isn't smaller.

    """
}

test "--members lists each policy's stand-ins first" with Legacy = Misleading {} {
  Env.arguments = ["--policies", "3", "--members"]
  expect main() == 0
  expect Stdout.out.starts_with("""
    Each policy's stand-ins
    policy  old  new
    P0      P0   P1
    P1      P0   P1
    P2      P0   P1

    Old selection
    """)
}

// Three policies that pay alike under every forecast but one.
type OneTells { forecast: Forecast, rows: List<List<Cents>>, by_age: List<Size> }

OneTells is Legacy {
  fn make_up_policies(self, _count: Int, _seed: u64) -> List<Policy> {
    portfolio_of([:term, :term, :term])
  }

  fn project(self, _policies: [Policy], basis: Basis, _year_count: Size) -> List<Payouts> {
    projection_of(if basis == @forecast.basis() { @rows } else { [[10], [10], [10]] }).payouts
  }

  fn group_by_age_band(self, _policies: [Policy]) -> List<Size> { @by_age }
}

const fitting_forecasts: List<Forecast> = [
  :central,
  :short_lives,
  :long_lives,
  :many_lapses,
  :high_inflation,
]

test "any one fitting forecast can decide the new stand-in, and no held-out one can" {
  forecast = each(Forecast.all)
  Env.arguments = ["--policies", "3", "--members"]
  with Legacy = OneTells { forecast, rows: [[10], [20], [30]], by_age: [2, 2, 2] } {
    expect main() == 0
  }

  stand_in = if fitting_forecasts.has(forecast) { "P1" } else { "P0" }
  expect Stdout.out.contains("\nP2      P2   {stand_in}\n")
}

test "any one fitting forecast can keep the old selection, and no held-out one can" {
  forecast = each(Forecast.all)
  Env.arguments = ["--policies", "3", "--stand-ins", "1"]
  with Legacy = OneTells { forecast, rows: [[10], [10], [70]], by_age: [0, 0, 2] } {
    expect main() == 0
  }

  kept = if fitting_forecasts.has(forecast) { "old" } else { "new" }
  expect Stdout.out.contains("\nKept the {kept} selection")
}

test "any one held-out forecast shows in the table of products, and no fitting one does" {
  forecast = each(Forecast.all)
  Env.arguments = ["--policies", "3"]
  with Legacy = OneTells { forecast, rows: [[10], [20], [30]], by_age: [2, 2, 2] } {
    expect main() == 0
  }

  row = if fitting_forecasts.has(forecast) {
    "term         0.00%      0.00%      0.00%      0.00%"
  } else {
    "term        50.00%     50.00%    +50.00%    -50.00%"
  }

  expect Stdout.out.contains("new total\n{row}\n\nKept the ")
}
