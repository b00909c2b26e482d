// Runs in which the Python module fails, or gives a wrong answer.
import glue
import ../helpers { portfolio_of, projection_of }
import ../legacy { Legacy }
import ../main { run_command }

test "a wrong answer from Python ends the run" {
  Legacy.group_by_age_band.answer_next([0, 2])
  run = run_command(["--policies", "2"])
  expect run.exit_code == 1 and run.stdout == ""
  expect run.stderr
    == ["standins: the Python module didn't give each policy a stand-in of its own product"]
}

test "so does an answer for the wrong number of policies" {
  if each(true, false) {
    Legacy.make_up_policies.answer_next(portfolio_of([:term, :term, :term]))
  } else {
    Legacy.project.answer_next(projection_of([[1], [1], [1]]).payouts)
  }

  run = run_command(["--policies", "2"])
  expect run.exit_code == 1 and run.stdout == ""
  expect run.stderr == ["standins: the Python module returned the wrong number of policies"]
}

// A run on made-up policies calls Python for them, for the age bands, and for each forecast.
const python_calls = 12

test "an exception in any call of Python ends the run, with no report" {
  failure = glue.LibraryError { message: "ValueError: boom" }
  match each(0..python_calls) {
    0 => Legacy.make_up_policies.answer_next(failure)
    1 => Legacy.group_by_age_band.answer_next(failure)
    call => {
      for _ in 2..call { Legacy.project.answer_next(projection_of([[1]]).payouts) }
      Legacy.project.answer_next(failure)
    }
  }

  run = run_command(["--policies", "1"])
  expect run.exit_code == 1 and run.stdout == ""
  expect run.stderr == [`standins: the Python module failed: "ValueError: boom"`]
}
