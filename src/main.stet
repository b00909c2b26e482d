// standins [OPTIONS]
//
// Reads the command line, asks the other modules for a selection, and prints it.
import cli
import glue
import io
import ./legacy
import ./report

type Count = Size where it >= 1, "must be at least 1"

// Picks a few weighted policies that reproduce a portfolio's projected payouts.
data Options {
  policies: Count = 2000,  // how many policies to make up
  seed: u64 = 1,           // which made-up portfolio to use
}

Options is cli.Cli { policies as "--policies N", seed as "--seed N" }

fn run(options: Options) -> Text {
  policies = legacy.made_up_portfolio(options.policies, options.seed)
  report.stand_in_table("Old selection, by age band", policies, legacy.age_band_selection(policies))
}

fn main() -> u8 {
  options = cli.read<Options>("standins") catch e { return cli.report(e) }
  output = run(options) catch e {
    return match e {
      legacy.WrongAnswer(answer) => io.report(1, "standins: the Python module {answer.message}")
      glue.LibraryError(failure) => io.report(1, "standins: the Python module failed: {failure}")
    }
  }

  io.write_stdout(output) catch e { return io.report(3, "standins: output was lost: {e}") }
  0
}
