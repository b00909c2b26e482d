// standins [OPTIONS]
//
// Reads the command line, asks the other modules for both selections, and prints the report.
import cli
import glue
import io
import ./choice
import ./legacy
import ./report

type Count = Int where it >= 1

// Picks a few weighted policies that reproduce a portfolio's projected payouts.
data Options {
  policies: Count = 2000,  // how many policies to make up
  seed: u64 = 1,           // which made-up portfolio to use
  stand_ins: Count?,       // the most that the new selection may have, if not as many as the old
}

Options is cli.Cli {
  policies as "--policies N", seed as "--seed N", stand_ins as "--stand-ins N"
}

type TooFewStandIns { products: Size }

fn run(options: Options) -> Text {
  policies = legacy.made_up_portfolio(options.policies, options.seed)
  products = Set.of(policies.map(policy => policy.product)).size
  if options.stand_ins is some(asked) and asked < products { fail TooFewStandIns { products } }

  by_age = legacy.age_band_selection(policies)
  fitting = legacy.project_all(policies, :fitting)
  decided = choice.choose(policies, by_age, fitting, options.stand_ins else by_age.stand_ins.size)
  report.summary(policies, decided, fitting, legacy.project_all(policies, :held_out))
}

fn main() -> u8 {
  options = cli.read<Options>("standins") catch e { return cli.report(e) }
  output = run(options) catch e {
    return match e {
      TooFewStandIns(needed) => io.report(
        2,
        "standins: --stand-ins must be at least {needed.products}, one for each product",
      )
      legacy.WrongAnswer(answer) => io.report(1, "standins: the Python module {answer.message}")
      glue.LibraryError(failure) => io.report(1, "standins: the Python module failed: {failure}")
    }
  }

  io.write_stdout(output) catch e { return io.report(3, "standins: output was lost: {e}") }
  0
}
