// standins [OPTIONS] [FILE]
//
// Reads the command line, asks the other modules for both selections, and prints the report or the
// CSV.
import cli
import glue
import io
import system
import ./accuracy { true_worst }
import ./choice { Choice, Goal }
import ./export
import ./forecast { is_full_set }
import ./legacy
import ./policy { Policy, Product }
import ./portfolio
import ./report
import ./tolerance { Tolerances }

// The choice is made once, from Python's own selection and from its projections of the same
// policies under all the fitting forecasts.
claim before choice.choose(policies, by_age, fitting, _) {
  choice.choose never called
    and legacy.age_band_selection(policies) returned by_age
    and legacy.project_all(policies, :fitting) returned fitting
    and is_full_set(fitting, :fitting)
}

// Nothing is projected under a held-out forecast until the choice has been made.
claim before legacy.project(_, forecast) {
  forecast.purpose == :fitting or choice.choose returned _
}

claim never uses legacy.Legacy.project except [legacy.project]

// Python is only called by the three functions that check its answers and pass on its failures.
claim never uses legacy.Legacy except [
  legacy.made_up_portfolio,
  legacy.age_band_selection,
  legacy.project,
]

// The report is of that choice, and of the same policies under every forecast.
claim before report.summary(policies, decided, fitting, held_out, _) {
  choice.choose(policies: policies, fitting: fitting) returned decided
    and legacy.project_all(policies, :held_out) returned held_out
    and is_full_set(held_out, :held_out)
}

// However it came about, what's reported as kept never fits worse than the old selection did.
claim before report.summary(policies, decided, fitting, _, _) {
  legacy.age_band_selection(policies) returned decided.by_age
    and is_full_set(fitting, :fitting)
    and true_worst(fitting, decided.kept().stand_ins)
      <= true_worst(fitting, decided.by_age.stand_ins)
}

// The CSV is of the selection that was kept, and of the policies that it was chosen from. So its
// weights add up to their number, and it never fits worse than the old selection did.
claim before export.as_csv(policies, selection) {
  any choice.choose(chosen_from, by_age, fitting, _) returned decided {
    chosen_from == policies
      and selection == decided.kept()
      and selection.stand_ins.sum(listed => listed.weight) == policies.size
      and true_worst(fitting, selection.stand_ins) <= true_worst(fitting, by_age.stand_ins)
  }
}

// The errors given with a CSV are of its own selection and policies, on all the fitting forecasts.
claim before report.product_errors(selection, fitting, _) {
  is_full_set(fitting, :fitting) and any export.as_csv(policies, exported) returned _ {
    exported == selection and legacy.project_all(policies, :fitting) returned fitting
  }
}

type Count = Int where it >= 1

// Picks a few weighted policies that reproduce a portfolio's projected payouts.
data Options {
  file: cli.File?,   // a CSV of id, product, age, smoker, amount and term
  policies: Count?,  // with no FILE, how many policies to make up, if not 2000
  seed: u64?,        // with no FILE, which made-up portfolio to use, if not 1
  // the most that the new selection may have, if not as many as the old, or as --within needs
  stand_ins: Count?,
  within: Text?,  // find few stand-ins within this percentage, as in 5 or term=2,annuity=1.5
  members: Bool,  // also list every policy with its stand-ins
  csv: Bool,      // in place of the report, print the kept selection as a CSV
}
  where file is none or (policies is none and seed is none),
    "--policies and --seed don't go with a FILE",
    not (csv and members), "--csv doesn't go with --members"

Options is cli.Cli {
  file as "FILE",
  policies as "--policies N",
  seed as "--seed N",
  stand_ins as "--stand-ins N",
  within as "--within PERCENT"
}

type BadInput { message: Text }

fn read_portfolio(file: cli.File, edit warnings: List<Text>) -> List<Policy> {
  text = io.read_text(file.path()) catch e { fail BadInput { message: "{e.unquoted()}" } }
  {
    if portfolio.has_weight_column(text) {
      warnings.push("the weight column is ignored, so each row counts as one policy")
    }

    portfolio.parse(text)
  } catch e {
    fail BadInput { message: "{file}: {e}" }
  }
}

fn read_tolerances(text: Str, products: [Product]) -> Tolerances {
  tolerance.parse(text, products) catch e { fail BadInput { message: "--within {e.message()}" } }
}

// The new selection is made to fit under the ceiling, but the old one may be kept in spite of it.
fn kept_as_csv(policies: [Policy], decided: Choice, ceiling: Count?) -> Text {
  // It's only refused if it has to be.
  claim fails == (ceiling is some(allowed) and decided.kept().stand_ins.size > allowed)

  size = decided.kept().stand_ins.size
  if ceiling is some(allowed) and size > allowed {
    if not decided.keeps_old { panic("the search keeps to --stand-ins") }
    fail BadInput {
      message: "--stand-ins allows {allowed}, but the old selection has {size}, "
        + "and is kept because it fits better than the new one",
    }
  }

  export.as_csv(policies, decided.kept())
}

data Output {
  text: Text,
  warnings: List<Text>,  // for standard error, once the text has been written
  is_over: Bool,         // whether the kept selection is over a tolerance on the fitting forecasts
}

fn run(options: Options) -> Output {
  // The report is of all the policies that were read or made up, and --members is of the same.
  claim before report.summary(policies, _, _, _, _) {
    portfolio.parse returned policies or legacy.made_up_portfolio returned policies
  }

  claim before report.member_table(policies, decided) { report.summary(policies, decided) called }

  // So is the CSV.
  claim before export.as_csv(policies, _) {
    portfolio.parse returned policies or legacy.made_up_portfolio returned policies
  }

  // With --csv, the output is the CSV and nothing else, with no more stand-ins than were allowed.
  claim if succeeds and options.csv {
    any export.as_csv(_, selection) returned text {
      result.text == text
        and if options.stand_ins is some(allowed) { selection.stand_ins.size <= allowed }
    }
  }

  // Its products' errors are the last of the warnings.
  claim if succeeds and options.csv {
    any report.product_errors returned lines { result.warnings.last_items(lines.size) == lines }
  }

  // Otherwise it's the summary, after the members if they were asked for, and nothing else.
  claim if succeeds and not options.csv {
    any report.summary returned summary {
      if options.members {
        any report.member_table returned members { result.text == "{members}\n{summary}" }
      } else {
        result.text == summary
      }
    }
  }

  // The tolerances are those of --within, and both the choice and the report are given them.
  claim before report.summary(_, decided, _, _, tolerances) {
    if options.within is some(text) {
      tolerances is some(agreed)
        and tolerance.parse(text, _) returned agreed
        and choice.choose(goal: Goal.within(agreed, options.stand_ins)) returned decided
    } else {
      tolerances is none
    }
  }

  // The run is over exactly when the reported selection is, on the fitting forecasts.
  claim if succeeds and not options.csv {
    any report.summary(_, decided, fitting, _, tolerances) returned _ {
      result.is_over == (tolerances is some(agreed) and not agreed.are_met(decided.kept(), fitting))
    }
  }

  // The same goes for the selection in the CSV, and the tolerances of --within.
  claim if succeeds and options.csv {
    any choice.choose(_, _, fitting, goal) returned decided {
      if options.within is some(text) {
        goal is :within(agreed, ceiling)
          and tolerance.parse(text, _) returned agreed
          and ceiling == options.stand_ins
          and result.is_over == not agreed.are_met(decided.kept(), fitting)
      } else {
        not result.is_over
      }
    }
  }

  // That takes both --within and a ceiling.
  claim if succeeds and result.is_over {
    options.within is not none and options.stand_ins is not none
  }

  var warnings = List<Text>()
  policies = if options.file is some(file) {
    read_portfolio(file, edit warnings)
  } else {
    legacy.made_up_portfolio(options.policies else 2000, options.seed else 1)
  }

  products = Product.all.filter(product => policies.any(policy => policy.product == product))
  var tolerances: Tolerances? = none
  if options.within is some(text) { tolerances = read_tolerances(text, products) }
  if options.stand_ins is some(asked) and asked < products.size {
    fail BadInput { message: "--stand-ins must be at least {products.size}, one for each product" }
  }

  by_age = legacy.age_band_selection(policies)
  fitting = legacy.project_all(policies, :fitting)
  goal = match tolerances {
    some(agreed) => Goal.within(agreed, options.stand_ins)
    none => Goal.best_fit(options.stand_ins else by_age.stand_ins.size)
  }

  decided = choice.choose(policies, by_age, fitting, goal)
  is_over = tolerances is some(agreed) and not agreed.are_met(decided.kept(), fitting)
  if options.csv {
    return Output {
      text: kept_as_csv(policies, decided, options.stand_ins),
      warnings: warnings + report.product_errors(decided.kept(), fitting, tolerances),
      is_over,
    }
  }

  held_out = legacy.project_all(policies, :held_out)
  summary = report.summary(policies, decided, fitting, held_out, tolerances)
  Output {
    text: if options.members {
      "{report.member_table(policies, decided)}\n{summary}"
    } else {
      summary
    },
    warnings,
    is_over,
  }
}

spec fn python_went_wrong() -> Bool {
  legacy.made_up_portfolio failed or legacy.age_band_selection failed or legacy.project failed
}

fn main() -> u8 {
  // Whichever call of Python fails or is refused, the exit code is 1 and there's no report.
  claim if python_went_wrong() { result == 1 and io.write_stdout never called }
  claim never uses Stdout except [io.write_stdout, cli.read, cli.report]

  // Once the options have been accepted, an exit code of 0 or 4 means that the whole report or CSV
  // was written, and it's 4 if the kept selection is over a tolerance.
  claim not run called or (result != 0 and result != 4) or any run returned output {
    io.write_stdout(output.text) returned _ and (result == 4) == output.is_over
  }

  claim result != 4 or run called

  // Whatever is printed goes through a write whose failure we see, and that gives exit code 3.
  claim before cli.read(prints_help: prints_help) { not prints_help }
  claim before cli.report(problem) { problem.reason != :help }
  claim if io.write_stdout failed { result == 3 }

  options = cli.read<Options>("standins", prints_help: false) catch e {
    if e.reason != :help { return cli.report(e) }
    return print(Output {
      text: e.help.map(line => "{line}\n").join(""),
      warnings: [],
      is_over: false,
    })
  }

  output = run(options) catch e {
    return match e {
      BadInput(bad) => io.report(2, "standins: {system.unquoted_line(bad.message)}")
      legacy.WrongAnswer(answer) => io.report(1, "standins: the Python module {answer.message}")
      glue.LibraryError(failure) => io.report(1, "standins: the Python module failed: {failure}")
    }
  }

  print(output)
}

// Returns the exit code.
fn print(output: Output) -> u8 {
  io.write_stdout(output.text) catch e { return io.report(3, "standins: output was lost: {e}") }
  for warning in output.warnings { Log.line("standins: {system.unquoted_line(warning)}") }
  if output.is_over { 4 } else { 0 }
}
