// standins [OPTIONS] [FILE]
//
// Reads the command line, prints the report or the CSV, and chooses the exit code.
import cli
import glue
import io
import system
import ./choice
import ./csv_run
import ./export
import ./forecast { is_full_set }
import ./legacy
import ./options { BadInput, Options }
import ./output { Output }
import ./report
import ./report_run

// The choice is made once, from Python's own selection and from its projections of the same
// policies under all the fitting forecasts.
claim before choice.choose(policies, by_age, fitting, _) {
  choice.choose never called
    and legacy.age_band_selection(policies) returned by_age
    and legacy.project_all(policies, :fitting) returned fitting
    and is_full_set(fitting, :fitting)
}

// Nothing is projected under a held-out forecast until the choice has been made.
claim before legacy.project(_, forecast) {
  forecast.purpose == :fitting or choice.choose returned _
}

claim never uses legacy.Legacy.project except [legacy.project]

// Python is only called by the three functions that check its answers and pass on its failures.
claim never uses legacy.Legacy except [
  legacy.made_up_portfolio,
  legacy.age_band_selection,
  legacy.project,
]

// What's promised of each output is claimed by the one function that may make it.
claim never uses report.summary except [report_run.run]
claim never uses report.member_table except [report_run.run]
claim never uses export.as_csv except [csv_run.run]
claim never uses export.product_errors except [csv_run.run]

fn run(options: Options) -> Output {
  // The output is the one that was asked for, unchanged.
  claim if succeeds and options.csv { csv_run.run(options) returned result }
  claim if succeeds and not options.csv { report_run.run(options) returned result }

  // To be over a tolerance takes both --within and a ceiling.
  claim if succeeds and result.is_over {
    options.within is not none and options.stand_ins is not none
  }

  // A failure of Python's is passed on, and isn't blamed on the user.
  claim if legacy.went_wrong() { fails and not (fails BadInput) }

  if options.csv { csv_run.run(options) } else { report_run.run(options) }
}

fn main() -> u8 {
  // Whichever call of Python fails or is refused, the exit code is 1 and there's no report.
  claim if legacy.went_wrong() { result == 1 and io.write_stdout never called }
  claim never uses Stdout except [io.write_stdout, cli.read, cli.report]

  // Once the options have been accepted, an exit code of 0 or 4 means that the whole report or CSV
  // was written, and it's 4 if the kept selection is over a tolerance.
  claim not run called or (result != 0 and result != 4) or any run returned output {
    io.write_stdout(output.text) returned _ and (result == 4) == output.is_over
  }

  claim result != 4 or run called

  // Whatever is printed goes through a write whose failure we see, and that gives exit code 3.
  claim before cli.read(prints_help: prints_help) { not prints_help }
  claim before cli.report(problem) { problem.reason != :help }
  claim if io.write_stdout failed { result == 3 }

  options = cli.read<Options>("standins", prints_help: false) catch e {
    return if e.reason == :help { print_help(e.help) } else { cli.report(e) }
  }

  output = run(options) catch e {
    return match e {
      BadInput(bad) => io.report(2, "standins: {system.unquoted_line(bad.message)}")
      legacy.WrongAnswer(answer) => io.report(1, "standins: the Python module {answer.message}")
      glue.LibraryError(failure) => io.report(1, "standins: the Python module failed: {failure}")
    }
  }

  print(output)
}

// These three return the exit code.
fn print(output: Output) -> u8 {
  io.write_stdout(output.text) catch e { return report_loss(e) }
  for warning in output.warnings { Log.line("standins: {system.unquoted_line(warning)}") }
  if output.is_over { 4 } else { 0 }
}

fn print_help(lines: [LogLine]) -> u8 {
  io.write_stdout(lines.map(line => "{line}\n").join("")) catch e { return report_loss(e) }
  0
}

fn report_loss(error: io.Error) -> u8 { io.report(3, "standins: output was lost: {error}") }
