// What every run does first: it gets the portfolio, checks the options against it, and chooses.
import cli
import io
import ./choice { Choice, Goal }
import ./forecast { Projection }
import ./legacy
import ./options { BadInput, Options }
import ./policy { Policy, products_in }
import ./portfolio
import ./tolerance { Tolerances }

pub data Decision {
  policies: List<Policy>,
  warnings: List<Text>,  // about the portfolio
  tolerances: Tolerances?,
  fitting: List<Projection>,
  choice: Choice,
}

pub fn decide(options: Options) -> Decision {
  // A failure of Python's is passed on, and isn't blamed on the user.
  claim if legacy.went_wrong() { fails and not (fails BadInput) }

  (policies, warnings) = if options.file is some(file) {
    read_portfolio(file)
  } else {
    (legacy.made_up_portfolio(options.policies else 2000, options.seed else 1), [])
  }

  products = products_in(policies)
  tolerances = options.tolerances(products)
  options.check_stand_ins(products)

  by_age = legacy.age_band_selection(policies)
  fitting = legacy.project_all(policies, :fitting)
  goal = match tolerances {
    some(agreed) => Goal.within(agreed, options.stand_ins)
    none => Goal.best_fit(options.stand_ins else by_age.stand_ins.size)
  }

  decided = choice.choose(policies, by_age, fitting, goal)
  Decision { policies, warnings, tolerances, fitting, choice: decided }
}

// Whether the kept selection is over a tolerance on the fitting forecasts.
pub fn Decision.is_over(self) -> Bool {
  @tolerances is some(agreed) and not agreed.are_met(@choice.kept(), @fitting)
}

// Returns the file's policies, and any warnings about it.
fn read_portfolio(file: cli.File) -> (List<Policy>, List<Text>) {
  text = io.read_text(file.path()) catch e { fail BadInput { message: "{e.unquoted()}" } }
  parsed = portfolio.parse(text) catch e { fail BadInput { message: "{file}: {e}" } }
  if not parsed.has_weight_column { return (parsed.policies, []) }
  (parsed.policies, ["the weight column is ignored, so each row counts as one policy"])
}
