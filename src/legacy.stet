// The way into the old Python module, legacy/model_points.py. legacy.py answers the port.
import glue
import tasks
import ./forecast { Basis, Forecast, Payouts, Projection, Purpose, is_full_set, years }
import ./ids { TakenIds }
import ./policy { Policy, has_distinct_ids }
import ./selection { Selection }

// The calls have no `within`, since the command has nothing else to do while Python works.
pub port Legacy {
  make_up_policies(count: Int, seed: u64) readonly -> List<Policy>
    fails glue.LibraryError | WrongAnswer

  // Returns each policy's payouts, up to the last of these years in which it pays.
  project(policies: [Policy], basis: Basis, year_count: Size) readonly -> List<Payouts>
    fails glue.LibraryError | WrongAnswer

  // Returns the position of each policy's stand-in.
  group_by_age_band(policies: [Policy]) readonly -> List<Size> fails glue.LibraryError | WrongAnswer
}

pub table WrongAnswer | message: LogLine {
  wrong_count         | "returned the wrong number of policies"
  repeated_id         | "gave two policies the same id"
  unsound_selection   | "didn't give each policy a stand-in of its own product"
  unusable            | "stopped, or gave an answer of the wrong kind or out of range"
}

// Whether any call of Python has failed, or had its answer refused.
pub spec fn went_wrong() -> Bool {
  made_up_portfolio failed or age_band_selection failed or project failed
}

// A call panics if Python's process ends or its answer doesn't fit the operation's type. That's the
// module's fault, so it's made a failure.
fn contained<R: Copy + Owned>(
  call: concurrent fn() -> R fails glue.LibraryError | WrongAnswer,
) -> R {
  tasks.isolated(f: call) catch tasks.StopReport(stop) {
    // Anything else, such as a lack of memory, isn't the module's doing.
    if stop.reason is not :panic { panic("the call of Python was stopped: {stop}") }
    fail WrongAnswer.unusable
  }
}

pub fn made_up_portfolio(count: Int, seed: u64) -> List<Policy> {
  claim if succeeds { result.size == count and has_distinct_ids(result) }
  claim if succeeds { Legacy.make_up_policies(count, seed) returned result }
  claim if succeeds { Legacy.make_up_policies never failed }

  policies = contained(() => Legacy.make_up_policies(count, seed))
  if policies.size != count { fail WrongAnswer.wrong_count }

  var taken = TakenIds.new()
  for policy in policies {
    if not taken.add(policy.id) { fail WrongAnswer.repeated_id }
  }

  policies
}

fn project(policies: [Policy], forecast: Forecast) -> Projection {
  claim if succeeds {
    result.forecast == forecast and result.payouts.size == policies.size
  }

  // Python is asked about these policies and this forecast, and its answer isn't changed.
  claim before Legacy.project(asked, basis, year_count) {
    asked == policies and identical(basis, forecast.basis()) and year_count == years
  }

  // No term outlasts the years that are asked for, and everyone reaches the end of the mortality
  // table within them.
  claim before Legacy.project(asked, _, year_count) {
    every policy in asked { policy.term <= year_count and policy.age + year_count >= 120 }
  }

  claim if succeeds { Legacy.project returned result.payouts }
  claim if succeeds { Legacy.project never failed }

  payouts = contained(() => Legacy.project(policies, forecast.basis(), years))
  if payouts.size != policies.size { fail WrongAnswer.wrong_count }
  Projection { forecast, payouts }
}

// Projects the portfolio under each forecast that has this purpose.
pub fn project_all(policies: [Policy], purpose: Purpose) -> List<Projection> {
  claim if succeeds { is_full_set(result, purpose) }
  claim if succeeds {
    every projection in result { projection.forecast.purpose == purpose }
  }

  claim if succeeds {
    every projection in result { project(policies, projection.forecast) returned projection }
  }

  claim if succeeds { project never failed }

  Forecast.all
    .filter(forecast => forecast.purpose == purpose)
    .map(forecast => project(policies, forecast))
}

pub fn age_band_selection(policies: [Policy]) -> Selection {
  claim if succeeds { result.products == policies.map(policy => policy.product) }
  claim if succeeds {
    Legacy.group_by_age_band(policies) returned result.stand_in_of
  }

  claim if succeeds { Legacy.group_by_age_band never failed }

  Selection.checked(policies, contained(() => Legacy.group_by_age_band(policies)))
    else fail WrongAnswer.unsound_selection
}
