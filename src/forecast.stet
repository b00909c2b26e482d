// The forecasts, and what a portfolio pays under one.

// How far ahead a projection looks. No term is longer, and by then even a newborn has reached the
// end of the mortality table.
pub const years = 120

// A selection is chosen on the fitting forecasts, and only judged on the held-out ones.
pub table Purpose | label: Str {
  fitting         | "fitting"
  held_out        | "held-out"
}

pub table Forecast | purpose: Purpose | mortality: F64 | improvement: F64 | shock: F64 | lapse: F64
    | inflation: F64 {
  central        | :fitting  | 1.0  | 0.01  | 0.0 | 0.04 | 0.02
  short_lives    | :fitting  | 1.25 | 0.0   | 0.0 | 0.04 | 0.02
  long_lives     | :fitting  | 0.8  | 0.02  | 0.0 | 0.04 | 0.02
  many_lapses    | :fitting  | 1.0  | 0.01  | 0.0 | 0.08 | 0.02
  high_inflation | :fitting  | 1.0  | 0.01  | 0.0 | 0.04 | 0.05
  pandemic       | :held_out | 1.0  | 0.01  | 0.6 | 0.04 | 0.02
  breakthrough   | :held_out | 0.9  | 0.035 | 0.0 | 0.04 | 0.02
  few_lapses     | :held_out | 1.0  | 0.01  | 0.0 | 0.01 | 0.02
  deflation      | :held_out | 1.0  | 0.01  | 0.0 | 0.03 | -0.01
  stagflation    | :held_out | 1.1  | 0.005 | 0.0 | 0.1  | 0.07
}

// A forecast's assumptions, as the Python module takes them.
pub data Basis {
  mortality: F64,    // what the table's death rates are multiplied by
  improvement: F64,  // the share by which they fall each year
  shock: F64,        // the share by which they're higher in the first two years
  lapse: F64,        // the share of policies that are given up each year
  inflation: F64,
}

pub fn Forecast.basis(self) -> Basis {
  Basis {
    mortality: @mortality,
    improvement: @improvement,
    shock: @shock,
    lapse: @lapse,
    inflation: @inflation,
  }
}

// The limit is 10,000 times the largest amount. The highest inflation multiplies an amount by a
// little over 3,000 by the last year.
pub type Cents = Int where 0 <= it <= 1_000_000_000_000_000

// What one policy is expected to pay in each year. It pays nothing after the list ends.
pub type Payouts = List<Cents> where it.size <= years

pub data Projection {
  forecast: Forecast,
  payouts: List<Payouts>,  // by policy
}

// There's one projection for each forecast that has this purpose, and no other.
pub spec fn is_full_set(projections: [Projection], purpose: Purpose) -> Bool {
  projections.map(projection => projection.forecast)
    == Forecast.all.filter(forecast => forecast.purpose == purpose)
}

// That repeats the filter in the code that makes the projections, so this says it another way.
pub proof fn full_set_misses_nothing(projections: [Projection], forecast: Forecast) {
  require is_full_set(projections, forecast.purpose)
  claim projections.size == 5
  claim any projection in projections { projection.forecast == forecast }
}

test "no held-out forecast is a fitting one under another name" {
  forecast = each(Forecast.all)
  expect Forecast.all.count(other => other.basis() == forecast.basis()) == 1
}
