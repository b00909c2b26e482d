// What several of these files share: texts, a portfolio, and a fake of the Python module.
import ../forecast { Basis, Cents, Forecast, Payouts }
import ../helpers { portfolio_of, projection_of }
import ../legacy { Legacy }
import ../policy { Policy }

pub const header = "id,product,age,smoker,amount,term\n"
pub const csv_header = "id,product,age,smoker,amount,term,weight\n"

pub const weight_warning =
  "standins: the weight column is ignored, so each row counts as one policy"

pub const seven_policies: [Str] = [
  "A1,annuity,69,no,3600,1", "T1,term,38,no,180000,20", "E1,endowment,34,no,27000,10",
  "T2,term,45,no,165000,20", "A2,annuity,71,no,5200,1", "T3,term,45,no,275000,20",
  "A3,annuity,69,no,7040,1",
]

// This doesn't use a forecast's `purpose`, so that it checks that column too.
pub const fitting_forecasts: List<Forecast> = [
  :central,
  :short_lives,
  :long_lives,
  :many_lapses,
  :high_inflation,
]

// A fake of the Python module, which makes up three term policies.
pub data ThreePolicies {
  forecasts: List<Forecast>,
  rows: List<List<Cents>>,                             // the payouts under those forecasts
  other_rows: List<List<Cents>> = [[10], [10], [10]],  // and under the rest
  by_age: List<Size>,
}

pub ThreePolicies is Legacy {
  fn make_up_policies(self, _count: Int, _seed: u64) -> List<Policy> {
    portfolio_of([:term, :term, :term])
  }

  fn project(self, _policies: [Policy], basis: Basis, _year_count: Size) -> List<Payouts> {
    is_named = @forecasts.any(forecast => forecast.basis() == basis)
    projection_of(if is_named { @rows } else { @other_rows }).payouts
  }

  fn group_by_age_band(self, _policies: [Policy]) -> List<Size> { @by_age }
}

// The policies pay alike under every forecast but one.
pub fn one_tells(forecast: Forecast, rows: [List<Cents>], by_age: [Size]) -> ThreePolicies {
  ThreePolicies { forecasts: [forecast], rows, by_age }
}

// The second policy is typical in the fitting forecasts. The first, which is the old stand-in, is
// typical in the held-out ones.
pub fn misleading() -> ThreePolicies {
  ThreePolicies {
    forecasts: fitting_forecasts,
    rows: [[10], [20], [30]],
    other_rows: [[50], [0], [100]],
    by_age: [0, 0, 0],
  }
}

// The old selection has two stand-ins and no error, so it beats any that has one.
pub fn old_has_two() -> ThreePolicies {
  one_tells(:central, rows: [[10], [10], [70]], by_age: [0, 0, 2])
}
