// These tests call the real Python module, unless they set an answer for it.
import ./forecast { Cents }
import ./helpers { portfolio_of }
import ./policy { Product }

test "a seed always makes up the same portfolio, and another seed a different one" {
  policies = made_up_portfolio(200, 1)
  expect policies == made_up_portfolio(200, 1) and policies != made_up_portfolio(200, 2)
  expect Set.of(policies.map(policy => policy.id)).size == 200
  expect Set.of(policies.map(policy => policy.product)).size == 3
}

test "an age band's stand-in is the policy nearest to its average amount" {
  var policies = portfolio_of([:term, :term, :term, :term, :annuity])
  for at, (age, amount) in [(40, 100), (42, 900), (44, 300), (45, 400), (42, 400)] {
    policies[at] = Policy { ..policies[at], age, amount }
  }

  expect age_band_selection(policies).stand_in_of == [2, 2, 2, 3, 4]
}

fn payouts_of(policy: Policy, forecast: Forecast) -> Payouts {
  project([policy], forecast).payouts[0]
}

// These follow from the formulas, worked out apart from the module. In the central forecast, a
// 40-year-old's chance of dying is 0.0018577777 in the first year and 0.0019736199 in the second,
// and 4% lapse in between.
test "each product pays what its terms say" {
  term = Policy { id: "a", product: :term, age: 40, smoker: false, amount: 10_000, term: 2 }
  expect payouts_of(term, :central) == [1858, 1891]
  expect payouts_of(Policy { ..term, smoker: true }, :central)[0] == 3716
  expect payouts_of(term, :pandemic)[0] == 2972
  expect payouts_of(Policy { ..term, product: :endowment }, :central) == [1858, 977_381]
  expect payouts_of(Policy { ..term, product: :annuity }, :central)[..2] == [0, 1_016_096]
}

// A plain model of the projection that NOTES.md describes. It shares nothing with the module, and
// reads a forecast's columns and not its `basis`, so that it checks the way to Python too.
fn chance_of_dying(policy: Policy, forecast: Forecast, year: Int) -> F64 {
  age = policy.age + year
  if age >= 120 { return 1.0 }

  standard = 0.0005 + 0.00003 * F64(1.1).powi(age)
  smoking = if policy.smoker { 2.0 } else { 1.0 }
  shock = if year is 0 | 1 { 1.0 + forecast.shock } else { 1.0 }
  improved = (1.0 - forecast.improvement).powi(year)
  min(standard * smoking * forecast.mortality * shock * improved, 1.0)
}

fn modeled_cents(policy: Policy, forecast: Forecast) -> List<F64> {
  // The chance of being alive at the start of each year. The model has no last year of its own, and
  // goes on until nobody is.
  var alive: List<F64> = [1.0]
  while alive.last() != 0.0 {
    year = alive.size - 1
    alive.push(alive[year] * (1.0 - chance_of_dying(policy, forecast, year)))
  }

  List.filled_by(alive.size - 1, year => {
    dies = alive[year] - alive[year + 1]
    not_lapsed = (1.0 - forecast.lapse).powi(year)
    prices = (1.0 + forecast.inflation).powi(year)
    last = policy.term - 1
    share = match policy.product {
      :term if year <= last => dies * not_lapsed
      :endowment if year < last => dies * not_lapsed * prices
      :endowment if year == last => alive[year] * not_lapsed * prices
      :annuity if year >= last => alive[year + 1] * prices
      else => 0.0
    }

    100.0 * F64(policy.amount) * share
  })
}

// Half a cent for rounding, and a tenth for the last digits of a float in the largest payouts.
const leeway = 0.6

fn expect_modeled_payouts(policies: [Policy], forecast: Forecast) {
  payouts = project(policies, forecast).payouts
  for at, policy in policies {
    expected = modeled_cents(policy, forecast)
    for year in 0..max(payouts[at].size, expected.size) {
      expect (F64(payouts[at].get(year) else 0) - (expected.get(year) else 0.0)).abs() <= leeway
    }
  }
}

test "any portfolio's payouts are the model's, in every year" (
  policies: List<Policy>,
  forecast: Forecast,
) {
  expect_modeled_payouts(policies, forecast)
}

test "so are those at the ends of each range, in every forecast" {
  var policies = List<Policy>()
  for product in Product.all {
    for age in [0, 1, 40, 70, 71, 100, 119, 120] {
      for term in [1, 2, 3, 49, 50, 51, 119, 120] {
        for smoker in [false, true] {
          policies.push(Policy { id: "a", product, age, smoker, amount: 1_000_000_000, term })
        }
      }
    }
  }

  expect_modeled_payouts(policies, each(Forecast.all))
}

test "nobody outlives the mortality table" {
  oldest = Policy { id: "a", product: :term, age: 120, smoker: false, amount: 7, term: 120 }
  expect payouts_of(oldest, :long_lives)[0] == 700 and payouts_of(oldest, :long_lives).sum() == 700
  expect payouts_of(Policy { ..oldest, product: :annuity, term: 1 }, :long_lives).sum() == 0
}

test "the largest policy's payouts fit, in every forecast" {
  product = each(Product.all)
  term = each(50, 90)
  policy = Policy { id: "a", product, age: 0, smoker: false, amount: 1_000_000_000, term }
  expect payouts_of(policy, each(Forecast.all))[term - 1] > 0
}

test "they'd fit even if nobody died or lapsed" {
  grown = 1e11 * (1.0 + each(Forecast.all).inflation).powi(119)
  expect Cents.of(grown.to_int() else panic("that's far below 2^63")) is not none
}

test "a wrong answer from Python is refused" {
  Legacy.group_by_age_band.answer_next([0, 0])
  expect age_band_selection(portfolio_of([:term, :annuity])) fails :unsound_selection

  Legacy.project.answer_next([])
  expect project(portfolio_of([:term]), :central) fails :wrong_count

  Legacy.make_up_policies.answer_next([])
  expect made_up_portfolio(1, 1) fails :wrong_count
}

test "made-up policies can't share an id, any more than a file's can" {
  var policies = portfolio_of([:term, :term, :annuity])
  policies[2].id = policies[0].id + each("", " ", "\u{200b}", "\u{202c}", "\u{2800}")
  Legacy.make_up_policies.answer_next(policies)
  expect made_up_portfolio(3, 1) fails :repeated_id
}
