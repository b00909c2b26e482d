// These tests call the real Python module, unless they set an answer for it.
import ./helpers { portfolio_of }
import ./policy { Product }

test "a seed always makes up the same portfolio, and another seed a different one" {
  policies = made_up_portfolio(200, 1)
  expect policies == made_up_portfolio(200, 1) and policies != made_up_portfolio(200, 2)
  expect Set.of(policies.map(policy => policy.id)).size == 200
  expect Set.of(policies.map(policy => policy.product)).size == 3
}

test "an age band's stand-in is the policy nearest to its average amount" {
  var policies = portfolio_of([:term, :term, :term, :term, :annuity])
  for at, (age, amount) in [(40, 100), (42, 900), (44, 300), (45, 400), (42, 400)] {
    policies[at] = Policy { ..policies[at], age, amount }
  }

  expect age_band_selection(policies).stand_in_of == [2, 2, 2, 3, 4]
}

fn payouts_of(policy: Policy, forecast: Forecast) -> Payouts {
  project([policy], forecast).payouts[0]
}

// These follow from the formulas, worked out apart from the module. In the central forecast, a
// 40-year-old's chance of dying is 0.0018577777 in the first year and 0.0019736199 in the second,
// and 4% lapse in between.
test "each product pays what its terms say" {
  term = Policy { id: "a", product: :term, age: 40, smoker: false, amount: 10_000, term: 2 }
  expect payouts_of(term, :central)[..3] == [1858, 1891, 0]
  expect payouts_of(Policy { ..term, smoker: true }, :central)[0] == 3716
  expect payouts_of(term, :pandemic)[0] == 2972
  expect payouts_of(Policy { ..term, product: :endowment }, :central)[..3] == [1858, 977_381, 0]
  expect payouts_of(Policy { ..term, product: :annuity }, :central)[..2] == [0, 1_016_096]
}

test "nobody outlives the mortality table" {
  oldest = Policy { id: "a", product: :term, age: 120, smoker: false, amount: 7, term: 120 }
  expect payouts_of(oldest, :long_lives)[0] == 700 and payouts_of(oldest, :long_lives).sum() == 700
  expect payouts_of(Policy { ..oldest, product: :annuity, term: 1 }, :long_lives).sum() == 0
}

test "the largest policy's payouts fit, in every forecast" {
  product = each(Product.all)
  policy = Policy { id: "a", product, age: 0, smoker: false, amount: 1_000_000_000, term: years }
  expect payouts_of(policy, each(Forecast.all))[years - 1] > 0
}

test "a wrong answer from Python is refused" {
  Legacy.group_by_age_band.answer_next([0, 0])
  expect age_band_selection(portfolio_of([:term, :annuity])) fails :unsound_selection

  Legacy.project.answer_next([])
  expect project(portfolio_of([:term]), :central) fails :wrong_count

  Legacy.make_up_policies.answer_next([])
  expect made_up_portfolio(1, 1) fails :wrong_count
}
