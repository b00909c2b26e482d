// These tests call the real Python module, unless they set an answer for it.
import ./helpers { portfolio_of }

test "a seed always makes up the same portfolio, and another seed a different one" {
  policies = made_up_portfolio(200, 1)
  expect policies == made_up_portfolio(200, 1) and policies != made_up_portfolio(200, 2)
  expect Set.of(policies.map(policy => policy.id)).size == 200
  expect Set.of(policies.map(policy => policy.product)).size == 3
}

test "an age band's stand-in is the policy nearest to its average amount" {
  var policies = portfolio_of([:term, :term, :term, :term, :annuity])
  for at, (age, amount) in [(40, 100), (42, 900), (44, 300), (45, 400), (42, 400)] {
    policies[at] = Policy { ..policies[at], age, amount }
  }

  expect age_band_selection(policies).stand_in_of == [2, 2, 2, 3, 4]
}

test "a wrong answer from Python is refused" {
  Legacy.group_by_age_band.answer_next([0, 0])
  expect age_band_selection(portfolio_of([:term, :annuity])) fails :unsound_selection

  Legacy.make_up_policies.answer_next([])
  expect made_up_portfolio(1, 1) fails :wrong_count
}
