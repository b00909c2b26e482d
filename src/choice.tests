import ./helpers { portfolio_of, projection_of, selection_of }

fn choice_with(by_age: [Size], fitting: [Projection], count: Size) -> Choice {
  require fitting.all(projection => projection.forecast.purpose == :fitting)

  policies = portfolio_of(by_age.map(_ => :term))
  choose(policies, selection_of(policies, by_age), fitting, :best_fit(count))
}

test "the new selection is kept if it fits better" {
  choice = choice_with([0, 0, 0], [projection_of([[10], [20], [30]])], 1)
  expect not choice.keeps_old and choice.kept().stand_in_of == [1, 1, 1]
}

test "the old selection is kept if it fits better" {
  choice = choice_with([0, 0, 2], [projection_of([[10], [10], [70]])], 1)
  expect choice.keeps_old and choice.kept().stand_in_of == [0, 0, 2]
}

test "a tie goes to the new selection" {
  choice = choice_with([1, 1], [projection_of([[10], [10]])], 1)
  expect not choice.keeps_old and choice.kept().stand_in_of == [0, 0]
}

test "the worst error decides, and not the average" {
  // The old errors are 0% and 40%, and the new ones are 30% and 30%.
  fitting = [projection_of([[100], [70], [130]]), projection_of([[60], [70], [170]], :long_lives)]
  expect not choice_with([0, 0, 0], fitting, 1).keeps_old
}

test "an old selection that's over a tolerance is only kept under a ceiling" {
  // The old one is 20% out on the annuities. One term policy is 1% out, which is more money.
  policies = portfolio_of([:term, :term, :annuity, :annuity])
  by_age = selection_of(policies, [0, 1, 2, 2])
  fitting = [projection_of([[9900], [10_100], [4], [6]])]
  tolerances = Tolerances { by_product: [500; 3] }
  (ceiling, kept) =
    each<(Int?, List<Size>)>((none, [0, 1, 2, 3]), (4, [0, 1, 2, 3]), (3, [0, 1, 2, 2]))
  expect choose(policies, by_age, fitting, :within(tolerances, ceiling)).kept().stand_in_of == kept
}
