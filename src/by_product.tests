import ./accuracy { whole }
import ./drawn { Drawn, case_of }
import ./forecast { Cents }
import ./helpers { portfolio_of, projection_of, selection_of }

test "one product's error doesn't hide behind another's" {
  selection = selection_of(portfolio_of([:term, :annuity, :term, :annuity]), [0, 1, 0, 1])
  projections = [projection_of([[30], [40], [10], [60]])]
  expect worst_error(selection, projections) == 0
  expect worst(selection, projections, :term)
    == Worst { error: whole / 2, total: Total { excess: 20, paid: 40 } }
  expect worst(selection, projections, :annuity)
    == Worst { error: whole / 5, total: Total { excess: -20, paid: 100 } }
}

test "the error and the total may come from different forecasts" {
  selection = selection_of(portfolio_of([:term, :term]), [0, 0])
  projections = [
    projection_of([[10], [0, 10]]),
    projection_of([[10], [30]]),
    projection_of([[], []]),
  ]
  expect worst(selection, projections, :term)
    == Worst { error: whole, total: Total { excess: -20, paid: 40 } }
}

type Short = List<Cents> where it.size <= 3

test "a product's figures are those of a portfolio that has nothing else" (
  drawn: List<Drawn<Short>>,
) {
  mixed = case_of(drawn, row => row)
  for product in Product.all {
    alone = case_of(drawn.filter(policy => policy.product == product), row => row)
    expect worst(mixed.by_age, mixed.fitting, product) == Worst {
      error: worst_error(alone.by_age, alone.fitting),
      total: furthest(alone.fitting.map(projection => total(alone.by_age, projection))),
    }
  }
}
