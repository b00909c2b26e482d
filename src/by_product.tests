import ./accuracy { whole }
import ./forecast { Cents }
import ./helpers { portfolio_of, projection_of, selection_of }

test "one product's error doesn't hide behind another's" {
  selection = selection_of(portfolio_of([:term, :annuity, :term, :annuity]), [0, 1, 0, 1])
  projections = [projection_of([[30], [40], [10], [60]])]
  expect worst_error(selection, projections) == 0
  expect worst(selection, projections, :term)
    == Worst { error: whole / 2, total: Total { excess: 20, paid: 40 } }
  expect worst(selection, projections, :annuity)
    == Worst { error: whole / 5, total: Total { excess: -20, paid: 100 } }
}

test "the error and the total may come from different forecasts" {
  selection = selection_of(portfolio_of([:term, :term]), [0, 0])
  projections = [
    projection_of([[10], [0, 10]]),
    projection_of([[10], [30]]),
    projection_of([[], []]),
  ]
  expect worst(selection, projections, :term)
    == Worst { error: whole, total: Total { excess: -20, paid: 40 } }
}

type Short = List<Cents> where it.size <= 3
data Drawn { product: Product, follows: Bool, first: Short, second: Short }

// Each policy stands for itself, or follows the last one of its product.
fn selection_for(drawn: [Drawn]) -> Selection {
  var stand_in_of = List<Size>()
  for at, policy in drawn {
    last = drawn[..at].find_last_where(earlier => earlier.product == policy.product)
    stand_in_of.push(if policy.follows and last is some(other) { stand_in_of[other] } else { at })
  }

  selection_of(portfolio_of(drawn.map(policy => policy.product)), stand_in_of)
}

fn projections_for(drawn: [Drawn]) -> List<Projection> {
  [
    projection_of(drawn.map(policy => copy policy.first[..])),
    projection_of(drawn.map(policy => copy policy.second[..])),
  ]
}

test "a product's figures are those of a portfolio that has nothing else" (drawn: List<Drawn>) {
  for product in Product.all {
    alone = drawn.filter(policy => policy.product == product)
    selection = selection_for(alone)
    projections = projections_for(alone)
    expect worst(selection_for(drawn), projections_for(drawn), product) == Worst {
      error: worst_error(selection, projections),
      total: furthest(projections.map(projection => total(selection, projection))),
    }
  }
}
