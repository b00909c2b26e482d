// Generated portfolios, with their payouts under two forecasts. A test chooses how many policies it
// draws, and a type for one policy's row of payouts.
import random
import ./forecast { Cents, Projection }
import ./helpers { portfolio_of, projection_of, selection_of }
import ./policy { Policy, Product }
import ./selection { Selection }

// One policy. `follows` is for the old selection, and there's a row for each forecast.
pub data Drawn<Row> { product: Product, follows: Bool, first: Row, second: Row }

pub data Case { policies: List<Policy>, by_age: Selection, fitting: List<Projection> }

// In the old selection, each policy stands for itself, or follows the last one of its product.
pub fn case_of<Row>(drawn: [Drawn<Row>], cents_of: fn(Row) -> List<Cents>) -> Case {
  var stand_in_of = List<Size>()
  for at, policy in drawn {
    last = drawn[..at].find_last_where(earlier => earlier.product == policy.product)
    stand_in_of.push(if policy.follows and last is some(other) { stand_in_of[other] } else { at })
  }

  policies = portfolio_of(drawn.map(policy => policy.product))
  fitting = [
    projection_of(drawn.map(policy => cents_of(policy.first))),
    projection_of(drawn.map(policy => cents_of(policy.second))),
  ]
  Case { by_age: selection_of(policies, stand_in_of), policies, fitting }
}

// For more policies than a test would generate. Each pays under `limit` cents in each of three
// years, so a low limit gives many ties.
pub fn seeded_case(size: Size, limit: Int, seed: u64) -> Case {
  var rng = random.new(seed)
  products = List.filled_by(size, _ => Product.all[rng.below(Product.all.size)])
  rows = List.filled_by(2 * size, _ => List.filled_by(3, _ => Cents(rng.below(limit))))
  drawn = List.filled_by(size, at => {
    Drawn { product: products[at], follows: false, first: rows[at], second: rows[size + at] }
  })

  case_of(drawn, row => row)
}
