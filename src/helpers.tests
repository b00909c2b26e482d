import ./forecast { Cents, Forecast, Payouts, Projection }
import ./policy { Policy, Product }
import ./selection { Selection }

// A portfolio with one policy for each product given, alike in every other way.
pub fn portfolio_of(products: [Product]) -> List<Policy> {
  List.filled_by(products.size, at => {
    Policy { id: "P{at}", product: products[at], age: 40, smoker: false, amount: 1000, term: 10 }
  })
}

// A projection with a row of payouts for each policy. The years after a row's end pay nothing.
pub fn projection_of(rows: [List<Cents>], forecast: Forecast = :central) -> Projection {
  Projection { forecast, payouts: rows.map(row => Payouts(row)) }
}

pub fn selection_of(policies: [Policy], stand_in_of: [Size]) -> Selection {
  Selection.checked(policies, stand_in_of) else panic("the test's selection should be sound")
}
