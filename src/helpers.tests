import ./policy { Policy, Product }

// A portfolio with one policy for each product given, alike in every other way.
pub fn portfolio_of(products: [Product]) -> List<Policy> {
  List.filled_by(products.size, at => {
    Policy { id: "P{at}", product: products[at], age: 40, smoker: false, amount: 1000, term: 10 }
  })
}
