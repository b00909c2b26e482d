// What the program knows about an insurance policy. A portfolio is a list of these, and other
// modules refer to a policy by its position in that list.
import csv
import ./ids { Id, look_alike }

pub type Product =
  | term       // pays the amount on a death within the term
  | endowment  // pays the amount, with bonuses, on a death or at the end of the term
  | annuity    // pays the amount each year for life, starting at the end of the term

// The mortality table ends at 120.
pub type Age = Int where 0 <= it <= 120
pub type Term = Int where 1 <= it <= 120

// In whole units of money. The limit keeps a payout's cents well inside what a float holds exactly.
pub type Amount = Int where 1 <= it <= 1_000_000_000

pub data Policy {
  id: Id,
  product: Product,
  age: Age,
  smoker: Bool,
  amount: Amount,
  term: Term,  // the years that are left
}

Policy is csv.Csv

// The products that a portfolio has, in the order that `Product` lists them.
pub fn products_in(policies: [Policy]) -> List<Product> {
  Product.all.filter(product => policies.any(policy => policy.product == product))
}

// If two policies' ids looked the same, one would seem to be represented twice, and a stand-in with
// that id could be either of them.
pub spec fn has_distinct_ids(policies: [Policy]) -> Bool {
  every i, first in policies {
    every j, second in policies {
      if i < j { not look_alike(first.id, second.id) }
    }
  }
}
