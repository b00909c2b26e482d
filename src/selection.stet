// A few weighted policies that stand in for a portfolio. Neither the old Python module nor the
// search for a new selection is trusted: each proposes a stand-in for every policy, and only
// `Selection.checked` can turn that into a Selection.
import ./policy { Policy, Product }

pub data StandIn { policy: Size, weight: Int }

pub type Selection {
  pub readonly products: List<Product>,   // by policy
  pub readonly stand_in_of: List<Size>,   // by policy
  pub readonly stand_ins: List<StandIn>,  // in the portfolio's order
}
  // Each policy's stand-in is an actual policy of the same product.
  claim is_sound(@products, @stand_in_of)

  // Every policy is represented exactly once: its stand-in is listed, and none is listed twice.
  claim every chosen in @stand_in_of {
    any listed in @stand_ins { listed.policy == chosen }
  }
  claim is_in_order(@stand_ins)

  // A weight is the number of policies that the stand-in represents, and the weights add up.
  claim every listed in @stand_ins {
    listed.policy < @products.size
      and listed.weight >= 1
      and listed.weight == @stand_in_of.count(chosen => chosen == listed.policy)
  }
  claim @stand_ins.sum(listed => listed.weight) == @products.size

// Every policy has a stand-in of its own product, and a stand-in represents itself.
pub spec fn is_sound(products: [Product], stand_in_of: [Size]) -> Bool {
  stand_in_of.size == products.size and every policy, chosen in stand_in_of {
    chosen < products.size
      and products[chosen] == products[policy]
      and stand_in_of[chosen] == chosen
  }
}

spec fn is_in_order(stand_ins: [StandIn]) -> Bool {
  every i, first in stand_ins {
    every j, second in stand_ins {
      if i < j { first.policy < second.policy }
    }
  }
}

// Returns none if the proposal breaks a rule.
pub fn Selection.checked(policies: [Policy], stand_in_of: [Size]) -> Selection? {
  claim (result is not none) == is_sound(policies.map(policy => policy.product), stand_in_of)
  claim if result is some(selection) {
    selection.products == policies.map(policy => policy.product)
      and selection.stand_in_of == stand_in_of
  }

  products = policies.map(policy => policy.product)
  if stand_in_of.size != products.size { return none }
  for policy, chosen in stand_in_of {
    if chosen >= products.size { return none }
    if products[chosen] != products[policy] or stand_in_of[chosen] != chosen { return none }
  }

  weights = tally(stand_in_of)
  stand_ins = with_weight(weights)
  prove every chosen in stand_in_of { weights[chosen] > 0 }

  Selection { products, stand_in_of: copy stand_in_of, stand_ins }
}

// Counts how many policies each policy stands in for.
fn tally(stand_in_of: [Size]) -> List<Int> {
  proved require every chosen in stand_in_of { chosen < stand_in_of.size }
  claim result.size == stand_in_of.size and result.sum() == stand_in_of.size
  claim every policy, weight in result { weight == stand_in_of.count(chosen => chosen == policy) }

  var weights = List.filled(stand_in_of.size, 0)
  for chosen in stand_in_of { weights[chosen] += 1 }
  weights
}

// Lists the policies that have a weight.
fn with_weight(weights: [Int]) -> List<StandIn> {
  proved require every weight in weights { weight >= 0 }
  claim every policy, weight in weights {
    if weight > 0 { result.has(StandIn { policy, weight }) }
  }

  claim every listed in result {
    listed.policy < weights.size and listed.weight == weights[listed.policy] and listed.weight > 0
  }

  claim is_in_order(result)
  claim result.sum(listed => listed.weight) == weights.sum()

  var stand_ins = List<StandIn>()
  for policy, weight in weights {
    if weight > 0 { stand_ins.push(StandIn { policy, weight }) }
  }

  stand_ins
}
