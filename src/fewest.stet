// Picks a rung of each product's ladder, so as to meet the tolerances with few stand-ins.
import ./forecast { Projection }
import ./ladder { Ladder }
import ./policy { Policy, Product }
import ./selection { Selection }
import ./tolerance { Tolerances, in_billionths }

// The level of a rung in each ladder.
type Plan = List<Size>

// There's a stand-in for each product, even if `ceiling` is lower.
pub fn select(
  policies: [Policy],
  by_age: Selection,
  fitting: [Projection],
  tolerances: Tolerances,
  ceiling: Int,
) -> Selection {
  claim result.products == policies.map(policy => policy.product)

  var ladders = Product.all
    .filter(product => by_age.products.has(product))
    .map(product => Ladder.new(policies, by_age, fitting, product))
  plan = meet_tolerances(edit ladders, tolerances, ceiling)
  selection_for(plan, ladders, policies)
}

// Each step goes to the product with the largest excess that has room for one. So if the ceiling
// ends the climb, no other rungs that fit under it have a smaller largest excess.
fn meet_tolerances(edit ladders: [Ladder], tolerances: Tolerances, ceiling: Int) -> Plan {
  var plan = List.filled(ladders.size, Size(0))
  loop {
    var best: Plan? = none, largest: i128 = 0
    for at, level in plan {
      excess = ladders[at].rungs[level].error - in_billionths(tolerances.of(ladders[at].product))
      if excess > largest and step_up(edit ladders, plan, at, ceiling) is some(next) {
        (best, largest) = (next, excess)
      }
    }

    plan = best else return plan
  }
}

// Returns none if that ladder has no higher rung, or it wouldn't fit under the ceiling.
fn step_up(edit ladders: [Ladder], plan: Plan, at: Size, ceiling: Int) -> Plan? {
  if not ladders[at].reaches(plan[at] + 1) { return none }

  var next = copy plan
  next[at] += 1
  if size_of(next, ladders) <= ceiling { next } else { none }
}

fn size_of(plan: Plan, ladders: [Ladder]) -> Int {
  var size = 0
  for at, ladder in ladders { size += ladder.rungs[plan[at]].selection.stand_ins.size }
  size
}

fn selection_for(plan: Plan, ladders: [Ladder], policies: [Policy]) -> Selection {
  claim result.products == policies.map(policy => policy.product)

  var stand_in_of = List.filled(policies.size, Size(0))
  for at, ladder in ladders { ladder.fill_in(plan[at], edit stand_in_of) }
  Selection.checked(policies, stand_in_of) else panic("each product has a ladder of its own")
}
