// The search for --within: it picks a rung of each product's ladder, so as to meet the tolerances
// with few stand-ins.
import ./accuracy { worst_error }
import ./forecast { Projection }
import ./ladder { Ladder }
import ./policy { Policy, products_in }
import ./selection { Selection }
import ./tolerance { Tolerances, in_billionths }

// The level of a rung in each ladder.
type Plan = List<Size>

// There's a stand-in for each product, even if `ceiling` is lower.
pub fn select(
  policies: [Policy],
  by_age: Selection,
  fitting: [Projection],
  tolerances: Tolerances,
  ceiling: Int,
) -> Selection {
  claim result.products == policies.map(policy => policy.product)

  var ladders = products_in(policies).map(product => Ladder.new(policies, by_age, fitting, product))
  start = meet_tolerances(edit ladders, tolerances, ceiling)
  if tolerances.are_met(by_age, fitting) { return selection_for(start, ladders, policies) }

  // The old selection is over a tolerance, so it mustn't win. The first try has no ceiling, since
  // it can climb above one and still end under it.
  rival = Rival { policies, fitting, error: worst_error(by_age, fitting) }
  var plan = rival.catch_up(edit ladders, start, policies.size)
  if size_of(plan, ladders) > ceiling { plan = rival.catch_up(edit ladders, start, ceiling) }
  selection_for(plan, ladders, policies)
}

// Each step goes to the product with the largest excess that has room for one. So if the ceiling
// ends the climb, no other rungs that fit under it have a smaller largest excess.
fn meet_tolerances(edit ladders: [Ladder], tolerances: Tolerances, ceiling: Int) -> Plan {
  var plan = List.filled(ladders.size, Size(0))
  loop {
    var best: Plan? = none, largest: i128 = 0
    for at, level in plan {
      excess = ladders[at].rungs[level].error - in_billionths(tolerances.of(ladders[at].product))
      if excess > largest and step_up(edit ladders, plan, at, ceiling) is some(next) {
        (best, largest) = (next, excess)
      }
    }

    plan = best else return plan
  }
}

// The old selection's worst error on the whole portfolio, and what's needed to compare a plan with
// it.
type Rival { policies: [Policy], fitting: [Projection], error: i128 }

// It's above 0 if the old selection beats the plan.
fn Rival.lead_over(self, plan: Plan, ladders: [Ladder]) -> i128 {
  worst_error(selection_for(plan, ladders, @policies), @fitting) - @error
}

// Climbs until the old selection no longer wins, or no step fits under the ceiling. It takes the
// smallest step that's enough, or if there's none, the one that gets nearest.
fn Rival.catch_up(self, edit ladders: [Ladder], start: Plan, ceiling: Int) -> Plan {
  var plan = copy start
  while @lead_over(plan, ladders) > 0 {
    var steps = List<Plan>()
    for at in 0..plan.size {
      if step_up(edit ladders, plan, at, ceiling) is some(next) { steps.push(next) }
    }

    plan = steps.min_by(step => (max(@lead_over(step, ladders), 0), size_of(step, ladders)))
      else return plan
  }

  while @step_down(plan, ladders, start) is some(lower) { plan = lower }
  plan
}

// One product's steps may have been made needless by another's.
fn Rival.step_down(self, plan: Plan, ladders: [Ladder], start: Plan) -> Plan? {
  for at, level in plan {
    var lower = copy plan
    for other in start[at]..level {
      lower[at] = other
      if @lead_over(lower, ladders) <= 0 { return lower }
    }
  }

  none
}

// Returns none if that ladder has no higher rung, or it wouldn't fit under the ceiling.
fn step_up(edit ladders: [Ladder], plan: Plan, at: Size, ceiling: Int) -> Plan? {
  if not ladders[at].reaches(plan[at] + 1) { return none }

  var next = copy plan
  next[at] += 1
  if size_of(next, ladders) <= ceiling { next } else { none }
}

fn size_of(plan: Plan, ladders: [Ladder]) -> Int {
  var size = 0
  for at, ladder in ladders { size += ladder.rungs[plan[at]].selection.stand_ins.size }
  size
}

fn selection_for(plan: Plan, ladders: [Ladder], policies: [Policy]) -> Selection {
  claim result.products == policies.map(policy => policy.product)

  var stand_in_of = List.filled(policies.size, Size(0))
  for at, ladder in ladders { ladder.fill_in(plan[at], edit stand_in_of) }
  Selection.checked(policies, stand_in_of) else panic("each product has a ladder of its own")
}
