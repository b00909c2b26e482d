// The arithmetic that the search needs. It's in floats, since it only proposes selections.
import ./forecast { Projection }

// A policy's yearly payouts under each forecast, one forecast after another.
pub type Curve = List<F64>

pub fn of_policy(projections: [Projection], policy: Size) -> Curve {
  projections.flat_map(projection => projection.payouts[policy].map(cents => F64(cents)))
}

pub fn add_scaled(edit total: [F64], curve: [F64], factor: F64) {
  require total.size == curve.size

  for at, value in curve { total[at] += factor * value }
}

pub fn average(curves: [Curve], members: [Size]) -> Curve {
  require members.size > 0

  var total = List.filled(curves[members[0]].size, 0.0)
  for member in members {
    add_scaled(edit total, curves[member], 1.0 / F64(members.size))
  }

  total
}

pub fn squared_distance(a: [F64], b: [F64]) -> F64 {
  require a.size == b.size

  var total = 0.0
  for at, value in a { total += (value - b[at]) * (value - b[at]) }
  total
}
