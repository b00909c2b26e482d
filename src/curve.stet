// The arithmetic that the search needs. It's in floats, since it only proposes selections.
import ./forecast { Projection }

// A policy's yearly payouts under each forecast, one forecast after another.
pub type Curve = List<F64>

// How many years a curve needs for each forecast. Later ones would be zero in every curve, so
// they'd take time and change nothing. There's always one, so that a curve can be cut into its
// forecasts.
pub fn span_of(projections: [Projection]) -> Size {
  claim result >= 1
  claim every projection in projections {
    every payouts in projection.payouts { payouts.size <= result }
  }

  var span: Size = 1
  for projection in projections {
    for payouts in projection.payouts { span = max(span, payouts.size) }
  }

  span
}

pub fn of_policy(projections: [Projection], policy: Size, span: Size) -> Curve {
  var curve = List.filled(projections.size * span, 0.0)
  for at, projection in projections {
    edit yearly = curve[at * span..(at + 1) * span]
    for year, cents in projection.payouts[policy] { yearly[year] = F64(cents) }
  }

  curve
}

pub fn add_scaled(edit total: [F64], curve: [F64], factor: F64) {
  require total.size == curve.size

  for at, value in curve { total[at] += factor * value }
}

pub fn average(curves: [Curve], members: [Size]) -> Curve {
  require members.size > 0

  var total = List.filled(curves[members[0]].size, 0.0)
  for member in members {
    add_scaled(edit total, curves[member], 1.0 / F64(members.size))
  }

  total
}

pub fn squared_distance(a: [F64], b: [F64]) -> F64 {
  require a.size == b.size

  var total = 0.0
  for at, value in a { total += (value - b[at]) * (value - b[at]) }
  total
}
