// Picks a stand-in for each cluster. It starts from each cluster's most typical policy, and then
// exchanges stand-ins for other members for as long as that lowers the portfolio's worst error.
import parallel
import ./clusters { Members }
import ./curve { Curve, add_scaled, average, squared_distance }

// A smaller gain could be rounding, and chasing it might never end.
const least_gain = 1e-9

// How a set of weighted stand-ins compares with the portfolio.
type Fit {
  gaps: Curve,      // what the stand-ins pay, less what the portfolio does
  paid: List<F64>,  // the portfolio's total under each forecast
  span: Size,       // the years that a curve has for each forecast
}

// Returns a proposal for each grouping, which is one way to put every policy in a cluster. A
// proposal has each policy's stand-in. It saves time if the groupings share clusters.
pub fn proposals_for(
  groupings: [List<Members>],
  curves: [Curve],  // by policy
  span: Size,
) -> List<List<Size>> {
  if curves.is_empty() { return groupings.map(_ => []) }

  var typical = Map<Members, Size>()
  starts = groupings.map(clusters => {
    clusters.map(members => typical.get_or_insert_by(members, () => most_typical(members, curves)))
  })

  empty = Fit.without_stand_ins(curves, span)
  parallel.filled_by(groupings.size, at => {
    var stand_ins = copy starts[at]
    improve(edit stand_ins, groupings[at], curves, empty)

    var stand_in_of = List.filled(curves.size, Size(0))
    for cluster, members in groupings[at] {
      for member in members { stand_in_of[member] = stand_ins[cluster] }
    }

    stand_in_of
  })
}

fn most_typical(members: Members, curves: [Curve]) -> Size {
  center = average(curves, members)
  members.min_by(member => squared_distance(curves[member], center))
    else panic("a cluster has members")
}

// Goes round the clusters until no single exchange helps.
fn improve(edit stand_ins: [Size], clusters: [Members], curves: [Curve], take fit: Fit) {
  for at, members in clusters { fit.add(curves[stand_ins[at]], members.size) }

  loop {
    var has_changed = false
    for at, members in clusters {
      fit.add(curves[stand_ins[at]], -members.size)
      best = best_member(fit, members, curves, stand_ins[at])
      fit.add(curves[best], members.size)
      if best != stand_ins[at] { has_changed = true }
      stand_ins[at] = best
    }

    if not has_changed { return }
  }
}

// `others` has the stand-ins of all the other clusters. A tie goes to the current stand-in.
fn best_member(others: Fit, members: Members, curves: [Curve], current: Size) -> Size {
  var best = current, lowest = others.worst_error_with(curves[current], members.size)
  for member in members {
    error = others.worst_error_with(curves[member], members.size)
    if error < lowest - least_gain {
      best = member
      lowest = error
    }
  }

  best
}

fn Fit.without_stand_ins(curves: [Curve], span: Size) -> Fit {
  var gaps = List.filled(curves[0].size, 0.0)
  for payouts in curves { add_scaled(edit gaps, payouts, -1.0) }
  paid = gaps.chunks(span).map(forecast => -forecast.sum())
  Fit { gaps, paid, span }
}

fn Fit.add(edit self, payouts: [F64], weight: Int) { add_scaled(edit @gaps, payouts, F64(weight)) }

// The worst error over the forecasts if one more stand-in were added. It's the measure in
// accuracy.stet, but takes no longer for a larger portfolio.
fn Fit.worst_error_with(self, payouts: [F64], weight: Int) -> F64 {
  var worst = 0.0
  for forecast, paid in @paid {
    var missed = 0.0
    for at in forecast * @span..(forecast + 1) * @span {
      missed += (@gaps[at] + F64(weight) * payouts[at]).abs()
    }

    if paid > 0.0 { worst = max(worst, missed / paid) }
  }

  worst
}
