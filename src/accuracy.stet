// How far a selection's weighted payouts are from the portfolio's. All of it is exact arithmetic.
import ./forecast { Payouts, Projection, years }
import ./selection { Selection, StandIn }

// An error counts billionths of what the portfolio pays, so this is 100%.
pub const whole = 1_000_000_000

pub spec fn paid_in(payouts: [Payouts], year: Int) -> Int {
  payouts.sum(policy => policy.get(year) else 0)
}

pub spec fn estimate_for(payouts: [Payouts], stand_ins: [StandIn], year: Int) -> Int {
  stand_ins.sum(each => each.weight * (payouts.get(each.policy)?.get(year) else 0))
}

// What the portfolio pays before a year.
pub spec fn paid_before(payouts: [Payouts], year: Int) -> Int {
  if year <= 0 { 0 } else { paid_before(payouts, year - 1) + paid_in(payouts, year - 1) }
}

// The gaps before a year, added up without their signs.
pub spec fn missed_before(payouts: [Payouts], stand_ins: [StandIn], year: Int) -> Int {
  claim result >= 0
  claim every earlier in 0..year {
    (estimate_for(payouts, stand_ins, earlier) - paid_in(payouts, earlier)).abs() <= result
  }

  if year <= 0 { return 0 }
  gap = estimate_for(payouts, stand_ins, year - 1) - paid_in(payouts, year - 1)
  missed_before(payouts, stand_ins, year - 1) + gap.abs()
}

// The share is rounded up, so that only an exact match has an error of 0.
pub spec fn true_error(payouts: [Payouts], stand_ins: [StandIn]) -> Int {
  paid = paid_before(payouts, years)
  if paid <= 0 {
    0
  } else {
    (missed_before(payouts, stand_ins, years) * whole + paid - 1) / paid
  }
}

pub fn error(selection: Selection, projection: Projection) -> i128 {
  require projection.payouts.size == selection.stand_in_of.size
  claim result == true_error(projection.payouts, selection.stand_ins)

  error_against(actual_totals(projection.payouts), projection.payouts, selection.stand_ins)
}

fn error_against(actual: [i128; years], payouts: [Payouts], stand_ins: [StandIn]) -> i128 {
  proved require every year in 0..years {
    actual[year] == paid_in(payouts, year) and actual[year] >= 0
  }

  claim result == true_error(payouts, stand_ins)

  estimated = weighted_totals(payouts, stand_ins)
  var paid: i128 = 0, missed: i128 = 0
  for year in 0..years {
    invariant paid == paid_before(payouts, year)
    invariant missed == missed_before(payouts, stand_ins, year)

    paid += actual[year]
    missed += (estimated[year] - actual[year]).abs()
  }

  // If the portfolio pays nothing, neither do its stand-ins.
  if paid == 0 { 0 } else { (missed * whole + paid - 1) / paid }
}

// No gap can hide: if the portfolio pays anything, a cent too much or too little in any year is an
// error, however late it comes.
pub proof fn no_gap_is_hidden(payouts: [Payouts], stand_ins: [StandIn], year: Int) {
  require year >= 0, paid_before(payouts, years) > 0
  claim if estimate_for(payouts, stand_ins, year) != paid_in(payouts, year) {
    true_error(payouts, stand_ins) > 0
  }
}

// An error is never less than the share that's missed, nor a billionth more. This has no division,
// so it doesn't share a slip in rounding with `true_error` and the code.
pub proof fn error_is_within_a_billionth(payouts: [Payouts], stand_ins: [StandIn]) {
  require paid_before(payouts, years) > 0

  spec paid = paid_before(payouts, years)
  spec billionths = true_error(payouts, stand_ins)
  claim (billionths - 1) * paid
    < missed_before(payouts, stand_ins, years) * 1_000_000_000
    <= billionths * paid
}

fn actual_totals(payouts: [Payouts]) -> [i128; years] {
  claim every year in 0..years { result[year] == paid_in(payouts, year) and result[year] >= 0 }

  var totals: [i128; years] = [0; years]
  for policy in payouts { add_payouts(edit totals, policy, 1) }
  totals
}

fn weighted_totals(payouts: [Payouts], stand_ins: [StandIn]) -> [i128; years] {
  claim every year in 0..years { result[year] == estimate_for(payouts, stand_ins, year) }

  var totals: [i128; years] = [0; years]
  for each in stand_ins { add_payouts(edit totals, payouts[each.policy], each.weight) }
  totals
}

fn add_payouts(edit totals: [i128; years], payouts: Payouts, weight: Int) {
  claim every year in 0..years {
    totals[year] == (old totals)[year] + weight * (payouts.get(year) else 0)
  }

  for year, cents in payouts { totals[year] += i128(weight) * cents }
}

pub spec fn true_worst(projections: [Projection], stand_ins: [StandIn]) -> Int {
  claim every projection in projections { true_error(projection.payouts, stand_ins) <= result }
  claim result == 0
    or any projection in projections { true_error(projection.payouts, stand_ins) == result }

  last = projections.last() else return 0
  max(
    true_worst(projections[..projections.size - 1], stand_ins),
    true_error(last.payouts, stand_ins),
  )
}

pub fn worst_error(selection: Selection, projections: [Projection]) -> i128 {
  require every projection in projections { projection.payouts.size == selection.stand_in_of.size }
  claim result == true_worst(projections, selection.stand_ins)

  var worst: i128 = 0
  for projection in projections { worst = max(worst, error(selection, projection)) }

  worst
}

// Returns the policy whose worst error is smallest if it stands for all `count` of them, or the
// first of those on a tie. Unlike the search for several stand-ins, this can afford to be exact.
pub fn best_alone(projections: [Projection], count: Size) -> Size {
  require count > 0
  require every projection in projections { projection.payouts.size == count }
  claim result < count
  claim every policy in 0..count {
    true_worst(projections, [StandIn { policy: result, weight: count }])
      <= true_worst(projections, [StandIn { policy, weight: count }])
  }

  actual = projections.map(projection => actual_totals(projection.payouts))
  var best: Size = 0, lowest: i128 = 0
  for policy in 0..count {
    invariant policy == 0
      or lowest == true_worst(projections, [StandIn { policy: best, weight: count }])
    invariant every earlier in 0..policy {
      lowest <= true_worst(projections, [StandIn { policy: earlier, weight: count }])
    }

    alone = [StandIn { policy, weight: count }]
    var worst: i128 = 0
    for at, projection in projections {
      invariant worst == true_worst(projections[..at], alone)

      worst = max(worst, error_against(actual[at], projection.payouts, alone))
    }

    if policy == 0 or worst < lowest { (best, lowest) = (policy, worst) }
  }

  best
}
