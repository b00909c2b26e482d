// How much more or less a selection pays over all the years than its policies do. Unlike an error,
// a total has a sign, and lets one year make up for another. All of it is exact arithmetic.
import big
import ./forecast { Payouts, Projection }
import ./selection { Selection, StandIn }

// The fraction `excess / paid`. It isn't rounded, so that two of them can be compared exactly. It's
// -100% if the stand-ins pay nothing.
pub data Total { excess: i128, paid: i128 } where paid > 0 and excess >= -paid

const zero = Total { excess: 0, paid: 1 }

pub spec fn all_paid(payouts: [Payouts]) -> Int { payouts.sum(policy => policy.sum()) }

pub spec fn all_estimated(payouts: [Payouts], stand_ins: [StandIn]) -> Int {
  stand_ins.sum(each => each.weight * (payouts.get(each.policy)?.sum() else 0))
}

// If the policies pay nothing, the total is zero.
pub spec fn is_true_total(total: Total, payouts: [Payouts], stand_ins: [StandIn]) -> Bool {
  if all_paid(payouts) == 0 {
    total.excess == 0 and total.paid == 1
  } else {
    total.paid == all_paid(payouts)
      and total.paid + total.excess == all_estimated(payouts, stand_ins)
  }
}

pub fn total(selection: Selection, projection: Projection) -> Total {
  require projection.payouts.size == selection.stand_in_of.size
  claim is_true_total(result, projection.payouts, selection.stand_ins)

  payouts = projection.payouts
  var paid: i128 = 0, estimated: i128 = 0
  for policy in payouts { paid += policy.sum() }
  for each in selection.stand_ins { estimated += i128(each.weight) * payouts[each.policy].sum() }

  // If the policies pay nothing, neither do their stand-ins.
  if paid == 0 { zero } else { Total { excess: estimated - paid, paid } }
}

pub spec fn is_further(a: Total, b: Total) -> Bool {
  a.excess.abs() * b.paid > b.excess.abs() * a.paid
}

// In a large portfolio, these products don't fit in an i128.
fn Total.outweighs(self, other: Total) -> Bool {
  claim result == is_further(self, other)

  ours = big.Integer.from_i128(@excess.abs()).mul(big.Integer.from_i128(other.paid))
  theirs = big.Integer.from_i128(other.excess.abs()).mul(big.Integer.from_i128(@paid))
  ours.compare(theirs) > 0
}

// Returns the total that's furthest from zero, or the first of those on a tie.
pub fn furthest(totals: [Total]) -> Total {
  require totals.size > 0
  claim every total in totals { not is_further(total, result) }
  claim any at, total in totals {
    total == result and every earlier in totals[..at] { is_further(result, earlier) }
  }

  var best = 0
  for at, total in totals {
    if total.outweighs(totals[best]) { best = at }
  }

  totals[best]
}
