import ./clusters { Clustering }
import ./curve
import ./drawn { Case, Drawn, case_of, seeded_case }
import ./exchange
import ./forecast { Cents, years }
import ./helpers { portfolio_of, projection_of, selection_of }
import ./policy { Product }

type Short = List<Cents> where it.size <= 4

test "leaving out the years after a policy's last payout doesn't change the new selection" (
  drawn: List<Drawn<Short>>,
  count: u8,
) {
  Case { policies, fitting, .. } = case_of(drawn, row => row)
  padded = fitting.map(each => {
    projection_of(each.payouts.map(row => row + List.filled(years - row.size, Cents(0))))
  })

  expect select(policies, fitting, Int(count) % 8) == select(policies, padded, Int(count) % 8)
}

test "any portfolio gets a selection that's sound and no larger than was asked" (
  drawn: List<(Product, [Cents; 2])>,
  extra: u8,
) {
  policies = portfolio_of(drawn.map(policy => policy.0))
  count = Product.all.size + Int(extra)
  selection = select(policies, [projection_of(drawn.map(policy => copy policy.1[..]))], count)
  expect selection.stand_ins.size <= count
}

test "with a stand-in to spare for each policy, there's no error" (
  drawn: List<(Product, [u16; 2])>,
) {
  policies = portfolio_of(drawn.map(policy => policy.0))
  fitting = [projection_of(drawn.map(policy => policy.1.map(cents => Cents(cents))))]
  expect worst_error(select(policies, fitting, policies.size), fitting) == 0
}

type PortfolioSize = Size where 1 <= it <= 24
type CentsDrawn = Int where 2 <= it <= 50

test "allowing one more stand-in never fits worse" (
  size: PortfolioSize,
  cents: CentsDrawn,
  seed: u64,
) {
  Case { policies, fitting, .. } = seeded_case(size, cents, seed)
  errors =
    List.filled_by(size + 1, more => { worst_error(select(policies, fitting, 1 + more), fitting) })

  expect errors.reversed().is_sorted()
}

// A plain model of the rule in README.md, which starts afresh at each size.
fn best_of_each_size(policies: [Policy], fitting: [Projection], allowed: Int) -> Selection {
  span = curve.span_of(fitting)
  curves = List.filled_by(policies.size, policy => curve.of_policy(fitting, policy, span))
  var found = List<Selection>()
  for size in reverse 1..=allowed {
    if size != allowed and size > 64 { continue }
    grouped = Clustering.new(policies, curves).grow_to(size)
    found.push(selection_of(policies, exchange.proposals_for([grouped], curves, span)[0]))
  }

  found.sorted_by(each => (worst_error(each, fitting), each.stand_ins.size))[0]
}

test "the new selection is the best of each size, or the smallest of those" (
  size: PortfolioSize,
  allowed: PortfolioSize,
  cents: CentsDrawn,
  seed: u64,
) {
  Case { policies, fitting, .. } = seeded_case(size, cents, seed)
  expect select(policies, fitting, allowed) == best_of_each_size(policies, fitting, allowed)
}

test "above 64, only the allowed size is tried" {
  // Size 64 beats 66 with the seed 19, and 65 would with 70.
  Case { policies, fitting, .. } =
    seeded_case(120, 50, u64(each(List.filled_by(12, at => at) + [19, 70])))
  allowed = each(63, 64, 65, 66, 70)
  expect select(policies, fitting, allowed) == best_of_each_size(policies, fitting, allowed)
}
