import ./helpers { portfolio_of }
import ./policy { Product }

fn by_shape(policies: [Policy], curves: [Curve], count: Int) -> List<Members> {
  Clustering.new(policies, curves).grow_to(count)
}

fn term_clusters(curves: [Curve], count: Size) -> List<Members> {
  by_shape(portfolio_of(curves.map(_ => :term)), curves, count).sorted()
}

test "shape matters more than size" {
  curves: List<Curve> = [[90.0, 10.0], [10.0, 90.0], [270.0, 30.0], [30.0, 270.0]]
  expect term_clusters(curves, 2) == [[0, 2], [1, 3]]
}

test "policies of one shape are told apart by size" {
  expect term_clusters([[100.0], [9000.0], [110.0], [8000.0]], 2) == [[0, 2], [1, 3]]
}

test "the cluster with more money at stake is split first" {
  policies = portfolio_of([:term, :term, :annuity, :annuity])
  curves: List<Curve> = [[9.0, 1.0], [1.0, 9.0], [900.0, 100.0], [100.0, 900.0]]
  expect by_shape(policies, curves, 3).sorted() == [[0, 1], [2], [3]]
}

test "policies that pay alike stay together" {
  cents = each(0.0, 7.0)
  expect term_clusters([[cents, 0.0], [cents, 0.0], [cents, 0.0]], 3) == [[0, 1, 2]]
}

test "large policies that pay alike don't stop small ones from being split" {
  // Rounding in their average can make the large ones look like the more urgent cluster.
  large = each(2..=12)
  policies = portfolio_of(List.filled(large, Product.annuity) + [Product.term, :term])
  curves: List<Curve> = List.filled_by(large + 2, at => [if at < large { 5e14 } else { F64(at) }])
  expect by_shape(policies, curves, 3).size == 3
}

test "a split goes by the middles of its halves, and not by their far ends" {
  // In size, the fourth is nearer to the last than to the first, but it belongs with the third.
  curves: List<Curve> = [[1e2], [1e5], [1e5], [1e6], [1e9], [1e9]]
  expect term_clusters(curves, 2) == [[0, 1, 2, 3], [4, 5]]
}

type Small = Int where 0 <= it <= 3

test "clusters share out the policies, never mix products, and use the count they're given" (
  drawn: List<(Product, Small, Small)>,
  count: u8,
) {
  policies = portfolio_of(drawn.map(policy => policy.0))
  curves: List<Curve> = drawn.map(policy => [F64(policy.1), F64(policy.2)])
  clusters = by_shape(policies, curves, count)

  expect clusters.flat_map(members => members).sorted()
    == List.filled_by(drawn.size, at => Size(at))
  expect clusters.all(members => members.all(member => drawn[member].0 == drawn[members[0]].0))
  products = Set.of(drawn.map(policy => policy.0)).size
  expect clusters.size == Int(count).clamp(products, Set.of(drawn).size)
}

test "growing a cluster at a time gives the same as asking for them all at once" (
  drawn: List<(Product, Small, Small)>,
) {
  policies = portfolio_of(drawn.map(policy => policy.0))
  curves: List<Curve> = drawn.map(policy => [F64(policy.1), F64(policy.2)])
  var clustering = Clustering.new(policies, curves)
  for count in 0..12 {
    expect clustering.grow_to(count) == by_shape(policies, curves, count)
  }
}
