// Groups policies by the shape of their payouts. It starts with a cluster for each product, and
// keeps splitting the one that one stand-in would represent worst. Nothing here is random.
import ./curve { Curve, average, squared_distance }
import ./policy { Policy }

// The positions of some policies that have the same product.
pub type Members = List<Size> where it.size > 0

// `urgency` estimates how much of the cluster's money one stand-in would put in the wrong years.
// It's 0 if there's nothing to gain by a split.
type Cluster { members: Members, urgency: F64 }

// A stand-in's weight counts policies and not money, so size has to matter a little too. With this
// value, twice the size is about a seventh as far away as a shape with no year in common.
const size_importance = 0.3

// A split is usually settled within a few rounds, and one that isn't is still a valid split.
const max_rounds = 20

pub type Clustering {
  pub readonly curves: List<Curve>,  // by policy
  shapes: List<Curve>,               // by policy
  clusters: List<Cluster>,           // so far
}

pub fn Clustering.new(policies: [Policy], take curves: List<Curve>) -> Clustering {
  require curves.size == policies.size

  shapes = curves.map(payouts => shape_of(payouts))
  everyone = List.filled_by(policies.size, at => Size(at))
  var clusters = List<Cluster>()
  for _, members in everyone.group_by(at => policies[at].product) {
    clusters.push(cluster_of(members, shapes, curves))
  }

  Clustering { curves, shapes, clusters }
}

// Carries on splitting, and returns `count` clusters, or fewer if each already holds policies that
// pay alike. Products are never mixed, so there's a cluster for each even if `count` is lower.
pub fn Clustering.grow_to(edit self, count: Int) -> List<Members> {
  while @clusters.size < count {
    next = @clusters.find_max_by(cluster => cluster.urgency) else break
    if @clusters[next].urgency == 0.0 { break }
    if split(@clusters[next].members, @shapes) is some((first, second)) {
      @clusters[next] = cluster_of(first, @shapes, @curves)
      @clusters.push(cluster_of(second, @shapes, @curves))
    } else {
      @clusters[next].urgency = 0.0
    }
  }

  @clusters.map(cluster => cluster.members)
}

// A shape has each year's share of the payouts, and then their size. Square roots keep one large
// payment, such as an endowment's last, from drowning out the other years. The extra cent gives a
// shape to a policy that pays nothing.
fn shape_of(payouts: [F64]) -> Curve {
  total = payouts.sum() + 1.0
  List.filled_by(payouts.size + 1, at => {
    if at < payouts.size { (payouts[at] / total).sqrt() } else { size_importance * total.ln() }
  })
}

fn cluster_of(members: Members, shapes: [Curve], curves: [Curve]) -> Cluster {
  center = average(shapes, members)
  variance = members.sum(member => squared_distance(shapes[member], center)) / F64(members.size)
  Cluster { members, urgency: variance.sqrt() * members.sum(member => curves[member].sum()) }
}

// Splits by 2-means, starting from two far ends. Returns none if the shapes are all the same.
fn split(members: Members, shapes: [Curve]) -> (Members, Members)? {
  one_end = farthest(members, shapes, average(shapes, members))
  other_end = farthest(members, shapes, shapes[one_end])
  var halves = try divide(members, shapes, shapes[one_end], shapes[other_end])
  for _ in 0..max_rounds {
    next = divide(members, shapes, average(shapes, halves.0), average(shapes, halves.1)) else break
    if next == halves { break }
    halves = next
  }

  halves
}

fn farthest(members: Members, shapes: [Curve], from: [F64]) -> Size {
  members.max_by(member => squared_distance(shapes[member], from))
    else panic("a cluster has members")
}

// Gives each member to the nearer of two centers. Returns none if one of them gets nobody.
fn divide(members: Members, shapes: [Curve], a: [F64], b: [F64]) -> (Members, Members)? {
  var near_a = List<Size>(), near_b = List<Size>()
  for member in members {
    if squared_distance(shapes[member], a) <= squared_distance(shapes[member], b) {
      near_a.push(member)
    } else {
      near_b.push(member)
    }
  }

  (try Members.of(near_a), try Members.of(near_b))
}
