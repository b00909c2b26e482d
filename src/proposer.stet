// What the two searches, best_fit.stet and fewest.stet, have in common: it clusters the policies
// by the shape of their payouts, and picks a stand-in for each cluster.
import ./clusters { Clustering }
import ./curve
import ./exchange
import ./forecast { Projection }
import ./policy { Policy }

pub type Proposer { clustering: Clustering, span: Size }

pub fn Proposer.new(policies: [Policy], fitting: [Projection]) -> Proposer {
  span = curve.span_of(fitting)
  curves = List.filled_by(policies.size, policy => curve.of_policy(fitting, policy, span))
  Proposer { clustering: Clustering.new(policies, curves), span }
}

// Returns proposals with these numbers of stand-ins, as near as the clusters allow. A proposal has
// each policy's stand-in. Clusters are only ever split, so the sizes have to rise, within a call
// and from one call to the next.
pub fn Proposer.propose(edit self, sizes: [Int]) -> List<List<Size>> {
  var groupings = sizes.map(size => @clustering.grow_to(size))

  // Sizes up to the number of products all get the same clusters, and so do those after the last
  // split. Exchanging takes time, so such a run of sizes only gets one proposal.
  groupings.dedup()
  exchange.proposals_for(groupings, @clustering.curves, @span)
}
