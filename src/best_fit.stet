// The search without --within: the selection that fits best, with at most a number of stand-ins.
import ./accuracy { true_worst, worst_error }
import ./forecast { Projection }
import ./policy { Policy }
import ./proposer { Proposer }
import ./selection { Selection }

// More stand-ins often fit worse, so each smaller size is tried too, up to this one. Users are
// promised this number. It has nothing to do with `fineness` in ladder.stet, which is also 64.
const every_size_up_to = 64

pub fn select(policies: [Policy], fitting: [Projection], count: Int) -> Selection {
  claim result.products == policies.map(policy => policy.product)

  var sizes = List<Int>(), proposer = Proposer.new(policies, fitting)
  for size in 1..=min(count - 1, every_size_up_to) { sizes.push(size) }
  sizes.push(count)

  found = proposer.propose(sizes).map(stand_in_of => {
    Selection.checked(policies, stand_in_of)
      else panic("a stand-in is one of its own cluster, which has one product")
  })

  best_of(found, fitting)
}

fn best_of(found: [Selection], fitting: [Projection]) -> Selection {
  // No other fits better, and none that fits as well has fewer stand-ins.
  claim found.has(result)
  claim every other in found {
    error = true_worst(fitting, result.stand_ins)
    error <= true_worst(fitting, other.stand_ins)
      and if error == true_worst(fitting, other.stand_ins) {
        result.stand_ins.size <= other.stand_ins.size
      }
  }

  found.min_by(each => (worst_error(each, fitting), each.stand_ins.size))
    else panic("the allowed size is always tried")
}
