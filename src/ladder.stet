// Ever better selections for one product, which is treated as a portfolio of its own. The first
// rung has one stand-in, each later one has more stand-ins and a smaller error, and the top has no
// error. More stand-ins often fit worse, so many sizes have no rung. A rung is only looked for when
// it's asked for, and doesn't depend on who asks or why.
import ./accuracy { best_alone, worst_error }
import ./forecast { Projection }
import ./policy { Policy, Product }
import ./proposer { Proposer }
import ./selection { Selection }

// Every size up to this is tried. After that, each is larger by about one part in this many, so
// that thousands of stand-ins only take hundreds of tries. It's only for --within, and can change
// without `every_size_up_to` in best_fit.stet, which happens to be 64 too.
const fineness = 64

// `error` is the worst on the fitting forecasts.
pub data Rung { selection: Selection, error: i128 }

pub type Ladder {
  pub readonly product: Product,
  pub readonly rungs: List<Rung>,
  positions: List<Size>,  // of the product's policies in the whole portfolio
  policies: List<Policy>,
  fitting: List<Projection>,
  by_age: Selection,
  proposer: Proposer,
  tried: Int,  // the largest size so far
}

// The arguments are for the whole portfolio, which has to have the product.
pub fn Ladder.new(
  portfolio: [Policy],
  by_age: Selection,
  projections: [Projection],
  product: Product,
) -> Ladder {
  positions =
    List.filled_by(portfolio.size, at => Size(at)).filter(at => portfolio[at].product == product)
  policies = positions.map(at => portfolio[at])
  fitting = projections.map(each => {
    Projection { forecast: each.forecast, payouts: positions.map(at => each.payouts[at]) }
  })

  // An old stand-in has the same product, so it's among `positions`. Those are in order, so a
  // binary search turns its position in the whole portfolio into its position here.
  old_stand_in_of: List<Size> =
    positions.map(at => positions.partition_point(own => own < by_age.stand_in_of[at]))
  alone = List.filled(policies.size, best_alone(fitting, policies.size))
  Ladder {
    product,
    rungs: [rung_of(policies, fitting, alone)],
    by_age: Selection.checked(policies, old_stand_in_of)
      else panic("one product's part of a sound selection is sound"),
    proposer: Proposer.new(policies, fitting),
    positions,
    policies,
    fitting,
    tried: 1,
  }
}

// Looks for more rungs until there's one at this level. Returns false if the top is lower.
pub fn Ladder.reaches(edit self, level: Size) -> Bool {
  while @rungs.size <= level {
    to_beat = @rungs[@rungs.size - 1].error
    if to_beat == 0 { return false }

    rung = @try_next_size()
    if rung.error < to_beat { @rungs.push(rung) }
  }

  true
}

fn Ladder.try_next_size(edit self) -> Rung {
  @tried += 1 + @tried / fineness
  var proposals = @proposer.propose([@tried])

  // Now and then the age bands do better than clusters.
  if @tried == @by_age.stand_ins.size { proposals.push(@by_age.stand_in_of) }

  // Floats can't tell all payouts apart, but a policy that stands for itself is always exact.
  if @tried >= @policies.size {
    proposals.push(List.filled_by(@policies.size, at => Size(at)))
  }

  proposals.map(proposal => rung_of(@policies, @fitting, proposal)).min_by(rung => rung.error)
    else panic("there's a proposal")
}

fn rung_of(policies: [Policy], fitting: [Projection], stand_in_of: [Size]) -> Rung {
  selection = Selection.checked(policies, stand_in_of)
    else panic("a stand-in represents itself, and there's only one product")
  Rung { error: worst_error(selection, fitting), selection }
}

// Gives this product's policies a rung's stand-ins, in a proposal for the whole portfolio.
pub fn Ladder.fill_in(self, level: Size, edit stand_in_of: [Size]) {
  for at, chosen in @rungs[level].selection.stand_in_of {
    stand_in_of[@positions[at]] = @positions[chosen]
  }
}
