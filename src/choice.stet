// Asks one of the two searches for the new selection, and decides between it and the old one.
import ./accuracy { true_error, true_worst, worst_error }
import ./best_fit
import ./fewest
import ./forecast { Projection }
import ./policy { Policy }
import ./selection { Selection }
import ./tolerance { Tolerances }

// What the new selection is to be.
pub type Goal =
  | best_fit(count: Int)               // as close as it can get with at most this many stand-ins
  | within(Tolerances, ceiling: Int?)  // as small as it can get within these tolerances

pub type Choice {
  pub readonly by_age: Selection,    // the old one
  pub readonly by_shape: Selection,  // the new one
  pub readonly keeps_old: Bool,
}

pub fn Choice.kept(self) -> read Selection {
  if @keeps_old { @by_age } else { @by_shape }
}

pub fn choose(policies: [Policy], by_age: Selection, fitting: [Projection], goal: Goal) -> Choice
    uses nothing {
  // No caller can let a held-out forecast into the choice.
  proved require every projection in fitting { projection.forecast.purpose == :fitting }

  claim result.by_age == by_age
  claim result.by_shape.products == policies.map(policy => policy.product)

  // The old selection is kept exactly when its worst error is smaller.
  claim result.keeps_old
    == (true_worst(fitting, by_age.stand_ins) < true_worst(fitting, result.by_shape.stand_ins))

  // So on no fitting forecast is what we keep further out than either selection at its worst.
  claim every projection in fitting {
    error = true_error(projection.payouts, result.kept().stand_ins)
    error <= true_worst(fitting, by_age.stand_ins)
      and error <= true_worst(fitting, result.by_shape.stand_ins)
  }

  // Only a ceiling can leave either the new selection or the kept one over a tolerance.
  claim if goal is :within(tolerances, none) {
    tolerances.are_met(result.by_shape, fitting) and tolerances.are_met(result.kept(), fitting)
  }

  by_shape = match goal {
    :best_fit(count) => best_fit.select(policies, fitting, count)
    :within(tolerances, ceiling) =>
      fewest.select(policies, by_age, fitting, tolerances, ceiling else policies.size)
  }

  choice = Choice {
    by_age,
    by_shape,
    keeps_old: worst_error(by_age, fitting) < worst_error(by_shape, fitting),
  }

  if goal is :within(tolerances, none)
      and not (tolerances.are_met(by_shape, fitting)
        and tolerances.are_met(choice.kept(), fitting)) {
    panic("with no ceiling, the search can go on until there's no error at all")
  }

  choice
}
