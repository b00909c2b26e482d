import ./by_product
import ./drawn { Case, Drawn, case_of }
import ./forecast { Cents }
import ./helpers { portfolio_of, projection_of, selection_of }
import ./policy { Product }
import ./tolerance { Tolerance }

// Few different payouts, so that there are ties, and policies that pay alike or nothing.
type Small = Int where 0 <= it <= 20
type Portfolio = List<Drawn<[Small; 2]>> where 1 <= it.size <= 10

fn as_cents(row: [Small; 2]) -> List<Cents> { [row[0], row[1]] }

fn Case.select(self, tolerances: Tolerances, ceiling: Int = 1000) -> Selection {
  select(@policies, @by_age, @fitting, tolerances, ceiling)
}

// It's 0 if every product is within tolerance.
fn Case.largest_excess(self, selection: Selection, tolerances: Tolerances) -> i128 {
  var largest: i128 = 0
  for product in Product.all {
    error = by_product.worst(selection, @fitting, product).error
    largest = max(largest, error - 100_000 * tolerances.of(product))
  }

  largest
}

// A selection for every way of picking a rung from each ladder.
fn Case.all_picks(self) -> List<Selection> {
  var picks: List<List<Size>> = [@by_age.stand_in_of]
  for product in Set.of(@by_age.products) {
    var ladder = Ladder.new(@policies, @by_age, @fitting, product), longer = List<List<Size>>()
    _ = ladder.reaches(@policies.size)
    for level in 0..ladder.rungs.size {
      for pick in picks {
        var stand_in_of = copy pick
        ladder.fill_in(level, edit stand_in_of)
        longer.push(stand_in_of)
      }
    }

    picks = longer
  }

  picks.map(pick => selection_of(@policies, pick))
}

// Whether the selection that would be kept is within tolerance, as well as the new one.
fn Case.is_enough(self, selection: Selection, tolerances: Tolerances) -> Bool {
  keeps_old = worst_error(@by_age, @fitting) < worst_error(selection, @fitting)
  @largest_excess(selection, tolerances) == 0
    and not (keeps_old and @largest_excess(@by_age, tolerances) > 0)
}

fn size_in(selection: Selection, product: Product) -> Int {
  selection.stand_ins.count(each => selection.products[each.policy] == product)
}

test "any tolerances are met, and no product could do with a lower rung" (
  drawn: Portfolio,
  tolerances: Tolerances,
) {
  case = case_of(drawn, as_cents)
  found = case.select(tolerances)
  expect case.is_enough(found, tolerances)
  for other in case.all_picks() {
    changed = Product.all.count(product => size_in(other, product) != size_in(found, product))
    if changed == 1 and other.stand_ins.size < found.stand_ins.size {
      expect not case.is_enough(other, tolerances)
    }
  }
}

test "unless the old selection would win, there are as few stand-ins as any rungs need" (
  drawn: Portfolio,
  tolerances: Tolerances,
) {
  case = case_of(drawn, as_cents)
  smallest = case.all_picks()
      .filter(other => case.largest_excess(other, tolerances) == 0)
      .min_by(other => other.stand_ins.size)
    else panic("the top rungs have no error")
  expect (case.select(tolerances) == smallest) == case.is_enough(smallest, tolerances)
}

test "a ceiling changes nothing that fits under it, and otherwise leaves the least excess" (
  drawn: Portfolio,
  tolerances: Tolerances,
) {
  case = case_of(drawn, as_cents)
  free = case.select(tolerances)
  picks = case.all_picks()
  for ceiling in Set.of(case.by_age.products).size..=drawn.size {
    found = case.select(tolerances, ceiling)
    expect found.stand_ins.size <= ceiling
    expect found == free or free.stand_ins.size > ceiling
    expect case.largest_excess(found, tolerances)
      == picks
        .filter(other => other.stand_ins.size <= ceiling)
        .map(other => case.largest_excess(other, tolerances))
        .min()
  }
}

fn for_all(tolerance: Tolerance) -> Tolerances { Tolerances { by_product: [tolerance; 3] } }

test "the last stand-in goes to the largest excess, and not to the largest error" {
  // Alone, the term policies are out by 50% and the annuities by 20%.
  policies = portfolio_of([:term, :term, :annuity, :annuity])
  by_age = selection_of(policies, [0, 1, 2, 3])
  case = Case { policies, by_age, fitting: [projection_of([[30], [10], [40], [60]])] }
  expect case.select(for_all(500), 3).stand_in_of == [0, 1, 2, 2]
  expect case.select(Tolerances { by_product: [4000, 0, 500] }, 3).stand_in_of == [0, 0, 2, 3]
}

// The old selection has the term policies exactly, and is 20% out on a few cents of annuities. One
// term policy is out by 1% alone, which is far more money.
fn lopsided() -> Case {
  policies = portfolio_of([:term, :term, :annuity, :annuity, :endowment, :endowment])
  by_age = selection_of(policies, [0, 1, 2, 2, 4, 5])
  Case { policies, by_age, fitting: [projection_of([[9900], [10_100], [4], [6], [99], [101]])] }
}

test "to beat an old selection that's over, only the product that needs more gets more" {
  expect lopsided().select(for_all(500)).stand_in_of == [0, 1, 2, 3, 4, 4]
}

test "an old selection that's within tolerance is left to win" {
  expect lopsided().select(for_all(2000)).stand_in_of == [0, 0, 2, 2, 4, 4]
}

test "under a ceiling, the tolerances come before beating the old selection" {
  expect lopsided().select(for_all(500), 4).stand_in_of == [0, 0, 2, 3, 4, 4]
}

test "a step that turns out to be needless is taken back, even if it went above the ceiling" {
  drawn: Portfolio = [
    Drawn { product: :term, follows: false, first: [0, 2], second: [3, 3] },
    Drawn { product: :endowment, follows: false, first: [0, 0], second: [0, 0] },
    Drawn { product: :annuity, follows: false, first: [0, 0], second: [0, 0] },
    Drawn { product: :endowment, follows: false, first: [0, 1], second: [1, 2] },
    Drawn { product: :annuity, follows: true, first: [0, 0], second: [1, 0] },
    Drawn { product: :endowment, follows: false, first: [0, 1], second: [0, 4] },
    Drawn { product: :term, follows: false, first: [0, 2], second: [3, 4] },
  ]
  case = case_of(drawn, as_cents)
  tolerances = Tolerances { by_product: [770, 5000, 0] }
  found = case.select(tolerances)
  expect case.is_enough(found, tolerances) and found.stand_ins.size == 6
  expect case.select(tolerances, 6) == found
}
