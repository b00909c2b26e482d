import ./by_product
import ./drawn { Case, Drawn, case_of }
import ./forecast { Cents }
import ./helpers { portfolio_of, projection_of, selection_of }

// Every rung for some term policies. In the old selection, the first stands for all unless it's
// given.
fn all_rungs(rows: [List<Cents>], by_age: [Size] = []) -> List<Rung> {
  policies = portfolio_of(rows.map(_ => :term))
  old_one = if by_age.is_empty() { List.filled(rows.size, Size(0)) } else { copy by_age }
  var ladder = Ladder.new(policies, selection_of(policies, old_one), [projection_of(rows)], :term)
  expect not ladder.reaches(rows.size)
  ladder.rungs
}

fn sizes_of(rungs: [Rung]) -> List<Size> { rungs.map(rung => rung.selection.stand_ins.size) }

test "a size that fits no better than a smaller one has no rung" {
  // 19 is out by 3 in all, and any two are out by at least 8.
  rungs = all_rungs([[10], [19], [31]])
  expect sizes_of(rungs) == [1, 3] and rungs[0].selection.stand_in_of == [1, 1, 1]
}

test "policies that pay alike are never separated" {
  kinds = each(1, 2, 70, 131)
  rungs = all_rungs(List.filled_by(2 * kinds, at => {
    List.filled(at % kinds % 12, Cents(0)) + [Cents(10.pow(at % kinds / 12))]
  }))

  expect rungs[rungs.size - 1].selection.stand_ins.size == kinds
}

test "the top is exact even if floats can't tell the policies apart" {
  rungs = all_rungs(
    List.filled_by(2, at => List.filled(119, Cents(10.pow(15))) + [Cents(10.pow(15) - at)])
  )
  expect rungs.map(rung => rung.error) == [1, 0]
}

test "the old stand-ins are used where they beat as many clusters" {
  rows: List<List<Cents>> = [[10], [50], [90], [11], [45], [79]]
  expect all_rungs(rows).all(rung => rung.error > 0 or rung.selection.stand_ins.size > 2)
  rungs = all_rungs(rows, [1, 1, 1, 4, 4, 4])
  expect sizes_of(rungs) == [1, 2] and rungs[1].selection.stand_in_of == [1, 1, 1, 4, 4, 4]
}

type Short = List<Cents> where it.size <= 3
type Portfolio = List<Drawn<Short>> where 1 <= it.size <= 12

// Unlike in a drawn selection, the stand-ins come after the policies that they represent.
fn last_of_each_product(policies: [Policy]) -> Selection {
  selection_of(policies, policies.map(policy => {
    policies.find_last_where(other => other.product == policy.product)
      else panic("it has its own product")
  }))
}

test "each rung is larger and better, and has its error in the whole portfolio" (drawn: Portfolio) {
  Case { policies, fitting, .. } = case_of(drawn, row => row)
  by_age = last_of_each_product(policies)
  product = drawn[drawn.size - 1].product
  var ladder = Ladder.new(policies, by_age, fitting, product)
  expect not ladder.reaches(drawn.size)

  rungs = ladder.rungs
  sizes = sizes_of(rungs)
  expect sizes[0] == 1 and rungs[rungs.size - 1].error == 0
  for level, rung in rungs {
    expect level == 0 or (sizes[level] > sizes[level - 1] and rung.error < rungs[level - 1].error)

    var stand_in_of = copy by_age.stand_in_of
    ladder.fill_in(level, edit stand_in_of)
    expect by_product.worst(selection_of(policies, stand_in_of), fitting, product).error
      == rung.error
  }
}
