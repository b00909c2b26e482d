import ./forecast { Cents }
import ./helpers { portfolio_of, projection_of, selection_of }

fn error_with(stand_in_of: [Size], rows: [List<Cents>]) -> i128 {
  policies = portfolio_of(rows.map(_ => :term))
  error(selection_of(policies, stand_in_of), projection_of(rows))
}

test "an error is the yearly gaps as a share of all that's paid" {
  expect error_with([0, 0], [[10, 10], [20, 40]]) == whole / 2
  expect error_with([1, 1], [[0], [5]]) == whole
  expect error_with([0, 1], [[10, 10], [20, 40]]) == 0
}

test "a year that's too high doesn't hide one that's too low" {
  expect error_with([0, 0], [[30, 10], [10, 30]]) == whole / 2
}

test "one cent in a huge portfolio still counts" {
  expect error_with([0, 0], [[10_000_000_000_000], [9_999_999_999_999]]) == 1
  expect error_with([0, 0], [[1_000_000_000_000_000], [999_999_999_999_999]]) == 1
}

test "a gap counts in whichever year it falls, even after the stand-in has stopped paying" {
  var late = List.filled(each(2..=120), Cents(0))
  late[0] = 45
  late[late.size - 1] = 10
  expect error_with([0, 0], [[45], late]) == whole / 10
}

test "a portfolio that pays nothing has no error" {
  expect error_with([0, 0], [[], []]) == 0 and error_with([], []) == 0
}

// The model uses no weights. It swaps each policy for its stand-in, and works in floats.
test "matches a policy-by-policy model" (drawn: List<([Cents; 3], Bool)>) {
  var stand_in_of = List<Size>()
  for at, (_, follows) in drawn {
    stand_in_of.push(if follows and at > 0 { stand_in_of[at - 1] } else { at })
  }

  var paid = 0.0, missed = 0.0
  for year in 0..3 {
    var gap = 0.0
    for at, (row, _) in drawn {
      paid += F64(row[year])
      gap += F64(drawn[stand_in_of[at]].0[year]) - F64(row[year])
    }

    missed += gap.abs()
  }

  expected = if paid == 0.0 { 0.0 } else { 1e9 * missed / paid }
  actual = F64(error_with(stand_in_of, drawn.map(((row, _)) => copy row[..])))
  expect expected - 0.001 <= actual <= expected + 1.001
}

test "the policy that's best alone is judged by its worst forecast, and is the first on a tie" {
  central = projection_of([[600], [1000], [1400]])
  expect best_alone([central], 3) == 1
  expect best_alone([central, projection_of([[10], [5], [15]])], 3) == 0
  expect best_alone([projection_of([[1], [9], [9], [11], [20]])], 5) == 1
}

test "a policy that's exact alone beats one that's out by a cent" {
  cents = 900_000_000_000_000
  expect best_alone([projection_of([[cents - 1], [cents + 1], [cents]])], 3) == 2
}
