import ./forecast { Cents }
import ./helpers { portfolio_of, projection_of, selection_of }

fn total_with(stand_in_of: [Size], rows: [List<Cents>]) -> Total {
  total(selection_of(portfolio_of(rows.map(_ => :term)), stand_in_of), projection_of(rows))
}

fn share(excess: i128, paid: i128) -> Total { Total { excess, paid } }

test "a total is what's paid too much over all the years, as a share of all that's paid" {
  expect total_with([0, 0], [[10, 10], [20, 40]]) == share(-40, 80)
  expect total_with([1, 1], [[10, 10], [20, 40]]) == share(40, 80)
}

test "a year that's too high makes up for one that's too low" {
  expect total_with([0, 0], [[30, 10], [10, 0, 30]]).excess == 0
}

test "policies that pay nothing have a total of zero" {
  expect total_with([0, 0], [[], [0]]).excess == 0 and total_with([], []).excess == 0
}

test "the largest payouts in every year can be added up" {
  rows = List.filled(200, List.filled(120, Cents(1_000_000_000_000_000))) + [List<Cents>()]
  one: i128 = 120_000_000_000_000_000
  expect total_with(List.filled(201, Size(0)), rows) == share(one, 200 * one)
}

test "the furthest total goes by its share, whatever its sign" {
  expect furthest([share(50, 1000), share(-1, 10), share(0, 1), share(9, 100)]) == share(-1, 10)
}

test "a tie goes to the first" {
  sign: i128 = each(1, -1)
  expect furthest([share(0, 5), share(sign, 3), share(-2 * sign, 6)]) == share(sign, 3)
}

test "a cent breaks a tie, however large the portfolio is" {
  huge: i128 = 1_000_000_000_000_000_000_000_000_000_000
  further = share(-huge - 1, 2 * huge)
  expect furthest([share(huge, 2 * huge), further, share(huge, 2 * huge)]) == further
}
