import ./helpers { portfolio_of }

fn mixed() -> List<Policy> { portfolio_of([:term, :annuity, :term, :term]) }

test "a weight counts the policies that chose the stand-in" {
  selection = Selection.checked(mixed(), [2, 1, 2, 2]) else panic("that's sound")
  expect selection.stand_ins == [StandIn { policy: 1, weight: 1 }, StandIn { policy: 2, weight: 3 }]
}

test "an empty portfolio has no stand-ins" {
  selection = Selection.checked([], []) else panic("that's sound")
  expect selection.stand_ins.is_empty()
}

test "a proposal that breaks a rule is refused" {
  expect Selection.checked(mixed(), [0, 1, 0]) is none  // A policy is left out.
  expect Selection.checked(mixed(), [0, 1, 0, 0, 0]) is none  // There's one too many.
  expect Selection.checked(mixed(), [0, 1, 0, 4]) is none  // There's no such policy.
  expect Selection.checked(mixed(), [0, 0, 0, 0]) is none  // A term policy stands for an annuity.
  expect Selection.checked(mixed(), [2, 1, 0, 0]) is none  // Two stand-ins represent each other.
}
