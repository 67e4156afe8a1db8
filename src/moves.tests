fn trips(balances: [Int]) -> List<(Int, Int, Int)> {
  plan(balances).map(move => (move.from, move.to, move.copies))
}

test "nothing moves if everyone holds what they should" {
  expect plan([]).is_empty() and plan([0, 0]).is_empty()
}

test "the largest surplus goes to the largest lack" {
  expect trips([-2, 9, -7]) == [(1, 2, 7), (1, 0, 2)]
}

test "an exact match is made first, which saves a trip" {
  // Going by size alone would take four trips.
  expect trips([5, 4, -4, -3, -2]) == [(1, 2, 4), (0, 3, 3), (0, 4, 2)]
}

test "there are fewer trips than parties, and no pair meets twice" (drawn: List<i8>) {
  var balances = drawn.map(balance => Int(balance))
  balances.push(-balances.sum())
  moves = plan(balances)
  expect moves.size <= max(balances.count(balance => balance != 0) - 1, 0)
  expect Set.of(moves.map(move => (move.from, move.to))).size == moves.size
}
