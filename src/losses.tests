test "losses are in proportion to the loans" {
  expect share(10, [50, 30, 20]) == [5, 3, 2]
  expect share(100, [50, 30, 20]) == [50, 30, 20]
  expect share(0, [50, 30, 20]) == [0, 0, 0]
}

test "a copy that can't be split goes to the largest remainder" {
  // The exact shares are 3.5, 2.1 and 1.4, and then 4.5, 2.7 and 1.8.
  expect share(7, [50, 30, 20]) == [4, 2, 1]
  expect share(9, [50, 30, 20]) == [4, 3, 2]
}

test "in a tie the bigger lender bears the copy, and then the first" {
  expect share(2, [10, 30]) == [0, 2]
  expect share(2, [5, 5, 5]) == [1, 1, 0]
}

test "someone who lent nothing loses nothing" {
  expect share(3, [0, 4, 0]) == [0, 3, 0]
  expect share(0, [0, 0]) == [0, 0]
  expect share(0, []).is_empty()
}

test "the largest loans don't overflow" {
  losses = share(49_999_999, List<CopyCount>.filled(500, 100_000))
  expect losses.count(loss => loss == 100_000) == 499 and losses[499] == 99_999
}

// This is the method as it's usually told: round down, sort by remainder, and add one to the first
// few.
fn share_by_sorting(missing: Int, lent: [CopyCount]) -> List<Int> {
  total = max(Int(lent.sum()), 1)
  var losses = lent.map(copies => missing * copies / total)
  order =
    List.filled_by(lent.size, i => i).sorted_by(i => (-(missing * lent[i] % total), -lent[i], i))
  for i in order[..missing - losses.sum()] { losses[i] += 1 }
  losses
}

test "sharing the losses agrees with sorting by remainder" (loans: List<u8>, drawn: u16) {
  lent = loans.map(copies => CopyCount(copies % 12))
  missing = Int(drawn) % (lent.sum() + 1)
  expect share(missing, lent) == share_by_sorting(missing, lent)
}
