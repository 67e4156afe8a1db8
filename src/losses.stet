// Shares missing copies among those who lent them, by the largest remainder method.
//
// A lender's exact share is `missing * lent / total`. To stay in whole numbers, everything here is
// multiplied by `total`, so that one copy is worth `total`. A lender's shortfall is how far their
// loss is below that share.
import ../share/copies { CopyCount }

// Returns how many copies each lender goes without.
pub fn share(missing: Int, lent: [CopyCount]) -> List<Int> {
  require 0 <= missing <= lent.sum()
  spec all_lent = lent.sum()

  // Every missing copy is borne by someone, and nobody loses more than they lent.
  claim result.size == lent.size and result.sum() == missing
  claim every i in 0..lent.size { 0 <= result[i] <= lent[i] }

  // Each loss is less than one copy from the exact share.
  claim if all_lent > 0 {
    every i in 0..lent.size {
      -all_lent < missing * lent[i] - result[i] * all_lent < all_lent
    }
  }

  // Moving a copy from one lender's loss to another's would never come closer to the exact shares.
  claim every i in 0..lent.size {
    every j in 0..lent.size {
      (missing * lent[i] - result[i] * all_lent) - (missing * lent[j] - result[j] * all_lent)
        <= all_lent
    }
  }

  total: Int = lent.sum()
  if missing == 0 { return List.filled(lent.size, 0) }

  var losses = List<Int>(), shortfalls = List<Int>()
  for at, copies in lent {
    invariant losses.size == at and shortfalls.size == at
    invariant shortfalls.sum() + losses.sum() * total == missing * lent[..at].sum()
    invariant every i in 0..at { shortfalls[i] == missing * lent[i] - losses[i] * total }
    invariant every i in 0..at { 0 <= shortfalls[i] < total and 0 <= losses[i] <= lent[i] }

    losses.push(missing * copies / total)
    shortfalls.push(missing * copies % total)
  }

  // Rounding down has left some copies over. Each goes to whoever is furthest below their share.
  while losses.sum() < missing {
    invariant losses.size == lent.size and shortfalls.size == lent.size
    invariant losses.sum() <= missing and shortfalls.sum() == (missing - losses.sum()) * total
    invariant every i in 0..lent.size { shortfalls[i] == missing * lent[i] - losses[i] * total }
    invariant every i in 0..lent.size {
      -total < shortfalls[i] < total and 0 <= losses[i] <= lent[i]
    }

    invariant every i in 0..lent.size {
      every j in 0..lent.size { shortfalls[i] - shortfalls[j] <= total }
    }

    next = furthest_below(shortfalls, lent)
    losses[next] += 1
    shortfalls[next] -= total
  }

  losses
}

// In a tie it's the bigger lender, to whom a copy matters less, and then the one that's first.
fn furthest_below(shortfalls: [Int], lent: [CopyCount]) -> Int {
  require 0 < shortfalls.size == lent.size
  claim 0 <= result < shortfalls.size
  claim every other in shortfalls { other <= shortfalls[result] }

  var best = 0
  for i in 1..shortfalls.size {
    invariant 0 <= best < i
    invariant every j in 0..i { shortfalls[j] <= shortfalls[best] }

    if (shortfalls[i], lent[i]) > (shortfalls[best], lent[best]) { best = i }
  }

  best
}
