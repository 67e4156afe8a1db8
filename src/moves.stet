// Plans who carries copies to whom, in few trips. A party is known by its position in a list of
// balances, and a balance is how many more copies it holds than it should.

pub data Move { from: Int, to: Int, copies: Int }

pub spec fn given(moves: [Move], party: Int) -> Int {
  moves.sum(move => if move.from == party { move.copies } else { 0 })
}

pub spec fn taken(moves: [Move], party: Int) -> Int {
  moves.sum(move => if move.to == party { move.copies } else { 0 })
}

pub fn plan(balances: [Int]) -> List<Move> {
  require balances.sum() == 0

  // Each party gives just what it has too many of, or takes just what it lacks.
  claim every party in 0..balances.size {
    given(result, party) == max(balances[party], 0)
      and taken(result, party) == max(-balances[party], 0)
  }

  claim every move in result {
    move.copies > 0 and 0 <= move.from < balances.size and 0 <= move.to < balances.size
  }

  var left = List.filled_by(balances.size, party => balances[party]), moves = List<Move>()
  prove left == balances
  loop {
    invariant left.size == balances.size and left.sum() == 0
    invariant every party in 0..left.size {
      given(moves, party) + max(left[party], 0) == max(balances[party], 0)
        and taken(moves, party) + max(-left[party], 0) == max(-balances[party], 0)
    }

    invariant every move in moves {
      move.copies > 0 and 0 <= move.from < left.size and 0 <= move.to < left.size
    }

    (from, to) = (matching_pair(left) else largest_pair(left)) else return moves
    copies = min(left[from], -left[to])
    moves.push(Move { from, to, copies })
    left[from] -= copies
    left[to] += copies
  }
}

// Finds a giver who has exactly what a receiver lacks, since one trip then settles both.
fn matching_pair(balances: [Int]) -> (Int, Int)? {
  claim if result is some((from, to)) { can_move(balances, from, to) }

  for from, surplus in balances {
    if surplus > 0 and balances.find(-surplus) is some(to) { return (from, to) }
  }

  none
}

// Pairs the largest surplus with the largest lack.
fn largest_pair(balances: [Int]) -> (Int, Int)? {
  require balances.sum() == 0
  claim if result is some((from, to)) {
    can_move(balances, from, to)
  } else {
    every balance in balances { balance == 0 }
  }

  (most, least) = (try balances.max(), try balances.min())
  if most <= 0 { return none }
  (try balances.find(most), try balances.find(least))
}

spec fn can_move(balances: [Int], from: Int, to: Int) -> Bool {
  0 <= from < balances.size and 0 <= to < balances.size and balances[from] > 0 and balances[to] < 0
}
