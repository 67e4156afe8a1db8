// Each row is a partner's id, what it lent and what it holds.
fn settled(rows: [(Text, CopyCount, CopyCount)]) -> Outcome {
  settle(rows.map(((partner_id, lent, held)) => Stake { partner_id, lent, held }))
}

fn trips(outcome: Outcome) -> List<Text> {
  outcome.handovers.map(handover => match handover.receiver {
    :partner(id) => "{handover.giver_id} gives {id} {handover.copies}"
    :campaign => "{handover.giver_id} gives the campaign {handover.copies}"
  })
}

test "missing copies are shared, and the rest go back" {
  outcome = settled([("library", 50, 20), ("school", 30, 45), ("shop", 20, 25)])
  expect outcome.shares.map(share => share.loss) == [5, 3, 2]
  expect trips(outcome) == ["school gives library 18", "shop gives library 7"]
}

test "extras go to the campaign, once every lender has its copies back" {
  outcome = settled([("library", 10, 6), ("shop", 5, 12)])
  expect outcome.shares.all(share => share.loss == 0)
  expect trips(outcome) == ["shop gives library 4", "shop gives the campaign 3"]
}

test "a partner that lent nothing hands over all that it holds" {
  expect trips(settled([("library", 10, 2), ("cafe", 0, 5)])) == ["cafe gives library 5"]
  expect trips(settled([("cafe", 0, 5)])) == ["cafe gives the campaign 5"]
}

test "nothing is handed over if no copy came back, or if nobody took part" {
  expect trips(settled([("library", 10, 0), ("shop", 5, 0)])).is_empty()
  expect trips(settled([])).is_empty()
}

test "a city of 500 partners is settled in fewer than 500 trips" {
  stakes = List.filled_by(500, i => Stake {
    partner_id: "{i}",
    lent: i * 7919 % 5000,
    held: i * 104_729 % 4500,
  })

  expect settle(stakes).handovers.size < 500
}
