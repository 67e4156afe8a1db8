// Each row is a partner's id, what it lent and what it holds.
pub fn settled(rows: [(Text, CopyCount, Held)], campaign_held: Held = 0) -> Outcome {
  stakes = rows.map(((partner_id, lent, held)) => Stake { partner_id, lent, held })
  settle(stakes, campaign_held: campaign_held)
}

fn trips(outcome: Outcome) -> List<Text> { in_words(outcome.handovers) }

pub fn in_words(handovers: [Handover]) -> List<Text> {
  handovers.map(it => "{name(it.giver())} gives {name(it.receiver)} {it.copies}")
}

fn name(party: Party) -> Text {
  if party is :partner(id) { id } else { "the campaign" }
}

test "missing copies are shared, and the rest go back" {
  outcome = settled([("library", 50, 20), ("school", 30, 45), ("shop", 20, 25)])
  expect outcome.shares.map(share => share.loss) == [5, 3, 2]
  expect trips(outcome) == ["school gives library 18", "shop gives library 7"]
}

test "extras go to the campaign, once every lender has its copies back" {
  outcome = settled([("library", 10, 6), ("shop", 5, 12)])
  expect outcome.shares.all(share => share.loss == 0)
  expect trips(outcome) == ["shop gives library 4", "shop gives the campaign 3"]
}

test "the campaign's copies count, and it hands back those that it has too many of" {
  outcome = settled([("library", 8, 8), ("school", 4, 0)], campaign_held: 3)
  expect outcome.shares.map(share => share.loss) == [1, 0]
  expect trips(outcome) == ["the campaign gives school 3", "library gives school 1"]
  expect trips(settled([("library", 8, 6)], campaign_held: 5)) == ["the campaign gives library 2"]
  expect trips(settled([("library", 8, 8)], campaign_held: 5)).is_empty()
}

test "the campaign is last in a tie, as a giver or a receiver" {
  expect trips(settled([("library", 8, 4), ("shop", 0, 2)], campaign_held: 2))
    == ["shop gives library 2", "the campaign gives library 2"]
  expect trips(settled([("library", 8, 6), ("shop", 0, 4)], campaign_held: 1))
    == ["shop gives library 2", "shop gives the campaign 2"]
}

test "a partner that lent nothing hands over all that it holds" {
  expect trips(settled([("library", 10, 2), ("cafe", 0, 5)])) == ["cafe gives library 5"]
  expect trips(settled([("cafe", 0, 5)])) == ["cafe gives the campaign 5"]
}

test "nothing is handed over if no copy came back, or if nobody took part" {
  expect trips(settled([("library", 10, 0), ("shop", 5, 0)])).is_empty()
  expect trips(settled([])).is_empty()
}

test "a city of 500 partners is settled in fewer than 500 trips" {
  stakes = List.filled_by(500, i => Stake {
    partner_id: "{i}",
    lent: i * 7919 % 5000,
    held: i * 104_729 % 4500,
  })

  expect settle(stakes).handovers.size < 500
}
