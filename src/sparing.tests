import ./settling { in_words, settled }

fn losses(outcome: Outcome) -> List<Int> { outcome.shares.map(share => share.loss) }

test "a spared trip's giver keeps the copy, and its receiver goes without it" {
  usual = settled([("library", 50, 44), ("school", 30, 27), ("shop", 20, 21)])
  expect losses(usual) == [4, 2, 2]
  outcome = spare(usual)
  expect losses(outcome) == [4, 3, 1]
  expect in_words(outcome.handovers) == ["shop gives library 2"]
  expect in_words(outcome.spared) == ["shop gives school 1"]
}

test "sparing leaves a handover of two copies whole" {
  usual = settled([("library", 10, 11), ("shop", 10, 8)])
  expect losses(usual) == [1, 0] and in_words(usual.handovers) == ["library gives shop 2"]
  expect spare(usual) == usual
}

test "a trip stays if either loss would be a whole copy or more from its exact share" {
  // The exact shares are 1, 0.5 and 0.5, and the losses are 1, 1 and 0.
  for (library, school, shop) in [(20, 9, 9), (18, 10, 10), (19, 8, 11)] {
    usual = settled([("library", 20, library), ("school", 10, school), ("shop", 10, shop)])
    expect losses(usual) == [1, 1, 0] and usual.handovers.map(it => it.copies) == [1]
    expect spare(usual) == usual
  }
}

test "nobody keeps more than they lent, and the campaign neither keeps a copy nor forgoes one" {
  for usual in [
    settled([("library", 10, 11), ("shop", 10, 9)]),
    settled([("library", 10, 8), ("cafe", 0, 1)]),
    settled([("library", 10, 11)]),
    settled([("cafe", 0, 1)]),
    settled([("library", 10, 9), ("shop", 10, 9)], campaign_held: 1),
  ] {
    expect usual.handovers.map(it => it.copies) == [1] and spare(usual) == usual
  }
}

test "of a partner's two trips, only the one that was paired first is spared" {
  giving = spare(settled([("a", 10, 11), ("b", 10, 9), ("c", 10, 9)]))
  expect losses(giving) == [0, 1, 0]
  expect in_words(giving.spared) == ["a gives b 1"]
    and in_words(giving.handovers) == ["a gives c 1"]
  receiving = spare(settled([("a", 10, 10), ("b", 10, 10), ("c", 10, 8)]))
  expect losses(receiving) == [0, 1, 1]
  expect in_words(receiving.spared) == ["a gives c 1"]
    and in_words(receiving.handovers) == ["b gives c 1"]
}

test "a trip that has to stay doesn't stop a later one from being spared" {
  outcome = spare(settled([("cafe", 0, 1), ("a", 10, 10), ("b", 10, 8)]))
  expect in_words(outcome.handovers) == ["cafe gives b 1"]
  expect in_words(outcome.spared) == ["a gives b 1"] and losses(outcome) == [0, 0, 1]
}

test "there's nothing to spare if nobody took part" { expect spare(settled([])) == settled([]) }
