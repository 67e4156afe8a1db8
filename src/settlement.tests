import ./settling { Party }

fn entry(partner_id: Str, lent: Copies, held: Copies?) -> Entry { Entry { partner_id, lent, held } }

fn handing(giver_id: Str, receiver: Party, copies: Int) -> Handover {
  Handover { giver_id, receiver, copies }
}

// The editions go in opposite directions, and the school never counts.
fn mixed() -> Settlement {
  Settlement([
    entry("library", Copies { regular: 10, large_print: 0 }, Copies { regular: 0, large_print: 7 }),
    entry("school", Copies { regular: 5, large_print: 0 }, none),
    entry("shop", Copies { regular: 0, large_print: 4 }, Copies { regular: 12, large_print: 0 }),
  ])
}

test "each edition has its own losses and handovers" {
  settled = mixed()
  expect settled.regular.shares.map(share => share.loss) == [0, 0]
  expect settled.regular.handovers
    == [handing("shop", :partner("library"), 10), handing("shop", :campaign, 2)]
  expect settled.large_print.shares.map(share => share.loss) == [0, 0]
  expect settled.large_print.handovers
    == [handing("library", :partner("shop"), 4), handing("library", :campaign, 3)]
  expect settled.uncounted == ["school"]
  expect settled.sets_aside("school") and not settled.sets_aside(each("shop", "stranger"))
}

test "handovers are numbered from 0, with those in regular print first" {
  settled = mixed()
  expect List.filled_by(4, number => settled.handover(number)?.copies else 0) == [10, 2, 4, 3]
  expect List.filled_by(4, number => settled.edition_of(number))
    == [:regular, :regular, :large_print, :large_print]
  expect settled.handover(each(Int.min_value(), -1, 4, Int.max_value())) is none
}
