import ../../src/statements { Line }

fn line(name: Str, lent: Int, held: Int?, loss: Int?) -> Line {
  Line { partner: Label { id: name, name, kind: :other }, lent, held, loss, is_own: false }
}

// No scene can save such a settlement any more.
test "a silent lender that an earlier release took to hold nothing keeps its figures" {
  lines: List<Line> = [line("Library", 30, 32, 6), line("Shop", 10, none, 2)]
  shop = rows_of(EditionStatement { edition: :regular, lines })[1]
  expect shop.exact_loss == 2.0 and shop.loss == 2 and shop.due == 8 and shop.surplus == -8
  expect shop.held is none
}
