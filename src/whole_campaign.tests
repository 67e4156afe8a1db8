// Plays whole campaigns with generated figures, moving real piles of copies as the server says.
import server/scenarios
import ../share/copies { Edition }
import ./city { City, Lender, new_city, pass_deadline }
import ./handovers { ShownHandover }
import ./main { play }
import ./home

with scenarios

// Small numbers make ties, zeros and extras common.
type Few = Int where 0 <= it <= 12

data Pile { lent: Few, held: Few }
data Stock { regular: Pile, large_print: Pile, is_silent: Bool }

fn Stock.pile(self, edition: Edition) -> Pile {
  if edition is :regular { @regular } else { @large_print }
}

test "every partner that counts ends with its fair share, and the campaign with the rest" (
  library: Stock,
  school: Stock,
  shop: Stock,
) {
  set_time_limit(5m)
  stocks = [library, school, shop]
  if stocks.all(stock => stock.regular.lent + stock.large_print.lent == 0) { return }
  play(() => {
    town = new_city()
    lenders = [copy town.library, copy town.school, copy town.shop]
    for i, stock in stocks {
      town.lend(lenders[i], stock.regular.lent, stock.large_print.lent)
    }

    town.open_count()
    for i, stock in stocks {
      if not stock.is_silent {
        town.count(lenders[i], stock.regular.held, stock.large_print.held)
      }
    }

    if stocks.any(stock => stock.is_silent) { pass_deadline() }
    town.close_count()

    // The silent are left out from here on, so a handover that names one fails the test.
    counted = [0, 1, 2].filter(i => not stocks[i].is_silent)
    planned =
      town.cora.send(Server.handovers.list(town.campaign_id)).items.map(listed => listed.handover)
    for edition in Edition.all {
      piles = counted.map(i => stocks[i].pile(edition))
      check_fair(
        piles,
        carry_out(
          town,
          counted.map(i => lenders[i]),
          piles,
          planned.filter(it => it.edition == edition),
        ),
      )
    }

    expect town.cora.send(Server.home.summaries())[0].is_settled
  })
}

// Returns what each lender holds afterward, and then what the campaign does.
fn carry_out(town: City, lenders: [Lender], piles: [Pile], planned: [ShownHandover]) -> List<Int> {
  var holding = piles.map(pile => Int(pile.held)) + [0]
  for handover in planned {
    from = lenders.find_where(it => it.id == handover.giver?.id) else panic("its giver counted")
    to = if handover.receiver is some(partner) {
      lenders.find_where(it => it.id == partner.id) else panic("its receiver counted")
    } else {
      lenders.size
    }

    expect holding[from] >= handover.copies
    holding[from] -= handover.copies
    holding[to] += handover.copies
    receiver = lenders.get(to)?.person else town.cora
    town.confirm(receiver, handover.number, handover.copies)
  }

  holding
}

fn check_fair(piles: [Pile], holding: [Int]) {
  (all_lent, all_held) = (piles.sum(pile => pile.lent), piles.sum(pile => pile.held))
  came_back = min(all_lent, all_held)
  expect holding.last() == all_held - came_back
  for i, pile in piles {
    expect holding[i] <= pile.lent
    if all_lent > 0 {
      expect (F64(holding[i]) - F64(pile.lent * came_back) / F64(all_lent)).abs() < 1.0
    }
  }
}
