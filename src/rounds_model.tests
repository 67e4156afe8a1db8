// Plays generated runs of corrections, handovers and rounds, against a model that's written from
// NOTES.md. It keeps a pile of copies for each party, and knows nothing of how a round is saved.
import random
import server/scenarios { TestClient }
import ../share/copies { CopyCount }
import ./city { City, Lender, new_city, new_lender, pass_deadline }
import ./handovers { Record, ShownHandover }
import ./main { play }
import ./rounds
import ./statements { Statement }

with scenarios

// Each list has an item for each edition.
data Pile {
  lent: List<Int>,
  held: List<Int>,
  is_silent: Bool,
  waiting: List<Int>? = none,
  needs_checking: Bool = false,
}

data Trip { from: Int, to: Int, edition: Int, rest: Int, is_sent: Bool, rest_never_arrived: Bool }

// The campaign is the last party. `earlier` is how each round looked when it ended.
type Run {
  town: City,
  partners: List<Lender>,
  piles: List<Pile>,
  trips: List<Trip> = [],
  earlier: List<(Statement, List<Record>)> = [],
}

const campaign = 4

// Small numbers make ties, zeros, extras and cuts common.
fn few(edit rng: random.Rng) -> List<Int> { [rng.below(9), rng.below(4)] }

fn Run.new(edit rng: random.Rng) -> Run {
  town = new_city()
  partners: List<Lender> = [
    copy town.library,
    copy town.school,
    copy town.shop,
    new_lender(town.cora, "Dock Cafe", "di"),
  ]
  var piles = List.filled(5, Pile { lent: [0, 0], held: [0, 0], is_silent: false })
  for i in 0..3 {
    piles[i].lent = [1 + rng.below(8), rng.below(3)]
    town.lend(partners[i], CopyCount(piles[i].lent[0]), CopyCount(piles[i].lent[1]))
  }

  town.open_count()
  for i, partner in partners {
    if rng.below(4) == 0 {
      piles[i].is_silent = i < 3
    } else {
      piles[i].held = few(edit rng)
      town.count(partner, CopyCount(piles[i].held[0]), CopyCount(piles[i].held[1]))
    }
  }

  pass_deadline()
  town.close_count()
  var run = Run { town, partners, piles }
  run.begin_round(none)
  run
}

fn Run.person(self, party: Int) -> TestClient { @partners.get(party)?.person else @town.cora }

fn Run.party_of(self, id: Str?) -> Int {
  @partners.find_where(partner => partner.id == id) else campaign
}

// What each party should end with, by rounding down and then sorting by remainder.
fn Run.dues(self, edition: Int) -> List<Int> {
  lent = @piles.map(pile => if pile.is_silent { 0 } else { pile.lent[edition] })
  (all_lent, all_held) = (lent.sum(), @piles.sum(pile => pile.held[edition]))
  (missing, total) = (max(all_lent - all_held, 0), max(all_lent, 1))
  var dues = lent.map(copies => copies - missing * copies / total)
  order = List.filled_by(5, i => i).sorted_by(i => (-(missing * lent[i] % total), -lent[i], i))
  for i in order[..dues.sum() - (all_lent - missing)] { dues[i] -= 1 }
  dues[campaign] = max(all_held - all_lent, 0)
  dues
}

// Rules 2 and 3 in NOTES.md, for what each party would end with.
fn Run.is_fair(self, edition: Int, dues: [Int]) -> Bool {
  lent = @piles.map(pile => if pile.is_silent { 0 } else { pile.lent[edition] })
  (missing, total) = (max(lent.sum() - dues.sum(), 0), max(lent.sum(), 1))
  dues[campaign] == max(dues.sum() - lent.sum(), 0) and [0, 1, 2, 3].all(i => {
    dues[i] <= lent[i] and ((lent[i] - dues[i]) * total - missing * lent[i]).abs() < total
  })
}

fn Run.trip_for(self, handover: ShownHandover) -> Trip {
  Trip {
    from: @party_of(handover.giver?.id),
    to: @party_of(handover.receiver?.id),
    edition: Int(handover.edition),
    rest: handover.copies,
    is_sent: false,
    rest_never_arrived: false,
  }
}

// Takes the server's handovers, which have to leave each party with its due, out of what it holds.
// If the box was ticked, `to_spare_from` is the handovers that the round would have had otherwise.
fn Run.begin_round(edit self, to_spare_from: List<Record>?) {
  listed = @town.cora.send(Server.handovers.list(@town.campaign_id)).items
  @trips = listed.map(it => @trip_for(it.handover))
  usual = to_spare_from?.map(it => @trip_for(it.handover)) else @trips
  shown = @town.cora.send(Server.statements.statement(@town.campaign_id)) else panic("it's closed")
  for edition in 0..2 {
    trips = usual.filter(trip => trip.edition == edition)
    var dues = @dues(edition), kept = List<Trip>(), spared = List<(Int, Int)>()
    for party, due in dues {
      surplus = @piles[party].held[edition] - due
      expect trips.filter(it => it.from == party).sum(it => it.rest) == max(surplus, 0)
      expect trips.filter(it => it.to == party).sum(it => it.rest) == max(-surplus, 0)
    }

    for trip in trips {
      var tried = copy dues
      tried[trip.from] += 1
      tried[trip.to] -= 1
      if to_spare_from is not none and trip.rest == 1 and @is_fair(edition, tried) {
        dues = tried
        spared.push((trip.from, trip.to))
      } else {
        kept.push(trip)
      }
    }

    part = shown.editions[edition]
    expect @trips.filter(trip => trip.edition == edition) == kept
    expect part.spared.map(it => (@party_of(it.giver.id), @party_of(it.receiver.id))) == spared
    for line in part.lines {
      if line.loss is some(loss) { expect line.lent - loss == dues[@party_of(line.partner.id)] }
    }
  }

  // The counts and the corrections that the page shows add up to all that's held.
  for edition, part in shown.editions {
    reported = part.lines.sum(line => (line.reported.counted else 0) + line.reported.corrected)
    expect reported + (part.campaign?.corrected else 0) == @piles.sum(pile => pile.held[edition])
  }
}

fn Run.correct(edit self, edit rng: random.Rng) {
  party = rng.below(5)
  person = @person(party)
  if @piles[party].waiting is not none and rng.below(3) == 0 {
    @town.withdraw(person)
    @piles[party].waiting = none
  } else if @piles[party].is_silent {
    count = few(edit rng)
    @town.count_late(@partners[party], CopyCount(count[0]), CopyCount(count[1]))
    @piles[party].waiting = count
  } else {
    change: List<Int> = [rng.below(12) - 7, rng.below(4) - 1]
    if change == [0, 0] { return }
    if [0, 1].any(edition => @piles[party].held[edition] + change[edition] < 0) {
      expect @town.correct(person, change[0], change[1]) fails e and e.kind is :invalid
      return
    } else {
      @town.correct(person, change[0], change[1])
      @piles[party].waiting = change
    }
  }

  @piles[party].needs_checking = false
}

fn Run.hand_over(edit self, edit rng: random.Rng) {
  unfinished = List.filled_by(@trips.size, at => at).filter(at => @trips[at].rest > 0)
  if unfinished.is_empty() { return }
  at = unfinished[rng.below(unfinished.size)]
  (trip, seen) = (copy @trips[at], @town.handover(at))
  match rng.below(5) {
    0 | 1 => {
      @person(trip.from).send(Server.handovers.set_sent(seen, not trip.is_sent))
      @trips[at].is_sent = not trip.is_sent
    }
    2 => {
      @person(trip.to).send(Server.handovers.report_never_arrived(seen))
      @trips[at].rest_never_arrived = true
    }
    else => {
      arrived = min(1 + rng.below(8), trip.rest)
      @person(trip.to).send(Server.handovers.confirm(seen, arrived))
      @trips[at].rest -= arrived
      @piles[trip.from].held[trip.edition] -= arrived
      @piles[trip.to].held[trip.edition] += arrived
      for (party, sign) in [(trip.from, -1), (trip.to, 1)] {
        edit pile = @piles[party]
        if pile.waiting is some(change) and change[trip.edition] * sign > 0 {
          pile.needs_checking = true
        }
      }
    }
  }
}

fn Run.settle_again(edit self, spares_trips: Bool) {
  (cora, id) = (copy @town.cora, copy @town.campaign_id)
  found = cora.send(Server.rounds.preview(id, spares_trips))
  expect (found is not none) == @piles.any(pile => pile.waiting is not none)
  preview = found else return
  warned = preview.basis.to_check.map(it => match it.party {
    :partner(partner_id) => @party_of(partner_id)
    :campaign => campaign
  })

  expect warned == List.filled_by(5, party => party).filter(party => @piles[party].needs_checking)
  if @trips.any(trip => trip.is_sent and trip.rest > 0 and not trip.rest_never_arrived) {
    expect @town.settle_again(spares_trips: spares_trips) fails e and e.message == preview.obstacle
    return
  }

  round = @earlier.size + 1
  var records = cora.send(Server.handovers.of_round(id, round))
  for at, trip in @trips { records[at].withdrawn = trip.rest }
  @earlier.push((cora.send(Server.statements.of_round(id, round)), records))
  usual = cora.send(Server.rounds.preview(id, false))?.handovers
  @town.settle_again(spares_trips: spares_trips)
  expect cora.send(Server.statements.statement(id)) == preview.statement
  expect cora.send(Server.handovers.of_round(id, round + 1)) == preview.handovers
  for edit pile in @piles {
    change = pile.waiting.take() else continue
    pile.is_silent = false
    pile.needs_checking = false
    for edition in 0..2 {
      pile.held[edition] = max(pile.held[edition] + change[edition], 0)
    }
  }

  @begin_round(if spares_trips { usual } else { none })
}

test "after any run of rounds, everyone is asked for just what makes it fair" (seed: u32) {
  set_time_limit(5m)
  play(() => {
    var rng = random.new(seed)
    var run = Run(edit rng)
    for _ in 0..40 {
      match rng.below(6) {
        0 => run.settle_again(rng.below(2) == 0)
        1 | 2 => run.correct(edit rng)
        else => run.hand_over(edit rng)
      }

      expect run.town.is_settled() == run.trips.all(trip => trip.rest == 0)
    }

    for party, pile in run.piles {
      own = run.town.reporter(run.person(party))
      expect [own.held.regular, own.held.large_print] == pile.held
      expect own.is_set_aside == pile.is_silent and own.needs_checking == pile.needs_checking
    }

    (cora, id) = (run.town.cora, run.town.campaign_id)
    for i, (statement, records) in run.earlier {
      expect cora.send(Server.statements.of_round(id, i + 1)) == statement
      expect cora.send(Server.handovers.of_round(id, i + 1)) == records
      expect records.all(it => it.is_complete == (it.withdrawn == 0))
    }
  })
}
