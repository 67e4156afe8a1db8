// What a further round promises, in terms of the rows that were saved before it and of `last`, the
// round that it follows. Nothing here runs, and it calls none of the code that works one out.
import server/private_rows
import ../share/copies { Edition }
import ../share/correction { Correction }
import ./progress
import ./settlement { SettledCorrection, Settlement }
import ./settling { Outcome, Party, Share }
import ./state { SavedCorrection, State }

pub spec fn is_fair_round(db: State, campaign_id: Str, last: Settlement, next: Settlement) -> Bool {
  keeps_the_silent = every id: Text {
    next.uncounted.has(id)
      == (last.uncounted.has(id) and waiting_for(db, campaign_id, :partner(id)) is none)
  }

  keeps_the_silent
    and takes_what_waits(db, campaign_id, next.corrections)
    and is_fair_edition(db, campaign_id, last, next, :regular)
    and is_fair_edition(db, campaign_id, last, next, :large_print)
}

// This is true of every round, the first included.
pub spec fn is_sound(settled: Settlement) -> Bool {
  has_same_partners = every id: Text {
    settled.regular.has_share(id) == settled.large_print.has_share(id)
      and not (settled.regular.has_share(id) and settled.uncounted.has(id))
  }

  has_same_partners and is_fair_outcome(settled.regular) and is_fair_outcome(settled.large_print)
}

pub spec fn is_fair_outcome(outcome: Outcome) -> Bool {
  outcome.has_distinct_partners() and outcome.has_fair_losses() and outcome.has_fair_handovers()
}

// Each waiting correction is taken in once, and no other is.
pub spec fn takes_what_waits(db: State, campaign_id: Str, taken: [SettledCorrection]) -> Bool {
  are_distinct = every i in 0..taken.size {
    every j in 0..taken.size { i == j or taken[i].party != taken[j].party }
  }

  are_distinct
    and (every it in taken { waiting_for(db, campaign_id, it.party) == it.reported })
    and (every party: Party {
      waiting_for(db, campaign_id, party) is none or (any it in taken { it.party == party })
    })
}

pub spec fn is_fair_edition(
  db: State,
  campaign_id: Str,
  last: Settlement,
  next: Settlement,
  edition: Edition,
) -> Bool {
  outcome = next.in_edition(edition)
  has_everyone = every id: Text {
    outcome.has_share(id)
      == (last.regular.has_share(id) or waiting_for(db, campaign_id, :partner(id)) is not none)
  }

  // A correction is only cut if it would leave less than none, and then to leave none.
  is_cut_rightly = every it in next.corrections {
    spec reported = it.reported.in_edition(edition)
    it.taken.in_edition(edition)
      == if reported >= 0 {
        reported
      } else {
        max(reported, -holds(db, campaign_id, last, edition, it.party))
      }
  }

  has_everyone
    and is_cut_rightly
    and has_true_figures(db, campaign_id, last, next.corrections, edition, outcome)
    and is_fair_outcome(outcome)
}

// The loans are the original ones, and each party is taken to hold what it does once corrected.
pub spec fn has_true_figures(
  db: State,
  campaign_id: Str,
  last: Settlement,
  taken: [SettledCorrection],
  edition: Edition,
  outcome: Outcome,
) -> Bool {
  outcome.campaign_held
      == holds(db, campaign_id, last, edition, :campaign) + corrected(taken, edition, :campaign)
    and (every share in outcome.shares {
      spec id = share.stake.partner_id
      share.stake.lent == (db.loans.row((campaign_id, id))?.lent.in_edition(edition) else 0)
        and share.stake.held
          == holds(db, campaign_id, last, edition, :partner(id))
            + corrected(taken, edition, :partner(id))
    })
}

// No copy is made or lost. The first round holds just the counts, so any later one holds those plus
// the corrections that have been taken in.
pub spec fn keeps_every_copy(last: Settlement, next: Settlement, edition: Edition) -> Bool {
  next.in_edition(edition).all_held()
    == last.in_edition(edition).all_held()
      + next.corrections.sum(it => it.taken.in_edition(edition))
}

// What a party held when the round began, plus confirmed copies in, less confirmed copies out.
pub spec fn holds(
  db: State,
  campaign_id: Str,
  last: Settlement,
  edition: Edition,
  party: Party,
) -> Int {
  outcome = last.in_edition(edition)
  part_for(party, :campaign, outcome.campaign_held)
    + held_in(outcome.shares, party)
    + gains(db, campaign_id, last, edition, outcome.handovers.size, party)
}

pub spec fn held_in(shares: [Share], party: Party) -> Int {
  shares.sum(share => part_for(party, :partner(share.stake.partner_id), share.stake.held))
}

// From the first `count` of the edition's handovers.
pub spec fn gains(
  db: State,
  campaign_id: Str,
  last: Settlement,
  edition: Edition,
  count: Int,
  party: Party,
) -> Int {
  range_list(0, count).sum(at => gain(db, campaign_id, last, edition, at, party))
}

spec fn gain(
  db: State,
  campaign_id: Str,
  last: Settlement,
  edition: Edition,
  at: Int,
  party: Party,
) -> Int {
  handover = last.in_edition(edition).handovers.get(at) else return 0
  copies = confirmed_at(db, campaign_id, last, edition, at)
  part_for(party, handover.receiver, copies) - part_for(party, handover.giver(), copies)
}

spec fn confirmed_at(
  db: State,
  campaign_id: Str,
  last: Settlement,
  edition: Edition,
  at: Int,
) -> Int {
  before_it = if edition is :regular { 0 } else { last.regular.handovers.size }
  progress.confirmed(db, campaign_id, last.first_number + before_it + at)
}

pub spec fn corrected(taken: [SettledCorrection], edition: Edition, party: Party) -> Int {
  taken.sum(it => part_for(party, it.party, it.taken.in_edition(edition)))
}

pub spec fn part_for(party: Party, owner: Party, copies: Int) -> Int {
  if party == owner { copies } else { 0 }
}

pub spec fn waiting_for(db: State, campaign_id: Str, party: Party) -> Correction? {
  saved_for(db, campaign_id, party)?.correction
}

pub spec fn needs_checking(db: State, campaign_id: Str, party: Party) -> Bool {
  saved_for(db, campaign_id, party)?.needs_checking == true
}

pub spec fn saved_for(db: State, campaign_id: Str, party: Party) -> SavedCorrection? {
  match party {
    :partner(id) => (try db.corrections.row((campaign_id, id))).read(private_rows.read_as(id))
    :campaign =>
      (try db.campaign_corrections.row(campaign_id)).read(private_rows.read_as(campaign_id))
  }
}

// ## Why no copy is made or lost

pub proof fn no_copy_is_lost(
  db: State,
  campaign_id: Str,
  last: Settlement,
  next: Settlement,
  edition: Edition,
) {
  require is_sound(last), is_fair_round(db, campaign_id, last, next)
  claim keeps_every_copy(last, next, edition)

  spec (earlier, outcome) = (last.in_edition(edition), next.in_edition(edition))
  prove is_fair_edition(db, campaign_id, last, next, edition) and is_fair_outcome(earlier)
  prove every id: Text {
    if earlier.has_share(id) { outcome.has_share(id) }
  }

  shares_add_up(outcome, earlier.shares)
  gains_cancel(db, campaign_id, last, edition, outcome, earlier.handovers.size)
  corrections_add_up(outcome, next.corrections, edition)
  counts_once(outcome, :campaign, earlier.campaign_held)
  adds_by_parts(
    outcome,
    party => holds(db, campaign_id, last, edition, party),
    party => part_for(party, :campaign, earlier.campaign_held),
    party => held_in(earlier.shares, party),
    party => gains(db, campaign_id, last, edition, earlier.handovers.size, party),
  )

  prove outcome.all_held()
    == over_parties(outcome, party => holds(db, campaign_id, last, edition, party))
      + over_parties(outcome, party => corrected(next.corrections, edition, party))
}

// Adds something up over the campaign and each partner that has a share.
spec fn over_parties(outcome: Outcome, amount: fn(Party) -> Int) -> Int {
  amount(:campaign) + outcome.shares.sum(share => amount(:partner(share.stake.partner_id)))
}

spec fn takes_part(outcome: Outcome, party: Party) -> Bool {
  if party is :partner(id) { outcome.has_share(id) }
}

proof fn adds_by_parts(
  outcome: Outcome,
  whole: fn(Party) -> Int,
  a: fn(Party) -> Int,
  b: fn(Party) -> Int,
  c: fn(Party) -> Int,
) {
  require every party: Party { whole(party) == a(party) + b(party) + c(party) }
  claim over_parties(outcome, whole)
    == over_parties(outcome, a) + over_parties(outcome, b) + over_parties(outcome, c)
}

proof fn counts_once(outcome: Outcome, owner: Party, copies: Int) {
  require outcome.has_distinct_partners(), takes_part(outcome, owner)
  claim over_parties(outcome, party => part_for(party, owner, copies)) == copies
}

proof fn shares_add_up(outcome: Outcome, shares: [Share]) {
  require outcome.has_distinct_partners()
  require every share in shares { outcome.has_share(share.stake.partner_id) }
  claim over_parties(outcome, party => held_in(shares, party))
    == shares.sum(share => share.stake.held)

  if shares.last() is some(share) {
    shares_add_up(outcome, shares[..shares.size - 1])
    counts_once(outcome, :partner(share.stake.partner_id), share.stake.held)
  }
}

proof fn gains_cancel(
  db: State,
  campaign_id: Str,
  last: Settlement,
  edition: Edition,
  outcome: Outcome,
  count: Int,
) {
  require outcome.has_distinct_partners(), 0 <= count <= last.in_edition(edition).handovers.size
  require every it in last.in_edition(edition).handovers {
    takes_part(outcome, it.giver()) and takes_part(outcome, it.receiver)
  }

  claim over_parties(outcome, party => gains(db, campaign_id, last, edition, count, party)) == 0

  if count > 0 {
    spec handover = last.in_edition(edition).handovers[count - 1]
    spec copies = confirmed_at(db, campaign_id, last, edition, count - 1)
    gains_cancel(db, campaign_id, last, edition, outcome, count - 1)
    counts_once(outcome, handover.giver(), -copies)
    counts_once(outcome, handover.receiver, copies)
    adds_by_parts(
      outcome,
      party => gains(db, campaign_id, last, edition, count, party),
      party => gains(db, campaign_id, last, edition, count - 1, party),
      party => part_for(party, handover.giver(), -copies),
      party => part_for(party, handover.receiver, copies),
    )
  }
}

proof fn corrections_add_up(outcome: Outcome, taken: [SettledCorrection], edition: Edition) {
  require outcome.has_distinct_partners(), every it in taken { takes_part(outcome, it.party) }
  claim over_parties(outcome, party => corrected(taken, edition, party))
    == taken.sum(it => it.taken.in_edition(edition))

  if taken.last() is some(it) {
    corrections_add_up(outcome, taken[..taken.size - 1], edition)
    counts_once(outcome, it.party, it.taken.in_edition(edition))
  }
}
