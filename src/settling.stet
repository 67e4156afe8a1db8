// Settles one edition: what each partner goes without, and who hands how many to whom.
import ../share/copies { CopyCount }
import ./losses
import ./moves { Move }

// A partner's figures for one edition.
pub data Stake { partner_id: Text, lent: CopyCount, held: CopyCount }

// `loss` is the partner's part of the missing copies.
pub data Share { stake: Stake, loss: Int }

pub type Receiver = partner(Text) | campaign
pub data Handover { giver_id: Text, receiver: Receiver, copies: Int }
pub data Outcome { shares: List<Share>, handovers: List<Handover> }

// The missing copies are all borne, and in proportion to the loans.
pub spec fn Outcome.has_fair_losses(self) -> Bool {
  all_lent = @shares.sum(share => share.stake.lent)
  all_missing = max(all_lent - @shares.sum(share => share.stake.held), 0)

  // Each loss is less than one copy from the exact share, which is `all_missing * lent / all_lent`.
  are_close = every share in @shares {
    -all_lent < all_missing * share.stake.lent - share.loss * all_lent < all_lent
  }

  @shares.sum(share => share.loss) == all_missing and (all_lent == 0 or are_close)
}

// Carrying out the handovers gives everyone what they're due.
pub spec fn Outcome.has_fair_handovers(self) -> Bool {
  // Each partner is left with what it lent less its loss, which is never more than it lent. Nobody
  // gives copies that they don't hold, or has to wait for some before they can give.
  leave_dues = every share in @shares {
    spec gives = handed_by(@handovers, share.stake.partner_id)
    spec gets = handed_to(@handovers, :partner(share.stake.partner_id))
    share.stake.held - gives + gets == share.stake.lent - share.loss
      and 0 <= share.loss <= share.stake.lent
      and gives <= share.stake.held
      and (gives == 0 or gets == 0)
  }

  // None is empty, or involves a partner that has no share.
  are_real = every handover in @handovers {
    handover.copies > 0
      and @has_share(handover.giver_id)
      and if handover.receiver is :partner(id) { @has_share(id) }
  }

  // The campaign gets the extras, and so gets nothing while a lender is short.
  extras = @shares.sum(share => share.stake.held) - @shares.sum(share => share.stake.lent)
  handed_to(@handovers, :campaign) == max(extras, 0)
    and are_real
    and if @has_distinct_partners() { leave_dues }
}

pub spec fn Outcome.has_distinct_partners(self) -> Bool {
  every i in 0..@shares.size {
    every j in 0..@shares.size {
      i == j or @shares[i].stake.partner_id != @shares[j].stake.partner_id
    }
  }
}

pub spec fn Outcome.has_share(self, partner_id: Str) -> Bool {
  any share in @shares { share.stake.partner_id == partner_id }
}

pub fn settle(stakes: [Stake]) -> Outcome {
  claim result.shares.size == stakes.size
  claim every i in 0..stakes.size { result.shares[i].stake == stakes[i] }
  claim result.has_fair_losses()
  claim result.has_fair_handovers()

  lent = stakes.map(stake => stake.lent)
  surplus: Int = stakes.sum(stake => stake.held) - lent.sum()
  lost = losses.share(max(-surplus, 0), lent)
  shares = List.filled_by(stakes.size, i => Share { stake: stakes[i], loss: lost[i] })

  // The campaign is the last party, and lacks whatever the lenders don't need.
  var balances = shares.map(share => share.stake.held - (share.stake.lent - share.loss))
  balances.push(-max(surplus, 0))
  planned = moves.plan(balances)
  outcome = Outcome { shares, handovers: planned.map(move => named(move, stakes)) }

  // If no id repeats, then going by a partner's id is the same as going by its position.
  prove if outcome.has_distinct_partners() {
    every i in 0..stakes.size {
      every j in 0..stakes.size { i == j or stakes[i].partner_id != stakes[j].partner_id }
    }
  }

  prove if outcome.has_distinct_partners() {
    every i in 0..stakes.size {
      handed_by(outcome.handovers, stakes[i].partner_id) == moves.given(planned, i)
        and handed_to(outcome.handovers, :partner(stakes[i].partner_id)) == moves.taken(planned, i)
    }
  }

  outcome
}

fn named(move: Move, stakes: [Stake]) -> Handover {
  Handover {
    giver_id: stakes[move.from].partner_id,
    receiver: if move.to < stakes.size { :partner(stakes[move.to].partner_id) } else { :campaign },
    copies: move.copies,
  }
}

pub spec fn handed_by(handovers: [Handover], giver_id: Str) -> Int {
  handovers.sum(handover => if handover.giver_id == giver_id { handover.copies } else { 0 })
}

pub spec fn handed_to(handovers: [Handover], receiver: Receiver) -> Int {
  handovers.sum(handover => if handover.receiver == receiver { handover.copies } else { 0 })
}
