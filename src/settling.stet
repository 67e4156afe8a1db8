// Settles one edition: what each partner goes without, and who hands how many to whom.
import ../share/copies { CopyCount }
import ./losses
import ./moves { Move }

// Corrections and handovers can take this past the limit of a count.
pub type Held = Int where it >= 0

// A partner's figures for one edition.
pub data Stake { partner_id: Text, lent: CopyCount, held: Held }

// `loss` is the partner's part of the missing copies.
pub data Share { stake: Stake, loss: Int }

pub type Party = partner(Text) | campaign

// `giver_id` is none if the campaign hands extras back.
pub data Handover { giver_id: Text?, receiver: Party, copies: Int }

pub fn Handover.giver(self) -> Party {
  claim if @giver_id is some(id) { result == :partner(id) } else { result is :campaign }

  if @giver_id is some(id) { :partner(id) } else { :campaign }
}

// `campaign_held` is the extras that the campaign had before these handovers. `spared` is the ones
// that were dropped to save a trip, which the losses already allow for.
pub data Outcome {
  shares: List<Share>,
  handovers: List<Handover>,
  campaign_held: Held = 0,
  spared: List<Handover> = [],
}

pub spec fn Outcome.all_held(self) -> Int {
  @shares.sum(share => share.stake.held) + @campaign_held
}

// The missing copies are all borne, and in proportion to the loans.
pub spec fn Outcome.has_fair_losses(self) -> Bool {
  all_lent = @shares.sum(share => share.stake.lent)
  all_missing = max(all_lent - @all_held(), 0)

  // Each loss is less than one copy from the exact share, which is `all_missing * lent / all_lent`.
  are_close = every share in @shares {
    -all_lent < all_missing * share.stake.lent - share.loss * all_lent < all_lent
  }

  @shares.sum(share => share.loss) == all_missing and (all_lent == 0 or are_close)
}

// Carrying out the handovers gives everyone what they're due.
pub spec fn Outcome.has_fair_handovers(self) -> Bool {
  // Each partner is left with what it lent less its loss, which is never more than it lent. Nobody
  // gives copies that they don't hold, or has to wait for some before they can give.
  leave_dues = every share in @shares {
    spec gives = handed_by(@handovers, :partner(share.stake.partner_id))
    spec gets = handed_to(@handovers, :partner(share.stake.partner_id))
    share.stake.held - gives + gets == share.stake.lent - share.loss
      and 0 <= share.loss <= share.stake.lent
      and gives <= share.stake.held
      and (gives == 0 or gets == 0)
  }

  // None is empty, or involves a partner that has no share.
  are_real = every handover in @handovers {
    handover.copies > 0
      and (if handover.giver_id is some(id) { @has_share(id) })
      and (if handover.receiver is :partner(id) { @has_share(id) })
  }

  // The campaign is left with just the extras, and so with nothing while a lender is short. It too
  // gives only what it holds, and doesn't both give and receive.
  extras = max(@all_held() - @shares.sum(share => share.stake.lent), 0)
  handed_to(@handovers, :campaign) == max(extras - @campaign_held, 0)
    and handed_by(@handovers, :campaign) == max(@campaign_held - extras, 0)
    and are_real
    and if @has_distinct_partners() { leave_dues }
}

pub spec fn Outcome.has_distinct_partners(self) -> Bool {
  every i in 0..@shares.size {
    every j in 0..@shares.size {
      i == j or @shares[i].stake.partner_id != @shares[j].stake.partner_id
    }
  }
}

pub spec fn Outcome.has_share(self, partner_id: Str) -> Bool {
  any share in @shares { share.stake.partner_id == partner_id }
}

pub fn settle(stakes: [Stake], campaign_held: Held = 0) -> Outcome {
  claim result.shares.size == stakes.size and result.campaign_held == campaign_held
  claim every i in 0..stakes.size { result.shares[i].stake == stakes[i] }
  claim result.spared.is_empty()
  claim result.has_fair_losses()
  claim result.has_fair_handovers()
  claim if campaign_held == 0 {
    every it in result.handovers { it.giver_id is not none }
  }

  lent = stakes.map(stake => stake.lent)
  surplus: Int = stakes.sum(stake => stake.held) + campaign_held - lent.sum()
  lost = losses.share(max(-surplus, 0), lent)
  shares = List.filled_by(stakes.size, i => Share { stake: stakes[i], loss: lost[i] })

  // The campaign is the last party, and is due whatever the lenders don't need.
  var balances = shares.map(share => share.stake.held - (share.stake.lent - share.loss))
  balances.push(campaign_held - max(surplus, 0))
  planned = moves.plan(balances)
  outcome = Outcome { shares, handovers: planned.map(move => named(move, stakes)), campaign_held }

  // If no id repeats, then going by a partner's id is the same as going by its position.
  prove if outcome.has_distinct_partners() {
    every i in 0..stakes.size {
      every j in 0..stakes.size { i == j or stakes[i].partner_id != stakes[j].partner_id }
    }
  }

  prove if outcome.has_distinct_partners() {
    every i in 0..stakes.size {
      handed_by(outcome.handovers, :partner(stakes[i].partner_id)) == moves.given(planned, i)
        and handed_to(outcome.handovers, :partner(stakes[i].partner_id)) == moves.taken(planned, i)
    }
  }

  outcome
}

fn named(move: Move, stakes: [Stake]) -> Handover {
  Handover {
    giver_id: if move.from < stakes.size { stakes[move.from].partner_id } else { none },
    receiver: if move.to < stakes.size { :partner(stakes[move.to].partner_id) } else { :campaign },
    copies: move.copies,
  }
}

pub spec fn handed_by(handovers: [Handover], giver: Party) -> Int {
  handovers.sum(handover => if handover.giver() == giver { handover.copies } else { 0 })
}

pub spec fn handed_to(handovers: [Handover], receiver: Party) -> Int {
  handovers.sum(handover => if handover.receiver == receiver { handover.copies } else { 0 })
}
