// Settles one edition: what each partner goes without, and who hands how many to whom.
import ../share/copies { CopyCount }
import ./losses
import ./moves { Move }

// A partner's figures for one edition.
pub data Stake { partner_id: Text, lent: CopyCount, held: CopyCount }

// `loss` is the partner's part of the missing copies.
pub data Share { stake: Stake, loss: Int }

pub type Receiver = partner(Text) | campaign
pub data Handover { giver_id: Text, receiver: Receiver, copies: Int }
pub data Outcome { shares: List<Share>, handovers: List<Handover> }

pub fn settle(stakes: [Stake]) -> Outcome {
  spec all_lent = stakes.sum(stake => stake.lent)
  spec all_held = stakes.sum(stake => stake.held)
  spec all_missing = max(all_lent - all_held, 0)

  claim result.shares.size == stakes.size
  claim every i in 0..stakes.size { result.shares[i].stake == stakes[i] }
  claim result.shares.sum(share => share.loss) == all_missing

  // Each loss is less than one copy from the exact share, which is `all_missing * lent / all_lent`.
  claim if all_lent > 0 {
    every share in result.shares {
      -all_lent < all_missing * share.stake.lent - share.loss * all_lent < all_lent
    }
  }

  // The handovers leave each partner with what it lent less its loss, which is never more than it
  // lent. Nobody gives copies that they don't hold, or has to wait for some before they can give.
  claim if are_distinct(stakes) {
    every share in result.shares {
      spec gives = handed_by(result.handovers, share.stake.partner_id)
      spec gets = handed_to(result.handovers, :partner(share.stake.partner_id))
      share.stake.held - gives + gets == share.stake.lent - share.loss
        and 0 <= share.loss <= share.stake.lent
        and gives <= share.stake.held
        and (gives == 0 or gets == 0)
    }
  }

  // The campaign gets the extras, and so gets nothing while a lender is short.
  claim handed_to(result.handovers, :campaign) == max(all_held - all_lent, 0)
  claim every handover in result.handovers { handover.copies > 0 }

  lent = stakes.map(stake => stake.lent)
  surplus: Int = stakes.sum(stake => stake.held) - lent.sum()
  lost = losses.share(max(-surplus, 0), lent)
  shares = List.filled_by(stakes.size, i => Share { stake: stakes[i], loss: lost[i] })

  // The campaign is the last party, and lacks whatever the lenders don't need.
  var balances = shares.map(share => share.stake.held - (share.stake.lent - share.loss))
  balances.push(-max(surplus, 0))
  Outcome { shares, handovers: moves.plan(balances).map(move => named(move, stakes)) }
}

fn named(move: Move, stakes: [Stake]) -> Handover {
  Handover {
    giver_id: stakes[move.from].partner_id,
    receiver: if move.to < stakes.size { :partner(stakes[move.to].partner_id) } else { :campaign },
    copies: move.copies,
  }
}

spec fn are_distinct(stakes: [Stake]) -> Bool {
  every i in 0..stakes.size {
    every j in 0..stakes.size { i == j or stakes[i].partner_id != stakes[j].partner_id }
  }
}

spec fn handed_by(handovers: [Handover], giver_id: Str) -> Int {
  handovers.sum(handover => if handover.giver_id == giver_id { handover.copies } else { 0 })
}

spec fn handed_to(handovers: [Handover], receiver: Receiver) -> Int {
  handovers.sum(handover => if handover.receiver == receiver { handover.copies } else { 0 })
}
