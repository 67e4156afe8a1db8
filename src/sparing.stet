// Drops handovers of one copy from a settled edition, wherever the losses stay fair without them.
import ./settling { Handover, Outcome, Party, Share }

// A giver that keeps a copy goes without one fewer, and its receiver without one more. Both stay
// within a copy of their exact shares only if the giver's was rounded up, and the receiver's down.
pub fn spare(usual: Outcome) -> Outcome {
  all_lent: Int = usual.shares.sum(share => share.stake.lent)
  missing = usual.shares.sum(share => share.loss)
  var shares = usual.shares, handovers = List<Handover>(), spared = List<Handover>()
  for handover in usual.handovers {
    if handover.copies == 1
        and position(usual.shares, handover.giver()) is some(giver)
        and position(usual.shares, handover.receiver) is some(receiver)
        and rounding(shares[giver], missing, all_lent) > 0
        and rounding(shares[receiver], missing, all_lent) < 0 {
      shares[giver].loss -= 1
      shares[receiver].loss += 1
      spared.push(handover)
    } else {
      handovers.push(handover)
    }
  }

  Outcome { shares, handovers, campaign_held: usual.campaign_held, spared }
}

// The campaign has no share, so its handovers are never spared. It would be left with a copy that a
// lender is short of, or leave a partner with more than it lent.
fn position(shares: [Share], party: Party) -> Int? {
  :partner(id) = party else return none
  shares.find_where(share => share.stake.partner_id == id)
}

// How far a loss is above its exact share, where one copy is worth `all_lent`.
fn rounding(share: Share, missing: Int, all_lent: Int) -> Int {
  share.loss * all_lent - missing * share.stake.lent
}
