// Drops handovers of one copy from a settled edition, wherever the losses stay fair without them.
import ./round_fairness { is_fair_outcome }
import ./settling { Handover, Outcome, Party, Share, handed_by, handed_to }

// `usual` is how the edition is settled if no trip is spared.
pub spec fn only_drops_single_copies(usual: Outcome, outcome: Outcome) -> Bool {
  opaque

  // Each usual handover is either still there as it was, or listed as spared, and there's no other.
  are_accounted_for = every handover: Handover {
    times_in(outcome.handovers, handover) + times_in(outcome.spared, handover)
      == times_in(usual.handovers, handover)
  }

  are_accounted_for
    and (every it in outcome.spared { it.copies == 1 and is_between_partners(it) })
    and moves_losses(usual, outcome.shares, outcome.spared)
    and outcome.campaign_held == usual.campaign_held
}

spec fn times_in(handovers: [Handover], handover: Handover) -> Int {
  handovers.count(it => it == handover)
}

spec fn is_between_partners(handover: Handover) -> Bool {
  handover.giver_id is not none and handover.receiver is :partner(_)
}

// A giver goes without one fewer for each copy that it keeps, and its receiver without one more.
spec fn moves_losses(usual: Outcome, shares: [Share], spared: [Handover]) -> Bool {
  shares.size == usual.shares.size
    and (every i in 0..shares.size { shares[i].stake == usual.shares[i].stake })
    and if usual.has_distinct_partners() {
      every i in 0..shares.size {
        spec party = Party.partner(usual.shares[i].stake.partner_id)
        shares[i].loss == usual.shares[i].loss - handed_by(spared, party) + handed_to(spared, party)
      }
    }
}

pub spec fn leaves_none_to_spare(outcome: Outcome) -> Bool {
  opaque

  all_lent = outcome.shares.sum(share => share.stake.lent)
  missing = outcome.shares.sum(share => share.loss)
  every it in outcome.handovers { has_to_stay(it, outcome.shares, missing, all_lent) }
}

// If it's for one copy between partners, dropping it would put a loss a whole copy or more from its
// exact share.
spec fn has_to_stay(handover: Handover, shares: [Share], missing: Int, all_lent: Int) -> Bool {
  every i in 0..shares.size {
    every j in 0..shares.size {
      spec (giver, receiver) = (shares[i], shares[j])
      if handover.copies == 1
          and handover.giver_id == giver.stake.partner_id
          and handover.receiver == :partner(receiver.stake.partner_id) {
        missing * giver.stake.lent - (giver.loss - 1) * all_lent >= all_lent
          or (receiver.loss + 1) * all_lent - missing * receiver.stake.lent >= all_lent
      }
    }
  }
}

// A giver that keeps a copy goes without one fewer, and its receiver without one more. Both stay
// within a copy of their exact shares only if the giver's was rounded up, and the receiver's down.
pub fn spare(usual: Outcome) -> Outcome {
  claim only_drops_single_copies(usual, result)
  claim if usual.has_fair_losses() { result.has_fair_losses() }
  claim if usual.has_fair_losses() and usual.has_fair_handovers() { result.has_fair_handovers() }
  claim if is_fair_outcome(usual) { leaves_none_to_spare(result) }

  all_lent: Int = usual.shares.sum(share => share.stake.lent)
  missing = usual.shares.sum(share => share.loss)
  var shares = usual.shares, handovers = List<Handover>(), spared = List<Handover>()
  for done, handover in usual.handovers {
    invariant every it: Handover {
      times_in(handovers, it) + times_in(spared, it) == times_in(usual.handovers[..done], it)
    }

    invariant every party: Party {
      handed_by(handovers, party) + handed_by(spared, party)
          == handed_by(usual.handovers[..done], party)
        and handed_to(handovers, party) + handed_to(spared, party)
          == handed_to(usual.handovers[..done], party)
    }

    invariant every party: Party {
      handed_by(spared, party) >= 0 and handed_to(spared, party) >= 0
    }

    invariant if usual.has_fair_handovers() {
      every party: Party {
        handed_by(handovers, party) >= 0 and handed_to(handovers, party) >= 0
      }
    }

    invariant if is_fair_outcome(usual) {
      every share in shares { 0 <= share.loss <= share.stake.lent }
    }

    invariant if is_fair_outcome(usual) {
      every it in handovers { has_to_stay(it, shares, missing, all_lent) }
    }

    invariant every it in handovers { usual.handovers.has(it) }
    invariant every it in spared { it.copies == 1 and is_between_partners(it) }
    invariant moves_losses(usual, shares, spared)
    invariant shares.sum(share => share.loss) == missing
    invariant if usual.has_fair_losses() and all_lent > 0 {
      every share in shares {
        -all_lent < missing * share.stake.lent - share.loss * all_lent < all_lent
      }
    }

    if handover.copies == 1
        and position(usual.shares, handover.giver()) is some(giver)
        and position(usual.shares, handover.receiver) is some(receiver)
        and rounding(shares[giver], missing, all_lent) > 0
        and rounding(shares[receiver], missing, all_lent) < 0 {
      prove if is_fair_outcome(usual) {
        every it in handovers {
          it.giver_id != shares[receiver].stake.partner_id
            and it.receiver != :partner(shares[giver].stake.partner_id)
        }
      } by {
        nobody_gives_and_receives(usual, handover)
      }

      shares[giver].loss -= 1
      shares[receiver].loss += 1
      spared.push(handover)
    } else {
      handovers.push(handover)
    }
  }

  outcome = Outcome { shares, handovers, campaign_held: usual.campaign_held, spared }
  prove outcome.has_distinct_partners() == usual.has_distinct_partners()
  outcome
}

// The campaign has no share, so its handovers are never spared. It would be left with a copy that a
// lender is short of, or leave a partner with more than it lent.
fn position(shares: [Share], party: Party) -> Int? {
  :partner(id) = party else return none
  shares.find_where(share => share.stake.partner_id == id)
}

// How far a loss is above its exact share, where one copy is worth `all_lent`.
fn rounding(share: Share, missing: Int, all_lent: Int) -> Int {
  claim if 0 <= missing <= all_lent {
    (result <= 0 or share.loss > 0) and (result >= 0 or share.loss < share.stake.lent)
  }

  share.loss * all_lent - missing * share.stake.lent
}

// So sparing a trip never makes it possible to spare one that was paired before it.
proof fn nobody_gives_and_receives(usual: Outcome, handover: Handover) {
  require is_fair_outcome(usual), usual.handovers.has(handover), is_between_partners(handover)
  claim every it in usual.handovers {
    it.giver() != handover.receiver and it.receiver != handover.giver()
  }

  prove every it in usual.handovers {
    handed_by(usual.handovers, it.giver()) > 0 and handed_to(usual.handovers, it.receiver) > 0
  }
}
