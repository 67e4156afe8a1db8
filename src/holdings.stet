// What each partner and the campaign hold now, as far as the server knows. A waiting correction has
// no part in that, and copies count as with their giver until they're confirmed.
import ../share/copies { Edition }
import ./round_fairness { gains, held_in, part_for }
import ./settlement { Settlement }
import ./settling { Party }
import ./state { State }

// Whoever isn't in the map holds none.
pub fn in_edition(
  db: State,
  campaign_id: Str,
  latest: Settlement,
  edition: Edition,
) -> Map<Party, Int> {
  claim every party: Party {
    (result.get(party) else 0) == round_fairness.holds(db, campaign_id, latest, edition, party)
  }

  outcome = latest.in_edition(edition)
  var held = Map<Party, Int>()
  held[:campaign] = outcome.campaign_held
  for done, share in outcome.shares {
    invariant every party: Party {
      (held.get(party) else 0)
        == part_for(party, :campaign, outcome.campaign_held)
          + held_in(outcome.shares[..done], party)
    }

    held.get_or_insert(:partner(share.stake.partner_id), 0) += share.stake.held
  }

  spec at_start = held
  for at, handover in outcome.handovers {
    invariant every party: Party {
      (held.get(party) else 0)
        == (at_start.get(party) else 0) + gains(db, campaign_id, latest, edition, at, party)
    }

    confirmed = db.received(campaign_id, latest.number_of(edition, at))
    held.get_or_insert(handover.giver(), 0) -= confirmed
    held.get_or_insert(handover.receiver, 0) += confirmed
  }

  held
}
