// What each partner and the campaign hold now, as far as the server knows. A waiting correction has
// no part in that, and copies count as with their giver until they're confirmed.
import ../share/copies { Edition }
import ./settlement { Settlement }
import ./settling { Party }
import ./state { State }

// Whoever isn't in the map holds none.
pub fn in_edition(
  db: State,
  campaign_id: Str,
  latest: Settlement,
  edition: Edition,
) -> Map<Party, Int> {
  outcome = latest.in_edition(edition)
  var held = Map<Party, Int>()
  held[:campaign] = outcome.campaign_held
  for share in outcome.shares {
    held.get_or_insert(:partner(share.stake.partner_id), 0) += share.stake.held
  }

  for at, handover in outcome.handovers {
    confirmed = db.received(campaign_id, latest.number_of(edition, at))
    held.get_or_insert(handover.giver(), 0) -= confirmed
    held.get_or_insert(handover.receiver, 0) += confirmed
  }

  held
}
