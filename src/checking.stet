// When a waiting correction comes to need checking. Copies that were reported short by their giver,
// or found by their receiver, may be counted twice if they're then confirmed too. Saving the
// correction again ends that, and until then the next round's preview warns of it.
import server/backend { Tx }
import ../share/copies { Edition }
import ../share/correction { Direction }
import ./round_fairness
import ./round_notices
import ./settling { Handover, Party }
import ./state { SavedCorrection, State }

// Call this in the change that confirms some of a handover's copies. It returns nothing, since
// whoever confirmed them mustn't learn about the other side's correction.
pub fn after_confirming(
  edit db: State,
  edit tx: Tx,
  campaign_id: Str,
  edition: Edition,
  handover: Handover,
) {
  flag_and_mail(edit db, edit tx, campaign_id, handover.giver(), edition, :short)
  flag_and_mail(edit db, edit tx, campaign_id, handover.receiver, edition, :found)
}

fn flag_and_mail(
  edit db: State,
  edit tx: Tx,
  campaign_id: Str,
  party: Party,
  edition: Edition,
  direction: Direction,
) {
  if flag(edit db, campaign_id, party, edition, direction) {
    round_notices.ask_to_check(db, edit tx, campaign_id, party)
  }
}

// Flags the party's correction if it goes in this direction in this edition. Returns true if it
// didn't need checking before, and now does.
pub fn flag(
  edit db: State,
  campaign_id: Str,
  party: Party,
  edition: Edition,
  direction: Direction,
) -> Bool {
  spec earlier = round_fairness.saved_for(old db, campaign_id, party)
  claim result
    == (earlier is some(it) and not it.needs_checking and match direction {
      :short => it.correction.in_edition(edition) < 0
      :found => it.correction.in_edition(edition) > 0
    })

  claim every id: Text, other: Party {
    round_fairness.saved_for(db, id, other)
      == if result and id == campaign_id and other == party {
        earlier.map(it => SavedCorrection { ..it, needs_checking: true })
      } else {
        round_fairness.saved_for(old db, id, other)
      }
  }

  claim every id: Text, partner_id: Text {
    db.corrections.row((id, partner_id)) == (old db).corrections.row((id, partner_id))
      or (result and id == campaign_id and party == :partner(partner_id))
  }

  claim every id: Text {
    db.campaign_corrections.row(id) == (old db).campaign_corrections.row(id)
      or (result and id == campaign_id and party is :campaign)
  }

  saved = db.saved_correction(campaign_id, party) else return false
  change = saved.correction.in_edition(edition)
  may_cover = if direction is :short { change < 0 } else { change > 0 }
  if saved.needs_checking or not may_cover { return false }
  db.put_correction(campaign_id, party, SavedCorrection { ..saved, needs_checking: true })
  true
}
