// What's left to bring or receive in a round.
import ../share/copies { Edition }
import ./settlement { Settlement }
import ./settling { Handover, Party }
import ./state { State }

// The copies of one handover that haven't been confirmed.
pub data Rest { edition: Edition, giver: Party, receiver: Party, copies: Int }

pub fn of_everyone(db: State, campaign_id: Str, settled: Settlement) -> List<Rest> {
  rests(db, campaign_id, settled, _ => true)
}

pub fn of_partner(db: State, campaign_id: Str, settled: Settlement, partner_id: Str) -> List<Rest> {
  party = Party.partner(partner_id)
  rests(db, campaign_id, settled, it => it.giver_id == partner_id or it.receiver == party)
}

fn rests(
  db: State,
  campaign_id: Str,
  settled: Settlement,
  is_wanted: fn(Handover) -> Bool,
) -> List<Rest> {
  var found = List<Rest>()
  for edition in Edition.all {
    for at, handover in settled.in_edition(edition).handovers {
      if not is_wanted(handover) { continue }
      copies = handover.copies - db.received(campaign_id, settled.number_of(edition, at))
      if copies == 0 { continue }
      found.push(Rest { edition, giver: handover.giver(), receiver: handover.receiver, copies })
    }
  }

  found
}
