// Looks up what a partner or the campaign is called today. partner_names.stet says which names a
// partner may take.
import ../share/label { Label, campaign_name }
import ./access { Viewer }
import ./settling { Party }
import ./state { State }

pub fn partner_name(db: State, partner_id: Str) -> Text {
  db.partners.get(partner_id)?.details.name
    else panic("a partner stays while it has people or figures")
}

pub fn party_name(db: State, party: Party) -> Text {
  if party is :partner(id) { partner_name(db, id) } else { campaign_name }
}

pub fn partner_label(db: State, viewer: Viewer, partner_id: Str) -> Label {
  details = access.partner(db, viewer, partner_id)
  Label { id: partner_id, name: details.name, kind: details.kind }
}

// Returns none for the campaign.
pub fn party_label(db: State, viewer: Viewer, party: Party) -> Label? {
  if party is :partner(id) { partner_label(db, viewer, id) } else { none }
}
