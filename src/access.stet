// Who may see and do what. Queries and mutations get their rows from these functions, and don't
// test the user themselves.
import calls
import server/backend { User }
import ./roles { Role }
import ./state { Campaign, PartnerDetails, State }

// Who is asking. Only this module can make one, so an export can't skip the check.
pub check Viewer { pub readonly id: Text, pub readonly is_coordinator: Bool }

pub fn viewer(user: User) -> Viewer {
  Viewer { id: user.id, is_coordinator: user.role >= Role.coordinator.rank() }
}

// ## Partners

pub fn partners(db: State, _viewer: Viewer) -> List<(Text, PartnerDetails)> {
  db.partners.all().map(row => (row.key(), row.value().details))
}

pub fn partner(db: State, _viewer: Viewer, id: Str) -> PartnerDetails {
  db.partners.get(id)?.details else fail calls.not_found("There's no such partner.")
}

pub fn Viewer.may_manage(self, _partner_id: Str) -> Bool { @is_coordinator }

pub fn partner_to_manage(db: State, viewer: Viewer, id: Str) -> PartnerDetails {
  if not viewer.may_manage(id) { fail calls.forbidden("Only a coordinator can do that.") }
  partner(db, viewer, id)
}

// ## Campaigns

// The newest come first.
pub fn campaigns(db: State, _viewer: Viewer) -> List<(Text, Campaign)> {
  db.campaigns.all().reversed().to_list()
}
