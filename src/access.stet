// Who may see and do what. Queries and mutations get their rows from these functions, and don't
// test the user themselves.
import calls
import server/backend { User }
import ./roles { Role }
import ./state { Campaign, State }

// Who is asking. Only this module can make one, so an export can't skip the check.
pub check Viewer { pub readonly id: Text, pub readonly is_coordinator: Bool }

pub fn viewer(user: User) -> Viewer {
  Viewer { id: user.id, is_coordinator: user.role >= Role.coordinator.rank() }
}

// The newest come first.
pub fn campaigns(db: State, _viewer: Viewer) -> List<(Text, Campaign)> {
  db.campaigns.all().reversed().to_list()
}
