// How saved rows may change. Each function judges one change, from the State before it to the State
// after it, and `State.rules` gives each its name.
import server/saved_state { Tx }
import ./roles { Role }
import ./state { State }

fn is_by_coordinator(tx: Tx) -> Bool { tx.role >= Role.coordinator.rank() }

pub fn own_names(before: State, after: State, tx: Tx) -> Bool {
  after.names.all_changes(before.names, (id, _, _) => id == tx.user_id or is_by_coordinator(tx))
}

pub fn coordinators_run_campaigns(before: State, after: State, tx: Tx) -> Bool {
  after.campaigns.all_changes(before.campaigns, (_, _, _) => is_by_coordinator(tx))
}

pub fn partners_are_managed(before: State, after: State, tx: Tx) -> Bool {
  after.partners.all_changes(before.partners, (_, _, _) => is_by_coordinator(tx))
}
