// Starting a campaign, and describing it.
import calls { Edit, Seen }
import server/backend { Staff, Tx, User }
import ./access
import ./history
import ./state { Campaign, Stage, State }

pub type CampaignDetails = state.CampaignDetails

// A campaign as someone saw it, which the page passes back with a decision.
pub data Shown { key id: Text, details: CampaignDetails, stage: Stage, revision: Int }

pub fn Shown.new(id: Str, saved: Campaign) -> Shown {
  Shown { id, details: saved.details, stage: saved.stage, revision: saved.revision }
}

export query one(user: User, db: State, id: Text) -> Shown {
  Shown(id, access.campaign(db, access.viewer(db, user), id))
}

// Returns the new campaign's id.
export mutation start(_: Staff, edit db: State, edit tx: Tx, details: CampaignDetails) -> Text {
  id = tx.new_id()
  db.campaigns.insert(id, Campaign { details })
  history.record(edit db, edit tx, id, "started the campaign")
  id
}

export mutation update(
  _: Staff,
  edit db: State,
  id: Text,
  change: Edit<CampaignDetails>,
) -> CampaignDetails {
  saved = db.campaigns.get(id) else fail access.no_such_campaign()
  details = change.over(saved.details)
  db.campaigns.put(id, Campaign { ..saved, details })
  details
}

// This is for one that was started by mistake.
export mutation delete(_: Staff, edit db: State, seen: Seen<Shown>) {
  id = seen.value.id
  saved = db.campaigns.get(id) else return
  seen.check_unchanged(Shown(id, saved))
  if saved.stage is not :lending or not db.taking_part(id).is_empty() {
    fail calls.invalid("Partners have taken part in this campaign, so it can't be deleted.")
  }

  db.campaigns.remove(id)
  _ = db.departures.remove_range(:under(id))
  _ = db.history.remove_range(:under(id))
}
