// Starting a campaign, and the list of them.
import server/backend { Staff, Tx, User }
import ./access
import ./state { Campaign, Stage, State }

pub type CampaignDetails = state.CampaignDetails

pub data ListedCampaign { key id: Text, details: CampaignDetails, stage: Stage }

// A newcomer gets an empty list and not a refusal, since the first screen is also where they join.
export query list(user: User, db: State) -> List<ListedCampaign> {
  viewer = access.find_viewer(db, user) else return []
  access.campaigns(db, viewer)
    .map(((id, saved)) => ListedCampaign { id, details: saved.details, stage: saved.stage })
}

// Returns the new campaign's id.
export mutation start(_: Staff, edit db: State, edit tx: Tx, details: CampaignDetails) -> Text {
  id = tx.new_id()
  db.campaigns.insert(id, Campaign { details })
  id
}
