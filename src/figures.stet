// What each partner reports for a campaign.
import calls { Edit }
import server/backend { User }
import ../share/copies { Copies, no_copies }
import ./access
import ./partners { Label }
import ./state { Loan, State }

pub data Figures { partner: Label, lent: Copies }

// `own` is for the user's partner, even if that has reported nothing and so isn't in `partners`.
pub data Tally { partners: List<Figures>, own: Figures? }

export query tally(user: User, db: State, campaign_id: Text) -> Tally {
  viewer = access.viewer(db, user)
  _ = access.campaign(db, viewer, campaign_id)
  Tally {
    partners: db.taking_part(campaign_id).map(id => figures_of(db, viewer, campaign_id, id)),
    own: viewer.partner_id.map(id => figures_of(db, viewer, campaign_id, id)),
  }
}

fn figures_of(db: State, viewer: access.Viewer, campaign_id: Str, partner_id: Str) -> Figures {
  Figures { partner: Label(db, viewer, partner_id), lent: db.lent_by(campaign_id, partner_id) }
}

// This takes the whole loan, and not an addition to it.
export mutation record_loan(
  user: User,
  edit db: State,
  campaign_id: Text,
  partner_id: Text,
  change: Edit<Copies>,
) -> Copies {
  campaign = access.campaign_to_report_in(db, access.viewer(db, user), campaign_id, partner_id)
  if campaign.stage is not :lending {
    fail calls.invalid("Lending has ended. To correct your loan, ask a coordinator to reopen it.")
  }

  lent = change.over(db.lent_by(campaign_id, partner_id))
  if lent == no_copies {
    db.loans.remove((campaign_id, partner_id))
  } else {
    db.loans.put((campaign_id, partner_id), Loan { lent })
  }

  lent
}
