// What each partner reports for a campaign.
import calls { Edit }
import server/backend { Now, Tx, User }
import server/private_rows { Private }
import ../share/copies { Copies, no_copies }
import ../share/label { Label }
import ./access { Viewer }
import ./fairness
import ./history
import ./naming
import ./state { Count, Loan, State }

// `held` is none if the partner hasn't counted, or if its count is hidden from the user.
pub data Figures { partner: Label, lent: Copies, held: Copies?, has_lent: Bool, has_counted: Bool }

// `own` is for the user's partner, even if that has reported nothing and so isn't in `partners`.
// For a coordinator, `unanswered` names the partners that lent nothing and have yet to count.
pub data Tally { partners: List<Figures>, own: Figures?, unanswered: List<Text>, is_overdue: Bool }

export query tally(user: User, db: State, now: Now, campaign_id: Text) -> Tally {
  viewer = access.viewer(db, user)
  campaign = access.campaign(db, viewer, campaign_id)
  Tally {
    partners: all_figures(db, viewer, campaign_id),
    own: viewer.partner_id.map(id => figures_of(db, viewer, campaign_id, id)),
    unanswered: if viewer.is_coordinator { unanswered(db, campaign_id) } else { [] },
    is_overdue: campaign.stage is :counting(deadline) and now > deadline,
  }
}

fn unanswered(db: State, campaign_id: Str) -> List<Text> {
  access.partner_choices(db)
    .filter(
      ((id, _)) => not db.loans.has((campaign_id, id)) and not db.counts.has((campaign_id, id))
    )
    .map(((_, name)) => name)
    .sorted()
}

pub fn all_figures(db: State, viewer: Viewer, campaign_id: Str) -> List<Figures> {
  db.taking_part(campaign_id).map(id => figures_of(db, viewer, campaign_id, id))
}

fn figures_of(db: State, viewer: Viewer, campaign_id: Str, partner_id: Str) -> Figures {
  Figures {
    partner: naming.partner_label(db, viewer, partner_id),
    lent: db.lent_by(campaign_id, partner_id),
    held: access.held_by(db, viewer, campaign_id, partner_id),
    has_lent: db.loans.has((campaign_id, partner_id)),
    has_counted: db.counts.has((campaign_id, partner_id)),
  }
}

// This takes the whole loan, and not an addition to it.
export mutation record_loan(
  user: User,
  edit db: State,
  edit tx: Tx,
  campaign_id: Text,
  partner_id: Text,
  change: Edit<Copies>,
) -> Copies {
  // What's saved is what the partner is told. A loan of nothing has no row, so nobody waits for it.
  claim if succeeds {
    db.loans.row((campaign_id, partner_id))?.lent
      == if result == no_copies { none } else { some(result) }
  }

  claim db.loans.differs_only_at(old db.loans, (campaign_id, partner_id))

  viewer = access.viewer(db, user)
  campaign = access.campaign_to_report_in(db, viewer, campaign_id, partner_id)
  if campaign.stage is not :lending {
    fail calls.invalid("Lending has ended. To correct your loan, ask a coordinator to reopen it.")
  }

  lent = change.over(db.lent_by(campaign_id, partner_id))
  if lent == no_copies {
    db.loans.remove((campaign_id, partner_id))
  } else {
    db.loans.put((campaign_id, partner_id), Loan { lent })
  }

  name = naming.partner_name(db, partner_id)
  deed = "recorded that {name} lends {lent.regular} regular and {lent.large_print} in large print"
  history.record(edit db, edit tx, campaign_id, deed)
  lent
}

// A partner that lent nothing may report too, since copies end up anywhere.
export mutation record_count(
  user: User,
  edit db: State,
  edit tx: Tx,
  campaign_id: Text,
  partner_id: Text,
  change: Edit<Copies?>,
) -> Copies? {
  // What's saved is what the partner is told.
  claim if succeeds {
    result is not none and fairness.count_of(db, campaign_id, partner_id) == result
  }

  claim db.counts.differs_only_at(old db.counts, (campaign_id, partner_id))

  viewer = access.viewer(db, user)
  match access.campaign_to_report_in(db, viewer, campaign_id, partner_id).stage {
    :lending => fail calls.invalid("The count isn't open yet.")
    :closed => fail calls.invalid("The count has been closed, so it can't be changed.")
    :counting(_) => {}
  }

  held = change.over(access.held_by(db, viewer, campaign_id, partner_id))
    else fail calls.invalid("Enter how many you hold of each edition, even if it's 0.")
  db.counts.put((campaign_id, partner_id), Private(partner_id, Count { held }))
  name = naming.partner_name(db, partner_id)
  history.record(edit db, edit tx, campaign_id, "reported the count for {name}")
  held
}
