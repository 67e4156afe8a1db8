// The first screen's list of campaigns, with what each is waiting for from the user.
import server/backend { User }
import ./access { Viewer }
import ./campaigns { Shown }
import ./handovers { ListedHandover }
import ./progress
import ./settling { Party }
import ./state { State }

pub type ToDo =
  | record_loan
  | report_count
  | close_count
  | handovers(Int)
  | check_correction(Party)
  | settle_again

pub data Summary {
  campaign: Shown,
  copies_lent: Int,
  lenders: Int,
  is_settled: Bool,
  to_do: List<ToDo>,
}

// A newcomer gets an empty list and not a refusal, since the first screen is also where they join.
export query summaries(user: User, db: State) -> List<Summary> {
  claim if succeeds {
    every it in result { it.is_settled == progress.is_settled(db, it.campaign.id) }
  }

  viewer = access.find_viewer(db, user) else return []
  access.campaigns(db, viewer).map(((id, saved)) => summary(db, viewer, Shown(id, saved)))
}

fn summary(db: State, viewer: Viewer, campaign: Shown) -> Summary {
  claim if succeeds {
    result.is_settled == progress.is_settled(db, result.campaign.id)
  }

  loans = db.loans.all().under(campaign.id).values()
  listing = handovers.listing(db, viewer, campaign.id)
  of_stage = match campaign.stage {
    :lending => while_lending(db, viewer, campaign.id)
    :counting(_) => while_counting(db, viewer, campaign.id)
    :closed => while_handing_over(listing.items.filter(it => not it.is_complete))
  }

  Summary {
    campaign,
    copies_lent: loans.sum(loan => loan.lent.regular + loan.lent.large_print),
    lenders: loans.size,
    is_settled: listing.is_settled,
    to_do: [of_stage].filter_map(it => it) + once_corrected(db, viewer, campaign.id),
  }
}

fn while_lending(db: State, viewer: Viewer, campaign_id: Str) -> ToDo? {
  if db.loans.has((campaign_id, try viewer.partner_id)) { none } else { :record_loan }
}

fn while_counting(db: State, viewer: Viewer, campaign_id: Str) -> ToDo? {
  if viewer.partner_id is some(id) and not db.counts.has((campaign_id, id)) { return :report_count }
  silent = db.loans.all().under(campaign_id).keys().filter(key => not db.counts.has(key))
  if viewer.is_coordinator and silent.is_empty() { :close_count } else { none }
}

fn while_handing_over(unfinished: [ListedHandover]) -> ToDo? {
  waiting = unfinished.count(
    it => it.is_receiver or (it.is_giver and (it.rest_never_arrived or not it.is_sent))
  )
  if waiting > 0 { :handovers(waiting) } else { none }
}

pub fn once_corrected(db: State, viewer: Viewer, campaign_id: Str) -> List<ToDo> {
  var to_do = viewer.parties()
    .filter(party => access.needs_checking(db, viewer, campaign_id, party))
    .map(party => ToDo.check_correction(party))
  if viewer.is_coordinator and db.has_corrections(campaign_id) { to_do.push(:settle_again) }
  to_do
}
