// Who may see and do what. Queries and mutations get their rows from these functions, and don't
// test the user themselves.
import calls
import server/backend { User }
import server/members { Member }
import server/private_rows
import ../share/copies { Copies }
import ../share/correction { Correction }
import ./fairness
import ./next_round { CorrectionToSettle }
import ./round_fairness
import ./roles { Role }
import ./settlement { Settlement }
import ./settling { Handover, Party }
import ./state { Campaign, PartnerDetails, Request, State }

// A coordinator, or someone who speaks for a partner. Only this module can make one, so an export
// can't skip the check.
pub check Viewer {
  pub readonly id: Text,
  pub readonly partner_id: Text?,
  pub readonly is_coordinator: Bool,
}

// Returns none for a newcomer.
pub fn find_viewer(db: State, user: User) -> Viewer? {
  claim if result is some(found) {
    found.id == user.id
      and found.partner_id == db.seats.row(user.id)?.partner_id
      and found.is_coordinator == (user.role >= Role.coordinator.rank())
  }

  viewer_with(db, user.id, user.role)
}

// Mail is written when nobody is calling, and may only say what its reader could see.
pub fn mail_reader(db: State, member: Member) -> Viewer? { viewer_with(db, member.id, member.role) }

fn viewer_with(db: State, id: Str, role: Int) -> Viewer? {
  (partner_id, is_coordinator) = (db.partner_of(id), role >= Role.coordinator.rank())
  if partner_id is none and not is_coordinator { return none }
  Viewer { id, partner_id, is_coordinator }
}

pub fn viewer(db: State, user: User) -> Viewer {
  find_viewer(db, user)
    else fail calls.forbidden("That's only for people who have joined a partner.")
}

pub fn Viewer.speaks_for(self, partner_id: Str) -> Bool { @partner_id == partner_id }

// Coordinators look after the campaign's own copies.
pub fn Viewer.acts_for(self, party: Party) -> Bool {
  match party {
    :partner(id) => @speaks_for(id)
    :campaign => @is_coordinator
  }
}

pub fn Viewer.parties(self) -> List<Party> {
  var parties = List<Party>()
  if @partner_id is some(id) { parties.push(:partner(id)) }
  if @is_coordinator { parties.push(:campaign) }
  parties
}

// ## Partners

// Each partner's id and name. Even a newcomer sees these, to choose their own.
pub fn partner_choices(db: State) -> List<(Text, Text)> {
  db.partners.all().map(row => (row.key(), Text(row.value().details.name)))
}

pub fn partners(db: State, _viewer: Viewer) -> List<(Text, PartnerDetails)> {
  db.partners.all().map(row => (row.key(), row.value().details))
}

pub fn partner(db: State, _viewer: Viewer, id: Str) -> PartnerDetails {
  db.partners.get(id)?.details else fail calls.not_found("There's no such partner.")
}

pub fn Viewer.may_manage(self, partner_id: Str) -> Bool {
  @is_coordinator or @speaks_for(partner_id)
}

pub fn partner_to_manage(db: State, viewer: Viewer, id: Str) -> PartnerDetails {
  if not viewer.may_manage(id) {
    fail calls.forbidden("Only its own people or a coordinator can change a partner.")
  }

  partner(db, viewer, id)
}

// ## Seats

// The ids of those who speak for a partner.
pub fn people_at(db: State, _viewer: Viewer, partner_id: Str) -> List<Text> {
  db.seats.all_with_key(it => it.partner, partner_id).keys()
}

pub fn Viewer.may_unseat(self, person_id: Str) -> Bool { @is_coordinator or @id == person_id }

pub fn own_request(db: State, user: User) -> Request? { db.requests.get(user.id) }

// A coordinator who could seat themselves anywhere could report for anyone. So they may only do
// that at a partner that nobody else has spoken for, and not after leaving one that has reported.
fn Viewer.may_decide(self, db: State, person_id: Str, request: Request) -> Bool {
  is_own = person_id == @id
  if is_own and db.has_left_figures_behind(@id) { return false }
  match request.wish {
    :join(partner_id) if is_own =>
      @is_coordinator and db.is_unclaimed(partner_id) and not db.has_lost_others(partner_id, @id)
    :join(partner_id) => @may_manage(partner_id)
    :add(_) => @is_coordinator
  }
}

pub fn requests_to_decide(db: State, viewer: Viewer) -> List<(Text, Request)> {
  db.requests.all().to_list().filter(((id, request)) => viewer.may_decide(db, id, request))
}

pub fn request_to_decide(db: State, viewer: Viewer, person_id: Str) -> Request {
  if db.requests.get(person_id) is some(request) and viewer.may_decide(db, person_id, request) {
    return request
  }

  fail calls.not_found("That request has been answered or withdrawn, or isn't yours to answer.")
}

// ## Campaigns

// The newest come first.
pub fn campaigns(db: State, _viewer: Viewer) -> List<(Text, Campaign)> {
  db.campaigns.all().reversed().to_list()
}

pub fn no_such_campaign() -> calls.CallError { calls.not_found("There's no such campaign.") }

pub fn campaign(db: State, _viewer: Viewer, id: Str) -> Campaign {
  db.campaigns.get(id) else fail no_such_campaign()
}

pub fn campaign_to_report_in(db: State, viewer: Viewer, id: Str, partner_id: Str) -> Campaign {
  if not viewer.speaks_for(partner_id) {
    fail calls.forbidden("Only a partner's own people can report its copies.")
  }

  campaign(db, viewer, id)
}

// ## Counts

// Returns none if the partner hasn't reported, or if the viewer may not see its count.
pub fn held_by(db: State, viewer: Viewer, campaign_id: Str, partner_id: Str) -> Copies? {
  claim if result is not none { viewer.is_coordinator or viewer.partner_id == partner_id }
  claim if viewer.is_coordinator or viewer.partner_id == partner_id {
    result == fairness.count_of(db, campaign_id, partner_id)
  }

  if not viewer.is_coordinator and not viewer.speaks_for(partner_id) { return none }
  stored = try db.counts.get((campaign_id, partner_id))
  stored.read(private_rows.read_as(partner_id))?.held
}

// ## Settlements

pub fn settlement(db: State, _viewer: Viewer, campaign_id: Str) -> Settlement? {
  db.settlements.get(campaign_id)
}

// This may be the latest, or an earlier one.
pub fn round(db: State, viewer: Viewer, campaign_id: Str, number: Int) -> Settlement {
  _ = campaign(db, viewer, campaign_id)
  found = if db.round_of(campaign_id) == number {
    db.settlements.get(campaign_id)
  } else {
    db.earlier_rounds.get((campaign_id, number))
  }

  found else fail calls.not_found("There's no such round.")
}

// A round that hasn't begun gives away every count, or every waiting correction.
pub fn Viewer.may_preview(self) -> Bool { @is_coordinator }

// ## Corrections

pub fn campaign_to_correct(db: State, viewer: Viewer, id: Str, party: Party) -> Campaign {
  if party is :partner(partner_id) { return campaign_to_report_in(db, viewer, id, partner_id) }
  if not viewer.is_coordinator {
    fail calls.forbidden("Only a coordinator can report the campaign's own copies.")
  }

  campaign(db, viewer, id)
}

// Returns none if no correction is waiting, or if the viewer may not see it.
pub fn correction_of(db: State, viewer: Viewer, campaign_id: Str, party: Party) -> Correction? {
  claim if result is not none {
    viewer.is_coordinator or (party is :partner(id) and viewer.partner_id == id)
  }

  claim if viewer.is_coordinator or (party is :partner(id) and viewer.partner_id == id) {
    result == round_fairness.waiting_for(db, campaign_id, party)
  }

  if not viewer.is_coordinator and not viewer.acts_for(party) { return none }
  db.saved_correction(campaign_id, party)?.correction
}

// This is as private as the correction, since it tells found from short. checking.stet sets it.
pub fn needs_checking(db: State, viewer: Viewer, campaign_id: Str, party: Party) -> Bool {
  claim result
    == ((viewer.is_coordinator or (party is :partner(id) and viewer.partner_id == id))
      and round_fairness.needs_checking(db, campaign_id, party))

  (viewer.is_coordinator or viewer.acts_for(party))
    and db.saved_correction(campaign_id, party)?.needs_checking == true
}

// Those that the viewer may see, in the order that the partners were added, and the campaign's
// last.
pub fn waiting_corrections(
  db: State,
  viewer: Viewer,
  campaign_id: Str,
) -> List<CorrectionToSettle> {
  claim if viewer.is_coordinator { next_round.lists_what_waits(db, campaign_id, result) }

  ids = db.corrections.all().under(campaign_id).keys().map(key => key.1)
  prove every id: Text {
    ids.has(id) == (db.corrections.row((campaign_id, id)) is not none)
  }

  prove every i in 0..ids.size {
    every j in 0..ids.size { i == j or ids[i] != ids[j] }
  }

  var waiting = List<CorrectionToSettle>()
  for done, id in ids {
    invariant every it in waiting { it.party is :partner(earlier) and ids[..done].has(earlier) }
    invariant every i in 0..waiting.size {
      every j in 0..waiting.size { i == j or waiting[i].party != waiting[j].party }
    }

    invariant every it in waiting {
      round_fairness.waiting_for(db, campaign_id, it.party) == it.correction
    }

    invariant if viewer.is_coordinator {
      every i in 0..done {
        round_fairness.waiting_for(db, campaign_id, :partner(ids[i])) is none
          or (any it in waiting { it.party == :partner(ids[i]) })
      }
    }

    correction = correction_of(db, viewer, campaign_id, :partner(id)) else continue
    waiting.push(CorrectionToSettle { party: :partner(id), correction })
  }

  if correction_of(db, viewer, campaign_id, :campaign) is some(correction) {
    waiting.push(CorrectionToSettle { party: :campaign, correction })
  }

  waiting
}

// ## Handovers

// Nobody confirms who has spoken for the giver during the campaign, since going by their seat today
// would let them send copies, move, and confirm them. Being a coordinator doesn't count as that.
pub fn Viewer.may_confirm(self, db: State, campaign_id: Str, handover: Handover) -> Bool {
  if handover.giver_id is some(id) and db.has_spoken_for(campaign_id, id, @id) { return false }
  @acts_for(handover.receiver)
}

pub fn handover_to_send(db: State, viewer: Viewer, campaign_id: Str, number: Int) -> Handover {
  handover = find_handover(db, campaign_id, number)
  if not viewer.acts_for(handover.giver()) {
    fail calls.forbidden("Only whoever gives these copies can say that they've been sent.")
  }

  handover
}

pub fn handover_to_confirm(db: State, viewer: Viewer, campaign_id: Str, number: Int) -> Handover {
  handover = find_handover(db, campaign_id, number)
  if not viewer.may_confirm(db, campaign_id, handover) {
    fail calls.forbidden(
      "Only their receiver can confirm these copies, and nobody who has spoken for their giver."
    )
  }

  handover
}

fn find_handover(db: State, campaign_id: Str, number: Int) -> Handover {
  if db.settlements.read(campaign_id, latest => 0 <= number < latest.first_number) == true {
    fail calls.not_found(
      "The campaign has been settled again, so whatever was left of that handover is withdrawn."
    )
  }

  db.handover(campaign_id, number)
    else fail calls.not_found("That handover has been withdrawn, since the count was reopened.")
}
