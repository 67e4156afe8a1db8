// Reporting copies that were found or are short, once the count is closed. A correction waits for
// the next round, and until then its numbers are as private as an open count's.
import calls { Edit, Seen }
import server/backend { Tx, User }
import ../share/copies { Copies, Edition }
import ../share/correction { Correction, TypedCorrection, no_correction }
import ../share/label { Label }
import ./access { Viewer }
import ./history
import ./holdings
import ./naming
import ./round_fairness { holds, waiting_for }
import ./settlement { Settlement }
import ./settling { Party }
import ./state { Campaign, SavedCorrection, State }

// The settlement that a correction is made to. The page passes this back, since the same numbers
// would be counted twice if a round or a new count had taken them in meanwhile.
pub data Since { campaign_id: Text, revision: Int, round: Int }

pub fn Since.new(campaign_id: Str, campaign: Campaign, latest: Settlement) -> Since {
  Since { campaign_id, revision: campaign.revision, round: latest.round }
}

pub data Holding { regular: Int, large_print: Int }

// A partner, or the campaign, for which the user may report. `held` leaves out what's `waiting`.
pub data Reporter {
  since: Since,
  party: Party,
  partner: Label?,
  is_set_aside: Bool,
  held: Holding,
  waiting: Correction?,
  needs_checking: Bool,
}

// This is empty if the campaign takes no corrections.
export query reporters(user: User, db: State, campaign_id: Text) -> List<Reporter> {
  viewer = access.viewer(db, user)
  campaign = access.campaign(db, viewer, campaign_id)
  latest = access.settlement(db, viewer, campaign_id) else return []
  if not latest.takes_corrections() { return [] }
  regular = holdings.in_edition(db, campaign_id, latest, :regular)
  large_print = holdings.in_edition(db, campaign_id, latest, :large_print)
  viewer.parties().map(party => Reporter {
    since: Since(campaign_id, campaign, latest),
    party,
    partner: naming.party_label(db, viewer, party),
    is_set_aside: latest.is_silent(party),
    held: Holding {
      regular: regular.get(party) else 0,
      large_print: large_print.get(party) else 0,
    },
    waiting: access.correction_of(db, viewer, campaign_id, party),
    needs_checking: access.needs_checking(db, viewer, campaign_id, party),
  })
}

// This replaces the correction that's waiting, and one of no copies withdraws it. Saving it
// unchanged is how its people say that they've checked it.
export mutation report(
  user: User,
  edit db: State,
  edit tx: Tx,
  since: Since,
  party: Party,
  change: Edit<TypedCorrection>,
) -> TypedCorrection {
  // What's saved is what they're told, and wouldn't leave less than none.
  claim if succeeds {
    spec told = result.correction()
    waiting_for(db, since.campaign_id, party) == if told.is_empty() { none } else { some(told) }
  }

  claim if succeeds {
    not round_fairness.needs_checking(db, since.campaign_id, party)
  }

  claim if succeeds and not result.correction().is_empty() {
    spec told = result.correction()
    (old db).settlements.row(since.campaign_id) is some(last)
      and last.round == since.round
      and (every edition: Edition {
        holds(old db, since.campaign_id, last, edition, party) + told.in_edition(edition) >= 0
      })
  }

  (viewer, campaign_id) = (access.viewer(db, user), since.campaign_id)
  latest = settlement_to_correct(db, viewer, since, party)
  name = naming.party_name(db, party)
  if latest.is_silent(party) {
    fail calls.invalid("There's no count from {name} to correct, so send its late count instead.")
  }

  waiting = access.correction_of(db, viewer, campaign_id, party)
  correction = change.over((waiting else no_correction).as_typed()).correction()
  if correction.is_empty() {
    if waiting is none {
      fail calls.invalid("Enter how many copies were found, or are short.")
    }

    take_back(edit db, edit tx, campaign_id, party, "correction")
    return no_correction.as_typed()
  }

  for edition in Edition.all {
    held = holdings.in_edition(db, campaign_id, latest, edition).get(party) else 0
    if held + correction.in_edition(edition) < 0 {
      fail calls.invalid(
        "That would leave less than none, since {name} holds {edition.describe(held)}."
      )
    }
  }

  db.put_correction(campaign_id, party, SavedCorrection { correction })
  history.record(edit db, edit tx, campaign_id, "reported a correction for {name}")
  correction.as_typed()
}

export mutation send_late_count(
  user: User,
  edit db: State,
  edit tx: Tx,
  since: Since,
  partner_id: Text,
  change: Edit<Copies?>,
) -> Copies? {
  claim if succeeds {
    result is some(count)
      and waiting_for(db, since.campaign_id, :partner(partner_id)) == Correction.found(count)
  }

  (viewer, campaign_id) = (access.viewer(db, user), since.campaign_id)
  party: Party = :partner(partner_id)
  if not settlement_to_correct(db, viewer, since, party).is_silent(party) {
    fail calls.invalid("Only a lender that's set aside sends a late count.")
  }

  held = change.over(access.correction_of(db, viewer, campaign_id, party)?.as_count())
    else fail calls.invalid("Enter how many you hold of each edition, even if it's 0.")
  db.put_correction(campaign_id, party, SavedCorrection { correction: Correction.found(held) })
  deed = "sent a late count for {naming.party_name(db, party)}"
  history.record(edit db, edit tx, campaign_id, deed)
  held
}

// A waiting correction or late count as someone saw it, which the page passes back to withdraw it.
pub data ShownCorrection { since: Since, party: Party, correction: Correction }

export mutation withdraw(user: User, edit db: State, edit tx: Tx, seen: Seen<ShownCorrection>) {
  (viewer, since, party) = (access.viewer(db, user), seen.value.since, seen.value.party)
  latest = settlement_to_correct(db, viewer, since, party)
  correction = access.correction_of(db, viewer, since.campaign_id, party) else return
  seen.check_unchanged(ShownCorrection { since, party, correction })
  what = if latest.is_silent(party) { "late count" } else { "correction" }
  take_back(edit db, edit tx, since.campaign_id, party, what)
}

fn settlement_to_correct(db: State, viewer: Viewer, since: Since, party: Party) -> Settlement {
  campaign = access.campaign_to_correct(db, viewer, since.campaign_id, party)
  latest = access.settlement(db, viewer, since.campaign_id)
    else fail calls.invalid("Corrections are only taken while the count is closed.")
  if not latest.takes_corrections() {
    fail calls.invalid("This count took a silent lender to hold nothing, so it can't be corrected.")
  }

  if since != Since(since.campaign_id, campaign, latest) {
    fail calls.invalid(
      "The campaign has been settled again since this page was drawn. Check its new figures first."
    )
  }

  latest
}

fn take_back(edit db: State, edit tx: Tx, campaign_id: Str, party: Party, what: Str) {
  match party {
    :partner(id) => db.corrections.remove((campaign_id, id))
    :campaign => db.campaign_corrections.remove(campaign_id)
  }

  deed = "withdrew the {what} for {naming.party_name(db, party)}"
  history.record(edit db, edit tx, campaign_id, deed)
}
