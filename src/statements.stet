// A settlement as people read it.
import server/backend { User }
import ../share/copies { Edition }
import ../share/correction { Correction }
import ../share/label { Label }
import ./access { Viewer }
import ./first_round
import ./naming
import ./settlement { Settlement }
import ./settling { Party }
import ./state { State }

// What has been reported up to a round: a count, which may be a late one, and the sum of the
// settled corrections.
pub data Reported { counted: Int? = none, corrected: Int = 0 }

// `held` is as of the round's start, and is none for a silent lender. `loss` is the partner's part
// of the missing copies, or none if it's set aside.
pub data Line {
  partner: Label,
  lent: Int,
  held: Int?,
  loss: Int?,
  is_own: Bool,
  reported: Reported = Reported {},
}

pub data CampaignLine { held: Int, corrected: Int }

// `giver` kept a copy that `receiver` would have had.
pub data SparedTrip { giver: Label, receiver: Label }

// `campaign` is none if that held nothing, and has corrected nothing.
pub data EditionStatement {
  key edition: Edition,
  lines: List<Line>,
  campaign: CampaignLine? = none,
  spared: List<SparedTrip> = [],
}

// `partner` is none for the campaign. `taken` differs from `reported` if it had to be cut.
pub data ListedCorrection {
  partner: Label?,
  is_late_count: Bool,
  reported: Correction,
  taken: Correction,
}

// The names of the lenders that haven't reported are in `set_aside`, or in `taken_as_empty` if an
// earlier release closed the count.
pub data Statement {
  round: Int,
  corrections: List<ListedCorrection>,
  editions: List<EditionStatement>,
  set_aside: List<Text>,
  taken_as_empty: List<Text>,
}

// Gives the latest round. Returns none if there's nothing yet that the user may see.
export query statement(user: User, db: State, campaign_id: Text) -> Statement? {
  viewer = access.viewer(db, user)
  settled = try (access.settlement(db, viewer, campaign_id)
    else first_round.preview(db, viewer, campaign_id))
  Statement(db, viewer, campaign_id, settled)
}

export query of_round(user: User, db: State, campaign_id: Text, round: Int) -> Statement {
  viewer = access.viewer(db, user)
  Statement(db, viewer, campaign_id, access.round(db, viewer, campaign_id, round))
}

pub fn Statement.new(
  db: State,
  viewer: Viewer,
  campaign_id: Str,
  settled: Settlement,
) -> Statement {
  set_aside = settled.uncounted.filter(id => settled.sets_aside(id))
  Statement {
    round: settled.round,
    corrections: settled.corrections.map(it => ListedCorrection {
      partner: naming.party_label(db, viewer, it.party),
      is_late_count: it.is_late_count,
      reported: it.reported,
      taken: it.taken,
    }),
    editions: Edition.all.map(edition => {
      reports = reports_up_to(db, campaign_id, settled, edition)
      held = settled.in_edition(edition).campaign_held
      corrected = reports.get(:campaign)?.corrected else 0
      EditionStatement {
        edition,
        lines: share_lines(db, viewer, settled, edition, reports)
          + set_aside_lines(db, viewer, campaign_id, set_aside, edition),
        campaign: if held > 0 or corrected != 0 { CampaignLine { held, corrected } } else { none },
        spared: settled.in_edition(edition).spared.map(it => spared_trip(db, viewer, it)),
      }
    }),
    set_aside: names(db, viewer, set_aside),
    taken_as_empty: names(db, viewer, settled.uncounted.filter(id => not set_aside.has(id))),
  }
}

fn spared_trip(db: State, viewer: Viewer, dropped: settling.Handover) -> SparedTrip {
  (:partner(giver_id), :partner(receiver_id)) =
    (dropped.giver(), dropped.receiver) else panic("the campaign's handovers are never spared")
  SparedTrip {
    giver: naming.partner_label(db, viewer, giver_id),
    receiver: naming.partner_label(db, viewer, receiver_id),
  }
}

fn names(db: State, viewer: Viewer, partner_ids: [Text]) -> List<Text> {
  partner_ids.map(id => naming.partner_label(db, viewer, id).name).sorted()
}

fn reports_up_to(
  db: State,
  campaign_id: Str,
  settled: Settlement,
  edition: Edition,
) -> Map<Party, Reported> {
  var reports = Map<Party, Reported>()
  for round in 1..=settled.round {
    in_round = if round == settled.round {
      reports_in(settled, edition)
    } else {
      // For a preview, the round before is still the latest.
      db.earlier_rounds.read((campaign_id, round), it => reports_in(it, edition))
        else db.settlements.read(campaign_id, it => reports_in(it, edition))
        else panic("every round is kept")
    }

    for (party, added) in in_round {
      edit so_far = reports.get_or_insert(party, Reported {})
      if added.counted is some(counted) { so_far.counted = counted }
      so_far.corrected += added.corrected
    }
  }

  reports
}

fn reports_in(settled: Settlement, edition: Edition) -> List<(Party, Reported)> {
  if settled.round == 1 {
    // An earlier release gave a silent lender a share too.
    silent = Set.of(settled.uncounted)
    return settled.in_edition(edition).shares.map(share => {
      id = share.stake.partner_id
      (
        Party.partner(id),
        Reported { counted: if silent.has(id) { none } else { share.stake.held } },
      )
    })
  }

  settled.corrections.map(it => {
    copies = it.taken.in_edition(edition)
    (
      it.party,
      if it.is_late_count { Reported { counted: copies } } else { Reported { corrected: copies } },
    )
  })
}

// This leaves out the partners that have had nothing to do with the edition.
fn share_lines(
  db: State,
  viewer: Viewer,
  settled: Settlement,
  edition: Edition,
  reports: Map<Party, Reported>,
) -> List<Line> {
  shares = settled.in_edition(edition).shares.filter(share => {
    reported = reports.get(:partner(share.stake.partner_id)) else Reported {}
    share.stake.lent + share.stake.held + (reported.counted else 0) > 0 or reported.corrected != 0
  })

  shares.map(share => Line {
    partner: naming.partner_label(db, viewer, share.stake.partner_id),
    lent: share.stake.lent,
    held: if settled.uncounted.has(share.stake.partner_id) { none } else { share.stake.held },
    loss: share.loss,
    is_own: viewer.speaks_for(share.stake.partner_id),
    reported: reports.get(:partner(share.stake.partner_id)) else Reported {},
  })
}

// The settlement doesn't have these loans, but a loan can't change while the count is closed.
fn set_aside_lines(
  db: State,
  viewer: Viewer,
  campaign_id: Str,
  partner_ids: [Text],
  edition: Edition,
) -> List<Line> {
  lines = partner_ids.map(id => Line {
    partner: naming.partner_label(db, viewer, id),
    lent: db.lent_by(campaign_id, id).in_edition(edition),
    held: none,
    loss: none,
    is_own: viewer.speaks_for(id),
  })

  lines.filter(line => line.lent > 0)
}
