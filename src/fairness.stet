// What a saved settlement promises, in terms of the saved rows. Nothing here runs, and it calls
// none of the code that gathers the figures or settles them.
import server/private_rows
import ../share/copies { Copies }
import ./settlement { Settlement }
import ./settling { Outcome }
import ./state { State }

pub spec fn is_fair(db: State, campaign_id: Str, settled: Settlement) -> Bool {
  has_own_figures(db, campaign_id, settled)
    and is_fair_edition(db, campaign_id, settled.regular)
    and is_fair_edition(db, campaign_id, settled.large_print)
    and lets_nobody_gain(db, campaign_id, settled)
}

// This goes by what each partner saved, and not by the figures that the settlement has for it.
spec fn lets_nobody_gain(db: State, campaign_id: Str, settled: Settlement) -> Bool {
  every id: Text {
    if count_of(db, campaign_id, id) is some(held) {
      spec lent = loan_of(db, campaign_id, id)
      held.regular + net_gain(settled.regular, id) <= (lent?.regular else 0)
        and held.large_print + net_gain(settled.large_print, id) <= (lent?.large_print else 0)
    }
  }
}

spec fn net_gain(outcome: Outcome, partner_id: Str) -> Int {
  settling.handed_to(outcome.handovers, :partner(partner_id))
    - settling.handed_by(outcome.handovers, :partner(partner_id))
}

// Every partner that counted has one share, and nobody else has any. The campaign starts with none,
// and no trip is spared.
spec fn is_fair_edition(db: State, campaign_id: Str, outcome: Outcome) -> Bool {
  has_everyone = every id: Text {
    outcome.has_share(id) == (count_of(db, campaign_id, id) is not none)
  }

  has_everyone
    and outcome.campaign_held == 0
    and outcome.spared.is_empty()
    and outcome.has_distinct_partners()
    and outcome.has_fair_losses()
    and outcome.has_fair_handovers()
    and leaves_out_the_silent(db, campaign_id, outcome)
}

// Nobody knows what a partner holds until it has counted, so any handover to it might leave it with
// more than it lent, and any from it might be for copies that it doesn't have.
spec fn leaves_out_the_silent(db: State, campaign_id: Str, outcome: Outcome) -> Bool {
  every handover in outcome.handovers {
    handover.giver_id is some(giver_id)
      and count_of(db, campaign_id, giver_id) is not none
      and if handover.receiver is :partner(id) { count_of(db, campaign_id, id) is not none }
  }
}

// A partner that hasn't lent has 0 for that.
spec fn has_own_figures(db: State, campaign_id: Str, settled: Settlement) -> Bool {
  in_regular = every share in settled.regular.shares {
    share.stake.lent == (loan_of(db, campaign_id, share.stake.partner_id)?.regular else 0)
      and share.stake.held == count_of(db, campaign_id, share.stake.partner_id)?.regular
  }

  in_large_print = every share in settled.large_print.shares {
    share.stake.lent == (loan_of(db, campaign_id, share.stake.partner_id)?.large_print else 0)
      and share.stake.held == count_of(db, campaign_id, share.stake.partner_id)?.large_print
  }

  names_the_silent = every id: Text {
    settled.uncounted.has(id)
      == (db.has_figures(campaign_id, id) and count_of(db, campaign_id, id) is none)
  }

  in_regular and in_large_print and names_the_silent
}

pub spec fn have_lenders_counted(db: State, campaign_id: Str) -> Bool {
  every id: Text {
    db.loans.row((campaign_id, id)) is none or db.counts.row((campaign_id, id)) is not none
  }
}

spec fn loan_of(db: State, campaign_id: Str, partner_id: Str) -> Copies? {
  db.loans.row((campaign_id, partner_id))?.lent
}

pub spec fn count_of(db: State, campaign_id: Str, partner_id: Str) -> Copies? {
  stored = try db.counts.row((campaign_id, partner_id))
  stored.read(private_rows.read_as(partner_id))?.held
}
