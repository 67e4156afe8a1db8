// What's true of the saved rows after any run of changes, where rules.stet judges one change alone.
// Nothing here runs. A new server starts out consistent, and `State.rules` proves that each change
// keeps it so.
import ./fairness
import ./round_fairness
import ./state { State }

pub proof fn new_state_is_consistent() { claim is_consistent(State {}) }

pub spec fn is_consistent(db: State) -> Bool {
  is_settled_when_closed(db)
    and is_always_fair(db)
    and has_every_round(db)
    and has_no_stray_marks(db)
    and has_no_stray_receipts(db)
    and has_no_stray_corrections(db)
}

// Every partner can read a settlement, so one that outlived its closing would give away counts.
spec fn is_settled_when_closed(db: State) -> Bool {
  every id: Text {
    (db.settlements.row(id) is not none) == (db.campaigns.row(id)?.stage is some(:closed))
  }
}

// After any number of rounds, the latest one's losses and handovers are fair for its figures.
spec fn is_always_fair(db: State) -> Bool {
  every id: Text {
    if db.settlements.row(id) is some(latest) { round_fairness.is_sound(latest) }
  }
}

spec fn has_every_round(db: State) -> Bool {
  are_numbered = every id: Text {
    if db.settlements.row(id) is some(latest) { latest.round >= 1 and latest.first_number >= 0 }
  }

  are_numbered
    and (every id: Text, round: Int {
      (db.earlier_rounds.row((id, round)) is not none)
        == (db.settlements.row(id) is some(latest) and 1 <= round < latest.round)
    })
}

// Handovers are known by number, so a row that outlived its settlement, or ran ahead of it, would
// be taken for one of the next settlement's.
spec fn has_no_stray_marks(db: State) -> Bool {
  every id: Text, number: Int {
    if db.dispatches.row((id, number)) is not none
        or db.never_arrived.row((id, number)) is not none {
      is_planned(db, id, number)
    }
  }
}

spec fn has_no_stray_receipts(db: State) -> Bool {
  every id: Text, number: Int {
    if db.receipts.row((id, number)) is some(receipt) {
      is_planned(db, id, number)
        and receipt.copies > 0
        and (if planned_copies(db, id, number) is some(copies) { receipt.copies <= copies })
    }
  }
}

// In the latest round, or an earlier one.
spec fn is_planned(db: State, campaign_id: Str, number: Int) -> Bool {
  latest = db.settlements.row(campaign_id) else return false
  0 <= number < latest.first_number + latest.all_handovers().size
}

// In the latest round alone.
spec fn planned_copies(db: State, campaign_id: Str, number: Int) -> Int? {
  latest = try db.settlements.row(campaign_id)
  latest.all_handovers().get(number - latest.first_number)?.copies
}

// One that outlived a reopening would be added to a count that may already include it.
spec fn has_no_stray_corrections(db: State) -> Bool {
  every id: Text, partner_id: Text {
    if db.corrections.row((id, partner_id)) is not none
        or db.campaign_corrections.row(id) is not none {
      db.settlements.row(id) is not none
    }
  }
}

// While a campaign has a settlement, its loans and counts don't change, and nor does that
// settlement, unless it's put among the earlier rounds as it is. So one that was fair when it was
// saved stays fair.
pub spec fn keeps_closed_figures(before: State, after: State) -> Bool {
  every id: Text, partner_id: Text {
    if before.settlements.row(id) is some(settled) and after.settlements.row(id) is some(later) {
      (later == settled
          or (later.round == settled.round + 1
            and after.earlier_rounds.row((id, settled.round)) == settled))
        and after.loans.row((id, partner_id)) == before.loans.row((id, partner_id))
        and after.counts.row((id, partner_id)) == before.counts.row((id, partner_id))
    }
  }
}

pub spec fn settles_again_fairly(before: State, after: State) -> Bool {
  every id: Text {
    if before.settlements.row(id) is some(last)
        and after.settlements.row(id) is some(next)
        and next != last {
      round_fairness.is_fair_round(before, id, last, next)
        and round_fairness.keeps_every_copy(last, next, :regular)
        and round_fairness.keeps_every_copy(last, next, :large_print)
    }
  }
}

// No round changes a confirmation, and nothing changes an earlier round or its confirmations.
pub spec fn keeps_earlier_rounds(before: State, after: State) -> Bool {
  keeps_figures = every key: (Text, Int) {
    if before.earlier_rounds.row(key) is some(earlier) { after.earlier_rounds.row(key) == earlier }
  }

  keeps_figures
    and (every id: Text, number: Int {
      if before.settlements.row(id) is some(last) and after.settlements.row(id) is some(next) {
        next.first_number >= last.first_number
          and (if number < last.first_number or next.round != last.round {
            after.receipts.row((id, number)) == before.receipts.row((id, number))
          })
      }
    })
}

// So whoever has counted or sent a partner's copies can't confirm them, however many changes later.
pub spec fn forgets_nobody(before: State, after: State) -> Bool {
  every campaign_id: Text, partner_id: Text, person_id: Text {
    if before.campaigns.row(campaign_id) is not none
        and after.campaigns.row(campaign_id) is not none
        and before.has_spoken_for(campaign_id, partner_id, person_id) {
      after.has_spoken_for(campaign_id, partner_id, person_id)
    }
  }
}

// Nobody is set aside within 48 hours of the count's opening, however many changes are made. Take
// `until` to be the end of those hours. A campaign waits for that while it's lending, so it does
// after the change that opens its count, and then after each later change until the time has come.
pub spec fn gives_lenders_time(before: State, after: State, now: Moment) -> Bool {
  every id: Text, until: Moment {
    if now < until and until - now <= 48h and waits_until(before, id, until) {
      waits_until(after, id, until)
    }
  }
}

spec fn waits_until(db: State, campaign_id: Str, until: Moment) -> Bool {
  match db.campaigns.row(campaign_id)?.stage {
    none | some(:lending) => true
    some(:counting(deadline)) => deadline >= until or fairness.have_lenders_counted(db, campaign_id)
    some(:closed) => fairness.have_lenders_counted(db, campaign_id)
  }
}
